// Where pinned panes are as their parents scroll.
import edgescroll { Axis, Pane, Pin, Rect, Side, Spot }
import ./helpers { Driver, at, dragged_to, small_list, small_page }

fn card() -> Pane {
  Pane { id: "card", parent: "list", rect: Rect { left: 120, top: 120, width: 50, height: 50 } }
}

fn corners(drag: Driver) -> List<(Int, Int)> {
  drag.panes().map(pane => (pane.rect.left, pane.rect.top))
}

test "a pane and what's in it stay put on just the axes that are pinned" {
  (pin, x, y) = each((Pin.x, 0, 1000), (Pin.y, 1000, 0), (Pin.both, 0, 0))
  var drag = dragged_to([small_page(), Pane { ..small_list(100), pin }, card()], 399, 399)
  if each(true, false) {
    drag.hold(3s)
  } else {
    for axis in Axis.all { drag.set_offset("page", axis, 1000) }
  }

  expect corners(drag) == [(0, 0), (100 - x, 100 - y), (120 - x, 120 - y)]
  expect drag.content_point("page") == at(1399, 1399)
  expect drag.content_point("card") == at(279 + x, 279 + y)
}

test "a bar is pinned on its edge's axis, as well as on any that the caller names" {
  (bar, pin, corner) = each<(Side, Pin?, (Int, Int))>(
    (:top, none, (70, 100)),
    (:bottom, :y, (70, 100)),
    (:top, :x, (100, 100)),
    (:left, none, (100, 70)),
    (:right, :both, (100, 100)),
  )

  var drag = dragged_to([small_page(), Pane { ..small_list(100), pin, bar }], 200, 200)
  for axis in Axis.all { drag.set_offset("page", axis, 30) }
  expect corners(drag)[1] == corner
}

test "a pinned pane goes wherever its parent's viewport does" {
  var drag = dragged_to([small_page(), small_list(100), Pane { ..card(), pin: :both }], 130, 130)
  drag.set_offset("list", :y, 70)
  drag.set_offset("page", :y, 5)
  expect corners(drag) == [(0, 0), (100, 95), (120, 115)]
  expect drag.spot() == Spot { pane: "card", point: at(10, 15) }
}

test "a pinned list still scrolls its own content, and stays as the page takes over" {
  var drag = dragged_to([small_page(), Pane { ..small_list(200), pin: :y }], 200, 399)
  drag.hold(3s)
  expect drag.offsets() == [1000, 100]
  expect drag.spot() == Spot { pane: "list", point: at(100, 299) }
}
