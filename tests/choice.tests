// Which pane scrolls, and which way.
import edgescroll { Pane, Range, Rect, Spot, Step }
import ./helpers { at, dragged_to, small_list, small_page }

test "each edge and corner scrolls its own way, to the end of the range" {
  x = each(-1, 0, 1)
  y = each(-1, 0, 1)
  var drag = dragged_to([small_page()], 200 + 195 * x, 200 + 195 * y)
  drag.hold(3s)
  expect drag.panes()[0].x.offset == 1000 * x and drag.panes()[0].y.offset == 1000 * y
  spot = Spot { pane: "page", point: at(200 + 1195 * x, 200 + 1195 * y) }
  expect drag.tick(10ms) == Step { x: none, y: none, spot }
}

test "the innermost pane goes first, and each axis has its own pane" {
  wide = Pane {
    ..small_list(200),
    rect: Rect { ..small_page().rect, width: 1400 },
    y: Range { max: 5000 },
  }

  var drag = dragged_to([small_page(), wide], 399, 399)
  drag.hold(500ms)
  step = drag.tick(10ms)
  expect step.x?.pane == "page" and step.y?.pane == "list"
  expect drag.offsets()[0] == 0
}

test "a pane in front shields those behind it" {
  var drag = dragged_to([small_page(), Pane { ..small_list(200), parent: none }], 200, 395)
  drag.hold(3s)
  expect drag.offsets() == [0, 100]
}

test "a pane that can't go that way is passed over" {
  y = each(Range {}, Range { offset: 100, max: 100 })
  var drag = dragged_to([small_page(), Pane { ..small_list(200), y }], 200, 399)
  drag.hold(3s)
  expect drag.offsets() == [1000, y.offset]
}

test "a zone that the pointer is in beats one that it has overshot" {
  var drag = dragged_to([small_page(), small_list(170)], 200, 395)
  drag.hold(3s)
  expect drag.offsets() == [1000, 0]
}

test "a pane that slides under the pointer doesn't trap the drag" {
  var drag = dragged_to([small_page(), small_list(500)], 200, 390)
  drag.hold(3s)
  expect drag.offsets() == [1000, 0]
  expect drag.content_point("list") == at(100, 890)
  expect drag.content_point("other") is none
}

test "with no panes, nothing happens" {
  var drag = dragged_to([], 0, 0)
  expect drag.tick(1s) == Step { x: none, y: none, spot: none }
}
