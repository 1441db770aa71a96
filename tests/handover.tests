// What takes over when a pane is at its end.
import edgescroll { Pane, Range, Scroll }
import ./helpers { at, dragged_to, small_list, small_page }

test "three panes scroll in turn, from the inside out" {
  card = Pane { ..small_list(250), id: "card", parent: "list" }
  var drag = dragged_to([small_page(), small_list(220), card], 200, 399), turns = List<Text>()
  for _ in 0..400 {
    if drag.tick(10ms).y is some(scroll) { turns.push(scroll.pane) }
  }

  turns.dedup()
  expect turns == ["card", "list", "page"]
  expect drag.offsets() == [1000, 100, 100]
  expect drag.content_point("card") == at(100, 149 + 1200)
}

test "the outer pane starts at once, but slowly" {
  var drag =
    dragged_to([small_page(), Pane { ..small_list(200), y: Range { max: 3000 } }], 200, 399)
  while drag.offsets()[1] < 3000 { _ = drag.tick() }
  expect drag.offsets() == [0, 3000]
  _ = drag.tick()
  expect drag.offsets() == [13, 3000]
}

test "someone who has eased off is still handed over" {
  var drag = dragged_to([small_page(), small_list(200)], 200, 399)
  drag.hold(200ms)
  drag.move_to(200, 385)
  drag.hold(5s)
  expect drag.offsets() == [1000, 100]
}

test "a pointer outside the window is handed over too" {
  var drag = dragged_to([small_page(), small_list(200)], 200, 420)
  drag.hold(3s)
  expect drag.offsets() == [1000, 100]
}

test "a list that the wheel takes to its end hands over at once" {
  var drag = dragged_to([small_page(), small_list(200)], 200, each(399, 420))
  drag.hold(200ms)
  drag.set_offset("list", :y, 100)
  expect drag.tick().y == Scroll { pane: "page", by: 13, offset: 13 }
}

test "a list in the middle of the page stays put at its end" {
  var drag = dragged_to([small_page(), small_list(100)], 200, 295)
  drag.hold(3s)
  expect drag.offsets() == [0, 100]
}

test "a list that has slid under the pointer takes over when the page is at its end" {
  var drag = dragged_to([Pane { ..small_page(), y: Range { max: 300 } }, small_list(500)], 200, 399)
  for _ in 0..8 { _ = drag.tick() }
  expect drag.offsets() == [300, 0]
  _ = drag.tick()
  expect drag.offsets() == [300, 13]
}
