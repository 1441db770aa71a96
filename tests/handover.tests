import edgescroll { Pane, Range }
import ./helpers { at, dragged_to, hold, small_list, small_page, y_offsets }

test "three panes scroll in turn, from the inside out" {
  card = Pane { ..small_list(250), id: "card", parent: "list" }
  var drag = dragged_to([small_page(), small_list(220), card], 200, 399), turns = List<Text>()
  for _ in 0..400 {
    if drag.tick(10ms).y is some(scroll) { turns.push(scroll.pane) }
  }

  turns.dedup()
  expect turns == ["card", "list", "page"]
  expect y_offsets(drag) == [1000, 100, 100]
  expect drag.content_point("card") == at(100, 149 + 1200)
}

test "the outer pane starts at once, but slowly" {
  var drag =
    dragged_to([small_page(), Pane { ..small_list(200), y: Range { max: 3000 } }], 200, 399)
  while y_offsets(drag)[1] < 3000 { _ = drag.tick(100ms) }
  expect y_offsets(drag) == [0, 3000]
  _ = drag.tick(100ms)
  expect y_offsets(drag) == [13, 3000]
}

test "someone who has eased off is still handed over" {
  var drag = dragged_to([small_page(), small_list(200)], 200, 399)
  hold(edit drag, 200ms)
  drag.move_to(at(200, 385))
  hold(edit drag, 5s)
  expect y_offsets(drag) == [1000, 100]
}

test "a pane that can't go that way is passed over" {
  y = each(Range {}, Range { offset: 100, max: 100 })
  var drag = dragged_to([small_page(), Pane { ..small_list(200), y }], 200, 399)
  hold(edit drag, 3s)
  expect y_offsets(drag) == [1000, y.offset]
}

test "a list in the middle of the page stays put at its end" {
  var drag = dragged_to([small_page(), small_list(100)], 200, 295)
  hold(edit drag, 3s)
  expect y_offsets(drag) == [0, 100]
}

test "a list that has slid under the pointer takes over when the page is at its end" {
  var drag = dragged_to([Pane { ..small_page(), y: Range { max: 300 } }, small_list(500)], 200, 399)
  for _ in 0..8 { _ = drag.tick(100ms) }
  expect y_offsets(drag) == [300, 0]
  _ = drag.tick(100ms)
  expect y_offsets(drag) == [300, 13]
}
