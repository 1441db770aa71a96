import edgescroll { BadPane, Fault, Pane, Range, Scroll }
import ./helpers { at, dragged_to, small_list, small_page }

test "content positions count what the wheel scrolled" {
  var drag = dragged_to([small_page(), small_list(300)], 200, 200)
  drag.set_offset("page", :y, 150)
  drag.set_offset("page", :x, -20)
  drag.set_offset("list", :y, 7)
  expect drag.spot()?.pane == "list" and drag.spot()?.point == at(80, 57)
}

test "measuring the panes again before every tick changes nothing" {
  var plain = dragged_to([small_page(), small_list(200)], 200, each(390, 420))
  var measured = copy plain
  for _ in 0..300 {
    measured.set_panes(plain.panes())
    expect measured.tick(7ms) == plain.tick(7ms)
  }
}

// A toolkit's scroll event doesn't say who scrolled, so a caller may well do this.
test "echoing each scroll back as an offset changes nothing" {
  var plain = dragged_to([small_page(), small_list(200)], 200, each(390, 420))
  var echoed = copy plain
  for _ in 0..300 {
    reported = plain.tick(7ms).y
    expect echoed.tick(7ms).y == reported
    if reported is some(scroll) { echoed.set_offset(scroll.pane, :y, scroll.offset) }
  }

  expect echoed.offsets() == [1000, 100]
}

test "an overshot list keeps scrolling until the wheel takes it out of reach" {
  (wheeled, offset) = each((53, 100), (54, 0))
  var drag = dragged_to([small_page(), small_list(100)], 200, 310)
  drag.set_offset("page", :y, wheeled)
  drag.hold(1s)
  expect drag.offsets() == [wheeled, offset]
}

test "a list that's moved out from under the pointer isn't overshot" {
  var drag = dragged_to([small_page(), small_list(100)], 200, 290)
  if each(true, false) {
    drag.set_offset("page", :y, 20)
  } else {
    drag.set_panes([small_page(), small_list(80)])
  }

  drag.hold(1s)
  expect drag.offsets()[1] == 0
}

test "a list that the wheel takes to its end hands over at once" {
  var drag = dragged_to([small_page(), small_list(200)], 200, each(399, 420))
  drag.hold(200ms)
  drag.set_offset("list", :y, 100)
  expect drag.tick().y == Scroll { pane: "page", by: 13, offset: 13 }
}

test "a pane keeps its speed when its place in the list changes" {
  var drag = dragged_to([Pane { ..small_page(), y: Range { max: 9000 } }], 200, each(399, 420))
  drag.hold(2s)
  drag.set_panes([Pane { ..small_page(), id: "behind" }, drag.panes()[0]])
  scroll = drag.tick().y
  expect scroll?.pane == "page" and scroll?.by == 150
}

test "when the scrolling pane goes, the one that takes its place has to be pressed anew" {
  var drag = dragged_to([small_page(), small_list(200)], 200, 399)
  drag.hold(200ms)
  drag.set_panes([small_page(), Pane { ..small_list(200), id: "other" }])
  expect drag.tick().y is none
  expect drag.tick().y?.pane == "other"
}

test "a list that loads more rows goes on without another move" {
  var drag = dragged_to([small_page(), small_list(100)], 200, 295)
  drag.hold(2s)
  drag.set_panes([small_page(), Pane { ..small_list(100), y: Range { offset: 100, max: 300 } }])
  drag.hold(150ms)
  expect drag.offsets() == [0, 100]
  drag.hold(1850ms)
  expect drag.offsets() == [0, 300]
}

test "a change that's refused leaves the drag as it was" {
  var drag = dragged_to([small_page()], 200, 399)
  drag.hold(300ms)
  var untouched = copy drag
  expect drag.set_offset("other", :y, 0) fails BadPane { id: "other", fault: :unknown_id }
  expect drag.set_offset("page", :y, each(1001, -1001, Int.min_value())) fails BadPane {
    fault: :outside_range,
    ..,
  }

  expect drag.set_panes([small_list(0)]) fails BadPane { id: "list", fault: :unknown_parent }
  expect drag.tick(50ms) == untouched.tick(50ms)
}

expect Fault.all.map(fault => "{BadPane { id: "list", fault }}") == [
  "pane list is listed twice",
  "there is no pane list",
  "pane list has a parent that isn't listed before it",
  "pane list has a negative width or height",
  "pane list has an offset outside its range",
  "pane list has a number further than 1000000000000 from 0",
  "pane list is pinned or is a bar, but has no parent",
  "pane list has a row size below 1",
]
