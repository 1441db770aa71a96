import edgescroll { BadPane, Pane, Range }
import ./helpers { at, dragged_to, hold, list, page, y_offsets }

test "content positions count what the wheel scrolled" {
  var drag = dragged_to([page(), list(300)], 200, 200)
  drag.set_offset("page", :y, 150)
  drag.set_offset("page", :x, -20)
  drag.set_offset("list", :y, 7)
  expect drag.spot()?.pane == "list" and drag.spot()?.point == at(80, 57)
}

test "measuring the panes again before every tick changes nothing" {
  var plain = dragged_to([page(), list(200)], 200, each(390, 420))
  var measured = copy plain
  for _ in 0..300 {
    measured.set_panes(plain.panes())
    expect measured.tick(7ms) == plain.tick(7ms)
  }
}

test "a pane keeps its speed when its place in the list changes" {
  var drag = dragged_to([Pane { ..page(), y: Range { max: 9000 } }], 200, each(399, 420))
  hold(edit drag, 2s)
  drag.set_panes([Pane { ..page(), id: "behind" }, drag.panes()[0]])
  step = drag.tick(100ms)
  expect step.y?.pane == "page" and step.y?.by == 150
}

test "when the scrolling pane goes, the one that takes its place has to be pressed anew" {
  var drag = dragged_to([page(), list(200)], 200, 399)
  hold(edit drag, 200ms)
  drag.set_panes([page(), Pane { ..list(200), id: "other" }])
  expect drag.tick(100ms).y is none
  expect drag.tick(100ms).y?.pane == "other"
}

test "a list that loads more rows goes on without another move" {
  var drag = dragged_to([page(), list(100)], 200, 295)
  hold(edit drag, 2s)
  drag.set_panes([page(), Pane { ..list(100), y: Range { offset: 100, max: 300 } }])
  hold(edit drag, 2s)
  expect y_offsets(drag) == [0, 300]
}

test "a change that's refused leaves the drag as it was" {
  var drag = dragged_to([page()], 200, 399)
  hold(edit drag, 300ms)
  var untouched = copy drag
  expect drag.set_offset("other", :y, 0) fails BadPane { id: "other", fault: :unknown_id }
  expect drag.set_offset("page", :y, each(1001, -1001, Int.min_value())) fails BadPane {
    fault: :outside_range,
    ..,
  }

  expect drag.set_panes([list(0)]) fails BadPane { id: "list", fault: :unknown_parent }
  expect drag.tick(50ms) == untouched.tick(50ms)
}

expect "{BadPane { id: "list", fault: :outside_range }}"
  == "pane list has an offset outside its range"
