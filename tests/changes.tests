// What lasts through recorded offsets and replaced panes.
import edgescroll { Pane, Range }
import ./helpers { at, dragged_to, small_list, small_page }

test "content positions count what the wheel scrolled" {
  var drag = dragged_to([small_page(), small_list(300)], 200, 200)
  drag.set_offset("page", :y, 150)
  drag.set_offset("page", :x, -20)
  drag.set_offset("list", :y, 7)
  expect drag.spot()?.pane == "list" and drag.spot()?.point == at(80, 57)
}

test "measuring the panes again before every tick changes nothing" {
  var plain = dragged_to([small_page(), small_list(200)], 200, each(390, 420))
  var measured = copy plain
  for _ in 0..300 {
    measured.set_panes(plain.panes())
    expect measured.tick(7ms) == plain.tick(7ms)
  }
}

// A toolkit's scroll event doesn't say who scrolled, so a caller may well do this.
test "echoing each scroll back as an offset changes nothing" {
  var plain = dragged_to([small_page(), small_list(200)], 200, each(390, 420))
  var echoed = copy plain
  for _ in 0..300 {
    reported = plain.tick(7ms).y
    expect echoed.tick(7ms).y == reported
    if reported is some(scroll) { echoed.set_offset(scroll.pane, :y, scroll.offset) }
  }

  expect echoed.offsets() == [1000, 100]
}

test "a pane keeps its speed when its place in the list changes" {
  var drag = dragged_to([Pane { ..small_page(), y: Range { max: 9000 } }], 200, each(399, 420))
  drag.hold(2s)
  drag.set_panes([Pane { ..small_page(), id: "behind" }, drag.panes()[0]])
  scroll = drag.tick().y
  expect scroll?.pane == "page" and scroll?.by == 150
}

test "when the scrolling pane goes, the one that takes its place has to be pressed anew" {
  var drag = dragged_to([small_page(), small_list(200)], 200, 399)
  drag.hold(200ms)
  drag.set_panes([small_page(), Pane { ..small_list(200), id: "other" }])
  expect drag.tick().y is none
  expect drag.tick().y?.pane == "other"
}

test "a list that loads more rows goes on without another move" {
  var drag = dragged_to([small_page(), small_list(100)], 200, 295)
  drag.hold(2s)
  drag.set_panes([small_page(), Pane { ..small_list(100), y: Range { offset: 100, max: 300 } }])
  drag.hold(150ms)
  expect drag.offsets() == [0, 100]
  drag.hold(1850ms)
  expect drag.offsets() == [0, 300]
}
