// Whether the pointer is pressing toward an edge, or only passing.
import edgescroll { Pane, Range, Settings }
import ./helpers { at, dragged_to, pick_up, small_list, small_page }

test "a drag that begins in a zone waits for a move toward that edge" {
  var drag = pick_up([small_page()], 200, 385, Settings {})
  for (x, y) in [(200, 385), (200, 389), (260, 385), (260, 370), (260, 374)] {
    drag.move_to(x, y)
    drag.hold(1s)
    expect drag.panes() == [small_page()]
  }

  drag.move_to(260, 375)
  drag.hold(1s)
  expect drag.offsets()[0] > 0
}

test "a drag that begins in a corner scrolls only the way that it moves" {
  var drag = pick_up([small_page()], 385, 385, Settings {})
  drag.move_to(399, 385)
  drag.hold(3s)
  expect drag.content_point("page") == at(1399, 385)
}

test "a brief dip into a zone scrolls nothing, however often it's repeated" {
  var drag = pick_up([small_page()], 200, 200, Settings {})
  for _ in 0..5 {
    drag.move_to(200, 399)
    drag.hold(140ms)
    drag.move_to(200, 340)
  }

  expect drag.panes() == [small_page()]
}

test "sweeping along an edge scrolls nothing until the pointer slows" {
  var drag = pick_up([small_page()], 50, 200, Settings {})
  for x in 50..350 by 2 {
    drag.move_to(x, 395)
    drag.hold(10ms)
  }

  expect drag.panes() == [small_page()]
  drag.hold(200ms)
  expect drag.offsets()[0] > 0
}

test "crossing a pane from top to bottom doesn't scroll it" {
  list = Pane { ..small_list(100), y: Range { offset: 50, max: 100 } }
  var drag = pick_up([small_page(), list], 200, 50, Settings {})
  for y in 50..500 by 2 {
    drag.move_to(200, y)
    drag.hold(10ms)
  }

  expect drag.offsets() == [0, 50]
}

test "coming in over an edge and resting just inside it doesn't scroll" {
  var drag = pick_up([small_page(), small_list(100)], 200, 340, Settings {})
  drag.move_to(200, 290)
  drag.hold(2s)
  expect drag.offsets() == [0, 0]
}

test "with no dwell, the first tick scrolls" {
  var drag = pick_up([small_page()], 200, 200, Settings { dwell: 0s, ramp: 0s })
  drag.move_to(200, 399)
  expect drag.tick(10ms).y?.by == 15
}

test "time in one zone doesn't count toward another" {
  // The list's zone ends at 349, and the page's begins at 352.
  (from, held, to) = each((345, 100ms, 355), (399, 100ms, 0), (399, 200ms, 0))
  var drag = dragged_to([small_page(), small_list(150)], 200, from)
  drag.hold(held)
  drag.move_to(200, to)
  expect drag.tick().y is none
  expect drag.tick().y?.pane == "page"
}
