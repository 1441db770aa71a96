import edgescroll { Pane, Range, Settings }
import ./helpers { dragged_to, pick_up, small_list, small_page }

test "a brief dip into a zone scrolls nothing, however often it's repeated" {
  var drag = pick_up([small_page()], 200, 200, Settings {})
  for _ in 0..5 {
    drag.move_to(200, 399)
    drag.hold(140ms)
    drag.move_to(200, 340)
  }

  expect drag.panes() == [small_page()]
}

test "sweeping along an edge scrolls nothing until the pointer slows" {
  var drag = pick_up([small_page()], 50, 200, Settings {})
  for x in 50..350 by 2 {
    drag.move_to(x, 395)
    drag.hold(10ms)
  }

  expect drag.panes() == [small_page()]
  drag.hold(200ms)
  expect drag.offsets()[0] > 0
}

test "crossing a pane from top to bottom doesn't scroll it" {
  list = Pane { ..small_list(100), y: Range { offset: 50, max: 100 } }
  var drag = pick_up([small_page(), list], 200, 50, Settings {})
  for y in 50..500 by 2 {
    drag.move_to(200, y)
    drag.hold(10ms)
  }

  expect drag.offsets() == [0, 50]
}

test "coming in over an edge and resting just inside it doesn't scroll" {
  var drag = pick_up([small_page(), small_list(100)], 200, 340, Settings {})
  drag.move_to(200, 290)
  drag.hold(2s)
  expect drag.offsets() == [0, 0]
}

test "turning back during the wait and resting there scrolls nothing" {
  var drag = dragged_to([small_page()], 200, 395)
  drag.hold(100ms)
  drag.move_to(200, 385)
  drag.hold(2s)
  expect drag.offsets() == [0]
}

test "a shaky hand still presses" {
  var drag = pick_up([small_page()], 200, 200, Settings {})
  for frame in 0..20 {
    drag.move_to(200 + frame % 2 * 10, 390 + frame % 2 * 4)
    drag.hold(10ms)
  }

  expect drag.offsets()[0] > 0
}

test "a press goes as far at any frame rate" {
  frames = each(12, 36, 75, 150, 1200)
  var drag = dragged_to([small_page()], 200, 399)
  for n in 0..frames {
    _ = drag.tick(1200ms * (n + 1) / frames - 1200ms * n / frames)
  }

  // The wait takes 150 ms, the ramp covers 780 pixels, and the last 50 ms cover 75.
  expect drag.offsets() == [855]
}

test "with no dwell, the first tick scrolls" {
  var drag = pick_up([small_page()], 200, 200, Settings { dwell: 0s, ramp: 0s })
  drag.move_to(200, 399)
  expect drag.tick(10ms).y?.by == 15
}

test "time in one zone doesn't count toward another" {
  // The list's zone ends at 349, and the page's begins at 352.
  (from, held, to) = each((345, 100ms, 355), (399, 100ms, 0), (399, 200ms, 0))
  var drag = dragged_to([small_page(), small_list(150)], 200, from)
  drag.hold(held)
  drag.move_to(200, to)
  expect drag.tick().y is none
  expect drag.tick().y?.pane == "page"
}

test "going deeper during the wait counts toward the speed" {
  var drag = dragged_to([small_page()], 200, 380, Settings { ramp: 0s })
  drag.hold(100ms)
  drag.move_to(200, 399)
  expect drag.tick().y?.by == 75
}
