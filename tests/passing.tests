import edgescroll { Axis, Drag, Pane, Range, Settings }
import ./helpers {
  at, dragged_on, dragged_to, hold, on, small_list, small_page, tick_on, y_offsets,
}

test "a brief dip into a zone scrolls nothing, however often it's repeated" {
  var drag = Drag([small_page()], at(200, 200))
  for _ in 0..5 {
    drag.move_to(at(200, 399))
    hold(edit drag, 140ms)
    drag.move_to(at(200, 340))
  }

  expect drag.panes() == [small_page()]
}

test "sweeping along an edge scrolls nothing until the pointer slows" {
  var drag = Drag([small_page()], at(50, 200))
  for x in 50..350 by 2 {
    drag.move_to(at(x, 395))
    hold(edit drag, 10ms)
  }

  expect drag.panes() == [small_page()]
  hold(edit drag, 200ms)
  expect y_offsets(drag)[0] > 0
}

test "crossing a pane from top to bottom doesn't scroll it" {
  var drag =
    Drag([small_page(), Pane { ..small_list(100), y: Range { offset: 50, max: 100 } }], at(200, 50))
  for y in 50..500 by 2 {
    drag.move_to(at(200, y))
    hold(edit drag, 10ms)
  }

  expect y_offsets(drag) == [0, 50]
}

test "coming in over an edge and resting just inside it doesn't scroll" {
  var drag = Drag([small_page(), small_list(100)], at(200, 340))
  drag.move_to(at(200, 290))
  hold(edit drag, 2s)
  expect y_offsets(drag) == [0, 0]
}

test "turning back during the wait and resting there scrolls nothing" {
  var drag = dragged_to([small_page()], 200, 395)
  hold(edit drag, 100ms)
  drag.move_to(at(200, 385))
  hold(edit drag, 2s)
  expect y_offsets(drag) == [0]
}

test "a shaky hand still presses" {
  var drag = Drag([small_page()], at(200, 200))
  for frame in 0..20 {
    drag.move_to(at(200 + frame % 2 * 10, 390 + frame % 2 * 4))
    hold(edit drag, 10ms)
  }

  expect y_offsets(drag)[0] > 0
}

test "a press goes as far at any frame rate" {
  frames = each(12, 36, 75, 150, 1200)
  var drag = dragged_to([small_page()], 200, 399)
  for n in 0..frames {
    _ = drag.tick(1200ms * (n + 1) / frames - 1200ms * n / frames)
  }

  // The wait takes 150 ms, the ramp covers 780 pixels, and the last 50 ms cover 75.
  expect y_offsets(drag) == [855]
}

test "with no dwell, the first tick scrolls" {
  var drag = Drag([small_page()], at(200, 200), Settings { dwell: 0s, ramp: 0s })
  drag.move_to(at(200, 399))
  expect drag.tick(10ms).y?.by == 15
}

test "time in one zone doesn't count toward another" {
  axis = each(Axis.all)

  // The list's zone ends at 349, and the page's begins at 352.
  (from, held, to) = each((345, 100ms, 355), (399, 100ms, 0), (399, 200ms, 0))
  var drag = dragged_on(axis, [small_page(), small_list(150)], from)
  hold(edit drag, held)
  drag.move_to(on(axis, to))
  expect tick_on(axis, edit drag, 100ms) is none
  expect tick_on(axis, edit drag, 100ms)?.pane == "page"
}

test "going deeper during the wait counts toward the speed" {
  axis = each(Axis.all)
  var drag = dragged_on(axis, [small_page()], 380, Settings { ramp: 0s })
  hold(edit drag, 100ms)
  drag.move_to(on(axis, 399))
  expect tick_on(axis, edit drag, 100ms)?.by == 75
}
