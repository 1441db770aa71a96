// How fast a pane scrolls, by depth and time.
import edgescroll { Pane, Range, Scroll, Settings }
import ./helpers { dragged_to, small_page }

test "easing off slows a pane, and leaving the zone stops it" {
  var drag = dragged_to([Pane { ..small_page(), y: Range { max: 9000 } }], 200, 399)
  drag.hold(2s)
  expect drag.tick().y?.by == 150
  drag.move_to(200, 375)
  expect drag.tick().y?.by == 42
  drag.move_to(200, 351)
  expect drag.tick().y is none
}

test "going deeper during the wait counts toward the speed" {
  var drag = dragged_to([small_page()], 200, 380, Settings { ramp: 0s })
  drag.hold(100ms)
  drag.move_to(200, 399)
  expect drag.tick().y?.by == 75
}

test "a press goes as far at any frame rate" {
  frames = each(12, 36, 75, 150, 1200)
  var drag = dragged_to([small_page()], 200, 399)
  for n in 0..frames {
    _ = drag.tick(1200ms * (n + 1) / frames - 1200ms * n / frames)
  }

  // The wait takes 150 ms, the ramp covers 780 pixels, and the last 50 ms cover 75.
  expect drag.offsets() == [855]
}

test "a stalled or backward clock doesn't throw the view" {
  var drag = dragged_to([Pane { ..small_page(), y: Range { min: -9000 } }], 200, 0)
  drag.hold(2s)
  before = drag.offsets()[0]
  expect drag.tick(each(0s, -1h)).y is none
  expect drag.tick(24h).y == Scroll { pane: "page", by: -150, offset: before - 150 }
}
