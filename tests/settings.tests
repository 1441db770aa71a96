// Each setting is tried below and above its default, on both axes, and on both sides of the line
// that it draws.
import edgescroll { Settings }
import ./helpers { dragged_to, pick_up, small_page }

test "a zone is as wide as the caller says" {
  zone = each(1, 10, 100)
  (to, offset) = each((zone - 1, -1000), (zone, 0), (399 - zone, 0), (400 - zone, 1000))
  var drag = dragged_to([small_page()], 200, to, Settings { zone, min_speed: 1500 })
  drag.hold(1s)
  expect drag.offsets() == [offset]
}

test "a pointer may overshoot as far as the caller says" {
  reach = each(0, 10, 200)
  (to, offset) = each((-reach - 1, 0), (-reach, -1000), (399 + reach, 1000), (400 + reach, 0))
  var drag = dragged_to([small_page()], 200, to, Settings { reach })
  drag.hold(2s)
  expect drag.offsets() == [offset]
}

test "a move counts once it's longer than the caller's jitter" {
  jitter = each(0, 1, 20)
  (start, sign) = each((30, -1), (370, 1))
  var drag = pick_up([small_page()], 200, start, Settings { jitter })
  drag.move_to(200, start + sign * jitter)
  drag.hold(1s)
  expect drag.offsets() == [0]
  drag.move_to(200, start + sign * (jitter + 1))
  drag.hold(5s)
  expect drag.offsets() == [sign * 1000]
}

test "the wait starts again beyond the caller's wander" {
  wander = each(0, 5, 60)
  (drift, scrolls) = each((wander, true), (wander + 1, false))
  var drag = dragged_to([small_page()], 200, 399, Settings { wander })
  drag.hold(100ms)
  drag.move_to(200 + each(-1, 1) * drift, 399)
  expect (drag.tick().y is not none) == scrolls
}

test "the wait is as long as the caller's dwell" {
  dwell = each(0s, 30ms, 2s)
  var drag = dragged_to([small_page()], 200, 399, Settings { dwell, min_speed: 1000 })
  drag.hold(dwell)
  expect drag.offsets() == [0]
  expect drag.tick(1ms).y?.by == 1
}

test "speed follows the caller's limits and ramp" {
  (settings, in_one_second) = each(
    (Settings { dwell: 0s, min_speed: 10, max_speed: 110, ramp: 200ms }, 100),
    (Settings { dwell: 0s, min_speed: 200, max_speed: 4200, ramp: 4s }, 700),
  )

  var drag = dragged_to([small_page()], 200, 399, settings)
  drag.hold(1s)
  expect drag.offsets() == [in_one_second]
}

test "a long tick counts as the caller's max_tick" {
  (max_tick, by) = each((20ms, 30), (500ms, 750))
  var drag = dragged_to([small_page()], 200, 399, Settings { max_tick, dwell: 0s, ramp: 0s })
  expect drag.tick(each(max_tick, max_tick + 1ms, 1h)).y?.by == by
}

test "a zone or a max_tick of 0 turns scrolling off" {
  settings = each(Settings { zone: 0 }, Settings { max_tick: 0s, dwell: 0s })
  var drag = dragged_to([small_page()], 200, each(399, 420), settings)
  drag.hold(1s)
  expect drag.panes() == [small_page()]
}
