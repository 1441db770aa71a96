// Each setting is tried below and above its default, on both axes, and on both sides of the line
// that it draws.
import edgescroll { Axis, Drag, Settings }
import ./helpers { dragged_on, hold, offsets_on, on, small_page, tick_on }

test "a zone is as wide as the caller says" {
  axis = each(Axis.all)
  zone = each(1, 10, 100)
  (to, offset) = each((zone - 1, -1000), (zone, 0), (399 - zone, 0), (400 - zone, 1000))
  var drag = dragged_on(axis, [small_page()], to, Settings { zone, min_speed: 1500 })
  hold(edit drag, 1s)
  expect offsets_on(axis, drag) == [offset]
}

test "a pointer may overshoot as far as the caller says" {
  axis = each(Axis.all)
  reach = each(0, 10, 200)
  (to, offset) = each((-reach - 1, 0), (-reach, -1000), (399 + reach, 1000), (400 + reach, 0))
  var drag = dragged_on(axis, [small_page()], to, Settings { reach })
  hold(edit drag, 2s)
  expect offsets_on(axis, drag) == [offset]
}

test "a move counts once it's longer than the caller's jitter" {
  axis = each(Axis.all)
  jitter = each(0, 1, 20)
  (start, sign) = each((30, -1), (370, 1))
  var drag = Drag([small_page()], on(axis, start), Settings { jitter })
  drag.move_to(on(axis, start + sign * jitter))
  hold(edit drag, 1s)
  expect offsets_on(axis, drag) == [0]
  drag.move_to(on(axis, start + sign * (jitter + 1)))
  hold(edit drag, 5s)
  expect offsets_on(axis, drag) == [sign * 1000]
}

test "the wait starts again beyond the caller's wander" {
  axis = each(Axis.all)
  wander = each(0, 5, 60)
  (drift, scrolls) = each((wander, true), (wander + 1, false))
  var drag = dragged_on(axis, [small_page()], 399, Settings { wander })
  hold(edit drag, 100ms)
  drag.move_to(on(axis, 399, 200 + each(-1, 1) * drift))
  expect (tick_on(axis, edit drag, 100ms) is not none) == scrolls
}

test "the wait is as long as the caller's dwell" {
  axis = each(Axis.all)
  dwell = each(0s, 30ms, 2s)
  var drag = dragged_on(axis, [small_page()], 399, Settings { dwell, min_speed: 1000 })
  hold(edit drag, dwell)
  expect offsets_on(axis, drag) == [0]
  expect tick_on(axis, edit drag, 1ms)?.by == 1
}

test "speed follows the caller's limits and ramp" {
  axis = each(Axis.all)
  (settings, in_one_second) = each(
    (Settings { dwell: 0s, min_speed: 10, max_speed: 110, ramp: 200ms }, 100),
    (Settings { dwell: 0s, min_speed: 200, max_speed: 4200, ramp: 4s }, 700),
  )

  var drag = dragged_on(axis, [small_page()], 399, settings)
  hold(edit drag, 1s)
  expect offsets_on(axis, drag) == [in_one_second]
}

test "a long tick counts as the caller's max_tick" {
  axis = each(Axis.all)
  (max_tick, by) = each((20ms, 30), (500ms, 750))
  var drag = dragged_on(axis, [small_page()], 399, Settings { max_tick, dwell: 0s, ramp: 0s })
  expect tick_on(axis, edit drag, each(max_tick, max_tick + 1ms, 1h))?.by == by
}

test "a zone or a max_tick of 0 turns scrolling off" {
  axis = each(Axis.all)
  settings = each(Settings { zone: 0 }, Settings { max_tick: 0s, dwell: 0s })
  var drag = dragged_on(axis, [small_page()], each(399, 420), settings)
  hold(edit drag, 1s)
  expect drag.panes() == [small_page()]
}
