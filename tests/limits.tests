// What's refused, and the largest numbers that aren't. Those for row sizes are in rows.tests.
import edgescroll { BadPane, Fault, Pane, Pin, Point, Range, Rect, Settings, Side }
import ./helpers { bar, dragged_to, page, pick_up, rect, small_list, small_page }

test "a change that's refused leaves the drag as it was" {
  var drag = dragged_to([small_page()], 200, 399)
  drag.hold(300ms)
  var untouched = copy drag
  expect drag.set_offset("other", :y, 0) fails BadPane { id: "other", fault: :unknown_id }
  expect drag.set_offset("page", :y, each(1001, -1001, Int.min_value())) fails BadPane {
    fault: :outside_range,
    ..,
  }

  expect drag.set_panes([small_list(0)]) fails BadPane { id: "list", fault: :unknown_parent }
  expect drag.tick(50ms) == untouched.tick(50ms)
}

test "a pinned pane or a bar with no parent is refused" {
  orphan = Pane { ..small_list(100), parent: none }
  panes = [
    small_page(),
    each(Pane { ..orphan, pin: each(Pin.all) }, Pane { ..orphan, bar: each(Side.all) }),
  ]
  expect pick_up(panes, 0, 0) fails BadPane { id: "list", fault: :pinned_without_parent }
  var drag = dragged_to([small_page()], 200, 399)
  drag.hold(300ms)
  var untouched = copy drag
  expect drag.set_panes(panes) fails BadPane { id: "list", fault: :pinned_without_parent }
  expect drag.tick(50ms) == untouched.tick(50ms)
}

expect Fault.all.map(fault => "{BadPane { id: "list", fault }}") == [
  "pane list is listed twice",
  "there is no pane list",
  "pane list has a parent that isn't listed before it",
  "pane list has a negative width or height",
  "pane list has an offset outside its range",
  "pane list has a number further than 1000000000000 from 0",
  "pane list is pinned or is a bar, but has no parent",
  "pane list has a row size below 1",
]

// The claims say nothing of a call that panics.
test "the largest numbers that are allowed don't overflow" {
  far = 1_000_000_000_000
  most = 1_000_000_000
  (corner, to, sign) = each((-far, -far, -1), (1, far, 1))
  range = Range { offset: -sign * far, min: -far, max: far }
  rect = Rect { left: corner, top: corner, width: far, height: far }
  outer = Pane { id: "outer", rect, x: range, y: range }
  settings = Settings {
    zone: most,
    reach: most,
    jitter: most,
    wander: most,
    dwell: 10m,
    min_speed: each(1, most),
    max_speed: most,
    ramp: 10m,
    max_tick: 10m,
  }

  var drag = pick_up([outer, Pane { ..outer, id: "inner", parent: "outer" }], -to, -to, settings)
  drag.move_to(to, to)
  for _ in 0..10 { _ = drag.tick(Duration.from_seconds(Int.max_value())) }
  place = to - corner + 3 * sign * far
  expect drag.offsets() == [sign * far, sign * far]
  expect drag.content_point("inner") == Point { x: place, y: place }
}

test "bars work with the largest numbers" {
  far = 1_000_000_000_000
  window = Pane { ..page(), rect: rect(0, -far, 800, far), y: Range { min: -far, max: far } }
  var drag =
    pick_up([window, bar("top", :top, -far, far - 200), bar("end", :bottom, -50, far)], 400, -125)
  expect drag.visit([-210, -40, -far, far]) == [-10, 0, 0, 0]
}
