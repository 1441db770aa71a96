import edgescroll { Pane, Point, Range, Rect, Scroll, Settings, Spot, Step }
import ./helpers { at, dragged_to, pick_up, small_list, small_page }

test "each edge and corner scrolls its own way, to the end of the range" {
  x = each(-1, 0, 1)
  y = each(-1, 0, 1)
  var drag = dragged_to([small_page()], 200 + 195 * x, 200 + 195 * y)
  drag.hold(3s)
  expect drag.panes()[0].x.offset == 1000 * x and drag.panes()[0].y.offset == 1000 * y
  spot = Spot { pane: "page", point: at(200 + 1195 * x, 200 + 1195 * y) }
  expect drag.tick(10ms) == Step { x: none, y: none, spot }
}

test "a drag that begins in a zone waits for a move toward that edge" {
  var drag = pick_up([small_page()], 200, 385, Settings {})
  for (x, y) in [(200, 385), (200, 389), (260, 385), (260, 370), (260, 374)] {
    drag.move_to(x, y)
    drag.hold(1s)
    expect drag.panes() == [small_page()]
  }

  drag.move_to(260, 375)
  drag.hold(1s)
  expect drag.offsets()[0] > 0
}

test "a drag that begins in a corner scrolls only the way that it moves" {
  var drag = pick_up([small_page()], 385, 385, Settings {})
  drag.move_to(399, 385)
  drag.hold(3s)
  expect drag.content_point("page") == at(1399, 385)
}

test "the innermost pane goes first, and each axis has its own pane" {
  wide = Pane {
    ..small_list(200),
    rect: Rect { ..small_page().rect, width: 1400 },
    y: Range { max: 5000 },
  }

  var drag = dragged_to([small_page(), wide], 399, 399)
  drag.hold(500ms)
  step = drag.tick(10ms)
  expect step.x?.pane == "page" and step.y?.pane == "list"
  expect drag.offsets()[0] == 0
}

test "a pane in front shields those behind it" {
  var drag = dragged_to([small_page(), Pane { ..small_list(200), parent: none }], 200, 395)
  drag.hold(3s)
  expect drag.offsets() == [0, 100]
}

test "a pane that slides under the pointer doesn't trap the drag" {
  var drag = dragged_to([small_page(), small_list(500)], 200, 390)
  drag.hold(3s)
  expect drag.offsets() == [1000, 0]
  expect drag.content_point("list") == at(100, 890)
  expect drag.content_point("other") is none
}

test "easing off slows a pane, and leaving the zone stops it" {
  var drag = dragged_to([Pane { ..small_page(), y: Range { max: 9000 } }], 200, 399)
  drag.hold(2s)
  expect drag.tick().y?.by == 150
  drag.move_to(200, 375)
  expect drag.tick().y?.by == 42
  drag.move_to(200, 351)
  expect drag.tick().y is none
}

test "a stalled or backward clock doesn't throw the view" {
  var drag = dragged_to([Pane { ..small_page(), y: Range { min: -9000 } }], 200, 0)
  drag.hold(2s)
  before = drag.offsets()[0]
  expect drag.tick(each(0s, -1h)).y is none
  expect drag.tick(24h).y == Scroll { pane: "page", by: -150, offset: before - 150 }
}

test "with no panes, nothing happens" {
  var drag = dragged_to([], 0, 0)
  expect drag.tick(1s) == Step { x: none, y: none, spot: none }
}

// The claims say nothing of a call that panics.
test "the largest numbers that are allowed don't overflow" {
  far = 1_000_000_000_000
  most = 1_000_000_000
  (corner, to, sign) = each((-far, -far, -1), (1, far, 1))
  range = Range { offset: -sign * far, min: -far, max: far }
  rect = Rect { left: corner, top: corner, width: far, height: far }
  outer = Pane { id: "outer", rect, x: range, y: range }
  settings = Settings {
    zone: most,
    reach: most,
    jitter: most,
    wander: most,
    dwell: 10m,
    min_speed: each(1, most),
    max_speed: most,
    ramp: 10m,
    max_tick: 10m,
  }

  var drag = pick_up([outer, Pane { ..outer, id: "inner", parent: "outer" }], -to, -to, settings)
  drag.move_to(to, to)
  for _ in 0..10 { _ = drag.tick(Duration.from_seconds(Int.max_value())) }
  place = to - corner + 3 * sign * far
  expect drag.offsets() == [sign * far, sign * far]
  expect drag.content_point("inner") == Point { x: place, y: place }
}
