// A pointer that goes back and forth during the wait.
import edgescroll { Pane, Range, Settings }
import random
import ./helpers { dragged_to, page, patient, pick_up, rect, small_page }

test "a shaky hand still presses" {
  var drag = pick_up([small_page()], 200, 200, Settings {})
  for frame in 0..20 {
    drag.move_to(200 + frame % 2 * 10, 390 + frame % 2 * 4)
    drag.hold(10ms)
  }

  expect drag.offsets()[0] > 0
}

test "a hand that shakes by more than the jitter scrolls" {
  var drag = pick_up([page()], 400, 300, Settings {})
  for turn in 0..100 {
    drag.move_to(400, 590 - turn % 2 * 5)
    _ = drag.tick()
  }

  expect drag.offsets() == [5000]
}

test "time goes on counting after a move back" {
  var drag = pick_up([page()], 400, 300, patient)
  expect drag.visit([590, 585, 590, 585]) == [1000, 1000, 1010, 1020]
}

test "turning back during the wait and resting there scrolls nothing" {
  var drag = dragged_to([small_page()], 200, 395)
  drag.hold(100ms)
  drag.move_to(200, 385)
  drag.hold(2s)
  expect drag.offsets() == [0]
}

test "a pane only starts after a move toward the edge, and earns nothing for the time before" {
  var drag = pick_up([page()], 400, 300, patient)
  expect drag.visit([590, 585]) == [1000, 1000]
  for _ in 0..20 { expect drag.stay() == [1000] }
  expect drag.visit([590]) == [1010]
}

test "going back beyond the wander calls the wait off" {
  (back, offsets) = each((566, [1000, 1010, 1020]), (565, [1000, 1000, 1005]))
  var drag = pick_up([page()], 400, 300, patient)
  _ = drag.visit([590, 585])
  for _ in 0..20 { _ = drag.stay() }
  expect drag.visit([back, 590, 590]) == offsets
}

test "going back out of the zone calls the wait off" {
  var drag = pick_up([page()], 400, 300, patient)
  expect drag.visit([556, 551, 556, 551, 556, 556]) == [1000, 1000, 1000, 1000, 1000, 1005]
}

// Its top zone is from 570 to 579.
fn drawer(y: Range) -> Pane {
  Pane { id: "drawer", parent: "page", rect: rect(0, 570, 800, 30), y }
}

test "a move back that begins a wait at the opposite edge calls off the first" {
  var drag = pick_up([page(), drawer(Range { min: -100 })], 400, 300, patient)
  expect drag.go(585) == [1000, 0]
  expect drag.go(575) == [1000, 0]
  var stayed = copy drag
  expect stayed.stay() == [1000, -5]
  expect drag.visit([585, 585]) == [1000, 1005]
}

test "a move back into the zone of a pane that has no room doesn't call the wait off" {
  var drag = pick_up([page(), drawer(Range {})], 400, 300, patient)
  expect drag.visit([585, 575, 585]) == [1000, 1000, 1010]
}

test "time doesn't go on counting for a pane that's no longer the choice" {
  var drag = pick_up([page()], 400, 300, patient)
  expect drag.visit([597, 592]) == [1000, 1000]
  drag.set_panes([page(), drawer(Range { max: 100 })])
  expect drag.stay() == [1000, 0]
  if each(true, false) { drag.set_panes([page(), drawer(Range {})]) }
  expect drag.go(597) == [1000, 0]
}

test "a shake on one axis doesn't delay the other" {
  var drag = pick_up([Pane { ..page(), x: Range { max: 900 } }], 400, 300, patient)
  for (y, offsets) in [(590, (0, 1000)), (585, (5, 1000)), (590, (15, 1010))] {
    drag.move_to(790, y)
    _ = drag.tick()
    expect (drag.panes()[0].x.offset, drag.panes()[0].y.offset) == offsets
  }
}

test "whoever lingers in a zone scrolls at the next move toward its edge, however they shake" (
  seed: u64,
) {
  var rng = random.new(seed)
  (middle, sign) = each((23, -1), (576, 1))
  jitter = rng.below(8)
  wander = jitter + 1 + rng.below(16)

  // A pane earns a pixel in each millisecond.
  settings = Settings {
    jitter,
    wander,
    dwell: rng.below(900) * 1ms,
    min_speed: 1000,
    max_speed: 1000,
  }

  var drag = pick_up([page()], 400, 300, settings)
  var along = middle, across = 400, is_toward = true, lingered = 0s
  loop {
    drag.move_to(across, along)
    elapsed = (1 + rng.below(100)) * 1ms
    lingered += elapsed
    scroll = drag.tick(elapsed).y
    if is_toward and lingered >= settings.dwell {
      expect (scroll?.by else 0) == sign * min(elapsed, lingered - settings.dwell).ms()
      return
    }

    expect scroll is none
    across = 400 + rng.below(2 * wander + 1) - wander
    next = middle + rng.below(2 * wander + 1) - wander
    if (next - along).abs() > jitter {
      is_toward = sign * (next - along) > 0
      along = next
    }
  }
}
