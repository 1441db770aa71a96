// A pointer that goes back and forth during the wait.
import edgescroll { Axis, Drag, Pane, Range, Settings }
import random
import ./cases { page, pick_up, rect, steady }
import ./helpers { at, on, tick_on, turned, y_offsets }

const patient = Settings { ..steady, dwell: 150ms }

test "a hand that shakes by more than the jitter scrolls" {
  var drag = Drag([page()], at(400, 300))
  for turn in 0..100 {
    drag.move_to(at(400, 590 - turn % 2 * 5))
    _ = drag.tick(100ms)
  }

  expect y_offsets(drag) == [5000]
}

test "time goes on counting after a move back" {
  var column = pick_up([page()], 400, 300, patient)
  expect column.visit([590, 585, 590, 585]) == [1000, 1000, 1010, 1020]
}

test "a pane only starts after a move toward the edge, and earns nothing for the time before" {
  var column = pick_up([page()], 400, 300, patient)
  expect column.visit([590, 585]) == [1000, 1000]
  for _ in 0..20 { expect column.tick() == [1000] }
  expect column.visit([590]) == [1010]
}

test "going back beyond the wander calls the wait off" {
  (back, offsets) = each((566, [1000, 1010, 1020]), (565, [1000, 1000, 1005]))
  var column = pick_up([page()], 400, 300, patient)
  _ = column.visit([590, 585])
  for _ in 0..20 { _ = column.tick() }
  expect column.visit([back, 590, 590]) == offsets
}

test "so does going back out of the zone" {
  var column = pick_up([page()], 400, 300, patient)
  expect column.visit([556, 551, 556, 551, 556, 556]) == [1000, 1000, 1000, 1000, 1000, 1005]
}

// Its top zone is from 570 to 579.
fn drawer(y: Range) -> Pane {
  Pane { id: "drawer", parent: "page", rect: rect(0, 570, 800, 30), y }
}

test "a move back that begins a wait at the opposite edge calls off the first" {
  var column = pick_up([page(), drawer(Range { min: -100 })], 400, 300, patient)
  expect column.go(585) == [1000, 0]
  expect column.go(575) == [1000, 0]
  var stayed = copy column
  expect stayed.tick() == [1000, -5]
  expect column.visit([585, 585]) == [1000, 1005]
}

test "one into the zone of a pane that has no room doesn't" {
  var column = pick_up([page(), drawer(Range {})], 400, 300, patient)
  expect column.visit([585, 575, 585]) == [1000, 1000, 1010]
}

test "time doesn't go on counting for a pane that's no longer the choice" {
  var column = pick_up([page()], 400, 300, patient)
  expect column.visit([597, 592]) == [1000, 1000]
  column.set_panes([page(), drawer(Range { max: 100 })])
  expect column.tick() == [1000, 0]
  if each(true, false) { column.set_panes([page(), drawer(Range {})]) }
  expect column.go(597) == [1000, 0]
}

test "whoever lingers in a zone scrolls at the next move toward its edge, however they shake" (
  seed: u64,
) {
  var rng = random.new(seed)
  axis = each(Axis.all)
  (middle, sign) = each((23, -1), (576, 1))
  jitter = rng.below(8)
  wander = jitter + 1 + rng.below(16)

  // A pane earns a pixel in each millisecond.
  settings = Settings {
    jitter,
    wander,
    dwell: rng.below(900) * 1ms,
    min_speed: 1000,
    max_speed: 1000,
  }

  var drag = Drag(turned(axis, [page()]), on(axis, 300, 400), settings)
  var along = middle, across = 400, is_toward = true, lingered = 0s
  loop {
    drag.move_to(on(axis, along, across))
    elapsed = (1 + rng.below(100)) * 1ms
    lingered += elapsed
    scroll = tick_on(axis, edit drag, elapsed)
    if is_toward and lingered >= settings.dwell {
      expect (scroll?.by else 0) == sign * min(elapsed, lingered - settings.dwell).ms()
      return
    }

    expect scroll is none
    across = 400 + rng.below(2 * wander + 1) - wander
    next = middle + rng.below(2 * wander + 1) - wander
    if (next - along).abs() > jitter {
      is_toward = sign * (next - along) > 0
      along = next
    }
  }
}

test "a shake on one axis doesn't delay the other" {
  var drag = Drag([Pane { ..page(), x: Range { max: 900 } }], at(400, 300), patient)
  for (y, offsets) in [(590, (0, 1000)), (585, (5, 1000)), (590, (15, 1010))] {
    drag.move_to(at(790, y))
    _ = drag.tick(100ms)
    expect (drag.panes()[0].x.offset, drag.panes()[0].y.offset) == offsets
  }
}
