// A pointer that goes back and forth during the wait.
import edgescroll { Drag, Pane, Range, Settings }
import ./cases { page, pick_up, rect, steady }
import ./helpers { at, hold, y_offsets }

const patient = Settings { ..steady, dwell: 150ms }

test "a hand that shakes by more than the jitter scrolls" {
  var drag = Drag([page()], at(400, 300))
  for turn in 0..100 {
    drag.move_to(at(400, 590 - turn % 2 * 5))
    _ = drag.tick(100ms)
  }

  expect y_offsets(drag) == [5000]
}

test "time goes on counting after a move back" {
  var column = pick_up([page()], 400, 300, patient)
  expect column.visit([590, 585, 590, 585]) == [1000, 1000, 1010, 1020]
}

test "a pane only starts after a move toward the edge, and earns nothing for the time before" {
  var column = pick_up([page()], 400, 300, patient)
  expect column.visit([590, 585]) == [1000, 1000]
  for _ in 0..20 { expect column.tick() == [1000] }
  expect column.visit([590]) == [1010]
}

test "going back beyond the wander calls the wait off" {
  (back, offsets) = each((566, [1000, 1010, 1020]), (565, [1000, 1000, 1005]))
  var column = pick_up([page()], 400, 300, patient)
  _ = column.visit([590, 585])
  for _ in 0..20 { _ = column.tick() }
  expect column.visit([back, 590, 590]) == offsets
}

test "so does going back out of the zone" {
  var column = pick_up([page()], 400, 300, patient)
  expect column.visit([556, 551, 556, 551, 556, 556]) == [1000, 1000, 1000, 1000, 1000, 1005]
}

// Its top zone is from 570 to 579.
fn drawer(y: Range) -> Pane {
  Pane { id: "drawer", parent: "page", rect: rect(0, 570, 800, 30), y }
}

test "a move back that begins a wait at the opposite edge calls off the first" {
  var column = pick_up([page(), drawer(Range { min: -100 })], 400, 300, patient)
  expect column.go(585) == [1000, 0]
  expect column.go(575) == [1000, 0]
  var stayed = copy column
  expect stayed.tick() == [1000, -5]
  expect column.visit([585, 585]) == [1000, 1005]
}

test "one into the zone of a pane that has no room doesn't" {
  var column = pick_up([page(), drawer(Range {})], 400, 300, patient)
  expect column.visit([585, 575, 585]) == [1000, 1000, 1010]
}

test "time doesn't go on counting for a pane that's no longer the choice" {
  var column = pick_up([page()], 400, 300, patient)
  expect column.visit([597, 592]) == [1000, 1000]
  column.set_panes([page(), drawer(Range { max: 100 })])
  expect column.tick() == [1000, 0]
  if each(true, false) { column.set_panes([page(), drawer(Range {})]) }
  expect column.go(597) == [1000, 0]
}
