// Generated drags over generated panes, beside the model of the screen, the referee, or their own
// mirror images.
import edgescroll { Axis, Drag, Pane, Rect, Spot }
import random
import ../helpers { at, turned }
import ./generators {
  add_bar, add_dialog, alter, any_edge, any_largest_row, any_offset, any_point, any_screen,
  any_settings, record_any_offset,
}
import ./referee { Hand, Referee }

test "the drag and the screen agree, whatever happens" (seed: u64) {
  var rng = random.new(seed)
  settings = any_settings(edit rng)
  var screen = any_screen(edit rng, any_largest_row()), pointer = any_point(edit rng)
  var drag = Drag(screen.panes(), pointer, settings)
  for _ in 0..12 {
    match rng.below(8) {
      0 => {
        screen = any_screen(edit rng, screen.largest_row)
        drag.set_panes(screen.panes())
      }
      1 => record_any_offset(edit screen, edit drag, edit rng)
      else => {
        pointer = any_point(edit rng)
        drag.move_to(pointer)
      }
    }

    for _ in 0..rng.below(10) { _ = screen.tick(edit drag, pointer, rng.below(130) * 1ms) }
  }
}

test "a pointer that never lingers scrolls nothing" (seed: u64) {
  var rng = random.new(seed)
  settings = any_settings(edit rng)
  var screen = any_screen(edit rng, any_largest_row()), pointer = any_point(edit rng)
  var drag = Drag(screen.panes(), pointer, settings)
  for _ in 0..20 {
    next = any_point(edit rng)
    if max((next.x - pointer.x).abs(), (next.y - pointer.y).abs()) <= settings.wander { continue }
    pointer = next
    drag.move_to(pointer)
    first = settings.dwell * 2 / 3
    expect not screen.tick(edit drag, pointer, first)
    expect not screen.tick(edit drag, pointer, settings.dwell - first - 1us)
  }
}

test "a press only comes to rest when every pane at that edge is at its end" (seed: u64) {
  var rng = random.new(seed)
  settings = any_settings(edit rng)
  var screen = any_screen(edit rng, any_largest_row())
  pointer = any_point(edit rng)
  direction = at(rng.below(2) * 2 - 1, rng.below(2) * 2 - 1)
  move = settings.jitter + 1
  start = at(pointer.x - move * direction.x, pointer.y - move * direction.y)
  var drag = Drag(screen.panes(), start, settings)
  drag.move_to(pointer)
  frame = settings.max_tick
  var quiet = 0s
  while quiet <= settings.dwell + screen.largest_row * 1s / settings.min_speed {
    quiet = if screen.tick(edit drag, pointer, frame) { 0s } else { quiet + frame }
  }

  for axis in Axis.all {
    for index in screen.over(pointer, axis) {
      if not screen.is_at_edge(index, pointer, axis, direction.along(axis), settings) { continue }
      range = screen.track(index, axis).range
      expect range.offset == if direction.along(axis) > 0 { range.max } else { range.min }
    }
  }
}

// Swaps x and y, and puts some panes that can't be seen at the back, so that the indexes change.
fn disguised(panes: [Pane], edit rng: random.Rng) -> List<Pane> {
  rect = Rect { left: 0, top: 0, width: 0, height: 0 }
  List.filled_by(rng.below(3), n => Pane { id: "unseen {n}", rect }) + turned(:x, panes)
}

test "a drag does the same on the other axis, wherever its panes are in the list" (seed: u64) {
  var rng = random.new(seed)
  settings = any_settings(edit rng)
  var pointer = any_point(edit rng)
  largest_row = any_largest_row()
  var drag = Drag(any_screen(edit rng, largest_row).panes(), pointer, settings)
  var twin = Drag(disguised(drag.panes(), edit rng), at(pointer.y, pointer.x), settings)
  for _ in 0..30 {
    match rng.below(8) {
      0 => {
        drag.set_panes(any_screen(edit rng, largest_row).panes())
        twin.set_panes(disguised(drag.panes(), edit rng))
      }
      1 | 2 => twin.set_panes(disguised(drag.panes(), edit rng))
      3 => {
        (index, axis, offset) = any_offset(drag.panes(), edit rng)
        id = drag.panes()[index].id
        drag.set_offset(id, axis, offset)
        twin.set_offset(id, if axis is :x { :y } else { :x }, offset)
      }
      else => {
        furthest = [6, 30, 100][rng.below(3)]
        pointer.x = (pointer.x + rng.below(2 * furthest + 1) - furthest).clamp(-40, 260)
        pointer.y = (pointer.y + rng.below(2 * furthest + 1) - furthest).clamp(-40, 260)
        drag.move_to(pointer)
        twin.move_to(at(pointer.y, pointer.x))
      }
    }

    for _ in 0..rng.below(5) {
      elapsed = rng.below(200) * 1ms
      step = drag.tick(elapsed)
      mirrored = twin.tick(elapsed)
      expect step.x == mirrored.y and step.y == mirrored.x
      expect step.spot
        == mirrored.spot.map(spot => Spot { ..spot, point: at(spot.point.y, spot.point.x) })
    }
  }
}

test "each tick scrolls what the README says, whatever happens" (seed: u64) {
  var rng = random.new(seed)
  settings = any_settings(edit rng)
  var screen = any_screen(edit rng, any_largest_row())
  pointer = any_edge(screen, edit rng)
  var drag = Drag(screen.panes(), pointer, settings)
  var referee = Referee {
    settings,
    pointer,
    hands: [Hand { furthest: pointer.x }, Hand { furthest: pointer.y }],
    seen: screen,
  }

  for _ in 0..70 {
    match rng.below(8) {
      0 | 1 => {
        alter(edit screen, edit rng)
        drag.set_panes(screen.panes())
      }
      2 => record_any_offset(edit screen, edit drag, edit rng)
      3 => {
        add_bar(edit screen, edit rng, referee)
        drag.set_panes(screen.panes())
      }
      4 => {
        add_dialog(edit screen, edit rng, referee)
        drag.set_panes(screen.panes())
        referee.look_at(screen)
        for _ in 0..rng.below(3) { referee.tick(edit screen, edit drag, rng.below(130) * 1ms) }

        // Most are closed again, or there would soon be little left to scroll.
        if rng.below(4) > 0 { screen.nodes.truncate(screen.nodes.size - 1) }
        drag.set_panes(screen.panes())
      }
      else => {
        nudged = at(referee.pointer.x + rng.below(13) - 6, referee.pointer.y + rng.below(13) - 6)
        referee.move_to(screen, if rng.below(2) == 0 { nudged } else { any_edge(screen, edit rng) })
        drag.move_to(referee.pointer)
      }
    }

    referee.look_at(screen)
    for _ in 0..rng.below(4) { referee.tick(edit screen, edit drag, rng.below(130) * 1ms) }
  }
}
