// Laws about whole drags. This file is only here for its proofs, and users can't import it.
import ./edgescroll { Axis, BadPane, Drag, Pane, Period, Pointer, Scroll, Settings }
import ./src/bars { bars_are_not_clear, is_on_bar_over }
import ./src/geometry { Edge, Point }
import ./src/gesture { Gesture, content_shift, is_close }
import ./src/hiding { is_hidden }
import ./src/layout { Layout }
import ./src/settings { counted_time, is_within_top_speed, micropixels }

pub type Call =
  | move_to(Pointer)
  | tick(Duration)
  | set_offset(Text, Axis, Int)
  | set_panes(List<Pane>)

// Makes one call, and returns what it scrolled on an axis. Every law about a series of calls makes
// them through this.
fn make_call(edit drag: Drag, axis: Axis, call: Call) -> Scroll? fails BadPane {
  match call {
    :move_to(pointer) => drag.move_to(pointer)
    :tick(elapsed) => return drag.tick(elapsed).along(axis)
    :set_offset(id, along, offset) => drag.set_offset(id, along, offset)
    :set_panes(panes) => drag.set_panes(panes)
  }

  none
}

// Wherever a drag begins, and whatever the panes do, nothing scrolls toward an edge until the
// pointer has moved that way by more than the jitter.
pub fn scrolls_before_moving_toward(
  axis: Axis,
  edge: Edge,
  panes: [Pane],
  start: Pointer,
  settings: Settings,
  calls: [Call],
) -> Bool {
  claim not result

  var drag = Drag(panes, start, settings) catch _ { return false }
  var rearmost = start.along(axis)
  for call in calls {
    invariant drag.settings == settings and is_held_back(drag.gesture(axis), edge, rearmost)

    if call is :move_to(pointer) {
      progress = edge.sign * (pointer.along(axis) - rearmost)
      if progress > settings.jitter { return false }
      if progress < 0 { rearmost = pointer.along(axis) }
    }

    scroll = make_call(edit drag, axis, call) catch _ { none }
    if scroll is some(made) and edge.sign * made.by > 0 { return true }
  }

  false
}

// Whether a gesture doesn't lean toward an edge, and measures moves from no further back than
// `rearmost`.
spec fn is_held_back(gesture: Gesture, edge: Edge, rearmost: Int) -> Bool {
  furthest = gesture.heading.furthest
  not gesture.leans_toward(edge)
    and if edge is :end { furthest >= rearmost } else { furthest <= rearmost }
}

// After any calls, the pointer's place in a pane's content is where it would be in the panes that
// the caller last gave, plus every pixel that this pane and those that slide it have scrolled
// since.
pub fn content_positions_add_up(
  axis: Axis,
  id: Str,
  panes: [Pane],
  start: Pointer,
  settings: Settings,
  calls: [Call],
) -> ProofOnly<Bool> {
  claim if succeeds { result }

  var drag = Drag(panes, start, settings), given = Layout(panes), pointer = start
  spec var scrolled = 0
  for call in calls {
    invariant drag.position() == pointer and drag.tree().has_same_tree(given)
    invariant if given.find(id) is some(index) {
      drag.panes()[index].origin(axis) == given.panes[index].origin(axis) - scrolled
    }

    spec before = drag.tree()
    scroll = make_call(edit drag, axis, call) catch _ { continue }
    if call is :move_to(next) { pointer = next }
    if call is :set_panes(others) {
      given = Layout(others)
      spec scrolled = 0
      continue
    }

    prove drag.tree().has_same_tree(given) and drag.panes().size == given.panes.size
    prove if given.find(id) is some(index) and call is :tick(_) {
      drag.panes()[index].origin(axis)
        == before.panes[index].origin(axis) - content_shift(before, index, axis, scroll)
    }

    prove if given.find(id) is some(index)
        and call is :set_offset(other, along, offset)
        and before.find(other) is some(outer) {
      by = offset - offset_of(before, other, along)
      drag.panes()[index].origin(axis)
        == before.panes[index].origin(axis)
          - if along == axis and before.carries(outer, index, axis) { by } else { 0 }
    }

    spec scrolled += if scroll is some(made) and carries(given, made.pane, id, axis) {
      made.by
    } else if call is :set_offset(other, along, offset)
        and along == axis
        and carries(given, other, id, axis) {
      offset - offset_of(before, other, along)
    } else {
      0
    }
  }

  reported = drag.content_point(id)
  index = given.find(id) else return proof_only(reported is none)
  proof_only(
    reported is some(point)
      and point.along(axis) == pointer.along(axis) - given.panes[index].origin(axis) + scrolled
  )
}

// Whether scrolling one pane slides the content of another, or of itself.
spec fn carries(layout: Layout, outer_id: Str, inner_id: Str, axis: Axis) -> Bool {
  layout.find(outer_id) is some(outer)
    and layout.find(inner_id) is some(inner)
    and layout.carries(outer, inner, axis)
}

spec fn offset_of(layout: Layout, id: Str, axis: Axis) -> Int {
  index = layout.find(id) else return 0
  layout.panes[index].range(axis).offset
}

// If the pointer is on a bar and hasn't overshot a pane that it covers, as at the start of a drag,
// then no calls scroll that pane on the bar's axis for as long as the pointer stays on such bars.
pub fn a_bar_shields_what_it_covers(
  take drag: Drag,
  axis: Axis,
  id: Str,
  calls: [Call],
) -> ProofOnly<Bool> {
  proved require drag.is_settled() and is_shielded(drag, axis, id)

  claim result

  spec var is_on_bar = true, has_scrolled = false
  for call in calls {
    invariant if is_on_bar { is_shielded(drag, axis, id) }

    scroll = call_on_bar(edit drag, axis, id, call)
    spec has_scrolled = has_scrolled or (is_on_bar and scroll is some(made) and made.pane == id)
    spec is_on_bar = is_on_bar and is_covered(drag, axis, id)
  }

  proof_only(not has_scrolled)
}

// One call doesn't scroll a shielded pane, or leave it overshot.
fn call_on_bar(edit drag: Drag, axis: Axis, id: Str, call: Call) -> Scroll? {
  proved require drag.is_settled()

  spec was_shielded = is_shielded(old drag, axis, id)

  claim drag.is_settled()
  claim if was_shielded and result is some(made) { made.pane != id }
  claim if was_shielded and drag.tree().find(id) is some(now) { not drag.has_overshot(axis, now) }

  spec pane = drag.tree().find(id) else 0
  proof bars_are_not_clear(drag.tree(), pane, drag.position(), axis)
  prove if was_shielded { not drag.scene(axis).hover.reaches(pane) }
  prove if was_shielded { not drag.scene(axis).hover.kept_going.has(pane) }
  prove if was_shielded and drag.gesture(axis).press is some(press) { press.target.pane != pane }

  scroll = make_call(edit drag, axis, call) catch _ { none }
  prove if drag.tree().find(id) is some(now) { drag.tree().panes[now].id == id }
  prove if was_shielded and drag.tree().find(id) is some(now) {
    not drag.scene(axis).hover.kept_going.has(now)
  }

  scroll
}

spec fn is_covered(drag: Drag, axis: Axis, id: Str) -> Bool {
  drag.tree().find(id) is some(pane) and is_on_bar_over(drag.tree(), pane, drag.position(), axis)
}

spec fn is_shielded(drag: Drag, axis: Axis, id: Str) -> Bool {
  is_covered(drag, axis, id)
    and drag.tree().find(id) is some(pane)
    and not drag.has_overshot(axis, pane)
}

// No tick scrolls a pane that's wholly behind another, unless the pointer is on something inside it
// that's further in front.
pub fn a_hidden_pane_stays_still(
  take drag: Drag,
  axis: Axis,
  elapsed: Duration,
) -> ProofOnly<Bool> {
  proved require drag.is_settled()

  claim result

  spec layout = drag.tree()
  spec pointer = drag.position()
  scroll = drag.tick(elapsed).along(axis) else return proof_only(true)
  proof_only(
    layout.find(scroll.pane) is some(pane)
      and if is_hidden(layout, pane) {
        any inner: Size {
          layout.is_in_front(inner, pointer) and layout.encloses(pane, inner)
        }
      }
  )
}

// Nothing scrolls toward an edge unless the pointer has lingered since it was last outside the
// zones of all the panes that could scroll that way.
pub fn passing_scrolls_nothing(
  axis: Axis,
  edge: Edge,
  panes: [Pane],
  start: Pointer,
  settings: Settings,
  calls: [Call],
) -> ProofOnly<Bool> {
  claim if succeeds { result }

  var drag = Drag(panes, start, settings), pointer = start
  spec var visit: List<Sighting> = [], now = 0, has_scrolled_in_passing = false
  for call in calls {
    invariant drag.is_settled() and drag.settings == settings and drag.position() == pointer
    invariant not has_scrolled_in_passing
    invariant is_earned(drag.gesture(axis), edge, visit, now, settings)

    spec before = drag.gesture(axis)
    scroll = make_call(edit drag, axis, call) catch _ { none }
    if call is :move_to(next) { pointer = next }
    spec time = time_of(call, settings)
    proof stays_earned(before, drag.gesture(axis), edge, visit, now, time, pointer, settings)
    spec now += time.micros()
    spec visit = visit + [Sighting { pointer, micros: now }]
    spec has_scrolled_in_passing = has_scrolled_in_passing
      or (scroll is some(made) and edge.sign * made.by > 0 and not has_lingered(visit, settings))
    spec visit = if drag.scene(axis).can_scroll_any(edge) { visit } else { [] }
  }

  proof_only(not has_scrolled_in_passing)
}

// Where the pointer was after a call, and how long that was after the drag began.
spec data Sighting { pointer: Point, micros: Int }

// Whether the pointer at some time stayed within `wander` of one point for `dwell`.
spec fn has_lingered(visit: [Sighting], settings: Settings) -> Bool {
  any first in 0..visit.size {
    any last in first..visit.size {
      visit[last].micros - visit[first].micros >= settings.dwell.micros()
        and stays(visit, first, last, settings.wander)
    }
  }
}

spec fn stays(visit: [Sighting], first: Int, last: Int, wander: Int) -> Bool {
  0 <= first <= last < visit.size
    and every at in first..=last { is_close(visit[at].pointer, visit[first].pointer, wander) }
}

// Whether the pointer was at a point by some time, and has stayed near it ever since.
spec fn has_stayed(visit: [Sighting], point: Point, since: Int, wander: Int) -> Bool {
  any first in 0..visit.size {
    visit[first].pointer == point
      and visit[first].micros <= since
      and stays(visit, first, visit.size - 1, wander)
  }
}

// Whether a press toward an edge is no further along than the pointer's path has earned.
spec fn is_earned(
  gesture: Gesture,
  edge: Edge,
  visit: [Sighting],
  now: Int,
  settings: Settings,
) -> Bool {
  if gesture.press?.target.edge != edge { return true }
  wait = gesture.wait() else return has_lingered(visit, settings)
  has_stayed(visit, wait.near, now - wait.so_far.micros(), settings.wander)
}

// One call keeps a press earned, and can only end its wait if the pointer has lingered.
proof fn stays_earned(
  before: Gesture,
  after: Gesture,
  edge: Edge,
  visit: [Sighting],
  now: Int,
  time: Duration,
  pointer: Point,
  settings: Settings,
) {
  require is_earned(before, edge, visit, now, settings)
  require after.gains_at_most(time, before, pointer, settings)

  spec longer = visit + [Sighting { pointer, micros: now + time.micros() }]

  claim is_earned(after, edge, longer, now + time.micros(), settings)
  claim if before.is_due(edge, time, settings.dwell) and before.is_at(pointer, settings) {
    has_lingered(longer, settings)
  }
}

// At any point of a drag when no pane is scrolling on an axis, move toward an edge and hold still.
// After the dwell, the first choice of pane makes for its end at `min_speed` or more.
pub fn a_press_gets_to_the_end(
  take drag: Drag,
  axis: Axis,
  edge: Edge,
  pointer: Pointer,
  pane: Size,
  frames: [Duration],
) -> ProofOnly<Bool> {
  proved require drag.is_settled() and not drag.gesture(axis).is_scrolling()

  // The pointer may have drifted back by the jitter without that counting as a move.
  proved require edge.sign * (pointer.along(axis) - drag.position().along(axis))
    > 2 * drag.settings.jitter

  claim result

  drag.move_to(pointer)
  prove drag.gesture(axis).fits(drag.scene(axis))
  spec is_chosen = drag.scene(axis).is_first_choice(pane, edge)
  dwell = drag.settings.dwell
  has_kept_pace = keeps_pace(drag, axis, edge, pane, dwell, frames)
  proof_only(if is_chosen { has_kept_pace })
}

// Once a wait has begun, make any moves, each followed by a tick. While the pointer lingers, the
// pane starts on the first tick that ends the dwell or comes after it, and follows a move toward
// the edge.
pub fn a_wait_outlasts_a_shaky_hand(
  take drag: Drag,
  axis: Axis,
  edge: Edge,
  pane: Size,
  frames: [(Pointer, Duration)],
) -> ProofOnly<Bool> {
  proved require drag.is_settled() and drag.gesture(axis).presses(pane, edge)
  proved require drag.gesture(axis).wait() is not none

  claim result

  spec settings = drag.settings
  spec near = drag.gesture(axis).wait()?.near else drag.position()
  spec var micros = drag.gesture(axis).waited().micros(), is_asked = true, is_on_time = true
  for (pointer, elapsed) in frames {
    invariant drag.is_settled() and drag.settings == settings and is_on_time
    invariant if is_asked {
      drag.gesture(axis).presses(pane, edge)
        and drag.gesture(axis).wait() is some(wait)
        and wait.near == near
        and wait.so_far.micros() == min(micros, settings.dwell.micros())
    }

    drag.move_to(pointer)
    spec is_asked = is_asked and is_lingering(drag, axis, edge, pane, near)
    spec before = drag
    prove if is_asked {
      before.gesture(axis).presses(pane, edge)
        and before.gesture(axis).wait() is some(wait)
        and wait.near == near
        and wait.so_far.micros() == min(micros, settings.dwell.micros())
    }

    _ = drag.tick(elapsed)
    prove drag.presses_on(axis, counted_time(elapsed, settings), before)
    spec micros += counted_time(elapsed, settings).micros()
    spec is_due = micros >= settings.dwell.micros() and before.gesture(axis).heading.toward == edge
    spec is_asked = is_asked and is_lingering(drag, axis, edge, pane, near)
    spec is_on_time = is_on_time
      and if is_asked {
        drag.gesture(axis).presses(pane, edge) and drag.gesture(axis).is_scrolling() == is_due
      }

    spec is_asked = is_asked and not is_due
  }

  proof_only(is_on_time)
}

// Whether the pointer is near where a wait began and its pane is still the choice, and the last
// move wasn't toward a pane that could scroll the other way.
spec fn is_lingering(drag: Drag, axis: Axis, edge: Edge, pane: Int, near: Point) -> Bool {
  is_close(drag.position(), near, drag.settings.wander)
    and drag.scene(axis).is_first_choice(pane, edge)
    and drag.gesture(axis).heading.toward is some(toward)
    and (toward == edge or not drag.scene(axis).can_scroll_any(toward))
}

// When a tick takes a pane to its end with the pointer still in its zone, the next choice of pane
// makes for its own end, with no wait.
pub fn the_next_pane_takes_over(
  take drag: Drag,
  axis: Axis,
  elapsed: Duration,
  next: Size,
  frames: [Duration],
) -> ProofOnly<Bool> {
  proved require drag.is_settled()

  claim result

  scroll = drag.tick(elapsed).along(axis) else return proof_only(true)
  edge: Edge = if scroll.by > 0 { :end } else { :start }
  spec scene = drag.scene(axis)
  spec is_its_turn = drag.tree().find(scroll.pane) is some(ended)
    and scene.room(ended, edge) == 0
    and scene.is_in_zone(ended, edge)
    and scene.is_first_choice(next, edge)
  prove if is_its_turn {
    drag.gesture(axis).presses(next, edge) and drag.gesture(axis).is_scrolling()
  }

  has_kept_pace = keeps_pace(drag, axis, edge, next, 0s, frames)
  proof_only(if is_its_turn { has_kept_pace })
}

// Ticks with the pointer still, and returns whether a pane was never a whole row short of what
// `min_speed` would have covered since the delay. That's asked of it until it's at its end, or
// until scrolling takes its zone from under the pointer, or brings a better choice in the delay.
fn keeps_pace(
  take drag: Drag,
  axis: Axis,
  edge: Edge,
  pane: Size,
  delay: Period,
  frames: [Duration],
) -> ProofOnly<Bool> {
  spec settings = old drag.settings
  spec is_pressed = (old drag).is_settled()
    and (old drag).gesture(axis).presses(pane, edge)
    and ((old drag).gesture(axis).is_scrolling()
      or (delay == settings.dwell and (old drag).gesture(axis).heading.toward == edge))

  claim if is_pressed { result }

  spec room = drag.scene(axis).room(pane, edge)
  spec row_size = drag.scene(axis).row_size(pane)
  spec var micros = -delay.micros(), is_asked = true, has_lagged = false
  for elapsed in frames {
    invariant drag.settings == settings and if is_pressed { drag.is_settled() and not has_lagged }
    invariant drag.scene(axis).row_size(pane) == row_size
    invariant if is_pressed and is_asked {
      gesture = drag.gesture(axis)
      gesture.presses(pane, edge)
        and micropixels(room - drag.scene(axis).room(pane, edge)) + gesture.credit(settings)
          >= settings.min_speed * micros
        and if gesture.wait() is some(wait) {
          gesture.heading.toward == edge
            and micros <= wait.so_far.micros() - settings.dwell.micros()
        }
    }

    spec before = drag
    _ = drag.tick(elapsed)
    prove if is_pressed {
      drag.presses_on(axis, counted_time(elapsed, settings), before)
    }

    spec micros += counted_time(elapsed, settings).micros()
    spec scene = drag.scene(axis)
    spec is_asked = is_asked
      and if micros < 0 { scene.is_first_choice(pane, edge) } else { scene.can_scroll(pane, edge) }
    spec covered = room - scene.room(pane, edge)
    spec has_lagged =
      has_lagged or (is_asked and micropixels(covered + row_size) <= settings.min_speed * micros)
  }

  proof_only(not has_lagged)
}

// Smooth scrolling spends each whole pixel as it's earned. Whatever the calls, no tick leaves a
// pane ahead of that, or a whole row behind it short of its end. And a pane that has never had a
// row size is never behind at all, so none of its ticks passes the top speed.
pub fn a_grid_keeps_up_with_smooth_scrolling(
  axis: Axis,
  id: Str,
  panes: [Pane],
  start: Pointer,
  settings: Settings,
  calls: [Call],
) -> ProofOnly<Bool> {
  claim if succeeds { result }

  var drag = Drag(panes, start, settings)

  // The lag is what the pane has earned since it began to scroll, less what it has scrolled.
  spec var lag = 0, has_had_rows = false, has_kept_up = true
  for call in calls {
    invariant lag == saved_by(drag, axis, id) and (has_had_rows or lag == 0)

    spec before = drag
    scroll = call_on_grid(edit drag, axis, id, call)
    spec time = time_of(call, settings)
    spec lag += earned_by(before, axis, id, call) - distance_of(scroll, id)
    spec has_had_rows = has_had_rows or row_size_of(before, axis, id) > 1
    spec has_kept_up = has_kept_up
      and lag >= 0
      and (if call is :tick(_) {
        lag < row_size_of(before, axis, id) or has_ended(before, axis, scroll)
      })
      and (has_had_rows or is_within_top_speed(distance_of(scroll, id), time, settings))
    spec lag = if is_scrolling(drag, axis, id) { lag } else { 0 }
  }

  proof_only(has_kept_up)
}

// One call keeps a pane's lag, which is what it has saved, under a row.
fn call_on_grid(edit drag: Drag, axis: Axis, id: Str, call: Call) -> Scroll? {
  proved require drag.is_settled()

  spec time = time_of(call, old drag.settings)
  spec saved = saved_by(old drag, axis, id)

  claim drag.is_settled() and drag.settings == old drag.settings
  claim is_within_top_speed(distance_of(result, id) - saved, time, drag.settings)
  claim if call is :tick(_) { saved_by(drag, axis, id) < row_size_of(old drag, axis, id) }

  // Only a tick changes the lag, and it's saved for just as long as the pane is scrolling.
  claim {
    lag = saved + earned_by(old drag, axis, id, call) - distance_of(result, id)
    lag >= 0
      and (if call is :tick(_) {
        lag < row_size_of(old drag, axis, id) or has_ended(old drag, axis, result)
      } else {
        lag == saved
      })
      and saved_by(drag, axis, id) == if is_scrolling(drag, axis, id) { lag } else { 0 }
  }

  make_call(edit drag, axis, call) catch _ { none }
}

spec fn is_target(drag: Drag, axis: Axis, id: Str) -> Bool {
  drag.tree().find(id) is some(pane) and drag.gesture(axis).press?.target.pane == pane
}

spec fn is_scrolling(drag: Drag, axis: Axis, id: Str) -> Bool {
  is_target(drag, axis, id) and drag.gesture(axis).is_scrolling()
}

spec fn saved_by(drag: Drag, axis: Axis, id: Str) -> Int {
  if is_target(drag, axis, id) { drag.gesture(axis).saved() } else { 0 }
}

spec fn earned_by(drag: Drag, axis: Axis, id: Str, call: Call) -> Int {
  if call is :tick(elapsed) and is_target(drag, axis, id) {
    drag.gesture(axis).earns(counted_time(elapsed, drag.settings), drag.settings)
  } else {
    0
  }
}

spec fn row_size_of(drag: Drag, axis: Axis, id: Str) -> Int {
  pane = drag.tree().find(id) else return 1
  drag.scene(axis).row_size(pane)
}

spec fn distance_of(scroll: Scroll?, id: Str) -> Int {
  if scroll is some(made) and made.pane == id { made.by.abs() } else { 0 }
}

// Whether a scroll has used up all the room that the pressed pane had.
spec fn has_ended(before: Drag, axis: Axis, scroll: Scroll?) -> Bool {
  target = before.gesture(axis).press?.target else return false
  scroll is some(made) and made.by.abs() == before.scene(axis).room(target.pane, target.edge)
}

spec fn time_of(call: Call, settings: Settings) -> Duration {
  if call is :tick(elapsed) { counted_time(elapsed, settings) } else { 0s }
}
