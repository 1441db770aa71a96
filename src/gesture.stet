// What the person is doing on one axis. It has at most one press, so at most one pane scrolls.
import ./geometry { Axis, Edge, Point }
import ./heading { Heading }
import ./hover { Candidate }
import ./layout { Layout }
import ./motion { Motion }
import ./pane { Pane, Range, is_furthest_stop }
import ./press { Press, Wait, judge }
import ./scene { Scene }
import ./settings { Period, Pixels, Settings, is_within_top_speed, micropixels }

pub data Gesture { heading: Heading, press: Press? = none }

// A pane's offset has changed by an amount that isn't 0, and is now `offset`.
pub data Scroll { pane: Text, by: Int, offset: Int }

pub fn Gesture.reconsider(edit self, candidates: [Candidate], pointer: Point, wander: Pixels) {
  claim @adds_no_intent(old self)
  claim every settings: Settings {
    if settings.wander == wander { @gains_at_most(0s, old self, pointer, settings) }
  }

  claim every scene: Scene {
    if scene.has_zones(candidates) { @fits(scene) and @follows(old self, scene) }
  }

  claim every scene: Scene {
    if scene.has_zones(candidates) and scene.pointer == pointer {
      @keeps_wait(old self, scene, wander)
    }
  }

  @press = judge(@press, candidates, @heading.toward, pointer, wander)
}

// Returns the zone whose pane is scrolling, or none if no wait is over.
pub fn Gesture.scrolling_zone(self) -> Candidate? {
  press = try @press
  if press.stage is :scrolling(_) { press.target } else { none }
}

// Follows the pressed pane to its place in a new list, or ends the press if it's gone.
pub fn Gesture.renumber(edit self, new_indexes: [Size?]) {
  edit press = @press else return
  if new_indexes[press.target.pane] is some(index) {
    press.target.pane = index
  } else {
    @press = none
  }
}

// Lets time pass, and scrolls the pane that's pressed as far as its rows and its range allow.
pub fn Gesture.advance(
  edit self,
  edit layout: Layout,
  axis: Axis,
  elapsed: Period,
  settings: Settings,
) -> Scroll? {
  claim @adds_no_intent(old self) and (old self).explains(result)
  claim @has_spent(elapsed, old self, settings.dwell)
  claim if result is some(scroll) and (old self).waited() <= settings.dwell {
    is_within_top_speed(scroll.by.abs() - (old self).saved(), elapsed, settings)
  }

  claim if old @press?.target is some(target) {
    range = layout.panes[target.pane].range(axis)
    room = range.room(target.edge)
    moved = (old layout).panes[target.pane].range(axis).room(target.edge) - room
    room == 0 or (@keeps_pace(moved, elapsed, old self, settings) and @saved() < range.row_size)
  }

  claim if old @press?.target is some(target) {
    available = (old self).saved() + (old self).earns(elapsed, settings)
    moved = target.edge.sign * (result?.by else 0)
    is_furthest_stop((old layout).panes[target.pane].range(axis), target.edge, available, moved)
      and @saved() == available - moved
  }

  claim layout.has_same_tree(old layout) and layout.keeps_places(old layout)
  claim layout.has_same_bars(old layout)
  claim @press?.target == old @press?.target and if (old self).is_scrolling() { @is_scrolling() }
  claim if result is some(scroll) {
    layout.find(scroll.pane) is some(pane) and @presses(pane, edge_of(scroll)) and @is_scrolling()
  } else {
    identical(layout, old layout)
  }

  claim every id: Text { layout.find(id) == (old layout).find(id) }
  claim every index, before in old layout.panes {
    every along: Axis {
      after = layout.panes[index]
      scroll = if along == axis { result } else { none }
      after.id == before.id
        and is_reported(scroll, before.id, before.range(along), after.range(along))
        and after.origin(along)
          == before.origin(along) - content_shift(old layout, index, along, scroll)
    }
  }

  edit press = try @press
  target = press.target
  range = layout.panes[target.pane].range(axis)
  earned = press.advance(elapsed, @heading.toward, settings)
  :scrolling(motion) = edit press.stage else return none
  by = target.edge.sign * motion.spend(earned, range, target.edge)
  if by == 0 { return none }
  layout.scroll(target.pane, axis, by)
  Scroll { pane: layout.panes[target.pane].id, by, offset: range.offset + by }
}

// Whether a pane's range has changed as a step's scroll says, and in no other way.
pub spec fn is_reported(scroll: Scroll?, id: Str, before: Range, after: Range) -> Bool {
  if scroll is some(reported) and reported.pane == id {
    after.min == before.min
      and after.max == before.max
      and after.row_size == before.row_size
      and reported.by != 0
      and after.offset == before.offset + reported.by
      and after.offset == reported.offset
  } else {
    after == before
  }
}

// How far a step's scroll slides the content of the pane at this index.
pub spec fn content_shift(layout: Layout, index: Int, axis: Axis, scroll: Scroll?) -> Int {
  reported = scroll else return 0
  scrolled = layout.find(reported.pane) else return 0
  if layout.carries(scrolled, index, axis) { reported.by } else { 0 }
}

// Whether a pane could scroll toward this edge without the pointer moving again.
pub spec fn Gesture.leans_toward(self, edge: Edge) -> Bool {
  @heading.toward == edge or (@press is some(press) and press.target.edge == edge)
}

pub spec fn Gesture.adds_no_intent(self, before: Gesture) -> Bool {
  identical(@heading, before.heading) and every edge: Edge {
    if @leans_toward(edge) { before.leans_toward(edge) }
  }
}

pub spec fn Gesture.explains(self, scroll: Scroll?) -> Bool {
  reported = scroll else return true
  @leans_toward(edge_of(reported))
}

pub spec fn edge_of(scroll: Scroll) -> Edge {
  if scroll.by > 0 { :end } else { :start }
}

pub spec fn Gesture.presses(self, pane: Int, edge: Edge) -> Bool {
  @press is some(press) and press.target.pane == pane and press.target.edge == edge
}

pub spec fn Gesture.is_scrolling(self) -> Bool { @press?.stage is some(:scrolling(_)) }

// Whether the press is one that the scene calls for, or there's none because it calls for none.
pub spec fn Gesture.fits(self, scene: Scene) -> Bool {
  if @press?.target is some(target) {
    scene.can_scroll(target.pane, target.edge)
      and (@is_scrolling() or @waits_for_first_choice(scene))
  } else {
    not (@heading.toward is some(edge) and scene.can_scroll_any(edge))
  }
}

// Whether a pane that was scrolling goes on as it was while the pointer is in its zone, and hands
// over at its end, and nothing has begun to scroll in any other way.
pub spec fn Gesture.follows(self, before: Gesture, scene: Scene) -> Bool {
  earlier = before.press else return not @is_scrolling()
  Candidate { pane, edge, .. } = earlier.target
  if not (before.is_scrolling() and scene.is_in_zone(pane, edge)) { return not @is_scrolling() }
  if scene.room(pane, edge) > 0 {
    return @presses(pane, edge) and identical(@press?.stage, some(earlier.stage))
  }

  @has_handed_over(scene, edge)
}

// Whether the next pane that can scroll toward an edge is doing so, from the lowest speed.
pub spec fn Gesture.has_handed_over(self, scene: Scene, edge: Edge) -> Bool {
  if not scene.can_scroll_any(edge) { return not @is_scrolling() }
  @press is some(press)
    and press.target.edge == edge
    and scene.is_first_choice(press.target.pane, edge)
    and press.stage is :scrolling(motion)
    and identical(motion, Motion())
}

// Whether a press is no further along than this much time allows. A wait only carries over if the
// pointer is still near where it began.
pub spec fn Gesture.gains_at_most(
  self,
  time: Duration,
  before: Gesture,
  pointer: Point,
  settings: Settings,
) -> Bool {
  press = @press else return true
  if @wait() is some(fresh) and fresh.near == pointer and fresh.so_far == 0s { return true }
  if before.press?.target.edge != press.target.edge { return false }
  earlier = before.wait() else return @is_scrolling()
  is_close(pointer, earlier.near, settings.wander)
    and if @wait() is some(wait) {
      wait.near == earlier.near and wait.so_far <= earlier.so_far + time
    } else {
      settings.dwell <= earlier.so_far + time
    }
}

// Whether there's a press toward an edge whose wait is over, or will be after this much time.
pub spec fn Gesture.is_due(self, edge: Edge, time: Duration, dwell: Duration) -> Bool {
  @press?.target.edge == edge
    and if @wait() is some(wait) { wait.so_far + time >= dwell and @heading.toward == edge }
}

// The same, toward either edge.
pub spec fn Gesture.scrolls_after(self, time: Duration, dwell: Duration) -> Bool {
  @is_due(:start, time, dwell) or @is_due(:end, time, dwell)
}

// Whether any wait began near the pointer.
pub spec fn Gesture.is_at(self, pointer: Point, settings: Settings) -> Bool {
  if @wait() is some(wait) { is_close(pointer, wait.near, settings.wander) }
}

// Whether a wait has ended because it was due, or else has grown by this time, up to the dwell.
pub spec fn Gesture.has_spent(self, time: Duration, before: Gesture, dwell: Duration) -> Bool {
  wait = before.wait() else return true
  if before.scrolls_after(time, dwell) { return @is_scrolling() }
  @wait() is some(longer)
    and longer.near == wait.near
    and longer.so_far == min(wait.so_far + time, dwell)
}

pub spec fn Gesture.wait(self) -> Wait? {
  if @press?.stage is some(:waiting(wait)) { wait } else { none }
}

pub spec fn Gesture.waited(self) -> Duration { @wait()?.so_far else 0s }

pub spec fn is_close(a: Point, b: Point, distance: Int) -> Bool {
  -distance <= a.x - b.x <= distance and -distance <= a.y - b.y <= distance
}

// This gesture, with its press on the pane of another layout that has the same id.
pub spec fn Gesture.by_id(self, before: Layout, after: Layout) -> Gesture {
  if @press is some(press)
      and before.panes.get(press.target.pane) is some(pressed)
      and after.find(pressed.id) is some(pane) {
    Gesture { ..self, press: Press { ..press, target: Candidate { ..press.target, pane } } }
  } else {
    Gesture { ..self, press: none }
  }
}

// Whether the pressed pane is the first choice, and no move back leads to one at the other edge.
pub spec fn Gesture.waits_for_first_choice(self, scene: Scene) -> Bool {
  @press?.target is some(target)
    and scene.is_first_choice(target.pane, target.edge)
    and @heading.toward is some(edge)
    and (edge == target.edge or not scene.can_scroll_any(edge))
}

// The whole pixels that this time is worth to a press, whatever room and rows its pane has.
pub spec fn Gesture.earns(self, time: Period, settings: Settings) -> Int {
  var press = @press else return 0
  press.advance(time, @heading.toward, settings)
}

pub spec fn Gesture.saved(self) -> Int {
  if @press is some(press) { press.saved() } else { 0 }
}

// Whether the pane and the edge that were pressed before are the ones that are scrolling now.
pub spec fn Gesture.goes_on_from(self, before: Gesture) -> Bool {
  before.press?.target is some(target) and @presses(target.pane, target.edge) and @is_scrolling()
}

// Whether what was saved has lasted if that pane is still scrolling, and been dropped if not.
pub spec fn Gesture.keeps_saved(self, before: Gesture) -> Bool {
  @saved() == if @goes_on_from(before) { before.saved() } else { 0 }
}

pub spec fn Gesture.credit(self, settings: Settings) -> Int {
  if @press is some(press) { press.credit(settings) } else { 0 }
}

// Whether the pixels moved and the credit gained are worth this time at the lowest speed. That's
// not asked of a wait after a move back.
pub spec fn Gesture.keeps_pace(
  self,
  moved: Int,
  time: Duration,
  before: Gesture,
  settings: Settings,
) -> Bool {
  if not @is_scrolling() and @heading.toward != @press?.target.edge { return true }
  micropixels(moved) + @credit(settings) - before.credit(settings)
    >= settings.min_speed * time.micros()
}

// Whether a wait goes on, if its pane is still the first choice and the pointer hasn't wandered.
pub spec fn Gesture.keeps_wait(self, before: Gesture, scene: Scene, wander: Int) -> Bool {
  target = before.press?.target else return true
  wait = before.wait() else return true
  if before.waits_for_first_choice(scene) and is_close(scene.pointer, wait.near, wander) {
    @presses(target.pane, target.edge) and @wait() == wait
  }
}
