// Scrolls nested panes while something is dragged near their edges.
//
// Make a Drag when the item is picked up, call move_to for each pointer event and tick for each
// frame, and apply the scrolls that tick returns. To end the drag, stop calling it.

pub module

import ./src/bars { depth_before, depth_of, is_on_lost_strip }
import ./src/geometry
import ./src/gesture { Gesture, content_shift, edge_of, is_reported }
import ./src/heading { Heading }
import ./src/hit_test { HitTest }
import ./src/hover {
  Candidate, Hover, Trail, depths_stay, can_be_overshot, is_near_clear_part, is_on_strip,
}
import ./src/layout { Layout, make_sense }
import ./src/pane as description
import ./src/scene { Scene }
import ./src/settings as tuning

pub type Axis = geometry.Axis
pub type Point = geometry.Point
pub type Pointer = geometry.Pointer
pub type Rect = geometry.Rect
pub type Side = geometry.Side

pub type Pane = description.Pane
pub type Pin = description.Pin
pub type Range = description.Range
pub type BadPane = description.BadPane
pub type Fault = description.Fault

pub type Settings = tuning.Settings
pub type Pixels = tuning.Pixels
pub type PixelsPerSecond = tuning.PixelsPerSecond
pub type Period = tuning.Period

pub type Scroll = gesture.Scroll

// A point in the content of a pane.
pub data Spot { pane: Text, point: Point }

// What a tick scrolled on each axis, and what's under the pointer after that.
pub data Step { x: Scroll?, y: Scroll?, spot: Spot? }

internal fn Step.along(self, axis: Axis) -> Scroll? {
  if axis is :x { @x } else { @y }
}

pub type Drag {
  pub readonly settings: Settings,
  layout: Layout,
  pointer: Pointer,
  x_hover: Hover,
  y_hover: Hover,
  x: Gesture,
  y: Gesture,
}
  claim @x.waited() <= @settings.dwell and @y.waited() <= @settings.dwell
  // A heading is never more than the jitter behind the pointer.
  claim (@pointer.x - @x.heading.furthest).abs() <= @settings.jitter
  claim (@pointer.y - @y.heading.furthest).abs() <= @settings.jitter
  // Only a move of the pointer can lead to scrolling in a new direction.
  claim every method except [move_to] { @x.adds_no_intent(old @x) and @y.adds_no_intent(old @y) }
  claim every method except [move_to] { @pointer == old @pointer }
  claim every method except [set_panes] { @layout.has_same_tree(old @layout) }
  // A pinned pane stays where it's pinned, and any other stays where it is in its parent's content.
  claim every method except [set_panes] { @layout.keeps_places(old @layout) }
  claim every method { @settings == old @settings }
  claim every pub method {
    if (old self).is_settled() { @is_settled() }
  }
  // Only time turns a wait into scrolling.
  claim every pub method except [tick] {
    if (old self).is_settled() { @gains_at_most(0s, old self) }
  }
  // Only a move of the pointer overshoots a pane, which stays so while the pointer is just outside
  // and nothing hides it. The one exception is a pane that a bar comes over, under the pointer, as
  // it scrolls.
  claim every pub method except [move_to, tick] {
    if (old self).is_settled() {
      @keeps_overshoots(:x, old self, (old @x).is_scrolling())
        and @keeps_overshoots(:y, old self, (old @y).is_scrolling())
    }
  }

// Begins a drag. List the panes from back to front, so that each comes after its parent.
pub fn Drag.new(panes: [Pane], pointer: Pointer, settings: Settings = Settings {}) -> Drag
    fails BadPane {
  claim succeeds == make_sense(panes)
  claim if succeeds {
    result.panes() == panes and result.pointer == pointer and result.settings == settings
  }

  claim if succeeds {
    result.is_settled() and every axis: Axis {
      every pane: Size { not result.has_overshot(axis, pane) }
    }
  }

  layout = Layout(panes)
  hit = HitTest(layout, pointer)
  x_hover = Hover(layout, hit, :x, Trail {}, none, settings.reach)
  y_hover = Hover(layout, hit, :y, Trail {}, none, settings.reach)
  x = Gesture { heading: Heading(pointer.x) }
  y = Gesture { heading: Heading(pointer.y) }
  Drag { settings, layout, pointer, x_hover, y_hover, x, y }
}

// Moves the pointer to a point of the screen. Only a tick scrolls.
pub fn Drag.move_to(edit self, pointer: Pointer) {
  claim @panes() == (old self).panes()
  claim identical(@layout, old @layout) and @pointer == pointer
  claim @follows(old self)

  // It overshoots each pane whose clear part it was in, or had overshot, and is now just outside,
  // unless that pane is hidden.
  claim if (old self).is_settled() {
    @overshoots_by_move(:x, old self) and @overshoots_by_move(:y, old self)
  }

  // A wait goes on, even after a move back, unless the pointer has wandered or the choice changed.
  claim every axis: Axis {
    turned = Gesture { ..(old self).gesture(axis), heading: @gesture(axis).heading }
    @gesture(axis).keeps_wait(turned, @scene(axis), @settings.wander)
  }

  // A clear move toward an edge always counts.
  claim every axis: Axis {
    every edge: geometry.Edge {
      if edge.sign * (pointer.along(axis) - (old @pointer).along(axis)) > 2 * @settings.jitter {
        @gesture(axis).heading.toward == edge
      }
    }
  }

  // The pointer moves through each pane's content just as it does across the screen.
  claim every pane in @panes() {
    (old self).content_point(pane.id) is some(before)
      and @content_point(pane.id) is some(after)
      and after.x - before.x == pointer.x - old @pointer.x
      and after.y - before.y == pointer.y - old @pointer.y
  }

  @pointer = pointer
  @x.heading.follow(pointer.x, @settings.jitter)
  @y.heading.follow(pointer.y, @settings.jitter)
  x_trail = @x_hover.trail_of_move()
  y_trail = @y_hover.trail_of_move()
  spec midway = self
  @reconsider(x_trail, y_trail)
  proof moves(old self, midway, self, :x, x_trail)
  proof moves(old self, midway, self, :y, y_trail)  // The same reasoning holds on both axes.
}

// Scrolls for the time since the last tick. A negative time, from a clock that was set back, counts
// as none.
pub fn Drag.tick(edit self, elapsed: Duration) -> Step {
  spec time = tuning.counted_time(elapsed, old @settings)

  // Each offset changes by just what the step says, so at most one does on each axis.
  claim @panes().size == (old self).panes().size
  claim every index, before in (old self).panes() {
    is_reported(result.x, before.id, before.x, @panes()[index].x)
      and is_reported(result.y, before.id, before.y, @panes()[index].y)
  }

  claim every axis: Axis {
    if result.along(axis) is some(scroll) {
      any pane in @panes() { pane.id == scroll.pane }
    }
  }

  // A pane only scrolls toward an edge whose zone the pointer is in, or is within reach of, once
  // the wait is over, and by no more than the top speed adds to what it had saved.
  claim every axis: Axis {
    if (old self).is_settled() and result.along(axis) is some(scroll) {
      @layout.find(scroll.pane) is some(pane)
        and (old self).scene(axis).is_in_zone(pane, edge_of(scroll))
        and is_near_clear_part(old @layout, pane, @pointer, axis, @settings.reach)
        and (old self).gesture(axis).presses(pane, edge_of(scroll))
        and (old self).gesture(axis).is_due(edge_of(scroll), time, @settings.dwell)
        and tuning.is_within_top_speed(
          scroll.by.abs() - (old self).gesture(axis).saved(),
          time,
          @settings,
        )
    }
  }

  // A pressed pane goes to the furthest row boundary that it has earned, and saves what's left.
  claim every axis: Axis {
    if (old self).is_settled() { @steps_by_rows(axis, result.along(axis), time, old self) }
  }

  // The pointer moves through each pane's content by just the scrolling that moves that content.
  claim every index, pane in (old self).panes() {
    (old self).content_point(pane.id) is some(before)
      and @content_point(pane.id) is some(after)
      and after.x == before.x + content_shift(old @layout, index, :x, result.x)
      and after.y == before.y + content_shift(old @layout, index, :y, result.y)
  }

  // Its content slides as far the other way across the screen.
  claim every index, pane in (old self).panes() {
    every axis: Axis {
      @panes()[index].origin(axis)
        == pane.origin(axis) - content_shift(old @layout, index, axis, result.along(axis))
    }
  }

  claim result.spot == @spot()
  claim if result.spot is some(spot) { @content_point(spot.pane) == spot.point }

  // A press gets no further than its time allows, and doesn't stall.
  claim if (old self).is_settled() { @gains_at_most(time, old self) }
  claim (old @x).explains(result.x) and (old @y).explains(result.y)
  claim every axis: Axis {
    if (old self).is_settled() { @presses_on(axis, time, old self) }
  }

  // Overshoots last as they do through other calls. A pane whose wait ends in this tick is
  // scrolling.
  claim if (old self).is_settled() {
    @keeps_overshoots(:x, old self, (old @x).scrolls_after(time, @settings.dwell))
      and @keeps_overshoots(:y, old self, (old @y).scrolls_after(time, @settings.dwell))
  }

  counted = elapsed.clamp(0s, @settings.max_tick)
  x = @x.advance(edit @layout, :x, counted, @settings)
  y = @y.advance(edit @layout, :y, counted, @settings)
  prove @x.is_scrolling() == (old @x).scrolls_after(time, @settings.dwell)
  prove @y.is_scrolling() == (old @y).scrolls_after(time, @settings.dwell)
  prove @steps_by_rows(:x, x, time, old self) and @steps_by_rows(:y, y, time, old self)
  prove every index, pane in @layout.panes { (old @layout).find(pane.id) == index }
  if x is not none or y is not none {
    x_trail = @x_hover.trail_at_rest()
    y_trail = @y_hover.trail_at_rest()

    // No bar has changed its place in the list.
    proof depths_stay(x_trail, old @layout, @layout, :x)
    proof depths_stay(y_trail, old @layout, @layout, :y)  // The same holds on both axes.
    spec midway = self
    @reconsider(x_trail, y_trail)
    proof rests(old self, midway, self, :x, x_trail, (old @x).scrolls_after(time, @settings.dwell))
    proof rests(old self, midway, self, :y, y_trail, (old @y).scrolls_after(time, @settings.dwell))
    prove @steps_by_rows(:x, x, time, old self) and @steps_by_rows(:y, y, time, old self)
    prove if (old self).is_settled() { @presses_on(:x, time, old self) }
    prove if (old self).is_settled() { @presses_on(:y, time, old self) }
  }

  Step { x, y, spot: @spot() }
}

// Records that something else, such as the wheel, has scrolled a pane.
pub fn Drag.set_offset(edit self, id: Str, axis: Axis, offset: Int) fails BadPane {
  claim if fails { identical(self, old self) }
  claim succeeds == any pane in (old self).panes() {
    pane.id == id and pane.range(axis).min <= offset <= pane.range(axis).max
  }

  claim if succeeds { @follows(old self) }

  // That offset changes, and no other.
  claim if succeeds {
    every index, pane in (old self).panes() {
      every along: Axis {
        range = pane.range(along)
        @panes()[index].range(along)
          == if pane.id == id and along == axis { Range { ..range, offset } } else { range }
      }
    }
  }

  // The pointer moves by as much through the content of that pane, and of those that it slides.
  claim if succeeds and (old @layout).find(id) is some(scrolled) {
    every index, pane in (old self).panes() {
      by = offset - (old self).panes()[scrolled].range(axis).offset
      shift = if (old @layout).carries(scrolled, index, axis) { by } else { 0 }
      (old self).content_point(pane.id) is some(before)
        and @content_point(pane.id) is some(after)
        and after.x == before.x + (if axis is :x { shift } else { 0 })
        and after.y == before.y + (if axis is :y { shift } else { 0 })
    }
  }

  index = @layout.find(id) else fail BadPane { id, fault: :unknown_id }
  range = @layout.panes[index].range(axis)
  if not range.allows(offset) { fail BadPane { id, fault: :outside_range } }
  @layout.scroll(index, axis, offset - range.offset)
  spec midway = self
  x_trail = @x_hover.trail_at_rest()
  y_trail = @y_hover.trail_at_rest()
  proof depths_stay(x_trail, old @layout, @layout, :x)  // No bar has changed its place in the list.
  proof depths_stay(y_trail, old @layout, @layout, :y)  // The same holds on both axes.
  @reconsider(x_trail, y_trail)
  proof rests(old self, midway, self, :x, x_trail, (old @x).is_scrolling())
  proof rests(old self, midway, self, :y, y_trail, (old @y).is_scrolling())
}

// Replaces the panes, after some have moved, grown, come or gone. One that keeps its id keeps its
// speed, so it's fine to measure them all and call this before every tick.
pub fn Drag.set_panes(edit self, panes: [Pane]) fails BadPane {
  claim succeeds == make_sense(panes)
  claim if succeeds { @panes() == panes } else { identical(self, old self) }

  // A press follows its pane by id, wherever that now is in the list.
  claim if succeeds {
    every axis: Axis {
      @gesture(axis).follows((old self).gesture(axis).by_id(old @layout, @layout), @scene(axis))
    }
  }

  before = replace(edit @layout, Layout(panes))
  new_indexes = before.panes.map(pane => @layout.find(pane.id))
  @x.renumber(new_indexes)
  @y.renumber(new_indexes)
  x_trail = @x_hover.trail_at_rest().renumbered(before, @layout)
  y_trail = @y_hover.trail_at_rest().renumbered(before, @layout)
  spec midway = self
  @reconsider(x_trail, y_trail)
  proof rests(old self, midway, self, :x, x_trail, (old @x).is_scrolling())
  proof rests(old self, midway, self, :y, y_trail, (old @y).is_scrolling())
}

// Returns where a drop would land, or none if the pointer is over no pane.
pub fn Drag.spot(self) -> Spot? {
  claim if result is some(spot) { @content_point(spot.pane) == spot.point }
  claim if @is_settled() {
    @layout.is_in_front(if result is some(spot) { @layout.find(spot.pane) } else { none }, @pointer)
  }

  pane = @layout.panes[try @x_hover.front]
  Spot { pane: pane.id, point: pane.content_at(@pointer) }
}

// Returns the pointer's place in any pane's content, even one that it's outside. It's none if no
// pane has this id.
pub fn Drag.content_point(self, id: Str) -> Point? {
  claim (result is none) == every pane in @panes() { pane.id != id }
  claim every pane in @panes() {
    if pane.id == id {
      result is some(point)
        and pane.origin(:x) + point.x == @pointer.x
        and pane.origin(:y) + point.y == @pointer.y
    }
  }

  @layout.panes[try @layout.find(id)].content_at(@pointer)
}

// Returns the panes with the offsets and rectangles that they have now.
pub fn Drag.panes(self) -> [Pane] { @layout.panes }

// Every change to the pointer or the panes ends with this.
fn Drag.reconsider(edit self, x_trail: Trail, y_trail: Trail) {
  claim identical(@layout, old @layout) and @pointer == old @pointer
  claim @is_settled()
  claim @overshoots_from(:x, x_trail, old self) and @overshoots_from(:y, y_trail, old self)
  claim @gains_at_most(0s, old self) and @follows(old self)
  claim @x.keeps_saved(old @x) and @y.keeps_saved(old @y)
  claim every axis: Axis {
    @gesture(axis).keeps_wait((old self).gesture(axis), @scene(axis), @settings.wander)
  }

  hit = HitTest(@layout, @pointer)
  @x_hover = Hover(@layout, hit, :x, x_trail, @x.scrolling_zone(), @settings.reach)
  @y_hover = Hover(@layout, hit, :y, y_trail, @y.scrolling_zone(), @settings.reach)
  @x.reconsider(
    @x_hover.candidates(@layout, @pointer, :x, @settings.zone),
    @pointer,
    @settings.wander,
  )
  @y.reconsider(
    @y_hover.candidates(@layout, @pointer, :y, @settings.zone),
    @pointer,
    @settings.wander,
  )
}

// Whether all that a drag has worked out is up to date with its pointer and its panes. That's so of
// every drag that a caller can have, since `new` claims it and every public method keeps it.
internal spec fn Drag.is_settled(self) -> Bool {
  every axis: Axis {
    @hover(axis).fits(@layout, @pointer, axis, @settings.reach)
      and @gesture(axis).fits(@scene(axis))
      and @gesture(axis).is_at(@pointer, @settings)
  }
}

spec fn Drag.follows(self, before: Drag) -> Bool {
  @x.follows(before.x, @scene(:x)) and @y.follows(before.y, @scene(:y))
}

// Whether a press has gone on through a tick. Its pane keeps at least the lowest speed, unless the
// pointer is no longer in its zone or another has come before it during the wait.
internal spec fn Drag.presses_on(self, axis: Axis, time: Duration, before: Drag) -> Bool {
  gesture = @gesture(axis)
  scene = @scene(axis)
  earlier = before.gesture(axis)
  Candidate { pane, edge, .. } = earlier.press?.target else return true
  is_due = earlier.is_due(edge, time, @settings.dwell)
  if not scene.is_in_zone(pane, edge) { return true }
  if scene.room(pane, edge) == 0 { return gesture.has_handed_over(scene, edge) }
  if not is_due and not earlier.waits_for_first_choice(scene) { return true }
  moved = before.scene(axis).room(pane, edge) - scene.room(pane, edge)
  gesture.presses(pane, edge)
    and gesture.is_scrolling() == is_due
    and gesture.has_spent(time, earlier, @settings.dwell)
    and gesture.keeps_pace(moved, time, earlier, @settings)
    and gesture.saved() < scene.row_size(pane)
}

// Whether a tick has spent all that it could on whole rows. The rest is saved if that pane is still
// scrolling, and is dropped if not.
internal spec fn Drag.steps_by_rows(
  self,
  axis: Axis,
  scroll: Scroll?,
  time: Period,
  before: Drag,
) -> Bool {
  gesture = @gesture(axis)
  earlier = before.gesture(axis)
  Candidate { pane, edge, .. } = earlier.press?.target else return gesture.saved() == 0
  range = before.layout.panes.get(pane)?.range(axis) else return false
  available = earlier.saved() + earlier.earns(time, @settings)
  moved = edge.sign * (scroll?.by else 0)
  description.is_furthest_stop(range, edge, available, moved)
    and moved <= available
    and (available - moved < range.row_size or moved == before.scene(axis).room(pane, edge))
    and gesture.saved() == if gesture.goes_on_from(earlier) { available - moved } else { 0 }
}

spec fn Drag.gains_at_most(self, time: Duration, before: Drag) -> Bool {
  @x.gains_at_most(time, before.x, @pointer, @settings)
    and @y.gains_at_most(time, before.y, @pointer, @settings)
}

spec fn Drag.overshoots_from(self, axis: Axis, trail: Trail, before: Drag) -> Bool {
  scrolling = before.gesture(axis).scrolling_zone()
  @hover(axis).overshoots_from(trail, scrolling, @layout, @pointer, axis, @settings.reach)
}

spec fn Drag.overshoots_by_move(self, axis: Axis, before: Drag) -> Bool {
  opaque

  every pane in 0..@layout.panes.size {
    @has_overshot(axis, pane) == (before.hover(axis).reaches(pane) and @can_be_overshot(axis, pane))
      and @excuses(axis, pane) == (before.excuses(axis, pane) and @is_on_strip(axis, pane))
  }
}

// A move excuses no new pane, since one that's scrolling is on its trail already.
proof fn moves(before: Drag, midway: Drag, after: Drag, axis: Axis, trail: Trail) {
  require after.overshoots_from(axis, trail, midway)
  require identical(midway.gesture(axis).press, before.gesture(axis).press)
  require trail.excused == before.hover(axis).excused
  require every pane: Size {
    trail.came_from.has(pane) == before.hover(axis).reaches(pane)
  }

  claim if before.is_settled() { after.overshoots_by_move(axis, before) }
}

// Whether the overshot panes are those that were before, by id, and that the pointer is still just
// outside, if they aren't hidden. One that it never moved out of needs an excuse.
spec fn Drag.keeps_overshoots(self, axis: Axis, before: Drag, was_scrolling: Bool) -> Bool {
  opaque

  every index, pane in @layout.panes {
    earlier = before.layout.find(pane.id)
    was_left =
      earlier is some(at) and before.has_overshot(axis, at) and not before.excuses(axis, at)
    has_excuse = earlier is some(at)
      and (before.excuses(axis, at) or (was_scrolling and @has_met_bar(axis, index, before, at)))
    @excuses(axis, index) == (has_excuse and not was_left and @is_on_strip(axis, index))
      and @has_overshot(axis, index)
        == (@excuses(axis, index) or (was_left and @can_be_overshot(axis, index)))
  }
}

// A call that doesn't move the pointer keeps its overshoots. `midway` is the drag when the panes
// have changed and nothing has been reconsidered.
proof fn rests(
  before: Drag,
  midway: Drag,
  after: Drag,
  axis: Axis,
  trail: Trail,
  was_scrolling: Bool,
) {
  spec pressed = before.gesture(axis).by_id(before.layout, after.layout).press?.target

  require after.overshoots_from(axis, trail, midway)
  require trail.rests(before.hover(axis), before.layout, after.layout)
  require if before.is_settled() { trail.has_depths(before.layout, after.layout, axis) }
  require if before.is_settled() {
    midway.gesture(axis).scrolling_zone() == if was_scrolling { pressed } else { none }
  }

  claim if before.is_settled() { after.keeps_overshoots(axis, before, was_scrolling) }
}

// Whether a pane was pressed toward an edge where a strip that it loses has now grown over the
// pointer.
spec fn Drag.has_met_bar(self, axis: Axis, pane: Int, before: Drag, earlier: Int) -> Bool {
  target = before.gesture(axis).press?.target else return false
  target.pane == earlier and any bar in 0..@layout.panes.size {
    depth_of(@layout, bar, axis) > depth_before(before.layout, @layout, bar, axis)
      and is_on_lost_strip(@layout, pane, bar, @pointer, axis, target.edge)
  }
}

spec fn Drag.excuses(self, axis: Axis, pane: Int) -> Bool { @hover(axis).excused.has(pane) }

spec fn Drag.is_on_strip(self, axis: Axis, pane: Int) -> Bool {
  is_on_strip(@layout, @hover(axis).front, pane, @pointer, axis, @settings.reach)
}

internal spec fn Drag.has_overshot(self, axis: Axis, pane: Int) -> Bool {
  @hover(axis).overshot.has(pane)
}

spec fn Drag.can_be_overshot(self, axis: Axis, pane: Int) -> Bool {
  can_be_overshot(@layout, @hover(axis).front, pane, @pointer, axis, @settings.reach)
}

spec fn Drag.hover(self, axis: Axis) -> Hover {
  if axis is :x { @x_hover } else { @y_hover }
}

// These let proved.stet say what stays true from one call to the next.
internal spec fn Drag.gesture(self, axis: Axis) -> Gesture {
  if axis is :x { @x } else { @y }
}

internal spec fn Drag.tree(self) -> Layout { @layout }

internal spec fn Drag.position(self) -> Point { @pointer }

internal spec fn Drag.scene(self, axis: Axis) -> Scene {
  Scene { layout: @layout, hover: @hover(axis), pointer: @pointer, axis, zone: @settings.zone }
}
