// Scrolls nested panes while something is dragged near their edges.
//
// These are the calls, in the order of this file:
//
//   Drag(panes, pointer, settings)  begins a drag, when the item is picked up
//   move_to(pointer)                takes each pointer event
//   tick(elapsed)                   takes each frame, and returns the scrolls for you to apply
//   set_offset(id, axis, offset)    records that something else has scrolled a pane
//   set_panes(panes)                replaces the panes
//   spot()                          returns where a drop would land
//   content_point(id)               returns the pointer's place in any pane's content
//   panes()                         returns the panes as they are now
//
// To end the drag, stop calling it. The claims' terms are defined in src/proofs/edgescroll.stet.

pub module

part src/proofs/edgescroll

import ./src/bars { strip_depth_before, strip_depth, is_on_lost_strip }
import ./src/geometry
import ./src/gesture { Gesture, content_shift, edge_of, is_reported }
import ./src/heading { Heading }
import ./src/hit_test { HitTest }
import ./src/hover {
  Candidate, Hover, Trail, can_be_kept_going, can_be_overshot, has_bar_come, is_near_clear_part,
  strip_depths_stay,
}
import ./src/layout { Layout, make_sense }
import ./src/pane as description
import ./src/scene { Scene }
import ./src/settings as tuning

pub type Axis = geometry.Axis
pub type Point = geometry.Point
pub type Pointer = geometry.Pointer
pub type Rect = geometry.Rect
pub type Side = geometry.Side

pub type Pane = description.Pane
pub type Pin = description.Pin
pub type Range = description.Range
pub type BadPane = description.BadPane
pub type Fault = description.Fault

pub type Settings = tuning.Settings
pub type Pixels = tuning.Pixels
pub type PixelsPerSecond = tuning.PixelsPerSecond
pub type Period = tuning.Period

pub type Scroll = gesture.Scroll

// A point in the content of a pane.
pub data Spot { pane: Text, point: Point }

// What a tick scrolled on each axis, and what's under the pointer after that.
pub data Step { x: Scroll?, y: Scroll?, spot: Spot? }

internal fn Step.along(self, axis: Axis) -> Scroll? {
  if axis is :x { @x } else { @y }
}

pub type Drag {
  pub readonly settings: Settings,
  layout: Layout,
  pointer: Pointer,
  x_hover: Hover,
  y_hover: Hover,
  x: Gesture,
  y: Gesture,
}
  claim @x.waited() <= @settings.dwell and @y.waited() <= @settings.dwell
  // A heading is never more than the jitter behind the pointer.
  claim (@pointer.x - @x.heading.furthest).abs() <= @settings.jitter
  claim (@pointer.y - @y.heading.furthest).abs() <= @settings.jitter
  // Only a move of the pointer can lead to scrolling in a new direction.
  claim every method except [move_to] { @x.adds_no_intent(old @x) and @y.adds_no_intent(old @y) }
  claim every method except [move_to] { @pointer == old @pointer }
  claim every method except [set_panes] { @layout.has_same_tree(old @layout) }
  // A pinned pane stays where it's pinned, and any other stays where it is in its parent's content.
  claim every method except [set_panes] { @layout.keeps_places(old @layout) }
  claim every method { @settings == old @settings }
  claim every pub method {
    if (old self).is_settled() { @is_settled() }
  }
  // Only time turns a wait into scrolling.
  claim every pub method except [tick] {
    if (old self).is_settled() { @gains_at_most(0s, old self) }
  }
  // Only a move of the pointer overshoots a pane, which stays so while the pointer is just outside
  // and nothing hides it. The one exception is a pane that a bar comes over, under the pointer, as
  // it scrolls.
  claim every pub method except [move_to, tick] {
    if (old self).is_settled() {
      @keeps_overshoots(:x, old self, (old @x).is_scrolling())
        and @keeps_overshoots(:y, old self, (old @y).is_scrolling())
    }
  }

// Begins a drag. List the panes from back to front, so that each comes after its parent.
pub fn Drag.new(panes: [Pane], pointer: Pointer, settings: Settings = Settings {}) -> Drag
    fails BadPane {
  claim succeeds == make_sense(panes)
  claim if succeeds {
    result.panes() == panes and result.pointer == pointer and result.settings == settings
  }

  claim if succeeds {
    result.is_settled() and every axis: Axis {
      every pane: Size { not result.has_overshot(axis, pane) }
    }
  }

  layout = Layout(panes)
  hit = HitTest(layout, pointer)
  x_hover = Hover(layout, hit, :x, Trail {}, none, settings.reach)
  y_hover = Hover(layout, hit, :y, Trail {}, none, settings.reach)
  x = Gesture { heading: Heading(pointer.x) }
  y = Gesture { heading: Heading(pointer.y) }
  Drag { settings, layout, pointer, x_hover, y_hover, x, y }
}

// Moves the pointer to a point of the screen. Only a tick scrolls.
pub fn Drag.move_to(edit self, pointer: Pointer) {
  claim @panes() == (old self).panes()
  claim identical(@layout, old @layout) and @pointer == pointer
  claim @follows(old self)

  // It overshoots each pane whose clear part it was in, or had overshot, and is now just outside,
  // unless that pane is hidden.
  claim if (old self).is_settled() {
    @overshoots_by_move(:x, old self) and @overshoots_by_move(:y, old self)
  }

  // A wait goes on, even after a move back, unless the pointer has wandered or the choice changed.
  claim @keeps_waits(old self)

  // A clear move toward an edge always counts.
  claim @heeds_clear_move(old self)

  // The pointer moves through each pane's content just as it does across the screen.
  claim every pane in @panes() {
    (old self).content_point(pane.id) is some(before)
      and @content_point(pane.id) is some(after)
      and after.x - before.x == pointer.x - old @pointer.x
      and after.y - before.y == pointer.y - old @pointer.y
  }

  @pointer = pointer
  @x.heading.follow(pointer.x, @settings.jitter)
  @y.heading.follow(pointer.y, @settings.jitter)
  x_trail = @x_hover.trail_of_move()
  y_trail = @y_hover.trail_of_move()
  spec midway = self
  @reconsider(x_trail, y_trail)
  proof moves(old self, midway, self, :x, x_trail)  // A move keeps no new pane going.
  proof moves(old self, midway, self, :y, y_trail)  // The same reasoning holds on both axes.
}

// Scrolls for the time since the last tick. A negative time, from a clock that was set back, counts
// as none.
pub fn Drag.tick(edit self, elapsed: Duration) -> Step {
  spec time = tuning.counted_time(elapsed, old @settings)

  // Each offset changes by just what the step says, so at most one does on each axis.
  claim @reports_offsets(result, old self)
  claim @has_panes_of(result)

  // A pane only scrolls toward an edge whose zone the pointer is in, or is within reach of, once
  // the wait is over, and by no more than the top speed adds to what it had saved.
  claim if (old self).is_settled() { (old self).allows(result, time) }

  // A pressed pane goes to the furthest row boundary that it has earned, and saves what's left.
  claim every axis: Axis {
    if (old self).is_settled() { @steps_by_rows(axis, result.along(axis), time, old self) }
  }

  // The pointer moves through each pane's content by just the scrolling that moves that content.
  claim every index, pane in (old self).panes() {
    (old self).content_point(pane.id) is some(before)
      and @content_point(pane.id) is some(after)
      and after.x == before.x + content_shift(old @layout, index, :x, result.x)
      and after.y == before.y + content_shift(old @layout, index, :y, result.y)
  }

  // Its content slides as far the other way across the screen.
  claim @shifts_origins(result, old self)

  claim result.spot == @spot()
  claim if result.spot is some(spot) { @content_point(spot.pane) == spot.point }

  // A press gets no further than its time allows, and doesn't stall.
  claim if (old self).is_settled() { @gains_at_most(time, old self) }
  claim (old @x).explains(result.x) and (old @y).explains(result.y)
  claim every axis: Axis {
    if (old self).is_settled() { @presses_on(axis, time, old self) }
  }

  // Overshoots last as they do through other calls. A pane whose wait ends in this tick is
  // scrolling.
  claim if (old self).is_settled() {
    @keeps_overshoots(:x, old self, (old @x).scrolls_after(time, @settings.dwell))
      and @keeps_overshoots(:y, old self, (old @y).scrolls_after(time, @settings.dwell))
  }

  counted = elapsed.clamp(0s, @settings.max_tick)
  x = @x.advance(edit @layout, :x, counted, @settings)
  y = @y.advance(edit @layout, :y, counted, @settings)
  prove @x.is_scrolling() == (old @x).scrolls_after(time, @settings.dwell)
  prove @y.is_scrolling() == (old @y).scrolls_after(time, @settings.dwell)
  prove @steps_by_rows(:x, x, time, old self) and @steps_by_rows(:y, y, time, old self)
  prove every index, pane in @layout.panes { (old @layout).find(pane.id) == index }
  if x is not none or y is not none {
    prove if (old self).is_settled() { @is_midway_from(old self, none, :x) }
    prove if (old self).is_settled() { @is_midway_from(old self, none, :y) }
    @reconsider_at_rest()
    prove @steps_by_rows(:x, x, time, old self) and @steps_by_rows(:y, y, time, old self)
    prove if (old self).is_settled() { @presses_on(:x, time, old self) }
    prove if (old self).is_settled() { @presses_on(:y, time, old self) }
  }

  Step { x, y, spot: @spot() }
}

// Records that something else, such as the wheel, has scrolled a pane.
pub fn Drag.set_offset(edit self, id: Str, axis: Axis, offset: Int) fails BadPane {
  claim if fails { identical(self, old self) }
  claim succeeds == any pane in (old self).panes() {
    pane.id == id and pane.range(axis).min <= offset <= pane.range(axis).max
  }

  claim if succeeds { @follows(old self) }

  // That offset changes, and no other.
  claim if succeeds { @has_recorded(id, axis, offset, old self) }

  // The pointer moves by as much through the content of that pane, and of those that it slides.
  claim if succeeds and (old @layout).find(id) is some(scrolled) {
    every index, pane in (old self).panes() {
      by = offset - (old self).panes()[scrolled].range(axis).offset
      shift = if (old @layout).carries(scrolled, index, axis) { by } else { 0 }
      (old self).content_point(pane.id) is some(before)
        and @content_point(pane.id) is some(after)
        and after.x == before.x + (if axis is :x { shift } else { 0 })
        and after.y == before.y + (if axis is :y { shift } else { 0 })
    }
  }

  index = @layout.find(id) else fail BadPane { id, fault: :unknown_id }
  range = @layout.panes[index].range(axis)
  if not range.allows(offset) { fail BadPane { id, fault: :outside_range } }
  @layout.scroll(index, axis, offset - range.offset)
  prove if (old self).is_settled() { @is_midway_from(old self, none, :x) }
  prove if (old self).is_settled() { @is_midway_from(old self, none, :y) }
  @reconsider_at_rest()
}

// Replaces the panes, after some have moved, grown, come or gone. One that keeps its id keeps its
// speed, so it's fine to measure them all and call this before every tick.
pub fn Drag.set_panes(edit self, panes: [Pane]) fails BadPane {
  claim succeeds == make_sense(panes)
  claim if succeeds { @panes() == panes } else { identical(self, old self) }

  // A press follows its pane by id, wherever that now is in the list.
  claim if succeeds {
    every axis: Axis {
      @gesture(axis).follows((old self).gesture(axis).by_id(old @layout, @layout), @scene(axis))
    }
  }

  before = replace(edit @layout, Layout(panes))
  new_indexes = before.panes.map(pane => @layout.find(pane.id))
  @x.renumber(new_indexes)
  @y.renumber(new_indexes)
  prove if (old self).is_settled() { @is_midway_from(old self, before, :x) }
  prove if (old self).is_settled() { @is_midway_from(old self, before, :y) }
  @reconsider_at_rest(replaced: before)
}

// Returns where a drop would land, or none if the pointer is over no pane.
pub fn Drag.spot(self) -> Spot? {
  claim if result is some(spot) { @content_point(spot.pane) == spot.point }
  claim if @is_settled() {
    @layout.is_in_front(if result is some(spot) { @layout.find(spot.pane) } else { none }, @pointer)
  }

  // The pane in front is the same on both axes, so either hover would do.
  pane = @layout.panes[try @x_hover.front]
  Spot { pane: pane.id, point: pane.content_at(@pointer) }
}

// Returns the pointer's place in any pane's content, even one that it's outside. It's none if no
// pane has this id.
pub fn Drag.content_point(self, id: Str) -> Point? {
  claim (result is none) == every pane in @panes() { pane.id != id }
  claim every pane in @panes() {
    if pane.id == id {
      result is some(point)
        and pane.origin(:x) + point.x == @pointer.x
        and pane.origin(:y) + point.y == @pointer.y
    }
  }

  @layout.panes[try @layout.find(id)].content_at(@pointer)
}

// Returns the panes with the offsets and rectangles that they have now.
pub fn Drag.panes(self) -> [Pane] { @layout.panes }

// Every change that leaves the pointer where it is ends with this. If the panes are new, `replaced`
// is the layout that they took the place of, whose indexes the hovers still use.
fn Drag.reconsider_at_rest(edit self, replaced: read Layout? = none) {
  claim every before: Drag {
    every axis: Axis {
      if (old self).is_midway_from(before, replaced, axis) {
        @keeps_overshoots(axis, before, (old self).gesture(axis).is_scrolling())
      }
    }
  }

  var x_trail = @x_hover.trail_at_rest(), y_trail = @y_hover.trail_at_rest()
  if replaced is some(layout) {
    x_trail = x_trail.renumbered(layout, @layout)
    y_trail = y_trail.renumbered(layout, @layout)
  }

  @reconsider(x_trail, y_trail)
  proof rests(old self, self, replaced, :x, x_trail)
  proof rests(old self, self, replaced, :y, y_trail)  // The same reasoning holds on both axes.
}

// Every change to the pointer or the panes ends with this.
fn Drag.reconsider(edit self, x_trail: Trail, y_trail: Trail) {
  claim identical(@layout, old @layout) and @pointer == old @pointer
  claim @is_settled()
  claim @overshoots_from(:x, x_trail, old self) and @overshoots_from(:y, y_trail, old self)
  claim @gains_at_most(0s, old self) and @follows(old self)
  claim @x.keeps_saved(old @x) and @y.keeps_saved(old @y)
  claim every axis: Axis {
    @gesture(axis).keeps_wait((old self).gesture(axis), @scene(axis), @settings.wander)
  }

  hit = HitTest(@layout, @pointer)
  @x_hover = Hover(@layout, hit, :x, x_trail, @x.scrolling_zone(), @settings.reach)
  @y_hover = Hover(@layout, hit, :y, y_trail, @y.scrolling_zone(), @settings.reach)
  @x.reconsider(
    @x_hover.candidates(@layout, @pointer, :x, @settings.zone),
    @pointer,
    @settings.wander,
  )
  @y.reconsider(
    @y_hover.candidates(@layout, @pointer, :y, @settings.zone),
    @pointer,
    @settings.wander,
  )
}
