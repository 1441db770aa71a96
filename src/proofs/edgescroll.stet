// The terms that the claims of edgescroll.stet are stated in, and its lemmas. None of this runs.
part of edgescroll

// Whether all that a drag has worked out is up to date with its pointer and its panes. That's so of
// every drag that a caller can have, since `new` claims it and every public method keeps it.
internal spec fn Drag.is_settled(self) -> Bool {
  every axis: Axis {
    @hover(axis).fits(@layout, @pointer, axis, @settings.reach)
      and @gesture(axis).fits(@scene(axis))
      and @gesture(axis).is_at(@pointer, @settings)
  }
}

// Whether each wait has gone on through a move, if the new heading allows it.
spec fn Drag.keeps_waits(self, before: Drag) -> Bool {
  every axis: Axis {
    turned = Gesture { ..before.gesture(axis), heading: @gesture(axis).heading }
    @gesture(axis).keeps_wait(turned, @scene(axis), @settings.wander)
  }
}

// Whether a move of more than twice the jitter has turned the heading that way.
spec fn Drag.heeds_clear_move(self, before: Drag) -> Bool {
  every axis: Axis {
    every edge: geometry.Edge {
      if edge.sign * (@pointer.along(axis) - before.pointer.along(axis)) > 2 * @settings.jitter {
        @gesture(axis).heading.toward == edge
      }
    }
  }
}

// Whether each offset has changed by just what a step says.
spec fn Drag.reports_offsets(self, step: Step, before: Drag) -> Bool {
  @panes().size == before.panes().size and every index, was in before.panes() {
    is_reported(step.x, was.id, was.x, @panes()[index].x)
      and is_reported(step.y, was.id, was.y, @panes()[index].y)
  }
}

// Whether each pane that a step names is one of this drag's.
spec fn Drag.has_panes_of(self, step: Step) -> Bool {
  every axis: Axis {
    if step.along(axis) is some(scroll) {
      any pane in @panes() { pane.id == scroll.pane }
    }
  }
}

// Whether each scroll of a step is toward a zone that the pointer is in or near, with a press there
// that's due, and is within the top speed.
spec fn Drag.allows(self, step: Step, time: Duration) -> Bool {
  every axis: Axis {
    if step.along(axis) is some(scroll) {
      @layout.find(scroll.pane) is some(pane)
        and @scene(axis).is_in_zone(pane, edge_of(scroll))
        and is_near_clear_part(@layout, pane, @pointer, axis, @settings.reach)
        and @gesture(axis).presses(pane, edge_of(scroll))
        and @gesture(axis).is_due(edge_of(scroll), time, @settings.dwell)
        and tuning.is_within_top_speed(scroll.by.abs() - @gesture(axis).saved(), time, @settings)
    }
  }
}

// Whether each pane's content has slid back across the screen by the scrolls that move it.
spec fn Drag.shifts_origins(self, step: Step, before: Drag) -> Bool {
  every index, pane in before.panes() {
    every axis: Axis {
      @panes()[index].origin(axis)
        == pane.origin(axis) - content_shift(before.layout, index, axis, step.along(axis))
    }
  }
}

// Whether one pane has this offset on one axis, and every range is otherwise as it was.
spec fn Drag.has_recorded(self, id: Str, axis: Axis, offset: Int, before: Drag) -> Bool {
  every index, pane in before.panes() {
    every along: Axis {
      range = pane.range(along)
      @panes()[index].range(along)
        == if pane.id == id and along == axis { Range { ..range, offset } } else { range }
    }
  }
}

spec fn Drag.follows(self, before: Drag) -> Bool {
  @x.follows(before.x, @scene(:x)) and @y.follows(before.y, @scene(:y))
}

// Whether a press has gone on through a tick. Its pane keeps at least the lowest speed, unless the
// pointer is no longer in its zone or another has come before it during the wait.
internal spec fn Drag.presses_on(self, axis: Axis, time: Duration, before: Drag) -> Bool {
  gesture = @gesture(axis)
  scene = @scene(axis)
  earlier = before.gesture(axis)
  Candidate { pane, edge, .. } = earlier.press?.target else return true
  is_due = earlier.is_due(edge, time, @settings.dwell)
  if not scene.is_in_zone(pane, edge) { return true }
  if scene.room(pane, edge) == 0 { return gesture.has_handed_over(scene, edge) }
  if not is_due and not earlier.waits_for_first_choice(scene) { return true }
  moved = before.scene(axis).room(pane, edge) - scene.room(pane, edge)
  gesture.presses(pane, edge)
    and gesture.is_scrolling() == is_due
    and gesture.has_spent(time, earlier, @settings.dwell)
    and gesture.keeps_pace(moved, time, earlier, @settings)
    and gesture.saved() < scene.row_size(pane)
}

// Whether a tick has spent all that it could on whole rows. The rest is saved if that pane is still
// scrolling, and is dropped if not.
internal spec fn Drag.steps_by_rows(
  self,
  axis: Axis,
  scroll: Scroll?,
  time: Period,
  before: Drag,
) -> Bool {
  gesture = @gesture(axis)
  earlier = before.gesture(axis)
  Candidate { pane, edge, .. } = earlier.press?.target else return gesture.saved() == 0
  range = before.layout.panes.get(pane)?.range(axis) else return false
  available = earlier.saved() + earlier.earns(time, @settings)
  moved = edge.sign * (scroll?.by else 0)
  description.is_furthest_stop(range, edge, available, moved)
    and moved <= available
    and (available - moved < range.row_size or moved == before.scene(axis).room(pane, edge))
    and gesture.saved() == if gesture.goes_on_from(earlier) { available - moved } else { 0 }
}

spec fn Drag.gains_at_most(self, time: Duration, before: Drag) -> Bool {
  @x.gains_at_most(time, before.x, @pointer, @settings)
    and @y.gains_at_most(time, before.y, @pointer, @settings)
}

spec fn Drag.overshoots_from(self, axis: Axis, trail: Trail, before: Drag) -> Bool {
  scrolling = before.gesture(axis).scrolling_zone()
  @hover(axis).overshoots_from(trail, scrolling, @layout, @pointer, axis, @settings.reach)
}

spec fn Drag.overshoots_by_move(self, axis: Axis, before: Drag) -> Bool {
  opaque

  every pane in 0..@layout.panes.size {
    @has_overshot(axis, pane) == (before.hover(axis).reaches(pane) and @can_be_overshot(axis, pane))
      and @keeps_going(axis, pane)
        == (before.keeps_going(axis, pane) and @can_be_kept_going(axis, pane))
  }
}

// A move keeps no new pane going, since one that's scrolling is on its trail already.
proof fn moves(before: Drag, midway: Drag, after: Drag, axis: Axis, trail: Trail) {
  require after.overshoots_from(axis, trail, midway)
  require identical(midway.gesture(axis).press, before.gesture(axis).press)
  require trail.kept_going == before.hover(axis).kept_going
  require every pane: Size {
    trail.came_from.has(pane) == before.hover(axis).reaches(pane)
  }

  claim if before.is_settled() { after.overshoots_by_move(axis, before) }
}

// Whether the overshot panes are those that were before, by id, and that the pointer is still just
// outside, if they aren't hidden. One that it never moved out of has to be kept going.
spec fn Drag.keeps_overshoots(self, axis: Axis, before: Drag, was_scrolling: Bool) -> Bool {
  opaque

  every index, pane in @layout.panes {
    earlier = before.layout.find(pane.id)
    was_left =
      earlier is some(at) and before.has_overshot(axis, at) and not before.keeps_going(axis, at)
    may_go_on = earlier is some(at)
      and (before.keeps_going(axis, at)
        or (was_scrolling and @has_met_bar(axis, index, before, at)))
    @keeps_going(axis, index) == (may_go_on and not was_left and @can_be_kept_going(axis, index))
      and @has_overshot(axis, index)
        == (@keeps_going(axis, index) or (was_left and @can_be_overshot(axis, index)))
  }
}

// Whether this is a settled drag whose panes have since been scrolled or replaced, with nothing
// reconsidered yet.
spec fn Drag.is_midway_from(self, before: Drag, replaced: Layout?, axis: Axis) -> Bool {
  opaque

  pressed = before.gesture(axis).by_id(before.layout, @layout).press?.target
  before.is_settled()
    and identical(@hover(axis), before.hover(axis))
    and (if @gesture(axis).is_scrolling() { @gesture(axis).scrolling_zone() == pressed })
    and if replaced is some(layout) {
      identical(layout, before.layout)
    } else {
      @layout.has_same_tree(before.layout) and @layout.has_same_bars(before.layout)
    }
}

// A call that doesn't move the pointer keeps its overshoots.
proof fn rests(midway: Drag, after: Drag, replaced: Layout?, axis: Axis, trail: Trail) {
  spec unchanged = midway.hover(axis).trail_at_rest()

  require after.overshoots_from(axis, trail, midway) and identical(after.layout, midway.layout)
  require identical(
    trail,
    if replaced is some(layout) { unchanged.renumbered(layout, after.layout) } else { unchanged },
  )

  claim every before: Drag {
    if midway.is_midway_from(before, replaced, axis) {
      after.keeps_overshoots(axis, before, midway.gesture(axis).is_scrolling())
    }
  } by {
    if replaced is none { strip_depths_stay(trail, before.layout, after.layout, axis) }
    prove trail.rests(before.hover(axis), before.layout, after.layout)
    prove trail.has_strip_depths(before.layout, after.layout, axis)

    // A bar has come over the scrolling pane just when the trail says so.
    prove if midway.gesture(axis).scrolling_zone() is some(zone) {
      every index, pane in after.layout.panes {
        (zone.pane == index
            and has_bar_come(
              after.layout, index, after.pointer, axis, zone.edge, trail.strip_depths,
            ))
          == (before.layout.find(pane.id) is some(at)
            and after.has_met_bar(axis, index, before, at))
      }
    }
  }
}

// Whether a pane was pressed toward an edge where a strip that it loses has now grown over the
// pointer.
spec fn Drag.has_met_bar(self, axis: Axis, pane: Int, before: Drag, earlier: Int) -> Bool {
  target = before.gesture(axis).press?.target else return false
  target.pane == earlier and any bar in 0..@layout.panes.size {
    strip_depth(@layout, bar, axis) > strip_depth_before(before.layout, @layout, bar, axis)
      and is_on_lost_strip(@layout, pane, bar, @pointer, axis, target.edge)
  }
}

spec fn Drag.keeps_going(self, axis: Axis, pane: Int) -> Bool { @hover(axis).kept_going.has(pane) }

spec fn Drag.can_be_kept_going(self, axis: Axis, pane: Int) -> Bool {
  can_be_kept_going(@layout, @hover(axis).front, pane, @pointer, axis, @settings.reach)
}

internal spec fn Drag.has_overshot(self, axis: Axis, pane: Int) -> Bool {
  @hover(axis).has_overshot(pane)
}

spec fn Drag.can_be_overshot(self, axis: Axis, pane: Int) -> Bool {
  can_be_overshot(@layout, @hover(axis).front, pane, @pointer, axis, @settings.reach)
}

spec fn Drag.hover(self, axis: Axis) -> Hover {
  if axis is :x { @x_hover } else { @y_hover }
}

// These let proved.stet say what stays true from one call to the next.
internal spec fn Drag.gesture(self, axis: Axis) -> Gesture {
  if axis is :x { @x } else { @y }
}

internal spec fn Drag.tree(self) -> Layout { @layout }

internal spec fn Drag.position(self) -> Point { @pointer }

internal spec fn Drag.scene(self, axis: Axis) -> Scene {
  Scene { layout: @layout, hover: @hover(axis), pointer: @pointer, axis, zone: @settings.zone }
}
