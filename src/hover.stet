// Which panes the pointer is in a position to scroll on one axis.
import ./bars {
  Clearing, are_strip_depths, clear_part, covers, strip_depth_before, strip_depth, is_on_lost_strip,
  measure_strips,
}
import ./geometry { Axis, Edge, Point, Span }
import ./hiding { is_hidden, without_hidden }
import ./hit_test { HitTest, is_beside }
import ./layout { Layout, runs_outward }
import ./pane { Pane }
import ./scene { Scene, lists }
import ./settings { Pixels }
import ./zone { ZoneDepth, depth_in_zone }

pub type Hover {
  // The pane in front at the pointer.
  pub readonly front: Size?,
  // The panes that the pointer is over, and in the clear part of.
  pub readonly over: List<Size>,
  // The panes whose clear part the pointer has moved out of, and has been just outside ever since,
  // along with those that are kept going. One that's hidden is dropped.
  pub readonly overshot: List<Size>,
  // The panes that count as overshot because a bar came over them, under the pointer, as they
  // scrolled. The pointer never moved out of them, so that only lasts while it's within them.
  pub readonly kept_going: List<Size>,
  // How deep a strip each pane covers, to tell later whether a bar has grown.
  strip_depths: List<Size>,
  // The panes that the pointer is over and then those that are overshot, each from the inside out.
  views: List<View>,
}

type View { pane: Size, clear: Span }

// What one Hover leaves to the next: the panes that may be overshot, those that may stay kept
// going, and how deep each pane's strip was.
pub data Trail {
  came_from: List<Size> = [],
  kept_going: List<Size> = [],
  strip_depths: List<Size> = [],
}

// An edge zone that the pointer is in. The room is how far its pane can still scroll that way.
pub data Candidate { pane: Size, edge: Edge, depth: ZoneDepth, room: Int }

// `scrolling` is the zone of any pane that was scrolling, as it was before this change.
pub fn Hover.new(
  layout: Layout,
  hit: HitTest,
  axis: Axis,
  trail: Trail,
  scrolling: Candidate?,
  reach: Pixels,
) -> Hover {
  proved require hit.fits(layout)

  claim result.fits(layout, hit.pointer, axis, reach)
  claim result.overshoots_from(trail, scrolling, layout, hit.pointer, axis, reach)

  HitTest { pointer, visible, front, .. } = hit
  position = pointer.along(axis)
  strip_depths = measure_strips(layout, visible, axis)

  var kept_going = copy trail.kept_going
  if scrolling is some(target)
      and not trail.came_from.has(target.pane)
      and meets_bar(layout, hit, axis, target, trail.strip_depths, strip_depths) {
    kept_going.push_unique(target.pane)
  }

  kept_going.retain(pane => visible[pane].has(pointer))

  came_from = trail.came_from + kept_going
  clearing = Clearing(layout, visible, axis, strip_depths, hit.under + came_from)
  over = hit.under.filter(pane => clearing.of(pane).has(position))
  was_in = layout.marks(came_from)
  var overshot = List<Size>()
  for pane in reverse 0..visible.size {
    invariant runs_outward(overshot) and every done in overshot { pane <= done < visible.size }
    invariant every done in pane..visible.size {
      overshot.has(done)
        == (came_from.has(done) and is_just_outside(layout, front, done, pointer, axis, reach))
    }

    if not was_in[pane] { continue }
    clear = clearing.of(pane)
    is_outside = if hit.is_under[pane] { not clear.has(position) } else { hit.is_beside[pane] }
    if is_outside and visible[pane].is_near(pointer, reach) and clear.is_near(position, reach) {
      overshot.push(pane)
    }
  }

  overshot = without_hidden(layout, visible, overshot)
  kept_going.retain(pane => overshot.has(pane))
  views = (over + overshot).map(pane => View { pane, clear: clearing.of(pane) })
  Hover { front, over, overshot, kept_going, strip_depths, views }
}

// Whether a bar has appeared or grown under the pointer, at the edge of a zone whose pane it
// covers.
fn meets_bar(
  layout: Layout,
  hit: HitTest,
  axis: Axis,
  zone: Candidate,
  before: [Size],
  strip_depths: [Size],
) -> Bool {
  proved require layout.shows_all(hit.visible) and are_strip_depths(strip_depths, layout, axis)

  claim result == has_bar_come(layout, zone.pane, hit.pointer, axis, zone.edge, before)

  for bar, depth in strip_depths {
    if depth > before[bar]
        and covers(layout, hit.visible, bar, zone.pane, axis, zone.edge, hit.pointer) {
      return true
    }
  }

  false
}

// A move may overshoot any pane that the pointer was over.
pub fn Hover.trail_of_move(self) -> Trail {
  claim every pane: Size { result.came_from.has(pane) == @reaches(pane) }

  Trail { came_from: @over + @overshot, kept_going: @kept_going, strip_depths: @strip_depths }
}

// A pane that slides or shrinks from under a resting pointer hasn't been overshot.
pub fn Hover.trail_at_rest(self) -> Trail {
  claim every pane: Size {
    result.came_from.has(pane) == (@overshot.has(pane) and not @kept_going.has(pane))
  }

  Trail {
    came_from: @overshot.filter(pane => not @kept_going.has(pane)),
    kept_going: @kept_going,
    strip_depths: @strip_depths,
  }
}

// Follows the panes to their places in a new list, and drops those that are gone.
pub fn Trail.renumbered(self, before: Layout, after: Layout) -> Trail {
  claim every axis: Axis {
    if are_strip_depths(@strip_depths, before, axis) {
      result.has_strip_depths(before, after, axis)
    }
  }

  Trail {
    came_from: renumber(@came_from, before, after),
    kept_going: renumber(@kept_going, before, after),
    strip_depths: after.panes.map(pane => @strip_depth_by_id(pane, before)),
  }
}

// A bar that had another parent or another edge is a new one.
fn Trail.strip_depth_by_id(self, pane: Pane, before: Layout) -> Size {
  if pane.bar is none { return 0 }
  at = before.find(pane.id) else return 0
  was = before.panes[at]
  if was.bar == pane.bar and was.parent == pane.parent { @strip_depths[at] } else { 0 }
}

fn renumber(panes: [Size], before: Layout, after: Layout) -> List<Size> {
  claim every index, pane in after.panes {
    result.has(index) == (before.find(pane.id) is some(at) and panes.has(at))
  }

  panes.filter_map(pane => after.find(before.panes[pane].id))
}

// Returns the zones that the pointer is in on one axis, in order of preference.
pub fn Hover.candidates(
  self,
  layout: Layout,
  pointer: Point,
  axis: Axis,
  zone: Pixels,
) -> List<Candidate> {
  spec scene = Scene { layout, hover: self, pointer, axis, zone }

  claim if @has_views_of(layout, axis) { scene.has_zones(result) }

  var found = List<Candidate>()
  for at, View { pane, clear } in @views {
    invariant if @has_views_of(layout, axis) {
      scene.has_some_zones(found)
        and every done in 0..at {
          every edge: Edge {
            if scene.is_in_zone(@views[done].pane, edge) { lists(found, @views[done].pane, edge) }
          }
        }
        and if at < @views.size {
          every earlier in found { @rank(layout, earlier.pane) > @rank(layout, @views[at].pane) }
        }
    }

    for edge in Edge.all {
      depth = depth_in_zone(clear, edge, pointer.along(axis), zone) else continue
      room = layout.panes[pane].range(axis).room(edge)
      found.push(Candidate { pane, edge, depth, room })
    }
  }

  found
}

// Whether this is the trail that a resting pointer leaves, as the panes of one layout become those
// of another that have the same ids.
pub spec fn Trail.rests(self, hover: Hover, before: Layout, after: Layout) -> Bool {
  every index, pane in after.panes {
    earlier = before.find(pane.id)
    @kept_going.has(index) == (earlier is some(at) and hover.kept_going.has(at))
      and @came_from.has(index)
        == (earlier is some(at) and hover.overshot.has(at) and not hover.kept_going.has(at))
  }
}

// Whether this says how deep each pane's strip was before.
pub spec fn Trail.has_strip_depths(self, before: Layout, after: Layout, axis: Axis) -> Bool {
  opaque

  @strip_depths.size == after.panes.size
    and every bar, depth in @strip_depths { depth == strip_depth_before(before, after, bar, axis) }
}

// Scrolling changes no bar's place in the list, so the depths need no renumbering.
pub proof fn strip_depths_stay(trail: Trail, before: Layout, after: Layout, axis: Axis) {
  require after.has_same_bars(before)

  claim if are_strip_depths(trail.strip_depths, before, axis) {
    trail.has_strip_depths(before, after, axis)
  }
}

// Whether the kept going and the overshot panes are just those that a trail leads to.
pub spec fn Hover.overshoots_from(
  self,
  trail: Trail,
  scrolling: Candidate?,
  layout: Layout,
  pointer: Point,
  axis: Axis,
  reach: Int,
) -> Bool {
  opaque

  every pane: Size {
    is_new = not trail.came_from.has(pane)
      and scrolling is some(target)
      and target.pane == pane
      and has_bar_come(layout, pane, pointer, axis, target.edge, trail.strip_depths)
    @kept_going.has(pane)
      == ((trail.kept_going.has(pane) or is_new)
        and can_be_kept_going(layout, @front, pane, pointer, axis, reach))
  }
    and every pane: Size {
      @overshot.has(pane)
        == (@kept_going.has(pane)
          or (trail.came_from.has(pane)
            and can_be_overshot(layout, @front, pane, pointer, axis, reach)))
    }
}

// Whether the pointer is on a strip that a pane loses at one edge, and that's deeper than it was.
pub spec fn has_bar_come(
  layout: Layout,
  pane: Int,
  pointer: Point,
  axis: Axis,
  edge: Edge,
  before: [Size],
) -> Bool {
  opaque

  any bar in 0..layout.panes.size {
    before.get(bar) is some(depth)
      and strip_depth(layout, bar, axis) > depth
      and is_on_lost_strip(layout, pane, bar, pointer, axis, edge)
  }
}

// Whether the pointer is within what's visible of a pane, and only bars keep it just outside.
pub spec fn can_be_kept_going(
  layout: Layout,
  front: Size?,
  pane: Int,
  pointer: Point,
  axis: Axis,
  reach: Int,
) -> Bool {
  layout.is_near(pane, pointer, 0) and can_be_overshot(layout, front, pane, pointer, axis, reach)
}

pub spec fn can_be_overshot(
  layout: Layout,
  front: Size?,
  pane: Int,
  pointer: Point,
  axis: Axis,
  reach: Int,
) -> Bool {
  is_just_outside(layout, front, pane, pointer, axis, reach) and not is_hidden(layout, pane)
}

// Whether the pointer is within reach of a pane and of its clear part, and is either beside the
// pane or on a strip that covers it.
spec fn is_just_outside(
  layout: Layout,
  front: Size?,
  pane: Int,
  pointer: Point,
  axis: Axis,
  reach: Int,
) -> Bool {
  clear = clear_part(layout, pane, axis)
  is_near_clear_part(layout, pane, pointer, axis, reach)
    and if layout.surrounds(pane, front) {
      not clear.is_near(pointer.along(axis), 0)
    } else {
      is_beside(layout, pane, front)
    }
}

pub spec fn is_near_clear_part(
  layout: Layout,
  pane: Int,
  pointer: Point,
  axis: Axis,
  reach: Int,
) -> Bool {
  layout.is_near(pane, pointer, reach)
    and clear_part(layout, pane, axis).is_near(pointer.along(axis), reach)
}

// Whether a pane has the pointer in its clear part or is overshot.
pub spec fn Hover.reaches(self, pane: Int) -> Bool { @over.has(pane) or @overshot.has(pane) }

// The higher rank is preferred: a pane that the pointer is over, and then the one that's further
// in.
pub spec fn Hover.rank(self, layout: Layout, pane: Int) -> Int {
  if @over.has(pane) { layout.panes.size + pane } else { pane }
}

// Whether this is up to date with the panes and the pointer.
pub spec fn Hover.fits(self, layout: Layout, pointer: Point, axis: Axis, reach: Int) -> Bool {
  layout.is_in_front(@front, pointer)
    and @has_views_of(layout, axis)
    and are_strip_depths(@strip_depths, layout, axis)
    and every pane: Size {
      @over.has(pane)
        == (layout.surrounds(pane, @front)
          and clear_part(layout, pane, axis).is_near(pointer.along(axis), 0))
    }
    and every pane in @kept_going {
      @overshot.has(pane) and can_be_kept_going(layout, @front, pane, pointer, axis, reach)
    }
    and every pane in @overshot { can_be_overshot(layout, @front, pane, pointer, axis, reach) }
    and every pane: Size {
      if @reaches(pane) { is_near_clear_part(layout, pane, pointer, axis, reach) }
    }
}

// Whether there's a true view of each pane that the pointer reaches, and of no other, by rank.
pub spec fn Hover.has_views_of(self, layout: Layout, axis: Axis) -> Bool {
  every view in @views {
    view.pane < layout.panes.size
      and @reaches(view.pane)
      and clear_part(layout, view.pane, axis).is_span(view.clear)
  }
    and every pane: Size {
      if @reaches(pane) {
        any view in @views { view.pane == pane }
      }
    }
    and every first, view in @views {
      every later in first + 1..@views.size {
        @rank(layout, view.pane) > @rank(layout, @views[later].pane)
      }
    }
}
