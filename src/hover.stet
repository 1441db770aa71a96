// Which panes the pointer is in a position to scroll on one axis.
import ./bars {
  Clearing, are_strip_depths, clear_part, covers, strip_depth_before, strip_depth, is_on_lost_strip,
  measure_strips,
}
import ./geometry { Axis, Edge, Point, Span }
import ./hiding { is_hidden, without_hidden }
import ./hit_test { HitTest, is_beside }
import ./layout { Layout, runs_outward }
import ./pane { Pane }
import ./scene { Scene, lists }
import ./settings { Pixels }
import ./zone { ZoneDepth, depth_in_zone }

pub type Hover {
  // The pane in front at the pointer.
  pub readonly front: Size?,
  // The panes that the pointer is over, and in the clear part of.
  pub readonly over: List<Size>,
  // A pane is overshot in one of two ways, and never while it's hidden. For these, the pointer has
  // moved out of the clear part, and has been just outside ever since.
  pub readonly moved_out_of: List<Size>,
  // For these, a bar came under the pointer as they scrolled. The pointer never moved out of them,
  // so that only lasts while it's within them.
  pub readonly kept_going: List<Size>,
  // How deep a strip each pane covers, to tell later whether a bar has grown.
  strip_depths: List<Size>,
  // The panes that the pointer is over and then those that are overshot, each from the inside out.
  views: List<View>,
}

type View { pane: Size, clear: Span }

// What one Hover leaves to the next: the panes that may be overshot, those that may stay kept
// going, and how deep each pane's strip was.
pub data Trail {
  came_from: List<Size> = [],
  kept_going: List<Size> = [],
  strip_depths: List<Size> = [],
}

// An edge zone that the pointer is in. The room is how far its pane can still scroll that way.
pub data Candidate { pane: Size, edge: Edge, depth: ZoneDepth, room: Int }

// `scrolling` is the zone of any pane that was scrolling, as it was before this change.
pub fn Hover.new(
  layout: Layout,
  hit: HitTest,
  axis: Axis,
  trail: Trail,
  scrolling: Candidate?,
  reach: Pixels,
) -> Hover {
  proved require hit.fits(layout)

  claim result.fits(layout, hit.pointer, axis, reach)
  claim result.overshoots_from(trail, scrolling, layout, hit.pointer, axis, reach)

  strip_depths = measure_strips(layout, hit.visible, axis)
  may_go_on = panes_to_keep_going(layout, hit, axis, trail, scrolling, strip_depths)
  came_from = trail.came_from + may_go_on
  clearing = Clearing(layout, hit.visible, axis, strip_depths, hit.under + came_from)
  over = panes_over(layout, hit, axis, clearing)
  overshot = overshot_among(came_from, layout, hit, axis, clearing, reach)
  views = views_of(over + overshot, clearing)

  // Each overshot pane is of one kind, and one that's kept going stays so through a move.
  kept_going = may_go_on.filter(pane => overshot.has(pane))
  var moved_out_of = take overshot
  moved_out_of.retain(pane => not kept_going.has(pane))
  Hover { front: hit.front, over, moved_out_of, kept_going, strip_depths, views }
}

// Returns the panes that a bar has come over as they scrolled, now or earlier, and that the pointer
// is still within. Like any other pane, they only go on if they can be overshot from there.
fn panes_to_keep_going(
  layout: Layout,
  hit: HitTest,
  axis: Axis,
  trail: Trail,
  scrolling: Candidate?,
  strip_depths: [Size],
) -> List<Size> {
  proved require layout.shows_all(hit.visible) and are_strip_depths(strip_depths, layout, axis)

  claim every pane: Size {
    result.has(pane)
      == (trail.has_bar_over(pane, scrolling, layout, hit.pointer, axis)
        and layout.is_near(pane, hit.pointer, 0))
  }

  var panes = copy trail.kept_going
  if scrolling is some(target)
      and not trail.came_from.has(target.pane)
      and meets_bar(layout, hit, axis, target, trail.strip_depths, strip_depths) {
    panes.push_unique(target.pane)
  }

  panes.retain(pane => hit.visible[pane].has(hit.pointer))
  panes
}

// Returns the panes that the pointer is over and in the clear part of, from the inside out.
fn panes_over(layout: Layout, hit: HitTest, axis: Axis, clearing: Clearing) -> List<Size> {
  proved require hit.fits(layout) and clearing.fits(layout, axis)
  proved require every pane in hit.under { clearing.wanted.has(pane) }

  claim runs_outward(result)
  claim every pane: Size {
    result.has(pane) == is_over(layout, hit.front, pane, hit.pointer, axis)
  }

  position = hit.pointer.along(axis)
  var over = List<Size>()
  for at, pane in hit.under {
    invariant runs_outward(over) and every done: Size {
      over.has(done)
        == (hit.under[..at].has(done) and is_over(layout, hit.front, done, hit.pointer, axis))
    }

    if clearing.of(pane).has(position) { over.push(pane) }
  }

  over
}

// Returns those of some panes that the pointer is just outside and that aren't hidden, from the
// inside out.
fn overshot_among(
  panes: [Size],
  layout: Layout,
  hit: HitTest,
  axis: Axis,
  clearing: Clearing,
  reach: Pixels,
) -> List<Size> {
  proved require hit.fits(layout) and clearing.fits(layout, axis)
  proved require every pane in panes { clearing.wanted.has(pane) }

  claim runs_outward(result)
  claim every pane: Size {
    result.has(pane)
      == (panes.has(pane) and can_be_overshot(layout, hit.front, pane, hit.pointer, axis, reach))
  }

  // There are usually none, and the search below visits every pane.
  if panes.is_empty() { return [] }
  HitTest { pointer, visible, front, .. } = hit
  position = pointer.along(axis)
  is_listed = layout.marks(panes)
  var outside = List<Size>()
  for pane in reverse 0..visible.size {
    invariant runs_outward(outside) and every done in outside { pane <= done < visible.size }
    invariant every done in pane..visible.size {
      outside.has(done)
        == (panes.has(done) and is_just_outside(layout, front, done, pointer, axis, reach))
    }

    if not is_listed[pane] { continue }
    clear = clearing.of(pane)
    is_outside = if hit.is_under[pane] { not clear.has(position) } else { hit.is_beside[pane] }
    if is_outside and visible[pane].is_near(pointer, reach) and clear.is_near(position, reach) {
      outside.push(pane)
    }
  }

  without_hidden(layout, visible, outside)
}

fn views_of(panes: [Size], clearing: Clearing) -> List<View> {
  proved require every pane in panes { clearing.wanted.has(pane) }

  claim result.size == panes.size and every at, view in result { view.pane == panes[at] }
  claim every layout: Layout {
    every axis: Axis {
      if clearing.fits(layout, axis) {
        every view in result { clear_part(layout, view.pane, axis).is_span(view.clear) }
      }
    }
  }

  panes.map(pane => View { pane, clear: clearing.of(pane) })
}

// Whether a bar has appeared or grown under the pointer, at the edge of a zone whose pane it
// covers.
fn meets_bar(
  layout: Layout,
  hit: HitTest,
  axis: Axis,
  zone: Candidate,
  before: [Size],
  strip_depths: [Size],
) -> Bool {
  proved require layout.shows_all(hit.visible) and are_strip_depths(strip_depths, layout, axis)

  claim result == has_bar_come(layout, zone.pane, hit.pointer, axis, zone.edge, before)

  for bar, depth in strip_depths {
    if depth > before[bar]
        and covers(layout, hit.visible, bar, zone.pane, axis, zone.edge, hit.pointer) {
      return true
    }
  }

  false
}

// A move may overshoot any pane that the pointer was over.
pub fn Hover.trail_of_move(self) -> Trail {
  claim every pane: Size { result.came_from.has(pane) == @reaches(pane) }

  var came_from = List<Size>()
  came_from.reserve(@views.size)
  came_from.extend(@over)
  came_from.extend(@moved_out_of)
  came_from.extend(@kept_going)
  Trail { came_from, kept_going: @kept_going, strip_depths: @strip_depths }
}

// A pane that slides or shrinks from under a resting pointer hasn't been overshot.
pub fn Hover.trail_at_rest(self) -> Trail {
  claim result.came_from == @moved_out_of

  Trail { came_from: @moved_out_of, kept_going: @kept_going, strip_depths: @strip_depths }
}

// Follows the panes to their places in a new list, and drops those that are gone.
pub fn Trail.renumbered(self, before: Layout, after: Layout) -> Trail {
  claim every axis: Axis {
    if are_strip_depths(@strip_depths, before, axis) {
      result.has_strip_depths(before, after, axis)
    }
  }

  Trail {
    came_from: renumber(@came_from, before, after),
    kept_going: renumber(@kept_going, before, after),
    strip_depths: after.panes.map(pane => @strip_depth_by_id(pane, before)),
  }
}

// A bar that had another parent or another edge is a new one.
fn Trail.strip_depth_by_id(self, pane: Pane, before: Layout) -> Size {
  if pane.bar is none { return 0 }
  at = before.find(pane.id) else return 0
  was = before.panes[at]
  if was.bar == pane.bar and was.parent == pane.parent { @strip_depths[at] } else { 0 }
}

fn renumber(panes: [Size], before: Layout, after: Layout) -> List<Size> {
  claim every index, pane in after.panes {
    result.has(index) == (before.find(pane.id) is some(at) and panes.has(at))
  }

  panes.filter_map(pane => after.find(before.panes[pane].id))
}

// Returns the zones that the pointer is in on one axis, in order of preference.
pub fn Hover.candidates(
  self,
  layout: Layout,
  pointer: Point,
  axis: Axis,
  zone: Pixels,
) -> List<Candidate> {
  spec scene = Scene { layout, hover: self, pointer, axis, zone }

  claim if @has_views_of(layout, axis) { scene.has_zones(result) }

  var found = List<Candidate>()
  for at, View { pane, clear } in @views {
    invariant if @has_views_of(layout, axis) {
      scene.has_some_zones(found)
        and every done in 0..at {
          every edge: Edge {
            if scene.is_in_zone(@views[done].pane, edge) { lists(found, @views[done].pane, edge) }
          }
        }
        and if at < @views.size {
          every earlier in found { @rank(layout, earlier.pane) > @rank(layout, @views[at].pane) }
        }
    }

    for edge in Edge.all {
      depth = depth_in_zone(clear, edge, pointer.along(axis), zone) else continue
      room = layout.panes[pane].range(axis).room(edge)
      found.push(Candidate { pane, edge, depth, room })
    }
  }

  found
}

// Whether this is the trail that a resting pointer leaves, as the panes of one layout become those
// of another that have the same ids.
pub spec fn Trail.rests(self, hover: Hover, before: Layout, after: Layout) -> Bool {
  every index, pane in after.panes {
    earlier = before.find(pane.id)
    @kept_going.has(index) == (earlier is some(at) and hover.kept_going.has(at))
      and @came_from.has(index) == (earlier is some(at) and hover.moved_out_of.has(at))
  }
}

// Whether this says how deep each pane's strip was before.
pub spec fn Trail.has_strip_depths(self, before: Layout, after: Layout, axis: Axis) -> Bool {
  opaque

  @strip_depths.size == after.panes.size
    and every bar, depth in @strip_depths { depth == strip_depth_before(before, after, bar, axis) }
}

// Scrolling changes no bar's place in the list, so the depths need no renumbering.
pub proof fn strip_depths_stay(trail: Trail, before: Layout, after: Layout, axis: Axis) {
  require after.has_same_bars(before)

  claim if are_strip_depths(trail.strip_depths, before, axis) {
    trail.has_strip_depths(before, after, axis)
  }
}

// Whether the overshot panes of each kind are just those that a trail leads to.
pub spec fn Hover.overshoots_from(
  self,
  trail: Trail,
  scrolling: Candidate?,
  layout: Layout,
  pointer: Point,
  axis: Axis,
  reach: Int,
) -> Bool {
  opaque

  every pane: Size {
    @kept_going.has(pane)
      == (trail.has_bar_over(pane, scrolling, layout, pointer, axis)
        and can_be_kept_going(layout, @front, pane, pointer, axis, reach))
  }
    and every pane: Size {
      @moved_out_of.has(pane)
        == (trail.came_from.has(pane)
          and not @kept_going.has(pane)
          and can_be_overshot(layout, @front, pane, pointer, axis, reach))
    }
}

// Whether a bar came over a pane earlier, or has just done so as it scrolled.
spec fn Trail.has_bar_over(
  self,
  pane: Int,
  scrolling: Candidate?,
  layout: Layout,
  pointer: Point,
  axis: Axis,
) -> Bool {
  @kept_going.has(pane)
    or (not @came_from.has(pane)
      and scrolling is some(target)
      and target.pane == pane
      and has_bar_come(layout, pane, pointer, axis, target.edge, @strip_depths))
}

// Whether the pointer is on a strip that a pane loses at one edge, and that's deeper than it was.
pub spec fn has_bar_come(
  layout: Layout,
  pane: Int,
  pointer: Point,
  axis: Axis,
  edge: Edge,
  before: [Size],
) -> Bool {
  opaque

  any bar in 0..layout.panes.size {
    before.get(bar) is some(depth)
      and strip_depth(layout, bar, axis) > depth
      and is_on_lost_strip(layout, pane, bar, pointer, axis, edge)
  }
}

spec fn is_over(layout: Layout, front: Size?, pane: Int, pointer: Point, axis: Axis) -> Bool {
  layout.surrounds(pane, front) and clear_part(layout, pane, axis).is_near(pointer.along(axis), 0)
}

// Whether the pointer is within what's visible of a pane, at a point where it can be overshot.
pub spec fn can_be_kept_going(
  layout: Layout,
  front: Size?,
  pane: Int,
  pointer: Point,
  axis: Axis,
  reach: Int,
) -> Bool {
  layout.is_near(pane, pointer, 0) and can_be_overshot(layout, front, pane, pointer, axis, reach)
}

pub spec fn can_be_overshot(
  layout: Layout,
  front: Size?,
  pane: Int,
  pointer: Point,
  axis: Axis,
  reach: Int,
) -> Bool {
  is_just_outside(layout, front, pane, pointer, axis, reach) and not is_hidden(layout, pane)
}

// Whether the pointer is within reach of a pane and of its clear part, and is either beside the
// pane or on a strip that covers it.
spec fn is_just_outside(
  layout: Layout,
  front: Size?,
  pane: Int,
  pointer: Point,
  axis: Axis,
  reach: Int,
) -> Bool {
  clear = clear_part(layout, pane, axis)
  is_near_clear_part(layout, pane, pointer, axis, reach)
    and if layout.surrounds(pane, front) {
      not clear.is_near(pointer.along(axis), 0)
    } else {
      is_beside(layout, pane, front)
    }
}

pub spec fn is_near_clear_part(
  layout: Layout,
  pane: Int,
  pointer: Point,
  axis: Axis,
  reach: Int,
) -> Bool {
  layout.is_near(pane, pointer, reach)
    and clear_part(layout, pane, axis).is_near(pointer.along(axis), reach)
}

pub spec fn Hover.has_overshot(self, pane: Int) -> Bool {
  @moved_out_of.has(pane) or @kept_going.has(pane)
}

// Whether a pane has the pointer in its clear part or is overshot.
pub spec fn Hover.reaches(self, pane: Int) -> Bool { @over.has(pane) or @has_overshot(pane) }

// The higher rank is preferred: a pane that the pointer is over, and then the one that's further
// in.
pub spec fn Hover.rank(self, layout: Layout, pane: Int) -> Int {
  if @over.has(pane) { layout.panes.size + pane } else { pane }
}

// Whether this is up to date with the panes and the pointer.
pub spec fn Hover.fits(self, layout: Layout, pointer: Point, axis: Axis, reach: Int) -> Bool {
  layout.is_in_front(@front, pointer)
    and @has_views_of(layout, axis)
    and are_strip_depths(@strip_depths, layout, axis)
    and every pane: Size {
      @over.has(pane) == is_over(layout, @front, pane, pointer, axis)
    }
    and every pane in @kept_going {
      not @moved_out_of.has(pane) and can_be_kept_going(layout, @front, pane, pointer, axis, reach)
    }
    and every pane in @moved_out_of { can_be_overshot(layout, @front, pane, pointer, axis, reach) }
    and every pane: Size {
      if @reaches(pane) { is_near_clear_part(layout, pane, pointer, axis, reach) }
    }
}

// Whether there's a true view of each pane that the pointer reaches, and of no other, by rank.
pub spec fn Hover.has_views_of(self, layout: Layout, axis: Axis) -> Bool {
  every view in @views {
    view.pane < layout.panes.size
      and @reaches(view.pane)
      and clear_part(layout, view.pane, axis).is_span(view.clear)
  }
    and every pane: Size {
      if @reaches(pane) {
        any view in @views { view.pane == pane }
      }
    }
    and every first, view in @views {
      every later in first + 1..@views.size {
        @rank(layout, view.pane) > @rank(layout, @views[later].pane)
      }
    }
}
