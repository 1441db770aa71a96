// Which panes the pointer is in a position to scroll on one axis.
import ./bars { clear_part, parts_of }
import ./geometry { Axis, Edge, Point, Span }
import ./hit_test { HitTest, is_beside }
import ./layout { Layout, runs_outward }
import ./scene { Scene, lists }
import ./settings { Pixels }
import ./zone { Depth, depth_in_zone }

pub type Hover {
  // The pane in front at the pointer.
  pub readonly front: Size?,
  // The panes that the pointer is over, and in the clear part of.
  pub readonly over: List<Size>,
  // The panes whose clear part the pointer has moved out of, and has been just outside ever since.
  pub readonly overshot: List<Size>,
  // Both of those in turn, each from the inside out.
  views: List<View>,
}

type View { pane: Size, clear: Span }

// An edge zone that the pointer is in. The room is how far its pane can still scroll that way.
pub data Candidate { pane: Size, edge: Edge, depth: Depth, room: Int }

// Only the panes in came_from can be overshot.
pub fn Hover.new(
  layout: Layout,
  hit: HitTest,
  axis: Axis,
  came_from: [Size],
  reach: Pixels,
) -> Hover {
  proved require hit.fits(layout)

  claim result.fits(layout, hit.pointer, axis, reach)
  claim result.overshoots_from(came_from, layout, hit.pointer, axis, reach)

  HitTest { pointer, visible, front, .. } = hit
  position = pointer.along(axis)
  parts = parts_of(layout, visible, axis)
  over = hit.under.filter(pane => parts[pane].clear.has(position))
  was_in = Set.of(came_from)
  var overshot = List<Size>()
  for pane in reverse 0..visible.size {
    invariant runs_outward(overshot) and every done in overshot { pane <= done < visible.size }
    invariant every done in pane..visible.size {
      overshot.has(done)
        == (came_from.has(done) and is_just_outside(layout, front, done, pointer, axis, reach))
    }

    clear = parts[pane].clear
    is_outside = if hit.is_under[pane] { not clear.has(position) } else { hit.is_beside[pane] }
    if is_outside
        and visible[pane].is_near(pointer, reach)
        and clear.is_near(position, reach)
        and was_in.has(pane) {
      overshot.push(pane)
    }
  }

  views = (over + overshot).map(pane => View { pane, clear: parts[pane].clear })
  Hover { front, over, overshot, views }
}

// Returns the zones that the pointer is in on one axis, in order of preference.
pub fn Hover.candidates(
  self,
  layout: Layout,
  pointer: Point,
  axis: Axis,
  zone: Pixels,
) -> List<Candidate> {
  spec scene = Scene { layout, hover: self, pointer, axis, zone }

  claim if @has_views_of(layout, axis) { scene.has_zones(result) }

  var found = List<Candidate>()
  for at, View { pane, clear } in @views {
    invariant if @has_views_of(layout, axis) {
      scene.has_some_zones(found)
        and every done in 0..at {
          every edge: Edge {
            if scene.is_in_zone(@views[done].pane, edge) { lists(found, @views[done].pane, edge) }
          }
        }
        and if at < @views.size {
          every earlier in found { @rank(layout, earlier.pane) > @rank(layout, @views[at].pane) }
        }
    }

    for edge in Edge.all {
      depth = depth_in_zone(clear, edge, pointer.along(axis), zone) else continue
      found.push(Candidate { pane, edge, depth, room: layout.panes[pane].range(axis).room(edge) })
    }
  }

  found
}

// Whether the overshot panes are those of came_from that the pointer is just outside.
pub spec fn Hover.overshoots_from(
  self,
  came_from: [Size],
  layout: Layout,
  pointer: Point,
  axis: Axis,
  reach: Int,
) -> Bool {
  every pane: Size {
    @overshot.has(pane)
      == (came_from.has(pane) and is_just_outside(layout, @front, pane, pointer, axis, reach))
  }
}

// Whether the pointer is within reach of a pane and of its clear part, and is either beside the
// pane or on a strip that covers it.
pub spec fn is_just_outside(
  layout: Layout,
  front: Size?,
  pane: Int,
  pointer: Point,
  axis: Axis,
  reach: Int,
) -> Bool {
  clear = clear_part(layout, pane, axis)
  is_near_clear_part(layout, pane, pointer, axis, reach)
    and if layout.surrounds(pane, front) {
      not clear.is_near(pointer.along(axis), 0)
    } else {
      is_beside(layout, pane, front)
    }
}

pub spec fn is_near_clear_part(
  layout: Layout,
  pane: Int,
  pointer: Point,
  axis: Axis,
  reach: Int,
) -> Bool {
  layout.is_near(pane, pointer, reach)
    and clear_part(layout, pane, axis).is_near(pointer.along(axis), reach)
}

// Whether a pane has the pointer in its clear part or is overshot.
pub spec fn Hover.reaches(self, pane: Int) -> Bool { @over.has(pane) or @overshot.has(pane) }

// The higher rank is preferred: a pane that the pointer is over, and then the one that's further
// in.
pub spec fn Hover.rank(self, layout: Layout, pane: Int) -> Int {
  if @over.has(pane) { layout.panes.size + pane } else { pane }
}

// Whether this is up to date with the panes and the pointer.
pub spec fn Hover.fits(self, layout: Layout, pointer: Point, axis: Axis, reach: Int) -> Bool {
  layout.is_in_front(@front, pointer)
    and @has_views_of(layout, axis)
    and every pane: Size {
      @over.has(pane)
        == (layout.surrounds(pane, @front)
          and clear_part(layout, pane, axis).is_near(pointer.along(axis), 0))
    }
    and every pane in @overshot { is_just_outside(layout, @front, pane, pointer, axis, reach) }
    and every pane: Size {
      if @reaches(pane) { is_near_clear_part(layout, pane, pointer, axis, reach) }
    }
}

// Whether there's a true view of each pane that the pointer reaches, and of no other, by rank.
pub spec fn Hover.has_views_of(self, layout: Layout, axis: Axis) -> Bool {
  every view in @views {
    view.pane < layout.panes.size
      and @reaches(view.pane)
      and clear_part(layout, view.pane, axis).is_span(view.clear)
  }
    and every pane: Size {
      if @reaches(pane) {
        any view in @views { view.pane == pane }
      }
    }
    and every first, view in @views {
      every later in first + 1..@views.size {
        @rank(layout, view.pane) > @rank(layout, @views[later].pane)
      }
    }
}
