// Which panes the pointer is in a position to scroll on one axis.
import ./geometry { Axis, Edge, Point, Span }
import ./hit_test { HitTest, is_beside }
import ./layout { Layout, runs_outward }
import ./scene { Scene, lists }
import ./settings { Pixels }
import ./zone { Depth, depth_in_zone }

pub type Hover {
  // The pane in front at the pointer.
  pub readonly front: Size?,
  // The panes that the pointer is over.
  pub readonly over: List<Size>,
  // The panes that the pointer has moved out of, and has been just outside ever since.
  pub readonly overshot: List<Size>,
  // Both of those in turn, each from the inside out.
  views: List<View>,
}

type View { pane: Size, visible: Span }

// An edge zone that the pointer is in. The room is how far its pane can still scroll that way.
pub data Candidate { pane: Size, edge: Edge, depth: Depth, room: Int }

// Only the panes in came_from can be overshot.
pub fn Hover.new(
  layout: Layout,
  hit: HitTest,
  axis: Axis,
  came_from: [Size],
  reach: Pixels,
) -> Hover {
  proved require hit.fits(layout)

  claim result.fits(layout, hit.pointer, axis, reach)
  claim result.overshoots_from(came_from, layout, hit.pointer, reach)

  HitTest { pointer, visible, front, .. } = hit
  over = hit.under
  was_in = Set.of(came_from)
  var overshot = List<Size>()
  for pane in reverse 0..visible.size {
    invariant runs_outward(overshot) and every done in overshot { pane <= done < visible.size }
    invariant every done in pane..visible.size {
      overshot.has(done)
        == (came_from.has(done) and hit.is_beside[done] and layout.is_near(done, pointer, reach))
    }

    if hit.is_beside[pane] and visible[pane].is_near(pointer, reach) and was_in.has(pane) {
      overshot.push(pane)
    }
  }

  views = (over + overshot).map(pane => View { pane, visible: visible[pane].along(axis) })
  Hover { front, over, overshot, views }
}

// Returns the zones that the pointer is in on one axis, in order of preference.
pub fn Hover.candidates(
  self,
  layout: Layout,
  pointer: Point,
  axis: Axis,
  zone: Pixels,
) -> List<Candidate> {
  spec scene = Scene { layout, hover: self, pointer, axis, zone }

  claim if @has_views_of(layout, axis) { scene.has_zones(result) }

  var found = List<Candidate>()
  for at, View { pane, visible } in @views {
    invariant if @has_views_of(layout, axis) {
      scene.has_some_zones(found)
        and every done in 0..at {
          every edge: Edge {
            if scene.is_in_zone(@views[done].pane, edge) { lists(found, @views[done].pane, edge) }
          }
        }
        and if at < @views.size {
          every earlier in found { @rank(layout, earlier.pane) > @rank(layout, @views[at].pane) }
        }
    }

    for edge in Edge.all {
      depth = depth_in_zone(visible, edge, pointer.along(axis), zone) else continue
      found.push(Candidate { pane, edge, depth, room: layout.panes[pane].range(axis).room(edge) })
    }
  }

  found
}

// Whether the overshot panes are those of came_from that the pointer is just outside.
pub spec fn Hover.overshoots_from(
  self,
  came_from: [Size],
  layout: Layout,
  pointer: Point,
  reach: Int,
) -> Bool {
  every pane: Size {
    @overshot.has(pane) == (came_from.has(pane) and @is_just_outside(layout, pane, pointer, reach))
  }
}

// Whether the pointer is within reach of a pane, and over either one of those around it or nothing.
pub spec fn Hover.is_just_outside(
  self,
  layout: Layout,
  pane: Int,
  pointer: Point,
  reach: Int,
) -> Bool {
  layout.is_near(pane, pointer, reach) and is_beside(layout, pane, @front)
}

// Whether a pane is under the pointer or overshot.
pub spec fn Hover.reaches(self, pane: Int) -> Bool { @over.has(pane) or @overshot.has(pane) }

// The higher rank is preferred: a pane under the pointer, and then the one that's further in.
pub spec fn Hover.rank(self, layout: Layout, pane: Int) -> Int {
  if @over.has(pane) { layout.panes.size + pane } else { pane }
}

// Whether this is up to date with the panes and the pointer.
pub spec fn Hover.fits(self, layout: Layout, pointer: Point, axis: Axis, reach: Int) -> Bool {
  layout.is_in_front(@front, pointer)
    and @has_views_of(layout, axis)
    and every pane: Size { @over.has(pane) == layout.surrounds(pane, @front) }
    and every pane in @overshot { @is_just_outside(layout, pane, pointer, reach) }
    and every pane: Size {
      if @reaches(pane) { layout.is_near(pane, pointer, reach) }
    }
}

// Whether there's a true view of each pane that the pointer reaches, and of no other, by rank.
pub spec fn Hover.has_views_of(self, layout: Layout, axis: Axis) -> Bool {
  every view in @views {
    view.pane < layout.panes.size
      and @reaches(view.pane)
      and view.visible.start == layout.visible(view.pane, axis).start
      and view.visible.end == layout.visible(view.pane, axis).end
  }
    and every pane: Size {
      if @reaches(pane) {
        any view in @views { view.pane == pane }
      }
    }
    and every first, view in @views {
      every later in first + 1..@views.size {
        @rank(layout, view.pane) > @rank(layout, @views[later].pane)
      }
    }
}
