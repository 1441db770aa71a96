// Which panes the pointer is in a position to scroll.
import ./geometry { Axis, Edge, Point, Rect }
import ./layout { Layout, runs_outward }
import ./scene { Scene, lists }
import ./settings { Pixels }
import ./zone { Depth, depth_in_zone }

pub type Hover {
  // The pane in front at the pointer.
  pub readonly front: Size?,
  // The innermost pane that the pointer has left, but is still within reach of.
  pub readonly overshot: Size?,
  // The panes under the pointer and then those that it has overshot, each from the inside out.
  views: List<View>,
}

type View { pane: Size, visible: Rect }

// An edge zone that the pointer is in. The room is how far its pane can still scroll that way.
pub data Candidate { pane: Size, edge: Edge, depth: Depth, room: Int }

// Only came_from and the panes around it can be overshot.
pub fn Hover.new(layout: Layout, pointer: Point, came_from: Size?, reach: Pixels) -> Hover {
  claim result.fits(layout, pointer, reach)
  claim result.overshoots_from(came_from, layout, pointer, reach)

  visible = layout.visible_rects()
  front = visible.find_last_where(rect => rect.has(pointer))
  prove layout.is_in_front(front, pointer)
  overshot =
    panes_left(layout, came_from, front).filter(pane => visible[pane].is_near(pointer, reach))
  views = (layout.outward_from(front) + overshot).map(pane => View { pane, visible: visible[pane] })
  prove runs_outward(overshot)
  prove every pane: Size {
    overshot.has(pane)
      == (has_left(layout, pane, came_from, front) and layout.is_near(pane, pointer, reach))
  }

  prove every pane: Size {
    overshot.has(pane)
      == (layout.surrounds(pane, overshot.first()) and not layout.surrounds(pane, front))
  }

  Hover { front, overshot: overshot.first(), views }
}

// Returns the panes that the pointer came out through. If it went on into some other pane, it was
// meant to, and so there are none.
fn panes_left(layout: Layout, came_from: Size?, front: Size?) -> List<Size> {
  claim every pane: Size { result.has(pane) == has_left(layout, pane, came_from, front) }
  claim runs_outward(result)

  chain = layout.outward_from(came_from)
  arrived_in = front else return chain
  if chain.find(arrived_in) is some(levels) { chain[..levels] } else { [] }
}

// Returns the innermost of the overshot panes that a new layout keeps, by its new index. One that
// has gone, or has moved out of the others, mustn't take them with it. But if the one that moved is
// being pressed, it's the one to follow.
pub fn Hover.still_overshot(self, before: Layout, after: Layout, pressed: [Size?]) -> Size? {
  var kept: Size? = none
  for old_index in reverse panes_left(before, @overshot, @front) {
    pane = after.find(before.panes[old_index].id) else continue
    has_moved_out = kept is some(outer) and not after.contains(outer, pane)
    if not has_moved_out or pressed.has(pane) { kept = pane }
  }

  kept
}

// Returns the zones that the pointer is in on one axis, in order of preference.
pub fn Hover.candidates(
  self,
  layout: Layout,
  pointer: Point,
  axis: Axis,
  zone: Pixels,
) -> List<Candidate> {
  spec scene = Scene { layout, hover: self, pointer, axis, zone }

  claim if @has_views_of(layout) { scene.has_zones(result) }

  var found = List<Candidate>()
  for at, View { pane, visible } in @views {
    invariant if @has_views_of(layout) {
      scene.has_some_zones(found)
        and every done in 0..at {
          every edge: Edge {
            if scene.is_in_zone(@views[done].pane, edge) { lists(found, @views[done].pane, edge) }
          }
        }
        and if at < @views.size {
          every earlier in found { @rank(layout, earlier.pane) > @rank(layout, @views[at].pane) }
        }
    }

    for edge in Edge.all {
      depth = depth_in_zone(visible.along(axis), edge, pointer.along(axis), zone) else continue
      found.push(Candidate { pane, edge, depth, room: layout.panes[pane].range(axis).room(edge) })
    }
  }

  found
}

// Whether a pointer that was in `came_from`, and is now over `front`, came out through a pane.
spec fn has_left(layout: Layout, pane: Int, came_from: Size?, front: Size?) -> Bool {
  layout.surrounds(pane, came_from)
    and if front is some(outer) { outer < pane and layout.surrounds(outer, came_from) }
}

// Whether the overshot panes are those that the pointer has come out through and is still near.
pub spec fn Hover.overshoots_from(
  self,
  came_from: Size?,
  layout: Layout,
  pointer: Point,
  reach: Int,
) -> Bool {
  every pane: Size {
    (layout.surrounds(pane, @overshot) and not layout.surrounds(pane, @front))
      == (has_left(layout, pane, came_from, @front) and layout.is_near(pane, pointer, reach))
  }
}

// Whether the pointer is within reach of a pane, and over either one of those around it or nothing.
pub spec fn Hover.is_just_outside(
  self,
  layout: Layout,
  pane: Int,
  pointer: Point,
  reach: Int,
) -> Bool {
  layout.is_near(pane, pointer, reach)
    and if @front is some(outer) { outer != pane and layout.encloses(outer, pane) }
}

// Whether a pane is under the pointer or overshot.
pub spec fn Hover.reaches(self, layout: Layout, pane: Int) -> Bool {
  layout.surrounds(pane, @front) or layout.surrounds(pane, @overshot)
}

// The higher rank is preferred: a pane under the pointer, and then the one that's further in.
pub spec fn Hover.rank(self, layout: Layout, pane: Int) -> Int {
  if layout.surrounds(pane, @front) { layout.panes.size + pane } else { pane }
}

// Whether this is up to date with the panes and the pointer.
pub spec fn Hover.fits(self, layout: Layout, pointer: Point, reach: Int) -> Bool {
  layout.is_in_front(@front, pointer) and @has_views_of(layout) and every pane: Size {
    if @reaches(layout, pane) { layout.is_near(pane, pointer, reach) }
  }
}

// Whether there's a true view of each pane that the pointer reaches, and of no other, by rank.
pub spec fn Hover.has_views_of(self, layout: Layout) -> Bool {
  every view in @views {
    view.pane < layout.panes.size
      and @reaches(layout, view.pane)
      and layout.shows(view.pane, view.visible)
  }
    and every pane: Size {
      if @reaches(layout, pane) {
        any view in @views { view.pane == pane }
      }
    }
    and every first, view in @views {
      every later in first + 1..@views.size {
        @rank(layout, view.pane) > @rank(layout, @views[later].pane)
      }
    }
}
