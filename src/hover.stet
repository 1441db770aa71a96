// Which panes the pointer is in a position to scroll.
import ./geometry { Axis, Edge, Point, Rect }
import ./layout { Layout }
import ./settings { Pixels }
import ./zone { Depth, depth_in_zone }

pub type Hover {
  // The pane in front at the pointer.
  pub readonly front: Size?,
  // The innermost pane that the pointer has left, but is still within reach of.
  pub readonly overshot: Size?,
  // The panes under the pointer and then those that it has overshot, each from the inside out.
  views: List<View>,
}

type View { pane: Size, visible: Rect }

// An edge zone that the pointer is in. The room is how far its pane can still scroll that way.
pub data Candidate { pane: Size, edge: Edge, depth: Depth, room: Int }

// Only came_from and the panes around it can be overshot.
pub fn Hover.new(layout: Layout, pointer: Point, came_from: Size?, reach: Pixels) -> Hover {
  claim layout.is_in_front(result.front, pointer)

  visible = layout.visible_rects()
  front = visible.find_last_where(rect => rect.has(pointer))
  prove every pane, _ in visible {
    if pane > (front else -1) { not layout.is_near(pane, pointer, 0) }
  }

  prove layout.is_in_front(front, pointer)
  overshot =
    panes_left(layout, came_from, front).filter(pane => visible[pane].is_near(pointer, reach))
  views = (layout.outward_from(front) + overshot).map(pane => View { pane, visible: visible[pane] })
  Hover { front, overshot: overshot.first(), views }
}

// Returns the panes that the pointer came out through. If it went on into some other pane, it was
// meant to, and so there are none.
fn panes_left(layout: Layout, came_from: Size?, front: Size?) -> List<Size> {
  chain = layout.outward_from(came_from)
  arrived_in = front else return chain
  if chain.find(arrived_in) is some(levels) { chain[..levels] } else { [] }
}

// Returns the innermost of the overshot panes that a new layout keeps, by its new index. One that
// has gone, or has moved out of the others, mustn't take them with it. But if the one that moved is
// being pressed, it's the one to follow.
pub fn Hover.still_overshot(self, before: Layout, after: Layout, pressed: [Size?]) -> Size? {
  var kept: Size? = none
  for old_index in reverse panes_left(before, @overshot, @front) {
    pane = after.find(before.panes[old_index].id) else continue
    has_moved_out = kept is some(outer) and not after.contains(outer, pane)
    if not has_moved_out or pressed.has(pane) { kept = pane }
  }

  kept
}

// Returns the zones that the pointer is in on one axis, in order of preference.
pub fn Hover.candidates(
  self,
  layout: Layout,
  pointer: Point,
  axis: Axis,
  zone: Pixels,
) -> List<Candidate> {
  var found = List<Candidate>()
  for View { pane, visible } in @views {
    for edge in Edge.all {
      depth = depth_in_zone(visible.along(axis), edge, pointer.along(axis), zone) else continue
      found.push(Candidate { pane, edge, depth, room: layout.panes[pane].range(axis).room(edge) })
    }
  }

  found
}
