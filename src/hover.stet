// Which panes the pointer is in a position to scroll.
import ./geometry { Axis, Edge, Point, Rect }
import ./layout { Layout }
import ./settings { Pixels }
import ./zone { Depth, depth_in_zone }

pub type Hover {
  // The pane in front at the pointer, and then each pane around it.
  under: List<Sighting>,
}

type Sighting { pane: Size, visible: Rect }

// An edge zone that the pointer is in. The room is how far its pane can still scroll that way.
pub data Candidate { pane: Size, edge: Edge, depth: Depth, room: Int }

pub fn Hover.new(layout: Layout, pointer: Point) -> Hover {
  visible = layout.visible_rects()
  front = visible.find_last_where(rect => rect.has(pointer))
  Hover { under: layout.outward_from(front).map(pane => Sighting { pane, visible: visible[pane] }) }
}

pub fn Hover.front(self) -> Size? { @under.first()?.pane }

// Returns the zones that the pointer is in on one axis, in order of preference.
pub fn Hover.candidates(
  self,
  layout: Layout,
  pointer: Point,
  axis: Axis,
  zone: Pixels,
) -> List<Candidate> {
  var found = List<Candidate>()
  for Sighting { pane, visible } in @under {
    for edge in Edge.all {
      depth = depth_in_zone(visible.along(axis), edge, pointer.along(axis), zone) else continue
      found.push(Candidate { pane, edge, depth, room: layout.panes[pane].range(axis).room(edge) })
    }
  }

  found
}
