// The terms in which claims say which edge zones the pointer is in. None of this runs.
import ./bars { clear_part }
import ./geometry { Axis, Edge, Point }
import ./hover { Candidate, Hover }
import ./layout { Layout }

// The panes and the pointer, as one axis sees them.
pub spec data Scene { layout: Layout, hover: Hover, pointer: Point, axis: Axis, zone: Int }

// Whether the pointer is in a pane's zone at this edge, or has overshot it.
pub spec fn Scene.is_in_zone(self, pane: Int, edge: Edge) -> Bool {
  clear = clear_part(@layout, pane, @axis)
  position = if @axis is :x { @pointer.x } else { @pointer.y }
  gap = if edge is :start { position - clear.start } else { clear.end - 1 - position }
  0 <= pane < @layout.panes.size
    and @hover.reaches(pane)
    and max(gap, 0) < min(@zone, (clear.end - clear.start) / 3)
}

// How far a pane can still scroll toward an edge.
pub spec fn Scene.room(self, pane: Int, edge: Edge) -> Int {
  found = @layout.panes.get(pane) else return 0
  range = if @axis is :x { found.x } else { found.y }
  if edge is :start { range.offset - range.min } else { range.max - range.offset }
}

pub spec fn Scene.row_size(self, pane: Int) -> Int {
  found = @layout.panes.get(pane) else return 1
  if @axis is :x { found.x.row_size } else { found.y.row_size }
}

pub spec fn Scene.can_scroll(self, pane: Int, edge: Edge) -> Bool {
  @is_in_zone(pane, edge) and @room(pane, edge) > 0
}

pub spec fn Scene.can_scroll_any(self, edge: Edge) -> Bool {
  any pane: Size { @can_scroll(pane, edge) }
}

// Whether a pane is the one preferred, of all that can scroll toward an edge.
pub spec fn Scene.is_first_choice(self, pane: Int, edge: Edge) -> Bool {
  @can_scroll(pane, edge) and every other: Size {
    if @can_scroll(other, edge) { @hover.rank(@layout, other) <= @hover.rank(@layout, pane) }
  }
}

// Whether these are just the zones that the pointer is in, in order of preference.
pub spec fn Scene.has_zones(self, zones: [Candidate]) -> Bool {
  @has_some_zones(zones) and every pane: Size {
    every edge: Edge {
      if @is_in_zone(pane, edge) { lists(zones, pane, edge) }
    }
  }
}

// The same, but some may be missing.
pub spec fn Scene.has_some_zones(self, zones: [Candidate]) -> Bool {
  every at, zone in zones {
    @is_in_zone(zone.pane, zone.edge)
      and zone.room == @room(zone.pane, zone.edge)
      and every later in at + 1..zones.size {
        @hover.rank(@layout, zones[later].pane) <= @hover.rank(@layout, zone.pane)
      }
  }
}

pub spec fn lists(zones: [Candidate], pane: Int, edge: Edge) -> Bool {
  any zone in zones { zone.pane == pane and zone.edge == edge }
}
