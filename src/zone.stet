// The bands just inside the edges of a pane's clear part, where a pointer can make it scroll.
import ./geometry { Edge, Span }
import ./settings { Pixels }

// How far the pointer is into a zone. It's 1 at the inner boundary, and the width at the edge.
pub data ZoneDepth { pixels: Pixels, zone_width: Pixels } where 1 <= pixels <= zone_width

// Returns none if the position is short of the zone. One beyond the edge is at full depth.
pub fn depth_in_zone(clear: Span, edge: Edge, position: Int, widest: Pixels) -> ZoneDepth? {
  // Even a small pane keeps a middle where nothing scrolls.
  zone_width = min(widest, clear.size() / 3)
  to_edge = match edge {
    :start => position - clear.start
    :end => clear.end - 1 - position
  }

  pixels = zone_width - max(to_edge, 0)
  if pixels < 1 { none } else { ZoneDepth { pixels, zone_width } }
}
