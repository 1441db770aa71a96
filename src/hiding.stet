// Which panes are wholly behind another.
import ./geometry { Rect }
import ./layout { Layout, runs_outward }

// Returns those of some visible panes that no single pane hides.
pub fn without_hidden(layout: Layout, visible: [Rect], panes: [Size]) -> List<Size> {
  proved require layout.shows_all(visible) and runs_outward(panes)
  proved require every pane in panes { pane < visible.size and not visible[pane].is_empty() }

  claim runs_outward(result)
  claim every pane: Size {
    result.has(pane) == (panes.has(pane) and not is_hidden(layout, pane))
  }

  // A pane shows nothing beyond its parent, so only the outermost of the later panes matter. That
  // leaves out all that's inside the pane, and keeps deep nesting cheap.
  var in_front = List<Size>(), looked_from = visible.size, shown = List<Size>()
  for pane in panes {
    for later in pane + 1..looked_from { in_front.push(later) }
    looked_from = pane + 1
    in_front.retain(later => (layout.parents[later] else -1) < pane)
    if not in_front.any(later => visible[later].contains(visible[pane])) { shown.push(pane) }
  }

  shown
}

// Whether all that's visible of a pane is behind one that's listed after it and isn't inside it.
pub spec fn is_hidden(layout: Layout, pane: Int) -> Bool {
  opaque

  any other in pane + 1..layout.panes.size {
    not layout.encloses(pane, other) and is_as_large(layout, other, pane)
  }
}

spec fn is_as_large(layout: Layout, other: Int, pane: Int) -> Bool {
  layout.visible(other, :x).contains(layout.visible(pane, :x))
    and layout.visible(other, :y).contains(layout.visible(pane, :y))
}
