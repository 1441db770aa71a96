// Which panes are wholly behind another.
import ./geometry { Rect }
import ./layout { Layout, runs_outward }

// Returns those of some visible panes that no single pane hides.
pub fn without_hidden(layout: Layout, visible: [Rect], panes: [Size]) -> List<Size> {
  proved require layout.shows_all(visible) and runs_outward(panes)
  proved require every pane in panes { pane < visible.size and not visible[pane].is_empty() }

  claim runs_outward(result)
  claim every pane: Size {
    result.has(pane) == (panes.has(pane) and not is_hidden(layout, pane))
  }

  // What can't hide a pane can't hide an earlier one that's as large. So for panes that are inside
  // each other the search goes on where it left off, and all of them together take one pass.
  var suspect = visible.size - 1, shown = List<Size>()
  for at, pane in panes {
    invariant if at > 0 {
      every done in shown { done >= panes[at - 1] }
    }

    invariant every later in suspect + 1..visible.size {
      at > 0 and later > panes[at - 1] and not is_outermost_over(layout, later, panes[at - 1])
    }

    if at > 0 and not visible[pane].contains(visible[panes[at - 1]]) { suspect = visible.size - 1 }
    while suspect > pane and not hides(layout, visible, suspect, pane) { suspect -= 1 }

    proof outermost_suffices(layout, pane)
    if suspect <= pane { shown.push(pane) }
  }

  shown
}

// A pane shows nothing beyond its parent, so one whose parent is also listed later needn't count.
// That leaves out all that's inside the earlier pane.
fn hides(layout: Layout, visible: [Rect], later: Size, pane: Size) -> Bool {
  (layout.parents[later] else -1) < pane and visible[later].contains(visible[pane])
}

// Whether all that's visible of a pane is behind one that's listed after it and isn't inside it.
pub spec fn is_hidden(layout: Layout, pane: Int) -> Bool {
  opaque

  any other in pane + 1..layout.panes.size {
    not layout.encloses(pane, other) and is_as_large(layout, other, pane)
  }
}

spec fn is_as_large(layout: Layout, other: Int, pane: Int) -> Bool {
  layout.visible(other, :x).contains(layout.visible(pane, :x))
    and layout.visible(other, :y).contains(layout.visible(pane, :y))
}

spec fn is_outermost_over(layout: Layout, later: Int, pane: Int) -> Bool {
  0 <= pane < later < layout.panes.size
    and (layout.parents[later] else -1) < pane
    and is_as_large(layout, later, pane)
}

proof fn outermost_suffices(layout: Layout, pane: Size) {
  claim is_hidden(layout, pane)
    == any later in pane + 1..layout.panes.size { is_outermost_over(layout, later, pane) }

  prove every other in pane + 1..layout.panes.size {
    if not layout.encloses(pane, other) and is_as_large(layout, other, pane) {
      any later in pane + 1..layout.panes.size { is_outermost_over(layout, later, pane) }
    }
  } by {
    goes_outward(layout, pane, other)
  }
}

proof fn goes_outward(layout: Layout, pane: Size, other: Int) {
  require pane < other < layout.panes.size
  require not layout.encloses(pane, other) and is_as_large(layout, other, pane)

  claim any later in pane + 1..layout.panes.size { is_outermost_over(layout, later, pane) }
  decreases other

  if layout.parents[other] is some(parent) and parent > pane { goes_outward(layout, pane, parent) }
}
