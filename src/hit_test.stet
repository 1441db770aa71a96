// Where the pointer is among the panes. This much is the same for both axes.
import ./geometry { Point, Rect }
import ./layout { Layout, runs_outward }

pub type HitTest {
  pub readonly pointer: Point,
  // What's visible of each pane.
  pub readonly visible: List<Rect>,
  // The pane in front at the pointer.
  pub readonly front: Size?,
  // That pane and those around it, from the inside out.
  pub readonly under: List<Size>,
  // For each pane, whether it's one of those.
  pub readonly is_under: List<Bool>,
  // For each pane, whether the pointer is outside it and isn't over a neighbor.
  pub readonly is_beside: List<Bool>,
}

pub fn HitTest.new(layout: Layout, pointer: Point) -> HitTest {
  claim result.pointer == pointer and result.fits(layout)

  visible = layout.visible_rects()
  front = visible.find_last_where(rect => rect.has(pointer))
  prove layout.is_in_front(front, pointer)

  under = layout.outward_from(front)
  is_under = layout.marks(under)
  is_on_its_bar = layout.marks(under.filter_map(pane => if layout.panes[pane].bar is none {
    none
  } else {
    layout.parents[pane]
  }))

  // A pointer that went on into a neighbor was meant to, so it's only beside the panes inside the
  // front one, and those that share a parent with a bar that it's on.
  var beside = List<Bool>()
  for pane, parent in layout.parents {
    invariant beside.size == pane
      and every done, found in beside { found == is_beside(layout, done, front) }

    beside.push(
      not is_under[pane]
        and (parent == front or (parent is some(outer) and (is_on_its_bar[outer] or beside[outer])))
    )
  }

  HitTest { pointer, visible, front, under, is_under, is_beside: beside }
}

// Whether this is up to date with the panes.
pub spec fn HitTest.fits(self, layout: Layout) -> Bool {
  layout.shows_all(@visible)
    and @is_under.size == layout.panes.size
    and @is_beside.size == layout.panes.size
    and layout.is_in_front(@front, @pointer)
    and runs_outward(@under)
    and every pane: Size { @under.has(pane) == layout.surrounds(pane, @front) }
    and every index, found in @is_under { found == layout.surrounds(index, @front) }
    and every index, found in @is_beside { found == is_beside(layout, index, @front) }
}

// Whether a pointer that's over `front` is outside a pane and isn't over a neighbor. So it's over
// nothing, or a pane around this one, or another bar of such a pane.
pub spec fn is_beside(layout: Layout, pane: Int, front: Size?) -> Bool {
  decreases max(pane, 0)

  if not (0 <= pane < layout.panes.size) or layout.surrounds(pane, front) { return false }
  parent = layout.parents[pane] else return front is none
  front == parent or is_on_bar_of(layout, parent, front) or is_beside(layout, parent, front)
}

// Whether `front` is one of a pane's bars, or is in one.
spec fn is_on_bar_of(layout: Layout, pane: Int, front: Size?) -> Bool {
  any bar in 0..layout.panes.size {
    layout.panes[bar].bar is not none
      and layout.parents[bar] is some(parent)
      and parent == pane
      and layout.surrounds(bar, front)
  }
}
