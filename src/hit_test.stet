// Where the pointer is among the panes. This much is the same for both axes.
import ./geometry { Point, Rect }
import ./layout { Layout, runs_outward }

pub type HitTest {
  pub readonly pointer: Point,
  // What's visible of each pane.
  pub readonly visible: List<Rect>,
  // The pane in front at the pointer.
  pub readonly front: Size?,
  // That pane and those around it, from the inside out.
  pub readonly under: List<Size>,
  // For each pane, whether it's one of those.
  pub readonly is_under: List<Bool>,
  // For each pane, whether the pointer is outside it and isn't over a neighbor.
  pub readonly is_beside: List<Bool>,
}

pub fn HitTest.new(layout: Layout, pointer: Point) -> HitTest {
  claim result.pointer == pointer and result.fits(layout)

  visible = layout.visible_rects()
  front = visible.find_last_where(rect => rect.has(pointer))
  prove layout.is_in_front(front, pointer)

  under = layout.outward_from(front)
  var is_under = List.filled(visible.size, false)
  for pane in under { is_under[pane] = true }

  // A pointer that went on into a neighbor was meant to, so only panes inside the front one count.
  is_beside = layout.which_are_inside(front)
  HitTest { pointer, visible, front, under, is_under, is_beside }
}

// Whether this is up to date with the panes.
pub spec fn HitTest.fits(self, layout: Layout) -> Bool {
  layout.shows_all(@visible)
    and @is_under.size == layout.panes.size
    and @is_beside.size == layout.panes.size
    and layout.is_in_front(@front, @pointer)
    and runs_outward(@under)
    and every pane: Size { @under.has(pane) == layout.surrounds(pane, @front) }
    and every index, found in @is_under { found == layout.surrounds(index, @front) }
    and every index, found in @is_beside { found == is_beside(layout, index, @front) }
}

// Whether a pointer that's over `front` is over either a pane around this one or nothing.
pub spec fn is_beside(layout: Layout, pane: Int, front: Size?) -> Bool {
  if front is some(outer) { outer != pane and layout.encloses(outer, pane) }
}
