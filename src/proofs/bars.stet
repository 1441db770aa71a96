// The lemmas about strips and clear parts. None of this runs.
part of bars

// Whether these are just the bars of a pane that cover a strip, or that take it from a child.
spec fn are_bars(bars: [Size], layout: Layout, pane: Int, child: Size?, axis: Axis) -> Bool {
  opaque

  every bar: Size {
    bars.has(bar)
      == ((is_bar_of(layout, bar, pane, axis, :start) or is_bar_of(layout, bar, pane, axis, :end))
        and if child is some(inner) { takes_from(layout, bar, inner, axis) })
  }
}

// Whether a depth is that of the deepest of some bars at one edge, or is 0 if none is there.
spec fn is_deepest(depth: Int, bars: [Size], layout: Layout, axis: Axis, edge: Edge) -> Bool {
  every bar in bars {
    if is_at(layout, bar, edge) { strip_depth(layout, bar, axis) <= depth }
  }
    and depth >= 0
    and (depth == 0 or any bar in bars {
      is_at(layout, bar, edge) and strip_depth(layout, bar, axis) == depth
    })
}

spec fn is_at(layout: Layout, bar: Int, edge: Edge) -> Bool {
  layout.panes.get(bar)?.bar is some(side) and (edge is :start) == (side is :left | :top)
}

proof fn strip_is_deepest(
  layout: Layout,
  pane: Int,
  child: Size?,
  axis: Axis,
  edge: Edge,
  bars: [Size],
  depth: Int,
) {
  require are_bars(bars, layout, pane, child, axis) and is_deepest(depth, bars, layout, axis, edge)

  claim strip_among(layout, pane, child, axis, edge, layout.panes.size) == depth

  prove every bar in bars {
    if is_at(layout, bar, edge) {
      strip_depth(layout, bar, axis)
        <= strip_among(layout, pane, child, axis, edge, layout.panes.size)
    }
  } by {
    strip_covers_bar(layout, bar, pane, child, axis, edge, layout.panes.size)
  }
}

// A bar that can be seen is within its parent, so its strip has some depth.
proof fn bars_have_depth(layout: Layout, bar: Int, pane: Int, axis: Axis) {
  claim (strip_depth(layout, bar, axis) > 0
      and layout.parents.get(bar) is some(some(parent))
      and parent == pane)
    == (is_bar_of(layout, bar, pane, axis, :start) or is_bar_of(layout, bar, pane, axis, :end))
}

proof fn clear_without_bars(layout: Layout, pane: Int, axis: Axis) {
  require 0 <= pane < layout.panes.size

  claim if layout.bars.is_empty() { is_all_clear(layout, pane, axis) }
  decreases pane

  no_strip_without_bars(layout, pane, none, axis, :start, layout.panes.size)
  no_strip_without_bars(layout, pane, none, axis, :end, layout.panes.size)  // Both edges are alike.
  if layout.parents[pane] is some(parent) {
    no_strip_without_bars(layout, parent, pane, axis, :start, layout.panes.size)
    no_strip_without_bars(layout, parent, pane, axis, :end, layout.panes.size)
    clear_without_bars(layout, parent, axis)
  }
}

proof fn no_strip_without_bars(
  layout: Layout,
  pane: Int,
  child: Size?,
  axis: Axis,
  edge: Edge,
  count: Int,
) {
  claim if layout.bars.is_empty() { strip_among(layout, pane, child, axis, edge, count) == 0 }
}

// No point of a bar is in the clear part of what it covers.
pub proof fn bars_are_not_clear(layout: Layout, pane: Int, point: Point, axis: Axis) {
  claim if is_on_bar_over(layout, pane, point, axis) {
    not clear_part(layout, pane, axis).is_near(point.along(axis), 0)
  }

  prove every bar in 0..layout.panes.size {
    if is_bar_over(layout, bar, pane, axis) and layout.is_near(bar, point, 0) {
      not clear_part(layout, pane, axis).is_near(point.along(axis), 0)
    }
  } by {
    if layout.parents[bar] is some(parent) {
      edge: Edge = if is_at(layout, bar, :start) { :start } else { :end }
      slid_panes_lose(layout, bar, parent, pane, axis)
      lost_strips_are_not_clear(layout, pane, bar, point, axis, edge)
    }
  }
}

proof fn slid_panes_lose(layout: Layout, bar: Int, outer: Int, inner: Int, axis: Axis) {
  claim if layout.slides(outer, inner, axis) {
    any child in 0..layout.panes.size {
      layout.encloses(child, inner)
        and layout.parents[child] == outer
        and takes_from(layout, bar, child, axis)
    }
  }

  decreases max(inner, 0)

  if 0 <= inner < layout.panes.size and layout.parents[inner] is some(parent) {
    slid_panes_lose(layout, bar, outer, parent, axis)
  }
}

proof fn lost_strips_are_not_clear(
  layout: Layout,
  pane: Int,
  bar: Int,
  point: Point,
  axis: Axis,
  edge: Edge,
) {
  require loses(layout, pane, bar, axis, edge) and layout.is_near(bar, point, 0)

  claim not clear_part(layout, pane, axis).is_near(point.along(axis), 0)

  prove every outer in 0..layout.panes.size {
    if layout.encloses(outer, pane)
        and layout.parents[outer] is some(parent)
        and is_bar_of(layout, bar, parent, axis, edge)
        and takes_from(layout, bar, outer, axis) {
      not frame_of(layout, pane, axis).is_near(point.along(axis), 0)
    }
  } by {
    frames_nest(layout, outer, pane, axis)
    if layout.parents[outer] is some(parent) {
      strip_covers_bar(layout, bar, parent, outer, axis, edge, layout.panes.size)
    }
  }
}

proof fn strip_covers_bar(
  layout: Layout,
  bar: Int,
  pane: Int,
  child: Size?,
  axis: Axis,
  edge: Edge,
  count: Int,
) {
  claim if bar < count
      and is_bar_of(layout, bar, pane, axis, edge)
      and (if child is some(inner) { takes_from(layout, bar, inner, axis) }) {
    strip_among(layout, pane, child, axis, edge, count) >= strip_depth(layout, bar, axis)
  }
}

proof fn frames_nest(layout: Layout, outer: Int, inner: Int, axis: Axis) {
  claim if layout.encloses(outer, inner) {
    frame_of(layout, outer, axis).contains(frame_of(layout, inner, axis))
  }

  decreases max(inner, 0)

  if 0 <= inner < layout.panes.size and layout.parents[inner] is some(parent) {
    frames_nest(layout, outer, parent, axis)
  }
}
