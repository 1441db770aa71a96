// What the bars leave clear of each pane, on one axis.
part proofs/bars

import ./geometry { Axis, Edge, Point, Rect, Side, Span }
import ./layout { Extent, Layout, is_pinned }
import ./pane { holds }

// The frame is what's visible of a pane, less the strips that it loses to the panes around it.
// Taking away its own strips too leaves the clear part.
data Parts { frame: Span, clear: Span }

// The clear parts of some panes.
pub type Clearing { pub readonly wanted: ProofOnly<List<Size>>, source: Source }

// With no bars, a pane's clear part is just what's visible of it. Most layouts have none, so that
// case skips working out the parts, which visits every pane.
type Source = without_bars([Rect], Axis) | with_bars(List<Parts>)

// Only the wanted panes can be asked about. Each is checked against all the bars of its parent, so
// doing that for every pane could take time by the square of their number.
pub fn Clearing.new(
  layout: Layout,
  visible: [Rect],
  axis: Axis,
  strip_depths: [Size],
  wanted: [Size],
) -> Clearing {
  proved require layout.shows_all(visible) and are_strip_depths(strip_depths, layout, axis)

  claim result.fits(layout, axis) and result.wanted == wanted

  prove every pane in 0..layout.panes.size {
    if layout.bars.is_empty() { is_all_clear(layout, pane, axis) }
  } by {
    clear_without_bars(layout, pane, axis)
  }

  source: Source = if layout.bars.is_empty() {
    :without_bars(visible, axis)
  } else {
    :with_bars(parts_of(layout, visible, axis, strip_depths, wanted))
  }

  Clearing { wanted: proof_only(wanted), source }
}

// Returns a pane's clear part.
pub fn Clearing.of(self, pane: Size) -> Span {
  proved require @wanted.has(pane)

  match @source {
    :without_bars(visible, axis) => visible[pane].along(axis)
    :with_bars(parts) => parts[pane].clear
  }
}

// Works out the parts of the wanted panes and of those around them, and leaves the rest empty.
fn parts_of(
  layout: Layout,
  visible: [Rect],
  axis: Axis,
  strip_depths: [Size],
  wanted: [Size],
) -> List<Parts> {
  proved require layout.shows_all(visible) and are_strip_depths(strip_depths, layout, axis)

  claim result.size == layout.panes.size
  claim every pane in wanted { pane < result.size and result[pane].fit(layout, pane, axis) }

  bars = bars_of_each(layout, strip_depths)
  prove every pane in 0..layout.panes.size { are_bars(bars[pane], layout, pane, none, axis) } by {
    prove every bar: Size {
      bars[pane].has(bar)
        == (is_bar_of(layout, bar, pane, axis, :start) or is_bar_of(layout, bar, pane, axis, :end))
    } by {
      bars_have_depth(layout, bar, pane, axis)
    }
  }

  needed = layout.marks_outward(wanted)
  empty = Span { start: 0, end: 0 }
  var found = List<Parts>()
  found.reserve(layout.panes.size)
  for index, is_needed in needed {
    invariant found.size == index and every done in 0..index {
      if needed[done] { found[done].fit(layout, done, axis) }
    }

    if not is_needed {
      found.push(Parts { frame: empty, clear: empty })
      continue
    }

    var frame = layout.panes[index].rect.along(axis)
    if layout.parents[index] is some(parent) {
      lost = bars[parent].filter(bar => gives_way(layout, visible, index, bar, axis))
      prove are_bars(bars[parent], layout, parent, none, axis)
      prove every bar: Size {
        lost.has(bar) == (bars[parent].has(bar) and takes_from(layout, bar, index, axis))
      }

      prove are_bars(lost, layout, parent, index, axis)
      left = left_by(layout, parent, lost, axis, strip_depths)
      prove uncovered_part(layout, parent, index, axis).has_ends(left)
      frame = frame.overlap(found[parent].frame).overlap(left)
    }

    prove frame_of(layout, index, axis).is_span(frame)
    clear = frame.overlap(left_by(layout, index, bars[index], axis, strip_depths))
    found.push(Parts { frame, clear })
  }

  found
}

// Returns how deep a strip each pane covers, from its parent's edge. That's 0 unless it's a bar of
// this axis and is visible.
pub fn measure_strips(layout: Layout, visible: [Rect], axis: Axis) -> List<Size> {
  proved require layout.shows_all(visible)

  claim are_strip_depths(result, layout, axis)

  var strip_depths = List<Size>.filled(layout.panes.size, 0)
  for at, bar in layout.bars {
    invariant strip_depths.size == layout.panes.size and every pane, depth in strip_depths {
      depth == if layout.bars[..at].has(pane) { strip_depth(layout, pane, axis) } else { 0 }
    }

    side = side_of(layout, bar)
    if side.axis() != axis or visible[bar].is_empty() { continue }
    parent = layout.parents[bar] else panic("a bar has a parent")
    whole = layout.panes[parent].rect.along(axis)
    shown = visible[bar].along(axis)
    strip_depths[bar] = match side.edge() {
      :start => shown.end - whole.start
      :end => whole.end - shown.start
    }
  }

  strip_depths
}

// Returns the bars that cover a strip of each pane.
fn bars_of_each(layout: Layout, strip_depths: [Size]) -> List<List<Size>> {
  claim result.size == layout.panes.size
  claim every pane, bars in result {
    every bar: Size {
      bars.has(bar)
        == (bar < strip_depths.size
          and strip_depths[bar] > 0
          and layout.parents.get(bar) == some(pane))
    }
  }

  var bars = List.filled(layout.panes.size, List<Size>())
  for bar, depth in strip_depths {
    if depth > 0 and layout.parents[bar] is some(parent) { bars[parent].push(bar) }
  }

  bars
}

// Returns what some of a pane's bars leave of its rectangle.
fn left_by(layout: Layout, pane: Size, bars: [Size], axis: Axis, strip_depths: [Size]) -> Span {
  proved require are_strip_depths(strip_depths, layout, axis)

  claim every child: Size? {
    if are_bars(bars, layout, pane, child, axis) {
      uncovered_part(layout, pane, child, axis).has_ends(result)
    }
  }

  whole = layout.panes[pane].rect.along(axis)
  var left = whole
  for bar in bars {
    match side_of(layout, bar).edge() {
      :start => left.start = max(left.start, whole.start + strip_depths[bar])
      :end => left.end = min(left.end, whole.end - strip_depths[bar])
    }
  }

  prove every child: Size? {
    if are_bars(bars, layout, pane, child, axis) {
      uncovered_part(layout, pane, child, axis).has_ends(left)
    }
  } by {
    strip_is_deepest(layout, pane, child, axis, :start, bars, left.start - whole.start)
    strip_is_deepest(layout, pane, child, axis, :end, bars, whole.end - left.end)
  }

  left
}

fn side_of(layout: Layout, bar: Size) -> Side {
  layout.panes[bar].bar else panic("only a bar has a side")
}

// Whether a point is on a bar's strip at one edge, and a pane loses that strip.
pub fn covers(
  layout: Layout,
  visible: [Rect],
  bar: Size,
  pane: Size,
  axis: Axis,
  edge: Edge,
  point: Point,
) -> Bool {
  proved require layout.shows_all(visible) and strip_depth(layout, bar, axis) > 0

  claim result == is_on_lost_strip(layout, pane, bar, point, axis, edge)

  position = point.along(axis)
  shown = visible[bar].along(axis)
  parent = layout.parents[bar]
  side_of(layout, bar).edge() == edge
    and (if edge is :start { position < shown.end } else { position >= shown.start })
    and (parent == pane
      or layout.outward_from(pane).any(
        outer => layout.parents[outer] == parent and gives_way(layout, visible, outer, bar, axis)
      ))
}

// Whether a pane loses the strip of a bar of its parent. One that isn't pinned can slide behind
// any.
fn gives_way(layout: Layout, visible: [Rect], pane: Size, bar: Size, axis: Axis) -> Bool {
  claim if layout.shows_all(visible) { result == takes_from(layout, bar, pane, axis) }

  not holds(layout.pins[pane], axis)
    or (bar > pane and not visible[bar].overlap(visible[pane]).is_empty())
}

// How deep a bar's strip is, or 0 if it covers none on this axis.
pub spec fn strip_depth(layout: Layout, bar: Int, axis: Axis) -> Int {
  opaque

  claim result >= 0

  parent = layout.parents.get(bar) else return 0
  pane = parent else return 0
  shown = layout.visible(bar, axis)
  whole = layout.whole(pane, axis)
  if is_bar_of(layout, bar, pane, axis, :start) { return shown.end - whole.start }
  if is_bar_of(layout, bar, pane, axis, :end) { whole.end - shown.start } else { 0 }
}

pub spec fn are_strip_depths(strip_depths: [Size], layout: Layout, axis: Axis) -> Bool {
  strip_depths.size == layout.panes.size
    and every bar, depth in strip_depths { depth == strip_depth(layout, bar, axis) }
}

// How deep a bar's strip was in an earlier layout, or 0 if it wasn't a bar of that edge and parent.
pub spec fn strip_depth_before(before: Layout, after: Layout, bar: Int, axis: Axis) -> Int {
  pane = after.panes.get(bar) else return 0
  at = before.find(pane.id) else return 0
  was = before.panes[at]
  if was.bar == pane.bar and was.parent == pane.parent { strip_depth(before, at, axis) } else { 0 }
}

// Whether a pane loses a bar's strip at one edge.
spec fn loses(layout: Layout, pane: Int, bar: Int, axis: Axis, edge: Edge) -> Bool {
  is_bar_of(layout, bar, pane, axis, edge) or any outer in 0..layout.panes.size {
    layout.encloses(outer, pane)
      and layout.parents[outer] is some(parent)
      and is_bar_of(layout, bar, parent, axis, edge)
      and takes_from(layout, bar, outer, axis)
  }
}

// The same, with a point on that strip.
pub spec fn is_on_lost_strip(
  layout: Layout,
  pane: Int,
  bar: Int,
  point: Point,
  axis: Axis,
  edge: Edge,
) -> Bool {
  opaque

  shown = layout.visible(bar, axis)
  loses(layout, pane, bar, axis, edge)
    and if edge is :start {
      point.along(axis) < shown.end
    } else {
      point.along(axis) >= shown.start
    }
}

// How deep a pane's strip is at one edge, going by the bars among the first `count` panes. With a
// child, only the bars that take from that child count.
spec fn strip_among(
  layout: Layout,
  pane: Int,
  child: Size?,
  axis: Axis,
  edge: Edge,
  count: Int,
) -> Int {
  decreases max(count, 0)
  claim result >= 0

  if count <= 0 { return 0 }
  earlier = strip_among(layout, pane, child, axis, edge, count - 1)
  if not is_bar_of(layout, count - 1, pane, axis, edge) { return earlier }
  if child is some(inner) and not takes_from(layout, count - 1, inner, axis) { return earlier }
  max(earlier, strip_depth(layout, count - 1, axis))
}

// Whether a pane that has the same parent as a bar loses its strip.
spec fn takes_from(layout: Layout, bar: Int, pane: Int, axis: Axis) -> Bool {
  layout.panes.get(pane) is some(found)
    and if is_pinned(found, axis) { pane < bar and overlaps(layout, bar, pane) }
}

spec fn overlaps(layout: Layout, bar: Int, pane: Int) -> Bool {
  x = layout.visible(bar, :x).meet(layout.visible(pane, :x))
  y = layout.visible(bar, :y).meet(layout.visible(pane, :y))
  x.start < x.end and y.start < y.end
}

// Whether one pane is a bar of another's edge, and has something visible.
spec fn is_bar_of(layout: Layout, bar: Int, pane: Int, axis: Axis, edge: Edge) -> Bool {
  side = layout.panes.get(bar)?.bar else return false
  x = layout.visible(bar, :x)
  y = layout.visible(bar, :y)
  layout.parents[bar] is some(parent)
    and parent == pane
    and (axis is :x) == (side is :left | :right)
    and (edge is :start) == (side is :left | :top)
    and x.start < x.end
    and y.start < y.end
}

// What's left of a pane's rectangle by its own strips, or by those that a child loses.
spec fn uncovered_part(layout: Layout, pane: Int, child: Size?, axis: Axis) -> Extent {
  whole = layout.whole(pane, axis)
  Extent {
    start: whole.start + strip_among(layout, pane, child, axis, :start, layout.panes.size),
    end: whole.end - strip_among(layout, pane, child, axis, :end, layout.panes.size),
  }
}

spec fn frame_of(layout: Layout, index: Int, axis: Axis) -> Extent {
  decreases max(index, 0)

  if not (0 <= index < layout.panes.size) { return Extent { start: 0, end: 0 } }
  parent = layout.parents[index] else return layout.whole(index, axis)
  framed = layout.whole(index, axis).meet(frame_of(layout, parent, axis))
  framed.meet(uncovered_part(layout, parent, index, axis))
}

pub spec fn clear_part(layout: Layout, pane: Int, axis: Axis) -> Extent {
  opaque

  frame_of(layout, pane, axis).meet(uncovered_part(layout, pane, none, axis))
}

spec fn Parts.fit(self, layout: Layout, pane: Int, axis: Axis) -> Bool {
  frame_of(layout, pane, axis).is_span(@frame) and clear_part(layout, pane, axis).is_span(@clear)
}

pub spec fn Clearing.fits(self, layout: Layout, axis: Axis) -> Bool {
  opaque

  match @source {
    :without_bars(visible, along) => along == axis
      and layout.shows_all(visible)
      and every pane in 0..layout.panes.size { is_all_clear(layout, pane, axis) }
    :with_bars(parts) => parts.size == layout.panes.size
      and every pane in @wanted { pane < parts.size and parts[pane].fit(layout, pane, axis) }
  }
}

// Whether a pane loses nothing of what's visible of it.
spec fn is_all_clear(layout: Layout, pane: Int, axis: Axis) -> Bool {
  frame_of(layout, pane, axis) == layout.visible(pane, axis)
    and clear_part(layout, pane, axis) == layout.visible(pane, axis)
}

// Whether a point is on a bar of this axis that belongs to a pane or to one that slides it, or
// that's in front of it or of a pane around it that has the same parent.
pub spec fn is_on_bar_over(layout: Layout, pane: Int, point: Point, axis: Axis) -> Bool {
  any bar in 0..layout.panes.size {
    is_bar_over(layout, bar, pane, axis) and layout.is_near(bar, point, 0)
  }
}

spec fn is_bar_over(layout: Layout, bar: Int, pane: Int, axis: Axis) -> Bool {
  layout.panes.get(bar)?.bar is some(side)
    and (axis is :x) == (side is :left | :right)
    and layout.parents[bar] is some(parent)
    and (layout.carries(parent, pane, axis) or any outer in 0..bar {
      layout.parents[outer] == parent
        and layout.encloses(outer, pane)
        and overlaps(layout, bar, outer)
    })
}
