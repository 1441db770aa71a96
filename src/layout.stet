// The tree of panes, and where each one is now. A pane is known here by its index in the list.
import ./geometry { Axis, Point, Rect, Span }
import ./pane { BadPane, Pane, Pin, holds }

pub type Layout {
  pub readonly panes: List<Pane>,
  pub readonly parents: List<Size?>,
  pub readonly pins: List<Pin?>,
  // The panes that are bars, so that nothing has to search for them on each call.
  pub readonly bars: List<Size>,
  indexes: Map<Text, Size>,
}
  claim @parents.size == @panes.size and @pins.size == @panes.size
  claim every index, parent in @parents {
    if parent is some(outer) { outer < index }
  }
  claim every pane in @panes { is_in_range(pane) }
  claim every pane in @panes { pane.x.row_size >= 1 and pane.y.row_size >= 1 }
  claim every pane in @panes { pane.rect.width >= 0 and pane.rect.height >= 0 }
  // The indexes and the parents say the same as the ids that the caller gave.
  claim every index, pane in @panes { @indexes.get(pane.id) == index }
  claim every id, index in @indexes { index < @panes.size and @panes[index].id == id }
  claim every index, pane in @panes { names(@panes, pane.parent, @parents[index]) }
  claim every index, pane in @panes {
    every axis: Axis { holds(@pins[index], axis) == is_pinned(pane, axis) }
  }
  claim every bar in @bars { bar < @panes.size }
  claim every index, pane in @panes { @bars.has(index) == (pane.bar is not none) }

pub spec fn is_pinned(pane: Pane, axis: Axis) -> Bool {
  match axis {
    :x => pane.pin is some(:x | :both) or pane.bar is some(:left | :right)
    :y => pane.pin is some(:y | :both) or pane.bar is some(:top | :bottom)
  }
}

spec fn names(panes: [Pane], id: Text?, index: Size?) -> Bool {
  if index is some(at) { at < panes.size and id == panes[at].id } else { id is none }
}

pub spec fn is_in_range(pane: Pane) -> Bool {
  pane.x.min <= pane.x.offset <= pane.x.max and pane.y.min <= pane.y.offset <= pane.y.max
}

// Whether a caller may give these panes.
pub spec fn make_sense(panes: [Pane]) -> Bool {
  every index, pane in panes {
    has_fair_numbers(pane)
      and not is_listed_before(panes, index, pane.id)
      and if pane.parent is some(parent) {
        is_listed_before(panes, index, parent)
      } else {
        pane.pin is none and pane.bar is none
      }
  }
}

spec fn has_fair_numbers(pane: Pane) -> Bool {
  limit = 1_000_000_000_000
  is_in_range(pane)
    and -limit <= min(min(pane.rect.left, pane.rect.top), min(pane.x.min, pane.y.min))
    and max(max(pane.rect.left, pane.rect.top), max(pane.x.max, pane.y.max)) <= limit
    and 0 <= pane.rect.width <= limit
    and 0 <= pane.rect.height <= limit
    and 1 <= pane.x.row_size <= limit
    and 1 <= pane.y.row_size <= limit
}

spec fn is_listed_before(panes: [Pane], index: Int, id: Str) -> Bool {
  any earlier, pane in panes { earlier < index and pane.id == id }
}

// The panes are listed from back to front, so each comes after its parent.
pub fn Layout.new(panes: [Pane]) -> Layout fails BadPane {
  claim succeeds == make_sense(panes)
  claim if succeeds { result.panes == panes }

  var parents = List<Size?>(), bars = List<Size>(), indexes = Map<Text, Size>()
  for index, pane in panes {
    // A pane is then only refused for what the caller listed before it.
    invariant every known, at in indexes { at < index and panes[at].id == known }

    id = pane.id
    if pane.fault() is some(fault) { fail BadPane { id, fault } }
    if indexes.has(id) { fail BadPane { id, fault: :repeated_id } }
    if pane.parent is some(parent) {
      parents.push(indexes.get(parent) else fail BadPane { id, fault: :unknown_parent })
    } else {
      parents.push(none)
    }

    if pane.bar is not none { bars.push(index) }
    indexes[id] = index
  }

  pins = panes.map(pane => pane.full_pin())
  Layout { panes, parents, pins, bars, indexes }
}

pub fn Layout.find(self, id: Str) -> Size? { @indexes.get(id) }

// Returns a pane and all those around it, from the inside out.
pub fn Layout.outward_from(self, innermost: Size?) -> List<Size> {
  claim every pane: Size { result.has(pane) == @surrounds(pane, innermost) }
  claim runs_outward(result)
  claim terminates

  var chain = List<Size>(), next = innermost
  while next is some(index) {
    invariant every pane: Size {
      @surrounds(pane, innermost) == (chain.has(pane) or @surrounds(pane, next))
    }

    invariant runs_outward(chain) and every pane in chain { pane > (next else -1) }
    decreases (next else -1) + 1

    chain.push(index)
    next = @parents[index]
  }

  chain
}

// Returns whether each pane is one of these.
pub fn Layout.marks(self, chosen: [Size]) -> List<Bool> {
  claim result.size == @panes.size
    and every index, is_marked in result { is_marked == chosen.has(index) }

  var marked = List.filled(@panes.size, false)
  for pane in chosen { marked[pane] = true }

  marked
}

// Returns whether each pane is one of these, or is around one.
pub fn Layout.marks_outward(self, chosen: [Size]) -> List<Bool> {
  claim result.size == @panes.size
  claim every pane in chosen { pane < result.size and result[pane] }
  claim every pane, parent in @parents {
    if result[pane] and parent is some(outer) { result[outer] }
  }

  var marked = @marks(chosen)
  for pane, parent in reverse @parents {
    invariant every done in pane..@panes.size {
      if marked[done] and @parents[done] is some(outer) { marked[outer] }
    }

    if marked[pane] and parent is some(outer) { marked[outer] = true }
  }

  marked
}

// Returns whether each pane slides across the screen when one scrolls on this axis.
fn Layout.which_slide(self, scrolled: Size, axis: Axis) -> List<Bool> {
  claim result.size == @panes.size
  claim every index, found in result { found == @slides(scrolled, index, axis) }

  var sliding = List<Bool>()
  for index, parent in @parents {
    invariant sliding.size == index
      and every done, found in sliding { found == @slides(scrolled, done, axis) }

    sliding.push(
      parent is some(outer)
        and if outer == scrolled { not holds(@pins[index], axis) } else { sliding[outer] }
    )
  }

  sliding
}

// Returns the part of each pane that the panes around it don't cut off.
pub fn Layout.visible_rects(self) -> List<Rect> {
  claim @shows_all(result)

  var visible = List<Rect>()
  for index, pane in @panes {
    visible.push(
      if @parents[index] is some(parent) { pane.rect.overlap(visible[parent]) } else { pane.rect }
    )
  }

  visible
}

// Changes a pane's offset, which slides what isn't pinned in it the other way across the screen.
pub fn Layout.scroll(edit self, scrolled: Size, axis: Axis, by: Int) {
  require scrolled < @panes.size
  require @panes[scrolled].range(axis).allows(@panes[scrolled].range(axis).offset + by)

  claim @has_same_tree(old self) and @has_same_bars(old self) and @keeps_places(old self)
  claim every index, before in old @panes {
    is_changed_by(
      before,
      @panes[index],
      axis,
      if index == scrolled { by } else { 0 },
      if @slides(scrolled, index, axis) { by } else { 0 },
    )
  }

  for index, slides in @which_slide(scrolled, axis) {
    invariant every at, before in old @panes {
      is_changed_by(
        before,
        @panes[at],
        axis,
        0,
        if at < index and @slides(scrolled, at, axis) { by } else { 0 },
      )
    }

    if slides { @panes[index].rect = @panes[index].rect.moved(axis, -by) }
  }

  match axis {
    :x => @panes[scrolled].x.offset += by
    :y => @panes[scrolled].y.offset += by
  }
}

// Whether one pane is part of another's content, at any depth.
pub spec fn is_inside(parents: [Size?], inner: Int, outer: Int) -> Bool {
  decreases max(inner, 0)
  claim if result { outer < inner }

  if not (0 <= inner < parents.size) { return false }
  parent = parents[inner] else return false
  parent < inner and (parent == outer or is_inside(parents, parent, outer))
}

// Whether scrolling one pane moves another's viewport. A pin only holds against a pane's own
// parent.
pub spec fn Layout.slides(self, outer: Int, inner: Int, axis: Axis) -> Bool {
  is_slid(@parents, @pins, inner, outer, axis)
}

spec fn is_slid(parents: [Size?], pins: [Pin?], inner: Int, outer: Int, axis: Axis) -> Bool {
  decreases max(inner, 0)
  claim if result { outer < inner }

  if not (0 <= inner < min(parents.size, pins.size)) { return false }
  parent = parents[inner] else return false
  parent < inner
    and if parent == outer {
      not holds(pins[inner], axis)
    } else {
      is_slid(parents, pins, parent, outer, axis)
    }
}

// Whether scrolling one pane moves the content of another, or of itself.
pub spec fn Layout.carries(self, outer: Int, inner: Int, axis: Axis) -> Bool {
  outer == inner or @slides(outer, inner, axis)
}

pub spec fn Layout.encloses(self, outer: Int, inner: Int) -> Bool {
  outer == inner or is_inside(@parents, inner, outer)
}

// Whether `inner` is a pane, and `outer` is that pane or one around it.
pub spec fn Layout.surrounds(self, outer: Int, inner: Size?) -> Bool {
  inner is some(index) and @encloses(outer, index)
}

// A pane comes after its parent, so the indexes fall on the way out.
pub spec fn runs_outward(chain: [Size]) -> Bool {
  every first in 0..chain.size {
    every later in first + 1..chain.size { chain[first] > chain[later] }
  }
}

// The pixels from start up to end. There are none if the end comes first.
pub spec data Extent { start: Int, end: Int }

pub spec fn Extent.meet(self, other: Extent) -> Extent {
  Extent { start: max(@start, other.start), end: min(@end, other.end) }
}

pub spec fn Extent.contains(self, other: Extent) -> Bool {
  @start <= other.start and other.end <= @end
}

pub spec fn Extent.is_near(self, position: Int, distance: Int) -> Bool {
  @start < @end and @start - distance <= position < @end + distance
}

pub spec fn Extent.has_ends(self, span: Span) -> Bool { span.start == @start and span.end == @end }

pub spec fn Extent.is_span(self, span: Span) -> Bool {
  span.start == @start and span.end == max(@start, @end)
}

// A pane's rectangle on one axis, with nothing cut off.
pub spec fn Layout.whole(self, index: Int, axis: Axis) -> Extent {
  rect = @panes.get(index)?.rect else return Extent { start: 0, end: 0 }
  start = if axis is :x { rect.left } else { rect.top }
  Extent { start, end: start + if axis is :x { rect.width } else { rect.height } }
}

// What a pane and all those around it have in common on one axis.
pub spec fn Layout.visible(self, index: Int, axis: Axis) -> Extent {
  decreases max(index, 0)

  if not (0 <= index < @panes.size) { return Extent { start: 0, end: 0 } }
  parent = @parents[index] else return @whole(index, axis)
  @whole(index, axis).meet(@visible(parent, axis))
}

// Whether a rectangle is just what's visible of a pane.
pub spec fn Layout.shows(self, index: Int, rect: Rect) -> Bool {
  x = @visible(index, :x)
  y = @visible(index, :y)
  rect.left == x.start
    and rect.top == y.start
    and rect.width == max(x.end - x.start, 0)
    and rect.height == max(y.end - y.start, 0)
}

pub spec fn Layout.shows_all(self, rects: [Rect]) -> Bool {
  rects.size == @panes.size and every index, rect in rects { @shows(index, rect) }
}

// Whether a point is within some distance of a visible pixel of a pane, on each axis.
pub spec fn Layout.is_near(self, index: Int, point: Point, distance: Int) -> Bool {
  x = @visible(index, :x)
  y = @visible(index, :y)
  x.start < x.end
    and y.start < y.end
    and x.start - distance <= point.x < x.end + distance
    and y.start - distance <= point.y < y.end + distance
}

// What's near a pane is near those around it.
pub proof fn near_outward(layout: Layout, outer: Int, inner: Int, point: Point, distance: Int) {
  about layout.encloses(outer, inner), layout.is_near(outer, point, distance)

  require layout.encloses(outer, inner) and layout.is_near(inner, point, distance)

  claim layout.is_near(outer, point, distance)
}

// Whether `front` is the last pane that's visible at a point, or is none because no pane is.
pub spec fn Layout.is_in_front(self, front: Size?, point: Point) -> Bool {
  (if front is some(index) { index < @panes.size and @is_near(index, point, 0) } else { true })
    and every later in (front else -1) + 1..@panes.size { not @is_near(later, point, 0) }
}

// Whether two layouts have the same panes inside each other, with the same pins.
pub spec fn Layout.has_same_tree(self, other: Layout) -> Bool {
  identical(@parents, other.parents)
    and identical(@pins, other.pins)
    and identical(@indexes, other.indexes)
}

pub spec fn Layout.has_same_bars(self, other: Layout) -> Bool {
  opaque

  @panes.size == other.panes.size and every index, pane in @panes {
    was = other.panes[index]
    was.id == pane.id and was.parent == pane.parent and was.bar == pane.bar
  }
}

// Where a pane is in its parent's viewport if it's pinned, and otherwise in its parent's content.
// With no parent, it's where it is on the screen.
spec fn Layout.place(self, index: Int, axis: Axis) -> Int {
  pane = @panes.get(index) else return 0
  start = @whole(index, axis).start
  parent = @parents[index] else return start
  start
    - if is_pinned(pane, axis) { @whole(parent, axis).start } else { @panes[parent].origin(axis) }
}

pub spec fn Layout.keeps_places(self, before: Layout) -> Bool {
  opaque

  @panes.size == before.panes.size and every index in 0..@panes.size {
    @place(index, :x) == before.place(index, :x) and @place(index, :y) == before.place(index, :y)
  }
}

// Whether a pane has only scrolled and been carried along by these amounts, on one axis.
pub spec fn is_changed_by(
  before: Pane,
  after: Pane,
  axis: Axis,
  scrolled: Int,
  carried: Int,
) -> Bool {
  after.id == before.id
    and after.parent == before.parent
    and after.pin == before.pin
    and after.bar == before.bar
    and after.rect.width == before.rect.width
    and after.rect.height == before.rect.height
    and after.x.min == before.x.min
    and after.x.max == before.x.max
    and after.y.min == before.y.min
    and after.y.max == before.y.max
    and after.x.row_size == before.x.row_size
    and after.y.row_size == before.y.row_size
    and after.x.offset - before.x.offset == (if axis is :x { scrolled } else { 0 })
    and after.y.offset - before.y.offset == (if axis is :y { scrolled } else { 0 })
    and before.rect.left - after.rect.left == (if axis is :x { carried } else { 0 })
    and before.rect.top - after.rect.top == (if axis is :y { carried } else { 0 })
}
