// A plain model of the caller's screen. It only applies the amounts that ticks return, and works
// out every position afresh.
import edgescroll { Axis, Drag, Pane, Pin, Point, Range, Rect, Settings, Side, Spot }
import ../helpers { at }

// One axis of a pane. Its place is in its parent's content, or in its parent's viewport if it's
// pinned, so scrolling never changes it.
pub data Track { place: Int, size: Int, range: Range, is_pinned: Bool = false }
pub data Bar { axis: Axis, direction: Int }
pub data Node { parent: Int?, tracks: [Track; 2], bar: Bar? = none }

// A pane's id is its index. No row size is above `largest_row`.
pub data Screen { nodes: List<Node>, largest_row: Int }

pub fn Screen.track(self, index: Int, axis: Axis) -> Track { @nodes[index].tracks[Int(axis)] }

pub fn Screen.chain(self, index: Int?) -> List<Int> {
  inner = index else return []
  [inner] + @chain(@nodes[inner].parent)
}

// Returns a pane, and each one whose scrolling slides it.
fn Screen.movers(self, index: Int, axis: Axis) -> List<Int> {
  [index] + @chain(index).filter_map(inner => {
    if @track(inner, axis).is_pinned or @nodes[inner].bar?.axis == axis {
      none
    } else {
      @nodes[inner].parent
    }
  })
}

fn Screen.content_origin(self, index: Int, axis: Axis) -> Int {
  @chain(index).sum(outer => @track(outer, axis).place)
    - @movers(index, axis).sum(outer => @track(outer, axis).range.offset)
}

pub fn Screen.start(self, index: Int, axis: Axis) -> Int {
  @content_origin(index, axis) + @track(index, axis).range.offset
}

fn Screen.content_point(self, index: Int, pointer: Point) -> Point {
  at(pointer.x - @content_origin(index, :x), pointer.y - @content_origin(index, :y))
}

// Returns the first and last pixels of a pane that can be seen.
pub fn Screen.visible(self, index: Int, axis: Axis) -> (Int, Int) {
  var first = Int.min_value(), last = Int.max_value()
  for outer in @chain(index) {
    first = max(first, @start(outer, axis))
    last = min(last, @start(outer, axis) + @track(outer, axis).size - 1)
  }

  (first, last)
}

pub fn Screen.is_near(self, index: Int, pointer: Point, reach: Int) -> Bool {
  Axis.all.all(axis => {
    (first, last) = @visible(index, axis)
    first <= last and first - reach <= pointer.along(axis) <= last + reach
  })
}

// Returns the bars on one axis that can be seen, and that belong to one of these panes.
fn Screen.bars(self, parents: [Int], axis: Axis, direction: Int) -> List<Int> {
  List.filled_by(@nodes.size, index => Int(index)).filter(index => {
    @nodes[index].bar == Bar { axis, direction }
      and parents.any(outer => outer == @nodes[index].parent)
      and Axis.all.all(along => @visible(index, along).0 <= @visible(index, along).1)
  })
}

// Whether one pane is listed after another, and can be seen on some pixel that the other would be.
fn Screen.is_in_front_of(self, front: Int, back: Int) -> Bool {
  front > back and Axis.all.all(axis => {
    max(@visible(front, axis).0, @visible(back, axis).0)
      <= min(@visible(front, axis).1, @visible(back, axis).1)
  })
}

// Whether all that's visible of a pane is behind a single one that isn't inside it.
pub fn Screen.is_hidden(self, index: Int) -> Bool {
  for other in index + 1..@nodes.size {
    is_as_large = Axis.all.all(axis => {
      @visible(other, axis).0 <= @visible(index, axis).0
        and @visible(index, axis).1 <= @visible(other, axis).1
    })

    if is_as_large and not @chain(other).has(index) { return true }
  }

  false
}

// Returns the bars whose strips a pane loses at one edge.
pub fn Screen.lost_bars(self, index: Int, axis: Axis, direction: Int) -> List<Int> {
  @bars(@movers(index, axis), axis, direction) + @chain(index).flat_map(outer => {
    @bars(@chain(@nodes[outer].parent).first_items(1), axis, direction)
      .filter(bar => @is_in_front_of(bar, outer))
  })
}

// Returns the first and last pixels of a pane's clear part.
pub fn Screen.clear(self, index: Int, axis: Axis) -> (Int, Int) {
  var first = @visible(index, axis).0, last = @visible(index, axis).1
  for bar in @lost_bars(index, axis, -1) { first = max(first, @visible(bar, axis).1 + 1) }
  for bar in @lost_bars(index, axis, 1) { last = min(last, @visible(bar, axis).0 - 1) }
  (first, last)
}

pub fn Screen.is_near_clear(self, index: Int, pointer: Point, axis: Axis, reach: Int) -> Bool {
  (first, last) = @clear(index, axis)
  first <= last and first - reach <= pointer.along(axis) <= last + reach
}

// Returns the panes that the pointer is over and in the clear part of, from the inside out.
pub fn Screen.over(self, pointer: Point, axis: Axis) -> List<Int> {
  @chain(@front(pointer)).filter(index => @is_near_clear(index, pointer, axis, 0))
}

pub fn Screen.is_over_neighbor(self, index: Int, pointer: Point) -> Bool {
  front = @front(pointer) else return false
  around = @chain(index)
  is_on_bar = @chain(front).any(bar => {
    @nodes[bar].bar is not none
      and not around.has(bar)
      and around.any(outer => outer == @nodes[bar].parent)
  })

  not around.has(front) and not @chain(front).has(index) and not is_on_bar
}

fn Screen.front(self, pointer: Point) -> Int? {
  for index in reverse 0..@nodes.size {
    if @is_near(index, pointer, 0) { return index }
  }

  none
}

pub fn Screen.is_at_edge(
  self,
  index: Int,
  pointer: Point,
  axis: Axis,
  direction: Int,
  settings: Settings,
) -> Bool {
  (first, last) = @clear(index, axis)
  gap = if direction > 0 { last - pointer.along(axis) } else { pointer.along(axis) - first }
  zone = min(settings.zone, (last - first + 1) / 3)
  @is_near(index, pointer, settings.reach)
    and @is_near_clear(index, pointer, axis, settings.reach)
    and zone > 0
    and gap < zone
}

pub fn Screen.panes(self) -> List<Pane> {
  List.filled_by(@nodes.size, index => {
    [x, y] = @nodes[index].tracks
    rect = Rect { left: @start(index, :x), top: @start(index, :y), width: x.size, height: y.size }
    parent = @nodes[index].parent.map(outer => "{outer}")
    pins: List<Pin?> = [none, :x, :y, :both]
    pin = pins[Int(x.is_pinned) + 2 * Int(y.is_pinned)]
    sides = [[Side.left, Side.right], [Side.top, Side.bottom]]
    bar = @nodes[index].bar.map(at => sides[Int(at.axis)][Int(at.direction > 0)])
    Pane { id: "{index}", parent, rect, x: x.range, y: y.range, pin, bar }
  })
}

// Whether a scroll may end at this offset.
pub fn is_stop(range: Range, offset: Int) -> Bool {
  offset % range.row_size == 0 or offset == range.min or offset == range.max
}

// Applies a tick, checks it, and returns whether anything scrolled.
pub fn Screen.tick(edit self, edit drag: Drag, pointer: Point, elapsed: Duration) -> Bool {
  before = copy self
  settings = drag.settings
  step = drag.tick(elapsed)
  for (axis, reported) in [(Axis.x, step.x), (Axis.y, step.y)] {
    scroll = reported else continue
    index = scroll.pane.to_int() else panic("every id is a number")
    expect before.is_at_edge(index, pointer, axis, scroll.by, settings)

    // A hidden pane only scrolls if the pointer is on something of it that's in front.
    expect not before.is_hidden(index) or before.over(pointer, axis).has(index)
    most_saved = @largest_row - 1
    expect scroll.by.abs()
      <= most_saved + (settings.max_speed * min(elapsed, settings.max_tick).ms()).ceil_div(1000)
    edit range = @nodes[index].tracks[Int(axis)].range
    range.offset += scroll.by
    expect range.min <= range.offset <= range.max and range.offset == scroll.offset
    expect is_stop(range, range.offset)
  }

  expect drag.panes() == @panes()
  for index in 0..@nodes.size {
    expect drag.content_point("{index}") == @content_point(index, pointer)
  }

  expect step.spot
    == @front(pointer).map(index => Spot { pane: "{index}", point: @content_point(index, pointer) })
  step.x is not none or step.y is not none
}

// Returns how far in from its parent's edge a bar goes, or 0 if it can't be seen.
fn Screen.strip_depth(self, index: Int) -> Int {
  Bar { axis, direction } = @nodes[index].bar else panic("it's a bar")
  parent = @nodes[index].parent else panic("a bar has a parent")
  if not @bars([parent], axis, direction).has(index) { return 0 }
  first = @start(parent, axis)
  last = first + @track(parent, axis).size - 1
  if direction < 0 {
    @visible(index, axis).1 - first + 1
  } else {
    last - @visible(index, axis).0 + 1
  }
}

pub fn Screen.has_grown(self, index: Int, before: Screen) -> Bool {
  earlier = before.nodes.get(index) else return true
  earlier.bar != @nodes[index].bar
    or earlier.parent != @nodes[index].parent
    or before.strip_depth(index) < @strip_depth(index)
}

pub fn Screen.is_on_strip(self, index: Int, pointer: Point) -> Bool {
  Bar { axis, direction } = @nodes[index].bar else panic("it's a bar")
  (first, last) = @visible(index, axis)
  if direction < 0 { pointer.along(axis) <= last } else { pointer.along(axis) >= first }
}

pub fn Screen.room(self, index: Int, axis: Axis, direction: Int) -> Int {
  range = @track(index, axis).range
  if direction > 0 { range.max - range.offset } else { range.offset - range.min }
}
