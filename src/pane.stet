// A pane as the caller describes it, and what can be wrong with the description.
import ./geometry { Axis, Edge, Point, Rect, Side, is_coordinate, max_coordinate }

// How far a pane is scrolled on one axis, and how far it may be. The default doesn't scroll.
pub data Range {
  offset: Int = 0,
  min: Int = 0,
  max: Int = 0,
  // The height of a row or the width of a column. Its multiples are the row boundaries.
  row_size: Int = 1,
}

pub fn Range.allows(self, offset: Int) -> Bool { @min <= offset <= @max }

internal fn Range.room(self, edge: Edge) -> Int {
  match edge {
    :start => @offset - @min
    :end => @max - @offset
  }
}

// Returns how much of a distance toward an edge takes a pane to the furthest row boundary within
// it, or 0 if there's none. The end of the range counts as one, or a pane might never get there.
internal fn Range.whole_rows(self, edge: Edge, distance: Size) -> Int {
  claim if @allows(@offset) and @row_size >= 1 { is_furthest_stop(self, edge, distance, result) }

  // What's left over is less than a row, unless the pane is at its end.
  claim if @allows(@offset) and @row_size >= 1 {
    0 <= result <= distance and (result == @room(edge) or distance - result < @row_size)
  }

  room = @room(edge)
  if distance >= room { return room }
  past_boundary = (edge.sign * @offset + distance).floor_mod(@row_size)
  max(distance - past_boundary, 0)
}

// Whether a scroll may end at this offset.
spec fn is_stop(range: Range, offset: Int) -> Bool {
  offset == range.min
    or offset == range.max
    or (range.row_size >= 1 and offset % range.row_size == 0)
}

// Whether a move toward an edge goes to the furthest stop within a distance, or is 0 if none is.
pub spec fn is_furthest_stop(range: Range, edge: Edge, distance: Int, moved: Int) -> Bool {
  opaque

  Range { offset, .. } = range
  limit = min(distance, if edge is :start { offset - range.min } else { range.max - offset })
  0 <= moved <= limit
    and (moved == 0 or is_stop(range, offset + edge.sign * moved))
    and every further in moved + 1..=limit { not is_stop(range, offset + edge.sign * further) }
}

// The axes on which a pane stays put when its parent scrolls.
pub type Pin = x | y | both

internal fn holds(pin: Pin?, axis: Axis) -> Bool {
  pin == :both or pin == if axis is :x { Pin.x } else { Pin.y }
}

pub data Pane {
  id: Text,
  // The pane whose content this one is part of.
  parent: Text? = none,
  // Where the pane's viewport is on the screen, including any part that an outer pane cuts off.
  rect: Rect,
  x: Range = Range {},
  y: Range = Range {},
  pin: Pin? = none,
  // The edge of its parent that this pane is a bar of. That also pins it on that edge's axis.
  bar: Side? = none,
}

// Returns all the axes on which this pane is pinned, whether by its pin or by being a bar.
internal fn Pane.full_pin(self) -> Pin? {
  side = @bar else return @pin
  needed: Pin = if side.axis() is :x { :x } else { :y }
  if @pin is none or @pin == needed { needed } else { Pin.both }
}

pub fn Pane.range(self, axis: Axis) -> Range {
  match axis {
    :x => @x
    :y => @y
  }
}

// Returns the point of this pane's content that's drawn at a point of the screen.
pub fn Pane.content_at(self, point: Point) -> Point {
  Point { x: point.x - @rect.left + @x.offset, y: point.y - @rect.top + @y.offset }
}

// Where on the screen a pane's content has its coordinate 0.
pub spec fn Pane.origin(self, axis: Axis) -> Int {
  match axis {
    :x => @rect.left - @x.offset
    :y => @rect.top - @y.offset
  }
}

pub type Fault =
  | repeated_id
  | unknown_id
  | unknown_parent
  | negative_size
  | outside_range
  | too_large
  | pinned_without_parent
  | row_size_below_one

pub data BadPane { id: Text, fault: Fault }

BadPane is Shown {
  fn text(self) -> Text {
    match @fault {
      :repeated_id => "pane {@id} is listed twice"
      :unknown_id => "there is no pane {@id}"
      :unknown_parent => "pane {@id} has a parent that isn't listed before it"
      :negative_size => "pane {@id} has a negative width or height"
      :outside_range => "pane {@id} has an offset outside its range"
      :too_large => "pane {@id} has a number further than {max_coordinate} from 0"
      :pinned_without_parent => "pane {@id} is pinned or is a bar, but has no parent"
      :row_size_below_one => "pane {@id} has a row size below 1"
    }
  }
}

// Returns what's wrong with this pane, whatever the other panes are.
internal fn Pane.fault(self) -> Fault? {
  numbers = [@rect.left, @rect.top, @rect.width, @rect.height, @x.min, @x.max, @y.min, @y.max]
  if not numbers.all(is_coordinate) { return :too_large }
  if max(@x.row_size, @y.row_size) > max_coordinate { return :too_large }
  if min(@x.row_size, @y.row_size) < 1 { return :row_size_below_one }
  if @rect.width < 0 or @rect.height < 0 { return :negative_size }
  if not @x.allows(@x.offset) or not @y.allows(@y.offset) { return :outside_range }
  if @parent is none and @full_pin() is not none { return :pinned_without_parent }
  none
}
