// Points and rectangles in whole pixels. x grows to the right, and y grows downward.

// The limit on a number that comes in, either side of 0. It leaves room to add up the offsets of
// millions of nested panes.
pub const max_coordinate = 1_000_000_000_000

pub fn is_coordinate(number: Int) -> Bool { -max_coordinate <= number <= max_coordinate }

pub type Axis = x | y

// The start is the left or the top, and the end is the right or the bottom.
pub table Edge | sign: Int {
  start        | -1
  end          | 1
}

pub type Side = top | bottom | left | right

internal fn Side.axis(self) -> Axis {
  if self is :left | :right { :x } else { :y }
}

internal fn Side.edge(self) -> Edge {
  if self is :left | :top { :start } else { :end }
}

pub data Point { x: Int, y: Int }

pub type Pointer = Point where is_coordinate(it.x) and is_coordinate(it.y)

pub fn Point.along(self, axis: Axis) -> Int {
  match axis {
    :x => @x
    :y => @y
  }
}

// The distance is measured on each axis separately.
internal fn Point.is_within(self, distance: Int, other: Point) -> Bool {
  (@x - other.x).abs() <= distance and (@y - other.y).abs() <= distance
}

// The pixels from start up to, but not including, end.
pub data Span { start: Int, end: Int }

pub fn Span.size(self) -> Int { @end - @start }

internal fn Span.has(self, position: Int) -> Bool { @start <= position < @end }

internal fn Span.is_near(self, position: Int, distance: Int) -> Bool {
  @start < @end and @start - distance <= position < @end + distance
}

internal fn Span.overlap(self, other: Span) -> Span {
  start = max(@start, other.start)
  Span { start, end: max(start, min(@end, other.end)) }
}

pub data Rect { left: Int, top: Int, width: Int, height: Int }

internal fn Rect.along(self, axis: Axis) -> Span {
  match axis {
    :x => Span { start: @left, end: @left + @width }
    :y => Span { start: @top, end: @top + @height }
  }
}

pub fn Rect.has(self, point: Point) -> Bool { @along(:x).has(point.x) and @along(:y).has(point.y) }

internal fn Rect.is_empty(self) -> Bool { @width == 0 or @height == 0 }

internal fn Rect.contains(self, other: Rect) -> Bool { @overlap(other) == other }

// Nothing is near a rectangle that has no pixels.
internal fn Rect.is_near(self, point: Point, distance: Int) -> Bool {
  @along(:x).is_near(point.x, distance) and @along(:y).is_near(point.y, distance)
}

// The result has no width or no height if the two don't meet.
internal fn Rect.overlap(self, other: Rect) -> Rect {
  x = @along(:x).overlap(other.along(:x))
  y = @along(:y).overlap(other.along(:y))
  Rect { left: x.start, top: y.start, width: x.size(), height: y.size() }
}

internal fn Rect.moved(self, axis: Axis, by: Int) -> Rect {
  match axis {
    :x => Rect { ..self, left: @left + by }
    :y => Rect { ..self, top: @top + by }
  }
}
