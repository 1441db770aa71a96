// Which way the pointer is going on one axis, ignoring the tremor of a hand.
import ./geometry { Edge }
import ./settings { Pixels }

pub type Heading {
  // This is none until the pointer has moved, and it stays as it is while the pointer rests.
  pub readonly toward: Edge?,
  // The furthest that the pointer has gone that way, or else where it began.
  pub readonly furthest: Int,
}

pub fn Heading.new(position: Int) -> Heading { Heading { toward: none, furthest: position } }

pub fn Heading.follow(edit self, position: Int, jitter: Pixels) {
  moved = position - @furthest
  edge: Edge = if moved < 0 { :start } else { :end }
  if @toward == edge or moved.abs() > jitter {
    @toward = edge
    @furthest = position
  }
}
