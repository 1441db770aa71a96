// What the person is doing on one axis. It has at most one press, so at most one pane scrolls.
import ./geometry { Axis, Point }
import ./heading { Heading }
import ./hover { Candidate }
import ./layout { Layout }
import ./press { Press, judge }
import ./settings { Period, Pixels, Settings }

pub data Gesture { heading: Heading, press: Press? = none }

// A pane's offset has changed by an amount that isn't 0, and is now `offset`.
pub data Scroll { pane: Text, by: Int, offset: Int }

pub fn Gesture.reconsider(edit self, candidates: [Candidate], pointer: Point, wander: Pixels) {
  @press = judge(@press, candidates, @heading.toward, pointer, wander)
}

// Follows the pressed pane to its place in a new list, or ends the press if it's gone.
pub fn Gesture.renumber(edit self, new_indexes: [Size?]) {
  edit press = @press else return
  if new_indexes[press.target.pane] is some(index) {
    press.target.pane = index
  } else {
    @press = none
  }
}

// Lets time pass, and scrolls the pane that's pressed as far as its range allows.
pub fn Gesture.advance(
  edit self,
  edit layout: Layout,
  axis: Axis,
  elapsed: Period,
  settings: Settings,
) -> Scroll? {
  edit press = try @press
  target = press.target
  range = layout.panes[target.pane].range(axis)
  by = target.edge.sign * min(press.advance(elapsed, settings), range.room(target.edge))
  if by == 0 { return none }
  layout.scroll(target.pane, axis, by)
  Scroll { pane: layout.panes[target.pane].id, by, offset: range.offset + by }
}
