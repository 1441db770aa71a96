// What the person is doing on one axis. It has at most one press, so at most one pane scrolls.
import ./geometry { Axis, Edge, Point }
import ./heading { Heading }
import ./hover { Candidate }
import ./layout { Layout, is_inside }
import ./pane { Pane, Range }
import ./press { Press, judge }
import ./scene { Scene }
import ./settings { Period, Pixels, Settings }

pub data Gesture { heading: Heading, press: Press? = none }

// A pane's offset has changed by an amount that isn't 0, and is now `offset`.
pub data Scroll { pane: Text, by: Int, offset: Int }

pub fn Gesture.reconsider(edit self, candidates: [Candidate], pointer: Point, wander: Pixels) {
  claim @adds_no_intent(old self)
  claim every scene: Scene {
    if scene.has_zones(candidates) { @fits(scene) }
  }

  @press = judge(@press, candidates, @heading.toward, pointer, wander)
}

pub fn Gesture.pressed_pane(self) -> Size? { (try @press).target.pane }

// Follows the pressed pane to its place in a new list, or ends the press if it's gone.
pub fn Gesture.renumber(edit self, new_indexes: [Size?]) {
  edit press = @press else return
  if new_indexes[press.target.pane] is some(index) {
    press.target.pane = index
  } else {
    @press = none
  }
}

// Lets time pass, and scrolls the pane that's pressed as far as its range allows.
pub fn Gesture.advance(
  edit self,
  edit layout: Layout,
  axis: Axis,
  elapsed: Period,
  settings: Settings,
) -> Scroll? {
  claim @adds_no_intent(old self) and (old self).explains(result)
  claim layout.has_same_tree(old layout)
  claim @press?.target == old @press?.target and if (old self).is_scrolling() { @is_scrolling() }
  claim if result is some(scroll) {
    layout.find(scroll.pane) is some(pane) and @presses(pane, edge_of(scroll)) and @is_scrolling()
  } else {
    identical(layout, old layout)
  }

  claim every id: Text { layout.find(id) == (old layout).find(id) }
  claim every index, before in old layout.panes {
    every along: Axis {
      after = layout.panes[index]
      scroll = if along == axis { result } else { none }
      after.id == before.id
        and is_reported(scroll, before.id, before.range(along), after.range(along))
        and after.origin(along) == before.origin(along) - content_shift(old layout, index, scroll)
    }
  }

  edit press = try @press
  target = press.target
  range = layout.panes[target.pane].range(axis)
  by = target.edge.sign * min(press.advance(elapsed, settings), range.room(target.edge))
  if by == 0 { return none }
  layout.scroll(target.pane, axis, by)
  Scroll { pane: layout.panes[target.pane].id, by, offset: range.offset + by }
}

// Whether a pane's range has changed as a step's scroll says, and in no other way.
pub spec fn is_reported(scroll: Scroll?, id: Str, before: Range, after: Range) -> Bool {
  if scroll is some(reported) and reported.pane == id {
    after.min == before.min
      and after.max == before.max
      and reported.by != 0
      and after.offset == before.offset + reported.by
      and after.offset == reported.offset
  } else {
    after == before
  }
}

// How far a step's scroll slides the content of the pane at this index.
pub spec fn content_shift(layout: Layout, index: Int, scroll: Scroll?) -> Int {
  reported = scroll else return 0
  scrolled = layout.find(reported.pane) else return 0
  if index == scrolled or is_inside(layout.parents, index, scrolled) { reported.by } else { 0 }
}

// Whether a pane could scroll toward this edge without the pointer moving again.
pub spec fn Gesture.leans_toward(self, edge: Edge) -> Bool {
  @heading.toward == edge or (@press is some(press) and press.target.edge == edge)
}

pub spec fn Gesture.adds_no_intent(self, before: Gesture) -> Bool {
  identical(@heading, before.heading) and every edge: Edge {
    if @leans_toward(edge) { before.leans_toward(edge) }
  }
}

pub spec fn Gesture.explains(self, scroll: Scroll?) -> Bool {
  reported = scroll else return true
  @leans_toward(edge_of(reported))
}

pub spec fn edge_of(scroll: Scroll) -> Edge {
  if scroll.by > 0 { :end } else { :start }
}

pub spec fn Gesture.presses(self, pane: Int, edge: Edge) -> Bool {
  @press is some(press) and press.target.pane == pane and press.target.edge == edge
}

pub spec fn Gesture.is_scrolling(self) -> Bool { @press?.stage is some(:scrolling(_)) }

// Whether the press is one that the scene calls for, or there's none because it calls for none.
pub spec fn Gesture.fits(self, scene: Scene) -> Bool {
  if @press?.target is some(target) {
    scene.can_scroll(target.pane, target.edge)
      and (@is_scrolling()
        or (@heading.toward == target.edge and scene.is_first_choice(target.pane, target.edge)))
  } else {
    not (@heading.toward is some(edge) and scene.can_scroll_any(edge))
  }
}
