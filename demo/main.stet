// Drags a card across a board. The page scrolls down, the board in it scrolls sideways, and each
// column scrolls down. A script stands in for the mouse.
import edgescroll { Drag, Pane, Point, Range, Rect, Scroll }

const frame = 20ms

fn column(id: Str, left: Int) -> Pane {
  rect = Rect { left, top: 100, width: 380, height: 700 }
  Pane { id, parent: "board", rect, y: Range { max: 900 } }
}

fn panes() -> List<Pane> {
  window = Rect { left: 0, top: 0, width: 800, height: 600 }
  board = Rect { left: 0, top: 100, width: 800, height: 700 }
  [
    Pane { id: "page", rect: window, y: Range { max: 200 } },
    Pane { id: "board", parent: "page", rect: board, x: Range { max: 400 } },
    column("to do", 10),
    column("doing", 410),
    column("done", 810),
  ]
}

// A real program would set the view's scroll position to scroll.offset here.
fn apply(edit totals: Map<Text, Int>, scroll: Scroll) {
  totals.get_or_insert(scroll.pane, 0) += scroll.by
}

// Moves the pointer, runs frames for a while, and prints what happened.
fn play(edit drag: Drag, caption: Str, pointer: Point, time: Duration) {
  drag.move_to(pointer)
  var totals = Map<Text, Int>()
  for _ in 0..time / frame {
    step = drag.tick(frame)
    if step.x is some(scroll) { apply(edit totals, scroll) }
    if step.y is some(scroll) { apply(edit totals, scroll) }
  }

  Console.print("{caption} ({time})")
  for pane, pixels in totals { Console.print("  {pane} scrolled {pixels}") }
  if drag.spot() is some(spot) {
    Console.print("  over {spot.pane} at {spot.point.x}, {spot.point.y}")
  }
}

fn main() {
  card = Point { x: 200, y: 580 }
  var drag = Drag(panes(), card)
  play(edit drag, "Pick up a card near the bottom", card, 1s)
  play(edit drag, "Brush the bottom edge", Point { x: 450, y: 595 }, 100ms)
  play(edit drag, "Lean into the right edge", Point { x: 760, y: 400 }, 1s)
  play(edit drag, "Lean further", Point { x: 785, y: 400 }, 1s)
  play(edit drag, "Press on the bottom edge", Point { x: 600, y: 599 }, 600ms)
  play(edit drag, "Keep pressing", Point { x: 600, y: 599 }, 2s)
}
