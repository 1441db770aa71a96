import edgescroll { Drag, Pane, Point, Pointer, Range, Rect, Step }

pub fn at(x: Int, y: Int) -> Pointer { Point { x, y } }

// A window of 400 by 400, which can scroll 1000 pixels each way.
pub fn page() -> Pane {
  range = Range { min: -1000, max: 1000 }
  Pane { id: "page", rect: Rect { left: 0, top: 0, width: 400, height: 400 }, x: range, y: range }
}

// A pane of 200 by 200 that's centered across the page, and can scroll 100 pixels down.
pub fn list(top: Int) -> Pane {
  rect = Rect { left: 100, top, width: 200, height: 200 }
  Pane { id: "list", parent: "page", rect, y: Range { max: 100 } }
}

// A drag that began in the middle of the page.
pub fn dragged_to(panes: [Pane], x: Int, y: Int) -> Drag {
  var drag = Drag(panes, at(200, 200))
  drag.move_to(at(x, y))
  drag
}

// Keeps the pointer still, with a tick every 10 ms.
pub fn hold(edit drag: Drag, time: Duration) {
  for _ in 0..time / 10ms { _ = drag.tick(10ms) }
}

pub fn y_offsets(drag: Drag) -> List<Int> { drag.panes().map(pane => pane.y.offset) }
