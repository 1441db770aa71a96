import edgescroll {
  Axis, Drag, Pane, Pin, Point, Pointer, Range, Rect, Scroll, Settings, Side, Step,
}

pub fn at(x: Int, y: Int) -> Pointer { Point { x, y } }

// A window of 400 by 400, which can scroll 1000 pixels each way.
pub fn page() -> Pane {
  range = Range { min: -1000, max: 1000 }
  Pane { id: "page", rect: Rect { left: 0, top: 0, width: 400, height: 400 }, x: range, y: range }
}

// A pane of 200 by 200 that's centered across the page, and can scroll 100 pixels down.
pub fn list(top: Int) -> Pane {
  rect = Rect { left: 100, top, width: 200, height: 200 }
  Pane { id: "list", parent: "page", rect, y: Range { max: 100 } }
}

// A drag that began in the middle of the page.
pub fn dragged_to(panes: [Pane], x: Int, y: Int) -> Drag {
  var drag = Drag(panes, at(200, 200))
  drag.move_to(at(x, y))
  drag
}

// Keeps the pointer still, with a tick every 10 ms.
pub fn hold(edit drag: Drag, time: Duration) {
  for _ in 0..time / 10ms { _ = drag.tick(10ms) }
}

pub fn y_offsets(drag: Drag) -> List<Int> { drag.panes().map(pane => pane.y.offset) }

// The rest let a test that's written for the y axis run on either one.

pub fn on(axis: Axis, along: Int, across: Int = 200) -> Pointer {
  if axis is :x { at(along, across) } else { at(across, along) }
}

// For the x axis, this swaps x and y in every pane.
pub fn turned(axis: Axis, panes: [Pane]) -> List<Pane> {
  if axis is :y { return panes }
  panes.map(pane => {
    Rect { left, top, width, height } = pane.rect
    rect = Rect { left: top, top: left, width: height, height: width }
    pin = pane.pin.map(pin => [Pin.y, Pin.x, Pin.both][Int(pin)])
    bar = pane.bar.map(side => [Side.left, Side.right, Side.top, Side.bottom][Int(side)])
    Pane { ..pane, rect, x: pane.y, y: pane.x, pin, bar }
  })
}

// A drag that began in the middle of the page, and has moved along one axis.
pub fn dragged_on(axis: Axis, panes: [Pane], to: Int, settings: Settings = Settings {}) -> Drag {
  var drag = Drag(turned(axis, panes), at(200, 200), settings)
  drag.move_to(on(axis, to))
  drag
}

pub fn tick_on(axis: Axis, edit drag: Drag, elapsed: Duration) -> Scroll? {
  step = drag.tick(elapsed)
  if axis is :x { step.x } else { step.y }
}

pub fn offsets_on(axis: Axis, drag: Drag) -> List<Int> {
  drag.panes().map(pane => pane.range(axis).offset)
}
