// The panes that the tests share, and the driver of their drags.
import edgescroll { Axis, Drag, Pane, Pin, Point, Pointer, Range, Rect, Settings, Side, Spot, Step }

// A pane that scrolls goes 10 pixels in a tick of 100 ms.
pub const steady = Settings { dwell: 0s, min_speed: 100, max_speed: 100 }

// The same, after a wait of a tick and a half.
pub const patient = Settings { ..steady, dwell: 150ms }

pub fn at(x: Int, y: Int) -> Pointer { Point { x, y } }

pub fn rect(left: Int, top: Int, width: Int, height: Int) -> Rect {
  Rect { left, top, width, height }
}

pub fn page() -> Pane {
  Pane { id: "page", rect: rect(0, 0, 800, 600), y: Range { offset: 1000, max: 5000 } }
}

pub fn bar(id: Str, side: Side, top: Int, height: Int) -> Pane {
  Pane { id, parent: "page", rect: rect(0, top, 800, height), bar: side }
}

pub fn header(height: Int = 56) -> Pane { Pane { ..bar("header", :top, 0, height), pin: :both } }

pub fn sidebar(offset: Int = 15) -> Pane {
  y = Range { offset, max: 2000 }
  Pane { id: "side", parent: "page", rect: rect(0, 0, 200, 600), y, pin: :both, bar: :left }
}

// A list in the page, whose top has slid up out of sight.
pub fn tucked_list(offset: Int = 15) -> Pane {
  Pane {
    id: "list",
    parent: "page",
    rect: rect(100, -100, 300, 400),
    y: Range { offset, max: 500 },
  }
}

// A window with no range.
pub fn app() -> Pane { Pane { id: "app", rect: page().rect } }

// A list that fills the window.
pub fn full_list(parent: Str, offset: Int = 1000) -> Pane {
  Pane { id: "list", parent, rect: page().rect, y: Range { offset, max: 5000 } }
}

// A window of 400 by 400, which can scroll 1000 pixels each way.
pub fn small_page() -> Pane {
  range = Range { min: -1000, max: 1000 }
  Pane { id: "page", rect: rect(0, 0, 400, 400), x: range, y: range }
}

// A pane of 200 by 200 that's centered across the small page, and can scroll 100 pixels down.
pub fn small_list(top: Int) -> Pane {
  Pane { id: "list", parent: "page", rect: rect(100, top, 200, 200), y: Range { max: 100 } }
}

// For the x axis, this swaps x and y in every pane.
pub fn turned(axis: Axis, panes: [Pane]) -> List<Pane> {
  if axis is :y { return panes }
  panes.map(pane => {
    Rect { left, top, width, height } = pane.rect
    pin = pane.pin.map(pin => [Pin.y, Pin.x, Pin.both][Int(pin)])
    bar = pane.bar.map(side => [Side.left, Side.right, Side.top, Side.bottom][Int(side)])
    Pane { ..pane, rect: rect(top, left, height, width), x: pane.y, y: pane.x, pin, bar }
  })
}

// Runs a test's drag twice: as it's written, and with x and y swapped in all that goes in and comes
// out. So a test that's written for the y axis covers both. `axis` is the one that stands for y.
pub type Driver { drag: Drag, axis: Axis, pointer: Pointer }

pub fn pick_up(panes: [Pane], x: Int, y: Int, settings: Settings = steady) -> Driver {
  axis = each(Axis.all)
  pointer = at(x, y)
  Driver { drag: Drag(turned(axis, panes), turned_point(axis, pointer), settings), axis, pointer }
}

// Picks up in the middle of the small page, with the default settings, and makes one move.
pub fn dragged_to(panes: [Pane], x: Int, y: Int, settings: Settings = Settings {}) -> Driver {
  var drag = pick_up(panes, 200, 200, settings)
  drag.move_to(x, y)
  drag
}

fn turned_point(axis: Axis, point: Point) -> Point {
  if axis is :y { point } else { Point { x: point.y, y: point.x } }
}

// These are the calls of a Drag.

pub fn Driver.move_to(edit self, x: Int, y: Int) {
  @pointer = at(x, y)
  @drag.move_to(turned_point(@axis, @pointer))
}

pub fn Driver.tick(edit self, elapsed: Duration = 100ms) -> Step {
  step = @drag.tick(elapsed)
  if @axis is :y { step } else { Step { x: step.y, y: step.x, spot: @turned_spot(step.spot) } }
}

pub fn Driver.set_offset(edit self, id: Str, axis: Axis, offset: Int) {
  @drag.set_offset(id, if axis == @axis { :y } else { :x }, offset)
}

pub fn Driver.set_panes(edit self, panes: [Pane]) { @drag.set_panes(turned(@axis, panes)) }

pub fn Driver.spot(self) -> Spot? { @turned_spot(@drag.spot()) }

pub fn Driver.content_point(self, id: Str) -> Point? {
  turned_point(@axis, try @drag.content_point(id))
}

pub fn Driver.panes(self) -> List<Pane> { turned(@axis, @drag.panes()) }

fn Driver.turned_spot(self, spot: Spot?) -> Spot? {
  spot.map(found => Spot { ..found, point: turned_point(@axis, found.point) })
}

// The rest are short for a few of those.

// Returns each pane's y offset.
pub fn Driver.offsets(self) -> List<Int> { @panes().map(pane => pane.y.offset) }

// Keeps the pointer still, with a tick every 10 ms.
pub fn Driver.hold(edit self, time: Duration) {
  for _ in 0..time / 10ms { _ = @drag.tick(10ms) }
}

// Keeps the pointer still for one tick, and returns the offsets.
pub fn Driver.stay(edit self) -> List<Int> {
  _ = @tick()
  @offsets()
}

// Moves the pointer straight up or down, and returns the offsets after one tick.
pub fn Driver.go(edit self, y: Int) -> List<Int> {
  @move_to(@pointer.x, y)
  @stay()
}

// Goes to each y in turn, and returns the first pane's offset after each.
pub fn Driver.visit(edit self, ys: [Int]) -> List<Int> {
  var offsets = List<Int>()
  for y in ys { offsets.push(@go(y)[0]) }
  offsets
}

pub fn Driver.add(edit self, pane: Pane) { @set_panes(@panes() + [pane]) }

pub fn Driver.drops_in(self, pane: Str, x: Int, y: Int) -> Bool {
  @spot() == Spot { pane, point: at(x, y) }
}
