// The panes and the settings of the tickets' cases. A pane that scrolls goes 10 pixels in a tick.
// A test that calls `pick_up` is written for the y axis, and runs on both.
import edgescroll { Axis, Drag, Pane, Range, Rect, Settings, Side, Spot }
import ./helpers { offsets_on, on, turned }

pub const steady = Settings { dwell: 0s, min_speed: 100, max_speed: 100 }

pub fn rect(left: Int, top: Int, width: Int, height: Int) -> Rect {
  Rect { left, top, width, height }
}

pub fn page() -> Pane {
  Pane { id: "page", rect: rect(0, 0, 800, 600), y: Range { offset: 1000, max: 5000 } }
}

pub fn bar(id: Str, side: Side, top: Int, height: Int) -> Pane {
  Pane { id, parent: "page", rect: rect(0, top, 800, height), bar: side }
}

pub fn header(height: Int = 56) -> Pane { Pane { ..bar("header", :top, 0, height), pin: :both } }

pub fn sidebar(offset: Int = 15) -> Pane {
  y = Range { offset, max: 2000 }
  Pane { id: "side", parent: "page", rect: rect(0, 0, 200, 600), y, pin: :both, bar: :left }
}

// A drag that stays in one column of the screen.
pub data Column { drag: Drag, axis: Axis, x: Int }

pub fn pick_up(panes: [Pane], x: Int, y: Int, settings: Settings = steady) -> Column {
  axis = each(Axis.all)
  Column { drag: Drag(turned(axis, panes), on(axis, y, x), settings), axis, x }
}

// Returns each pane's offset after one tick.
pub fn Column.tick(edit self) -> List<Int> {
  _ = @drag.tick(100ms)
  offsets_on(@axis, @drag)
}

pub fn Column.go(edit self, y: Int) -> List<Int> {
  @drag.move_to(on(@axis, y, @x))
  @tick()
}

// Returns the first pane's offset after each move.
pub fn Column.visit(edit self, ys: [Int]) -> List<Int> {
  var offsets = List<Int>()
  for y in ys { offsets.push(@go(y)[0]) }
  offsets
}

pub fn Column.panes(self) -> List<Pane> { turned(@axis, @drag.panes()) }

pub fn Column.set_panes(edit self, panes: [Pane]) { @drag.set_panes(turned(@axis, panes)) }

pub fn Column.add(edit self, pane: Pane) { @set_panes(@panes() + [pane]) }

pub fn Column.drops_in(self, pane: Str, x: Int, y: Int) -> Bool {
  @drag.spot() == Spot { pane, point: on(@axis, y, x) }
}
