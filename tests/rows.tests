// Panes that scroll by whole rows.
import edgescroll { Axis, BadPane, Drag, Fault, Pane, Range, Rect, Scroll, Settings, Spot, Step }
import random
import ./helpers { at, hold, offsets_on, on, tick_on, turned }

const rows = Range { offset: 1000, max: 5000, row_size: 25 }

fn grid(y: Range = rows) -> Pane {
  Pane { id: "grid", rect: Rect { left: 0, top: 0, width: 800, height: 600 }, y }
}

// A scrolling pane earns 10 pixels in a tick of 100 ms.
const steady = Settings { dwell: 0s, min_speed: 100, max_speed: 100 }

// A drag that was picked up in the middle of the grid, and has moved along one axis.
fn pressed(axis: Axis, panes: [Pane], to: Int = 590, settings: Settings = steady) -> Drag {
  var drag = Drag(turned(axis, panes), on(axis, 300, 400), settings)
  drag.move_to(on(axis, to, 400))
  drag
}

// Returns the offset that each of some ticks reports, or none for one that scrolls nothing.
fn ticks(axis: Axis, edit drag: Drag, count: Size, elapsed: Duration = 100ms) -> List<Int?> {
  List.filled_by(count, _ => tick_on(axis, edit drag, elapsed)?.offset)
}

fn grid_spot(x: Int, y: Int) -> Spot { Spot { pane: "grid", point: at(x, y) } }

test "a grid scrolls when it has earned a row, and saves what's left over" {
  var drag = pressed(:y, [grid()])
  for _ in 0..2 {
    expect drag.tick(100ms) == Step { x: none, y: none, spot: grid_spot(400, 1590) }
  }

  y = Scroll { pane: "grid", by: 25, offset: 1025 }
  expect drag.tick(100ms) == Step { x: none, y, spot: grid_spot(400, 1615) }
  expect ticks(:y, edit drag, 2) == [none, 1050]
}

test "a tick may scroll several rows, and the frame rate makes no difference" {
  axis = each(Axis.all)
  var drag = pressed(axis, [grid()], 590, Settings { ..steady, min_speed: 700, max_speed: 700 })
  var finer = copy drag
  expect ticks(axis, edit drag, 3) == [1050, 1125, 1200]
  _ = ticks(axis, edit finer, 30, 10ms)
  expect offsets_on(axis, finer) == [1200]
}

test "the first scroll brings a grid onto a boundary" {
  axis = each(Axis.all)
  panes = [grid(Range { ..rows, offset: 1007 })]
  var down = pressed(axis, panes), up = pressed(axis, panes, 10)
  expect tick_on(axis, edit down, 100ms) is none
  expect tick_on(axis, edit down, 100ms) == Scroll { pane: "grid", by: 18, offset: 1025 }
  expect tick_on(axis, edit up, 100ms) == Scroll { pane: "grid", by: -7, offset: 1000 }
  expect ticks(axis, edit up, 3) == [none, none, 975]
}

test "each axis has its own row size, and boundaries go below 0" {
  x = Range { offset: -45, min: -300, row_size: 30 }
  var drag = Drag([Pane { ..grid(Range { offset: 1000, max: 5000 }), x }], at(400, 300), steady)
  drag.move_to(at(790, 590))
  first = drag.tick(100ms)
  expect first.x is none and first.y?.offset == 1010
  second = drag.tick(100ms)
  expect second.x?.offset == -30 and second.y?.offset == 1020
  expect second.spot == grid_spot(760, 1610)
}

test "what's saved is dropped when a grid stops scrolling" {
  axis = each(Axis.all)
  var drag = pressed(axis, [grid()])
  expect ticks(axis, edit drag, 2) == [none, none]
  drag.move_to(on(axis, 300, 400))
  drag.move_to(on(axis, 590, 400))
  expect ticks(axis, edit drag, 3) == [none, none, 1025]
}

test "what's saved lasts through replaced panes and recorded offsets" {
  var drag = pressed(:y, [grid()])
  expect ticks(:y, edit drag, 2) == [none, none]
  drag.set_panes([grid()])
  expect ticks(:y, edit drag, 1) == [1025]
  drag.set_offset("grid", :y, 2010)
  expect drag.spot() == grid_spot(400, 2600)
  expect drag.tick(100ms).y == Scroll { pane: "grid", by: 15, offset: 2025 }
}

test "what's saved is dropped when a grid hands over" {
  axis = each(Axis.all)
  page = Pane { ..grid(Range { max: 900 }), id: "page" }
  var drag = pressed(axis, [page, Pane { ..grid(Range { ..rows, offset: 4975 }), parent: "page" }])
  expect ticks(axis, edit drag, 2) == [none, none]
  expect tick_on(axis, edit drag, 100ms) == Scroll { pane: "grid", by: 25, offset: 5000 }
  expect tick_on(axis, edit drag, 100ms) == Scroll { pane: "page", by: 10, offset: 10 }
}

test "a row size that's refused leaves what was saved" {
  var drag = pressed(:y, [grid()])
  expect ticks(:y, edit drag, 2) == [none, none]
  expect drag.set_panes([grid(Range { ..rows, row_size: 0 })]) fails BadPane {
    id: "grid",
    fault: :row_size_below_one,
  }

  expect ticks(:y, edit drag, 1) == [1025]
}

test "a grid gets to an end that's off a boundary once it has earned it, and hands over" {
  axis = each(Axis.all)
  (to, sign) = each((590, 1), (10, -1))
  page = Pane { ..grid(Range { min: -900, max: 900 }), id: "page" }
  inner = Pane { ..grid(Range { min: -40, max: 40, row_size: 25 }), parent: "page" }
  var drag = pressed(axis, [page, inner], to)
  expect ticks(axis, edit drag, 5) == [none, none, sign * 25, sign * 40, sign * 10]
  expect offsets_on(axis, drag) == [sign * 10, sign * 40]
}

test "what's saved lasts through a new row size" {
  axis = each(Axis.all)
  (row_size, offsets) = each<(Int, List<Int?>)>(
    (1, [1030, 1040, 1050]),
    (8, [1024, 1040, 1048]),
    (50, [none, none, 1050]),
  )

  var drag = pressed(axis, [grid()])
  expect ticks(axis, edit drag, 2) == [none, none]
  drag.set_panes(turned(axis, [Pane { ..grid(), id: "behind" }, grid(Range { ..rows, row_size })]))
  expect ticks(axis, edit drag, 3) == offsets
}

test "a tick of no time only scrolls to a boundary that was already earned" {
  no_time = each(0s, -1h)
  var drag = pressed(:y, [grid()])
  expect ticks(:y, edit drag, 2) == [none, none]
  expect ticks(:y, edit drag, 1, no_time) == [none]
  drag.set_offset("grid", :y, 2010)
  expect ticks(:y, edit drag, 2, no_time) == [2025, none]
}

test "what's saved is dropped when the wheel takes a grid to its end" {
  page = Pane { ..grid(Range { max: 900 }), id: "page" }
  var drag = pressed(:y, [page, Pane { ..grid(), parent: "page" }])
  expect ticks(:y, edit drag, 2) == [none, none]
  drag.set_offset("grid", :y, 5000)
  expect drag.tick(100ms).y == Scroll { pane: "page", by: 10, offset: 10 }
}

test "what's saved isn't spent the other way, or by a pane that takes the grid's place" {
  var drag = pressed(:y, [grid()])
  expect ticks(:y, edit drag, 2) == [none, none]
  var replaced = copy drag
  drag.move_to(at(400, 10))
  expect ticks(:y, edit drag, 3) == [none, none, 975]
  replaced.set_panes([Pane { ..grid(), id: "other" }])
  expect ticks(:y, edit replaced, 3) == [none, none, 1025]
}

test "a grid counts as scrolling before it has reached a row" {
  var drag = pressed(:y, [grid()], 590, Settings { ..steady, dwell: 100ms })
  expect ticks(:y, edit drag, 2) == [none, none]

  // Each of these would end a press that was still waiting.
  if each(true, false) {
    drag.move_to(at(300, 570))
  } else {
    rect = Rect { left: 0, top: 550, width: 800, height: 50 }
    drag.set_panes([grid(), Pane { id: "footer", parent: "grid", rect, bar: :bottom }])
  }

  expect ticks(:y, edit drag, 2) == [none, 1025]
}

test "a press halfway into the zone moves a grid whose offsets are echoed back" {
  var drag = pressed(:y, [grid()], 575, Settings {})
  for _ in 0..100 {
    if drag.tick(10ms).y is some(scroll) { drag.set_offset("grid", :y, scroll.offset) }
    drag.set_panes(copy drag.panes())
  }

  var smooth = pressed(:y, [grid(Range { ..rows, row_size: 1 })], 575, Settings {})
  hold(edit smooth, 1s)
  expect offsets_on(:y, smooth) == [1181] and offsets_on(:y, drag) == [1175]
}

test "a grid is at the last boundary that smooth scrolling has passed" (seed: u64) {
  var rng = random.new(seed)
  axis = each(Axis.all)
  (edge, sign) = each((599, 1), (0, -1))
  min_speed = 1 + rng.below(200)
  settings = Settings { min_speed, max_speed: min_speed + rng.below(3000) }
  range = Range {
    offset: rng.below(200) - 100,
    min: -100 - rng.below(900),
    max: 100 + rng.below(900),
  }

  row_size = 1 + rng.below([3, 60, 3000][rng.below(3)])
  var smooth = pressed(axis, [grid(range)], edge, settings)
  var stepped = pressed(axis, [grid(Range { ..range, row_size })], edge, settings)
  for _ in 0..60 {
    if rng.below(4) == 0 {
      pointer = on(axis, edge - sign * (rng.below(70) - 22), 400)
      smooth.move_to(pointer)
      stepped.move_to(pointer)
    }

    elapsed = rng.below(130_000) * 1us
    _ = smooth.tick(elapsed)
    _ = stepped.tick(elapsed)
    var offset = offsets_on(axis, smooth)[0]
    while offset % row_size != 0 and not [range.offset, range.min, range.max].has(offset) {
      offset -= sign
    }

    expect offsets_on(axis, stepped) == [offset]
  }
}

// The claims say nothing of a call that panics.
test "the largest rows don't overflow" {
  far = 1_000_000_000_000
  (to, sign) = each((590, 1), (10, -1))
  settings = Settings {
    ..steady,
    min_speed: 1_000_000_000,
    max_speed: 1_000_000_000,
    max_tick: 10m,
  }

  range = Range { offset: -sign * far, min: -far, max: far, row_size: far }
  var drag = pressed(:y, [grid(range)], to, settings)
  expect ticks(:y, edit drag, 5, 10m) == [none, 0, none, sign * far, none]
}

test "a row size has to be from 1 to 10^12, even on an axis with no range" {
  (row_size, fault) = each(
    (0, Fault.row_size_below_one),
    (-25, Fault.row_size_below_one),
    (Int.min_value(), Fault.row_size_below_one),
    (1_000_000_000_001, Fault.too_large),
    (Int.max_value(), Fault.too_large),
  )

  panes = turned(each(Axis.all), [grid(Range { ..each(rows, Range {}), row_size })])
  expect Drag(panes, at(400, 300)) fails BadPane { id: "grid", fault }
}

test "an offset that the caller gives or records is never rounded" {
  range = Range { ..rows, offset: 1007, row_size: each(1, 25, 1_000_000_000_000) }
  var drag = Drag([grid(range)], at(400, 300))
  expect drag.tick(100ms).y is none and drag.panes() == [grid(range)]
  drag.set_offset("grid", :y, 2010)
  expect drag.tick(100ms).y is none and drag.panes() == [grid(Range { ..range, offset: 2010 })]
}

test "a grid saves nothing while it waits" {
  axis = each(Axis.all)
  var drag = pressed(axis, [grid()], 590, Settings { ..steady, dwell: 150ms })
  expect ticks(axis, edit drag, 1) == [none]
  drag.move_to(on(axis, 585, 400))
  expect ticks(axis, edit drag, 21).all(offset => offset is none)
  drag.move_to(on(axis, 590, 400))
  expect ticks(axis, edit drag, 3) == [none, none, 1025]
}

test "a grid that's hidden drops what it saved" {
  axis = each(Axis.all)
  (has_dialog, offsets) = each<(Bool, List<Int?>)>((true, [none, none, 1025]), (false, [1025]))
  var drag = pressed(axis, [grid()], 610)
  expect ticks(axis, edit drag, 2) == [none, none]
  if has_dialog {
    drag.set_panes(turned(axis, [grid(), Pane { id: "dialog", rect: grid().rect }]))
    drag.set_panes(turned(axis, [grid()]))
  }

  drag.move_to(on(axis, 590, 400))
  drag.move_to(on(axis, 610, 400))
  expect ticks(axis, edit drag, offsets.size) == offsets
}
