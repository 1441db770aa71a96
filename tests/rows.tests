// Panes that scroll by whole rows.
import edgescroll { BadPane, Fault, Pane, Range, Scroll, Settings, Spot, Step }
import random
import ./helpers { Driver, at, bar, page, patient, pick_up, steady }

const rows = Range { offset: 1000, max: 5000, row_size: 25 }

fn grid(y: Range = rows) -> Pane { Pane { id: "grid", rect: page().rect, y } }

// A drag that was picked up in the middle of the grid, and has moved up or down.
fn pressed(panes: [Pane], y: Int = 590, settings: Settings = steady) -> Driver {
  var drag = pick_up(panes, 400, 300, settings)
  drag.move_to(400, y)
  drag
}

// Returns the offset that each of some ticks reports, or none for one that scrolls nothing.
fn ticks(edit drag: Driver, count: Size, elapsed: Duration = 100ms) -> List<Int?> {
  List.filled_by(count, _ => drag.tick(elapsed).y?.offset)
}

fn grid_spot(x: Int, y: Int) -> Spot { Spot { pane: "grid", point: at(x, y) } }

test "a grid scrolls when it has earned a row, and saves what's left over" {
  var drag = pressed([grid()])
  for _ in 0..2 {
    expect drag.tick() == Step { x: none, y: none, spot: grid_spot(400, 1590) }
  }

  y = Scroll { pane: "grid", by: 25, offset: 1025 }
  expect drag.tick() == Step { x: none, y, spot: grid_spot(400, 1615) }
  expect ticks(edit drag, 2) == [none, 1050]
}

test "a tick may scroll several rows, and the frame rate makes no difference" {
  var drag = pressed([grid()], 590, Settings { ..steady, min_speed: 700, max_speed: 700 })
  var finer = copy drag
  expect ticks(edit drag, 3) == [1050, 1125, 1200]
  _ = ticks(edit finer, 30, 10ms)
  expect finer.offsets() == [1200]
}

test "the first scroll brings a grid onto a boundary" {
  panes = [grid(Range { ..rows, offset: 1007 })]
  var down = pressed(panes), up = pressed(panes, 10)
  expect down.tick().y is none
  expect down.tick().y == Scroll { pane: "grid", by: 18, offset: 1025 }
  expect up.tick().y == Scroll { pane: "grid", by: -7, offset: 1000 }
  expect ticks(edit up, 3) == [none, none, 975]
}

test "each axis has its own row size, and boundaries go below 0" {
  x = Range { offset: -45, min: -300, row_size: 30 }
  var drag = pick_up([Pane { ..grid(Range { offset: 1000, max: 5000 }), x }], 400, 300)
  drag.move_to(790, 590)
  first = drag.tick()
  expect first.x is none and first.y?.offset == 1010
  second = drag.tick()
  expect second.x?.offset == -30 and second.y?.offset == 1020
  expect second.spot == grid_spot(760, 1610)
}

test "an offset that the caller gives or records is never rounded" {
  range = Range { ..rows, offset: 1007, row_size: each(1, 25, 1_000_000_000_000) }
  var drag = pick_up([grid(range)], 400, 300, Settings {})
  expect drag.tick().y is none and drag.panes() == [grid(range)]
  drag.set_offset("grid", :y, 2010)
  expect drag.tick().y is none and drag.panes() == [grid(Range { ..range, offset: 2010 })]
}

test "a grid gets to an end that's off a boundary once it has earned it, and hands over" {
  (to, sign) = each((590, 1), (10, -1))
  page = Pane { ..grid(Range { min: -900, max: 900 }), id: "page" }
  inner = Pane { ..grid(Range { min: -40, max: 40, row_size: 25 }), parent: "page" }
  var drag = pressed([page, inner], to)
  expect ticks(edit drag, 5) == [none, none, sign * 25, sign * 40, sign * 10]
  expect drag.offsets() == [sign * 10, sign * 40]
}

test "a grid saves nothing while it waits" {
  var drag = pressed([grid()], 590, patient)
  expect ticks(edit drag, 1) == [none]
  drag.move_to(400, 585)
  expect ticks(edit drag, 21).all(offset => offset is none)
  drag.move_to(400, 590)
  expect ticks(edit drag, 3) == [none, none, 1025]
}

test "a grid counts as scrolling before it has reached a row" {
  var drag = pressed([grid()], 590, Settings { ..steady, dwell: 100ms })
  expect ticks(edit drag, 2) == [none, none]

  // Each of these would end a press that was still waiting.
  if each(true, false) {
    drag.move_to(300, 570)
  } else {
    drag.set_panes([grid(), Pane { ..bar("footer", :bottom, 550, 50), parent: "grid" }])
  }

  expect ticks(edit drag, 2) == [none, 1025]
}

test "what's saved lasts through replaced panes and recorded offsets" {
  var drag = pressed([grid()])
  expect ticks(edit drag, 2) == [none, none]
  drag.set_panes([grid()])
  expect ticks(edit drag, 1) == [1025]
  drag.set_offset("grid", :y, 2010)
  expect drag.spot() == grid_spot(400, 2600)
  expect drag.tick().y == Scroll { pane: "grid", by: 15, offset: 2025 }
}

test "what's saved lasts through a new row size" {
  (row_size, offsets) = each<(Int, List<Int?>)>(
    (1, [1030, 1040, 1050]),
    (8, [1024, 1040, 1048]),
    (50, [none, none, 1050]),
  )

  var drag = pressed([grid()])
  expect ticks(edit drag, 2) == [none, none]
  drag.set_panes([Pane { ..grid(), id: "behind" }, grid(Range { ..rows, row_size })])
  expect ticks(edit drag, 3) == offsets
}

test "a row size that's refused leaves what was saved" {
  var drag = pressed([grid()])
  expect ticks(edit drag, 2) == [none, none]
  expect drag.set_panes([grid(Range { ..rows, row_size: 0 })]) fails BadPane {
    id: "grid",
    fault: :row_size_below_one,
  }

  expect ticks(edit drag, 1) == [1025]
}

test "a tick of no time only scrolls to a boundary that was already earned" {
  no_time = each(0s, -1h)
  var drag = pressed([grid()])
  expect ticks(edit drag, 2) == [none, none]
  expect ticks(edit drag, 1, no_time) == [none]
  drag.set_offset("grid", :y, 2010)
  expect ticks(edit drag, 2, no_time) == [2025, none]
}

test "what's saved is dropped when a grid stops scrolling" {
  var drag = pressed([grid()])
  expect ticks(edit drag, 2) == [none, none]
  drag.move_to(400, 300)
  drag.move_to(400, 590)
  expect ticks(edit drag, 3) == [none, none, 1025]
}

test "what's saved is dropped when a grid hands over" {
  page = Pane { ..grid(Range { max: 900 }), id: "page" }
  var drag = pressed([page, Pane { ..grid(Range { ..rows, offset: 4975 }), parent: "page" }])
  expect ticks(edit drag, 2) == [none, none]
  expect drag.tick().y == Scroll { pane: "grid", by: 25, offset: 5000 }
  expect drag.tick().y == Scroll { pane: "page", by: 10, offset: 10 }
}

test "what's saved is dropped when the wheel takes a grid to its end" {
  page = Pane { ..grid(Range { max: 900 }), id: "page" }
  var drag = pressed([page, Pane { ..grid(), parent: "page" }])
  expect ticks(edit drag, 2) == [none, none]
  drag.set_offset("grid", :y, 5000)
  expect drag.tick().y == Scroll { pane: "page", by: 10, offset: 10 }
}

test "a grid that's hidden drops what it saved" {
  (has_dialog, offsets) = each<(Bool, List<Int?>)>((true, [none, none, 1025]), (false, [1025]))
  var drag = pressed([grid()], 610)
  expect ticks(edit drag, 2) == [none, none]
  if has_dialog {
    drag.set_panes([grid(), Pane { id: "dialog", rect: grid().rect }])
    drag.set_panes([grid()])
  }

  drag.move_to(400, 590)
  drag.move_to(400, 610)
  expect ticks(edit drag, offsets.size) == offsets
}

test "what's saved isn't spent the other way, or by a pane that takes the grid's place" {
  var drag = pressed([grid()])
  expect ticks(edit drag, 2) == [none, none]
  var replaced = copy drag
  drag.move_to(400, 10)
  expect ticks(edit drag, 3) == [none, none, 975]
  replaced.set_panes([Pane { ..grid(), id: "other" }])
  expect ticks(edit replaced, 3) == [none, none, 1025]
}

test "a press halfway into the zone moves a grid whose offsets are echoed back" {
  var drag = pressed([grid()], 575, Settings {})
  for _ in 0..100 {
    if drag.tick(10ms).y is some(scroll) { drag.set_offset("grid", :y, scroll.offset) }
    drag.set_panes(drag.panes())
  }

  var smooth = pressed([grid(Range { ..rows, row_size: 1 })], 575, Settings {})
  smooth.hold(1s)
  expect smooth.offsets() == [1181] and drag.offsets() == [1175]
}

test "a grid is at the last boundary that smooth scrolling has passed" (seed: u64) {
  var rng = random.new(seed)
  (edge, sign) = each((599, 1), (0, -1))
  min_speed = 1 + rng.below(200)
  settings = Settings { min_speed, max_speed: min_speed + rng.below(3000) }
  range = Range {
    offset: rng.below(200) - 100,
    min: -100 - rng.below(900),
    max: 100 + rng.below(900),
  }

  row_size = 1 + rng.below([3, 60, 3000][rng.below(3)])
  var smooth = pressed([grid(range)], edge, settings)
  var stepped = pressed([grid(Range { ..range, row_size })], edge, settings)
  for _ in 0..60 {
    if rng.below(4) == 0 {
      y = edge - sign * (rng.below(70) - 22)
      smooth.move_to(400, y)
      stepped.move_to(400, y)
    }

    elapsed = rng.below(130_000) * 1us
    _ = smooth.tick(elapsed)
    _ = stepped.tick(elapsed)
    var offset = smooth.offsets()[0]
    while offset % row_size != 0 and not [range.offset, range.min, range.max].has(offset) {
      offset -= sign
    }

    expect stepped.offsets() == [offset]
  }
}

// The claims say nothing of a call that panics.
test "the largest rows don't overflow" {
  far = 1_000_000_000_000
  (to, sign) = each((590, 1), (10, -1))
  settings = Settings {
    ..steady,
    min_speed: 1_000_000_000,
    max_speed: 1_000_000_000,
    max_tick: 10m,
  }

  range = Range { offset: -sign * far, min: -far, max: far, row_size: far }
  var drag = pressed([grid(range)], to, settings)
  expect ticks(edit drag, 5, 10m) == [none, 0, none, sign * far, none]
}

test "a row size has to be from 1 to 10^12, even on an axis with no range" {
  (row_size, fault) = each(
    (0, Fault.row_size_below_one),
    (-25, Fault.row_size_below_one),
    (Int.min_value(), Fault.row_size_below_one),
    (1_000_000_000_001, Fault.too_large),
    (Int.max_value(), Fault.too_large),
  )

  panes = [grid(Range { ..each(rows, Range {}), row_size })]
  expect pick_up(panes, 400, 300) fails BadPane { id: "grid", fault }
}
