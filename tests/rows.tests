// Panes that scroll by whole rows.
import edgescroll { Axis, BadPane, Drag, Fault, Pane, Range, Rect }
import ./helpers { at, turned }

const rows = Range { offset: 1000, max: 5000, row_size: 25 }

fn grid(y: Range = rows) -> Pane {
  Pane { id: "grid", rect: Rect { left: 0, top: 0, width: 800, height: 600 }, y }
}

test "a row size has to be from 1 to 10^12, even on an axis with no range" {
  (row_size, fault) = each(
    (0, Fault.row_size_below_one),
    (-25, Fault.row_size_below_one),
    (Int.min_value(), Fault.row_size_below_one),
    (1_000_000_000_001, Fault.too_large),
    (Int.max_value(), Fault.too_large),
  )

  panes = turned(each(Axis.all), [grid(Range { ..each(rows, Range {}), row_size })])
  expect Drag(panes, at(400, 300)) fails BadPane { id: "grid", fault }
}

test "an offset that the caller gives or records is never rounded" {
  range = Range { ..rows, offset: 1007, row_size: each(1, 25, 1_000_000_000_000) }
  var drag = Drag([grid(range)], at(400, 300))
  expect drag.tick(100ms).y is none and drag.panes() == [grid(range)]
  drag.set_offset("grid", :y, 2010)
  expect drag.tick(100ms).y is none and drag.panes() == [grid(Range { ..range, offset: 2010 })]
}
