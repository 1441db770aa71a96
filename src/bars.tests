import ./pane { Pane }

// A pane that's 100 wide.
fn band(id: Str, parent: Str?, top: Int, height: Int, bar: Side? = none) -> Pane {
  Pane { id, parent, rect: Rect { left: 0, top, width: 100, height }, bar }
}

fn clear_parts(panes: [Pane], axis: Axis = :y) -> List<(Int, Int)> {
  layout = Layout(panes)
  visible = layout.visible_rects()
  strip_depths = measure_strips(layout, visible, axis)
  List.filled_by(panes.size, pane => {
    clear = Clearing(layout, visible, axis, strip_depths, [pane]).of(pane)
    (clear.start, clear.end)
  })
}

test "the furthest bar of each edge counts, on its own axis" {
  panes = [
    band("page", none, 0, 600),
    band("tabs", "page", 70, 30, :top),
    band("header", "page", 0, 56, :top),
    band("footer", "page", 550, 20, :bottom),
    band("status", "page", 570, 90, :bottom),
  ]

  expect clear_parts(panes) == [(100, 550), (70, 100), (0, 56), (550, 570), (570, 600)]
  expect clear_parts(panes, :x)[0] == (0, 100)
}

test "a bar with nothing visible covers nothing" {
  rect = each(
    Rect { left: 0, top: 50, width: 100, height: 0 },
    Rect { left: 100, top: 0, width: 100, height: 56 },
    Rect { left: 0, top: 600, width: 100, height: 56 },
  )

  bar = Pane { id: "bar", parent: "page", rect, bar: each(Side.top, Side.bottom) }
  expect clear_parts([band("page", none, 0, 600), bar])[0] == (0, 600)
}

test "a bar covers the panes that its parent slides, and the pinned ones that it's in front of" {
  parts = clear_parts([
    band("app", none, 0, 600),
    band("page", "app", 0, 600),
    band("list", "page", 0, 300),
    band("card", "list", 0, 200),
    Pane { ..band("palette", "page", 0, 300), pin: :y },
    band("swatch", "palette", 0, 200),
    band("header", "page", 0, 56, :top),
    band("menu", "app", 0, 20, :top),
    Pane { ..band("tools", "page", 0, 300), pin: :y },
    band("brush", "tools", 0, 200),
  ])

  expect parts.map(part => part.0) == [20, 56, 56, 56, 56, 56, 20, 0, 20, 20]
}
