import ./geometry { Point, max_coordinate }
import ./pane { Range }

fn square(id: Str, parent: Str?, corner: Int, size: Int) -> Pane {
  rect = Rect { left: corner, top: corner, width: size, height: size }
  Pane { id, parent, rect, x: Range { max: 500 }, y: Range { max: 500 } }
}

test "a pane is cut off by every pane around it" {
  layout = Layout([
    square("page", none, 0, 100),
    square("list", "page", 60, 100),
    square("card", "list", 50, 70),
    square("hidden", "list", 120, 10),
  ])

  visible = layout.visible_rects()
  expect visible[0] == layout.panes[0].rect
  expect visible[2] == Rect { left: 60, top: 60, width: 40, height: 40 }
  expect visible[3].width == 0 and visible[3].height == 0
  expect layout.find("card") == 2 and layout.find("other") is none
}

test "panes that don't make a tree are refused" {
  page = square("page", none, 0, 100)
  expect Layout([page, page]) fails BadPane { id: "page", fault: :repeated_id }
  expect Layout([square("list", each("page", "list", "other"), 0, 9), page]) fails BadPane {
    id: "list",
    fault: :unknown_parent,
  }
}

test "a pane with impossible numbers is refused" {
  page = square("page", none, 0, 100)
  range = each(Range { offset: -1, max: 5 }, Range { offset: 6, max: 5 }, Range { min: 1, max: -1 })
  expect Layout([Pane { ..page, x: range }]) fails BadPane { fault: :outside_range, .. }
  expect Layout([Pane { ..page, y: range }]) fails BadPane { fault: :outside_range, .. }
  expect Layout([square("page", none, 0, -1)]) fails BadPane { fault: :negative_size, .. }
  expect Layout([
    square("page", none, each(max_coordinate + 1, Int.min_value()), 1),
  ]) fails BadPane { fault: :too_large, .. }
}

test "scrolling moves the content of a pane and of those inside it, and of no other" {
  var layout = Layout([
    square("page", none, 0, 100),
    square("list", "page", 10, 50),
    square("sibling", "page", 60, 30),
    square("card", "list", 20, 20),
    square("field", "card", 25, 10),
  ])

  layout.scroll(1, :y, 7)
  layout.scroll(0, :x, 100)
  points = layout.panes.map(pane => pane.content_at(Point { x: 30, y: 30 }))
  expect points.map(point => point.x) == [130, 120, 70, 110, 105]
  expect points.map(point => point.y) == [30, 27, -30, 17, 12]
  expect layout.panes.map(pane => pane.y.offset) == [0, 7, 0, 0, 0]
}
