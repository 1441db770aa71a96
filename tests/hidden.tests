// Overshot panes that something comes to cover.
import edgescroll { Drag, Pane, Range, Rect }
import ./cases { header, page, pick_up, rect, steady }
import ./helpers { at, hold, on, y_offsets }

fn dialog(place: Rect = page().rect) -> Pane { Pane { id: "dialog", rect: place } }

test "a page stops behind a dialog, and doesn't go on when that's gone" {
  var column = pick_up([page()], 400, 300)
  expect column.go(610) == [1010]
  column.add(dialog(each(page().rect, rect(-5, -5, 810, 610))))
  expect column.tick() == [1010, 0]
  column.set_panes(column.panes()[..1])
  expect column.tick() == [1010]
  expect column.visit([620, 590, 610]) == [1010, 1010, 1020]
}

test "it stops on both axes" {
  var drag = Drag([Pane { ..page(), x: Range { max: 900 } }], at(400, 300))
  drag.move_to(at(810, 610))
  hold(edit drag, 300ms)
  panes = drag.panes() + [dialog()]
  expect panes[0].x.offset > 0 and panes[0].y.offset > 1000
  drag.set_panes(panes)
  hold(edit drag, 300ms)
  expect drag.panes() == panes
}

test "it goes on if a part is left, if the dialog is in it, or if it takes several panes" {
  top = dialog(rect(0, 0, 800, 300))
  others = each<List<Pane>>(
    [
      dialog(
        each(rect(0, 1, 800, 599), rect(0, 0, 800, 599), rect(1, 0, 799, 600), rect(0, 0, 799, 600))
      ),
    ],
    [Pane { ..dialog(), parent: "page" }],
    [Pane { ..dialog(), id: "sheet", parent: "page" }, Pane { ..dialog(), parent: "sheet" }],
    [top, Pane { id: "rest", rect: rect(0, 300, 800, 300) }],
    // Its parent cuts it off.
    [top, Pane { ..dialog(), id: "cut", parent: "dialog" }],
  )

  var column = pick_up([page()], 400, 300)
  expect column.go(610) == [1010]
  column.set_panes(column.panes() + others)
  expect column.tick()[0] == 1020
  column.set_panes(column.panes()[..1])
  expect column.tick() == [1030]
}

test "it goes on in front of a pane that's as large" {
  var column = pick_up([dialog(), page()], 400, 300)
  expect column.go(610) == [0, 1010]
}

test "a list stops when all that's visible of it is covered, and the page that holds both goes on" {
  list = Pane { id: "list", parent: "page", rect: rect(100, 300, 300, 900), y: Range { max: 500 } }
  var column = pick_up([page(), list], 200, 400)
  expect column.go(610) == [1000, 10]
  column.add(Pane { ..dialog(rect(100, 300, 300, 300)), parent: "page" })
  expect column.tick() == [1010, 10, 0]
}

test "tabs that are wholly behind a header stay still" {
  (wheeled, offset) = each((1044, 0), (1043, 10))
  tabs = Pane { id: "tabs", parent: "page", rect: rect(0, 60, 800, 40), x: Range { max: 3000 } }
  var drag = Drag([page(), tabs, header()], at(400, 70), steady)
  drag.move_to(at(400, 50))
  drag.set_offset("page", :y, wheeled)
  drag.move_to(at(790, 55))
  _ = drag.tick(100ms)
  expect drag.panes()[1].x.offset == offset and y_offsets(drag)[0] == wheeled
}

test "a list that a header came over stops when a side bar hides all of it" {
  (width, offset) = each((300, 90), (299, 80))
  list = Pane {
    id: "list",
    parent: "page",
    rect: rect(0, 0, 300, 400),
    y: Range { offset: 100, max: 100 },
  }

  var column = pick_up([page(), list], 200, 200)
  expect column.go(30) == [1000, 90]
  column.add(header())
  column.add(Pane { id: "side", parent: "page", rect: rect(0, 0, width, 600), bar: :left })
  expect column.tick() == [1000, offset, 0, 0]
}

test "of two overshot panes that aren't inside each other, only the hidden one stops" {
  y = Range { max: 500 }
  left = Pane { id: "left", rect: rect(0, 0, 400, 600), y }
  right = Pane { id: "right", parent: "left", rect: rect(300, 0, 500, 600), y }
  var column = pick_up([left, right], 390, 300)
  column.drag.move_to(on(column.axis, 610, 390))
  (covered, offsets) = each((left.rect, [0, 10]), (right.rect, [10, 0]))
  column.set_panes([left, Pane { ..right, parent: none }, dialog(covered)])
  expect column.tick()[..2] == offsets
  column.set_panes([left, Pane { ..right, parent: none, y: Range {} }])
  expect column.tick()[0] == offsets[0]
}

test "a hidden pane scrolls from a child that's in front" {
  tray = Pane { id: "tray", parent: "page", rect: rect(0, 500, 800, 100) }
  var column = pick_up([page(), dialog(), tray], 400, 300)
  expect column.go(585) == [1010, 0, 0]
  expect column.tick() == [1020, 0, 0]
  expect column.drops_in("dialog", 400, 585)
  expect column.tick() == [1020, 0, 0]
}
