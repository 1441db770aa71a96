// Overshot panes that something comes to cover.
import edgescroll { Pane, Range, Rect, Settings }
import ./helpers { header, page, pick_up, rect }

fn dialog(place: Rect = page().rect) -> Pane { Pane { id: "dialog", rect: place } }

test "a page stops behind a dialog, and doesn't go on when that's gone" {
  var drag = pick_up([page()], 400, 300)
  expect drag.go(610) == [1010]
  drag.add(dialog(each(page().rect, rect(-5, -5, 810, 610))))
  expect drag.stay() == [1010, 0]
  drag.set_panes(drag.panes()[..1])
  expect drag.stay() == [1010]
  expect drag.visit([620, 590, 610]) == [1010, 1010, 1020]
}

test "a page stops behind a dialog on both axes" {
  var drag = pick_up([Pane { ..page(), x: Range { max: 900 } }], 400, 300, Settings {})
  drag.move_to(810, 610)
  drag.hold(300ms)
  panes = drag.panes() + [dialog()]
  expect panes[0].x.offset > 0 and panes[0].y.offset > 1000
  drag.set_panes(panes)
  drag.hold(300ms)
  expect drag.panes() == panes
}

test "a page goes on if a part shows, if the dialog is in it, or if several panes cover it" {
  top = dialog(rect(0, 0, 800, 300))
  others = each<List<Pane>>(
    [
      dialog(
        each(rect(0, 1, 800, 599), rect(0, 0, 800, 599), rect(1, 0, 799, 600), rect(0, 0, 799, 600))
      ),
    ],
    [Pane { ..dialog(), parent: "page" }],
    [Pane { ..dialog(), id: "sheet", parent: "page" }, Pane { ..dialog(), parent: "sheet" }],
    [top, Pane { id: "rest", rect: rect(0, 300, 800, 300) }],
    // Its parent cuts it off.
    [top, Pane { ..dialog(), id: "cut", parent: "dialog" }],
  )

  var drag = pick_up([page()], 400, 300)
  expect drag.go(610) == [1010]
  drag.set_panes(drag.panes() + others)
  expect drag.stay()[0] == 1020
  drag.set_panes(drag.panes()[..1])
  expect drag.stay() == [1030]
}

test "a page goes on in front of a pane that's as large" {
  var drag = pick_up([dialog(), page()], 400, 300)
  expect drag.go(610) == [0, 1010]
}

test "a list stops when all that's visible of it is covered, and the page that holds both goes on" {
  list = Pane { id: "list", parent: "page", rect: rect(100, 300, 300, 900), y: Range { max: 500 } }
  var drag = pick_up([page(), list], 200, 400)
  expect drag.go(610) == [1000, 10]
  drag.add(Pane { ..dialog(rect(100, 300, 300, 300)), parent: "page" })
  expect drag.stay() == [1010, 10, 0]
}

test "tabs that are wholly behind a header stay still" {
  (wheeled, offset) = each((1044, 0), (1043, 10))
  tabs = Pane { id: "tabs", parent: "page", rect: rect(0, 60, 800, 40), x: Range { max: 3000 } }
  var drag = pick_up([page(), tabs, header()], 400, 70)
  drag.move_to(400, 50)
  drag.set_offset("page", :y, wheeled)
  drag.move_to(790, 55)
  _ = drag.tick()
  expect drag.panes()[1].x.offset == offset and drag.offsets()[0] == wheeled
}

test "a list that a header came over stops when a side bar hides all of it" {
  (width, offset) = each((300, 90), (299, 80))
  list = Pane {
    id: "list",
    parent: "page",
    rect: rect(0, 0, 300, 400),
    y: Range { offset: 100, max: 100 },
  }

  var drag = pick_up([page(), list], 200, 200)
  expect drag.go(30) == [1000, 90]
  drag.add(header())
  drag.add(Pane { id: "side", parent: "page", rect: rect(0, 0, width, 600), bar: :left })
  expect drag.stay() == [1000, offset, 0, 0]
}

test "of two overshot panes that aren't inside each other, only the hidden one stops" {
  y = Range { max: 500 }
  left = Pane { id: "left", rect: rect(0, 0, 400, 600), y }
  right = Pane { id: "right", parent: "left", rect: rect(300, 0, 500, 600), y }
  var drag = pick_up([left, right], 390, 300)
  drag.move_to(390, 610)
  (covered, offsets) = each((left.rect, [0, 10]), (right.rect, [10, 0]))
  drag.set_panes([left, Pane { ..right, parent: none }, dialog(covered)])
  expect drag.stay()[..2] == offsets
  drag.set_panes([left, Pane { ..right, parent: none, y: Range {} }])
  expect drag.stay()[0] == offsets[0]
}

test "a hidden pane scrolls from a child that's in front" {
  tray = Pane { id: "tray", parent: "page", rect: rect(0, 500, 800, 100) }
  var drag = pick_up([page(), dialog(), tray], 400, 300)
  expect drag.go(585) == [1010, 0, 0]
  expect drag.stay() == [1020, 0, 0]
  expect drag.drops_in("dialog", 400, 585)
  expect drag.stay() == [1020, 0, 0]
}
