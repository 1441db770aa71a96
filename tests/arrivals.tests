// A bar of an outer pane that comes under the pointer while an inner one scrolls.
import edgescroll { Drag, Pane, Range, Settings, Spot }
import ./cases { Column, bar, header, page, pick_up, rect, sidebar, steady }
import ./helpers { at, y_offsets }

fn app() -> Pane { Pane { id: "app", rect: page().rect } }

fn list(parent: Str, offset: Int = 1000) -> Pane {
  Pane { id: "list", parent, rect: page().rect, y: Range { offset, max: 5000 } }
}

test "a list goes on when its parent's header appears" {
  var column = pick_up([app(), list("app")], 400, 300)
  expect column.go(30) == [0, 990]
  column.add(Pane { ..header(), parent: "app" })
  expect column.tick() == [0, 980, 0]
  expect column.go(5) == [0, 970, 0]
  expect column.drops_in("header", 400, 5)
}

test "one that's still waiting doesn't" {
  var column = pick_up([app(), list("app")], 400, 300, Settings { ..steady, dwell: 150ms })
  expect column.go(30) == [0, 1000]
  column.add(Pane { ..header(), parent: "app" })
  expect column.tick() == [0, 1000, 0]
  expect column.go(5) == [0, 1000, 0]
  for _ in 0..5 { expect column.tick() == [0, 1000, 0] }
}

test "it keeps the time that it has built up" {
  var drag = Drag([app(), list("app")], at(400, 300))
  drag.move_to(at(400, 0))
  for _ in 0..5 { _ = drag.tick(100ms) }
  var untouched = copy drag
  drag.set_panes(drag.panes() + [Pane { ..header(), parent: "app" }])
  for _ in 0..3 { expect drag.tick(100ms).y == untouched.tick(100ms).y }
  expect y_offsets(drag)[1] < 1000
}

// The list is at 15, and is scrolling up under the page's header.
fn under_header() -> Column {
  var column = pick_up([page(), list("page", 25)], 400, 300)
  expect column.go(30) == [1000, 15]
  column.add(header())
  column
}

test "the page that the header covers doesn't take over" {
  var column = under_header()
  for offset in [5, 0, 0, 0] { expect column.tick() == [1000, offset, 0] }
  expect column.visit([5, -5]) == [1000, 1000]
}

test "the list stops if it slides from under the pointer" {
  (wheeled, offset) = each((960, 5), (969, 5), (970, 0))
  var column = under_header()
  expect column.tick() == [1000, 5, 0]
  column.drag.set_offset("page", column.axis, wheeled)
  for _ in 0..3 { expect column.tick() == [wheeled, offset, 0] }
}

test "but not once the pointer has moved out of it" {
  var column = under_header()
  expect column.go(-2) == [1000, 5, 0]
  column.drag.set_offset("page", column.axis, 960)
  expect column.tick() == [960, 0, 0]
}

test "it stops beyond reach of its clear part, or over a neighbor" {
  (pane, offset) = each(
    (bar("tabs", :top, 56, 38), 5),
    (bar("tabs", :top, 56, 39), 15),
    (Pane { id: "popup", parent: "page", rect: rect(300, 0, 200, 100) }, 15),
  )

  var column = under_header()
  column.add(pane)
  expect column.tick()[..2] == [1000, offset]
}

test "a list goes on under a header that grows, or that's further out than its parent" {
  inner = [Pane { ..page(), parent: "app" }, list("page")]
  var column = pick_up([app()] + inner + [Pane { ..header(20), parent: "app" }], 400, 300)
  expect column.go(30) == [0, 1000, 990, 0]
  column.set_panes(column.panes()[..3] + [Pane { ..header(), parent: "app" }])
  expect column.tick() == [0, 1000, 980, 0]
}

test "a sidebar goes on under a header that appears, even beside a deeper one" {
  deeper = Pane { ..bar("tabs", :top, 0, 90), rect: rect(200, 0, 600, 90) }
  var column = pick_up([page(), sidebar(100)] + each(List<Pane>(), [deeper]), 100, 300)
  expect column.go(30)[..2] == [1000, 90]
  column.add(header())
  expect column.tick()[..2] == [1000, 80]
}

test "it stops under one that only comes in front of it, and is no deeper" {
  before = each(
    [page(), header(), sidebar(100)],
    [page(), Pane { ..header(), rect: rect(200, 0, 600, 56) }, sidebar(100)],
  )

  var column = pick_up(before, 100, 300)
  expect column.go(30) == [1000, 0, 90]
  column.set_panes([page(), sidebar(90), header()])

  // The first move had also taken the pointer out of the page's clear part.
  expect column.tick() == [990, 90, 0]
}

test "a bar that grows short of the pointer doesn't keep a list going under one that slides there" {
  title = Pane { id: "title", parent: "list", rect: rect(0, 0, 800, 25), bar: :top }
  var column = pick_up([page(), list("page"), title], 400, 300)
  expect column.go(30) == [1000, 990, 0]
  var panes = column.panes() + [header(20)]
  for edit pane in panes[1..3] { pane.rect.top += 10 }
  column.set_panes(panes)

  // The pointer is still in the page's own zone.
  expect column.tick() == [990, 990, 0, 0]
}

test "a list only goes on along the header's axis" {
  var drag = Drag([app(), Pane { ..list("app"), x: Range { max: 900 } }], at(400, 300), steady)
  drag.move_to(at(790, 30))
  expect drag.tick(100ms).x?.by == 10
  drag.set_panes(drag.panes() + [Pane { ..header(), parent: "app" }])
  step = drag.tick(100ms)
  expect step.x is none and step.y?.by == -10
}

test "a bar with a new parent is a new bar" {
  other = Pane { id: "other", rect: rect(900, 0, 800, 600) }
  elsewhere = Pane { ..header(), parent: "other", rect: rect(900, 0, 800, 56) }
  var column = pick_up([page(), other, elsewhere], 400, 300)
  expect column.go(30) == [990, 0, 0]
  column.set_panes(column.panes()[..2] + [header()])
  expect column.tick() == [980, 0, 0]
  expect column.drops_in("header", 400, 30)
}

// The banner is just beyond the page's right edge, and slides with it.
fn page_and_banner() -> List<Pane> {
  banner = Pane { id: "banner", parent: "page", rect: rect(800, 0, 200, 56), bar: :top }
  [Pane { ..page(), x: Range { max: 900 } }, banner]
}

test "a bar can appear by scrolling into view" {
  var drag = Drag(page_and_banner(), at(400, 300), steady)
  drag.move_to(at(400, 30))
  expect drag.tick(100ms).y?.offset == 990
  drag.set_offset("page", :x, 1)
  expect drag.tick(100ms).y?.offset == 980
  expect drag.spot() == Spot { pane: "page", point: at(401, 1010) }
}

test "a bar that scrolls into view stops a page that's still waiting" {
  var drag = Drag(page_and_banner(), at(400, 300), Settings { ..steady, dwell: 150ms })
  drag.move_to(at(400, 30))
  expect drag.tick(100ms).y is none
  drag.set_offset("page", :x, 1)
  for _ in 0..5 {
    step = drag.tick(100ms)
    expect step.x is none and step.y is none
  }
}

test "a pane that was left by its side stays overshot when a bar comes" {
  narrow = Pane { ..list("app"), rect: rect(100, 0, 300, 400), y: Range { offset: 100, max: 500 } }
  var column = pick_up([app(), narrow], 390, 200)
  column.x = 410
  expect column.go(30) == [0, 90]
  column.add(Pane { ..header(), parent: "app" })
  for offset in [80, 70] { expect column.tick() == [0, offset, 0] }
}
