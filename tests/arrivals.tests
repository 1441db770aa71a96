// A bar of an outer pane that comes under the pointer while an inner one scrolls.
import edgescroll { Pane, Range, Settings, Spot }
import ./helpers { Driver, at, bar, header, page, patient, pick_up, rect, sidebar }

fn app() -> Pane { Pane { id: "app", rect: page().rect } }

fn list(parent: Str, offset: Int = 1000) -> Pane {
  Pane { id: "list", parent, rect: page().rect, y: Range { offset, max: 5000 } }
}

test "a list goes on when its parent's header appears" {
  var drag = pick_up([app(), list("app")], 400, 300)
  expect drag.go(30) == [0, 990]
  drag.add(Pane { ..header(), parent: "app" })
  expect drag.stay() == [0, 980, 0]
  expect drag.go(5) == [0, 970, 0]
  expect drag.drops_in("header", 400, 5)
}

test "one that's still waiting doesn't" {
  var drag = pick_up([app(), list("app")], 400, 300, patient)
  expect drag.go(30) == [0, 1000]
  drag.add(Pane { ..header(), parent: "app" })
  expect drag.stay() == [0, 1000, 0]
  expect drag.go(5) == [0, 1000, 0]
  for _ in 0..5 { expect drag.stay() == [0, 1000, 0] }
}

test "it keeps the time that it has built up" {
  var drag = pick_up([app(), list("app")], 400, 300, Settings {})
  drag.move_to(400, 0)
  for _ in 0..5 { _ = drag.tick() }
  var untouched = copy drag
  drag.set_panes(drag.panes() + [Pane { ..header(), parent: "app" }])
  for _ in 0..3 { expect drag.tick().y == untouched.tick().y }
  expect drag.offsets()[1] < 1000
}

// The list is at 15, and is scrolling up under the page's header.
fn under_header() -> Driver {
  var drag = pick_up([page(), list("page", 25)], 400, 300)
  expect drag.go(30) == [1000, 15]
  drag.add(header())
  drag
}

test "the page that the header covers doesn't take over" {
  var drag = under_header()
  for offset in [5, 0, 0, 0] { expect drag.stay() == [1000, offset, 0] }
  expect drag.visit([5, -5]) == [1000, 1000]
}

test "the list stops if it slides from under the pointer" {
  (wheeled, offset) = each((960, 5), (969, 5), (970, 0))
  var drag = under_header()
  expect drag.stay() == [1000, 5, 0]
  drag.set_offset("page", :y, wheeled)
  for _ in 0..3 { expect drag.stay() == [wheeled, offset, 0] }
}

test "but not once the pointer has moved out of it" {
  var drag = under_header()
  expect drag.go(-2) == [1000, 5, 0]
  drag.set_offset("page", :y, 960)
  expect drag.stay() == [960, 0, 0]
}

test "it stops beyond reach of its clear part, or over a neighbor" {
  (pane, offset) = each(
    (bar("tabs", :top, 56, 38), 5),
    (bar("tabs", :top, 56, 39), 15),
    (Pane { id: "popup", parent: "page", rect: rect(300, 0, 200, 100) }, 15),
  )

  var drag = under_header()
  drag.add(pane)
  expect drag.stay()[..2] == [1000, offset]
}

test "a list goes on under a header that grows, or that's further out than its parent" {
  inner = [Pane { ..page(), parent: "app" }, list("page")]
  var drag = pick_up([app()] + inner + [Pane { ..header(20), parent: "app" }], 400, 300)
  expect drag.go(30) == [0, 1000, 990, 0]
  drag.set_panes(drag.panes()[..3] + [Pane { ..header(), parent: "app" }])
  expect drag.stay() == [0, 1000, 980, 0]
}

test "a sidebar goes on under a header that appears, even beside a deeper one" {
  deeper = Pane { ..bar("tabs", :top, 0, 90), rect: rect(200, 0, 600, 90) }
  var drag = pick_up([page(), sidebar(100)] + each(List<Pane>(), [deeper]), 100, 300)
  expect drag.go(30)[..2] == [1000, 90]
  drag.add(header())
  expect drag.stay()[..2] == [1000, 80]
}

test "it stops under one that only comes in front of it, and is no deeper" {
  before = each(
    [page(), header(), sidebar(100)],
    [page(), Pane { ..header(), rect: rect(200, 0, 600, 56) }, sidebar(100)],
  )

  var drag = pick_up(before, 100, 300)
  expect drag.go(30) == [1000, 0, 90]
  drag.set_panes([page(), sidebar(90), header()])

  // The first move had also taken the pointer out of the page's clear part.
  expect drag.stay() == [990, 90, 0]
}

test "a bar that grows short of the pointer doesn't keep a list going under one that slides there" {
  title = Pane { id: "title", parent: "list", rect: rect(0, 0, 800, 25), bar: :top }
  var drag = pick_up([page(), list("page"), title], 400, 300)
  expect drag.go(30) == [1000, 990, 0]
  var panes = drag.panes() + [header(20)]
  for edit pane in panes[1..3] { pane.rect.top += 10 }
  drag.set_panes(panes)

  // The pointer is still in the page's own zone.
  expect drag.stay() == [990, 990, 0, 0]
}

test "a list only goes on along the header's axis" {
  var drag = pick_up([app(), Pane { ..list("app"), x: Range { max: 900 } }], 400, 300)
  drag.move_to(790, 30)
  expect drag.tick().x?.by == 10
  drag.set_panes(drag.panes() + [Pane { ..header(), parent: "app" }])
  step = drag.tick()
  expect step.x is none and step.y?.by == -10
}

test "a bar with a new parent is a new bar" {
  other = Pane { id: "other", rect: rect(900, 0, 800, 600) }
  elsewhere = Pane { ..header(), parent: "other", rect: rect(900, 0, 800, 56) }
  var drag = pick_up([page(), other, elsewhere], 400, 300)
  expect drag.go(30) == [990, 0, 0]
  drag.set_panes(drag.panes()[..2] + [header()])
  expect drag.stay() == [980, 0, 0]
  expect drag.drops_in("header", 400, 30)
}

// The banner is just beyond the page's right edge, and slides with it.
fn page_and_banner() -> List<Pane> {
  banner = Pane { id: "banner", parent: "page", rect: rect(800, 0, 200, 56), bar: :top }
  [Pane { ..page(), x: Range { max: 900 } }, banner]
}

test "a bar can appear by scrolling into view" {
  var drag = pick_up(page_and_banner(), 400, 300)
  drag.move_to(400, 30)
  expect drag.tick().y?.offset == 990
  drag.set_offset("page", :x, 1)
  expect drag.tick().y?.offset == 980
  expect drag.spot() == Spot { pane: "page", point: at(401, 1010) }
}

test "a bar that scrolls into view stops a page that's still waiting" {
  var drag = pick_up(page_and_banner(), 400, 300, patient)
  drag.move_to(400, 30)
  expect drag.tick().y is none
  drag.set_offset("page", :x, 1)
  for _ in 0..5 {
    step = drag.tick()
    expect step.x is none and step.y is none
  }
}

test "a pane that was left by its side stays overshot when a bar comes" {
  narrow = Pane { ..list("app"), rect: rect(100, 0, 300, 400), y: Range { offset: 100, max: 500 } }
  var drag = pick_up([app(), narrow], 390, 200)
  drag.move_to(410, 30)
  expect drag.stay() == [0, 90]
  drag.add(Pane { ..header(), parent: "app" })
  for offset in [80, 70] { expect drag.stay() == [0, offset, 0] }
}
