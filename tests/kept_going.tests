// A bar that comes under the pointer, and the scrolling pane that's then kept going.
import edgescroll { Pane, Range, Settings, Spot }
import ./helpers {
  Driver, app, at, bar, full_list, header, page, patient, pick_up, rect, sidebar, tucked_list,
}

test "a scrolling page goes on when its header appears or grows under the pointer" {
  before = each(
    List<Pane>(),
    [header(10)],
    [bar("header", :top, -56, 56)],
    [Pane { ..header(), bar: none }],
  )
  var drag = pick_up([page()] + before, 400, 300)
  expect drag.visit([20]) == [990]
  drag.set_panes([drag.panes()[0], header()])
  expect drag.stay()[0] == 980
  drag.set_panes(drag.panes())
  expect drag.visit([21, -5]) == [970, 960]
}

test "a page that's still waiting doesn't start under its new header" {
  var drag = pick_up([page()], 400, 300, patient)
  expect drag.visit([20]) == [1000]
  drag.set_panes([page(), header()])
  for _ in 0..10 { expect drag.stay()[0] == 1000 }
  expect drag.visit([10, 10, 10]) == [1000, 1000, 1000]
}

test "a page that's kept going keeps the time that it has built up" {
  var drag = pick_up([page()], 400, 300, Settings {})
  _ = drag.visit([0, 0, 0, 0, 0, 0])
  var untouched = copy drag
  drag.set_panes([drag.panes()[0], header()])
  for _ in 0..3 { expect drag.stay()[0] == untouched.stay()[0] }
}

test "a page is only kept going within reach of its clear part" {
  (height, offset) = each((84, 980), (85, 990))
  var drag = pick_up([page()], 400, 300)
  expect drag.visit([20]) == [990]
  drag.set_panes([drag.panes()[0], header(height)])
  expect drag.stay()[0] == offset
}

test "a page that its header came over goes on when it loads more" {
  var drag = pick_up([Pane { ..page(), y: Range { offset: 15, max: 15 } }], 400, 300)
  expect drag.visit([20]) == [5]
  drag.set_panes([drag.panes()[0], header()])
  expect drag.visit([20, 20]) == [0, 0]
  drag.set_panes([page(), header()])
  expect drag.stay()[0] == 990
}

test "a bar that comes from the other edge doesn't turn a page around" {
  var drag = pick_up([page()], 400, 300)
  expect drag.visit([20, 40]) == [990, 980]
  drag.set_panes([drag.panes()[0], bar("sheet", :bottom, 30, 570)])
  expect drag.stay()[0] == 980
}

test "a bar with a new parent is a new bar" {
  other = Pane { id: "other", rect: rect(900, 0, 800, 600) }
  elsewhere = Pane { ..header(), parent: "other", rect: rect(900, 0, 800, 56) }
  var drag = pick_up([page(), other, elsewhere], 400, 300)
  expect drag.go(30) == [990, 0, 0]
  drag.set_panes(drag.panes()[..2] + [header()])
  expect drag.stay() == [980, 0, 0]
  expect drag.drops_in("header", 400, 30)
}

// The banner is just beyond the page's right edge, and slides with it.
fn page_and_banner() -> List<Pane> {
  banner = Pane { id: "banner", parent: "page", rect: rect(800, 0, 200, 56), bar: :top }
  [Pane { ..page(), x: Range { max: 900 } }, banner]
}

test "a bar can appear by scrolling into view" {
  var drag = pick_up(page_and_banner(), 400, 300)
  drag.move_to(400, 30)
  expect drag.tick().y?.offset == 990
  drag.set_offset("page", :x, 1)
  expect drag.tick().y?.offset == 980
  expect drag.spot() == Spot { pane: "page", point: at(401, 1010) }
}

test "a bar that scrolls into view stops a page that's still waiting" {
  var drag = pick_up(page_and_banner(), 400, 300, patient)
  drag.move_to(400, 30)
  expect drag.tick().y is none
  drag.set_offset("page", :x, 1)
  for _ in 0..5 {
    step = drag.tick()
    expect step.x is none and step.y is none
  }
}

test "a list goes on when its parent's header appears" {
  var drag = pick_up([app(), full_list("app")], 400, 300)
  expect drag.go(30) == [0, 990]
  drag.add(Pane { ..header(), parent: "app" })
  expect drag.stay() == [0, 980, 0]
  expect drag.go(5) == [0, 970, 0]
  expect drag.drops_in("header", 400, 5)
}

test "a list that's still waiting doesn't start under its parent's new header" {
  var drag = pick_up([app(), full_list("app")], 400, 300, patient)
  expect drag.go(30) == [0, 1000]
  drag.add(Pane { ..header(), parent: "app" })
  expect drag.stay() == [0, 1000, 0]
  expect drag.go(5) == [0, 1000, 0]
  for _ in 0..5 { expect drag.stay() == [0, 1000, 0] }
}

test "a list that's kept going keeps the time that it has built up" {
  var drag = pick_up([app(), full_list("app")], 400, 300, Settings {})
  drag.move_to(400, 0)
  for _ in 0..5 { _ = drag.tick() }
  var untouched = copy drag
  drag.set_panes(drag.panes() + [Pane { ..header(), parent: "app" }])
  for _ in 0..3 { expect drag.tick().y == untouched.tick().y }
  expect drag.offsets()[1] < 1000
}

test "a scrolling list goes on when the page's header appears, even along with its own" {
  title = Pane { id: "title", parent: "list", rect: rect(100, 0, 300, 30), bar: :top }
  var drag = pick_up([page(), tucked_list(100)], 200, 200)
  expect drag.go(20) == [1000, 90]
  drag.set_panes(drag.panes() + each(List<Pane>(), [title]) + [header()])
  expect drag.stay()[..2] == [1000, 80]
}

test "a list goes on under a header that grows, or that's further out than its parent" {
  inner = [Pane { ..page(), parent: "app" }, full_list("page")]
  var drag = pick_up([app()] + inner + [Pane { ..header(20), parent: "app" }], 400, 300)
  expect drag.go(30) == [0, 1000, 990, 0]
  drag.set_panes(drag.panes()[..3] + [Pane { ..header(), parent: "app" }])
  expect drag.stay() == [0, 1000, 980, 0]
}

test "a list only goes on along the header's axis" {
  var drag = pick_up([app(), Pane { ..full_list("app"), x: Range { max: 900 } }], 400, 300)
  drag.move_to(790, 30)
  expect drag.tick().x?.by == 10
  drag.set_panes(drag.panes() + [Pane { ..header(), parent: "app" }])
  step = drag.tick()
  expect step.x is none and step.y?.by == -10
}

test "a pane that was left by its side stays overshot when a bar comes" {
  narrow = Pane {
    ..full_list("app"),
    rect: rect(100, 0, 300, 400),
    y: Range { offset: 100, max: 500 },
  }

  var drag = pick_up([app(), narrow], 390, 200)
  drag.move_to(410, 30)
  expect drag.stay() == [0, 90]
  drag.add(Pane { ..header(), parent: "app" })
  for offset in [80, 70] { expect drag.stay() == [0, offset, 0] }
}

// The list is at 15, and is scrolling up under the page's header.
fn under_header() -> Driver {
  var drag = pick_up([page(), full_list("page", 25)], 400, 300)
  expect drag.go(30) == [1000, 15]
  drag.add(header())
  drag
}

test "when a list that's kept going is at its end, the page behind the header doesn't take over" {
  var drag = under_header()
  for offset in [5, 0, 0, 0] { expect drag.stay() == [1000, offset, 0] }
  expect drag.visit([5, -5]) == [1000, 1000]
}

test "a list that's kept going stops if it slides from under the pointer" {
  (wheeled, offset) = each((960, 5), (969, 5), (970, 0))
  var drag = under_header()
  expect drag.stay() == [1000, 5, 0]
  drag.set_offset("page", :y, wheeled)
  for _ in 0..3 { expect drag.stay() == [wheeled, offset, 0] }
}

test "a list that was kept going may slide away once the pointer has moved out of it" {
  var drag = under_header()
  expect drag.go(-2) == [1000, 5, 0]
  drag.set_offset("page", :y, 960)
  expect drag.stay() == [960, 0, 0]
}

test "a list that's kept going stops beyond reach of its clear part, or over a neighbor" {
  (pane, offset) = each(
    (bar("tabs", :top, 56, 38), 5),
    (bar("tabs", :top, 56, 39), 15),
    (Pane { id: "popup", parent: "page", rect: rect(300, 0, 200, 100) }, 15),
  )

  var drag = under_header()
  drag.add(pane)
  expect drag.stay()[..2] == [1000, offset]
}

test "a bar that grows short of the pointer doesn't keep a list going under one that slides there" {
  title = Pane { id: "title", parent: "list", rect: rect(0, 0, 800, 25), bar: :top }
  var drag = pick_up([page(), full_list("page"), title], 400, 300)
  expect drag.go(30) == [1000, 990, 0]
  var panes = drag.panes() + [header(20)]
  for edit pane in panes[1..3] { pane.rect.top += 10 }
  drag.set_panes(panes)

  // The pointer is still in the page's own zone.
  expect drag.stay() == [990, 990, 0, 0]
}

test "a sidebar goes on under a header that appears, even beside a deeper one" {
  deeper = Pane { ..bar("tabs", :top, 0, 90), rect: rect(200, 0, 600, 90) }
  var drag = pick_up([page(), sidebar(100)] + each(List<Pane>(), [deeper]), 100, 300)
  expect drag.go(30)[..2] == [1000, 90]
  drag.add(header())
  expect drag.stay()[..2] == [1000, 80]
}

test "a sidebar stops under a header that only gets wider, or only comes in front of it" {
  before = each(
    [page(), header(), sidebar(100)],
    [page(), Pane { ..header(), rect: rect(200, 0, 600, 56) }, sidebar(100)],
  )

  var drag = pick_up(before, 100, 300)
  expect drag.go(30) == [1000, 0, 90]
  drag.set_panes([page(), sidebar(90), header()])

  // The first move had also taken the pointer out of the page's clear part.
  expect drag.stay() == [990, 90, 0]
}

// A list from 100 to 400 that's scrolling up, and its title, which would end at 130.
fn titled() -> List<Pane> {
  [
    page(),
    Pane { ..tucked_list(100), rect: rect(100, 100, 300, 300) },
    Pane { id: "title", parent: "list", rect: rect(100, 100, 300, 30), bar: :top },
  ]
}

test "a scrolling list stops when its title only slides under the pointer" {
  var drag = pick_up(titled(), 200, 200)
  expect drag.go(135) == [1000, 90, 0]
  var wheeled = copy drag
  wheeled.set_offset("page", :y, 990)
  if each(true, false) { drag = wheeled } else { drag.set_panes(wheeled.panes()) }
  expect drag.stay() == [990, 90, 0]
}

test "a list that slides away after its title came only goes on if the pointer moved out" {
  (y, offset) = each((110, 70), (109, 70), (99, 60))
  var drag = pick_up(titled()[..2], 200, 200)
  expect drag.go(110) == [1000, 90]
  drag.set_panes(drag.panes() + [titled()[2]])
  expect drag.stay() == [1000, 80, 0]
  expect drag.go(y) == [1000, 70, 0]
  drag.set_offset("page", :y, 980)
  expect drag.stay() == [980, offset, 0]
}

test "a list stops if it's moved aside, even just as its title comes" {
  var drag = pick_up(titled()[..2], 110, 200)
  expect drag.go(110) == [1000, 90]
  var panes = drag.panes() + [titled()[2]]
  if each(true, false) { drag.set_panes(panes) }
  for edit pane in panes[1..] { pane.rect.left += 20 }
  drag.set_panes(panes)
  expect drag.stay() == [1000, 90, 0]
}

test "a list that its title came over goes on when the page's strip does too" {
  var drag = pick_up(titled()[..2], 200, 200)
  expect drag.go(110) == [1000, 90]
  drag.set_panes(drag.panes() + [titled()[2]])
  drag.set_panes(drag.panes() + [Pane { ..header(), rect: rect(0, 0, 50, 120) }])
  expect drag.stay() == [1000, 80, 0, 0]
}
