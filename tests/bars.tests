import edgescroll { BadPane, Pane, Range, Settings, Side, Spot }
import ./helpers { at, bar, header, page, patient, pick_up, rect }

test "a page's zone begins under its header, and the pointer may go on onto the header" {
  var drag = pick_up([page(), header()], 400, 300)
  expect drag.visit([104, 103]) == [1000, 990]
  expect drag.drops_in("page", 400, 1093)
  expect drag.visit([20]) == [980]
  expect drag.drops_in("header", 400, 20)
  expect drag.content_point("page") == at(400, 1000)
  expect drag.panes()[1] == header()
}

test "a drag that begins on the header has to leave the page's clear part to scroll it" {
  var drag = pick_up([page(), header()], 400, 40)
  expect drag.visit([10, 80, 40]) == [1000, 1000, 990]
}

test "nor does it scroll by leaving the window" {
  var drag = pick_up([page(), header()], 400, 40)
  expect drag.visit([-5, 10, -5]) == [1000, 1000, 1000]
}

test "reach is measured from the furthest bar, and going beyond it lets go" {
  var drag = pick_up([page(), header(), bar("tabs", :top, 56, 44)], 400, 300)
  expect drag.visit([148, 147, 36, 35, 60, 45]) == [1000, 990, 980, 980, 980, 980]
}

test "a pane that's only pinned moves no zone" {
  var drag = pick_up([page(), Pane { ..header(), bar: none }], 400, 300)
  expect drag.visit([56, 48, 47]) == [1000, 1000, 990]
}

test "a bar covers a strip right across its parent" {
  var drag = pick_up([page(), Pane { ..header(), rect: rect(0, 0, 100, 56) }], 400, 40)
  expect drag.visit([10, 110, 103, 20]) == [1000, 1000, 990, 980]
  expect drag.drops_in("page", 400, 1000)
}

test "a pointer on a bar is at full depth" {
  settings = Settings { dwell: 0s, ramp: 0s, min_speed: 10, max_speed: 1000 }
  var drag = pick_up([page(), header()], 400, 300, settings)
  expect drag.visit([103, 56, 55]) == [999, 899, 799]
}

test "zones take up to a third of the clear part, and a bar with no parent changes nothing" {
  var drag = pick_up([page(), header(), bar("footer", :bottom, 146, 454)], 400, 100)
  expect drag.visit([86, 85, 115, 116]) == [1000, 990, 990, 1000]
  var panes = drag.panes()
  panes[1].parent = none
  expect drag.set_panes(panes) fails BadPane { id: "header", fault: :pinned_without_parent }
  expect drag.stay()[0] == 1010
}

test "with fewer than three pixels clear there are no zones" {
  (clear, offset) = each((-9, 1000), (0, 1000), (2, 1000), (3, 990))
  var drag = pick_up([page(), header(), bar("footer", :bottom, 56 + clear, 500)], 400, 57)
  expect drag.visit([40]) == [offset]
}

fn frozen_table() -> List<Pane> {
  [
    Pane {
      id: "table",
      rect: page().rect,
      x: Range { offset: 500, max: 900 },
      y: Range { max: 5000 },
    },
    Pane { id: "names", parent: "table", rect: rect(0, 0, 200, 5600), bar: :left },
    Pane { id: "titles", parent: "table", rect: rect(-500, 0, 1700, 30), bar: :top },
  ]
}

test "a row can be dragged down a frozen column" {
  var drag = pick_up(frozen_table(), 180, 300)
  drag.move_to(170, 590)
  step = drag.tick()
  expect step.x is none and step.y?.pane == "table" and step.y?.offset == 10
  expect step.spot == Spot { pane: "names", point: at(170, 600) }
  drag.set_offset("table", :x, 400)
  expect drag.panes().map(pane => (pane.rect.left, pane.rect.top)) == [(0, 0), (0, -10), (-400, 0)]
  expect drag.content_point("table") == at(570, 600)
  expect drag.content_point("names") == at(170, 600)
  expect drag.content_point("titles") == at(570, 590)
}

test "and on past its end, or up onto the titles, however far that is from the other columns" {
  var drag = pick_up(frozen_table(), 30, 300)
  for (y, by) in [(620, 10), (10, -10)] {
    drag.move_to(20, y)
    step = drag.tick()
    expect step.x is none and step.y?.by == by
  }
}

// Its top has slid up behind the header.
fn list(offset: Int = 15) -> Pane {
  Pane {
    id: "list",
    parent: "page",
    rect: rect(100, -100, 300, 400),
    y: Range { offset, max: 500 },
  }
}

test "a list can be overshot onto the page's header, and then hands over" {
  var drag = pick_up([page(), list(), header()], 200, 200)
  expect drag.go(103) == [1000, 5, 0]
  expect drag.go(40) == [1000, 0, 0]
  expect drag.stay() == [990, 0, 0]
  expect drag.panes()[1].rect.top == -90
}

test "in one move onto the header, or what's in it, the inner pane still comes first" {
  button = Pane { id: "button", parent: "header", rect: rect(each(0, 150), 10, 100, 40) }
  var drag = pick_up([page(), list(), header(), button], 200, 200)
  expect drag.go(40) == [1000, 5, 0, 0]
}

test "a list that the pointer was never in doesn't scroll from the header" {
  var drag = pick_up([page(), list(), header()], 600, 200)
  expect drag.go(40) == [990, 15, 0]
  drag.move_to(200, 30)
  expect drag.stay() == [980, 15, 0]
}

test "a zone in the header comes before the page behind it" {
  var drag = pick_up([page(), Pane { ..header(), y: Range { offset: 10, max: 10 } }], 400, 300)
  expect drag.go(5) == [1000, 0]
  expect drag.stay() == [990, 0]
}

test "a list can be overshot onto a status bar, but not onto an ordinary neighbor" {
  (side, offset) = each<(Side?, Int)>((:bottom, 10), (none, 0))
  panes = [
    Pane { id: "app", rect: rect(0, 0, 800, 600) },
    Pane { id: "list", parent: "app", rect: rect(0, 0, 800, 570), y: Range { max: 9000 } },
    Pane { id: "status", parent: "app", rect: rect(0, 570, 800, 30), bar: side },
  ]

  var drag = pick_up(panes, 400, 300)
  expect drag.go(580) == [0, offset, 0]
  expect drag.drops_in("status", 400, 10)
}

test "a neighbor's bar is a neighbor" {
  below = Pane { id: "below", parent: "page", rect: rect(100, 300, 300, 200) }
  title = Pane { id: "title", parent: "below", rect: rect(100, 300, 300, 30), bar: :top }
  var drag = pick_up([page(), list(), below, title], 200, 200)
  expect drag.go(310) == [1000, 15, 0, 0]
}

test "a list in a bar is let go over a neighbor, in that bar or beside it" {
  menu = Pane { ..list(), id: "menu", parent: "header" }
  other = Pane { id: "other", parent: each("header", "page"), rect: rect(100, 300, 300, 200) }
  var drag = pick_up([page(), header(350), menu, other], 200, 200)
  expect drag.go(310) == [1000, 0, 15, 0]
}

test "a scrolling page goes on when its header appears or grows under the pointer" {
  before = each(
    List<Pane>(),
    [header(10)],
    [bar("header", :top, -56, 56)],
    [Pane { ..header(), bar: none }],
  )
  var drag = pick_up([page()] + before, 400, 300)
  expect drag.visit([20]) == [990]
  drag.set_panes([drag.panes()[0], header()])
  expect drag.stay()[0] == 980
  drag.set_panes(drag.panes())
  expect drag.visit([21, -5]) == [970, 960]
}

test "one that's still waiting doesn't" {
  var drag = pick_up([page()], 400, 300, patient)
  expect drag.visit([20]) == [1000]
  drag.set_panes([page(), header()])
  for _ in 0..10 { expect drag.stay()[0] == 1000 }
  expect drag.visit([10, 10, 10]) == [1000, 1000, 1000]
}

test "it keeps the time that it has built up" {
  var drag = pick_up([page()], 400, 300, Settings {})
  _ = drag.visit([0, 0, 0, 0, 0, 0])
  var untouched = copy drag
  drag.set_panes([drag.panes()[0], header()])
  for _ in 0..3 { expect drag.stay()[0] == untouched.stay()[0] }
}

test "it only goes on within reach" {
  (height, offset) = each((84, 980), (85, 990))
  var drag = pick_up([page()], 400, 300)
  expect drag.visit([20]) == [990]
  drag.set_panes([drag.panes()[0], header(height)])
  expect drag.stay()[0] == offset
}

test "a scrolling list goes on when the page's header appears, even along with its own" {
  title = Pane { id: "title", parent: "list", rect: rect(100, 0, 300, 30), bar: :top }
  var drag = pick_up([page(), list(100)], 200, 200)
  expect drag.go(20) == [1000, 90]
  drag.set_panes(drag.panes() + each(List<Pane>(), [title]) + [header()])
  expect drag.stay()[..2] == [1000, 80]
}

// A list from 100 to 400 that's scrolling up, and its title, which would end at 130.
fn titled() -> List<Pane> {
  [
    page(),
    Pane { ..list(100), rect: rect(100, 100, 300, 300) },
    Pane { id: "title", parent: "list", rect: rect(100, 100, 300, 30), bar: :top },
  ]
}

test "a scrolling list stops when its title only slides under the pointer" {
  var drag = pick_up(titled(), 200, 200)
  expect drag.go(135) == [1000, 90, 0]
  var wheeled = copy drag
  wheeled.set_offset("page", :y, 990)
  if each(true, false) { drag = wheeled } else { drag.set_panes(wheeled.panes()) }
  expect drag.stay() == [990, 90, 0]
}

test "a list that slides away after its title came only goes on if the pointer moved out" {
  (y, offset) = each((110, 70), (109, 70), (99, 60))
  var drag = pick_up(titled()[..2], 200, 200)
  expect drag.go(110) == [1000, 90]
  drag.set_panes(drag.panes() + [titled()[2]])
  expect drag.stay() == [1000, 80, 0]
  expect drag.go(y) == [1000, 70, 0]
  drag.set_offset("page", :y, 980)
  expect drag.stay() == [980, offset, 0]
}

test "a page that its header came over goes on when it loads more" {
  var drag = pick_up([Pane { ..page(), y: Range { offset: 15, max: 15 } }], 400, 300)
  expect drag.visit([20]) == [5]
  drag.set_panes([drag.panes()[0], header()])
  expect drag.visit([20, 20]) == [0, 0]
  drag.set_panes([page(), header()])
  expect drag.stay()[0] == 990
}

test "a bar that comes from the other edge doesn't turn a page around" {
  var drag = pick_up([page()], 400, 300)
  expect drag.visit([20, 40]) == [990, 980]
  drag.set_panes([drag.panes()[0], bar("sheet", :bottom, 30, 570)])
  expect drag.stay()[0] == 980
}

test "a list stops if it's moved aside, even just as its title comes" {
  var drag = pick_up(titled()[..2], 110, 200)
  expect drag.go(110) == [1000, 90]
  var panes = drag.panes() + [titled()[2]]
  if each(true, false) { drag.set_panes(panes) }
  for edit pane in panes[1..] { pane.rect.left += 20 }
  drag.set_panes(panes)
  expect drag.stay() == [1000, 90, 0]
}

test "a list that its title came over goes on when the page's strip does too" {
  var drag = pick_up(titled()[..2], 200, 200)
  expect drag.go(110) == [1000, 90]
  drag.set_panes(drag.panes() + [titled()[2]])
  drag.set_panes(drag.panes() + [Pane { ..header(), rect: rect(0, 0, 50, 120) }])
  expect drag.stay() == [1000, 80, 0, 0]
}

test "bars work with the largest numbers" {
  far = 1_000_000_000_000
  window = Pane { ..page(), rect: rect(0, -far, 800, far), y: Range { min: -far, max: far } }
  var drag =
    pick_up([window, bar("top", :top, -far, far - 200), bar("end", :bottom, -50, far)], 400, -125)
  expect drag.visit([-210, -40, -far, far]) == [-10, 0, 0, 0]
}
