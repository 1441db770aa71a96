// A pointer that goes onto a bar, or begins on one.
import edgescroll { Pane, Range, Settings, Side, Spot }
import ./helpers { at, bar, header, page, pick_up, rect, sidebar, tucked_list }

test "a drag that begins on the header has to leave the page's clear part to scroll it" {
  var drag = pick_up([page(), header()], 400, 40)
  expect drag.visit([10, 80, 40]) == [1000, 1000, 990]
}

test "a drag that begins on the header doesn't scroll the page by leaving the window" {
  var drag = pick_up([page(), header()], 400, 40)
  expect drag.visit([-5, 10, -5]) == [1000, 1000, 1000]
}

test "reach is measured from the furthest bar, and going beyond it lets go" {
  var drag = pick_up([page(), header(), bar("tabs", :top, 56, 44)], 400, 300)
  expect drag.visit([148, 147, 36, 35, 60, 45]) == [1000, 990, 980, 980, 980, 980]
}

test "a pointer on a bar is at full depth" {
  settings = Settings { dwell: 0s, ramp: 0s, min_speed: 10, max_speed: 1000 }
  var drag = pick_up([page(), header()], 400, 300, settings)
  expect drag.visit([103, 56, 55]) == [999, 899, 799]
}

fn frozen_table() -> List<Pane> {
  [
    Pane {
      id: "table",
      rect: page().rect,
      x: Range { offset: 500, max: 900 },
      y: Range { max: 5000 },
    },
    Pane { id: "names", parent: "table", rect: rect(0, 0, 200, 5600), bar: :left },
    Pane { id: "titles", parent: "table", rect: rect(-500, 0, 1700, 30), bar: :top },
  ]
}

test "a row can be dragged down a frozen column" {
  var drag = pick_up(frozen_table(), 180, 300)
  drag.move_to(170, 590)
  step = drag.tick()
  expect step.x is none and step.y?.pane == "table" and step.y?.offset == 10
  expect step.spot == Spot { pane: "names", point: at(170, 600) }
  drag.set_offset("table", :x, 400)
  expect drag.panes().map(pane => (pane.rect.left, pane.rect.top)) == [(0, 0), (0, -10), (-400, 0)]
  expect drag.content_point("table") == at(570, 600)
  expect drag.content_point("names") == at(170, 600)
  expect drag.content_point("titles") == at(570, 590)
}

test "a drag in a frozen column can overshoot the table, however far off the other columns are" {
  var drag = pick_up(frozen_table(), 30, 300)
  for (y, by) in [(620, 10), (10, -10)] {
    drag.move_to(20, y)
    step = drag.tick()
    expect step.x is none and step.y?.by == by
  }
}

test "a list can be overshot onto the page's header, and then hands over" {
  var drag = pick_up([page(), tucked_list(), header()], 200, 200)
  expect drag.go(103) == [1000, 5, 0]
  expect drag.go(40) == [1000, 0, 0]
  expect drag.stay() == [990, 0, 0]
  expect drag.panes()[1].rect.top == -90
}

test "in one move onto the header, or what's in it, the inner pane still comes first" {
  button = Pane { id: "button", parent: "header", rect: rect(each(0, 150), 10, 100, 40) }
  var drag = pick_up([page(), tucked_list(), header(), button], 200, 200)
  expect drag.go(40) == [1000, 5, 0, 0]
}

test "a list that the pointer was never in doesn't scroll from the header" {
  var drag = pick_up([page(), tucked_list(), header()], 600, 200)
  expect drag.go(40) == [990, 15, 0]
  drag.move_to(200, 30)
  expect drag.stay() == [980, 15, 0]
}

test "a zone in the header comes before the page behind it" {
  var drag = pick_up([page(), Pane { ..header(), y: Range { offset: 10, max: 10 } }], 400, 300)
  expect drag.go(5) == [1000, 0]
  expect drag.stay() == [990, 0]
}

test "a list can be overshot onto a status bar, but not onto an ordinary neighbor" {
  (side, offset) = each<(Side?, Int)>((:bottom, 10), (none, 0))
  panes = [
    Pane { id: "app", rect: rect(0, 0, 800, 600) },
    Pane { id: "list", parent: "app", rect: rect(0, 0, 800, 570), y: Range { max: 9000 } },
    Pane { id: "status", parent: "app", rect: rect(0, 570, 800, 30), bar: side },
  ]

  var drag = pick_up(panes, 400, 300)
  expect drag.go(580) == [0, offset, 0]
  expect drag.drops_in("status", 400, 10)
}

test "a neighbor's bar is a neighbor" {
  below = Pane { id: "below", parent: "page", rect: rect(100, 300, 300, 200) }
  title = Pane { id: "title", parent: "below", rect: rect(100, 300, 300, 30), bar: :top }
  var drag = pick_up([page(), tucked_list(), below, title], 200, 200)
  expect drag.go(310) == [1000, 15, 0, 0]
}

test "a list in a bar is let go over a neighbor, in that bar or beside it" {
  menu = Pane { ..tucked_list(), id: "menu", parent: "header" }
  other = Pane { id: "other", parent: each("header", "page"), rect: rect(100, 300, 300, 200) }
  var drag = pick_up([page(), header(350), menu, other], 200, 200)
  expect drag.go(310) == [1000, 0, 15, 0]
}

test "a drag that begins on the header doesn't scroll the sidebar behind it" {
  var drag = pick_up([page(), sidebar(), header()], 100, 45)
  expect drag.go(20) == [1000, 15, 0]
  expect drag.go(-5) == [1000, 15, 0]
}
