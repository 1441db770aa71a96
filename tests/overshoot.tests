// Panes that the pointer has moved out of.
import edgescroll { Pane, Range, Rect, Settings }
import ./helpers { at, dragged_to, pick_up, small_list, small_page }

test "a pointer that's past an edge scrolls, as far out as the reach" {
  (y, offset) = each((400, 1000), (463, 1000), (464, 0), (-64, -1000), (-65, 0))
  var drag = dragged_to([small_page()], 200, y)
  drag.hold(3s)
  expect drag.offsets() == [offset]
  expect drag.spot() is none and drag.content_point("page") == at(200, y + offset)
}

test "an overshot list scrolls, though a drop would land on the page" {
  var drag = dragged_to([small_page(), small_list(100)], 200, 310)
  drag.move_to(200, 320)
  drag.hold(3s)
  expect drag.offsets() == [0, 100] and drag.spot()?.pane == "page"
}

test "a pane that the pointer was never in isn't overshot" {
  var drag = pick_up([small_page(), small_list(100)], 200, 305, Settings {})
  drag.move_to(200, 320)
  drag.hold(3s)
  expect drag.offsets() == [0, 0]
}

test "going on into a neighbor lets go of a pane" {
  var drag =
    dragged_to([small_page(), small_list(50), Pane { ..small_list(250), id: "neighbor" }], 200, 260)
  drag.hold(3s)
  expect drag.offsets() == [0, 0, 0]
}

test "a pane that slides out from under the pointer isn't overshot" {
  var drag = dragged_to([Pane { ..small_page(), y: Range { max: 220 } }, small_list(400)], 200, 390)
  drag.hold(3s)
  expect drag.offsets() == [220, 0]
}

test "a list that's moved out from under the pointer isn't overshot" {
  var drag = dragged_to([small_page(), small_list(100)], 200, 290)
  if each(true, false) {
    drag.set_offset("page", :y, 20)
  } else {
    drag.set_panes([small_page(), small_list(80)])
  }

  drag.hold(1s)
  expect drag.offsets()[1] == 0
}

test "an overshot list keeps scrolling until the wheel takes it out of reach" {
  (wheeled, offset) = each((53, 100), (54, 0))
  var drag = dragged_to([small_page(), small_list(100)], 200, 310)
  drag.set_offset("page", :y, wheeled)
  drag.hold(1s)
  expect drag.offsets() == [wheeled, offset]
}

fn row() -> Pane {
  Pane { id: "row", parent: "list", rect: Rect { left: 100, top: 250, width: 200, height: 200 } }
}

test "a list keeps scrolling when the row that the pointer left through goes elsewhere" {
  beside = Rect { left: 240, top: 100, width: 100, height: 200 }
  others = each(
    List<Pane>(),
    [Pane { ..row(), parent: "page", rect: beside }],
    [
      Pane { ..small_list(100), id: "neighbor", rect: beside },
      Pane { ..row(), parent: "neighbor" },
    ],
  )

  var drag = dragged_to([small_page(), small_list(100), row()], 200, 290)
  drag.move_to(200, 310)
  drag.hold(200ms)
  var untouched = copy drag
  drag.set_panes(drag.panes()[..2] + others)
  scroll = drag.tick().y
  expect scroll?.pane == "list" and scroll == untouched.tick().y
}

test "when an overshot list goes, the window that was overshot with it takes over" {
  var drag = dragged_to([small_page(), small_list(200)], 200, 420)
  drag.hold(200ms)
  drag.set_panes([small_page()])
  drag.hold(3s)
  expect drag.offsets() == [1000]
}

test "an overshot list that's scrolling goes on when it's taken out of its parent" {
  var drag = dragged_to([small_page(), small_list(200)], 200, 420)
  drag.hold(200ms)
  var untouched = copy drag
  freed = Pane { ..drag.panes()[1], parent: none }
  if each(true, false) { drag.set_panes([small_page(), freed]) } else { drag.set_panes([freed]) }
  scroll = drag.tick().y
  expect scroll?.pane == "list" and scroll == untouched.tick().y
}

test "a list is still overshot when it's moved to another pane under the pointer" {
  var drag = dragged_to([small_page(), small_list(100)], 200, 310)
  drag.hold(1s)
  longer = Pane { ..small_list(100), parent: "sheet", y: Range { offset: 100, max: 200 } }
  drag.set_panes([small_page(), Pane { ..small_page(), id: "sheet" }, longer])
  drag.hold(1s)
  expect drag.offsets() == [0, 0, 200]
}

// It fills the list's left half, down to 10 pixels from the end.
fn card(list_top: Int) -> Pane {
  rect = Rect { left: 100, top: list_top, width: 100, height: 190 }
  Pane { id: "card", parent: "list", rect }
}

test "a list that's moved out from under the pointer isn't overshot, though a card in it is" {
  var drag = pick_up([small_page(), small_list(100), card(100)], 150, 280, Settings {})
  drag.move_to(150, 295)
  if each(true, false) {
    drag.set_offset("page", :y, 20)
  } else {
    drag.set_panes([small_page(), small_list(80), card(80)])
  }

  drag.hold(1s)
  drag.move_to(150, 296)
  drag.hold(1s)
  expect drag.offsets()[1] == 0
}

test "a list that slides out from under the pointer isn't overshot, though a card in it is" {
  var drag = dragged_to(
    [Pane { ..small_page(), y: Range { max: 220 } }, small_list(400), card(400)],
    195,
    390,
  )
  drag.hold(400ms)
  expect drag.spot()?.pane == "card"
  drag.move_to(205, 390)
  drag.hold(3s)
  expect drag.offsets() == [220, 0, 0]
}

test "a pane that's put around an overshot one isn't overshot with it" {
  fixed = Pane { ..small_list(100), y: Range {} }
  var drag = dragged_to([small_page(), fixed], 200, 310)
  wrapped = [small_page(), Pane { ..small_list(100), id: "new" }, Pane { ..fixed, parent: "new" }]
  drag.set_panes(wrapped)
  drag.hold(1s)
  expect drag.offsets() == [0, 0, 0]
}

test "each axis keeps its overshot pane when one is taken out of the other" {
  corner = Rect { left: 200, top: 200, width: 200, height: 200 }
  strip = Pane { id: "strip", parent: "page", rect: corner, x: Range { max: 900 } }
  var drag = dragged_to([small_page(), strip], 410, 410)
  drag.hold(200ms)
  var untouched = copy drag
  drag.set_panes([drag.panes()[0], Pane { ..drag.panes()[1], parent: none }])
  step = drag.tick()
  expect step.x is not none and step.y is not none and step == untouched.tick()
}
