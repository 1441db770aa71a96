import edgescroll { Axis, Drag, Pane, Range, Rect }
import ./helpers {
  at, dragged_on, dragged_to, hold, offsets_on, on, small_list, small_page, tick_on, turned,
  y_offsets,
}

test "a pointer that's past an edge scrolls, as far out as the reach" {
  (y, offset) = each((400, 1000), (463, 1000), (464, 0), (-64, -1000), (-65, 0))
  var drag = dragged_to([small_page()], 200, y)
  hold(edit drag, 3s)
  expect y_offsets(drag) == [offset]
  expect drag.spot() is none and drag.content_point("page") == at(200, y + offset)
}

test "an overshot list scrolls, though a drop would land on the page" {
  var drag = dragged_to([small_page(), small_list(100)], 200, 310)
  drag.move_to(at(200, 320))
  hold(edit drag, 3s)
  expect y_offsets(drag) == [0, 100] and drag.spot()?.pane == "page"
}

test "a pointer outside the window is handed over too" {
  var drag = dragged_to([small_page(), small_list(200)], 200, 420)
  hold(edit drag, 3s)
  expect y_offsets(drag) == [1000, 100]
}

test "a pane that the pointer was never in isn't overshot" {
  var drag = Drag([small_page(), small_list(100)], at(200, 305))
  drag.move_to(at(200, 320))
  hold(edit drag, 3s)
  expect y_offsets(drag) == [0, 0]
}

test "going on into a neighbor lets go of a pane" {
  var drag =
    dragged_to([small_page(), small_list(50), Pane { ..small_list(250), id: "neighbor" }], 200, 260)
  hold(edit drag, 3s)
  expect y_offsets(drag) == [0, 0, 0]
}

test "a zone that the pointer is in beats one that it has overshot" {
  var drag = dragged_to([small_page(), small_list(170)], 200, 395)
  hold(edit drag, 3s)
  expect y_offsets(drag) == [1000, 0]
}

test "a pane that slides out from under the pointer isn't overshot" {
  var drag = dragged_to([Pane { ..small_page(), y: Range { max: 220 } }, small_list(400)], 200, 390)
  hold(edit drag, 3s)
  expect y_offsets(drag) == [220, 0]
}

fn row() -> Pane {
  Pane { id: "row", parent: "list", rect: Rect { left: 100, top: 250, width: 200, height: 200 } }
}

test "a list keeps scrolling when the row that the pointer left through goes elsewhere" {
  axis = each(Axis.all)
  beside = Rect { left: 240, top: 100, width: 100, height: 200 }
  others = each(
    List<Pane>(),
    [Pane { ..row(), parent: "page", rect: beside }],
    [
      Pane { ..small_list(100), id: "neighbor", rect: beside },
      Pane { ..row(), parent: "neighbor" },
    ],
  )

  var drag = dragged_on(axis, [small_page(), small_list(100), row()], 290)
  drag.move_to(on(axis, 310))
  hold(edit drag, 200ms)
  var untouched = copy drag
  drag.set_panes(drag.panes()[..2] + turned(axis, others))
  scroll = tick_on(axis, edit drag, 100ms)
  expect scroll?.pane == "list" and scroll == tick_on(axis, edit untouched, 100ms)
}

test "when an overshot list goes, the window that was overshot with it takes over" {
  axis = each(Axis.all)
  var drag = dragged_on(axis, [small_page(), small_list(200)], 420)
  hold(edit drag, 200ms)
  drag.set_panes([small_page()])
  hold(edit drag, 3s)
  expect offsets_on(axis, drag) == [1000]
}

test "an overshot list that's scrolling goes on when it's taken out of its parent" {
  axis = each(Axis.all)
  var drag = dragged_on(axis, [small_page(), small_list(200)], 420)
  hold(edit drag, 200ms)
  var untouched = copy drag
  freed = Pane { ..drag.panes()[1], parent: none }
  if each(true, false) { drag.set_panes([small_page(), freed]) } else { drag.set_panes([freed]) }
  scroll = tick_on(axis, edit drag, 100ms)
  expect scroll?.pane == "list" and scroll == tick_on(axis, edit untouched, 100ms)
}

test "a list is still overshot when it's moved to another pane under the pointer" {
  var drag = dragged_to([small_page(), small_list(100)], 200, 310)
  hold(edit drag, 1s)
  longer = Pane { ..small_list(100), parent: "sheet", y: Range { offset: 100, max: 200 } }
  drag.set_panes([small_page(), Pane { ..small_page(), id: "sheet" }, longer])
  hold(edit drag, 1s)
  expect y_offsets(drag) == [0, 0, 200]
}

// It fills the list's left half, down to 10 pixels from the end.
fn card(list_top: Int) -> Pane {
  rect = Rect { left: 100, top: list_top, width: 100, height: 190 }
  Pane { id: "card", parent: "list", rect }
}

test "a list that's moved out from under the pointer isn't overshot, though a card in it is" {
  axis = each(Axis.all)
  var drag = Drag(turned(axis, [small_page(), small_list(100), card(100)]), on(axis, 280, 150))
  drag.move_to(on(axis, 295, 150))
  if each(true, false) {
    drag.set_offset("page", axis, 20)
  } else {
    drag.set_panes(turned(axis, [small_page(), small_list(80), card(80)]))
  }

  hold(edit drag, 1s)
  drag.move_to(on(axis, 296, 150))
  hold(edit drag, 1s)
  expect offsets_on(axis, drag)[1] == 0
}

test "a list that slides out from under the pointer isn't overshot, though a card in it is" {
  var drag = dragged_to(
    [Pane { ..small_page(), y: Range { max: 220 } }, small_list(400), card(400)],
    195,
    390,
  )
  hold(edit drag, 400ms)
  expect drag.spot()?.pane == "card"
  drag.move_to(at(205, 390))
  hold(edit drag, 3s)
  expect y_offsets(drag) == [220, 0, 0]
}

test "a pane that's put around an overshot one isn't overshot with it" {
  axis = each(Axis.all)
  fixed = Pane { ..small_list(100), y: Range {} }
  var drag = dragged_on(axis, [small_page(), fixed], 310)
  wrapped = [small_page(), Pane { ..small_list(100), id: "new" }, Pane { ..fixed, parent: "new" }]
  drag.set_panes(turned(axis, wrapped))
  hold(edit drag, 1s)
  expect offsets_on(axis, drag) == [0, 0, 0]
}

test "each axis keeps its overshot pane when one is taken out of the other" {
  axis = each(Axis.all)
  corner = Rect { left: 200, top: 200, width: 200, height: 200 }
  strip = Pane { id: "strip", parent: "page", rect: corner, x: Range { max: 900 } }
  var drag = dragged_to(turned(axis, [small_page(), strip]), 410, 410)
  hold(edit drag, 200ms)
  var untouched = copy drag
  drag.set_panes([drag.panes()[0], Pane { ..drag.panes()[1], parent: none }])
  step = drag.tick(100ms)
  expect step.x is not none and step.y is not none and step == untouched.tick(100ms)
}
