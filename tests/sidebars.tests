// Pinned panes with a bar in front of them.
import edgescroll { Pane, Pin, Range, Settings }
import ./helpers { bar, header, page, pick_up, rect, sidebar }

test "a sidebar can be scrolled up from its visible top" {
  var drag = pick_up([page(), sidebar(1000), header()], 100, 300, Settings {})
  drag.move_to(100, 60)
  drag.hold(1s)
  expect drag.offsets()[0] == 1000 and drag.offsets()[1] < 1000
}

test "a sidebar's zone begins under the header, and the page takes over at its end" {
  side = each(sidebar(), Pane { ..sidebar(), bar: none })
  var drag = pick_up([page(), side, header()], 100, 300)
  expect drag.go(104) == [1000, 15, 0]
  expect drag.go(103) == [1000, 5, 0]
  expect drag.go(5) == [1000, 0, 0]
  expect drag.stay() == [990, 0, 0]
}

test "a drag that begins on the header doesn't scroll the sidebar behind it" {
  var drag = pick_up([page(), sidebar(), header()], 100, 45)
  expect drag.go(20) == [1000, 15, 0]
  expect drag.go(-5) == [1000, 15, 0]
}

test "a header that's behind a sidebar takes nothing from it" {
  var drag = pick_up([page(), header(), sidebar()], 100, 45)
  expect drag.go(20) == [1000, 0, 5]
  expect drag.drops_in("side", 100, 25)
}

test "nor does one that's beside it, unless they overlap by a pixel" {
  (left, offset) = each((200, 5), (199, 15))
  beside = Pane { ..header(), rect: rect(left, 0, 800 - left, 56) }
  var drag = pick_up([page(), sidebar(), beside], 100, 45)
  expect drag.go(20) == [1000, offset, 0]
  expect drag.drops_in("side", 100, 20 + offset)
}

test "a sidebar only loses the strips of the bars that are in front of it" {
  tabs = Pane { ..bar("tabs", :top, 56, 44), rect: rect(200, 56, 600, 44) }
  (y, offsets) = each((104, [990, 15]), (103, [1000, 5]))
  var drag = pick_up([page(), sidebar(), header(), tabs], 100, 300)
  expect drag.go(y)[..2] == offsets
}

test "a footer moves a sidebar's other zone" {
  var drag = pick_up([page(), sidebar(), bar("footer", :bottom, 550, 50)], 100, 300)
  expect drag.go(501) == [1000, 15, 0]
  expect drag.go(502) == [1000, 25, 0]
}

test "what's in a sidebar loses the strip too, even where the header is beside it or behind it" {
  narrow = Pane { ..header(), rect: rect(each(0, 190), 0, 600, 56) }
  tree = Pane {
    id: "tree",
    parent: "side",
    rect: rect(0, 0, 150, 600),
    y: Range { offset: 50, max: 50 },
    pin: each<Pin?>(none, :both),
  }

  var drag = pick_up([page(), sidebar(), narrow, tree], 100, 300)
  expect drag.go(104) == [1000, 15, 0, 50]
  expect drag.go(103) == [1000, 15, 0, 40]
}

test "a sidebar loses nothing on the axis that the header isn't a bar of" {
  wide = Pane { ..sidebar(), x: Range { max: 100 } }
  var drag = pick_up([page(), wide, header()], 100, 300)
  drag.move_to(199, 300)
  expect drag.tick().x?.pane == "side"
}
