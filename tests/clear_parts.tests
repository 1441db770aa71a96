// Which strips a pane loses to bars, and so where its zones are.
import edgescroll { BadPane, Pane, Pin, Range, Settings }
import ./helpers { at, bar, header, page, pick_up, rect, sidebar }

test "a page's zone begins under its header, and the pointer may go on onto the header" {
  var drag = pick_up([page(), header()], 400, 300)
  expect drag.visit([104, 103]) == [1000, 990]
  expect drag.drops_in("page", 400, 1093)
  expect drag.visit([20]) == [980]
  expect drag.drops_in("header", 400, 20)
  expect drag.content_point("page") == at(400, 1000)
  expect drag.panes()[1] == header()
}

test "a pane that's only pinned moves no zone" {
  var drag = pick_up([page(), Pane { ..header(), bar: none }], 400, 300)
  expect drag.visit([56, 48, 47]) == [1000, 1000, 990]
}

test "a bar covers a strip right across its parent" {
  var drag = pick_up([page(), Pane { ..header(), rect: rect(0, 0, 100, 56) }], 400, 40)
  expect drag.visit([10, 110, 103, 20]) == [1000, 1000, 990, 980]
  expect drag.drops_in("page", 400, 1000)
}

test "zones take up to a third of the clear part, and a bar with no parent changes nothing" {
  var drag = pick_up([page(), header(), bar("footer", :bottom, 146, 454)], 400, 100)
  expect drag.visit([86, 85, 115, 116]) == [1000, 990, 990, 1000]
  var panes = drag.panes()
  panes[1].parent = none
  expect drag.set_panes(panes) fails BadPane { id: "header", fault: :pinned_without_parent }
  expect drag.stay()[0] == 1010
}

test "with fewer than three pixels clear there are no zones" {
  (clear, offset) = each((-9, 1000), (0, 1000), (2, 1000), (3, 990))
  var drag = pick_up([page(), header(), bar("footer", :bottom, 56 + clear, 500)], 400, 57)
  expect drag.visit([40]) == [offset]
}

test "a sidebar can be scrolled up from its visible top" {
  var drag = pick_up([page(), sidebar(1000), header()], 100, 300, Settings {})
  drag.move_to(100, 60)
  drag.hold(1s)
  expect drag.offsets()[0] == 1000 and drag.offsets()[1] < 1000
}

test "a sidebar's zone begins under the header, and the page takes over at its end" {
  side = each(sidebar(), Pane { ..sidebar(), bar: none })
  var drag = pick_up([page(), side, header()], 100, 300)
  expect drag.go(104) == [1000, 15, 0]
  expect drag.go(103) == [1000, 5, 0]
  expect drag.go(5) == [1000, 0, 0]
  expect drag.stay() == [990, 0, 0]
}

test "a header that's behind a sidebar takes nothing from it" {
  var drag = pick_up([page(), header(), sidebar()], 100, 45)
  expect drag.go(20) == [1000, 0, 5]
  expect drag.drops_in("side", 100, 25)
}

test "a header that's beside a sidebar takes nothing from it, unless they overlap by a pixel" {
  (left, offset) = each((200, 5), (199, 15))
  beside = Pane { ..header(), rect: rect(left, 0, 800 - left, 56) }
  var drag = pick_up([page(), sidebar(), beside], 100, 45)
  expect drag.go(20) == [1000, offset, 0]
  expect drag.drops_in("side", 100, 20 + offset)
}

test "a sidebar only loses the strips of the bars that are in front of it" {
  tabs = Pane { ..bar("tabs", :top, 56, 44), rect: rect(200, 56, 600, 44) }
  (y, offsets) = each((104, [990, 15]), (103, [1000, 5]))
  var drag = pick_up([page(), sidebar(), header(), tabs], 100, 300)
  expect drag.go(y)[..2] == offsets
}

test "a footer moves a sidebar's other zone" {
  var drag = pick_up([page(), sidebar(), bar("footer", :bottom, 550, 50)], 100, 300)
  expect drag.go(501) == [1000, 15, 0]
  expect drag.go(502) == [1000, 25, 0]
}

test "what's in a sidebar loses the strip too, even where the header is beside it or behind it" {
  narrow = Pane { ..header(), rect: rect(each(0, 190), 0, 600, 56) }
  tree = Pane {
    id: "tree",
    parent: "side",
    rect: rect(0, 0, 150, 600),
    y: Range { offset: 50, max: 50 },
    pin: each<Pin?>(none, :both),
  }

  var drag = pick_up([page(), sidebar(), narrow, tree], 100, 300)
  expect drag.go(104) == [1000, 15, 0, 50]
  expect drag.go(103) == [1000, 15, 0, 40]
}

test "a sidebar loses nothing on the axis that the header isn't a bar of" {
  wide = Pane { ..sidebar(), x: Range { max: 100 } }
  var drag = pick_up([page(), wide, header()], 100, 300)
  drag.move_to(199, 300)
  expect drag.tick().x?.pane == "side"
}
