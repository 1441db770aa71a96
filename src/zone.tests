fn depths(visible: Span, edge: Edge, positions: [Int]) -> List<Int> {
  positions.map(position => Int(depth_in_zone(visible, edge, position, 48)?.pixels else 0))
}

test "the two zones mirror each other" {
  visible = Span { start: 100, end: 400 }
  expect depths(visible, :start, [148, 147, 101, 100, 90]) == [0, 1, 47, 48, 48]
  expect depths(visible, :end, [351, 352, 398, 399, 409]) == [0, 1, 47, 48, 48]
}

test "a small pane keeps a middle" {
  visible = Span { start: 0, end: 30 }
  expect depths(visible, :start, [0, 9, 10]) == [10, 1, 0]
  expect depths(visible, :end, [29, 20, 19]) == [10, 1, 0]
}

test "a sliver has no zones" {
  expect depths(Span { start: 0, end: each(0..3) }, each(Edge.all), [-1, 0, 1, 2]) == [0, 0, 0, 0]
}
