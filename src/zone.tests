fn depths(clear: Span, edge: Edge, positions: [Int]) -> List<Int> {
  positions.map(position => Int(depth_in_zone(clear, edge, position, 48)?.pixels else 0))
}

test "the two zones mirror each other" {
  clear = Span { start: 100, end: 400 }
  expect depths(clear, :start, [148, 147, 101, 100, 90]) == [0, 1, 47, 48, 48]
  expect depths(clear, :end, [351, 352, 398, 399, 409]) == [0, 1, 47, 48, 48]
}

test "a small pane keeps a middle" {
  clear = Span { start: 0, end: 30 }
  expect depths(clear, :start, [0, 9, 10]) == [10, 1, 0]
  expect depths(clear, :end, [29, 20, 19]) == [10, 1, 0]
}

test "a sliver has no zones" {
  expect depths(Span { start: 0, end: each(0..3) }, each(Edge.all), [-1, 0, 1, 2]) == [0, 0, 0, 0]
}
