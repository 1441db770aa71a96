fn heading_after(positions: [Int]) -> Edge? {
  var heading = Heading(0)
  for position in positions { heading.follow(position, 4) }
  heading.toward
}

test "a tremor has no heading" { expect heading_after([4, -4, 3, 0, 4]) is none }

test "small moves add up" {
  expect heading_after([1, 2, 3, 4, 5]) == :end
  expect heading_after([-2, -4, -5]) == :start
}

test "turning back is measured from the furthest point" {
  expect heading_after([50, 51, 47]) == :end
  expect heading_after([50, 51, 47, 46]) == :start
}
