fn corner(column: Column, row: Row) -> Corner { Corner { column, row } }

test "every corner is listed at its own index" (place: Corner) {
  expect all_corners()[place.index()] == place
}

test "left and right are as on a compass" {
  expect Heading.all.map(heading => heading.turned(:right)) == [:east, :south, :west, :north]
  expect Heading.all.map(heading => heading.turned(:left)) == [:west, :north, :east, :south]
}

test "where the street ends, the rest is walked back the way we came" {
  var walk = Walk(corner(2, 1))
  walk.go(:first, :north, 4)
  expect walk.strides.map(stride => stride.to.row) == [0, 1, 2, 3]
  expect walk.strides.map(stride => stride.edge) == [none, :north, none, none]
  expect walk.facing == :south
}

test "a negative number of blocks is walked backward" {
  var walk = Walk(corner(2, 1))
  walk.go(:first, :east, -2)
  expect walk.end == corner(0, 1) and walk.facing == :east

  walk.go(:second, :east, -1)
  expect walk.end == corner(1, 1) and walk.facing == :west
  expect walk.strides[2].edge == :west
}

test "the band finds a place that it knows" {
  walk = shortest_walk(corner(4, 0), corner(3, 2))
  expect walk.strides.map(stride => stride.to) == [corner(3, 0), corner(3, 1), corner(3, 2)]
}
