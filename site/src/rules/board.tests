test "squares are named as in chess" {
  expect [0, 6, center, 42, 48].map(square => name_of(square)) == ["a7", "g7", "d4", "a1", "g1"]
}

test "a line stops at the edge, and doesn't wrap round to the next row" {
  expect line_from(center, :east).map(name_of) == ["e4", "f4", "g4"]
  expect line_from(5, :south_east).map(name_of) == ["g6"]
  expect line_from(42, :north_east).map(name_of) == ["b2", "c3", "d4", "e5", "f6", "g7"]
  expect line_from(7, :west).is_empty()
}

test "a turn goes clockwise, or the other way if it's negative" {
  expect Direction.west.turned(2) == :north
  expect Direction.north.turned(-1) == :north_west
}
