const plain = Grid { south: 28.25, west: 76, square_degrees: 0.25, row_count: 3, column_count: 6 }

fn square_of(latitude: Latitude, longitude: Longitude) -> Square? {
  plain.square_at(Point { latitude, longitude })
}

test "a place on a border is in the square to its north or east" {
  expect square_of(28.25, 76) == Square { row: 0, column: 0 }
  expect square_of(28.499999, 76.249999) == Square { row: 0, column: 0 }
  expect square_of(28.5, 76.25) == Square { row: 1, column: 1 }
}

test "a place just past an edge is off the map" {
  expect square_of(28.249999, 76.1) is none and square_of(28.3, 75.999999) is none
  expect square_of(29, 76.1) is none and square_of(28.3, 77.5) is none
}

test "a square holds its own center" (grid: Grid, square: Square) {
  inside = Square { row: square.row % grid.row_count, column: square.column % grid.column_count }
  expect grid.square_at(grid.center(inside)) == inside
}

expect Point.rounded(28.64683351, 77.3160322) == Point { latitude: 28.646834, longitude: 77.316032 }
expect Point.rounded(90.1, 77.0) is none and Point.rounded(28.0, 1e300) is none
