test "each square's wind reads back, and so does a gap" (winds: [Wind?; 6]) {
  layout = Grid { south: 28, west: 76, square_degrees: 1, row_count: 2, column_count: 3 }
  field = WindField.of(winds)
  for row in 0..2 {
    for column in 0..3 {
      expect field.at(layout, Square { row, column }) == winds[row * 3 + column]
    }
  }
}

expect rounded_speed(-3.14159) == -3.14
expect rounded_speed(-999.0) is none and rounded_speed(9.96921e36) is none
