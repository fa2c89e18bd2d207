// Its squares are 27.80 km high. Those in row 1 are 24.40 km wide.
const plain = Grid { south: 28.25, west: 76, square_degrees: 0.25, row_count: 3, column_count: 6 }

fn links_of_delhi(
  east: Speed,
  north: Speed,
  share: Share = whole,
  nudge: Nudge = 0,
) -> List<(Int, Int, Int)> {
  found = Ground(plain).links(Square { row: 1, column: 4 }, Wind { east, north }, share, nudge)
  found.filter(link => link.share > 0).map(link => (link.row, link.column, Int(link.share)))
}

test "in a calm, the air was where it is" { expect links_of_delhi(0, 0) == [(1, 4, whole)] }

test "a wind from the northwest brings air from the northwest" {
  // In an hour it goes 12.2 km east, which is half a square, and 6.98 km south, which is 0.251.
  expect links_of_delhi(3.39, -1.94)
    == [(1, 3, 374_500), (1, 4, 374_500), (2, 3, 125_500), (2, 4, 125_500)]
}

test "a strong wind reaches past the next square, and off the map" {
  // 61 km is two and a half squares.
  expect links_of_delhi(-16.95, 0) == [(1, 6, 500_000), (1, 7, 500_000)]
}

test "over evenly spread nudges, a single part goes to each square as often as it should" {
  var times = Map<(Int, Int), Int>()
  for nudge in 0..1_000_000 by 500 {
    for (row, column, share) in links_of_delhi(3.39, -1.94, 1, nudge) {
      times.get_or_insert((row, column), 0) += share
    }
  }

  expect times == Map.of_pairs([((1, 3), 749), ((1, 4), 749), ((2, 3), 251), ((2, 4), 251)])
}

test "squares are half as wide at 60 degrees" {
  ground = Ground(Grid { south: 59.5, west: 0, square_degrees: 1, row_count: 1, column_count: 1 })
  expect ground.height == 11_119_500 and ground.widths == [5_559_750]
}

test "every grid can be measured" (layout: Grid) {
  ground = Ground(layout)
  expect ground.widths.all(width => width <= ground.height)
}
