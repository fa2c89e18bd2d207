import random
import ./samples { at }

// Its centers are at the whole degrees from 0 to 4.
const layout = Grid { south: -0.5, west: -0.5, square_degrees: 1, row_count: 5, column_count: 5 }

// Each place is a latitude and a longitude.
fn inside(places: [(Int, Int)]) -> List<Square> {
  points = places.map(((latitude, longitude)) => {
    Point.rounded(F64(latitude), F64(longitude)) else panic("not on the globe")
  })

  Outline { places: points }.squares_on(layout)
}

test "a center on an outline is inside on the south and the west, and outside on the other sides" {
  expect inside([(1, 1), (1, 3), (3, 3), (3, 1)]) == [at(1, 1), at(1, 2), at(2, 1), at(2, 2)]
  expect inside([(0, 0), (0, 2), (2, 0)]) == [at(0, 0), at(0, 1), at(1, 0)]
}

test "a line through a corner crosses once if the outline goes on, and not if it turns back" {
  expect inside([(0, 2), (2, 4), (4, 2), (2, 0)])
    == [at(1, 1), at(1, 2), at(2, 0), at(2, 1), at(2, 2), at(2, 3), at(3, 1), at(3, 2)]
}

test "an outline may span the globe, miss the grid, enclose nothing or go round twice" {
  expect inside([(-90, -180), (-90, 180), (90, 180), (90, -180)]).size == 25
  expect inside([(0, 9), (4, 9), (2, 12)]).is_empty()
  expect inside([(0, 0), (2, 2), (4, 4)]).is_empty() and inside([(1, 1), (1, 1), (1, 1)]).is_empty()
  expect inside([(0, 0), (0, 4), (4, 0), (0, 0), (0, 4), (4, 0)]).is_empty()
}

// With whole degrees, many edges and corners fall on a center.
test "an outline that's cut in two gives each of its squares to exactly one part" (seed: u64) {
  var rng = random.new(seed)
  (south, north) = (rng.below(3) - 1, 3 + rng.below(3))
  cut = List.filled_by(north - south + 1, i => (south + i, rng.below(5)))
  west = inside(cut + [(north, -1), (south, -1)])
  east = inside(cut.reversed() + [(south, 6), (north, 6)])
  expect (west + east).sorted_by(square => (square.row, square.column))
    == inside([(south, -1), (south, 6), (north, 6), (north, -1)])
}
