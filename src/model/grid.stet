// The map: a grid of squares whose sides follow lines of latitude and longitude, as the winds from
// weather models do. Rows count from the south and columns from the west, both from 0.
import json { Json }
import sql { Row }

// Degrees are exact, so that a place on a border is always in the same square.
pub type Degrees = Decimal(6)
pub type Latitude = Degrees where -90 <= it <= 90
pub type Longitude = Degrees where -180 <= it <= 180
pub type SquareDegrees = Degrees where 0.01 <= it <= 2

pub const max_side = 120
pub type Side = Int where 1 <= it <= max_side

pub data Grid is Json, Row {
  south: Latitude,
  west: Longitude,
  square_degrees: SquareDegrees,
  row_count: Side,
  column_count: Side,
}
  where fits_on_globe(south, west, square_degrees, row_count, column_count),
    "must lie between 85° south and 85° north, and not cross 180° east"

// Near a pole, a square would have almost no width.
fn fits_on_globe(
  south: Latitude,
  west: Longitude,
  size: SquareDegrees,
  row_count: Side,
  column_count: Side,
) -> Bool {
  south >= -85 and south + size * row_count <= 85 and west + size * column_count <= 180
}

pub data Point is Json, Row { latitude: Latitude, longitude: Longitude }

// A phone gives more places than we keep. A millionth of a degree is about 11 cm.
pub fn Point.rounded(latitude: F64, longitude: F64) -> Point? {
  Point {
    latitude: try Latitude.of(try Degrees.from_float(latitude, :half_even)),
    longitude: try Longitude.of(try Degrees.from_float(longitude, :half_even)),
  }
}

pub type Index = Int where 0 <= it < max_side
pub data Square is Json { row: Index, column: Index }

pub fn Grid.has(self, square: Square) -> Bool {
  square.row < @row_count and square.column < @column_count
}

// Returns none for a row and a column that are off the map.
pub fn Grid.square(self, row: Int, column: Int) -> Square? {
  if 0 <= row < @row_count and 0 <= column < @column_count { Square { row, column } } else { none }
}

// A square has its south and west borders, and its neighbors have the other two.
pub spec fn Grid.covers(self, square: Square, point: Point) -> Bool {
  size = @square_degrees.units
  square.row * size <= point.latitude.units - @south.units < (square.row + 1) * size
    and square.column * size <= point.longitude.units - @west.units < (square.column + 1) * size
}

pub fn Grid.square_at(self, point: Point) -> Square? {
  claim every square: Square {
    (result == square) == (@has(square) and @covers(square, point))
  }

  size = @square_degrees.units
  @square(
    (point.latitude - @south).units.floor_div(size),
    (point.longitude - @west).units.floor_div(size),
  )
}

pub fn Grid.center(self, square: Square) -> Point {
  require @has(square)
  claim @covers(square, result)

  size = @square_degrees.units
  Point {
    latitude: @south + Degrees.units(square.row * size + size / 2),
    longitude: @west + Degrees.units(square.column * size + size / 2),
  }
}
