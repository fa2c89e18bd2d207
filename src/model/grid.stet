// The map: a grid of squares whose sides follow lines of latitude and longitude, as the winds from
// weather models do. Rows count from the south and columns from the west, both from 0.
import json { Json }
import sql { Row }

// Degrees are exact, so that a place on a border is always in the same square.
pub type Degrees = Decimal(6)
pub type Latitude = Degrees where -90 <= it <= 90
pub type Longitude = Degrees where -180 <= it <= 180
pub type SquareDegrees = Degrees where 0.01 <= it <= 2

pub const max_side = 120
pub type Side = Int where 1 <= it <= max_side

pub data Grid is Json, Row {
  south: Latitude,
  west: Longitude,
  square_degrees: SquareDegrees,
  row_count: Side,
  column_count: Side,
}
  where fits_on_globe(south, west, square_degrees, row_count, column_count),
    "must lie between 85° south and 85° north, and not cross 180° east"

// Near a pole, a square would have almost no width.
fn fits_on_globe(
  south: Latitude,
  west: Longitude,
  size: SquareDegrees,
  row_count: Side,
  column_count: Side,
) -> Bool {
  south >= -85 and south + size * row_count <= 85 and west + size * column_count <= 180
}
