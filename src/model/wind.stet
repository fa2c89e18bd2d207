// One hour's winds over a grid.
import json { Json }
import ./grid { Grid, Square }

pub type Hundredths = Decimal(2)

// In meters a second. The limit is above any real wind, and keeps out the numbers that weather
// files use for a gap, such as -999.
pub type Speed = Hundredths where -150 <= it <= 150

pub fn rounded_speed(meters_per_second: F64) -> Speed? {
  Speed.of(try Hundredths.from_float(meters_per_second, :half_even))
}

// Where the air is going, so a wind from the northwest has a positive east and a negative north.
pub data Wind is Json { east: Speed, north: Speed }

// Four bytes for each square, row by row: east and then north, in centimeters a second, as signed
// 16-bit numbers with the low byte first. The database has the same bytes, so that a year of winds
// needs no parsing.
pub data WindField { bytes: List<u8> }

// Both numbers are this in a square that has no data.
const gap: u16 = 0x8000

// Takes the winds row by row.
pub fn WindField.of(winds: [Wind?]) -> WindField {
  var bytes = List<u8>()
  for wind in winds {
    bytes.put_le16(if wind is some(known) { u16.wrap(known.east.units) } else { gap })
    bytes.put_le16(if wind is some(known) { u16.wrap(known.north.units) } else { gap })
  }

  WindField { bytes }
}

pub fn WindField.at(self, grid: Grid, square: Square) -> Wind? {
  start = 4 * (square.row * grid.column_count + square.column)
  Wind { east: try @speed_at(start), north: try @speed_at(start + 2) }
}

fn WindField.speed_at(self, start: Int) -> Speed? {
  bits = @bytes.le16(start) else panic("a wind field has every square of its grid")
  if bits == gap { return none }
  Speed.of(Hundredths.units(i16.wrap(bits))) else panic("a saved speed is in range")
}
