// One hour's winds over a grid.
import json { Json }
import ./grid { Grid, Square }

pub type Hundredths = Decimal(2)

// In meters a second. The limit is above any real wind, and keeps out the numbers that weather
// files use for a gap, such as -999.
pub type Speed = Hundredths where -150 <= it <= 150

pub fn rounded_speed(meters_per_second: F64) -> Speed? {
  Speed.of(try Hundredths.from_float(meters_per_second, :half_even))
}

// Where the air is going, so a wind from the northwest has a positive east and a negative north.
pub data Wind is Json { east: Speed, north: Speed }

// Four bytes for each square, row by row: east and then north, in centimeters a second, as signed
// 16-bit numbers with the low byte first. The database has the same bytes, so that a year of winds
// needs no parsing.
pub data WindField { bytes: List<u8> }

// Both numbers are this in a square that has no data.
const gap: u16 = 0x8000

// The wind that's saved at this position, counting row by row. A gap is out of a speed's range.
pub spec fn WindField.saved(self, position: Int) -> Wind? {
  Wind {
    east: try saved_speed(@bytes, 4 * position),
    north: try saved_speed(@bytes, 4 * position + 2),
  }
}

spec fn saved_speed(bytes: [u8], start: Int) -> Speed? {
  if start < 0 or start + 2 > bytes.size { return none }
  bits = Int(bytes[start]) + 256 * Int(bytes[start + 1])
  units = if bits < 0x8000 { bits } else { bits - 0x10000 }
  if units.abs() <= 15_000 { Hundredths.units(units) } else { none }
}

// Takes the winds row by row.
pub fn WindField.of(winds: [Wind?]) -> WindField {
  // Every wind reads back as it was, and a gap as a gap.
  claim result.bytes.size == 4 * winds.size
  claim every position, wind in winds { result.saved(position) == wind }

  var bytes = List<u8>()
  for wind in winds {
    bytes.put_le16(if wind is some(known) { u16.wrap(known.east.units) } else { gap })
    bytes.put_le16(if wind is some(known) { u16.wrap(known.north.units) } else { gap })
  }

  WindField { bytes }
}

pub fn WindField.at(self, grid: Grid, square: Square) -> Wind? {
  claim result == @saved(square.row * grid.column_count + square.column)

  start = 4 * (square.row * grid.column_count + square.column)
  Wind { east: try @speed_at(start), north: try @speed_at(start + 2) }
}

fn WindField.speed_at(self, start: Int) -> Speed? {
  claim result == saved_speed(@bytes, start)

  bits = @bytes.le16(start) else panic("a wind field has every square of its grid")
  if bits == gap { return none }
  Speed.of(Hundredths.units(i16.wrap(bits))) else panic("a saved speed is in range")
}
