// Links a square to the squares upwind an hour earlier. Slide the square back against its wind for
// an hour, and it lies over as many as four squares. Its air came from each of those in proportion
// to the area that it covers.
import ./grid { Grid, Square }
import ./wind { Speed, Wind }

// Air is counted in whole parts per million, so that shares can add up exactly.
pub const whole = 1_000_000
pub type Share = Int where 0 <= it <= whole

// The size of a side, in centimeters.
type Length = Int where 1 <= it <= 100_000_000

// A grid with the size of its squares on the ground. They get narrower toward the poles.
pub type Ground { pub readonly grid: Grid, height: Length, widths: List<Length> }
  where widths.size == grid.row_count

const centimeters_per_degree = 11_119_500.0

pub fn Ground.new(grid: Grid) -> Ground {
  height = F64(grid.square_degrees) * centimeters_per_degree
  widths = List.filled_by(grid.row_count, row => {
    latitude = F64(grid.center(Square { row, column: 0 }).latitude)
    rounded_length(height * latitude.to_radians().cos())
  })

  Ground { grid, height: rounded_length(height), widths }
}

fn rounded_length(centimeters: F64) -> Length {
  centimeters.round().to_int(1, 100_000_000) else panic("a grid stays away from the poles")
}

// Where the air that fills a square was an hour earlier, as a row and a column in thousandths.
pub data Upwind { row: Int, column: Int }

pub fn Ground.upwind(self, square: Square, wind: Wind) -> Upwind {
  require @grid.has(square)

  Upwind {
    row: square.row * 1000 - drift(wind.north, @height),
    column: square.column * 1000 - drift(wind.east, @widths[square.row]),
  }
}

// How far an hour of wind carries the air, in thousandths of a side.
fn drift(speed: Speed, side: Length) -> Int {
  claim (result * side - speed.units * 3600 * 1000).abs() < side

  speed.units * 3_600_000 / side
}

// The air that came from one square, which may be off the map.
pub data Link { row: Int, column: Int, share: Share }

// How much of a square the air covered an hour earlier, in millionths.
pub spec fn Upwind.overlap(self, row: Int, column: Int) -> Int {
  max(0, 1000 - (row * 1000 - @row).abs()) * max(0, 1000 - (column * 1000 - @column).abs())
}

// How much of the air these links draw from one square.
pub spec fn drawn_from(found: [Link], row: Int, column: Int) -> Int {
  found.sum(link => if link.row == row and link.column == column { Int(link.share) } else { 0 })
}

// Divides a share of the air in `square` among the squares that it came from. Some links may get
// nothing.
pub fn Ground.links(self, square: Square, wind: Wind, share: Share) -> [Link; 4] {
  require @grid.has(square)
  claim never panics
  claim result.sum(link => link.share) == share

  // Each link gets its exact portion, to within one part.
  claim every link in result {
    portion = share * @upwind(square, wind).overlap(link.row, link.column)
    (link.share * 1_000_000 - portion).abs() < 1_000_000
  }

  // So does each square, which rules out two links to one square and none to another.
  claim every row: Int {
    every column: Int {
      portion = share * @upwind(square, wind).overlap(row, column)
      (drawn_from(result, row, column) * 1_000_000 - portion).abs() < 1_000_000
    }
  }

  // No air is ever said to have come from downwind.
  claim every link in result {
    if link.share > 0 {
      (wind.east < 0 or link.column <= square.column)
        and (wind.east > 0 or link.column >= square.column)
        and (wind.north < 0 or link.row <= square.row)
        and (wind.north > 0 or link.row >= square.row)
    }
  }

  origin = @upwind(square, wind)
  (row, column) = (origin.row.floor_div(1000), origin.column.floor_div(1000))
  (to_north, to_east) = (origin.row.floor_mod(1000), origin.column.floor_mod(1000))
  (south, north) = split(share, to_north)
  (southwest, southeast) = split(south, to_east)
  (northwest, northeast) = split(north, to_east)

  proof rounded_twice(share, 1000 - to_north, south, 1000 - to_east, southwest)
  proof rounded_twice(share, 1000 - to_north, south, to_east, southeast)
  proof rounded_twice(share, to_north, north, 1000 - to_east, northwest)
  proof rounded_twice(share, to_north, north, to_east, northeast)

  // Each link's overlap is the product of the two fractions that its share was split by.
  prove origin.overlap(row, column) == (1000 - to_north) * (1000 - to_east)
  prove origin.overlap(row, column + 1) == (1000 - to_north) * to_east
  prove origin.overlap(row + 1, column) == to_north * (1000 - to_east)
  prove origin.overlap(row + 1, column + 1) == to_north * to_east
  [
    Link { row, column, share: southwest },
    Link { row, column: column + 1, share: southeast },
    Link { row: row + 1, column, share: northwest },
    Link { row: row + 1, column: column + 1, share: northeast },
  ]
}

// The second piece is so many thousandths of the share, to the nearest part, and the first is the
// rest.
fn split(share: Share, thousandths: Int) -> (Share, Share) {
  require 0 <= thousandths < 1000

  second = (share * thousandths + 500) / 1000
  (share - second, second)
}

// Two roundings to the nearest part are out by less than one part.
proof fn rounded_twice(share: Int, first: Int, strip: Int, second: Int, piece: Int) {
  require 0 <= second <= 1000
  require (strip * 1000 - share * first).abs() <= 500, (piece * 1000 - strip * second).abs() <= 500
  claim (piece * 1_000_000 - share * (first * second)).abs() < 1_000_000
}
