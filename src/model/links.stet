// Links a square to the squares upwind an hour earlier. Slide the square back against its wind for
// an hour, and it lies over as many as four squares. Its air came from each of those in proportion
// to the area that it covers.
import ./grid { Grid, Square }
import ./wind { Speed, Wind }

// Air is counted in whole parts per million, so that shares can add up exactly.
pub const whole = 1_000_000
pub type Share = Int where 0 <= it <= whole

// The size of a side, in centimeters.
type Length = Int where 1 <= it <= 100_000_000

// A grid with the size of its squares on the ground. They get narrower toward the poles.
pub type Ground { pub readonly grid: Grid, height: Length, widths: List<Length> }
  where widths.size == grid.row_count

const centimeters_per_degree = 11_119_500.0

pub fn Ground.new(grid: Grid) -> Ground {
  height = F64(grid.square_degrees) * centimeters_per_degree
  widths = List.filled_by(grid.row_count, row => {
    latitude = F64(grid.center(Square { row, column: 0 }).latitude)
    rounded_length(height * latitude.to_radians().cos())
  })

  Ground { grid, height: rounded_length(height), widths }
}

fn rounded_length(centimeters: F64) -> Length {
  centimeters.round().to_int(1, 100_000_000) else panic("a grid stays away from the poles")
}

// Where the air that fills a square was an hour earlier, as a row and a column in thousandths.
pub data Upwind { row: Int, column: Int }

pub fn Ground.upwind(self, square: Square, wind: Wind) -> Upwind {
  require @grid.has(square)

  Upwind {
    row: square.row * 1000 - drift(wind.north, @height),
    column: square.column * 1000 - drift(wind.east, @widths[square.row]),
  }
}

// How far an hour of wind carries the air, in thousandths of a side.
fn drift(speed: Speed, side: Length) -> Int {
  claim (result * side - speed.units * 3600 * 1000).abs() < side

  speed.units * 3_600_000 / side
}

// The air that came from one square, which may be off the map.
pub data Link { row: Int, column: Int, share: Share }

// How much of a square the air covered an hour earlier, in millionths.
pub spec fn Upwind.overlap(self, row: Int, column: Int) -> Int {
  max(0, 1000 - (row * 1000 - @row).abs()) * max(0, 1000 - (column * 1000 - @column).abs())
}

// How much of the air these links draw from one square.
pub spec fn drawn_from(found: [Link], row: Int, column: Int) -> Int {
  found.sum(link => if link.row == row and link.column == column { Int(link.share) } else { 0 })
}

// Millionths of a part, which are added to a portion before it's rounded down. If that were always
// a half, a single part would go the same way every hour: it would stand still in a light wind, and
// race ahead in a stronger one. So each step of a trace has its own nudge, and a part that should
// move in three hours of ten does so.
pub type Nudge = Int where 0 <= it < 1_000_000

// A stride has to spread the nudges evenly, over any run of hours or over one hour in every few. So
// as a fraction of a million, it mustn't be close to a simple one, such as 1/3 or 3/10. Many would
// do, but each rounds small shares differently, so a new one would change old traces by some parts.
pub fn nudge_after(nudge: Nudge) -> Nudge { (nudge + 295_201) % 1_000_000 }

// A share this large is cut at the nearest part, which is closest to the truth. If it moves at
// all, ten parts or more go each hour, so its roundings don't keep leaning one way.
const large_share = 10_000

// Divides a share of the air in `square` among the squares that it came from. Some links may get
// nothing.
pub fn Ground.links(self, square: Square, wind: Wind, share: Share, nudge: Nudge) -> [Link; 4] {
  require @grid.has(square)
  claim never panics
  claim result.sum(link => link.share) == share

  // Each link gets its exact portion, to within one part.
  claim every link in result {
    portion = share * @upwind(square, wind).overlap(link.row, link.column)
    (link.share * 1_000_000 - portion).abs() < 1_000_000
  }

  // So does each square, which rules out two links to one square and none to another.
  claim every row: Int {
    every column: Int {
      portion = share * @upwind(square, wind).overlap(row, column)
      (drawn_from(result, row, column) * 1_000_000 - portion).abs() < 1_000_000
    }
  }

  // No air is ever said to have come from downwind.
  claim every link in result {
    if link.share > 0 {
      (wind.east < 0 or link.column <= square.column)
        and (wind.east > 0 or link.column >= square.column)
        and (wind.north < 0 or link.row <= square.row)
        and (wind.north > 0 or link.row >= square.row)
    }
  }

  origin = @upwind(square, wind)
  (row, column) = (origin.row.floor_div(1000), origin.column.floor_div(1000))
  (to_north, to_east) = (origin.row.floor_mod(1000), origin.column.floor_mod(1000))

  // Lay the four portions end to end, and round the three cuts between them alike.
  added = if share >= large_share { 500_000 } else { nudge }
  first = cut(share, to_north * (1000 - to_east), added)
  second = cut(share, to_north * 1000, added)
  third = cut(share, to_north * 1000 + (1000 - to_north) * to_east, added)

  // Each link's overlap is the distance between its two cuts.
  prove origin.overlap(row, column) == (1000 - to_north) * (1000 - to_east)
  prove origin.overlap(row, column + 1) == (1000 - to_north) * to_east
  prove origin.overlap(row + 1, column) == to_north * (1000 - to_east)
  prove origin.overlap(row + 1, column + 1) == to_north * to_east
  [
    Link { row, column, share: share - third },
    Link { row, column: column + 1, share: third - second },
    Link { row: row + 1, column, share: first },
    Link { row: row + 1, column: column + 1, share: second - first },
  ]
}

// So many millionths of the share, in whole parts.
fn cut(share: Share, millionths: Int, nudge: Nudge) -> Int {
  (share * millionths + nudge) / 1_000_000
}
