// Finds the squares that an outline encloses.
import ./grid { Grid, Point, Square }

// Straight edges join the places in order, and the last to the first.
pub data Outline { places: List<Point> }

// A line due east from the center crosses the edge from `a` to `b`. An edge includes its southern
// end but not its northern, and one through the center isn't crossed.
spec fn is_crossed(center: Point, a: Point, b: Point) -> Bool {
  (y, ay, by) = (center.latitude.units, a.latitude.units, b.latitude.units)

  // At the center's latitude, the edge's longitude is a weighted mean of those of its ends.
  min(ay, by) <= y < max(ay, by)
    and a.longitude.units * (by - y).abs() + b.longitude.units * (y - ay).abs()
      > center.longitude.units * (by - ay).abs()
}

pub spec fn Outline.encloses(self, center: Point) -> Bool {
  crossings = range_list(0, @places.size).count(i => {
    is_crossed(center, @places[i], @places[if i == @places.size - 1 { 0 } else { i + 1 }])
  })

  crossings % 2 == 1
}

// Returns the squares whose centers are inside, by row and then by column.
pub fn Outline.squares_on(self, layout: Grid) -> List<Square> {
  claim every square: Square {
    result.has(square) == (layout.has(square) and @encloses(layout.center(square)))
  }

  claim every i in 1..result.size {
    (result[i - 1].row, result[i - 1].column) < (result[i].row, result[i].column)
  }

  var squares = List<Square>()
  for row in 0..layout.row_count {
    for column in 0..layout.column_count {
      square = Square { row, column }
      if @has(layout.center(square)) { squares.push(square) }
    }
  }

  squares
}

fn Outline.has(self, center: Point) -> Bool {
  claim result == @encloses(center)

  var is_inside = false
  for i, place in @places {
    next = @places[if i + 1 < @places.size { i + 1 } else { 0 }]
    if passes_east_of(center, place, next) { is_inside = not is_inside }
  }

  is_inside
}

fn passes_east_of(center: Point, a: Point, b: Point) -> Bool {
  claim result == is_crossed(center, a, b)

  (south, north) = if a.latitude <= b.latitude { (a, b) } else { (b, a) }
  south.latitude <= center.latitude < north.latitude
    and (center.longitude - south.longitude).units * (north.latitude - south.latitude).units
      < (north.longitude - south.longitude).units * (center.latitude - south.latitude).units
}
