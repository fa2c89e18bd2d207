// How the air and its squares are shown in a reply.
import json { Json }
import /src/model/air { Air }
import /src/model/grid { Grid, Index, Point, Square }

pub data SquareShare is Json { row: Index, column: Index, share: Int }

// Every square that holds any of the air is listed, largest share first, so a reader can add them
// up.
pub data AirView is Json {
  hour: Moment,
  squares: List<SquareShare>,
  left_map: Int,
  missing_data: Int,
}

// It has the step's hour and losses, and each of its squares with the right share.
pub spec fn AirView.shows(self, step: Air) -> Bool {
  step.hour.starts_at(@hour)
    and @left_map == step.left_map
    and @missing_data == step.missing_data
    and @squares.size == step.shares.size
    and (every each in @squares {
      step.shares.get(Square { row: each.row, column: each.column }) == each.share
    })
    and every square, share in step.shares {
      @squares.has(SquareShare { row: square.row, column: square.column, share })
    }
}

pub fn of_air(step: Air) -> AirView {
  claim result.squares.sum(each => each.share) + result.left_map + result.missing_data == 1_000_000
  claim result.shows(step)

  var squares = step.shares.map((square, share) => {
    SquareShare { row: square.row, column: square.column, share }
  })

  squares.sort_by(each => (-each.share, each.row, each.column))
  AirView {
    hour: step.hour.start(),
    squares,
    left_map: step.left_map,
    missing_data: step.missing_data,
  }
}

// A square, with the center to draw it at.
pub data MapSquare is Json { row: Index, column: Index, center: Point }

pub spec fn MapSquare.on_grid(self) -> Square { Square { row: @row, column: @column } }

pub fn of_square(layout: Grid, square: Square) -> MapSquare {
  claim result.on_grid() == square and layout.has(square) and layout.covers(square, result.center)

  MapSquare { row: square.row, column: square.column, center: layout.center(square) }
}
