// How the air and its squares are shown in a reply.
import json { Json }
import /src/model/air { Air }
import /src/model/grid { Grid, Index, Point, Square }

pub data SquareShare is Json { row: Index, column: Index, share: Int }

// Every square that holds any of the air is listed, largest share first, so a reader can add them
// up.
pub data AirView is Json {
  hour: Moment,
  squares: List<SquareShare>,
  left_map: Int,
  missing_data: Int,
}

pub fn of_air(step: Air) -> AirView {
  claim result.squares.sum(each => each.share) + result.left_map + result.missing_data == 1_000_000
  claim result.left_map == step.left_map and result.missing_data == step.missing_data

  var squares = step.shares.map((square, share) => {
    SquareShare { row: square.row, column: square.column, share }
  })

  squares.sort_by(each => (-each.share, each.row, each.column))
  AirView {
    hour: step.hour.start(),
    squares,
    left_map: step.left_map,
    missing_data: step.missing_data,
  }
}

// A square, with the center to draw it at.
pub data MapSquare is Json { row: Index, column: Index, center: Point }

pub fn of_square(layout: Grid, square: Square) -> MapSquare {
  MapSquare { row: square.row, column: square.column, center: layout.center(square) }
}
