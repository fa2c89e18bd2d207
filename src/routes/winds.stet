// An analyst uploads a grid's winds, an hour at a time, and anyone can see the links that they
// make.
import error
import json { Json }
import sql { Row }
import server/db { Tx }
import server/http { SignedIn, Staff }
import server/verbs { Verbs }
import /src/access
import /src/model/air { Air, Weather }
import /src/model/grid { Grid, Index }
import /src/model/hours { Hour, Time }
import /src/model/links { Ground }
import /src/model/wind { Speed, Wind, WindField }
import ./grids
import ./views { AirView }

pub fn add_routes(edit router: http.Router<Text>) {
  router.with(http.Options { max_body: 2 << 20 }, group => {
    group.change("PUT /grids/:id/winds/:hour", upload)
  })

  router.query("GET /grids/:id/links", show_links)
}

// Each has the grid's rows from south to north, and each row runs from west to east.
type Speeds = List<List<F64?>>
data Upload is Json { east: Speeds, north: Speeds }

fn upload(analyst: Staff<Text>, edit tx: Tx, id: Int, hour: Time, sent: Upload) {
  error.check(hours.hour_of(hour).start() == hour, "winds are for a whole hour of UTC")
  layout = grids.layout_of(edit tx, id)
  east = checked_speeds("east", sent.east, layout)
  north = checked_speeds("north", sent.north, layout)
  field = WindField.of(List.filled_by(east.size, i => wind_of(east[i], north[i])))
  tx.execute("""
    insert into {access.winds_for_analyst(analyst)} (grid_id, hour, field)
    values ({id}, {hour}, {field.bytes})
    on conflict (grid_id, hour) do update set field = excluded.field
    """)
}

fn wind_of(east: Speed?, north: Speed?) -> Wind? { Wind { east: try east, north: try north } }

// Returns a speed for every square, row by row.
fn checked_speeds(name: Str, rows: Speeds, layout: Grid) -> List<Speed?> {
  if rows.size != layout.row_count or rows.any(row => row.size != layout.column_count) {
    fail error.with_field(
      error.bad_request("must have {layout.row_count} rows of {layout.column_count} speeds"),
      name,
    )
  }

  var speeds = List<Speed?>()
  for i, row in rows {
    for j, sent in row {
      speeds.push(match sent {
        some(speed) => error.check_field(
          "{name}[{i}][{j}]",
          wind.rounded_speed(speed),
          "must be from -150 to 150 meters a second, or null",
        )
        none => none
      })
    }
  }

  speeds
}

data SavedField is Row { hour: Moment, field: List<u8> }

// Returns those of the hours from `first` to `last` that have been uploaded.
pub fn load(edit tx: Tx, grid_id: Int, first: Hour, last: Hour) -> Map<Hour, WindField> {
  var fields = Map<Hour, WindField>()
  for saved in take tx.all<SavedField>("""
    select hour, field from {access.winds()}
    where grid_id = {grid_id} and hour between {first.start()} and {last.start()}
    """) {
    fields[hours.hour_of(saved.hour)] = WindField { bytes: saved.field }
  }

  fields
}

pub data LinksQuery is http.Query { hour: Time, row: Index, column: Index }

// Shows where a square's air was an hour earlier.
fn show_links(_: SignedIn<Text>, edit tx: Tx, id: Int, query: LinksQuery) -> AirView {
  layout = grids.layout_of(edit tx, id)
  square = layout.square(query.row, query.column)
    else fail error.bad_request("that square isn't on the grid")

  hour = hours.hour_of(query.hour)
  weather = Weather { ground: Ground(layout), fields: load(edit tx, id, hour, hour) }
  views.of_air(Air.arriving(square, hour).hour_before(weather))
}
