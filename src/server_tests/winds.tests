// Uploading winds, and the links that they make.
import keys
import server/scenarios { Reply }
import /src/main { with_server }
import ./helpers/scene { Winds, add_account, add_grid, admin, six, small_layout, upload_winds }

with scenarios
with Keys, keys.KeyChecks = scene.test_keys()

fn delhi_links(hour: Str = six) -> Reply {
  admin().get("/grids/1/links?hour={hour}&row=1&column=4")
}

test "an hour's winds link a square to those upwind, and can be corrected" {
  with_server(() => {
    _ = add_grid(admin())
    expect delhi_links().body
      == `{"hour":"2025-11-01T05:00:00.000Z","squares":[],"left_map":0,"missing_data":1000000}`

    // In an hour, 3.39 m/s is half a square.
    upload_winds(six, small_layout.everywhere(east: 3.39))
    expect delhi_links().json_at("squares")
      == `[{"row":1,"column":3,"share":500000},{"row":1,"column":4,"share":500000}]`

    upload_winds(six, small_layout.everywhere(east: -10.17))
    expect delhi_links().body
      == `{"hour":"2025-11-01T05:00:00.000Z","squares":[{"row":1,"column":5,"share":500000}],"left_map":500000,"missing_data":0}`

    expect delhi_links("2025-11-01T07:00:00Z").int_at("missing_data") == 1_000_000
    expect admin().get("/grids/1/links?hour={six}&row=3&column=4").status() == 400
  })
}

test "each square gets its own wind, with rows from the south and columns from the west" {
  with_server(() => {
    _ = add_grid(admin())
    var winds = small_layout.everywhere()
    winds.north[0][2] = -1.94
    winds.east[1][4] = 6.78
    winds.east[2][1] = none
    upload_winds(six, winds)
    for row in 0..3 {
      for column in 0..6 {
        expect admin().get("/grids/1/links?hour={six}&row={row}&column={column}").json_at("squares")
          == match (row, column) {
            (0, 2) => `[{"row":0,"column":2,"share":749000},{"row":1,"column":2,"share":251000}]`
            (1, 4) => `[{"row":1,"column":3,"share":1000000}]`
            (2, 1) => "[]"
            else => "[\{\"row\":{row},\"column\":{column},\"share\":1000000}]"
          }
      }
    }
  })
}

test "a square with half of a wind has none" {
  with_server(() => {
    _ = add_grid(admin())
    upload_winds(six, small_layout.everywhere(east: 3.0, north: none))
    expect delhi_links().int_at("missing_data") == 1_000_000
  })
}

test "winds are refused whole if they don't fit the grid, the hour or the weather" {
  with_server(() => {
    good = small_layout.everywhere(east: 1.0, north: 1.0)
    upload_winds(six, good, expected_status: 404)
    _ = add_grid(admin())
    upload_winds(six, good, client: add_account("ann", "volunteer"), expected_status: 403)
    upload_winds("2025-11-01T06:30:00Z", good, expected_status: 400)
    for bad in [
      small_layout.everywhere(east: -999.0, north: 1.0),
      small_layout.everywhere(east: -999.0, north: none),
      Winds { ..good, north: good.north.map(row => row + row) },
      Winds { ..good, north: good.north + good.north },
    ] {
      upload_winds(six, bad, expected_status: 400)
    }

    expect delhi_links().int_at("missing_data") == 1_000_000
  })
}
