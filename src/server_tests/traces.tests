// GET /trace: its steps, its smoke, its paths and its percents.
import json
import keys
import tasks
import server/scenarios { Reply }
import /src/main { with_server }
import ./helpers/atlas { add_region, at_monitor }
import ./helpers/fortnight
import ./helpers/scene {
  Layout, Winds, add_account, add_grid, add_monitor, admin, before_six, get_trace, lines_of,
  november, report_smoke, six, small_layout, upload_winds,
}

with scenarios
with Keys, keys.KeyChecks = scene.test_keys()

// The air moves east by a square in the hour from 06:00, and by a quarter of one in the hour
// before. So it was in column 3 at 05:00, and at 04:00 a quarter of it was in column 2.
fn set_up_westerly() {
  _ = add_grid(admin())
  _ = add_monitor(admin())
  upload_winds(six, small_layout.everywhere(east: 6.78))
  upload_winds("2025-11-01T05:00:00Z", small_layout.everywhere(east: 1.7))
}

fn rows_of_path(reply: Reply, path: Int) -> Text {
  lines_of(reply, "paths.{path}.waypoints", "square.row").join(" ")
}

// ## Steps

test "a trace accounts for all of the air at each step, and shows its path" {
  with_server(() => {
    set_up_westerly()
    reply = get_trace(3, at: "2025-11-01T06:45:00Z")
    expect reply.int_at("whole") == 1_000_000 and reply.int_at("steps.size") == 4
    expect reply.json_at("steps.0.squares") == `[{"row":1,"column":4,"share":1000000}]`
    expect reply.json_at("steps.2.squares")
      == `[{"row":1,"column":3,"share":750000},{"row":1,"column":2,"share":250000}]`
    expect reply.json_at("steps.3")
      == `{"hour":"2025-11-01T03:00:00.000Z","squares":[],"left_map":0,"missing_data":1000000,"percents":{"regions":[],"elsewhere":0,"left_map":0,"missing_data":100}}`

    expect reply.int_at("paths.size") == 1 and reply.text_at("paths.0.ends") == "missing_data"
    expect reply.text_at("paths.0.waypoints.2.hour") == "2025-11-01T04:00:00.000Z"
    expect reply.json_at("paths.0.waypoints.2.square")
      == `{"row":1,"column":3,"center":{"latitude":28.625000,"longitude":76.875000}}`
  })
}

test "a trace needs a grid that has the monitor, and uses only that grid's winds" {
  with_server(() => {
    expect get_trace(2).status() == 404
    set_up_westerly()
    expect get_trace(0).status() == 400 and get_trace(121).status() == 400
    _ = add_monitor(admin(), (19.07, 72.87))
    expect get_trace(48, of: "grid=1&monitor=2").text_at("code") == "off_map"

    _ = add_grid(admin(), "another")
    expect get_trace(48, of: "grid=2&monitor=1").int_at("steps.1.missing_data") == 1_000_000
  })
}

test "no speck of air stands still in a steady wind, to meet a fire from days before" {
  (north, hours_back) = each((-3.0, 48), (3.0, 48), (-1.5, 120))
  with_server(() => {
    atlas.add_map()
    for back in 0..hours_back {
      upload_winds(before_six(back), atlas.layout.everywhere(north: north))
    }

    expect report_smoke(before_six(hours_back), at_monitor).status() == 201
    reply = get_trace(hours_back)
    expect reply.json_at("smoke") == "[]" and reply.int_at("smoke_count") == 0
    expect reply.json_at("steps.{hours_back}.squares") == "[]"
    expect lines_of(reply, "paths", "ends share") == ["left_map 1000000"]
  })
}

test "the last of the air leaves home about when it should, and alike on any date" {
  with_server(() => {
    atlas.add_map()
    for back in -24..48 {
      upload_winds(before_six(back), atlas.layout.everywhere(north: -3.0))
    }

    for back in 0..=48 {
      expect report_smoke(before_six(back), at_monitor).status() == 201
    }

    (reply, next_day) = (get_trace(48), get_trace(48, at: november(2)))
    expect 19 <= reply.int_at("smoke_count") <= 25
    expect lines_of(next_day, "steps", "squares left_map")
      == lines_of(reply, "steps", "squares left_map")
    expect lines_of(next_day, "paths", "ends share") == lines_of(reply, "paths", "ends share")
    expect rows_of_path(next_day, 0) == rows_of_path(reply, 0)
  })
}

// ## Smoke

test "a trace has only the smoke that was seen while the air was there" {
  with_server(() => {
    set_up_westerly()
    beside_path = report_smoke("2025-11-01T04:00:00Z", (28.6, 76.6)).int_at("id")
    on_path = report_smoke("2025-11-01T05:59:59Z", (28.6, 76.8)).int_at("id")
    at_home = report_smoke("2025-11-01T06:59:59Z", (28.6, 77.2)).int_at("id")
    for (seen_at, longitude) in [
      ("2025-11-01T03:59:59Z", 76.8),
      ("2025-11-01T06:00:00Z", 76.8),
      ("2025-11-01T05:30:00Z", 76.6),
      ("2025-10-31T05:30:00Z", 76.8),
      ("2025-11-01T07:00:00Z", 77.2),
      ("2025-11-01T05:30:00Z", 60.0),
    ] {
      expect report_smoke(seen_at, (28.6, longitude)).status() == 201
    }

    reply = get_trace(2, at: "2025-11-01T06:45:00Z")
    expect reply.int_at("smoke.size") == 3 and reply.int_at("smoke.2.report.id") == beside_path
    expect reply.json_at("smoke.2.met")
      == `{"hours_back":2,"square":{"row":1,"column":2},"share":250000}`
    expect reply.json_at("paths.0.smoke_report_ids") == "[{on_path},{at_home}]"
  })
}

test "in a light wind, a trace meets yesterday's fire at home, and not one from five days before" {
  with_server(() => {
    atlas.add_map()
    for back in 0..=120 {
      upload_winds(before_six(back), atlas.layout.everywhere(north: -1.5))
    }

    expect report_smoke(before_six(120), at_monitor).status() == 201
    yesterday = report_smoke(before_six(24), at_monitor).int_at("id")

    reply = get_trace(120)
    expect reply.int_at("smoke_count") == 1
    expect lines_of(reply, "smoke", "report.id") == ["{yesterday}"]
    expect 1240 <= reply.int_at("smoke.0.met.share") <= 1340
    expect reply.json_at("steps.120.squares") == "[]"
  })
}

test "smoke is listed by the air that it met, then by when it was seen, and then by id" {
  with_server(() => {
    set_up_westerly()
    expect get_trace(2).int_at("smoke_count") == 0
    for (seen_at, longitude) in [
      ("2025-11-01T04:00:00Z", 76.6),
      ("2025-11-01T06:10:00Z", 77.2),
      ("2025-11-01T05:30:00Z", 76.8),
      ("2025-11-01T04:30:00Z", 76.8),
      ("2025-11-01T05:30:00Z", 76.9),
      ("2025-11-01T05:30:00Z", 76.6),
    ] {
      _ = report_smoke(seen_at, (28.6, longitude))
    }

    reply = get_trace(2)
    expect reply.int_at("smoke_count") == 5 and reply.int_at("smoke.size") == 5
    expect List.filled_by(5, i => reply.int_at("smoke.{i}.report.id")) == [3, 5, 2, 4, 1]
  })
}

test "a trace sees a report whole or not at all, while it's being removed" {
  with_server(() => {
    set_up_westerly()
    for second in 0..3 {
      _ = report_smoke("2025-11-01T05:30:0{second}Z", (28.6, 76.8))
    }

    replies = simulate(only: [], () => tasks.map_index(4, i => {
      if i % 2 == 0 { get_trace(2) } else { admin().delete("/smoke-reports/{i}") }
    }))

    expect replies.map(reply => reply.status()) == [200, 204, 200, 204]
    for reply in [replies[0], replies[2]] {
      ids = List.filled_by(reply.int_at("smoke.size"), i => reply.int_at("smoke.{i}.report.id"))
      expect ids.has(2) and reply.int_at("smoke_count") == ids.size
      expect reply.json_at("paths.0.smoke_report_ids") == json.encode(ids)
    }
  })
}

// ## Paths

const tall_layout = Layout {
  south: 28.0,
  west: 76.7,
  square_degrees: 0.2,
  row_count: 9,
  column_count: 1,
}

fn add_tall_grid(monitor_latitude: F64) {
  expect add_grid(admin(), "tall", tall_layout).status() == 201
  expect add_monitor(admin(), (monitor_latitude, 76.8)).status() == 201
}

// The first `north` is for rows 0 to 4 of the tall grid, and the second for the rest.
fn split_winds(below: F64, above: F64) -> Winds {
  var winds = tall_layout.everywhere(north: below)
  for row in 5..9 { winds.north[row][0] = above }
  winds
}

test "a path has its own air's route and smoke, though a trickle joins it from a larger one" {
  with_server(() => {
    add_tall_grid(28.9)
    upload_winds(six, tall_layout.everywhere(north: -2.47))
    for back in [1, 3] { upload_winds(before_six(back), split_winds(12.36, -12.36)) }
    upload_winds(before_six(2), split_winds(-12.37, 12.36))
    south = report_smoke(before_six(2), (28.5, 76.8)).int_at("id")
    north = report_smoke(before_six(2), (29.5, 76.8)).int_at("id")

    reply = get_trace(4)
    expect lines_of(reply, "paths", "share smoke_report_ids")
      == ["599798 [{south}]", "400202 [{north}]"]
    expect rows_of_path(reply, 0) == "4 4 2 4 2" and rows_of_path(reply, 1) == "4 5 7 5 7"
  })
}

test "in a steady wind, a far path sets out at once, and doesn't linger with the rest of the air" {
  with_server(() => {
    add_tall_grid(28.1)
    for back in 0..7 {
      upload_winds(before_six(back), tall_layout.everywhere(north: -1.55))
    }

    reply = get_trace(7)
    expect rows_of_path(reply, 0) == "0 0 0 0 1 1 1 1"
    expect rows_of_path(reply, 1) == "0 1 1 2 2 3 3 4"
  })
}

// ## Percents

fn set_up_north_and_home() {
  atlas.add_map()
  expect add_region("North", atlas.north).int_at("id") == 1
  expect add_region("Home", [(28.7, 76.7), (28.7, 76.9), (28.9, 76.9), (28.9, 76.7)]).int_at("id")
    == 2
}

// Each region is an id and its percent.
fn percents_json(
  in_regions: [(Int, Int)],
  elsewhere: Int = 0,
  left_map: Int = 0,
  missing_data: Int = 0,
) -> Text {
  items = in_regions.map(((id, percent)) => "\{\"id\":{id},\"percent\":{percent}}")
  lost = "\"left_map\":{left_map},\"missing_data\":{missing_data}"
  "\{\"regions\":[{items.join(",")}],\"elsewhere\":{elsewhere},{lost}}"
}

test "a campaigner's trace names every region, and calm air stays in one" {
  with_server(() => {
    set_up_north_and_home()
    for hour in [5, 6] { upload_winds(november(1, hour), atlas.layout.everywhere()) }

    reply = get_trace(2, client: add_account("cy", "campaigner"))
    expect reply.json_at("regions") == `[{"id":1,"name":"North"},{"id":2,"name":"Home"}]`
    for back in 0..3 {
      expect reply.json_at("steps.{back}.percents")
        == `{"regions":[{"id":1,"percent":0},{"id":2,"percent":100}],"elsewhere":0,"left_map":0,"missing_data":0}`
    }
  })
}

test "each step says what percent of the air was in each region" {
  with_server(() => {
    set_up_north_and_home()
    upload_winds(six, atlas.layout.everywhere(north: -1.55))
    upload_winds(november(1, 5), atlas.layout.everywhere())
    reply = get_trace(2)
    expect reply.json_at("steps.0.percents") == percents_json([(1, 0), (2, 100)])
    expect reply.json_at("steps.1.percents") == percents_json([(1, 25), (2, 75)])
    expect reply.json_at("steps.2.percents") == percents_json([(1, 25), (2, 75)])
  })
}

test "air that has left the map is in no region" {
  with_server(() => {
    set_up_north_and_home()
    for hour in [5, 6] {
      upload_winds(november(1, hour), atlas.layout.everywhere(north: -3.09))
    }

    reply = get_trace(2)
    expect reply.json_at("steps.1.percents") == percents_json([(1, 50), (2, 50)])
    expect reply.json_at("steps.2.percents") == percents_json([(1, 50), (2, 25)], left_map: 25)
  })
}

test "a region's percent is of all of its squares, and each still has its share" {
  with_server(() => {
    set_up_north_and_home()
    upload_winds(six, atlas.layout.everywhere(east: 2.71, north: -6.18))
    upload_winds(november(1, 5), atlas.layout.everywhere())
    reply = get_trace(2)
    expect reply.json_at("steps.1.squares")
      == `[{"row":2,"column":0,"share":500000},{"row":2,"column":1,"share":500000}]`
    expect reply.json_at("steps.1.percents") == percents_json([(1, 100), (2, 0)])
  })
}

test "air outside the regions is elsewhere, until an hour without winds stops it" {
  with_server(() => {
    set_up_north_and_home()
    upload_winds(six, atlas.layout.everywhere(north: 3.09))
    reply = get_trace(2)
    expect reply.json_at("steps.1.percents") == percents_json([(1, 0), (2, 50)], elsewhere: 50)
    expect reply.json_at("steps.2.percents") == percents_json([(1, 0), (2, 0)], missing_data: 100)
  })
}

test "air that meets a gap in a region is no longer in it" {
  with_server(() => {
    set_up_north_and_home()
    upload_winds(six, atlas.layout.everywhere(north: -3.09))
    var with_gaps = atlas.layout.everywhere(north: 0.62)
    with_gaps.north[2] = [none, none, none]
    upload_winds(november(1, 5), with_gaps)
    expect get_trace(2).json_at("steps.2.percents")
      == percents_json([(1, 0), (2, 45)], elsewhere: 5, missing_data: 50)
  })
}

fn expect_same_but_for_regions(reply: Reply, other: Reply) {
  for field in ["paths", "smoke", "smoke_count"] {
    expect reply.json_at(field) == other.json_at(field)
  }

  for back in 0..3 {
    for field in ["hour", "squares", "left_map", "missing_data"] {
      expect reply.json_at("steps.{back}.{field}") == other.json_at("steps.{back}.{field}")
    }
  }
}

test "a removed region's air is elsewhere, and the rest of the trace stays as it was" {
  with_server(() => {
    set_up_north_and_home()
    for hour in [5, 6] {
      upload_winds(november(1, hour), atlas.layout.everywhere(north: -3.09))
    }

    _ = report_smoke("2025-11-01T05:30:00Z", (29.0, 76.8))
    with_both = get_trace(2)
    expect with_both.int_at("smoke_count") == 1

    _ = admin().delete("/regions/1")
    with_home = get_trace(2)
    expect with_home.json_at("regions") == `[{"id":2,"name":"Home"}]`
    expect with_home.json_at("steps.2.percents") == percents_json([(2, 25)], 50, left_map: 25)
    expect_same_but_for_regions(with_home, with_both)

    _ = admin().delete("/regions/2")
    with_none = get_trace(2)
    expect with_none.json_at("regions") == "[]"
    expect with_none.json_at("steps.2.percents") == percents_json([], 75, left_map: 25)
    expect_same_but_for_regions(with_none, with_both)
  })
}

test "percents add up to 100, and a tie goes to the lowest id, and to a region before the rest" {
  with_server(() => {
    set_up_north_and_home()
    upload_winds(six, atlas.layout.everywhere(north: -0.28))
    reply = get_trace(2)
    expect reply.json_at("steps.1.squares")
      == `[{"row":1,"column":1,"share":955000},{"row":2,"column":1,"share":45000}]`
    expect reply.json_at("steps.1.percents") == percents_json([(1, 5), (2, 95)])

    _ = admin().delete("/regions/1")
    expect get_trace(2).json_at("steps.1.percents") == percents_json([(2, 96)], elsewhere: 4)
  })
}

test "a tie goes to elsewhere before left_map, and to left_map before missing_data" {
  with_server(() => {
    atlas.add_map()
    upload_winds(six, atlas.layout.everywhere(north: -6.46))
    reply = get_trace(2)
    expect lines_of(reply, "steps", "left_map missing_data") == ["0 0", "45000 0", "45000 955000"]
    expect reply.json_at("steps.1.percents") == percents_json([], elsewhere: 96, left_map: 4)
    expect reply.json_at("steps.2.percents") == percents_json([], left_map: 5, missing_data: 95)
  })
}

test "percents agree with the squares' shares as winds change, and use only their grid's regions" {
  with_server(() => {
    _ = fortnight.upload(seed: 1)
    fortnight.add_regions()
    expect add_region("on the other grid", atlas.home).status() == 201
    for day in [2, 6, 10, 12, 18] {
      fortnight.expect_percents(get_trace(60, november(day), fortnight.grid_and_monitor).body)
    }
  })
}

test "a trace sees the regions of one moment, while one takes another's place" {
  with_server(() => {
    set_up_north_and_home()
    for hour in [5, 6] {
      upload_winds(november(1, hour), atlas.layout.everywhere(north: -3.09))
    }

    before = get_trace(2)
    replies = simulate(only: [], () => tasks.map_index(3, i => {
      if i != 1 { return get_trace(2) }
      expect admin().delete("/regions/1").status() == 204
      add_region("Hills", atlas.north)
    }))

    expect replies.map(reply => reply.status()) == [200, 201, 200]
    for reply in [replies[0], replies[2]] {
      names = lines_of(reply, "regions", "id name")
      expect reply.json_at("steps.2.percents") == match names.join(", ") {
        "1 North, 2 Home" => percents_json([(1, 50), (2, 25)], left_map: 25)
        "2 Home" => percents_json([(2, 25)], elsewhere: 50, left_map: 25)
        "2 Home, 3 Hills" => percents_json([(2, 25), (3, 50)], left_map: 25)
        else => panic("the grid never had those regions")
      }

      expect_same_but_for_regions(reply, before)
    }
  })
}
