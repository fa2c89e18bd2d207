// These tests run the real server. scene.tests has their helpers.
import json
import sql
import tasks
import url
import server/access_test { Customer }
import server/db { Schema }
import server/scenarios { Reply, TestClient, anonymous, wait }
import server/test_db
import ./server_tests/helpers/fortnight
import ./server_tests/helpers/atlas { Morning, add_region, at_monitor, expect_no_ranking, run_of }
import ./server_tests/helpers/scene {
  add_account, add_grid, add_monitor, add_readings, admin, before_six, november, six,
  get_comparison, get_trace, lines_of, report_smoke, small_layout, upload_winds, Layout, Speeds,
  Winds,
}

with scenarios
with Keys, KeyChecks = scene.test_keys()

// The database has had `migrations` and then `inserts`, and the server does the rest as it starts.
pub fn with_server(migrations: [db.Step] = all_migrations, inserts: [Sql] = [], steps: fn()) {
  test_db.run(main, migrations, inserts: inserts, steps)
}

pub const all_migrations: List<db.Step> = database.Migrations.steps

// The migrations of the last version that didn't have this table, index or rule.
pub fn migrations_before(name: Str) -> List<db.Step> {
  first = all_migrations.find_where(step => step.statement().with_placeholders().contains(name))
    else panic("no migration has that name in it")

  copy all_migrations[..first]
}

// ## Comparisons

// The day is calm, except in the hour of its one reading.
fn add_day(day: Int, east: F64, pm25: Str) {
  for later in -11..=12 {
    winds = small_layout.everywhere(east: if later == 0 { east } else { 0.0 })
    upload_winds(november(day, 6 + later), winds)
  }

  _ = add_readings([(november(day), pm25)])
}

// On the first five days, dirty air comes from the next square west. On the next five, clean air
// comes from the east. Each day has one reading, so ask for `min_hours=1`.
fn set_up_ten_days() {
  _ = add_grid(admin())
  _ = add_monitor(admin())
  for day in 1..=5 { add_day(day, 6.78, "250") }
  for day in 6..=10 { add_day(day, -6.78, "40") }
}

test "a comparison finds where the dirty and the clean air had been" {
  with_server(() => {
    set_up_ten_days()
    reply = get_comparison("&min_hours=1", hours_back: 1)
    expect reply.int_at("bad_days") == 5 and reply.int_at("clean_days") == 5
    west = `{"row":1,"column":3,"center":{"latitude":28.625000,"longitude":76.875000}}`
    expect reply.json_at("dirty_squares")
      == "[\{\"square\":{west},\"score\":1.0000,\"chance\":0.2000,\"bad_days\":5,\"clean_days\":0}]"
    expect reply.int_at("clean_squares.size") == 1
      and reply.int_at("clean_squares.0.square.column") == 5

    expect get_comparison("&min_hours=1&min_days=6", hours_back: 1).json_at("dirty_squares") == "[]"
    expect get_comparison("&min_hours=1&bad_above=250", hours_back: 1).int_at("bad_days") == 0
  })
}

test "many hours of four days aren't five days" {
  with_server(() => {
    set_up_ten_days()
    for hour in 7..12 {
      upload_winds(november(2, hour), small_layout.everywhere(east: 6.78))
      _ = add_readings([(november(2, hour), "250")])
    }

    add_day(11, 0.0, "250")  // It's the fifth bad day, but its air stays at home.
    reply = get_comparison("&min_hours=1", hours_back: 1, first_day: "2025-11-02")
    expect reply.int_at("days.0.hours_measured") == 6 and reply.int_at("bad_days") == 5
    expect reply.int_at("clean_squares.size") == 1
    expect reply.json_at("dirty_squares") == "[]"
  })
}

test "a day without winds is listed but not compared, and its hours count once each" {
  with_server(() => {
    set_up_ten_days()

    // The day runs from the hour that begins at 00:30 in Delhi to the one that begins at 23:30.
    _ = add_readings([
      ("2025-11-19T18:59:00Z", "999"),
      ("2025-11-19T19:00:00Z", "10"),
      ("2025-11-19T19:59:00Z", "30"),
      ("2025-11-20T18:59:00Z", "80"),
      ("2025-11-20T19:00:00Z", "999"),
    ])

    reply =
      get_comparison("&min_hours=1", hours_back: 1, first_day: "2025-11-20", last_day: "2025-11-20")
    expect reply.int_at("days.size") == 1 and reply.int_at("days.0.hours_measured") == 2
    expect reply.json_at("days.0.mean_pm25") == "50.00"
    expect reply.text_at("days.0.worst_hour") == "2025-11-20T18:00:00.000Z"
    expect reply.json_at("days.0.is_compared") == "false"
    month = get_comparison("&min_hours=1", hours_back: 1)
    expect month.int_at("clean_days") == 5 and month.int_at("days.size") == 13
  })
}

test "each day reaches the winds of the days before it, and only its own monitor's readings" {
  with_server(() => {
    _ = add_grid(admin())
    _ = add_monitor(admin())
    _ = add_monitor(admin())
    for day in 1..=3 {
      for hour in 0..24 { upload_winds(november(day, hour), small_layout.everywhere()) }
    }

    // These are the first hours of two days, and the last hour of the second.
    _ = add_readings([(november(1, 19), "9"), (november(2, 19), "9"), (november(3, 18), "9")])
    within = get_comparison(hours_back: 20)
    expect within.int_at("days.0.missing_data") == 0 and within.int_at("days.1.missing_data") == 0
    beyond = get_comparison(hours_back: 45)
    expect beyond.int_at("days.0.missing_data") == 1_000_000
    expect beyond.int_at("days.1.missing_data") == 41_667  // Only its first hour reaches too far.
    expect get_comparison(of: "grid=1&monitor=2").json_at("days") == "[]"
  })
}

// A comparison holds a moving window of winds and of reports, while a trace loads its own afresh.
test "a comparison agrees with the traces of its hours, as winds change and days are skipped" {
  set_time_limit(2m)
  with_server(() => {
    days = fortnight.upload(seed: 1).map(day => day.traced())
    fortnight.add_regions()
    fires = fortnight.add_fires(seed: 2)
    of = fortnight.grid_and_monitor
    for hours_back in [1, 7, 24, 25, 60] {
      strict = get_comparison("&top=99", hours_back, of: of).body
      fortnight.expect_regions(strict, days, fires, hours_back)
      by_default = json.decode<fortnight.Comparison>(strict)
      expect by_default == fortnight.comparison_from(days, hours_back, 16, 20_000)

      expected = fortnight.comparison_from(days, hours_back, 1, 500_000)
      expect not expected.dirty_squares.is_empty() and not expected.clean_squares.is_empty()
      if hours_back >= 24 {
        expect expected.days.any(day => day.is_compared and day.left_map > 0)
      }

      lax = "&min_hours=1&max_missing=500000"
      expect json.decode<fortnight.Comparison>(
        get_comparison("{lax}&top=99", hours_back, of: of).body
      ) == expected

      first_only = get_comparison("{lax}&top=1", hours_back, of: of).body
      fortnight.expect_regions(first_only, days, fires, hours_back)
      top = json.decode<fortnight.Comparison>(first_only)
      expect top.dirty_squares == expected.dirty_squares[..1]
      expect top.clean_squares == expected.clean_squares[..1]
    }
  })
}

test "by default, a day is bad over 60, and the air is followed for 48 hours" {
  with_server(() => {
    _ = add_grid(admin())
    _ = add_monitor(admin())

    // The first day's first 11 hours have under 48 hours of winds behind them.
    for hour in 7..79 { upload_winds(november(1, hour), small_layout.everywhere()) }

    _ = add_readings([(november(3, 5), "60"), (november(3, 6), "60"), (november(4, 6), "60.01")])
    reply = admin().get("/comparison?grid=1&monitor=1&first_day=2025-11-01&last_day=2025-11-30")
    expect reply.json_at("days.0.is_bad") == "false" and reply.json_at("days.1.is_bad") == "true"
    expect reply.int_at("days.0.missing_data") == 458_334
    expect admin().get("/trace?grid=1&monitor=1&at={november(3)}").int_at("steps.size") == 49
  })
}

test "a comparison refuses too few days, and a period that's backward or over a year" {
  with_server(() => {
    _ = add_grid(admin())
    _ = add_monitor(admin())
    expect get_comparison("&min_days=4").status() == 400
    expect get_comparison(first_day: "2025-12-01").status() == 400
    expect get_comparison(first_day: "2024-11-30").status() == 200
    expect get_comparison(first_day: "2024-11-29").status() == 400
    expect get_comparison(first_day: "1970-01-01", last_day: "1970-01-01").status() == 200
    expect get_comparison(first_day: "0000-01-01", last_day: "0000-01-01").status() == 400
  })
}

// ## Gaps

// Days 1 to 6 are bad and days 7 to 12 are clean. Wherever their winds are known, they're the same.
fn set_up_twelve_days(on_clean_days: Morning, has_clean_reading: fn(Int) -> Bool) {
  atlas.add_map()
  atlas.upload_days(run_of(6, :northerly) + run_of(6, on_clean_days))
  atlas.measure(1, 6, atlas.bad)
  atlas.measure(7, 12, atlas.clean, has_clean_reading)
}

fn expect_clean_days(reply: Reply, hours_measured: Int, missing_data: Int, is_compared: Bool) {
  expect reply.int_at("days.size") == 12
  for day in 6..12 {
    expect reply.int_at("days.{day}.hours_measured") == hours_measured
    expect reply.int_at("days.{day}.missing_data") == missing_data
    expect reply.json_at("days.{day}.is_compared") == "{is_compared}"
  }
}

test "a lost hour of winds on each clean day blames no square, unless the caller lets it in" {
  with_server(() => {
    set_up_twelve_days(:gap, _ => true)
    for (reply, missing_data) in [
      (get_comparison(), 83_334),
      (get_comparison(hours_back: 1), 41_667),
      (get_comparison("&max_missing=83333"), 83_334),
    ] {
      expect_no_ranking(reply, 6, 0)
      expect_clean_days(reply, 24, missing_data, false)
    }

    lax = get_comparison("&max_missing=83334")
    expect lax.int_at("bad_days") == 6 and lax.int_at("clean_days") == 6
    expect lax.json_at("dirty_squares") == atlas.only_north(6, "0.1667")
    expect lax.json_at("clean_squares") == "[]"
  })
}

test "an hour without a reading still counts toward a day's air, and its missing data" {
  has_winds = each(true, false)
  with_server(() => {
    set_up_twelve_days(if has_winds { :northerly } else { :gap }, hour => hour != 6 and hour != 7)
    reply = get_comparison()
    expect_no_ranking(reply, 6, if has_winds { 6 } else { 0 })
    expect_clean_days(reply, 22, if has_winds { 0 } else { 83_334 }, has_winds)
  })
}

test "a day needs readings in 16 hours, or in as many as the caller asks for" {
  with_server(() => {
    set_up_twelve_days(:northerly, hour => hour >= 9)
    expect_no_ranking(get_comparison(), 6, 0)
    expect_clean_days(get_comparison(), 15, 0, false)
    expect_no_ranking(get_comparison("&min_hours=15"), 6, 6)

    atlas.measure(7, 12, atlas.clean, hour => hour == 8)
    expect_no_ranking(get_comparison(), 6, 6)
    expect_clean_days(get_comparison(), 16, 0, true)
    expect_no_ranking(get_comparison("&min_hours=24"), 6, 0)
  })
}

test "by default, a day may lose 20,000 parts of its air, and no more" {
  with_server(() => {
    atlas.add_map(Layout { ..atlas.layout, square_degrees: 0.25 })
    atlas.upload_days(run_of(2, :calm))
    atlas.measure(1, 2, atlas.clean)

    // The air of 06:00 comes partly from the north, where the wind of 05:00 is a gap.
    var with_gap = atlas.layout.everywhere()
    with_gap.north[2][1] = none
    for (day, north) in [(1, -3.71), (2, -3.72)] {
      upload_winds(november(day, 6), atlas.layout.everywhere(north: north))
      upload_winds(november(day, 5), with_gap)
    }

    reply = get_comparison()
    expect reply.int_at("days.0.missing_data") == 20_000
      and reply.int_at("days.1.missing_data") == 20_042
    expect reply.json_at("days.0.is_compared") == "true"
    expect reply.json_at("days.1.is_compared") == "false"
  })
}

test "min_hours is from 1 to 24, and max_missing from 0 to 500,000" {
  with_server(() => {
    atlas.add_map()
    for good in ["min_hours=1", "min_hours=24", "max_missing=0", "max_missing=500000"] {
      expect get_comparison("&{good}").status() == 200
    }

    for bad in ["0", "25", "", "16.5", "all"] {
      expect get_comparison("&min_hours={bad}").status() == 400
    }

    for bad in ["-1", "500001", "", "0.02", "none"] {
      expect get_comparison("&max_missing={bad}").status() == 400
    }
  })
}

// ## The map's edge

test "when the clean days' air steps off the map, each of them says how much, and still counts" {
  with_server(() => {
    atlas.add_map(Layout { ..atlas.layout, south: 28.7 })
    atlas.add_twenty_days(on_bad_days: :easterly, on_clean_days: :southerly)
    for (hours_back, lost) in [(6, 250_000), (1, 41_667)] {
      expect lines_of(
        get_comparison(hours_back: hours_back),
        "days",
        "left_map missing_data is_compared",
      ) == List.filled_by(20, i => "{if atlas.is_clean(i + 1) { lost } else { 0 }} 0 true")
    }

    expect ranked_squares(get_comparison(hours_back: 6)) == ["0 2 1.0000 0.0500"]
  })
}

// ## Thin evidence

test "one clean day isn't enough to blame a square" {
  with_server(() => {
    atlas.add_map()
    atlas.upload_days(run_of(20, :northerly) + run_of(1, :calm))
    atlas.measure(1, 20, atlas.bad)
    atlas.measure(21, 21, atlas.clean)
    reply = get_comparison()
    expect_no_ranking(reply, 20, 1)
    expect reply.int_at("days.size") == 21
  })
}

test "four bad days aren't enough to call a square clean" {
  with_server(() => {
    atlas.add_map()
    atlas.upload_days(run_of(4, :calm) + run_of(8, :northerly))
    atlas.measure(1, 4, atlas.bad)
    atlas.measure(5, 12, atlas.clean)
    expect_no_ranking(get_comparison(), 4, 8)
  })
}

test "squares are ranked once five days of each kind have been compared" {
  with_server(() => {
    atlas.add_map()
    atlas.upload_days(run_of(5, :northerly) + run_of(5, :calm))
    atlas.measure(1, 5, atlas.bad)
    atlas.measure(6, 9, atlas.clean)
    expect_no_ranking(get_comparison(), 5, 4)

    // A day that's only listed doesn't make up the five.
    atlas.measure(10, 10, atlas.clean, hour => hour == 6)
    expect_no_ranking(get_comparison(), 5, 4)

    atlas.measure(10, 10, atlas.clean)
    reply = get_comparison()
    expect reply.json_at("dirty_squares") == atlas.only_north(5, "0.2000")
    expect reply.json_at("clean_squares") == "[]"
  })
}

// ## Regions

fn region_names(query: Str = "") -> List<Text> {
  reply = admin().get("/grids/1/regions{query}")
  List.filled_by(reply.int_at("items.size"), i => reply.text_at("items.{i}.name"))
}

test "a region has the squares inside its outline, and only an analyst adds or removes one" {
  with_server(() => {
    atlas.add_map()
    north = `{"id":1,"name":"North","squares":[{"row":2,"column":0},{"row":2,"column":1},{"row":2,"column":2}]}`
    home = `{"id":2,"name":"Home","squares":[{"row":1,"column":1}]}`
    corner = `{"id":3,"name":"Corner","squares":[{"row":0,"column":0}]}`
    expect atlas.add_regions().map(reply => reply.body) == [north, home, corner]

    cy = add_account("cy", "campaigner")
    for client in [add_account("ann", "volunteer"), cy] {
      expect add_region("East", atlas.southeast, client: client).status() == 403
      expect client.delete("/regions/1").status() == 403
    }

    expect cy.get("/grids/1/regions").json_at("items") == "[{north},{home},{corner}]"
    next = cy.get("/grids/1/regions?limit=2").text_at("next")
    expect region_names("?limit=2") == ["North", "Home"]
    expect cy.get("/grids/1/regions?after={next}").json_at("items") == "[{corner}]"

    expect admin().delete("/regions/2").status() == 204
    expect admin().delete("/regions/2").status() == 404
    expect region_names() == ["North", "Corner"]
  })
}

test "a region needs a grid, 3 to 1,000 places on the globe, and a square" {
  with_server(() => {
    expect add_region("Home", atlas.home).status() == 404
    expect admin().get("/grids/1/regions").status() == 404
    atlas.add_map()
    padded = atlas.home + List.filled(996, atlas.home[0])
    expect add_region("Home", atlas.home[..2]).status() == 400
    expect add_region("Home", padded + [atlas.home[0]]).status() == 400
    expect add_region("Home", [(28.5, 76.5), (28.5, 76.55), (28.55, 76.5)]).status() == 400
    expect add_region("Home", atlas.home + [(91.0, 76.8)]).text_at("field") == "outline[4]"
    expect add_region("", atlas.home).status() == 400
    expect region_names().is_empty()
    expect add_region("Home", padded).json_at("squares") == `[{"row":1,"column":1}]`
  })
}

test "a region can't share a square or a name with another of its grid's" {
  with_server(() => {
    atlas.add_map()
    _ = atlas.add_regions()
    expect add_region("Other", atlas.home).status() == 409
    expect add_region("North", atlas.southeast).status() == 409

    // This has two free squares and Corner's. Once it's refused, its name and those two are free.
    expect add_region("South", [(28.5, 76.5), (28.5, 77.1), (28.7, 77.1), (28.7, 76.5)]).status()
      == 409
    expect add_region("South", atlas.southeast).status() == 201

    _ = add_grid(admin(), "another", atlas.layout)
    expect add_region("Home", atlas.home, grid_id: 2).status() == 201
    expect region_names() == ["North", "Home", "Corner", "South"]
  })
}

test "of ten requests at once for a square that was freed, exactly one gets it" {
  with_server(() => {
    atlas.add_map()
    _ = atlas.add_regions()
    expect admin().delete("/regions/2").status() == 204
    statuses = tasks.map_index(10, i => add_region("Home {i}", atlas.home).status())
    expect statuses.sorted() == [201] + List.filled(9, 409)
    expect region_names().size == 3
  })
}

test "two requests at once can't both take a name, or a grid's hundredth region" {
  with_server(() => {
    layout = Layout { south: 0.0, west: 0.0, square_degrees: 0.5, row_count: 1, column_count: 120 }
    _ = add_grid(admin(), "strip", layout)
    expect tasks.map_index(2, i => add_column("first", i)).sorted() == [201, 409]
    for column in 2..100 { expect add_column("{column}", column) == 201 }
    expect tasks.map_index(2, i => add_column("last {i}", 100 + i)).sorted() == [201, 409]
    expect region_names().size == 100

    _ = add_grid(admin(), "another", atlas.layout)
    expect add_region("Home", atlas.home, grid_id: 2).status() == 201
    expect admin().delete("/regions/50").status() == 204 and add_column("spare", 119) == 201
  })
}

fn add_column(name: Str, column: Int) -> Int {
  west = F64(column) / 2.0
  add_region(name, [(0.0, west), (0.0, west + 0.5), (1.0, west + 0.25)]).status()
}

// ## Comparing regions

test "each day says how long its air spent in every region" {
  with_server(() => {
    atlas.set_up(:calm)
    reply = get_comparison()
    expect reply.json_at("days.0.regions")
      == `[{"id":1,"minutes":7},{"id":2,"minutes":172},{"id":3,"minutes":0}]`
    expect reply.json_at("days.5.regions")
      == `[{"id":1,"minutes":0},{"id":2,"minutes":180},{"id":3,"minutes":0}]`

    // Neither a region that was removed nor another grid's is listed.
    _ = admin().delete("/regions/1")
    _ = add_grid(admin(), "another", atlas.layout)
    _ = add_region("North", atlas.north, grid_id: 2)
    expect get_comparison().json_at("days.0.regions")
      == `[{"id":2,"minutes":172},{"id":3,"minutes":0}]`
  })
}

fn region_fields(
  reply: Reply,
  fields: Str = "name bad_days clean_days bad_minutes clean_minutes score chance",
) -> List<Text> {
  lines_of(reply, "regions", fields)
}

fn ranked_squares(reply: Reply) -> List<Text> {
  fields = "square.row square.column score chance"
  lines_of(reply, "dirty_squares", fields) + lines_of(reply, "clean_squares", fields)
}

test "regions are listed by score, and one without enough days has none" {
  with_server(() => {
    atlas.set_up(:calm)
    expect region_fields(get_comparison("&top=1")) == [
      "North 5 0 7 0 1.0000 0.2000",
      "Home 5 5 172 180 -1.0000 0.2000",
      "Corner 0 0 0 0 null null",
    ]
    expect region_fields(get_comparison("&min_days=6"), "id name score chance")
      == ["2 Home -1.0000 0.2000", "1 North null null", "3 Corner null null"]
    expect ranked_squares(get_comparison()) == ["2 1 1.0000 0.2000"]

    for id in 1..=3 { _ = admin().delete("/regions/{id}") }
    reply = get_comparison()
    expect reply.json_at("regions") == "[]" and reply.json_at("days.0.regions") == "[]"
    expect ranked_squares(reply) == ["2 1 1.0000 0.2000"]
  })
}

test "a region that every day crossed is scored by how long the air stayed" {
  with_server(() => {
    atlas.set_up(:light_northerly)
    reply = get_comparison()
    expect_no_ranking(reply, 5, 5)
    expect region_fields(reply)[0] == "North 5 5 7 3 1.0000 0.2000"
  })
}

test "a region's smoke is the mean, over a kind of day's traces, of the air that met its reports" {
  with_server(() => {
    atlas.set_up(:light_northerly)
    for seen_at in ["2025-11-01T05:30:00Z", "2025-11-01T06:30:00Z", "2025-11-06T04:30:00Z"] {
      expect report_smoke(seen_at, (29.0, 76.8)).status() == 201
    }

    expect region_fields(get_comparison(), "name bad_smoke clean_smoke")
      == ["North 16666 4166", "Home 0 0", "Corner 0 0"]
  })
}

test "no region is scored on four clean days, and there's no mean of none" {
  clean_days = each(4, 0)
  with_server(() => {
    atlas.set_up(:calm, clean_days)
    expect region_fields(get_comparison())
      == if clean_days == 4 {
        ["North 5 0 7 0 null null", "Home 5 4 172 180 null null", "Corner 0 0 0 0 null null"]
      } else {
        ["North 5 0 7 null null null", "Home 5 0 172 null null null", "Corner 0 0 0 null null null"]
      }

    expect region_fields(get_comparison(), "bad_smoke clean_smoke")
      == List.filled(3, if clean_days == 4 { "0 0" } else { "0 null" })
  })
}

test "a day that isn't compared shows its minutes, but counts toward no score or chance" {
  with_server(() => {
    atlas.add_map()
    _ = atlas.add_regions()
    bad = run_of(3, :northerly) + [:light_northerly, :northerly, :southerly]
    clean: List<Morning> = [
      :gap,
      :southerly,
      :light_northerly,
      :southerly,
      :southerly,
      :calm,
      :southerly,
    ]
    atlas.upload_days(bad + clean)
    atlas.measure(1, 6, atlas.bad)
    atlas.measure(7, 13, atlas.clean)

    reply = get_comparison()
    expect reply.json_at("days.6.is_compared") == "false"
    expect reply.int_at("days.6.regions.1.minutes") == 172
    expect region_fields(reply) == [
      "North 5 1 5 0 0.7778 0.3334",
      "Home 6 6 172 174 -0.1944 0.8334",
      "Corner 0 0 0 0 null null",
    ]
    expect ranked_squares(reply) == ["2 1 0.6667 0.3334", "0 1 -0.5000 0.5000"]
  })
}

test "if bad days and clean ones alternate, even a perfect score may be chance" {
  with_server(() => {
    atlas.add_map()
    _ = atlas.add_regions()
    atlas.upload_days(List.filled_by(10, i => if i % 2 == 0 { Morning.northerly } else { :calm }))
    for day in 1..=10 {
      atlas.measure(day, day, if day % 2 == 1 { atlas.bad } else { atlas.clean })
    }

    reply = get_comparison()
    expect region_fields(reply, "name score chance")[0] == "North 1.0000 1.0000"
    expect ranked_squares(reply) == ["2 1 1.0000 1.0000"]
  })
}

test "a comparison sees a region whole or not at all, while regions are added and removed" {
  with_server(() => {
    atlas.set_up(:calm)
    replies = simulate(only: [], () => tasks.map_index(4, i => match i {
      1 => admin().delete("/regions/1")
      3 => add_region("East", atlas.southeast)
      else => get_comparison()
    }))

    expect replies.map(reply => reply.status()) == [200, 204, 200, 201]
    for reply in [replies[0], replies[2]] {
      shown = region_fields(reply, "id bad_minutes").sorted()
      expect shown.all(line => ["1 7", "2 172", "3 0", "4 0"].has(line))
      expect lines_of(reply, "days.4.regions", "id minutes") == shown
    }
  })
}

// ## Query names

fn expect_refused_name(reply: Reply, name: Str) {
  expect reply.status() == 400 and reply.text_at("field") == name
}

test "a mistyped query name is refused, and not taken for one that was left out" {
  with_server(() => {
    atlas.add_map()
    atlas.add_twenty_days()
    compare = "/comparison?grid=1&monitor=1&first_day=2025-11-01&last_day=2025-11-30&hours_back=6"
    trace = "/trace?grid=1&monitor=1&at=2025-11-01T06:00:00Z"
    for (target, name) in [
      ("{compare}&badabove=250", "badabove"),
      ("{compare}&bad_above=250&badabove=250", "badabove"),
      ("{trace}&hoursback=3", "hoursback"),
      ("{trace}&Hours_back=3", "Hours_back"),
      ("/smoke-reports?form=2025-11-01T00:00:00Z", "form"),
    ] {
      expect_refused_name(admin().get(target), name)
      expect anonymous().get(target).status() == 401
    }

    for name in ["bad_above", "bad%5Fabove"] {
      expect_no_ranking(admin().get("{compare}&{name}=250"), 0, 20)
    }

    expect admin().get("/grids?limit=1").status() == 200
    expect anonymous().get("/healthz?probe=1").status() == 200
  })
}

test "a request to remove an hour's readings doesn't remove the monitor, if its path is cut short" {
  with_server(() => {
    atlas.add_map()
    atlas.measure(1, 20, atlas.bad)
    one_hour = "from=2025-11-05T00:00:00Z&until=2025-11-05T01:00:00Z"
    expect admin().delete("/monitors/1?{one_hour}").status() == 400
    expect admin().get("/monitors/1/readings").int_at("items.size") == 480
    expect admin().delete("/monitors/1/readings?{one_hour}").status() == 204
    expect admin().get("/monitors/1/readings").int_at("items.size") == 479
  })
}

// A request that works, with every query name that its route takes. Each `after` is empty, which
// asks for the first page.
data Sample { method: Text, path: Text, query: Text = "", body: Text = "" }

fn sample_of_each_route() -> List<Sample> {
  (page, period) = ("limit=1&after=", "from={six}&until={november(2)}")
  place = `{"latitude":28.6,"longitude":77.1}`
  outline = `[{"latitude":28.5,"longitude":76.9},{"latitude":28.5,"longitude":77.2},{"latitude":28.7,"longitude":77}]`
  of_monitor = "grid=1&monitor=1&hours_back=1"
  limits = "bad_above=9&min_days=5&min_hours=1&max_missing=0&top=1"
  [
    Sample { method: "POST", path: "/accounts", body: `{"name":"bo","role":"analyst"}` },
    Sample { method: "POST", path: "/accounts/1/token" },
    Sample {
      method: "POST",
      path: "/grids",
      body: "\{\"name\":\"new\",\"layout\":{json.encode(small_layout)}}",
    },
    Sample { method: "GET", path: "/grids", query: page },
    Sample {
      method: "PUT",
      path: "/grids/1/winds/{six}",
      body: json.encode(atlas.layout.everywhere()),
    },
    Sample { method: "GET", path: "/grids/1/links", query: "hour={six}&row=1&column=1" },
    Sample {
      method: "POST",
      path: "/grids/1/regions",
      body: "\{\"name\":\"new\",\"outline\":{outline}}",
    },
    Sample { method: "GET", path: "/grids/1/regions", query: page },
    Sample { method: "POST", path: "/monitors", body: "\{\"name\":\"new\",\"place\":{place}}" },
    Sample { method: "GET", path: "/monitors", query: page },
    Sample {
      method: "POST",
      path: "/monitors/1/readings",
      body: "\{\"readings\":[\{\"taken_at\":\"{six}\",\"pm25\":1}]}",
    },
    Sample { method: "GET", path: "/monitors/1/readings", query: "{period}&{page}" },
    Sample {
      method: "POST",
      path: "/smoke-reports",
      body: "\{\"place\":{place},\"seen_at\":\"{six}\"}",
    },
    Sample { method: "GET", path: "/smoke-reports", query: "{period}&{page}" },
    Sample { method: "GET", path: "/trace", query: "{of_monitor}&at={six}" },
    Sample {
      method: "GET",
      path: "/comparison",
      query: "{of_monitor}&first_day=2025-11-01&last_day=2025-11-30&{limits}",
    },
    Sample { method: "DELETE", path: "/regions/1" },
    Sample { method: "DELETE", path: "/smoke-reports/1" },
    Sample { method: "DELETE", path: "/monitors/1/readings", query: period },
    Sample { method: "DELETE", path: "/monitors/1" },
  ]
}

fn Sample.names(self) -> List<Text> { url.parse_query(@query).map(param => param.name) }

fn Sample.send(self, client: TestClient, more: Str = "") -> Reply {
  client.call(@method, "{@path}?{@query}{more}", @body)
}

fn all_rows() -> List<List<Text?>> {
  test_db.rows("""
    select account::text from account union all select grid::text from grid
    union all select wind::text from wind union all select region::text from region
    union all select monitor::text from monitor union all select reading::text from reading
    union all select smoke_report::text from smoke_report order by 1
    """)
}

test "every route refuses each name that it doesn't take, and changes nothing" {
  with_server(() => {
    atlas.add_map()
    _ = atlas.add_regions()
    _ = report_smoke(six)
    samples = sample_of_each_route()
    known = Set.of(samples.flat_map(sample => sample.names()))
    for sample in samples {
      own = sample.names()
      slips = own.flat_map(name => [name.upper_ascii(), "{name} ", "{name}[]", name[1..]])
      before = all_rows()
      for name in known.keys() + slips + ["id", "धुआँ", "a&b=c", "limit%"] {
        if own.has(name) { continue }
        expect_refused_name(sample.send(admin(), "&{name.percent_encode()}=1"), name)
      }

      for empty in ["&x", "&x="] { expect_refused_name(sample.send(admin(), empty), "x") }
      expect sample.send(admin(), "&=1").status() == 400
      expect sample.send(anonymous(), "&x=1").status() == 401
      expect all_rows() == before
      expect 200 <= sample.send(admin()).status() <= 204
      if sample.method == "GET" {
        head = Sample { ..sample, method: "HEAD" }
        expect head.send(admin()).status() == 200 and head.send(admin(), "&x=1").status() == 400
      }
    }
  })
}

// ## Roles

fn set_up_team(name: Str) -> Customer {
  analyst = add_account("{name} the analyst", "analyst")
  owner = add_account("{name} the owner", "volunteer")
  volunteer = add_account("{name} the volunteer", "volunteer")
  campaigner = add_account("{name} the campaigner", "campaigner")
  grid_id = add_grid(analyst, name).int_at("id")
  upload_winds(six, small_layout.everywhere(east: 1.0, north: 1.0), client: analyst)
  _ = add_region(name, atlas.home, grid_id, analyst)
  _ = campaigner.get("/grids/{grid_id}/regions")
  monitor = add_monitor(owner)
  id = monitor.int_at("id")
  for taken_at in [november(1), november(2)] {
    batch = "\{\"readings\":[\{\"taken_at\":\"{taken_at}\",\"pm25\":70}]}"
    _ = owner.post("/monitors/{id}/readings", batch)
  }

  next = owner.get("/monitors/{id}/readings?limit=1").text_at("next")
  _ = owner.get("/monitors/{id}/readings?after={next}")
  _ = owner.delete("/monitors/{id}/readings?from=2025-10-01T00:00:00Z&until={six}")
  _ = report_smoke(six, client: owner, note: "stubble")
  _ = analyst.get("/grids/1/links?hour={six}&row=1&column=4")
  _ = get_trace(1, of: "grid=1&monitor={id}", client: analyst)
  _ = analyst.get("/comparison?grid=1&monitor={id}&first_day=2025-11-01&last_day=2025-11-01")
  owner_id = monitor.int_at("added_by")
  Customer {
    people: [analyst, owner, volunteer, campaigner],
    never_changes: [
      ([owner, volunteer, campaigner], "select account::text from account"),
      ([owner, volunteer, campaigner], "select * from grid"),
      ([owner, volunteer, campaigner], "select wind::text from wind"),
      ([owner, volunteer, campaigner], "select * from region"),
      ([owner, volunteer, campaigner], "select * from region_square"),
      ([volunteer, campaigner], "select * from monitor where added_by = {owner_id}"),
      ([volunteer, campaigner], "select * from reading where monitor_id = {id}"),
      ([volunteer, campaigner], "select * from smoke_report where added_by = {owner_id}"),
    ],
    refused: [(campaigner, "POST PUT PATCH DELETE /*")],
  }
}

// This finds each route by itself, including any that's added later. Everyone may read everything.
test "no route lets a role change what isn't its own" {
  set_time_limit(5m)
  access_test.run(
    steps => with_server(steps),
    set_up_team,
    [:shared("/*")],
    read_rows: test_db.rows,
  )
}
