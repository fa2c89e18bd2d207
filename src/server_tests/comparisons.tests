// GET /comparison: its question, its days, its squares and its regions.
import json
import keys
import tasks
import server/scenarios { Reply }
import /src/main { with_server }
import ./helpers/atlas { Morning, add_region, expect_no_ranking, run_of }
import ./helpers/fortnight
import ./helpers/scene {
  Layout, add_grid, add_monitor, add_readings, admin, get_comparison, lines_of, november,
  report_smoke, six, small_layout, upload_winds,
}

with scenarios
with Keys, keys.KeyChecks = scene.test_keys()

// The day is calm, except in the hour of its one reading.
fn add_day(day: Int, east: F64, pm25: Str) {
  for later in -11..=12 {
    winds = small_layout.everywhere(east: if later == 0 { east } else { 0.0 })
    upload_winds(november(day, 6 + later), winds)
  }

  _ = add_readings([(november(day), pm25)])
}

// On the first five days, dirty air comes from the next square west. On the next five, clean air
// comes from the east. Each day has one reading, so ask for `min_hours=1`.
fn set_up_ten_days() {
  _ = add_grid(admin())
  _ = add_monitor(admin())
  for day in 1..=5 { add_day(day, 6.78, "250") }
  for day in 6..=10 { add_day(day, -6.78, "40") }
}

fn ranked_squares(reply: Reply) -> List<Text> {
  fields = "square.row square.column score chance"
  lines_of(reply, "dirty_squares", fields) + lines_of(reply, "clean_squares", fields)
}

// ## The question

test "by default, a day is bad over 60, and the air is followed for 48 hours" {
  with_server(() => {
    _ = add_grid(admin())
    _ = add_monitor(admin())

    // The first day's first 11 hours have under 48 hours of winds behind them.
    for hour in 7..79 { upload_winds(november(1, hour), small_layout.everywhere()) }

    _ = add_readings([(november(3, 5), "60"), (november(3, 6), "60"), (november(4, 6), "60.01")])
    reply = admin().get("/comparison?grid=1&monitor=1&first_day=2025-11-01&last_day=2025-11-30")
    expect reply.json_at("days.0.is_bad") == "false" and reply.json_at("days.1.is_bad") == "true"
    expect reply.int_at("days.0.missing_data") == 458_334
    expect admin().get("/trace?grid=1&monitor=1&at={november(3)}").int_at("steps.size") == 49
  })
}

test "a comparison refuses too few days, and a period that's backward or over a year" {
  with_server(() => {
    _ = add_grid(admin())
    _ = add_monitor(admin())
    expect get_comparison("&min_days=4").status() == 400
    expect get_comparison(first_day: "2025-12-01").status() == 400
    expect get_comparison(first_day: "2024-11-30").status() == 200
    expect get_comparison(first_day: "2024-11-29").status() == 400
    expect get_comparison(first_day: "1970-01-01", last_day: "1970-01-01").status() == 200
    expect get_comparison(first_day: "0000-01-01", last_day: "0000-01-01").status() == 400
  })
}

test "min_hours is from 1 to 24, and max_missing from 0 to 500,000" {
  with_server(() => {
    atlas.add_map()
    for good in ["min_hours=1", "min_hours=24", "max_missing=0", "max_missing=500000"] {
      expect get_comparison("&{good}").status() == 200
    }

    for bad in ["0", "25", "", "16.5", "all"] {
      expect get_comparison("&min_hours={bad}").status() == 400
    }

    for bad in ["-1", "500001", "", "0.02", "none"] {
      expect get_comparison("&max_missing={bad}").status() == 400
    }
  })
}

// ## Following each day's air

test "each day reaches the winds of the days before it, and only its own monitor's readings" {
  with_server(() => {
    _ = add_grid(admin())
    _ = add_monitor(admin())
    _ = add_monitor(admin())
    for day in 1..=3 {
      for hour in 0..24 { upload_winds(november(day, hour), small_layout.everywhere()) }
    }

    // These are the first hours of two days, and the last hour of the second.
    _ = add_readings([(november(1, 19), "9"), (november(2, 19), "9"), (november(3, 18), "9")])
    within = get_comparison(hours_back: 20)
    expect within.int_at("days.0.missing_data") == 0 and within.int_at("days.1.missing_data") == 0
    beyond = get_comparison(hours_back: 45)
    expect beyond.int_at("days.0.missing_data") == 1_000_000
    expect beyond.int_at("days.1.missing_data") == 41_667  // Only its first hour reaches too far.
    expect get_comparison(of: "grid=1&monitor=2").json_at("days") == "[]"
  })
}

// A comparison holds a moving window of winds and of reports, while a trace loads its own afresh.
test "a comparison agrees with the traces of its hours, as winds change and days are skipped" {
  set_time_limit(2m)
  with_server(() => {
    days = fortnight.upload(seed: 1).map(day => day.traced())
    fortnight.add_regions()
    fires = fortnight.add_fires(seed: 2)
    of = fortnight.grid_and_monitor
    for hours_back in [1, 7, 24, 25, 60] {
      strict = get_comparison("&top=99", hours_back, of: of).body
      fortnight.expect_regions(strict, days, fires, hours_back)
      by_default = json.decode<fortnight.Comparison>(strict)
      expect by_default == fortnight.comparison_from(days, hours_back, 16, 20_000)

      expected = fortnight.comparison_from(days, hours_back, 1, 500_000)
      expect not expected.dirty_squares.is_empty() and not expected.clean_squares.is_empty()
      if hours_back >= 24 {
        expect expected.days.any(day => day.is_compared and day.left_map > 0)
      }

      lax = "&min_hours=1&max_missing=500000"
      expect json.decode<fortnight.Comparison>(
        get_comparison("{lax}&top=99", hours_back, of: of).body
      ) == expected

      first_only = get_comparison("{lax}&top=1", hours_back, of: of).body
      fortnight.expect_regions(first_only, days, fires, hours_back)
      top = json.decode<fortnight.Comparison>(first_only)
      expect top.dirty_squares == expected.dirty_squares[..1]
      expect top.clean_squares == expected.clean_squares[..1]
    }
  })
}

test "when the clean days' air steps off the map, each of them says how much, and still counts" {
  with_server(() => {
    atlas.add_map(Layout { ..atlas.layout, south: 28.7 })
    atlas.add_twenty_days(on_bad_days: :easterly, on_clean_days: :southerly)
    for (hours_back, lost) in [(6, 250_000), (1, 41_667)] {
      expect lines_of(
        get_comparison(hours_back: hours_back),
        "days",
        "left_map missing_data is_compared",
      ) == List.filled_by(20, i => "{if atlas.is_clean(i + 1) { lost } else { 0 }} 0 true")
    }

    expect ranked_squares(get_comparison(hours_back: 6)) == ["0 2 1.0000 0.0500"]
  })
}

// ## Which days count

// Days 1 to 6 are bad and days 7 to 12 are clean. Wherever their winds are known, they're the same.
fn set_up_twelve_days(on_clean_days: Morning, has_clean_reading: fn(Int) -> Bool) {
  atlas.add_map()
  atlas.upload_days(run_of(6, :northerly) + run_of(6, on_clean_days))
  atlas.measure(1, 6, atlas.bad)
  atlas.measure(7, 12, atlas.clean, has_clean_reading)
}

fn expect_clean_days(reply: Reply, hours_measured: Int, missing_data: Int, is_compared: Bool) {
  expect reply.int_at("days.size") == 12
  for day in 6..12 {
    expect reply.int_at("days.{day}.hours_measured") == hours_measured
    expect reply.int_at("days.{day}.missing_data") == missing_data
    expect reply.json_at("days.{day}.is_compared") == "{is_compared}"
  }
}

test "a day without winds is listed but not compared, and its hours count once each" {
  with_server(() => {
    set_up_ten_days()

    // The day runs from the hour that begins at 00:30 in Delhi to the one that begins at 23:30.
    _ = add_readings([
      ("2025-11-19T18:59:00Z", "999"),
      ("2025-11-19T19:00:00Z", "10"),
      ("2025-11-19T19:59:00Z", "30"),
      ("2025-11-20T18:59:00Z", "80"),
      ("2025-11-20T19:00:00Z", "999"),
    ])

    reply =
      get_comparison("&min_hours=1", hours_back: 1, first_day: "2025-11-20", last_day: "2025-11-20")
    expect reply.int_at("days.size") == 1 and reply.int_at("days.0.hours_measured") == 2
    expect reply.json_at("days.0.mean_pm25") == "50.00"
    expect reply.text_at("days.0.worst_hour") == "2025-11-20T18:00:00.000Z"
    expect reply.json_at("days.0.is_compared") == "false"
    month = get_comparison("&min_hours=1", hours_back: 1)
    expect month.int_at("clean_days") == 5 and month.int_at("days.size") == 13
  })
}

test "a day's mean is rounded to a hundredth before the day is judged" {
  with_server(() => {
    atlas.add_map()
    for (day, readings) in [(1, ["60", "60", "60.01"]), (2, ["60", "60.01", "60.01"])] {
      for i, pm25 in readings {
        expect add_readings([(november(day, 6 + i), pm25)]).status() == 204
      }
    }

    expect lines_of(get_comparison(hours_back: 6), "days", "mean_pm25 is_bad")
      == ["60.00 false", "60.01 true"]
  })
}

test "a day needs readings in 16 hours, or in as many as the caller asks for" {
  with_server(() => {
    set_up_twelve_days(:northerly, hour => hour >= 9)
    expect_no_ranking(get_comparison(), 6, 0)
    expect_clean_days(get_comparison(), 15, 0, false)
    expect_no_ranking(get_comparison("&min_hours=15"), 6, 6)

    atlas.measure(7, 12, atlas.clean, hour => hour == 8)
    expect_no_ranking(get_comparison(), 6, 6)
    expect_clean_days(get_comparison(), 16, 0, true)
    expect_no_ranking(get_comparison("&min_hours=24"), 6, 0)
  })
}

test "an hour without a reading still counts toward a day's air, and its missing data" {
  has_winds = each(true, false)
  with_server(() => {
    set_up_twelve_days(if has_winds { :northerly } else { :gap }, hour => hour != 6 and hour != 7)
    reply = get_comparison()
    expect_no_ranking(reply, 6, if has_winds { 6 } else { 0 })
    expect_clean_days(reply, 22, if has_winds { 0 } else { 83_334 }, has_winds)
  })
}

test "a lost hour of winds on each clean day blames no square, unless the caller lets it in" {
  with_server(() => {
    set_up_twelve_days(:gap, _ => true)
    for (reply, missing_data) in [
      (get_comparison(), 83_334),
      (get_comparison(hours_back: 1), 41_667),
      (get_comparison("&max_missing=83333"), 83_334),
    ] {
      expect_no_ranking(reply, 6, 0)
      expect_clean_days(reply, 24, missing_data, false)
    }

    lax = get_comparison("&max_missing=83334")
    expect lax.int_at("bad_days") == 6 and lax.int_at("clean_days") == 6
    expect lax.json_at("dirty_squares") == atlas.only_north(6, "0.1667")
    expect lax.json_at("clean_squares") == "[]"
  })
}

test "by default, a day may lose 20,000 parts of its air, and no more" {
  with_server(() => {
    atlas.add_map(Layout { ..atlas.layout, square_degrees: 0.25 })
    atlas.upload_days(run_of(2, :calm))
    atlas.measure(1, 2, atlas.clean)

    // The air of 06:00 comes partly from the north, where the wind of 05:00 is a gap.
    var with_gap = atlas.layout.everywhere()
    with_gap.north[2][1] = none
    for (day, north) in [(1, -3.71), (2, -3.72)] {
      upload_winds(november(day, 6), atlas.layout.everywhere(north: north))
      upload_winds(november(day, 5), with_gap)
    }

    reply = get_comparison()
    expect reply.int_at("days.0.missing_data") == 20_000
      and reply.int_at("days.1.missing_data") == 20_042
    expect reply.json_at("days.0.is_compared") == "true"
    expect reply.json_at("days.1.is_compared") == "false"
  })
}

// ## Squares

test "a comparison finds where the dirty and the clean air had been" {
  with_server(() => {
    set_up_ten_days()
    reply = get_comparison("&min_hours=1", hours_back: 1)
    expect reply.int_at("bad_days") == 5 and reply.int_at("clean_days") == 5
    west = `{"row":1,"column":3,"center":{"latitude":28.625000,"longitude":76.875000}}`
    expect reply.json_at("dirty_squares")
      == "[\{\"square\":{west},\"score\":1.0000,\"chance\":0.2000,\"bad_days\":5,\"clean_days\":0}]"
    expect reply.int_at("clean_squares.size") == 1
      and reply.int_at("clean_squares.0.square.column") == 5

    expect get_comparison("&min_hours=1&min_days=6", hours_back: 1).json_at("dirty_squares") == "[]"
    expect get_comparison("&min_hours=1&bad_above=250", hours_back: 1).int_at("bad_days") == 0
  })
}

test "many hours of four days aren't five days" {
  with_server(() => {
    set_up_ten_days()
    for hour in 7..12 {
      upload_winds(november(2, hour), small_layout.everywhere(east: 6.78))
      _ = add_readings([(november(2, hour), "250")])
    }

    add_day(11, 0.0, "250")  // It's the fifth bad day, but its air stays at home.
    reply = get_comparison("&min_hours=1", hours_back: 1, first_day: "2025-11-02")
    expect reply.int_at("days.0.hours_measured") == 6 and reply.int_at("bad_days") == 5
    expect reply.int_at("clean_squares.size") == 1
    expect reply.json_at("dirty_squares") == "[]"
  })
}

test "one clean day isn't enough to blame a square" {
  with_server(() => {
    atlas.add_map()
    atlas.upload_days(run_of(20, :northerly) + run_of(1, :calm))
    atlas.measure(1, 20, atlas.bad)
    atlas.measure(21, 21, atlas.clean)
    reply = get_comparison()
    expect_no_ranking(reply, 20, 1)
    expect reply.int_at("days.size") == 21
  })
}

test "four bad days aren't enough to call a square clean" {
  with_server(() => {
    atlas.add_map()
    atlas.upload_days(run_of(4, :calm) + run_of(8, :northerly))
    atlas.measure(1, 4, atlas.bad)
    atlas.measure(5, 12, atlas.clean)
    expect_no_ranking(get_comparison(), 4, 8)
  })
}

test "squares are ranked once five days of each kind have been compared" {
  with_server(() => {
    atlas.add_map()
    atlas.upload_days(run_of(5, :northerly) + run_of(5, :calm))
    atlas.measure(1, 5, atlas.bad)
    atlas.measure(6, 9, atlas.clean)
    expect_no_ranking(get_comparison(), 5, 4)

    // A day that's only listed doesn't make up the five.
    atlas.measure(10, 10, atlas.clean, hour => hour == 6)
    expect_no_ranking(get_comparison(), 5, 4)

    atlas.measure(10, 10, atlas.clean)
    reply = get_comparison()
    expect reply.json_at("dirty_squares") == atlas.only_north(5, "0.2000")
    expect reply.json_at("clean_squares") == "[]"
  })
}

// ## Regions

fn region_fields(
  reply: Reply,
  fields: Str = "name bad_days clean_days bad_minutes clean_minutes score chance",
) -> List<Text> {
  lines_of(reply, "regions", fields)
}

test "each day says how long its air spent in every region" {
  with_server(() => {
    atlas.set_up(:calm)
    reply = get_comparison()
    expect reply.json_at("days.0.regions")
      == `[{"id":1,"minutes":7},{"id":2,"minutes":172},{"id":3,"minutes":0}]`
    expect reply.json_at("days.5.regions")
      == `[{"id":1,"minutes":0},{"id":2,"minutes":180},{"id":3,"minutes":0}]`

    // Neither a region that was removed nor another grid's is listed.
    _ = admin().delete("/regions/1")
    _ = add_grid(admin(), "another", atlas.layout)
    _ = add_region("North", atlas.north, grid_id: 2)
    expect get_comparison().json_at("days.0.regions")
      == `[{"id":2,"minutes":172},{"id":3,"minutes":0}]`
  })
}

test "regions are listed by score, and one without enough days has none" {
  with_server(() => {
    atlas.set_up(:calm)
    expect region_fields(get_comparison("&top=1")) == [
      "North 5 0 7 0 1.0000 0.2000",
      "Home 5 5 172 180 -1.0000 0.2000",
      "Corner 0 0 0 0 null null",
    ]
    expect region_fields(get_comparison("&min_days=6"), "id name score chance")
      == ["2 Home -1.0000 0.2000", "1 North null null", "3 Corner null null"]
    expect ranked_squares(get_comparison()) == ["2 1 1.0000 0.2000"]

    for id in 1..=3 { _ = admin().delete("/regions/{id}") }
    reply = get_comparison()
    expect reply.json_at("regions") == "[]" and reply.json_at("days.0.regions") == "[]"
    expect ranked_squares(reply) == ["2 1 1.0000 0.2000"]
  })
}

test "a region that every day crossed is scored by how long the air stayed" {
  with_server(() => {
    atlas.set_up(:light_northerly)
    reply = get_comparison()
    expect_no_ranking(reply, 5, 5)
    expect region_fields(reply)[0] == "North 5 5 7 3 1.0000 0.2000"
  })
}

test "a region's smoke is the mean, over a kind of day's traces, of the air that met its reports" {
  with_server(() => {
    atlas.set_up(:light_northerly)
    for seen_at in ["2025-11-01T05:30:00Z", "2025-11-01T06:30:00Z", "2025-11-06T04:30:00Z"] {
      expect report_smoke(seen_at, (29.0, 76.8)).status() == 201
    }

    expect region_fields(get_comparison(), "name bad_smoke clean_smoke")
      == ["North 16666 4166", "Home 0 0", "Corner 0 0"]
  })
}

test "a report is in a region if its square is, whichever side of the outline its place is on" {
  with_server(() => {
    atlas.add_map()
    atlas.add_twenty_days()
    home = add_region("Home", [(28.78, 76.78), (28.78, 76.95), (28.95, 76.95), (28.95, 76.78)])
    expect home.json_at("squares") == `[{"row":1,"column":1}]`
    for (place, bad_smoke) in [((28.92, 76.92), 0), ((28.72, 76.72), 29_166)] {
      expect report_smoke(six, place).status() == 201
      expect region_fields(get_comparison(hours_back: 6), "bad_smoke clean_smoke score chance")
        == ["{bad_smoke} 0 0.0000 1.0000"]
    }
  })
}

test "no region is scored on four clean days, and there's no mean of none" {
  clean_days = each(4, 0)
  with_server(() => {
    atlas.set_up(:calm, clean_days)
    expect region_fields(get_comparison())
      == if clean_days == 4 {
        ["North 5 0 7 0 null null", "Home 5 4 172 180 null null", "Corner 0 0 0 0 null null"]
      } else {
        ["North 5 0 7 null null null", "Home 5 0 172 null null null", "Corner 0 0 0 null null null"]
      }

    expect region_fields(get_comparison(), "bad_smoke clean_smoke")
      == List.filled(3, if clean_days == 4 { "0 0" } else { "0 null" })
  })
}

test "a day that isn't compared shows its minutes, but counts toward no score or chance" {
  with_server(() => {
    atlas.add_map()
    _ = atlas.add_regions()
    bad = run_of(3, :northerly) + [:light_northerly, :northerly, :southerly]
    clean: List<Morning> = [
      :gap,
      :southerly,
      :light_northerly,
      :southerly,
      :southerly,
      :calm,
      :southerly,
    ]
    atlas.upload_days(bad + clean)
    atlas.measure(1, 6, atlas.bad)
    atlas.measure(7, 13, atlas.clean)

    reply = get_comparison()
    expect reply.json_at("days.6.is_compared") == "false"
    expect reply.int_at("days.6.regions.1.minutes") == 172
    expect region_fields(reply) == [
      "North 5 1 5 0 0.7778 0.3334",
      "Home 6 6 172 174 -0.1944 0.8334",
      "Corner 0 0 0 0 null null",
    ]
    expect ranked_squares(reply) == ["2 1 0.6667 0.3334", "0 1 -0.5000 0.5000"]
  })
}

test "if bad days and clean ones alternate, even a perfect score may be chance" {
  with_server(() => {
    atlas.add_map()
    _ = atlas.add_regions()
    atlas.upload_days(List.filled_by(10, i => if i % 2 == 0 { Morning.northerly } else { :calm }))
    for day in 1..=10 {
      atlas.measure(day, day, if day % 2 == 1 { atlas.bad } else { atlas.clean })
    }

    reply = get_comparison()
    expect region_fields(reply, "name score chance")[0] == "North 1.0000 1.0000"
    expect ranked_squares(reply) == ["2 1 1.0000 1.0000"]
  })
}

test "a comparison sees a region whole or not at all, while regions are added and removed" {
  with_server(() => {
    atlas.set_up(:calm)
    replies = simulate(only: [], () => tasks.map_index(4, i => match i {
      1 => admin().delete("/regions/1")
      3 => add_region("East", atlas.southeast)
      else => get_comparison()
    }))

    expect replies.map(reply => reply.status()) == [200, 204, 200, 201]
    for reply in [replies[0], replies[2]] {
      shown = region_fields(reply, "id bad_minutes").sorted()
      expect shown.all(line => ["1 7", "2 172", "3 0", "4 0"].has(line))
      expect lines_of(reply, "days.4.regions", "id minutes") == shown
    }
  })
}
