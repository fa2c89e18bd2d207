// A made-up November on a grid of three squares by three, with a monitor in the middle. The air is
// calm, except that on a windy day the air of 06:00 UTC comes from the next square north.
import server/scenarios { Reply }
import ./scene { add_grid, add_monitor, add_readings, admin, upload_winds, Layout }

pub const layout = Layout {
  south: 28.5,
  west: 76.5,
  square_degrees: 0.25,
  row_count: 3,
  column_count: 3,
}

const place: Str = `{"latitude":28.875,"longitude":76.875}`

// What `dirty_squares` is when the square to the north was crossed on every bad day and no other.
pub fn only_north(bad_days: Int, chance: Str) -> Text {
  north = `{"row":2,"column":1,"center":{"latitude":29.125000,"longitude":76.875000}}`
  "[\{\"square\":{north},\"score\":1.0000,\"chance\":{chance},\"bad_days\":{bad_days},\"clean_days\":0}]"
}

// Day 0 is 31 October, and the hour is of UTC.
pub fn stamp(day: Int, hour: Int) -> Text {
  date = if day == 0 { "10-31" } else { "11-{day.zero_pad(2)}" }
  "2025-{date}T{hour.zero_pad(2)}:00:00Z"
}

// On a day with a gap, the winds of 06:00 are never uploaded.
pub type Winds = calm | windy | gap

pub fn set_up(winds_on: fn(Int) -> Winds) {
  expect add_grid(admin(), "november", layout).status() == 201
  expect add_monitor(admin(), place).status() == 201
  for day in 0..=22 {
    for hour in 0..24 {
      north = match if hour == 6 { winds_on(day) } else { Winds.calm } {
        :calm => 0.0
        :windy => -7.73
        :gap => continue
      }

      upload_winds(stamp(day, hour), layout.everywhere(north: north))
    }
  }
}

pub const bad: Str = "200"
pub const clean: Str = "30"

// Gives each of these days a reading in every hour.
pub fn measure(first: Int, last: Int, pm25: Str) { measure_hours(first, last, pm25, _ => true) }

// The hours are of UTC, so those from 19:00 are on the date before Delhi's.
pub fn measure_hours(first: Int, last: Int, pm25: Str, has_reading: fn(Int) -> Bool) {
  var stamps = List<Text>()
  for day in first..=last {
    for hour in 0..24 {
      if has_reading(hour) {
        stamps.push(stamp(if hour >= 19 { day - 1 } else { day }, hour))
      }
    }
  }

  expect add_readings(stamps.map(taken_at => (taken_at[..], pm25))).status() == 204
}

pub fn comparison(more: Str = "", hours_back: Int = 2) -> Reply {
  period = "first_day=2025-11-01&last_day=2025-11-30"
  admin().get("/comparison?grid=1&monitor=1&{period}&hours_back={hours_back}{more}")
}

// The comparison counted so many days of each kind, and both of its lists are empty.
pub fn expect_no_ranking(reply: Reply, bad_days: Int, clean_days: Int) {
  expect reply.status() == 200
  expect reply.json_at("dirty_squares") == "[]" and reply.json_at("clean_squares") == "[]"
  expect reply.int_at("bad_days") == bad_days and reply.int_at("clean_days") == clean_days
}
