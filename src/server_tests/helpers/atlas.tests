// A grid of three squares by three, with a monitor in the middle, three regions, and made-up days
// of November 2025.
import server/scenarios { Reply, TestClient }
import ./scene {
  Layout, Place, add_grid, add_monitor, add_readings, admin, november, place_json, upload_winds,
}

pub const layout = Layout {
  south: 28.5,
  west: 76.5,
  square_degrees: 0.2,
  row_count: 3,
  column_count: 3,
}

pub const at_monitor: Place = (28.8, 76.8)

pub const north: List<Place> = [(28.9, 76.5), (28.9, 77.1), (29.5, 77.1), (29.5, 76.5)]
pub const home: List<Place> = [(28.8, 76.8), (28.8, 77.0), (29.0, 77.0), (29.0, 76.8)]
pub const corner: List<Place> = [(28.5, 76.5), (28.5, 77.1), (28.7, 76.5)]

// None of those three has its one square.
pub const southeast: List<Place> = [(28.5, 76.9), (28.5, 77.1), (28.7, 77.1), (28.7, 76.9)]

pub fn add_map(laid_out: Layout = layout) {
  expect add_grid(admin(), "atlas", laid_out).status() == 201
  expect add_monitor(admin(), at_monitor).status() == 201
}

pub fn add_region(
  name: Str,
  outline: [Place],
  grid_id: Int = 1,
  client: TestClient = admin(),
) -> Reply {
  places = outline.map(place => place_json(place))
  client.post("/grids/{grid_id}/regions", "\{\"name\":\"{name}\",\"outline\":[{places.join(",")}]}")
}

pub fn add_regions() -> List<Reply> {
  replies: List<Reply> = [
    add_region("North", north),
    add_region("Home", home),
    add_region("Corner", corner),
  ]
  expect replies.all(reply => reply.status() == 201)
  replies
}

// ## Days

// The wind of 06:00 UTC. A northerly, a southerly or an easterly crosses a whole square, and a
// light northerly half of one. A gap is never uploaded.
pub type Morning = calm | northerly | light_northerly | southerly | easterly | gap

// The first is of 1 November. Every other hour is calm, and so are the days before and after these.
pub fn upload_days(mornings: [Morning]) {
  for day in 0..=mornings.size + 1 {
    for hour in 0..24 {
      winds = match if hour == 6 { mornings.get(day - 1) else :calm } else { Morning.calm } {
        :calm => layout.everywhere()
        :northerly => layout.everywhere(north: -6.18)
        :light_northerly => layout.everywhere(north: -3.09)
        :southerly => layout.everywhere(north: 6.18)
        :easterly => layout.everywhere(east: -5.41)
        :gap => continue
      }

      upload_winds(november(day, hour), winds)
    }
  }
}

pub fn run_of(days: Size, morning: Morning) -> List<Morning> { List.filled(days, morning) }

pub const bad: Str = "200"
pub const clean: Str = "30"

// Gives each of these days a reading in every hour, or in some. The hours are of UTC, so those from
// 19:00 are on the date before Delhi's.
pub fn measure(first: Int, last: Int, pm25: Str, has_reading: fn(Int) -> Bool = every_hour) {
  var stamps = List<Text>()
  for day in first..=last {
    for hour in 0..24 {
      if has_reading(hour) {
        stamps.push(november(if hour >= 19 { day - 1 } else { day }, hour))
      }
    }
  }

  expect add_readings(stamps.map(taken_at => (taken_at[..], pm25))).status() == 204
}

pub fn every_hour(_hour: Int) -> Bool { true }

// Of the first twenty days, these ten are clean. No shift of them gives the same pattern.
pub fn is_clean(day: Int) -> Bool { day is 4 | 5 | 8 | 9 | 13..=17 | 20 }

pub fn add_twenty_days(on_bad_days: Morning = :calm, on_clean_days: Morning = :calm) {
  upload_days(List.filled_by(20, i => if is_clean(i + 1) { on_clean_days } else { on_bad_days }))
  for day in 1..=20 {
    measure(day, day, if is_clean(day) { clean } else { bad })
  }
}

// Days 1 to 5 are bad, with a northerly. The clean days follow them.
pub fn set_up(on_clean_days: Morning, clean_days: Size = 5) {
  add_map()
  _ = add_regions()
  upload_days(run_of(5, :northerly) + run_of(clean_days, on_clean_days))
  measure(1, 5, bad)
  if clean_days > 0 { measure(6, 5 + clean_days, clean) }
}

// ## Comparisons

// The comparison counted so many days of each kind, and both of its lists are empty.
pub fn expect_no_ranking(reply: Reply, bad_days: Int, clean_days: Int) {
  expect reply.status() == 200
  expect reply.json_at("dirty_squares") == "[]" and reply.json_at("clean_squares") == "[]"
  expect reply.int_at("bad_days") == bad_days and reply.int_at("clean_days") == clean_days
}

// What `dirty_squares` is when the square to the north was crossed on every bad day and no other.
pub fn only_north(bad_days: Int, chance: Str) -> Text {
  square = `{"row":2,"column":1,"center":{"latitude":29.000000,"longitude":76.800000}}`
  "[\{\"square\":{square},\"score\":1.0000,\"chance\":{chance},\"bad_days\":{bad_days},\"clean_days\":0}]"
}
