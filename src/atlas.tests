// A grid of three squares by three, with a monitor in the middle, and three regions. Its days are
// those of november.tests, which can compare them.
import server/scenarios { Reply, TestClient }
import ./november
import ./scene { add_grid, add_monitor, admin, upload_winds, Layout }

pub const layout = Layout {
  south: 28.5,
  west: 76.5,
  square_degrees: 0.2,
  row_count: 3,
  column_count: 3,
}

// Each place is a latitude and a longitude.
pub type Places = List<(F64, F64)>

pub const north: Places = [(28.9, 76.5), (28.9, 77.1), (29.5, 77.1), (29.5, 76.5)]
pub const home: Places = [(28.8, 76.8), (28.8, 77.0), (29.0, 77.0), (29.0, 76.8)]
pub const corner: Places = [(28.5, 76.5), (28.5, 77.1), (28.7, 76.5)]

// None of those three has its one square.
pub const southeast: Places = [(28.5, 76.9), (28.5, 77.1), (28.7, 77.1), (28.7, 76.9)]

pub fn add_map(laid_out: Layout = layout) {
  expect add_grid(admin(), "atlas", laid_out).status() == 201
  expect add_monitor(admin(), `{"latitude":28.8,"longitude":76.8}`).status() == 201
}

pub fn add_region(
  name: Str,
  outline: [(F64, F64)],
  grid_id: Int = 1,
  client: TestClient = admin(),
) -> Reply {
  places =
    outline.map(((latitude, longitude)) => "\{\"latitude\":{latitude},\"longitude\":{longitude}}")
  client.post("/grids/{grid_id}/regions", "\{\"name\":\"{name}\",\"outline\":[{places.join(",")}]}")
}

pub fn add_regions() -> List<Reply> {
  replies: List<Reply> = [
    add_region("North", north),
    add_region("Home", home),
    add_region("Corner", corner),
  ]
  expect replies.all(reply => reply.status() == 201)
  replies
}

// Every hour is calm but 06:00 UTC. On a day with a gap, that hour's winds are never uploaded.
pub type Winds = calm | windy | light | southerly | gap

// The first is of 1 November. The days before and after these are calm.
pub fn add_days(days: [Winds]) {
  for day in 0..=14 {
    for hour in 0..24 {
      north_speed = match if hour == 6 { days.get(day - 1) else :calm } else { Winds.calm } {
        :calm => 0.0
        :windy => -6.18
        :light => -3.09
        :southerly => 6.18
        :gap => continue
      }

      upload_winds(november.stamp(day, hour), layout.everywhere(north: north_speed))
    }
  }
}

pub fn is_clean(day: Int) -> Bool { day is 4 | 5 | 8 | 9 | 13..=17 | 20 }

pub fn no_wind(_day: Int) -> (F64, F64) { (0.0, 0.0) }

// Ten of the first twenty days are bad, and ten are clean. Every hour is calm but 06:00 UTC, whose
// `east` and `north` are given for each of those days.
pub fn add_twenty_days(wind_on: fn(Int) -> (F64, F64) = no_wind) {
  for day in 0..=21 {
    for hour in 0..24 {
      (east_speed, north_speed) = if hour == 6 and 1 <= day <= 20 {
        wind_on(day)
      } else {
        (0.0, 0.0)
      }

      upload_winds(november.stamp(day, hour), layout.everywhere(east_speed, north_speed))
    }
  }

  for day in 1..=20 {
    november.measure(day, day, if is_clean(day) { november.clean } else { november.bad })
  }
}

// Days 1 to 5 are windy and bad. The clean days follow them.
pub fn set_up(clean_winds: Winds, clean_days: Size = 5) {
  add_map()
  _ = add_regions()
  add_days(List.filled(5, Winds.windy) + List.filled(clean_days, clean_winds))
  november.measure(1, 5, november.bad)
  if clean_days > 0 { november.measure(6, 5 + clean_days, november.clean) }
}

// Days 1 to 6 are bad and 7 to 13 are clean, with winds of every kind.
pub fn set_up_mixed() {
  add_map()
  _ = add_regions()
  bad: List<Winds> = [:windy, :windy, :windy, :light, :windy, :southerly]
  clean: List<Winds> = [:gap, :southerly, :light, :southerly, :southerly, :calm, :southerly]
  add_days(bad + clean)
  november.measure(1, 6, november.bad)
  november.measure(7, 13, november.clean)
}
