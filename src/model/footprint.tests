import ./samples { at, blowing, equator, territory_of, weather_of }
import ./wind

test "a day's footprint has the squares of all of its arrivals" {
  weather =
    weather_of(equator(3, 3), 9, (hour, _) => if hour == 9 { blowing(5, 0) } else { blowing(0, 5) })
  expect of(weather, at(1, 1), [5, 9], 1, Territory([]), Counts {}).crossed
    == Set.of([at(1, 1), at(1, 0), at(0, 1)])
}

fn is_next_square_crossed(east: wind.Speed, arrivals: [Hour]) -> Bool {
  weather = weather_of(equator(1, 2), 9, (hour, _) => blowing(if hour == 9 { east } else { 0 }, 0))
  of(weather, at(0, 1), arrivals, 1, Territory([]), Counts {}).crossed.has(at(0, 0))
}

test "a square is crossed once the air has spent a minute there, on average" {
  // 1.6% of the air for an hour is 58 seconds, and 1.8% is 65.
  expect not is_next_square_crossed(0.08, [9]) and is_next_square_crossed(0.09, [9])
  expect not is_next_square_crossed(0.16, [8, 9]) and is_next_square_crossed(0.17, [8, 9])
}

test "a day's missing data is the mean of its arrivals', rounded up" {
  weather = weather_of(equator(1, 2), 9, (_, _) => blowing(5, 0))

  // It left the map, which isn't a gap.
  expect of(weather, at(0, 1), [9], 3, Territory([]), Counts {}).missing_data == 0
  expect of(weather, at(0, 1), [9, 10], 3, Territory([]), Counts {}).missing_data == 500_000
  expect of(weather, at(0, 1), [9, 10, 11], 3, Territory([]), Counts {}).missing_data == 666_667
}

test "a region's minutes are of all of its squares together, and only then rounded down" {
  // In the hour before it arrived, the air spent 35 seconds to the west and as long to the south.
  weather = weather_of(equator(2, 2), 9, (_, _) => blowing(0.05, 0.05))
  (home, west, south) = (at(1, 1), at(1, 0), at(0, 1))
  apart = of(weather, home, [9], 1, territory_of([[west], [south], [home]]), Counts {})
  together = of(weather, home, [9], 1, territory_of([[west, south]]), Counts {})
  expect apart.visits.map((_, visit) => visit.minutes) == [0, 0, 118]
  expect together.visits.map((_, visit) => visit.minutes) == [1]
  expect apart.crossed == Set.of([home])
}

test "a region's smoke is the air that met each report, in its own square and hour" {
  // A quarter of each hour's air came from the west.
  layout = equator(1, 3)
  weather = weather_of(layout, 9, (_, _) => blowing(1.25, 0))
  var reports = Counts {}
  for (hour, column) in [(8, 0), (8, 0), (8, 1), (9, 0), (6, 0), (10, 1), (8, 2)] {
    square = layout.square(0, column) else panic("not on the grid")
    reports.add(layout, smoke.Sighting {
      place: layout.center(square),
      seen_at: Hour(hour).start(),
    })
  }

  territory = territory_of([[at(0, 0)], [at(0, 1)], [at(0, 2)]])
  passed = of(weather, at(0, 1), [8, 9], 1, territory, reports)
  expect passed.visits.map((_, visit) => visit.smoke) == [2 * 250_000, 1_000_000 + 750_000, 0]
}
