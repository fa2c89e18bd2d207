// The places that one day's air passed over.
import ./air { Air, HoursBack, Weather }
import ./grid { Square }
import ./hours { Hour }
import ./links { whole }
import ./smoke { Counts }
import ./territory { RegionId, Territory }

// `left_map` and `missing_data` are the mean shares of an arrival's air that were lost in those
// ways, rounded up. `visits` has one for every region.
pub data Footprint {
  crossed: Set<Square>,
  left_map: Int,
  missing_data: Int,
  visits: Map<RegionId, Visit>,
}

// `minutes` is the mean time that an arrival's air spent in a region, rounded down. `smoke` adds
// up, over all of the arrivals, the share of air that met each report there.
pub data Visit { minutes: Int, smoke: Int }

// How long one arrival's air spent in a square over its first steps, in millionths of an hour.
spec fn stay(
  weather: Weather,
  home: Square,
  arrival: Hour,
  step_count: Int,
  square: Square,
) -> Int {
  range_list(0, step_count).sum(back => {
    if air.traced(weather, home, arrival, back) is some(step) { step.share_in(square) } else { 0 }
  })
}

// The shares of one arrival's air that met each of a square's reports, over its first steps.
spec fn exposure(
  weather: Weather,
  home: Square,
  arrival: Hour,
  step_count: Int,
  square: Square,
  reports: Counts,
) -> Int {
  range_list(0, step_count).sum(back => {
    if air.traced(weather, home, arrival, back) is some(step) {
      met_in(square, step, reports)
    } else {
      0
    }
  })
}

spec fn met_in(square: Square, step: Air, reports: Counts) -> Int {
  step.share_in(square) * reports.at(square, step.hour)
}

// The air of these arrivals spent at least a minute in the square, on average.
spec fn was_crossed(
  square: Square,
  weather: Weather,
  home: Square,
  arrivals: [Hour],
  hours_back: Int,
) -> Bool {
  arrivals.sum(arrival => stay(weather, home, arrival, hours_back + 1, square)) * 60
    >= 1_000_000 * arrivals.size
}

// The shares of these arrivals' air that left the map, added together.
spec fn total_left(weather: Weather, home: Square, arrivals: [Hour], hours_back: Int) -> Int {
  arrivals.sum(arrival => air.traced(weather, home, arrival, hours_back)?.left_map else 0)
}

// The shares of these arrivals' air that met missing data, added together.
spec fn total_missing(weather: Weather, home: Square, arrivals: [Hour], hours_back: Int) -> Int {
  arrivals.sum(arrival => air.traced(weather, home, arrival, hours_back)?.missing_data else 0)
}

// How long these arrivals' air spent in all of the squares, added together.
spec fn time_in(
  squares: [Square],
  weather: Weather,
  home: Square,
  arrivals: [Hour],
  hours_back: Int,
) -> Int {
  squares.sum(square => arrivals.sum(each => stay(weather, home, each, hours_back + 1, square)))
}

// The shares of these arrivals' air that met each report in the squares, added together.
spec fn smoke_in(
  squares: [Square],
  weather: Weather,
  home: Square,
  arrivals: [Hour],
  hours_back: Int,
  reports: Counts,
) -> Int {
  squares.sum(
    square => arrivals.sum(each => exposure(weather, home, each, hours_back + 1, square, reports))
  )
}

// Follows the air that arrived in each of these hours. A square was crossed if that air spent at
// least a minute in it, on average.
pub fn of(
  weather: Weather,
  home: Square,
  arrivals: [Hour],
  hours_back: HoursBack,
  territory: Territory,
  reports: Counts,
) -> Footprint {
  require not arrivals.is_empty()
  claim every square: Square {
    result.crossed.has(square) == was_crossed(square, weather, home, arrivals, hours_back)
  }

  claim result.left_map == total_left(weather, home, arrivals, hours_back).ceil_div(arrivals.size)
  claim result.missing_data
    == total_missing(weather, home, arrivals, hours_back).ceil_div(arrivals.size)

  claim result.visits.size == territory.regions.size
  claim every region in territory.regions {
    result.visits.get(region.id) is some(visit)
      and visit.minutes
        == time_in(region.squares, weather, home, arrivals, hours_back) * 60
          / (1_000_000 * arrivals.size)
      and visit.smoke == smoke_in(region.squares, weather, home, arrivals, hours_back, reports)
  }

  // Home is always crossed, so it's never blamed.
  claim result.crossed.has(home)

  // If all of one arrival's air stays in a square for an hour, that adds `whole`.
  var time_spent = Map<Square, Int>(), smoke_met = Map<Square, Int>()
  var left_map = 0, missing_data = 0
  for done, arrival in arrivals {
    invariant left_map == total_left(weather, home, arrivals[..done], hours_back)
    invariant missing_data == total_missing(weather, home, arrivals[..done], hours_back)
    invariant (time_spent.get(home) else 0) >= whole * done
    invariant every square: Square {
      (time_spent.get(square) else 0)
        == arrivals[..done].sum(each => stay(weather, home, each, hours_back + 1, square))
    }

    invariant every square: Square {
      (smoke_met.get(square) else 0) == arrivals[..done].sum(
        each => exposure(weather, home, each, hours_back + 1, square, reports)
      )
    }

    spec (so_far, met_so_far) = (time_spent, smoke_met)
    var step = Air.arriving(home, arrival)
    for back in 0..hours_back + 1 {
      invariant identical(air.traced(weather, home, arrival, max(back - 1, 0)), some(step))
      invariant back == 0 or (time_spent.get(home) else 0) >= whole * (done + 1)
      invariant every square: Square {
        (time_spent.get(square) else 0)
          == (so_far.get(square) else 0) + stay(weather, home, arrival, back, square)
      }

      invariant every square: Square {
        (smoke_met.get(square) else 0)
          == (met_so_far.get(square) else 0)
            + exposure(weather, home, arrival, back, square, reports)
      }

      if back > 0 { step = step.hour_before(weather) }
      add_time(edit time_spent, step)
      add_smoke(edit smoke_met, step, reports)
    }

    left_map += step.left_map
    missing_data += step.missing_data
  }

  prove every region in territory.regions {
    region.squares.sum(square => time_spent.get(square) else 0)
      == time_in(region.squares, weather, home, arrivals, hours_back)
  }

  prove every region in territory.regions {
    region.squares.sum(square => smoke_met.get(square) else 0)
      == smoke_in(region.squares, weather, home, arrivals, hours_back, reports)
  }

  visits = visits_to(territory, time_spent, smoke_met, arrivals.size)
  time_spent.retain((_, spent) => spent * 60 >= whole * arrivals.size)
  Footprint {
    crossed: Set.of(time_spent.keys()),
    left_map: left_map.ceil_div(arrivals.size),
    missing_data: missing_data.ceil_div(arrivals.size),
    visits,
  }
}

fn visits_to(
  territory: Territory,
  time_spent: Map<Square, Int>,
  smoke_met: Map<Square, Int>,
  arrival_count: Size,
) -> Map<RegionId, Visit> {
  proved require arrival_count > 0
  claim result.size == territory.regions.size
  claim every region in territory.regions {
    result.get(region.id) is some(visit)
      and visit.minutes
        == region.squares.sum(square => time_spent.get(square) else 0) * 60
          / (1_000_000 * arrival_count)
      and visit.smoke == region.squares.sum(square => smoke_met.get(square) else 0)
  }

  var visits = Map<RegionId, Visit>()
  for done, region in territory.regions {
    invariant every later in territory.regions[done..] { not visits.has(later.id) }

    visits[region.id] = Visit {
      minutes: total_in(region.squares, time_spent) * 60 / (whole * arrival_count),
      smoke: total_in(region.squares, smoke_met),
    }
  }

  visits
}

fn total_in(squares: [Square], amounts: Map<Square, Int>) -> Int {
  squares.sum(square => amounts.get(square) else 0)
}

fn add_time(edit time_spent: Map<Square, Int>, step: Air) {
  claim every square: Square {
    (time_spent.get(square) else 0) == ((old time_spent).get(square) else 0) + step.share_in(square)
  }

  for square, share in step.shares { time_spent.get_or_insert(square, 0) += share }
}

fn add_smoke(edit smoke_met: Map<Square, Int>, step: Air, reports: Counts) {
  claim every square: Square {
    (smoke_met.get(square) else 0)
      == ((old smoke_met).get(square) else 0) + met_in(square, step, reports)
  }

  seen = reports.by_hour.get(step.hour) else return
  for square, count in seen {
    if step.shares.get(square) is some(share) {
      smoke_met.get_or_insert(square, 0) += share * count
    }
  }
}
