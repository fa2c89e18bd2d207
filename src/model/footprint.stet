// The places that one day's air passed over.
import ./air { Air, HoursBack, Weather }
import ./grid { Square }
import ./hours { Hour }
import ./links { whole }

// `missing_data` is the mean share of an arrival's air that met missing data.
pub data Footprint { crossed: Set<Square>, missing_data: Int }

// Follows the air that arrived in each of these hours. A square was crossed if that air spent at
// least a minute in it, on average.
pub fn of(weather: Weather, home: Square, arrivals: [Hour], hours_back: HoursBack) -> Footprint {
  require not arrivals.is_empty()

  // If all of one arrival's air stays in a square for an hour, that adds `whole`.
  var time_spent = Map<Square, Int>(), missing_data = 0
  for arrival in arrivals {
    var step = Air.arriving(home, arrival)
    for back in 0..=hours_back {
      if back > 0 { step = step.hour_before(weather) }
      for square, share in step.shares { time_spent.get_or_insert(square, 0) += share }
    }

    missing_data += step.missing_data
  }

  time_spent.retain((_, spent) => spent * 60 >= whole * arrivals.size)
  Footprint {
    crossed: Set.of(time_spent.keys()),
    missing_data: missing_data.ceil_div(arrivals.size),
  }
}

// A day with too little wind data would seem to have avoided every square upwind. If it were clean,
// comparing it would put the blame on all of them.
pub fn Footprint.is_mostly_known(self) -> Bool { @missing_data * 2 <= whole }
