// Compares where a monitor's air had been on its bad days and on its clean ones. This file
// checks the question and loads what it names, and comparisons/ has the rest.
import error
import json { Json }
import time { Date }
import server/db { Tx }
import server/http { SignedIn }
import server/verbs { Verbs }
import /src/model/air { HoursBack }
import /src/model/chance { Chance }
import /src/model/footprint { Footprint }
import /src/model/grid { Grid, Square }
import /src/model/hours
import /src/model/pollution { Measured, MeasuredDay, Micrograms, Pm25 }
import /src/model/ranking { Ranking, Tally }
import /src/model/scoring { MinDays }
import /src/model/standings { Standing, Summary }
import /src/model/territory { Region, RegionId, Territory }
import ./comparisons/window { Window }
import ./grids
import ./monitors
import ./readings
import ./regions
import ./views { MapSquare }

part comparisons/days, comparisons/reply

pub fn add_routes(edit router: http.Router<Text>) {
  router.with(http.Options { time_limit: 10m }, group => group.read("GET /comparison", compare))
}

const max_days = 366

type Day = Date where 1970 <= it.year < 2200, "must be between 1970 and 2200"
type Top = Size where it >= 1
type MinHours = Int where 1 <= it <= 24
type MaxMissing = Int where 0 <= it <= 500_000

pub data Question is http.Query {
  grid: Int,
  monitor: Int,
  first_day: Day,
  last_day: Day,
  hours_back: HoursBack = 48,
  bad_above: Pm25 = 60,
  min_days: MinDays = scoring.least_days,
  min_hours: MinHours = 16,
  max_missing: MaxMissing = 20_000,  // That's less than one lost hour's air, which is 41,667.
  top: Top = 20,
}

fn compare(_: SignedIn<Text>, request: http.Request, asked: Question) -> Comparison {
  claim before comparison_of(counted, listed, _, _, question) {
    question == asked and is_as_listed(counted, listed, asked)
  }

  claim before comparison_of(counted, listed, _, territory, _) {
    is_traced(counted, listed, territory, asked.hours_back)
  }

  claim before comparison_of(_, listed, _, _, _) {
    any pollution.by_day(_) returned measured { is_as_measured(listed, measured) }
  }

  check_period(asked)
  site = db.snapshot(tx => load_site(edit tx, asked))
  days = follow_days(request, site, asked)
  request.compute(
    () => comparison_of(days.compared, days.listed, site.layout, site.territory, asked)
  )
}

fn check_period(asked: Question) {
  error.check(
    0 <= time.days_between(asked.first_day, asked.last_day) < max_days,
    "there must be 1 to {max_days} days from first_day to last_day",
  )
}

// What a comparison reads at the start, which is all but the winds and the reports.
data Site { layout: Grid, home: Square, hourly_means: List<Measured>, territory: Territory }

fn load_site(edit tx: Tx, asked: Question) -> Site {
  (first, last) = (hours.first_hour_of(asked.first_day), hours.last_hour_of(asked.last_day))
  layout = grids.layout_of(edit tx, asked.grid)
  Site {
    layout,
    home: monitors.find(edit tx, asked.monitor).square_on(layout),
    hourly_means: readings.load_hourly(edit tx, asked.monitor, first, last),
    territory: regions.load(edit tx, asked.grid),
  }
}
