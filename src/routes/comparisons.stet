// Compares where a monitor's air had been on its bad days and on its clean ones.
import error
import json { Json }
import time { Date }
import server/db { Tx }
import server/http { SignedIn }
import server/verbs { Verbs }
import /src/model/air { HoursBack }
import /src/model/chance { Chance }
import /src/model/footprint { Footprint }
import /src/model/grid { Grid, Square }
import /src/model/hours
import /src/model/pollution { Measured, MeasuredDay, Micrograms, Pm25 }
import /src/model/ranking { Ranking, Tally }
import /src/model/scoring { MinDays }
import /src/model/standings { Standing, Summary }
import /src/model/territory { Region, RegionId, Territory }
import ./comparisons/window { Window }
import ./grids
import ./monitors
import ./readings
import ./regions
import ./views { MapSquare }

pub fn add_routes(edit router: http.Router<Text>) {
  router.with(http.Options { time_limit: 10m }, group => group.read("GET /comparison", compare))
}

const max_days = 366

type Day = Date where 1970 <= it.year < 2200, "must be between 1970 and 2200"
type Top = Size where it >= 1
type MinHours = Int where 1 <= it <= 24
type MaxMissing = Int where 0 <= it <= 500_000

pub data Question is http.Query {
  grid: Int,
  monitor: Int,
  first_day: Day,
  last_day: Day,
  hours_back: HoursBack = 48,
  bad_above: Pm25 = 60,
  min_days: MinDays = scoring.least_days,
  min_hours: MinHours = 16,
  max_missing: MaxMissing = 20_000,  // That's less than one lost hour's air, which is 41,667.
  top: Top = 20,
}

data TimeInRegion { id: RegionId, minutes: Int }

data DayView {
  date: Date,
  hours_measured: Int,
  mean_pm25: Micrograms,
  is_bad: Bool,
  worst_hour: Moment,
  left_map: Int,
  missing_data: Int,
  is_compared: Bool,
  regions: List<TimeInRegion>,
}

data RankedSquare {
  square: MapSquare,
  score: scoring.Score,
  chance: Chance,
  bad_days: Int,
  clean_days: Int,
}

data RegionView {
  id: RegionId,
  name: Text,
  bad_days: Size,
  clean_days: Size,
  bad_minutes: Int?,
  clean_minutes: Int?,
  bad_smoke: Int?,
  clean_smoke: Int?,
  score: scoring.Score?,
  chance: Chance?,
}

RegionView is Json { writes_null = true }

data Comparison is Json {
  bad_days: Int,
  clean_days: Int,
  dirty_squares: List<RankedSquare>,
  clean_squares: List<RankedSquare>,
  regions: List<RegionView>,
  days: List<DayView>,
}

// No date is listed twice. A day is bad if its mean is over the line, and counts if it has enough
// readings and enough winds. No other day counts.
spec fn is_as_listed(counted: scoring.Days, listed: [DayView], asked: Question) -> Bool {
  listed.all_distinct(day => day.date)
    and counted.size == listed.count(day => day.is_compared)
    and every day in listed {
      day.is_bad == (day.mean_pm25 > asked.bad_above)
        and day.is_compared
          == (day.hours_measured >= asked.min_hours and day.missing_data <= asked.max_missing)
        and counted.has(day.date) == day.is_compared
        and if counted.get(day.date) is some(same) { same.is_bad == day.is_bad }
    }
}

// Each day's lost air, squares and regions are from a footprint of all 24 of its hours, and no
// others.
spec fn is_traced(
  counted: scoring.Days,
  listed: [DayView],
  territory: Territory,
  hours_back: HoursBack,
) -> Bool {
  every day in listed {
    any footprint.of(_, _, arrivals, back, visited, _) returned passed {
      hours.are_all_of(arrivals, day.date)
        and back == hours_back
        and day.left_map == passed.left_map
        and day.missing_data == passed.missing_data
        and identical(visited, territory)
        and day.has_minutes_of(passed, territory)
        and if counted.get(day.date) is some(same) {
          same.crossed == passed.crossed and same.visits == passed.visits
        }
    }
  }
}

spec fn DayView.has_minutes_of(self, passed: Footprint, territory: Territory) -> Bool {
  @regions.size == territory.regions.size and every i, shown in @regions {
    shown.id == territory.regions[i].id and passed.visits.get(shown.id)?.minutes == shown.minutes
  }
}

// Each day shows how many of its hours have readings.
spec fn is_as_measured(listed: [DayView], measured: Map<Date, MeasuredDay>) -> Bool {
  every day in listed {
    measured.get(day.date) is some(same) and day.hours_measured == same.hours.size
  }
}

fn compare(_: SignedIn<Text>, request: http.Request, asked: Question) -> Comparison {
  claim before comparison_of(counted, listed, _, _, question) {
    question == asked and is_as_listed(counted, listed, asked)
  }

  claim before comparison_of(counted, listed, _, territory, _) {
    is_traced(counted, listed, territory, asked.hours_back)
  }

  claim before comparison_of(_, listed, _, _, _) {
    any pollution.by_day(_) returned measured { is_as_measured(listed, measured) }
  }

  check_period(asked)
  site = db.snapshot(tx => load_site(edit tx, asked))
  days = follow_days(request, site, asked)
  request.compute(
    () => comparison_of(days.compared, days.listed, site.layout, site.territory, asked)
  )
}

fn check_period(asked: Question) {
  error.check(
    0 <= time.days_between(asked.first_day, asked.last_day) < max_days,
    "there must be 1 to {max_days} days from first_day to last_day",
  )
}

// What a comparison reads at the start, which is all but the winds and the reports.
data Site { layout: Grid, home: Square, hourly_means: List<Measured>, territory: Territory }

fn load_site(edit tx: Tx, asked: Question) -> Site {
  (first, last) = (hours.first_hour_of(asked.first_day), hours.last_hour_of(asked.last_day))
  layout = grids.layout_of(edit tx, asked.grid)
  Site {
    layout,
    home: monitors.find(edit tx, asked.monitor).square_on(layout),
    hourly_means: readings.load_hourly(edit tx, asked.monitor, first, last),
    territory: regions.load(edit tx, asked.grid),
  }
}

// Every day that has a reading is listed, and some of those are compared.
data JudgedDays { listed: List<DayView>, compared: scoring.Days }

fn follow_days(request: http.Request, site: Site, asked: Question) -> JudgedDays {
  claim if succeeds { is_as_listed(result.compared, result.listed, asked) }
  claim if succeeds {
    is_traced(result.compared, result.listed, site.territory, asked.hours_back)
  }

  claim if succeeds {
    any pollution.by_day(_) returned measured { is_as_measured(result.listed, measured) }
  }

  has_regions = not site.territory.regions.is_empty()  // Smoke is only shown by region.
  var window = Window(asked.grid, site.layout, asked.hours_back, counts_smoke: has_regions)
  var listed = List<DayView>(), compared = Map<Date, scoring.Day>()
  measured_days = pollution.by_day(site.hourly_means)
  for date, measured in measured_days {
    invariant every day in listed { not _rest.has(day.date) }
    invariant every known, _ in compared { not _rest.has(known) }
    invariant is_as_listed(compared, listed, asked)
    invariant is_as_measured(listed, measured_days)
    invariant is_traced(compared, listed, site.territory, asked.hours_back)

    window.slide_to(date)
    passed = request.compute(() => footprint_on(date, window, site, asked.hours_back))
    verdict = judge(measured, passed, asked)
    prove not compared.has(date) and every day in listed { day.date != date }
    listed.push(day_view(date, measured, passed, verdict, site.territory))
    if verdict.is_compared {
      compared[date] = scoring.Day {
        is_bad: verdict.is_bad,
        crossed: passed.crossed,
        visits: passed.visits,
      }
    }
  }

  JudgedDays { listed, compared }
}

// An hour without a reading is followed too, or the day would seem to have avoided its squares.
fn footprint_on(date: Date, window: Window, site: Site, hours_back: HoursBack) -> Footprint {
  footprint.of(
    window.weather,
    site.home,
    hours.all_of(date),
    hours_back,
    site.territory,
    window.smoke,
  )
}

data Verdict { is_bad: Bool, is_compared: Bool }

// Lost air seems to have avoided every square upwind, so on a clean day it would blame them all.
fn judge(measured: MeasuredDay, passed: Footprint, asked: Question) -> Verdict {
  Verdict {
    is_bad: measured.is_bad(asked.bad_above),
    is_compared: measured.hours.size >= asked.min_hours
      and passed.missing_data <= asked.max_missing,
  }
}

fn day_view(
  date: Date,
  measured: MeasuredDay,
  passed: Footprint,
  verdict: Verdict,
  territory: Territory,
) -> DayView {
  claim result.has_minutes_of(passed, territory)

  DayView {
    date,
    hours_measured: measured.hours.size,
    mean_pm25: measured.mean(),
    is_bad: verdict.is_bad,
    worst_hour: measured.worst_hour().start(),
    left_map: passed.left_map,
    missing_data: passed.missing_data,
    is_compared: verdict.is_compared,
    regions: territory.regions.map(region => {
      TimeInRegion { id: region.id, minutes: passed.visits[region.id].minutes }
    }),
  }
}

// Its counts and its score are the true ones, and they rest on enough days.
spec fn RankedSquare.is_true(self, days: [scoring.Day], layout: Grid, min_days: Int) -> Bool {
  square = @square.on_grid()
  (all_bad, all_clean) = (days.count(day => day.is_bad), days.count(day => not day.is_bad))
  @bad_days == ranking.bad_crossings(days, square)
    and @clean_days == ranking.clean_crossings(days, square)
    and @bad_days + @clean_days >= max(min_days, 5)
    and ranking.is_score(@score, @bad_days, all_bad, @clean_days, all_clean)
    and ranking.is_chance(@chance, square, days, min_days)
    and layout.covers(square, @square.center)
}

// It has no more than `top` squares, and none of them twice.
spec fn is_within_top(listed: [RankedSquare], top: Int) -> Bool {
  listed.size <= top and listed.all_distinct(shown => shown.square.on_grid())
}

// The list has this square, or is full of others that lean at least as far.
spec fn is_listed_or_outranked(
  square: Square,
  listed: [RankedSquare],
  days: [scoring.Day],
  top: Int,
) -> Bool {
  strength = ranking.lean_of(days, square).abs()
  listed.any(shown => shown.square.on_grid() == square)
    or (listed.size == top
      and listed.all(shown => ranking.lean_of(days, shown.square.on_grid()).abs() >= strength))
}

spec fn RegionView.standing(self) -> Standing {
  Standing {
    bad: Summary { days: @bad_days, minutes: @bad_minutes, smoke: @bad_smoke },
    clean: Summary { days: @clean_days, minutes: @clean_minutes, smoke: @clean_smoke },
    score: @score,
    chance: @chance,
  }
}

spec fn RegionView.shows(self, region: Region, standing: Standing) -> Bool {
  @id == region.id and @name == region.name and @standing() == standing
}

// The highest score comes first, those without one come last, and ties go to the lowest id.
spec fn is_in_order(listed: [RegionView]) -> Bool {
  every j in 0..listed.size {
    every i in 0..j {
      (a, b) = (listed[i], listed[j])
      if a.score == b.score {
        a.id <= b.id
      } else {
        a.score is some(high) and if b.score is some(low) { high > low }
      }
    }
  }
}

fn comparison_of(
  compared: scoring.Days,
  days: [DayView],
  layout: Grid,
  territory: Territory,
  asked: Question,
) -> Comparison {
  spec counted = compared.values()
  claim result.bad_days == counted.count(day => day.is_bad)
  claim result.clean_days == counted.count(day => not day.is_bad)
  claim result.days == days

  // Whatever the caller asks, no square is named on thin evidence.
  claim if result.bad_days < 5 or result.clean_days < 5 {
    result.dirty_squares.is_empty() and result.clean_squares.is_empty()
  }

  claim every shown in result.dirty_squares {
    shown.is_true(counted, layout, asked.min_days)
      and ranking.lean_of(counted, shown.square.on_grid()) > 0
  }

  claim every shown in result.clean_squares {
    shown.is_true(counted, layout, asked.min_days)
      and ranking.lean_of(counted, shown.square.on_grid()) < 0
  }

  claim is_within_top(result.dirty_squares, asked.top)
  claim is_within_top(result.clean_squares, asked.top)
  claim every square: Square {
    if ranking.has_enough_days(square, counted, asked.min_days) {
      lean = ranking.lean_of(counted, square)
      (lean <= 0 or is_listed_or_outranked(square, result.dirty_squares, counted, asked.top))
        and (lean >= 0 or is_listed_or_outranked(square, result.clean_squares, counted, asked.top))
    }
  }

  // Every region is listed, with its true counts, means, score and chance.
  claim result.regions.size == territory.regions.size and is_in_order(result.regions)
  claim every region in territory.regions {
    any shown in result.regions {
      shown.id == region.id
        and shown.name == region.name
        and shown.standing().is_true(region.id, counted, territory, asked.min_days)
    }
  }

  // Whatever the caller asks, no region is scored on thin evidence.
  claim every shown in result.regions {
    if shown.score is not none or shown.chance is not none {
      result.bad_days >= 5
        and result.clean_days >= 5
        and shown.bad_days + shown.clean_days >= max(asked.min_days, 5)
    }
  }

  ranked = ranking.rank(compared, asked.min_days)
  Comparison {
    bad_days: ranked.bad_days,
    clean_days: ranked.clean_days,
    dirty_squares: ranked.dirty.first_items(asked.top).map(tally => view_of(tally, ranked, layout)),
    clean_squares: ranked.clean.first_items(asked.top).map(tally => view_of(tally, ranked, layout)),
    regions: region_views(territory, standings.of(compared, territory, asked.min_days)),
    days,
  }
}

fn view_of(tally: Tally, ranked: Ranking, layout: Grid) -> RankedSquare {
  RankedSquare {
    square: views.of_square(layout, tally.square),
    score: ranked.score(tally),
    chance: ranked.chance(tally),
    bad_days: tally.bad_days,
    clean_days: tally.clean_days,
  }
}

fn region_views(territory: Territory, found: Map<RegionId, Standing>) -> List<RegionView> {
  require territory.regions.all(region => found.has(region.id))
  claim result.size == territory.regions.size and is_in_order(result)
  claim every region in territory.regions {
    any shown in result { shown.shows(region, found[region.id]) }
  }

  claim every shown in result {
    any region in territory.regions { shown.shows(region, found[region.id]) }
  }

  var shown = territory.regions.map(region => region_view(region, found[region.id]))
  shown.sort_by(region => (region.score is none, -(region.score?.units else 0), region.id))
  shown
}

fn region_view(region: Region, standing: Standing) -> RegionView {
  RegionView {
    id: region.id,
    name: region.name,
    bad_days: standing.bad.days,
    clean_days: standing.clean.days,
    bad_minutes: standing.bad.minutes,
    clean_minutes: standing.clean.minutes,
    bad_smoke: standing.bad.smoke,
    clean_smoke: standing.clean.smoke,
    score: standing.score,
    chance: standing.chance,
  }
}
