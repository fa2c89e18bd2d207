// Follows each day's air, judges the day, and lists it.
part of comparisons

data TimeInRegion { id: RegionId, minutes: Int }

data DayView {
  date: Date,
  hours_measured: Int,
  mean_pm25: Micrograms,
  is_bad: Bool,
  worst_hour: Moment,
  left_map: Int,
  missing_data: Int,
  is_compared: Bool,
  regions: List<TimeInRegion>,
}

// Every day that has a reading is listed, and some of those are compared.
data JudgedDays { listed: List<DayView>, compared: scoring.Days }

// No date is listed twice. A day is bad if its mean is over the line, and counts if it has enough
// readings and enough winds. No other day counts.
spec fn is_as_listed(counted: scoring.Days, listed: [DayView], asked: Question) -> Bool {
  listed.all_distinct(day => day.date)
    and counted.size == listed.count(day => day.is_compared)
    and every day in listed {
      day.is_bad == (day.mean_pm25 > asked.bad_above)
        and day.is_compared
          == (day.hours_measured >= asked.min_hours and day.missing_data <= asked.max_missing)
        and counted.has(day.date) == day.is_compared
        and if counted.get(day.date) is some(same) { same.is_bad == day.is_bad }
    }
}

// Each day's lost air, squares and regions are from a footprint of all 24 of its hours, and no
// others.
spec fn is_traced(
  counted: scoring.Days,
  listed: [DayView],
  territory: Territory,
  hours_back: HoursBack,
) -> Bool {
  every day in listed {
    any footprint.of(_, _, arrivals, back, visited, _) returned passed {
      hours.are_all_of(arrivals, day.date)
        and back == hours_back
        and day.left_map == passed.left_map
        and day.missing_data == passed.missing_data
        and identical(visited, territory)
        and day.has_minutes_of(passed, territory)
        and if counted.get(day.date) is some(same) {
          same.crossed == passed.crossed and same.visits == passed.visits
        }
    }
  }
}

spec fn DayView.has_minutes_of(self, passed: Footprint, territory: Territory) -> Bool {
  @regions.size == territory.regions.size and every i, shown in @regions {
    shown.id == territory.regions[i].id and passed.visits.get(shown.id)?.minutes == shown.minutes
  }
}

// Each day shows how many of its hours have readings.
spec fn is_as_measured(listed: [DayView], measured: Map<Date, MeasuredDay>) -> Bool {
  every day in listed {
    measured.get(day.date) is some(same) and day.hours_measured == same.hours.size
  }
}

fn follow_days(request: http.Request, site: Site, asked: Question) -> JudgedDays {
  claim if succeeds { is_as_listed(result.compared, result.listed, asked) }
  claim if succeeds {
    is_traced(result.compared, result.listed, site.territory, asked.hours_back)
  }

  claim if succeeds {
    any pollution.by_day(_) returned measured { is_as_measured(result.listed, measured) }
  }

  has_regions = not site.territory.regions.is_empty()  // Smoke is only shown by region.
  var window = Window(asked.grid, site.layout, asked.hours_back, counts_smoke: has_regions)
  var listed = List<DayView>(), compared = Map<Date, scoring.Day>()
  measured_days = pollution.by_day(site.hourly_means)
  for date, measured in measured_days {
    invariant every day in listed { not _rest.has(day.date) }
    invariant every known, _ in compared { not _rest.has(known) }
    invariant is_as_listed(compared, listed, asked)
    invariant is_as_measured(listed, measured_days)
    invariant is_traced(compared, listed, site.territory, asked.hours_back)

    window.slide_to(date)
    passed = request.compute(() => footprint_on(date, window, site, asked.hours_back))
    verdict = judge(measured, passed, asked)
    prove not compared.has(date) and every day in listed { day.date != date }
    listed.push(day_view(date, measured, passed, verdict, site.territory))
    if verdict.is_compared {
      compared[date] = scoring.Day {
        is_bad: verdict.is_bad,
        crossed: passed.crossed,
        visits: passed.visits,
      }
    }
  }

  JudgedDays { listed, compared }
}

// An hour without a reading is followed too, or the day would seem to have avoided its squares.
fn footprint_on(date: Date, window: Window, site: Site, hours_back: HoursBack) -> Footprint {
  footprint.of(
    window.weather,
    site.home,
    hours.all_of(date),
    hours_back,
    site.territory,
    window.smoke,
  )
}

data Verdict { is_bad: Bool, is_compared: Bool }

// Lost air seems to have avoided every square upwind, so on a clean day it would blame them all.
fn judge(measured: MeasuredDay, passed: Footprint, asked: Question) -> Verdict {
  Verdict {
    is_bad: measured.is_bad(asked.bad_above),
    is_compared: measured.hours.size >= asked.min_hours
      and passed.missing_data <= asked.max_missing,
  }
}

fn day_view(
  date: Date,
  measured: MeasuredDay,
  passed: Footprint,
  verdict: Verdict,
  territory: Territory,
) -> DayView {
  claim result.has_minutes_of(passed, territory)

  DayView {
    date,
    hours_measured: measured.hours.size,
    mean_pm25: measured.mean(),
    is_bad: verdict.is_bad,
    worst_hour: measured.worst_hour().start(),
    left_map: passed.left_map,
    missing_data: passed.missing_data,
    is_compared: verdict.is_compared,
    regions: territory.regions.map(region => {
      TimeInRegion { id: region.id, minutes: passed.visits[region.id].minutes }
    }),
  }
}
