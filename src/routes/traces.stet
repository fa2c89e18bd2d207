// Where one hour's air came from: its likely paths, the smoke that it met, and every step back.
import format { Flat }
import json { Json }
import server/db
import server/http { SignedIn }
import server/row_ids { Id }
import server/verbs { Verbs }
import /src/access { SmokeReports }
import /src/model/air { Air, HoursBack, Weather }
import /src/model/grid { Grid, Square }
import /src/model/hours { Hour, Time }
import /src/model/links { Ground }
import /src/model/paths
import /src/model/percents
import /src/model/smoke { Meeting }
import /src/model/territory { RegionId, Territory }
import /src/model/trails { Reason }
import ./grids
import ./monitors
import ./regions
import ./reports { Report, Sighted }
import ./views { AirView, MapSquare }
import ./winds

pub fn add_routes(edit router: http.Router<Text>) {
  // The reports are sorted between two reads of a snapshot, where a wait for `compute` could time
  // it out. A million of them take more than the usual 250 ms.
  router.with(
    http.Options { time_limit: 1m, cpu: 2s },
    group => group.read("GET /trace", show_trace),
  )
}

const max_listed_reports = 10_000

pub data TraceQuery is http.Query { grid: Int, monitor: Int, at: Time, hours_back: HoursBack = 48 }

data Waypoint { hour: Moment, square: MapSquare }

data PathView {
  share: Int,
  ends: Reason,
  waypoints: List<Waypoint>,
  smoke_report_ids: List<Id<SmokeReports>>,
}

data SmokeView { report: Report, met: Meeting }

// A report that the air met, whether or not it's listed.
data MetSmoke { report: Sighted, met: Meeting }

data RegionName { id: RegionId, name: Text }
data RegionPercent { id: RegionId, percent: Int }
data Percents { regions: List<RegionPercent>, elsewhere: Int, left_map: Int, missing_data: Int }
data StepView { air: Flat<AirView>, percents: Percents }

data Trace is Json {
  whole: Int,
  paths: List<PathView>,
  smoke: List<SmokeView>,
  smoke_count: Int,
  regions: List<RegionName>,
  steps: List<StepView>,
}

fn show_trace(_: SignedIn<Text>, request: http.Request, query: TraceQuery) -> http.Response {
  // The reply is made from this hour's air, and from the smoke that it met among all that was seen.
  claim before trace_of(weather, steps, _, _, _) {
    any air.follow_back(followed, home, hour, back) returned traced {
      identical(followed, weather)
        and identical(traced, steps)
        and hour.holds(query.at)
        and steps.size == query.hours_back + 1
        and back == query.hours_back
        and steps[0].is_all_in(home)
    }
  }

  claim before trace_of(weather, steps, met, _, _) {
    any reports.load_sighted(_, oldest, newest) returned seen {
      (every step in steps { oldest <= step.hour <= newest })
        and is_smoke_met(met, steps, weather.ground.grid, seen)
        and has_no_repeats(met, seen)
    }
  }

  claim before trace_of(_, _, _, _, territory) {
    any regions.load(_, grid_id) returned loaded {
      grid_id == query.grid and identical(loaded, territory)
    }
  }

  arrival = hours.hour_of(query.at)
  first = arrival - Hour(query.hours_back)
  (weather, home, territory) = db.snapshot(tx => {
    layout = grids.layout_of(edit tx, query.grid)
    square = monitors.find(edit tx, query.monitor).square_on(layout)
    fields = winds.load(edit tx, query.grid, first + 1, arrival)
    (Weather { ground: Ground(layout), fields }, square, regions.load(edit tx, query.grid))
  })

  steps =
    request.compute(() => Frozen.of(air.follow_back(weather, home, arrival, query.hours_back)))

  prove steps.size >= 1

  // All of the notes may not fit in memory, so we only read those that will be listed. In one
  // snapshot, no report can be removed between the two reads.
  (met, listed) = db.snapshot(tx => {
    found = smoke_met(steps, weather.ground.grid, reports.load_sighted(edit tx, first, arrival))
    whole = reports.load(edit tx, first_reports(found))
    (found, whole)
  })

  http.json(
    200,
    request.compute(() => json.encode(trace_of(weather, steps, met, listed, territory))),
  )
}

// It has exactly the reports that the air met, each with where, when and how much of it was there.
spec fn is_smoke_met(shown: [MetSmoke], steps: [Air], layout: Grid, seen: [Sighted]) -> Bool {
  (every each in shown {
    seen.has(each.report) and each.met.is_true(steps, layout, each.report.sighting)
  })
    and every report in seen {
      every step in steps {
        every square: Square {
          if smoke.was_there(step, layout, square, report.sighting) {
            any each in shown { each.report == report }
          }
        }
      }
    }
}

// It has the path's share and ending, and a waypoint for each of its squares, at the right hour.
spec fn PathView.shows(self, path: paths.Path, layout: Grid, arrival: Hour) -> Bool {
  @share == path.share
    and @ends == path.ends
    and @waypoints.size == path.squares.size
    and every back, waypoint in @waypoints {
      waypoint.hour.micros() == (Int(arrival) - back) * 3_600_000_000
        and waypoint.square.on_grid() == path.squares[back]
        and layout.covers(path.squares[back], waypoint.square.center)
    }
}

// The smoke was seen in the waypoint's square, during the hour that begins at its time.
spec fn Waypoint.meets(self, report: Sighted, layout: Grid) -> Bool {
  layout.covers(@square.on_grid(), report.sighting.place)
    and 0 <= report.sighting.seen_at.micros() - @hour.micros() < 3_600_000_000
}

// It has the ids of exactly the reports that one of its waypoints meets.
spec fn PathView.has_its_smoke(self, layout: Grid, seen: [Sighted]) -> Bool {
  (every id in @smoke_report_ids {
    any report in seen {
      report.id == id and any waypoint in @waypoints { waypoint.meets(report, layout) }
    }
  })
    and every report in seen {
      every waypoint in @waypoints {
        if waypoint.meets(report, layout) { @smoke_report_ids.has(report.id) }
      }
    }
}

spec fn has_no_repeats(met: [MetSmoke], seen: [Sighted]) -> Bool {
  every report: Sighted {
    met.count(each => each.report == report) <= seen.count_of(report)
  }
}

// Those that met the most air come first, then the earliest seen, then the lowest id.
spec fn is_in_order(met: [MetSmoke]) -> Bool {
  every j in 0..met.size {
    every i in 0..j {
      (a, b) = (met[i].report, met[j].report)
      met[i].met.share > met[j].met.share
        or (met[i].met.share == met[j].met.share
          and (a.sighting.seen_at < b.sighting.seen_at
            or (a.sighting.seen_at == b.sighting.seen_at and a.id <= b.id)))
    }
  }
}

// The reports that a trace lists.
fn first_reports(met: [MetSmoke]) -> List<Sighted> {
  met.first_items(max_listed_reports).map(each => each.report)
}

fn trace_of(
  weather: Weather,
  steps: [Air],
  met: [MetSmoke],
  listed: [Report],
  territory: Territory,
) -> Trace {
  require listed.map(report => report.sighted()) == first_reports(met)
  proved require air.is_trace(steps, weather)
  proved require every back, step in steps { Int(step.hour) == Int(steps[0].hour) - back }
  proved require is_in_order(met)
  claim result.steps.size == steps.size
  claim every step in result.steps {
    shown = step.air.value
    shown.squares.sum(each => each.share) + shown.left_map + shown.missing_data == result.whole
  }

  claim result.whole == 1_000_000
  claim every back, step in result.steps { step.air.value.shows(steps[back]) }
  claim every back, step in result.steps { step.percents.shows(steps[back], territory) }
  claim result.regions.size == territory.regions.size
  claim every i, shown in result.regions {
    shown.id == territory.regions[i].id and shown.name == territory.regions[i].name
  }

  spec likely = paths.likely(weather, steps)
  claim result.paths.size == likely.size
  claim every i, shown in result.paths {
    shown.shows(likely[i], weather.ground.grid, steps[0].hour)
  }

  claim every shown in result.paths { steps[0].shares.has(shown.waypoints[0].square.on_grid()) }
  claim every seen: List<Sighted> {
    if is_smoke_met(met, steps, weather.ground.grid, seen) {
      every shown in result.paths { shown.has_its_smoke(weather.ground.grid, seen) }
    }
  }

  // It counts all of the smoke that the air met, and lists the first 10,000.
  claim result.smoke_count == met.size and result.smoke.size == min(met.size, 10_000)
  claim every i, shown in result.smoke {
    shown.report.id == met[i].report.id
      and shown.report.place == met[i].report.sighting.place
      and shown.report.seen_at == met[i].report.sighting.seen_at
      and shown.met == met[i].met
  }

  // No report is left out for one that met less air.
  claim every shown in result.smoke {
    every i in result.smoke.size..met.size { met[i].met.share <= shown.met.share }
  }

  layout = weather.ground.grid
  Trace {
    whole: links.whole,
    paths: paths.likely(weather, steps).map(path => path_view(path, steps, layout, met)),
    smoke: List.filled_by(listed.size, i => SmokeView { report: listed[i], met: met[i].met }),
    smoke_count: met.size,
    regions: territory.regions.map(region => RegionName { id: region.id, name: region.name }),
    steps: steps.map(step => {
      StepView { air: Flat(views.of_air(step)), percents: percents_of(step, territory) }
    }),
  }
}

// Each percent is less than one away from the exact figure, and they add up to 100.
spec fn Percents.shows(self, step: Air, territory: Territory) -> Bool {
  held = step.shares.entry_list()
  @regions.size == territory.regions.size
    and (every i, region in territory.regions {
      @regions[i].id == region.id and percents.is_near(@regions[i].percent, region.share_of(held))
    })
    and percents.is_near(@elsewhere, territory.share_outside(held))
    and percents.is_near(@left_map, step.left_map)
    and percents.is_near(@missing_data, step.missing_data)
    and @regions.sum(each => each.percent) + @elsewhere + @left_map + @missing_data == 100
}

fn percents_of(step: Air, territory: Territory) -> Percents {
  claim result.shows(step, territory)

  // No air is ever shown in a region where there was none.
  claim every i, region in territory.regions {
    if every square in region.squares { not step.shares.has(square) } {
      result.regions[i].percent == 0
    }
  }

  // The shares are rounded together, so that they add up to 100. A tie goes to the earlier one, so
  // this order breaks ties: the regions by id, and then these three.
  division = territory.divide(step)
  others = [division.elsewhere, step.left_map, step.missing_data]
  rounded = percents.of(division.regions.map(each => each.share) + others)
  [.., elsewhere, left_map, missing_data] = rounded else panic("each share has a percent")
  prove rounded == rounded[..division.regions.size] + [elsewhere, left_map, missing_data]
  Percents {
    regions: List.filled_by(division.regions.size, i => {
      RegionPercent { id: division.regions[i].id, percent: rounded[i] }
    }),
    elsewhere,
    left_map,
    missing_data,
  }
}

fn smoke_met(steps: [Air], layout: Grid, seen: [Sighted]) -> List<MetSmoke> {
  claim is_smoke_met(result, steps, layout, seen)
  claim has_no_repeats(result, seen)
  claim is_in_order(result)

  var found = List<MetSmoke>()
  for report in seen {
    if smoke.meeting(steps, layout, report.sighting) is some(met) {
      found.push(MetSmoke { report, met })
    }
  }

  found.sort_by(each => (-each.met.share, each.report.sighting.seen_at, each.report.id))
  found
}

fn path_view(path: paths.Path, steps: [Air], layout: Grid, met: [MetSmoke]) -> PathView {
  proved require 1 <= path.squares.size <= steps.size
  proved require every back, step in steps { Int(step.hour) == Int(steps[0].hour) - back }
  proved require every back, square in path.squares { steps[back].shares.has(square) }
  claim result.shows(path, layout, steps[0].hour)
  claim every seen: List<Sighted> {
    if is_smoke_met(met, steps, layout, seen) { result.has_its_smoke(layout, seen) }
  }

  PathView {
    share: path.share,
    ends: path.ends,
    waypoints: List.filled_by(path.squares.size, back => {
      Waypoint {
        hour: steps[back].hour.start(),
        square: views.of_square(layout, path.squares[back]),
      }
    }),
    smoke_report_ids: met.filter(each => each.met.is_on(path.squares)).map(each => each.report.id),
  }
}
