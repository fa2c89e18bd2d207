// Where one hour's air came from: its likely paths, the smoke that it met, and every step back.
import json { Json }
import server/db
import server/http { SignedIn }
import server/row_ids { Id }
import server/verbs { Verbs }
import /src/access { SmokeReports }
import /src/model/air { Air, HoursBack, Weather }
import /src/model/grid { Grid, Square }
import /src/model/hours { Hour, Time }
import /src/model/links { Ground }
import /src/model/paths
import /src/model/smoke { Meeting, Sighting }
import ./grids
import ./monitors
import ./reports { Report }
import ./views { AirView, MapSquare }
import ./winds

pub fn add_routes(edit router: http.Router<Text>) {
  router.with(http.Options { time_limit: 1m }, group => group.read("GET /trace", show_trace))
}

data TraceQuery is http.Query { grid: Int, monitor: Int, at: Time, hours_back: HoursBack = 48 }

data Waypoint { hour: Moment, square: MapSquare }

data PathView {
  share: Int,
  ends: paths.Reason,
  waypoints: List<Waypoint>,
  smoke_report_ids: List<Id<SmokeReports>>,
}

data SmokeView { report: Report, met: Meeting }

data Trace is Json {
  whole: Int,
  paths: List<PathView>,
  smoke: List<SmokeView>,
  steps: List<AirView>,
}

fn show_trace(_: SignedIn<Text>, request: http.Request, query: TraceQuery) -> http.Response {
  arrival = hours.hour_of(query.at)
  first = arrival - Hour(query.hours_back)
  (weather, home, seen) = db.snapshot(tx => {
    layout = grids.layout_of(edit tx, query.grid)
    square = monitors.find(edit tx, query.monitor).square_on(layout)
    fields = winds.load(edit tx, query.grid, first + 1, arrival)
    (Weather { ground: Ground(layout), fields }, square, reports.load(edit tx, first, arrival))
  })

  body =
    request.compute(() => json.encode(trace_of(weather, home, arrival, query.hours_back, seen)))
  http.json(200, body)
}

spec fn smoke_in(report: Report) -> Sighting {
  Sighting { place: report.place, seen_at: report.seen_at }
}

// It has exactly the reports that the air met, each with where, when and how much of it was there.
spec fn is_smoke_met(shown: [SmokeView], steps: [Air], layout: Grid, seen: [Report]) -> Bool {
  (every each in shown {
    seen.has(each.report) and each.met.is_true(steps, layout, smoke_in(each.report))
  })
    and every report in seen {
      every step in steps {
        every square: Square {
          if smoke.was_there(step, layout, square, smoke_in(report)) {
            any each in shown { each.report == report }
          }
        }
      }
    }
}

// It has the path's share and ending, and a waypoint for each of its squares, at the right hour.
spec fn PathView.shows(self, path: paths.Path, layout: Grid, arrival: Hour) -> Bool {
  @share == path.share
    and @ends == path.ends
    and @waypoints.size == path.squares.size
    and every back, waypoint in @waypoints {
      waypoint.hour.micros() == (Int(arrival) - back) * 3_600_000_000
        and waypoint.square.on_grid() == path.squares[back]
        and layout.covers(path.squares[back], waypoint.square.center)
    }
}

// The smoke was seen in the waypoint's square, during the hour that begins at its time.
spec fn Waypoint.meets(self, report: Report, layout: Grid) -> Bool {
  layout.covers(@square.on_grid(), report.place)
    and 0 <= report.seen_at.micros() - @hour.micros() < 3_600_000_000
}

// It has the ids of exactly the reports that one of its waypoints meets.
spec fn PathView.has_its_smoke(self, layout: Grid, seen: [Report]) -> Bool {
  (every id in @smoke_report_ids {
    any report in seen {
      report.id == id and any waypoint in @waypoints { waypoint.meets(report, layout) }
    }
  })
    and every report in seen {
      every waypoint in @waypoints {
        if waypoint.meets(report, layout) { @smoke_report_ids.has(report.id) }
      }
    }
}

fn trace_of(
  weather: Weather,
  home: Square,
  arrival: Hour,
  hours_back: HoursBack,
  seen: [Report],
) -> Trace {
  claim result.steps.size == hours_back + 1
  claim every step in result.steps {
    step.squares.sum(each => each.share) + step.left_map + step.missing_data == result.whole
  }

  spec traced = air.follow_back(weather, home, arrival, hours_back)
  claim result.whole == 1_000_000
  claim every back, step in result.steps { step.shows(traced[back]) }
  claim is_smoke_met(result.smoke, traced, weather.ground.grid, seen)

  spec likely = paths.likely(weather, traced)
  claim result.paths.size == likely.size
  claim every i, shown in result.paths { shown.shows(likely[i], weather.ground.grid, arrival) }
  claim every shown in result.paths { shown.waypoints[0].square.on_grid() == home }
  claim every shown in result.paths { shown.has_its_smoke(weather.ground.grid, seen) }

  // However many reports there are, the reply has the text of a bounded number.
  claim result.smoke.size <= 10_000

  // No report is shown twice.
  claim every report in seen {
    result.smoke.count(each => each.report == report) <= seen.count_of(report)
  }

  layout = weather.ground.grid
  steps = air.follow_back(weather, home, arrival, hours_back)
  met = smoke_met(steps, layout, seen)
  Trace {
    whole: links.whole,
    paths: paths.likely(weather, steps).map(path => path_view(path, steps, layout, met)),
    smoke: met,
    steps: steps.map(step => views.of_air(step)),
  }
}

// The smoke that met the most air comes first.
fn smoke_met(steps: [Air], layout: Grid, seen: [Report]) -> List<SmokeView> {
  claim is_smoke_met(result, steps, layout, seen)
  claim every report: Report {
    result.count(each => each.report == report) <= seen.count_of(report)
  }

  var found = List<SmokeView>()
  for done, report in seen {
    invariant is_smoke_met(found, steps, layout, seen[..done])

    sighting = Sighting { place: report.place, seen_at: report.seen_at }
    if smoke.meeting(steps, layout, sighting) is some(met) { found.push(SmokeView { report, met }) }
  }

  found.sort_by(each => -each.met.share)
  found
}

fn path_view(path: paths.Path, steps: [Air], layout: Grid, met: [SmokeView]) -> PathView {
  proved require 1 <= path.squares.size <= steps.size
  proved require every back, step in steps { Int(step.hour) == Int(steps[0].hour) - back }
  proved require every back, square in path.squares { steps[back].shares.has(square) }
  claim result.shows(path, layout, steps[0].hour)
  claim every seen: List<Report> {
    if is_smoke_met(met, steps, layout, seen) { result.has_its_smoke(layout, seen) }
  }

  PathView {
    share: path.share,
    ends: path.ends,
    waypoints: List.filled_by(path.squares.size, back => {
      Waypoint {
        hour: steps[back].hour.start(),
        square: views.of_square(layout, path.squares[back]),
      }
    }),
    smoke_report_ids: met.filter(each => each.met.is_on(path.squares)).map(each => each.report.id),
  }
}
