// A year of winds may not fit in memory, so a comparison only holds the winds and the reports that
// one day's air can reach. This window slides forward from day to day, and reads each hour once.
import time { Date }
import server/db
import /src/model/air { HoursBack, Weather }
import /src/model/grid { Grid }
import /src/model/hours { Hour }
import /src/model/links { Ground }
import /src/model/smoke { Counts }
import ../reports
import ../winds

pub type Window {
  grid_id: Int,
  hours_back: HoursBack,
  counts_smoke: Bool,
  last_read: Hour? = none,
  pub readonly weather: Weather,
  pub readonly smoke: Counts = Counts {},
}

// It's empty until it slides to a day. Without `counts_smoke`, it never reads a report.
pub fn Window.new(grid_id: Int, layout: Grid, hours_back: HoursBack, counts_smoke: Bool) -> Window {
  weather = Weather { ground: Ground(layout), fields: Map() }
  Window { grid_id, hours_back, counts_smoke, weather }
}

// Days have to come in order, but any may be skipped.
pub fn Window.slide_to(edit self, day: Date) {
  // The day's air is followed through these hours, and may meet smoke in any of them.
  oldest = hours.first_hour_of(day) - Hour(@hours_back)
  newest = hours.last_hour_of(day)

  // An hour's wind leads to the hour before it, so that of the oldest isn't needed.
  @hold_winds(oldest + 1, newest)
  if @counts_smoke { @hold_smoke(oldest, newest) }
  @last_read = newest
}

fn Window.hold_winds(edit self, first: Hour, last: Hour) {
  @weather.fields.retain((hour, _) => hour >= first)
  fields = db.snapshot(tx => winds.load(edit tx, @grid_id, @unread_from(first), last))
  for hour, field in take fields { @weather.fields[hour] = field }
}

fn Window.hold_smoke(edit self, first: Hour, last: Hour) {
  @smoke.by_hour.retain((hour, _) => hour >= first)
  reports.count_sighted(edit @smoke, @weather.ground.grid, @unread_from(first), last)
}

// Skips the hours that were read for an earlier day, whose reports would otherwise count twice.
fn Window.unread_from(self, first: Hour) -> Hour {
  if @last_read is some(hour) { max(first, hour + 1) } else { first }
}
