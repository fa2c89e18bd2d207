// Hours are those of UTC, as in weather models. Days are Delhi's.
import time { Date }

pub const earliest = Moment.epoch()
pub const latest = Moment.from_seconds(7_258_118_400)

// The times that a caller may give.
pub type Time = Moment where earliest <= it <= latest, "must be between 1970 and 2200"

// The sixty minutes that begin this many hours after the start of 1970.
pub type Hour = distinct Int

const hour_micros = 3_600_000_000

pub spec fn Hour.holds(self, moment: Moment) -> Bool {
  Int(self) * 3_600_000_000 <= moment.micros() < (Int(self) + 1) * 3_600_000_000
}

pub fn hour_of(moment: Moment) -> Hour {
  claim every hour: Hour { (result == hour) == hour.holds(moment) }

  Hour(moment.micros().floor_div(hour_micros))
}

pub spec fn Hour.starts_at(self, moment: Moment) -> Bool {
  moment.micros() == Int(self) * 3_600_000_000
}

pub fn Hour.start(self) -> Moment {
  claim @starts_at(result)

  Moment.from_seconds(Int(self) * 3600)
}

// India has no summer time.
const delhi_offset = 330m

// Midnight in Delhi falls halfway through an hour, which belongs to the day that it began on.
pub fn Hour.day_in_delhi(self) -> Date { time.date(@start() + delhi_offset) }

pub fn first_hour_of(day: Date) -> Hour { hour_of(day.start_of_day() - delhi_offset) + 1 }
