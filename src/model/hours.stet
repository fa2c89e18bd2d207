// Hours are those of UTC, as in weather models. Days are Delhi's.
import time { Date }

pub const earliest = Moment.epoch()
pub const latest = Moment.from_seconds(7_258_118_400)

// The times that a caller may give.
pub type Time = Moment where earliest <= it <= latest, "must be between 1970 and 2200"

// The sixty minutes that begin this many hours after the start of 1970.
pub type Hour = distinct Int

const hour_micros = 3_600_000_000

// Whether it has a time that a caller may give.
pub fn Hour.is_allowed(self) -> Bool { hour_of(earliest) <= self <= hour_of(latest) }

pub spec fn Hour.holds(self, moment: Moment) -> Bool {
  Int(self) * 3_600_000_000 <= moment.micros() < (Int(self) + 1) * 3_600_000_000
}

pub fn hour_of(moment: Moment) -> Hour {
  claim every hour: Hour { (result == hour) == hour.holds(moment) }

  Hour(moment.micros().floor_div(hour_micros))
}

pub spec fn Hour.starts_at(self, moment: Moment) -> Bool {
  moment.micros() == Int(self) * 3_600_000_000
}

pub fn Hour.start(self) -> Moment {
  claim @starts_at(result)

  Moment.from_seconds(Int(self) * 3600)
}

// India has no summer time.
const delhi_offset = 330m

// Midnight in Delhi falls halfway through an hour, which belongs to the day that it began on.
pub spec fn Hour.begins_on(self, day: Date) -> Bool {
  minutes_since_midnight = Int(self) * 60 + 5 * 60 + 30 - day.day_number() * 24 * 60
  0 <= minutes_since_midnight < 24 * 60
}

pub fn Hour.day_in_delhi(self) -> Date {
  require @is_allowed()
  claim never panics
  claim every day: Date { (result == day) == @begins_on(day) }

  time.date(@start() + delhi_offset)
}

pub fn first_hour_of(day: Date) -> Hour {
  claim every hour: Hour { hour.begins_on(day) == (0 <= Int(hour) - Int(result) < 24) }

  hour_of(day.start_of_day() - delhi_offset) + 1
}

pub fn last_hour_of(day: Date) -> Hour {
  claim every hour: Hour { hour.begins_on(day) == (0 <= Int(result) - Int(hour) < 24) }

  first_hour_of(day) + 23
}

// These are the day's 24 hours, in order.
pub spec fn are_all_of(listed: [Hour], day: Date) -> Bool {
  listed.size == 24
    and every i, hour in listed { hour.begins_on(day) and Int(hour) == Int(listed[0]) + i }
}

pub fn all_of(day: Date) -> List<Hour> {
  claim are_all_of(result, day)

  first = first_hour_of(day)
  List.filled_by(24, i => first + Hour(i))
}
