// How dirty the air was.
import time { Date }
import ./hours { Hour }

pub type Micrograms = Decimal(2)

// Fine particles, in micrograms per cubic meter. The limit is well above Delhi's worst hours, and
// keeps out the numbers that monitors use for a fault, such as 9999.
pub type Pm25 = Micrograms where 0 <= it <= 5000

pub fn rounded_pm25(micrograms: F64) -> Pm25? {
  Pm25.of(try Micrograms.from_float(micrograms, :half_even))
}

// The mean of one hour's readings.
pub data Measured { hour: Hour, pm25: Pm25 } where hour.is_allowed()

// The hours of one day that have readings.
pub data MeasuredDay { hours: List<Measured> } where not hours.is_empty()

pub fn by_day(measured: [Measured]) -> Map<Date, MeasuredDay> {
  // Every hour is in its own day, and in no other.
  claim every date, day in result {
    every each in day.hours { each.hour.begins_on(date) and measured.has(each) }
  }

  claim every each in measured {
    result.get(each.hour.day_in_delhi()) is some(day) and day.hours.has(each)
  }

  groups = measured.group_by(each => each.hour.day_in_delhi())
  prove every date, of_day in groups {
    every each in of_day { each.hour.day_in_delhi() == date }
  }

  prove every each in measured { groups[each.hour.day_in_delhi()].has(each) }
  var days = Map<Date, MeasuredDay>()
  for date, of_day in groups {
    invariant every done, day in days { groups.has(done) and identical(day.hours, groups[done]) }
    invariant every known, _ in groups { days.has(known) or _rest.has(known) }

    days[date] = MeasuredDay { hours: of_day }
  }

  days
}

// Each hour counts once, however many readings it had.
pub fn MeasuredDay.mean(self) -> Micrograms {
  claim 2 * (result.units * @hours.size - @hours.sum(each => each.pm25.units)).abs() <= @hours.size

  Micrograms.units(@hours.sum(each => each.pm25.units)).div(@hours.size, :half_even)
}

pub fn MeasuredDay.is_bad(self, bad_above: Pm25) -> Bool { @mean() > bad_above }

pub fn MeasuredDay.worst_hour(self) -> Hour {
  worst = @hours.max_by(each => each.pm25) else panic("a measured day has an hour")
  worst.hour
}
