// How dirty the air was.
import time { Date }
import ./hours { Hour }

pub type Micrograms = Decimal(2)

// Fine particles, in micrograms per cubic meter. The limit is well above Delhi's worst hours, and
// keeps out the numbers that monitors use for a fault, such as 9999.
pub type Pm25 = Micrograms where 0 <= it <= 5000

pub fn rounded_pm25(micrograms: F64) -> Pm25? {
  Pm25.of(try Micrograms.from_float(micrograms, :half_even))
}

// The mean of one hour's readings.
pub data Measured { hour: Hour, pm25: Pm25 }

// The hours of one day that have readings.
pub data MeasuredDay { hours: List<Measured> } where not hours.is_empty()

pub fn by_day(measured: [Measured]) -> Map<Date, MeasuredDay> {
  var days = Map<Date, MeasuredDay>()
  for date, of_day in measured.group_by(each => each.hour.day_in_delhi()) {
    days[date] = MeasuredDay { hours: of_day }
  }

  days
}

// Each hour counts once, however many readings it had.
pub fn MeasuredDay.mean(self) -> Micrograms {
  Micrograms.units(@hours.sum(each => each.pm25.units)).div(@hours.size, :half_even)
}

pub fn MeasuredDay.is_bad(self, bad_above: Pm25) -> Bool { @mean() > bad_above }

pub fn MeasuredDay.worst_hour(self) -> Hour {
  worst = @hours.max_by(each => each.pm25) else panic("a measured day has an hour")
  worst.hour
}
