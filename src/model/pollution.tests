// Hour 18 begins at 23:30 in Delhi, on the first day of 1970.
const night: [Measured] = [
  Measured { hour: 17, pm25: 50 },
  Measured { hour: 18, pm25: 70 },
  Measured { hour: 19, pm25: 300 },
]

test "hours are gathered into Delhi's days" {
  days = by_day(night)
  expect days.keys().map(date => "{date}") == ["1970-01-01", "1970-01-02"]
  expect days.values().map(day => day.mean()) == [60, 300]
  expect days.values().map(day => day.worst_hour()) == [18, 19]
  expect by_day([]).is_empty()
}

test "a day that's exactly on the line is clean" {
  day = by_day(night).values()[0]
  expect not day.is_bad(60) and day.is_bad(59.99)
}
