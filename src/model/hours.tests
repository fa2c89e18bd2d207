fn hour_at(text: Str) -> Hour { hour_of(time.parse(text) else panic("not a time")) }

test "an hour has its first moment, and not the next one's" {
  expect hour_at("2026-11-05T06:59:59.999Z") == hour_at("2026-11-05T06:00:00Z")
  expect hour_at("2026-11-05T07:00:00Z") == hour_at("2026-11-05T06:00:00Z") + 1
  expect hour_at("2026-11-05T12:00:00+05:30") == hour_at("2026-11-05T06:00:00Z")
}

test "a day in Delhi has the 24 hours that begin in it" {
  day = Date { year: 2026, month: 11, day: 5 }
  first = first_hour_of(day)
  expect first == hour_at("2026-11-05T00:30:00+05:30")
  expect first.day_in_delhi() == day and (first + 23).day_in_delhi() == day
  expect (first - 1).day_in_delhi().day == 4 and (first + 24).day_in_delhi().day == 6
}
