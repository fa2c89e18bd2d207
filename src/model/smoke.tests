import ./samples { at, blowing, equator, weather_of }

// The air is in column 3 during hour 9. During hour 8, a quarter of it is in column 2.
fn meeting_at(column: grid.Index, seen_at: Moment) -> Meeting? {
  layout = equator(1, 4)
  steps = air.follow_back(weather_of(layout, 9, (_, _) => blowing(1.25, 0)), at(0, 3), 9, 1)
  meeting(steps, layout, Sighting { place: layout.center(at(0, column)), seen_at })
}

const eight = Moment.from_seconds(8 * 3600)

test "smoke counts during the hour that the air was in its square" {
  met = Meeting { back: 1, square: at(0, 2), share: 250_000 }
  expect meeting_at(2, eight) == met and meeting_at(2, eight + 1h - 1ms) == met
}

test "smoke doesn't count before the air came, after it left, or where it never went" {
  expect meeting_at(2, eight - 1ms) is none
  expect meeting_at(2, eight + 1h) is none
  expect meeting_at(1, eight) is none
}

test "smoke at home counts in the hour of arrival, and not after" {
  expect meeting_at(3, eight + 1h)?.back == 0 and meeting_at(3, eight + 2h) is none
}

test "smoke is on a path only if the path was there in the same hour" {
  met = Meeting { back: 1, square: at(0, 2), share: 1 }
  expect met.is_on([at(0, 3), at(0, 2)])
  expect not met.is_on([at(0, 3), at(0, 3), at(0, 2)]) and not met.is_on([at(0, 2)])
}
