import random
import ./samples { at, blowing, equator, gusty, weather_of }

test "a steady wind leads back in a line, and then off the map" {
  weather = weather_of(equator(3, 4), 9, (_, _) => blowing(5, 0))
  steps = follow_back(weather, at(1, 2), 9, 4)
  expect steps.map(step => step.shares.keys()) == [[at(1, 2)], [at(1, 1)], [at(1, 0)], [], []]
  expect steps.map(step => step.left_map) == [0, 0, 0, whole, whole]
}

test "air that's divided comes together again" {
  weather = weather_of(equator(1, 4), 9, (_, _) => blowing(2.5, 0))
  expect follow_back(weather, at(0, 3), 9, 2)[2].shares
    == Map.of_pairs([(at(0, 3), 250_000), (at(0, 2), 500_000), (at(0, 1), 250_000)])
}

test "each step uses the wind of its own hour" {
  weather = weather_of(equator(3, 3), 9, (hour, _) => {
    if hour == 9 { blowing(5, 0) } else { blowing(0, -5) }
  })

  expect follow_back(weather, at(1, 1), 9, 2).map(step => step.shares.keys())
    == [[at(1, 1)], [at(1, 0)], [at(2, 0)]]
}

test "a gap stops only the air that reaches it, and a missing hour stops the rest" {
  weather = weather_of(equator(1, 9), 1, (_, square) => {
    if square.column == 7 { none } else { blowing(2.5, 0) }
  })

  steps = follow_back(weather, at(0, 8), 1, 3)
  expect steps.map(step => step.missing_data) == [0, 0, 500_000, whole]
}

// The model keeps a float for every square, and asks of every pair of squares how they overlap. The
// real one rounds each drift to a thousandth of a square, which can misplace 0.2% of the air a
// step.
test "the shares agree with a plain model" (seed: u64) {
  (size, last) = (5, 4)
  layout = equator(size, size)
  weather = gusty(layout, last, seed)
  var shares = List.filled(size * size, 0.0), missing = 0.0
  shares[2 * size + 2] = 1.0
  for back, step in follow_back(weather, at(2, 2), Hour(last), last) {
    var error = (F64(step.missing_data) / 1e6 - missing).abs()
    error += (F64(step.left_map) / 1e6 - (1.0 - missing - shares.sum())).abs()
    var earlier = List.filled(size * size, 0.0)
    for i, share in shares {
      square = at(i / size, i % size)
      error += (F64(step.shares.get(square) else 0) / 1e6 - share).abs()
      blown = weather.fields[Hour(last - back)].at(layout, square) else {
        missing += share
        continue
      }

      row = F64(square.row) - F64(blown.north) / 5.0
      column = F64(square.column) - F64(blown.east) / 5.0
      for j in 0..size * size {
        high = max(0.0, 1.0 - (F64(j / size) - row).abs())
        wide = max(0.0, 1.0 - (F64(j % size) - column).abs())
        earlier[j] += share * high * wide
      }
    }

    // Misplaced air is counted twice: where it is, and where it should be.
    expect error <= 0.004 * F64(back)
    shares = earlier
  }
}

// Where the middle of so many parts is after 100 hours, as a row and a column.
fn middle_of(share: links.Share, start: Square, weather: Weather) -> (F64, F64) {
  var step = Air { hour: 100, shares: Map.of_pairs([(start, Int(share))]), left_map: whole - share }
  for _ in 0..100 { step = step.hour_before(weather) }
  expect step.left_map == whole - share
  held = step.shares.entry_list()
  (
    F64(held.sum(each => each.key.row * each.value)) / F64(share),
    F64(held.sum(each => each.key.column * each.value)) / F64(share),
  )
}

// The wind crosses up to 0.9 of a square each way, in every hour or in one of every few.
test "over the hours, a small share moves with the wind as a large one does" (seed: u64) {
  var rng = random.new(seed)
  (east, north) = (rng.below(901) - 450, rng.below(901) - 450)
  period = [1, 1, 1, 2, 3, 4, 6, 8, 12, 24][rng.below(10)]
  windy = WindField.of(
    List.filled(120 * 120, blowing(wind.Hundredths.units(east), wind.Hundredths.units(north)))
  )
  calm = WindField.of(List.filled(120 * 120, blowing(0, 0)))
  first = rng.below(period)
  var weather = Weather { ground: Ground(equator(120, 120)), fields: Map() }
  for hour in 1..=100 {
    weather.fields[Hour(hour)] = if hour % period == first { windy } else { calm }
  }

  start = at(if north > 0 { 119 } else { 0 }, if east > 0 { 119 } else { 0 })
  (row, column) = middle_of(whole, start, weather)
  for share in [1, 2, 3 + rng.below(20)] {
    (its_row, its_column) = middle_of(share, start, weather)
    expect (its_row - row).abs() <= 4.0 and (its_column - column).abs() <= 4.0
  }
}

// Each of these winds crosses an exact number of thousandths of a square, so the model needs no
// rounding. Air that's held back or hurried on soon reaches squares where the model has next to
// none.
test "in a steady wind, no square holds air whose exact share is under a thousandth of a part" {
  east = each(1..500)
  weather = weather_of(equator(1, 60), 120, (_, _) => blowing(wind.Hundredths.units(-east), 0))
  moving = F64(east) / 500.0
  var exact = List.filled_by(60, column => if column == 0 { 1e6 } else { 0.0 })
  for step in follow_back(weather, at(0, 0), 120, 120) {
    for square, _ in step.shares { expect exact[square.column] >= 0.001 }
    for column in reverse 0..60 {
      exact[column] = exact[column] * (1.0 - moving) + (exact.get(column - 1) else 0.0) * moving
    }
  }
}
