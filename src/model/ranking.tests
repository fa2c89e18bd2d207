import random
import time { Date }
import ./samples { at }

// Each day says whether it was bad, and which columns of row 0 it crossed.
fn days_of(made_up: [(Bool, List<grid.Index>)]) -> Days {
  var days = Map<Date, Day>()
  for number, (is_bad, columns) in made_up {
    crossed = Set.of(columns.map(column => at(0, column)))
    days[Date.from_day_number(number)] = Day { is_bad, crossed, visits: Map() }
  }

  days
}

fn repeated(
  times: Size,
  is_bad: Bool,
  columns: List<grid.Index>,
) -> List<(Bool, List<grid.Index>)> {
  List.filled(times, (is_bad, columns))
}

test "a square on four bad days isn't ranked, one on five is, and home is on neither side" {
  days =
    days_of(repeated(4, true, [0, 1, 2]) + repeated(1, true, [0, 2]) + repeated(5, false, [0, 3]))
  ranked = rank(days, 5)
  expect ranked.dirty == [Tally { square: at(0, 2), bad_days: 5, clean_days: 0 }]
  expect ranked.clean == [Tally { square: at(0, 3), bad_days: 0, clean_days: 5 }]
  expect ranked.score(ranked.dirty[0]) == 1 and ranked.score(ranked.clean[0]) == -1
  expect rank(days, 6).dirty.is_empty()
}

test "in a season of mostly bad days, a square isn't blamed just for having more of them" {
  days = days_of(repeated(6, true, [1]) + repeated(14, true, [2]) + repeated(5, false, [1]))
  expect rank(days, 5).dirty.map(tally => tally.square) == [at(0, 2)]
}

test "with days of only one kind, there's nothing to compare" {
  ranked = rank(days_of(repeated(9, each(true, false), [0, 1])), 5)
  expect ranked.dirty.is_empty() and ranked.clean.is_empty()
}

test "the ranking agrees with a plain model" (seed: u64) {
  var rng = random.new(seed), season = List<(Bool, List<grid.Index>)>()
  for _ in 0..rng.below(40) {
    var columns = List<grid.Index>()
    for column in 0..6 {
      if rng.below(2) == 0 { columns.push(column) }
    }

    season.push((rng.below(3) > 0, columns))
  }

  (bad, clean) = (season.filter(day => day.0), season.filter(day => not day.0))
  var scored = List<(F64, Int, Int)>()
  for column in 0..6 {
    (on_bad, on_clean) =
      (bad.count(day => day.1.has(column)), clean.count(day => day.1.has(column)))
    if on_bad + on_clean < 5 or bad.size < 5 or clean.size < 5 { continue }
    score = F64(on_bad) / F64(bad.size) - F64(on_clean) / F64(clean.size)
    scored.push(((score * 1e6).round(), on_bad + on_clean, column))
  }

  scored.sort_by(each => (-each.0.abs(), -each.1, each.2))
  ranked = rank(days_of(season), 5)
  expect ranked.dirty.map(tally => Int(tally.square.column))
    == scored.filter(each => each.0 > 0.0).map(each => each.2)
  expect ranked.clean.map(tally => Int(tally.square.column))
    == scored.filter(each => each.0 < 0.0).map(each => each.2)
}

test "a square that isn't ranked still raises the chance of one that is, if it has enough days" {
  // Column 2 scores 0, but would score 1 if the bad days had come three days later.
  days = days_of(
    repeated(3, true, [1])
      + repeated(2, true, [1, 2])
      + repeated(1, true, [2])
      + repeated(3, false, [2])
      + repeated(3, false, [])
  )

  ranked = rank(days, 5)
  expect ranked.dirty.size == 1 and ranked.clean.is_empty()
  expect ranked.chance(ranked.dirty[0]) == 0.5  // By itself, it would have 4 shifts of the 12.
}

// For each column with enough days, its score once the labels have moved, in millionths.
fn plain_scores(season: [(Bool, List<grid.Index>)], shift: Int, min_days: Int) -> Map<Int, F64> {
  var bad = List<List<grid.Index>>(), clean = List<List<grid.Index>>()
  for i, (is_bad, _) in season {
    columns = season[(i + shift) % season.size].1
    if is_bad { bad.push(columns) } else { clean.push(columns) }
  }

  var scores = Map<Int, F64>()
  for column in 0..6 {
    (on_bad, on_clean) = (bad.count(day => day.has(column)), clean.count(day => day.has(column)))
    if on_bad + on_clean < min_days { continue }
    scores[column] = (1e6 * (F64(on_bad) / F64(bad.size) - F64(on_clean) / F64(clean.size))).round()
  }

  scores
}

test "chances agree with a plain model that scores every shift" (seed: u64) {
  var rng = random.new(seed)
  season = List.filled_by(10 + rng.below(30), _ => {
    columns: List<grid.Index> = [0, 1, 2, 3, 4, 5]
    (rng.below(3) > 0, columns.filter(column => rng.below(column + 2) == 0))
  })

  min_days = 5 + rng.below(4)
  ranked = rank(days_of(season), min_days)
  shifts = List.filled_by(season.size, shift => plain_scores(season, shift, min_days))
  for tally in ranked.dirty + ranked.clean {
    real = shifts[0][tally.square.column].abs()
    as_strong = shifts.count(scores => scores.any((_, score) => score.abs() >= real))
    expect ranked.chance(tally).units == (10_000 * as_strong).ceil_div(season.size)
  }
}
