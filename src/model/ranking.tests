import random
import ./samples { at }

// Each day says whether it was bad, and which columns of row 0 it crossed.
fn days_of(made_up: [(Bool, List<grid.Index>)]) -> Days {
  var days = Map<Date, Day>()
  for number, (is_bad, columns) in made_up {
    crossed = Set.of(columns.map(column => at(0, column)))
    days[Date.from_day_number(number)] = Day { is_bad, crossed, visits: [] }
  }

  days
}

fn repeated(
  times: Size,
  is_bad: Bool,
  columns: List<grid.Index>,
) -> List<(Bool, List<grid.Index>)> {
  List.filled(times, (is_bad, columns))
}

test "a square on four bad days isn't ranked, one on five is, and home is on neither side" {
  days =
    days_of(repeated(4, true, [0, 1, 2]) + repeated(1, true, [0, 2]) + repeated(5, false, [0, 3]))
  ranked = rank(days, 5)
  expect ranked.dirty == [Tally { square: at(0, 2), bad_days: 5, clean_days: 0 }]
  expect ranked.clean == [Tally { square: at(0, 3), bad_days: 0, clean_days: 5 }]
  expect ranked.score(ranked.dirty[0]) == 1 and ranked.score(ranked.clean[0]) == -1
  expect rank(days, 6).dirty.is_empty()
}

test "in a season of mostly bad days, a square isn't blamed just for having more of them" {
  days = days_of(repeated(6, true, [1]) + repeated(14, true, [2]) + repeated(5, false, [1]))
  expect rank(days, 5).dirty.map(tally => tally.square) == [at(0, 2)]
}

test "with days of only one kind, there's nothing to compare" {
  ranked = rank(days_of(repeated(9, each(true, false), [0, 1])), 5)
  expect ranked.dirty.is_empty() and ranked.clean.is_empty()
}

test "the ranking agrees with a plain model" (seed: u64) {
  var rng = random.new(seed), season = List<(Bool, List<grid.Index>)>()
  for _ in 0..rng.below(40) {
    var columns = List<grid.Index>()
    for column in 0..6 {
      if rng.below(2) == 0 { columns.push(column) }
    }

    season.push((rng.below(3) > 0, columns))
  }

  (bad, clean) = (season.filter(day => day.0), season.filter(day => not day.0))
  var scored = List<(F64, Int, Int)>()
  for column in 0..6 {
    (on_bad, on_clean) =
      (bad.count(day => day.1.has(column)), clean.count(day => day.1.has(column)))
    if on_bad + on_clean < 5 or bad.size < 5 or clean.size < 5 { continue }
    score = F64(on_bad) / F64(bad.size) - F64(on_clean) / F64(clean.size)
    scored.push(((score * 1e6).round(), on_bad + on_clean, column))
  }

  scored.sort_by(each => (-each.0.abs(), -each.1, each.2))
  ranked = rank(days_of(season), 5)
  expect ranked.dirty.map(tally => Int(tally.square.column))
    == scored.filter(each => each.0 > 0.0).map(each => each.2)
  expect ranked.clean.map(tally => Int(tally.square.column))
    == scored.filter(each => each.0 < 0.0).map(each => each.2)
}
