// Compares the squares that the air crossed on bad days with those that it crossed on clean ones.
import ./chance { Chance }
import ./grid { Square }
import ./scoring { Day, Days, MinDays, Score }

part proofs/ranking

// A square, and how many days' air crossed it.
pub data Tally { square: Square, bad_days: Size, clean_days: Size }

// `bad_days` and `clean_days` count all of the days that were compared. `strongest` has the
// greatest lean, either way, for each shift of their labels.
pub data Ranking {
  bad_days: Size,
  clean_days: Size,
  dirty: List<Tally>,
  clean: List<Tally>,
  strongest: List<Int>,
}

// A square's score is the fraction of bad days that crossed it, less the fraction of clean days
// that did. That's 1 if it was crossed on every bad day and no clean one, and 0 for home, which is
// crossed on all of them. This takes the totals of both kinds.
fn Tally.lean(self, bad_days: Size, clean_days: Size) -> Int {
  @bad_days * clean_days - @clean_days * bad_days
}

// It's the difference between the two fractions, to the nearest ten-thousandth.
pub spec fn is_score(
  score: Score,
  on_bad: Int,
  bad_days: Int,
  on_clean: Int,
  clean_days: Int,
) -> Bool {
  scoring.is_rounded(score, on_bad * clean_days - on_clean * bad_days, bad_days * clean_days)
}

// Takes one of this ranking's tallies.
pub fn Ranking.score(self, tally: Tally) -> Score {
  claim is_score(result, tally.bad_days, @bad_days, tally.clean_days, @clean_days)

  scoring.score_of(tally.lean(@bad_days, @clean_days), @bad_days, @clean_days)
}

// The tally's square leans, and this ranking knows how many shifts are as strong.
pub spec fn Ranking.can_judge(self, tally: Tally, days: [Day], min_days: Int) -> Bool {
  opaque
  counts_shifts(@strongest, days, min_days)
    and tally.bad_days * @clean_days - tally.clean_days * @bad_days == lean_of(days, tally.square)
    and lean_of(days, tally.square) != 0
}

// Takes one of this ranking's tallies.
pub fn Ranking.chance(self, tally: Tally) -> Chance {
  claim every days: List<Day> {
    every min_days: Int {
      if @can_judge(tally, days, min_days) { is_chance(result, tally.square, days, min_days) }
    }
  }

  chance.of(tally.lean(@bad_days, @clean_days), @strongest)
}

pub spec fn bad_crossings(days: [Day], square: Square) -> Int {
  days.count(day => day.is_bad and day.crossed.has(square))
}

pub spec fn clean_crossings(days: [Day], square: Square) -> Int {
  days.count(day => not day.is_bad and day.crossed.has(square))
}

// Its counts are true, and they come to enough days.
spec fn is_well_founded(tally: Tally, days: [Day], min_days: Int) -> Bool {
  tally.bad_days == bad_crossings(days, tally.square)
    and tally.clean_days == clean_crossings(days, tally.square)
    and tally.bad_days + tally.clean_days >= max(min_days, 5)
}

// It's above 0 if a greater fraction of the bad days than of the clean ones crossed the square, and
// below 0 if a smaller one did.
pub spec fn lean_of(days: [Day], square: Square) -> Int {
  bad_crossings(days, square) * days.count(day => not day.is_bad)
    - clean_crossings(days, square) * days.count(day => day.is_bad)
}

pub spec fn has_enough_days(square: Square, days: [Day], min_days: Int) -> Bool {
  scoring.has_five_of_each_kind(days)
    and bad_crossings(days, square) + clean_crossings(days, square) >= max(min_days, 5)
}

// A square's lean once the labels have moved.
spec fn lean_after(shift: Int, days: [Day], square: Square) -> Int {
  labels = chance.moved(days.map(day => day.is_bad), shift)
  crossed = range_list(0, days.size).filter(i => days[i].crossed.has(square))
  crossed.count(i => labels[i]) * days.count(day => not day.is_bad)
    - crossed.count(i => not labels[i]) * days.count(day => day.is_bad)
}

spec fn is_often_crossed(square: Square, days: [Day], min_days: Int) -> Bool {
  bad_crossings(days, square) + clean_crossings(days, square) >= min_days
}

// The shifts in which some square with enough days leans at least this far.
spec fn shifts_reaching(strength: Int, days: [Day], min_days: Int) -> Int {
  range_list(0, days.size).count(shift => is_reached(strength, shift, days, min_days))
}

spec fn is_reached(strength: Int, shift: Int, days: [Day], min_days: Int) -> Bool {
  any square: Square {
    is_often_crossed(square, days, min_days) and lean_after(shift, days, square).abs() >= strength
  }
}

pub spec fn is_chance(luck: Chance, square: Square, days: [Day], min_days: Int) -> Bool {
  opaque
  chance.is_fraction(luck, shifts_reaching(lean_of(days, square).abs(), days, min_days), days.size)
}

// No square comes twice, or after one that leans less.
spec fn is_in_order(tallies: [Tally], days: [Day]) -> Bool {
  every j in 0..tallies.size {
    every i in 0..j {
      tallies[i].square != tallies[j].square
        and lean_of(days, tallies[i].square).abs() >= lean_of(days, tallies[j].square).abs()
    }
  }
}

// `dirty` has the squares that go with bad days and `clean` those that go with clean ones, each
// with the strongest first. Ties go to the square with more days, and then to the southwest.
pub fn rank(days: Days, min_days: MinDays) -> Ranking {
  claim result.bad_days == days.values().count(day => day.is_bad)
  claim result.clean_days == days.values().count(day => not day.is_bad)
  claim every tally in result.dirty { is_well_founded(tally, days.values(), min_days) }
  claim every tally in result.clean { is_well_founded(tally, days.values(), min_days) }

  claim scoring.has_five_of_each_kind(days.values())
    or (result.dirty.is_empty() and result.clean.is_empty())

  // No place is blamed unless a greater fraction of the bad days than of the clean ones crossed it.
  claim every tally in result.dirty {
    tally.bad_days * result.clean_days > tally.clean_days * result.bad_days
  }

  // Nor is one called clean unless a greater fraction of the clean days did.
  claim every tally in result.clean {
    tally.clean_days * result.bad_days > tally.bad_days * result.clean_days
  }

  // No square is left out if it has enough days, and leans either way.
  claim every square: Square {
    if has_enough_days(square, days.values(), min_days) {
      (lean_of(days.values(), square) <= 0 or result.dirty.any(tally => tally.square == square))
        and (lean_of(days.values(), square) >= 0
          or result.clean.any(tally => tally.square == square))
    }
  }

  claim is_in_order(result.dirty, days.values()) and is_in_order(result.clean, days.values())

  claim every tally in result.dirty { result.can_judge(tally, days.values(), min_days) }
  claim every tally in result.clean { result.can_judge(tally, days.values(), min_days) }

  all_days = days.values()
  bad_days = all_days.count(day => day.is_bad)
  clean_days = all_days.count(day => not day.is_bad)
  if not scoring.has_both_kinds(all_days) {
    return Ranking { bad_days, clean_days, dirty: [], clean: [], strongest: [] }
  }

  var crossed = Set<Square>()
  for done, day in all_days {
    invariant every square: Square {
      crossed.has(square)
        or bad_crossings(all_days[..done], square) + clean_crossings(all_days[..done], square) == 0
    }

    crossed.add_all(day.crossed)
  }

  var dirty = List<Tally>(), clean = List<Tally>()
  for square in crossed {
    invariant every tally in dirty {
      is_well_founded(tally, all_days, min_days)
        and lean_of(all_days, tally.square) > 0
        and not _rest.has(tally.square)
    }

    invariant every tally in clean {
      is_well_founded(tally, all_days, min_days)
        and lean_of(all_days, tally.square) < 0
        and not _rest.has(tally.square)
    }

    invariant dirty.all_distinct(tally => tally.square)
      and clean.all_distinct(tally => tally.square)
    invariant every other: Square {
      if crossed.has(other)
          and not _rest.has(other)
          and has_enough_days(other, all_days, min_days) {
        (lean_of(all_days, other) <= 0 or dirty.any(tally => tally.square == other))
          and (lean_of(all_days, other) >= 0 or clean.any(tally => tally.square == other))
      }
    }

    tally = tally_of(square, all_days)
    if tally.bad_days + tally.clean_days < min_days { continue }
    lean = tally.lean(bad_days, clean_days)
    prove lean == lean_of(all_days, square)
    if lean > 0 { dirty.push(tally) } else if lean < 0 { clean.push(tally) }
  }

  dirty.sort_by(tally => place_in_order(tally, bad_days, clean_days))
  clean.sort_by(tally => place_in_order(tally, bad_days, clean_days))
  strongest = strongest_by_shift(all_days, scoring.labels_of(days), crossed.keys(), min_days)
  Ranking { bad_days, clean_days, dirty, clean, strongest }
}

// Every square with enough days takes part, even one whose real score is 0.
fn strongest_by_shift(
  days: [Day],
  labels: [Bool],
  squares: [Square],
  min_days: MinDays,
) -> List<Int> {
  proved require identical(labels, days.map(day => day.is_bad)[..])
  proved require every square: Square {
    squares.has(square) or not is_often_crossed(square, days, min_days)
  }

  claim counts_shifts(result, days, min_days)

  (bad_days, clean_days) = (days.count(day => day.is_bad), days.count(day => not day.is_bad))
  shifts = chance.all_shifts(labels)
  var strongest = List.filled(days.size, 0)
  for done, square in squares {
    invariant strongest.size == days.size
    invariant every shift, farthest in strongest {
      every other in squares[..done] {
        if is_often_crossed(other, days, min_days) {
          lean_after(shift, days, other).abs() <= farthest
        }
      }
    }

    invariant every shift, farthest in strongest {
      farthest == 0 or some_square_leans(farthest, shift, days, min_days)
    }

    crossings = days_crossing(square, days)
    if crossings.size < min_days { continue }
    leans = shifts.map(moved => lean_on(crossings, moved, bad_days, clean_days))
    prove every shift, lean in leans { lean == lean_after(shift, days, square) }
    prove every shift, lean in leans { some_square_leans(lean.abs(), shift, days, min_days) }
    chance.add_place(edit strongest, leans)
  }

  prove is_strongest(strongest, days, min_days)
  prove every square: Square {
    strength = lean_of(days, square).abs()
    strength == 0
      or strongest.count(other => other >= strength) == shifts_reaching(strength, days, min_days)
  } by {
    counts_agree(strongest, days, min_days, lean_of(days, square).abs())
  }

  strongest
}

// The lean of a square that was crossed on the days at these positions.
fn lean_on(crossings: [Size], labels: [Bool], bad_days: Size, clean_days: Size) -> Int {
  claim result
    == crossings.count(i => labels[i]) * clean_days - crossings.count(i => not labels[i]) * bad_days

  on_bad = crossings.count(i => labels[i])
  on_bad * clean_days - (crossings.size - on_bad) * bad_days
}

// Returns their positions.
fn days_crossing(square: Square, days: [Day]) -> List<Size> {
  claim result == range_list(0, days.size).filter(i => days[i].crossed.has(square))
  claim result.size == bad_crossings(days, square) + clean_crossings(days, square)

  var positions = List<Size>()
  for position, day in days {
    if day.crossed.has(square) { positions.push(position) }
  }

  positions
}

fn tally_of(square: Square, days: [Day]) -> Tally {
  claim result.square == square
  claim result.bad_days == bad_crossings(days, square)
  claim result.clean_days == clean_crossings(days, square)

  Tally {
    square,
    bad_days: days.count(day => day.is_bad and day.crossed.has(square)),
    clean_days: days.count(day => not day.is_bad and day.crossed.has(square)),
  }
}

fn place_in_order(tally: Tally, bad_days: Size, clean_days: Size) -> (Int, Int, Int, Int) {
  strength = tally.lean(bad_days, clean_days).abs()
  (-strength, -(tally.bad_days + tally.clean_days), tally.square.row, tally.square.column)
}
