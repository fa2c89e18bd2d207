// The rules that every square's chance meets, and the lemmas behind its claims.
part of ranking

// No chance is under 1/n.
pub proof fn chance_is_never_tiny(luck: Chance, square: Square, days: [Day], min_days: Int) {
  require has_enough_days(square, days, min_days), is_chance(luck, square, days, min_days)
  claim luck.units * days.size >= 10_000

  shift_0_is_real(days, square)
  prove is_reached(lean_of(days, square).abs(), 0, days, min_days)
  prove shifts_reaching(lean_of(days, square).abs(), days, min_days) >= 1
}

// A square whose score is farther from 0 never has a greater chance.
pub proof fn stronger_is_never_likelier(
  a: (Square, Score, Chance),
  b: (Square, Score, Chance),
  days: [Day],
  min_days: Int,
) {
  require scoring.is_rounded(a.1, lean_of(days, a.0), scoring.pair_count(days)),
    is_chance(a.2, a.0, days, min_days)
  require scoring.is_rounded(b.1, lean_of(days, b.0), scoring.pair_count(days)),
    is_chance(b.2, b.0, days, min_days)
  require a.1.units.abs() > b.1.units.abs()
  claim a.2 <= b.2

  scoring.rounding_keeps_order(
    a.1,
    b.1,
    lean_of(days, a.0),
    lean_of(days, b.0),
    scoring.pair_count(days),
  )
  reach_a = shifts_reaching(lean_of(days, a.0).abs(), days, min_days)
  reach_b = shifts_reaching(lean_of(days, b.0).abs(), days, min_days)
  prove reach_a <= reach_b
}

proof fn shift_0_is_real(days: [Day], square: Square) {
  claim lean_after(0, days, square) == lean_of(days, square)

  labels = chance.moved(days.map(day => day.is_bad), 0)
  crossed = range_list(0, days.size).filter(i => days[i].crossed.has(square))
  prove crossed.count(i => labels[i])
    == range_list(0, days.size).count(i => days[i].is_bad and days[i].crossed.has(square))
  prove crossed.count(i => not labels[i])
    == range_list(0, days.size).count(i => not days[i].is_bad and days[i].crossed.has(square))
  prove crossed.count(i => labels[i]) == bad_crossings(days, square)
  prove crossed.count(i => not labels[i]) == clean_crossings(days, square)
}

spec fn some_square_leans(strength: Int, shift: Int, days: [Day], min_days: Int) -> Bool {
  any square: Square {
    is_often_crossed(square, days, min_days) and lean_after(shift, days, square).abs() == strength
  }
}

// For each shift, it has how far the strongest square with enough days leans.
spec fn is_strongest(strongest: [Int], days: [Day], min_days: Int) -> Bool {
  strongest.size == days.size and every shift, farthest in strongest {
    (farthest == 0 or some_square_leans(farthest, shift, days, min_days)) and every square: Square {
      if is_often_crossed(square, days, min_days) {
        lean_after(shift, days, square).abs() <= farthest
      }
    }
  }
}

// For each square that leans, it tells how many shifts are as strong.
spec fn counts_shifts(strongest: [Int], days: [Day], min_days: Int) -> Bool {
  strongest.size == days.size and every square: Square {
    strength = lean_of(days, square).abs()
    strength == 0
      or strongest.count(other => other >= strength) == shifts_reaching(strength, days, min_days)
  }
}

proof fn counts_agree(strongest: [Int], days: [Day], min_days: Int, strength: Int) {
  require is_strongest(strongest, days, min_days)
  claim strength <= 0
    or strongest.count(other => other >= strength) == shifts_reaching(strength, days, min_days)
}
