// The rules that every region's chance meets, and the lemmas behind its claims.
part of standings

// No chance is under 1/n, and a score that's farther from 0 never has a greater one.
pub proof fn chances_are_fair(
  a: Standing,
  b: Standing,
  first: RegionId,
  second: RegionId,
  days: [Day],
  territory: Territory,
  min_days: Int,
) {
  require territory.has(first), a.is_true(first, days, territory, min_days)
  require territory.has(second), b.is_true(second, days, territory, min_days)
  claim if a.chance is some(luck) { luck.units * days.size >= 10_000 }
  claim if a.score is some(far) and b.score is some(near) and far.units.abs() > near.units.abs() {
    a.chance is some(low) and b.chance is some(high) and low <= high
  }

  (lean_a, lean_b) = (lean_after(0, days, first), lean_after(0, days, second))
  reach_a = shifts_reaching(lean_a.abs(), days, territory, min_days)
  reach_b = shifts_reaching(lean_b.abs(), days, territory, min_days)
  if a.chance is some(low) and a.score is some(far) {
    prove is_reached(lean_a.abs(), 0, days, territory, min_days)
    count_range(
      range_list(0, days.size),
      shift => is_reached(lean_a.abs(), shift, days, territory, min_days),
    )
    prove range_list(0, days.size)[0] == 0
    prove reach_a >= 1
    if b.chance is some(high) and b.score is some(near) and far.units.abs() > near.units.abs() {
      scoring.rounding_keeps_order(far, near, lean_a, lean_b, scoring.pair_count(days))
      prove reach_a <= reach_b
      chance.fractions_keep_order(low, high, reach_a, reach_b, days.size)
    }
  }
}

// Each region has its lean for every shift, or none if it hasn't enough days.
spec fn are_leans(
  leans: Map<RegionId, List<Int>?>,
  days: [Day],
  territory: Territory,
  min_days: Int,
) -> Bool {
  (every region in territory.regions { leans.has(region.id) }) and every region, each in leans {
    territory.has(region)
      and (each is not none) == has_enough_days(region, days, min_days)
      and if each is some(by_shift) {
        by_shift.size == days.size
          and every shift, lean in by_shift { lean == lean_after(shift, days, region) }
      }
  }
}

spec fn is_strongest(strongest: [Int], leans: [List<Int>?]) -> Bool {
  every shift, farthest in strongest {
    (every each in leans {
      if each is some(by_shift) { (by_shift.get(shift) else 0).abs() <= farthest }
    })
      and (farthest == 0 or any each in leans {
        each is some(by_shift) and (by_shift.get(shift) else 0).abs() == farthest
      })
  }
}

proof fn counts_agree(
  strongest: [Int],
  leans: Map<RegionId, List<Int>?>,
  days: [Day],
  territory: Territory,
  min_days: Int,
  region: RegionId,
) {
  require are_leans(leans, days, territory, min_days),
    is_strongest(strongest, leans.values()),
    strongest.size == days.size
  require territory.has(region)

  spec strength = lean_after(0, days, region).abs()
  claim if has_enough_days(region, days, min_days) {
    strongest.count(other => other >= strength)
      == shifts_reaching(strength, days, territory, min_days)
  }

  if has_enough_days(region, days, min_days) {
    prove every shift in 0..days.size {
      (strongest[shift] >= strength) == is_reached(strength, shift, days, territory, min_days)
    }
  }
}

spec fn margin_of(i: Int, days: [Day], region: RegionId) -> Int {
  day = days.get(i) else return 0
  range_list(0, days.size).sum(j => outcome(day, days[j], region))
}

spec fn margins_add_up(days: [Day], labels: [Bool], region: RegionId) -> Int {
  range_list(0, days.size)
    .sum(i => if labels.get(i) == true { margin_of(i, days, region) } else { 0 })
}

// The outcome of a pair of bad days, or 0 for any other pair.
spec fn if_both_bad(i: Int, j: Int, days: [Day], labels: [Bool], region: RegionId) -> Int {
  if days.get(i) is some(day)
      and days.get(j) is some(other)
      and labels.get(i) == true
      and labels.get(j) == true {
    outcome(day, other, region)
  } else {
    0
  }
}

spec fn against_bad(i: Int, days: [Day], labels: [Bool], region: RegionId) -> Int {
  range_list(0, days.size).sum(j => if_both_bad(i, j, days, labels, region))
}

proof fn first_pairs_cancel(count: Int, days: [Day], labels: [Bool], region: RegionId) {
  require count >= 0
  decreases count
  claim range_list(0, count)
      .sum(i => range_list(0, count).sum(j => if_both_bad(i, j, days, labels, region)))
    == 0

  if count > 0 {
    last = count - 1
    first_pairs_cancel(last, days, labels, region)
    prove range_list(0, last)
        .sum(i => range_list(0, count).sum(j => if_both_bad(i, j, days, labels, region)))
      == range_list(0, last).sum(
        i => range_list(0, last).sum(j => if_both_bad(i, j, days, labels, region))
          + if_both_bad(i, last, days, labels, region)
      )
    prove range_list(0, last).sum(i => if_both_bad(i, last, days, labels, region))
        + range_list(0, last).sum(j => if_both_bad(last, j, days, labels, region))
      == 0
  }
}

proof fn bad_pairs_cancel(days: [Day], labels: [Bool], region: RegionId) {
  require labels.size == days.size
  claim margins_add_up(days, labels, region) == paired(days, labels, region)

  first_pairs_cancel(days.size, days, labels, region)
  prove every i in 0..days.size {
    (if labels.get(i) == true { margin_of(i, days, region) } else { 0 })
      == against_bad(i, days, labels, region) + against_clean(i, days, labels, region)
  }

  prove range_list(0, days.size).sum(i => against_bad(i, days, labels, region)) == 0
  prove margins_add_up(days, labels, region) == range_list(0, days.size)
    .sum(i => against_bad(i, days, labels, region) + against_clean(i, days, labels, region))
}
