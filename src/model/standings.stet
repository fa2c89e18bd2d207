// Compares the time that the air spent in each region on bad days with that on clean ones.
import ./chance { Chance }
import ./footprint { Visit }
import ./scoring { Day, Days, MinDays, Score }
import ./territory { RegionId, Territory }

part proofs/standings

// What the bad days say of a region, or the clean ones. `days` counts those with a minute there.
// `minutes` is the mean of all of the days, and `smoke` that of all of their traces. Both are
// rounded down, and are none if there's no day of that kind.
pub data Summary { days: Size, minutes: Int?, smoke: Int? }

const traces_per_day = 24

// A region without enough days has neither a score nor a chance.
pub data Standing { bad: Summary, clean: Summary, score: Score?, chance: Chance? }

spec fn visit(day: Day, region: RegionId) -> Visit {
  day.visits.get(region) else Visit { minutes: 0, smoke: 0 }
}

// It's of the days of this kind, and of no others.
spec fn Summary.is_true(self, days: [Day], region: RegionId, is_bad: Bool) -> Bool {
  of_kind = days.filter(day => day.is_bad == is_bad)
  @days == of_kind.count(day => visit(day, region).minutes >= 1)
    and if of_kind.is_empty() {
      @minutes is none and @smoke is none
    } else {
      @minutes is some(minutes)
        and minutes == of_kind.sum(day => visit(day, region).minutes) / of_kind.size
        and @smoke is some(smoke)
        and smoke == of_kind.sum(day => visit(day, region).smoke) / (24 * of_kind.size)
    }
}

spec fn has_enough_days(region: RegionId, days: [Day], min_days: Int) -> Bool {
  scoring.has_five_of_each_kind(days)
    and days.count(day => visit(day, region).minutes >= 1) >= max(min_days, 5)
}

// It's 1 if the first day has more minutes in the region, and -1 if it has fewer.
spec fn outcome(day: Day, other: Day, region: RegionId) -> Int {
  (own, theirs) = (visit(day, region).minutes, visit(other, region).minutes)
  if own > theirs { 1 } else if own < theirs { -1 } else { 0 }
}

// Pairs every day that's labeled bad with every day that's labeled clean.
spec fn paired(days: [Day], labels: [Bool], region: RegionId) -> Int {
  range_list(0, days.size).sum(i => against_clean(i, days, labels, region))
}

spec fn against_clean(i: Int, days: [Day], labels: [Bool], region: RegionId) -> Int {
  day = days.get(i) else return 0
  range_list(0, days.size).sum(j => {
    if labels.get(i) == true and labels.get(j) == false { outcome(day, days[j], region) } else { 0 }
  })
}

// A region's score, times the number of pairs, once the labels have moved.
spec fn lean_after(shift: Int, days: [Day], region: RegionId) -> Int {
  paired(days, chance.moved(days.map(day => day.is_bad), shift), region)
}

// The shifts in which some region with enough days leans at least this far.
spec fn shifts_reaching(strength: Int, days: [Day], territory: Territory, min_days: Int) -> Int {
  range_list(0, days.size).count(shift => is_reached(strength, shift, days, territory, min_days))
}

spec fn is_reached(
  strength: Int,
  shift: Int,
  days: [Day],
  territory: Territory,
  min_days: Int,
) -> Bool {
  any region in territory.regions {
    has_enough_days(region.id, days, min_days)
      and lean_after(shift, days, region.id).abs() >= strength
  }
}

pub spec fn Standing.is_true(
  self,
  region: RegionId,
  days: [Day],
  territory: Territory,
  min_days: Int,
) -> Bool {
  lean = lean_after(0, days, region)
  @bad.is_true(days, region, true)
    and @clean.is_true(days, region, false)
    and if has_enough_days(region, days, min_days) {
      @score is some(score)
        and scoring.is_rounded(score, lean, scoring.pair_count(days))
        and @chance is some(luck)
        and chance.is_fraction(
          luck,
          shifts_reaching(lean.abs(), days, territory, min_days),
          days.size,
        )
    } else {
      @score is none and @chance is none
    }
}

// Every day has a visit to each of the regions.
pub fn of(days: Days, territory: Territory, min_days: MinDays) -> Map<RegionId, Standing> {
  claim result.size == territory.regions.size
  claim every _, standing in result {
    if standing.score is not none or standing.chance is not none {
      scoring.has_five_of_each_kind(days.values())
        and standing.bad.days + standing.clean.days >= max(min_days, 5)
    }
  }

  claim every region in territory.regions {
    result.get(region.id) is some(standing)
      and standing.is_true(region.id, days.values(), territory, min_days)
  }

  (all_days, shifts) = (days.values(), chance.all_shifts(scoring.labels_of(days)))
  leans = leans_by_region(territory, all_days, shifts, min_days)
  strongest = strongest_by_shift(leans.values(), all_days.size)

  var standings = Map<RegionId, Standing>()
  for done, region in territory.regions {
    invariant standings.size == done
    invariant every later in territory.regions[done..] { not standings.has(later.id) }
    invariant every earlier in territory.regions[..done] { standings.has(earlier.id) }
    invariant every id, standing in standings {
      standing.is_true(id, all_days, territory, min_days)
    }

    invariant every _, standing in standings {
      if standing.score is not none or standing.chance is not none {
        scoring.has_five_of_each_kind(all_days)
          and standing.bad.days + standing.clean.days >= max(min_days, 5)
      }
    }

    lean = leans[region.id].map(by_shift => by_shift[0])
    standing = standing_of(region.id, all_days, lean, strongest)
    proof counts_agree(strongest, leans, all_days, territory, min_days, region.id)
    prove if lean is some(real) { real == lean_after(0, all_days, region.id) }
    prove if lean is some(real) {
      strongest.count(other => other >= real.abs())
        == shifts_reaching(real.abs(), all_days, territory, min_days)
    }

    prove standing.is_true(region.id, all_days, territory, min_days)
    standings[region.id] = standing
  }

  standings
}

// `lean` is none if the region hasn't enough days.
fn standing_of(region: RegionId, days: [Day], lean: Int?, strongest: [Int]) -> Standing {
  claim result.bad.is_true(days, region, true) and result.clean.is_true(days, region, false)
  claim result.bad.days + result.clean.days == days.count(day => visit(day, region).minutes >= 1)
  claim if lean is some(real) {
    result.score is some(score)
      and scoring.is_rounded(score, real, scoring.pair_count(days))
      and result.chance is some(luck)
      and chance.is_fraction(luck, strongest.count(other => other >= real.abs()), strongest.size)
  } else {
    result.score is none and result.chance is none
  }

  (bad_days, clean_days) = (days.count(day => day.is_bad), days.count(day => not day.is_bad))
  Standing {
    bad: summary(days, region, true),
    clean: summary(days, region, false),
    score: lean.map(real => scoring.score_of(real, bad_days, clean_days)),
    chance: lean.map(real => chance.of(real, strongest)),
  }
}

fn leans_by_region(
  territory: Territory,
  days: [Day],
  shifts: [List<Bool>],
  min_days: MinDays,
) -> Map<RegionId, List<Int>?> {
  proved require shifts.size == days.size
  proved require every shift, labels in shifts {
    identical(labels[..], chance.moved(days.map(day => day.is_bad), shift))
  }

  claim are_leans(result, days, territory, min_days)

  var leans = Map<RegionId, List<Int>?>()
  for region in territory.regions {
    leans[region.id] = leans_of(region.id, days, shifts, min_days)
  }

  leans
}

fn strongest_by_shift(leans: [List<Int>?], day_count: Size) -> List<Int> {
  claim result.size == day_count and is_strongest(result, leans)

  var strongest = List.filled(day_count, 0)
  for each in leans {
    if each is some(by_shift) { chance.add_place(edit strongest, by_shift) }
  }

  strongest
}

fn summary(days: [Day], region: RegionId, is_bad: Bool) -> Summary {
  claim result.is_true(days, region, is_bad)

  visits = visits_on(days, region, is_bad)
  if visits.is_empty() { return Summary { days: 0, minutes: none, smoke: none } }
  Summary {
    days: visits.count(each => each.minutes >= 1),
    minutes: visits.sum(each => each.minutes) / visits.size,
    smoke: visits.sum(each => each.smoke) / (visits.size * traces_per_day),
  }
}

// Returns the region's visits on the days of one kind.
fn visits_on(days: [Day], region: RegionId, is_bad: Bool) -> List<Visit> {
  claim result == days.filter(day => day.is_bad == is_bad).map(day => visit(day, region))

  var visits = List<Visit>()
  for day in days {
    if day.is_bad == is_bad { visits.push(day.visits[region]) }
  }

  visits
}

// Returns the region's lean for each shift, or none if it hasn't enough days to be scored.
fn leans_of(region: RegionId, days: [Day], shifts: [List<Bool>], min_days: MinDays) -> List<Int>? {
  proved require every labels in shifts { labels.size == days.size }
  claim (result is not none) == has_enough_days(region, days, min_days)
  claim if result is some(leans) {
    leans.size == shifts.size
      and every shift, lean in leans { lean == paired(days, shifts[shift], region) }
  }

  minutes = days.map(day => day.visits[region].minutes)
  if not scoring.has_both_kinds(days) or minutes.count(each => each >= 1) < min_days { return none }

  // A day's margin counts the days with fewer minutes, less those with more. The bad days' margins
  // add up to the lean, since in a pair of two bad days, what one gains the other loses.
  margins = minutes.map(own => minutes.sum(other => (own - other).sign()))
  prove every i, margin in margins { margin == margin_of(i, days, region) }
  prove every labels in shifts {
    margins_add_up(days, labels, region) == paired(days, labels, region)
  } by {
    bad_pairs_cancel(days, labels, region)
  }

  shifts.map(labels => total_on_bad_days(margins, labels))
}

fn total_on_bad_days(amounts: [Int], labels: [Bool]) -> Int {
  claim result
    == range_list(0, labels.size).sum(i => if labels[i] { amounts.get(i) else 0 } else { 0 })

  var total = 0
  for i, is_bad in labels {
    if is_bad { total += amounts[i] }
  }

  total
}
