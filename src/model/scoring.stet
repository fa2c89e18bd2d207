// What the scores of squares and of regions have in common: the days that are compared, how many
// of them are enough, and how a score is rounded.
//
// A lean is a score that's been multiplied by the number of bad days and by that of clean ones, to
// keep it exact. It's above 0 for a place that goes with bad days, and its strength is how far it
// is from 0.
import time { Date }
import ./footprint { Visit }
import ./grid { Square }
import ./territory { RegionId }

pub data Day { is_bad: Bool, crossed: Set<Square>, visits: Map<RegionId, Visit> }

// A date is a key, so no day can be counted twice.
pub type Days = Map<Date, Day>

// Whether each day was bad, in date order.
pub fn labels_of(days: Days) -> List<Bool> {
  require days.keys().is_sorted()
  claim identical(result[..], days.values().map(day => day.is_bad)[..])

  days.values().map(day => day.is_bad)
}

// No caller can have a square ranked on fewer days than this.
pub const least_days = 5
pub type MinDays = Int where it >= least_days

// With fewer bad days or fewer clean ones, nothing is scored: one day's wind may be chance.
const least_of_each_kind = 5

pub spec fn has_five_of_each_kind(days: [Day]) -> Bool {
  days.count(day => day.is_bad) >= 5 and days.count(day => not day.is_bad) >= 5
}

// Whether there are enough bad days and enough clean ones to score anything.
pub fn has_both_kinds(days: [Day]) -> Bool {
  claim result == has_five_of_each_kind(days)

  min(days.count(day => day.is_bad), days.count(day => not day.is_bad)) >= least_of_each_kind
}

pub type Score = Decimal(4)

// The pairs of a bad day and a clean one.
pub spec fn pair_count(days: [Day]) -> Int {
  days.count(day => day.is_bad) * days.count(day => not day.is_bad)
}

// It's `lean` out of `pairs`, to the nearest ten-thousandth.
pub spec fn is_rounded(score: Score, lean: Int, pairs: Int) -> Bool {
  2 * (score.units * pairs - 10_000 * lean).abs() <= pairs
}

pub fn score_of(lean: Int, bad_days: Size, clean_days: Size) -> Score {
  claim is_rounded(result, lean, bad_days * clean_days)

  Score.from_ratio(lean, bad_days * clean_days, :half_even)
    else panic("a place is only scored if there are days of both kinds")
}

pub proof fn rounding_keeps_order(far: Score, near: Score, more: Int, less: Int, pairs: Int) {
  require is_rounded(far, more, pairs),
    is_rounded(near, less, pairs),
    far.units.abs() > near.units.abs()
  claim more.abs() >= less.abs()
}
