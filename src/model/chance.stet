// How often a score as strong would turn up if the bad days had fallen elsewhere. The labels are
// shifted and not shuffled, so that a spell of bad days stays a spell.
//
// A label says whether a day was bad, and scoring.stet says what a lean is. No shift changes how
// many days are bad, so leans compare as exact scores do.

pub type Chance = Decimal(4)

// The labels once they've moved so many places on, wrapping round.
pub spec fn moved(labels: [Bool], shift: Int) -> [Bool] {
  claim result.size == labels.size
  claim result.count(is_bad => is_bad) == labels.count(is_bad => is_bad)
  claim if shift == 0 { result == labels }

  if not 0 <= shift <= labels.size { return labels }
  labels[labels.size - shift..] + labels[..labels.size - shift]
}

fn shifted(labels: [Bool], shift: Int) -> List<Bool> {
  claim identical(result[..], moved(labels, shift))

  var rotated = copy labels[labels.size - shift..]
  rotated.extend(labels[..labels.size - shift])
  rotated
}

pub fn all_shifts(labels: [Bool]) -> List<List<Bool>> {
  claim result.size == labels.size
  claim every shift, each in result { identical(each[..], moved(labels, shift)) }

  List.filled_by(labels.size, shift => shifted(labels, shift))
}

// `strongest` says, for each shift, how far from 0 any of the places leans. This adds a place.
pub fn add_place(edit strongest: List<Int>, leans: [Int]) {
  claim strongest.size == (old strongest).size
  claim every shift, farthest in strongest {
    farthest == max((old strongest)[shift], leans[shift].abs())
  }

  for shift, edit farthest in strongest { farthest = max(farthest, leans[shift].abs()) }
}

// It's `count` out of `total`, rounded up to a ten-thousandth.
pub spec fn is_fraction(chance: Chance, count: Int, total: Int) -> Bool {
  (chance.units - 1) * total < 10_000 * count <= chance.units * total
}

pub proof fn fractions_keep_order(low: Chance, high: Chance, fewer: Int, more: Int, total: Int) {
  require is_fraction(low, fewer, total), is_fraction(high, more, total), fewer <= more
  claim low <= high
}

// The fraction of the shifts in which some place leans at least this far, rounded up.
pub fn of(lean: Int, strongest: [Int]) -> Chance {
  claim is_fraction(result, strongest.count(other => other >= lean.abs()), strongest.size)

  Chance.from_ratio(strongest.count(other => other >= lean.abs()), strongest.size, :ceiling)
    else panic("a place is only scored if there are days")
}
