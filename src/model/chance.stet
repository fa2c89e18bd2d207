// How often a score as strong would turn up if the bad days had fallen elsewhere. The labels are
// shifted and not shuffled, so that a spell of bad days stays a spell.
//
// A label says whether a day was bad. A lean is a score that's been multiplied by the number of bad
// days and by that of clean ones. No shift changes those, so leans compare as exact scores do.

pub type Chance = Decimal(4)

// Moves the labels so many places on, wrapping round.
fn shifted(labels: [Bool], shift: Int) -> List<Bool> {
  List.filled_by(
    labels.size,
    i => labels[if i >= shift { i - shift } else { i - shift + labels.size }],
  )
}

// For each shift of the labels, how far from 0 the strongest of the places leans.
pub fn strongest_by_shift<T>(
  labels: [Bool],
  places: [T],
  lean_of: fn(T, [Bool]) -> Int,
) -> List<Int> {
  List.filled_by(labels.size, shift => {
    moved = shifted(labels, shift)
    var strongest = 0
    for place in places { strongest = max(strongest, lean_of(place, moved).abs()) }
    strongest
  })
}

// The fraction of the shifts in which some place leans at least this far, rounded up.
pub fn of(lean: Int, strongest: [Int]) -> Chance {
  Chance.from_ratio(strongest.count(other => other >= lean.abs()), strongest.size, :ceiling)
    else panic("a place is only scored if there are days")
}
