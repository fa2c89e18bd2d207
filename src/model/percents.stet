// Rounds shares of the air to whole percents that still add up to 100.
import ./links { whole }

const per_percent = whole / 100

// Each share is rounded down, and the points that are left go to those that lost the most by it.
// A tie goes to the earlier share.
pub fn of(shares: [Int]) -> List<Int> {
  require shares.all(share => share >= 0) and shares.sum() == whole

  var percents = shares.map(share => share / per_percent)
  var shortfalls = shares.map(share => share % per_percent)
  for _ in percents.sum()..100 {
    most = shortfalls.find_max_by(shortfall => shortfall) else panic("some share has the air")
    percents[most] += 1
    shortfalls[most] -= per_percent
  }

  percents
}
