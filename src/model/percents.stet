// Rounds shares of the air to whole percents that still add up to 100.
import ./links { whole }

const per_percent = whole / 100

// The percent is less than one away from the share, which is in parts per million.
pub spec fn is_near(percent: Int, share: Int) -> Bool { (percent * 10_000 - share).abs() < 10_000 }

// Each share is rounded down, and the points that are left go to those that lost the most by it.
// A tie goes to the earlier share.
pub fn of(shares: [Int]) -> List<Int> {
  proved require (every share in shares { share >= 0 }) and shares.sum() == whole
  claim result.size == shares.size and result.sum() == 100
  claim every i, percent in result { is_near(percent, shares[i]) }

  // More air is never shown as less.
  claim every i, larger in shares {
    every j, smaller in shares {
      if larger > smaller { result[i] >= result[j] }
    }
  }

  var percents = shares.map(share => share / per_percent)
  var shortfalls = shares.map(share => share % per_percent)
  for given in percents.sum()..100 {
    invariant percents.sum() == given and shortfalls.sum() == (100 - given) * per_percent
    invariant every i, shortfall in shortfalls {
      shortfall == shares[i] - percents[i] * per_percent and shortfall.abs() < per_percent
    }

    // No share is more than a point further behind than another, so they keep their order.
    invariant every one in shortfalls {
      every other in shortfalls { one - other <= per_percent }
    }

    most = shortfalls.find_max_by(shortfall => shortfall) else panic("some share has the air")
    percents[most] += 1
    shortfalls[most] -= per_percent
  }

  percents
}
