import random

expect of([0, 1_000_000, 0]) == [0, 100, 0]
expect of([1, 999_999]) == [0, 100]

test "the points that are left go to the shares that lost the most" {
  expect of([333_333, 333_334, 333_333]) == [33, 34, 33]
  expect of([106_000, 207_000, 0, 687_000]) == [10, 21, 0, 69]
}

test "a tie goes to the earlier share" {
  expect of([0, 125_000, 875_000]) == [0, 13, 87]
  expect of([875_000, 125_000, 0]) == [88, 12, 0]
}

test "many small shares neither vanish nor come to more than the whole" {
  expect of(List.filled(100, 4000) + [600_000]) == List.filled(40, 1) + List.filled(60, 0) + [60]
  expect of(List.filled(100, 6000) + [400_000]) == List.filled(60, 1) + List.filled(40, 0) + [40]
}

// The whole is cut at random. A coarse grain gives ties, and shares of nothing.
test "percents agree with a plain model" (seed: u64) {
  var rng = random.new(seed)
  grain = [1, 2500, 10_000][rng.below(3)]
  inner = List.filled_by(rng.below(103), _ => rng.below(whole / grain + 1) * grain).sorted()
  cuts = [0] + inner + [whole]
  shares = List.filled_by(cuts.size - 1, i => cuts[i + 1] - cuts[i])

  var expected = shares.map(share => share / 10_000)
  order = List.filled_by(shares.size, i => i).sorted_by(i => (-(shares[i] % 10_000), i))
  for i in order[..100 - expected.sum()] { expected[i] += 1 }
  expect of(shares) == expected
}
