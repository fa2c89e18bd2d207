import random
import ./samples { at, blowing, equator, gusty, weather_of }

test "a region has the air of all of its squares, and the rest is elsewhere" {
  weather = weather_of(equator(1, 4), 9, (_, _) => blowing(2.5, 0))
  step = air.follow_back(weather, at(0, 3), 9, 2)[2]
  expect Territory([[at(0, 0)], [at(0, 2), at(0, 3)]]).divide(step) == [0, 750_000, 250_000]
  expect Territory([]).divide(step) == [1_000_000]
}

// Each square is in one of three regions, or in none.
test "regions of any shape hold their squares' air, and none that was lost" (seed: u64) {
  var rng = random.new(seed)
  var areas = List.filled(4, List<Square>())
  for i in 0..25 { areas[rng.below(4)].push(at(i / 5, i % 5)) }

  territory = Territory(areas[..3])
  for step in air.follow_back(gusty(equator(5, 5), 4, seed), at(2, 2), 4, 4) {
    expect territory.divide(step)
      == areas.map(squares => squares.sum(square => step.shares.get(square) else 0))
  }
}
