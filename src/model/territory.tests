import random
import ./samples { at, blowing, equator, gusty, territory_of, weather_of }

test "a region has the air of all of its squares, and the rest is elsewhere" {
  weather = weather_of(equator(1, 4), 9, (_, _) => blowing(2.5, 0))
  step = air.follow_back(weather, at(0, 3), 9, 2)[2]
  expect territory_of([[at(0, 0)], [at(0, 2), at(0, 3)]]).divide(step) == Division {
    regions: [
      RegionShare { id: RegionId(10), share: 0 },
      RegionShare { id: RegionId(20), share: 750_000 },
    ],
    elsewhere: 250_000,
  }

  expect territory_of([]).divide(step) == Division { regions: [], elsewhere: 1_000_000 }
}

// Each square is in one of three regions, or in none.
test "regions of any shape hold their squares' air, and none that was lost" (seed: u64) {
  var rng = random.new(seed)
  var dealt = List.filled(4, List<Square>())
  for i in 0..25 { dealt[rng.below(4)].push(at(i / 5, i % 5)) }

  territory = territory_of(dealt[..3])
  for step in air.follow_back(gusty(equator(5, 5), 4, seed), at(2, 2), 4, 4) {
    division = territory.divide(step)
    expect division.regions.map(each => each.share) + [division.elsewhere]
      == dealt.map(squares => squares.sum(square => step.shares.get(square) else 0))
  }
}
