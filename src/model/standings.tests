import random
import time { Date }
import ./grid { Square }
import ./samples { territory_of }

// Each day says whether it was bad, and has its minutes in each region. The standings are in the
// same order.
fn standings_of(
  made_up: [(Bool, List<Int>)],
  region_count: Size,
  min_days: MinDays,
) -> List<Standing> {
  territory = territory_of(List.filled(region_count, List<Square>()))
  var days = Map<Date, Day>()
  for number, (is_bad, minutes) in made_up {
    var visits = Map<RegionId, Visit>()
    for i, region in territory.regions {
      visits[region.id] = Visit { minutes: minutes[i], smoke: 0 }
    }

    days[Date.from_day_number(number)] = Day { is_bad, crossed: Set(), visits }
  }

  found = of(days, territory, min_days)
  territory.regions.map(region => found[region.id])
}

fn repeated(times: Size, is_bad: Bool, minutes: List<Int>) -> List<(Bool, List<Int>)> {
  List.filled(times, (is_bad, minutes))
}

test "a region on four days isn't scored, one on five is, and one that never differs scores 0" {
  days =
    repeated(4, true, [900, 1, 7]) + repeated(1, true, [0, 1, 7]) + repeated(5, false, [0, 0, 7])
  expect standings_of(days, 3, 5).map(each => each.score) == [none, 1, 0]
  expect standings_of(days, 3, 6).map(each => each.score) == [none, none, 0]
}

test "one very long stay moves a region's mean, but counts as one day in its score" {
  days = repeated(1, true, [7000]) + repeated(4, true, [1]) + repeated(5, false, [2])
  standing = standings_of(days, 1, 5)[0]
  expect standing.bad.minutes == 1400 and standing.clean.minutes == 2 and standing.score == -0.6
}

fn random_season(seed: u64) -> List<(Bool, List<Int>)> {
  var rng = random.new(seed)
  List.filled_by(rng.below(30), _ => {
    (rng.below(2) == 0, List.filled_by(4, region => max(rng.below(6) - region - 1, 0)))
  })
}

// It's none if the region hasn't enough days.
fn plain_score(season: [(Bool, List<Int>)], region: Int) -> F64? {
  (bad, clean) = (season.filter(day => day.0), season.filter(day => not day.0))
  if bad.size < 5 or clean.size < 5 or season.count(day => day.1[region] > 0) < 5 { return none }
  more = bad.sum(day => clean.count(other => day.1[region] > other.1[region]))
  fewer = bad.sum(day => clean.count(other => day.1[region] < other.1[region]))
  F64(more - fewer) / F64(bad.size * clean.size)
}

test "scores agree with a plain model that pairs every bad day with every clean one" (seed: u64) {
  season = random_season(seed)
  for region, standing in standings_of(season, 4, 5) {
    exact = plain_score(season, region)
    expect (standing.score is none) == (exact is none)
    if standing.score is some(score) and exact is some(expected) {
      expect (F64(score) - expected).abs() < 0.0000500001
    }
  }
}

test "chances agree with a plain model that scores every shift" (seed: u64) {
  season = random_season(seed)
  shifts = List.filled_by(season.size, shift => {
    moved = List.filled_by(season.size, i => (season[i].0, season[(i + shift) % season.size].1))
    List.filled_by(4, region => plain_score(moved, region))
  })

  for region, standing in standings_of(season, 4, 5) {
    expected = plain_score(season, region).map(real => {
      as_strong = shifts.count(scores => {
        scores.any(score => score is some(other) and other.abs() >= real.abs())
      })

      (10_000 * as_strong).ceil_div(season.size)
    })

    expect standing.chance?.units == expected
  }
}
