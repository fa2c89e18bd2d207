import random
import ./hours { Hour }
import ./links { whole }
import ./samples { at, blowing, equator, gusty, weather_of }
import ./wind { Wind }

fn paths_to(home: Square, weather: Weather, hours_back: air.HoursBack) -> List<Path> {
  likely(weather, air.follow_back(weather, home, Hour(hours_back), hours_back))
}

test "a steady wind has one path, which ends where the hours or the map do" {
  weather = weather_of(equator(3, 4), 9, (_, _) => blowing(5, 0))
  line: List<Square> = [at(1, 2), at(1, 1), at(1, 0)]
  expect paths_to(at(1, 2), weather, 2)
    == [Path { squares: line, ends: :hours_ran_out, share: whole }]
  expect paths_to(at(1, 2), weather, 3) == [Path { squares: line, ends: :left_map, share: whole }]
}

test "with no winds, the path goes no further than home" {
  weather = weather_of(equator(3, 4), 9, (_, _) => none)
  expect paths_to(at(1, 2), weather, 5)
    == [Path { squares: [at(1, 2)], ends: :missing_data, share: whole }]
}

test "air that came by two ways has a path for each, with the larger first" {
  // The air is divided between columns 9 and 10, and before that, the two parts came from opposite
  // sides.
  weather = weather_of(equator(1, 20), 5, (hour, square) => {
    if hour == 5 {
      blowing(1.25, 0)
    } else if square.column < 10 {
      blowing(5, 0)
    } else {
      blowing(-5, 0)
    }
  })

  found = paths_to(at(0, 10), weather, 5)
  expect found.map(path => path.share) == [750_000, 250_000]
  expect found[0].squares.map(square => square.column) == [10, 10, 11, 12, 13, 14]
  expect found[1].squares.map(square => square.column) == [10, 9, 8, 7, 6, 5]
}

test "under a light wind, the main path keeps within a square of the straight line" {
  weather = weather_of(equator(30, 30), 30, (_, _) => blowing(1.5, -3.5))
  main = paths_to(at(0, 20), weather, 30)[0]
  expect main.squares.size == 31
  for back, square in main.squares {
    expect (square.row * 10 - 7 * back).abs() <= 10
    expect (square.column * 10 - (200 - 3 * back)).abs() <= 10
  }
}

test "air that came over the map's edge has a path, though little of it crossed in any one hour" {
  weather = weather_of(equator(40, 12), 48, (_, _) => blowing(1.25, -2.5))
  steps = air.follow_back(weather, at(0, 11), 48, 48)
  expect steps[48].left_map > whole / 2
  expect likely(weather, steps).any(path => path.ends == :left_map and path.share > whole / 5)
}

// What becomes of the air in a lane, which is five columns of a map with one row.
type Fate = stays | spreads | meets_gap | trickles_into_gap | leaves | trickles_off_map

// The air starts in the lane's first column, and no trickle is left after hour 1.
fn Fate.wind_at(self, hour: Int, column: Int) -> Wind? {
  match self {
    :stays => blowing(0, 0)
    :spreads => if hour <= 2 { blowing(-2.5, 0) } else { blowing(0, 0) }
    :meets_gap => none
    :trickles_into_gap => if column > 0 {
      none
    } else {
      blowing(if hour > 2 { -0.3 } else { -5 }, 0)
    }
    :leaves => blowing(0, 5)
    :trickles_off_map => blowing(0, if hour > 1 { 0.3 } else { 5 })
  }
}

// The answer is known without grouping any trails, since the lanes are too far apart to be
// confused.
test "of seven ways that the air came, the five largest are shown, however their trails end" (
  fates: [Fate; 7],
  seed: u64,
) {
  // Six hours spread the air over seven squares, and the next takes each to the start of a lane.
  var rng = random.new(seed)
  weather = weather_of(equator(1, 35), 30, (hour, square) => {
    if hour > 24 {
      return blowing(wind.Hundredths.units(-100 - rng.below(300)), 0)
    }

    if hour == 24 {
      return blowing(wind.Hundredths.units(-2000 * min(square.column, 6)), 0)
    }

    fates[square.column / 5].wind_at(hour, square.column % 5)
  })

  steps = air.follow_back(weather, at(0, 0), 30, 30)
  lanes = List.filled_by(7, lane => steps[7].shares[at(0, 5 * lane)])
  expect lanes.sum() == whole

  found = likely(weather, steps)
  expect found.map(path => path.share) == lanes.sorted().reversed()[..5]
  for path in found { expect path.share == lanes[path.squares[7].column / 5] }
}

test "all of the air's trails end once, and no air is in two paths' shares" (seed: u64) {
  weather = gusty(equator(6, 9), 6, seed)
  steps = air.follow_back(weather, at(3, 4), 6, 6)
  endings = trails.endings_of(weather, steps)
  expect endings.sum(ending => ending.share) == whole
  expect endings.filter(ending => ending.reason == :left_map).sum(ending => ending.share)
    == steps[6].left_map

  found = likely(weather, steps)
  expect found.all(path => path.squares[0] == at(3, 4) and path.share > 0)
  shown = found.sum(path => path.share)
  expect if found.size < 5 { shown == whole } else { shown <= whole }
}

// A trail that's near two paths' ends may be in either share, but has to be in one of them.
test "a path's share is of the trails that end within two squares of it, for the same reason" (
  seed: u64,
) {
  weather = gusty(equator(12, 12), 8, seed)
  steps = air.follow_back(weather, at(6, 6), 8, 8)
  found = likely(weather, steps)
  var surely = List.filled(found.size, 0), possibly = List.filled(found.size, 0), covered = 0
  for ending in trails.endings_of(weather, steps) {
    var near = List<Int>()
    for i, path in found {
      end = path.squares[path.squares.size - 1]
      distance = max((end.row - ending.square.row).abs(), (end.column - ending.square.column).abs())
      if distance <= 2 and path.ends == ending.reason { near.push(i) }
    }

    for i in near { possibly[i] += ending.share }
    if near.size == 1 { surely[near[0]] += ending.share }
    if near.size > 0 { covered += ending.share }
  }

  for i, path in found { expect surely[i] <= path.share <= possibly[i] }
  expect found.sum(path => path.share) == covered
}

// So many parts of the air took exactly this route, and their trail ends there for this reason.
data Trail { squares: List<Square>, ends: Reason, parts: F64 }

// A plain model, which lists every route that begins with `so_far`, one by one.
fn trails_from(so_far: [Square], parts: F64, weather: Weather, steps: [Air]) -> List<Trail> {
  (step, square) = (steps[so_far.size - 1], so_far[so_far.size - 1])
  if so_far.size == steps.size {
    return [Trail { squares: so_far, ends: :hours_ran_out, parts }]
  }

  share = step.shares[square]
  sources = weather.links(step, square, share)
    else return [Trail { squares: so_far, ends: :missing_data, parts }]

  sources.filter(link => link.share > 0).flat_map(link => {
    followed = parts * F64(link.share) / F64(share)
    source = weather.ground.grid.square(link.row, link.column)
      else return [Trail { squares: so_far, ends: :left_map, parts: followed }]

    trails_from(so_far + [source], followed, weather, steps)
  })
}

fn expect_best_routes(weather: Weather, home: Square, hours_back: air.HoursBack) {
  steps = air.follow_back(weather, home, Hour(hours_back), hours_back)
  trails = trails_from([home], 1e6, weather, steps)
  for path in likely(weather, steps) {
    own = trails.filter(trail => {
      trail.squares.size == path.squares.size
        and trail.squares.last() == path.squares.last()
        and trail.ends == path.ends
    })

    var held = List.filled(path.squares.size, Map<Square, F64>())
    for trail in own {
      for back, square in trail.squares { held[back].get_or_insert(square, 0.0) += trail.parts }
    }

    expect own.any(trail => trail.squares == path.squares)
    most = held_along(path.squares, held)
    for trail in own { expect held_along(trail.squares, held) <= most * 1.000001 }
  }
}

fn held_along(squares: [Square], held: [Map<Square, F64>]) -> F64 {
  List.filled_by(squares.size, back => held[back][squares[back]]).sum()
}

test "in gusty winds, no other route to a path's end holds more of its own air" (seed: u64) {
  expect_best_routes(gusty(equator(8, 12), 6, seed), at(4, 6), 6)
}

test "in a steady wind, no other route to a path's end holds more of its own air" (seed: u64) {
  var rng = random.new(seed)
  (east, north) = (rng.below(1001) - 500, rng.below(1001) - 500)
  steady = blowing(wind.Hundredths.units(east), wind.Hundredths.units(north))
  expect_best_routes(weather_of(equator(9, 9), 6, (_, _) => steady), at(4, 4), 6)
}
