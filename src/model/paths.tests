import ./hours { Hour }
import ./links { whole }
import ./samples { at, blowing, equator, gusty, weather_of }

fn paths_to(home: Square, weather: Weather, hours_back: air.HoursBack) -> List<Path> {
  likely(weather, air.follow_back(weather, home, Hour(hours_back), hours_back))
}

test "a steady wind has one path, which ends where the hours or the map do" {
  weather = weather_of(equator(3, 4), 9, (_, _) => blowing(5, 0))
  line: List<Square> = [at(1, 2), at(1, 1), at(1, 0)]
  expect paths_to(at(1, 2), weather, 2)
    == [Path { squares: line, ends: :hours_ran_out, share: whole }]
  expect paths_to(at(1, 2), weather, 3) == [Path { squares: line, ends: :left_map, share: whole }]
}

test "with no winds, the path goes no further than home" {
  weather = weather_of(equator(3, 4), 9, (_, _) => none)
  expect paths_to(at(1, 2), weather, 5)
    == [Path { squares: [at(1, 2)], ends: :missing_data, share: whole }]
}

test "air that came by two ways has a path for each, with the larger first" {
  // The air is divided between columns 9 and 10, and before that, the two parts came from opposite
  // sides.
  weather = weather_of(equator(1, 20), 5, (hour, square) => {
    if hour == 5 {
      blowing(1.25, 0)
    } else if square.column < 10 {
      blowing(5, 0)
    } else {
      blowing(-5, 0)
    }
  })

  found = paths_to(at(0, 10), weather, 5)
  expect found.map(path => path.share) == [750_000, 250_000]
  expect found[0].squares.map(square => square.column) == [10, 10, 11, 12, 13, 14]
  expect found[1].squares.map(square => square.column) == [10, 9, 8, 7, 6, 5]
}

test "under a light wind, the main path keeps within a square of the straight line" {
  weather = weather_of(equator(30, 30), 30, (_, _) => blowing(1.5, -3.5))
  main = paths_to(at(0, 20), weather, 30)[0]
  expect main.squares.size == 31
  for back, square in main.squares {
    expect (square.row * 10 - 7 * back).abs() <= 10
    expect (square.column * 10 - (200 - 3 * back)).abs() <= 10
  }
}

test "air that came over the map's edge has a path, though little of it crossed in any one hour" {
  weather = weather_of(equator(40, 12), 48, (_, _) => blowing(1.25, -2.5))
  steps = air.follow_back(weather, at(0, 11), 48, 48)
  expect steps[48].left_map > whole / 2
  expect likely(weather, steps).any(path => path.ends == :left_map and path.share > whole / 5)
}

test "all of the air's trails end once, and no air is in two paths' shares" (seed: u64) {
  weather = gusty(equator(6, 9), 6, seed)
  steps = air.follow_back(weather, at(3, 4), 6, 6)
  endings = endings_of(weather, steps)
  expect endings.sum(ending => ending.share) == whole
  expect endings.filter(ending => ending.reason == :left_map).sum(ending => ending.share)
    == steps[6].left_map

  found = likely(weather, steps)
  expect found.all(path => path.squares[0] == at(3, 4) and path.share > 0)
  shown = found.sum(path => path.share)
  expect if found.size < max_paths { shown == whole } else { shown <= whole }
}

// A trail that's near two paths' ends may be in either share, but has to be in one of them.
test "a path's share is of the trails that end within two squares of it, for the same reason" (
  seed: u64,
) {
  weather = gusty(equator(12, 12), 8, seed)
  steps = air.follow_back(weather, at(6, 6), 8, 8)
  found = likely(weather, steps)
  var surely = List.filled(found.size, 0), possibly = List.filled(found.size, 0), covered = 0
  for ending in endings_of(weather, steps) {
    var near = List<Int>()
    for i, path in found {
      end = path.squares[path.squares.size - 1]
      distance = max((end.row - ending.square.row).abs(), (end.column - ending.square.column).abs())
      if distance <= 2 and path.ends == ending.reason { near.push(i) }
    }

    for i in near { possibly[i] += ending.share }
    if near.size == 1 { surely[near[0]] += ending.share }
    if near.size > 0 { covered += ending.share }
  }

  for i, path in found { expect surely[i] <= path.share <= possibly[i] }
  expect found.sum(path => path.share) == covered
}
