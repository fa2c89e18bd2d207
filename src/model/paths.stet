// Picks a few paths to stand for all of the air's approaches. The likeliest chains of links are
// nearly the same as each other, so we group the air by where its trail ends, and find one path to
// each of the largest groups.
import json { Json }
import ./air { Air, Weather }
import ./grid { Square }

// Why a trail goes no further back.
pub type Reason is Json = hours_ran_out | left_map | missing_data

// `squares[back]` is where the path was that many hours before it arrived. `share` is all of the
// air whose trail ends near the path's last square, for the same reason.
pub data Path { squares: List<Square>, ends: Reason, share: Int }

// Some air's trail ends in this square, this many hours back.
data Ending { back: Size, square: Square, reason: Reason, share: Int }

const max_paths = 5

// Trails are grouped if they end within this many squares of the largest one.
const group_reach = 2

// The air was in each square at its hour, and each square is upwind of the one before it.
pub spec fn was_taken(squares: [Square], weather: Weather, steps: [Air]) -> Bool {
  1 <= squares.size <= steps.size
    and (every back in 0..squares.size { steps[back].shares.has(squares[back]) })
    and every back in 1..squares.size {
      weather.is_upwind(steps[back - 1].hour, squares[back - 1], squares[back])
    }
}

// Takes the steps that `air.follow_back` returned for this weather. The largest share comes first.
pub fn likely(weather: Weather, steps: [Air]) -> List<Path> {
  claim every path in result { was_taken(path.squares, weather, steps) }

  scores = path_scores(weather, steps)
  var endings = endings_of(weather, steps), paths = List<Path>()
  while paths.size < max_paths {
    largest = copy (endings.max_by(ending => ending.share) else break)
    share = endings.sum(ending => if ending.is_near(largest) { ending.share } else { 0 })
    endings.retain(ending => not ending.is_near(largest))
    squares = best_path_to(largest, weather, steps, scores)
    paths.push(Path { squares, ends: largest.reason, share })
  }

  paths.sorted_by(path => -path.share)
}

fn Ending.is_near(self, other: Ending) -> Bool {
  @reason == other.reason
    and (@square.row - other.square.row).abs() <= group_reach
    and (@square.column - other.square.column).abs() <= group_reach
}

fn endings_of(weather: Weather, steps: [Air]) -> List<Ending> {
  var endings = List<Ending>()
  for back, step in steps {
    for square, share in step.shares {
      if back == steps.size - 1 {
        endings.push(Ending { back, square, reason: :hours_ran_out, share })
      } else if weather.links(step.hour, square, share) is some(sources) {
        lost = sources.sum(link => {
          if weather.ground.grid.square(link.row, link.column) is none { link.share } else { 0 }
        })

        if lost > 0 {
          endings.push(Ending { back, square, reason: :left_map, share: lost })
        }
      } else {
        endings.push(Ending { back, square, reason: :missing_data, share })
      }
    }
  }

  endings
}

// A path scores the shares of all the squares on it, so the best one keeps to the thick of the air.
// Choosing the heaviest link each hour wouldn't: under a light wind, it would never leave home.
// Returns the best score of any path to each square, for each step.
fn path_scores(weather: Weather, steps: [Air]) -> List<Map<Square, Int>> {
  var scores: List<Map<Square, Int>> = [steps[0].shares]
  for back in 1..steps.size {
    later = steps[back - 1]
    var reached = Map<Square, Int>()
    for square, share in later.shares {
      for link in weather.links(later.hour, square, share) else continue {
        if link.share == 0 { continue }
        source = weather.ground.grid.square(link.row, link.column) else continue
        edit best = reached.get_or_insert(source, 0)
        best = max(best, scores[back - 1][square] + steps[back].shares[source])
      }
    }

    scores.push(reached)
  }

  scores
}

fn best_path_to(
  ending: Ending,
  weather: Weather,
  steps: [Air],
  scores: [Map<Square, Int>],
) -> List<Square> {
  require ending.back < steps.size and steps[ending.back].shares.has(ending.square)
  claim was_taken(result, weather, steps)

  var squares = List.filled(ending.back + 1, ending.square)
  for back in reverse 0..ending.back {
    invariant every done in back..squares.size { steps[done].shares.has(squares[done]) }
    invariant every done in back + 1..squares.size {
      weather.is_upwind(steps[done - 1].hour, squares[done - 1], squares[done])
    }

    next = downwind_of(squares[back + 1], weather, steps[back])
    squares[back] =
      next.max_by(square => scores[back][square]) else panic("air always goes somewhere")
  }

  squares
}

// The squares of `step` that got some of their air from `source`.
fn downwind_of(source: Square, weather: Weather, step: Air) -> List<Square> {
  claim every square in result {
    step.shares.has(square) and weather.is_upwind(step.hour, square, source)
  }

  var found = List<Square>()
  for square, share in step.shares {
    for link in weather.links(step.hour, square, share) else continue {
      if link.share > 0 and weather.ground.grid.square(link.row, link.column) == source {
        found.push(square)
      }
    }
  }

  found
}
