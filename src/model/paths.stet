// Picks a few paths to stand for all of the air's approaches. The likeliest chains of links are
// nearly the same as each other, so we group the air by where its trail ends, and find one path to
// each of the largest groups.
import ./air { Air, Weather }
import ./grid { Square }
import ./grouping
import ./links { Share }
import ./routing
import ./trails { Reason }

// `squares[back]` is where the path was that many hours before it arrived. `share` is all of the
// air whose trail ends near the path's last square, for the same reason.
pub data Path { squares: List<Square>, ends: Reason, share: Share }

// Some of the air took this path, and its trail ends there for the reason given.
pub spec fn Path.is_true(self, weather: Weather, steps: [Air]) -> Bool {
  last = @squares.size - 1
  routing.was_taken(@squares, weather, steps)
    and trails.ends_for(@ends, last, @squares[last], weather, steps)
}

// Takes the steps that `air.follow_back` returned for this weather. The largest share comes first.
pub fn likely(weather: Weather, steps: [Air]) -> List<Path> {
  proved require air.is_trace(steps, weather)
  claim every path in result { path.is_true(weather, steps) and path.share > 0 }
  claim every path in result { routing.is_best(path.squares, weather, steps) }

  // The shares never come to more than the whole, and only to less if there's no room for a path.
  claim 1 <= result.size <= 5
  claim result.sum(path => path.share) <= 1_000_000
  claim result.size == 5 or result.sum(path => path.share) == 1_000_000
  claim every i in 1..result.size { result[i - 1].share >= result[i].share }

  // A place where trails end is only left out if each path has at least as much air as ends there.
  claim every reason: Reason {
    every square: Square {
      ended = trails.share_ending_in(square, reason, trails.endings_of(weather, steps))
      result.any(
        path => path.ends == reason
          and grouping.are_near(path.squares[path.squares.size - 1], square)
      ) or result.all(path => path.share >= ended)
    }
  }

  shown = grouping.largest_of(grouping.groups_of(trails.endings_of(weather, steps)))
  shown.map(group => Path {
    squares: routing.best_route_to(group.end, weather, steps),
    ends: group.end.reason,
    share: group.share,
  })
}
