// Picks a few paths to stand for all of the air's approaches. The likeliest chains of links are
// nearly the same as each other, so we group the air by where its trail ends, and find one path to
// each of the largest groups.
import json { Json }
import ./air { Air, Weather }
import ./grid { Square }
import ./links

part proofs/paths

// Why a trail goes no further back.
pub type Reason is Json = hours_ran_out | left_map | missing_data

// `squares[back]` is where the path was that many hours before it arrived. `share` is all of the
// air whose trail ends near the path's last square, for the same reason.
pub data Path { squares: List<Square>, ends: Reason, share: Int }

// Some air's trail ends in this square, this many hours back.
data Ending { back: Size, square: Square, reason: Reason, share: Int }

// Trails that end near each other, for the same reason. Their path leads to `end`.
type Group { end: Ending, endings: List<Ending>, share: Int }
  claim @share == @endings.sum(ending => ending.share) and @share > 0
  claim every ending in @endings { ending.share > 0 }

const max_paths = 5

// Trails are grouped if they end within this many squares of the largest one.
const group_reach = 2

// `source` is upwind of `square`, and some of this step's air there really came from it.
pub spec fn came_from(step: Air, weather: Weather, square: Square, source: Square) -> Bool {
  weather.is_upwind(step.hour, square, source)
    and weather.carried(step, square, step.share_in(square), source) > 0
}

// The air was in each square at its hour, and some of it came from the next.
pub spec fn was_taken(squares: [Square], weather: Weather, steps: [Air]) -> Bool {
  1 <= squares.size <= steps.size
    and (every back in 0..squares.size { steps[back].shares.has(squares[back]) })
    and every back in 1..squares.size {
      came_from(steps[back - 1], weather, squares[back - 1], squares[back])
    }
}

// Some of the air in this square, this many hours back, can be followed no further for this reason.
pub spec fn ends_for(
  reason: Reason,
  back: Int,
  square: Square,
  weather: Weather,
  steps: [Air],
) -> Bool {
  if not 0 <= back < steps.size { return false }
  (step, is_last) = (steps[back], back == steps.size - 1)
  step.shares.has(square) and match reason {
    :hours_ran_out => is_last
    :left_map => not is_last and weather.from_outside(step, square, step.share_in(square)) > 0
    :missing_data => not is_last and weather.wind_in(step.hour, square) is none
  }
}

// Some of the air took this path, and its trail ends there for the reason given.
pub spec fn Path.is_true(self, weather: Weather, steps: [Air]) -> Bool {
  last = @squares.size - 1
  was_taken(@squares, weather, steps) and ends_for(@ends, last, @squares[last], weather, steps)
}

// How much of a square's air, `back` hours back, is in `end` by `last` hours back. It's in
// trillionths of a part, and the fraction of each square's air that gets there is rounded down to a
// trillionth.
spec fn own_air(
  square: Square,
  back: Int,
  end: Square,
  last: Int,
  weather: Weather,
  steps: [Air],
) -> Int {
  decreases 2 * (last - back) + 1

  if not 0 <= back <= last < steps.size { return 0 }
  share = steps[back].share_in(square)
  if back == last {
    return if square == end { share * 1_000_000_000_000 } else { 0 }
  }

  sources = weather.links_of(steps[back], square, share) else return 0
  own_air_by(sources[0], back, end, last, weather, steps)
    + own_air_by(sources[1], back, end, last, weather, steps)
    + own_air_by(sources[2], back, end, last, weather, steps)
    + own_air_by(sources[3], back, end, last, weather, steps)
}

// A link's air fares as all of its source's does.
spec fn own_air_by(
  link: links.Link,
  back: Int,
  end: Square,
  last: Int,
  weather: Weather,
  steps: [Air],
) -> Int {
  decreases 2 * (last - back)

  if not 0 <= back < last < steps.size { return 0 }
  source = weather.ground.grid.square(link.row, link.column) else return 0
  share = steps[back + 1].shares.get(source) else return 0
  link.share * (own_air(source, back + 1, end, last, weather, steps) / share)
}

// How much of the air that's bound for a route's end is in its waypoints from `back` on, in
// millionths of a part. The end itself is left out, since every route there has it.
spec fn held_on(route: [Square], back: Int, weather: Weather, steps: [Air]) -> Int {
  last = route.size - 1
  if not 0 <= back < last { return 0 }
  own_air(route[back], back, route[last], last, weather, steps) / 1_000_000
    + held_on(route, back + 1, weather, steps)
}

// No other route that some air took, between the same two ends, holds more of the air that ends
// there.
spec fn is_best(route: [Square], weather: Weather, steps: [Air]) -> Bool {
  every other: List<Square> {
    if was_taken(other, weather, steps)
        and other.size == route.size
        and other.first() == route.first()
        and other.last() == route.last() {
      held_on(other, 0, weather, steps) <= held_on(route, 0, weather, steps)
    }
  }
}

// How much air's trail ends in this square for this reason, at any hour.
spec fn share_ending_in(square: Square, reason: Reason, endings: [Ending]) -> Int {
  endings.sum(each => if each.square == square and each.reason == reason { each.share } else { 0 })
}

spec fn are_near(a: Square, b: Square) -> Bool {
  (a.row - b.row).abs() <= 2 and (a.column - b.column).abs() <= 2
}

// Takes the steps that `air.follow_back` returned for this weather. The largest share comes first.
pub fn likely(weather: Weather, steps: [Air]) -> List<Path> {
  proved require air.is_trace(steps, weather)
  claim every path in result { path.is_true(weather, steps) and path.share > 0 }
  claim every path in result { is_best(path.squares, weather, steps) }

  // The shares never come to more than the whole, and only to less if there's no room for a path.
  claim 1 <= result.size <= 5
  claim result.sum(path => path.share) <= 1_000_000
  claim result.size == 5 or result.sum(path => path.share) == 1_000_000
  claim every i in 1..result.size { result[i - 1].share >= result[i].share }

  // A place where trails end is only left out if each path has at least as much air as ends there.
  claim every reason: Reason {
    every square: Square {
      ended = share_ending_in(square, reason, endings_of(weather, steps))
      result.any(
        path => path.ends == reason and are_near(path.squares[path.squares.size - 1], square)
      ) or result.all(path => path.share >= ended)
    }
  }

  shown = largest_of(groups_of(endings_of(weather, steps)))
  shown.map(group => Path {
    squares: best_route_to(group.end, weather, steps),
    ends: group.end.reason,
    share: group.share,
  })
}

spec fn total(groups: [Group]) -> Int { groups.sum(group => group.share) }

// One of the groups is near the square, ends for this reason, and has at least this much air.
spec fn has_group_for(groups: [Group], square: Square, reason: Reason, share: Int) -> Bool {
  any group in groups {
    group.end.reason == reason and are_near(group.end.square, square) and group.share >= share
  }
}

// The largest ending takes all those near it, and so on until none is left.
fn groups_of(endings: [Ending]) -> List<Group> {
  proved require every ending in endings { ending.share > 0 }
  claim every group in result { endings.has(group.end) }
  claim total(result) == endings.sum(ending => ending.share)
  claim every reason: Reason {
    every square: Square {
      ended = share_ending_in(square, reason, endings)
      ended == 0 or has_group_for(result, square, reason, ended)
    }
  }

  var ungrouped = copy endings, groups = List<Group>()
  loop {
    invariant every ending in ungrouped { endings.has(ending) }
    invariant every group in groups { endings.has(group.end) }
    invariant total(groups) + ungrouped.sum(ending => ending.share)
      == endings.sum(ending => ending.share)
    invariant every reason: Reason {
      every square: Square {
        ended = share_ending_in(square, reason, endings)
        ended == share_ending_in(square, reason, ungrouped)
          or has_group_for(groups, square, reason, ended)
      }
    }

    end = copy (ungrouped.max_by(ending => ending.share) else return groups)
    near = ungrouped.filter(ending => ending.is_near(end))
    share = near.sum(ending => ending.share)
    prove near.has(end) and every ending in near { ending.share > 0 }
    prove share > 0
    prove share == ungrouped.sum(ending => if ending.is_near(end) { ending.share } else { 0 })
    groups.push(Group { end, share, endings: near })
    ungrouped.retain(ending => not ending.is_near(end))
  }
}

// Returns the groups that get a path, largest first. Air that trickles off the map has many small
// endings, so it takes a whole group's share to say how likely a path is.
fn largest_of(groups: [Group]) -> List<Group> {
  claim result.size == min(groups.size, 5)
  claim every group in result { groups.any(each => each.end == group.end) }
  claim total(result) <= total(groups) and (result.size == 5 or total(result) == total(groups))
  claim every i in 1..result.size { result[i - 1].share >= result[i].share }
  claim every group in groups {
    result.any(each => each.end == group.end) or result.all(each => each.share >= group.share)
  }

  ranked = groups.sorted_by(group => -group.share)
  count = min(max_paths, ranked.size)
  var shown = copy ranked[..count]

  // A trail that's also near a path's end isn't left out with its group.
  strays = ranked[count..].flat_map(group => group.endings)
  prove every ending in strays { ending.share > 0 }
  prove strays.sum(ending => ending.share) == total(ranked[count..])
  prove total(shown) + total(ranked[count..]) == total(groups)
  for done, ending in strays {
    invariant shown.size == count
    invariant every i, group in shown {
      group.end == ranked[i].end and group.share >= ranked[i].share
    }

    invariant 0 <= total(shown) - total(ranked[..count]) <= strays[..done].sum(each => each.share)

    near = shown.find_where(group => ending.is_near(group.end)) else continue
    shown[near].add(ending)
  }

  prove every group in ranked[count..] { shown.all(each => each.share >= group.share) }
  prove every group in ranked[..count] { shown.any(each => each.end == group.end) }
  shown.sorted_by(group => -group.share)
}

fn Group.add(edit self, ending: Ending) {
  proved require ending.share > 0

  @endings.push(ending)
  @share += ending.share
}

fn Ending.is_near(self, other: Ending) -> Bool {
  @reason == other.reason
    and (@square.row - other.square.row).abs() <= group_reach
    and (@square.column - other.square.column).abs() <= group_reach
}

spec fn Ending.is_true(self, weather: Weather, steps: [Air]) -> Bool {
  @share > 0 and ends_for(@reason, @back, @square, weather, steps)
}

fn endings_of(weather: Weather, steps: [Air]) -> List<Ending> {
  proved require air.is_trace(steps, weather)
  claim every ending in result { ending.is_true(weather, steps) }
  claim result.sum(ending => ending.share) == 1_000_000

  var endings = List<Ending>()
  for back, step in steps {
    invariant every ending in endings { ending.is_true(weather, steps) }
    invariant endings.sum(ending => ending.share)
      == if back < steps.size { steps[back].left_map + steps[back].missing_data } else { 1_000_000 }

    for square, share in step.shares {
      invariant every ending in endings { ending.is_true(weather, steps) }
      invariant if back == steps.size - 1 {
        endings.sum(ending => ending.share) + _rest.entry_list().sum(each => each.value)
          == 1_000_000
      } else {
        endings.sum(ending => ending.share)
            + _rest.entry_list().sum(each => weather.from_outside(step, each.key, each.value))
            + _rest.entry_list().sum(each => weather.windless(step.hour, each.key, each.value))
          == steps[back + 1].left_map + steps[back + 1].missing_data
      }

      if back == steps.size - 1 {
        endings.push(Ending { back, square, reason: :hours_ran_out, share })
      } else if weather.links(step, square, share) is some(sources) {
        lost = sources.sum(link => {
          if weather.ground.grid.square(link.row, link.column) is none { link.share } else { 0 }
        })

        prove lost == weather.from_outside(step, square, share)
        prove lost >= 0 and weather.windless(step.hour, square, share) == 0
        if lost > 0 {
          endings.push(Ending { back, square, reason: :left_map, share: lost })
        }
      } else {
        prove weather.wind_in(step.hour, square) is none
        prove weather.from_outside(step, square, share) == 0
        endings.push(Ending { back, square, reason: :missing_data, share })
      }
    }
  }

  endings
}

// A fraction of a square's air is counted in trillionths, since a path's own air may be one part.
const all_of_it = 1_000_000_000_000

// Some of a square's air goes on to a path's end, and `own_fraction` says how much. The best route
// from there goes to `source` next, and its waypoints hold `held` millionths of a part of that air.
data Lead { own_fraction: Int, held: Int, source: Square }

// A path's own air is the air whose trail ends exactly where the path's does. Returns the route
// whose waypoints hold the most of it. Choosing the heaviest link each hour wouldn't: under a light
// wind, it would never leave home.
//
// A square's air is well mixed, so the air that ends there for one reason came by the same routes
// as the rest, and we can follow all of it.
fn best_route_to(end: Ending, weather: Weather, steps: [Air]) -> List<Square> {
  require end.back < steps.size and steps[end.back].shares.has(end.square)
  claim was_taken(result, weather, steps) and is_best(result, weather, steps)
  claim result.size == end.back + 1 and result[end.back] == end.square

  var leads = List.filled(end.back + 1, Map<Square, Lead>())
  leads[end.back][end.square] = Lead { own_fraction: all_of_it, held: 0, source: end.square }
  for back in reverse 0..end.back {
    invariant leads.size == end.back + 1 and is_end(leads[end.back], end)
    invariant every done in back..end.back {
      are_leads(leads[done], steps[done], weather, leads[done + 1])
    }

    leads[back] = leads_of(steps[back], weather, leads[back + 1])
  }

  home = leads[0].keys().first() else panic("all of the air arrives somewhere")
  var squares: List<Square> = [home]
  for back in 0..end.back {
    invariant squares.size == back + 1 and follows(squares, leads)

    squares.push(leads[back][squares[back]].source)
  }

  proof followed_leads_are_best(squares, leads, end, weather, steps)
  squares
}

// Takes the leads of the step an hour earlier.
fn leads_of(step: Air, weather: Weather, earlier: Map<Square, Lead>) -> Map<Square, Lead> {
  claim are_leads(result, step, weather, earlier)

  var leads = Map<Square, Lead>()
  for square, share in step.shares {
    invariant every other: Square {
      if step.shares.has(other) and not _rest.has(other) {
        is_lead(leads.get(other), other, step, weather, earlier)
      } else {
        not leads.has(other)
      }
    }

    if lead_of(square, share, step, weather, earlier) is some(lead) { leads[square] = lead }
  }

  leads
}

fn lead_of(
  square: Square,
  share: Int,
  step: Air,
  weather: Weather,
  earlier: Map<Square, Lead>,
) -> Lead? {
  proved require step.shares.get(square) == share
  claim is_lead(result, square, step, weather, earlier)

  sources = try weather.links(step, square, share)
  var own = 0, best: (Square, Int)? = none
  for done, link in sources {
    invariant own == sources[..done].sum(each => passed_on(each, weather, earlier))
    invariant every each in sources[..done] {
      if each.share > 0
          and weather.ground.grid.square(each.row, each.column) is some(source)
          and earlier.get(source) is some(lead) {
        best is some((_, most)) and most >= lead.held
      }
    }

    invariant if best is some((source, most)) {
      earlier.get(source)?.held == most and came_from(step, weather, square, source)
    } else {
      own == 0
    }

    if link.share == 0 { continue }
    source = weather.ground.grid.square(link.row, link.column) else continue
    lead = earlier.get(source) else continue
    own += link.share * lead.own_fraction
    if best is none or (best is some((_, most)) and lead.held > most) { best = (source, lead.held) }
  }

  (source, held) = try best
  Lead { own_fraction: own / share, held: held + own / 1_000_000, source }
}
