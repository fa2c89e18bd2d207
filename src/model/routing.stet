// Picks the route that stands for the air whose trail ends in one place.
import ./air { Air, Weather }
import ./amounts { Fraction, Millionths, Trillionths }
import ./grid { Square }
import ./links { Share }
import ./trails { Ending }

part proofs/routing

// ## The best route

// `source` is upwind of `square`, and some of this step's air there really came from it.
spec fn came_from(step: Air, weather: Weather, square: Square, source: Square) -> Bool {
  weather.is_upwind(step.hour, square, source)
    and weather.carried(step, square, step.share_in(square), source) > 0
}

// The air was in each square at its hour, and some of it came from the next.
pub spec fn was_taken(squares: [Square], weather: Weather, steps: [Air]) -> Bool {
  1 <= squares.size <= steps.size
    and (every back in 0..squares.size { steps[back].shares.has(squares[back]) })
    and every back in 1..squares.size {
      came_from(steps[back - 1], weather, squares[back - 1], squares[back])
    }
}

// The claims count in exact Ints, and convert them apart from the code's own way.
spec fn parts_to_trillionths(parts: Int) -> Int { parts * 1_000_000_000_000 }
spec fn trillionths_to_millionths(trillionths: Int) -> Int { trillionths / 1_000_000 }

// How much of a square's air, `back` hours back, is in `end` by `last` hours back. It's in
// trillionths of a part, and the fraction of each square's air that gets there is rounded down to a
// trillionth.
spec fn own_air(
  square: Square,
  back: Int,
  end: Square,
  last: Int,
  weather: Weather,
  steps: [Air],
) -> Int {
  decreases 2 * (last - back) + 1

  if not 0 <= back <= last < steps.size { return 0 }
  share = steps[back].share_in(square)
  if back == last {
    return if square == end { parts_to_trillionths(share) } else { 0 }
  }

  sources = weather.links_of(steps[back], square, share) else return 0
  own_air_by(sources[0], back, end, last, weather, steps)
    + own_air_by(sources[1], back, end, last, weather, steps)
    + own_air_by(sources[2], back, end, last, weather, steps)
    + own_air_by(sources[3], back, end, last, weather, steps)
}

// A link's air fares as all of its source's does.
spec fn own_air_by(
  link: links.Link,
  back: Int,
  end: Square,
  last: Int,
  weather: Weather,
  steps: [Air],
) -> Int {
  decreases 2 * (last - back)

  if not 0 <= back < last < steps.size { return 0 }
  source = weather.ground.grid.square(link.row, link.column) else return 0
  share = steps[back + 1].shares.get(source) else return 0
  link.share * (own_air(source, back + 1, end, last, weather, steps) / share)
}

// How much of the air that's bound for a route's end is in its waypoints from `back` on, in
// millionths of a part. The end itself is left out, since every route there has it.
spec fn held_on(route: [Square], back: Int, weather: Weather, steps: [Air]) -> Int {
  last = route.size - 1
  if not 0 <= back < last { return 0 }
  trillionths_to_millionths(own_air(route[back], back, route[last], last, weather, steps))
    + held_on(route, back + 1, weather, steps)
}

// No other route that some air took, between the same two ends, holds more of the air that ends
// there.
pub spec fn is_best(route: [Square], weather: Weather, steps: [Air]) -> Bool {
  every other: List<Square> {
    if was_taken(other, weather, steps)
        and other.size == route.size
        and other.first() == route.first()
        and other.last() == route.last() {
      held_on(other, 0, weather, steps) <= held_on(route, 0, weather, steps)
    }
  }
}

// A path's own air is the air whose trail ends exactly where the path's does. Returns the route
// whose waypoints hold the most of it. Choosing the heaviest link each hour wouldn't: under a light
// wind, it would never leave home.
//
// A square's air is well mixed, so the air that ends there for one reason came by the same routes
// as the rest, and we can follow all of it.
pub fn best_route_to(end: Ending, weather: Weather, steps: [Air]) -> List<Square> {
  require end.back < steps.size and steps[end.back].shares.has(end.square)
  claim was_taken(result, weather, steps) and is_best(result, weather, steps)
  claim result.size == end.back + 1 and result[end.back] == end.square

  var leads = List.filled(end.back + 1, Map<Square, Lead>())
  leads[end.back][end.square] = Lead {
    own_fraction: amounts.all_of_it,
    held: 0,
    source: end.square,
  }

  for back in reverse 0..end.back {
    invariant leads.size == end.back + 1 and is_end(leads[end.back], end)
    invariant every done in back..end.back {
      are_leads(leads[done], steps[done], weather, leads[done + 1])
    }

    leads[back] = leads_of(steps[back], weather, leads[back + 1])
  }

  home = leads[0].keys().first() else panic("all of the air arrives somewhere")
  var squares: List<Square> = [home]
  for back in 0..end.back {
    invariant squares.size == back + 1 and follows(squares, leads)

    squares.push(leads[back][squares[back]].source)
  }

  proof followed_leads_are_best(squares, leads, end, weather, steps)
  squares
}

// ## Leads

// Some of a square's air goes on to a path's end, and `own_fraction` says how much. The best route
// from there goes to `source` next, and its waypoints hold `held` of that air.
data Lead { own_fraction: Fraction, held: Millionths, source: Square }

// In the hour where the path ends, only its last square has a lead.
spec fn is_end(leads: Map<Square, Lead>, end: Ending) -> Bool {
  every square: Square {
    leads.get(square)
      == if square == end.square {
        some(Lead { own_fraction: amounts.all_of_it, held: 0, source: square })
      } else {
        none
      }
  }
}

// Each square of the route has a lead, which goes to the next.
spec fn follows(route: [Square], leads: [Map<Square, Lead>]) -> Bool {
  route.size <= leads.size
    and (every back, square in route { leads[back].has(square) })
    and every back in 1..route.size { leads[back - 1].get(route[back - 1])?.source == route[back] }
}

spec fn are_leads(
  leads: Map<Square, Lead>,
  step: Air,
  weather: Weather,
  earlier: Map<Square, Lead>,
) -> Bool {
  every square: Square {
    if step.shares.has(square) {
      is_lead(leads.get(square), square, step, weather, earlier)
    } else {
      not leads.has(square)
    }
  }
}

// Takes the leads of the step an hour earlier.
fn leads_of(step: Air, weather: Weather, earlier: Map<Square, Lead>) -> Map<Square, Lead> {
  claim are_leads(result, step, weather, earlier)

  var leads = Map<Square, Lead>()
  for square, share in step.shares {
    invariant every other: Square {
      if step.shares.has(other) and not _rest.has(other) {
        is_lead(leads.get(other), other, step, weather, earlier)
      } else {
        not leads.has(other)
      }
    }

    if lead_of(square, share, step, weather, earlier) is some(lead) { leads[square] = lead }
  }

  leads
}

// How much of a link's air goes on to the end, in trillionths of a part.
spec fn passed_on(link: links.Link, weather: Weather, earlier: Map<Square, Lead>) -> Int {
  source = weather.ground.grid.square(link.row, link.column) else return 0
  link.share * Int(earlier.get(source)?.own_fraction else 0)
}

spec fn own_in(square: Square, step: Air, weather: Weather, earlier: Map<Square, Lead>) -> Int {
  sources = weather.links_of(step, square, step.share_in(square)) else return 0
  sources.sum(link => passed_on(link, weather, earlier))
}

// A square has a lead if any of its sources has one, and it goes to the best of those.
spec fn is_lead(
  found: Lead?,
  square: Square,
  step: Air,
  weather: Weather,
  earlier: Map<Square, Lead>,
) -> Bool {
  own = own_in(square, step, weather, earlier)
  (every source, next in earlier {
    if came_from(step, weather, square, source) {
      found is some(lead) and Int(lead.held) >= Int(next.held) + trillionths_to_millionths(own)
    }
  })
    and if found is some(lead) {
      step.shares.has(square)
        and Int(lead.own_fraction) == own / step.share_in(square)
        and came_from(step, weather, square, lead.source)
        and earlier.get(lead.source) is some(next)
        and Int(lead.held) == Int(next.held) + trillionths_to_millionths(own)
    } else {
      own == 0
    }
}

fn lead_of(
  square: Square,
  share: Share,
  step: Air,
  weather: Weather,
  earlier: Map<Square, Lead>,
) -> Lead? {
  proved require step.shares.get(square) == share
  claim is_lead(result, square, step, weather, earlier)

  sources = try weather.links(step, square, share)
  var own = Trillionths(0), best: (Square, Millionths)? = none
  for done, link in sources {
    invariant Int(own) == sources[..done].sum(each => passed_on(each, weather, earlier))
    invariant every each in sources[..done] {
      if each.share > 0
          and weather.ground.grid.square(each.row, each.column) is some(source)
          and earlier.get(source) is some(lead) {
        best is some((_, most)) and most >= lead.held
      }
    }

    invariant if best is some((source, most)) {
      earlier.get(source)?.held == most and came_from(step, weather, square, source)
    } else {
      own == 0
    }

    if link.share == 0 { continue }
    source = weather.ground.grid.square(link.row, link.column) else continue
    lead = earlier.get(source) else continue
    own += lead.own_fraction.of_share(link.share)
    if best is none or (best is some((_, most)) and lead.held > most) { best = (source, lead.held) }
  }

  (source, held) = try best
  Lead { own_fraction: own.out_of(share), held: held + own.in_millionths(), source }
}
