// Why following the leads gives the best route.
part of paths

spec fn is_end(leads: Map<Square, Lead>, end: Ending) -> Bool {
  every square: Square {
    leads.get(square)
      == if square == end.square {
        some(Lead { own_fraction: all_of_it, held: 0, source: square })
      } else {
        none
      }
  }
}

// How much of a link's air goes on to the end, in trillionths of a part.
spec fn passed_on(link: links.Link, weather: Weather, earlier: Map<Square, Lead>) -> Int {
  source = weather.ground.grid.square(link.row, link.column) else return 0
  link.share * (earlier.get(source)?.own_fraction else 0)
}

spec fn own_in(square: Square, step: Air, weather: Weather, earlier: Map<Square, Lead>) -> Int {
  sources = weather.links_of(step, square, step.share_in(square)) else return 0
  sources.sum(link => passed_on(link, weather, earlier))
}

// A square has a lead if any of its sources has one, and it goes to the best of those.
spec fn is_lead(
  found: Lead?,
  square: Square,
  step: Air,
  weather: Weather,
  earlier: Map<Square, Lead>,
) -> Bool {
  own = own_in(square, step, weather, earlier)
  (every source, next in earlier {
    if came_from(step, weather, square, source) {
      found is some(lead) and lead.held >= next.held + own / 1_000_000
    }
  })
    and if found is some(lead) {
      step.shares.has(square)
        and lead.own_fraction == own / step.share_in(square)
        and came_from(step, weather, square, lead.source)
        and earlier.get(lead.source) is some(next)
        and lead.held == next.held + own / 1_000_000
    } else {
      own == 0
    }
}

spec fn are_leads(
  leads: Map<Square, Lead>,
  step: Air,
  weather: Weather,
  earlier: Map<Square, Lead>,
) -> Bool {
  every square: Square {
    if step.shares.has(square) {
      is_lead(leads.get(square), square, step, weather, earlier)
    } else {
      not leads.has(square)
    }
  }
}

spec fn all_lead_to(
  leads: [Map<Square, Lead>],
  end: Ending,
  weather: Weather,
  steps: [Air],
) -> Bool {
  leads.size == end.back + 1
    and end.back < steps.size
    and steps[end.back].shares.has(end.square)
    and is_end(leads[end.back], end)
    and every back in 0..end.back {
      are_leads(leads[back], steps[back], weather, leads[back + 1])
    }
}

spec fn follows(route: [Square], leads: [Map<Square, Lead>]) -> Bool {
  route.size <= leads.size
    and (every back, square in route { leads[back].has(square) })
    and every back in 1..route.size { leads[back - 1].get(route[back - 1])?.source == route[back] }
}

// The leads of the step before give a square's own air.
proof fn own_air_is_found(
  square: Square,
  back: Int,
  leads: [Map<Square, Lead>],
  end: Ending,
  weather: Weather,
  steps: [Air],
) {
  require all_lead_to(leads, end, weather, steps) and 0 <= back < end.back
  claim own_in(square, steps[back], weather, leads[back + 1])
    == own_air(square, back, end.square, end.back, weather, steps)
  decreases 2 * (end.back - back) + 1

  if weather.links_of(steps[back], square, steps[back].share_in(square)) is some(sources) {
    link_is_followed(sources[0], back, leads, end, weather, steps)
    link_is_followed(sources[1], back, leads, end, weather, steps)
    link_is_followed(sources[2], back, leads, end, weather, steps)
    link_is_followed(sources[3], back, leads, end, weather, steps)
  }
}

proof fn link_is_followed(
  link: links.Link,
  back: Int,
  leads: [Map<Square, Lead>],
  end: Ending,
  weather: Weather,
  steps: [Air],
) {
  require all_lead_to(leads, end, weather, steps) and 0 <= back < end.back
  claim passed_on(link, weather, leads[back + 1])
    == own_air_by(link, back, end.square, end.back, weather, steps)
  decreases 2 * (end.back - back)

  if weather.ground.grid.square(link.row, link.column) is some(source) {
    if steps[back + 1].shares.get(source) is some(share) {
      if back + 1 < end.back {
        own_air_is_found(source, back + 1, leads, end, weather, steps)
      }

      prove (leads[back + 1].get(source)?.own_fraction else 0)
        == own_air(source, back + 1, end.square, end.back, weather, steps) / share
    }
  }
}

proof fn no_route_holds_more(
  route: [Square],
  back: Int,
  leads: [Map<Square, Lead>],
  end: Ending,
  weather: Weather,
  steps: [Air],
) {
  require all_lead_to(leads, end, weather, steps) and 0 <= back <= end.back
  require was_taken(route, weather, steps)
    and route.size == end.back + 1
    and route[end.back] == end.square
  claim leads[back].get(route[back]) is some(lead)
    and lead.held >= held_on(route, back, weather, steps)
    and if follows(route, leads) { lead.held == held_on(route, back, weather, steps) }
  decreases end.back - back

  if back < end.back {
    own_air_is_found(route[back], back, leads, end, weather, steps)
    no_route_holds_more(route, back + 1, leads, end, weather, steps)
  }
}

proof fn followed_leads_are_best(
  route: [Square],
  leads: [Map<Square, Lead>],
  end: Ending,
  weather: Weather,
  steps: [Air],
) {
  require all_lead_to(leads, end, weather, steps)
    and route.size == end.back + 1
    and follows(route, leads)
  claim was_taken(route, weather, steps) and route[end.back] == end.square
  claim is_best(route, weather, steps)

  no_route_holds_more(route, 0, leads, end, weather, steps)
  prove every other: List<Square> {
    if was_taken(other, weather, steps)
        and other.size == route.size
        and other.first() == route.first()
        and other.last() == route.last() {
      held_on(other, 0, weather, steps) <= held_on(route, 0, weather, steps)
    }
  } by {
    no_route_holds_more(other, 0, leads, end, weather, steps)
  }
}
