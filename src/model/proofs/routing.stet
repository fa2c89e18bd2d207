// Why following the leads gives the best route.
part of routing

spec fn all_lead_to(
  leads: [Map<Square, Lead>],
  end: Ending,
  weather: Weather,
  steps: [Air],
) -> Bool {
  leads.size == end.back + 1
    and end.back < steps.size
    and steps[end.back].shares.has(end.square)
    and is_end(leads[end.back], end)
    and every back in 0..end.back {
      are_leads(leads[back], steps[back], weather, leads[back + 1])
    }
}

// The leads of the step before give a square's own air.
proof fn own_air_is_found(
  square: Square,
  back: Int,
  leads: [Map<Square, Lead>],
  end: Ending,
  weather: Weather,
  steps: [Air],
) {
  require all_lead_to(leads, end, weather, steps) and 0 <= back < end.back
  claim own_in(square, steps[back], weather, leads[back + 1])
    == own_air(square, back, end.square, end.back, weather, steps)
  decreases 2 * (end.back - back) + 1

  if weather.links_of(steps[back], square, steps[back].share_in(square)) is some(sources) {
    link_is_followed(sources[0], back, leads, end, weather, steps)
    link_is_followed(sources[1], back, leads, end, weather, steps)
    link_is_followed(sources[2], back, leads, end, weather, steps)
    link_is_followed(sources[3], back, leads, end, weather, steps)
  }
}

proof fn link_is_followed(
  link: links.Link,
  back: Int,
  leads: [Map<Square, Lead>],
  end: Ending,
  weather: Weather,
  steps: [Air],
) {
  require all_lead_to(leads, end, weather, steps) and 0 <= back < end.back
  claim passed_on(link, weather, leads[back + 1])
    == own_air_by(link, back, end.square, end.back, weather, steps)
  decreases 2 * (end.back - back)

  if weather.ground.grid.square(link.row, link.column) is some(source) {
    if steps[back + 1].shares.get(source) is some(share) {
      if back + 1 < end.back {
        own_air_is_found(source, back + 1, leads, end, weather, steps)
      }

      prove Int(leads[back + 1].get(source)?.own_fraction else 0)
        == own_air(source, back + 1, end.square, end.back, weather, steps) / share
    }
  }
}

proof fn no_route_holds_more(
  route: [Square],
  back: Int,
  leads: [Map<Square, Lead>],
  end: Ending,
  weather: Weather,
  steps: [Air],
) {
  require all_lead_to(leads, end, weather, steps) and 0 <= back <= end.back
  require was_taken(route, weather, steps)
    and route.size == end.back + 1
    and route[end.back] == end.square
  claim leads[back].get(route[back]) is some(lead)
    and Int(lead.held) >= held_on(route, back, weather, steps)
    and if follows(route, leads) { Int(lead.held) == held_on(route, back, weather, steps) }
  decreases end.back - back

  if back < end.back {
    own_air_is_found(route[back], back, leads, end, weather, steps)
    no_route_holds_more(route, back + 1, leads, end, weather, steps)
  }
}

proof fn followed_leads_are_best(
  route: [Square],
  leads: [Map<Square, Lead>],
  end: Ending,
  weather: Weather,
  steps: [Air],
) {
  require all_lead_to(leads, end, weather, steps)
    and route.size == end.back + 1
    and follows(route, leads)
  claim was_taken(route, weather, steps) and route[end.back] == end.square
  claim is_best(route, weather, steps)

  no_route_holds_more(route, 0, leads, end, weather, steps)
  prove every other: List<Square> {
    if was_taken(other, weather, steps)
        and other.size == route.size
        and other.first() == route.first()
        and other.last() == route.last() {
      held_on(other, 0, weather, steps) <= held_on(route, 0, weather, steps)
    }
  } by {
    no_route_holds_more(other, 0, leads, end, weather, steps)
  }
}
