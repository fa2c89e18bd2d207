// Follows the air backward, an hour at a time.
import ./grid { Grid, Square }
import ./hours { Hour }
import ./links { Ground, Link, Nudge, whole }
import ./wind { Wind, WindField }

// The winds over a grid, for the hours that have been uploaded.
pub data Weather { ground: Ground, fields: Map<Hour, WindField> }

// Where the air that we're following was during one hour. Air that has left the map or met missing
// data isn't followed any further.
pub type Air {
  pub readonly hour: Hour,
  pub readonly shares: Map<Square, Int>,
  pub readonly left_map: Int = 0,
  pub readonly missing_data: Int = 0,
  nudge: Nudge = 0,  // It depends only on how far back this is, so the date makes no difference.
}
  claim @shares.values().sum() + @left_map + @missing_data == 1_000_000
  claim @left_map >= 0 and @missing_data >= 0
  claim every _, share in @shares { share > 0 }

pub spec fn Air.share_in(self, square: Square) -> Int { @shares.get(square) else 0 }

pub spec fn Air.is_all_in(self, home: Square) -> Bool {
  @shares.keys() == [home]
    and @share_in(home) == 1_000_000
    and @left_map == 0
    and @missing_data == 0
}

pub fn Air.arriving(square: Square, hour: Hour) -> Air {
  claim result.is_all_in(square) and result.hour == hour

  var shares = Map<Square, Int>()
  shares[square] = whole
  Air { hour, shares }
}

// Where one square's air was an hour before this step. It's none if the wind there isn't known.
pub fn Weather.links(self, step: Air, square: Square, share: links.Share) -> [Link; 4]? {
  claim result == @links_of(step, square, share)
  claim if result is some(found) {
    every link in found {
      if link.share > 0 and @ground.grid.square(link.row, link.column) is some(source) {
        @is_upwind(step.hour, square, source)
      }
    }
  }

  field = try @fields.get(step.hour)
  @ground.links(square, try field.at(@ground.grid, square), share, step.nudge)
}

// It's none if the hour wasn't uploaded, or has a gap there.
pub spec fn Weather.wind_in(self, hour: Hour, square: Square) -> Wind? {
  if not @ground.grid.has(square) { return none }
  field = try @fields.get(hour)
  field.saved(square.row * @ground.grid.column_count + square.column)
}

pub spec fn Weather.is_upwind(self, hour: Hour, square: Square, source: Square) -> Bool {
  @wind_in(hour, square) is some(blowing)
    and @ground.upwind(square, blowing).overlap(source.row, source.column) > 0
}

pub spec fn Weather.links_of(self, step: Air, square: Square, share: Int) -> [Link; 4]? {
  if not 0 <= share <= whole { return none }
  @ground.links(square, try @wind_in(step.hour, square), share, step.nudge)
}

// Of `share` in `square`, how much came from `source`.
pub spec fn Weather.carried(self, step: Air, square: Square, share: Int, source: Square) -> Int {
  found = @links_of(step, square, share) else return 0
  if @ground.grid.has(source) { links.drawn_from(found, source.row, source.column) } else { 0 }
}

// Of `share` in `square`, how much came from beyond the map's edges.
pub spec fn Weather.from_outside(self, step: Air, square: Square, share: Int) -> Int {
  found = @links_of(step, square, share) else return 0
  off_map(found, @ground.grid)
}

spec fn off_map(found: [Link], layout: Grid) -> Int {
  found.sum(link => {
    is_on_map = 0 <= link.row < layout.row_count and 0 <= link.column < layout.column_count
    if is_on_map { 0 } else { Int(link.share) }
  })
}

// Of `share` in `square`, how much has no wind to follow. That's all of it or none.
pub spec fn Weather.windless(self, hour: Hour, square: Square, share: Int) -> Int {
  if @wind_in(hour, square) is none { share } else { 0 }
}

// Air only meets missing data where the wind isn't known, and only leaves the map by a link that
// does. All the rest is in the squares that it came from.
pub spec fn Air.leads_to(self, later: Air, weather: Weather) -> Bool {
  (hour, held) = (later.hour, later.shares.entry_list())
  Int(@hour) == Int(hour) - 1
    and @missing_data - later.missing_data
      == held.sum(each => weather.windless(hour, each.key, each.value))
    and @left_map - later.left_map
      == held.sum(each => weather.from_outside(later, each.key, each.value))
    and every source: Square {
      @share_in(source) == held.sum(each => weather.carried(later, each.key, each.value, source))
    }
}

pub fn Air.hour_before(self, weather: Weather) -> Air {
  claim result.leads_to(self, weather)

  // Air is only ever in a square that's upwind of one where it was an hour later.
  claim every source, _ in result.shares {
    any square, _ in @shares { weather.is_upwind(@hour, square, source) }
  }

  // What's been lost stays lost, and without the hour's winds no air is followed.
  claim result.left_map >= @left_map and result.missing_data >= @missing_data
  claim if not weather.fields.has(@hour) {
    result.shares.is_empty() and result.left_map == @left_map
  }

  spec held = @shares.entry_list()
  var shares = Map<Square, Int>(), left_map = @left_map, missing_data = @missing_data
  for square, share in @shares {
    spec waiting = _rest.entry_list().sum(entry => entry.value)

    invariant shares.values().sum() + left_map + missing_data + waiting == whole
    invariant missing_data
        + _rest.entry_list().sum(each => weather.windless(@hour, each.key, each.value))
      == @missing_data + held.sum(each => weather.windless(@hour, each.key, each.value))
    invariant left_map
        + _rest.entry_list().sum(each => weather.from_outside(self, each.key, each.value))
      == @left_map + held.sum(each => weather.from_outside(self, each.key, each.value))
    invariant every source: Square {
      (shares.get(source) else 0)
          + _rest.entry_list().sum(each => weather.carried(self, each.key, each.value, source))
        == held.sum(each => weather.carried(self, each.key, each.value, source))
    }

    sources = weather.links(self, square, share) else {
      missing_data += share
      continue
    }

    spec before = shares.values().sum() + left_map
    spec (earlier, lost) = (shares, left_map)
    for done, link in sources {
      invariant shares.values().sum() + left_map == before + sources[..done].sum(each => each.share)
      invariant left_map == lost + off_map(sources[..done], weather.ground.grid)
      invariant every source: Square {
        (shares.get(source) else 0)
          == (earlier.get(source) else 0)
            + if weather.ground.grid.has(source) {
              links.drawn_from(sources[..done], source.row, source.column)
            } else {
              0
            }
      }

      if link.share == 0 { continue }
      if weather.ground.grid.square(link.row, link.column) is some(source) {
        shares.get_or_insert(source, 0) += link.share
      } else {
        left_map += link.share
      }
    }
  }

  Air { hour: @hour - 1, shares, left_map, missing_data, nudge: links.nudge_after(@nudge) }
}

pub type HoursBack = Int where 1 <= it <= 120

// Nothing is lost yet at the first step, and each of the others leads to the one before it.
pub spec fn is_trace(steps: [Air], weather: Weather) -> Bool {
  steps.size >= 1
    and steps[0].left_map + steps[0].missing_data == 0
    and every back in 1..steps.size { steps[back].leads_to(steps[back - 1], weather) }
}

// The air that arrived in this hour, so many hours earlier. It's none if following it would panic.
pub spec fn traced(weather: Weather, home: Square, arrival: Hour, back: Int) -> Air? {
  if back <= 0 { return Air.arriving(home, arrival) }
  later = try traced(weather, home, arrival, back - 1)
  if later.hour_before(weather) returns earlier { return earlier }
  none
}

// Returns the air at each step back, beginning with the hour that it arrived in.
pub fn follow_back(
  weather: Weather,
  home: Square,
  arrival: Hour,
  hours_back: HoursBack,
) -> List<Air> {
  claim result.size == hours_back + 1
  claim every back, step in result { Int(step.hour) == Int(arrival) - back }
  claim result[0].is_all_in(home) and is_trace(result, weather)
  claim every back, step in result { identical(traced(weather, home, arrival, back), some(step)) }

  // Air is only ever in a square that's upwind of one where it was an hour later.
  claim every back in 1..result.size {
    later = result[back - 1]
    every source, _ in result[back].shares {
      any square, _ in later.shares { weather.is_upwind(later.hour, square, source) }
    }
  }

  var steps: List<Air> = [Air.arriving(home, arrival)]
  for back in 0..hours_back { steps.push(steps[back].hour_before(weather)) }
  steps
}
