// Follows the air backward, an hour at a time.
import ./grid { Square }
import ./hours { Hour }
import ./links { Ground, Link, whole }
import ./wind { Wind, WindField }

// The winds over a grid, for the hours that have been uploaded.
pub data Weather { ground: Ground, fields: Map<Hour, WindField> }

// Where the air that we're following was during one hour. Air that has left the map or met missing
// data isn't followed any further.
pub type Air {
  pub readonly hour: Hour,
  pub readonly shares: Map<Square, Int>,
  pub readonly left_map: Int = 0,
  pub readonly missing_data: Int = 0,
}
  claim @shares.values().sum() + @left_map + @missing_data == 1_000_000
  claim @left_map >= 0 and @missing_data >= 0
  claim every _, share in @shares { share > 0 }

pub fn Air.arriving(square: Square, hour: Hour) -> Air {
  var shares = Map<Square, Int>()
  shares[square] = whole
  Air { hour, shares }
}

// Where one square's air was an hour earlier. It's none if the wind there isn't known.
pub fn Weather.links(self, hour: Hour, square: Square, share: links.Share) -> [Link; 4]? {
  claim if result is some(found) {
    every link in found {
      if link.share > 0 and @ground.grid.square(link.row, link.column) is some(source) {
        @is_upwind(hour, square, source)
      }
    }
  }

  field = try @fields.get(hour)
  @ground.links(square, try field.at(@ground.grid, square), share)
}

pub spec fn Weather.is_upwind(self, hour: Hour, square: Square, source: Square) -> Bool {
  @ground.grid.has(square)
    and @fields.get(hour) is some(field)
    and field.at(@ground.grid, square) is some(blowing)
    and @ground.upwind(square, blowing).overlap(source.row, source.column) > 0
}

pub fn Air.hour_before(self, weather: Weather) -> Air {
  claim result.hour == @hour - 1

  // Air is only ever in a square that's upwind of one where it was an hour later.
  claim every source, _ in result.shares {
    any square, _ in @shares { weather.is_upwind(@hour, square, source) }
  }

  // What's been lost stays lost, and without the hour's winds no air is followed.
  claim result.left_map >= @left_map and result.missing_data >= @missing_data
  claim if not weather.fields.has(@hour) {
    result.shares.is_empty() and result.left_map == @left_map
  }

  var shares = Map<Square, Int>(), left_map = @left_map, missing_data = @missing_data
  for square, share in @shares {
    spec waiting = _rest.entry_list().sum(entry => entry.value)

    invariant shares.values().sum() + left_map + missing_data + waiting == whole

    sources = weather.links(@hour, square, share) else {
      missing_data += share
      continue
    }

    spec before = shares.values().sum() + left_map
    for done, link in sources {
      invariant shares.values().sum() + left_map == before + sources[..done].sum(each => each.share)

      if link.share == 0 { continue }
      if weather.ground.grid.square(link.row, link.column) is some(source) {
        shares.get_or_insert(source, 0) += link.share
      } else {
        left_map += link.share
      }
    }
  }

  Air { hour: @hour - 1, shares, left_map, missing_data }
}

pub type HoursBack = Int where 1 <= it <= 120

// Returns the air at each step back, beginning with the hour that it arrived in.
pub fn follow_back(
  weather: Weather,
  home: Square,
  arrival: Hour,
  hours_back: HoursBack,
) -> List<Air> {
  claim result.size == hours_back + 1
  claim every back, step in result { Int(step.hour) == Int(arrival) - back }

  var steps: List<Air> = [Air.arriving(home, arrival)]
  for back in 0..hours_back { steps.push(steps[back].hour_before(weather)) }
  steps
}
