// Finds where the air's trails end, and why.
import json { Json }
import ./air { Air, Weather }
import ./grid { Square }
import ./links { Share }

// Why a trail goes no further back.
pub type Reason is Json = hours_ran_out | left_map | missing_data

// Some air's trail ends in this square, this many hours back.
pub data Ending { back: Size, square: Square, reason: Reason, share: Share }

// Some of the air in this square, this many hours back, can be followed no further for this reason.
pub spec fn ends_for(
  reason: Reason,
  back: Int,
  square: Square,
  weather: Weather,
  steps: [Air],
) -> Bool {
  if not 0 <= back < steps.size { return false }
  (step, is_last) = (steps[back], back == steps.size - 1)
  step.shares.has(square) and match reason {
    :hours_ran_out => is_last
    :left_map => not is_last and weather.from_outside(step, square, step.share_in(square)) > 0
    :missing_data => not is_last and weather.wind_in(step.hour, square) is none
  }
}

spec fn Ending.is_true(self, weather: Weather, steps: [Air]) -> Bool {
  @share > 0 and ends_for(@reason, @back, @square, weather, steps)
}

// How much air's trail ends in this square for this reason, at any hour.
pub spec fn share_ending_in(square: Square, reason: Reason, endings: [Ending]) -> Int {
  endings.sum(each => if each.square == square and each.reason == reason { each.share } else { 0 })
}

pub fn endings_of(weather: Weather, steps: [Air]) -> List<Ending> {
  proved require air.is_trace(steps, weather)
  claim every ending in result { ending.is_true(weather, steps) }
  claim result.sum(ending => ending.share) == 1_000_000

  var endings = List<Ending>()
  for back, step in steps {
    invariant every ending in endings { ending.is_true(weather, steps) }
    invariant endings.sum(ending => ending.share)
      == if back < steps.size { steps[back].left_map + steps[back].missing_data } else { 1_000_000 }

    for square, share in step.shares {
      invariant every ending in endings { ending.is_true(weather, steps) }
      invariant if back == steps.size - 1 {
        endings.sum(ending => ending.share) + _rest.entry_list().sum(each => each.value)
          == 1_000_000
      } else {
        endings.sum(ending => ending.share)
            + _rest.entry_list().sum(each => weather.from_outside(step, each.key, each.value))
            + _rest.entry_list().sum(each => weather.windless(step.hour, each.key, each.value))
          == steps[back + 1].left_map + steps[back + 1].missing_data
      }

      if back == steps.size - 1 {
        endings.push(Ending { back, square, reason: :hours_ran_out, share })
      } else if weather.links(step, square, share) is some(sources) {
        lost = sources.sum(link => {
          if weather.ground.grid.square(link.row, link.column) is none { link.share } else { 0 }
        })

        prove lost == weather.from_outside(step, square, share)
        prove lost >= 0 and weather.windless(step.hour, square, share) == 0
        if lost > 0 {
          endings.push(Ending { back, square, reason: :left_map, share: lost })
        }
      } else {
        prove weather.wind_in(step.hour, square) is none
        prove weather.from_outside(step, square, share) == 0
        endings.push(Ending { back, square, reason: :missing_data, share })
      }
    }
  }

  endings
}
