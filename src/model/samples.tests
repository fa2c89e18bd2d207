// Made-up weather and regions for the tests of the calculations.
import random
import ./air { Weather }
import ./grid { Grid, Square }
import ./hours { Hour }
import ./links { Ground }
import ./territory { Region, RegionId, Territory }
import ./wind { Speed, Wind, WindField }

// So near the equator, each square is 18 km each way. A wind of 5 m/s crosses one in an hour.
pub fn equator(row_count: grid.Side, column_count: grid.Side) -> Grid {
  Grid { south: -0.5, west: 0, square_degrees: 0.161877, row_count, column_count }
}

pub fn at(row: grid.Index, column: grid.Index) -> Square { Square { row, column } }

pub fn blowing(east: Speed, north: Speed) -> Wind? { Wind { east, north } }

// Has the hours from 0 to `last`.
pub fn weather_of(layout: Grid, last: Int, wind_at: fn(Int, Square) -> Wind?) -> Weather {
  var fields = Map<Hour, WindField>()
  for hour in 0..=last {
    fields[Hour(hour)] = WindField.of(List.filled_by(layout.row_count * layout.column_count, i => {
      wind_at(hour, at(i / layout.column_count, i % layout.column_count))
    }))
  }

  Weather { ground: Ground(layout), fields }
}

// Winds that change with every square and hour, from calm to two squares an hour, with a few gaps.
pub fn gusty(layout: Grid, last: Int, seed: u64) -> Weather {
  var rng = random.new(seed)
  weather_of(layout, last, (_, _) => {
    east = wind.Hundredths.units(rng.below(2001) - 1000)
    north = wind.Hundredths.units(rng.below(1001) - 500)
    if rng.below(12) == 0 { none } else { blowing(east, north) }
  })
}

// Each region is given as its squares. Their ids are 10, 20 and so on, so that none is a position.
pub fn territory_of(made_up: [List<Square>]) -> Territory {
  Territory(List.filled_by(made_up.size, i => {
    Region { id: RegionId(10 * (i + 1)), name: "region {i}", squares: made_up[i] }
  }))
}
