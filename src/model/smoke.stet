// Decides which reports of smoke the air met.
import json { Json }
import sql { Row }
import ./air { Air }
import ./grid { Grid, Point, Square }
import ./hours { Hour }

pub data Sighting is Row { place: Point, seen_at: Moment }

// `share` of the air was in the smoke's square, `back` hours before it arrived.
pub data Meeting { back: Size, square: Square, share: Int }
pub Meeting is Json { back as "hours_back" }

pub spec fn Sighting.is_in(self, layout: Grid, square: Square, hour: Hour) -> Bool {
  hour.holds(@seen_at) and layout.has(square) and layout.covers(square, @place)
}

// Some of this step's air was in the square that holds the smoke, in the hour when it was seen.
pub spec fn was_there(step: Air, layout: Grid, square: Square, smoke: Sighting) -> Bool {
  smoke.is_in(layout, square, step.hour) and step.shares.has(square)
}

pub spec fn Meeting.is_true(self, steps: [Air], layout: Grid, smoke: Sighting) -> Bool {
  @back < steps.size
    and was_there(steps[@back], layout, @square, smoke)
    and @share == steps[@back].shares[@square]
}

// Returns none unless the air was in the smoke's square when the smoke was seen.
pub fn meeting(steps: [Air], layout: Grid, smoke: Sighting) -> Meeting? {
  claim if result is some(met) { met.is_true(steps, layout, smoke) }
  claim if result is none {
    every step in steps {
      every square: Square { not was_there(step, layout, square, smoke) }
    }
  }

  square = try layout.square_at(smoke.place)
  hour = hours.hour_of(smoke.seen_at)
  back = try steps.find_where(step => step.hour == hour and step.shares.has(square))
  Meeting { back, square, share: steps[back].shares[square] }
}

// Whether a path was in the smoke's square at that hour.
pub fn Meeting.is_on(self, path: [Square]) -> Bool { path.get(@back) == @square }

// How many reports were seen in each square, hour by hour. Its size is bounded by the grid and the
// hours, however many reports there are.
pub data Counts { by_hour: Map<Hour, Map<Square, Int>> = Map() }

pub spec fn Counts.at(self, square: Square, hour: Hour) -> Int {
  seen = @by_hour.get(hour) else return 0
  seen.get(square) else 0
}

pub fn Counts.add(edit self, layout: Grid, smoke: Sighting) {
  // A report counts once, in its own square and hour, and not at all if it's off the map.
  claim every hour: Hour {
    every square: Square {
      @at(square, hour) == (old self).at(square, hour) + Int(smoke.is_in(layout, square, hour))
    }
  }

  square = layout.square_at(smoke.place) else return
  @by_hour.get_or_insert(hours.hour_of(smoke.seen_at), Map()).get_or_insert(square, 0) += 1
}
