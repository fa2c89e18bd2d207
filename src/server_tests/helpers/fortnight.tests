// A made-up fortnight whose winds change with every square and hour, and a plain model of its
// comparison. The model knows only the readings and what GET /trace says of each hour.
import json { Json }
import random
import ./atlas
import ./scene {
  add_grid, add_monitor, admin, get_trace, november, report_smoke, upload_winds, Layout, Speeds,
  Winds,
}

// The ids differ from 1 and from each other, so that a handler can't mix them up unnoticed.
pub const grid_and_monitor: Str = "grid=2&monitor=3"

const row_count = 9
const column_count = 11

const layout = Layout { south: 27.5, west: 75.75, square_degrees: 0.25, row_count, column_count }

// Day 0 is 1 November. The gaps are of one, two and three days, so that the winds held for one day
// overlap those of the next by more or less, or not at all.
const measured_days: [Int] = [0, 1, 2, 3, 5, 6, 9, 10, 11, 15, 16, 17, 18, 19]

// Hours count from the first of day 0, which begins at 00:30 in Delhi.
fn stamp(hour: Int) -> Text { november(0, 19 + hour) }

pub data MeasuredDay { day: Int, is_bad: Bool, hours_measured: Int }

pub fn upload(seed: u64) -> List<MeasuredDay> {
  _ = add_grid(admin())
  _ = add_grid(admin(), "wide", layout)
  for _ in 0..3 { _ = add_monitor(admin()) }

  var rng = random.new(seed), heading = 0.0
  for hour in -72..20 * 24 {
    heading = 0.9 * heading + 1.5 * (rng.float() - 0.5)  // It swings about the east.
    if hour == 9 * 24 + 5 { continue }                   // One hour is never uploaded.
    east = speeds_near(2.0 * heading.cos(), edit rng)
    north = speeds_near(2.0 * heading.sin(), edit rng)
    upload_winds(stamp(hour), Winds { east, north }, grid_id: 2)
  }

  var days = List<MeasuredDay>()
  for number, day in measured_days {
    // Any of a day's hours may lack a reading, and a few days have very few.
    var hours = List.filled_by(24, hour => day * 24 + hour)
    rng.shuffle(edit hours)
    hours.truncate(if number % 5 == 4 { 1 + rng.below(15) } else { 16 + rng.below(9) })
    is_bad = number % 2 == 0
    readings = hours.map(
      hour => "\{\"taken_at\":\"{stamp(hour)}\",\"pm25\":{if is_bad { 200 } else { 30 }}}"
    )
    expect admin().post("/monitors/3/readings", "\{\"readings\":[{readings.join(",")}]}").status()
      == 204
    days.push(MeasuredDay { day, is_bad, hours_measured: hours.size })
  }

  days
}

// A few of the squares are gaps.
fn speeds_near(mean: F64, edit rng: random.Rng) -> Speeds {
  List.filled_by(row_count, _ => {
    List.filled_by(column_count, _ => {
      if rng.below(300) == 0 { none } else { some(mean + rng.float() - 0.5) }
    })
  })
}

pub data Share { row: Int, column: Int, share: Int }
pub data Step { squares: List<Share>, missing_data: Int }
data Trace is Json { steps: List<Step> }

// It has the steps of each of the day's 24 hours, for 60 hours back.
pub data TracedDay { measured: MeasuredDay, traces: List<List<Step>> }

pub fn MeasuredDay.traced(self) -> TracedDay {
  traces = List.filled_by(24, hour => {
    json.decode<Trace>(get_trace(60, stamp(@day * 24 + hour), grid_and_monitor).body).steps
  })

  TracedDay { measured: self, traces }
}

fn TracedDay.missing_data(self, hours_back: Int) -> Int {
  @traces.sum(steps => steps[hours_back].missing_data).ceil_div(24)
}

// All of the air that isn't in a square and hasn't met missing data, so that no loss goes unshown.
fn TracedDay.left_map(self, hours_back: Int) -> Int {
  last = @traces.map(steps => steps[hours_back])
  last
    .sum(step => 1_000_000 - step.squares.sum(each => each.share) - step.missing_data)
    .ceil_div(24)
}

fn TracedDay.crossed(self, hours_back: Int) -> List<(Int, Int)> {
  shares = @traces.flat_map(steps => steps[..hours_back + 1].flat_map(step => step.squares))
  var crossed = List<(Int, Int)>()
  for square, visits in shares.group_by(each => (each.row, each.column)) {
    millionths_of_a_minute = visits.sum(each => each.share * 60) / 24
    if millionths_of_a_minute >= 1_000_000 { crossed.push(square) }
  }

  crossed
}

pub data Place { row: Int, column: Int }
pub data Ranked { square: Place, bad_days: Int, clean_days: Int }

pub data ListedDay {
  hours_measured: Int,
  left_map: Int,
  missing_data: Int,
  is_bad: Bool,
  is_compared: Bool,
}

// The parts of a comparison's reply that depend on the winds.
pub data Comparison is Json {
  bad_days: Int,
  clean_days: Int,
  dirty_squares: List<Ranked>,
  clean_squares: List<Ranked>,
  days: List<ListedDay>,
}

pub fn comparison_from(
  traced: [TracedDay],
  hours_back: Int,
  min_hours: Int,
  max_missing: Int,
) -> Comparison {
  days = traced.map(day => ListedDay {
    hours_measured: day.measured.hours_measured,
    left_map: day.left_map(hours_back),
    missing_data: day.missing_data(hours_back),
    is_bad: day.measured.is_bad,
    is_compared: day.measured.hours_measured >= min_hours
      and day.missing_data(hours_back) <= max_missing,
  })

  var bad = List<List<(Int, Int)>>(), clean = List<List<(Int, Int)>>()
  for i, day in days {
    if not day.is_compared { continue }
    crossed = traced[i].crossed(hours_back)
    if day.is_bad { bad.push(crossed) } else { clean.push(crossed) }
  }

  var leans = List<(Int, Ranked)>()
  for row in 0..row_count {
    for column in 0..column_count {
      bad_days = bad.count(crossed => crossed.has((row, column)))
      clean_days = clean.count(crossed => crossed.has((row, column)))
      if bad_days + clean_days < 5 or bad.size < 5 or clean.size < 5 { continue }
      ranked = Ranked { square: Place { row, column }, bad_days, clean_days }
      leans.push((bad_days * clean.size - clean_days * bad.size, ranked))
    }
  }

  leans.sort_by(((lean, ranked)) => (-lean.abs(), -ranked.bad_days - ranked.clean_days))
  Comparison {
    bad_days: bad.size,
    clean_days: clean.size,
    dirty_squares: leans.filter(each => each.0 > 0).map(each => each.1),
    clean_squares: leans.filter(each => each.0 < 0).map(each => each.1),
    days,
  }
}

// ## Regions

// Each region is a block of squares: its first row and column, and its last. The first has home.
const blocks: [(Int, Int, Int, Int)] = [
  (4, 4, 4, 6),
  (5, 0, 8, 5),
  (0, 0, 3, 4),
  (4, 0, 4, 3),
  (0, 9, 8, 10),
]

fn is_in_block(region: Int, row: Int, column: Int) -> Bool {
  (south, west, north, east) = blocks[region]
  south <= row <= north and west <= column <= east
}

// The southwest corner of a square.
fn corner(row: Int, column: Int) -> (F64, F64) {
  (27.5 + F64(row) / 4.0, 75.75 + F64(column) / 4.0)
}

pub fn add_regions() {
  for region, (south, west, north, east) in blocks {
    outline = [
      corner(south, west),
      corner(south, east + 1),
      corner(north + 1, east + 1),
      corner(north + 1, west),
    ]
    expect atlas.add_region("block {region}", outline, grid_id: 2).int_at("id") == region + 1
  }
}

pub data Fire { hour: Int, row: Int, column: Int }

// Every hour has a report near home or upwind of it, on the very edge of its square and its hour.
pub fn add_fires(seed: u64) -> List<Fire> {
  var rng = random.new(seed)
  List.filled_by(23 * 24, i => {
    fire = Fire { hour: i - 72, row: 3 + rng.below(3), column: 2 + rng.below(4) }
    expect report_smoke(stamp(fire.hour), corner(fire.row, fire.column)).status() == 201
    fire
  })
}

fn TracedDay.minutes(self, region: Int, hours_back: Int) -> Int {
  shares = @traces.flat_map(steps => steps[..hours_back + 1].flat_map(step => step.squares))
  inside = shares.filter(each => is_in_block(region, each.row, each.column))
  inside.sum(each => each.share * 60) / 24 / 1_000_000
}

// For each of the day's traces, the air that met the region's fires.
fn TracedDay.smoke(self, region: Int, hours_back: Int, fires: [Fire]) -> List<Int> {
  List.filled_by(24, hour => fires.sum(fire => {
    back = @measured.day * 24 + hour - fire.hour
    if not 0 <= back <= hours_back or not is_in_block(region, fire.row, fire.column) { return 0 }
    squares = @traces[hour][back].squares
    squares.first_where(each => each.row == fire.row and each.column == fire.column)?.share else 0
  }))
}

pub data Stay { id: Int, minutes: Int }
pub data DayInRegions { is_bad: Bool, is_compared: Bool, regions: List<Stay> }

pub data RegionMeans {
  id: Int,
  bad_days: Int,
  clean_days: Int,
  bad_minutes: Int?,
  clean_minutes: Int?,
  bad_smoke: Int?,
  clean_smoke: Int?,
}

data InRegions is Json { days: List<DayInRegions>, regions: List<RegionMeans> }

fn mean(amounts: [Int]) -> Int? {
  if amounts.is_empty() { none } else { amounts.sum() / amounts.size }
}

// Which days are bad and which were compared is taken from the reply.
pub fn expect_regions(reply: Str, traced: [TracedDay], fires: [Fire], hours_back: Int) {
  found = json.decode<InRegions>(reply)
  var bad = List<Int>(), clean = List<Int>()
  for i, day in found.days {
    expect day.regions == List.filled_by(blocks.size, region => {
      Stay { id: region + 1, minutes: traced[i].minutes(region, hours_back) }
    })

    // No air counts twice.
    expect day.regions.sum(stay => stay.minutes) <= 60 * (hours_back + 1)
    if not day.is_compared { continue }
    if day.is_bad { bad.push(i) } else { clean.push(i) }
  }

  expect found.regions.sorted_by(region => region.id) == List.filled_by(blocks.size, region => {
    bad_minutes = bad.map(i => found.days[i].regions[region].minutes)
    clean_minutes = clean.map(i => found.days[i].regions[region].minutes)
    RegionMeans {
      id: region + 1,
      bad_days: bad_minutes.count(minutes => minutes > 0),
      clean_days: clean_minutes.count(minutes => minutes > 0),
      bad_minutes: mean(bad_minutes),
      clean_minutes: mean(clean_minutes),
      bad_smoke: mean(bad.flat_map(i => traced[i].smoke(region, hours_back, fires))),
      clean_smoke: mean(clean.flat_map(i => traced[i].smoke(region, hours_back, fires))),
    }
  })
}

// ## Percents

pub data InRegion { id: Int, percent: Int }
pub data Percents { regions: List<InRegion>, elsewhere: Int, left_map: Int, missing_data: Int }
pub data StepByRegion { squares: List<Share>, left_map: Int, missing_data: Int, percents: Percents }
data TraceByRegion is Json { steps: List<StepByRegion> }

// At each step, the percents add up to 100, and each is less than one from what the shares give.
pub fn expect_percents(reply: Str) {
  for step in json.decode<TraceByRegion>(reply).steps {
    in_blocks = List.filled_by(blocks.size, region => {
      step.squares
        .filter(each => is_in_block(region, each.row, each.column))
        .sum(each => each.share)
    })

    on_map = step.squares.sum(each => each.share)
    exact = in_blocks + [on_map - in_blocks.sum(), step.left_map, step.missing_data]
    found = step.percents
    expect found.regions.map(region => region.id) == [1, 2, 3, 4, 5]
    shown = found.regions.map(region => region.percent)
      + [found.elsewhere, found.left_map, found.missing_data]
    expect shown.sum() == 100
    for i, percent in shown { expect (percent * 10_000 - exact[i]).abs() < 10_000 }
  }
}
