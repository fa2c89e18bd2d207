// A monitor's readings. Each is known by its time, so it's safe to send a batch again.
import error
import json { Json }
import sql { Row }
import server/db { Page, Tx }
import server/http { SignedIn }
import server/owned
import server/row
import server/verbs { Verbs }
import /src/access { Contributor }
import /src/model/hours { Hour, Time }
import /src/model/pollution { Measured, Pm25 }
import ./inputs { Period }
import ./monitors

pub fn add_routes(edit router: http.Router<Text>) {
  router.with(http.Options { max_body: 1 << 20 }, group => {
    group.change("POST /monitors/:id/readings", add_readings)
  })

  router.query("GET /monitors/:id/readings", list_readings)
  router.change("DELETE /monitors/:id/readings", remove_readings)
}

// That's a reading every five minutes for nine years.
const max_per_monitor = 1_000_000

data SentReading { taken_at: Time, pm25: F64 }
data Batch is Json { readings: List<SentReading> }
data Reading is Json, Row { taken_at: Moment, pm25: Pm25 }

fn add_readings(by: Contributor, edit tx: Tx, id: Int, batch: Batch) {
  monitors.check_may_change(by, edit tx, id)
  new = checked(batch, Clock.now())
  times = new.map(reading => reading.taken_at)
  tx.execute("delete from {access.readings_for(by, id)} where taken_at = any({times})")
  kept = row.required(tx.one<Int>("select count(*) from {access.readings(id)}"))
  if kept + new.size > max_per_monitor {
    fail error.conflict("a monitor can have {max_per_monitor} readings", code: "over_quota")
  }

  _ = tx.insert_all(access.readings_for(by, id), new)
}

fn checked(batch: Batch, now: Moment) -> List<Reading> {
  var readings = List<Reading>(), times = Set<Moment>()
  for i, sent in batch.readings {
    inputs.check_has_happened("readings[{i}].taken_at", sent.taken_at, now)
    if times.has(sent.taken_at) {
      fail error.with_field(error.bad_request("is in this batch twice"), "readings[{i}].taken_at")
    }

    times.add(sent.taken_at)
    pm25 = pollution.rounded_pm25(sent.pm25)
    readings.push(Reading {
      taken_at: sent.taken_at,
      pm25: error.check_field("readings[{i}].pm25", pm25, "must be from 0 to 5000"),
    })
  }

  readings
}

fn list_readings(
  _: SignedIn<Text>,
  edit tx: Tx,
  id: Int,
  period: Period,
  paging: owned.Wanted<1000>,
) -> Page<Reading> {
  _ = monitors.find(edit tx, id)
  rows = access.readings(id).where("taken_at >= {period.from} and taken_at < {period.until}")
  tx.page<Reading>(rows, "taken_at", paging.page())
}

// Both ends are required, so that a slip can't remove every reading.
pub data Stretch is http.Query { from: Time, until: Time }

fn remove_readings(by: Contributor, edit tx: Tx, id: Int, stretch: Stretch) {
  monitors.check_may_change(by, edit tx, id)
  tx.execute("""
    delete from {access.readings_for(by, id)}
    where taken_at >= {stretch.from} and taken_at < {stretch.until}
    """)
}

data HourlyMean is Row { hour: Moment, pm25: Pm25 }

// Returns those of the hours from `first` to `last` that have readings, earliest first.
pub fn load_hourly(edit tx: Tx, monitor_id: Int, first: Hour, last: Hour) -> List<Measured> {
  means = tx.all<HourlyMean>("""
    select date_trunc('hour', taken_at, 'UTC') as hour, round(avg(pm25), 2) as pm25
    from {access.readings(monitor_id)}
    where taken_at >= {first.start()} and taken_at < {(last + 1).start()}
    group by 1 order by 1
    """)

  means.map(mean => Measured { hour: hours.hour_of(mean.hour), pm25: mean.pm25 })
}
