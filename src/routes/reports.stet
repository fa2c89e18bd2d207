// Volunteers report where and when they saw smoke.
import error
import json { Json }
import sql { Row }
import server/db { Page, Tx }
import server/http { Created, SignedIn }
import server/owned
import server/row
import server/row_ids { Id }
import server/verbs { Verbs }
import /src/access { Contributor, SmokeReports }
import /src/model/grid { Grid, Point }
import /src/model/hours { Hour, Time }
import /src/model/smoke { Counts, Sighting }
import ./inputs { Period, SentPlace }

pub fn add_routes(edit router: http.Router<Text>) {
  router.change("POST /smoke-reports", add_report)
  router.read("GET /smoke-reports", list_reports)
  router.change("DELETE /smoke-reports/:id", remove_report)
}

const max_per_day = 1000

type Note = Text where it.char_count() <= 500
data NewReport is Json { place: SentPlace, seen_at: Time, note: Note = "" }

pub data Report is Json, Row {
  id: Id<SmokeReports>,
  added_by: Int,
  added_at: Moment,
  seen_at: Moment,
  place: Point,
  note: Text,
}

fn add_report(by: Contributor, edit tx: Tx, new: NewReport) -> Created<Report> {
  (me, place) = (access.account_id(by), new.place.checked())
  inputs.check_has_happened("seen_at", new.seen_at, Clock.now())
  recent = row.required(tx.one<Int>("""
    select count(*) from {access.smoke_reports()} where added_by = {me} and added_at > now() - {24h}
    """))

  if recent >= max_per_day {
    fail error.conflict("an account can add {max_per_day} reports in a day", code: "over_quota")
  }

  Created(row.required(tx.execute_one<Report>("""
    insert into {access.smoke_reports_for(by)} (added_by, seen_at, latitude, longitude, note)
    values ({me}, {new.seen_at}, {place.latitude}, {place.longitude}, {new.note}) returning *
    """)))
}

fn list_reports(_: SignedIn<Text>, period: Period, paging: owned.Wanted<100>) -> Page<Report> {
  rows = access.smoke_reports().where("seen_at >= {period.from} and seen_at < {period.until}")
  db.page<Report>(rows, "seen_at, id", paging.page())
}

fn remove_report(by: Contributor, edit tx: Tx, id: Int) {
  _ = error.found(tx.find<Report>(access.smoke_reports(), id))
  if tx.execute_and_count("delete from {access.smoke_reports_for(by)} where id = {id}") == 0 {
    fail error.forbidden("that's another volunteer's report")
  }
}

// All that it takes to tell whether the air met a report. It's small, where a note may be 2 KB.
pub data Sighted is Row { id: Id<SmokeReports>, sighting: Sighting }

// Returns the smoke that was seen in the hours from `first` to `last`.
pub fn load_sighted(edit tx: Tx, first: Hour, last: Hour) -> List<Sighted> {
  tx.all<Sighted>("""
    select id, seen_at, latitude, longitude from {access.smoke_reports()}
    where seen_at >= {first.start()} and seen_at < {(last + 1).start()}
    """)
}

// Adds the smoke that was seen in the hours from `first` to `last`. It's read in batches, so there
// may be any amount.
pub fn count_sighted(edit counts: Counts, layout: Grid, first: Hour, last: Hour) {
  db.each_batch<Sighting>(
    """
      select seen_at, latitude, longitude from {access.smoke_reports()}
      where seen_at >= {first.start()} and seen_at < {(last + 1).start()}
      """,
    batch => {
      for sighting in batch { counts.add(layout, sighting) }
    },
  )
}

pub fn Report.sighted(self) -> Sighted {
  Sighted { id: @id, sighting: Sighting { place: @place, seen_at: @seen_at } }
}

// Returns the whole reports, in the same order. Read `wanted` in the same snapshot.
pub fn load(edit tx: Tx, wanted: [Sighted]) -> List<Report> {
  ids = wanted.map(each => each.id)
  tx.all<Report>("""
    select smoke_report.* from {access.smoke_reports()}
    join unnest({ids}::bigint[]) with ordinality as wanted (id, position) using (id)
    order by position
    """)
}
