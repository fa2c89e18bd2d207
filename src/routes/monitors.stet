// Volunteers add the monitors that measure a neighborhood's air.
import error
import json { Json }
import sql { Row }
import server/db { Page, Tx }
import server/http { Created, SignedIn }
import server/owned
import server/row
import server/row_ids { Id }
import server/verbs { Verbs }
import /src/access { Contributor, Monitors }
import /src/model/grid { Grid, Point, Square }
import ./inputs { Name, SentPlace }

pub fn add_routes(edit router: http.Router<Text>) {
  router.change("POST /monitors", add_monitor)
  router.read("GET /monitors", list_monitors)
  router.change("DELETE /monitors/:id", remove_monitor)
}

const max_per_account = 1000

data NewMonitor is Json { name: Name, place: SentPlace }
pub data Monitor is Json, Row { id: Id<Monitors>, added_by: Int, name: Text, place: Point }

fn add_monitor(by: Contributor, edit tx: Tx, new: NewMonitor) -> Created<Monitor> {
  (me, place) = (access.account_id(by), new.place.checked())
  count =
    row.required(tx.one<Int>("select count(*) from {access.monitors()} where added_by = {me}"))
  if count >= max_per_account {
    fail error.conflict("an account can have {max_per_account} monitors", code: "over_quota")
  }

  Created(row.required(tx.execute_one<Monitor>("""
    insert into {access.monitors_for(by)} (added_by, name, latitude, longitude)
    values ({me}, {new.name}, {place.latitude}, {place.longitude}) returning *
    """)))
}

fn list_monitors(_: SignedIn<Text>, paging: owned.Wanted<100>) -> Page<Monitor> {
  db.page<Monitor>(access.monitors(), "id", paging.page())
}

fn remove_monitor(by: Contributor, edit tx: Tx, id: Int) {
  check_may_change(by, edit tx, id)
  tx.must_change("delete from {access.monitors_for(by)} where id = {id}")
}

pub fn find(edit tx: Tx, id: Int) -> Monitor {
  tx.find<Monitor>(access.monitors(), id) else fail error.not_found("there's no such monitor")
}

// Everyone can see a monitor, so someone else's gets 403 and not 404.
pub fn check_may_change(by: Contributor, edit tx: Tx, id: Int) {
  _ = find(edit tx, id)
  if tx.find<Monitor>(access.monitors_for(by), id) is none {
    fail error.forbidden("that's another volunteer's monitor")
  }
}

pub fn Monitor.square_on(self, layout: Grid) -> Square {
  layout.square_at(@place)
    else fail error.bad_request("that monitor isn't on the grid", code: "off_map")
}
