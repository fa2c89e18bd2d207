// Who is calling, and which rows they may reach. A statement takes each table from one of these
// functions, so a handler can't forget whose rows it may change.

import json { Json }
import keys
import sql { Row }
import server/auth
import server/http { MaybeStaff, SignedIn, Staff }
import server/row_ids { Id }
import server/tables
import server/verbs

// ## Callers

// In order of rank, since the library knows a role by its number. A campaigner only reads, a
// volunteer also adds readings and reports, and analysts are the staff.
pub type Role = campaigner | volunteer | analyst
pub Role is Json
pub Role is Row

// A volunteer or an analyst.
pub type Contributor = verbs.HasRole<Text, 1>
expect Int(Role.volunteer) == 1

pub fn account_id(by: Contributor) -> Int {
  by.caller.id.to_int() else panic("sign_in gives every caller their account's number")
}

fn is_analyst(by: Contributor) -> Bool { by.caller.role >= Int(Role.analyst) }

// The first migration adds this account, which is an analyst.
const admin_id: Str = "1"

data TokenOwner is Row { id: Int, role: Role }

// The admin's token is a setting. Every other is stored, as its hash.
pub fn sign_in(request: http.SignInRequest, admin_token: keys.Key) -> auth.SignIn<Text> {
  proof = auth.verify_key("ADMIN_TOKEN", request.bearer(), admin_token) catch e {
    return auth.key_unavailable(e)
  }

  if proof is not none {
    return auth.by_proof_lookup(proof, _ => :found(copy admin_id, Int(Role.analyst)))
  }

  auth.by_hash(request.bearer(), hash => {
    owner = Accounts.whole().find_by_token<TokenOwner>("token_hash", hash) else return :unknown
    :found("{owner.id}", Int(owner.role))
  })
}

// ## Tables

pub type Accounts {}

Accounts is tables.OfMember {
  name = "account"
  member_column = "id"
}

pub fn accounts_for_staff(staff: Staff<Text>) -> sql.Writable<Accounts, sql.Everyone> {
  Accounts.whole().for_staff(staff)
}

// Everyone who has signed in may read the tables below. These functions decide who may write them.

pub type Grids {}
Grids is tables.Shared { name = "grid" }

// This allows an `Id<Grids>`. A change that replies with a row's text needs one, so that the reply
// isn't repeated after the row has been deleted.
pub Grids is row_ids.Table {
  Key = Int
  fn column() -> row_ids.Column { Grids.whole().ids_in("id") }
}

pub fn grids() -> sql.Rows<Grids> { Grids.rows().read_only() }
pub fn grids_for_analyst(_: Staff<Text>) -> sql.Writable<Grids, sql.Everyone> { Grids.rows() }

pub type Winds {}
Winds is tables.Shared { name = "wind" }

pub fn winds() -> sql.Rows<Winds> { Winds.rows().read_only() }
pub fn winds_for_analyst(_: Staff<Text>) -> sql.Writable<Winds, sql.Everyone> { Winds.rows() }

pub type Regions {}
Regions is tables.Shared { name = "region" }

pub Regions is row_ids.Table {
  Key = Int
  fn column() -> row_ids.Column { Regions.whole().ids_in("id") }
}

pub fn regions() -> sql.Rows<Regions> { Regions.rows().read_only() }
pub fn regions_for_analyst(_: Staff<Text>) -> sql.Writable<Regions, sql.Everyone> { Regions.rows() }

pub type RegionSquares {}
RegionSquares is tables.Shared { name = "region_square" }

pub fn region_squares() -> sql.Rows<RegionSquares> { RegionSquares.rows().read_only() }

pub fn region_squares_for_analyst(_: Staff<Text>) -> sql.Writable<RegionSquares, sql.Everyone> {
  RegionSquares.rows()
}

pub type Monitors {}

Monitors is tables.Shared {
  name = "monitor"
  fixed = ["added_by"]
}

pub Monitors is row_ids.Table {
  Key = Int
  fn column() -> row_ids.Column { Monitors.whole().ids_in("id") }
}

pub fn monitors() -> sql.Rows<Monitors> { Monitors.rows().read_only() }

// A volunteer looks after their own, and an analyst can mend anyone's.
pub fn monitors_for(by: Contributor) -> sql.Writable<Monitors, sql.Everyone> {
  if is_analyst(by) { return Monitors.rows() }
  Monitors.rows().restrict_to("added_by = {account_id(by)}")
}

pub type Readings {}

Readings is tables.OfParent {
  name = "reading"
  Parent = Monitors
  parent_column = "monitor_id"
}

pub fn readings(monitor_id: Int) -> sql.Rows<Readings> {
  Readings.under(Monitors.rows().as_parents()).readable().where("monitor_id = {monitor_id}")
}

pub fn readings_for(by: Contributor, monitor_id: Int) -> sql.Writable<Readings> {
  Readings.under(monitors_for(by).as_parents()).writable().under_parent(monitor_id)
}

pub type SmokeReports {}

SmokeReports is tables.Shared {
  name = "smoke_report"
  fixed = ["added_by"]
}

pub SmokeReports is row_ids.Table {
  Key = Int
  fn column() -> row_ids.Column { SmokeReports.whole().ids_in("id") }
}

pub fn smoke_reports() -> sql.Rows<SmokeReports> { SmokeReports.rows().read_only() }

pub fn smoke_reports_for(by: Contributor) -> sql.Writable<SmokeReports, sql.Everyone> {
  if is_analyst(by) { return SmokeReports.rows() }
  SmokeReports.rows().restrict_to("added_by = {account_id(by)}")
}
