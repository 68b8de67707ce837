// Says which rows each caller may reach. A statement takes each table from a function here.
//
// package.stet lets only ledger.stet call those whose names end in _for_ledger, and only weeks.stet
// call time_zone.
part of access

// Fails with 404 unless one of these rows has the id.
pub fn check_exists<T: sql.Named>(edit tx: Tx, rows: sql.Rows<T>, id: Int) {
  _ = error.found(tx.one<Int>("select id from {rows} where id = {id}"))
}

// ## A pantry's rows
//
// Staff reach every pantry's, and a manager only their own pantry's.

pub type Pantries {}
Pantries is tables.Shared { name = "pantry" }

pub Pantries is row_ids.Table {
  Key = Int
  fn column() -> row_ids.Column { Pantries.whole().ids_in("id") }
}

pub fn visible_pantries(user: User) -> sql.Rows<Pantries> {
  all = Pantries.rows().read_only()
  if user.confined_to() is some(pantry_id) { all.where("id = {pantry_id}") } else { all }
}

pub fn pantries_to_edit(_: Coordinator) -> sql.Writable<Pantries, sql.Everyone> { Pantries.rows() }

pub type Shares {}

Shares is tables.Shared {
  name = "share"
  fixed = ["pantry_id"]
}

pub fn visible_shares(user: User) -> sql.Rows<Shares> { shares_for_ledger(user).read_only() }

pub fn shares_to_edit(_: Coordinator) -> sql.Writable<Shares, sql.Everyone> { Shares.rows() }

pub fn shares_for_ledger(user: User) -> sql.Writable<Shares, sql.Everyone> {
  pantry_id = user.confined_to() else return Shares.rows()
  Shares.rows().where("pantry_id = {pantry_id}")
}

pub type Claims {}

Claims is tables.Shared {
  name = "claim"
  fixed = ["lot_id", "pantry_id", "week", "cases"]
}

pub Claims is row_ids.Table {
  Key = Int
  fn column() -> row_ids.Column { Claims.whole().ids_in("id") }
}

pub fn visible_claims(user: User) -> sql.Rows<Claims> { claims_for_ledger(user).read_only() }

pub fn claims_for_ledger(user: User) -> sql.Writable<Claims, sql.Everyone> {
  pantry_id = user.confined_to() else return Claims.rows()
  Claims.rows().restrict_to("pantry_id = {pantry_id}")
}

pub type Pickups {}

Pickups is tables.Shared {
  name = "pickup"
  fixed = ["claim_id", "cases"]
}

pub fn visible_pickups(user: User) -> sql.Rows<Pickups> {
  Pickups.rows()
    .read_only()
    .where("exists (select 1 from {visible_claims(user)} where claim.id = pickup.claim_id)")
}

pub fn pickups_for_ledger(_: Warehouse) -> sql.Writable<Pickups, sql.Everyone> { Pickups.rows() }

pub type Reports {}

Reports is tables.Shared {
  name = "report"
  fixed = ["lot_id", "pantry_id"]
}

pub Reports is row_ids.Table {
  Key = Int
  fn column() -> row_ids.Column { Reports.whole().ids_in("id") }
}

pub fn visible_reports(user: User) -> sql.Rows<Reports> { reports_for_ledger(user).read_only() }

pub fn reports_for_ledger(user: User) -> sql.Writable<Reports, sql.Everyone> {
  pantry_id = user.confined_to() else return Reports.rows()
  Reports.rows().restrict_to("pantry_id = {pantry_id}")
}

// ## A lot's rows
//
// Every user sees every lot, and why it was recalled. Only staff see its write-offs.

pub type Lots {}

Lots is tables.Shared {
  name = "lot"
  fixed = ["product", "source", "case_grams", "cases"]
}

pub Lots is row_ids.Table {
  Key = Int
  fn column() -> row_ids.Column { Lots.whole().ids_in("id") }
}

pub fn lots() -> sql.Rows<Lots> { Lots.rows().read_only() }

pub fn lots_to_record(_: Warehouse) -> sql.Writable<Lots, sql.Everyone> { Lots.rows() }

pub fn lots_for_ledger() -> sql.Writable<Lots, sql.Everyone> { Lots.rows() }

pub type LaterReasons {}

LaterReasons is tables.Shared {
  name = "later_reason"
  fixed = ["lot_id", "reason"]
}

pub fn later_reasons() -> sql.Rows<LaterReasons> { LaterReasons.rows().read_only() }

pub fn later_reasons_for_ledger(_: Staff) -> sql.Writable<LaterReasons, sql.Everyone> {
  LaterReasons.rows()
}

pub type WriteOffs {}

WriteOffs is tables.Shared {
  name = "write_off"
  fixed = ["lot_id", "cases", "reason"]
}

pub WriteOffs is row_ids.Table {
  Key = Int
  fn column() -> row_ids.Column { WriteOffs.whole().ids_in("id") }
}

pub fn write_offs(_: Staff) -> sql.Rows<WriteOffs> { WriteOffs.rows().read_only() }

pub fn write_offs_for_ledger(_: Warehouse) -> sql.Writable<WriteOffs, sql.Everyone> {
  WriteOffs.rows()
}

// ## The service's own rows

pub type Accounts {}

Accounts is tables.Shared {
  name = "account"
  fixed = ["role", "pantry_id"]
}

pub Accounts is row_ids.Table {
  Key = Int
  fn column() -> row_ids.Column { Accounts.whole().ids_in("id") }
}

// The admin's own account is left out, so that ADMIN_TOKEN stays the only way to be the admin.
pub fn accounts(_: Admin) -> sql.Writable<Accounts, sql.Everyone> {
  Accounts.rows().restrict_to("role <> 'admin'")
}

pub type TimeZone {}

TimeZone is tables.Shared {
  name = "time_zone"
  fixed = ["name"]
}

pub fn time_zone() -> sql.Writable<TimeZone, sql.Everyone> { TimeZone.rows() }
