// Who is calling, and which rows they may reach. A handler's first parameter is one of the callers
// here, and a statement takes each table from one of the functions here.

import error
import json { Json }
import keys
import sql { Row }
import server/auth
import server/db { Tx }
import server/http { SignedIn }
import server/row_ids { Id }
import server/tables
import server/verbs

// ## Signing in

pub type Role = manager | warehouse | coordinator | admin
pub Role is Json
pub Role is Row

// A manager has a pantry. Everyone else is the food bank's staff, and has none.
pub data Account is Json, Row { id: Id<Accounts>, name: Text, role: Role, pantry_id: Int? }

// What a request signed in with. The admin's token is a setting, so it has no stored hash.
pub type Credential { account_id: Int, token_hash: List<u8>? }
  // A revoked account has no hash either, so any other credential without one would match it.
  claim @token_hash is not none or @account_id == admin_id

// The library files idempotency keys under this, so a retry with a new token is still a retry.
fn Credential.owner(self) -> Text { "{@account_id}" }

// The first migration adds this account.
const admin_id = 1

// The roles are separate jobs and not ranks, so each caller's `admit` reads the account's role.
const no_rank = 0

data TokenOwner is Row { id: Int }

pub fn sign_in(request: http.SignInRequest, admin_token: keys.Key) -> auth.SignIn<Credential> {
  proof = auth.verify_key("ADMIN_TOKEN", request.bearer(), admin_token) catch e {
    return auth.key_unavailable(e)
  }

  if proof is not none {
    return auth.by_proof_lookup_with_id(
      proof,
      _ => :found(Credential { account_id: admin_id, token_hash: none }, no_rank),
      Credential.owner,
    )
  }

  auth.by_hash_with_id(request.bearer(), find_token, Credential.owner)
}

fn find_token(take hash: [u8; 32]) -> auth.LookupResult<Credential> {
  owner = Accounts.whole().find_by_token<TokenOwner>("token_hash", hash) else return :unknown
  :found(Credential { account_id: owner.id, token_hash: copy hash[..] }, no_rank)
}

// ## Ending a token
//
// Each request holds its account's token until it commits, and whoever ends a token waits for them.
// These aren't row locks, since a stream of requests could hold one of those `for share` forever.

// Keeps the account's token from ending during this transaction.
fn hold_token(edit tx: Tx, account_id: Int) {
  _ = tx.one<Text>("""
    select pg_advisory_xact_lock_shared(hashtextextended('token', {account_id}))::text
    """)
}

// Waits for the requests that hold the account's token, and makes later ones wait for the commit.
pub fn lock_token(edit tx: Tx, admin: Admin, account_id: Int) {
  _ = error.found(tx.one<Text>("""
    select pg_advisory_xact_lock(hashtextextended('token', id))::text
    from {accounts(admin)} where id = {account_id}
    """))
}

// ## Callers

fn account_with_role(edit tx: Tx, by: SignedIn<Credential>, allowed: [Role]) -> Account {
  claim if succeeds { allowed.has(result.role) }

  // The account is only read once its token is held, so the answer stands until the commit.
  claim before Tx.find { hold_token(account_id: by.id.account_id) returned _ }

  // The token may have ended since sign-in, while the request's body was arriving.
  hold_token(edit tx, by.id.account_id)
  with_token = Accounts.rows().where("token_hash is not distinct from {by.id.token_hash}")
  account =
    tx.find<Account>(with_token, by.id.account_id) else fail error.new(401, code: "token_revoked")
  if not allowed.has(account.role) { fail error.forbidden("Your role may not do that.") }
  account
}

// Anyone who has a token.
pub check User { pub account: Account }

pub User is verbs.Caller<Credential> {
  checks = ["account"]
  fn admit(take by: SignedIn<Credential>, _given: (), edit tx: Tx) -> User {
    User { account: account_with_role(edit tx, by, Role.all) }
  }
}

pub check Manager { pub user: User, pub pantry_id: Int }

pub Manager is verbs.Caller<Credential> {
  checks = ["manager"]
  fn admit(take by: SignedIn<Credential>, _given: (), edit tx: Tx) -> Manager {
    claim if succeeds {
      result.user.account.role == :manager and result.user.account.pantry_id == result.pantry_id
    }

    user = User { account: account_with_role(edit tx, by, [:manager]) }
    pantry_id = user.confined_to() else panic("a manager is confined to a pantry")
    Manager { user, pantry_id }
  }
}

// Anyone who works for the food bank, and not for a pantry.
pub check Staff { pub user: User }

pub Staff is verbs.Caller<Credential> {
  checks = ["staff"]
  fn admit(take by: SignedIn<Credential>, _given: (), edit tx: Tx) -> Staff {
    claim if succeeds { result.user.account.role != :manager }

    account = account_with_role(edit tx, by, [:warehouse, :coordinator, :admin])
    Staff { user: User { account } }
  }
}

pub check Warehouse { pub user: User }

pub Warehouse is verbs.Caller<Credential> {
  checks = ["warehouse"]
  fn admit(take by: SignedIn<Credential>, _given: (), edit tx: Tx) -> Warehouse {
    claim if succeeds { result.user.account.role == :warehouse }

    Warehouse { user: User { account: account_with_role(edit tx, by, [:warehouse]) } }
  }
}

pub fn Warehouse.as_staff(self) -> Staff { Staff { user: @user } }

pub check Coordinator { pub user: User }

pub Coordinator is verbs.Caller<Credential> {
  checks = ["coordinator"]
  fn admit(take by: SignedIn<Credential>, _given: (), edit tx: Tx) -> Coordinator {
    claim if succeeds { result.user.account.role == :coordinator }

    Coordinator { user: User { account: account_with_role(edit tx, by, [:coordinator]) } }
  }
}

// Whoever holds ADMIN_TOKEN.
pub check Admin {}

pub Admin is verbs.Caller<Credential> {
  checks = ["admin"]
  fn admit(take by: SignedIn<Credential>, _given: (), edit tx: Tx) -> Admin {
    claim if succeeds {
      any account_with_role returned account { account.role == :admin }
    }

    _ = account_with_role(edit tx, by, [:admin])
    Admin {}
  }
}

// Returns the one pantry whose rows this user may reach, or none if they may reach every pantry's.
fn User.confined_to(self) -> Int? {
  claim (result is none) == (@account.role != :manager)
  claim if result is not none { result == @account.pantry_id }

  if @account.role != :manager { return none }
  @account.pantry_id else panic("a constraint gives each manager a pantry")
}

// ## Tables

// Fails with 404 unless one of these rows has the id.
pub fn check_exists<T: sql.Named>(edit tx: Tx, rows: sql.Rows<T>, id: Int) {
  _ = error.found(tx.one<Int>("select id from {rows} where id = {id}"))
}

pub type Accounts {}

Accounts is tables.Shared {
  name = "account"
  fixed = ["role", "pantry_id"]
}

pub Accounts is row_ids.Table {
  Key = Int
  fn column() -> row_ids.Column { Accounts.whole().ids_in("id") }
}

// The admin's own account is left out, so that ADMIN_TOKEN stays the only way to be the admin.
pub fn accounts(_: Admin) -> sql.Writable<Accounts, sql.Everyone> {
  Accounts.rows().restrict_to("role <> 'admin'")
}

pub type Pantries {}
Pantries is tables.Shared { name = "pantry" }

pub Pantries is row_ids.Table {
  Key = Int
  fn column() -> row_ids.Column { Pantries.whole().ids_in("id") }
}

pub fn visible_pantries(user: User) -> sql.Rows<Pantries> {
  all = Pantries.rows().read_only()
  if user.confined_to() is some(pantry_id) { all.where("id = {pantry_id}") } else { all }
}

pub fn pantries_to_edit(_: Coordinator) -> sql.Writable<Pantries, sql.Everyone> { Pantries.rows() }

pub type Lots {}

Lots is tables.Shared {
  name = "lot"
  fixed = ["product", "source", "case_grams", "cases"]
}

pub Lots is row_ids.Table {
  Key = Int
  fn column() -> row_ids.Column { Lots.whole().ids_in("id") }
}

// Every user may see every lot.
pub fn lots() -> sql.Rows<Lots> { Lots.rows().read_only() }

pub fn lots_to_record(_: Warehouse) -> sql.Writable<Lots, sql.Everyone> { Lots.rows() }

// package.stet lets only ledger.stet call this.
pub fn lots_for_ledger() -> sql.Writable<Lots, sql.Everyone> { Lots.rows() }

pub type LaterReasons {}

LaterReasons is tables.Shared {
  name = "later_reason"
  fixed = ["lot_id", "reason"]
}

// Every user may see why a lot was recalled.
pub fn later_reasons() -> sql.Rows<LaterReasons> { LaterReasons.rows().read_only() }

// package.stet lets only ledger.stet call this.
pub fn later_reasons_for_ledger(_: Staff) -> sql.Writable<LaterReasons, sql.Everyone> {
  LaterReasons.rows()
}

pub type Shares {}

Shares is tables.Shared {
  name = "share"
  fixed = ["pantry_id"]
}

pub fn visible_shares(user: User) -> sql.Rows<Shares> { shares_to_lock(user).read_only() }

pub fn shares_to_edit(_: Coordinator) -> sql.Writable<Shares, sql.Everyone> { Shares.rows() }

// Staff reach every pantry's share, and a manager only their own pantry's. package.stet lets only
// ledger.stet call this.
pub fn shares_to_lock(user: User) -> sql.Writable<Shares, sql.Everyone> {
  pantry_id = user.confined_to() else return Shares.rows()
  Shares.rows().where("pantry_id = {pantry_id}")
}

pub type Claims {}

Claims is tables.Shared {
  name = "claim"
  fixed = ["lot_id", "pantry_id", "week", "cases"]
}

pub Claims is row_ids.Table {
  Key = Int
  fn column() -> row_ids.Column { Claims.whole().ids_in("id") }
}

// Staff reach every pantry's claims, and a manager only their own pantry's. package.stet lets only
// ledger.stet call this.
pub fn claims_for_ledger(user: User) -> sql.Writable<Claims, sql.Everyone> {
  pantry_id = user.confined_to() else return Claims.rows()
  Claims.rows().restrict_to("pantry_id = {pantry_id}")
}

pub fn visible_claims(user: User) -> sql.Rows<Claims> { claims_for_ledger(user).read_only() }

pub type Pickups {}

Pickups is tables.Shared {
  name = "pickup"
  fixed = ["claim_id", "cases"]
}

pub fn visible_pickups(user: User) -> sql.Rows<Pickups> {
  Pickups.rows()
    .read_only()
    .where("exists (select 1 from {visible_claims(user)} where claim.id = pickup.claim_id)")
}

// package.stet lets only ledger.stet call this.
pub fn pickups_for_ledger(_: Warehouse) -> sql.Writable<Pickups, sql.Everyone> { Pickups.rows() }

pub type WriteOffs {}

WriteOffs is tables.Shared {
  name = "write_off"
  fixed = ["lot_id", "cases", "reason"]
}

pub WriteOffs is row_ids.Table {
  Key = Int
  fn column() -> row_ids.Column { WriteOffs.whole().ids_in("id") }
}

pub fn write_offs(_: Staff) -> sql.Rows<WriteOffs> { WriteOffs.rows().read_only() }

// package.stet lets only ledger.stet call this.
pub fn write_offs_for_ledger(_: Warehouse) -> sql.Writable<WriteOffs, sql.Everyone> {
  WriteOffs.rows()
}

pub type Reports {}

Reports is tables.Shared {
  name = "report"
  fixed = ["lot_id", "pantry_id"]
}

pub Reports is row_ids.Table {
  Key = Int
  fn column() -> row_ids.Column { Reports.whole().ids_in("id") }
}

// Staff reach every pantry's reports, and a manager only their own pantry's. package.stet lets only
// ledger.stet call this.
pub fn reports_for_ledger(user: User) -> sql.Writable<Reports, sql.Everyone> {
  pantry_id = user.confined_to() else return Reports.rows()
  Reports.rows().restrict_to("pantry_id = {pantry_id}")
}

pub fn visible_reports(user: User) -> sql.Rows<Reports> { reports_for_ledger(user).read_only() }

pub type TimeZone {}

TimeZone is tables.Shared {
  name = "time_zone"
  fixed = ["name"]
}

// package.stet lets only weeks.stet call this.
pub fn time_zone() -> sql.Writable<TimeZone, sql.Everyone> { TimeZone.rows() }
