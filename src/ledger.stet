// The locks and the writes that change a lot, its claims or its reports.
//
// Every such change is made under the lot's lock, so what a handler has read of the lot stays true
// until it commits. A new claim, whether it's made or handed over, also holds its pantry's share,
// and takes that lock first.
import error
import sql { Row }
import time { Date }
import server/db { Db, Tx }
import server/row
import ./access { Coordinator, Manager, Staff, User, Warehouse }
import ./allotment { Held, Stock }
import ./fields { Cases, Reason, ShareGrams }
import ./follow_up { Tally }

pub fn lock_lot(edit tx: Tx, lot_id: Int) -> Stock {
  error.found(tx.one<Stock>("""
    select case_grams, cases_left, recalled_at is not null as is_recalled
    from {access.lots_for_ledger()} where id = {lot_id} for no key update
    """))
}

data LotAndPantry is Row { lot_id: Int, pantry_id: Int }

// Returns what's held for the claim. Another pantry's claim gets 404, and nothing is locked.
pub fn lock_lot_of_claim(edit tx: Tx, user: User, claim_id: Int) -> Held {
  // Whether the lot is recalled, and what a case weighs, are read under its lock.
  claim if succeeds {
    any lock_lot(_, locked_id) returned stock {
      locked_id == result.lot_id
        and stock.is_recalled == result.is_recalled
        and stock.case_grams == result.case_grams
    }
  }

  // So are the cases that are waiting.
  claim before Tx.one<Size> { lock_lot returned _ }
  claim if succeeds {
    last Tx.one<Size> returned some(waiting) and waiting == result.waiting_cases
  }

  claim if succeeds {
    last Tx.one<LotAndPantry> returned some(found)
      and found.lot_id == result.lot_id
      and found.pantry_id == result.pantry_id
  }

  claims = access.visible_claims(user)
  LotAndPantry { lot_id, pantry_id } = error.found(
    tx.one<LotAndPantry>("select lot_id, pantry_id from {claims} where id = {claim_id}")
  )
  stock = lock_lot(edit tx, lot_id)

  // This can't be read with the lot's id, since it may change during the wait for the lock.
  waiting_cases =
    row.required(tx.one<Size>("select waiting_cases from {claims} where id = {claim_id}"))
  Held {
    lot_id,
    pantry_id,
    case_grams: stock.case_grams,
    waiting_cases,
    is_recalled: stock.is_recalled,
  }
}

// Locks the share, so that a pantry's claims on different lots take turns, and returns its size.
// What's been used has to be read in a later statement, to see what was claimed during the wait.
pub fn lock_share(edit tx: Tx, user: User, pantry_id: Int) -> ShareGrams {
  tx.one<ShareGrams>("""
    select weekly_grams from {access.shares_for_ledger(user)}
    where pantry_id = {pantry_id} for no key update
    """)
    else 0
}

// Returns the weight that counts against a pantry's share. Canceled and recalled cases don't.
pub fn used_grams(edit tx: Tx, user: User, pantry_id: Int, week: Date) -> Size {
  row.required(tx.one<Size>("""
    select coalesce(sum((claim.cases - claim.canceled_cases) * lot.case_grams), 0)::bigint
    from {access.visible_claims(user)} join {access.lots()} on lot.id = claim.lot_id
    where claim.pantry_id = {pantry_id} and claim.week = {week} and lot.recalled_at is null
    """))
}

// Returns the new claim's id.
pub fn add_claim(edit tx: Tx, manager: Manager, lot_id: Int, week: Date, cases: Cases) -> Int {
  // It takes the cases from the lot once, and adds one row.
  claim if succeeds {
    Tx.must_change.calls.size == 1 and Tx.execute_one.calls.size == 1
  }

  tx.must_change(
    "update {access.lots_for_ledger()} set cases_left = cases_left - {cases} where id = {lot_id}"
  )

  insert_claim(edit tx, manager.user, lot_id, manager.pantry_id, week, cases)
}

fn insert_claim(
  edit tx: Tx,
  user: User,
  lot_id: Int,
  pantry_id: Int,
  week: Date,
  cases: Int,
) -> Int {
  row.required(tx.execute_one<Int>("""
    insert into {access.claims_for_ledger(user)} (lot_id, pantry_id, week, cases, claimed_by)
    values ({lot_id}, {pantry_id}, {week}, {cases}, {user.account.id}) returning id
    """))
}

// Returns the new pickup's id.
pub fn add_pickup(edit tx: Tx, staff: Warehouse, claim_id: Int, cases: Cases) -> Int {
  // It counts the cases as collected once, and adds one row.
  claim if succeeds {
    Tx.must_change.calls.size == 1 and Tx.execute_one.calls.size == 1
  }

  tx.must_change("""
    update {access.claims_for_ledger(staff.user)} set collected_cases = collected_cases + {cases}
    where id = {claim_id}
    """)

  row.required(tx.execute_one<Int>("""
    insert into {access.pickups_for_ledger(staff)} (claim_id, cases, recorded_by)
    values ({claim_id}, {cases}, {staff.user.account.id}) returning id
    """))
}

pub fn cancel(edit tx: Tx, user: User, claim_id: Int, held: Held) {
  tx.must_change("""
    update {access.lots_for_ledger()} set cases_left = cases_left + {held.waiting_cases}
    where id = {held.lot_id}
    """)

  mark_canceled(edit tx, user, claim_id, held)
}

// Returns the new claim's id. The lot's row is left alone, so the cases are never on offer.
pub fn hand_over(
  edit tx: Tx,
  coordinator: Coordinator,
  claim_id: Int,
  held: Held,
  receiver_id: Int,
  week: Date,
) -> Int {
  // The cases only wait for the receiver once they've stopped waiting for the old pantry.
  claim before insert_claim(_, _, lot_id, pantry_id, new_week, cases) {
    mark_canceled(claim_id: claim_id, held: held) returned _
      and lot_id == held.lot_id
      and pantry_id == receiver_id
      and new_week == week
      and cases == held.waiting_cases
  }

  // It makes those two writes once each, and no other.
  claim if succeeds {
    mark_canceled.calls.size == 1 and insert_claim.calls.size == 1
  }

  claim never uses Db.write except [mark_canceled, insert_claim]

  mark_canceled(edit tx, coordinator.user, claim_id, held)
  insert_claim(edit tx, coordinator.user, held.lot_id, receiver_id, week, held.waiting_cases)
}

fn mark_canceled(edit tx: Tx, user: User, claim_id: Int, held: Held) {
  tx.must_change("""
    update {access.claims_for_ledger(user)}
    set canceled_cases = {held.waiting_cases}, canceled_at = now(), canceled_by = {user.account.id}
    where id = {claim_id}
    """)
}

// Returns the new write-off's id.
pub fn add_write_off(edit tx: Tx, staff: Warehouse, lot_id: Int, cases: Cases, reason: Str) -> Int {
  // It takes the cases from the lot once, and adds one row.
  claim if succeeds {
    Tx.must_change.calls.size == 1 and Tx.execute_one.calls.size == 1
  }

  tx.must_change("""
    update {access.lots_for_ledger()}
    set cases_left = cases_left - {cases}, written_off_cases = written_off_cases + {cases}
    where id = {lot_id}
    """)

  row.required(tx.execute_one<Int>("""
    insert into {access.write_offs_for_ledger(staff)} (lot_id, cases, reason, written_off_by)
    values ({lot_id}, {cases}, {reason}, {staff.user.account.id}) returning id
    """))
}

// The time isn't now(), which is when the transaction began. That may be before a claim that it
// waited for, which would then seem to have followed the recall.
pub fn recall(edit tx: Tx, staff: Staff, lot_id: Int, reason: Str) {
  tx.must_change("""
    update {access.lots_for_ledger()}
    set recalled_at = clock_timestamp(), recalled_by = {staff.user.account.id},
      recall_reason = {reason}
    where id = {lot_id}
    """)
}

// Adds a reason to a lot that's already recalled.
pub fn add_reason(edit tx: Tx, staff: Staff, lot_id: Int, reason: Str) {
  tx.execute("""
    insert into {access.later_reasons_for_ledger(staff)} (lot_id, reason, given_by)
    values ({lot_id}, {reason}, {staff.user.account.id})
    """)
}

// Returns the new report's id. The lot's lock keeps its reports' ids in the order that they commit,
// so a pantry's highest is the one that stands.
pub fn add_report(
  edit tx: Tx,
  user: User,
  lot_id: Int,
  pantry_id: Int,
  tally: Tally,
  note: Reason?,
) -> Int {
  row.required(tx.execute_one<Int>("""
    insert into {access.reports_for_ledger(user)}
      (lot_id, pantry_id, reasons_told, held_cases, destroyed_cases, returned_cases,
        given_out_cases, note, reported_by)
    values ({lot_id}, {pantry_id}, {tally.reasons_told}, {tally.held_cases},
      {tally.destroyed_cases}, {tally.returned_cases}, {tally.given_out_cases}, {note},
      {user.account.id})
    returning id
    """))
}
