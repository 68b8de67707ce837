// The locks and the writes that change a lot once it has been recorded.
//
// Every change to a lot is made under its lock, so what a handler has read of the lot stays true
// until it commits. Times are taken from clock_timestamp(), since now() is when the transaction
// began, which may be before the change that it waited for.
import error
import server/db { Tx }
import ./access { Staff }
import ./allotment { Stock }

pub fn lock_lot(edit tx: Tx, lot_id: Int) -> Stock {
  error.found(tx.one<Stock>("""
    select case_grams, cases_left, recalled_at is not null as is_recalled
    from {access.lots_for_ledger()} where id = {lot_id} for no key update
    """))
}

pub fn recall(edit tx: Tx, staff: Staff, lot_id: Int, reason: Str) {
  tx.must_change("""
    update {access.lots_for_ledger()}
    set recalled_at = clock_timestamp(), recalled_by = {staff.id}, recall_reason = {reason}
    where id = {lot_id}
    """)
}
