// A pantry says what it has heard of a recall, and what became of the food. Its manager records
// that, or staff do.
import format { Flat }
import json { Json }
import sql { Row }
import server/db { Page, Tx }
import server/http { Created }
import server/row
import server/row_ids { Id }
import server/verbs { Verbs }
import ./access { Reports, User }
import ./fields { Paging, Reason }
import ./follow_up { Tally }
import ./ledger
import ./lots
import ./pantries
import ./changes

pub fn add_routes(edit router: http.Router<access.Credential>) {
  router.query("GET /lots/:id/reports", list_reports)
  changes.add(edit router, "POST /lots/:id/reports", record_report)
}

data Report is Json, Row {
  id: Id<Reports>,
  lot_id: Int,
  pantry_id: Int,
  tally: Flat<Tally>,
  note: Text?,
  reported_by: Int,
  reported_at: Moment,
}

fn list_reports(user: User, edit tx: Tx, id: Int, paging: Paging) -> Page<Report> {
  access.check_exists(edit tx, access.lots(), id)
  tx.page<Report>(access.visible_reports(user).where("lot_id = {id}"), "id", paging.page())
}

fn show_report(user: User, edit tx: Tx, id: Int) -> Report {
  row.required(tx.find<Report>(access.visible_reports(user), id))
}

data NewReport is Json { pantry_id: Int, tally: Flat<Tally>, note: Reason? }

fn record_report(user: User, edit tx: Tx, id: Int, new: NewReport) -> Created<Report> {
  // What's saved is what was asked for, and a success means that it was saved.
  claim before ledger.add_report(_, _, lot_id, pantry_id, tally, note) {
    lot_id == id and pantry_id == new.pantry_id and tally == new.tally.value and note == new.note
  }

  claim if succeeds { ledger.add_report returned _ }

  // A report that fits is never turned away, unless a read or a write fails.
  claim if fails {
    pantries.check_visible failed
      or ledger.lock_lot failed
      or lots.find_counts failed
      or ledger.add_report failed
      or show_report failed
      or any lots.find_counts returned lot { not follow_up.fits(lot, new.tally.value) }
  }

  // The reasons are counted under the lot's lock, to see any that were added during the wait.
  claim before lots.find_counts(_, lot_id) {
    lot_id == id and ledger.lock_lot(lot_id: id) returned _
  }

  pantries.check_visible(user, edit tx, new.pantry_id)
  _ = ledger.lock_lot(edit tx, id)
  lot = lots.find_counts(edit tx, id)
  if follow_up.report_refusal(lot, new.tally.value) is some(refusal) { fail refusal.error() }

  report_id = ledger.add_report(edit tx, user, id, new.pantry_id, new.tally.value, new.note)
  Created(show_report(user, edit tx, report_id))
}
