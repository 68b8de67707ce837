// Warehouse staff withdraw cases that are spoiled or were miscounted, and that nobody has claimed.
import json { Json }
import sql { Row }
import server/db { Page, Tx }
import server/http { Created }
import server/row
import server/row_ids { Id }
import server/verbs { Verbs }
import ./access { Staff, Warehouse, WriteOffs }
import ./allotment
import ./fields { Cases, Paging, Reason }
import ./ledger
import ./changes

pub fn add_routes(edit router: http.Router<access.Credential>) {
  router.query("GET /lots/:id/write-offs", list_write_offs)
  changes.add(edit router, "POST /lots/:id/write-offs", record_write_off)
}

data WriteOff is Json, Row {
  id: Id<WriteOffs>,
  lot_id: Int,
  cases: Int,
  reason: Text,
  written_off_at: Moment,
}

fn list_write_offs(staff: Staff, edit tx: Tx, id: Int, paging: Paging) -> Page<WriteOff> {
  access.check_exists(edit tx, access.lots(), id)
  tx.page<WriteOff>(access.write_offs(staff).where("lot_id = {id}"), "id", paging.page())
}

fn show_write_off(staff: Staff, edit tx: Tx, id: Int) -> WriteOff {
  row.required(tx.find<WriteOff>(access.write_offs(staff), id))
}

data NewWriteOff is Json { cases: Cases, reason: Reason }

fn record_write_off(staff: Warehouse, edit tx: Tx, id: Int, new: NewWriteOff) -> Created<WriteOff> {
  // What's saved is what was asked for, and a success means that it was saved.
  claim before ledger.add_write_off(_, _, lot_id, cases, reason) {
    lot_id == id and cases == new.cases and reason == new.reason
  }

  claim if succeeds { ledger.add_write_off returned _ }

  // A write-off that fits is never turned away, unless a read or a write fails.
  claim if fails {
    ledger.lock_lot failed
      or ledger.add_write_off failed
      or show_write_off failed
      or any ledger.lock_lot(_, lot_id) returned stock {
        lot_id == id and (stock.is_recalled or new.cases > stock.cases_left)
      }
  }

  stock = ledger.lock_lot(edit tx, id)
  if allotment.write_off_refusal(stock, new.cases) is some(refusal) { fail refusal.error() }

  write_off_id = ledger.add_write_off(edit tx, staff, id, new.cases, new.reason)
  Created(show_write_off(staff.as_staff(), edit tx, write_off_id))
}
