// Staff recall a lot that's unsafe.
import json { Json }
import unicode
import server/db { Tx }
import server/http
import server/row
import server/verbs { Verbs }
import ./access { Staff }
import ./ledger
import ./lots { Lot }

pub fn add_routes(edit router: http.Router<Text>) {
  router.change("POST /lots/:id/recall", recall_lot)
}

type Reason = Text
  where it.char_count() <= 2000 and not unicode.trim(it).is_empty(),
    "must have 1 to 2000 characters"

data Recall is Json { reason: Reason }

// Two people may act on the same notice, so a second recall isn't an error.
fn recall_lot(staff: Staff, edit tx: Tx, id: Int, recall: Recall) -> Lot {
  if not ledger.lock_lot(edit tx, id).is_recalled {
    ledger.recall(edit tx, staff, id, recall.reason)
  }

  row.required(tx.find<Lot>(access.lots(), id))
}
