// Staff recall a lot that's unsafe, and ask who has it.
import error
import json { Json }
import sql { Row }
import unicode
import server/db { Tx }
import server/http
import server/row
import server/verbs { Verbs }
import ./access { Staff }
import ./ledger
import ./lots { Lot }

pub fn add_routes(edit router: http.Router<Text>) {
  router.change("POST /lots/:id/recall", recall_lot)
  router.query("GET /lots/:id/recipients", list_recipients)
}

type Reason = Text
  where it.char_count() <= 2000 and not unicode.trim(it).is_empty(),
    "must have 1 to 2000 characters"

data Recall is Json { reason: Reason }

// Two people may act on the same notice, so a second recall isn't an error.
fn recall_lot(staff: Staff, edit tx: Tx, id: Int, recall: Recall) -> Lot {
  claim before ledger.recall(_, _, lot_id, _) { lot_id == id }

  // Nobody is told that a lot is recalled unless it already was, or the recall has been saved.
  claim if succeeds {
    any ledger.lock_lot(_, lot_id) returned stock {
      lot_id == id and (stock.is_recalled or ledger.recall returned _)
    }
  }

  // A recall is never turned away, unless a read fails.
  claim if fails {
    ledger.lock_lot failed or Tx.find failed or row.required failed
  }

  if not ledger.lock_lot(edit tx, id).is_recalled {
    ledger.recall(edit tx, staff, id, recall.reason)
  }

  row.required(tx.find<Lot>(access.lots(), id))
}

// One pantry's totals for a lot, with its contact as it is now.
data Recipient is Json, Row {
  pantry_id: Int,
  name: Text,
  contact_name: Text,
  phone: Text,
  claimed_cases: Int,
  collected_cases: Int,
  collected_grams: Int,
  waiting_cases: Int,
  canceled_cases: Int,
}

data RecallList is Json { lot: Lot, recipients: List<Recipient> }

// This isn't paged, so nobody can take a part of it for the whole. It even has a pantry that
// canceled, in case cases left the dock without being recorded.
fn list_recipients(staff: Staff, edit tx: Tx, id: Int) -> RecallList {
  lot = error.found(tx.find<Lot>(access.lots(), id))
  recipients = tx.all<Recipient>("""
    select pantry_id, name, contact_name, phone,
      sum(cases)::bigint as claimed_cases,
      sum(collected_cases)::bigint as collected_cases,
      sum(collected_cases)::bigint * {lot.case_grams} as collected_grams,
      sum(waiting_cases)::bigint as waiting_cases,
      sum(canceled_cases)::bigint as canceled_cases
    from {access.visible_claims(staff.user)}
      join {access.visible_pantries(staff.user)} on pantry.id = claim.pantry_id
    where lot_id = {id}
    group by pantry_id, name, contact_name, phone
    order by collected_cases desc, waiting_cases desc, pantry_id
    """)

  RecallList { lot, recipients }
}
