// Staff recall a lot that's unsafe, and ask who has it.
import error
import format { Flat }
import json { Json }
import sql { Row }
import server/db { Tx }
import server/http
import server/row
import server/verbs { Verbs }
import ./access { Staff }
import ./fields { Reason }
import ./follow_up { FollowUp, Totals }
import ./ledger
import ./lots { Lot }
import ./holdings { Holding }
import ./pantries { Contact }
import ./changes

pub fn add_routes(edit router: http.Router<access.Credential>) {
  changes.add(edit router, "POST /lots/:id/recall", recall_lot)
  router.query("GET /lots/:id/recipients", list_recipients)
}

data Recall is Json { reason: Reason }

// A lot that was recalled before there was a cap may have more.
const max_reasons = 50

// A second recall may name another danger, which is added to the first. Two people may also act on
// the same notice, so repeating a reason isn't an error.
fn recall_lot(staff: Staff, edit tx: Tx, id: Int, recall: Recall) -> Lot {
  claim before ledger.recall(_, _, lot_id, reason) { lot_id == id and reason == recall.reason }
  claim before ledger.add_reason(_, _, lot_id, reason) { lot_id == id and reason == recall.reason }

  // Nobody is told that a lot is recalled unless their reason has been saved, or already was.
  claim if succeeds {
    ledger.recall returned _ or any ledger.lock_lot(_, lot_id) returned stock {
      lot_id == id
        and stock.is_recalled
        and (ledger.add_reason returned _
          or any lots.find returned lot { lot.recall_reasons.has(recall.reason) })
    }
  }

  // Only this lot's reasons are read, and only under its lock.
  claim before lots.find(_, lot_id) { lot_id == id and ledger.lock_lot(lot_id: id) returned _ }

  // A recall is never turned away, unless a read fails or it's a new reason for a lot that has 50.
  claim if fails {
    ledger.lock_lot failed or lots.find failed or any lots.find returned lot {
      lot.recall_reasons.size >= 50 and not lot.recall_reasons.has(recall.reason)
    }
  }

  if not ledger.lock_lot(edit tx, id).is_recalled {
    ledger.recall(edit tx, staff, id, recall.reason)
    return lots.find(edit tx, id)
  }

  lot = lots.find(edit tx, id)
  if lot.recall_reasons.has(recall.reason) { return lot }
  if lot.recall_reasons.size >= max_reasons {
    fail error.conflict("A lot may have up to {max_reasons} reasons.", code: "too_many_reasons")
  }

  ledger.add_reason(edit tx, staff, id, recall.reason)
  lots.find(edit tx, id)
}

// How the recall list shows a holding, with its pantry's contact as it is now.
data Recipient is Json {
  pantry_id: Int,
  contact: Flat<Contact>,
  claimed_cases: Int,
  collected_cases: Int,
  collected_grams: Int,
  waiting_cases: Int,
  canceled_cases: Int,
  follow_up: FollowUp?,  // once the lot is recalled
}

fn Recipient.new(holding: Holding, contact: Contact, lot: Lot) -> Recipient {
  Recipient {
    pantry_id: holding.pantry_id,
    contact: Flat(contact),
    claimed_cases: holding.claimed_cases,
    collected_cases: holding.collected_cases,
    collected_grams: holding.collected_cases * lot.case_grams,
    waiting_cases: holding.waiting_cases,
    canceled_cases: holding.canceled_cases,
    follow_up: lot.recalled_at.map(_ => holding.progress(lot.recall_reasons.size)),
  }
}

data RecallList is Json { lot: Lot, recipients: List<Recipient>, totals: Totals? }

data HoldingAndContact is Row { holding: Holding, contact: Contact }

// This isn't paged, so nobody can take a part of it for the whole. It even has a pantry that
// canceled, in case cases left the dock without being recorded.
fn list_recipients(staff: Staff, edit tx: Tx, id: Int) -> RecallList {
  // No list is sent that misses a pantry, however many there are.
  claim if succeeds {
    any claimants_and_reporters(_, _, lot_id) returned pantry_ids {
      lot_id == id and every pantry_id in pantry_ids {
        any recipient in result.recipients { recipient.pantry_id == pantry_id }
      }
    }
  }

  // Nor is one that misses a case. Each is unclaimed, written off, or listed as collected or
  // waiting.
  claim if succeeds {
    result.recipients.sum(recipient => recipient.collected_cases + recipient.waiting_cases)
      == result.lot.cases - result.lot.cases_left - result.lot.written_off_cases
  }

  lot = lots.find(edit tx, id)
  rows = tx.all<HoldingAndContact>("""
    select holding.*, name, contact_name, phone
    from {holdings.of_lots(staff.user, [id])} as holding
      join {access.visible_pantries(staff.user)} on pantry.id = holding.pantry_id
    order by collected_cases desc, waiting_cases desc, pantry_id
    """)
  recipients = rows.map(found => Recipient(found.holding, found.contact, lot))

  // All three reads see one moment, so only a bug can make them disagree. Staff would trust a short
  // list and stop phoning, where an error gets noticed.
  promised_cases = lot.cases - lot.cases_left - lot.written_off_cases
  if not is_complete(recipients, claimants_and_reporters(edit tx, staff, id), promised_cases) {
    panic("the recall list doesn't agree with its lot's claims and reports")
  }

  totals = lot.recalled_at.map(
    _ => follow_up.totals(recipients.filter_map(recipient => recipient.follow_up))
  )
  RecallList { lot, recipients, totals }
}

// Returns each pantry that has a claim or a report on the lot. It reads them as one row, and with
// no join, so that a limit or a missing row can't shorten both this and the list.
fn claimants_and_reporters(edit tx: Tx, staff: Staff, lot_id: Int) -> List<Int> {
  row.required(tx.one<List<Int>>("""
    select array(
      select claim.pantry_id from {access.visible_claims(staff.user)} where claim.lot_id = {lot_id}
      union
      select report.pantry_id from {access.visible_reports(staff.user)}
      where report.lot_id = {lot_id})
    """))
}

fn is_complete(recipients: [Recipient], pantry_ids: [Int], promised_cases: Int) -> Bool {
  listed = Set.of(recipients.map(recipient => recipient.pantry_id))
  pantry_ids.all(pantry_id => listed.has(pantry_id))
    and recipients.sum(recipient => recipient.collected_cases + recipient.waiting_cases)
      == promised_cases
}
