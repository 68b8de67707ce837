// A pantry's managers claim cases from a lot, and may cancel those that they haven't collected. A
// coordinator may hand those over to another pantry.
import error
import json { Json }
import sql { Row }
import time { Date }
import server/db { Db, Page, Tx }
import server/http { Created }
import server/row_ids { Id }
import server/verbs { Verbs }
import ./access { Claims, Coordinator, Manager, User }
import ./allotment { Allowance }
import ./fields { Cases, NoBody, Paging }
import ./ledger
import ./pantries
import ./weeks
import ./changes

pub fn add_routes(edit router: http.Router<access.Credential>) {
  router.query("GET /claims", list_claims)
  router.query("GET /claims/:id", show_claim)
  changes.add(edit router, "POST /claims", make_claim)
  changes.add(edit router, "POST /claims/:id/cancel", cancel_claim)
  changes.add(edit router, "POST /claims/:id/handover", hand_over_claim)
}

// Each of a claim's cases has been collected, has been canceled, or is waiting at the warehouse.
data Claim is Json, Row {
  id: Id<Claims>,
  pantry_id: Int,
  lot_id: Int,
  product: Text,
  is_recalled: Bool,
  week: Date,
  cases: Int,
  grams: Int,
  collected_cases: Int,
  canceled_cases: Int,
  waiting_cases: Int,
  claimed_at: Moment,
}

fn claims_with_lots(user: User) -> sql.Rows<Claim> {
  """
    select claim.id, pantry_id, lot_id, product, recalled_at is not null as is_recalled, week,
      claim.cases, claim.cases * case_grams as grams,
      collected_cases, canceled_cases, waiting_cases, claimed_at
    from {access.visible_claims(user)} join {access.lots()} on lot.id = claim.lot_id
    """
}

data Filter is http.Query { pantry_id: Int? = none, lot_id: Int? = none, waiting: Bool = false }

fn list_claims(user: User, edit tx: Tx, filter: Filter, paging: Paging) -> Page<Claim> {
  var rows = claims_with_lots(user)
  if filter.pantry_id is some(pantry_id) { rows = rows.where("pantry_id = {pantry_id}") }
  if filter.lot_id is some(lot_id) { rows = rows.where("lot_id = {lot_id}") }
  if filter.waiting { rows = rows.where("waiting_cases > 0 and not is_recalled") }
  tx.page<Claim>(rows, "id desc", paging.page())
}

fn show_claim(user: User, edit tx: Tx, id: Int) -> Claim {
  error.found(tx.find<Claim>(claims_with_lots(user), id))
}

data NewClaim is Json { lot_id: Int, cases: Cases }

fn make_claim(manager: Manager, edit tx: Tx, new: NewClaim) -> Created<Claim> {
  // What's saved is what was asked for, and a success means that it was saved.
  claim before ledger.add_claim(_, claimant, lot_id, _, cases) {
    claimant.pantry_id == manager.pantry_id and lot_id == new.lot_id and cases == new.cases
  }

  claim if succeeds { ledger.add_claim returned _ }

  // A claim that fits is never turned away, unless a read or a write fails.
  claim if fails {
    weeks.current failed
      or ledger.lock_share failed
      or ledger.used_grams failed
      or ledger.lock_lot failed
      or ledger.add_claim failed
      or show_claim failed
      or any ledger.lock_lot(_, lot_id) returned stock {
        lot_id == new.lot_id
          and (stock.is_recalled
            or new.cases > stock.cases_left
            or (last ledger.lock_share returned weekly_grams
              and last ledger.used_grams returned used_grams
              and used_grams + new.cases * stock.case_grams > weekly_grams))
      }
  }

  // Only this pantry's claims for this week are added up, and only once its share is locked.
  claim before ledger.used_grams(_, _, pantry_id, summed_week) {
    pantry_id == manager.pantry_id
      and ledger.lock_share(pantry_id: manager.pantry_id) returned _
      and any weeks.current(_) returned this_week { summed_week == this_week }
  }

  week = weeks.current(edit tx)
  var allowance = Allowance {
    weekly_grams: ledger.lock_share(edit tx, manager.user, manager.pantry_id),
    used_grams: ledger.used_grams(edit tx, manager.user, manager.pantry_id, week),
  }

  stock = ledger.lock_lot(edit tx, new.lot_id)

  // A cancellation may have freed some of the share during the wait for the lot. Only a refusal
  // needs to look again, which keeps the lock on a popular lot short.
  if allotment.claim_refusal(stock, allowance, new.cases) is some(:over_share(_)) {
    allowance.used_grams = ledger.used_grams(edit tx, manager.user, manager.pantry_id, week)
  }

  if allotment.claim_refusal(stock, allowance, new.cases) is some(refusal) { fail refusal.error() }

  id = ledger.add_claim(edit tx, manager, new.lot_id, week, new.cases)
  Created(show_claim(manager.user, edit tx, id))
}

// Staff may cancel too, or a pantry that never came would hold its cases forever.
fn cancel_claim(user: User, edit tx: Tx, _: NoBody, id: Int) -> Claim {
  claim before ledger.cancel(_, _, claim_id, _) { claim_id == id }
  claim if succeeds { ledger.cancel returned _ }

  // Waiting cases can be given up until a recall, unless a read fails.
  claim if fails {
    ledger.lock_lot_of_claim failed
      or show_claim failed
      or any ledger.lock_lot_of_claim(_, _, claim_id) returned held {
        claim_id == id and (held.is_recalled or held.waiting_cases == 0)
      }
  }

  held = ledger.lock_lot_of_claim(edit tx, user, id)
  if allotment.cancel_refusal(held) is some(refusal) { fail refusal.error() }

  ledger.cancel(edit tx, user, id, held)
  show_claim(user, edit tx, id)
}

data Handover is Json { pantry_id: Int }

fn hand_over_claim(coordinator: Coordinator, edit tx: Tx, id: Int, to: Handover) -> Created<Claim> {
  // What's saved is what was asked for, and a success means that it was saved.
  claim before ledger.hand_over(_, _, claim_id, _, receiver_id, _) {
    claim_id == id and receiver_id == to.pantry_id
  }

  claim if succeeds { ledger.hand_over returned _ }

  // Nothing else is written, so a refusal changes nothing.
  claim never uses Db.write except [ledger.hand_over]

  // A handover that fits is never turned away, unless a read or a write fails.
  claim if fails {
    pantries.check_visible(id: to.pantry_id) failed
      or weeks.current failed
      or ledger.lock_share failed
      or ledger.lock_lot_of_claim failed
      or ledger.used_grams failed
      or ledger.hand_over failed
      or show_claim failed
      or any ledger.lock_lot_of_claim(_, _, claim_id) returned held {
        claim_id == id
          and (held.pantry_id == to.pantry_id
            or held.is_recalled
            or held.waiting_cases == 0
            or (last ledger.lock_share returned weekly_grams
              and last ledger.used_grams returned used_grams
              and used_grams + held.waiting_cases * held.case_grams > weekly_grams))
      }
  }

  // Only the receiver's claims for this week are added up, and only under both locks.
  claim before ledger.used_grams(_, _, pantry_id, summed_week) {
    pantry_id == to.pantry_id
      and ledger.lock_share(pantry_id: to.pantry_id) returned _
      and ledger.lock_lot_of_claim returned _
      and any weeks.current(_) returned this_week { summed_week == this_week }
  }

  user = coordinator.user
  pantries.check_visible(user, edit tx, to.pantry_id)
  week = weeks.current(edit tx)
  weekly_grams = ledger.lock_share(edit tx, user, to.pantry_id)
  held = ledger.lock_lot_of_claim(edit tx, user, id)

  // This is added up last, since a cancellation may free some of the share during the wait.
  used_grams = ledger.used_grams(edit tx, user, to.pantry_id, week)
  allowance = Allowance { weekly_grams, used_grams }
  if allotment.handover_refusal(held, to.pantry_id, allowance) is some(refusal) {
    fail refusal.error()
  }

  new_id = ledger.hand_over(edit tx, coordinator, id, held, to.pantry_id, week)
  Created(show_claim(user, edit tx, new_id))
}
