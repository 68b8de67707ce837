// Warehouse staff record the cases that a pantry collects, in one trip or several.
import json { Json }
import sql { Row }
import server/db { Page, Tx }
import server/http { Created }
import server/row
import server/verbs { Verbs }
import ./access { User, Warehouse }
import ./allotment
import ./fields { Cases, Paging }
import ./ledger
import ./changes

pub fn add_routes(edit router: http.Router<access.Credential>) {
  router.query("GET /claims/:id/pickups", list_pickups)
  changes.add(edit router, "POST /claims/:id/pickups", record_pickup)
}

data Pickup is Json, Row { id: Int, claim_id: Int, cases: Int, collected_at: Moment }

fn list_pickups(user: User, edit tx: Tx, id: Int, paging: Paging) -> Page<Pickup> {
  access.check_exists(edit tx, access.visible_claims(user), id)
  tx.page<Pickup>(access.visible_pickups(user).where("claim_id = {id}"), "id", paging.page())
}

fn show_pickup(user: User, edit tx: Tx, id: Int) -> Pickup {
  row.required(tx.find<Pickup>(access.visible_pickups(user), id))
}

data NewPickup is Json { cases: Cases }

fn record_pickup(staff: Warehouse, edit tx: Tx, id: Int, new: NewPickup) -> Created<Pickup> {
  // What's saved is what was asked for, and a success means that it was saved.
  claim before ledger.add_pickup(_, _, claim_id, cases) { claim_id == id and cases == new.cases }
  claim if succeeds { ledger.add_pickup returned _ }

  // A pickup that fits is never turned away, unless a read or a write fails.
  claim if fails {
    ledger.lock_lot_of_claim failed
      or ledger.add_pickup failed
      or show_pickup failed
      or any ledger.lock_lot_of_claim(_, _, claim_id) returned held {
        claim_id == id and (held.is_recalled or new.cases > held.waiting_cases)
      }
  }

  held = ledger.lock_lot_of_claim(edit tx, staff.user, id)
  if allotment.pickup_refusal(held, new.cases) is some(refusal) { fail refusal.error() }

  pickup_id = ledger.add_pickup(edit tx, staff, id, new.cases)
  Created(show_pickup(staff.user, edit tx, pickup_id))
}
