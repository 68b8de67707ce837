// Warehouse staff record the cases that a pantry collects, in one trip or several.
import error
import json { Json }
import sql { Row }
import server/db { Page, Tx }
import server/http { Created }
import server/row
import server/verbs { Verbs }
import ./access { User, Warehouse }
import ./allotment
import ./fields { Cases, Paging }
import ./ledger

pub fn add_routes(edit router: http.Router<Text>) {
  router.query("GET /claims/:id/pickups", list_pickups)
  router.change("POST /claims/:id/pickups", record_pickup)
}

data Pickup is Json, Row { id: Int, claim_id: Int, cases: Int, collected_at: Moment }

fn list_pickups(user: User, edit tx: Tx, id: Int, paging: Paging) -> Page<Pickup> {
  _ = error.found(tx.one<Int>("select id from {access.visible_claims(user)} where id = {id}"))
  tx.page<Pickup>(access.visible_pickups(user).where("claim_id = {id}"), "id", paging.page())
}

data NewPickup is Json { cases: Cases }

fn record_pickup(staff: Warehouse, edit tx: Tx, id: Int, new: NewPickup) -> Created<Pickup> {
  held = ledger.lock_claim(edit tx, staff.user, id)
  if allotment.pickup_refusal(held, new.cases) is some(refusal) { fail refusal.error() }

  pickup_id = ledger.add_pickup(edit tx, staff, id, new.cases)
  Created(row.required(tx.find<Pickup>(access.visible_pickups(staff.user), pickup_id)))
}
