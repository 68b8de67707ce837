// These find each route by themselves, including any that are added later.
import keys
import server/access_test { Customer }
import server/request_search
import server/scenarios
import server/test_db
import ./scene {
  FoodBank, add_manager, add_staff, admin, cancel, fake_keys, hand_over, pantry_body, pick_up,
  recall, report, with_server, write_off,
}

with scenarios
with Keys, keys.KeyChecks = fake_keys()

// Gives a pantry claims that are partly collected, waiting, canceled, handed over and recalled, and
// reports.
fn set_up_pantry(name: Str) -> Customer {
  bank = FoodBank()
  pantry = bank.add_pantry(name, share: 20_000)
  _ = bank.coordinator.put("/pantries/{pantry.id}", pantry_body(name, phone: "555-0199"))
  (lot, unsafe_lot) = (bank.add_lot(20), bank.add_lot(2))
  collected = pantry.reserve(lot, 4)
  for _ in 0..2 { _ = pick_up(bank.warehouse, collected, 1) }
  _ = pantry.reserve(lot, 2)
  _ = cancel(pantry.manager, pantry.reserve(lot, 1))
  _ = pantry.reserve(unsafe_lot, 1)
  _ = recall(bank.warehouse, unsafe_lot)
  for _ in 0..2 { _ = write_off(bank.warehouse, lot, 1) }
  for client in [pantry.manager, bank.warehouse] {
    _ = report(client, unsafe_lot, pantry.id, told: 1, cases: [1, 0, 0, 0], note: "{name} has one")
  }

  leaver = add_manager("{name}'s deputy", pantry.id)
  leaver_id = leaver.get("/me").int_at("id")
  neighbor = bank.add_pantry("{name}'s neighbor", share: 20_000)
  _ = hand_over(bank.coordinator, neighbor.reserve(lot, 1), pantry.id)
  Customer {
    people: [pantry.manager],
    staff: [admin(), bank.coordinator, bank.warehouse],
    staff_only: [
      "/accounts/*",
      "POST PUT /pantries/*",
      "POST /lots/* except /lots/:id/reports",
      "GET /lots/:id/recipients",
      "GET /lots/:id/write-offs",
      "POST /claims/:id/pickups",
      "POST /claims/:id/handover",
    ],
    never_changes: [
      ([pantry.manager, bank.warehouse], "select * from share"),
      ([pantry.manager, bank.coordinator], "select * from pickup"),
      ([pantry.manager, bank.coordinator], "select * from write_off"),
    ],
    // These cover a route that's added later, until it's listed as part of someone's job.
    refused: [
      (
        pantry.manager,
        "POST PUT PATCH DELETE /* except /claims /claims/:id/cancel /lots/:id/reports",
      ),
      (
        bank.warehouse,
        "POST PUT PATCH DELETE /* except /lots /lots/:id/recall /lots/:id/reports /lots/:id/write-offs /claims/:id/cancel /claims/:id/pickups",
      ),
      (
        bank.coordinator,
        "POST PUT PATCH DELETE /* except /pantries/* /lots/:id/recall /lots/:id/reports /claims/:id/cancel /claims/:id/handover",
      ),
      (
        admin(),
        "POST PUT PATCH DELETE /* except /accounts/* /lots/:id/recall /lots/:id/reports /claims/:id/cancel",
      ),
    ],
    leavers: [(leaver, admin().new_request("DELETE", "/accounts/{leaver_id}/token", ""))],
  }
}

test "each route keeps pantries apart" {
  set_time_limit(5m)
  access_test.run(with_server, set_up_pantry, read_rows: test_db.rows, [
    // Every pantry draws on the same lots.
    :shared("GET /lots"),
    :shared("GET /lots/:id"),
    :shared_input("POST /claims", "lot_id"),
    :shared_input("GET /claims", "lot_id"),
    :shared_input("/lots/:id/reports", "id"),
    :shared_table("lot"),

    // Trying these as the admin would sign the other people out. accounts.tests covers them.
    :untested("/accounts/:id/token"),
  ])
}

test "no sequence of requests breaks a rule or gets a 500" (seed: request_search.Seed) {
  set_time_limit(5m)
  request_search.run(with_server, seed, set_up_pantry, requests: 250)
}
