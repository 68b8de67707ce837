import keys
import server/scenarios
import ./scene { FoodBank, fake_keys, listed, lot_body, with_server }

with scenarios
with Keys, keys.KeyChecks = fake_keys()

test "only the warehouse records a lot, and everyone sees it" {
  with_server(() => {
    bank = FoodBank()
    north = bank.add_pantry("North")
    for client in [bank.coordinator, north.manager] {
      expect client.post("/lots", lot_body("Rice", 5, 1000)).status() == 403
    }

    lot = north.manager.get("/lots/{bank.add_lot(cases: 5, case_grams: 2500)}")
    expect lot.int_at("cases_left") == 5 and lot.int_at("case_grams") == 2500
    expect north.manager.get("/lots/99").status() == 404
  })
}

test "a lot's numbers have to be in range" {
  with_server(() => {
    bank = FoodBank()
    for (cases, case_grams) in [(0, 1), (1, 0), (-1, 1), (1_000_001, 1), (1, 10_000_001)] {
      expect bank.warehouse.post("/lots", lot_body("Rice", cases, case_grams)).status() == 400
    }

    expect bank.warehouse.post("/lots", lot_body("Rice", 1_000_000, 10_000_000)).status() == 201
  })
}

test "a lot is on offer until its last case is claimed" {
  with_server(() => {
    bank = FoodBank()
    (north, lot) = (bank.add_pantry("North", share: 9000), bank.add_lot(2))
    for _ in 0..2 {
      expect listed(north.manager, "/lots?available=true") == [lot]
      _ = north.reserve(lot, 1)
    }

    expect listed(north.manager, "/lots?available=true").is_empty()
  })
}
