import keys
import server/scenarios
import ./scene { FoodBank, fake_keys, listed, lot_body, reasons_in, recall, with_server }

with scenarios
with Keys, keys.KeyChecks = fake_keys()

test "only the warehouse records a lot, and everyone sees it" {
  with_server(() => {
    bank = FoodBank()
    north = bank.add_pantry("North")
    for client in [bank.coordinator, north.manager] {
      expect client.post("/lots", lot_body("Rice", 5, 1000)).status() == 403
    }

    lot = north.manager.get("/lots/{bank.add_lot(cases: 5, case_grams: 2500)}")
    expect lot.int_at("cases_left") == 5 and lot.int_at("case_grams") == 2500
    expect north.manager.get("/lots/99").status() == 404
  })
}

test "a new lot has no reasons for a recall, and no cases written off" {
  with_server(() => {
    lot = FoodBank().warehouse.post("/lots", lot_body("Rice", 5, 1000))
    expect lot.int_at("id") == 1 and reasons_in(lot).is_empty()
    expect lot.int_at("written_off_cases") == 0
  })
}

test "a lot's numbers have to be in range" {
  with_server(() => {
    bank = FoodBank()
    for (cases, case_grams) in [(0, 1), (1, 0), (-1, 1), (1_000_001, 1), (1, 10_000_001)] {
      expect bank.warehouse.post("/lots", lot_body("Rice", cases, case_grams)).status() == 400
    }

    expect bank.warehouse.post("/lots", lot_body("Rice", 1_000_000, 10_000_000)).status() == 201
  })
}

test "a lot is on offer until its last case is claimed" {
  with_server(() => {
    bank = FoodBank()
    (north, lot) = (bank.add_pantry("North", share: 9000), bank.add_lot(2))
    for _ in 0..2 {
      expect listed(north.manager, "/lots?available=true") == [lot]
      _ = north.reserve(lot, 1)
    }

    expect listed(north.manager, "/lots?available=true").is_empty()
  })
}

// Lots 1 to 4 of the ten are recalled.
fn with_ten_lots(scene: fn(FoodBank)) {
  with_server(() => {
    bank = FoodBank()
    for _ in 0..10 { _ = bank.add_lot(10) }
    for lot in 1..=4 { _ = recall(bank.warehouse, lot) }
    scene(bank)
  })
}

test "?available=true leaves out recalled lots, and ?available=false leaves out none" {
  with_ten_lots(bank => {
    expect listed(bank.warehouse, "/lots?available=true") == [10, 9, 8, 7, 6, 5]
    expect listed(bank.warehouse, "/lots?available=false") == [10, 9, 8, 7, 6, 5, 4, 3, 2, 1]
  })
}

test "?limit= sets the size of a page, from 1 to 100" {
  with_ten_lots(bank => {
    page = json.parse(bank.warehouse.get("/lots?limit=4").body)
    expect page.at("items").items().map(lot => lot.at("id").int()) == [10, 9, 8, 7]
    expect page.at("next").opt_text() is not none
    for (limit, status) in [(0, 400), (1, 200), (100, 200), (101, 400)] {
      expect bank.warehouse.get("/lots?limit={limit}").status() == status
    }
  })
}
