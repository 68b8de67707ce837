import keys
import server/scenarios
import ./scene {
  FoodBank, cancel, claim_cases, fake_keys, listed, outcome, pick_up, recall, with_server,
  write_off,
}

with scenarios
with Keys, keys.KeyChecks = fake_keys()

test "a write-off is shown as it was made" {
  with_server(() => {
    bank = FoodBank()
    (_, lot) = (bank.add_lot(9), bank.add_lot(9))
    made = write_off(bank.warehouse, lot, 5, "Crushed")
    expect made.status() == 201 and made.text_at("reason") == "Crushed"
    expect ["id", "lot_id", "cases"].map(name => made.int_at(name)) == [1, 2, 5]
    expect made.text_at("written_off_at").starts_with("2027-03-01T09:")

    _ = write_off(bank.warehouse, lot, 1, "Mold")
    list = bank.coordinator.get("/lots/{lot}/write-offs")
    expect list.json_at("items.0") == made.body and list.text_at("items.1.reason") == "Mold"
  })
}

test "a write-off takes only unclaimed cases, whole or not at all" {
  with_server(() => {
    bank = FoodBank()
    (north, lot) = (bank.add_pantry("North", share: 9000), bank.add_lot(5))
    id = north.reserve(lot, 3)

    expect outcome(write_off(bank.warehouse, lot, 3)) == "not_enough_stock"
    expect outcome(write_off(bank.warehouse, lot, 2)) == "ok"
    expect outcome(claim_cases(north.manager, lot, 1)) == "not_enough_stock"
    _ = cancel(north.manager, id)
    expect outcome(write_off(bank.warehouse, lot, 2)) == "ok"

    shown = north.manager.get("/lots/{lot}")
    expect ["cases", "written_off_cases", "cases_left"].map(name => shown.int_at(name)) == [5, 4, 1]
  })
}

test "writing off the last cases takes a lot off offer, and changes no share or recipient" {
  with_server(() => {
    bank = FoodBank()
    (north, lot) = (bank.add_pantry("North", share: 20_000), bank.add_lot(20))
    id = north.reserve(lot, 12)
    expect write_off(bank.warehouse, lot, 5).status() == 201
    expect north.share().int_at("used_grams") == 12_000

    _ = pick_up(bank.warehouse, id, 7)
    _ = cancel(north.manager, id)
    expect write_off(bank.warehouse, lot, 8).status() == 201
    expect listed(north.manager, "/lots?available=true").is_empty()
    expect north.share().int_at("used_grams") == 7000

    _ = recall(bank.warehouse, lot)
    list = bank.warehouse.get("/lots/{lot}/recipients")
    expect list.int_at("lot.written_off_cases") == 13 and list.int_at("recipients.size") == 1
    names = [
      "claimed_cases", "collected_cases", "collected_grams", "waiting_cases", "canceled_cases",
    ]
    expect names.map(name => list.int_at("recipients.0.{name}")) == [12, 7, 7000, 0, 5]
  })
}

test "a recall stops write-offs, whether or not they fit, and its list allows for earlier ones" {
  with_server(() => {
    bank = FoodBank()
    lot = bank.add_lot(5)
    _ = bank.add_pantry("North", share: 9000).reserve(lot, 1)
    _ = write_off(bank.warehouse, lot, 2)
    _ = recall(bank.warehouse, lot)

    for cases in [2, 3] {
      expect outcome(write_off(bank.warehouse, lot, cases)) == "recalled"
    }

    list = bank.warehouse.get("/lots/{lot}/recipients")
    expect list.int_at("lot.written_off_cases") == 2
    expect list.int_at("recipients.0.waiting_cases") == 1
  })
}

test "a write-off's cases and reason have to be in range, and its lot has to exist" {
  with_server(() => {
    bank = FoodBank()
    lot = bank.add_lot(1_000_000)
    for cases in [-1, 0, 1_000_001] { expect write_off(bank.warehouse, lot, cases).status() == 400 }
    for reason in ["", " ", " \u{a0}", "a\u{0}", "é".repeat(2001)] {
      expect write_off(bank.warehouse, lot, 1, reason).status() == 400
    }

    expect write_off(bank.warehouse, 99, 1).status() == 404
    expect write_off(bank.warehouse, lot, 1_000_000, "é".repeat(2000)).status() == 201
  })
}

test "a lot lists its own write-offs, oldest first and a page at a time" {
  with_server(() => {
    bank = FoodBank()
    lots = List.filled_by(3, _ => bank.add_lot(5))
    expect listed(bank.coordinator, "/lots/2/write-offs").is_empty()
    for cases in [2, 1] {
      for lot in lots { _ = write_off(bank.warehouse, lot, cases) }
    }

    expect bank.coordinator.get("/lots/2/write-offs?limit=1").int_at("items.size") == 1
    expect listed(bank.coordinator, "/lots/2/write-offs?limit=1") == [2, 5]
    expect bank.coordinator.get("/lots/99/write-offs").status() == 404
  })
}
