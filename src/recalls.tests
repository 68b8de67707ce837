import keys
import server/scenarios { move_clock }
import ./scene { FoodBank, admin, fake_keys, recall, with_server }

with scenarios
with Keys, keys.KeyChecks = fake_keys()

test "any of the staff may recall a lot, which takes it off offer" {
  with_server(() => {
    bank = FoodBank()
    north = bank.add_pantry("North")
    for staff in [bank.warehouse, bank.coordinator, admin()] {
      lot = bank.add_lot(5)
      expect recall(north.manager, lot).status() == 403
      expect north.manager.get("/lots?available=true").int_at("items.size") == 1

      expect recall(staff, lot).status() == 200
      expect north.manager.get("/lots?available=true").int_at("items.size") == 0
      expect north.manager.get("/lots/{lot}").text_at("recall_reason") == "Listeria"
    }

    expect recall(bank.warehouse, 99).status() == 404
  })
}

test "a second recall leaves the first on record" {
  with_server(() => {
    bank = FoodBank()
    lot = bank.add_lot(5)
    first = recall(bank.warehouse, lot)
    expect first.text_at("recalled_at").starts_with("2027-03-01T09:")

    move_clock(1h)
    second = recall(bank.coordinator, lot, reason: "Glass")
    expect second.status() == 200 and second.body == first.body
  })
}
