import keys
import server/scenarios
import ./scene { FoodBank, fake_keys, pantry_body, with_server }

with scenarios
with Keys, keys.KeyChecks = fake_keys()

test "only a coordinator adds a pantry or changes its contact" {
  with_server(() => {
    bank = FoodBank()
    north = bank.add_pantry("North")
    moved = pantry_body("North", phone: "555-0199")
    for client in [bank.warehouse, north.manager] {
      expect client.post("/pantries", pantry_body("South")).status() == 403
      expect client.put("/pantries/{north.id}", moved).status() == 403
    }

    expect bank.coordinator.put("/pantries/{north.id}", moved).status() == 200
    expect bank.warehouse.get("/pantries/{north.id}").text_at("phone") == "555-0199"
    expect bank.coordinator.put("/pantries/99", moved).status() == 404
  })
}

test "a pantry needs a name of its own, and a number to phone" {
  with_server(() => {
    bank = FoodBank()
    _ = bank.add_pantry("North")
    expect bank.coordinator.post("/pantries", pantry_body("North")).status() == 409
    expect bank.coordinator.post("/pantries", pantry_body("South", phone: "n/a")).status() == 400
  })
}

test "a refused change leaves a pantry as it was" {
  with_server(() => {
    bank = FoodBank()
    (_, west) = (bank.add_pantry("Eastside"), bank.add_pantry("Westside"))
    path = "/pantries/{west.id}"
    earlier = bank.coordinator.get(path)
    expect earlier.body
      == `{"id":2,"name":"Westside","contact_name":"Westside's cook","phone":"555-0100"}`

    for (name, phone, status) in [
      ("Westside", "５５５-０１００", 400),
      ("w".repeat(201), "555-0100", 400),
      ("Eastside", "555-0100", 409),
    ] {
      body =
        json.object().put("name", name).put("contact_name", "Westside's cook").put("phone", phone)
      expect bank.coordinator.put(path, body.finish()).status() == status
    }

    expect bank.coordinator.get(path).body == earlier.body
  })
}

test "staff see every pantry, and a manager only their own" {
  with_server(() => {
    bank = FoodBank()
    (north, south) = (bank.add_pantry("North"), bank.add_pantry("South"))
    expect bank.warehouse.get("/pantries").int_at("items.size") == 2

    listed = south.manager.get("/pantries")
    expect listed.int_at("items.size") == 1 and listed.text_at("items.0.name") == "South"
    expect south.manager.get("/pantries/{north.id}").status() == 404
  })
}
