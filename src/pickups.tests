import keys
import server/scenarios
import ./scene { FoodBank, fake_keys, listed, outcome, pick_up, recall, with_server }

with scenarios
with Keys, keys.KeyChecks = fake_keys()

test "a claim is collected in several trips, up to its size" {
  with_server(() => {
    bank = FoodBank()
    (north, south) = (bank.add_pantry("North", share: 9000), bank.add_pantry("South"))
    id = north.reserve(bank.add_lot(9), 5)

    expect outcome(pick_up(bank.warehouse, id, 3)) == "ok"
    expect outcome(pick_up(bank.warehouse, id, 3)) == "over_claim"
    expect north.manager.get("/claims/{id}").int_at("waiting_cases") == 2
    expect outcome(pick_up(bank.warehouse, id, 2)) == "ok"
    expect north.manager.get("/claims?waiting=true").int_at("items.size") == 0
    expect north.remaining_grams() == 4000

    pickups = north.manager.get("/claims/{id}/pickups")
    expect pickups.int_at("items.0.cases") == 3 and pickups.int_at("items.1.cases") == 2
    expect south.manager.get("/claims/{id}/pickups").status() == 404
  })
}

test "a claim lists its own pickups, and no other's" {
  with_server(() => {
    bank = FoodBank()
    (north, lot) = (bank.add_pantry("North", share: 9000), bank.add_lot(9))
    claims = List.filled_by(3, _ => north.reserve(lot, 3))
    for cases in [1, 2] {
      for id in claims { _ = pick_up(bank.warehouse, id, cases) }
    }

    for client in [north.manager, bank.warehouse] {
      expect listed(client, "/claims/2/pickups?limit=1") == [2, 5]
    }

    expect bank.coordinator.get("/claims/9999/pickups").status() == 404
  })
}

test "a pickup is answered with its own record" {
  with_server(() => {
    bank = FoodBank()
    id = bank.add_pantry("North", share: 9000).reserve(bank.add_lot(9), 5)
    _ = pick_up(bank.warehouse, id, 1)

    made = pick_up(bank.warehouse, id, 3)
    expect made.status() == 201
    expect ["id", "claim_id", "cases"].map(name => made.int_at(name)) == [2, id, 3]
  })
}

test "only the warehouse records a pickup" {
  with_server(() => {
    bank = FoodBank()
    north = bank.add_pantry("North", share: 9000)
    id = north.reserve(bank.add_lot(9), 5)
    for client in [north.manager, bank.coordinator] {
      expect pick_up(client, id, 1).status() == 403
    }

    expect pick_up(bank.warehouse, id, 0).status() == 400
    expect pick_up(bank.warehouse, 99, 1).status() == 404
  })
}

test "a recall stops a claim that's partly collected" {
  with_server(() => {
    bank = FoodBank()
    lot = bank.add_lot(9)
    id = bank.add_pantry("North", share: 9000).reserve(lot, 5)
    expect outcome(pick_up(bank.warehouse, id, 3)) == "ok"
    expect recall(bank.coordinator, lot).status() == 200
    expect outcome(pick_up(bank.warehouse, id, 1)) == "recalled"
  })
}
