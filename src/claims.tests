import keys
import server/scenarios { day, move_clock }
import ./scene {
  FoodBank, add_manager, amounts_in, cancel, claim_cases, fake_keys, listed, move_to_zone, outcome,
  pick_up, recall, set_share, with_server,
}

with scenarios
with Keys, keys.KeyChecks = fake_keys()

test "a claim has to fit both the stock and the share" {
  with_server(() => {
    bank = FoodBank()
    north = bank.add_pantry("North", share: 10_000)
    (beans, rice) = (bank.add_lot(4, case_grams: 1500), bank.add_lot(9, case_grams: 2000))

    expect outcome(claim_cases(north.manager, beans, 5)) == "not_enough_stock"
    expect claim_cases(north.manager, beans, 4).int_at("grams") == 6000
    expect bank.cases_left(beans) == 0 and north.remaining_grams() == 4000
    expect north.manager.get("/lots?available=true").int_at("items.size") == 1

    expect outcome(claim_cases(north.manager, rice, 3)) == "over_share"
    expect outcome(claim_cases(north.manager, rice, 2)) == "ok"
    expect bank.cases_left(rice) == 7 and north.remaining_grams() == 0
  })
}

test "only a manager whose pantry has a share can claim" {
  with_server(() => {
    bank = FoodBank()
    (north, lot) = (bank.add_pantry("North"), bank.add_lot(5))
    expect outcome(claim_cases(north.manager, lot, 1)) == "over_share"
    expect claim_cases(north.manager, lot, 0).status() == 400
    expect claim_cases(north.manager, 99, 1).status() == 404
    for staff in [bank.warehouse, bank.coordinator] {
      expect claim_cases(staff, lot, 1).status() == 403
    }
  })
}

test "a share starts afresh on Monday, and what's unused isn't carried over" {
  with_server(() => {
    bank = FoodBank()
    (north, lot) = (bank.add_pantry("North", share: 3000), bank.add_lot(20))
    _ = north.reserve(lot, 2)

    move_clock(day * 6 + 14h + 50m)  // Ten minutes before midnight on Sunday.
    expect outcome(claim_cases(north.manager, lot, 2)) == "over_share"

    move_clock(20m)
    expect outcome(claim_cases(north.manager, lot, 4)) == "over_share"
    expect claim_cases(north.manager, lot, 3).text_at("week") == "2027-03-08"
  })
}

test "claims are accepted as the week turns, in the zones furthest from UTC" {
  (time_zone, hours_ahead) = each(("Pacific/Kiritimati", 14), ("Etc/GMT+12", -12))
  with_server(() => {
    bank = FoodBank()
    (north, lot) = (bank.add_pantry("North", share: 1000), bank.add_lot(20))
    move_to_zone(time_zone)

    move_clock(day * 6 + 14h + 50m - 1h * hours_ahead)  // Ten minutes before midnight there.
    expect claim_cases(north.manager, lot, 1).text_at("week") == "2027-03-01"
    move_clock(20m)
    expect claim_cases(north.manager, lot, 1).text_at("week") == "2027-03-08"
  })
}

test "a claim that's begun on Sunday and finished on Monday can't spend Sunday's share" {
  with_server(() => {
    bank = FoodBank()
    (north, lot) = (bank.add_pantry("North", share: 3000), bank.add_lot(20))

    move_clock(day * 6 + 15h - 5s)
    expect north.share().text_at("week") == "2027-03-01"
    expect claim_cases(north.manager.with_slow_body(10s), lot, 3).text_at("week") == "2027-03-08"
    expect north.remaining_grams() == 0
  })
}

test "lowering a share leaves its claims, and allows no more" {
  with_server(() => {
    bank = FoodBank()
    (north, lot) = (bank.add_pantry("North", share: 5000), bank.add_lot(20))
    _ = north.reserve(lot, 3)
    expect set_share(bank.coordinator, north.id, 1000).status() == 200
    expect north.share().int_at("used_grams") == 3000 and north.remaining_grams() == 0
    expect outcome(claim_cases(north.manager, lot, 1)) == "over_share"
  })
}

test "a recalled lot can't be claimed, and its weight returns to the share" {
  with_server(() => {
    bank = FoodBank()
    north = bank.add_pantry("North", share: 3000)
    (unsafe_lot, safe_lot) = (bank.add_lot(5), bank.add_lot(5))
    _ = north.reserve(unsafe_lot, 2)

    expect recall(bank.warehouse, unsafe_lot).status() == 200
    expect outcome(claim_cases(north.manager, unsafe_lot, 1)) == "recalled"
    expect outcome(claim_cases(north.manager, safe_lot, 3)) == "ok"
  })
}

test "staff see every claim, and a manager only their own pantry's" {
  with_server(() => {
    bank = FoodBank()
    (north, south) = (bank.add_pantry("North", share: 5000), bank.add_pantry("South", share: 5000))
    lot = bank.add_lot(5)
    (ours, theirs) = (north.reserve(lot, 1), south.reserve(lot, 2))
    expect bank.warehouse.get("/claims").int_at("items.size") == 2
    expect bank.coordinator.get("/claims?pantry_id={north.id}").int_at("items.0.id") == ours

    for manager in [north.manager, add_manager("deputy", north.id)] {
      own = manager.get("/claims?lot_id={lot}")
      expect own.int_at("items.size") == 1 and own.int_at("items.0.id") == ours
      expect manager.get("/claims?pantry_id={south.id}").int_at("items.size") == 0
      expect manager.get("/claims/{theirs}").status() == 404
    }
  })
}

test "each filter lists exactly the claims that it names, on every page" {
  limit = each(2, 100)
  with_server(() => {
    bank = FoodBank()
    pantries = ["North", "South", "East"].map(name => bank.add_pantry(name, share: 9000))
    for _ in 0..3 {
      lot = bank.add_lot(9)
      for pantry in pantries { _ = pantry.reserve(lot, 1) }
    }

    // Lot 2 has claims 4 to 6, and pantry 2 has 2, 5 and 8, so each has others on both sides.
    _ = pick_up(bank.warehouse, 4, 1)
    _ = cancel(bank.warehouse, 8)
    claims = "/claims?limit={limit}"
    expect listed(bank.warehouse, claims) == [9, 8, 7, 6, 5, 4, 3, 2, 1]
    expect listed(bank.warehouse, "{claims}&lot_id=2") == [6, 5, 4]
    expect listed(bank.warehouse, "{claims}&pantry_id=2") == [8, 5, 2]
    expect listed(bank.warehouse, "{claims}&waiting=true") == [9, 7, 6, 5, 3, 2, 1]
    expect listed(bank.warehouse, "{claims}&lot_id=2&pantry_id=2") == [5]
    expect listed(bank.warehouse, "{claims}&lot_id=2&waiting=true") == [6, 5]
    expect listed(bank.warehouse, "{claims}&pantry_id=2&waiting=true") == [5, 2]
    expect listed(bank.warehouse, "{claims}&lot_id=0").is_empty()

    expect listed(pantries[1].manager, claims) == [8, 5, 2]
    expect listed(pantries[1].manager, "{claims}&lot_id=2") == [5]
    expect listed(pantries[1].manager, "{claims}&waiting=true") == [5, 2]
  })
}

test "?waiting=false lists the same claims as no filter does" {
  with_server(() => {
    bank = FoodBank()
    north = bank.add_pantry("North", share: 9000)
    (lot, unsafe_lot) = (bank.add_lot(9), bank.add_lot(9))
    _ = pick_up(bank.warehouse, north.reserve(lot, 1), 1)
    _ = cancel(north.manager, north.reserve(lot, 1))
    _ = north.reserve(unsafe_lot, 1)
    _ = recall(bank.warehouse, unsafe_lot)
    waiting = north.reserve(lot, 1)

    expect listed(bank.warehouse, "/claims?waiting=true") == [waiting]
    expect listed(bank.warehouse, "/claims?waiting=false") == [4, 3, 2, 1]
    expect bank.warehouse.get("/claims?waiting=false").body == bank.warehouse.get("/claims").body
  })
}

test "a recalled claim says so, and is no longer listed as waiting" {
  with_server(() => {
    bank = FoodBank()
    (north, lot) = (bank.add_pantry("North", share: 5000), bank.add_lot(5))
    id = north.reserve(lot, 1)
    expect north.manager.get("/claims?waiting=true").int_at("items.size") == 1

    _ = recall(bank.warehouse, lot)
    expect north.manager.get("/claims/{id}").json_at("is_recalled") == "true"
    expect north.manager.get("/claims?waiting=true").int_at("items.size") == 0
  })
}

test "canceling returns only the uncollected cases to the stock and the share" {
  with_server(() => {
    bank = FoodBank()
    (north, lot) = (bank.add_pantry("North", share: 5000), bank.add_lot(9))
    id = north.reserve(lot, 5)
    _ = pick_up(bank.warehouse, id, 2)

    canceled = cancel(north.manager, id)
    expect canceled.int_at("canceled_cases") == 3 and canceled.int_at("collected_cases") == 2
    expect canceled.int_at("cases") == 5 and canceled.int_at("grams") == 5000
    expect bank.cases_left(lot) == 7 and north.remaining_grams() == 3000
    expect outcome(cancel(north.manager, id)) == "nothing_waiting"
    expect outcome(pick_up(bank.warehouse, id, 1)) == "over_claim"
  })
}

test "canceling last week's claim adds nothing to this week's share" {
  with_server(() => {
    bank = FoodBank()
    (north, lot) = (bank.add_pantry("North", share: 5000), bank.add_lot(20))
    id = north.reserve(lot, 5)
    move_clock(day * 7)
    _ = north.reserve(lot, 4)

    expect outcome(cancel(north.manager, id)) == "ok"
    expect bank.cases_left(lot) == 16 and north.remaining_grams() == 1000
  })
}

test "staff may cancel a claim, but not another pantry, and nobody after a recall" {
  with_server(() => {
    bank = FoodBank()
    (north, south) = (bank.add_pantry("North", share: 5000), bank.add_pantry("South"))
    lot = bank.add_lot(9)
    (first, second) = (north.reserve(lot, 1), north.reserve(lot, 1))
    expect cancel(south.manager, first).status() == 404
    expect outcome(cancel(bank.warehouse, first)) == "ok"

    _ = recall(bank.warehouse, lot)
    expect outcome(cancel(north.manager, second)) == "recalled"
  })
}

test "asking to cancel one case doesn't cancel all ten" {
  with_server(() => {
    bank = FoodBank()
    (north, lot) = (bank.add_pantry("North", share: 10_000), bank.add_lot(10))
    id = north.reserve(lot, 10)

    for body in [`{"cases": 1}`, `[]`, "junk"] {
      expect north.manager.post("/claims/{id}/cancel", body).status() == 400
    }

    expect amounts_in(north.manager.get("/claims/{id}")) == [10, 0, 10, 0]
    expect bank.cases_left(lot) == 0
    expect north.manager.post("/claims/9999/cancel", `{"cases": 1}`).status() == 400
    expect cancel(north.manager, 9999).status() == 404

    canceled = north.manager.post("/claims/{id}/cancel", `{}`)
    expect canceled.status() == 200 and amounts_in(canceled) == [10, 0, 0, 10]
  })
}
