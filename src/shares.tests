import keys
import server/scenarios { day, move_clock }
import ./scene { FoodBank, claim_cases, fake_keys, move_to_zone, outcome, set_share, with_server }

with scenarios
with Keys, keys.KeyChecks = fake_keys()

test "only a coordinator sets a share, and other pantries don't see it" {
  with_server(() => {
    bank = FoodBank()
    (north, south) = (bank.add_pantry("North"), bank.add_pantry("South"))
    for client in [north.manager, bank.warehouse] {
      expect set_share(client, north.id, 5000).status() == 403
    }

    expect north.share().int_at("weekly_grams") == 0
    for grams in [5000, 3000] {
      expect set_share(bank.coordinator, north.id, grams).status() == 200
      expect north.share().int_at("weekly_grams") == grams
    }

    expect south.manager.get("/pantries/{north.id}/share").status() == 404
    expect set_share(bank.coordinator, north.id, -1).status() == 400
    expect set_share(bank.coordinator, 99, 5000).status() == 404
    expect bank.coordinator.get("/pantries/99/share").status() == 404
  })
}

test "a share stands from week to week, and TIME_ZONE says when a week begins" {
  with_server(() => {
    north = FoodBank().add_pantry("North", share: 5000)
    expect north.share().text_at("week") == "2027-03-01"

    move_clock(day * 6 + 16h)  // It's 01:00 on Monday in UTC, and still Sunday in Chicago.
    expect north.share().text_at("week") == "2027-03-08"
    expect north.share().int_at("weekly_grams") == 5000

    move_to_zone("America/Chicago")
    expect north.share().text_at("week") == "2027-03-01"
  })
}

test "each pantry spends its own share, and staff see each one's" {
  with_server(() => {
    bank = FoodBank()
    lot = bank.add_lot(50)
    sizes = [2, 5, 3, 4]  // in cases
    pantries = sizes.map(cases => bank.add_pantry("Takes {cases}", share: cases * 1000 + 500))
    for at, pantry in pantries {
      expect outcome(claim_cases(pantry.manager, lot, sizes[at] + 1)) == "over_share"
      expect outcome(claim_cases(pantry.manager, lot, sizes[at])) == "ok"
    }

    for at, pantry in pantries {
      share = bank.coordinator.get("/pantries/{pantry.id}/share")
      expect share.int_at("used_grams") == sizes[at] * 1000
      expect share.int_at("remaining_grams") == 500 and share.body == pantry.share().body
    }
  })
}

test "a claim doesn't count against an earlier week" {
  with_server(() => {
    bank = FoodBank()
    north = bank.add_pantry("North", share: 5000)
    move_clock(day * 6 + 16h)  // It's Monday in UTC, and still Sunday in Chicago.
    _ = north.reserve(bank.add_lot(5), 2)

    move_to_zone("America/Chicago")
    expect north.remaining_grams() == 5000
    move_clock(6h)
    expect north.remaining_grams() == 3000
  })
}
