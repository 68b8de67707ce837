import keys
import server/scenarios
import ./scene {
  FoodBank, fake_keys, listed, outcome, pick_up, queue_for_lot, recall, report, report_body,
  saved_rows, time_in, with_server, write_off,
}

with scenarios
with Keys, keys.KeyChecks = fake_keys()

test "a report is shown as it was made, and changes no lot, claim, pickup or share" {
  with_server(() => {
    bank = FoodBank()
    (_, north) = (bank.add_pantry("South"), bank.add_pantry("North", share: 9000))
    lot = bank.add_lot(20)
    _ = pick_up(bank.warehouse, north.reserve(lot, 5), 2)
    _ = recall(bank.warehouse, lot)
    rows_before = saved_rows(except: [:report])

    made = report(bank.warehouse, lot, north.id, told: 1, cases: [2, 3, 4, 5], note: "Took more")
    expect made.status() == 201
    expect made.body
      == `{"id":1,"lot_id":1,"pantry_id":2,"reasons_told":1,"held_cases":2,"destroyed_cases":3,`
        + `"returned_cases":4,"given_out_cases":5,"note":"Took more","reported_by":3,"reported_at":`
        + made.json_at("reported_at")
        + "}"
    expect north.manager.get("/lots/{lot}/reports").json_at("items.0") == made.body
    expect saved_rows(except: [:report]) == rows_before
  })
}

test "a report is refused for no recall, then for an unknown reason, then for too many cases" {
  with_server(() => {
    bank = FoodBank()
    (north, lot, other_lot) = (bank.add_pantry("North"), bank.add_lot(4), bank.add_lot(9))
    _ = write_off(bank.warehouse, lot, 3)
    for reason in ["Glass", "Mold"] { _ = recall(bank.warehouse, other_lot, reason) }
    for told in [0, 2] {
      expect outcome(report(north.manager, lot, north.id, told, [2, 1, 1, 1])) == "not_recalled"
    }

    _ = recall(bank.warehouse, lot)
    for told in [2, Int.max_value()] {
      expect outcome(report(north.manager, lot, north.id, told, [2, 1, 1, 1])) == "unknown_reason"
    }

    for told in [0, 1] {
      expect outcome(report(north.manager, lot, north.id, told, [2, 1, 1, 1])) == "over_lot"
      expect outcome(report(north.manager, lot, north.id, told, [1, 1, 1, 1])) == "ok"
    }
  })
}

test "a report's numbers have to be there and in range, and its note is limited as a reason is" {
  with_server(() => {
    bank = FoodBank()
    (north, lot) = (bank.add_pantry("North"), bank.add_lot(1_000_000))
    _ = recall(bank.warehouse, lot)
    (path, zeros) = ("/lots/{lot}/reports", report_body(north.id, told: 0, cases: [0, 0, 0, 0]))

    for name in ["held_cases", "destroyed_cases", "returned_cases", "given_out_cases"] {
      for (value, status) in [("-1", 400), ("null", 400), ("1000001", 400), ("1000000", 201)] {
        body = zeros.replace("{name}\":0", "{name}\":{value}")
        expect north.manager.post(path, body).status() == status
      }

      expect north.manager.post(path, zeros.replace(",\"{name}\":0", "")).status() == 400
    }

    for told in ["", `"reasons_told":-1,`, `"reasons_told":0,"notes":"Misspelled",`] {
      expect north.manager.post(path, zeros.replace(`"reasons_told":0,`, told)).status() == 400
    }

    for note in ["", " \u{a0}", "a\u{0}", "é".repeat(2001)] {
      expect report(north.manager, lot, north.id, 0, [0, 0, 0, 0], note).status() == 400
    }

    expect report(north.manager, lot, north.id, 0, [0, 0, 0, 0], "é".repeat(2000)).status() == 201
  })
}

test "a lot lists its reports oldest first, and a manager reaches only their own pantry's" {
  with_server(() => {
    bank = FoodBank()
    (north, south) = (bank.add_pantry("North"), bank.add_pantry("South"))
    lots = [bank.add_lot(5), bank.add_lot(5)]
    expect report(north.manager, 1, south.id, told: 1, cases: [0, 0, 0, 0]).status() == 404
    for lot in lots {
      _ = recall(bank.warehouse, lot)
      for (client, pantry) in [
        (north.manager, north),
        (south.manager, south),
        (bank.warehouse, north),
      ] {
        expect report(client, lot, pantry.id, told: 1, cases: [0, 0, 0, 0]).status() == 201
      }
    }

    for (client, lot, pantry_id) in [
      (north.manager, 2, south.id),
      (bank.warehouse, 2, 99),
      (bank.warehouse, 99, north.id),
    ] {
      expect report(client, lot, pantry_id, told: 1, cases: [0, 0, 0, 0]).status() == 404
    }

    expect bank.coordinator.get("/lots/2/reports?limit=1").int_at("items.size") == 1
    expect listed(bank.coordinator, "/lots/2/reports?limit=1") == [4, 5, 6]
    expect listed(north.manager, "/lots/2/reports?limit=1") == [4, 6]
    expect bank.coordinator.get("/lots/99/reports").status() == 404
  })
}

test "a report that waits behind a recall may have heard its reason, and is dated after it" {
  with_server(() => {
    bank = FoodBank()
    (north, lot) = (bank.add_pantry("North"), bank.add_lot(5))
    for told in [1, 2] {
      outcomes = queue_for_lot(lot, place => {
        if place == 0 { return outcome(recall(bank.warehouse, lot, "Danger {told}")) }
        outcome(report(north.manager, lot, north.id, told, [1, 0, 0, 0]))
      })

      expect outcomes == ["ok", "ok"]
    }

    expect time_in(north.manager.get("/lots/{lot}/reports"), "items.0.reported_at")
      >= time_in(north.manager.get("/lots/{lot}"), "recalled_at")
  })
}
