// Several people act at the same instant. `simulate(only: [])` tries many orders, with no faults.
import keys
import tasks
import server/scenarios
import ./scene {
  FoodBank, add_manager, cancel, claim_cases, fake_keys, hand_over, listed, outcome, pick_up,
  queue_for_lot, reasons_in, recall, report, set_share, time_in, with_server, write_off,
}

with scenarios
with Keys, keys.KeyChecks = fake_keys()

test "when three pantries claim the last cases at once, one gets them" {
  with_server(() => {
    bank = FoodBank()
    pantries = ["North", "South", "East"].map(name => bank.add_pantry(name, share: 9000))
    lot = bank.add_lot(3)

    outcomes = simulate(only: [], () => {
      tasks.map_index(3, i => outcome(claim_cases(pantries[i].manager, lot, 2)))
    })

    expect outcomes.sorted() == ["not_enough_stock", "not_enough_stock", "ok"]
    expect bank.cases_left(lot) == 1
  })
}

test "when the last cases are claimed and written off at once, one of the two gets them" {
  with_server(() => {
    bank = FoodBank()
    (north, lot) = (bank.add_pantry("North", share: 9000), bank.add_lot(3))

    (claimed, written_off) = simulate(only: [], () => {
      tasks.all(
        () => outcome(claim_cases(north.manager, lot, 2)),
        () => outcome(write_off(bank.warehouse, lot, 2)),
      )
    })

    expect [claimed, written_off].sorted() == ["not_enough_stock", "ok"]
    expect bank.cases_left(lot) == 1
  })
}

test "two managers can't spend the same share on different lots" {
  with_server(() => {
    bank = FoodBank()
    north = bank.add_pantry("North", share: 3000)
    managers = [north.manager, add_manager("deputy", north.id)]
    lots = [bank.add_lot(5), bank.add_lot(5)]

    outcomes = simulate(only: [], () => {
      tasks.map_index(2, i => outcome(claim_cases(managers[i], lots[i], 2)))
    })

    expect outcomes.sorted() == ["ok", "over_share"] and north.remaining_grams() == 1000
  })
}

test "a claim that races the lowering of its share is saved before it, or refused" {
  with_server(() => {
    bank = FoodBank()
    (north, lot) = (bank.add_pantry("North", share: 5000), bank.add_lot(5))

    (claimed, used_once_lowered) = simulate(only: [], () => {
      tasks.all(
        () => outcome(claim_cases(north.manager, lot, 3)),
        () => {
          expect set_share(bank.coordinator, north.id, 2000).status() == 200
          north.share().int_at("used_grams")
        },
      )
    })

    expect (claimed == "ok" and used_once_lowered == 3000)
      or (claimed == "over_share" and used_once_lowered == 0)
    expect north.share().int_at("used_grams") == used_once_lowered
    expect north.share().int_at("weekly_grams") == 2000
  })
}

// The claim adds up its share before the cancellation commits, and reads the lot afterward.
test "a claim that waits behind a cancellation gets the share that it freed" {
  with_server(() => {
    bank = FoodBank()
    (north, lot) = (bank.add_pantry("North", share: 6000), bank.add_lot(6))
    id = north.reserve(lot, 3)

    outcomes = queue_for_lot(
      lot,
      place => outcome(
        if place == 0 { cancel(north.manager, id) } else { claim_cases(north.manager, lot, 4) }
      ),
    )

    expect outcomes == ["ok", "ok"] and north.remaining_grams() == 2000
  })
}

test "a claim that races a recall is saved before it, or refused" {
  with_server(() => {
    bank = FoodBank()
    (north, lot) = (bank.add_pantry("North", share: 9000), bank.add_lot(5))

    (claimed, recalled) = simulate(only: [], () => {
      tasks.all(
        () => outcome(claim_cases(north.manager, lot, 2)),
        () => recall(bank.warehouse, lot),
      )
    })

    left = recalled.int_at("cases_left")
    expect (claimed == "ok" and left == 3) or (claimed == "recalled" and left == 5)
    expect bank.cases_left(lot) == left
  })
}

test "a recall isn't dated before a claim or a pickup that overtook it, and its list counts that" {
  is_pickup = each(false, true)
  with_server(() => {
    bank = FoodBank()
    (north, lot) = (bank.add_pantry("North", share: 9000), bank.add_lot(5))
    id = north.reserve(lot, 3)

    (recalled, other) = bank.overtake_recall(lot, () => {
      if is_pickup { pick_up(bank.warehouse, id, 1) } else { claim_cases(north.manager, lot, 1) }
    })

    expect other.status() == 201
    expect time_in(recalled, "recalled_at")
      >= time_in(other, if is_pickup { "collected_at" } else { "claimed_at" })
    expect bank.warehouse.get("/lots/{lot}/recipients").int_at("recipients.0.waiting_cases")
      == if is_pickup { 2 } else { 4 }
  })
}

test "two people at the dock can't both record a pickup of the same cases" {
  with_server(() => {
    bank = FoodBank()
    id = bank.add_pantry("North", share: 9000).reserve(bank.add_lot(5), 3)

    outcomes = simulate(only: [], () => {
      tasks.map_index(2, _ => outcome(pick_up(bank.warehouse, id, 2)))
    })

    expect outcomes.sorted() == ["ok", "over_claim"]
    expect bank.warehouse.get("/claims/{id}").int_at("collected_cases") == 2
  })
}

test "cases that are being collected aren't also put back on offer" {
  with_server(() => {
    bank = FoodBank()
    (north, lot) = (bank.add_pantry("North", share: 9000), bank.add_lot(5))
    id = north.reserve(lot, 3)

    outcomes = simulate(only: [], () => {
      tasks.all(
        () => outcome(pick_up(bank.warehouse, id, 3)),
        () => outcome(cancel(north.manager, id)),
      )
    })

    match bank.cases_left(lot) {
      2 => expect outcomes.0 == "ok" and outcomes.1 == "nothing_waiting"
      else => expect bank.cases_left(lot) == 5 and outcomes.0 == "over_claim" and outcomes.1 == "ok"
    }
  })
}

test "two people who cancel a claim at once return its cases once" {
  with_server(() => {
    bank = FoodBank()
    (north, lot) = (bank.add_pantry("North", share: 9000), bank.add_lot(9))
    id = north.reserve(lot, 3)
    _ = north.reserve(lot, 4)  // With these out, returning the three twice would still fit the lot.
    clients = [north.manager, bank.warehouse]

    outcomes = simulate(only: [], () => tasks.map_index(2, i => outcome(cancel(clients[i], id))))

    expect outcomes.sorted() == ["nothing_waiting", "ok"]
    expect bank.cases_left(lot) == 5 and north.remaining_grams() == 5000
  })
}

test "a cancellation that races a recall is saved before it, or refused" {
  with_server(() => {
    bank = FoodBank()
    (north, lot) = (bank.add_pantry("North", share: 9000), bank.add_lot(5))
    id = north.reserve(lot, 3)

    (canceled, list) = simulate(only: [], () => {
      tasks.all(
        () => outcome(cancel(north.manager, id)),
        () => {
          expect recall(bank.coordinator, lot).status() == 200
          bank.coordinator.get("/lots/{lot}/recipients")
        },
      )
    })

    waiting = list.int_at("recipients.0.waiting_cases")
    expect (canceled == "ok" and waiting == 0) or (canceled == "recalled" and waiting == 3)
    expect bank.coordinator.get("/lots/{lot}/recipients").body == list.body
  })
}

test "a claim that's handed to two pantries at once goes to one, and is never seen in between" {
  with_server(() => {
    bank = FoodBank()
    pantries = ["North", "South", "East"].map(name => bank.add_pantry(name, share: 9000))
    lot = bank.add_lot(3)
    id = pantries[0].reserve(lot, 3)

    (handed, claimed, list) = simulate(only: [], () => {
      tasks.all(
        () => tasks.map_index(2, i => outcome(hand_over(bank.coordinator, id, pantries[i + 1].id))),
        () => outcome(claim_cases(pantries[0].manager, lot, 1)),
        () => bank.warehouse.get("/claims?waiting=true"),
      )
    })

    expect handed.sorted() == ["nothing_waiting", "ok"] and claimed == "not_enough_stock"
    expect list.int_at("items.size") == 1 and list.int_at("items.0.waiting_cases") == 3
    winner = pantries[if handed[0] == "ok" { 1 } else { 2 }]
    expect listed(bank.warehouse, "/claims?waiting=true", "pantry_id") == [winner.id]
  })
}

test "a handover can't spend the same share as a claim or another handover, on a different lot" {
  is_claim = each(false, true)
  with_server(() => {
    bank = FoodBank()
    (north, south) = (bank.add_pantry("North", share: 9000), bank.add_pantry("South", share: 3000))
    lots = [bank.add_lot(5), bank.add_lot(5)]
    ids = lots.map(lot => north.reserve(lot, 2))

    outcomes = simulate(only: [], () => tasks.map_index(2, i => {
      if is_claim and i == 1 { return outcome(claim_cases(south.manager, lots[i], 2)) }
      outcome(hand_over(bank.coordinator, ids[i], south.id))
    }))

    expect outcomes.sorted() == ["ok", "over_share"] and south.remaining_grams() == 1000
  })
}

test "a handover that races the lowering of its share is saved before it, or refused" {
  with_server(() => {
    bank = FoodBank()
    (north, south) = (bank.add_pantry("North", share: 9000), bank.add_pantry("South", share: 9000))
    id = north.reserve(bank.add_lot(5), 3)

    (handed, used_once_lowered) = simulate(only: [], () => {
      tasks.all(
        () => outcome(hand_over(bank.coordinator, id, south.id)),
        () => {
          expect set_share(bank.coordinator, south.id, 2000).status() == 200
          south.share().int_at("used_grams")
        },
      )
    })

    expect (handed == "ok" and used_once_lowered == 3000)
      or (handed == "over_share" and used_once_lowered == 0)
    expect south.share().int_at("used_grams") == used_once_lowered
  })
}

test "a handover that waits behind a cancellation or a handover gets the share that it freed" {
  is_swap = each(false, true)
  with_server(() => {
    bank = FoodBank()
    (north, south) = (bank.add_pantry("North", share: 6000), bank.add_pantry("South", share: 3000))
    lot = bank.add_lot(6)
    (norths, souths) = (north.reserve(lot, 3), south.reserve(lot, 3))

    outcomes = queue_for_lot(lot, place => {
      if place == 1 {
        return outcome(hand_over(bank.coordinator, norths, south.id))
      }

      if is_swap {
        return outcome(hand_over(bank.coordinator, souths, north.id))
      }

      outcome(cancel(south.manager, souths))
    })

    expect outcomes == ["ok", "ok"] and south.remaining_grams() == 0
  })
}

test "two recalls at once both succeed, keep both reasons, and agree on which was first" {
  with_server(() => {
    bank = FoodBank()
    lot = bank.add_lot(5)

    (first, second) = simulate(only: [], () => {
      tasks.all(
        () => recall(bank.warehouse, lot, reason: "Glass"),
        () => recall(bank.coordinator, lot, reason: "Listeria"),
      )
    })

    shown = bank.warehouse.get("/lots/{lot}")
    expect reasons_in(shown).sorted() == ["Glass", "Listeria"]
    expect shown.body == first.body or shown.body == second.body
    for reply in [first, second] {
      expect reply.status() == 200 and reply.text_at("recall_reason") == reasons_in(shown)[0]
      expect reply.text_at("recalled_at") == shown.text_at("recalled_at")
    }
  })
}

test "the list that follows a recall is final, whatever was in flight" {
  with_server(() => {
    bank = FoodBank()
    (north, south) = (bank.add_pantry("North", share: 9000), bank.add_pantry("South", share: 9000))
    lot = bank.add_lot(5)
    id = north.reserve(lot, 3)

    (collected, claimed, list) = simulate(only: [], () => {
      tasks.all(
        () => outcome(pick_up(bank.warehouse, id, 2)),
        () => outcome(claim_cases(south.manager, lot, 1)),
        () => {
          expect recall(bank.coordinator, lot).status() == 200
          bank.coordinator.get("/lots/{lot}/recipients")
        },
      )
    })

    expect [collected, claimed].all(code => code == "ok" or code == "recalled")
    expect list.int_at("recipients.0.collected_cases") == if collected == "ok" { 2 } else { 0 }
    expect list.int_at("recipients.size") == if claimed == "ok" { 2 } else { 1 }
    expect bank.coordinator.get("/lots/{lot}/recipients").body == list.body
  })
}

test "a list that's asked for before a recall is whole, whatever is in flight" {
  with_server(() => {
    bank = FoodBank()
    (north, south) = (bank.add_pantry("North", share: 9000), bank.add_pantry("South", share: 9000))
    lot = bank.add_lot(5)
    id = north.reserve(lot, 3)

    (canceled, claimed, list) = simulate(only: [], () => {
      tasks.all(
        () => outcome(cancel(north.manager, id)),
        () => outcome(claim_cases(south.manager, lot, 1)),
        () => bank.coordinator.get("/lots/{lot}/recipients"),
      )
    })

    expect canceled == "ok" and claimed == "ok" and list.status() == 200
    waiting = List.filled_by(
      list.int_at("recipients.size"),
      at => list.int_at("recipients.{at}.waiting_cases"),
    )
    expect list.int_at("lot.cases_left") + waiting.sum() == 5
  })
}

test "a report that races a new reason leaves its pantry on the call sheet" {
  with_server(() => {
    bank = FoodBank()
    (north, lot) = (bank.add_pantry("North", share: 9000), bank.add_lot(5))
    _ = pick_up(bank.warehouse, north.reserve(lot, 3), 3)
    _ = recall(bank.warehouse, lot)

    (reported, sheet) = simulate(only: [], () => {
      tasks.all(
        () => report(north.manager, lot, north.id, told: 1, cases: [0, 3, 0, 0]),
        () => {
          expect recall(bank.coordinator, lot, "Glass").status() == 200
          bank.coordinator.get("/call-sheet")
        },
      )
    })

    expect reported.status() == 201
    for seen in [sheet, bank.coordinator.get("/call-sheet")] {
      expect seen.text_at("pantries.0.lots.0.follow_up.status") == "untold"
    }
  })
}

test "a sheet and a list each show one moment, whatever reports and reasons are in flight" {
  with_server(() => {
    bank = FoodBank()
    (north, south, lot) = (bank.add_pantry("North"), bank.add_pantry("South"), bank.add_lot(5))
    _ = recall(bank.warehouse, lot)
    _ = report(north.manager, lot, north.id, told: 1, cases: [2, 0, 0, 0])

    (_, _, sheet, list) = simulate(only: [], () => {
      tasks.all(
        () => report(south.manager, lot, south.id, told: 1, cases: [1, 0, 0, 0]),
        () => recall(bank.warehouse, lot, "Glass"),
        () => bank.coordinator.get("/call-sheet"),
        () => bank.coordinator.get("/lots/{lot}/recipients"),
      )
    })

    expect sheet.text_at("pantries.0.lots.0.follow_up.status")
      == if sheet.contains("Glass") { "untold" } else { "open" }
    expect list.text_at("recipients.0.follow_up.status")
      == if list.contains("Glass") { "untold" } else { "open" }
  })
}

test "two reports at once are both kept, and the one that's listed last stands" {
  with_server(() => {
    bank = FoodBank()
    (north, lot) = (bank.add_pantry("North"), bank.add_lot(5))
    _ = recall(bank.warehouse, lot)
    clients = [north.manager, bank.warehouse]

    // Each lists the reports as soon as their own is saved.
    seen = simulate(only: [], () => tasks.map_index(2, held => {
      expect report(clients[held], lot, north.id, told: 1, cases: [held, 0, 0, 0]).status() == 201
      listed(clients[held], "/lots/{lot}/reports", "held_cases")
    }))

    kept = listed(bank.warehouse, "/lots/{lot}/reports", "held_cases")
    expect kept.sorted() == [0, 1] and seen.all(so_far => so_far == kept[..so_far.size])
    expect bank.warehouse.get("/call-sheet").int_at("pantries.size") == kept[1]
  })
}
