// A coordinator passes a claim's waiting cases to another pantry.
import json
import keys
import tasks
import server/scenarios { day, move_clock }
import ./scene {
  FoodBank, Pantry, amounts_in, cancel, fake_keys, hand_over, listed, outcome, pick_up, recall,
  saved_rows, set_share, with_server, write_off,
}

with scenarios
with Keys, keys.KeyChecks = fake_keys()

// North's claim 1 is for five of lot 1's nine cases. Three are waiting, and weigh 4500 g.
fn with_claim(scene: fn(FoodBank, Pantry, Pantry)) {
  with_server(() => {
    bank = FoodBank()
    (north, south) = (bank.add_pantry("North", share: 9000), bank.add_pantry("South", share: 6000))
    _ = pick_up(bank.warehouse, north.reserve(bank.add_lot(9, case_grams: 1500), 5), 2)
    scene(bank, north, south)
  })
}

// Returns the code with which claim 1's handover is refused, which has to change nothing.
fn refusal(bank: FoodBank, receiver: Pantry) -> Text {
  rows_before = saved_rows()
  code = outcome(hand_over(bank.coordinator, 1, receiver.id))
  expect saved_rows() == rows_before
  code
}

test "a handover moves the waiting cases and their weight, and leaves the stock alone" {
  with_claim((bank, north, south) => {
    handed = hand_over(bank.coordinator, 1, south.id)
    expect handed.status() == 201 and amounts_in(handed) == [3, 0, 3, 0]
    expect ["pantry_id", "lot_id", "grams"].map(name => handed.int_at(name)) == [south.id, 1, 4500]
    expect south.manager.get("/claims/2").body == handed.body
    expect amounts_in(north.manager.get("/claims/1")) == [5, 2, 0, 3]
    expect north.share().int_at("used_grams") == 3000 and south.share().int_at("used_grams") == 4500
    expect bank.cases_left(1) == 4
  })
}

test "a handover changes no share, lot, pickup or write-off" {
  with_claim((bank, _, south) => {
    _ = write_off(bank.warehouse, 1, 1)
    rows_before = saved_rows(except: [:claim])
    expect outcome(hand_over(bank.coordinator, 1, south.id)) == "ok"
    expect saved_rows(except: [:claim]) == rows_before
  })
}

test "the old claim has nothing left to hand over or collect" {
  with_claim((bank, north, south) => {
    _ = hand_over(bank.coordinator, 1, south.id)
    expect refusal(bank, south) == "nothing_waiting" and refusal(bank, north) == "same_pantry"
    expect outcome(pick_up(bank.warehouse, 1, 1)) == "over_claim"
  })
}

test "the new claim can be collected, handed back and canceled" {
  with_claim((bank, north, south) => {
    id = hand_over(bank.coordinator, 1, south.id).int_at("id")
    expect outcome(pick_up(bank.warehouse, id, 1)) == "ok"
    back = hand_over(bank.coordinator, id, north.id).int_at("id")
    expect amounts_in(cancel(north.manager, back)) == [2, 0, 0, 2] and bank.cases_left(1) == 6
  })
}

// Returns each recipient's name, and its cases claimed, collected, waiting and canceled.
fn listed_amounts(bank: FoodBank, lot: Int) -> List<Text> {
  list = json.parse(bank.coordinator.get("/lots/{lot}/recipients").body)
  kinds = ["claimed", "collected", "waiting", "canceled"]
  list.at("recipients").items().map(row => {
    amounts = kinds.map(kind => row.at("{kind}_cases").int())
    "{row.at("name").text()} {amounts}"
  })
}

test "a lot's list has each pantry's part in a chain of handovers, though the last is sent twice" {
  with_server(() => {
    bank = FoodBank()
    pantries = ["North", "East", "West"].map(name => bank.add_pantry(name, share: 12_000))
    lot = bank.add_lot(12)
    var id = pantries[0].reserve(lot, 12)
    for (collected, receiver) in [(4, pantries[1]), (3, pantries[2])] {
      _ = pick_up(bank.warehouse, id, collected)
      id = hand_over(bank.coordinator, id, receiver.id).int_at("id")
    }

    _ = pick_up(bank.warehouse, id, 2)
    expect listed_amounts(bank, lot)
      == ["North [12, 4, 0, 8]", "East [8, 3, 0, 5]", "West [5, 2, 3, 0]"]

    outcomes = tasks.map_index(2, _ => outcome(hand_over(bank.coordinator, id, pantries[0].id)))
    expect outcomes.sorted() == ["nothing_waiting", "ok"]
    expect listed(bank.coordinator, "/claims?lot_id={lot}").size == 4 and bank.cases_left(lot) == 0
    expect listed_amounts(bank, lot)
      == ["North [15, 4, 3, 8]", "East [8, 3, 0, 5]", "West [5, 2, 0, 3]"]
  })
}

test "a handover has to fit what's left of the receiving pantry's share" {
  with_claim((bank, north, south) => {
    expect refusal(bank, bank.add_pantry("No share")) == "over_share"

    _ = south.reserve(1, 1)
    _ = set_share(bank.coordinator, south.id, 5999)
    expect refusal(bank, south) == "over_share"

    _ = set_share(bank.coordinator, south.id, 6000)
    _ = set_share(bank.coordinator, north.id, 0)  // The old pantry's share doesn't matter.
    expect outcome(hand_over(bank.coordinator, 1, south.id)) == "ok"
    expect south.remaining_grams() == 0
  })
}

test "last week's claim is handed over into this week" {
  with_claim((bank, north, south) => {
    other_lot = bank.add_lot(20)
    _ = south.reserve(other_lot, 6)
    move_clock(day * 8)
    _ = north.reserve(other_lot, 4)

    handed = hand_over(bank.coordinator, 1, south.id)
    expect handed.text_at("week") == "2027-03-08"
    expect handed.text_at("claimed_at").starts_with("2027-03-09T09:")
    expect north.share().int_at("used_grams") == 4000 and south.share().int_at("used_grams") == 4500
  })
}

test "a handover's 409 is the first of same_pantry, recalled, nothing_waiting and over_share" {
  is_emptied = each(false, true)
  with_claim((bank, north, south) => {
    _ = south.reserve(bank.add_lot(1), 1)
    _ = set_share(bank.coordinator, south.id, 0)
    if is_emptied { _ = pick_up(bank.warehouse, 1, 3) }
    expect refusal(bank, south) == if is_emptied { "nothing_waiting" } else { "over_share" }
    expect refusal(bank, north) == "same_pantry"

    _ = recall(bank.warehouse, 1)
    expect refusal(bank, south) == "recalled" and refusal(bank, north) == "same_pantry"
  })
}

test "a handover's 400 comes before its 404, and that before any 409" {
  with_claim((bank, north, _) => {
    _ = recall(bank.warehouse, 1)
    rows_before = saved_rows()
    for body in [
      "",
      `{}`,
      `{"pantry_id":null}`,
      `{"pantry_id":"2"}`,
      `{"pantry_id":99,"cases":1}`,
    ] {
      expect bank.coordinator.post("/claims/99/handover", body).status() == 400
    }

    for unknown in [0, -1, 99, Int.max_value()] {
      expect hand_over(bank.coordinator, 1, unknown).status() == 404
      expect hand_over(bank.coordinator, unknown, north.id).status() == 404
    }

    expect saved_rows() == rows_before
  })
}

test "a recall lists both pantries of a handover, and neither manager is told of the other" {
  with_claim((bank, north, south) => {
    _ = pick_up(bank.warehouse, hand_over(bank.coordinator, 1, south.id).int_at("id"), 1)
    _ = recall(bank.warehouse, 1)
    for path in ["/lots/1/recipients", "/call-sheet"] {
      list = bank.warehouse.get(path)
      expect list.contains("North") and list.contains("South")
    }

    // Each pantry's claim has the same id as the pantry.
    for (own, other, name) in [(north, south, "South"), (south, north, "North")] {
      expect own.manager.get("/claims/{other.id}").status() == 404
      for path in ["/claims", "/claims/{own.id}", "/claims/{own.id}/pickups", "/call-sheet"] {
        reply = own.manager.get(path)
        expect reply.status() == 200
        expect not reply.contains(name) and not reply.contains("pantry_id\":{other.id}")
      }
    }
  })
}
