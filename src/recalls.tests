import keys
import server/db { Schema }
import server/scenarios { day, kill, move_clock, start }
import server/test_db
import ./database
import ./main
import ./scene {
  FoodBank, admin, cancel, fake_keys, outcome, pantry_body, pick_up, queue_for_lot, reasons_in,
  recall, report, set_share, with_server,
}

with scenarios
with Keys, keys.KeyChecks = fake_keys()

test "any of the staff may recall a lot, which takes it off offer" {
  with_server(() => {
    bank = FoodBank()
    north = bank.add_pantry("North")
    for staff in [bank.warehouse, bank.coordinator, admin()] {
      lot = bank.add_lot(5)
      expect recall(north.manager, lot).status() == 403
      expect north.manager.get("/lots?available=true").int_at("items.size") == 1

      expect recall(staff, lot).status() == 200
      expect north.manager.get("/lots?available=true").int_at("items.size") == 0
      expect north.manager.get("/lots/{lot}").text_at("recall_reason") == "Listeria"
    }

    expect recall(bank.warehouse, 99).status() == 404
  })
}

test "a second recall leaves the first on record" {
  with_server(() => {
    bank = FoodBank()
    lot = bank.add_lot(5)
    first = recall(bank.warehouse, lot)
    expect first.text_at("recalled_at").starts_with("2027-03-01T09:")

    move_clock(1h)
    second = recall(bank.coordinator, lot, reason: "Glass")
    expect second.status() == 200
    expect second.body == first.body.replace(`["Listeria"]`, `["Listeria","Glass"]`)
  })
}

test "recalling a lot again, for a new reason or its first, changes no time and no recipient" {
  with_server(() => {
    bank = FoodBank()
    lot = bank.add_lot(9)
    _ = pick_up(bank.warehouse, bank.add_pantry("North", share: 9000).reserve(lot, 5), 3)
    _ = recall(bank.warehouse, lot, "Listeria")
    earlier = bank.warehouse.get("/lots/{lot}/recipients")

    for reason in ["Peanuts", "Listeria"] {
      reply = recall(bank.coordinator, lot, reason)
      expect reply.status() == 200 and reasons_in(reply) == ["Listeria", "Peanuts"]
      expect reply.text_at("recalled_at") == earlier.text_at("lot.recalled_at")
    }

    expect bank.warehouse.get("/lots/{lot}/recipients").json_at("recipients")
      == earlier.json_at("recipients")
  })
}

test "a pantry is told of a second recall's danger" {
  with_server(() => {
    bank = FoodBank()
    (north, lot) = (bank.add_pantry("North"), bank.add_lot(5))
    for reason in ["Wrong label", "Listeria"] {
      expect recall(bank.warehouse, lot, reason).status() == 200
    }

    shown = north.manager.get("/lots/{lot}")
    expect shown.contains("Listeria")
    expect shown.json_at("recall_reasons") == `["Wrong label","Listeria"]`
  })
}

// Some of these are nearly alike, and some mean something to SQL.
const tricky_reasons: List<Text> = [
  "Glass",
  "glass",
  "Glass ",
  "Glass shards",
  "Gl\u{e1}ss",
  "Gla\u{301}ss",
  "%",
  "NULL",
  `{"a",b}\`,
]

type ReasonIndex = Int where 0 <= it < tricky_reasons.size
type Picks = List<ReasonIndex> where it.size <= 12

test "wherever a lot is shown, it has each reason given, once and oldest first" (picks: Picks) {
  with_server(() => {
    bank = FoodBank()
    (north, lot, _) = (bank.add_pantry("North"), bank.add_lot(5), bank.add_lot(5))
    var given = List<Text>()
    for pick in picks {
      _ = given.push_unique(tricky_reasons[pick])
      reply = recall(bank.warehouse, lot, tricky_reasons[pick])
      expect reasons_in(reply) == given and reply.text_at("recall_reason") == given[0]
    }

    expect reasons_in(north.manager.get("/lots/{lot}")) == given
    expect reasons_in(bank.warehouse.get("/lots/{lot}/recipients"), "lot.recall_reasons") == given
    newest_first = north.manager.get("/lots")
    expect reasons_in(newest_first, "items.0.recall_reasons").is_empty()
    expect reasons_in(newest_first, "items.1.recall_reasons") == given
  })
}

test "when two new reasons arrive for a lot's 50th place, one gets it" {
  with_server(() => {
    bank = FoodBank()
    (lot, other_lot) = (bank.add_lot(5), bank.add_lot(5))
    given = List.filled_by(49, n => "Danger {n}")
    for reason in given { expect recall(bank.warehouse, lot, reason).status() == 200 }

    outcomes = queue_for_lot(lot, place => outcome(recall(bank.warehouse, lot, "Late {place}")))
    expect outcomes == ["ok", "too_many_reasons"]
    for reason in ["Danger 0", "Danger 48", "Late 0"] {
      expect reasons_in(recall(bank.warehouse, lot, reason)) == given + ["Late 0"]
    }

    for reason in given[..2] {
      expect recall(bank.warehouse, other_lot, reason).status() == 200
    }
  })
}

fn unreported(collected_cases: Int) -> Text {
  `{"reasons_told":0,"held_cases":0,"destroyed_cases":0,"returned_cases":0,"given_out_cases":0,`
    + "\"unaccounted_cases\":{collected_cases},\"status\":\"untold\"\}"
}

test "the list follows up a lot only once it's recalled" {
  with_server(() => {
    bank = FoodBank()
    (north, lot, unclaimed) =
      (bank.add_pantry("North", share: 9000), bank.add_lot(5), bank.add_lot(5))
    _ = pick_up(bank.warehouse, north.reserve(lot, 3), 2)
    earlier = bank.warehouse.get("/lots/{lot}/recipients")
    expect not earlier.contains("follow_up") and not earlier.contains("totals")

    for id in [lot, unclaimed] { _ = recall(bank.warehouse, id) }
    expect bank.warehouse.get("/lots/{lot}/recipients").json_at("recipients.0.follow_up")
      == unreported(2)
    expect bank.warehouse.get("/lots/{unclaimed}/recipients").int_at("totals.held_cases") == 0
  })
}

test "a pantry that only reported is listed for good, and its cases don't make up for another's" {
  with_server(() => {
    bank = FoodBank()
    [north, south, east] = ["North", "South", "East"].map(
      name => bank.add_pantry(name, share: 9000)
    ) else panic("there are three")
    lot = bank.add_lot(20)
    _ = cancel(south.manager, south.reserve(lot, 1))
    _ = pick_up(bank.warehouse, east.reserve(lot, 9), 9)
    _ = recall(bank.warehouse, lot)
    _ = report(east.manager, lot, east.id, told: 1, cases: [1, 1, 1, 0])
    _ = report(north.manager, lot, north.id, told: 1, cases: [1, 2, 3, 5])
    expect bank.warehouse.get("/lots/{lot}/recipients").json_at("totals")
      == `{"held_cases":2,"destroyed_cases":3,"returned_cases":4,"given_out_cases":5,`
        + `"unaccounted_cases":6}`

    _ = report(north.manager, lot, north.id, told: 0, cases: [0, 0, 0, 0])
    list = json.decode<RecallList>(bank.warehouse.get("/lots/{lot}/recipients").body)
    expect list.recipients.map(recipient => recipient.pantry_id) == [east.id, north.id, south.id]
    expect list.recipients[1] == Recipient {
      pantry_id: north.id,
      contact: Flat(Contact { name: "North", contact_name: "North's cook", phone: "555-0100" }),
      claimed_cases: 0,
      collected_cases: 0,
      collected_grams: 0,
      waiting_cases: 0,
      canceled_cases: 0,
      follow_up: json.decode<FollowUp>(unreported(0)),
    }
  })
}

test "the list has each pantry that claimed the lot, with those that hold the most first" {
  with_server(() => {
    bank = FoodBank()
    [north, south, east, west] = ["North", "South", "East", "West"].map(
      name => bank.add_pantry(name, share: 9000)
    ) else panic("there are four")
    (lot, other_lot) = (bank.add_lot(20, case_grams: 500), bank.add_lot(20))

    _ = cancel(north.manager, north.reserve(lot, 1))
    _ = south.reserve(lot, 6)
    _ = pick_up(bank.warehouse, east.reserve(lot, 2), 2)
    second = east.reserve(lot, 4)
    for _ in 0..2 { _ = pick_up(bank.warehouse, second, 1) }
    for pantry in [east, west] { _ = pick_up(bank.warehouse, pantry.reserve(other_lot, 3), 3) }
    _ = recall(bank.warehouse, lot)

    list = bank.coordinator.get("/lots/{lot}/recipients")
    expect list.int_at("recipients.size") == 3
    expect json.decode<Recipient>(list.json_at("recipients.0")) == Recipient {
      pantry_id: east.id,
      contact: Flat(Contact { name: "East", contact_name: "East's cook", phone: "555-0100" }),
      claimed_cases: 6,
      collected_cases: 4,
      collected_grams: 2000,
      waiting_cases: 2,
      canceled_cases: 0,
      follow_up: json.decode<FollowUp>(unreported(4)),
    }

    expect list.text_at("recipients.1.name") == "South"
    expect list.int_at("recipients.1.waiting_cases") == 6
    expect list.text_at("recipients.2.name") == "North"
    expect list.int_at("recipients.2.canceled_cases") == 1

    expect east.manager.get("/lots/{lot}/recipients").status() == 403
    expect bank.warehouse.get("/lots/99/recipients").status() == 404
  })
}

test "a pantry's claims from different weeks add up, even if they're alike" {
  with_server(() => {
    bank = FoodBank()
    (north, lot) = (bank.add_pantry("North", share: 9000), bank.add_lot(20, case_grams: 500))
    for _ in 0..2 {
      id = north.reserve(lot, 3)
      _ = pick_up(bank.warehouse, id, 2)
      _ = cancel(north.manager, id)
      _ = north.reserve(lot, 4)
      move_clock(day * 7)
    }

    list = json.decode<RecallList>(bank.warehouse.get("/lots/{lot}/recipients").body)
    expect list.recipients is [only]
      and (only.claimed_cases, only.collected_cases, only.waiting_cases, only.canceled_cases)
        == (14, 4, 8, 2)
      and only.collected_grams == 2000
  })
}

test "ten years on, the list still has a pantry that has left, with its latest number" {
  with_server(() => {
    bank = FoodBank()
    (north, lot) = (bank.add_pantry("North", share: 9000), bank.add_lot(5))
    _ = pick_up(bank.warehouse, north.reserve(lot, 5), 5)

    kill()
    move_clock(day * 3653)
    start([])
    manager_id = north.manager.get("/me").int_at("id")
    expect admin().delete("/accounts/{manager_id}/token").status() == 204
    expect set_share(bank.coordinator, north.id, 0).status() == 200
    _ = bank.coordinator.put("/pantries/{north.id}", pantry_body("Northside", phone: "555-0199"))

    expect recall(bank.warehouse, lot).text_at("recalled_at").starts_with("2037")
    list = bank.warehouse.get("/lots/{lot}/recipients")
    expect list.text_at("recipients.0.name") == "Northside"
    expect list.text_at("recipients.0.contact_name") == "Northside's cook"
    expect list.text_at("recipients.0.phone") == "555-0199"
    expect list.int_at("recipients.0.collected_cases") == 5
  })
}

// Each of 3,000 pantries has claimed one case of lot 1. Every third has since canceled.
const crowd: Sql = """
  with
    pantries as (
      insert into pantry (name, contact_name, phone)
      select 'Pantry ' || n, 'Cook', '555-0100' from generate_series(1, 3000) n returning id),
    shares as (insert into share select id, 1000 from pantries),
    lots as (
      insert into lot (product, source, case_grams, cases, cases_left, recorded_by)
      values ('Beans', 'Hill Farm', 1000, 2000, 0, 1) returning id)
  insert into claim (lot_id, pantry_id, week, cases, canceled_cases, claimed_by)
  select lots.id, pantries.id, '2027-03-01', 1, (pantries.id % 3 = 0)::int, 1 from lots, pantries
  """

test "the list has every one of thousands of pantries, down to the last that canceled" {
  set_time_limit(2m)
  test_db.run(main.main, database.Migrations.steps, inserts: [crowd], () => {
    expect recall(admin(), 1).status() == 200
    reply = admin().get("/lots/1/recipients")
    listed = json.decode<RecallList>(reply.body).recipients.map(recipient => recipient.pantry_id)

    ids = List.filled_by(3000, i => i + 1)
    expect listed == ids.filter(id => id % 3 != 0) + ids.filter(id => id % 3 == 0)
  })
}
