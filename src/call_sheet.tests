import keys
import sql
import server/db { Schema }
import server/scenarios { TestClient, day, kill, move_clock, start }
import server/test_db
import ./database
import ./main
import ./scene {
  FoodBank, Pantry, admin, fake_keys, outcome, pantry_body, pick_up, recall, report, with_server,
}

with scenarios
with Keys, keys.KeyChecks = fake_keys()

fn sheet_for(client: TestClient, query: Str = "") -> Sheet {
  json.decode<Sheet>(client.get("/call-sheet{query}").body)
}

// Returns each row's name, cases at risk and lots.
fn Sheet.rows(self) -> List<Text> {
  @pantries.map(
    call => "{call.contact.value.name} {call.cases_at_risk} {call.lots.map(topic => topic.lot_id)}"
  )
}

fn Sheet.lot_ids(self) -> List<Int> { @lots.map(lot => lot.id.value) }

// North has collected 1 case of lot 1 and 2 of lot 2. South has 3 of lot 2, and 4 of lot 4, which
// is the only one that isn't recalled. Each claim has one more case waiting.
fn with_recalls(scene: fn(FoodBank, Pantry, Pantry)) {
  with_server(() => {
    bank = FoodBank()
    (north, south) = (bank.add_pantry("North", share: 9000), bank.add_pantry("South", share: 9000))
    for _ in 0..4 { _ = bank.add_lot(20) }
    for (pantry, lot, cases) in [(south, 4, 4), (south, 2, 3), (north, 2, 2), (north, 1, 1)] {
      _ = pick_up(bank.warehouse, pantry.reserve(lot, cases + 1), cases)
    }

    expect bank.warehouse.get("/call-sheet").body == `{"pantries":[],"lots":[]}`
    for lot in [3, 2, 1] { _ = recall(bank.warehouse, lot) }
    scene(bank, north, south)
  })
}

test "the sheet has each pantry once, with the most at risk first, and then the lowest id" {
  with_recalls((bank, _, south) => {
    sheet = sheet_for(bank.warehouse)
    expect sheet.rows() == ["North 3 [1, 2]", "South 3 [2]"] and sheet.lot_ids() == [1, 2]

    _ = report(south.manager, 3, south.id, told: 1, cases: [1, 5, 0, 0])
    later = sheet_for(bank.warehouse)
    expect later.rows() == ["South 4 [2, 3]", "North 3 [1, 2]"] and later.lot_ids() == [1, 2, 3]
  })
}

test "a manager's sheet has only their pantry, with its contact as it is now, and its lots" {
  with_recalls((bank, _, south) => {
    _ = bank.coordinator.put("/pantries/{south.id}", pantry_body("Southside", phone: "555-0199"))
    _ = report(south.manager, 2, south.id, told: 1, cases: [1, 0, 1, 0])
    expect south.manager.get("/call-sheet").body
      == `{"pantries":[{"pantry_id":2,"name":"Southside","contact_name":"Southside's cook",`
        + `"phone":"555-0199","lots":[{"lot_id":2,"collected_cases":3,"waiting_cases":1,`
        + `"follow_up":{"reasons_told":1,"held_cases":1,"destroyed_cases":0,"returned_cases":1,`
        + `"given_out_cases":0,"unaccounted_cases":1,"status":"open"}}],"cases_at_risk":2}],`
        + `"lots":[`
        + south.manager.get("/lots/2").body
        + "]}"
  })
}

test "a settled lot leaves a pantry's row, until a later report or a new reason brings it back" {
  with_recalls((bank, north, _) => {
    for (told, cases, row) in [
      (1, [0, 1, 0, 0], "North 2 [1, 2]"),
      (1, [1, 2, 0, 0], "North 2 [1, 2]"),
      (0, [0, 2, 0, 0], "North 1 [1, 2]"),
    ] {
      _ = report(north.manager, 2, north.id, told, cases)
      expect sheet_for(north.manager).rows() == [row]
      _ = report(north.manager, 2, north.id, told: 1, cases: [0, 0, 1, 1])
      expect sheet_for(north.manager).rows() == ["North 1 [1]"]
    }

    expect sheet_for(north.manager).lot_ids() == [1]
    _ = recall(bank.warehouse, 2, "Glass")
    expect sheet_for(north.manager).rows() == ["North 1 [1, 2]"]
  })
}

test "a sheet that's limited to some lots counts only those" {
  with_recalls((bank, _, south) => {
    sheet = sheet_for(bank.warehouse, "?lots=2,3%2C2")
    expect sheet.rows() == ["South 3 [2]", "North 2 [2]"] and sheet.lot_ids() == [2]
    expect sheet_for(bank.warehouse, "?lots=2,1") == sheet_for(bank.warehouse)
    expect south.manager.get("/call-sheet?lots=1").body == `{"pantries":[],"lots":[]}`
  })
}

fn ids_up_to(last: Size) -> Text { List.filled_by(last, at => "{at + 1}").join(",") }

test "a list of lots is refused if it's malformed, then if one is unknown, then if one isn't recalled" {
  with_recalls((bank, north, _) => {
    malformed: List<Text> = [
      "",
      ",",
      "1,",
      "1,,2",
      "4,99,x",
      "1,%202",
      "-1",
      "1.0",
      "9223372036854775808",
      "1&lots=2",
      ids_up_to(101),
    ]

    for client in [bank.warehouse, north.manager] {
      for list in malformed { expect client.get("/call-sheet?lots={list}").status() == 400 }
      for list in ["0", "4,99", "99,4", "{ids_up_to(100)},1"] {
        expect client.get("/call-sheet?lots={list}").status() == 404
      }

      expect outcome(client.get("/call-sheet?lots=1,4")) == "not_recalled"
      expect sheet_for(client, "?lots=1{",1".repeat(100)}").lot_ids() == [1]
    }
  })
}

// Lots 1 to 4 are recalled. Northside collected 6, 7, 0 and 2 of their cases, and has 3 of each
// waiting. Eastside collected 20 of lot 4. Westside, pantry 3, has no claim.
fn with_four_recalls(scene: fn(FoodBank, Pantry, Pantry)) {
  with_server(() => {
    bank = FoodBank()
    north = bank.add_pantry("Northside", share: 100_000)
    east = bank.add_pantry("Eastside", share: 100_000)
    _ = bank.add_pantry("Westside")
    for cases in [6, 7, 0, 2] {
      id = north.reserve(bank.add_lot(30), cases + 3)
      if cases > 0 { _ = pick_up(bank.warehouse, id, cases) }
    }

    _ = pick_up(bank.warehouse, east.reserve(4, 20), 20)
    for lot in 1..=4 { _ = recall(bank.warehouse, lot) }
    scene(bank, north, east)
  })
}

test "a pantry is asked about a lot that it never collected, and each lot is shown in full" {
  with_four_recalls((bank, _, _) => {
    sheet = sheet_for(bank.coordinator)
    expect sheet.rows() == ["Eastside 20 [4]", "Northside 15 [1, 2, 3, 4]"]
    expect sheet.pantries[1].lots.map(
      lot => (lot.follow_up.status, lot.follow_up.unaccounted_cases)
    ) == [(:untold, 6), (:untold, 7), (:untold, 0), (:untold, 2)]
    expect sheet_for(bank.coordinator, "?lots=4,1,4").rows()
      == ["Eastside 20 [4]", "Northside 8 [1, 4]"]

    reply = bank.coordinator.get("/call-sheet")
    expect reply.int_at("lots.size") == 4
    for id in 1..=4 {
      expect reply.json_at("lots.{id - 1}") == bank.coordinator.get("/lots/{id}").body
    }
  })
}

test "a pantry moves down the sheet as it accounts for its cases, and then leaves it" {
  with_four_recalls((bank, _, east) => {
    _ = report(east.manager, 4, east.id, told: 1, cases: [12, 0, 0, 5])
    expect sheet_for(bank.coordinator).rows() == ["Northside 15 [1, 2, 3, 4]", "Eastside 15 [4]"]

    _ = report(east.manager, 4, east.id, told: 1, cases: [0, 10, 5, 5])
    expect east.manager.get("/call-sheet").body == `{"pantries":[],"lots":[]}`
  })
}

// Each pantry reports on lot 4, and only Northside holds any. The lot then gains 49 more reasons.
fn outdate_reports_on_lot_4(bank: FoodBank) {
  for (pantry_id, cases) in [(1, [5, 0, 0, 0]), (2, [0, 10, 5, 5]), (3, [0, 1, 0, 0])] {
    expect report(bank.warehouse, 4, pantry_id, 1, cases).status() == 201
  }

  for n in 2..=50 {
    expect recall(bank.coordinator, 4, "Danger {n}").status() == 200
  }
}

// Northside only had cases of lot 3 waiting, and had miscounted those of lot 4.
fn settle_lots_3_and_4(north: Pantry) {
  expect report(north.manager, 3, north.id, told: 1, cases: [0, 0, 0, 0]).status() == 201
  expect report(north.manager, 4, north.id, told: 50, cases: [0, 2, 0, 0]).status() == 201
}

test "neither waiting cases nor an earlier report's higher count keep a lot on a pantry's row" {
  with_four_recalls((bank, north, _) => {
    outdate_reports_on_lot_4(bank)
    untold: List<Text> = ["Eastside 0 [4]", "Westside 0 [4]"]
    expect sheet_for(bank.coordinator).rows() == ["Northside 18 [1, 2, 3, 4]"] + untold
    expect sheet_for(bank.coordinator, "?lots=4").rows() == ["Northside 5 [4]"] + untold
    expect sheet_for(north.manager).rows() == ["Northside 18 [1, 2, 3, 4]"]

    settle_lots_3_and_4(north)
    expect sheet_for(bank.coordinator).rows() == ["Northside 13 [1, 2]"] + untold
    list = bank.coordinator.get("/lots/4/recipients")
    expect list.text_at("recipients.1.name") == "Northside"
    expect list.text_at("recipients.1.follow_up.status") == "settled"
    expect list.int_at("recipients.1.collected_cases") == 2
    expect list.int_at("recipients.1.waiting_cases") == 3
  })
}

test "thirty years on, the sheet is the same" {
  with_four_recalls((bank, north, _) => {
    outdate_reports_on_lot_4(bank)
    settle_lots_3_and_4(north)
    earlier = bank.coordinator.get("/call-sheet")

    kill()
    move_clock(day * 10_958)
    start([])
    expect bank.coordinator.get("/call-sheet").body == earlier.body
    expect sheet_for(bank.coordinator, "?lots=1").rows() == ["Northside 6 [1]"]
    list = bank.coordinator.get("/lots/1/recipients")
    expect list.text_at("recipients.0.name") == "Northside"
    expect list.int_at("recipients.0.collected_cases") == 6
  })
}

// The lots are stored highest id first. One pantry holds a case of each, apart from every seventh.
const many_recalls: List<Sql> = [
  "insert into pantry (name, contact_name, phone) values ('North', 'Cook', '555-0100')",
  """
    insert into lot (id, product, source, case_grams, cases, cases_left, recorded_by,
      recalled_at, recalled_by, recall_reason)
    select n, 'Beans', 'Hill Farm', 1000, 5, 5, 1, now(), 1, 'Glass'
    from generate_series(250, 1, -1) n
    """,
  """
    insert into report (lot_id, pantry_id, reasons_told, held_cases, destroyed_cases,
      returned_cases, given_out_cases, reported_by)
    select id, 1, 1, (id % 7 <> 0)::int, 0, 0, 0, 1 from lot
    """,
]

test "the sheet has every one of hundreds of unsettled lots, by rising id" {
  test_db.run(main.main, database.Migrations.steps, inserts: many_recalls, () => {
    ids = List.filled_by(250, at => at + 1).filter(id => id % 7 != 0)
    sheet = sheet_for(admin())
    expect sheet.rows() == ["North {ids.size} {ids}"] and sheet.lot_ids() == ids
  })
}
