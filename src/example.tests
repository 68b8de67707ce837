// README.md's example, carried on through more recalls, a search, some write-offs, a follow-up,
// some handovers, more searches and some retries.
import json
import keys
import tasks
import server/scenarios { Reply, TestClient }
import server/test_db
import ./scene {
  FoodBank, Pantry, admin, amounts_in, cancel, claim_cases, fake_keys, found_by, hand_over, listed,
  outcome, pantry_body, pick_up, reasons_in, recall, report, set_share, time_in, with_server,
  write_off,
}

with scenarios
with Keys, keys.KeyChecks = fake_keys()

test "four lots are recalled and followed up, a fifth is handed over, and five more are found" {
  set_time_limit(2m)
  with_server(() => {
    bank = FoodBank()
    north = bank.add_pantry("Northside", share: 100_000)
    spinach = bank.add_lot(40, case_grams: 4500, product: "Spinach")
    _ = pick_up(bank.warehouse, north.reserve(spinach, 10), 6)
    _ = recall(bank.warehouse, spinach, "Listeria")

    recall_spinach_again(bank, north)
    record_and_find_peppers(bank)
    write_off_crushed_peppers(bank, north)
    refuse_bad_write_offs(bank, north)
    write_off_canceled_peppers(bank, north)
    recall_peppers_twice_at_once(bank)
    claim_and_write_off_beans_at_once(bank, north)
    claim_beans_during_their_recall(bank, north)

    read_the_first_call_sheet(bank)
    east = share_out_and_recall_lot_four(bank, north)
    settle_eastside(bank, east)
    report_unrecorded_cases(bank)
    tell_of_a_second_reason(bank)
    refuse_bad_reports(bank, north)
    report_during_a_third_reason(bank)
    reach_the_cap_on_reasons(bank)

    (norths, handed) = hand_lot_five_to_eastside(bank, north)
    easts = handed.int_at("id")
    repeat_the_handover(bank, north, east, norths, handed)
    refuse_bad_handovers(bank, east, norths, easts)
    wests = hand_on_to_westside(bank, easts)
    cancel_what_came_back(bank, north, hand_back_twice_at_once(bank, wests))

    find_lots_however_they_were_typed(bank)
    find_either_apostrophe(bank)
    refuse_to_cancel_part_of_a_claim(bank, north)
    refuse_to_end_a_token_for_a_day(bank)
    waiting = retry_a_claim_during_a_cancellation(bank, north)
    retry_a_handover_during_a_cancellation(bank, north, east, waiting)
  })
}

fn ints_in(reply: Reply, paths: [Str]) -> List<Int> { paths.map(path => reply.int_at(path)) }

fn recall_spinach_again(bank: FoodBank, north: Pantry) {
  earlier = bank.warehouse.get("/lots/1/recipients")
  both: List<Text> = ["Listeria", "Undeclared peanuts"]
  for reason in both.reversed() {
    reply = recall(bank.coordinator, 1, reason)
    expect reply.status() == 200 and reasons_in(reply) == both
    expect reply.text_at("recall_reason") == "Listeria"
    expect reply.text_at("recalled_at") == earlier.text_at("lot.recalled_at")
  }

  expect reasons_in(north.manager.get("/lots/1")) == both
  list = bank.warehouse.get("/lots/1/recipients")
  expect reasons_in(list, "lot.recall_reasons") == both
  expect list.json_at("recipients") == earlier.json_at("recipients")
}

fn record_and_find_peppers(bank: FoodBank) {
  lot = bank.warehouse.post(
    "/lots",
    `{"product":"Jalapeño peppers","source":"Cafe Verde","cases":20,"case_grams":1000}`,
  )
  expect reasons_in(lot).is_empty() and ints_in(lot, ["id", "written_off_cases"]) == [2, 0]

  for words in ["jalapeno", "JALAPEÑO", "café"] {
    found = bank.warehouse.get("/lots?search={words.percent_encode()}")
    expect ints_in(found, ["items.size", "items.0.id"]) == [1, 2]
    expect found.text_at("items.0.product") == "Jalapeño peppers"
  }
}

fn write_off_crushed_peppers(bank: FoodBank, north: Pantry) {
  expect north.reserve(2, 12) == 2
  with_key = bank.warehouse.with_header("idempotency-key", "k")
  first = write_off(with_key, 2, 5, "Crushed")
  expect first.status() == 201 and ints_in(first, ["id", "lot_id", "cases"]) == [1, 2, 5]
  expect first.text_at("reason") == "Crushed"
  expect first.text_at("written_off_at").starts_with("2027-03-01T09:")

  again = write_off(with_key, 2, 5, "Crushed")
  expect again.status() == 201 and again.body == first.body
  lot = bank.warehouse.get("/lots/2")
  expect ints_in(lot, ["cases", "written_off_cases", "cases_left"]) == [20, 5, 3]
  expect north.share().int_at("used_grams") == 12_000
}

fn refuse_bad_write_offs(bank: FoodBank, north: Pantry) {
  expect outcome(write_off(bank.warehouse, 2, 4)) == "not_enough_stock"
  expect outcome(claim_cases(north.manager, 2, 4)) == "not_enough_stock"
  expect write_off(bank.warehouse, 2, 0).status() == 400
  expect write_off(bank.warehouse, 2, 1, reason: " ").status() == 400
  for client in [bank.coordinator, admin(), north.manager] {
    expect write_off(client, 2, 1).status() == 403
  }

  expect write_off(bank.warehouse, 99, 1).status() == 404
  expect outcome(write_off(bank.warehouse, 1, 31)) == "recalled"
  expect bank.cases_left(2) == 3
}

fn write_off_canceled_peppers(bank: FoodBank, north: Pantry) {
  expect pick_up(bank.warehouse, 2, 7).int_at("id") == 2
  expect test_db.rows("select id from pickup where id = 2 and recorded_by = 3").size == 1
  expect cancel(north.manager, 2).status() == 200 and bank.cases_left(2) == 8

  expect write_off(bank.warehouse, 2, 8, "Mold").status() == 201
  expect ints_in(bank.warehouse.get("/lots/2"), ["written_off_cases", "cases_left"]) == [13, 0]
  expect listed(north.manager, "/lots?available=true").is_empty()

  list = bank.coordinator.get("/lots/2/write-offs")
  expect ints_in(list, ["items.size", "items.0.cases", "items.1.cases"]) == [2, 5, 8]
  expect list.text_at("items.0.reason") == "Crushed" and list.text_at("items.1.reason") == "Mold"
  expect north.manager.get("/lots/2/write-offs").status() == 403
  expect north.share().int_at("used_grams") == 7000
}

fn recall_peppers_twice_at_once(bank: FoodBank) {
  statuses = tasks.all(
    () => recall(bank.warehouse, 2, "Salmonella").status(),
    () => recall(bank.coordinator, 2, "Glass").status(),
  )

  lot = bank.warehouse.get("/lots/2")
  expect statuses == (200, 200) and reasons_in(lot).sorted() == ["Glass", "Salmonella"]
  expect lot.text_at("recall_reason") == reasons_in(lot)[0]

  list = bank.warehouse.get("/lots/2/recipients")
  expect list.status() == 200 and list.int_at("recipients.size") == 1
  names = ["claimed_cases", "collected_cases", "collected_grams", "waiting_cases", "canceled_cases"]
  expect names.map(name => list.int_at("recipients.0.{name}")) == [12, 7, 7000, 0, 5]
}

fn claim_and_write_off_beans_at_once(bank: FoodBank, north: Pantry) {
  expect bank.add_lot(3) == 3
  (claimed, written_off) = tasks.all(
    () => outcome(claim_cases(north.manager, 3, 2)),
    () => outcome(write_off(bank.warehouse, 3, 2)),
  )

  expect [claimed, written_off].sorted() == ["not_enough_stock", "ok"] and bank.cases_left(3) == 1
}

fn claim_beans_during_their_recall(bank: FoodBank, north: Pantry) {
  (recalled, claimed) = bank.overtake_recall(3, () => claim_cases(north.manager, 3, 1))
  expect claimed.status() == 201
  expect time_in(recalled, "recalled_at") >= time_in(claimed, "claimed_at")

  list = bank.warehouse.get("/lots/3/recipients")
  expect list.int_at("recipients.0.waiting_cases") == 3 - list.int_at("lot.written_off_cases")
}

// Returns each row's name, cases at risk and lots.
fn calls(client: TestClient, query: Str = "") -> List<Text> {
  sheet = json.parse(client.get("/call-sheet{query}").body)
  sheet.at("pantries").items().map(row => {
    lot_ids = row.at("lots").items().map(lot => lot.at("lot_id").int())
    "{row.at("name").text()} {row.at("cases_at_risk").int()} {lot_ids}"
  })
}

fn progress_in(row: json.Node) -> Text {
  "{row.at("follow_up").at("status").text()} {row.at("follow_up").at("unaccounted_cases").int()}"
}

// Returns the name, status and unaccounted cases of each of lot 4's recipients.
fn progress(bank: FoodBank) -> List<Text> {
  list = json.parse(bank.coordinator.get("/lots/4/recipients").body)
  list.at("recipients").items().map(row => "{row.at("name").text()} {progress_in(row)}")
}

fn totals(bank: FoodBank) -> List<Int> {
  list = bank.coordinator.get("/lots/4/recipients")
  kinds = ["held", "destroyed", "returned", "given_out", "unaccounted"]
  kinds.map(kind => list.int_at("totals.{kind}_cases"))
}

fn read_the_first_call_sheet(bank: FoodBank) {
  expect calls(bank.coordinator) == ["Northside 13 [1, 2, 3]"]
  sheet = bank.coordinator.get("/call-sheet")
  topics = json.parse(sheet.json_at("pantries.0.lots"))
  expect topics.root().items().map(progress_in) == ["untold 6", "untold 7", "untold 0"]
  expect sheet.int_at("lots.size") == 3
  for id in 1..=3 {
    expect sheet.json_at("lots.{id - 1}") == bank.coordinator.get("/lots/{id}").body
  }
}

fn share_out_and_recall_lot_four(bank: FoodBank, north: Pantry) -> Pantry {
  east = bank.add_pantry("Eastside", share: 100_000)
  west = bank.coordinator.post("/pantries", pantry_body("Westside"))  // It has no manager.
  expect (east.id, west.int_at("id"), bank.add_lot(30)) == (2, 3, 4)
  _ = pick_up(bank.warehouse, north.reserve(4, 5), 2)
  _ = pick_up(bank.warehouse, east.reserve(4, 20), 20)

  expect outcome(report(bank.coordinator, 4, 1, told: 0, cases: [0, 0, 0, 0])) == "not_recalled"
  expect outcome(bank.coordinator.get("/call-sheet?lots=1,4")) == "not_recalled"
  list = bank.coordinator.get("/lots/4/recipients")
  expect list.status() == 200 and not list.contains("follow_up") and not list.contains("totals")

  _ = recall(bank.coordinator, 4, "Wrong label")
  expect calls(bank.coordinator) == ["Eastside 20 [4]", "Northside 15 [1, 2, 3, 4]"]
  expect calls(bank.coordinator, "?lots=4,1,4") == ["Eastside 20 [4]", "Northside 8 [1, 4]"]
  east
}

fn settle_eastside(bank: FoodBank, east: Pantry) {
  with_key = east.manager.with_header("idempotency-key", "k")
  first = report(with_key, 4, 2, told: 1, cases: [12, 0, 0, 5])
  again = report(with_key, 4, 2, told: 1, cases: [12, 0, 0, 5])
  expect first.status() == 201 and again.status() == 201 and again.body == first.body
  expect progress(bank) == ["Eastside open 3", "Northside untold 2"]
  expect calls(bank.coordinator) == ["Northside 15 [1, 2, 3, 4]", "Eastside 15 [4]"]

  expect report(east.manager, 4, 2, told: 1, cases: [0, 10, 5, 5]).status() == 201
  expect progress(bank)[0] == "Eastside settled 0"
  expect east.manager.get("/call-sheet").body == `{"pantries":[],"lots":[]}`
  expect bank.cases_left(4) == 5
}

fn report_unrecorded_cases(bank: FoodBank) {
  made = report(bank.warehouse, 4, 1, told: 1, cases: [5, 0, 0, 0], note: "Took all five")
  expect made.status() == 201 and made.text_at("note") == "Took all five"
  expect made.int_at("reported_by") == 3
  expect report(bank.warehouse, 4, 3, told: 1, cases: [0, 1, 0, 0]).status() == 201

  expect progress(bank) == ["Eastside settled 0", "Northside open 0", "Westside settled 0"]
  list = bank.coordinator.get("/lots/4/recipients")
  expect ints_in(list, ["recipients.1.collected_cases", "recipients.1.waiting_cases"]) == [2, 3]
  expect list.int_at("recipients.2.claimed_cases") == 0 and totals(bank) == [5, 11, 5, 5, 0]
}

fn tell_of_a_second_reason(bank: FoodBank) {
  earlier = progress(bank)
  expect recall(bank.coordinator, 4, "Wrong label").status() == 200 and progress(bank) == earlier

  _ = recall(bank.coordinator, 4, "Listeria")
  expect progress(bank) == ["Eastside untold 0", "Northside untold 0", "Westside untold 0"]
  expect totals(bank) == [5, 11, 5, 5, 0]
  expect calls(bank.coordinator, "?lots=4")
    == ["Northside 5 [4]", "Eastside 0 [4]", "Westside 0 [4]"]

  for (told, status) in [(1, "untold"), (2, "settled")] {
    expect report(bank.coordinator, 4, 2, told, [0, 10, 5, 5]).status() == 201
    expect progress(bank)[0] == "Eastside {status} 0"
  }
}

fn refuse_bad_reports(bank: FoodBank, north: Pantry) {
  cora = bank.coordinator
  expect outcome(report(cora, 4, 1, told: 3, cases: [30, 1, 0, 0])) == "unknown_reason"
  expect outcome(report(cora, 4, 1, told: 2, cases: [30, 1, 0, 0])) == "over_lot"
  expect report(cora, 4, 1, told: 2, cases: [0, -1, 0, 0]).status() == 400
  three_counts =
    `{"pantry_id":1,"reasons_told":2,"held_cases":0,"destroyed_cases":0,"returned_cases":0}`
  expect cora.post("/lots/4/reports", three_counts).status() == 400
  for (client, lot_id, pantry_id) in [(cora, 4, 99), (cora, 99, 1), (north.manager, 4, 2)] {
    expect report(client, lot_id, pantry_id, told: 2, cases: [0, 0, 0, 0]).status() == 404
  }

  expect cora.get("/call-sheet?lots=4,x").status() == 400
  expect cora.get("/call-sheet?lots=4,99").status() == 404
  expect listed(cora, "/lots/4/reports", "pantry_id") == [2, 2, 1, 3, 2, 2]
  expect listed(north.manager, "/lots/4/reports") == [listed(cora, "/lots/4/reports")[2]]
  expect calls(north.manager) == ["Northside 18 [1, 2, 3, 4]"]
  expect north.manager.get("/lots/4/recipients").status() == 403
}

fn report_during_a_third_reason(bank: FoodBank) {
  statuses = tasks.all(
    () => report(bank.coordinator, 4, 3, told: 2, cases: [0, 1, 0, 0]).status(),
    () => recall(bank.coordinator, 4, "Glass").status(),
  )

  expect statuses == (201, 200) and progress(bank)[2] == "Westside untold 0"
  expect calls(bank.coordinator).has("Westside 0 [4]")
}

fn reach_the_cap_on_reasons(bank: FoodBank) {
  for n in 0..47 {
    expect recall(bank.coordinator, 4, "Danger {n}").status() == 200
  }

  expect outcome(recall(bank.coordinator, 4, "One more")) == "too_many_reasons"
  listed_again = recall(bank.coordinator, 4, "Listeria")
  expect listed_again.status() == 200 and reasons_in(listed_again).size == 50
}

// Returns the name and amounts of each of lot 5's recipients.
fn recipients(bank: FoodBank) -> List<Text> {
  list = json.parse(bank.coordinator.get("/lots/5/recipients").body)
  kinds = ["claimed", "collected", "waiting", "canceled"]
  list.at("recipients").items().map(row => {
    amounts = kinds.map(kind => row.at("{kind}_cases").int())
    "{row.at("name").text()} {amounts}"
  })
}

// Returns the id of Northside's claim, and the handover's reply.
fn hand_lot_five_to_eastside(bank: FoodBank, north: Pantry) -> (Int, Reply) {
  expect bank.add_lot(12, case_grams: 2000) == 5
  id = north.reserve(5, 12)
  _ = pick_up(bank.warehouse, id, 4)

  handed = hand_over(bank.coordinator.with_header("idempotency-key", "k"), id, 2)
  expect handed.status() == 201 and handed.int_at("id") != id
  expect ints_in(handed, ["pantry_id", "lot_id", "grams"]) == [2, 5, 16_000]
  expect amounts_in(handed) == [8, 0, 8, 0]
  expect amounts_in(bank.coordinator.get("/claims/{id}")) == [12, 4, 0, 8]
  expect north.share().int_at("used_grams") == 8000 and bank.cases_left(5) == 0
  (id, handed)
}

fn repeat_the_handover(bank: FoodBank, north: Pantry, east: Pantry, norths: Int, first: Reply) {
  again = hand_over(bank.coordinator.with_header("idempotency-key", "k"), norths, 2)
  expect again.status() == 201 and again.body == first.body
  expect listed(bank.coordinator, "/claims?lot_id=5").size == 2
  expect outcome(hand_over(bank.coordinator, norths, 2)) == "nothing_waiting"
  expect outcome(pick_up(bank.warehouse, norths, 1)) == "over_claim"

  path = "/claims/{first.int_at("id")}"
  expect east.manager.get(path).body == first.body and north.manager.get(path).status() == 404
}

fn refuse_bad_handovers(bank: FoodBank, east: Pantry, norths: Int, easts: Int) {
  cora = bank.coordinator
  expect outcome(hand_over(cora, easts, 2)) == "same_pantry"
  expect outcome(hand_over(cora, norths, 1)) == "same_pantry"
  expect hand_over(cora, easts, 99).status() == 404 and hand_over(cora, 9999, 1).status() == 404
  for body in [`{}`, `{"pantry_id":1,"cases":8}`] {
    expect cora.post("/claims/{easts}/handover", body).status() == 400
  }

  for client in [bank.warehouse, admin(), east.manager] {
    expect hand_over(client, easts, 1).status() == 403
  }

  expect amounts_in(cora.get("/claims/{easts}")) == [8, 0, 8, 0]
}

// Returns the id of Westside's claim.
fn hand_on_to_westside(bank: FoodBank, easts: Int) -> Int {
  _ = set_share(bank.coordinator, 3, 50_000)
  _ = pick_up(bank.warehouse, easts, 3)
  handed = hand_over(bank.coordinator, easts, 3)
  expect handed.status() == 201 and amounts_in(handed) == [5, 0, 5, 0]

  _ = pick_up(bank.warehouse, handed.int_at("id"), 2)
  expect recipients(bank)
    == ["Northside [12, 4, 0, 8]", "Eastside [8, 3, 0, 5]", "Westside [5, 2, 3, 0]"]
  handed.int_at("id")
}

// Returns the id of Northside's new claim.
fn hand_back_twice_at_once(bank: FoodBank, wests: Int) -> Int {
  replies = tasks.map_index(2, _ => hand_over(bank.coordinator, wests, 1))
  expect replies.map(outcome).sorted() == ["nothing_waiting", "ok"]
  handed = replies.first_where(reply => reply.end is :status(201)) else panic("one gets 201")
  expect amounts_in(handed) == [3, 0, 3, 0]
  expect listed(bank.coordinator, "/claims?lot_id=5").size == 4 and bank.cases_left(5) == 0
  expect recipients(bank)
    == ["Northside [15, 4, 3, 8]", "Eastside [8, 3, 0, 5]", "Westside [5, 2, 0, 3]"]
  handed.int_at("id")
}

fn cancel_what_came_back(bank: FoodBank, north: Pantry, id: Int) {
  canceled = cancel(north.manager, id)
  expect canceled.status() == 200 and amounts_in(canceled) == [3, 0, 0, 3]
  expect bank.cases_left(5) == 3
}

fn find_lots_however_they_were_typed(bank: FoodBank) {
  products = ["Trader Joe’s hummus", "Peanut  butter", "Ready–to–eat 12” pizza", "χυμός"]
  expect products.map(product => bank.add_lot(10, product: product)) == [6, 7, 8, 9]

  for (words, id) in [
    ("joe's", 6),
    ("peanut butter", 7),
    (" peanut butter", 7),
    ("peanut butter\n", 7),
    ("peanut\u{a0}butter", 7),
    (`ready-to-eat 12"`, 8),
    ("ΧΥΜΟΣ", 9),
  ] {
    found = bank.warehouse.get("/lots?search={words.percent_encode()}")
    expect ints_in(found, ["items.size", "items.0.id"]) == [1, id]
    expect found.text_at("items.0.product") == products[id - 6]
  }

  expect found_by(bank, "jalapeno ") == [2]
}

fn find_either_apostrophe(bank: FoodBank) {
  salsa = `{"product":"Trader Joe's salsa","source":"Bob’s Mill","cases":10,"case_grams":1000}`
  expect bank.warehouse.post("/lots", salsa).int_at("id") == 10
  expect found_by(bank, "JOE’S") == [10, 6] and found_by(bank, "bob's  mill") == [10]
  for words in ["joes", "peanutbutter"] { expect found_by(bank, words).is_empty() }
  expect bank.warehouse.get("/lots?search=%20%20").status() == 400
}

fn refuse_to_cancel_part_of_a_claim(bank: FoodBank, north: Pantry) {
  id = north.reserve(6, 10)
  for body in [`{"cases": 1}`, `[]`, "junk"] {
    expect north.manager.post("/claims/{id}/cancel", body).status() == 400
  }

  expect amounts_in(north.manager.get("/claims/{id}")) == [10, 0, 10, 0] and bank.cases_left(6) == 0
  expect north.manager.post("/claims/9999/cancel", `{"cases": 1}`).status() == 400
  expect cancel(north.manager, 9999).status() == 404

  canceled = north.manager.post("/claims/{id}/cancel", `{}`)
  expect canceled.status() == 200 and amounts_in(canceled) == [10, 0, 0, 10]
  expect outcome(cancel(north.manager, id)) == "nothing_waiting"
}

fn refuse_to_end_a_token_for_a_day(bank: FoodBank) {
  for method in ["POST", "DELETE"] {
    expect admin().call(method, "/accounts/3/token", `{"days": 1}`).status() == 400
  }

  expect bank.warehouse.get("/me").int_at("id") == 3
}

// Sends two copies of a request while the claim is canceled, and then a third. Returns the new
// claim's id.
fn retry_during_cancellation(north: Pantry, claim_id: Int, send: concurrent fn() -> Reply) -> Int {
  (canceled, copies) =
    tasks.all(() => cancel(north.manager, claim_id), () => tasks.map_index(2, _ => send()))
  third = send()
  expect canceled.status() == 200 and third.status() == 201
  for reply in copies {
    expect (reply.status() == 201 and reply.body == third.body) or outcome(reply) == "over_share"
  }

  third.int_at("id")
}

// Returns the id of Northside's waiting claim.
fn retry_a_claim_during_a_cancellation(bank: FoodBank, north: Pantry) -> Int {
  _ = set_share(bank.coordinator, north.id, 11_000)
  first = north.reserve(7, 3)
  expect north.remaining_grams() == 0

  manager = north.manager.with_header("idempotency-key", "claim lot 7")
  id = retry_during_cancellation(north, first, () => claim_cases(manager, 7, 3))
  expect listed(north.manager, "/claims?lot_id=7&waiting=true") == [id] and bank.cases_left(7) == 7
  id
}

fn retry_a_handover_during_a_cancellation(
  bank: FoodBank,
  north: Pantry,
  east: Pantry,
  norths: Int,
) {
  easts = east.reserve(8, 3)
  coordinator = bank.coordinator.with_header("idempotency-key", "hand over lot 8")
  id = retry_during_cancellation(north, norths, () => hand_over(coordinator, easts, north.id))
  expect listed(bank.coordinator, "/claims?lot_id=8") == [id, easts] and bank.cases_left(7) == 10
  expect north.share().int_at("used_grams") == 11_000
}
