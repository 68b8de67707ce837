// README.md's example, carried on through more recalls, a search and some write-offs.
import keys
import tasks
import server/scenarios { Reply }
import server/test_db
import ./scene {
  FoodBank, Pantry, admin, cancel, claim_cases, fake_keys, listed, outcome, pick_up, reasons_in,
  recall, time_in, with_server, write_off,
}

with scenarios
with Keys, keys.KeyChecks = fake_keys()

test "three lots go from their arrival to their recall" {
  set_time_limit(2m)
  with_server(() => {
    bank = FoodBank()
    north = bank.add_pantry("Northside", share: 100_000)
    spinach = bank.add_lot(40, case_grams: 4500, product: "Spinach")
    _ = pick_up(bank.warehouse, north.reserve(spinach, 10), 6)
    _ = recall(bank.warehouse, spinach, "Listeria")

    recall_spinach_again(bank, north)
    record_and_find_peppers(bank)
    write_off_crushed_peppers(bank, north)
    refuse_bad_write_offs(bank, north)
    write_off_canceled_peppers(bank, north)
    recall_peppers_twice_at_once(bank)
    claim_and_write_off_beans_at_once(bank, north)
    claim_beans_during_their_recall(bank, north)
  })
}

fn ints_in(reply: Reply, paths: [Str]) -> List<Int> { paths.map(path => reply.int_at(path)) }

fn recall_spinach_again(bank: FoodBank, north: Pantry) {
  earlier = bank.warehouse.get("/lots/1/recipients")
  both: List<Text> = ["Listeria", "Undeclared peanuts"]
  for reason in both.reversed() {
    reply = recall(bank.coordinator, 1, reason)
    expect reply.status() == 200 and reasons_in(reply) == both
    expect reply.text_at("recall_reason") == "Listeria"
    expect reply.text_at("recalled_at") == earlier.text_at("lot.recalled_at")
  }

  expect reasons_in(north.manager.get("/lots/1")) == both
  list = bank.warehouse.get("/lots/1/recipients")
  expect reasons_in(list, "lot.recall_reasons") == both
  expect list.json_at("recipients") == earlier.json_at("recipients")
}

fn record_and_find_peppers(bank: FoodBank) {
  lot = bank.warehouse.post(
    "/lots",
    `{"product":"Jalapeño peppers","source":"Cafe Verde","cases":20,"case_grams":1000}`,
  )
  expect reasons_in(lot).is_empty() and ints_in(lot, ["id", "written_off_cases"]) == [2, 0]

  for words in ["jalapeno", "JALAPEÑO", "café"] {
    found = bank.warehouse.get("/lots?search={words.percent_encode()}")
    expect ints_in(found, ["items.size", "items.0.id"]) == [1, 2]
    expect found.text_at("items.0.product") == "Jalapeño peppers"
  }
}

fn write_off_crushed_peppers(bank: FoodBank, north: Pantry) {
  expect north.reserve(2, 12) == 2
  with_key = bank.warehouse.with_header("idempotency-key", "k")
  first = write_off(with_key, 2, 5, "Crushed")
  expect first.status() == 201 and ints_in(first, ["id", "lot_id", "cases"]) == [1, 2, 5]
  expect first.text_at("reason") == "Crushed"
  expect first.text_at("written_off_at").starts_with("2027-03-01T09:")

  again = write_off(with_key, 2, 5, "Crushed")
  expect again.status() == 201 and again.body == first.body
  lot = bank.warehouse.get("/lots/2")
  expect ints_in(lot, ["cases", "written_off_cases", "cases_left"]) == [20, 5, 3]
  expect north.share().int_at("used_grams") == 12_000
}

fn refuse_bad_write_offs(bank: FoodBank, north: Pantry) {
  expect outcome(write_off(bank.warehouse, 2, 4)) == "not_enough_stock"
  expect outcome(claim_cases(north.manager, 2, 4)) == "not_enough_stock"
  expect write_off(bank.warehouse, 2, 0).status() == 400
  expect write_off(bank.warehouse, 2, 1, reason: " ").status() == 400
  for client in [bank.coordinator, admin(), north.manager] {
    expect write_off(client, 2, 1).status() == 403
  }

  expect write_off(bank.warehouse, 99, 1).status() == 404
  expect outcome(write_off(bank.warehouse, 1, 31)) == "recalled"
  expect bank.cases_left(2) == 3
}

fn write_off_canceled_peppers(bank: FoodBank, north: Pantry) {
  expect pick_up(bank.warehouse, 2, 7).int_at("id") == 2
  expect test_db.rows("select id from pickup where id = 2 and recorded_by = 3").size == 1
  expect cancel(north.manager, 2).status() == 200 and bank.cases_left(2) == 8

  expect write_off(bank.warehouse, 2, 8, "Mold").status() == 201
  expect ints_in(bank.warehouse.get("/lots/2"), ["written_off_cases", "cases_left"]) == [13, 0]
  expect listed(north.manager, "/lots?available=true").is_empty()

  list = bank.coordinator.get("/lots/2/write-offs")
  expect ints_in(list, ["items.size", "items.0.cases", "items.1.cases"]) == [2, 5, 8]
  expect list.text_at("items.0.reason") == "Crushed" and list.text_at("items.1.reason") == "Mold"
  expect north.manager.get("/lots/2/write-offs").status() == 403
  expect north.share().int_at("used_grams") == 7000
}

fn recall_peppers_twice_at_once(bank: FoodBank) {
  statuses = tasks.all(
    () => recall(bank.warehouse, 2, "Salmonella").status(),
    () => recall(bank.coordinator, 2, "Glass").status(),
  )

  lot = bank.warehouse.get("/lots/2")
  expect statuses == (200, 200) and reasons_in(lot).sorted() == ["Glass", "Salmonella"]
  expect lot.text_at("recall_reason") == reasons_in(lot)[0]

  list = bank.warehouse.get("/lots/2/recipients")
  expect list.status() == 200 and list.int_at("recipients.size") == 1
  names = ["claimed_cases", "collected_cases", "collected_grams", "waiting_cases", "canceled_cases"]
  expect names.map(name => list.int_at("recipients.0.{name}")) == [12, 7, 7000, 0, 5]
}

fn claim_and_write_off_beans_at_once(bank: FoodBank, north: Pantry) {
  expect bank.add_lot(3) == 3
  (claimed, written_off) = tasks.all(
    () => outcome(claim_cases(north.manager, 3, 2)),
    () => outcome(write_off(bank.warehouse, 3, 2)),
  )

  expect [claimed, written_off].sorted() == ["not_enough_stock", "ok"] and bank.cases_left(3) == 1
}

fn claim_beans_during_their_recall(bank: FoodBank, north: Pantry) {
  (recalled, claimed) = bank.overtake_recall(3, () => claim_cases(north.manager, 3, 1))
  expect claimed.status() == 201
  expect time_in(recalled, "recalled_at") >= time_in(claimed, "claimed_at")

  list = bank.warehouse.get("/lots/3/recipients")
  expect list.int_at("recipients.0.waiting_cases") == 3 - list.int_at("lot.written_off_cases")
}
