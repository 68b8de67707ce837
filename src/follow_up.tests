import json
import keys
import server/scenarios
import ./scene { FoodBank, Pantry, fake_keys, pantry_body, pick_up, recall, report, with_server }

with scenarios
with Keys, keys.KeyChecks = fake_keys()

fn tally(told: ReasonCount, cases: [CaseCount; 4]) -> Tally {
  [held_cases, destroyed_cases, returned_cases, given_out_cases] = cases
  Tally { reasons_told: told, held_cases, destroyed_cases, returned_cases, given_out_cases }
}

// The lot has two reasons.
fn progress(collected: Int, standing: Tally) -> (Status, Int) {
  found = assess(2, collected, standing)
  (found.status, found.unaccounted_cases)
}

expect progress(0, tally(0, [0, 0, 0, 0])) == (:untold, 0)
expect progress(6, tally(1, [0, 1, 2, 3])) == (:untold, 0)
expect progress(6, tally(1, [1, 0, 0, 0])) == (:untold, 5)
expect progress(7, tally(2, [0, 1, 2, 3])) == (:open, 1)
expect progress(6, tally(2, [1, 9, 0, 0])) == (:open, 0)
expect progress(6, tally(2, [0, 1, 2, 3])) == (:settled, 0)
expect progress(0, tally(2, [0, 0, 0, 1])) == (:settled, 0)

// Lot 1 has 30 cases, and was recalled for a wrong label. North, pantry 1, claimed five and
// collected two. East, pantry 2, collected 20. West, pantry 3, has no claim and no manager.
fn with_recalled_lot(scene: fn(FoodBank, Pantry)) {
  with_server(() => {
    bank = FoodBank()
    (north, east) = (bank.add_pantry("North", share: 9000), bank.add_pantry("East", share: 20_000))
    _ = bank.coordinator.post("/pantries", pantry_body("West"))
    lot = bank.add_lot(30)
    _ = pick_up(bank.warehouse, north.reserve(lot, 5), 2)
    _ = pick_up(bank.warehouse, east.reserve(lot, 20), 20)
    _ = recall(bank.coordinator, lot, "Wrong label")
    scene(bank, east)
  })
}

// Returns each recipient's name, status and unaccounted cases.
fn listed_statuses(bank: FoodBank, lot: Int) -> List<Text> {
  list = json.parse(bank.coordinator.get("/lots/{lot}/recipients").body)
  list.at("recipients").items().map(row => {
    shown = row.at("follow_up")
    "{row.at("name").text()} {shown.at("status").text()} {shown.at("unaccounted_cases").int()}"
  })
}

// Returns the cases held, destroyed, returned, given out and unaccounted.
fn listed_totals(bank: FoodBank, lot: Int) -> List<Int> {
  list = bank.coordinator.get("/lots/{lot}/recipients")
  kinds = ["held", "destroyed", "returned", "given_out", "unaccounted"]
  kinds.map(kind => list.int_at("totals.{kind}_cases"))
}

test "a recipient is open until its report accounts for every case and holds none" {
  with_recalled_lot((bank, east) => {
    expect report(east.manager, 1, east.id, told: 1, cases: [12, 0, 0, 5]).status() == 201
    expect listed_statuses(bank, lot: 1) == ["East open 3", "North untold 2"]

    expect report(east.manager, 1, east.id, told: 1, cases: [0, 10, 5, 5]).status() == 201
    expect listed_statuses(bank, lot: 1) == ["East settled 0", "North untold 2"]
    expect bank.cases_left(1) == 5  // The returned cases aren't put back.
  })
}

// North holds more than it collected, East is clear, and West has destroyed a case.
fn report_for_everyone(bank: FoodBank) {
  for (pantry_id, cases) in [(1, [5, 0, 0, 0]), (2, [0, 10, 5, 5]), (3, [0, 1, 0, 0])] {
    expect report(bank.warehouse, 1, pantry_id, 1, cases).status() == 201
  }
}

test "cases that were never recorded as collected count in the totals, and change no claim" {
  with_recalled_lot((bank, _) => {
    report_for_everyone(bank)
    expect listed_statuses(bank, lot: 1) == ["East settled 0", "North open 0", "West settled 0"]
    expect listed_totals(bank, lot: 1) == [5, 11, 5, 5, 0]

    list = bank.coordinator.get("/lots/1/recipients")
    expect list.int_at("recipients.1.collected_cases") == 2
    expect list.int_at("recipients.1.waiting_cases") == 3
    expect list.int_at("recipients.2.claimed_cases") == 0
  })
}

test "a new reason leaves each recipient untold until it has heard, and a repeated one doesn't" {
  with_recalled_lot((bank, east) => {
    report_for_everyone(bank)
    earlier = listed_statuses(bank, lot: 1)
    expect recall(bank.coordinator, 1, "Wrong label").status() == 200
    expect listed_statuses(bank, lot: 1) == earlier

    _ = recall(bank.coordinator, 1, "Listeria")
    expect listed_statuses(bank, lot: 1) == ["East untold 0", "North untold 0", "West untold 0"]
    expect listed_totals(bank, lot: 1) == [5, 11, 5, 5, 0]

    for (told, status) in [(1, "untold"), (2, "settled")] {
      expect report(bank.coordinator, 1, east.id, told, [0, 10, 5, 5]).status() == 201
      expect listed_statuses(bank, lot: 1)[0] == "East {status} 0"
    }
  })
}
