// Runs generated steps on the server and on a plain model, and compares them after each. The model
// is written from the rules, and shares no code with the server.
import json
import keys
import tasks
import server/scenarios { TestClient, day, move_clock }
import ./scene {
  FoodBank, Pantry, cancel, claim_cases, fake_keys, hand_over, listed, outcome, pick_up,
  queue_for_lot, recall, reasons_in, report, set_share, with_server, write_off,
}

with scenarios
with Keys, keys.KeyChecks = fake_keys()

// There are two pantries and two lots, and they're small, so that a few steps reach each limit.
type Index = Int where 0 <= it <= 1
type Few = Int where 1 <= it <= 4
type Recent = Int where 0 <= it <= 2  // 0 is the latest claim.
type UpToTwo = Int where 0 <= it <= 2

type Danger = glass | listeria | peanuts

const lot_cases = 6
const case_grams = [1000, 1500]
const first_share = 6000

type Step =
  | reserve(pantry: Index, lot: Index, cases: Few)
  | collect(which: Recent, cases: Few)
  | give_up(which: Recent)
  | pass_on(which: Recent, pantry: Index)
  | spoil(lot: Index, cases: Few)
  | change_share(pantry: Index, kilograms: Few)
  | recall_lot(lot: Index, danger: Danger)
  | tell(Said)
  | next_week

// A report. Its cases are those held, destroyed, returned and given out.
data Said { pantry: Index, lot: Index, told: UpToTwo, cases: [UpToTwo; 4] }

type Steps = List<Step> where it.size <= 24

data Entry {
  pantry: Index,
  lot: Index,
  week: Int,
  cases: Int,
  collected: Int = 0,
  canceled: Int = 0,
}

data Model {
  week: Int = 0,
  shares: List<Int> = [first_share, first_share],
  reasons: List<List<Text>> = [[], []],
  entries: List<Entry> = [],
  write_offs: List<List<Int>> = [[], []],
  reports: List<Said> = [],
}

fn Entry.waiting(self) -> Int { @cases - @collected - @canceled }

fn Model.is_recalled(self, lot: Index) -> Bool { not @reasons[lot].is_empty() }

fn Model.cases_left(self, lot: Index) -> Int {
  lot_cases
    - @write_offs[lot].sum()
    - @entries.filter(entry => entry.lot == lot).sum(entry => entry.cases - entry.canceled)
}

fn Model.used_grams(self, pantry: Index) -> Int {
  @entries
    .filter(entry => entry.pantry == pantry and entry.week == @week and not @is_recalled(entry.lot))
    .sum(entry => (entry.cases - entry.canceled) * case_grams[entry.lot])
}

fn Model.reserve(edit self, pantry: Index, lot: Index, cases: Int) -> Text {
  if @is_recalled(lot) { return "recalled" }
  if cases > @cases_left(lot) { return "not_enough_stock" }
  if @used_grams(pantry) + cases * case_grams[lot] > @shares[pantry] { return "over_share" }
  @entries.push(Entry { pantry, lot, week: @week, cases })
  "ok"
}

fn Model.collect(edit self, at: Int, cases: Int) -> Text {
  if @is_recalled(@entries[at].lot) { return "recalled" }
  if cases > @entries[at].waiting() { return "over_claim" }
  @entries[at].collected += cases
  "ok"
}

fn Model.give_up(edit self, at: Int) -> Text {
  waiting = @entries[at].waiting()
  if @is_recalled(@entries[at].lot) { return "recalled" }
  if waiting == 0 { return "nothing_waiting" }
  @entries[at].canceled += waiting
  "ok"
}

fn Model.pass_on(edit self, at: Int, pantry: Index) -> Text {
  (lot, cases) = (@entries[at].lot, @entries[at].waiting())
  if pantry == @entries[at].pantry { return "same_pantry" }
  if @is_recalled(lot) { return "recalled" }
  if cases == 0 { return "nothing_waiting" }
  if @used_grams(pantry) + cases * case_grams[lot] > @shares[pantry] { return "over_share" }
  @entries[at].canceled += cases
  @entries.push(Entry { pantry, lot, week: @week, cases })
  "ok"
}

fn Model.spoil(edit self, lot: Index, cases: Int) -> Text {
  if @is_recalled(lot) { return "recalled" }
  if cases > @cases_left(lot) { return "not_enough_stock" }
  @write_offs[lot].push(cases)
  "ok"
}

fn Model.tell(edit self, said: Said) -> Text {
  if not @is_recalled(said.lot) { return "not_recalled" }
  if said.told > @reasons[said.lot].size { return "unknown_reason" }
  if said.cases.sum() > lot_cases { return "over_lot" }
  @reports.push(said)
  "ok"
}

data Progress { as_json: Text, at_risk: Int, is_settled: Bool }

// Returns none unless the lot is recalled, and the pantry is one of its recipients.
fn Model.progress(self, pantry: Index, lot: Index) -> Progress? {
  own = @entries.filter(entry => entry.pantry == pantry and entry.lot == lot)
  reports = @reports.filter(said => said.pantry == pantry and said.lot == lot)
  if not @is_recalled(lot) or (own.is_empty() and reports.is_empty()) { return none }

  standing = reports.last() else Said { pantry, lot, told: 0, cases: [0, 0, 0, 0] }
  missing = max(own.sum(entry => entry.collected) - standing.cases.sum(), 0)
  at_risk = standing.cases[0] + missing
  has_heard = standing.told == @reasons[lot].size
  as_json = json.object()
    .put("reasons_told", standing.told)
    .put("held_cases", standing.cases[0])
    .put("destroyed_cases", standing.cases[1])
    .put("returned_cases", standing.cases[2])
    .put("given_out_cases", standing.cases[3])
    .put("unaccounted_cases", missing)
    .put("status", if not has_heard { "untold" } else if at_risk > 0 { "open" } else { "settled" })
    .finish()
  Progress { as_json, at_risk, is_settled: has_heard and at_risk == 0 }
}

// Returns the place of a recent claim, or none if there aren't that many.
fn Model.find(self, which: Recent) -> Size? { Size.of(@entries.size - 1 - which) }

// Returns the step's outcome. `seen` is the model that it was chosen from, and numbers its claims.
fn Model.apply(edit self, step: Step, seen: Model) -> Text {
  match step {
    :reserve(pantry, lot, cases) => return @reserve(pantry, lot, cases)
    :collect(which, cases) => return @collect(seen.find(which) else return "skipped", cases)
    :give_up(which) => return @give_up(seen.find(which) else return "skipped")
    :pass_on(which, pantry) => return @pass_on(seen.find(which) else return "skipped", pantry)
    :spoil(lot, cases) => return @spoil(lot, cases)
    :change_share(pantry, kilograms) => @shares[pantry] = kilograms * 1000
    :recall_lot(lot, danger) => _ = @reasons[lot].push_unique(danger.name)
    :tell(said) => return @tell(said)
    :next_week => @week += 1
  }

  "ok"
}

// Takes the step on the server. Rows are numbered from 1, so each id is one more than its place in
// the model.
fn send(step: Step, seen: Model, bank: FoodBank, pantries: [Pantry]) -> Text {
  outcome(match step {
    :reserve(pantry, lot, cases) => claim_cases(pantries[pantry].manager, lot + 1, cases)
    :collect(which, cases) => {
      at = seen.find(which) else return "skipped"
      pick_up(bank.warehouse, at + 1, cases)
    }
    :give_up(which) => {
      at = seen.find(which) else return "skipped"
      cancel(pantries[seen.entries[at].pantry].manager, at + 1)
    }
    :pass_on(which, pantry) => {
      at = seen.find(which) else return "skipped"
      hand_over(bank.coordinator, at + 1, pantry + 1)
    }
    :spoil(lot, cases) => write_off(bank.warehouse, lot + 1, cases)
    :change_share(pantry, kilograms) => set_share(bank.coordinator, pantry + 1, kilograms * 1000)
    :recall_lot(lot, danger) => recall(bank.warehouse, lot + 1, danger.name)
    :tell(said) => {
      [held, destroyed, returned, given_out] = said.cases
      cases: [Int; 4] = [held, destroyed, returned, given_out]
      report(pantries[said.pantry].manager, said.lot + 1, said.pantry + 1, said.told, cases)
    }
    :next_week => {
      move_clock(day * 7)
      return "ok"
    }
  })
}

fn compare_lot(model: Model, bank: FoodBank, lot: Index) {
  list = bank.warehouse.get("/lots/{lot + 1}/recipients")
  expect list.int_at("lot.cases_left") == model.cases_left(lot)
  expect list.int_at("lot.written_off_cases") == model.write_offs[lot].sum()
  expect reasons_in(list, "lot.recall_reasons") == model.reasons[lot]

  entries = model.entries.filter(entry => entry.lot == lot)
  reporters = model.reports.filter(said => said.lot == lot).map(said => said.pantry)
  expect list.int_at("recipients.size")
    == Set.of(entries.map(entry => entry.pantry) + reporters).size
  for at in 0..list.int_at("recipients.size") {
    pantry_id = list.int_at("recipients.{at}.pantry_id")
    own = entries.filter(entry => entry.pantry + 1 == pantry_id)
    expect list.int_at("recipients.{at}.claimed_cases") == own.sum(entry => entry.cases)
    expect list.int_at("recipients.{at}.collected_cases") == own.sum(entry => entry.collected)
    expect list.int_at("recipients.{at}.waiting_cases") == own.sum(entry => entry.waiting())
    expect list.int_at("recipients.{at}.canceled_cases") == own.sum(entry => entry.canceled)
    expect list.int_at("recipients.{at}.collected_grams")
      == own.sum(entry => entry.collected * case_grams[lot])
    if model.progress(pantry_id - 1, lot) is some(progress) {
      expect list.json_at("recipients.{at}.follow_up") == progress.as_json
    }
  }
}

fn Model.unsettled(self, pantry: Index) -> List<(Int, Progress)> {
  var found = List<(Int, Progress)>()
  for lot in 0..2 {
    if @progress(pantry, lot) is some(progress) and not progress.is_settled {
      found.push((lot + 1, progress))
    }
  }

  found
}

fn Model.at_risk(self, pantry: Index) -> Int {
  @unsettled(pantry).sum(((_, progress)) => progress.at_risk)
}

fn compare_sheet(model: Model, client: TestClient, visible: [Index]) {
  sheet = client.get("/call-sheet")
  called = visible
    .filter(pantry => not model.unsettled(pantry).is_empty())
    .sorted_by(pantry => -model.at_risk(pantry))
  expect sheet.int_at("pantries.size") == called.size

  var named = Set<Int>()
  for at, pantry in called {
    expect sheet.int_at("pantries.{at}.pantry_id") == pantry + 1
    expect sheet.int_at("pantries.{at}.cases_at_risk") == model.at_risk(pantry)
    expect sheet.int_at("pantries.{at}.lots.size") == model.unsettled(pantry).size
    for place, (lot_id, progress) in model.unsettled(pantry) {
      expect sheet.int_at("pantries.{at}.lots.{place}.lot_id") == lot_id
      expect sheet.json_at("pantries.{at}.lots.{place}.follow_up") == progress.as_json
      _ = named.add(lot_id)
    }
  }

  expect List.filled_by(sheet.int_at("lots.size"), at => sheet.int_at("lots.{at}.id"))
    == named.keys().sorted()
}

// Returns the ids of the claims that pass a test, newest first.
fn Model.ids_where(self, wanted: fn(Entry) -> Bool) -> List<Int> {
  List.filled_by(@entries.size, at => at + 1).filter(id => wanted(@entries[id - 1])).reversed()
}

fn compare_lists(model: Model, bank: FoodBank, pantries: [Pantry]) {
  expect listed(bank.warehouse, "/claims?waiting=true")
    == model.ids_where(entry => entry.waiting() > 0 and not model.is_recalled(entry.lot))

  for index in 0..2 {
    expect listed(bank.warehouse, "/claims?lot_id={index + 1}")
      == model.ids_where(entry => entry.lot == index)
    expect listed(pantries[index].manager, "/claims")
      == model.ids_where(entry => entry.pantry == index)
    expect listed(bank.warehouse, "/lots/{index + 1}/write-offs", "cases")
      == model.write_offs[index]
    expect listed(bank.warehouse, "/lots/{index + 1}/reports", "pantry_id")
      == model.reports.filter(said => said.lot == index).map(said => said.pantry + 1)
    compare_sheet(model, pantries[index].manager, [index])
  }

  for at, entry in model.entries {
    expect listed(bank.warehouse, "/claims/{at + 1}/pickups", "cases").sum() == entry.collected
  }
}

fn compare_totals(model: Model, bank: FoodBank, pantries: [Pantry]) {
  for index in 0..2 {
    compare_lot(model, bank, index)
    share = pantries[index].share()
    expect share.int_at("used_grams") == model.used_grams(index)
    expect share.int_at("weekly_grams") == model.shares[index]
  }

  compare_sheet(model, bank.warehouse, [0, 1])
}

// Takes the steps one at a time, and passes on where they lead.
fn play(steps: [Step], finish: fn(Model, FoodBank, [Pantry])) {
  with_server(() => {
    bank = FoodBank()
    pantries = ["North", "South"].map(name => bank.add_pantry(name, share: first_share))
    for grams in case_grams { _ = bank.add_lot(lot_cases, grams) }

    var model = Model {}
    for step in steps {
      expect send(step, model, bank, pantries) == model.apply(step, model)
      compare_totals(model, bank, pantries)
    }

    finish(model, bank, pantries)
  })
}

// Random steps soon recall both lots, so each run begins with claims for them to act on.
test "the server agrees with a plain model" (first: Few, second: Few, steps: Steps) {
  set_time_limit(5m)
  opening: List<Step> = [:reserve(0, 0, first), :reserve(1, 0, second), :reserve(0, 1, 1)]
  play(opening + steps, compare_lists)
}

// Few random reports settle a pantry, so these runs begin with two that do.
const both_settled: List<Step> = [
  :reserve(0, 0, 3),
  :collect(0, 2),
  :recall_lot(0, :listeria),
  :tell(Said { pantry: 0, lot: 0, told: 1, cases: [0, 1, 1, 0] }),
  :tell(Said { pantry: 1, lot: 0, told: 1, cases: [0, 0, 0, 1] }),
]

test "the server agrees with a plain model after a recall is settled" (steps: Steps) {
  set_time_limit(5m)
  play(both_settled + steps, compare_lists)
}

// North has claimed three of the first lot's six cases, with half of its share. Each of these can
// change what another of them is answered.
const rivals: List<Step> = [
  :reserve(0, 0, 2),
  :reserve(0, 0, 4),
  :reserve(0, 1, 2),
  :reserve(1, 0, 2),
  :collect(0, 2),
  :give_up(0),
  :pass_on(0, 1),
  :spoil(0, 2),
  :change_share(0, 4),
  :recall_lot(0, :listeria),
  :recall_lot(0, :glass),
  :tell(Said { pantry: 0, lot: 0, told: 1, cases: [0, 1, 0, 0] }),
]

// Returns the model after two steps, if taking them in this order gives these outcomes, and leaves
// the first lot with these reasons.
fn explain(seen: Model, steps: [Step], outcomes: [Text], reasons: [Text]) -> Model? {
  var model = copy seen
  for at, step in steps {
    if model.apply(step, seen) != outcomes[at] { return none }
  }

  if model.reasons[0] != reasons { return none }
  model
}

// `overlap` is given a way to take either step, and returns their outcomes.
fn race(steps: [Step], overlap: fn(concurrent fn(Int) -> Text) -> List<Text>) {
  play([:reserve(0, 0, 3)], (seen, bank, pantries) => {
    outcomes = overlap(at => send(steps[at], seen, bank, pantries))
    reasons = reasons_in(bank.warehouse.get("/lots/1"))
    model = explain(seen, steps, outcomes, reasons)
      else explain(seen, steps.reversed(), outcomes.reversed(), reasons)
    compare_totals(model else panic("neither order gives these outcomes"), bank, pantries)
  })
}

test "any two steps at once end as if one had come first" {
  set_time_limit(5m)
  first = each(0..rivals.size)
  steps = [rivals[first], rivals[each(first..rivals.size)]]
  race(steps, take_step => simulate(only: [], () => tasks.map_index(2, at => take_step(at))))
}

test "any two steps that find the lot locked end as if one had come first" {
  set_time_limit(5m)
  race([each(rivals), each(rivals)], take_step => queue_for_lot(1, at => take_step(at)))
}
