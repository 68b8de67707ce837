// What the tests share. They run the real server beside an empty database, on a simulated network
// and a clock that starts on Monday 2027-03-01, just after 09:00 UTC.
import json
import keys { FakeKeys }
import sql
import tasks
import server/db { Schema }
import server/scenarios { Reply, TestClient, as_user, kill, start, wait }
import server/test_db
import ./database
import ./main

const admin_token: Str = "the admin's token for tests"

// The test database accepts any client, so its password is empty.
pub fn fake_keys() -> FakeKeys {
  FakeKeys.with_keys([("DATABASE_URL", "".bytes), ("ADMIN_TOKEN", admin_token.bytes)])
}

pub fn with_server(scene: fn()) { test_db.run(main.main, database.Migrations.steps, scene) }

// Changes the database's zone as README.md says to.
pub fn move_to_zone(name: Str) {
  kill()
  statement: Sql = "update time_zone set name = {name}"
  with db.Pool = db.new_pool(), db.Db = test_db.of_scene() {
    _ = db.must_change(db.unchecked(statement))
  }

  start(["TIME_ZONE={name}"])
}

pub fn with_token(name: Str, token: Str) -> TestClient {
  as_user(name).with_header("authorization", "Bearer {token}")
}

pub fn admin() -> TestClient { with_token("admin", admin_token) }

// Adds an account, and returns a client who is signed in to it.
fn add_account(name: Str, body: Str) -> TestClient {
  id = admin().post("/accounts", body).int_at("id")
  with_token(name, admin().post("/accounts/{id}/token", "").text_at("token"))
}

pub fn add_staff(name: Str, role: Str) -> TestClient {
  add_account(name, json.object().put("name", name).put("role", role).finish())
}

pub fn add_manager(name: Str, pantry_id: Int) -> TestClient {
  body = json.object().put("name", name).put("role", "manager").put("pantry_id", pantry_id)
  add_account(name, body.finish())
}

pub fn pantry_body(name: Str, phone: Str = "555-0100") -> Text {
  json.object().put("name", name).put("contact_name", "{name}'s cook").put("phone", phone).finish()
}

pub data FoodBank { coordinator: TestClient, warehouse: TestClient }

pub fn FoodBank.new() -> FoodBank {
  FoodBank {
    coordinator: add_staff("cora", "coordinator"),
    warehouse: add_staff("wes", "warehouse"),
  }
}

pub data Pantry { id: Int, manager: TestClient }

pub fn FoodBank.add_pantry(self, name: Str, share: Int? = none) -> Pantry {
  id = @coordinator.post("/pantries", pantry_body(name)).int_at("id")
  if share is some(grams) { expect set_share(@coordinator, id, grams).status() == 200 }
  Pantry { id, manager: add_manager("{name}'s manager", id) }
}

pub fn lot_body(product: Str, cases: Int, case_grams: Int, source: Str = "Hill Farm") -> Text {
  json.object()
    .put("product", product)
    .put("source", source)
    .put("cases", cases)
    .put("case_grams", case_grams)
    .finish()
}

pub fn FoodBank.add_lot(self, cases: Int, case_grams: Int = 1000, product: Str = "Beans") -> Int {
  @warehouse.post("/lots", lot_body(product, cases, case_grams)).int_at("id")
}

pub fn FoodBank.cases_left(self, lot_id: Int) -> Int {
  @warehouse.get("/lots/{lot_id}").int_at("cases_left")
}

pub fn recall(client: TestClient, lot_id: Int, reason: Str = "Listeria") -> Reply {
  client.post("/lots/{lot_id}/recall", json.object().put("reason", reason).finish())
}

pub fn reasons_in(reply: Reply, path: Str = "recall_reasons") -> List<Text> {
  json.decode<List<Text>>(reply.json_at(path))
}

pub fn set_share(client: TestClient, pantry_id: Int, grams: Int) -> Reply {
  client.put("/pantries/{pantry_id}/share", json.object().put("weekly_grams", grams).finish())
}

pub fn Pantry.share(self) -> Reply { @manager.get("/pantries/{@id}/share") }

pub fn Pantry.remaining_grams(self) -> Int { @share().int_at("remaining_grams") }

pub fn claim_cases(client: TestClient, lot_id: Int, cases: Int) -> Reply {
  client.post("/claims", json.object().put("lot_id", lot_id).put("cases", cases).finish())
}

// Makes a claim that has to succeed, and returns its id.
pub fn Pantry.reserve(self, lot_id: Int, cases: Int) -> Int {
  claim_cases(@manager, lot_id, cases).int_at("id")
}

pub fn pick_up(client: TestClient, claim_id: Int, cases: Int) -> Reply {
  client.post("/claims/{claim_id}/pickups", json.object().put("cases", cases).finish())
}

pub fn cancel(client: TestClient, claim_id: Int) -> Reply {
  client.post("/claims/{claim_id}/cancel", "")
}

pub fn hand_over(client: TestClient, claim_id: Int, pantry_id: Int) -> Reply {
  client.post("/claims/{claim_id}/handover", json.object().put("pantry_id", pantry_id).finish())
}

// Returns a claim's cases, and how many are collected, waiting and canceled.
pub fn amounts_in(reply: Reply) -> List<Int> {
  ["cases", "collected_cases", "waiting_cases", "canceled_cases"].map(name => reply.int_at(name))
}

pub fn write_off(client: TestClient, lot_id: Int, cases: Int, reason: Str = "Crushed") -> Reply {
  body = json.object().put("cases", cases).put("reason", reason)
  client.post("/lots/{lot_id}/write-offs", body.finish())
}

// The cases are those held, destroyed, returned and given out.
pub fn report_body(pantry_id: Int, told: Int, cases: [Int; 4], note: Str? = none) -> Text {
  body = json.object()
    .put("pantry_id", pantry_id)
    .put("reasons_told", told)
    .put("held_cases", cases[0])
    .put("destroyed_cases", cases[1])
    .put("returned_cases", cases[2])
    .put("given_out_cases", cases[3])
  if note is some(text) { body.put("note", text).finish() } else { body.finish() }
}

pub fn report(
  client: TestClient,
  lot_id: Int,
  pantry_id: Int,
  told: Int,
  cases: [Int; 4],
  note: Str? = none,
) -> Reply {
  client.post("/lots/{lot_id}/reports", report_body(pantry_id, told, cases, note))
}

// Returns "ok", or the code of a 409.
pub fn outcome(reply: Reply) -> Text {
  if reply.status() is 200 | 201 { return "ok" }
  expect reply.status() == 409
  reply.text_at("code")
}

// Returns one field of each item in a list, by following its pages to the end.
pub fn listed(client: TestClient, path: Str, field: Str = "id") -> List<Int> {
  var values = List<Int>(), target = copy path
  loop {
    page = json.parse(client.get(target).body)
    for item in page.at("items").items() { values.push(item.at(field).int()) }
    next = page.at("next").opt_text() else return values
    target = "{path}{if path.has('?') { "&" } else { "?" }}after={next}"
  }
}

pub fn found_by(bank: FoodBank, words: Str) -> List<Int> {
  listed(bank.warehouse, "/lots?search={words.percent_encode()}")
}

// Locks a lot while `act(0)` and then `act(1)` start, so that each has read all that it can before
// either may change the lot. Few simulated orders get there.
pub fn queue_for_lot(lot_id: Int, act: concurrent fn(Int) -> Text) -> List<Text> {
  (_, outcomes) = tasks.all(
    () => hold_lot(lot_id, 300ms),
    () => tasks.map_index(2, place => {
      wait(100ms * (place + 1))
      act(place)
    }),
  )

  outcomes
}

// Has the coordinator's recall begin its transaction, and holds it up at the check of their token,
// before it reaches the lot, while `overtake` runs. Returns the recall's reply and then the other.
pub fn FoodBank.overtake_recall(
  self,
  lot_id: Int,
  overtake: concurrent fn() -> Reply,
) -> (Reply, Reply) {
  id = @coordinator.get("/me").int_at("id")
  (_, recalled, other) = tasks.all(
    () => hold_locks("select pg_advisory_xact_lock(hashtextextended('token', {id}))", 500ms),
    () => {
      wait(100ms)
      recall(@coordinator, lot_id)
    },
    () => {
      wait(200ms)
      overtake()
    },
  )

  (recalled, other)
}

pub type Table = account | pantry | share | lot | write_off | later_reason | claim | pickup | report

// Returns a snapshot of every table's rows, to compare with a later one.
pub fn saved_rows(except: [Table] = []) -> List<List<Text?>> {
  test_db.rows("""
    select 'account', account::text from account
    union select 'pantry', pantry::text from pantry
    union select 'share', share::text from share
    union select 'lot', lot::text from lot
    union select 'write_off', write_off::text from write_off
    union select 'later_reason', later_reason::text from later_reason
    union select 'claim', claim::text from claim
    union select 'pickup', pickup::text from pickup
    union select 'report', report::text from report
    order by 1, 2
    """)
    .filter(row => not except.any(left_out => row[0] == left_out.name))
}

pub fn time_in(reply: Reply, path: Str) -> Moment { json.decode<Moment>(reply.json_at(path)) }

pub fn hold_lot(id: Int, duration: Duration) {
  hold_locks("select id from lot where id = {id} for update", duration)
}

// Keeps the locks that a statement takes, as a slow transaction would.
pub fn hold_locks(statement: Sql, duration: Duration) {
  until = Clock.now() + duration
  with db.Pool = db.new_pool(), db.Db = test_db.of_scene() {
    // A transaction can't sleep, but each of its statements takes a little simulated time.
    db.transaction(
      tx => while Clock.now() < until { _ = tx.execute_and_count(db.unchecked(statement)) }
    )
  }
}
