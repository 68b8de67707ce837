// A write that's sent again with its Idempotency-Key gets its first reply, and is saved once.
import keys
import tasks
import server/scenarios { Reply, TestClient, kill, move_clock, start }
import server/test_db
import ./scene {
  FoodBank, Pantry, add_manager, admin, cancel, claim_cases, fake_keys, hand_over, listed, lot_body,
  outcome, pantry_body, pick_up, recall, report, saved_rows, set_share, with_server, with_token,
  write_off,
}

with scenarios
with Keys, keys.KeyChecks = fake_keys()

// Every write that takes a key. `is_advised` marks those for which README.md says to send one, and
// `can_repeat` those that a second key would save again.
table Write    | is_advised: Bool | can_repeat: Bool {
  new_lot      | true             | true
  new_claim    | true             | true
  handover     | true             | false
  pickup       | true             | true
  write_off    | true             | true
  report       | true             | true
  cancellation | false            | false
  recall       | false            | false
  new_pantry   | false            | false
  rename       | false            | false
  share        | false            | false
  new_account  | false            | true
}

// Every write but a new lot is refused here. North and South have spent their shares on claims 1
// and 2, which took all of lot 1. East is pantry 3, and lot 2 has 12 cases.
fn with_no_room(scene: fn(FoodBank, Pantry)) {
  with_server(() => {
    bank = FoodBank()
    (north, south) = (bank.add_pantry("North", share: 6000), bank.add_pantry("South", share: 6000))
    _ = bank.add_pantry("East", share: 6000)
    (lot, _) = (bank.add_lot(12), bank.add_lot(12))
    for pantry in [north, south] { _ = pantry.reserve(lot, 6) }
    scene(bank, north)
  })
}

// Sends the request that allows this write. If the write can repeat, there's room for two.
fn Write.make_room(self, bank: FoodBank, north: Pantry) {
  reply = match self {
    :new_lot => return
    :new_claim | :handover | :write_off => cancel(north.manager, 1)
    :pickup | :cancellation => hand_over(bank.coordinator, 1, 3)  // This adds claim 3.
    :report => recall(bank.coordinator, 1)
    :recall => bank.warehouse.post("/lots", lot_body("Peas", 1, 1))
    :new_pantry | :rename => bank.coordinator.put("/pantries/1", pantry_body("Northside"))
    :share | :new_account => bank.coordinator.post("/pantries", pantry_body("West"))
  }

  expect reply.status() is 200 | 201
}

fn with_room_for(write: Write, scene: fn(FoodBank, Pantry)) {
  with_no_room((bank, north) => {
    write.make_room(bank, north)
    scene(bank, north)
  })
}

fn with_key(client: TestClient, key: Str?) -> TestClient {
  client.with_header("idempotency-key", key else return client)
}

fn Write.send(self, bank: FoodBank, north: Pantry, key: Str? = "k") -> Reply {
  (cora, wes) = (with_key(bank.coordinator, key), with_key(bank.warehouse, key))
  manager = with_key(north.manager, key)
  match self {
    :new_lot => wes.post("/lots", lot_body("Rice", 2, 1000))
    :new_claim => claim_cases(manager, 2, 3)
    :handover => hand_over(cora, 2, north.id)
    :pickup => pick_up(wes, 3, 2)
    :write_off => write_off(wes, 1, 2)
    :report => report(manager, 1, north.id, told: 1, cases: [2, 0, 0, 0], note: "Set aside")
    :cancellation => cancel(wes, 3)
    :recall => recall(cora, 3)
    :new_pantry => cora.post("/pantries", pantry_body("North"))
    :rename => cora.put("/pantries/2", pantry_body("North"))
    :share => set_share(cora, 4, 1)
    :new_account =>
      with_key(admin(), key).post("/accounts", `{"name":"a","role":"manager","pantry_id":4}`)
  }
}

fn Write.status(self) -> Int {
  if self is :cancellation | :recall | :rename | :share { 200 } else { 201 }
}

fn Write.times_saved(self) -> Int {
  test_db.rows(match self {
    :new_lot => "select id from lot where product = 'Rice'"
    :new_claim | :handover => "select id from claim where id > 2"
    :pickup => "select id from pickup"
    :write_off => "select id from write_off"
    :report => "select id from report"
    :cancellation => "select id from claim where id = 3 and canceled_cases > 0"
    :recall => "select id from lot where recalled_at is not null"
    :new_pantry | :rename => "select id from pantry where name = 'North'"
    :share => "select pantry_id from share where weekly_grams = 1"
    :new_account => "select id from account where name = 'a'"
  }).size
}

// A claim and a handover also have to move their cases and their weight once.
fn Write.expect_saved_once(self, bank: FoodBank, north: Pantry) {
  expect @times_saved() == 1
  (waiting, cases_left, used_grams) = match self {
    :new_claim => ([3, 6, 0], [9, 6], 3000)
    :handover => ([6, 0, 0], [12, 6], 6000)
    else => return
  }

  expect listed(bank.warehouse, "/claims", "waiting_cases") == waiting
  expect listed(bank.warehouse, "/lots", "cases_left") == cases_left
  expect north.share().int_at("used_grams") == used_grams
}

// Sends the write again, and expects its first reply and no change.
fn Write.expect_replayed(self, bank: FoodBank, north: Pantry, first: Reply) {
  rows_before = saved_rows()
  again = @send(bank, north)
  expect first.status() == @status() and again.status() == @status() and again.body == first.body
  expect saved_rows() == rows_before
}

test "a retry gets the first reply, even after a restart and most of a day" {
  write = each(Write.all)
  with_room_for(write, (bank, north) => {
    first = write.send(bank, north)
    kill()
    move_clock(23h + 50m)
    start([])

    write.expect_replayed(bank, north, first)
    write.expect_saved_once(bank, north)
    if write.can_repeat {
      expect write.send(bank, north, key: "another").status() == 201 and write.times_saved() == 2
    }
  })
}

test "a retry gets the first reply after its lot is recalled, with or without a restart" {
  (write, is_restarted) = (each(Write.all), each(false, true))
  with_room_for(write, (bank, north) => {
    first = write.send(bank, north)
    for lot in [1, 2] {
      expect recall(bank.coordinator, lot, "Glass").status() == 200
    }

    if is_restarted {
      kill()
      start([])
    }

    write.expect_replayed(bank, north, first)
  })
}

// If this were refused, the warehouse would believe that the pantry doesn't have the food.
test "a pickup that's retried after a recall is confirmed, and listed once" {
  with_room_for(:pickup, (bank, north) => {
    first = Write.pickup.send(bank, north)
    expect recall(bank.coordinator, 1).status() == 200

    Write.pickup.expect_replayed(bank, north, first)
    expect bank.warehouse.get("/lots/1/recipients").int_at("recipients.0.collected_cases") == 2
  })
}

fn with_new_token(client: TestClient) -> TestClient {
  id = client.get("/me").int_at("id")
  with_token("renewed", admin().post("/accounts/{id}/token", "").text_at("token"))
}

test "a retry with the account's new token is recorded once" {
  write = each(Write.all.filter(write => write != :new_account))  // The admin's token is a setting.
  with_room_for(write, (bank, north) => {
    first = write.send(bank, north)
    renewed = FoodBank {
      coordinator: with_new_token(bank.coordinator),
      warehouse: with_new_token(bank.warehouse),
    }

    write.expect_replayed(
      renewed,
      Pantry { ..north, manager: with_new_token(north.manager) },
      first,
    )
    expect write.times_saved() == 1
  })
}

test "a key is for one body, byte for byte, and belongs to one account" {
  with_server(() => {
    bank = FoodBank()
    (east, lot) = (bank.add_pantry("Eastside", share: 9000), bank.add_lot(10))
    manager = with_key(east.manager, "k")
    body = `{"lot_id":1,"cases":2}`
    first = manager.post("/claims", body)
    expect first.status() == 201

    for other_body in [`{"cases":2,"lot_id":1}`, `{"lot_id":1,"cases":3}`] {
      expect outcome(manager.post("/claims", other_body)) == "key_reused"
    }

    again = manager.post("/claims", body)
    expect again.status() == 201 and again.body == first.body

    colleagues = with_key(add_manager("deputy", east.id), "k").post("/claims", body)
    expect colleagues.status() == 201 and colleagues.int_at("id") != first.int_at("id")
    expect bank.cases_left(lot) == 6
  })
}

test "a retry that overtakes its first try is recorded once" {
  write = each(Write.all.filter(write => write.is_advised))
  with_room_for(write, (bank, north) => {
    ids = simulate(only: [], () => tasks.map_index(2, _ => write.send(bank, north).int_at("id")))
    expect ids[0] == ids[1]
    write.expect_saved_once(bank, north)
  })
}

// The write is saved whole or not at all, and its retry leaves it saved once.
fn expect_safe_under_faults(write: Write) {
  with_room_for(write, (bank, north) => {
    rows_before = saved_rows()
    expect simulate(() => write.send(bank, north)).end is not :status(409)
    rows_between = saved_rows()

    expect write.send(bank, north).status() == 201
    write.expect_saved_once(bank, north)
    expect rows_between == rows_before or rows_between == saved_rows()
  })
}

// A test only tries so many faults, so the two writes that take both locks have one each.
test "whatever fails, a claim that's sent again with its key is made once" {
  expect_safe_under_faults(:new_claim)
}

test "whatever fails, a handover that's sent again with its key is made once" {
  expect_safe_under_faults(:handover)
}

test "whatever fails, any other write that's sent again with its key is recorded once" {
  expect_safe_under_faults(
    each(Write.all.filter(write => write.is_advised and write is not :new_claim | :handover))
  )
}

test "two copies of a claim that race the cancellation that makes room get one reply" {
  with_server(() => {
    bank = FoodBank()
    (north, lot) = (bank.add_pantry("North", share: 3000), bank.add_lot(10))
    id = north.reserve(lot, 3)
    manager = with_key(north.manager, "k")

    (_, copies) = simulate(
      only: [],
      () => tasks.all(
        () => cancel(north.manager, id),
        () => tasks.map_index(2, _ => claim_cases(manager, lot, 3)),
      ),
    )

    third = claim_cases(manager, lot, 3)
    expect third.status() == 201 and bank.cases_left(lot) == 7
    for reply in copies {
      expect reply.body == third.body or outcome(reply) == "over_share"
    }
  })
}

test "copies of any write that race what allows it get its first reply, or the plain refusal" {
  set_time_limit(5m)
  write = each(Write.all.filter(write => write != :new_lot))  // Nothing stands in a new lot's way.
  with_no_room((bank, north) => {
    refused = write.send(bank, north, key: none)
    expect refused.status() is 404 | 409
    (_, copies) = simulate(
      only: [],
      () => tasks.all(
        () => write.make_room(bank, north),
        () => tasks.map_index(3, _ => write.send(bank, north)),
      ),
    )

    last = write.send(bank, north)
    expect last.status() == write.status()
    for reply in copies {
      expect [last, refused].any(one => reply.status() == one.status() and reply.body == one.body)
    }

    write.expect_saved_once(bank, north)
  })
}
