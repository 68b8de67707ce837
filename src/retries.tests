// A lot, claim, handover, pickup, write-off or report that's sent again with its Idempotency-Key is
// recorded once.
import keys
import tasks
import server/scenarios { Reply, TestClient, kill, move_clock, start }
import server/test_db
import ./scene {
  FoodBank, Pantry, admin, cancel, claim_cases, fake_keys, hand_over, listed, lot_body, outcome,
  pantry_body, pick_up, recall, report, report_body, with_server, with_token, write_off,
}

with scenarios
with Keys, keys.KeyChecks = fake_keys()

type Write = new_lot | new_claim | new_pickup | new_write_off | new_report

// Lot 1 and claim 1 have room for each write many times over, so only its key can stop a second.
// Lot 2 is recalled.
fn with_room(scene: fn(FoodBank, Pantry)) {
  with_server(() => {
    bank = FoodBank()
    north = bank.add_pantry("North", share: 90_000)
    _ = north.reserve(bank.add_lot(50), 20)
    _ = recall(bank.warehouse, bank.add_lot(50))
    scene(bank, north)
  })
}

fn Write.send(self, bank: FoodBank, pantry: Pantry, key: Str = "k") -> Reply {
  warehouse = bank.warehouse.with_header("idempotency-key", key)
  match self {
    :new_lot => warehouse.post("/lots", lot_body("Rice", 2, 1000))
    :new_claim => claim_cases(pantry.manager.with_header("idempotency-key", key), 1, 2)
    :new_pickup => pick_up(warehouse, 1, 2)
    :new_write_off => write_off(warehouse, 1, 2)
    :new_report => report(warehouse, 2, pantry.id, told: 1, cases: [2, 0, 0, 0], note: "Set aside")
  }
}

fn Write.times_saved(self) -> Int {
  match self {
    :new_lot => test_db.rows("select id from lot where cases = 2").size
    :new_claim => test_db.rows("select id from claim where cases = 2").size
    :new_pickup => test_db.rows("select id from pickup where cases = 2").size
    :new_write_off => test_db.rows("select id from write_off where cases = 2").size
    :new_report => test_db.rows("select id from report").size
  }
}

test "a retry gets the first reply, even after a restart and most of a day" {
  write = each(Write.all)
  with_room((bank, north) => {
    first = write.send(bank, north)
    kill()
    move_clock(23h + 50m)
    start([])

    again = write.send(bank, north)
    expect again.status() == 201 and again.body == first.body and write.times_saved() == 1
    expect write.send(bank, north, key: "another").status() == 201 and write.times_saved() == 2
  })
}

test "a retry that overtakes its first try is recorded once" {
  write = each(Write.all)
  with_room((bank, north) => {
    ids = simulate(only: [], () => tasks.map_index(2, _ => write.send(bank, north).int_at("id")))
    expect ids[0] == ids[1] and write.times_saved() == 1
  })
}

test "whatever fails, a claim that's sent again with its key is made once" {
  with_server(() => {
    bank = FoodBank()
    (north, lot) = (bank.add_pantry("North", share: 9000), bank.add_lot(5))
    manager = north.manager.with_header("idempotency-key", "k")

    expect simulate(() => claim_cases(manager, lot, 2)).end is not :status(409)
    expect claim_cases(manager, lot, 2).status() == 201
    expect bank.cases_left(lot) == 3 and north.remaining_grams() == 7000
  })
}

test "whatever fails, any other write that's sent again with its key is recorded once" {
  write = each(Write.new_lot, :new_pickup, :new_write_off, :new_report)
  with_room((bank, north) => {
    expect simulate(() => write.send(bank, north)).end is not :status(409)
    expect write.send(bank, north).status() == 201 and write.times_saved() == 1
  })
}

test "whatever fails, a handover is saved whole or not at all, and its retry confirms it" {
  with_room((bank, _) => {
    south = bank.add_pantry("South", share: 90_000)
    coordinator = bank.coordinator.with_header("idempotency-key", "k")

    _ = simulate(() => hand_over(coordinator, 1, south.id))
    expect listed(bank.warehouse, "/claims?waiting=true", "waiting_cases") == [20]
    expect bank.cases_left(1) == 30

    expect hand_over(coordinator, 1, south.id).status() == 201
    expect listed(bank.warehouse, "/claims", "waiting_cases") == [20, 0]
  })
}

test "a handover that's retried after a recall and a restart gets its first reply" {
  with_room((bank, _) => {
    south = bank.add_pantry("South", share: 90_000)
    coordinator = bank.coordinator.with_header("idempotency-key", "k")
    first = hand_over(coordinator, 1, south.id)
    _ = recall(bank.warehouse, 1)
    kill()
    start([])

    again = hand_over(coordinator, 1, south.id)
    expect again.status() == 201 and again.body == first.body
  })
}

// If this were refused, the warehouse would believe that the pantry doesn't have the food.
test "a pickup that's retried after a recall is confirmed, and listed once" {
  with_room((bank, north) => {
    first = Write.new_pickup.send(bank, north)
    expect recall(bank.coordinator, 1).status() == 200

    again = Write.new_pickup.send(bank, north)
    expect again.status() == 201 and again.body == first.body
    expect bank.warehouse.get("/lots/1/recipients").int_at("recipients.0.collected_cases") == 2
  })
}

test "a retry with the account's new token is recorded once" {
  write = each(Write.all)
  with_room((bank, north) => {
    first = write.send(bank, north)
    again = write.send(
      FoodBank { ..bank, warehouse: with_new_token(bank.warehouse) },
      Pantry { ..north, manager: with_new_token(north.manager) },
    )

    expect again.status() == 201 and again.body == first.body and write.times_saved() == 1
  })
}

fn with_new_token(client: TestClient) -> TestClient {
  id = client.get("/me").int_at("id")
  with_token("renewed", admin().post("/accounts/{id}/token", "").text_at("token"))
}

test "two copies of a claim that race the cancellation that makes room get one reply" {
  with_server(() => {
    bank = FoodBank()
    (north, lot) = (bank.add_pantry("North", share: 3000), bank.add_lot(10))
    id = north.reserve(lot, 3)
    manager = north.manager.with_header("idempotency-key", "k")

    (_, copies) = simulate(
      only: [],
      () => tasks.all(
        () => cancel(north.manager, id),
        () => tasks.map_index(2, _ => claim_cases(manager, lot, 3)),
      ),
    )

    third = claim_cases(manager, lot, 3)
    expect third.status() == 201
    for reply in copies {
      expect reply.body == third.body or outcome(reply) == "over_share"
    }
  })
}

data Ask { client: TestClient, method: Text, path: Text, body: Text }

fn Ask.new(client: TestClient, route: Str, body: Str = "") -> Ask {
  (method, path) = route.cut(' ')
  Ask { client, method, path: path else panic("a route has a path"), body }
}

fn Ask.send(self) -> Reply { @client.call(@method, @path, @body) }

// Every write that takes a key and can be refused, which leaves out a new lot.
type Refusable =
  | new_claim
  | handover
  | write_off
  | report
  | pickup
  | cancellation
  | recall
  | new_pantry
  | rename
  | share
  | new_account

// Returns the write, and another request without which it's refused. Pantries 1 and 2 have spent
// their shares on claims 1 and 2, which took all of lot 1.
fn Refusable.with_remedy(self, bank: FoodBank, north: Pantry) -> (Ask, Ask) {
  (cora, wes) = (bank.coordinator, bank.warehouse)
  make_room = Ask(north.manager, "POST /claims/1/cancel")
  add_claim_3 = Ask(cora, "POST /claims/1/handover", `{"pantry_id":3}`)
  add_pantry_4 = Ask(cora, "POST /pantries", pantry_body("West"))
  free_name = Ask(cora, "PUT /pantries/1", pantry_body("Northside"))
  recall_1 = Ask(cora, "POST /lots/1/recall", `{"reason":"Glass"}`)
  match self {
    :new_claim => (Ask(north.manager, "POST /claims", `{"lot_id":2,"cases":3}`), make_room)
    :handover => (Ask(cora, "POST /claims/2/handover", `{"pantry_id":1}`), make_room)
    :write_off => (Ask(wes, "POST /lots/1/write-offs", `{"cases":1,"reason":"Mold"}`), make_room)
    :report => (Ask(wes, "POST /lots/1/reports", report_body(1, 1, [0, 0, 0, 0])), recall_1)
    :pickup => (Ask(wes, "POST /claims/3/pickups", `{"cases":1}`), add_claim_3)
    :cancellation => (Ask(wes, "POST /claims/3/cancel"), add_claim_3)
    :recall => (
      Ask(cora, "POST /lots/3/recall", `{"reason":"Glass"}`),
      Ask(wes, "POST /lots", lot_body("Rice", 1, 1)),
    )
    :new_pantry => (Ask(cora, "POST /pantries", pantry_body("North")), free_name)
    :rename => (Ask(cora, "PUT /pantries/2", pantry_body("North")), free_name)
    :share => (Ask(cora, "PUT /pantries/4/share", `{"weekly_grams":1}`), add_pantry_4)
    :new_account =>
      (Ask(admin(), "POST /accounts", `{"name":"a","role":"manager","pantry_id":4}`), add_pantry_4)
  }
}

test "copies of any write that race what allows it get its first reply, or the plain refusal" {
  set_time_limit(5m)
  kind = each(Refusable.all)
  with_server(() => {
    bank = FoodBank()
    (north, south) = (bank.add_pantry("North", share: 3000), bank.add_pantry("South", share: 3000))
    _ = bank.add_pantry("East", share: 3000)
    (lot, _) = (bank.add_lot(6), bank.add_lot(6))
    for pantry in [north, south] { _ = pantry.reserve(lot, 3) }

    (write, remedy) = kind.with_remedy(bank, north)
    refused = write.send()
    expect refused.status() is 404 | 409
    keyed = Ask { ..write, client: write.client.with_header("idempotency-key", "k") }
    (remedied, copies) = simulate(
      only: [],
      () => tasks.all(() => remedy.send(), () => tasks.map_index(3, _ => keyed.send())),
    )

    last = keyed.send()
    expect remedied.status() is 200 | 201 and last.status() is 200 | 201
    for reply in copies { expect reply.body == last.body or reply.body == refused.body }
  })
}
