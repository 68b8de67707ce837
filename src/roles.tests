// README.md's table of who may use each route, tried as every role, and as each loses its token.
import keys
import sql
import tasks
import server/scenarios { TestClient, anonymous, fill_in_path, served_routes, wait }
import server/test_db
import ./access { Role }
import ./scene {
  FoodBank, add_manager, add_staff, admin, cancel, claim_cases, fake_keys, hand_over, hold_locks,
  lot_body, pantry_body, pick_up, recall, report, report_body, saved_rows, with_server, write_off,
}

with scenarios
with Keys, keys.KeyChecks = fake_keys()

data Job { method: Text, path: Text, body: Text = "", roles: List<Role> }

const everyone: List<Role> = [:manager, :warehouse, :coordinator, :admin]
const staff: List<Role> = [:warehouse, :coordinator, :admin]

// In this order, each works for the roles that it lists. Account 5 is a spare, and lot 2 is
// recalled.
fn jobs() -> List<Job> {
  [
    Job("GET /me", everyone),
    Job("GET /accounts", [:admin]),
    Job("POST /accounts", [:admin], `{"name":"a","role":"warehouse"}`),
    Job("POST /accounts/5/token", [:admin]),
    Job("DELETE /accounts/5/token", [:admin]),
    Job("GET /pantries", everyone),
    Job("GET /pantries/1", everyone),
    Job("POST /pantries", [:coordinator], pantry_body("South")),
    Job("PUT /pantries/1", [:coordinator], pantry_body("Northside")),
    Job("GET /pantries/1/share", everyone),
    Job("PUT /pantries/1/share", [:coordinator], `{"weekly_grams":8000}`),
    Job("GET /lots", everyone),
    Job("GET /lots/1", everyone),
    Job("POST /lots", [:warehouse], lot_body("Rice", 5, 1000)),
    Job("GET /claims", everyone),
    Job("GET /claims/1", everyone),
    Job("POST /claims", [:manager], `{"lot_id":1,"cases":1}`),
    Job("GET /claims/1/pickups", everyone),
    Job("POST /claims/1/pickups", [:warehouse], `{"cases":1}`),
    Job("POST /claims/1/cancel", everyone),
    Job("POST /claims/2/handover", [:coordinator], `{"pantry_id":2}`),
    Job("GET /lots/1/write-offs", staff),
    Job("POST /lots/1/write-offs", [:warehouse], `{"cases":1,"reason":"Mold"}`),
    Job("GET /lots/1/recipients", staff),
    Job("POST /lots/1/recall", staff, `{"reason":"Glass"}`),
    Job("GET /call-sheet", everyone),
    Job("GET /lots/2/reports", everyone),
    Job("POST /lots/2/reports", everyone, report_body(1, told: 1, cases: [1, 0, 0, 0])),
  ]
}

fn Job.new(route: Str, roles: List<Role>, body: Str = "") -> Job {
  (method, path) = route.cut(' ')
  Job { method, path: path else panic("a route has a path"), body, roles }
}

fn Job.status_for(self, client: TestClient) -> Int { client.call(@method, @path, @body).status() }

// Sets up what the jobs need, and passes on a client who has the role.
fn as_role(role: Role, scene: fn(TestClient)) {
  with_server(() => {
    bank = FoodBank()
    north = bank.add_pantry("North", share: 9000)
    _ = add_staff("spare", "warehouse")
    _ = bank.add_pantry("East", share: 9000)
    lot = bank.add_lot(7)
    for _ in 0..2 { _ = north.reserve(lot, 2) }
    _ = recall(bank.warehouse, bank.add_lot(5))
    scene(match role {
      :manager => north.manager
      :warehouse => bank.warehouse
      :coordinator => bank.coordinator
      :admin => admin()
    })
  })
}

test "each role can do its own job, and no other" {
  role = each(Role.all)
  as_role(role, client => {
    for job in jobs() {
      expect job.status_for(anonymous()) == 401
      if job.roles.has(role) {
        expect job.status_for(client) is 200 | 201 | 204
      } else {
        expect job.status_for(client) == 403
      }
    }
  })
}

test "the jobs include every route that writes" {
  with_server(() => {
    for (method, pattern) in served_routes().filter(route => route.0 != "GET") {
      paths = fill_in_path(pattern, ["1", "2", "5"])
      expect jobs().any(job => job.method == method and paths.has(job.path))
    }
  })
}

// Each of these asks for something that the job's route wouldn't do.
fn Job.bad_bodies(self) -> List<Text> {
  fields = if @body.is_empty() { `{` } else { "{@body.trim_suffix(`}`)}," }
  [fields + `"only":1}`, fields + `"only":null}`, `[]`, `null`, `1`, `""`, `{}{}`, "junk", " "]
}

test "every write refuses a body that it wouldn't carry out, before it looks for any row" {
  role = each(Role.all)
  as_role(role, client => {
    for job in jobs().filter(job => job.method != "GET" and job.roles.has(role)) {
      rows_before = saved_rows()
      to_nowhere = job.path.split('/').map(word => if word.to_int() is none { word } else { "99" })
      for path in [copy job.path, to_nowhere.join("/")] {
        for body in job.bad_bodies() { expect client.call(job.method, path, body).status() == 400 }
      }

      expect saved_rows() == rows_before
      body = if job.body.is_empty() { " \{ }\n" } else { job.body }
      expect client.call(job.method, job.path, body).status() is 200 | 201 | 204
    }
  })
}

test "a write's 403 comes before its 413" {
  with_server(() => {
    bank = FoodBank()
    too_long = " ".repeat(100_000)
    expect bank.coordinator.post("/lots", too_long).status() == 403
    expect bank.warehouse.post("/lots", too_long).status() == 413
  })
}

// The query selects one account's id from each row.
fn expect_accounts(query: Sql, clients: [TestClient]) {
  expect test_db.rows(query).map(row => row[0]?.to_int() else panic("the row has no account"))
    == clients.map(client => client.get("/me").int_at("id"))
}

test "each record is saved with the account that made it" {
  with_server(() => {
    bank = FoodBank()
    north = bank.add_pantry("North", share: 9000)
    dock = [bank.warehouse, add_staff("will", "warehouse")]
    managers = [north.manager, add_manager("deputy", north.id)]

    // Colleagues take turns, so an account that's copied from the lot or the claim is noticed.
    for (one, other) in [(0, 1), (1, 0)] {
      lot = dock[one].post("/lots", lot_body("Rice", 5, 1000)).int_at("id")
      id = claim_cases(managers[one], lot, 2).int_at("id")
      _ = pick_up(dock[other], id, 1)
      _ = cancel(managers[other], id)
      _ = write_off(dock[other], lot, 1)
      _ = recall(dock[other], lot, "Glass")
      _ = recall([bank.coordinator, admin()][one], lot, "Listeria")
      _ = report([managers[other], admin()][one], lot, north.id, told: 1, cases: [1, 0, 0, 0])
    }

    expect_accounts("select recorded_by from lot order by id", dock)
    expect_accounts("select claimed_by from claim order by id", managers)
    expect_accounts("select recorded_by from pickup order by id", dock.reversed())
    expect_accounts("select canceled_by from claim order by id", managers.reversed())
    expect_accounts("select written_off_by from write_off order by id", dock.reversed())
    expect_accounts("select recalled_by from lot order by id", dock.reversed())
    expect_accounts("select given_by from later_reason order by id", [bank.coordinator, admin()])
    expect_accounts("select reported_by from report order by id", [managers[1], admin()])
  })
}

test "both sides of a handover are saved with its coordinator's account" {
  with_server(() => {
    bank = FoodBank()
    (north, south) = (bank.add_pantry("North", share: 9000), bank.add_pantry("South", share: 9000))
    _ = hand_over(bank.coordinator, north.reserve(bank.add_lot(5), 2), south.id)

    expect_accounts("select claimed_by from claim order by id", [north.manager, bank.coordinator])
    expect_accounts("select canceled_by from claim where id = 1", [bank.coordinator])
  })
}

// The admin's request that ends a token.
data Ending { method: Text, account_id: Int }

fn Ending.send(self) {
  expect admin().call(@method, "/accounts/{@account_id}/token", "").status() is 201 | 204
}

// Runs a scene for each write that a stored token allows, and each way for that token to end.
fn with_each_write_and_ending(scene: fn(TestClient, Job, Ending)) {
  role = each(Role.manager, :warehouse, :coordinator)
  job = each(jobs().filter(job => job.method != "GET" and job.roles.has(role)))
  method = each("POST", "DELETE")
  as_role(role, client => {
    scene(client, job, Ending { method, account_id: client.get("/me").int_at("id") })
  })
}

test "no write is saved if its token ends while its body arrives" {
  set_time_limit(5m)
  with_each_write_and_ending((client, job, ending) => {
    rows_before = saved_rows(except: [:account])
    with_body = Job { ..job, body: if job.body.is_empty() { `{}` } else { job.body } }
    (status, _) = tasks.all(
      () => with_body.status_for(client.with_slow_body(1s)),
      () => {
        wait(500ms)
        ending.send()
      },
    )

    expect status == 401 and saved_rows(except: [:account]) == rows_before
  })
}

test "no write that's waiting for a lock is saved once its token has ended" {
  set_time_limit(5m)
  with_each_write_and_ending((client, job, ending) => {
    rows_before = saved_rows(except: [:account])
    (_, status, rows_once_ended) = tasks.all(
      () => hold_locks("lock table pantry, share, lot in exclusive mode", 300ms),
      () => {
        wait(100ms)
        job.status_for(client)
      },
      () => {
        wait(200ms)
        ending.send()
        saved_rows(except: [:account])
      },
    )

    expect saved_rows(except: [:account]) == rows_once_ended
    expect if rows_once_ended == rows_before { status == 401 } else { status is 200 | 201 }
  })
}
