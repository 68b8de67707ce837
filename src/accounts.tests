import keys
import tasks
import server/scenarios { anonymous, wait }
import ./scene {
  FoodBank, add_staff, admin, claim_cases, fake_keys, hold_lot, lot_body, recall, with_server,
  with_token,
}

with scenarios
with Keys, keys.KeyChecks = fake_keys()

test "only a known token signs in" {
  with_server(() => {
    expect admin().get("/me").text_at("role") == "admin"
    expect anonymous().get("/me").status() == 401
    expect with_token("stranger", "a token that was never issued").get("/me").status() == 401
  })
}

test "only the admin manages accounts" {
  with_server(() => {
    bank = FoodBank()
    expect bank.coordinator.get("/me").text_at("role") == "coordinator"
    expect admin().get("/accounts").text_at("items.0.name") == "cora"

    for client in [bank.coordinator, bank.warehouse, bank.add_pantry("North").manager] {
      expect client.get("/accounts").status() == 403
      expect client.post("/accounts", `{"name":"wes","role":"warehouse"}`).status() == 403
      expect client.post("/accounts/2/token", "").status() == 403
      expect client.delete("/accounts/2/token").status() == 403
    }
  })
}

test "a token stops working when it's replaced or revoked" {
  with_server(() => {
    first = add_staff("wes", "warehouse")
    second = with_token("wes", admin().post("/accounts/2/token", "").text_at("token"))
    expect first.get("/me").status() == 401 and second.get("/me").status() == 200

    expect admin().delete("/accounts/2/token").status() == 204
    expect second.get("/me").status() == 401
  })
}

test "revoking a token leaves everyone else signed in" {
  with_server(() => {
    clients = ["ann", "bo", "cy"].map(name => add_staff(name, "warehouse"))
    expect admin().delete("/accounts/3/token").status() == 204
    expect clients.map(client => client.get("/me").status()) == [200, 401, 200]
  })
}

test "ADMIN_TOKEN is the only way to be the admin" {
  with_server(() => {
    expect admin().post("/accounts", `{"name":"eve","role":"admin"}`).status() == 400
    expect admin().post("/accounts/1/token", "").status() == 404
  })
}

test "a name can't be blank" {
  with_server(() => {
    expect admin().post("/accounts", `{"name":" ","role":"warehouse"}`).status() == 400
  })
}

test "a manager belongs to a pantry that exists, and staff belong to none" {
  with_server(() => {
    north = FoodBank().add_pantry("North")
    expect north.manager.get("/me").int_at("pantry_id") == north.id

    expect admin().post("/accounts", `{"name":"a","role":"manager"}`).status() == 400
    expect admin().post("/accounts", `{"name":"a","role":"warehouse","pantry_id":1}`).status()
      == 400
    expect admin().post("/accounts", `{"name":"a","role":"manager","pantry_id":9}`).status() == 409
  })
}

// After a longer wait the library notices first. It answers 503, and the retry then gets 401.
test "a request whose token is revoked while its body arrives isn't saved" {
  (delay, status) = each((1s, 401), (10s, 503))
  with_server(() => {
    bank = FoodBank()
    (slow, _) = tasks.all(
      () => bank.warehouse.with_slow_body(delay).post("/lots", lot_body("Rice", 5, 1000)),
      () => {
        wait(500ms)
        admin().delete("/accounts/3/token")
      },
    )

    expect slow.status() == status and admin().get("/lots").int_at("items.size") == 0
  })
}

test "a token that's replaced while its request's body arrives can't recall a lot" {
  with_server(() => {
    bank = FoodBank()
    lot = bank.add_lot(5)
    (slow, _) = tasks.all(
      () => recall(bank.warehouse.with_slow_body(1s), lot),
      () => {
        wait(500ms)
        admin().post("/accounts/3/token", "")
      },
    )

    expect slow.status() == 401 and admin().get("/lots?available=true").int_at("items.size") == 1
  })
}

test "a claim that's waiting for its lot isn't saved after its token has been revoked" {
  with_server(() => {
    bank = FoodBank()
    (north, lot) = (bank.add_pantry("North", share: 9000), bank.add_lot(5))
    (_, _, left_once_revoked) = tasks.all(
      () => hold_lot(lot, 300ms),
      () => {
        wait(100ms)
        claim_cases(north.manager, lot, 2)
      },
      () => {
        wait(200ms)
        expect admin().delete("/accounts/4/token").status() == 204
        bank.cases_left(lot)
      },
    )

    expect bank.cases_left(lot) == left_once_revoked
  })
}

test "asking to end a token for a day doesn't end it for good" {
  method = each("POST", "DELETE")
  with_server(() => {
    wes = add_staff("wes", "warehouse")
    expect admin().call(method, "/accounts/2/token", `{"days": 1}`).status() == 400
    expect wes.get("/me").status() == 200
  })
}
