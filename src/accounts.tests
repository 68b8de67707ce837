import keys
import server/scenarios { anonymous }
import ./scene { FoodBank, add_staff, admin, fake_keys, with_server, with_token }

with scenarios
with Keys, keys.KeyChecks = fake_keys()

test "only a known token signs in" {
  with_server(() => {
    expect admin().get("/me").text_at("role") == "admin"
    expect anonymous().get("/me").status() == 401
    expect with_token("stranger", "a token that was never issued").get("/me").status() == 401
  })
}

test "only the admin manages accounts" {
  with_server(() => {
    cora = add_staff("cora", "coordinator")
    expect cora.get("/me").text_at("role") == "coordinator"
    expect admin().get("/accounts").text_at("items.0.name") == "cora"

    expect cora.get("/accounts").status() == 403
    expect cora.post("/accounts", `{"name":"wes","role":"warehouse"}`).status() == 403
    expect cora.post("/accounts/2/token", "").status() == 403
    expect cora.delete("/accounts/2/token").status() == 403
  })
}

test "a token stops working when it's replaced or revoked" {
  with_server(() => {
    first = add_staff("wes", "warehouse")
    second = with_token("wes", admin().post("/accounts/2/token", "").text_at("token"))
    expect first.get("/me").status() == 401 and second.get("/me").status() == 200

    expect admin().delete("/accounts/2/token").status() == 204
    expect second.get("/me").status() == 401
  })
}

test "ADMIN_TOKEN is the only way to be the admin" {
  with_server(() => {
    expect admin().post("/accounts", `{"name":"eve","role":"admin"}`).status() == 400
    expect admin().post("/accounts/1/token", "").status() == 404
  })
}

test "a name can't be blank" {
  with_server(() => {
    expect admin().post("/accounts", `{"name":" ","role":"warehouse"}`).status() == 400
  })
}

test "a manager belongs to a pantry that exists, and staff belong to none" {
  with_server(() => {
    north = FoodBank().add_pantry("North")
    expect north.manager.get("/me").int_at("pantry_id") == north.id

    expect admin().post("/accounts", `{"name":"a","role":"manager"}`).status() == 400
    expect admin().post("/accounts", `{"name":"a","role":"warehouse","pantry_id":1}`).status()
      == 400
    expect admin().post("/accounts", `{"name":"a","role":"manager","pantry_id":9}`).status() == 409
  })
}
