// README.md's example, request for request, with the replies that it shows.
import keys
import server/scenarios { TestClient }
import ./scene { admin, fake_keys, with_server, with_token }

with scenarios
with Keys, keys.KeyChecks = fake_keys()

const shown_recipients: Text =
  `[{"pantry_id":1,"name":"Northside","contact_name":"Ann","phone":"555-0100","claimed_cases":10,`
    + `"collected_cases":6,"collected_grams":27000,"waiting_cases":4,"canceled_cases":0,`
    + `"follow_up":{"reasons_told":0,"held_cases":0,"destroyed_cases":0,"returned_cases":0,`
    + `"given_out_cases":0,"unaccounted_cases":6,"status":"untold"}}]`

const shown_calls: Text =
  `[{"pantry_id":1,"name":"Northside","contact_name":"Ann","phone":"555-0100",`
    + `"lots":[{"lot_id":1,"collected_cases":6,"waiting_cases":4,`
    + `"follow_up":{"reasons_told":0,"held_cases":0,"destroyed_cases":0,"returned_cases":0,`
    + `"given_out_cases":0,"unaccounted_cases":6,"status":"untold"}}],"cases_at_risk":6}]`

fn sign_in(name: Str, account_id: Int) -> TestClient {
  with_token(name, admin().post("/accounts/{account_id}/token", "").text_at("token"))
}

test "README.md's example takes a lot from its arrival to its recall, and clears the call sheet" {
  with_server(() => {
    _ = admin().post("/accounts", `{"name": "Cora", "role": "coordinator"}`)
    _ = admin().post("/accounts", `{"name": "Wes", "role": "warehouse"}`)
    (cora, wes) = (sign_in("cora", account_id: 2), sign_in("wes", account_id: 3))
    _ = cora.post("/pantries", `{"name": "Northside", "contact_name": "Ann", "phone": "555-0100"}`)
    _ = cora.put("/pantries/1/share", `{"weekly_grams": 100000}`)
    _ = admin().post("/accounts", `{"name": "Ann", "role": "manager", "pantry_id": 1}`)
    ann = sign_in("ann", account_id: 4)

    spinach = `{"product": "Spinach", "source": "Hill Farm", "cases": 40, "case_grams": 4500}`
    _ = wes.post("/lots", spinach)
    _ = ann.post("/claims", `{"lot_id": 1, "cases": 10}`)
    _ = wes.post("/claims/1/pickups", `{"cases": 6}`)

    _ = wes.post("/lots/1/recall", `{"reason": "Listeria"}`)
    expect wes.get("/lots/1/recipients").json_at("recipients") == shown_recipients
    expect wes.get("/call-sheet").json_at("pantries") == shown_calls

    report = `{"pantry_id": 1, "reasons_told": 1, "held_cases": 0, `
      + `"destroyed_cases": 4, "returned_cases": 0, "given_out_cases": 2}`
    _ = ann.post("/lots/1/reports", report)
    expect wes.get("/call-sheet").body == `{"pantries":[],"lots":[]}`
  })
}
