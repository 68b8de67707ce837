import keys
import server/scenarios { anonymous }
import ./scene { admin, fake_keys, with_server, with_token }

with scenarios
with Keys, keys.KeyChecks = fake_keys()

test "only a known token signs in" {
  with_server(() => {
    expect admin().get("/me").text_at("role") == "admin"
    expect anonymous().get("/me").status() == 401
    expect with_token("stranger", "a token that was never issued").get("/me").status() == 401
  })
}
