// A copy checks its settings before it touches the database.
import keys
import server/scenarios
import ./copies { start_copy, with_no_copy }
import ./scene { admin, fake_keys }

with scenarios
with Keys, keys.KeyChecks = fake_keys()

test "a copy with a bad ADMIN_TOKEN or TIME_ZONE names it and exits, and leaves no zone behind" {
  with_no_copy(() => {
    good_token = Keys.known.swap_remove("ADMIN_TOKEN") else panic("the tests have a token")
    expect start_copy(9001, "UTC").is_refused_naming(["ADMIN_TOKEN"])
    Keys.put("ADMIN_TOKEN", good_token[..15])
    expect start_copy(9001, "UTC").is_refused_naming(["ADMIN_TOKEN"])

    Keys.put("ADMIN_TOKEN", good_token)
    expect start_copy(9001, "Chicago").is_refused_naming(["TIME_ZONE"])
    expect start_copy(scenarios.port, "America/Chicago").serves()
    expect admin().get("/me").status() == 200
  })
}
