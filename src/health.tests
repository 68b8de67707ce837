import keys
import server/scenarios { anonymous, set_peer, wait }
import ./scene { admin, fake_keys, with_server }

with scenarios
with Keys, keys.KeyChecks = fake_keys()

test "the health check fails while the database is down" {
  with_server(() => {
    set_peer("sql", :down)
    wait(15s)
    expect admin().get("/me").status() == 503
    expect anonymous().get("/healthz").status() == 503
  })
}
