// Several copies of the server start on one database, each with its own TIME_ZONE.
import keys
import net
import server/scenarios {
  HostProcess, TestClient, anonymous, becomes_true, day, move_clock, start_command,
}
import server/test_db
import ./database
import ./main
import ./scene { FoodBank, claim_cases, fake_keys, outcome }

with scenarios
with Keys, keys.KeyChecks = fake_keys()

data ServerCopy { process: HostProcess, port: net.Port }

// With no zone, TIME_ZONE is left unset.
fn start_copy(port: net.Port, zone: Str?) -> ServerCopy {
  setting = if zone is some(name) { "TIME_ZONE={name}" } else { "" }
  ServerCopy { process: start_command("PORT={port} {setting}"), port }
}

// Waits until it has either exited or begun to serve.
fn ServerCopy.serves(self) -> Bool {
  expect becomes_true(
    60s,
    () => @process.exit_code() is not none or @process.stdout().contains("ready"),
  )

  anonymous().with_port(@port).get("/healthz").end is :status(200)
}

fn with_no_copy(scene: fn()) {
  test_db.run(main.main, database.Migrations.steps, autostart: false, scene)
}

test "a copy on UTC doesn't let a pantry in Chicago spend next week's share on Sunday" {
  with_no_copy(() => {
    expect start_copy(scenarios.port, "America/Chicago").serves()
    bank = FoodBank()
    (north, lot) = (bank.add_pantry("North", share: 10_000), bank.add_lot(20))
    _ = north.reserve(lot, 10)
    on_utc = start_copy(9001, "UTC")
    _ = on_utc.serves()

    move_clock(day * 6 + 16h)  // It's 19:00 on Sunday in Chicago, and Monday in UTC.
    expect outcome(claim_cases(north.manager, lot, 10)) == "over_share"
    _ = claim_cases(north.manager.with_port(on_utc.port), lot, 10)
    move_clock(6h)
    expect north.remaining_grams() == 10_000
  })
}
