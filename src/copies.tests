// Helpers for the tests that start copies of the server themselves.
import net
import server/db { Schema }
import server/scenarios { HostProcess, anonymous, becomes_true, start_command }
import server/test_db
import ./database
import ./main

pub data ServerCopy { process: HostProcess, port: net.Port }

// With no zone, TIME_ZONE is left unset.
pub fn start_copy(port: net.Port, zone: Str?) -> ServerCopy {
  setting = if zone is some(name) { "TIME_ZONE={name}" } else { "" }
  ServerCopy { process: start_command("PORT={port} {setting}"), port }
}

// Waits until it has either exited or begun to serve.
pub fn ServerCopy.serves(self) -> Bool {
  expect becomes_true(
    60s,
    () => @process.exit_code() is not none or @process.stdout().contains("ready"),
  )

  anonymous().with_port(@port).get("/healthz").end is :status(200)
}

pub fn ServerCopy.stop(self) {
  @process.signal(:kill)
  _ = @process.wait_for_exit(1s)
}

pub fn ServerCopy.is_refused_naming(self, names: [Str]) -> Bool {
  not @serves()
    and @process.exit_code() == 2
    and names.all(name => @process.stderr().contains(name))
}

pub fn with_no_copy(scene: fn()) {
  test_db.run(main.main, database.Migrations.steps, autostart: false, scene)
}
