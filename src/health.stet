// /healthz says whether the database has answered lately. It doesn't ask for itself, since after a
// failover the first read can take several seconds to get past the pool's dead connections.
import tasks
import server/db
import server/http
import ./access

pub type LastAnswer { at: MonotonicTime }

// Call this when the database has just answered.
pub fn LastAnswer.new() -> LastAnswer { LastAnswer { at: Clock.monotonic() } }

pub fn LastAnswer.record(edit self, at: MonotonicTime) { @at = at }

pub fn LastAnswer.time(self) -> MonotonicTime { @at }

pub locked port Pulse = LastAnswer { record, time }

pub fn add_routes(edit router: http.Router<access.Credential>) {
  router.background(watch_database)
  router.health("/healthz", () => Clock.monotonic() - Pulse.time() < 10s)
}

// The pool keeps two connections for reads outside a transaction, so claims don't hold this up.
fn watch_database() {
  while tasks.sleep(2s) is :woke {
    _ = tasks.limit_waits(5s, () => db.one<Int>("select 1")) catch _ { continue }
    Pulse.record(Clock.monotonic())
  }
}
