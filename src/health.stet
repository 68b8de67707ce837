// /healthz says whether the database has answered lately.
//
// A background task does the reading, and the route only looks at when that last worked. If the
// route read the database, it would be slow to answer during an outage, and after a failover, when
// the first read can take several seconds to get past the pool's dead connections.
import tasks
import server/db
import server/http
import ./access

// When the database last answered. All of the cores share it.
pub locked port LastAnswer = TimeCell { get, set }

pub type TimeCell { time: MonotonicTime }

pub fn TimeCell.new(time: MonotonicTime) -> TimeCell { TimeCell { time } }

pub fn TimeCell.get(self) -> MonotonicTime { @time }

pub fn TimeCell.set(edit self, time: MonotonicTime) { @time = time }

pub fn add_routes(edit router: http.Router<access.Credential>) {
  router.background(watch_database)
  router.health("/healthz", () => Clock.monotonic() - LastAnswer.get() < 10s)
}

// The pool keeps two connections for reads outside a transaction, so claims don't hold this up.
fn watch_database() {
  while tasks.sleep(2s) is :woke {
    _ = tasks.limit_waits(5s, () => db.one<Int>("select 1")) catch _ { continue }
    LastAnswer.set(Clock.monotonic())
  }
}
