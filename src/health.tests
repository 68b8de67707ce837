import keys
import tasks
import server/scenarios { Reply, anonymous, consistently, set_peer, silence_connections, wait }
import ./scene { FoodBank, Pantry, admin, claim_cases, fake_keys, hold_lot, recall, with_server }

with scenarios
with Keys, keys.KeyChecks = fake_keys()

test "the health check fails while the database is down" {
  with_server(() => {
    set_peer("sql", :down)
    wait(15s)
    expect admin().get("/me").status() == 503
    expect anonymous().get("/healthz").status() == 503
  })
}

// A monitor doesn't wait long for its answer.
fn health() -> Int { anonymous().with_timeout(5s).get("/healthz").status() }

// There are more of them than the server has connections to the database.
fn add_crowd(bank: FoodBank) -> List<Pantry> {
  List.filled_by(40, n => bank.add_pantry("Pantry {n}", share: 1_000_000))
}

fn rush(crowd: [Pantry], lot_id: Int) -> List<Reply> {
  tasks.map_index(crowd.size, at => claim_cases(crowd[at].manager, lot_id, 1))
}

// After a failover, the old connections stay silent for good.
type Outage = refusing | dropping | stalling | failover

fn Outage.begin(self) {
  if self == :failover { silence_connections("sql") }
  set_peer("sql", match self {
    :refusing => :down
    :dropping => :drop
    :stalling | :failover => :stall
  })
}

test "however the database is lost, the health check follows it within 15 seconds, both ways" {
  set_time_limit(5m)
  (outage, is_busy) = (each(Outage.all), each(false, true))
  with_server(() => {
    bank = FoodBank()
    (crowd, lot) = (add_crowd(bank), bank.add_lot(1000))
    _ = rush(crowd, lot)  // so that every connection is open
    expect health() == 200

    outage.begin()
    _ = tasks.all(
      () => if is_busy { _ = rush(crowd, lot) },
      () => {
        wait(15s)
        expect consistently(5s, () => health() == 503)

        set_peer("sql", :ok)
        wait(15s)
        expect consistently(5s, () => health() == 200)
      },
    )

    expect recall(bank.warehouse, lot).status() == 200
  })
}

test "the health check passes while a crowd's claims wait for one lot" {
  set_time_limit(2m)
  with_server(() => {
    bank = FoodBank()
    (crowd, lot) = (add_crowd(bank), bank.add_lot(1000))
    (_, replies, is_healthy) = tasks.all(
      () => hold_lot(lot, 16s),
      () => {
        wait(100ms)
        rush(crowd, lot)
      },
      () => consistently(18s, () => health() == 200),
    )

    expect is_healthy and replies.all(reply => reply.end is :status(201))
  })
}

test "the health check passes 15 seconds after a failover, whether or not anything noticed it" {
  set_time_limit(2m)
  is_polled = each(true, false)
  with_server(() => {
    bank = FoodBank()
    _ = rush(add_crowd(bank), bank.add_lot(1000))  // so that every connection is open
    silence_connections("sql")
    _ = tasks.all(() => wait(15s), () => if is_polled { _ = consistently(10s, () => health() > 0) })
    expect consistently(5s, () => health() == 200)
  })
}
