// Several copies of the server start on one database, each with its own TIME_ZONE.
import keys
import net
import tasks
import server/scenarios { day, move_clock }
import ./copies { start_copy, with_no_copy }
import ./scene { FoodBank, claim_cases, fake_keys, outcome }

with scenarios
with Keys, keys.KeyChecks = fake_keys()

test "a copy on UTC doesn't let a pantry in Chicago spend next week's share on Sunday" {
  with_no_copy(() => {
    expect start_copy(scenarios.port, "America/Chicago").serves()
    bank = FoodBank()
    (north, lot) = (bank.add_pantry("North", share: 10_000), bank.add_lot(20))
    _ = north.reserve(lot, 10)
    on_utc = start_copy(9001, "UTC")
    _ = on_utc.serves()

    move_clock(day * 6 + 16h)  // It's 19:00 on Sunday in Chicago, and Monday in UTC.
    expect outcome(claim_cases(north.manager, lot, 10)) == "over_share"
    _ = claim_cases(north.manager.with_port(on_utc.port), lot, 10)
    move_clock(6h)
    expect north.remaining_grams() == 10_000
  })
}

// The last two are names for the same clock.
const zones: [Str?] = [none, "UTC", "Pacific/Auckland", "America/Chicago", "US/Central"]

test "a copy serves just if its zone has the first one's name, even once that has stopped" {
  first_zone = each(zones)
  kept = first_zone else "UTC"
  with_no_copy(() => {
    first = start_copy(9000, first_zone)
    expect first.serves()
    for is_stopped in [false, true] {
      if is_stopped { first.stop() }
      for zone in zones {
        later = start_copy(9001, zone)
        if (zone else "UTC") == kept {
          expect later.serves()
          later.stop()
        } else {
          expect later.is_refused_naming([kept, zone else "UTC"])
        }
      }
    }
  })
}

test "of copies that start at once, only those of one zone serve" {
  names: [Str] = ["America/Chicago", "UTC", "America/Chicago"]
  ports: [net.Port] = [9000, 9001, 9002]
  with_no_copy(() => {
    serving = simulate(only: [], () => {
      copies = tasks.map_index(3, at => start_copy(ports[at], names[at]))
      copies.map(started => started.serves())
    })

    expect serving == [true, false, true] or serving == [false, true, false]
  })
}
