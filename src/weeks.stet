// A week begins at midnight on Monday in the food bank's time zone, and goes by that Monday's date.
import settings
import time { Date }
import zone { Zone }
import server/config
import server/db { Tx }
import server/row
import ./access

fn containing(moment: Moment, time_zone: Zone) -> Date { time_zone.to_local(moment).date.monday() }

// This asks the database for the time, so that all copies of the server agree.
pub fn current(edit tx: Tx) -> Date {
  containing(row.required(tx.one<Moment>("select now()")), settings.Given<Zone>.get())
}

// Gives the database this zone if it has none yet, and fails if it has another.
pub fn agree_on_zone(name: Str) {
  // If copies start at once, the others wait here for the first one's row.
  _ = db.execute("insert into {access.time_zone()} (name) values ({name}) on conflict do nothing")
  kept = row.required(db.one<Text>("select name from {access.time_zone()}"))
  if kept != name {
    fail config.invalid("TIME_ZONE", "this copy's zone is {name}, but its database keeps {kept}")
  }
}
