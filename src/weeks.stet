// A week begins at midnight on Monday in the food bank's time zone, and goes by that Monday's date.
import settings
import time { Date }
import zone { Zone }
import server/db { Tx }
import server/row

fn containing(moment: Moment, time_zone: Zone) -> Date { time_zone.to_local(moment).date.monday() }

// This asks the database for the time, so that all copies of the server agree.
pub fn current(edit tx: Tx) -> Date {
  containing(row.required(tx.one<Moment>("select now()")), settings.Given<Zone>.get())
}
