// A food bank shares its donations with partner pantries, which claim cases against a weekly share
// by weight. Any number of copies of this server can share the database.
//
// NOTES.md lists the rules that must always hold. Each feature has a module with its routes, and
// those share these:
// - access.stet says who may do what.
// - changes.stet runs each write as one transaction, and gives a retry its first reply.
// - allotment.stet decides what a pantry may have.
// - follow_up.stet decides which reports are taken, and when a pantry is settled.
// - ledger.stet locks and saves.
// - database.stet refuses any commit that breaks a rule.

import cores
import keys
import settings
import system
import tzdata
import server/config
import server/db { Db }
import server/http
import server/kept_replies
import ./access
import ./accounts
import ./call_sheet
import ./claims
import ./database
import ./follow_up
import ./health
import ./ledger
import ./lots
import ./pantries
import ./pickups
import ./recalls
import ./reports
import ./shares
import ./weeks
import ./write_offs

// Only these functions write to the database, so no route can go around the claims below.
claim never uses Db.write except [
  ledger.add_claim,
  ledger.add_pickup,
  ledger.cancel,
  ledger.hand_over,
  ledger.add_write_off,
  ledger.recall,
  ledger.add_reason,
  ledger.add_report,
  accounts.add_account,
  accounts.replace_token,
  accounts.revoke_token,
  pantries.add_pantry,
  pantries.update_pantry,
  shares.save_share,
  lots.record_lot,
  weeks.agree_on_zone,
]

// No route saves a claim unless, in the same transaction, it has locked the pantry's share and then
// the lot, and what it read under those locks has room for the claim.
claim before ledger.add_claim(_, manager, lot_id, week, cases) inside db.change {
  any ledger.lock_lot(_, locked_id) returned stock {
    locked_id == lot_id
      and not stock.is_recalled
      and cases <= stock.cases_left
      and any ledger.lock_share(_, _, holder_id) returned weekly_grams {
        holder_id == manager.pantry_id
          and any ledger.used_grams(_, user, pantry_id, summed_week) returned used_grams {
            user.account == manager.user.account
              and pantry_id == manager.pantry_id
              and summed_week == week
              and used_grams + cases * stock.case_grams <= weekly_grams
          }
      }
  }
}

// A claim counts against the week that it is now.
claim before ledger.add_claim(_, _, _, week, _) inside db.change {
  any weeks.current(_) returned this_week { week == this_week }
}

// Locks are always taken in one order, so two claims can't wait for each other.
claim before ledger.lock_share inside claims.make_claim, claims.hand_over_claim {
  not ledger.lock_lot called
}

// No route saves a pickup unless it has locked the claim's lot in the same transaction, and found
// that it isn't recalled and that the claim has that many cases waiting.
claim before ledger.add_pickup(_, _, claim_id, cases) inside db.change {
  any ledger.lock_lot_of_claim(_, _, locked_id) returned held {
    locked_id == claim_id and not held.is_recalled and cases <= held.waiting_cases
  }
}

// Only the cases that are still waiting go back on offer, to the lot that they came from.
claim before ledger.cancel(_, _, claim_id, canceled) inside db.change {
  any ledger.lock_lot_of_claim(_, _, locked_id) returned held {
    locked_id == claim_id and not held.is_recalled and canceled == held
  }
}

// No route hands a claim over unless it has locked the claim's lot and the receiver's share, and
// found that the lot isn't recalled and that the waiting cases fit that share this week.
claim before ledger.hand_over(
  _, coordinator, claim_id, handed, receiver_id, week,
) inside db.change {
  not handed.is_recalled
    and handed.waiting_cases > 0
    and handed.pantry_id != receiver_id
    and any ledger.lock_lot_of_claim(_, _, locked_id) returned held {
      locked_id == claim_id and handed == held
    }
    and any weeks.current(_) returned this_week { week == this_week }
    and any ledger.lock_share(_, _, holder_id) returned weekly_grams {
      holder_id == receiver_id
        and any ledger.used_grams(_, user, pantry_id, summed_week) returned used_grams {
          user.account == coordinator.user.account
            and pantry_id == receiver_id
            and summed_week == week
            and used_grams + handed.waiting_cases * handed.case_grams <= weekly_grams
        }
    }
}

// No route writes off cases unless it has locked their lot, and found that it isn't recalled and
// that nobody has claimed them.
claim before ledger.add_write_off(_, _, lot_id, cases, _) inside db.change {
  any ledger.lock_lot(_, locked_id) returned stock {
    locked_id == lot_id and not stock.is_recalled and cases <= stock.cases_left
  }
}

// No route recalls a lot unless it has locked it, and found that there's no recall to overwrite.
claim before ledger.recall(_, _, lot_id, _) inside db.change {
  any ledger.lock_lot(_, locked_id) returned stock { locked_id == lot_id and not stock.is_recalled }
}

// A reason is only added to a lot that's locked and recalled, doesn't list it yet, and has room.
claim before ledger.add_reason(_, _, lot_id, reason) inside db.change {
  any ledger.lock_lot(_, locked_id) returned stock { locked_id == lot_id and stock.is_recalled }
    and any lots.find(_, found_id) returned lot {
      found_id == lot_id and not lot.recall_reasons.has(reason) and lot.recall_reasons.size < 50
    }
}

// No route saves a report unless it has locked the lot, and found that it's recalled and has that
// many reasons and cases.
claim before ledger.add_report(_, _, lot_id, _, tally, _) inside db.change {
  ledger.lock_lot(lot_id: lot_id) returned _ and any lots.find_counts(_, found_id) returned lot {
    found_id == lot_id and follow_up.fits(lot, tally)
  }
}

// A lot has been read under its lock, and nothing has been saved that would put that out of date.
spec fn reading_is_unspent() -> Bool {
  ledger.lock_lot returned _
    and not ledger.add_claim called
    and not ledger.add_pickup called
    and not ledger.cancel called
    and not ledger.hand_over called
    and not ledger.add_write_off called
    and not ledger.recall called
    and not ledger.add_reason called
    and not ledger.add_report called
}

// One reading is never spent twice, even on two kinds of write. These name the handlers, since
// db.change runs one again after a conflict.
claim before ledger.add_claim inside claims.make_claim { reading_is_unspent() }
claim before ledger.add_pickup inside pickups.record_pickup { reading_is_unspent() }
claim before ledger.cancel inside claims.cancel_claim { reading_is_unspent() }
claim before ledger.hand_over inside claims.hand_over_claim { reading_is_unspent() }
claim before ledger.add_write_off inside write_offs.record_write_off { reading_is_unspent() }
claim before ledger.recall inside recalls.recall_lot { reading_is_unspent() }
claim before ledger.add_reason inside recalls.recall_lot { reading_is_unspent() }
claim before ledger.add_report inside reports.record_report { reading_is_unspent() }

fn add_routes(edit router: http.Router<access.Credential>) {
  accounts.add_routes(edit router)
  pantries.add_routes(edit router)
  lots.add_routes(edit router)
  recalls.add_routes(edit router)
  shares.add_routes(edit router)
  claims.add_routes(edit router)
  pickups.add_routes(edit router)
  write_offs.add_routes(edit router)
  reports.add_routes(edit router)
  call_sheet.add_routes(edit router)
  health.add_routes(edit router)
  kept_replies.delete_when_expired(edit router)
}

// HOSTS lists the names that the server answers to, and DATABASE_URL names the database.
pub fn main() {
  system.private_file_modes()  // so that this machine's other users can't read what it saves
  host = settings.host("HOST") else "127.0.0.1"
  port = settings.port("PORT") else 8080
  admin_token = Keys.get("ADMIN_TOKEN") else fail config.invalid("ADMIN_TOKEN", "it isn't set")
  if not keys.has_min_size(admin_token, 16) {
    fail config.invalid("ADMIN_TOKEN", "it's under 16 bytes, so it could be guessed")
  }

  zone_name = Env.get("TIME_ZONE") else "UTC"
  time_zone = tzdata.load(zone_name)
    else fail config.invalid("TIME_ZONE", "it isn't a zone's name, such as America/Chicago")

  http_config = http.Config { max_body: 65_536 }

  // Check the settings first, since a migration can't be undone.
  http_config.validate(host)

  // When a popular lot arrives, everyone claims it at once. At this level they queue on the locks
  // that ledger.stet takes, where serializable transactions would conflict and start over.
  var opened = db.open_from_settings(db.all_read_committed())
  opened.migrate<database.Migrations>()
  with Db = opened { weeks.agree_on_zone(zone_name) }

  // The database has just answered, so the health check passes from the start.
  with health.LastAnswer = health.TimeCell.new(Clock.monotonic()) {
    // Up to four cores serve requests. They share what's created above, and the database's
    // connections. Each has its own copy of anything that's created inside this call.
    cores.each(config.core_count(port), _ => {
      with Db = opened, settings.Given = settings.give(time_zone) {
        http.serve(
          host,
          port,
          http_config,
          request => access.sign_in(request, admin_token),
          http.json_errors,
          add_routes,
        )
      }
    })
  }
}
