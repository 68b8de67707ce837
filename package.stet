stet 55 sha384:26ddffcae810c9e652173bd82c143449b901fbec22662ef3d37be99e9c436ea6b13803723d2f2c6d0cbd96cded67af8a

// All that this program may access.
limits src/main.stet
  may listen on ($HOST or 127.0.0.1):($PORT or 8080)
  may connect to $DATABASE_URL

  // One module says which rows a statement can reach. Plain SQL can reach any.
  only src/access may use server/tables
  only src/ledger may use src/access.lots_for_ledger, src/access.claims_for_ledger
  only src/ledger may use src/access.pickups_for_ledger, src/access.shares_for_ledger
  only src/ledger may use src/access.later_reasons_for_ledger, src/access.write_offs_for_ledger
  only src/ledger may use src/access.reports_for_ledger
  only src/weeks may use src/access.time_zone
  nobody may use db.unchecked

  // It can lose a retry's reply, so use src/changes.add.
  nobody may use verbs.Verbs.change
