// A coordinator gives each pantry a weekly share, by weight.
import json { Json }
import time { Date }
import server/db { Tx }
import server/http
import server/verbs { Verbs }
import ./access { Coordinator, User }
import ./allotment { Allowance }
import ./fields { ShareGrams }
import ./ledger
import ./pantries
import ./weeks
import ./changes

pub fn add_routes(edit router: http.Router<access.Credential>) {
  router.query("GET /pantries/:id/share", show_share)
  changes.add(edit router, "PUT /pantries/:id/share", save_share)
}

data ThisWeek is Json { week: Date, weekly_grams: Int, used_grams: Int, remaining_grams: Int }

fn show_share(user: User, edit tx: Tx, id: Int) -> ThisWeek {
  pantries.check_visible(user, edit tx, id)
  week = weeks.current(edit tx)
  shares = access.visible_shares(user)
  weekly_grams =
    tx.one<ShareGrams>("select weekly_grams from {shares} where pantry_id = {id}") else 0
  used_grams = ledger.used_grams(edit tx, user, id, week)
  remaining_grams = Allowance { weekly_grams, used_grams }.remaining_grams()
  ThisWeek { week, weekly_grams, used_grams, remaining_grams }
}

data Share is Json { weekly_grams: ShareGrams }

fn save_share(coordinator: Coordinator, edit tx: Tx, id: Int, share: Share) -> Share {
  pantries.check_visible(coordinator.user, edit tx, id)
  tx.execute("""
    insert into {access.shares_to_edit(coordinator)} (pantry_id, weekly_grams)
    values ({id}, {share.weekly_grams})
    on conflict (pantry_id) do update set weekly_grams = excluded.weekly_grams
    """)

  share
}
