// A coordinator gives each pantry a weekly share, by weight.
import error
import json { Json }
import time { Date }
import server/db { Tx }
import server/http
import server/verbs { Verbs }
import ./access { Coordinator, User }
import ./fields { ShareGrams }
import ./weeks

pub fn add_routes(edit router: http.Router<Text>) {
  router.query("GET /pantries/:id/share", show_share)
  router.change("PUT /pantries/:id/share", save_share)
}

data ThisWeek is Json { week: Date, weekly_grams: Int }

fn show_share(user: User, edit tx: Tx, id: Int) -> ThisWeek {
  _ = error.found(tx.one<Int>("select id from {access.visible_pantries(user)} where id = {id}"))
  share =
    tx.one<Int>("select weekly_grams from {access.visible_shares(user)} where pantry_id = {id}")

  ThisWeek { week: weeks.current(edit tx), weekly_grams: share else 0 }
}

data Share is Json { weekly_grams: ShareGrams }

fn save_share(coordinator: Coordinator, edit tx: Tx, id: Int, share: Share) -> Share {
  pantries = access.pantries_to_edit(coordinator)
  _ = error.found(tx.one<Int>("select id from {pantries} where id = {id}"))
  tx.execute("""
    insert into {access.shares_to_edit(coordinator)} (pantry_id, weekly_grams)
    values ({id}, {share.weekly_grams})
    on conflict (pantry_id) do update set weekly_grams = excluded.weekly_grams
    """)

  share
}
