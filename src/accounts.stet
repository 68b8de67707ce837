// The routes for accounts.
import server/db { Tx }
import server/http
import server/verbs { Verbs }
import ./access { Account, User }

pub fn add_routes(edit router: http.Router<Text>) { router.query("GET /me", show_own_account) }

fn show_own_account(user: User, edit _tx: Tx) -> Account { user.account }
