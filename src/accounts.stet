// The admin adds accounts, and hands out and revokes their tokens.
import error
import json { Json }
import server/auth
import server/db { Page, Tx }
import server/http { Created }
import server/row
import server/verbs { Verbs }
import ./access { Account, Admin, Role, User }
import ./fields { Name, NoBody, Paging }
import ./changes

pub fn add_routes(edit router: http.Router<access.Credential>) {
  router.query("GET /me", show_own_account)
  router.query("GET /accounts", list_accounts)
  changes.add(edit router, "POST /accounts", add_account)

  // A token is never stored, so a retry can't be sent the same one. It gets a new one.
  changes.add(edit router, "POST /accounts/:id/token", replace_token, key: :ignored)
  changes.add(edit router, "DELETE /accounts/:id/token", revoke_token, key: :ignored)
}

fn show_own_account(user: User, edit _tx: Tx) -> Account { user.account }

fn list_accounts(admin: Admin, edit tx: Tx, paging: Paging) -> Page<Account> {
  tx.page<Account>(access.accounts(admin), "id", paging.page())
}

data NewAccount is Json { name: Name, role: Role, pantry_id: Int? = none }

fn add_account(admin: Admin, edit tx: Tx, new: NewAccount) -> Created<Account> {
  error.check(new.role != :admin, "There is only one admin.")
  error.check(
    (new.role == :manager) == (new.pantry_id is not none),
    "A manager needs a pantry_id, and nobody else may have one.",
  )

  Created(row.required(tx.execute_one<Account>("""
    insert into {access.accounts(admin)} (name, role, pantry_id)
    values ({new.name}, {new.role}, {new.pantry_id}) returning *
    """)))
}

// The account's last token stops working.
fn replace_token(admin: Admin, edit tx: Tx, _: NoBody, id: Int) -> http.Response {
  claim before Tx.must_change { access.lock_token(account_id: id) returned _ }

  token = auth.new_token()
  access.lock_token(edit tx, admin, id)
  tx.must_change("update {access.accounts(admin)} set token_hash = {token.hash} where id = {id}")
  http.json_with_token(201, "token", token)
}

// The account itself stays, since it's on the record of what its owner did.
fn revoke_token(admin: Admin, edit tx: Tx, _: NoBody, id: Int) {
  claim before Tx.must_change { access.lock_token(account_id: id) returned _ }

  access.lock_token(edit tx, admin, id)
  tx.must_change("update {access.accounts(admin)} set token_hash = null where id = {id}")
}
