// Keeps a token from ending while a request is using it.
//
// Each request holds its account's token until it commits, and whoever ends a token waits for them.
// These aren't row locks, since a stream of requests could hold one of those `for share` forever.
part of access

// Keeps the account's token from ending during this transaction.
fn hold_token(edit tx: Tx, account_id: Int) {
  _ = tx.one<Text>("""
    select pg_advisory_xact_lock_shared(hashtextextended('token', {account_id}))::text
    """)
}

// Waits for the requests that hold the account's token, and makes later ones wait for the commit.
pub fn lock_token(edit tx: Tx, admin: Admin, account_id: Int) {
  _ = error.found(tx.one<Text>("""
    select pg_advisory_xact_lock(hashtextextended('token', id))::text
    from {accounts(admin)} where id = {account_id}
    """))
}
