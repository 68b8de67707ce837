// Who is calling, and which rows they may reach. Each part has one job, and a request meets them in
// this order:
// - sign_in finds the account that its token belongs to.
// - tokens keeps that token from ending until it has committed.
// - callers admits it by that account's role.
// - rows says which rows of each table it may reach.
//
// They're parts of one module so that the whole tables, which they share, stay private.
import error
import json { Json }
import keys
import sql { Row }
import server/auth
import server/db { Tx }
import server/http { SignedIn }
import server/row_ids { Id }
import server/tables
import server/verbs

part access/sign_in, access/tokens, access/callers, access/rows
