// Adds the routes that save. Each is one transaction, and a request that repeats an idempotency key
// gets the first reply.
//
// This is the library's `router.change` with one more step. Once a change has been refused and
// rolled back, the library looks at its key again. If a copy of the request was saved in between,
// it answers 409 already_done, without that copy's reply. So the change is then begun again, and is
// an ordinary repeat.
import error
import json
import type_parts
import server/db { Tx }
import server/http { Input }
import server/marks
import server/repeats
import server/row_ids { Searchable }
import server/verbs { Caller, Outcome }
import ./access { Credential }

// A method and a path. W is the handler's caller, and A is its inputs.
pub type Route<W: Caller<Credential>, A> { planned: read http.Planned<http.Writes, W.By> }

pub Route<W: Caller<Credential>, A: record of Input> is FromLiteral<()> {
  fn plan(pieces: [Str], _known: [type_parts.Nothing?]) -> http.Planned<http.Writes, W.By>
      fails type_parts.Refused {
    http.plan<http.Writes, Credential, W.By>(
      pieces[0],
      W.checks,
      http.taken_by<A>,
      http.taken_by<W.Given>,
      W.role,
    )
  }

  fn fill(planned: http.Planned<http.Writes, W.By>, .._holes: ()) -> Route<W, A> {
    Route { planned }
  }
}

pub fn add<W: Caller<Credential>, A: record of Input, O: Searchable + Outcome of db.Recorded>(
  edit router: http.Router<Credential>,
  route: Route<W, A>,
  handler: pure fn(W, edit Tx, ..A) -> O fails error.Error | json.Error allowing marks.InTx,
  key: repeats.Use = :optional,
) {
  from handler

  router.writes(route.planned, call => {
    if not call.ran_before_body() { W.enter(call.verified(), call.request) }
    run<W, A, O>(call, key, handler) catch error.Error { cause: :already_done, .. } {
      run<W, A, O>(call, key, handler)
    }
  }, before_body: admit_early<W>)
}

inline fn run<W: Caller<Credential>, A: record of Input, O: Searchable + Outcome of db.Recorded>(
  call: http.Call<W.By>,
  key: repeats.Use,
  handler: pure fn(W, edit Tx, ..A) -> O fails error.Error | json.Error allowing marks.InTx,
) -> http.Response {
  from handler

  verbs.change_once<http.Router<Credential>, W, A, O, json.Error>(
    call,
    repeats.key_sent(call, key),
    key,
    (caller, tx) => handler(caller, edit tx, ..call.inputs<A>()),
  )
}

// The library asks this before it reads a large body, so that 403 comes before 413.
fn admit_early<W: Caller<Credential>>(call: http.Call<W.By>) {
  W.enter(call.verified(), call.request)
  W.Tx.by_itself(tx => {
    _ = W.admit(call.verified(), call.inputs<W.Given>(), edit tx)
  })
}
