# Pantry allotment service

This is an HTTP service through which a food bank shares its donations with partner pantries. It keeps
its data in Postgres.

The warehouse records each *lot*, which is a batch of one product from one source, in equal cases. A
coordinator gives each pantry a weekly *share* by weight. A pantry's managers *claim* cases within that
share, and the warehouse records the *pickups*. If a lot turns out to be unsafe, staff *recall* it. That
freezes the lot, lists every pantry that has any of it, and keeps each of those on a *call sheet* until
it has reported what became of the food.

## From a lot's arrival to its recall

You need Stet, Postgres 14 or later, openssl and curl 7.82 or later. Run all of these commands in one
shell, from the top of the project. The first ones build the server, and start it on a new, empty
database:

    stet build
    export ADMIN_TOKEN=$(openssl rand -hex 16) TIME_ZONE=America/Chicago
    DATA=$(mktemp -d) kit/bin/with-database tmp/main > tmp/server.log 2>&1 & SERVER=$!
    curl -s --retry 30 --retry-delay 1 --retry-connrefused 127.0.0.1:8080/healthz; echo

Everyone signs in with a token. The admin adds a coordinator, Cora, and a warehouse worker, Wes. Cora
adds the Northside pantry, with a share of 100 kg a week, and the admin adds its manager, Ann:

    api() { curl -s -X "$2" "127.0.0.1:8080$3" -H "Authorization: Bearer $1" --json "$4"; echo; }
    token() { api $ADMIN_TOKEN POST /accounts/$1/token | cut -d '"' -f 4; }

    api $ADMIN_TOKEN POST /accounts '{"name": "Cora", "role": "coordinator"}'; CORA=$(token 2)
    api $ADMIN_TOKEN POST /accounts '{"name": "Wes", "role": "warehouse"}'; WES=$(token 3)
    api $CORA POST /pantries '{"name": "Northside", "contact_name": "Ann", "phone": "555-0100"}'
    api $CORA PUT /pantries/1/share '{"weekly_grams": 100000}'
    api $ADMIN_TOKEN POST /accounts '{"name": "Ann", "role": "manager", "pantry_id": 1}'; ANN=$(token 4)

Forty cases of spinach arrive. Ann claims ten of them, and collects six:

    api $WES POST /lots '{"product": "Spinach", "source": "Hill Farm", "cases": 40, "case_grams": 4500}'
    api $ANN POST /claims '{"lot_id": 1, "cases": 10}'
    api $WES POST /claims/1/pickups '{"cases": 6}'

The spinach is found to be unsafe, so Wes recalls it, and asks who has it:

    api $WES POST /lots/1/recall '{"reason": "Listeria"}'
    api $WES GET /lots/1/recipients

That reply has the lot, and these `recipients`. The waiting cases were claimed and never collected.

    [{"pantry_id":1,"name":"Northside","contact_name":"Ann","phone":"555-0100","claimed_cases":10,
      "collected_cases":6,"collected_grams":27000,"waiting_cases":4,"canceled_cases":0,
      "follow_up":{"reasons_told":0,"held_cases":0,"destroyed_cases":0,"returned_cases":0,
        "given_out_cases":0,"unaccounted_cases":6,"status":"untold"}}]

The call sheet says whom to phone, about all of the recalled lots at once:

    api $WES GET /call-sheet

Its `pantries` show that Northside hasn't been told, and has six cases at risk:

    [{"pantry_id":1,"name":"Northside","contact_name":"Ann","phone":"555-0100",
      "lots":[{"lot_id":1,"collected_cases":6,"waiting_cases":4,
        "follow_up":{"reasons_told":0,"held_cases":0,"destroyed_cases":0,"returned_cases":0,
          "given_out_cases":0,"unaccounted_cases":6,"status":"untold"}}],"cases_at_risk":6}]

Wes phones Ann. She reports that she has heard the one reason for the recall, that four cases were
destroyed, and that two had been given out:

    api $ANN POST /lots/1/reports '{"pantry_id": 1, "reasons_told": 1, "held_cases": 0,
      "destroyed_cases": 4, "returned_cases": 0, "given_out_cases": 2}'
    api $WES GET /call-sheet

That settles Northside, so the sheet is now `{"pantries":[],"lots":[]}`. To stop the server, run
`kill $SERVER`.

## What's proved, and what's only tested

The decisions are proved: whether a request fits the stock and the share, that a recall stops it, and
when a pantry is settled. The SQL that reads and saves the numbers is only tested, but the database
also refuses any commit that breaks one of the main rules. `stet prove` checks the proofs, and
`stet test --scripts` runs the tests.

### Proved

These hold of the numbers that the server has read from the database. A *handover* passes a claim to
another pantry, and a *write-off* withdraws spoiled cases.
- A claim is allowed exactly when the lot isn't recalled, and it fits both the cases left and the
  share left.
- A pickup is allowed exactly when the lot isn't recalled and that many cases are waiting.
- A write-off is allowed exactly when the lot isn't recalled and that many cases are left.
- A cancellation is allowed if the lot isn't recalled and some cases are waiting, and never once it's
  recalled. That the route refuses one with nothing waiting is only tested.
- A handover is allowed exactly when it's to another pantry, the lot isn't recalled, and some cases are
  waiting and fit that pantry's share left. So no pantry is handed cases that it couldn't have claimed.
- A handover cancels the old claim's waiting cases, then adds a claim for as many on the same lot, and
  writes nothing else. One that these rules refuse writes nothing.
- A recall is always allowed, except that a lot with 50 reasons or more gains no other.
- A report is allowed exactly when the lot is recalled, and has that many reasons and cases.
- Each of those seven requests saves only after it has locked the lot, and goes by what it read under
  that lock. A claim or a handover first locks the share that it will use.
- Each saves just what was asked for, once, before it answers with success. A recall whose reason is
  already listed has nothing to save.
- The rule for a status gives `settled` exactly when the report covers every reason, accounts for every
  collected case and holds none. It gives `untold` exactly when the pantry has heard too few reasons.
- Each unsettled recipient that the call sheet finds is on the sheet, with that lot. Finding the lots,
  their reasons, their recipients and the standing reports is only tested.
- A caller acts in a role only if their account has it, and a manager only as their account's pantry.
  Which roles and rows each route allows is only tested.
- A request holds its token before it reads its role, and replacing or revoking a token first takes
  that token's lock. That an ended token then saves nothing is only tested.

These proofs have three limits:
- **They stop at the SQL.** "Locks", "saves" and "writes" mean that the function for that job is called.
  What its statement does isn't proved, and an allowed request still fails if a lookup or a write does.
- **They don't cover signing in, reading a request or writing a reply.**
- **They don't cover which 409 is sent.** The rules are proved to put their refusals in the order under
  Routes, and a recall before a lack of cases or share. That a route then sends the right `code` is
  only tested.

### Checked on every call

The server checks that the recall list has every pantry that a second query finds among the lot's
claims and reports, and that it accounts for every case that's neither left nor written off. It's proved
that no list is sent which fails that check. The request would get a 500 instead.

### Checked by the database

The database checks these at every commit, whichever route or program made the change.
- Each case of a lot is exactly one of unclaimed, waiting, collected or written off, and pickups don't
  exceed their claim.
- A new claim, whether it's made or handed over, fits its week's share. That week begins on a Monday,
  and includes the claim's date, give or take a day for the time zone. A program that backdates a claim
  can still spend an earlier week's.
- A recalled lot and its claims don't change, except that it can gain reasons. It gets no new claim,
  pickup or write-off.
- A lot's product, source, case weight and number of cases never change.
- No lot, claim or pickup is deleted or moved to another pantry.
- No write-off, report or reason for a recall is changed or deleted.
- A new reason doesn't take its lot past 50. A new report is on a recalled lot, and has no more reasons
  or cases than the lot does.

### Only tested

- The SQL gives the right answers. That includes each pantry's amounts and contact on the recall list,
  and the lists' filters and pages.
- A handover is saved whole or not at all, so no other request finds its cases on offer or waiting for
  both pantries. Neither pantry's manager is told which the other is.
- A pantry's last report stands, and a report changes no lot, claim, pickup or share.
- The recall list has the right `follow_up` and `totals`, and the call sheet has the right amounts,
  contacts, order and `lots`.
- A lot shows each of its reasons once and in order, and a search finds the lots that it should.
- A recall isn't dated before a claim or a pickup of its lot, so long as the database's clock isn't set
  back. Each record is saved with the account that made it.
- A token finds its own account. Nothing is saved with it once it has been replaced or revoked, even by
  a request that had already begun.
- Each route allows the right roles and rows. A manager's replies don't depend on another pantry's
  share, contact, pickups or reports, or on whose a claim is. The cases left in a lot, and gaps in ids,
  do show that others have claimed or collected something.
- A write refuses a body that it wouldn't carry out.
- A retry is recorded once and gets its first reply, even after a crash or in a race with its own copies.
- The server knows which week it is. Only copies with the database's zone serve, even if they start at
  once, and a copy with a bad `ADMIN_TOKEN` or `TIME_ZONE` doesn't start.
- A database that an older build left still works.
- `/healthz` follows the database both ways, and passes during a rush of claims.
- Requests that overlap end as if one had come first. Each pair of claims, pickups, cancellations,
  handovers, write-offs, share changes, recalls and reports is raced and compared with a plain model, and
  a crowd uses two real copies of the server at once (test/rush.py).

## Routes

*Staff* are the warehouse, coordinators and the admin. Where a route is open to all roles, a manager
reaches only their own pantry and its claims and reports, and gets 404 for another's.

| Route | Who | Takes |
|-|-|-|
| `GET /me` | all | |
| `GET /accounts`, `POST /accounts` | admin | `name`, `role`, and a manager's `pantry_id` |
| `POST /accounts/:id/token`, `DELETE /accounts/:id/token` | admin | No body. Either ends the last token |
| `GET /pantries`, `GET /pantries/:id` | all | |
| `POST /pantries`, `PUT /pantries/:id` | coordinator | `name`, `contact_name`, `phone` |
| `GET /pantries/:id/share` | all | Nothing. It shows what's used and left this week |
| `PUT /pantries/:id/share` | coordinator | `weekly_grams` |
| `GET /lots`, `GET /lots/:id` | all | `?available=true`, `?search=` a product or source |
| `POST /lots` | warehouse | `product`, `source`, `cases`, `case_grams` |
| `GET /lots/:id/write-offs` | staff | Nothing. It lists the oldest first |
| `POST /lots/:id/write-offs` | warehouse | `cases`, `reason` |
| `POST /lots/:id/recall` | staff | `reason` |
| `GET /lots/:id/recipients` | staff | Nothing. It works before a recall too, and is never paged |
| `GET /lots/:id/reports` | all | Nothing. It lists the oldest first |
| `POST /lots/:id/reports` | all | `pantry_id`, `reasons_told`, `held_cases`, `destroyed_cases`, `returned_cases`, `given_out_cases`, and an optional `note` |
| `GET /call-sheet` | all | `?lots=4,1` limits it to 1 to 100 recalled lots. It's never paged |
| `GET /claims`, `GET /claims/:id` | all | `?pantry_id=`, `?lot_id=`, `?waiting=true` |
| `POST /claims` | manager | `lot_id`, `cases` |
| `POST /claims/:id/cancel` | all | No body. It cancels all of the waiting cases |
| `POST /claims/:id/handover` | coordinator | The receiving `pantry_id`. It answers with the new claim |
| `GET /claims/:id/pickups` | all | |
| `POST /claims/:id/pickups` | warehouse | `cases` |
| `GET /healthz` | no token needed | Nothing. It answers `ok`, or 503 while the database is out of reach, and may lag by 15 s |

### Lists and searches

- A list comes a page at a time, with up to 100 `items`. For smaller pages, pass a `?limit=` from 1 to
  100. Any other number gets 400. If a page has a `next`, pass that as `?after=` to get more.
- `?waiting=true` leaves out the claims on recalled lots. `?waiting=false` and `?available=false` filter
  nothing.
- A search ignores case and accents, so `jalapeno` and `JALAPEÑO` find the same lots. That covers
  Latin letters that Unicode splits into a plain letter and marks, such as é, ñ and ệ. Others, such
  as ø, ł, đ and ß, don't match o, l, d and ss. Names are shown as they were recorded.
- A search ignores white space at either end. In the search, the product and the source alike, any run
  of white space, including no-break spaces, counts as one space. ‘ and ’ count as ', “ and ” as ", the
  dashes from U+2010 to U+2015 as -, and ς as σ. That's the limit: other lookalikes, such as ´, ″ and
  the minus sign −, match only themselves. Nothing else is skipped, so `joes` doesn't find "Joe's", and
  `peanutbutter` doesn't find "Peanut butter".

### Refusals and retries

- A write that takes no body also takes `{}`. Any other body gets 400, before any 404 or 409, and
  changes nothing.
- A refused claim, pickup, cancellation or write-off gets 409, with the `code` `recalled`,
  `not_enough_stock`, `over_share`, `over_claim` or `nothing_waiting`.
- A handover gets 400 for a bad body, then 404 for an unknown claim or pantry, and then 409 with the
  first that fits of `same_pantry`, `recalled`, `nothing_waiting` and `over_share`.
- A refused report gets 409, with the first that fits of `not_recalled`, `unknown_reason` (it has heard
  more reasons than the lot has) and `over_lot` (its four counts exceed the lot's `cases`).
- A malformed `?lots=` gets 400, then an unknown lot 404, and then an unrecalled one 409 `not_recalled`.
- Send an `Idempotency-Key` header with a lot, a claim, a handover, a pickup, a write-off or a report,
  so that a retry within a day gets the first reply, and can't record it twice. A retry must send exactly
  the same body, byte for byte, or it gets 409 `key_reused`.

## The finer rules

NOTES.md has the rules that must always hold, and some smaller ones that aren't given here.

### Sharing out a lot

- **A week** begins at midnight on Monday, in `TIME_ZONE`. Unused share isn't carried over.
- **A claim** may be collected in several trips. Canceling it returns the uncollected cases to the
  lot, and their weight to the share of the week in which it was made.
- **A handover** passes all of a claim's waiting cases to another pantry, without putting them on offer.
  They become a new claim, which has to fit that pantry's share for this week. The old claim shows them
  as canceled, and their weight returns to the share of the week in which it was made.
- **A write-off** withdraws unclaimed cases that are spoiled or were miscounted. It's final. The lot
  keeps its `cases`, and they move from its `cases_left` to its `written_off_cases`.

### Recalling a lot

- **A recall** returns the lot's weight to each pantry's share, even if it was collected. It stops
  cancellations and handovers too, so the amounts on its list are final.
- **A recall may have to wait** behind a busy or frozen copy of the server. After a 503, send it again.
- **Recalling a lot again** adds to its `recall_reasons`, which has each reason once, oldest first, and
  is `[]` until a recall. `recalled_at` and `recall_reason` stay those of the first recall. Once a lot has
  50, a new reason gets 409 `too_many_reasons`, and one that's listed still succeeds.

### Following up a recall

A **report** says how many of the lot's `recall_reasons` a pantry has heard, from the oldest, and what
became of its cases. Its last report on a lot stands, and the earlier ones are kept. It may report more
than it collected, and one with no claim joins the lot's recipients by reporting. Returned food never
goes back on offer.

On a recalled lot's list, each recipient's `follow_up` has its standing report's numbers, or zeros. Its
`unaccounted_cases` are those that it collected less the four counts, and never below 0. The list's
`totals` add up those five amounts. The `status` is the first of these that fits:

| `status` | When |
|-|-|
| `untold` | The pantry has heard fewer reasons than the lot has now |
| `open` | A case is held or unaccounted |
| `settled` | Otherwise |

The **call sheet** has a row in `pantries` for each pantry that's unsettled on any recalled lot, with
its contact, its unsettled `lots`, and `cases_at_risk`, which are their held and unaccounted cases. The
most at risk come first, and then the lowest id. The sheet's own `lots` shows each of those lots in
full. It's never sent in part: one that needed over 1 GiB of memory would get 507. A sheet with a
million unsettled recipients took 0.4 GiB and 8 s, and one with 30,000 took 0.1 s.

## Running it for real

Set `DATABASE_URL` to a UTF8 database, and run the program itself. It creates its own tables, and several
copies may share them. It listens on 127.0.0.1:8080 unless you set `HOST` and `PORT`, and `HOSTS` lists
the names that it answers to. `ADMIN_TOKEN` needs at least 16 bytes, and is taken exactly as set, even
with a newline at its end. If that or `TIME_ZONE` is bad, the program names the setting and exits with
code 2.

**A database keeps the `TIME_ZONE` of the first copy to start on it,** which is UTC if that's unset. A
copy whose zone has another name, even for the same clock, serves nothing and exits with an error that
names both. To change the zone on purpose, stop every copy, run this, and start them with the new one:

    psql "$DATABASE_URL" -c "update time_zone set name = 'America/Denver'"

Claims stay in the weeks in which they were made, so do that while it's the same week in both zones.

**At an upgrade, stop each old copy by hand.** One that's left running goes on serving by its old rules,
and in its own zone. It won't start again on the upgraded database. A database that keeps no zone yet
takes that of the first new copy, so check its `TIME_ZONE`. If the old build had no reports, every
recipient of an earlier recall is on the call sheet, until it's reported as settled.
