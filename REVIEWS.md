# Reviews

## 2027-01-07, at b7951b8

One small bug. Nothing was lost, counted twice or shown to the wrong caller.

### Bug: a retry can get 409 `already_done` in place of its first reply
- **Input:** A pantry's share is 3000 g, and it has one waiting claim for 3 cases of 1000 g. Its manager
  sends three requests at the same instant: `POST /claims/:id/cancel` for that claim, and two copies of
  `POST /claims` for 3 more cases, with the same `Idempotency-Key`.
- **Right answer:** Each copy gets the 201 with the new claim, or `over_share` if it came before the
  cancellation. NOTES.md says that a retry gets its first reply, and README.md that requests which
  overlap end as if one had come first. In no order of the three is there another answer.
- **What it did:** In 66 of 400 tries, one copy got 201. The other got 409 with the code `already_done`,
  which README.md doesn't list, and no claim id. Handovers did the same in a mixed crowd.
- **Harm:** The claim was recorded once, and a third copy got the 201. But a client that takes a 409 for
  a refusal would tell the manager that a claim failed, while its cases wait for them.

### For the owner to decide
Each of these was seen, and breaks no written rule. The worst come first.
1. **Food that left the dock just before a recall can't be recorded as collected.** A pantry claimed 10,
   the lot was recalled, and the pickup then got `recalled`. A report of all zeros with `reasons_told` 1
   took it off the call sheet. Should a pantry with waiting cases have to say that it never took them?
2. **A 51st reason reaches nobody.** It gets `too_many_reasons`, and pantries that have heard the first
   50 stay off the call sheet, even if it names a new danger.
3. **A search can miss a lot that staff want to recall.** `joe's` doesn't find `Trader Joe’s`, with a
   curly apostrophe, and `jalapeno ` with a space after it doesn't find `Jalapeño`. `χυμός` and `ΧΥΜΟΣ`
   don't find each other, though most letters outside Latin do match in either case.
4. **A cancellation ignores its body.** With `{"cases": 1}`, it got 200 and put all 10 waiting cases on
   offer. A handover with `cases` gets 400.
5. **A handover can be refused just when it's needed.** One to a pantry whose share is spent gets
   `over_share`, so two such pantries can't swap equal claims. The coordinator has to raise a share,
   which then stands every week until it's put back. The ticket doesn't mention shares.
6. **A queue for one lot can delay the recall of another.** With a lot locked from psql for 8 s and 40
   claims waiting for it, another lot's recall took 7 s. In a plain rush by 64 pantries a recall took
   about 0.5 s, and up to 38 claims sent after it were granted first. None was granted after its reply.

### What was tried
All of it was on the built program, with Postgres 15.
- Strangers, a replaced token, and another pantry's claims, pickups and reports. Odd ids, bodies, keys
  and query strings, and text with NULs, half surrogates, marks and wildcards.
- Two runs of 8,000 mixed actions, 48 at a time, with each claim, pickup and handover sent twice. The
  claims and recall lists agreed with the replies, and Postgres counted no deadlock.
- Killing a second copy four times during 500 claims, pickups and handovers, which were retried with
  their keys. Each was recorded once.
- With the database's clock faked, Monday's midnight in Chicago, including after both changes of the
  clocks and at a new year, and handing over last week's claim.
- 100,000 lots, a million claims, and a lot with 30,000 recipients. That list took 0.7 s, a search 1.3 s
  and the call sheet 2.4 s. A page of 100 lots with 50 of the longest reasons each took 0.5 s.

## 2027-01-07, at 1dad45d

No new bug. This review looked where the one above didn't. The code is the same, so that one's bug and
questions still stand.

### For the owner to decide
Each of these was seen. The worst come first.
1. **A copy with another `TIME_ZONE` starts without warning, and lets a pantry spend next week's share.**
   At 19:00 on Sunday in Chicago, a pantry whose 10000 g were spent got `over_share` from a Chicago
   copy, and 10000 g more from one on UTC, which is the default. On Monday it had nothing left.
   README.md says that copies need the same zone. Should one that differs refuse to start?
2. **A copy from before reports keeps serving a short recall list after an upgrade.** 40 s after the new
   build started, the old one answered 200 with no recipients, though a pantry with no claim had reported
   holding 2 cases. README.md says to stop old copies, but staff can't tell if one is missed.
3. **A slip in `PUT /pantries/:id` replaces whom to phone, and no route shows the old contact.** A
   recipient was given a wholly different name, contact and phone, and the recall list had only those.
   NOTES.md says that the list has each contact as it is now. Should earlier ones be kept?
4. **`GET /claims?waiting=true` leaves out a recalled lot's claims.** With `lot_id` it was empty, while
   the recall list had 4 cases waiting. That suits a list of what to load, but neither README.md nor
   NOTES.md says so. `?waiting=false` and `?available=false` list everything, and not the opposite.
5. **A copy that freezes can hold up a recall for 30 s.** One was paused during a rush for a lot. In two
   of three tries, that lot's recall on another copy got 503 after 30 s, and then worked when retried.
6. **`/healthz` says `ok` while the database is out of reach,** though `GET /me` gets 503. So a monitor
   that watches it wouldn't warn that nothing can be recalled.
7. **A retry whose JSON fields are in another order gets 409 `key_reused`,** though its claim was
   recorded. README.md doesn't list that code, or say that a retry has to send the same body.
8. **Small refusals.** A phone number in full-width or Arabic digits gets 400, though NOTES.md allows
   any form that has a digit. If `ADMIN_TOKEN` ends in a newline, the server starts, and the admin gets
   401 for the token without it.

### What was tried
All of it was on the built program, with Postgres 15.
- Two runs of 2,400 writes of eight kinds, while about 1,000 connections to the database were cut in
  each, some just after a commit. No write was saved twice, each success was saved, and each other one
  that was saved was told that it might have been. Those with keys all succeeded when retried.
- Twins with one key, a hang-up and a timeout, behind a lot that was locked for 35 s. Each claim was
  recorded once. 900 claims at one instant for 333 cases took exactly 333.
- 52,000 mixed requests on two copies, among renames, share changes, recalls and 76 revoked tokens.
  There was no 5xx or deadlock, and nothing was saved with a token after it was revoked.
- Upgrading the data of four earlier builds, with keys from before the upgrade and a lot that had 71
  reasons. After `pg_dump` and `pg_restore`, the replies were the same, and a report couldn't be deleted.
- Breaking the database's rules from psql, by `truncate`, `delete`, `update` and `insert`. Each rule
  that was tried held.
- Searching for 498 accented Latin letters, whole, split, plain and in either case. Only the archaic
  `ẛ` missed its capital. Reasons such as `NULL`, `{a,b}` and `\` came back as they were given.
- The turn of the week at UTC+14, UTC-12 and UTC+5:45, and in 2050 and 2099, with the time faked.
- Each write to a lot or a claim after 400,000 claims and pickups, with stale statistics, took about
  0.01 s. A page of 100 lots with 60 MB of escaped reasons took 0.4 s.

Not tried: a database with another locale, which could change how a search treats capitals outside
ASCII. The development database's user can't create one.
