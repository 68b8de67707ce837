# Reviews

## 2027-01-07, at b7951b8

One small bug. Nothing was lost, counted twice or shown to the wrong caller.

### Bug: a retry can get 409 `already_done` in place of its first reply
- **Input:** A pantry's share is 3000 g, and it has one waiting claim for 3 cases of 1000 g. Its manager
  sends three requests at the same instant: `POST /claims/:id/cancel` for that claim, and two copies of
  `POST /claims` for 3 more cases, with the same `Idempotency-Key`.
- **Right answer:** Each copy gets the 201 with the new claim, or `over_share` if it came before the
  cancellation. NOTES.md says that a retry gets its first reply, and README.md that requests which
  overlap end as if one had come first. In no order of the three is there another answer.
- **What it did:** In 66 of 400 tries, one copy got 201. The other got 409 with the code `already_done`,
  which README.md doesn't list, and no claim id. Handovers did the same in a mixed crowd.
- **Harm:** The claim was recorded once, and a third copy got the 201. But a client that takes a 409 for
  a refusal would tell the manager that a claim failed, while its cases wait for them.

### For the owner to decide
Each of these was seen, and breaks no written rule. The worst come first.
1. **Food that left the dock just before a recall can't be recorded as collected.** A pantry claimed 10,
   the lot was recalled, and the pickup then got `recalled`. A report of all zeros with `reasons_told` 1
   took it off the call sheet. Should a pantry with waiting cases have to say that it never took them?
2. **A 51st reason reaches nobody.** It gets `too_many_reasons`, and pantries that have heard the first
   50 stay off the call sheet, even if it names a new danger.
3. **A search can miss a lot that staff want to recall.** `joe's` doesn't find `Trader Joe’s`, with a
   curly apostrophe, and `jalapeno ` with a space after it doesn't find `Jalapeño`. `χυμός` and `ΧΥΜΟΣ`
   don't find each other, though most letters outside Latin do match in either case.
4. **A cancellation ignores its body.** With `{"cases": 1}`, it got 200 and put all 10 waiting cases on
   offer. A handover with `cases` gets 400.
5. **A handover can be refused just when it's needed.** One to a pantry whose share is spent gets
   `over_share`, so two such pantries can't swap equal claims. The coordinator has to raise a share,
   which then stands every week until it's put back. The ticket doesn't mention shares.
6. **A queue for one lot can delay the recall of another.** With a lot locked from psql for 8 s and 40
   claims waiting for it, another lot's recall took 7 s. In a plain rush by 64 pantries a recall took
   about 0.5 s, and up to 38 claims sent after it were granted first. None was granted after its reply.

### What was tried
All of it was on the built program, with Postgres 15.
- Strangers, a replaced token, and another pantry's claims, pickups and reports. Odd ids, bodies, keys
  and query strings, and text with NULs, half surrogates, marks and wildcards.
- Two runs of 8,000 mixed actions, 48 at a time, with each claim, pickup and handover sent twice. The
  claims and recall lists agreed with the replies, and Postgres counted no deadlock.
- Killing a second copy four times during 500 claims, pickups and handovers, which were retried with
  their keys. Each was recorded once.
- With the database's clock faked, Monday's midnight in Chicago, including after both changes of the
  clocks and at a new year, and handing over last week's claim.
- 100,000 lots, a million claims, and a lot with 30,000 recipients. That list took 0.7 s, a search 1.3 s
  and the call sheet 2.4 s. A page of 100 lots with 50 of the longest reasons each took 0.5 s.
