# Notes

## Open questions
None.

## Rules that must always hold
1. **Each case of a lot is exactly one of unclaimed, waiting, collected or written off.** So it's never
   promised twice, even when claims and write-offs for the last cases arrive at once.
2. **No claim takes a pantry over its share for the week,** whether it's made or handed over, even when
   several arrive at once.
3. **Once a lot is recalled, nobody can claim it, collect it or hand it over.** It changes only by
   gaining reasons.
4. **The recall list names every pantry that ever claimed, collected or reported on the lot,** with
   how much it has and whom to phone, however long ago that was.
5. **A pantry never collects more than it claimed,** and food that it has collected can't be
   canceled off the record.
6. **A manager sees and changes only their own pantry's claims,** and nobody does another role's job.
7. **A lot stays as it was recorded.** Its product, source, case weight and number of cases never
   change.
8. **A lot, a claim, a handover, a pickup, a write-off or a report that's retried with its key within a
   day is recorded once.**
9. **Once the admin is told that a token is replaced or revoked, nothing more is saved with it.**
10. **No reason for a recall is lost once it has been answered with 200,** even when two arrive at
    once.
11. **A recall's time is never earlier than that of a claim or a pickup of its lot.**
12. **A pickup is saved with the account that recorded it.**
13. **A write-off takes only unclaimed cases of a lot that isn't recalled, and is final.** It changes
    no claim, share or recipient.
14. **A recipient of a recalled lot stays on the call sheet** unless its standing report covers every
    reason, accounts for every case that it collected, and holds none, even when reports and reasons
    arrive at once.
15. **No report is lost or rewritten, and none changes a lot, claim, pickup or share.** Returned food
    never goes back on offer.
16. **A manager never sees or makes another pantry's reports.**
17. **A lot that has 50 reasons or more gains no other,** and keeps those that it has.
18. **Cases that are handed over are never on offer in between, and never wait for both pantries.**
19. **A refused handover changes nothing.**
20. **A manager's replies never name the other pantry in a handover.**
21. **A search still finds every lot that it found before,** whatever more it comes to ignore.
22. **Copies that start on one database agree on which week it is,** even if they start at once.
23. **A retry of a recorded request gets its first reply, and records nothing more,** even when its
    copies arrive at once.

## Other rules
- A manager's own claims are their pantry's, whichever of its managers made them.
- A recall is final. A pickup can't be corrected, or recorded after a recall. Extra cases are recorded
  as another lot.
- There's no cap on the number of claims, and ids count up across all pantries.
- Every signed-in user sees every lot, with how many cases are left or written off, and why it was
  recalled. Only staff see why cases were written off.
- A share takes effect at once, and stands every week until it's changed. A new pantry's is zero.
- If a share is lowered below what the pantry has claimed that week, those claims stand, and it can
  make no more.
- A claim or a write-off is taken whole or not at all. If a claim fits neither the stock nor the
  share, the refusal names the stock.
- A claim counts against the week in which it was made, whenever it's collected. It never expires.
  One that's still waiting for its lot as the week turns counts against the week that's ending.
- A handover's new claim has to fit the receiving pantry's share for this week, so one with no share
  can't be handed anything. The weight returns to the old pantry's share for the old claim's week.
- Reasons for a recall that differ at all, even in case, spaces or accents, are both listed.
- A search has up to 200 characters, not counting the white space that it ignores. White space is
  what Unicode calls so, which leaves out the zero-width characters. Capitals outside ASCII match
  by the database's locale, so that has to be a UTF-8 one, and not plain `C`.
- The recall list includes a pantry that canceled all that it claimed. Those that collected the most
  come first, and each has its contact as it is now.
- The recall list is never sent in part. If it disagreed with the lot's claims or reports, the request
  would fail.
- A pantry that collected nothing, or canceled all that it claimed, is `untold` until it has a report.
  A report of zeros that covers every reason then settles it, even if it has cases waiting.
- The last report stands even if it has heard fewer reasons or counts fewer cases than an earlier one,
  so it can put a settled pantry back on the call sheet.
- Only the standing report and the recorded pickups count, so that a later report can correct a
  miscount. A pantry that collected 2 and reported holding 5 is settled by a later report of 2
  destroyed. The owner has settled that this stays.
- `over_lot` compares one report with the lot's `cases`, including any written off. Several pantries'
  reports may together exceed them.
- A report's 400 comes before its 404, and that before any 409. One without a `note` is shown without
  that field. A manager sees the reports that staff made for their pantry, with their notes.
- The call sheet's `?lots=` is given once, as ids in digits with only commas between them. An empty one
  is malformed. Its limit of 100 counts different lots.
- A retry gets its first reply, even if the lot has been recalled since. A key belongs to an account,
  so it outlasts a change of token, and a colleague who sends the same key makes a new record.
- A request that was refused doesn't use up its key. A retry whose own token ends while it's arriving
  isn't shown the first reply, and may get 409 `already_done`.
- Replacing or revoking a token waits for that account's requests that have reached the database.
  One whose body is still arriving is refused.
- A copy gives a database its zone before it listens, so it counts as the first even if its port then
  turns out to be taken.
- Each copy tries a read every 2 s. Its `/healthz` answers at once, with 503 if none has worked for 10 s.
- Pantries and accounts are never deleted. To retire a pantry, set its share to zero and revoke its
  managers' tokens. An account's role and pantry don't change, so add another account for that.
- Two pantries can't have exactly the same name. A phone number may have any form that has a digit
  from 0 to 9. Only a pantry's current contact is kept.
- Weights are whole grams. A lot has up to 1,000,000 cases of up to 10 tonnes each, and a share is up
  to a million tonnes. A name has up to 200 characters, and any reason up to 2,000.
