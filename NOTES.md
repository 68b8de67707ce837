# Notes

## Rules that must always hold
Each holds even when several requests arrive at once.

1. **Each case of a lot is exactly one of unclaimed, waiting, collected or written off,** so it's never
   promised twice.
2. **No claim takes a pantry over its share for the week,** whether it's made or handed over.
3. **A pantry never collects more than it claimed.** A pickup is saved with the account that recorded
   it, and can't be canceled off the record.
4. **A handover is saved whole or not at all.** Its cases are never on offer in between, and never wait
   for both pantries.
5. **A write-off takes only unclaimed cases, and is final.** It changes no claim, share or recipient.
6. **A lot stays as it was recorded.** Its product, source, case weight and number of cases never
   change.
7. **Once a lot is recalled, nobody can claim it, collect it, hand it over or write it off.** It changes
   only by gaining reasons, and the recall's time is never earlier than that of a claim or a pickup of it.
8. **No reason for a recall is lost once it has been answered with 200.** A lot that has 50 or more
   keeps them, and gains no other.
9. **The recall list names every pantry that ever claimed, collected or reported on the lot,** with
   how much it has and whom to phone, however long ago that was.
10. **A recipient of a recalled lot stays on the call sheet** unless its standing report covers every
    reason, accounts for every case that it collected, and holds none.
11. **No report is lost or rewritten, and none changes a lot, claim, pickup or share.** Returned food
    never goes back on offer.
12. **Nobody does another role's job, and a manager sees and changes only their own pantry's claims and
    reports,** whoever made them. Their replies never name the other pantry in a handover.
13. **Once the admin is told that a token is replaced or revoked, nothing more is saved with it.**
14. **A recorded request that's retried with its key within a day gets its first reply, and records
    nothing more,** even if its lot has been recalled since.
15. **Copies that start on one database agree on which week it is,** even if they start at once.

## Other rules

### Shares and claims
- A share takes effect at once, and stands every week until it's changed. A new pantry's is zero.
- If a share is lowered below what the pantry has claimed that week, those claims stand, and it can
  make no more.
- A claim or a write-off is taken whole or not at all. If a claim fits neither the stock nor the
  share, the refusal names the stock.
- A claim counts against the week in which it was made, whenever it's collected. It never expires.
  One that's still waiting for its lot as the week turns counts against the week that's ending.
- There's no cap on the number of claims, and ids count up across all pantries.
- A pickup can't be corrected. Extra cases that turn up in a delivery are recorded as another lot.

### Recalls and reports
- A recall can't be undone, and every signed-in user sees its reasons. Reasons that differ at all, even
  in case, spaces or accents, are both listed.
- The recall list includes a pantry that canceled all that it claimed. Those that collected the most
  come first, and each has its contact as it is now.
- A pantry that collected nothing is `untold` until it has a report. A report of zeros that covers
  every reason then settles it, even if it has cases waiting.
- Only the last report and the recorded pickups count, even if an earlier report had heard more reasons
  or counted more cases. So a report can put a settled pantry back on the call sheet, or correct a
  miscount: a pantry that collected 2 and reported holding 5 is settled by a report of 2 destroyed.
- `over_lot` compares one report with the lot's `cases`, including any written off. Several pantries'
  reports may together exceed them.
- A report's 400 comes before its 404, and that before any 409. One without a `note` is shown without
  that field. A manager sees the notes on the reports that staff made for their pantry.
- The call sheet's `?lots=` is given once, as ids in digits with only commas between them. An empty one
  is malformed. Its limit of 100 counts different lots.

### Accounts, tokens and keys
- Pantries and accounts are never deleted. To retire a pantry, set its share to zero and revoke its
  managers' tokens. An account's role and pantry don't change, so add another account for that.
- Replacing or revoking a token waits for that account's requests that have reached the database.
  One whose body is still arriving is refused.
- A key belongs to an account, so it outlasts a change of token, and a colleague who sends the same key
  makes a new record.
- A request that was refused doesn't use up its key. A retry whose own token ends while it's arriving
  isn't shown the first reply, and may get 409 `already_done`.

### Fields
- Weights are whole grams. A lot has up to 1,000,000 cases of up to 10 tonnes each, and a share is up
  to a million tonnes. A name has up to 200 characters, and any reason up to 2,000.
- Two pantries can't have exactly the same name. A phone number may have any form that has a digit
  from 0 to 9. Only a pantry's current contact is kept.
- A search has up to 200 characters, not counting the white space that it ignores. White space is
  what Unicode calls so, which leaves out the zero-width characters. Capitals outside ASCII match
  by the database's locale, so that has to be a UTF-8 one, and not plain `C`.

### Copies of the server
- A copy gives a database its zone before it listens, so it counts as the first even if its port then
  turns out to be taken.
- `/healthz` answers at once. Each copy tries a read every 2 s, and gives 503 if none has worked for 10 s.
