# Notes

## Open questions
The brief doesn't settle these. Each says what the service does until the owner decides.
- **Are a manager's "own claims" their pantry's, or only those that they made?** Their pantry's,
  since a pantry's managers spend one share and cover for each other.
- **Who may recall a lot?** Any of the food bank's staff, so that a recall never waits for the right
  person. It can't be undone, even if it was a mistake.
- **Can a lot be corrected, after a miscount or for spoiled cases?** No. Record extra cases as
  another lot. The only way to withdraw cases is to recall the whole lot.

## Rules that must always hold
1. **A case is never promised twice.** A lot's claims never add up to more than it had, even when
   several people claim the last cases at once.
2. **No claim takes a pantry over its share for the week,** even when its managers claim at once.
3. **Once a lot is recalled, nobody can claim it or collect it.**
4. **The recall list names every pantry that ever claimed or collected the lot,** with how much it
   has and whom to phone, however long ago that was.
5. **A pantry never collects more than it claimed,** and food that it has collected can't be
   canceled off the record.
6. **A manager sees and changes only their own pantry's claims,** and nobody does another role's job.
7. **A lot stays as it was recorded.** Its product, source, case weight and number of cases never
   change.
8. **A lot, a claim or a pickup that's retried with its key within a day is recorded once.**

## Other rules
- Recalling a lot again succeeds, and keeps the first recall's time and reason.
- Every signed-in user sees every lot, with how many cases are left and why it was recalled.
- A share takes effect at once, and stands every week until it's changed. A new pantry's is zero.
- If a share is lowered below what the pantry has claimed that week, those claims stand, and it can
  make no more.
- A claim is granted whole or not at all. If it fits neither the stock nor the share, the refusal
  names the stock.
- A claim counts against the week in which it was made, whenever it's collected. It never expires.
- The recall list includes a pantry that canceled all that it claimed. Those that collected the most
  come first, and each has its contact as it is now.
- The recall list is never sent in part. If it disagreed with the lot's claims, the request would fail.
- A retry gets its first reply, even if the lot has been recalled since.
- Ids count up across all pantries, so a manager can tell how many claims and pickups others have
  made, but not whose they are.
- Pantries and accounts are never deleted. To retire a pantry, set its share to zero and revoke its
  managers' tokens. An account's role and pantry don't change, so add another account for that.
- Two pantries can't have exactly the same name. A phone number may have any form that has a digit.
- Weights are whole grams. A lot has up to 1,000,000 cases of up to 10 tonnes each, and a share is up
  to a million tonnes. A name has up to 200 characters, and a recall's reason up to 2,000.
