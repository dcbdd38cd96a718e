# Reviews

## 2027-01-09, of commit 1e996b1

I ran the built server, and found three bugs. In each example, 10 people arrived on day -400 and
stay, day 0 is today, and times are noon unless they're given. Rates are per person per day.

### What I tried
- Strangers and staff on the quartermaster's routes, repeats with an idempotency key, eight callers
  holding and releasing at once, kills and restarts, paging through 600 entries with one time, odd
  times, numbers and dates, a second server on the same data, and a journal cut short. None showed a
  bug.
- 1,500 families of substitutes with random books, settings and holds. Nothing panicked, every order
  balanced, no hold changed a period, and a hold that began now or was undone changed no rate or
  likely stock.
- 800 simulated families with steady true use and exact counts, against the truth. No rate was too
  low. Their wrong stocks and high rates led to bug 1 and gap 3.
- 2,000 items with three years of standing in and holds. A report or an order took under a second.

### Bugs, worst first

**1. Writing down some of the standing in hides the substitute's shortage.**

Milk's substitute is powder, at 0.1. People always write down just half of what they take.
- Milk is counted at 10,000 at 00:00 on day -61, and at 7,000 at 23:00 on day -31. Powder is counted
  at 500 and 470 at the same times.
- On each of days -60 to -31, 50 of milk and 0.5 of powder are issued.
- Milk is put on hold at 00:00 on day -30. People then take 11 of powder a day, and 5.5 is issued on
  each of days -30 to -1. Ask for the report, with the ship on day 20.

*Right answer:* NOTES.md has it as settled that people write down a substitute that stands in as
much as they write down its own use, and that the rest comes off its likely stock. That's half, so
about 135 is left of the 305 in the books, and powder runs out on day 12. The program says just that
once the true count of 140 is posted for 23:00 on day -1.

*The program:* powder has `likely_stock` 256.286 and `left_at_ship` 36.286, and no shortage. Nothing
is unmet, and neither item has a doubt. Both learned rates are right. The 165 that was issued didn't
lower the likely stock at all, which is 247.834 without those entries. It's the same with no hold,
if milk's counts are 3,000 and 0.

**2. Use that's posted during a hold is learned twice, for an item that used to be only counted.**

An item with no substitutes is counted at 1,000, 700 and 400, at 23:00 on days -61, -31 and -1. A
recall is dated back, so it's held from 00:00 on day -30, and released at 00:00 today. As README.md
says to, the use during the hold is posted: an issue of 10 on each of days -30 to -1. The ship is on
day 30.

*Right answer:* a rate of 1.0 and no shortage, as with no hold. Each of the 60 days has exactly 10
used, so no choice of days gives more. NOTES.md says that the rate is too high "unless that use is
posted as issues".

*The program:* a rate of 1.5 with no doubt, and it runs out on day 26 with 60 unmet.

**3. A day that's held from start to end is charged as usual if two holds meet in it.** This is small.

Milk's substitute is powder, at 0.1. Milk is counted at 1,000 on day -41 and 700 on day -11, and
powder at 100 and 70. Milk is held from 00:00 on day -10. It's released at noon on day -5 by
mistake, and held again with that same `at`, which is the only way to put that right.

*Right answer:* milk has `held` 700 and powder has `likely_stock` 48, as with one unbroken hold.
NOTES.md says that on a day that's held from start to end, no usual loss is supposed and the item's
demand passes on.

*The program:* `held` 690 and `likely_stock` 49.

### Gaps for the owner to decide
README.md or NOTES.md allows each of these, but each could hurt. I ran them all.

1. **A hold that's dated back over real use inflates the rate, even if every issue is posted.** Count
   1,000 on day -57, and issue 70 every seventh day from day -56. A hold from 00:00 on day -28 that's
   released today takes the rate from 1.0 to 1.75, with no doubt. With the ship on day 40, the order
   for the next 365 days goes from 3,610 packs to 6,388. If the use isn't posted, it can be far worse:
   counts of 1,000 on day -31 and 700 on day -1, with a hold from an hour after the first, give 30
   for a true 1.0, though with doubts. Dating a recall back is the natural thing to do.
2. **A wrong hold can't be seen or corrected once it's released.** With those weekly issues, a hold
   whose `at` is a year early, and a release now, give a rate of 7.0. No route lists that hold or
   takes it back, and the item can't be removed. Only a planned rate gets round it.
3. **A substitute's own rate is too high if a hold begins between two of its counts,** even when an
   earlier period shows its own use, which README.md's limit doesn't lead one to expect. Count milk
   at 10,000, 7,000 and 5,500, and powder at 500, 470 and 290, at 23:00 on days -61, -31 and -1. Hold
   milk from 00:00 on day -15. Powder's own rate is 0.267 for a true 0.1, with no doubt.
4. **Adding a hold can lower the item's rate,** through what's made of its other days. Counts of 700,
   400 and 500 on days -91, -61 and -1 give 1.0, and it runs out on day 49. With a hold from 00:00 on
   day -60 to 00:00 on day -30, they give 0.5 and no shortage before day 50. Both list
   `large_surplus`. README.md's "can't lower the item's rate" promises more than that.
5. **A substitute that has only been counted during a hold can lose all of its own use.** Count milk
   at 1,000 on day -41 and 700 on day -11, and hold it an hour later. Powder's counts of 70 on day
   -11 and 60 on day -1 then give it a rate of 0, which is wrong if people went without.
6. **A small unposted delivery can cancel all use, with no doubt.** Counts of 5,000, 4,700 and 5,000
   on days -61, -31 and -1 give a rate of 0.
7. **A small miscount can be learned as heavy use, with no doubt.** Counts of 1,000, 950 and 1,000 on
   days -62, -61 and -1 give a rate of 5.0, and it runs out on day 19.
