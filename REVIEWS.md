# Reviews

## 2027-01-09, of commit 1e996b1

I ran the built server, and found three bugs. In each example, 10 people arrived on day -400 and
stay, day 0 is today, and times are noon unless they're given. Rates are per person per day.

### What I tried
- Strangers and staff on the quartermaster's routes, repeats with an idempotency key, eight callers
  holding and releasing at once, kills and restarts, paging through 600 entries with one time, odd
  times, numbers and dates, a second server on the same data, and a journal cut short. None showed a
  bug.
- 1,500 families of substitutes with random books, settings and holds. Nothing panicked, every order
  balanced, no hold changed a period, and a hold that began now or was undone changed no rate or
  likely stock.
- 800 simulated families with steady true use and exact counts, against the truth. No rate was too
  low. Their wrong stocks and high rates led to bug 1 and gap 3.
- 2,000 items with three years of standing in and holds. A report or an order took under a second.

### Bugs, worst first

**1. Writing down some of the standing in hides the substitute's shortage.**

Milk's substitute is powder, at 0.1. People always write down just half of what they take.
- Milk is counted at 10,000 at 00:00 on day -61, and at 7,000 at 23:00 on day -31. Powder is counted
  at 500 and 470 at the same times.
- On each of days -60 to -31, 50 of milk and 0.5 of powder are issued.
- Milk is put on hold at 00:00 on day -30. People then take 11 of powder a day, and 5.5 is issued on
  each of days -30 to -1. Ask for the report, with the ship on day 20.

*Right answer:* NOTES.md has it as settled that people write down a substitute that stands in as
much as they write down its own use, and that the rest comes off its likely stock. That's half, so
about 135 is left of the 305 in the books, and powder runs out on day 12. The program says just that
once the true count of 140 is posted for 23:00 on day -1.

*The program:* powder has `likely_stock` 256.286 and `left_at_ship` 36.286, and no shortage. Nothing
is unmet, and neither item has a doubt. Both learned rates are right. The 165 that was issued didn't
lower the likely stock at all, which is 247.834 without those entries. It's the same with no hold,
if milk's counts are 3,000 and 0.

**2. Use that's posted during a hold is learned twice, for an item that used to be only counted.**

An item with no substitutes is counted at 1,000, 700 and 400, at 23:00 on days -61, -31 and -1. A
recall is dated back, so it's held from 00:00 on day -30, and released at 00:00 today. As README.md
says to, the use during the hold is posted: an issue of 10 on each of days -30 to -1. The ship is on
day 30.

*Right answer:* a rate of 1.0 and no shortage, as with no hold. Each of the 60 days has exactly 10
used, so no choice of days gives more. NOTES.md says that the rate is too high "unless that use is
posted as issues".

*The program:* a rate of 1.5 with no doubt, and it runs out on day 26 with 60 unmet.

**3. A day that's held from start to end is charged as usual if two holds meet in it.** This is
small.

Milk's substitute is powder, at 0.1. Milk is counted at 1,000 on day -41 and 700 on day -11, and
powder at 100 and 70. Milk is held from 00:00 on day -10. It's released at noon on day -5 by
mistake, and held again with that same `at`, which is the only way to put that right.

*Right answer:* milk has `held` 700 and powder has `likely_stock` 48, as with one unbroken hold.
NOTES.md says that on a day that's held from start to end, no usual loss is supposed and the item's
demand passes on.

*The program:* `held` 690 and `likely_stock` 49.

### Gaps for the owner to decide
README.md or NOTES.md allows each of these, but each could hurt. I ran them all.

1. **A hold that's dated back over real use inflates the rate, even if every issue is posted.**
   Count 1,000 on day -57, and issue 70 every seventh day from day -56. A hold from 00:00 on day -28
   that's released today takes the rate from 1.0 to 1.75, with no doubt. With the ship on day 40,
   the order for the next 365 days goes from 3,610 packs to 6,388. If the use isn't posted, it can
   be far worse: counts of 1,000 on day -31 and 700 on day -1, with a hold from an hour after the
   first, give 30 for a true 1.0, though with doubts. Dating a recall back is the natural thing to
   do.
2. **A wrong hold can't be seen or corrected once it's released.** With those weekly issues, a hold
   whose `at` is a year early, and a release now, give a rate of 7.0. No route lists that hold or
   takes it back, and the item can't be removed. Only a planned rate gets round it.
3. **A substitute's own rate is too high if a hold begins between two of its counts,** even when an
   earlier period shows its own use, which README.md's limit doesn't lead one to expect. Count milk
   at 10,000, 7,000 and 5,500, and powder at 500, 470 and 290, at 23:00 on days -61, -31 and -1.
   Hold milk from 00:00 on day -15. Powder's own rate is 0.267 for a true 0.1, with no doubt.
4. **Adding a hold can lower the item's rate,** through what's made of its other days. Counts of
   700, 400 and 500 on days -91, -61 and -1 give 1.0, and it runs out on day 49. With a hold from
   00:00 on day -60 to 00:00 on day -30, they give 0.5 and no shortage before day 50. Both list
   `large_surplus`. README.md's "can't lower the item's rate" promises more than that.
5. **A substitute that has only been counted during a hold can lose all of its own use.** Count milk
   at 1,000 on day -41 and 700 on day -11, and hold it an hour later. Powder's counts of 70 on day
   -11 and 60 on day -1 then give it a rate of 0, which is wrong if people went without.
6. **A small unposted delivery can cancel all use, with no doubt.** Counts of 5,000, 4,700 and 5,000
   on days -61, -31 and -1 give a rate of 0.
7. **A small miscount can be learned as heavy use, with no doubt.** Counts of 1,000, 950 and 1,000
   on days -62, -61 and -1 give a rate of 5.0, and it runs out on day 19.

## 2027-01-09, a second review, of commit a165c89

The code hasn't changed, so all of the above is still open. That review was mostly about holds, so I
ran the built server without any, and found four more bugs. The examples are as above, except that
counts are at 23:00. The ship is on day 50, and an order is for the 365 days from then.

### What I tried
- Small changes that shouldn't matter, such as an unused item or a count that's out by one, and use
  that's uneven or recorded in different ways. These gave the bugs.
- 600 random families with a changing population, against my own model of the report and the order.
  They differed only by rounding. Posting out of order, splitting entries, repeating counts and
  adding voided entries changed no rate, stock or doubt.
- 1,200 simulated items with no substitutes, with deliveries, empty shelves and crews of 0 to 60,
  against the truth. Every wrong rate had a doubt.
- Races between departures, between voids, and between removing an item and using it. Entries with
  one time across restarts, reused idempotency keys, odd JSON, huge issues and ratios, data behind a
  link, and each data file damaged, emptied or removed. None showed a bug.
- 1,980 items that stand in for each other, uncounted for up to 24 years. A report took under 3
  seconds, and didn't hold up writes.

### Bugs, worst first

**1. Counting an unused item at 0 halves another's rate, and hides its shortage.**

Milk's substitute is powder, at 0.1.
- Milk is counted at 3,000 on day -61, and 100 is issued on each of days -60 to -31, which empties
  it.
- Powder is counted at 1,400 on day -61, and 10 is issued on each of days -60 to -1. So nobody
  switched.
- Cream's substitute is powder too, at 1. Its only entry is a count of 0 on day -61.

*Right answer:* powder has a rate of 1.0 and runs out on day 40, and its order is 3,650. The program
says just that without cream's count. Cream has no demand to pass on, all 60 days show 1.0, and
NOTES.md says that standing in never takes a substitute below its rate on other days.

*The program:* powder has a rate of 0.5, no shortage and no doubt, and its order is 1,775. Nothing
is unmet.

It can also raise the rate. Make milk cream's substitute instead, count powder at 2,000, and issue
20 a day from day -30. Cream's count then takes powder from 1.0 to 1.5, and its order from 3,550 to
5,475.

**2. A surplus upsets the rate of a substitute that has only been seen standing in.**

Milk's substitute is powder, at 0.1. Milk is counted at 3,000, 1,500 and 0 on days -61, -46 and -31.
Powder is counted at 1,000 on day -31, and 11 is issued on each of days -30 to -1. On day -1 it's
counted at 671, which is 1 more than the books hold.

*Right answer:* powder has a rate of about 0.1 and no shortage, and its order is about 245, as with
a count of 670. README.md says that such a substitute is taken to have met all of milk's demand,
which is 10 of the 11. Finding more on the shelf can't mean that more is used.

*The program:* a rate of 1.1 with no doubt. Powder runs out on day 31, and its order is 4,015. A
count of 670.001 does the same.

A large surplus goes wrong the other way. Issue 1 a day in place of 11, and count 1,170 on day -1.
Powder's rate is then 0, with `large_surplus`, where its issues show 0.1. Rule 9 forbids that. It's
0.1 with a count of 971, or with none.

**3. A shelf that's still being issued from is taken for empty, and its rate is inflated.**

An item with no substitutes is counted at 3,500 on day -211 and 2,660 on day -183. There's an issue
of 70 on every seventh day from day -210 to day -7, and no receipt.

*Right answer:* it was available until day -7, since nothing refilled it and each issue found stock.
NOTES.md makes a day unavailable only if the books allow an empty shelf. The issues show 1.0 and the
one period's loss 2.0, so the rate can't be above 3.0. Even if all 3,500 had gone by day -7, that
would only be about 1.7.

*The program:* every day from -95 on is shown as unavailable. The rate is 3.64 with no doubt, and
the order is 13,289. A count of 840 on day -1, which agrees with the books, gives 1.27 and 4,420.

**4. An item that keeps running out can get twice the rate of its busiest day.**

On each of days -10 to -1, an item has a receipt of 10 at 08:00 and a count of 0. The 10 is posted
as an issue on the odd days only.

*Right answer:* 1.0. Each day has exactly 10 used, and both NOTES.md and README.md say that the rate
of an item with no whole day is that of its busiest day.

*The program:* 2.0, with `no_whole_day` and `loss_unmeasured`. This is like the first review's bug
2, but needs no hold.

### Gaps for the owner to decide
README.md or NOTES.md allows each of these. I ran them all. Milk's substitute is powder, at 0.1.

1. **One issue can hide a shortage.** Count milk as in bug 2, and powder at 500 on day -31. With the
   ship on day 30, powder has a likely stock of 190 and runs out on day 19. An issue of 1 on day -1
   raises that stock to 499, with no shortage and no doubt, since all of its use then seems to be
   written down. Try this when the first review's bug 1 is fixed.
2. **A count on the morning of a crew change lowers the rate,** since its whole day is taken to come
   before it. Count 5,000 and 4,700 at 00:00 on days -31 and -1, with 100 more people from day -1.
   The rate is 0.75 for a true 1.0, with no doubt.
3. **Standing in that ended long ago still drains a substitute's likely stock (rule 8).** Count milk
   at 3,000 on day -151. Issue 100 a day until it's empty on day -121, and again from a receipt of
   20,000 at 00:00 on day -90. Count powder at 800, 770 and 440 on days -151, -121 and -91. Its rate
   is rightly 0.1, which leaves about 350, but its likely stock is 0 and it runs out today.
4. **A planned rate for an empty item can count its demand twice.** Count milk at 0 and powder at
   1,000 on day -31, and issue 11 of powder a day, of which 10 replace milk. Give milk its true
   planned rate of 10, and `max_packs` 0. Powder keeps a rate of 1.1 with no doubt, so it runs out
   on day 31, and its order is 7,665 where 3,895 would do.
5. **The report counts on stock that the order expects to expire.** With `keeps_days` of 30, a
   receipt of 3,650 on day -60 and issues of 10 a day, there's no shortage before a ship on day 300.
6. **A chain's ratio is rounded to six places, which can leave the order short.** Ratios of 0.0001
   and 0.0149, as from mL to kg to cases, make 0.000001. With the first two at `max_packs` 0, a
   demand of 10,000,000 mL orders 10 cases where 14.9 are needed, and shows nothing unmet.

## Since then
The first review's bugs 1 and 2 are fixed, and so are the second's bugs 1, 2 and 4 and its gap 1.
The owner has settled that a rate of 0 is right for the large surplus in the second's bug 2. The
first's gap 1 now has the doubt `used_on_hold`, and README.md gives its gap 4 as a limit. The rest
are open.
