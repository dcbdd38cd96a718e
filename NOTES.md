# Notes

## Rules that must always hold
1. Between two counts, opening stock plus receipts, minus issues, spoilage and the unexplained
   difference, is the closing stock exactly.
2. Spreading a loss over days neither adds to it nor drops any of it.
3. Days when an item was unavailable never lower its estimated demand, also when standing in
   emptied it or it was on hold.
4. Demand passes only to substitutes that still have stock, and takes no more than they have.
5. No shortage is hidden: all projected demand is met from stock, met by a substitute, or reported
   as unmet.
6. An entry that was acknowledged is never lost or rewritten, and a retry with the same idempotency
   key doesn't post it twice.
7. The station never has fewer than no people, on any day past or planned.
8. A substitute has just the likely stock that its own books and holds give, if nothing that leads
   to it has been unavailable since its last count. It starts from that, unless it's on hold.
9. A surplus never takes an item's learned rate below what its issues show. For a substitute, that's
   what's left of them once its standing in is allowed for.
10. The order is enough, with no pack to spare. Demand goes unmet only when the item and all that it
    leads to have expired or are used up at `max_packs`. Some of every pack ordered is needed, and
    `max_packs` is never passed.
11. The order balances exactly: `left_at_ship` plus `quantity` is `used` plus `used_as_substitute`
    plus `expired` plus `left_at_end`. All demand is used, covered or unmet, and none passes to an
    empty or expired shelf.
12. No setting changes the past: a planned rate, `pack`, `max_packs` and `keeps_days` leave every
    item's periods, days, likely stock, learned rate and doubts as they were.
13. Neither the report nor the order meets any demand from held stock. So rules 4, 10 and 11 leave
    that stock out.
14. A hold or a release changes no entry and no period, and once acknowledged it survives a restart.
15. Standing in that isn't written down comes off a substitute's likely stock, also when some of it
    is written down.
16. Counting an item that has no other entries at 0 changes no other item's rate, likely stock or
    order.

## Other rules
The owner has settled these, which SPEC.md leaves open:

- **Demand passes along a chain.** If fresh milk's substitute is powder, and powder's is condensed
  milk, then fresh milk's demand skips the empty powder and goes to condensed milk, at the product
  of the ratios.
- **An unexplained loss is use** that nobody wrote down, less the small surpluses that README.md
  describes.
- **Spoilage isn't use,** and future spoilage isn't projected.
- **An item was unavailable** on any day when the books and the next count allow that its shelf was
  empty for a moment. What was used on such a day can raise the estimate, but not lower it.
- **Rule 3 can fall short if the entries can't tell when a shelf emptied.** The loss is spread over
  all the days that it may have taken, so an item with no period of full stock gets a lower estimate
  the later its empty shelf is counted. README.md gives the limit.
- **People write down a substitute that stands in** as much as they write down its own use, or if it
  has none, as much as they did the item's. The rest comes off its likely stock until it's next
  counted.
- **Learning goes all the way back,** with every person-day weighed alike. There are no seasons.
- **A client may go on retrying for a day.** An idempotency key is then forgotten, so rule 6 doesn't
  cover a later retry, which posts the entry again.
- **At the quota on entries, posting is refused for good,** since no entry is ever removed and
  voided ones count too. There's no way to archive a year, and no share for each person.
- **Days are UTC days.**
- **A small surplus at a recount on the same day comes off losses** only if the item was available
  on that day. Otherwise an unavailable day would lower its rate, against rule 3. So a surplus on an
  item's first day never does.
- **A count that finds a surplus is believed,** even if standing in would have emptied the
  substitute. Those days become available, its rate can fall, and a small surplus comes off its
  losses. That's right if people went without, and too low if a delivery wasn't posted.
- **A substitute that has only been seen standing in is taken to have met all of that demand,** even
  if that leaves it no use of its own. If it has no loss to cancel, a surplus gives the same rate as
  a count that agrees with the books.
- **Use that nobody writes down doesn't go on during a hold.** A day with a hold is unavailable, so
  by rule 3 it mustn't thin a loss, and the loss goes to the period's other days. Likely stock stops
  falling, and the substitutes are taken to have stood in. If people did go on using the item, its
  likely stock is too high until that's posted or counted, and its rate can be too high even then.
- **The order uses the rest of a shelf's last thousandth,** unless the item is used up at
  `max_packs`. What's taken from a substitute is rounded up to a thousandth, which can cover several
  days. The report gives up that rest. If the order did too, packs that cover just what's taken
  could leave demand unmet, against rule 10.

The rest:

- Entries take effect in order of their times, and those with the same time in the order posted.
- An item whose first entry isn't a count opens with an empty shelf.
- An issue of more than the books hold is accepted. The books go negative until the next count, the
  item counts as unavailable, and the projection starts from no stock.
- A loss is spread over the days after one count through the day of the next, by people, but never
  so early that a later issue couldn't have been made. A surplus stays on the day of its count.
- A day with a hold gets no share of a loss, unless the hold began after the count that found it.
  What no other day can take goes on the day of that count.
- A hold lasts from its time up to its release's, so a release at the same time undoes it. An item
  is unavailable on every day with a moment of that.
- On a day that's held from start to end, no usual loss is supposed, the item stands in for nothing,
  and its demand passes on as an empty shelf's does. A day that's partly held is charged as usual.
- A hold or a release gets 404 for its item before 400 for its time, and that before 409. An item's
  holds are kept until it's removed, and have no quota.
- Through a period that ends in a surplus, the usual loss is supposed to have gone on. If that would
  have emptied the shelf, those days are unavailable. Otherwise it's a period with no loss. The
  loss that's supposed there is that of the periods with no surplus, with nothing taken off it.
- Today's issues, and an item's first day, can raise its estimate but not lower it. A count made
  today can do either. Use on a day with nobody at the station isn't learned from.
- Issues on an unavailable day only raise the estimate once they've made up for any of the usual
  loss that the day didn't have. That goes for a day that's held from start to end, or whose loss a
  count has shown.
- If all of an item's days were short, its estimate is that of its busiest day. A day on which the
  usual loss is supposed is taken to have had it.
- The projection starts from `likely_stock`: the books, less the item's usual unexplained loss since
  its last count, and less any unwritten standing in. It charges the whole of today's demand, even
  if some has been issued already.
- The share of an item's use that goes unwritten comes from its own books. Issues on days when it
  may have stood in can't take that below both the share up to its last count and the share that its
  issues on other days give.
- A substitute that has only been used since its last count, on days when it may have stood in, is
  taken to be written down as the item was, or more if its issues hold more of that demand.
- The day when unwritten standing in emptied a shelf is worked out afresh each time. The share that
  goes unwritten grows while nothing is issued. That day can then move earlier, and the rate rise.
- People count from the day that they arrive, and not on the day that they leave.
- A substitute meets its own demand first. An item's own substitutes are tried before theirs. If two
  items want the last of one on the same day, the first by code gets it.
- Nothing is taken to have stood in for an item whose entries show no use.
- A substitute that's already empty, and isn't wanted for itself, has no shortage in the report.
- Demand that a substitute took over in the past is taken out of its own rate, but not to below its
  rate on other days. That's only for days when the item wasn't used, and was gone or held all day.
  Unwritten demand only comes out once the substitute's counts have measured it. If its use is only
  known from counts that span both kinds of day, some is counted twice. If unwritten use has emptied
  it, nothing is taken out for the days since its last issue or count.
- A substitute's unwritten standing in comes off its losses before any small surplus does, and the
  rest comes off its issues. So a low count that's put right can leave that much in the rate of one
  that has only been seen standing in.
- Each of the report's items lists its `doubts`, which change no figure. They go by the same periods
  and available days that the item's own routes show. So for `used_on_hold`, the count before an
  item's first is the empty shelf that it opened with.
- A report or an order is refused with 409 once the ship's date has come, until the next one is set.
  An order with no `until` gets 400 first.
- A setting that's null is cleared, like one that's left out. A `pack` has the limits of a quantity.
- An item's `doubts` are about its learned rate, and are listed even if it has a planned one.
- The order's rounding starts afresh on the ship's day.
- Nothing expires before the ship, and what keeps through the day before `until` and no longer is
  `expired`.
- Quantities have three decimal places and go up to 100,000,000. Ratios have six, and go from
  0.000001 to 1,000,000, also when multiplied along a chain. An item may lead to 32 substitutes.
- Dates start in 2000, and the ship may be 1,096 days ahead. The quotas are 10,000 people, 2,000
  items, 20,000 movements, and 2,000,000 entries with 100,000 for one item.
