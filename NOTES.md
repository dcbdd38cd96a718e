# Notes

README.md explains the terms, and gives the rules that a user needs. This has the rest.

## Rules that must always hold
1. Between two counts, opening stock plus receipts, minus issues, spoilage and the unexplained
   difference, is the closing stock exactly. Spreading a loss over days neither adds to it nor drops
   any of it.
2. An entry, a hold or a release that was acknowledged is never lost, and no entry is ever
   rewritten. A hold or a release changes no entry and no period. A retry within a day, with the
   same idempotency key, doesn't post an entry twice.
3. The station never has fewer than no people, on any day past or planned.
4. Days when an item was unavailable never take its estimated demand below what its other days give,
   also when standing in emptied it or it was on hold. A late count or a hold can still change what
   those other days give, as README.md's limits say.
5. A surplus never takes an item's learned rate below what its issues show. For a substitute, that's
   what's left of them once its standing in is allowed for.
6. A substitute has just the likely stock that its own books and holds give, if nothing that leads
   to it has been unavailable since its last count. Otherwise the standing in that's taken to have
   gone unwritten comes off that, also when some of it is written down.
7. Counting an item that has no other entries at 0 changes no other item's rate, likely stock or
   order.
8. No setting changes the past: a planned rate, `pack`, `max_packs` and `keeps_days` leave every
   item's periods, days, likely stock, learned rate and doubts as they were.
9. In the report and the order, demand passes only to substitutes that still have stock, and takes
   no more than they have. No demand is met from stock that's on hold, or from what the order shows
   as `expired`.
10. No shortage is hidden: all projected demand is met from stock, met by a substitute, or reported
    as unmet. The order balances exactly: `left_at_ship` plus `quantity` is `used` plus
    `used_as_substitute` plus `expired` plus `left_at_end`.
11. The order is enough, with no pack to spare. Demand goes unmet only when the item and all that it
    leads to have expired or are used up at `max_packs`. Some of every pack ordered is needed, and
    `max_packs` is never passed.

## Other rules
The owner has settled those in bold.

### The books
- Entries take effect in order of their times, and those with the same time in the order posted.
- An item whose first entry isn't a count opens with an empty shelf. For `used_on_hold`, that's the
  count before its first.
- An issue of more than the books hold is accepted, and the item is unavailable while they hold
  nothing.
- A loss is spread over the days after one count through the day of the next, by people, but never
  so early that a later issue couldn't have been made. A surplus stays on the day of its count.
- People count from the day that they arrive, and not on the day that they leave.

### Rates
- Today's issues, and an item's first day, can raise its rate but not lower it. A count made today
  can do either. Use on a day with nobody at the station isn't learned from.
- Issues on an unavailable day only raise the rate once they've made up for any of the usual loss
  that the day didn't have. That goes for a day that one hold covers from start to end, or whose
  loss a count has shown. Any other unavailable day is taken to have had the usual loss.
- Through a period that ends in a surplus, the usual loss of the periods with no surplus is supposed
  to have gone on, with no miscount taken off it. If that would have emptied the shelf, those days
  are unavailable. Otherwise it's a period with no loss, **even if standing in would have emptied
  the shelf.**
- **A small surplus at a recount on the same day is only a miscount if the item was available on
  that day.** So one on an item's first day never is.
- An item's `doubts` go by the periods and available days that its own routes show, and are listed
  even if it has a planned rate.

### Holds
- A hold lasts from its time up to its release's, but not through it.
- **Use that nobody writes down doesn't go on during a hold.** A day with a hold gets no share of a
  loss, unless the hold began after the count that found it. What no other day can take goes on the
  day of that count.
- On a day that one hold covers from start to end, no usual loss is supposed, the item stands in for
  nothing, and its demand passes on as an empty shelf's does. Any other day with a hold is charged
  as usual, even if two holds cover it between them.
- A hold or a release gets 404 for its item before 400 for its time, and that before 409. An item's
  holds are kept until it's removed, and have no quota.

### Past standing in
- Nothing is taken to have stood in for an item whose entries show no use.
- Demand that a substitute took over is taken out of its rate, but not to below its rate on other
  days. That's only for days when the item wasn't used, and was gone or held all day. If unwritten
  use has emptied the substitute, nothing is taken out for the days since its last issue or count.
- Unwritten demand only comes out once the substitute's counts have measured it. It comes off the
  losses before any miscount does, and the rest comes off the issues. So if a substitute has only
  been seen standing in, a low count that's put right can leave that much in its rate. **If it has
  no loss to cancel, a surplus gives the same rate as a count that agrees with the books.**
- **People write down a substitute that stands in as much as they write down its own use, or if it
  has none, as much as they did the item's.** It's taken to have none if it has only been used since
  its last count, on days when it may have stood in. More is then taken to be written down if its
  issues hold more of that demand.
- The share of an item's use that goes unwritten comes from its own books. Issues on days when it
  may have stood in can't take that below both the share up to its last count and the share that its
  issues on other days give. The share grows while nothing is issued, so the day when standing in
  emptied the shelf can move earlier, and the rate rise.

### The report and the order
- Either is refused with 409 once the ship's date has come, until the next one is set. An order with
  no `until` gets 400 first.
- The whole of today's demand is charged, even if some has been issued already.
- A substitute meets its own demand first. An item's own substitutes are tried before theirs. If two
  items want the last of one on the same day, the first by code gets it.
- A substitute that's already empty, and isn't wanted for itself, has no shortage in the report.
- **The order uses the rest of a shelf's last thousandth,** unless the item is used up at
  `max_packs`. What's taken from a substitute is rounded up to a thousandth, which can cover several
  days. The report gives up that rest. If the order did too, packs that cover just what's taken
  could leave demand unmet, against rule 11.
- The order's rounding starts afresh on the ship's day.
- What keeps through the day before `until` and no longer is `expired`.
- A setting that's null is cleared, like one that's left out. A `pack` has the limits of a quantity.
