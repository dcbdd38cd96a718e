# Stores Until the Ship

An HTTP service for an Antarctic station's stores. Staff post what's received, taken, spoiled and
counted, and who arrives and leaves. It spreads unexplained losses between counts, learns use per
person per day, and reports what will run out before the next ship, including the shortages that
follow as substitutes take over. It also works out what that ship should bring.

## Running it

    stet build
    QUARTERMASTER_TOKENS=quinn:[REDACTED] tmp/main

`QUARTERMASTER_TOKENS` and the optional `STAFF_TOKENS` are lists of `name:token`, with commas
between. A name in both lists is one person, so its staff token can void or withdraw what it posted
as quartermaster. The service listens on `HOST` (127.0.0.1) and `PORT` (8080), and keeps its data in
the folder `DATA` (data). If it's called by a host name, list that in `HOSTS`.

In another shell, with GNU date:

    api() { path=$1; shift; curl -s "127.0.0.1:8080$path" -H 'Authorization: Bearer [REDACTED]' "$@"; echo; }
    day() { date -u -d "$1 days" +%F; }
    count() { api /items/$1/entries --json '{"kind":"count","quantity":'$3',"at":"'$(day $2)'T00:00:00Z"}'; }

    api /items/powder -X PUT --json '{"name":"Powdered milk","unit":"kg"}'
    api /items/milk -X PUT --json '{"name":"Fresh milk","unit":"L","substitutes":[{"item":"powder","ratio":0.1}]}'
    api /movements --json '{"date":"'$(day -30)'","kind":"arrival","people":10}'
    count milk -10 200; count milk 0 100
    count powder -10 70; count powder 0 60
    api /ship -X PUT --json '{"date":"'$(day 50)'"}'
    api /report

The report says that fresh milk runs out in 10 days. Powder alone would have lasted, but takes over
and runs out in 35.

If the milk is recalled, put it on hold, and release it once it's cleared:

    api /items/milk/hold --json '{}'
    api /report
    api /items/milk/release --json '{}'

That report has 100 L `held`. Fresh milk runs out today, and powder in 30 days. After the release,
they're back to 10 and 35.

To order for the 100 days from the ship's, say how each item is packed and how long it keeps. A PUT
replaces the whole item, so send all of it again:

    api /items/powder -X PUT --json '{"name":"Powdered milk","unit":"kg","pack":25}'
    api /items/milk -X PUT --json '{"name":"Fresh milk","unit":"L","substitutes":[{"item":"powder","ratio":0.1}],"pack":18,"keeps_days":30}'
    api "/order?until=$(day 150)"

That's 17 packs of fresh milk, of which 300 L are used and 6 expire, and 7 of powder: 100 kg for
itself, 70 for the milk's other 70 days, and 5 left over. Look through `no_known_use` and each
item's `doubts`, and overrule any rate that you don't believe. Say that powder's is really 0.05, and
that the ship has room for only 4 packs:

    api /items/powder -X PUT --json '{"name":"Powdered milk","unit":"kg","pack":25,"planned_per_person_day":0.05,"max_packs":4}'
    api "/order?until=$(day 150)"

Now the powder runs out in 136 days, and `unmet` shows 135 L of milk and 6.5 kg of powder. An order
isn't stored. When the ship comes, post what it brought as receipts, and set the next one's date.

## Routes

Every route but `GET /healthz` needs a bearer token, and those marked Q need a quartermaster's. A
write may carry an `Idempotency-Key` header, which makes it safe to retry for a day.

| Route | What it does |
|-|-|
| `PUT /items/:code` (Q) | Saves `name`, `unit` and `substitutes`, best first. Each has an `item` and a `ratio`, which is how many of its units replace one of this item's. It also takes the settings below |
| `GET /items`, `GET /items/:code` | Shows the catalog |
| `DELETE /items/:code` (Q) | Removes an item that has no entries and is nobody's substitute |
| `POST /items/:code/hold` (Q) | Puts all of its stock on hold, from now or a past time `at`. The item is then shown with `held_since` |
| `POST /items/:code/release` (Q) | Lifts that, now or `at` a past time |
| `POST /items/:code/entries` | Posts a `kind` (`receipt`, `issue`, `spoilage` or `count`) and a `quantity`, with an optional `note` and past time `at` |
| `GET /items/:code/entries` | Lists them, newest first. Pass `limit`, and a page's `next` as `from` |
| `POST /items/:code/entries/:id/void` | Strikes out a mistake, which stays in the list. For its poster or Q |
| `GET /items/:code/periods` | The books between each count and the next. `unexplained` is positive for a loss |
| `GET /items/:code/days` | The books day by day, with losses spread, and whether the item was `available` all day |
| `POST /movements` | Posts a `date`, a `kind` (`arrival` or `departure`) and `people`, with an optional `note`. Future ones are the plan |
| `GET /movements` | Lists them, each with that date's `population` |
| `DELETE /movements/:id` | Withdraws one. For its poster or Q |
| `PUT /ship` (Q), `GET /ship` | The next ship's `date` |
| `GET /report` | Projects from today through the day before the ship. `?ship=DATE` tries another date |
| `GET /order?until=DATE` | What the ship should bring, to last from its day through the day before `until`, which is 1 to 1,096 days later. It takes `ship=DATE` too |

The report's `items` give each item's stock, how much of it is `held`, the use `per_person_day`
that's projected, its `learned_per_person_day`, `demand`, what's left at the ship, and any `doubts`.
`no_known_use` names those with no learned use and no planned rate. `shortages` come soonest first:

| Field | Meaning |
|-|-|
| `runs_out` | The first day when more is wanted than is left |
| `runs_out_alone` | The same if it stood in for nothing, or null if it would have lasted |
| `passes_to` | Each substitute that takes over, its `first_day`, the `quantity` taken from it, and how much of this item that `covers` |
| `brought_on_by`, `brings_on` | The items that made it run out sooner, and those that it does that to |
| `unmet`, `unmet_from` | The demand that nothing covers, and the day when that starts |

## The order

An item has four optional settings, which are shown when they're set. Leaving one out clears it.
None of them changes the past, and only the first affects the report.

| Setting | Meaning |
|-|-|
| `planned_per_person_day` | Its own use from today on, before any standing in, in place of the learned rate. 0 to 1,000,000, with up to nine decimal places |
| `pack` | The quantity in one pack, above 0. It's 1 if it isn't set |
| `max_packs` | The most that can be ordered, 0 to 100,000,000. There's no limit if it isn't set |
| `keeps_days` | How many days it can be used, counting the ship's, 1 to 1,096. Then all that's left expires, old stock included, and its demand passes on |

Each item starts with the report's `left_at_ship` and its delivery, and goes on by the report's
rules. The order is the fewest packs that cover what would be taken from each shelf if every item
came in the most packs allowed. So a substitute is bought for an item only once that item, and every
better substitute, has expired or reached its limit.

The reply has `ship`, `until`, `person_days`, `no_known_use`, and `items` in order of code:

| Field | Meaning |
|-|-|
| `item`, `name`, `unit`, `per_person_day`, `doubts`, `held`, `left_at_ship` | As in the report |
| `packs`, `quantity` | What to order |
| `demand` | Its own demand from the ship's day on. What went unmet before then isn't made up |
| `used`, `used_as_substitute`, `expired`, `left_at_end` | Where `left_at_ship` and `quantity` go |
| `passes_to`, `unmet`, `unmet_from` | As in a shortage, or empty, 0 and null |

## Holds

Nobody knows when a hold will end, so the report and the order count on none of a held item's stock.
Its demand passes on from today, it stands in for nothing, and its `left_at_ship` is 0. `held` is
its likely stock, and is 0 for other items. What the ship brings can be used as usual.

A held item still takes entries, and saving it leaves the hold alone. Holding it again, releasing an
item that isn't held, or an `at` before its latest hold or release gets 409. To undo a hold that was
a mistake, release it with `at` set to its `held_since`.

A day with any time on hold is unavailable, even after the release, so it never takes the item's
rate below what its other days give. A hold can still change what's made of those other days, and so
move the rate either way. What its substitutes took over is allowed for as if its shelf had been
empty.

Held stock is taken to have been left alone, so **post anything that's used or thrown out during a
hold.** Otherwise the next count's loss is learned as use on the days without a hold, and the rate
is too high. Posting it isn't always enough, since a hold's busy days count and its quiet ones
don't. One that's dated back over four weeks of weekly issues, out of eight, takes a rate from 1.0
to 1.75. So **date a hold from when people stopped using the item,** and look for the doubt
`used_on_hold`. A hold's times can't be changed once it's released.

## Which rates to doubt

An item's `doubts` has each of these that applies, in this order. They're about its learned rate and
change no figure. Voided entries and undone holds don't count.

| Doubt | When | How it can mislead | What to do |
|-|-|-|-|
| `no_whole_day` | Its rate is above 0, but it wasn't available on any day before today with people there | The rate is that of its busiest day. That's far too high if one issue lasts for weeks, and too low if people went short | Post its opening count or missing receipt, with `at` set to before the issues. If it's really out, wait for some days with stock |
| `loss_unmeasured` | A count found a loss, but it has no period in which it was available on every day after the opening count's through the closing count's. A period within one day doesn't qualify | Usually too low, since the loss is spread over days when the shelf may have been empty. Too high if it was all found within a day, or went during a hold | Post a count of 0 for when it ran out, or count it on two days without running out in between |
| `large_surplus` | A count found a surplus of more than a tenth of the quantity counted | Too high if an earlier count missed some stock, since that's learned as use. Too low if a delivery wasn't posted, since that hides what went | Void the wrong count, or post the missing receipt with its `at` |
| `spoilage` | Its spoilage adds up to more than a tenth of its issues | Spoilage isn't projected, so it may run out sooner than the report says | Allow for that with a planned rate, and count it often. Void any spoilage that was really an issue, and post it as one |
| `used_on_hold` | An issue's time is within one of its holds, past or present. Or a count found a loss, and it was on hold for some of the time since the count before | Often too high, and the order with it. An issue that lasted a week of the hold is learned as one day's use, and whatever went unposted as use on the days without a hold. It may be right, if each day's use was posted or the loss came outside the hold | Post what was thrown out as spoilage, and what was used as an issue for each day, in place of any larger one. If it's still held, undo the hold and date it from when use stopped. Otherwise set a planned rate |

## Counting errors

No count is exact, so a small surplus is taken off the item's unexplained losses, earlier or later,
when its use is learned. A surplus is small if it's at most a tenth of the quantity counted. The
item also has to have been available on every day after the previous count, through this count's
day. Losses never go below nothing, so a surplus never cancels an issue. The usual loss that comes
off likely stock is this net one, but periods and days keep their quantities.

The entries can't tell a miscount from a delivery that nobody posted. So **a small unposted delivery
cancels real use that wasn't written down,** and no doubt is listed. A miscount of more than a tenth
is still learned as use, until it's voided. So is a smaller one if use at that pace would have
emptied the shelf in the period with the surplus, as when a low count comes a day after the one
before and the next is months later. That period's days are then shown as unavailable.

## When the entries can't tell

If you find a shelf empty, post a count of 0, with `at` set to when it ran out. Until then the
service can only go by the books and the item's usual losses.

Days that the entries show to be empty don't count against an item's use. But two counts don't show
when a shelf emptied between them, and the loss is spread as if it had lasted as long as it could.
With 10 people, a count of 300 and then one of 0 give 1.0 a person a day if they're 30 days apart,
and 0.333 if they're 90 days apart, though all of those days are shown as unavailable. So:

- **Until an item has been counted twice without running out in between,** its use that isn't
  written down can be estimated too low, and its shortage reported late or not at all. After that,
  a late count of 0 can't take the estimate below what those periods show.
- Demand isn't charged to a substitute's likely stock for days that the item's loss is spread over.
  So when you count an item as empty, count its substitutes too.
- A substitute that has only been seen while it stood in for something is taken to have met all of
  that demand. If people went without instead, it's given too little use of its own, or none,
  though it has issues.
- If a substitute is issued for its own use, and no count has found a loss, all of its standing in
  is taken to be written down too. Only a count shows otherwise.
- A loss on an unavailable day doesn't take the place of the usual issues. So if people stop writing
  things down and the shelf then empties, the rate is too high. Thirty days of issues at 1.0, and
  then thirty with the same use unwritten that end in a count of 0, give 1.5 with no doubt.
- If a shelf emptied and was refilled by a delivery that nobody posted, those days lower the
  estimate, unless the next count finds a surplus and the item's usual losses would have emptied it.
  Standing in is only supposed since the last count, so it plays no part in that.
- The day when unwritten standing in emptied a substitute is an estimate, and it's unavailable from
  then on. A later report may put that day elsewhere, and so put more or less of its issues down to
  standing in. What's taken off for that never brings it below its rate on the days when it wasn't
  standing in. A count settles it.

## What's proved

These hold for every calculation that finishes. The numbers are those of the rules in NOTES.md.

They're about the calculations, and three things around them are only tested:

- **What goes in:** reading the entries from the store, in order and without the voided ones,
  finding an item's current hold, and working out the person-days. So is handing the projection and
  the order each item's substitutes and ratios, and handing the order its stock and settings.
- **The estimates:** likely stock, which days were unavailable, and what standing in takes off a
  substitute's rate and stock. If one of these is wrong, a shortage can be missed and an order can
  fall short. REVIEWS.md has such cases.
- **What comes out:** copying the figures into the replies, except where a rule below says so.

### The books

- **The books balance (1).** Each period runs from one count to the next, and none is missing. Its
  receipts, issues and spoilage are the sums of the entries between them, and with the unexplained
  difference they take the opening stock to the closing stock exactly. The figures in the reply
  balance too.
- **An item's days carry each difference exactly (2).** Up to any date, their `unexplained` adds up
  to that of the periods that are over, plus no more than the loss of the one under way. Each day's
  closing stock follows from the day before's. Which of a period's days get which share, and that a
  day's other figures match its entries and counts, are only tested.
- **No route removes or rewrites an entry (6),** other than to void it once. This trusts the store.
- **Saving a hold or a release changes nothing that's stored except holds (14),** and so no entry or
  period.

### Rates and stock

- **An unavailable day never lowers learned use (3),** provided that the item's other days stay as
  they are. They may not: a late count thins the loss on them (see "When the entries can't tell"),
  and a hold can change whether they're available. So either can still lower a rate.
- **A surplus cancels no issue (9).** Learned use is enough to account for the issues by themselves.
  It's also enough for the losses less the miscounts, and on top of that for the issues, less any
  that took the place of the usual loss on an unavailable day. Which surpluses are miscounts, and
  which issues took that place, are only tested.
- **An item that's nobody's substitute has just that learned use, and the likely stock that its own
  books and holds give.** For a substitute's rate, rules 3 and 9 are only tested.
- **A substitute that hasn't been needed goes by its own books (8).** It has just the likely stock
  and available days that they and its holds give, unless something that leads to it has been
  unavailable since its last count. Even then its likely stock is no higher. That
  `GET /items/:code/days` shows those same days is only tested.

### The report

- **Demand passes only to substitutes with stock (4).** An item takes only from its list of
  substitutes, and from one only if all the better ones end up empty. Its demand is unmet only if
  they all do. Each whole transfer is at its ratio, give or take a thousandth of each item. The
  transfers add up to what each shelf lent, which is never more than it had.
- **Going by the estimated stock and rates, no shortage is hidden (5).** An item's demand is its
  planned rate, or else its learned one, times the person-days. All of it is met from stock, covered
  by a substitute or unmet, and nothing expires before the ship. Every item that can't meet its
  demand is listed in `shortages`, soonest first, with its `runs_out` and `unmet`.
- **`runs_out` is the first day when an item falls short,** either of its own demand or, once it has
  stood in, of another's. It meets all of its own demand before that day, and none after it.
  `runs_out_alone` is the first day by which its own demand is more than its stock. A transfer's
  `first_day`, `unmet_from`, `brought_on_by` and `brings_on` are only tested.
- **The report meets no demand from held stock (13).** A held item uses none of it, lends none and
  has none left at the ship. Every other item starts from its likely stock.

### The order

- **It's enough for the estimated demand, with no pack to spare (10).** An item's demand is unmet
  only if it and each of its substitutes have expired by `unmet_from`, or are ordered at `max_packs`
  and wholly used. Demand passes to a substitute only if the same is true of the item and of every
  better one. One pack fewer wouldn't cover what's taken, and `max_packs` is never passed. An item
  with no limit is tried with a vast stock, and that this is enough is checked on every call.
- **It balances (11).** What's left at the ship and what's ordered add up to what's used, lent,
  expired and left. Demand is the rate times the person-days, and all of it is used, covered or
  unmet. The transfers add up to what each shelf lent. An item has nothing left once its last day is
  over, nothing expires sooner, and nothing is taken from an empty or expired shelf. That a
  projection of just this delivery gives the same figures is only tested, and they can differ over
  a shelf's last thousandth, as NOTES.md explains.
- **It meets no demand from held stock (13).** It's proved that the reply has a `left_at_ship` of 0
  for a held item. That the packs are worked out from that 0 is only tested.

## What's only tested, or checked as it runs

- **Checked on every write:** entries are never removed or rewritten, no day's population is
  negative (7), substitutes exist, an entry has an item, an item with entries keeps its unit, a hold
  has an item and follows its last release, and the quotas. Every route that changes the movements
  is proved to refuse a bad population itself.
- **Tested against plain versions,** on generated data: which days are unavailable, how early a loss
  may fall, the days' closing stock, the population, chains of substitutes, the doubts, and the
  projection's transfers, dates and causes.
- **Tested from stored entries to the report's rates,** on generated data: a stretch of days when
  every shelf is known to be empty changes no rate, and a station that runs out from its first day
  never learns less than its entries show. For items that are only counted, a later report starts
  from just the stock that an earlier one foresaw. Small counting errors that are put right change
  no rate of an item that's nobody's substitute. A surplus on a well-stocked substitute's shelf
  never raises its rate, and leaves it alone if there's no loss to cancel. An empty shelf's rate
  doesn't fall while nothing has been posted since the last counts. An item's days are those that
  the report learns from. No setting changes an item's days, likely stock, learned rate or doubts
  (12). Days on hold take no item's rate below what people really wanted, and held stock stays as it
  was while nothing is posted. If people always write down the same share of what they take, the
  rest of their standing in comes off likely stock (15). Counting an unused item at 0 changes no
  other's rate, likely stock, days or doubts (16). If every day has the same use, writing more of it
  down on unavailable days doesn't raise the rate.
- **Tested by examples:** other cases of likely stock and of the allowance for standing in, how the
  routes join these parts up, the JSON of the replies, and who may call what.
- **Tested under simulated crashes, disk faults and races:** an acknowledged entry, hold or release
  is kept, and a retry within a day doesn't post an entry twice.
- test/old_data.py opens data that was saved before items had settings, and before holds. A build
  from before either won't open data in which one has been saved.
- test/largest.py, test/largest_order.py and slow/full_quotas.sh run the built server at its limits.
  With every quota full, it needs about 450 MB, and a report or an order takes about 5 seconds, or
  twice that if every item has been on hold since 2000. It takes several times as long if standing
  in has emptied long chains of substitutes, as in test/longest_chains.py. A substitute's days take
  as long as a report on the items that it's joined to.
