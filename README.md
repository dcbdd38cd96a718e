# Stores Until the Ship

This is an HTTP service for the stores of an Antarctic station, which gets one supply ship a year.
Staff post what's received, issued, spoiled and counted, and who arrives and leaves. From that the
service learns how much of each item a person uses in a day. It reports what will run out before the
next ship, including the shortages that follow as substitutes take over, and it works out what that
ship should bring.

Its figures are estimates, and some can be wrong with no warning. Before you send an order, read
[Limits, and what to do about them](#limits-and-what-to-do-about-them).

## Running it

Build the service and start it:

    stet build
    QUARTERMASTER_TOKENS=quinn:[REDACTED] tmp/main

`QUARTERMASTER_TOKENS` and the optional `STAFF_TOKENS` are lists of `name:token`, with commas
between. A name in both lists is one person, so its staff token can void or withdraw what it posted
as quartermaster. The service listens on `HOST` (127.0.0.1) and `PORT` (8080), and keeps its data in
the folder `DATA` (data). If it's called by a host name, list that in `HOSTS`.

In another shell, which needs curl and GNU date, set up a station of ten people and ask for its
report. Each item is counted ten days ago and today, and the ship comes in 50 days.

    api() { path=$1; shift; curl -s "127.0.0.1:8080$path" -H 'Authorization: Bearer [REDACTED]' "$@"; echo; }
    day() { date -u -d "$1 days" +%F; }
    count() { api /items/$1/entries --json '{"kind":"count","quantity":'$3',"at":"'$(day $2)'T00:00:00Z"}'; }

    api /items/powder -X PUT --json '{"name":"Powdered milk","unit":"kg"}'
    api /items/milk -X PUT --json '{"name":"Fresh milk","unit":"L","substitutes":[{"item":"powder","ratio":0.1}]}'
    api /movements --json '{"date":"'$(day -30)'","kind":"arrival","people":10}'
    count milk -10 200; count milk 0 100
    count powder -10 70; count powder 0 60
    api /ship -X PUT --json '{"date":"'$(day 50)'"}'
    api /report

The report says that fresh milk runs out in 10 days. Powder alone would have lasted, but takes over
and runs out in 35.

If the milk is recalled, put it on hold, and release it once it's cleared:

    api /items/milk/hold --json '{}'
    api /report
    api /items/milk/release --json '{}'

That report has 100 L `held`. Fresh milk runs out today, and powder in 30 days. After the release,
they're back to 10 and 35.

To order for the 100 days from the ship's, say how each item is packed and how long it keeps. A PUT
replaces the whole item, so send all of it again:

    api /items/powder -X PUT --json '{"name":"Powdered milk","unit":"kg","pack":25}'
    api /items/milk -X PUT --json '{"name":"Fresh milk","unit":"L","substitutes":[{"item":"powder","ratio":0.1}],"pack":18,"keeps_days":30}'
    api "/order?until=$(day 150)"

That's 17 packs of fresh milk, of which 300 L are used and 6 expire, and 7 of powder: 100 kg for
itself, 70 for the milk's other 70 days, and 5 left over. Look through `no_known_use` and each
item's `doubts`, and overrule any rate that you don't believe. Say that powder's is really 0.05, and
that the ship has room for only 4 packs:

    api /items/powder -X PUT --json '{"name":"Powdered milk","unit":"kg","pack":25,"planned_per_person_day":0.05,"max_packs":4}'
    api "/order?until=$(day 150)"

Now the powder runs out in 136 days, and `unmet` shows 135 L of milk and 6.5 kg of powder. An order
isn't stored. When the ship comes, post what it brought as receipts, and set the next one's date.

## What the figures mean

- **Book stock,** or `book_stock`, is an item's last count, plus the receipts and less the issues
  and spoilage that have been posted since. It's negative if more was issued than the books held.
- **A period** runs from one count of an item to the next. If the second count finds less than the
  book stock, the difference is an unexplained **loss,** which is spread over the period's days. If
  it finds more, the difference is a **surplus.**
- **Use** is an item's issues and its losses, since a loss is taken for use that nobody wrote down.
  Spoilage isn't use. An item's **rate** is its use per person per day, and its **usual loss** is
  the part of that which isn't written down.
- **A miscount** is a surplus of at most a tenth of the quantity counted, if the item was available
  on every day after the previous count, through this count's day. It's taken off the item's losses,
  earlier or later, when its rate and usual loss are learned. It never cancels an issue, and periods
  and days keep their quantities.
- **A day is unavailable** for an item if it was on hold, or its shelf may have been empty, at any
  moment. People may have wanted more than they got, so what was used on such a day can raise the
  rate but not lower it. All days are UTC days.
- **A substitute stands in** for an item that has run out or is on hold, at the ratio that you give.
  If it's out too, the demand goes on to its own substitutes, at the product of the ratios. What a
  substitute took over in the past is taken out of its rate, so that it isn't counted twice.
- **Likely stock,** or `likely_stock`, is what's probably on the shelf now, and the report starts
  from it. It's the book stock, less the usual loss for each day since the last count, and less any
  standing in since then that wasn't written down. It's never below 0.

## Limits, and what to do about them

The service only knows what's posted, and these habits avoid most of its limits:

- Count every item often, and at least twice without running out in between.
- When you find a shelf empty, post a count of 0 with `at` set to when it ran out.
- When an item runs out or goes on hold, count its substitutes too.
- Date a hold from when people stopped using the item, and post anything that's used or thrown out
  during it.
- Before you order, look through `no_known_use` and each item's `doubts`. Set
  `planned_per_person_day` in place of any rate that you don't believe.

The examples below have ten people, and their rates are per person per day.

### Wrong figures that may have no doubt

- **A shelf that's still being issued from can be taken for empty,** if its usual loss would have
  emptied it since its last count. Its likely stock is then 0, and its rate is inflated, in one case
  to 3.64 where a count gave 1.27. Count it.
- **A substitute's rate is too high if two of its counts span the start of its standing in,** in one
  case 0.267 for a true 0.1. Count it when it takes over, or set a planned rate.
- **Standing in that ended long ago can still drain a substitute's likely stock,** even to 0,
  because the loss that a count found then is part of its usual loss. Count it again.
- **A loss on an unavailable day doesn't take the place of the usual issues,** so the rate is too
  high if people stop writing things down and the shelf then empties. Thirty days of issues at 1.0,
  and then thirty with the same use unwritten that end in a count of 0, give about 1.5. Post the
  missing issues, or set a planned rate.
- **A count on the morning of a crew change gives a wrong rate,** since its whole day is taken to
  come before it. With 100 people arriving, a month's rate of 1.0 comes out near 0.75. Date such a
  count on the evening before.
- **A planned rate for an item with no learned use can count its demand twice,** if its substitute
  has been standing in for it, because that demand stays in the substitute's rate. Give the
  substitute a planned rate too.
- **A small delivery that nobody posted looks like a miscount,** and cancels real use that wasn't
  written down. Counts of 5,000, 4,700 and 5,000 give a rate of 0. Post the receipt with its `at`.
- **A small miscount is learned as use if that pace would have emptied the shelf** before the count
  that puts it right. Counts of 1,000, of 950 a day later and of 1,000 two months later give 5.0,
  and those two months are shown as unavailable. Void the wrong count.
- **A shelf that emptied and was refilled by an unposted delivery lowers the rate,** unless the next
  count finds a surplus and the item's own usual loss would have emptied it. Standing in plays no
  part in that. Post the receipt, and a count of 0 for when it ran out.
- **A substitute that has only been seen standing in is taken to have met all of that demand.** If
  people went without instead, it's given too little use of its own, or none, though it has issues.
  Set a planned rate.
- **A substitute's likely stock can be too high while it stands in.** It isn't charged for the days
  that the item's own loss is spread over. And if it's issued for its own use, and no count has
  found a loss, all of its standing in is taken to be written down. Count it.
- **The day when unwritten standing in emptied a substitute is an estimate.** A later report may put
  that day elsewhere, and so change the substitute's rate. A count settles it.
- **The report counts on stock that's older than it keeps,** since `keeps_days` only applies from
  the ship's day. Post what has expired as spoilage, and allow by hand for what will.
- **A chain's ratio is rounded to six decimal places,** which can leave the order short with nothing
  shown as unmet. Ratios of 0.0001 and 0.0149 make 0.000001, so 10 cases are ordered where 14.9 are
  needed. Choose units that keep the ratios large, such as litres and not millilitres.
- **A day that two holds share is charged as usual,** even if one ends just as the other begins. The
  item's likely stock is then a day's usual loss too low, and its substitute's is a day's standing
  in too high. Count them both.
- **There are no seasons.** A rate is learned from all of an item's books, with every person-day
  weighed alike. Set a planned rate if the coming months will differ.

### Wrong figures that usually have a doubt

- **Two counts don't show when a shelf emptied between them,** so the loss is spread as if it had
  lasted as long as it could. A count of 300 and then one of 0 give 1.0 if they're 30 days apart,
  and 0.333 if they're 90 days apart, so the shortage can be reported late or not at all. Date the
  count of 0 when the item ran out. Once it has been counted twice without running out, a late
  count of 0 can't take its rate below what those periods show.
- **Held stock is taken to have been left alone.** If people go on using it, its likely stock is too
  high, and the next count's loss is learned as use on the days without a hold. Post what was used
  or thrown out.
- **A hold that's dated back over real use inflates the rate,** even if every issue is posted, since
  its busy days count and its quiet ones don't. One that covers four weeks of weekly issues, out of
  eight, takes a rate from 1.0 to 1.75. While it's still held, undo the hold and date it from when
  use stopped.
- **A hold can also lower a rate,** by changing what's made of the item's other days, such as those
  of a period that ends in a surplus. Compare the rate before and after, and set a planned one if
  it fell.
- **A hold can't be seen or corrected once it's released,** and one that was dated a year early can
  take a rate from 1.0 to 7.0. Check `held_since` before you release an item. After that, only a
  planned rate gets round it.

### The doubts

An item's `doubts` has each of these that applies, in this order. They're about its learned rate and
change no figure. Voided entries and undone holds don't count.

| Doubt | When | How it can mislead | What to do |
|-|-|-|-|
| `no_whole_day` | Its rate is above 0, but it wasn't available on any day before today with people there | The rate is that of its busiest day. That's far too high if one issue lasts for weeks, and too low if people went short | Post its opening count or missing receipt, with `at` set to before the issues. If it's really out, wait for some days with stock |
| `loss_unmeasured` | A count found a loss, but it has no period in which it was available on every day after the opening count's through the closing count's. A period within one day doesn't qualify | Usually too low, since the loss is spread over days when the shelf may have been empty. Too high if it was all found within a day, or went during a hold | Post a count of 0 for when it ran out, or count it on two days without running out in between |
| `large_surplus` | A count found a surplus of more than a tenth of the quantity counted | Too high if an earlier count missed some stock, since that's learned as use. Too low if a delivery wasn't posted, since that hides what went | Void the wrong count, or post the missing receipt with its `at` |
| `spoilage` | Its spoilage adds up to more than a tenth of its issues | Spoilage isn't projected, so it may run out sooner than the report says | Allow for that with a planned rate, and count it often. Void any spoilage that was really an issue, and post it as one |
| `used_on_hold` | An issue's time is within one of its holds, past or present. Or a count found a loss, and it was on hold for some of the time since the count before | Often too high, and the order with it. An issue that lasted a week of the hold is learned as one day's use, and whatever went unposted as use on the days without a hold. It may be right, if each day's use was posted or the loss came outside the hold | Post what was thrown out as spoilage, and what was used as an issue for each day, in place of any larger one. If it's still held, undo the hold and date it from when use stopped. Otherwise set a planned rate |

### Sizes and times

- A station may have 10,000 people, 2,000 items, 20,000 movements and 2,000,000 entries, with
  100,000 for one item. Voided entries count too, and nothing can be archived, so at that quota
  posting is refused for good. Before then, start a new `DATA` folder with a count of each item.
- A quantity has three decimal places and goes up to 100,000,000. A ratio has six, and goes from
  0.000001 to 1,000,000, also when it's multiplied along a chain. An item may lead to 32
  substitutes. Dates start in 2000, and the ship may be 1,096 days ahead.
- With every quota full, the service needs about 450 MB. A report or an order then takes about 5
  seconds, or twice that if every item has been on hold since 2000, and several times as long if
  standing in has emptied long chains of substitutes. A substitute's days take as long as a report
  on the items that it's joined to.
- A build from before items had settings, or from before holds, won't open data in which one has
  been saved. Keep a copy of the data if you may need to go back.

## Routes

Every route but `GET /healthz` needs a bearer token, and those marked Q need a quartermaster's. A
write may carry an `Idempotency-Key` header, which makes it safe to retry for a day.

| Route | What it does |
|-|-|
| `PUT /items/:code` (Q) | Saves `name`, `unit` and `substitutes`, best first. Each has an `item` and a `ratio`, which is how many of its units replace one of this item's. It also takes the settings below |
| `GET /items`, `GET /items/:code` | Shows the catalog |
| `DELETE /items/:code` (Q) | Removes an item that has no entries and is nobody's substitute |
| `POST /items/:code/hold` (Q) | Puts all of its stock on hold, from now or a past time `at`. The item is then shown with `held_since` |
| `POST /items/:code/release` (Q) | Lifts that, now or `at` a past time |
| `POST /items/:code/entries` | Posts a `kind` (`receipt`, `issue`, `spoilage` or `count`) and a `quantity`, with an optional `note` and past time `at` |
| `GET /items/:code/entries` | Lists them, newest first. Pass `limit`, and a page's `next` as `from` |
| `POST /items/:code/entries/:id/void` | Strikes out a mistake, which stays in the list. For its poster or Q |
| `GET /items/:code/periods` | The books between each count and the next. `unexplained` is positive for a loss |
| `GET /items/:code/days` | The books day by day, with losses spread, and whether the item was `available` all day |
| `POST /movements` | Posts a `date`, a `kind` (`arrival` or `departure`) and `people`, with an optional `note`. Future ones are the plan |
| `GET /movements` | Lists them, each with that date's `population` |
| `DELETE /movements/:id` | Withdraws one. For its poster or Q |
| `PUT /ship` (Q), `GET /ship` | The next ship's `date` |
| `GET /report` | Projects from today through the day before the ship. `?ship=DATE` tries another date |
| `GET /order?until=DATE` | What the ship should bring, to last from its day through the day before `until`, which is 1 to 1,096 days later. It takes `ship=DATE` too |

## The report

The report's `items` give each item's `book_stock`, its `likely_stock` and how much of that is
`held`. They also give the rate that's projected as `per_person_day`, the `learned_per_person_day`,
the `demand` until the ship, what's `used_as_substitute`, what's `left_at_ship`, and any `doubts`.
`no_known_use` names the items with no learned use and no planned rate. The `shortages` come soonest
first:

| Field | Meaning |
|-|-|
| `runs_out` | The first day when more is wanted than is left |
| `runs_out_alone` | The same if it stood in for nothing, or null if it would have lasted |
| `passes_to` | Each substitute that takes over, its `first_day`, the `quantity` taken from it, and how much of this item that `covers` |
| `brought_on_by`, `brings_on` | The items that made it run out sooner, and those that it does that to |
| `unmet`, `unmet_from` | The demand that nothing covers, and the day when that starts |

## The order

An item has four optional settings, which are shown when they're set. Leaving one out clears it.
None of them changes the past, and only the first affects the report.

| Setting | Meaning |
|-|-|
| `planned_per_person_day` | Its own use from today on, before any standing in, in place of the learned rate. 0 to 1,000,000, with up to nine decimal places |
| `pack` | The quantity in one pack, above 0. It's 1 if it isn't set |
| `max_packs` | The most that can be ordered, 0 to 100,000,000. There's no limit if it isn't set |
| `keeps_days` | How many days it can be used, counting the ship's, 1 to 1,096. Then all that's left expires, old stock included, and its demand passes on |

Each item starts with the report's `left_at_ship` and its delivery, and goes on by the report's
rules. The order is the fewest packs that cover what would be taken from each shelf if every item
came in the most packs allowed. So a substitute is bought for an item only once that item, and every
better substitute, has expired or reached its limit.

The reply has `ship`, `until`, `person_days`, `no_known_use`, and `items` in order of code:

| Field | Meaning |
|-|-|
| `item`, `name`, `unit`, `per_person_day`, `doubts`, `held`, `left_at_ship` | As in the report |
| `packs`, `quantity` | What to order |
| `demand` | Its own demand from the ship's day on. What went unmet before then isn't made up |
| `used`, `used_as_substitute`, `expired`, `left_at_end` | Where `left_at_ship` and `quantity` go |
| `passes_to`, `unmet`, `unmet_from` | As in a shortage, or empty, 0 and null |

## Holds

Nobody knows when a hold will end, so the report and the order count on none of a held item's stock.
Its demand passes on from today, it stands in for nothing, and its `left_at_ship` is 0. `held` is
its likely stock, and is 0 for other items. What the ship brings can be used as usual.

A held item still takes entries, and saving it leaves the hold alone. Holding it again, releasing an
item that isn't held, or an `at` before its latest hold or release gets 409. To undo a hold that was
a mistake, release it with `at` set to its `held_since`.

A day with any time on hold is unavailable, even after the release. What the item's substitutes took
over is allowed for as if its shelf had been empty.

## What's proved

These hold for every calculation that finishes. The numbers are those of the rules in NOTES.md.

They're about the calculations, and three things around them are only tested:

- **What goes in:** reading the entries from the store, in order and without the voided ones,
  finding an item's current hold, and working out the person-days. So is handing the projection and
  the order each item's substitutes and ratios, and handing the order its stock and settings.
- **The estimates:** likely stock, which days were unavailable, and what standing in takes off a
  substitute's rate and stock. If one of these is wrong, a shortage can be missed and an order can
  fall short. The limits above give such cases.
- **What comes out:** copying the figures into the replies, except where a rule below says so.

### The books

- **The books balance (1).** Each period runs from one count to the next, and none is missing. Its
  receipts, issues and spoilage are the sums of the entries between them, and with the unexplained
  difference they take the opening stock to the closing stock exactly. The figures in the reply
  balance too.
- **An item's days carry each difference exactly (1).** Up to any date, their `unexplained` adds up
  to that of the periods that are over, plus no more than the loss of the one under way. Each day's
  closing stock follows from the day before's. Which of a period's days get which share, and that a
  day's other figures match its entries and counts, are only tested.
- **No route removes or rewrites an entry (2),** other than to void it once. This trusts the store.
- **Saving a hold or a release changes nothing that's stored except holds (2),** and so no entry or
  period.

### Rates and stock

- **An unavailable day never lowers learned use (4),** provided that the item's other days stay as
  they are. They may not: a late count thins the loss on them, and a hold can change whether
  they're available. So either can still lower a rate, as the limits above say.
- **A surplus cancels no issue (5).** Learned use is enough to account for the issues by themselves.
  It's also enough for the losses less the miscounts, and on top of that for the issues, less any
  that took the place of the usual loss on an unavailable day. Which surpluses are miscounts, and
  which issues took that place, are only tested.
- **An item that's nobody's substitute has just that learned use, and the likely stock that its own
  books and holds give.** For a substitute's rate, rules 4 and 5 are only tested.
- **A substitute that hasn't been needed goes by its own books (6).** It has just the likely stock
  and available days that they and its holds give, unless something that leads to it has been
  unavailable since its last count. Even then its likely stock is no higher. That
  `GET /items/:code/days` shows those same days is only tested.

### The report

- **Demand passes only to substitutes with stock (9).** An item takes only from its list of
  substitutes, and from one only if all the better ones end up empty. Its demand is unmet only if
  they all do. Each whole transfer is at its ratio, give or take a thousandth of each item. The
  transfers add up to what each shelf lent, which is never more than it had.
- **Going by the estimated stock and rates, no shortage is hidden (10).** An item's demand is its
  planned rate, or else its learned one, times the person-days. All of it is met from stock, covered
  by a substitute or unmet, and nothing expires before the ship. Every item that can't meet its
  demand is listed in `shortages`, soonest first, with its `runs_out` and `unmet`.
- **`runs_out` is the first day when an item falls short,** either of its own demand or, once it has
  stood in, of another's. It meets all of its own demand before that day, and none after it.
  `runs_out_alone` is the first day by which its own demand is more than its stock. A transfer's
  `first_day`, `unmet_from`, `brought_on_by` and `brings_on` are only tested.
- **The report meets no demand from held stock (9).** A held item uses none of it, lends none and
  has none left at the ship. Every other item starts from its likely stock.

### The order

- **It's enough for the estimated demand, with no pack to spare (11).** An item's demand is unmet
  only if it and each of its substitutes have expired by `unmet_from`, or are ordered at `max_packs`
  and wholly used. Demand passes to a substitute only if the same is true of the item and of every
  better one. One pack fewer wouldn't cover what's taken, and `max_packs` is never passed. An item
  with no limit is tried with a vast stock, and that this is enough is checked on every call.
- **It balances (10).** What's left at the ship and what's ordered add up to what's used, lent,
  expired and left. Demand is the rate times the person-days, and all of it is used, covered or
  unmet. The transfers add up to what each shelf lent. An item has nothing left once its last day is
  over, nothing expires sooner, and nothing is taken from an empty or expired shelf. That a
  projection of just this delivery gives the same figures is only tested, and they can differ over
  a shelf's last thousandth, as NOTES.md explains.
- **It meets no demand from held stock (9).** It's proved that the reply has a `left_at_ship` of 0
  for a held item. That the packs are worked out from that 0 is only tested.

## What's only tested, or checked as it runs

- **Every write is checked** against these rules: entries are never removed or rewritten (2), no
  day's population is negative (3), substitutes exist, an entry has an item, an item with entries
  keeps its unit, a hold has an item and follows its last release, and no quota is passed. Every
  route that changes the movements is proved to refuse a bad population itself.
- **Plain versions are compared with the code,** on generated data. They cover which days are
  unavailable, how early a loss may fall, the days' closing stock, the population, chains of
  substitutes, the doubts, and the projection's transfers, dates and causes.
- **Generated stations are followed from their entries to their rates and stocks,** to test that:
  - A stretch of days when every shelf is known to be empty changes no rate, and a station that runs
    out from its first day never learns less than its entries show (4).
  - Days on hold take no item's rate below what people really wanted (4), and held stock stays as it
    was while nothing is posted.
  - If every day has the same use, writing more of it down on unavailable days doesn't raise the
    rate.
  - Small counting errors that are put right change no rate of an item that's nobody's substitute.
    A surplus on a well-stocked substitute's shelf never raises its rate, and leaves it alone if
    there's no loss to cancel.
  - For items that are only counted, a later report starts from just the stock that an earlier one
    foresaw. An empty shelf's rate doesn't fall while nothing has been posted since the last counts.
  - If people always write down the same share of what they take, the rest of their standing in
    comes off likely stock (6).
  - Counting an unused item at 0 changes no other's rate, likely stock, days or doubts (7).
  - No setting changes an item's days, likely stock, learned rate or doubts (8).
  - An item's days are those that the report learns from.
- **Examples test** other cases of likely stock and of the allowance for standing in, how the routes
  join these parts up, the JSON of the replies, and who may call what.
- **Simulated crashes, disk faults and races test** that an acknowledged entry, hold or release is
  kept, and that a retry within a day doesn't post an entry twice (2).
- **Scripts run the built server.** test/old_data.py opens data that was saved before items had
  settings, and before holds. The others in test/, and slow/full_quotas.sh, try the largest sizes.

## Working on it

`stet test` runs the tests. A change has to pass `stet prove --thorough` and
`stet test --thorough --scripts`. A report goes through the modules in src/ in this order:

| Modules | What they do |
|-|-|
| state, ledger, daily | Store the entries, balance each period, and spread its loss over its days |
| usage, likely | Learn an item's rate from its days, and suppose what has gone where no count shows it |
| survey, estimate, doubts | Gather what's known of every item |
| stand_ins, own_use, habit, replay | Take past standing in off the substitutes' rates and stocks |
| forecast, projection, ordering | Run the stores forward to the ship, and on from there for the order |
| report, order | Write the replies |

Most modules' tests are beside them. Those that call the whole server are in src/scenes/, with a
file for each subject, and their helpers are in src/scenes/station.tests.
