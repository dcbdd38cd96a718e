# Stores Until the Ship

An HTTP service for an Antarctic station's stores. Staff post what's received, taken, spoiled and
counted, and who arrives and leaves. It spreads unexplained losses between counts, learns use per
person per day, and reports what will run out before the next ship, including the shortages that
follow as substitutes take over.

## Running it

    stet build
    QUARTERMASTER_TOKENS=quinn:[REDACTED] tmp/main

`QUARTERMASTER_TOKENS` and the optional `STAFF_TOKENS` are lists of `name:token`, with commas
between. It listens on `HOST` (127.0.0.1) and `PORT` (8080), and keeps its data in the folder `DATA`
(data). If it's called by a host name, list that in `HOSTS`.

In another shell, with GNU date:

    api() { path=$1; shift; curl -s "127.0.0.1:8080$path" -H 'Authorization: Bearer [REDACTED]' "$@"; echo; }
    day() { date -u -d "$1 days" +%F; }
    count() { api /items/$1/entries --json '{"kind":"count","quantity":'$3',"at":"'$(day $2)'T00:00:00Z"}'; }

    api /items/powder -X PUT --json '{"name":"Powdered milk","unit":"kg"}'
    api /items/milk -X PUT --json '{"name":"Fresh milk","unit":"L","substitutes":[{"item":"powder","ratio":0.1}]}'
    api /movements --json '{"date":"'$(day -30)'","kind":"arrival","people":10}'
    count milk -10 200; count milk 0 100
    count powder -10 70; count powder 0 60
    api /ship -X PUT --json '{"date":"'$(day 50)'"}'
    api /report

The report says that fresh milk runs out in 10 days. Powder alone would have lasted, but takes over
and runs out in 35.

## Routes

Every route but `GET /healthz` needs a bearer token, and those marked Q need a quartermaster's. A
write may carry an `Idempotency-Key` header, which makes it safe to retry for a day.

| Route | What it does |
|-|-|
| `PUT /items/:code` (Q) | Saves `name`, `unit` and `substitutes`, best first. Each has an `item` and a `ratio`, which is how many of its units replace one of this item's |
| `GET /items`, `GET /items/:code` | Shows the catalog |
| `DELETE /items/:code` (Q) | Removes an item that has no entries and is nobody's substitute |
| `POST /items/:code/entries` | Posts a `kind` (`receipt`, `issue`, `spoilage` or `count`) and a `quantity`, with an optional `note` and past time `at` |
| `GET /items/:code/entries` | Lists them, newest first. Pass `limit`, and a page's `next` as `from` |
| `POST /items/:code/entries/:id/void` | Strikes out a mistake, which stays in the list. For its poster or Q |
| `GET /items/:code/periods` | The books between each count and the next. `unexplained` is positive for a loss |
| `GET /items/:code/days` | The books day by day, with losses spread, and whether the item was `available` all day |
| `POST /movements` | Posts a `date`, a `kind` (`arrival` or `departure`) and `people`, with an optional `note`. Future ones are the plan |
| `GET /movements` | Lists them, each with that date's `population` |
| `DELETE /movements/:id` | Withdraws one. For its poster or Q |
| `PUT /ship` (Q), `GET /ship` | The next ship's `date` |
| `GET /report` | Projects from today through the day before the ship. `?ship=DATE` tries another date |

The report's `items` give each item's stock, use `per_person_day`, `demand` and what's left at the
ship. `no_known_use` names those with no use to project. `shortages` come soonest first:

| Field | Meaning |
|-|-|
| `runs_out` | The first day when more is wanted than is left |
| `runs_out_alone` | The same if it stood in for nothing, or null if it would have lasted |
| `passes_to` | Each substitute that takes over, its `first_day`, the `quantity` taken from it, and how much of this item that `covers` |
| `brought_on_by`, `brings_on` | The items that made it run out sooner, and those that it does that to |
| `unmet`, `unmet_from` | The demand that nothing covers, and the day when that starts |

## When the entries can't tell

If you find a shelf empty, post a count of 0, with `at` set to when it ran out. Until then the
service can only go by the books and the item's usual losses.

Days that the entries show to be empty never lower an estimate. But two counts don't show when a
shelf emptied between them, and the loss is spread as if it had lasted as long as it could have.
With 10 people, a count of 300 and then one of 0 give 1.0 a person a day if they're 30 days apart,
and 0.333 if they're 90 days apart, though all of those days are shown as unavailable. So:

- **Until an item has been counted twice without running out in between,** its use that isn't
  written down can be estimated too low, and its shortage reported late or not at all. After that,
  a late count can't take the estimate below what those periods show.
- A substitute that has only been seen while it stood in for something can be given too little use
  of its own.
- A shelf that emptied and was refilled by a delivery that nobody posted looks stocked throughout,
  so those days do lower the estimate.

## What's proved

These hold for every calculation that finishes.

- Each period runs from one count to the next, and none is missing. Its receipts, issues and
  spoilage are the sums of the entries between them, and with the unexplained difference they take
  the opening stock to the closing stock exactly.
- The shares that a loss is split into add up to it exactly.
- Adding a day that's marked unavailable to an item's daily books never lowers the use that's
  learned from them. Marking the days, and the later allowance for standing in, are only tested.
- In the projection, a substitute only gives stock that it still has, and a day's shortfall is only
  left unmet once all of the item's substitutes are empty. Converting a shortfall at a ratio is right
  to a thousandth. That the report's transfers match these draws is only tested.
- Each item's projected demand is its rate times the person-days. All of it is met from stock,
  covered or counted as unmet, and an item that can't meet it has a day when it runs out.

## What's only tested, or checked as it runs

- **Checked on every write:** entries are never removed or rewritten, no day's population is
  negative, substitutes exist, and an item with entries keeps its unit.
- **Tested:** reading entries from the store in order, which days get which share of a loss, likely
  stock, following chains of substitutes, the population, the dates and causes of shortages, the
  JSON, and who may call what. A generated station that keeps running out checks that the learned
  use is never below the true demand.
- **Tested under simulated crashes, disk faults and races:** an acknowledged entry is kept, and a
  retry doesn't post it twice.
- test/largest.py and slow/full_quotas.sh run the built server at its limits. With every quota full,
  it needs about 450 MB, and a report takes about 5 seconds.
