import ./hold { Hold }
import ./ledger { Event }
import ./likely { likely_rows, stock_of }
import ./samples { Step, event, events_of, hold_of, issues, roster_of, ten_people }

// In thousandths for each person and day.
fn use_of(events: [Event], today: Day) -> i128 {
  rates.amount(learn(likely_rows(events, ten_people(), today), today).total(), 1)
}

test "issues and losses are use, and spoilage and surpluses aren't" {
  issued = [event(0, :count, 5_000)] + issues(1, 10, 100)
  expect use_of(issued, 11) == 10
  expect use_of(issued + [event(10, :count, 3_500)], 11) == 15
  expect use_of(issued + [event(10, :spoilage, 500), event(10, :count, 3_500)], 11) == 10
  expect use_of(issued + [event(10, :count, 9_000)], 11) == 10
}

test "today's issues only raise use, but today's count can lower it" {
  issued = [event(0, :count, 5_000)] + issues(1, 4, 100)
  expect [50, 600].map(quantity => use_of(issued + [event(5, :issue, quantity)], 5)) == [10, 20]
  counts = [event(0, :count, 5_000), event(4, :count, 4_600)]
  expect use_of(counts, 5) == 10 and use_of(counts + [event(5, :count, 4_600)], 5) == 8
}

test "use stays the same however long the shelf is empty" {
  today = each(11, 50, 3_000)
  expect use_of([event(0, :count, 1_000)] + issues(1, 10, 100), today) == 10

  // The books still hold 500 here, until the rest is found to have spoiled or gone.
  with_rest = [event(0, :count, 1_500)] + issues(1, 10, 100)
  expect use_of(with_rest + [event(10, :spoilage, 500)], today) == 10
  expect use_of(with_rest + [event(today, :count, 0)], today) >= 10
}

test "an item that's only counted is learned from its losses" {
  counts = [event(0, :count, 3_000), event(10, :count, 2_000)]
  expect use_of(counts, 25) == 10
  expect use_of(counts + [event(90, :count, 0)], 90) == 10
  expect [10, 25, 99].map(today => stock_of(counts, today)) == [2_000, 500, 0]

  // Nothing goes missing from an empty shelf, so the delivery has only lost two days' worth.
  expect stock_of(counts + [event(98, :receipt, 5_000)], 99) == 4_800
}

test "a day when the shelf was emptied just after a count doesn't lower the usual loss" {
  counts = [event(0, :count, 3_000), event(10, :count, 2_000), event(11, :count, 2_000)]
  expect use_of(counts + [event(11, :spoilage, 2_000)], 12) == 10
}

test "a shelf that losses have emptied doesn't lower use while it waits to be counted" {
  var events = [event(0, :count, 1_000)] + issues(1, 10, 70)
  events.insert(6, event(5, :count, 500))
  expect stock_of(events, 200) == 0 and use_of(events, 200) == 10
}

type Days = Int where 1 <= it <= 20
type Delivery = Int where 0 <= it <= 2_000
data Leg { days: Days, delivery: Delivery, ends_with_count: Bool }

// Each day people want 70 that they write down and 30 that they don't, and take what there is.
test "a station that keeps running out never learns less than people want" (legs: List<Leg>) {
  var events = [event(0, :count, 1_000)] + issues(1, 5, 70) + [event(5, :count, 500)]
  var shelf = 500, day = 5
  for leg in legs {
    for _ in 0..leg.days {
      day += 1
      if shelf > 0 { events.push(event(day, :issue, min(shelf, 70))) }
      shelf = max(shelf - 100, 0)
    }

    if leg.ends_with_count { events.push(event(day, :count, shelf)) }
    events.push(event(day, :receipt, leg.delivery))
    shelf += leg.delivery
  }

  expect use_of(events, day + 1) >= 10
}

test "a delivery that nobody posted doesn't hide the days when the shelf was empty" {
  counts = [event(0, :count, 3_000), event(10, :count, 2_000)]
  expect use_of(counts + [event(100, :count, 5_000)], 101) == 10

  var events = [event(0, :count, 1_000)] + issues(1, 10, 70)
  events.insert(6, event(5, :count, 500))
  expect use_of(events + [event(100, :count, 5_000)], 101) == 10
}

type Wait = Int where 1 <= it <= 60

test "a surplus leaves unavailable days so, and their period doesn't lower use" (
  steps: List<Step>,
  wait: Wait,
  extra: Delivery,
) {
  events = [event(0, :count, 30), event(2, :count, 25)]
    + events_of(steps).map(it => { event(it.day + 2, it.kind, it.quantity) })

  day = events[events.size - 1].day + wait
  before = likely_rows(events, ten_people(), day)
  surplus = event(day, :count, max(before[day].closing, 0) + 1 + extra)
  after = likely_rows(events + [surplus], ten_people(), day)
  for at, row in before {
    if row.is_unavailable { expect after[at].is_unavailable }
  }

  if before[day].is_unavailable {
    expect learn(after, day).total() >= learn(before, day).total()
  }
}

test "a surplus on a shelf that would have lasted is a period with no loss" {
  counts = [event(0, :count, 9_000), event(10, :count, 8_000), event(20, :count, 9_001)]
  expect use_of(counts, 21) == 5 and stock_of(counts, 20) == 9_001
}

test "a small surplus comes off earlier or later losses, and so off the usual loss" {
  (first, last) = (event(0, :count, 9_000), event(20, :count, 8_200))
  counts = [first, event(10, :count, each(8_000, 9_200)), last]
  expect use_of(counts, 30) == 4 and stock_of(counts, 30) == 7_800
}

test "a small surplus isn't a miscount if the shelf was empty since the count before" {
  counts = [event(0, :count, 9_000), event(10, :count, 8_000)]
  emptied: List<Event> = [event(14, :spoilage, 8_000), event(15, :receipt, 8_000)]
  expect use_of(counts + emptied + [event(20, :count, 8_200)], 21) == 10
}

test "a recount on the same day comes off losses, unless that day was unavailable" {
  recounted = [event(0, :count, 9_000), event(10, :count, 8_000), event(10, :count, 8_200)]
  expect use_of(recounted, 11) == 8

  delivered = [event(0, :receipt, 8_800), event(0, :count, 9_000), event(10, :count, 8_000)]
  expect use_of(delivered, 11) == 10
}

test "a small surplus comes off losses even if everyone left on the day of its count" {
  counts = [event(0, :count, 9_000), event(10, :count, 8_000), event(21, :count, 8_200)]
  rows = likely_rows(counts, roster_of([(0, 10), (21, -10)]), 22)
  expect rates.amount(learn(rows, 22).total(), 1) == 4
}

// A stretch of days on hold, which begins and ends at any hour and has no use. Then a `Leg`.
data Spell { days: Days, hours: [Hour; 2], is_counted: Bool, leg: Leg }
type Hour = Int where 0 <= it <= 23

// As above, but the shelf never runs out, and no period need be free of holds.
test "a station that keeps putting an item on hold learns just what people want" (
  spells: List<Spell>,
) {
  var events = [event(0, :count, 900_000)] + issues(1, 1, 70), holds = List<Hold>()
  var shelf = 899_900, day = 1
  for Spell { days, hours, is_counted, leg } in spells {
    holds.push(hold_of((day + 1) * 24 + hours[0], (day + days + 2) * 24 - hours[1]))
    day += days + 1
    if is_counted { events.push(event(day, :count, shelf)) }
    for _ in 0..leg.days {
      day += 1
      events.push(event(day, :issue, 70))
      shelf -= 100
    }

    if leg.ends_with_count { events.push(event(day, :count, shelf)) }
  }

  events.push(event(day, :count, shelf))
  rows = likely_rows(events, ten_people(), day + 1, holds)
  expect learn(rows, day + 1) == Usage { issued: 7_000_000, lost: 3_000_000 }
}

type Tenths = Int where 0 <= it <= 10
type Mishap = recall(days: Days, is_counted: Bool) | empty(days: Days, written: Tenths)

// People use 100 a day. They usually write down so many tenths of it, all of it during a recall,
// and no less than usual on a day when they empty the shelf.
test "if every day has the same use, writing more down on unavailable days doesn't raise the rate" (
  usual: Tenths,
  mishaps: List<Mishap>,
) {
  var events = [event(0, :count, 900_000)] + issues(1, 2, usual * 10), holds = List<Hold>()
  var shelf = 899_800, day = 2
  events.push(event(day, :count, shelf))
  for mishap in mishaps {
    match mishap {
      :recall(days, is_counted) => {
        holds.push(hold_of((day + 1) * 24, (day + 1 + days) * 24))
        for _ in 0..days {
          day += 1
          events.push(event(day, :issue, 100))
        }

        shelf -= 100 * days
        if is_counted { events.push(event(day, :count, shelf)) }
      }
      :empty(days, written) => for _ in 0..days {
        day += 1
        events.append([event(day, :spoilage, shelf), event(day, :receipt, 100)])
        events.append([event(day, :issue, max(written, usual) * 10), event(day, :count, 0)])
        events.push(event(day, :receipt, shelf))
      }
    }
  }

  expect learn(likely_rows(events, ten_people(), day + 1, holds), day + 1).total() == 10_000_000
}

// README.md gives this limit.
test "an unavailable day's loss raises use even if less was issued than usual" {
  issued = [event(0, :count, 6_000)] + issues(1, 30, 100) + [event(30, :count, 3_000)]
  expect use_of(issued, 31) == 10 and use_of(issued + [event(60, :count, 0)], 61) == 15
}

test "what's issued during a hold can raise use, but not lower it" {
  (quantity, use) = each((10, 10), (600, 20))
  events = [event(0, :count, 5_000)] + issues(1, 4, 100) + [event(7, :issue, quantity)]
  rows = likely_rows(events, ten_people(), 30, [hold_of(5 * 24, none)])
  expect rates.amount(learn(rows, 30).total(), 1) == use
}
