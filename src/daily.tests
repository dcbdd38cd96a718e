import ./samples { QuarterDays, Step, event, events_of, hold_of, holds_of, roster_of }

fn unavailable_days(table: [Row]) -> List<Int> {
  table.filter(row => row.is_unavailable).map(row => Int(row.day))
}

test "a loss is spread by people, and a surplus stays on the day of its count" {
  events = [event(0, :count, 100), event(3, :count, 60), event(5, :count, 70)]
  table = rows(events, roster_of([(0, 1), (3, 1)]), 6)
  expect table.map(row => row.lost) == [0, 10, 10, 20, 0, 0, 0]
  expect table.map(row => row.closing) == [100, 90, 80, 60, 60, 70, 70]
  expect table.map(row => row.loss_status is :measured)
    == [false, true, true, true, true, true, false]
}

test "a recount on the same day bounds the first day's loss, and leaves a later day's measured" {
  counts = [(0, 100), (0, 90), (1, 80), (1, 70), (2, 0)]
  table =
    rows(counts.map(((day, quantity)) => event(day, :count, quantity)), roster_of([(0, 1)]), 3)
  expect table.map(row => row.loss_status) == [:lower_bound, :measured, :lower_bound, :unknown]
}

test "no loss is put on days when the shelf was empty" {
  events = [
    event(0, :count, 10),
    event(2, :issue, 10),
    event(5, :receipt, 90),
    event(7, :count, 60),
  ]
  table = rows(events, roster_of([(0, 1)]), 7)
  expect table.map(row => row.lost) == [0, 0, 0, 0, 0, 10, 10, 10]
  expect unavailable_days(table) == [0, 2, 3, 4, 5]
}

test "a count of nothing casts doubt on the days since the last issue" {
  events = [event(0, :count, 50), event(3, :issue, 10)]
  expect unavailable_days(rows(events, roster_of([(0, 1)]), 5)) == [0]
  expect unavailable_days(rows(events + [event(5, :count, 0)], roster_of([(0, 1)]), 5))
    == [0, 3, 4, 5]
}

test "an event after today, as when the clock is set back, still gets its row" {
  expect rows([event(5, :count, 50)], roster_of([]), 3).map(row => row.closing) == [50]
}

// What the books hold at the end of a day: the last count, and whatever was posted after it.
fn plain_stock(events: [Event], day: Int) -> Int {
  var stock = 0
  for it in events.filter(it => it.day <= day) {
    stock = match it.kind {
      :count => it.quantity
      :receipt => stock + it.quantity
      :issue | :spoilage => stock - it.quantity
    }
  }

  stock
}

test "the days agree with every count, and carry each loss exactly" (steps: List<Step>) {
  events = events_of(steps)
  last = events.last() else return
  table = rows(events, roster_of([(2, 3), (6, 4), (9, -7), (12, 1)]), last.day + 2)
  for it in events.filter(it => it.kind is :count) + [last] {
    is_final = not events.any(later => later.kind is :count and later.day > it.day)
    row = table[it.day - table[0].day]
    if it.kind is :count or is_final { expect row.closing == plain_stock(events, it.day) }
  }

  losses = ledger.periods(ledger.opened(events)).sum(period => max(period.unexplained, 0))
  expect table.sum(row => row.lost) == losses
  for row in table {
    if row.closing <= 0 { expect row.is_unavailable }
    if plain_stock(events, row.day) >= 0 { expect row.closing >= 0 }
  }
}

// What the books hold just after each event, which begin with a count.
fn plain_books(events: [Event]) -> List<Int> {
  List.filled_by(events.size, at => plain_stock(events[..at + 1], events[at].day))
}

// The most that can have gone missing by just after an event. It's no more than the next count
// finds missing, and leaves enough for all that's taken before then.
fn most_missing(events: [Event], books: [Int], at: Size) -> Int {
  end = at + 1 + (events[at + 1..].find_where(it => it.kind is :count) else return 0)
  loss = books[end - 1] - books[end]
  max(min(loss, books[at..end].min() else loss), 0)
}

test "a day is unavailable just if the shelf may have been empty, and no loss comes too early" (
  steps: List<Step>,
) {
  events = [event(0, :count, 20)] + events_of(steps)
  books = plain_books(events)
  today = events[events.size - 1].day + 2
  for row in rows(events, roster_of([(0, 3), (4, -2)]), today)[1..] {
    // The day opens as the last event before it left the shelf.
    first = events.count(it => it.day < row.day) - 1
    last = events.count(it => it.day <= row.day) - 1
    var may_be_empty = false
    for at in first..=last {
      if books[at] <= most_missing(events, books, at) { may_be_empty = true }
    }

    expect row.is_unavailable == may_be_empty
    expect 0 <= books[last] - row.closing <= most_missing(events, books, last)
  }
}

test "a day is unavailable just if it has a moment on hold, or would be without holds" (
  steps: List<Step>,
  waits: List<QuarterDays>,
) {
  (events, holds, roster) = (events_of(steps), holds_of(waits), roster_of([(0, 3)]))
  today = (events.last()?.day else 0) + 2
  plain = rows(events, roster, today)
  table = rows(events, roster, today, holds)
  for at, row in table {
    quarters = List.filled_by(4, i => Moment.from_seconds((row.day * 4 + i) * 21_600))
    counts = holds.map(hold => quarters.count(it => hold.since <= it and not hold.is_over_by(it)))
    expect row.is_unavailable == (plain[at].is_unavailable or counts.sum() > 0)
    expect row.is_held_all_day == counts.has(4)
    if row.has_count { expect row.closing == plain[at].closing }
  }
}

test "a day with a hold gets no share of a loss, unless the hold began after the count" {
  (holds, losses) = each(
    ([hold_of(36, 72)][..], [0, 0, 0, 30, 30]),
    ([hold_of(36, 73)][..], [0, 0, 0, 0, 60]),
    ([hold_of(36, 36)][..], [0, 15, 15, 15, 15]),
    ([hold_of(103, none)][..], [0, 20, 20, 20, 0]),
    ([hold_of(104, none)][..], [0, 15, 15, 15, 15]),
    ([hold_of(97, 98), hold_of(105, none)][..], [0, 20, 20, 20, 0]),
    ([hold_of(-48, none)][..], [0, 0, 0, 0, 60]),
  )

  at_eight = Event { ..event(4, :count, 40), at: Moment.from_seconds(104 * 3_600) }
  table = rows([event(0, :count, 100), at_eight], roster_of([(0, 1)]), 4, holds)
  expect table.map(row => Int(row.lost)) == losses
}

test "a count at midnight, during a hold, puts no loss on its day" {
  events = [event(0, :count, 100), event(3, :count, 40)]
  table = rows(events, roster_of([(0, 1)]), 3, [hold_of(48, none)])
  expect table.map(row => row.lost) == [0, 60, 0, 0]
}
