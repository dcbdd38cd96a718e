// One item's books day by day, with each unexplained loss spread over the days that it may have
// happened on.
import ./calendar { Day }
import ./hold { Hold }
import ./ledger { Event, Period }
import ./roster { People, Roster }
import ./spread { Slot }

// What the counts say of a day's loss:
// - `unknown`: no count shows what went, so the item's usual loss has to be supposed.
// - `lower_bound`: a count has found its period's loss, but people may have wanted more than the
//   day's share of it, as when the shelf may have emptied in that period.
// - `measured`: it lies between two counts, and the shelf can't have emptied between them.
pub type LossStatus = unknown | lower_bound | measured

pub data Row {
  day: Day,
  people: People,

  // The entries and holds settle these.
  receipts: Size = 0,
  issues: Size = 0,
  spoilage: Size = 0,
  lost: Size = 0,    // this day's share of unexplained losses
  found: Size = 0,   // the surplus at this day's counts
  closing: Int = 0,  // negative if more was issued than the books held
  lowest: Int = 0,   // the least that the books held, before the day's first count
  has_count: Bool = false,
  held_since: Moment? = none,     // when the first hold that it had began
  is_held_all_day: Bool = false,  // by one hold, and not by two that meet

  // This module sets these from the books alone, and likely.stet revises both by the item's usual
  // loss. Standing in may make more days unavailable after that.
  is_unavailable: Bool = false,  // At some moment the shelf may have been empty, or was on hold.
  loss_status: LossStatus = :unknown,

  // Only likely.stet sets these.
  likely_missing: Size = 0,  // how much of `closing` has probably gone, where no count shows it
  miscounted: Size = 0,      // how much of `found` is taken for an error in counting
}

pub fn Row.likely_stock(self) -> Size { max(@closing - @likely_missing, 0) }

pub spec fn unexplained_by(table: [Row], day: Int) -> Int {
  table.sum(row => if row.day <= day { row.lost - row.found } else { 0 })
}

// Up to any day, the rows hold the whole difference of each period that's over, some of the loss of
// the one that's under way, and nothing else.
pub spec fn is_spread(table: [Row], periods: [Period], events: [Event]) -> Bool {
  every day: Int {
    extra = unexplained_by(table, day) - ledger.settled_by(periods, events, day)
    0 <= extra <= ledger.pending_on(periods, events, day)
  }
}

spec fn is_daily(table: [Row], first_day: Int) -> Bool {
  every i in 0..table.size { table[i].day == first_day + i }
}

spec fn change_on(row: Row) -> Int {
  row.receipts - row.issues - row.spoilage - row.lost + row.found
}

// Each row opens with the stock that the day before closed with.
pub spec fn is_carried_forward(table: [Row]) -> Bool {
  every i in 1..table.size {
    table[i].day == table[i - 1].day + 1
      and table[i].closing == table[i - 1].closing + change_on(table[i])
  }
}

spec fn has_same_differences(a: [Row], b: [Row]) -> Bool {
  a.size == b.size and every i in 0..a.size {
    a[i].day == b[i].day and a[i].lost == b[i].lost and a[i].found == b[i].found
  }
}

proof fn same_differences_add_up_alike(a: [Row], b: [Row]) {
  require has_same_differences(a, b)
  claim every day: Int { unexplained_by(a, day) == unexplained_by(b, day) }
}

// Returns a row for each day from the first event's through today, or none if there are no events.
pub fn rows(posted: [Event], roster: Roster, today: Day, holds: [Hold] = []) -> List<Row> {
  claim is_spread(result, ledger.periods(ledger.opened(copy posted)), ledger.opened(copy posted))
  claim is_carried_forward(result)

  events = ledger.opened(copy posted)
  first = events.first() else return []

  // An event is only later than today if the clock has been set back.
  var table = posted_rows(events, roster, max(today, events[events.size - 1].day))
  mark_held_days(edit table, holds)
  periods = ledger.periods(events)
  settle_all(edit table, events, periods)

  uncounted = events[(periods.last()?.end else 0)..]
  mark_empty_days(edit table[uncounted[0].day - first.day..], uncounted)
  carry_stock(edit table, first.quantity)
  table
}

// The rows of the days after a period's opening count, through the day of its closing one.
pub fn span(period: Period, events: [Event]) -> (Int, Int) {
  (events[period.start].day - events[0].day + 1, events[period.end].day - events[0].day + 1)
}

// Returns a row for each day, with only what was posted on it.
fn posted_rows(events: [Event], roster: Roster, last_day: Day) -> List<Row> {
  require not events.is_empty()
  claim is_daily(result, events[0].day)
  claim every row in result { row.lost == 0 and row.found == 0 }

  first_day = events[0].day
  var table = List.filled_by(last_day - first_day + 1, offset => {
    Row { day: first_day + offset, people: roster.people_on(first_day + offset) }
  })

  for event in events { table[event.day - first_day].post(event) }
  table[0].is_unavailable = true  // Nothing is known of the hours before the first event.
  table
}

fn mark_held_days(edit table: [Row], holds: [Hold]) {
  require not table.is_empty()
  claim has_same_differences(table, old table)

  (first_day, last_day) = (table[0].day, table[table.size - 1].day)
  for hold in holds {
    until = hold.until else calendar.start_of(last_day + 1)
    for day in max(calendar.day_of(hold.since), first_day)..=min(calendar.day_of(until), last_day) {
      midnight = calendar.start_of(day)
      (start, end) = (max(hold.since, midnight), min(until, midnight + 24h))
      if start >= end { continue }
      edit row = table[day - first_day]
      row.is_unavailable = true
      row.held_since = row.held_since else hold.since
      if end - start == 24h { row.is_held_all_day = true }
    }
  }
}

fn settle_all(edit table: [Row], events: [Event], periods: [Period]) {
  require not events.is_empty()
  proved require is_daily(table, events[0].day)
  proved require every row in table { row.lost == 0 and row.found == 0 }
  claim is_daily(table, events[0].day) and is_spread(table, periods, events)

  for at, period in periods {
    invariant is_daily(table, events[0].day) and is_spread(table, periods[..at], events)

    start = events[period.start].day - events[0].day
    end = events[period.end].day - events[0].day
    settle(
      edit table[start..end + 1],
      events[period.start..period.end],
      period,
      events[period.end].at,
    )
  }
}

fn carry_stock(edit table: [Row], opening: Size) {
  claim has_same_differences(table, old table)
  claim every i in 0..table.size {
    table[i].closing == change_on(table[i]) + if i == 0 { opening } else { table[i - 1].closing }
  }

  var stock = Int(opening)
  for edit row in table {
    stock += row.receipts - row.issues - row.spoilage - row.lost + row.found
    row.closing = stock
  }
}

fn Row.post(edit self, event: Event) {
  match event.kind {
    :receipt => @receipts += event.quantity
    :issue => @issues += event.quantity
    :spoilage => @spoilage += event.quantity
    :count => @has_count = true
  }
}

// What the books held on one day, before any unexplained loss.
data Level { lowest: Int, closing: Int }

// Returns a level for each day from that of the first event, which has to be the only count.
fn levels(events: [Event], day_count: Size) -> List<Level> {
  var found = List<Level>(), stock = Int(events[0].quantity), next = 1
  for offset in 0..day_count {
    var lowest = stock
    while next < events.size and events[next].day == events[0].day + offset {
      event = events[next]
      stock += if event.kind is :receipt { event.quantity } else { -event.quantity }
      lowest = min(lowest, stock)
      next += 1
    }

    found.push(Level { lowest, closing: stock })
  }

  found
}

// Whether a period from day `start` to day `end` may add this much to the rows up to `day`.
spec fn may_add(added: Int, unexplained: Int, start: Int, end: Int, day: Int) -> Bool {
  if day >= end {
    added == unexplained
  } else if day > start {
    0 <= added <= max(unexplained, 0)
  } else {
    added == 0
  }
}

// Enters a period's unexplained difference in `table`, whose rows run from the day of one count
// through the day of the next. `events` leaves out that second count, which is at `counted_at`.
fn settle(edit table: [Row], events: [Event], period: Period, counted_at: Moment) {
  proved require table.is_empty() or is_daily(table, table[0].day)
  claim not table.is_empty() and is_daily(table, (old table)[0].day)
  claim every day: Int {
    added = unexplained_by(table, day) - unexplained_by(old table, day)
    may_add(added, period.unexplained, table[0].day, table[table.size - 1].day, day)
  }

  loss = max(period.unexplained, 0)
  slots = mark_counted_days(edit table, events, loss, counted_at)
  spec marked = table
  proof same_differences_add_up_alike(marked, old table)
  shares = spread.shares(loss, slots)
  for at, share in shares {
    invariant every day: Int {
      added = unexplained_by(table, day) - unexplained_by(marked, day)
      if day >= marked[0].day + at - 1 {
        added == shares[..at].sum()
      } else if day > marked[0].day {
        0 <= added <= shares[..at].sum()
      } else {
        added == 0
      }
    }

    table[at].lost += share
  }

  table[table.size - 1].found += max(-period.unexplained, 0)
}

// Marks which of a period's days were unavailable and how well their loss is known. Returns the
// room that each has for that loss.
fn mark_counted_days(
  edit table: [Row],
  events: [Event],
  loss: Size,
  counted_at: Moment,
) -> List<Slot> {
  require not table.is_empty()
  claim has_same_differences(table, old table)
  claim result.size == table.size and result[0].room == 0

  book = levels(events, table.size)

  // Whatever the books show at their lowest from some moment on, no more than that had gone by
  // then, or a later issue couldn't have been made. If all that could have gone is all that there
  // was, the shelf may have been empty.
  var slots = List.filled(table.size, Slot { people: 0, room: 0 })
  var later_lowest = Int(loss), may_have_emptied = false
  for at in reverse 0..table.size {
    room = max(min(book[at].closing, later_lowest), 0)
    later_lowest = min(later_lowest, book[at].lowest)
    may_be_empty = book[at].lowest <= room
    if may_be_empty { table[at].is_unavailable = true }

    // The first count's day belongs to the period before, so that no day is weighed twice.
    if at > 0 {
      table[at].lowest = book[at].lowest

      // A share for a day on hold would thin the loss on the others, and so lower the rate.
      was_held = table[at].held_since is some(since) and since < counted_at
      slots[at] = Slot { people: if was_held { 0 } else { table[at].people }, room }
      if may_be_empty { may_have_emptied = true }
    }
  }

  for at in 1..table.size {
    table[at].loss_status = if may_have_emptied { :lower_bound } else { :measured }
  }

  // A period within one day puts its loss on that day. The period before has already given the day
  // a status, unless it's the item's first.
  if table.size == 1 and table[0].loss_status is :unknown { table[0].loss_status = :lower_bound }
  slots
}

// After the last count, there's only the books to go by.
fn mark_empty_days(edit table: [Row], events: [Event]) {
  claim has_same_differences(table, old table)

  for at, level in levels(events, table.size) {
    if at > 0 { table[at].lowest = level.lowest }
    if level.lowest <= 0 { table[at].is_unavailable = true }
  }
}
