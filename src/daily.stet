// One item's books day by day, with each unexplained loss spread over the days that it may have
// happened on.
import ./calendar { Day }
import ./ledger { Event, Period }
import ./roster { People, Roster }
import ./spread { Slot }

pub data Row {
  day: Day,
  people: People,
  receipts: Size = 0,
  issues: Size = 0,
  spoilage: Size = 0,
  lost: Size = 0,    // this day's share of unexplained losses
  found: Size = 0,   // the surplus at this day's counts
  closing: Int = 0,  // negative if more was issued than the books held
  has_count: Bool = false,
  is_short: Bool = false,          // The shelf was empty at some moment, or may have been.
  is_loss_measured: Bool = false,  // It lies between two counts with no short day between them.

  // These are only for the days since the last count.
  lowest: Int = 0,           // the least that the books held
  likely_missing: Size = 0,  // how much of `closing` has probably gone, which usage.stet fills in
}

pub fn Row.likely_stock(self) -> Size { max(@closing - @likely_missing, 0) }

// Returns a row for each day from the first event's through today, or none if there are no events.
pub fn rows(posted: [Event], roster: Roster, today: Day) -> List<Row> {
  events = ledger.opened(copy posted)
  first = events.first() else return []

  // An event is only later than today if the clock has been set back.
  last_day = max(today, events[events.size - 1].day)
  var table = List.filled_by(last_day - first.day + 1, offset => {
    Row { day: first.day + offset, people: roster.people_on(first.day + offset) }
  })

  for event in events { table[event.day - first.day].post(event) }
  table[0].is_short = true  // Nothing is known of the hours before the first event.

  periods = ledger.periods(events)
  for period in periods {
    (start, end) = (events[period.start].day - first.day, events[period.end].day - first.day)
    settle(edit table[start..end + 1], events[period.start..period.end], period)
  }

  uncounted = events[(periods.last()?.end else 0)..]
  mark_empty_days(edit table[uncounted[0].day - first.day..], uncounted)

  var stock = Int(first.quantity)
  for edit row in table {
    stock += row.receipts - row.issues - row.spoilage - row.lost + row.found
    row.closing = stock
  }

  table
}

fn Row.post(edit self, event: Event) {
  match event.kind {
    :receipt => @receipts += event.quantity
    :issue => @issues += event.quantity
    :spoilage => @spoilage += event.quantity
    :count => @has_count = true
  }
}

// What the books held on one day, before any unexplained loss.
data Level { lowest: Int, closing: Int }

// Returns a level for each day from that of the first event, which has to be the only count.
fn levels(events: [Event], day_count: Size) -> List<Level> {
  var found = List<Level>(), stock = Int(events[0].quantity), next = 1
  for offset in 0..day_count {
    var lowest = stock
    while next < events.size and events[next].day == events[0].day + offset {
      event = events[next]
      stock += if event.kind is :receipt { event.quantity } else { -event.quantity }
      lowest = min(lowest, stock)
      next += 1
    }

    found.push(Level { lowest, closing: stock })
  }

  found
}

// Enters a period's unexplained difference in `table`, whose rows run from the day of one count
// through the day of the next. `events` leaves out that second count.
fn settle(edit table: [Row], events: [Event], period: Period) {
  loss = max(period.unexplained, 0)
  book = levels(events, table.size)

  // Whatever the books show at their lowest from some moment on, no more than that had gone by
  // then, or a later issue couldn't have been made. If all that could have gone is all that there
  // was, the shelf may have been empty.
  var slots = List.filled(table.size, Slot { people: 0, room: 0 })
  var later_lowest = loss, has_short_day = false
  for at in reverse 0..table.size {
    room = max(min(book[at].closing, later_lowest), 0)
    later_lowest = min(later_lowest, book[at].lowest)
    is_short = book[at].lowest <= room
    if is_short { table[at].is_short = true }

    // The first count's day belongs to the period before, so that no day is weighed twice.
    if at > 0 {
      slots[at] = Slot { people: table[at].people, room }
      if is_short { has_short_day = true }
    }
  }

  for at, share in spread.shares(loss, slots) {
    table[at].lost += share
    if at > 0 { table[at].is_loss_measured = not has_short_day }
  }

  table[table.size - 1].found += max(-period.unexplained, 0)
}

// After the last count, there's only the books to go by.
fn mark_empty_days(edit table: [Row], events: [Event]) {
  for at, level in levels(events, table.size) {
    table[at].lowest = level.lowest
    if level.lowest <= 0 { table[at].is_short = true }
  }
}
