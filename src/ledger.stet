// One item's books, balanced between each count and the next.
import ./calendar { Day }

pub type Kind = receipt | issue | spoilage | count

// An entry that hasn't been voided. Lists of them are in order of time.
pub data Event { at: Moment, day: Day, kind: Kind, quantity: Size }

// Returns the same events, beginning with a count. If the first isn't one, the shelf is taken to
// have been empty just before it.
pub fn opened(take events: List<Event>) -> List<Event> {
  claim if events.is_empty() or events[0].kind is :count {
    result == events
  } else {
    result[1..] == events and result[0] == Event { ..events[0], kind: :count, quantity: 0 }
  }

  if events.first() is some(first) and first.kind is not :count {
    return [Event { ..first, kind: :count, quantity: 0 }] + events
  }

  events
}

// The books between two counts, which are the events at `start` and `end`.
pub data Period {
  start: Size,
  end: Size,
  opening: Int,
  receipts: Int,
  issues: Int,
  spoilage: Int,
  unexplained: Int,  // positive for a loss, and negative for a surplus
  closing: Int,
}

// A small surplus may be an error in counting. It's at most a tenth of the quantity counted.
pub fn Period.has_small_surplus(self) -> Bool { 0 < -@unexplained <= @closing / 10 }

spec fn total_of(events: [Event], kind: Kind) -> Int {
  events.sum(event => if event.kind == kind { event.quantity } else { 0 })
}

// Whether a period runs from a count to the very next, and reports just what was posted there.
spec fn is_faithful(period: Period, events: [Event]) -> Bool {
  if not (period.start < period.end < events.size) { return false }
  between = events[period.start + 1..period.end]
  events[period.start].kind is :count
    and events[period.end].kind is :count
    and (every i in period.start + 1..period.end { events[i].kind is not :count })
    and period.opening == events[period.start].quantity
    and period.closing == events[period.end].quantity
    and period.receipts == total_of(between, :receipt)
    and period.issues == total_of(between, :issue)
    and period.spoilage == total_of(between, :spoilage)
}

pub spec fn balances(period: Period) -> Bool {
  period.opening + period.receipts - period.issues - period.spoilage - period.unexplained
    == period.closing
}

// The unexplained differences of the periods that are over by the end of a day.
pub spec fn settled_by(periods: [Period], events: [Event], day: Int) -> Int {
  periods.sum(period => if day_at(events, period.end) <= day { period.unexplained } else { 0 })
}

// The loss of the period that a day is in the middle of, if there is one.
pub spec fn pending_on(periods: [Period], events: [Event], day: Int) -> Int {
  periods.sum(period => {
    is_open = day_at(events, period.start) < day < day_at(events, period.end)
    if is_open { max(period.unexplained, 0) } else { 0 }
  })
}

spec fn day_at(events: [Event], at: Int) -> Int { events.get(at)?.day else 0 }

pub fn periods(events: [Event]) -> List<Period> {
  claim every period in result { is_faithful(period, events) and balances(period) }
  claim result.size == max(events.count(event => event.kind is :count) - 1, 0)
  claim every i in 1..result.size { result[i].start == result[i - 1].end }

  var found = List<Period>(), last_count: Size? = none
  for at, event in events {
    invariant match last_count {
      none => found.is_empty() and events[..at].count(it => it.kind is :count) == 0
      some(start) => start < at
        and events[start].kind is :count
        and (every i in start + 1..at { events[i].kind is not :count })
        and found.size == events[..at].count(it => it.kind is :count) - 1
        and (found.is_empty() or found[found.size - 1].end == start)
    }

    if event.kind is not :count { continue }
    if last_count is some(start) { found.push(balance(events, start, at)) }
    last_count = at
  }

  found
}

fn balance(events: [Event], start: Size, end: Size) -> Period {
  proved require start < end < events.size
  proved require events[start].kind is :count and events[end].kind is :count
  proved require every i in start + 1..end { events[i].kind is not :count }
  claim result.start == start and result.end == end
  claim is_faithful(result, events) and balances(result)

  between = events[start + 1..end]
  receipts = total(between, :receipt)
  issues = total(between, :issue)
  spoilage = total(between, :spoilage)
  (opening, closing) = (events[start].quantity, events[end].quantity)
  unexplained = opening + receipts - issues - spoilage - closing
  Period { start, end, opening, receipts, issues, spoilage, unexplained, closing }
}

fn total(events: [Event], kind: Kind) -> Int {
  claim result == total_of(events, kind)

  events.filter(event => event.kind == kind).sum(event => event.quantity)
}
