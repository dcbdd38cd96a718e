// Reasons to doubt an item's rate. README.md says how each can mislead.
import ./daily { Row }
import ./history { History }
import ./hold { Hold }
import ./ledger { Event, Period }
import ./rates { Rate }

pub type Doubt = no_whole_day | loss_unmeasured | large_surplus | spoilage | used_on_hold

// This one depends on standing in, so it needs an item's final rate and history.
pub fn of_rate(rate: Rate, history: History) -> List<Doubt> {
  if rate > 0 and not history.has_whole_day() { [:no_whole_day] } else { [] }
}

// Returns the rest, which an item's own books and holds settle.
pub fn of_books(posted: [Event], holds: [Hold], rows: [Row]) -> List<Doubt> {
  events = ledger.opened(copy posted)
  periods = ledger.periods(events)
  var found = List<Doubt>()
  if periods.any(it => it.unexplained > 0)
      and not periods.any(it => is_measured(it, events, rows)) {
    found.push(:loss_unmeasured)
  }

  if periods.any(it => it.unexplained < 0 and not it.has_small_surplus()) {
    found.push(:large_surplus)
  }

  if rows.sum(row => row.spoilage) > rows.sum(row => row.issues) / 10 { found.push(:spoilage) }
  if was_used_on_hold(events, periods, holds) { found.push(:used_on_hold) }
  found
}

fn was_used_on_hold(events: [Event], periods: [Period], holds: [Hold]) -> Bool {
  lasting = holds.filter(hold => not hold.is_over_by(hold.since))
  events.any(it => it.kind is :issue and first_held_from(lasting, it.at) == it.at)
    or periods.any(it => {
      it.unexplained > 0
        and first_held_from(lasting, events[it.start].at) is some(at)
        and at < events[it.end].at
    })
}

// The first moment on hold that's no earlier than `from`. None of the holds may have been undone.
fn first_held_from(holds: [Hold], from: Moment) -> Moment? {
  next = try holds.get(holds.partition_point(hold => hold.is_over_by(from)))
  max(next.since, from)
}

fn is_measured(period: Period, events: [Event], rows: [Row]) -> Bool {
  (start, end) = daily.span(period, events)
  start < end and rows[start..end].all(row => not row.is_unavailable)
}
