// What an item's daily books say about how fast it goes.
import ./calendar { Day }
import ./daily { Row }
import ./ledger { Event }
import ./rates { Observation, Rate }
import ./roster { Roster }

// Issues are known as they happen, and losses only at the next count, so each has its own rate.
// Spoilage isn't use.
pub data Usage { issued: Rate, lost: Rate }

pub fn Usage.total(self) -> Rate { @issued + @lost }

spec fn accounts_for_issues(rate: Int, rows: [Row], today: Day) -> Bool {
  rows.sum(row => rates.excess(issues_on(row, today), rate)) <= 0
}

spec fn accounts_for_losses(rate: Int, rows: [Row]) -> Bool {
  rows.sum(row => rates.excess(loss_on(row), rate)) <= 0
}

pub fn learn(rows: [Row], today: Day) -> Usage {
  claim accounts_for_issues(result.issued, rows, today) and accounts_for_losses(result.lost, rows)
  claim every lower: i128 {
    if 0 <= lower < result.issued { not accounts_for_issues(lower, rows, today) }
  }

  claim every lower: i128 {
    if 0 <= lower < result.lost { not accounts_for_losses(lower, rows) }
  }

  Usage {
    issued: rates.estimate(rows.map(row => issues_on(row, today))),
    lost: rates.estimate(rows.map(row => loss_on(row))),
  }
}

// Whether the day is over, and the item was on the shelf all through it.
pub fn is_whole_day(row: Row, today: Day) -> Bool { not row.is_short and row.day < today }

fn issues_on(row: Row, today: Day) -> Observation {
  Observation { used: row.issues, people: row.people, is_complete: is_whole_day(row, today) }
}

// If the shelf may have been empty for part of a period, the loss has been spread over too many
// days, so none of that period's days may lower the rate.
fn loss_on(row: Row) -> Observation {
  Observation {
    used: row.lost,
    people: row.people,
    is_complete: row.is_loss_measured and not row.is_short,
  }
}

// Taking an unavailable day out of the books never raises the estimate. So putting one in, or any
// number of them, never lowers it.
pub proof fn unavailable_days_never_lower_use(rows: [Row], at: Size, others: [Row], today: Day) {
  require at < rows.size and rows[at].is_short and others == rows.without(at)

  claim learn(rows, today).issued >= learn(others, today).issued
  claim learn(rows, today).lost >= learn(others, today).lost

  // A short day's excess is never negative, so rates that account for all the rows account for the
  // others too, and `learn` returns the lowest that do.
  spec usage = learn(rows, today)
  sum_without(rows, at, row => rates.excess(issues_on(row, today), usage.issued))  // For issues.
  sum_without(rows, at, row => rates.excess(loss_on(row), usage.lost))  // The same for losses.
  prove accounts_for_issues(usage.issued, others, today)
  prove accounts_for_losses(usage.lost, others)
}

// Returns the daily rows, supposing that stock has gone missing at its usual rate since the last
// count. So a shelf that has probably emptied is short before anyone has counted it.
pub fn likely_rows(events: [Event], roster: Roster, today: Day) -> List<Row> {
  claim daily.is_spread(
    result,
    ledger.periods(ledger.opened(copy events)),
    ledger.opened(copy events),
  )
  claim daily.is_carried_forward(result)

  var rows = daily.rows(events, roster, today)
  if rows.is_empty() { return rows }

  loss_rate = rates.estimate(rows.map(row => loss_on(row)))
  last_count = rows.find_last_where(row => row.has_count) else 0

  // This is in billionths, so that days with an empty shelf leave no rounding for later ones.
  var missing: i128 = 0
  for edit row in rows[last_count + 1..] {
    held = i128(max(row.closing, 0)) * rates.per_thousandth
    missing = min(missing + loss_rate * row.people, held)
    row.likely_missing = Int(missing / rates.per_thousandth)
    if row.lowest <= row.likely_missing { row.is_short = true }
  }

  rows
}
