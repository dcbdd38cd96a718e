// What has probably happened on an item's shelf where no count shows it, going by its usual loss.
import ./calendar { Day }
import ./daily { LossStatus, Row, span }
import ./hold { Hold }
import ./ledger { Event, Period }
import ./rates { Rate }
import ./roster { Roster }
import ./usage { usual_loss }

// Returns the daily rows, supposing that stock has gone missing at its usual rate wherever no
// count shows what went. So a shelf that has probably emptied is unavailable before anyone has
// counted it.
pub fn likely_rows(events: [Event], roster: Roster, today: Day, holds: [Hold] = []) -> List<Row> {
  claim daily.is_spread(
    result,
    ledger.periods(ledger.opened(copy events)),
    ledger.opened(copy events),
  )
  claim daily.is_carried_forward(result)

  var rows = daily.rows(events, roster, today, holds)
  if rows.is_empty() { return rows }

  opened = ledger.opened(copy events)
  surpluses = ledger.periods(opened).filter(it => it.unexplained < 0)
  suppose_hidden_losses(edit rows, surpluses, opened)
  mark_miscounts(edit rows, surpluses, opened)
  last_count = rows.find_last_where(row => row.has_count) else 0
  loss_rate = usual_loss(rows)
  _ = suppose_losses(edit rows[last_count + 1..], loss_rate)
  rows
}

// A surplus may be a delivery that nobody posted, which could hide a loss that had emptied the
// shelf. So its period only shows that nothing was lost if the shelf would have outlasted the other
// periods' usual loss.
fn suppose_hidden_losses(edit rows: [Row], surpluses: [Period], events: [Event]) {
  spans = surpluses.map(period => span(period, events))
  if spans.is_empty() { return }
  for (start, end) in spans { set_loss_status(edit rows[start..end], :unknown) }
  loss_rate = usual_loss(rows)
  for (start, end) in spans {
    has_lasted = suppose_losses(edit rows[start..end], loss_rate)
    if has_lasted { set_loss_status(edit rows[start..end], :measured) }
  }
}

// Takes each small surplus for a miscount, if the item was available all through its period.
fn mark_miscounts(edit rows: [Row], surpluses: [Period], events: [Event]) {
  for period in surpluses {
    (start, end) = span(period, events)
    if period.has_small_surplus() and rows[start..end].all(row => not row.is_unavailable) {
      rows[end - 1].miscounted += -period.unexplained
    }
  }
}

fn set_loss_status(edit rows: [Row], status: LossStatus) {
  for edit row in rows { row.loss_status = status }
}

// Has stock go missing on the days after a count, and returns whether the shelf lasts through them.
fn suppose_losses(edit rows: [Row], loss_rate: Rate) -> Bool {
  // This is in billionths, so that days with an empty shelf leave no rounding for later ones.
  var missing: i128 = 0, has_lasted = true
  for edit row in rows {
    if not row.is_held_all_day { missing += loss_rate * row.people }
    if row.lowest <= missing / rates.per_thousandth {
      row.is_unavailable = true
      has_lasted = false
    }

    missing = min(missing, i128(max(row.closing, 0)) * rates.per_thousandth)
    if not row.has_count { row.likely_missing = Int(missing / rates.per_thousandth) }
  }

  has_lasted
}
