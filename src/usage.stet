// What an item's daily books say about how fast it goes.
import ./calendar { Day }
import ./daily { Row }
import ./rates { Observation, Rate }

// Issues are known as they happen, and losses only at the next count, so each has its own rate.
// Spoilage isn't use.
pub data Usage { issued: Rate, lost: Rate }

pub fn Usage.total(self) -> Rate { @issued + @lost }

spec fn accounts_for_issues(rate: Int, loss_rate: Rate, rows: [Row], today: Day) -> Bool {
  rows.sum(row => rates.excess(issues_on(row, loss_rate, today), rate)) <= 0
}

spec fn accounts_for_losses(rate: Int, rows: [Row]) -> Bool {
  rows.sum(row => rates.excess(loss_on(row), rate))
    <= rows.sum(row => miscounted_on(row)) * rates.per_thousandth
}

pub fn learn(rows: [Row], today: Day) -> Usage {
  claim accounts_for_issues(result.issued, result.lost, rows, today)
  claim accounts_for_losses(result.lost, rows)

  // Whatever the losses and miscounts, it's enough for every issue.
  claim accounts_for_issues(result.total(), 0, rows, today)
  claim every lower: i128 {
    if 0 <= lower < result.issued { not accounts_for_issues(lower, result.lost, rows, today) }
  }

  claim every lower: i128 {
    if 0 <= lower < result.lost { not accounts_for_losses(lower, rows) }
  }

  lost = usual_loss(rows)
  Usage { issued: usual_issues(rows, lost, today), lost }
}

// Learns from `rows` alone. The other days' miscounts come off their own losses, and then these.
pub fn learn_apart(rows: [Row], others: [Row], today: Day) -> Usage {
  spare = max(others.sum(row => miscounted_on(row) - row.lost), 0)
  lost = usual_loss(rows, spare)
  Usage { issued: usual_issues(rows, lost, today), lost }
}

// Whether the day is over, and the item was on the shelf all through it.
pub fn is_whole_day(row: Row, today: Day) -> Bool { not row.is_unavailable and row.day < today }

fn issues_on(row: Row, loss_rate: Rate, today: Day) -> Observation {
  Observation {
    used: row.issues,
    people: row.people,
    is_complete: is_whole_day(row, today),
    explained: loss_spared_on(row, loss_rate),
  }
}

// An unavailable day that lost less than usual doesn't lower the loss rate. So its issues make up
// for that before they raise their own rate, or the same use would be learned in both.
fn loss_spared_on(row: Row, loss_rate: Rate) -> i128 {
  claim 0 <= result <= loss_rate * row.people

  has_usual_loss = row.loss_status is :unknown and not row.is_held_all_day
  if not row.is_unavailable or has_usual_loss { return 0 }
  max(loss_rate * row.people - i128(row.lost) * rates.per_thousandth, 0)
}

// If the shelf may have been empty for part of a period, the loss has been spread over too many
// days, so none of that period's days may lower the rate.
fn loss_on(row: Row) -> Observation {
  Observation {
    used: row.lost,
    people: row.people,
    is_complete: row.loss_status is :measured and not row.is_unavailable,
  }
}

// Miscounts come off losses, but not on an unavailable day, since that mustn't lower the rate.
pub fn miscounted_on(row: Row) -> Size {
  if row.is_unavailable { 0 } else { row.miscounted }
}

fn usual_issues(rows: [Row], loss_rate: Rate, today: Day) -> Rate {
  rates.estimate(rows.map(row => issues_on(row, loss_rate, today)))
}

// The rate at which stock goes missing. `spare` is more miscounted stock to take off the losses.
pub fn usual_loss(rows: [Row], spare: Size = 0) -> Rate {
  miscounted = rows.sum(row => i128(miscounted_on(row)))
  rates.estimate(rows.map(row => loss_on(row)), returned: miscounted + spare)
}

// How much higher the usual loss would be if no miscount came off it.
pub fn cancelled_loss(rows: [Row]) -> Rate {
  if rows.all(row => miscounted_on(row) == 0) { return 0 }
  rates.estimate(rows.map(row => loss_on(row))) - usual_loss(rows)
}

// Taking an unavailable day out of the books never raises the estimate. So putting one in, or any
// number of them, never lowers it.
pub proof fn unavailable_days_never_lower_use(rows: [Row], at: Size, others: [Row], today: Day) {
  require at < rows.size and rows[at].is_unavailable and others == rows.without(at)

  claim {
    (with_it, without) = (learn(rows, today), learn(others, today))
    with_it.issued + with_it.lost >= without.issued + without.lost and with_it.lost >= without.lost
  }

  // An unavailable day's excess is never negative, so rates that account for all the rows account
  // for the others too, and `learn` returns the lowest that do.
  spec usage = learn(rows, today)
  sum_without(rows, at, row => rates.excess(loss_on(row), usage.lost))
  prove accounts_for_losses(usage.lost, others)

  // The same goes for the issues, once they've taken on what the others' loss rate is lower by.
  issues_can_replace_losses(usage, learn(others, today).lost, others, today)
}

// If the loss rate is lowered, the issues' rate needs to rise by no more than that.
proof fn issues_can_replace_losses(usage: Usage, lost: Rate, rows: [Row], today: Day) {
  require lost <= usage.lost and accounts_for_issues(usage.issued, usage.lost, rows, today)
  claim accounts_for_issues(usage.issued + usage.lost - lost, lost, rows, today)

  prove every row in rows {
    rates.excess(issues_on(row, lost, today), usage.issued + usage.lost - lost)
      <= rates.excess(issues_on(row, usage.lost, today), usage.issued)
  }
}
