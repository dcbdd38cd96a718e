// The little that's kept of each item's rows, which are too large to hold for all items at once.
import ./calendar { Day }
import ./daily { Row }
import ./rates { Rate }
import ./roster { People }
import ./usage { Usage }

// Whether an item was available all day, and whether any of it could be had. A `measured` day is a
// `stocked` one whose loss is known too. On a day that's `out`, none of the item was used and none
// was left. On one that's `held`, none was used and what was left was on hold all day. Any other
// unavailable day is `partial`.
pub table Presence | is_available: Bool | has_some: Bool {
  measured         | true               | true
  stocked          | true               | true
  partial          | false              | true
  held             | false              | false
  out              | false              | false
}

fn presence(row: Row) -> Presence {
  if not row.is_unavailable {
    return if row.loss_status is :measured { :measured } else { :stocked }
  }

  if row.issues + row.lost > 0 { return :partial }
  if row.likely_stock() == 0 { return :out }
  if row.is_held_all_day { :held } else { :partial }
}

table scarcer(known: Presence, seen: Presence) -> Presence {
  :out  | _        => :out
  _     | :out     => :out
  :held | _        => :held
  _     | :partial => :partial
  _     | _        => known
}

// The person-days that an item's issues are learned from, and those that its losses are.
pub data Basis { whole: Int = 0, measured: Int = 0 }

fn Basis.of(rows: [Row], today: Day) -> Basis {
  var basis = Basis {}
  for row in rows {
    basis.add(presence(row), row.people, is_over: row.day < today)
  }

  basis
}

pub fn Basis.add(edit self, presence: Presence, people: People, is_over: Bool) {
  if presence.is_available and is_over { @whole += people }
  if presence is :measured { @measured += people }
}

// It begins as the item's own books have it, and gains the days when standing in had emptied it.
pub type History {
  pub readonly first_day: Day,
  pub readonly days: List<Presence>,
  pub readonly basis: Basis,
  pub readonly observed: Usage,  // all its use on these days, including any standing in
  pub readonly cancelled: Rate,  // how much miscounts took off its usual loss
  last_seen: Day?,               // the day of its last issue or count
}

pub fn History.of(rows: [Row], today: Day) -> History {
  claim result.observed == usage.learn(rows, today)
  claim every day: Int {
    at = day - (rows.first()?.day else today)
    result.was_unavailable(day) == (0 <= at < rows.size and rows[at].is_unavailable)
  }

  History {
    first_day: rows.first()?.day else today,
    days: rows.map(row => presence(row)),
    basis: Basis.of(rows, today),
    observed: usage.learn(rows, today),
    cancelled: usage.cancelled_loss(rows),
    last_seen: rows.last_where(row => row.has_count or row.issues > 0)?.day,
  }
}

// Whether it knows of all that a replay found about the days from `first_day` on.
pub fn History.knows(self, first_day: Day, found: [Presence]) -> Bool {
  for offset, seen in found {
    known = @days[first_day - @first_day + offset]
    if scarcer(known, seen) != known { return false }
  }

  true
}

// Adds what a replay found, and learns from the item's own rows again. A replay only finds days
// after the last count, which have no loss or miscount, so `cancelled` can't have changed.
pub fn History.revise(
  edit self,
  first_day: Day,
  found: [Presence],
  take own_rows: List<Row>,
  today: Day,
) {
  claim every day: Int {
    if (old self).was_unavailable(day) { @was_unavailable(day) }
  }

  for offset, seen in found {
    at = first_day - @first_day + offset
    @days[at] = scarcer(@days[at], seen)
  }

  rows = @marked(own_rows)
  @basis = Basis.of(rows, today)
  @observed = usage.learn(rows, today)
}

// Returns the item's own rows, with the days when standing in had emptied it unavailable too.
pub fn History.marked(self, take own_rows: List<Row>) -> List<Row> {
  for at, edit row in own_rows {
    if not @days[at].is_available { row.is_unavailable = true }
  }

  own_rows
}

// Returns none for a day before the item's books begin.
pub fn History.on(self, day: Day) -> Presence? { @days.get(day - @first_day) }

// If unwritten use has emptied the shelf, it may have done so on any day after it was last seen.
pub fn History.may_have_been_out(self, day: Day) -> Bool {
  @days.last() is some(:out) and @observed.lost > 0 and @last_seen is some(last) and day > last
}

// An item that nobody is known to use has no demand to pass on, however often it's unavailable.
pub fn History.has_demand(self) -> Bool { @observed.total() > 0 }

// Whether the item was available on any day before today, with people there.
pub fn History.has_whole_day(self) -> Bool { @basis.whole > 0 }

pub spec fn History.was_unavailable(self, day: Int) -> Bool {
  @days.get(day - @first_day) is some(it) and not it.is_available
}

pub fn History.last_unavailable_day(self) -> Int? {
  claim if result is some(day) { @was_unavailable(day) }

  @first_day + try @days.find_last_where(it => not it.is_available)
}
