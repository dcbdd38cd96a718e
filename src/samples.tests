// Helpers for the tests of the calculations, in which days are counted from 0.
import ./hold { Hold }
import ./ledger { Event, Kind }
import ./roster { Change, Roster }

pub fn event(day: Int, kind: Kind, quantity: Int) -> Event {
  Event { at: Moment.from_seconds(day * 86_400), day, kind, quantity }
}

// The same issue on each of these days.
pub fn issues(first_day: Int, last_day: Int, quantity: Int) -> List<Event> {
  List.filled_by(last_day - first_day + 1, i => event(first_day + i, :issue, quantity))
}

// Its times are in hours from the start of day 0.
pub fn hold_of(since: Int, until: Int?) -> Hold {
  Hold {
    since: Moment.from_seconds(since * 3_600),
    until: until.map(hour => Moment.from_seconds(hour * 3_600)),
  }
}

// Each change is a day and the people who arrive on it.
pub fn roster_of(changes: [(Int, Int)]) -> Roster {
  Roster.of(changes.map(((day, people)) => Change { day, people })) else panic("a bad sample")
}

pub fn ten_people() -> Roster { roster_of([(0, 10)]) }

pub type Small = Int where 0 <= it <= 30
pub type Gap = Int where 0 <= it <= 3
pub data Step { days_later: Gap, kind: Kind, quantity: Small }

// Turns generated steps into events that are in order of time.
pub fn events_of(steps: [Step]) -> List<Event> {
  var events = List<Event>(), day = 0
  for step in steps {
    day += step.days_later
    events.push(event(day, step.kind, step.quantity))
  }

  events
}

pub type QuarterDays = Int where 0 <= it <= 12

// Turns generated waits into holds and releases, by turns.
pub fn holds_of(waits: [QuarterDays]) -> List<Hold> {
  hours = List.filled_by(waits.size, i => waits[..i + 1].sum(wait => Int(wait)) * 6)
  hours.chunks(2).map(pair => hold_of(pair[0], pair.get(1)))
}
