// Helpers for the tests of the calculations, in which days are counted from 0.
import ./ledger { Event, Kind }

pub fn event(day: Int, kind: Kind, quantity: Int) -> Event {
  Event { at: Moment.from_seconds(day * 86_400), day, kind, quantity }
}
