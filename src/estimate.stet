// What's made of one item's books. Items are known here by their positions in a list.
import ./calendar { Day }
import ./daily { Row }
import ./habit { Habit }
import ./history { History }
import ./ledger { Event }
import ./projection { Fallback }
import ./rates { Rate }
import ./shelf { Amount }
import ./tail { Tail }

pub data Estimate {
  fallbacks: List<Fallback>,
  tail: Tail,

  // Allowing for standing in revises these.
  stock: Amount,  // all that's likely on the shelf, even if it's on hold
  rate: Rate,     // its own use, as learned
  history: History,
  habit: Habit,
}

// Goes by the item's own books alone.
pub fn Estimate.of(events: [Event], rows: [Row], fallbacks: [Fallback], today: Day) -> Estimate {
  history = History.of(rows, today)
  Estimate {
    fallbacks,
    tail: Tail.of(rows, today),
    stock: rows.last()?.likely_stock() else 0,
    rate: history.observed.total(),
    habit: Habit.of(events, rows, history.observed),
    history,
  }
}

pub spec fn Estimate.leads_to(self, item: Int) -> Bool { @fallbacks.any(it => it.item == item) }

pub spec fn is_fallback(items: [Estimate], item: Int) -> Bool {
  any other in items { other.leads_to(item) }
}
