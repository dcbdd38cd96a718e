// Allows for the days when one item has stood in for another. own_use.stet takes that demand out of
// the substitute's rate, habit.stet says how much of it goes unwritten, and replay.stet takes that
// much off the substitute's stock. Each depends on the others, so they're run until they agree.
import ./calendar { Day }
import ./daily { Row }
import ./estimate { Estimate, is_fallback }
import ./own_use
import ./replay { Replayed }
import ./roster { Roster }

// Whether something that leads to an item was unavailable on a day after its last count.
pub spec fn was_needed(items: [Estimate], item: Int) -> Bool {
  counted = items.get(item)?.tail.counted else return false
  any other in items {
    other.leads_to(item) and any day: Int { day > counted and other.history.was_unavailable(day) }
  }
}

// No item's stock has risen. It and the history have only changed if the item was needed.
spec fn changes_only_needed(before: [Estimate], after: [Estimate]) -> Bool {
  before.size == after.size and every item in 0..after.size {
    (was, now) = (before[item], after[item])
    now.fallbacks == was.fallbacks
      and now.tail.counted == was.tail.counted
      and now.stock <= was.stock
      and ((now.stock == was.stock and now.history == was.history) or was_needed(after, item))
  }
}

// Takes standing in off the items' rates and stocks, and adds the days when it had emptied a shelf
// to their histories. `own_rows` returns the rows of an item's own books.
pub fn allow_for_standing_in(
  edit items: [Estimate],
  roster: Roster,
  today: Day,
  own_rows: fn(Size) -> List<Row>,
) {
  claim changes_only_needed(old items, items)
  claim every at, item in items {
    item.rate == item.history.observed.total() or is_fallback(items, at)
  }

  // An item's empty days change its rate, and so the demand that it passes on, which may empty
  // another. No round takes back a day, so they come to an end.
  loop {
    invariant changes_only_needed(old items, items)

    revise_rates(edit items, roster, today, own_rows)
    is_needed = needed_items(items)
    shelves = replay.run(items, is_needed, roster, today)
    if not revise_stocks(edit items, is_needed, shelves, today, own_rows) { return }
  }
}

// Sets each item's rate to its own use, and revises its habit to match.
fn revise_rates(
  edit items: [Estimate],
  roster: Roster,
  today: Day,
  own_rows: fn(Size) -> List<Row>,
) {
  claim every at, now in items {
    now == Estimate { ..(old items)[at], rate: now.rate, habit: now.habit }
      and (now.rate == now.history.observed.total() or is_fallback(items, at))
  }

  own_uses = own_use.own_uses(items, roster, today, own_rows)
  for at, edit item in items {
    own = own_uses[at]
    item.rate = own.rate
    item.habit.revise(item.history.observed.issued, own.unshared, own.taken_over)
  }
}

// Returns whether each item may have stood in since its last count. The others' own books stand.
fn needed_items(items: [Estimate]) -> List<Bool> {
  claim result.size == items.size
  claim every item in 0..items.size {
    if result[item] { was_needed(items, item) }
  }

  var found = List.filled(items.size, false)
  for other in items {
    if not other.history.has_demand() { continue }
    day = other.history.last_unavailable_day() else continue
    for fallback in other.fallbacks {
      if day > items[fallback.item].tail.counted { found[fallback.item] = true }
    }
  }

  found
}

// Gives each needed item the stock and the empty days that a replay found, and returns whether any
// of those days were new.
fn revise_stocks(
  edit items: [Estimate],
  is_needed: [Bool],
  shelves: [Replayed],
  today: Day,
  own_rows: fn(Size) -> List<Row>,
) -> Bool {
  require is_needed.size == items.size
  claim every at, now in items {
    was = (old items)[at]
    now == Estimate { ..was, stock: now.stock, history: now.history }
      and (now.stock == was.stock or (now.stock < was.stock and is_needed[at]))
      and (now.history == was.history or (result and is_needed[at]))
      and every day: Int {
        if was.history.was_unavailable(day) { now.history.was_unavailable(day) }
      }
  }

  var has_news = false
  for at, edit item in items {
    if not is_needed[at] { continue }
    shelf = shelves[at]
    item.stock = min(item.stock, shelf.stock(item.tail))
    if item.history.knows(shelf.counted + 1, shelf.days) { continue }
    item.history.revise(shelf.counted + 1, shelf.days, own_rows(at), today)
    has_news = true
  }

  has_news
}
