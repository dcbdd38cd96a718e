// Allows for the days when one item has stood in for another. own_use.stet takes that demand out of
// the substitute's rate, habit.stet says how much of it goes unwritten, and replay.stet takes that
// much off the substitute's stock. Each depends on the others, so they're run until they agree.
import ./calendar { Day }
import ./daily { Row }
import ./habit { Habit }
import ./history { History }
import ./own_use
import ./projection { Fallback, Supply }
import ./replay { Replayed, Tail }
import ./roster { Roster }

// Whether something that leads to an item was unavailable on a day after `counted`.
pub spec fn was_needed(
  item: Int,
  counted: Int,
  fallbacks: [List<Fallback>],
  histories: [History],
) -> Bool {
  any other in 0..min(fallbacks.size, histories.size) {
    fallbacks[other].any(it => it.item == item)
      and any day: Int { day > counted and histories[other].was_unavailable(day) }
  }
}

// Takes standing in off the supplies' rates and stocks, and adds the days when it had emptied a
// shelf to the histories. `own_rows` returns the rows of an item's own books.
pub fn allow_for_standing_in(
  edit supplies: [Supply],
  edit histories: [History],
  fallbacks: [List<Fallback>],
  tails: [Tail],
  take habits: List<Habit>,
  roster: Roster,
  today: Day,
  own_rows: fn(Size) -> List<Row>,
) {
  require supplies.size == histories.size == fallbacks.size == tails.size
  claim every item in 0..supplies.size {
    (was, now) = ((old supplies)[item], supplies[item])
    now.fallbacks == was.fallbacks
      and now.stock <= was.stock
      and (now.rate == histories[item].observed.total() or own_use.is_fallback(fallbacks, item))
      and ((now.stock == was.stock and histories[item] == (old histories)[item])
        or was_needed(item, tails[item].counted, fallbacks, histories))
  }

  // An item's empty days change its rate, and so the demand that it passes on, which may empty
  // another. No round takes back a day, so they come to an end.
  loop {
    invariant every item in 0..supplies.size {
      (was, now) = ((old supplies)[item], supplies[item])
      now.fallbacks == was.fallbacks
        and now.stock <= was.stock
        and ((now.stock == was.stock and histories[item] == (old histories)[item])
          or was_needed(item, tails[item].counted, fallbacks, histories))
    }

    for item, own in own_use.own_uses(histories, fallbacks, roster, today, own_rows) {
      supplies[item].rate = own.rate
      habits[item].revise(histories[item].observed.issued, own.unshared, own.taken_over)
    }

    is_needed = needed_items(fallbacks, histories, tails)
    shelves = replay.run(supplies, is_needed, histories, tails, habits, roster, today)
    for item, stock in replay.stocks(supplies, is_needed, tails, shelves) {
      supplies[item].stock = stock
    }

    if not revise(edit histories, is_needed, shelves, today, own_rows) { return }
  }
}

// Returns whether each item may have stood in since its last count. The others' own books stand.
fn needed_items(fallbacks: [List<Fallback>], histories: [History], tails: [Tail]) -> List<Bool> {
  claim result.size == tails.size
  claim every item in 0..tails.size {
    if result[item] { was_needed(item, tails[item].counted, fallbacks, histories) }
  }

  var found = List.filled(tails.size, false)
  for other, list in fallbacks {
    if not histories[other].has_demand() { continue }
    day = histories[other].last_unavailable_day() else continue
    for fallback in list {
      if day > tails[fallback.item].counted { found[fallback.item] = true }
    }
  }

  found
}

// Adds the empty days that a replay found to the histories, and returns whether any were new.
fn revise(
  edit histories: [History],
  is_needed: [Bool],
  shelves: [Replayed],
  today: Day,
  own_rows: fn(Size) -> List<Row>,
) -> Bool {
  require is_needed.size == histories.size
  claim every item in 0..histories.size {
    (was, now) = ((old histories)[item], histories[item])
    (now == was or (result and is_needed[item])) and every day: Int {
      if was.was_unavailable(day) { now.was_unavailable(day) }
    }
  }

  var has_news = false
  for item, edit history in histories {
    shelf = shelves[item]
    if not is_needed[item] or history.knows(shelf.counted + 1, shelf.days) { continue }
    history.revise(shelf.counted + 1, shelf.days, own_rows(item), today)
    has_news = true
  }

  has_news
}
