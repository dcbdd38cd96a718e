// Gathers what the projection needs to know about every item from the stored data.
import ./calendar { Day }
import ./catalog { Item, Links }
import ./daily { Row }
import ./doubts { Doubt }
import ./habit { Habit }
import ./history { History }
import ./hold { Hold }
import ./ledger { Event }
import ./likely { likely_rows }
import ./own_use
import ./projection { Fallback, Supply }
import ./replay { Tail }
import ./roster { Roster }
import ./shelf { Amount }
import ./stand_ins
import ./state { State }
import ./usage

pub data Surveyed {
  code: Text,
  item: Item,
  book_stock: Int,
  last_count: Moment?,
  is_held: Bool,
  supply: Supply,  // all that's likely on the shelf, at the learned rate
  history: History,
  doubts: List<Doubt>,
}

// The supply to project from today on, in which a planned rate replaces the learned one. Nobody
// knows when a hold will end, so it has no held stock.
pub fn Surveyed.planned(self) -> Supply {
  Supply {
    stock: @supply.stock - @held(),
    rate: if @item.planned_per_person_day is some(rate) { rate.units } else { @supply.rate },
    fallbacks: @supply.fallbacks,
  }
}

pub fn Surveyed.held(self) -> Amount {
  if @is_held { @supply.stock } else { 0 }
}

pub fn Surveyed.has_known_use(self) -> Bool {
  @supply.rate > 0 or @item.planned_per_person_day is not none
}

// What's reported of an item's own books, which standing in doesn't change.
data Books { stock: Int, last_count: Moment?, doubts: List<Doubt> }

fn Books.of(events: [Event], holds: [Hold], rows: [Row]) -> Books {
  Books {
    stock: rows.last()?.closing else 0,
    last_count: events.last_where(event => event.kind is :count)?.at,
    doubts: doubts.of_books(events, holds, rows),
  }
}

// An item's days as its own entries and holds have them, before any standing in.
fn own_rows(state: State, code: Str, roster: Roster, today: Day) -> List<Row> {
  likely_rows(state.events(code), roster, today, state.holds_of(code))
}

spec fn Surveyed.leads_to(self, item: Int) -> Bool { @supply.fallbacks.any(it => it.item == item) }

// The items are in order of code, and their fallbacks are positions in the same list. One family
// can be surveyed by itself, with the same results.
pub fn survey(
  state: State,
  roster: Roster,
  today: Day,
  family: Set<Text>? = none,
) -> List<Surveyed> {
  claim if family is none {
    result.size == state.items.entries().size
      and every i, it in result { it.code == state.items.entries()[i].0 }
  }

  claim every it in result { it.is_held == (state.held_since(it.code) is not none) }

  // An item is as its own books have it, unless something leads to it. Even then only its rate may
  // differ, unless something that leads to it has been unavailable since its last count.
  claim every i, it in result {
    rows = own_rows(state, it.code, roster, today)
    stock = rows.last()?.likely_stock() else 0
    counted = replay.last_count_day(rows, today)
    it.supply.stock <= stock
      and (it.supply.rate == usage.learn(rows, today).total()
        or any other in result { other.leads_to(i) })
      and ((it.supply.stock == stock and it.history == History.of(rows, today))
        or any other in result {
          other.leads_to(i)
            and any day: Int { day > counted and other.history.was_unavailable(day) }
        })
  }

  var items = state.items.all().to_list()
  if family is some(codes) { items.retain(((code, _)) => codes.has(code)) }
  fallbacks = numbered_fallbacks(state.links(), items.map(((code, _)) => copy code))
  var books = List<Books>(), supplies = List<Supply>()
  var histories = List<History>(), tails = List<Tail>(), habits = List<Habit>()
  for position, (code, _) in items {
    invariant supplies.size == histories.size == tails.size == position
    invariant every i in 0..position {
      its_rows = own_rows(state, items[i].0, roster, today)
      supplies[i].fallbacks == fallbacks[i]
        and supplies[i].stock == (its_rows.last()?.likely_stock() else 0)
        and histories[i] == History.of(its_rows, today)
        and histories[i].observed == usage.learn(its_rows, today)
        and tails[i].counted == replay.last_count_day(its_rows, today)
    }

    events = state.events(code)
    holds = state.holds_of(code)
    rows = likely_rows(events, roster, today, holds)
    history = History.of(rows, today)
    books.push(Books.of(events, holds, rows))
    supplies.push(Supply {
      stock: rows.last()?.likely_stock() else 0,
      rate: history.observed.total(),
      fallbacks: fallbacks[position],
    })

    tails.push(Tail.of(rows, today))
    habits.push(Habit.of(events, rows, history.observed))
    histories.push(history)
  }

  stand_ins.allow_for_standing_in(
    edit supplies,
    edit histories,
    fallbacks,
    tails,
    habits,
    roster,
    today,
    position => own_rows(state, items[position].0, roster, today),
  )

  surveyed = List.filled_by(items.size, i => Surveyed {
    code: items[i].0,
    item: items[i].1,
    book_stock: books[i].stock,
    last_count: books[i].last_count,
    is_held: state.held_since(items[i].0) is not none,
    supply: supplies[i],
    history: histories[i],
    doubts: doubts.of_rate(supplies[i].rate, histories[i]) + books[i].doubts,
  })

  prove every i in 0..surveyed.size {
    surveyed[i].supply.fallbacks == fallbacks[i] and surveyed[i].history == histories[i]
  }

  prove every i in 0..surveyed.size {
    if own_use.is_fallback(fallbacks, i) {
      any other in surveyed { other.leads_to(i) }
    }
  }

  prove every i in 0..surveyed.size {
    if stand_ins.was_needed(i, tails[i].counted, fallbacks, histories) {
      own_use.is_fallback(fallbacks, i) and any other in surveyed {
        other.leads_to(i) and any day: Int {
          day > tails[i].counted and other.history.was_unavailable(day)
        }
      }
    }
  }

  surveyed
}

// Returns an item's daily rows, with the same days unavailable as in a survey.
pub fn rows_of(state: State, code: Str, roster: Roster, today: Day) -> List<Row> {
  claim daily.is_spread(
    result,
    ledger.periods(ledger.opened(state.events(code))),
    ledger.opened(state.events(code)),
  )
  claim daily.is_carried_forward(result)

  rows = own_rows(state, code, roster, today)
  if not state.is_substitute(code) { return rows }

  surveyed = survey(state, roster, today, family: catalog.family(state.links(), code))
  found = surveyed.first_where(it => it.code == code) else panic("an item is in its own family")
  found.history.marked(rows)
}

fn numbered_fallbacks(links: Links, codes: [Text]) -> List<List<Fallback>> {
  claim result.size == codes.size

  var positions = Map<Text, Size>()
  for position, code in codes { positions[code] = position }
  codes.map(code => {
    found = catalog.fallbacks(links, code) else panic("the rules keep substitutes valid")
    found.map(it => {
      item = positions.get(it.item) else panic("a fallback is in the catalog")
      Fallback { item, ratio: it.ratio }
    })
  })
}
