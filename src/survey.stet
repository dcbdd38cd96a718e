// Gathers what the projection needs to know about every item from the stored data.
import ./calendar { Day }
import ./catalog { Item, Links }
import ./daily { Row }
import ./doubts { Doubt }
import ./estimate { Estimate }
import ./history { History }
import ./hold { Hold }
import ./ledger { Event }
import ./likely { likely_rows }
import ./projection { Fallback, Supply }
import ./roster { Roster }
import ./shelf { Amount }
import ./stand_ins
import ./state { State }
import ./tail
import ./usage

pub data Surveyed { code: Text, item: Item, is_held: Bool, books: Books, estimate: Estimate }

// What to project from today on, in which a planned rate replaces the learned one. Nobody knows
// when a hold will end, so it has no held stock.
pub fn Surveyed.supply(self) -> Supply {
  Supply {
    stock: @estimate.stock - @held(),
    rate: if @item.planned_per_person_day is some(rate) { rate.units } else { @estimate.rate },
    fallbacks: @estimate.fallbacks,
  }
}

pub fn Surveyed.held(self) -> Amount {
  if @is_held { @estimate.stock } else { 0 }
}

pub fn Surveyed.has_known_use(self) -> Bool {
  @estimate.rate > 0 or @item.planned_per_person_day is not none
}

pub fn Surveyed.doubts(self) -> List<Doubt> {
  doubts.of_rate(@estimate.rate, @estimate.history) + @books.doubts
}

// An item's entries and holds, and the days that they give before any standing in.
data Records { events: List<Event>, holds: List<Hold>, rows: List<Row> }

fn Records.of(state: State, code: Str, roster: Roster, today: Day) -> Records {
  (events, holds) = (state.events(code), state.holds_of(code))
  rows = likely_rows(events, roster, today, holds)
  Records { events, holds, rows }
}

fn own_rows(state: State, code: Str, roster: Roster, today: Day) -> List<Row> {
  Records.of(state, code, roster, today).rows
}

// What's reported of an item's own books, which standing in doesn't change.
pub type Books { pub readonly stock: Int, pub readonly last_count: Moment?, doubts: List<Doubt> }

fn Books.of(records: Records) -> Books {
  Books {
    stock: records.rows.last()?.closing else 0,
    last_count: records.events.last_where(event => event.kind is :count)?.at,
    doubts: doubts.of_books(records.events, records.holds, records.rows),
  }
}

// The items are in order of code, and their fallbacks are positions in the same list. One family
// can be surveyed by itself, with the same results.
pub fn survey(
  state: State,
  roster: Roster,
  today: Day,
  family: Set<Text>? = none,
) -> List<Surveyed> {
  claim if family is none {
    result.size == state.items.entries().size
      and every i, it in result { it.code == state.items.entries()[i].0 }
  }

  claim every it in result { it.is_held == (state.held_since(it.code) is not none) }

  // An item is as its own books have it, unless something leads to it. Even then only its rate may
  // differ, unless something that leads to it has been unavailable since its last count.
  claim every i, it in result {
    rows = own_rows(state, it.code, roster, today)
    stock = rows.last()?.likely_stock() else 0
    it.estimate.stock <= stock
      and (it.estimate.rate == usage.learn(rows, today).total() or is_fallback(result, i))
      and ((it.estimate.stock == stock and it.estimate.history == History.of(rows, today))
        or was_needed_after(result, i, tail.last_count_day(rows, today)))
  }

  var items = state.items.all().to_list()
  if family is some(members) { items.retain(((code, _)) => members.has(code)) }
  codes = items.map(((code, _)) => copy code)
  var (books, estimates) = read_books(state, codes, roster, today)
  stand_ins.allow_for_standing_in(
    edit estimates,
    roster,
    today,
    at => own_rows(state, codes[at], roster, today),
  )

  spec allowed = estimates
  var surveyed = List<Surveyed>()
  for at, estimate in take estimates {
    invariant surveyed.size == at and every i in 0..at {
      surveyed[i].estimate == allowed[i] and surveyed[i].code == codes[i]
    }

    (code, item) = items[at]
    is_held = state.held_since(code) is not none
    surveyed.push(Surveyed { code, item, is_held, books: books[at], estimate })
  }

  surveyed
}

spec fn is_fallback(items: [Surveyed], item: Int) -> Bool {
  any other in items { other.estimate.leads_to(item) }
}

// Whether something that leads to an item was unavailable on a day after `counted`.
spec fn was_needed_after(items: [Surveyed], item: Int, counted: Int) -> Bool {
  any other in items {
    other.estimate.leads_to(item) and any day: Int {
      day > counted and other.estimate.history.was_unavailable(day)
    }
  }
}

// Goes through the items one at a time, since all of their rows are too large to hold at once.
fn read_books(
  state: State,
  codes: [Text],
  roster: Roster,
  today: Day,
) -> (List<Books>, List<Estimate>) {
  claim result.0.size == result.1.size == codes.size
  claim every at, it in result.1 {
    rows = own_rows(state, codes[at], roster, today)
    it.stock == (rows.last()?.likely_stock() else 0)
      and it.history == History.of(rows, today)
      and it.history.observed == usage.learn(rows, today)
      and it.tail.counted == tail.last_count_day(rows, today)
  }

  fallbacks = numbered_fallbacks(state.links(), codes)
  var books = List<Books>(), estimates = List<Estimate>()
  for at, code in codes {
    records = Records.of(state, code, roster, today)
    books.push(Books.of(records))
    estimates.push(Estimate.of(records.events, records.rows, fallbacks[at], today))
  }

  (books, estimates)
}

// Returns an item's daily rows with standing in allowed for, so that the same days are unavailable
// as in a survey.
pub fn surveyed_rows(state: State, code: Str, roster: Roster, today: Day) -> List<Row> {
  claim daily.is_spread(
    result,
    ledger.periods(ledger.opened(state.events(code))),
    ledger.opened(state.events(code)),
  )
  claim daily.is_carried_forward(result)

  rows = own_rows(state, code, roster, today)
  if not state.is_substitute(code) { return rows }

  surveyed = survey(state, roster, today, family: catalog.family(state.links(), code))
  found = surveyed.first_where(it => it.code == code) else panic("an item is in its own family")
  found.estimate.history.marked(rows)
}

fn numbered_fallbacks(links: Links, codes: [Text]) -> List<List<Fallback>> {
  claim result.size == codes.size

  var positions = Map<Text, Size>()
  for position, code in codes { positions[code] = position }
  codes.map(code => {
    found = catalog.fallbacks(links, code) else panic("the rules keep substitutes valid")
    found.map(it => {
      item = positions.get(it.item) else panic("a fallback is in the catalog")
      Fallback { item, ratio: it.ratio }
    })
  })
}
