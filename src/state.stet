// The stored data, and the rules that every change to it has to follow.
import time
import server/saved_state { Tx }
import server/store
import ./amounts { Quantity }
import ./calendar
import ./catalog { Item, Links }
import ./hold { Hold }
import ./ledger { Event, Kind }
import ./roster { Change, Roster, max_people }

const max_items = 2_000
const max_entries = 2_000_000
const max_entries_per_item = 100_000
const max_movements = 20_000

pub type Note = Text where it.size <= 500

// An entry's item, when it happened, and its id. Ids rise, so entries with the same time are in
// the order that they were posted.
pub type EntryKey = (Text, Moment, Text)

pub data Entry {
  kind: Kind,
  quantity: Quantity,
  note: Note,
  posted_by: Text,
  voided_by: Text? = none,
}

pub data EntryIndexes { pub id: store.Index<Text> }

EntryIndexes is store.Indexes<EntryKey, Entry> {
  fn add_keys(edit self, key: EntryKey, _entry: Entry) { @id.add_unique(key.2) }
}

pub type Direction = arrival | departure
pub type Party = Int where 1 <= it <= max_people
pub type MovementKey = (time.Date, Text)  // its date and its id

pub data Movement { kind: Direction, people: Party, note: Note, posted_by: Text }

pub data MovementIndexes { pub id: store.Index<Text> }

MovementIndexes is store.Indexes<MovementKey, Movement> {
  fn add_keys(edit self, key: MovementKey, _movement: Movement) { @id.add_unique(key.1) }
}

pub type HoldKey = (Text, Int)  // its item, and how many holds that had before it

pub type State {
  pub items: store.Table<Text, Item> = store.Table(),  // by code
  pub entries: store.Table<EntryKey, Entry, store.InMemory, EntryIndexes> = store.Table(),
  pub movements: store.Table<MovementKey, Movement, store.InMemory, MovementIndexes> =
    store.Table(),
  pub holds: store.Table<HoldKey, Hold> = store.Table(),
  pub ship: time.Date? = none,  // when the next one comes
}

pub State is store.Tables

pub const database = saved_state.Database<State>.new()

pub fn State.links(self) -> Links {
  var links = Links()
  for row in @items.all() { links[row.key()] = row.value().substitutes }
  links
}

pub fn State.is_substitute(self, code: Str) -> Bool {
  for row in @items.all() {
    if row.value().substitutes.any(it => it.item == code) { return true }
  }

  false
}

// Returns an item's entries that haven't been voided, in order of time.
pub fn State.events(self, code: Str) -> List<Event> {
  var events = List<Event>()
  for row in @entries.all().under(code) {
    entry = row.value()
    if entry.voided_by is not none { continue }
    at = row.key().1
    events.push(Event {
      at,
      day: calendar.day_of(at),
      kind: entry.kind,
      quantity: entry.quantity.units,
    })
  }

  events
}

pub fn State.holds_of(self, code: Str) -> List<Hold> { @holds.all().under(code).values() }

pub fn State.latest_hold(self, code: Str) -> Hold? {
  @holds.get((code, @holds.count_under(code) - 1))
}

// Returns none unless the item is on hold.
pub fn State.held_since(self, code: Str) -> Moment? {
  latest = try @latest_hold(code)
  if latest.until is none { latest.since } else { none }
}

// Returns none if the movements don't add up, which they only can partway through a change.
pub fn State.try_roster(self) -> Roster? {
  var changes = List<Change>()
  for row in @movements.all() {
    movement = row.value()
    people = match movement.kind {
      :arrival => Int(movement.people)
      :departure => -movement.people
    }

    changes.push(Change { day: row.key().0.day_number(), people })
  }

  Roster.of(changes)
}

pub fn State.roster(self) -> Roster { @try_roster() else panic("the rules keep the roster valid") }

pub State is saved_state.Stored {
  // A rule with a message is one that a request may break, which gets 409 and that text.
  fn rules(before: State, after: State, edit tx: Tx) {
    // A new table won't compile until it's listed here.
    State { items, entries, movements, holds, ship: _ } = after

    only_voided = entries.all_changes(before.entries, (_, old_entry, new_entry) => {
      was = old_entry else return true
      now = new_entry else return false
      was.voided_by is none and now == Entry { ..was, voided_by: now.voided_by }
    })

    kept_only_voided =
      tx.keeps_rule("an entry is never removed or rewritten, only voided once", only_voided)
    proved require kept_only_voided

    has_item = entries.all_changes(before.entries, ((code, _, _), _, _) => items.has(code))
    tx.guard_rule("an entry is for a known item", has_item)

    keeps_meaning = items.all_changes(before.items, (code, old_item, new_item) => {
      old_item is none or old_item?.unit == new_item?.unit or entries.count_under(code) == 0
    })

    tx.guard_rule(
      "an item with entries stays, and keeps its unit",
      keeps_meaning,
      message: "An item with entries can't be removed or change its unit.",
    )

    tx.guard_rule(
      "a hold is for a known item",
      holds.all_changes(
        before.holds,
        ((code, _), _, new_hold) => new_hold is none or items.has(code),
      )
        and items.all_changes(
          before.items,
          (code, _, _) => items.has(code) or holds.count_under(code) == 0,
        ),
    )

    in_order = holds.all_changes(before.holds, ((code, number), old_hold, new_hold) => {
      now = new_hold else return not items.has(code)
      if old_hold is some(was) { return was.until is none and now.since == was.since }
      number == 0 or (holds.get((code, number - 1)) is some(last) and last.is_over_by(now.since))
    })

    tx.guard_rule("an item's holds follow each other, and only change by a release", in_order)

    same_links = items.all_changes(before.items, (_, old_item, new_item) => {
      item = new_item else return false
      item.substitutes == (old_item?.substitutes else [])
    })

    tx.guard_rule(
      "every item's substitutes can be followed",
      same_links or can_follow(after.links()),
      message: "A substitute isn't in the catalog, or a chain is too long or its ratio too extreme.",
    )

    tx.guard_rule(
      "items are within quota",
      items.size() <= max_items,
      message: "There are too many items.",
    )

    has_room = entries.all_changes(before.entries, ((code, _, _), _, _) => {
      entries.size() <= max_entries and entries.count_under(code) <= max_entries_per_item
    })

    tx.guard_rule("entries are within quota", has_room, message: "There are too many entries.")

    adds_up = movements.all_changes(before.movements, (_, _, _) => after.try_roster() is not none)
    kept_adds_up = tx.keeps_rule("every day has a possible number of people", adds_up)
    proved require kept_adds_up

    tx.guard_rule(
      "movements are within quota",
      movements.size() <= max_movements,
      message: "There are too many movements.",
    )
  }
}

fn can_follow(links: Links) -> Bool {
  links.all((code, _) => catalog.fallbacks(links, code) is not none)
}
