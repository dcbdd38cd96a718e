// These tests break rules in `State.rules` on purpose, so that it's noticed if one is weakened.
import ./samples { hold_of }

fn key(code: Str, id: Int) -> EntryKey { (code, Moment.epoch(), "{id}") }

fn issue() -> Entry {
  Entry { kind: :issue, quantity: 1, note: "", posted_by: "ann" }
}

fn voided() -> Entry { Entry { ..issue(), voided_by: "ann" } }

// Returns whether the rules allow this edit of a State in which milk has an entry and a voided one,
// and jam is on its second hold.
fn is_allowed(make_edit: fn(edit State)) -> Bool {
  var before = State {}
  before.items.put("milk", Item { name: "Milk", unit: "L" })
  before.entries.put(key("milk", 0), issue())
  before.entries.put(key("milk", 1), voided())
  before.items.put("jam", Item { name: "Jam", unit: "kg" })
  before.holds.put(("jam", 0), hold_of(1, 2))
  before.holds.put(("jam", 1), hold_of(3, none))
  var after = copy before, tx = saved_state.fake_tx("ann", Moment.epoch())
  make_edit(edit after)
  saved_state.run_rules(before, after, edit tx)
  tx.broken_rule is none
}

test "an entry is never removed or rewritten, only voided once" {
  expect is_allowed(state => state.entries.put(key("milk", 0), voided()))
  expect not is_allowed(state => state.entries.put(key("milk", 1), issue()))
  expect not is_allowed(state => state.entries.put(key("milk", 0), Entry {
    ..voided(),
    quantity: 2,
  }))

  expect not is_allowed(state => state.entries.remove(key("milk", 0)))
}

test "entries have an item, which keeps its unit" {
  expect is_allowed(state => state.items.put("milk", Item { name: "Fresh milk", unit: "L" }))
  expect not is_allowed(state => state.items.put("milk", Item { name: "Milk", unit: "mL" }))
  expect not is_allowed(state => state.items.remove("milk"))
  expect not is_allowed(state => state.entries.put(key("tea", 2), issue()))
}

test "holds have an item, follow each other, and only change by a release" {
  expect is_allowed(state => state.holds.put(("milk", 0), hold_of(1, none)))
  expect not is_allowed(state => state.holds.put(("tea", 0), hold_of(1, none)))
  expect not is_allowed(state => state.items.remove("jam"))

  expect is_allowed(state => state.holds.put(("jam", 1), hold_of(3, 4)))
  expect not is_allowed(state => state.holds.put(("jam", 1), hold_of(2, 4)))
  expect not is_allowed(state => state.holds.put(("jam", 0), hold_of(1, 3)))
  expect not is_allowed(state => state.holds.put(("jam", 2), hold_of(5, none)))
  expect not is_allowed(state => state.holds.remove(("jam", 1)))
}

test "items and entries have quotas" {
  tea = Item { name: "Tea", unit: "kg" }
  expect is_allowed(state => for i in 2..2_000 { state.items.put("{i}", tea) })
  expect not is_allowed(state => for i in 2..2_001 { state.items.put("{i}", tea) })
  expect is_allowed(state => for i in 2..100_000 { state.entries.put(key("milk", i), issue()) })
  expect not is_allowed(state => for i in 2..100_001 { state.entries.put(key("milk", i), issue()) })
}

test "nobody leaves who hasn't arrived" {
  movement = Movement { kind: each(Direction.all), people: 1, note: "", posted_by: "ann" }
  is_saved = is_allowed(state => state.movements.put((time.date(Moment.epoch()), "1"), movement))
  expect is_saved == (movement.kind is :arrival)
}

test "movements have a quota" {
  arrival = Movement { kind: :arrival, people: 1, note: "", posted_by: "ann" }
  departure = Movement { ..arrival, kind: :departure }
  count = each(20_000, 20_001)
  var before = State {}, tx = saved_state.fake_tx("ann", Moment.epoch())
  for i in 1..count {
    before.movements.put(
      (time.date(Moment.epoch()), "{i}"),
      if i % 2 == 1 { arrival } else { departure },
    )
  }

  var after = copy before
  after.movements.put((time.date(Moment.epoch()), "0"), arrival)
  saved_state.run_rules(before, after, edit tx)
  expect (tx.broken_rule is none) == (count == 20_000)
}
