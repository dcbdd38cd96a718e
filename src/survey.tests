// These tests go all the way from stored entries to the rates and stocks that the report projects.
import ./amounts { Quantity }
import ./catalog { KeepsDays, MaxPacks, Pack, PlannedRate, Ratio, Substitute }
import ./hold { Hold }
import ./ledger { Event }
import ./samples {
  QuarterDays, Small, Step, event, events_of, hold_of, holds_of, issues, roster_of,
}
import ./state { Entry }

// An item's entries, substitutes and holds. Its code is its position in a list.
data Stocked { events: List<Event>, substitutes: List<(Size, Ratio)> = [], holds: List<Hold> = [] }

fn state_of(items: [Stocked]) -> State {
  var state = State {}
  for code, item in items {
    substitutes = item.substitutes.map(((to, ratio)) => Substitute { item: "{to}", ratio })
    state.items.put("{code}", Item { name: "Milk", unit: "L", substitutes })
    for number, hold in item.holds { state.holds.put(("{code}", number), hold) }
    for id, it in item.events {
      entry = Entry {
        kind: it.kind,
        quantity: Quantity.units(it.quantity),
        note: "",
        posted_by: "",
      }

      state.entries.put(("{code}", it.at, id.zero_pad(6)), entry)
    }
  }

  state
}

fn estimates_of(items: [Stocked], roster: Roster, today: Day) -> List<Estimate> {
  survey(state_of(items), roster, today).map(it => copy it.estimate)
}

// Returns each item's rate in billionths.
fn rates_of(items: [Stocked], roster: Roster, today: Day) -> List<i128> {
  estimates_of(items, roster, today).map(it => i128(it.rate))
}

// In thousandths for each of ten people and each day.
fn use_of(events: [Event], today: Day) -> i128 {
  rates_of([Stocked { events: copy events }], roster_of([(0, 10)]), today)[0] / 1_000_000
}

// README.md gives this limit. A shelf that emptied on day 30 and one that emptied on day 90 have
// the same entries, if both are first counted on day 90.
test "a shelf that emptied on an unknown day is taken to have lasted until it was counted" {
  (full, empty) = (event(0, :count, 300_000), event(90, :count, 0))
  expect use_of([full, empty], 100) == 333

  // A count of 0 that's dated when it ran out puts that right.
  expect use_of([full, event(30, :count, 0), empty], 100) == 1_000

  // So does any period in which it didn't run out, before or after.
  expect use_of([full, event(5, :count, 250_000), empty], 100) == 1_000
  refilled = [event(90, :receipt, 200_000), event(95, :count, 150_000)]
  expect use_of([full, empty] + refilled, 100) == 1_000
}

type Pause = Int where 1 <= it <= 40

// Three items that stand in for each other are all counted empty on one day, and their books go on
// after a pause.
fn rates_after_pause(before: [List<Step>], after: [List<Step>], pause: Int) -> List<i128> {
  emptied = before.map(steps => Int(events_of(steps).last()?.day else 0)).max() else 0
  resumed = emptied + 1 + pause
  items = List.filled_by(3, i => Stocked {
    events: events_of(before[i])
      + [event(emptied, :count, 0)]
      + events_of(after[i]).map(it => event(resumed + it.day, it.kind, it.quantity)),
    substitutes: [((i + 1) % 3, if i == 0 { 2 } else { 0.5 })],
  })

  today = resumed + (after.map(steps => Int(events_of(steps).last()?.day else 0)).max() else 0)
  rates_of(items, roster_of([(0, 2), (emptied, 3), (resumed + 2, -4)]), today + 2)
}

test "days that the entries show to be empty change no rate, wherever they fall" (
  before: [List<Step>; 3],
  after: [List<Step>; 3],
  pause: Pause,
) {
  expect rates_after_pause(before, after, pause) == rates_after_pause(before, after, 0)
}

// What each person wants each day. Only the first part is written down when it's taken.
data Appetite { issued: Few, unwritten: Few }

fn Appetite.total(self) -> Int { @issued + @unwritten }

// What's really on a shelf, beside the entries that are posted about it.
data RealShelf {
  appetite: Appetite,
  stock: Int = 0,
  events: List<Event> = [],
  empty_days: List<Int> = [],  // Somebody went without.
}

// Serves as many of the people as it can, and returns how many go without.
fn RealShelf.serve(edit self, day: Int, people: Int, appetite: Appetite, ratio: Int = 1) -> Int {
  served = min(people, @stock / (appetite.total() * ratio))
  issued = served * appetite.issued * ratio
  if issued > 0 { @events.push(event(day, :issue, issued)) }
  @stock -= served * appetite.total() * ratio
  if served < people {
    @stock = 0  // The dregs go too.
    @empty_days.push(day)
  }

  people - served
}

// The least that each person is shown to want by those of the days that are `usable`, in
// billionths. Issues show on any day with stock, and the rest only in a whole period of such days.
fn RealShelf.evident_rate(self, usable: [Int]) -> i128 {
  whole_days = usable.filter(day => not @empty_days.has(day))
  counts = @events.filter(it => it.kind is :count).map(it => Int(it.day))
  for at in 1..counts.size {
    if whole_days.count(day => counts[at - 1] < day <= counts[at]) == counts[at] - counts[at - 1] {
      return @appetite.total() * 1_000_000
    }
  }

  if whole_days.is_empty() { 0 } else { @appetite.issued * 1_000_000 }
}

type Few = Int where 0 <= it <= 5
type Days = Int where 1 <= it <= 12
type Crew = Int where 1 <= it <= 4

// Each begins with a delivery to each shelf, and may end with a count of it.
data Leg { days: Days, people: Crew, crates: [Few; 2], is_counted: [Bool; 2] }

// Runs shelves of milk and powder, which begin empty and end with a count. Those who find no milk
// take twice as much powder.
fn live_through(legs: [Leg], appetites: [Appetite]) -> (List<RealShelf>, Roster) {
  var shelves = appetites.map(appetite => RealShelf { appetite, events: [event(0, :count, 0)] })
  var moves = List<(Int, Int)>(), day = 0, people = 0
  for at, leg in legs {
    moves.push((day + 1, leg.people - people))
    people = leg.people
    for i, edit shelf in shelves {
      shelf.stock += leg.crates[i] * 60
      if leg.crates[i] > 0 { shelf.events.push(event(day, :receipt, leg.crates[i] * 60)) }
    }

    for _ in 0..leg.days {
      day += 1
      without_milk = shelves[0].serve(day, people, appetites[0])
      _ = shelves[1].serve(day, people, appetites[1])
      _ = shelves[1].serve(day, without_milk, appetites[0], ratio: 2)
    }

    for i, edit shelf in shelves {
      if leg.is_counted[i] or at == legs.size - 1 {
        shelf.events.push(event(day, :count, shelf.stock))
      }
    }
  }

  (shelves, roster_of(moves))
}

test "a station that runs out from the start never learns less than its entries show" (
  appetites: [Appetite; 2],
  legs: List<Leg>,
) {
  if appetites.any(it => it.total() == 0) { return }
  (shelves, roster) = live_through(legs, appetites)
  today = legs.sum(leg => Int(leg.days)) + 1
  tables = shelves.map(shelf => likely_rows(shelf.events, roster, today))
  for i, shelf in shelves {
    expect shelf.empty_days.all(day => tables[i][day].is_unavailable)
  }

  milk = Stocked { events: shelves[0].events, substitutes: [(1, 2)] }
  learned = rates_of([milk, Stocked { events: shelves[1].events }], roster, today)
  days = List.filled_by(today - 1, i => i + 1)
  expect learned[0] >= shelves[0].evident_rate(days)
  expect learned[1]
    >= shelves[1].evident_rate(days.filter(day => not tables[0][day].is_unavailable))

  // Lost dregs make the milk look more wanted than it is, so that much more of the powder's use
  // looks like standing in. The projection passes it back.
  overstated = max(learned[0] - appetites[0].total() * 1_000_000, 0)
  expect learned[1] + 2 * overstated >= shelves[1].evident_rate(days)
}

// The powder's own 3 are all written down. What milk's drinkers took is in its losses, which are
// thinned to 1 by days when it may have been empty.
test "a substitute that has only been seen standing in keeps the use that its issues show" {
  legs = [
    Leg { days: 6, people: 4, crates: [0, 1], is_counted: [false, false] },
    Leg { days: 1, people: 1, crates: [1, 0], is_counted: [false, false] },
  ]

  appetites = [Appetite { issued: 0, unwritten: 1 }, Appetite { issued: 3, unwritten: 0 }]
  (shelves, roster) = live_through(legs, appetites)
  milk = Stocked { events: shelves[0].events, substitutes: [(1, 2)] }
  expect rates_of([milk, Stocked { events: shelves[1].events }], roster, 8)
    == [1_000_000, 4_000_000]
}

type Miscount = Int where -400 <= it <= 400
type Legs = List<(Leg, Miscount)> where 1 <= it.size <= 20

// Each leg ends with a count that's off by its miscount, apart from the last. The shelf would last
// through any leg even if the worst miscount were a day's usual loss.
fn miscounted_books(legs: Legs, appetite: Appetite) -> (List<Event>, Roster) {
  var shelf = RealShelf { appetite, stock: 60_000, events: [event(0, :count, 60_000)] }
  var moves = List<(Int, Int)>(), day = 0, people = 0
  for at, (leg, miscount) in legs {
    moves.push((day + 1, leg.people - people))
    people = leg.people
    for _ in 0..leg.days {
      day += 1
      _ = shelf.serve(day, people, appetite)
    }

    shelf.events.push(
      event(day, :count, shelf.stock + if at < legs.size - 1 { miscount } else { 0 })
    )
  }

  (shelf.events, roster_of(moves))
}

test "small counting errors that a later count puts right change no rate or likely stock" (
  appetite: Appetite,
  legs: Legs,
) {
  if appetite.total() == 0 { return }
  (events, roster) = miscounted_books(legs, appetite)
  last = events[events.size - 1]
  estimate = estimates_of([Stocked { events }], roster, last.day + 1)[0]
  expect estimate.rate == appetite.total() * 1_000_000
  expect estimate.stock == last.quantity - appetite.unwritten * roster.people_on(last.day)
}

// README.md gives this limit. The 417 that seem to go on day 13 would have emptied the first leg.
test "a miscount is learned as use if that much use would have emptied the shelf" {
  counts = [(0, 20_000), (12, 20_299), (13, 19_882), (14, 19_950)]
  events = counts.map(((day, quantity)) => event(day, :count, quantity))
  expect rates_of([Stocked { events }], roster_of([(1, 4), (13, -3)]), 15) == [174_500_000]
}

type Surplus = Int where 1 <= it <= 20_000

// The powder's books may begin late, and it has plenty. What it loses is found by a count on the
// day before its last.
test "a surplus never raises a substitute's rate, and changes none with no loss to cancel" (
  drawn: [Drawn; 4],
  start: Small,
  days: Pause,
  appetite: Appetite,
  surplus: Surplus,
) {
  var (items, last_day) = drawn_station(drawn)
  end = start + days + 1
  left = 100_000 - appetite.total() * days
  powder = [event(start, :count, 100_000)]
    + issues(start + 1, end - 1, appetite.issued)
    + [event(end - 1, :count, left)]
  (roster, today) = (roster_of([(0, 1)]), max(last_day, end) + 1)
  items[0] = Stocked { events: powder + [event(end, :count, left)] }
  agreed = rates_of(items, roster, today)[0]
  items[0] = Stocked { events: powder + [event(end, :count, left + surplus)] }
  found = rates_of(items, roster, today)[0]
  expect found <= agreed
  if appetite.unwritten == 0 { expect found == agreed }
}

type Position = Int where 0 <= it <= 3
type Doubling = Int where 0 <= it <= 2

// An item that's only ever counted. Each link is a substitute, at a ratio of 0.5, 1 or 2.
data Counted { use: Few, stock: Small, links: List<(Position, Doubling)> }

fn Counted.stocked(self, position: Int) -> Stocked {
  var substitutes = List<(Size, Ratio)>()
  for (to, doubling) in @links {
    if to != position and not substitutes.any(it => it.0 == to) {
      substitutes.push((to, Ratio.units(500_000 << doubling)))
    }
  }

  unit = 1 << 14  // so that no halving has to be rounded
  counts = [event(0, :count, (@stock + @use) * unit), event(1, :count, @stock * unit)]
  Stocked { events: counts, substitutes }
}

test "if nothing is posted, a later report starts from just what an earlier one foresaw" (
  counted: [Counted; 4],
  wait: Pause,
) {
  items = List.filled_by(4, i => counted[i].stocked(i))
  roster = roster_of([(0, 1), (4, 2), (7, -3), (9, 1)])
  earlier = survey(state_of(items), roster, 1).map(it => it.supply())
  foreseen = projection.project(earlier, 2, List.filled_by(wait, i => roster.people_on(2 + i)))
  for i, later in survey(state_of(items), roster, 1 + wait) {
    expect later.supply() == Supply { ..earlier[i], stock: foreseen[i].shelf.left }
  }
}

test "if nothing is posted during a hold, a later report starts from what an earlier one foresaw" (
  counted: [Counted; 4],
  is_held: [Bool; 4],
  wait: Pause,
) {
  items = List.filled_by(4, i => Stocked {
    ..counted[i].stocked(i),
    holds: if is_held[i] { [hold_of(48, none)] } else { [] },
  })

  (state, roster) = (state_of(items), roster_of([(0, 1), (4, 2), (7, -3), (9, 1)]))
  earlier = survey(state, roster, 1)
  people = List.filled_by(wait, i => roster.people_on(2 + i))
  foreseen = projection.project(earlier.map(it => it.supply()), 2, people)
  for i, later in survey(state, roster, 1 + wait) {
    (was, now) = (earlier[i].estimate, later.estimate)
    expect now.rate == was.rate and now.fallbacks == was.fallbacks
    expect now.stock == if is_held[i] { was.stock } else { foreseen[i].shelf.left }
  }
}

// An item that's counted on days 0 and 4 and issued in between, and then has nothing posted.
data Abandoned { counted: Counted, issued: Few }

fn Abandoned.stocked(self, position: Int) -> Stocked {
  left = @counted.stock * 1_000
  opening = left + 4 * (@counted.use + @issued) * 100
  events = [event(0, :count, opening)] + issues(1, 4, @issued * 100) + [event(4, :count, left)]
  Stocked { ..@counted.stocked(position), events }
}

test "while nothing is posted, an empty shelf stays so and its rate doesn't fall" (
  abandoned: [Abandoned; 4],
  waits: [Pause; 3],
) {
  items = List.filled_by(4, i => abandoned[i].stocked(i))
  roster = roster_of([(0, 1), (5, 4), (30, 3), (50, -5)])
  var today = 4, earlier = estimates_of(items, roster, 5)
  for wait in waits {
    today += wait
    later = estimates_of(items, roster, today)
    for i, estimate in earlier {
      if estimate.stock == 0 {
        expect later[i].stock == 0 and later[i].rate >= estimate.rate
      }
    }

    earlier = later
  }
}

// An item that's counted on days 0 and 2, and then has any entries at all. It may have holds.
data Drawn { counted: Counted, steps: List<Step>, waits: List<QuarterDays>? }

// Returns the items, and the day of their last entry.
fn drawn_station(drawn: [Drawn]) -> (List<Stocked>, Day) {
  items = List.filled_by(drawn.size, i => {
    Drawn { counted, steps, waits } = drawn[i]
    left = counted.stock * 4
    events = [event(0, :count, left + 2 * counted.use), event(2, :count, left)][..]
      + events_of(steps).map(it => event(it.day + 2, it.kind, it.quantity))
    Stocked { ..counted.stocked(i), events, holds: holds_of(waits else []) }
  })

  (items, items.map(it => it.events[it.events.size - 1].day).max() else 0)
}

test "an item's days are those that the report learns from, and end unavailable with no stock" (
  drawn: [Drawn; 4],
  wait: Pause,
) {
  (items, last_day) = drawn_station(drawn)
  (state, roster, today) = (state_of(items), roster_of([(0, 1), (5, 2)]), last_day + wait - 1)
  for it in survey(state, roster, today) {
    rows = surveyed_rows(state, it.code, roster, today)
    expect usage.learn(rows, today) == it.estimate.history.observed
    if it.estimate.stock == 0 { expect rows[rows.size - 1].is_unavailable }
  }
}

test "a substitute starts from its own books if nothing was unavailable since its last count" (
  drawn: [Drawn; 4],
  wait: Pause,
) {
  (items, last_day) = drawn_station(drawn)
  (state, roster, today) = (state_of(items), roster_of([(0, 1), (5, 2)]), last_day + wait - 1)
  estimates = estimates_of(items, roster, today)
  alone = estimates_of(items.map(it => Stocked { ..it, substitutes: [] }), roster, today)
  tables = List.filled_by(4, i => surveyed_rows(state, "{i}", roster, today))
  for i, item in items {
    counted = item.events.last_where(it => it.kind is :count)?.day else 0
    var is_wanted = false
    for other, estimate in estimates {
      was_unavailable = tables[other].any(row => row.is_unavailable and row.day > counted)
      if was_unavailable and estimate.fallbacks.any(it => it.item == i) { is_wanted = true }
    }

    if not is_wanted { expect estimates[i].stock == alone[i].stock }
  }
}

// The order goes by nothing of the past but the estimates, so it doesn't change either.
test "counting an unused item changes no other's rate, stock, days or doubts" (
  drawn: [Drawn; 4],
  unused: Position,
  days: [Small; 2],
  wait: Pause,
) {
  var (items, last_day) = drawn_station(drawn)
  (roster, today) = (roster_of([(0, 1), (5, 2)]), last_day + wait - 1)
  items[unused].events = []
  before = survey(state_of(items), roster, today)

  // Any stock that it has may stand in for another item, if there's one that leads to it.
  stock = if before.any(it => it.estimate.fallbacks.any(to => to.item == unused)) {
    0
  } else {
    drawn[unused].counted.stock
  }

  items[unused].events =
    days.map(day => event(day % (today + 1), :count, stock)).sorted_by(it => it.day)
  for i, it in survey(state_of(items), roster, today) {
    expect it.estimate.rate == before[i].estimate.rate
    if i != unused { expect it == before[i] }
  }
}

test "no setting changes an item's days, stock, learned rate or doubts" (
  drawn: [Drawn; 4],
  settings: [(PlannedRate?, Pack?, MaxPacks?, KeepsDays?); 4],
  wait: Pause,
) {
  (items, last_day) = drawn_station(drawn)
  (plain, roster, today) = (state_of(items), roster_of([(0, 1), (5, 2)]), last_day + wait - 1)
  before = survey(plain, roster, today)
  var state = copy plain
  for i, (planned_per_person_day, pack, max_packs, keeps_days) in settings {
    item = Item { ..before[i].item, planned_per_person_day, pack, max_packs, keeps_days }
    state.items.put("{i}", item)
  }

  for i, it in survey(state, roster, today) {
    expect it == Surveyed { ..before[i], item: it.item }
    expect surveyed_rows(state, it.code, roster, today)
      == surveyed_rows(plain, it.code, roster, today)
  }
}

fn Stocked.is_held_at(self, at: Moment) -> Bool {
  @holds.any(
    hold => hold.since <= at and (hold.until is none or hold.until is some(end) and at < end)
  )
}

// The doubts as README.md words them, from an item's periods and days. Drawn holds begin and end on
// quarter days.
fn plain_doubts(item: Stocked, rows: [Row], rate: i128, today: Day) -> List<Doubt> {
  events = ledger.opened(copy item.events)
  var was_used_on_hold = events.any(it => it.kind is :issue and item.is_held_at(it.at))
  available = rows.filter(row => not row.is_unavailable)
  var has_loss = false, has_full_period = false, has_large_surplus = false
  for period in ledger.periods(events) {
    (start, end) = (events[period.start].day, events[period.end].day)
    if period.unexplained > 0 { has_loss = true }
    for quarter in start * 4..end * 4 {
      is_held = item.is_held_at(Moment.from_seconds(quarter * 21_600))
      if is_held and period.unexplained > 0 { was_used_on_hold = true }
    }

    if -period.unexplained * 10 > events[period.end].quantity { has_large_surplus = true }
    if start != end and available.count(row => start < row.day <= end) == end - start {
      has_full_period = true
    }
  }

  spoiled = events.filter(it => it.kind is :spoilage).sum(it => it.quantity)
  issued = events.filter(it => it.kind is :issue).sum(it => it.quantity)
  Doubt.all.filter(doubt => match doubt {
    :no_whole_day => rate > 0 and not available.any(row => row.day < today and row.people > 0)
    :loss_unmeasured => has_loss and not has_full_period
    :large_surplus => has_large_surplus
    :spoilage => spoiled * 10 > issued
    :used_on_hold => was_used_on_hold
  })
}

test "the doubts agree with a plain version" (drawn: [Drawn; 4], arrival: Pause, wait: Pause) {
  (items, last_day) = drawn_station(drawn)
  (state, roster, today) = (state_of(items), roster_of([(arrival - 1, 2)]), last_day + wait - 1)
  for i, it in survey(state, roster, today) {
    rows = surveyed_rows(state, it.code, roster, today)
    expect it.doubts() == plain_doubts(items[i], rows, it.estimate.rate, today)
  }
}

test "a day when standing in had emptied the shelf isn't a whole one" {
  milk = Stocked { events: [event(0, :count, 900), event(1, :count, 0)], substitutes: [(1, 1)] }
  powder = [
    event(0, :count, 60),
    event(1, :count, 50),
    event(1, :issue, 50),
    event(1, :receipt, 50),
  ]
  state = state_of([milk, Stocked { events: powder }])
  expect survey(state, roster_of([(0, 1)]), 4)[1].doubts() == [:no_whole_day, :loss_unmeasured]
}

// What's likely left of some powder on day 20, when one person has been without milk since day 10.
fn powder_left(milk: [Event], powder: [Event]) -> i128 {
  items = [Stocked { events: copy milk, substitutes: [(1, 0.1)] }, Stocked { events: copy powder }]
  estimates_of(items, roster_of([(0, 1)]), 20)[1].stock
}

test "standing in goes unwritten as far as the substitute's own use does" {
  counted_milk: List<Event> = [event(0, :count, 1_000), event(5, :count, 500)]
  issued_milk = [event(0, :count, 1_000)] + issues(1, 10, 100)
  milk =
    each(counted_milk, counted_milk + [event(10, :count, 0), event(20, :count, 0)], issued_milk)
  full = [event(0, :count, 900)]
  expect powder_left(milk, full + [event(5, :count, 880)]) == 900 - 20 * 4 - 10 * 10
  expect powder_left(milk, full + issues(1, 10, 4) + issues(11, 20, 14)) == 900 - 20 * 4 - 10 * 10

  half_written = full + issues(1, 5, 2) + [event(5, :count, 880)] + issues(6, 10, 2)
  expect powder_left(milk, half_written + issues(11, 20, 2)) == 900 - 20 * 4 - 10 * 5

  // With no use of its own to go by, it's taken to be recorded as the milk was.
  expect powder_left(milk, full) == if milk == issued_milk { 900 } else { 800 }
}

test "a substitute's own issues since its count show how it's written down too" {
  milk = [event(0, :count, 1_000), event(5, :count, 500)]
  powder = [event(0, :count, 900), event(2, :count, 898), event(3, :issue, 81)]

  // Over days 1 to 9, a tenth of its use went unwritten, though all of it did between the counts.
  expect powder_left(milk, powder + issues(11, 20, 18)) == 898 - 81 - 180 - 18 - 10
}

test "with no use of its own, a substitute isn't charged for what its issues hold" {
  milk = [event(0, :count, 1_000), event(5, :count, 500)]
  (issued, left) = each((0, 800), (4, 804), (10, 810), (12, 792))
  expect powder_left(milk, [event(10, :count, 900)] + issues(11, 19, issued)) == left
}

test "standing in is only charged since the substitute's count, and while it had stock" {
  milk = [event(0, :count, 1_000), event(5, :count, 500)]
  expect powder_left(milk, [event(15, :count, 900)]) == 850
  expect powder_left(milk, [event(20, :count, 900)]) == 900
  expect powder_left(milk, [event(0, :count, 20), event(19, :receipt, 900)]) == 880
  expect powder_left(milk + [event(14, :receipt, 900)], [event(0, :count, 900)]) == 870
}

test "standing in that a count has shown isn't charged again as the substitute's own loss" {
  milk = [event(0, :count, 1_000), event(5, :count, 500)]
  expect powder_left(milk, [event(10, :count, 900), event(15, :count, 830)]) == 830 - 5 * 14
}

// What's likely left of 9,000 tins, which one person takes after milk and powder. The milk goes at
// 100 a day, and is gone after day 10.
fn tins_left(powder: [Event], today: Day) -> i128 {
  milk = Stocked {
    events: [event(0, :count, 1_000), event(5, :count, 500)],
    substitutes: [(1, 1), (2, 1)],
  }

  items = [milk, Stocked { events: copy powder }, Stocked { events: [event(0, :count, 9_000)] }]
  estimates_of(items, roster_of([(0, 1)]), today)[2].stock
}

test "the next substitute is charged for just the demand that a better one couldn't take" {
  expect tins_left([event(0, :count, 500), event(15, :count, 0)], 15) == 9_000
  expect tins_left([event(0, :count, 0), event(15, :count, 0)], 15) == 8_500
  expect tins_left([event(0, :count, 900), event(13, :spoilage, 700)], 15) == 8_700

  // Half of this powder's use is written down, so the 26 that are left to go missing cover 52.
  half_written = [event(0, :count, 70)] + issues(1, 5, 2) + [event(5, :count, 50)]
  expect tins_left(half_written + issues(6, 11, 2), 11) == 9_000 - 48
}

// One person's milk goes at 100 a day, and is gone after day 10. Their powder goes at 20 a day, and
// half of that is written down. Standing in takes the last of it on day 13.
fn milk_and_powder(later: [Event]) -> List<Stocked> {
  milk = [event(0, :count, 1_000), event(5, :count, 500)]
  powder = [event(0, :count, 350)] + issues(1, 10, 10) + [event(10, :count, 150)] + later
  [Stocked { events: milk, substitutes: [(1, 1)] }, Stocked { events: powder }]
}

test "the days before a delivery don't lower the rate of a shelf that standing in emptied" {
  day = each(14, 20)
  items = milk_and_powder([event(day, :receipt, 9_000)] + issues(day + 1, day + 8, 10))
  expect rates_of(items, roster_of([(0, 1)]), day + 9) == [100_000_000, 19_000_000]
}

test "an emptied substitute's demand passes on at the rate that it had" {
  var items = milk_and_powder([])
  items[1].substitutes = [(2, 1)]
  items.push(Stocked { events: [event(0, :count, 90_010), event(1, :count, 90_000)] })
  stocks = [100, 101].map(today => estimates_of(items, roster_of([(0, 1)]), today)[2].stock)
  expect 129 <= stocks[0] - stocks[1] <= 130  // 10 of its own, 100 for milk and 19.09 for powder
}

test "demand that went past an emptied substitute isn't learned as the next one's own" {
  var items = milk_and_powder([])
  items[0].substitutes.push((2, 1))
  items.push(Stocked { events: [event(0, :count, 9_000)] + issues(1, 12, 5) + issues(13, 20, 105) })
  expect rates_of(items, roster_of([(0, 1)]), 21)[2] == 5_000_000
}

test "what goes unwritten past an emptied substitute comes off the next, if some is written" {
  var items = milk_and_powder([])
  items[0].substitutes.push((2, 1))
  tins = [event(0, :count, 9_000)] + issues(1, 10, 5) + [event(10, :count, 8_900)]
  items.push(Stocked { events: tins + issues(11, 12, 5) + issues(13, 20, 55) })
  expect estimates_of(items, roster_of([(0, 1)]), 20)[2].stock == 8_900 - 10 * 10 - 8 * 100
}

test "a substitute that's still being issued isn't taken to have passed its own demand on" {
  var items = milk_and_powder(issues(11, 20, 10))
  items[1].substitutes = [(2, 1)]
  items.push(Stocked { events: [event(0, :count, 9_000)] + issues(1, 12, 5) + issues(13, 20, 155) })

  // Only the milk's 100 a day comes off the rise of 150.
  expect rates_of(items, roster_of([(0, 1)]), 21)[2] == 25_000_000
}

test "a substitute that stays empty after the item is back keeps its rate" {
  var items = milk_and_powder(issues(11, 12, 10))
  items[0].events.push(event(15, :receipt, 90_000))
  expect rates_of(items, roster_of([(0, 1)]), each(16, 60))[1] == 20_000_000
}

// Because of the third item, the powder has only been seen while it may have been standing in.
test "the day that emptied a substitute takes nothing off its rate on the day after" {
  powder = [event(0, :count, 3_600)] + issues(1, 4, 100) + [event(4, :count, 2_000)]
  milk = [event(0, :count, 1_200)] + issues(1, 4, 200) + [event(4, :count, 0)]
  items = [
    Stocked { events: powder },
    Stocked { events: milk, substitutes: [(0, 0.5)] },
    Stocked { events: issues(0, 4, 1), substitutes: [(0, 1)] },
  ]

  expect rates_of(items, roster_of([(0, 1), (5, 4)]), each(5, 6))[0] == 400_000_000
}

test "the largest use, ratio and population don't overflow while a substitute stands in" {
  most = 100_000_000_000
  milk = Stocked {
    events: List.filled(99_999, event(0, :receipt, most)) + [event(0, :count, 0)],
    substitutes: [(1, 1_000_000)],
  }

  powder = Stocked { events: [event(0, :count, most), event(9_000, :count, most)] }
  estimates = estimates_of([milk, powder], roster_of([(0, 1), (1, 9_999)]), 10_000)
  expect estimates.map(it => Int(it.stock)) == [0, 0]
}

fn evening_count(day: Int, quantity: Int) -> Event {
  count = event(day, :count, quantity)
  Event { ..count, at: count.at + 23h }
}

type Fate = stocked | milk_held | powder_held | both_held
data Stint { days: Days, fate: Fate, is_counted: [Bool; 3] }

// Two days on which nothing is held, and which end with a count of everything.
const usual_stint = Stint { days: 2, fate: :stocked, is_counted: [true; 3] }

type Quarters = Int where 0 <= it <= 4

// One person takes milk, or else twice as much powder, or else three times as much from tins, and
// no shelf runs out. Each item has its `own` use, and so many quarters of all that's taken from it
// are `written` down. Returns the items, what's really left of each, and the last day.
fn live_through_holds(
  stints: [Stint],
  own: [Int],
  written: [Quarters],
) -> (List<Stocked>, List<Int>, Day) {
  var items = List.filled(3, Stocked { events: [event(0, :count, 900_000_000)] })
  items[0].substitutes = [(1, 2)]
  items[1].substitutes = [(2, 3)]
  var stocks = List.filled(3, 900_000_000), day = 0
  for stint in stints {
    is_held = [
      stint.fate is :milk_held | :both_held,
      stint.fate is :powder_held | :both_held,
      false,
    ]
    var passed = 0
    for i, edit item in items {
      wanted = own[i] + passed * (i + 1)
      passed = if is_held[i] { wanted } else { 0 }
      if is_held[i] {
        item.holds.push(hold_of((day + 1) * 24, (day + 1 + stint.days) * 24))
      } else {
        stocks[i] -= wanted * stint.days
        if wanted * written[i] > 0 {
          item.events.append(issues(day + 1, day + stint.days, wanted * written[i] / 4))
        }
      }

      if stint.is_counted[i] { item.events.push(evening_count(day + stint.days, stocks[i])) }
    }

    day += stint.days
  }

  (items, stocks, day)
}

// Each item's use is either all written down or not at all.
test "holds never take an item's rate, or its substitutes', below the true one" (
  stints: List<Stint>,
  is_written: [Bool; 3],
) {
  own = [10, 4, 1]
  written: List<Quarters> = is_written.map(it => if it { 4 } else { 0 })
  (items, _, day) = live_through_holds([usual_stint] + stints + [usual_stint], own, written)
  for i, rate in rates_of(items, roster_of([(0, 1)]), day + 1) {
    truth = own[i] * 1_000_000
    expect rate >= truth

    // Otherwise a period may span both kinds of day, and some standing in is counted twice.
    if is_written[i] or stints.all(it => it.is_counted[i]) { expect rate < truth + 1_000 }
  }
}

// A substitute may have no use of its own here.
test "however much is written down, all that was really taken comes off likely stock" (
  stints: List<Stint>,
  uses: [Few; 2],
  written: Quarters,
) {
  own = [1_000, uses[0] * 400, uses[1] * 400]
  (items, stocks, day) = live_through_holds([usual_stint] + stints, own, [written; 3])
  for i, estimate in estimates_of(items, roster_of([(0, 1)]), day + 1) {
    truth = stocks[i] - own[i] * (4 - written) / 4  // Today's usual loss comes off too.
    expect estimate.stock <= truth + stints.size * 10

    // Otherwise a count may have found some standing in, and it's partly learned as a usual loss.
    if not stints.any(it => it.is_counted.has(true)) {
      expect estimate.stock >= truth - stints.size * 10
    }
  }
}

test "what a substitute took over during a hold isn't learned as its own" {
  milk = [event(0, :count, 9_000)] + issues(1, 10, 80)
  powder = each([event(0, :count, 9_000)] + issues(1, 10, 5) + issues(11, 40, 15), [
    event(0, :count, 9_000),
    event(10, :count, 8_950),
    event(40, :count, 8_500),
  ])

  held = Stocked { events: milk, substitutes: [(1, 0.125)], holds: [hold_of(11 * 24, none)] }
  expect rates_of([held, Stocked { events: powder }], roster_of([(0, 1)]), 41)
    == [80_000_000, 5_000_000]
}

test "a substitute's own hold doesn't stop its earlier standing in from coming off its rate" {
  milk = Stocked { events: [event(0, :count, 800)] + issues(1, 10, 80), substitutes: [(1, 0.125)] }
  powder = [event(0, :count, 9_000), event(9, :count, 8_982), event(11, :issue, 450)]
  held = Stocked { events: powder, holds: [hold_of(41 * 24, none)] }
  roster = roster_of([(0, 1)])
  expect rates_of([milk, held], roster, 60)
    == rates_of([milk, Stocked { events: powder }], roster, 41)
}

test "unwritten demand passes on during a hold, and comes back after it" {
  milk = [event(0, :count, 9_000), event(5, :count, 8_500)]
  (milk_holds, powder_holds, stocks) = each<(List<Hold>, List<Hold>, List<Int>)>(
    ([hold_of(11 * 24, 16 * 24)], [], [7_500, 8_500, 9_000]),
    ([hold_of(11 * 24, 16 * 24)], [hold_of(14 * 24, none)], [7_500, 8_700, 8_800]),
    ([], [hold_of(14 * 24, none)], [7_000, 9_000, 9_000]),
  )

  items = [
    Stocked { events: milk, substitutes: [(1, 1), (2, 1)], holds: milk_holds },
    Stocked { events: [event(0, :count, 9_000)], holds: powder_holds },
    Stocked { events: [event(0, :count, 9_000)] },
  ]

  expect estimates_of(items, roster_of([(0, 1)]), 20).map(it => Int(it.stock)) == stocks
}

test "a hold from before an item's last count passes its demand on too" {
  counts = [event(0, :count, 9_000), event(5, :count, 8_500), event(20, :count, 8_000)]
  milk = Stocked { events: counts, substitutes: [(1, 1)], holds: [hold_of(11 * 24, none)] }
  powder = Stocked { events: [event(0, :count, 9_000)] }
  expect estimates_of([milk, powder], roster_of([(0, 1)]), 20)[1].stock == 8_000
}
