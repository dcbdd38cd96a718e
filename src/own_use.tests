import ./ledger { Event }
import ./likely { likely_rows }
import ./samples { Step, event, events_of, issues, roster_of }

// Fresh milk that goes at 80 a day, and is out after day 10. All of that is written down.
fn issued_fresh() -> List<Event> { [event(0, :count, 800)] + issues(1, 10, 80) }

// The same, but none of it is written down.
fn counted_fresh() -> List<Event> {
  [event(0, :count, 800), event(5, :count, 400), event(10, :count, 0)]
}

// Powder that's issued at 5 a day while there's fresh milk, and then at another rate until day 40.
fn issued_powder(later: Int) -> List<Event> {
  [event(0, :count, 9_000)] + issues(1, 10, 5) + issues(11, 40, later)
}

// Returns each item's own use, in thousandths a day, at a station of one.
fn own_rates(items: [List<Event>], fallbacks: [List<Fallback>], today: Day) -> List<Int> {
  roster = roster_of([(0, 1)])
  tables = items.map(events => likely_rows(events, roster, today))
  estimates = List.filled_by(items.size, i => Estimate.of(items[i], tables[i], fallbacks[i], today))
  own = own_uses(estimates, roster, today, item => copy tables[item])
  own.map(it => Int(rates.amount(it.rate, 1)))
}

fn to(item: Size, ratio: catalog.Ratio) -> Fallback { Fallback { item, ratio } }

test "demand that a substitute took over isn't learned as its own" {
  fresh = issued_fresh()
  expect own_rates([fresh, issued_powder(15)], [[to(1, 0.125)], []], 41) == [80, 5]
}

test "a substitute keeps its own rate if nobody switched, and any rise beyond what they took" {
  fresh = issued_fresh()
  expect own_rates([fresh, issued_powder(5)], [[to(1, 0.125)], []], 41) == [80, 5]
  expect own_rates([fresh, issued_powder(19)], [[to(1, 0.125)], []], 41) == [80, 8]
}

test "demand that skipped an empty substitute comes off the next" {
  items = [issued_fresh(), [event(0, :count, 0)], issued_powder(25)]
  expect own_rates(items, [[to(1, 1), to(2, 0.25)], [], []], 41) == [80, 0, 5]
}

test "demand doesn't come off a substitute that it never reached" {
  items = [issued_fresh(), issued_powder(15), issued_powder(25)]
  expect own_rates(items, [[to(1, 0.125), to(2, 0.25)], [], []], 41) == [80, 5, 20]
}

test "the demand of two items comes off the substitute that they shared" {
  cream = [event(0, :count, 400)] + issues(1, 10, 40)
  items = [issued_fresh(), cream, issued_powder(25)]
  expect own_rates(items, [[to(2, 0.125)], [to(2, 0.25)], []], 41) == [80, 40, 5]
}

test "nothing comes off a substitute for days when the item was still going missing" {
  powder = [event(0, :count, 9_000)] + issues(1, 5, 5) + issues(6, 10, 15)
  expect own_rates([counted_fresh(), powder], [[to(1, 0.125)], []], 11) == [80, 10]
}

test "what an item passed on is judged without what it had taken over itself" {
  // Butter's own 10 a day comes off margarine, and not the 14 that went while margarine was out.
  butter = [event(0, :count, 340)] + issues(1, 10, 10) + issues(11, 20, 14) + issues(21, 30, 10)
  restocked = [event(21, :receipt, 90_000)] + issues(21, 30, 4) + issues(31, 530, 24)
  margarine = [event(0, :count, 40)] + issues(1, 10, 4) + restocked
  expect own_rates([butter, margarine], [[to(1, 1)], [to(0, 1)]], 531) == [10, 13]
}

test "of two items that stand in for each other, neither loses by being out" {
  // Margarine is out on days 11 to 20, and butter from day 31 on.
  days_out = each(1, 10, 500)
  butter = [event(0, :count, 340)] + issues(1, 10, 10) + issues(11, 20, 14) + issues(21, 30, 10)
  restocked = [event(21, :receipt, 9_000)] + issues(21, 30, 4) + issues(31, 30 + days_out, 14)
  margarine = [event(0, :count, 40)] + issues(1, 10, 4) + restocked
  expect own_rates([butter, margarine], [[to(1, 1)], [to(0, 1)]], 31 + days_out) == [10, 4]
}

test "whatever the books, more days with empty shelves lower no rate" (
  a: List<Step>,
  b: List<Step>,
  c: List<Step>,
) {
  posted = [events_of(a), events_of(b), events_of(c)]
  end = posted.map(events => Int(events.last()?.day else 0)).max() else 0
  items = posted.map(events => events + [event(end, :count, 0)])
  circle: List<List<Fallback>> = [
    [to(1, 2), to(2, 1)],
    [to(2, 0.5), to(0, 1)],
    [to(0, 1), to(1, 2)],
  ]
  expect own_rates(items, circle, end + 50) == own_rates(items, circle, end + 1)
}

test "nothing comes off a substitute for the day when a full shelf was first counted" {
  fresh = [event(5, :count, 5_000)] + issues(6, 10, 20)
  powder = [event(0, :count, 30)] + issues(5, 5, 10)
  expect own_rates([fresh, powder], [[to(1, 1)], []], 11) == [20, 1]
}

type Delay = Int where 0 <= it <= 10

test "an item that ends every day with stock takes nothing off its substitute" (
  fresh_steps: List<Step>,
  powder_steps: List<Step>,
  delay: Delay,
) {
  fresh = [event(delay, :count, 30)] + events_of(fresh_steps).flat_map(it => {
    posted = event(delay + it.day, it.kind, it.quantity)

    [posted, event(posted.day, :receipt, 40)]  // The shelf may empty, but it's refilled at once.
  })

  items = [fresh, [event(0, :count, 500)] + events_of(powder_steps)]
  today = fresh[fresh.size - 1].day + 1
  if likely_rows(fresh, roster_of([(0, 1)]), today).any(row => row.likely_stock() == 0) { return }

  expect own_rates(items, [[to(1, 1)], []], today) == own_rates(items, [[], []], today)
}

test "demand that passed after a substitute's last count doesn't come off its earlier losses" {
  today = each(30, 60, 120)
  fresh = [event(0, :count, 2_400), event(30, :count, 0)]
  powder = [event(0, :count, 9_000), event(30, :count, 8_850)]
  expect own_rates([fresh, powder], [[to(1, 0.125)], []], today) == [80, 5]
}

test "a substitute that's never issued keeps its rate until it's counted again" (
  fresh_steps: List<Step>,
  powder_steps: List<Step>,
  delay: Delay,
) {
  fresh = events_of(fresh_steps)
  powder = events_of(powder_steps).filter(it => it.kind is not :issue)
  end = (fresh + powder).map(it => Int(it.day)).max() else 0
  items = [fresh + [event(end, :count, 0)], powder + [event(end + 1, :receipt, 9_000)]]
  links: List<List<Fallback>> = [[to(1, 1)], []]
  expect own_rates(items, links, end + 2 + delay)[1] >= own_rates(items, links, end + 1)[1]
}

test "demand comes off a substitute even if it's recorded in another way than the item was" {
  expect own_rates([counted_fresh(), issued_powder(15)], [[to(1, 0.125)], []], 41) == [80, 5]

  counted_powder = [event(10, :count, 9_000), event(40, :count, 8_550)]
  today = each(40, 41, 100)
  expect own_rates([issued_fresh(), counted_powder], [[to(1, 0.125)], []], today) == [80, 5]
}

test "written demand comes off a substitute whose books begin when it took over" {
  powder = [event(10, :count, 9_000)] + issues(11, 40, 15)
  expect own_rates([issued_fresh(), powder], [[to(1, 0.125)], []], 41) == [80, 5]
}

test "nothing comes off issues that didn't rise, or off losses from before the item was out" {
  fresh = [event(0, :count, 2_400), event(30, :count, 0), event(60, :receipt, 9_000)]
  var powder = [event(0, :count, 9_000)] + issues(1, 90, 5)
  powder.insert(31, event(30, :count, 8_700))
  expect own_rates([fresh, powder], [[to(1, 0.125)], []], 91) == [80, 10]
}

type Daily = Int where 0 <= it <= 30
type Surplus = Int where 1 <= it <= 700

test "a small surplus doesn't let unwritten standing in come off a substitute's issues" (
  issued: Daily,
  surplus: Surplus,
) {
  var powder = [event(10, :count, 9_000)] + issues(11, 40, issued)
  left = 9_000 - 30 * issued - 300
  powder.append([event(40, :count, left), event(40, :count, left + surplus)])
  expect own_rates([counted_fresh(), powder], [[to(1, 0.125)], []], 41) == [80, Int(issued)]
}

test "a miscount that's put right while a substitute stands in isn't learned as its own use" {
  var powder = [event(0, :count, 9_000)] + issues(1, 9, 5) + [event(9, :count, 8_955 - 90)]
  powder.append(issues(10, 10, 5) + issues(11, 40, 15) + [event(40, :count, 8_500)])
  expect own_rates([issued_fresh(), powder], [[to(1, 0.125)], []], 41) == [80, 5]
}

test "a miscount that's made and put right while an item is out leaves its substitute's use" {
  counts = [(0, 9_000), (9, 8_955), (20, 8_900 - 300), (40, 8_800)]
  powder = counts.map(((day, quantity)) => event(day, :count, quantity))
  expect own_rates([issued_fresh(), powder], [[to(1, 0.125)], []], 41) == [80, 5]
}

test "demand comes off a substitute with stock for the days that one large issue lasted" {
  powder = [event(0, :count, 9_000)]
    + issues(1, 9, 5)
    + [event(9, :count, 8_937), event(10, :issue, 5), event(11, :issue, 450)]
  expect own_rates([issued_fresh(), powder], [[to(1, 0.125)], []], 41) == [80, 7]
}
