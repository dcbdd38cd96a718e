// While fresh milk is out, its drinkers take powder. If they don't write that down, nothing shows
// it until the powder is next counted. So this replays the days since each item's last count.
import ./calendar { Day }
import ./catalog { ratio_of_one }
import ./estimate { Estimate }
import ./history { History, Presence }
import ./rates { Rate, per_thousandth }
import ./roster { People, Roster }
import ./tail { Tail }

// One item's shelf during the replay. Its amounts are in billionths.
pub type Replayed {
  pub readonly counted: Day,
  rate: Rate,
  loss_rate: Rate,

  pub readonly days: List<Presence> = [],  // one for each day since its count, if it was needed
  latest: Size = 0,                        // where the replay has got to in the item's tail
  missing: i128 = 0,                       // how much of what the books hold has gone
  left: i128 = 0,
  has_stock: Bool = false,
  shortfall: i128 = 0,  // the day's own demand that it couldn't meet
}

fn Replayed.of(item: Estimate) -> Replayed {
  Replayed {
    counted: item.tail.counted,
    rate: item.rate,
    loss_rate: min(item.history.observed.lost, item.habit.own.applied_to(item.rate)),
  }
}

// What the books hold, less all that has gone unwritten since the count.
pub fn Replayed.stock(self, tail: Tail) -> Size {
  max(tail.days[tail.days.size - 1].closing - Int(@missing / per_thousandth), 0)
}

// Returns each item's shelf as it is today. Days are only kept for those that were needed.
pub fn run(items: [Estimate], is_needed: [Bool], roster: Roster, today: Day) -> List<Replayed> {
  var shelves = items.map(item => Replayed.of(item))
  first_day = shelves.map(it => it.counted).min() else today
  for day in first_day + 1..=today {
    people = roster.people_on(day)

    // Every item meets its own demand before it stands in for another.
    for at, edit shelf in shelves {
      if day > shelf.counted {
        shelf.serve(items[at].tail, day, people)
      } else {
        shelf.recall(items[at].history, day, people)
      }
    }

    for at in 0..items.size { pass_on(edit shelves, items, at, day) }
    for at, edit shelf in shelves {
      if is_needed[at] and day > shelf.counted {
        shelf.days.push(shelf.presence(items[at].tail, day))
      }
    }
  }

  shelves
}

// Up to its last count, an item's own books say whether it could be had.
fn Replayed.recall(edit self, history: History, day: Day, people: People) {
  presence = history.on(day) else return  // Its books haven't begun, so it has no stock or demand.
  @has_stock = presence.has_some
  @shortfall = if presence.has_some { 0 } else { @rate * people }
}

fn Replayed.serve(edit self, tail: Tail, day: Day, people: People) {
  if tail.days.get(@latest + 1)?.day == day { @latest += 1 }
  posted = tail.days[@latest]
  issued = if posted.day == day { i128(posted.issues) * per_thousandth } else { 0 }
  booked = i128(max(posted.closing, 0)) * per_thousandth
  usual_loss = if posted.is_held { 0 } else { @loss_rate * people }
  usable = if posted.is_held { 0 } else { max(booked - @missing, 0) }
  @missing = min(@missing + usual_loss, booked)
  @left = booked - @missing
  @has_stock = @left > 0 and not posted.is_held
  @shortfall = if @has_stock { 0 } else { max(@rate * people - issued - usable, 0) }
}

// As with an item's own losses, a delivery doesn't hide that the shelf was empty before it came.
fn Replayed.presence(self, tail: Tail, day: Day) -> Presence {
  posted = tail.days[@latest]
  (issues, lowest) = if posted.day == day {
    (posted.issues, posted.lowest)
  } else {
    (0, posted.closing)
  }

  if i128(lowest) * per_thousandth > @missing { return :stocked }
  if @has_stock or issues > 0 { :partial } else { :out }
}

// Passes an item's shortfall to those of its fallbacks that have stock.
fn pass_on(edit shelves: [Replayed], items: [Estimate], at: Size, day: Day) {
  var rest = shelves[at].shortfall
  for fallback in items[at].fallbacks {
    if rest == 0 { return }
    edit shelf = shelves[fallback.item]
    if not shelf.has_stock { continue }
    if day <= shelf.counted { return }  // Its count has found whatever was taken.

    // What's written down is in the substitute's books already.
    unwritten = items[fallback.item].habit.in_place_of(items[at].habit)
    asked = unwritten.applied_to(rest * fallback.ratio.units / ratio_of_one)
    taken = min(asked, shelf.left)
    shelf.missing += taken
    shelf.left -= taken
    shelf.has_stock = shelf.left > 0
    if taken == asked { return }
    rest -= unwritten.whole_for(taken) * ratio_of_one / fallback.ratio.units
  }
}
