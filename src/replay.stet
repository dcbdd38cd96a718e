// While fresh milk is out, its drinkers take powder. If they don't write that down, nothing shows
// it until the powder is next counted. So this replays the days since each item's last count.
import ./calendar { Day }
import ./catalog { ratio_of_one }
import ./daily { Row }
import ./habit { Habit }
import ./history { History, Presence }
import ./projection { Fallback, Supply }
import ./rates { Rate, per_thousandth }
import ./roster { People, Roster }
import ./shelf { Amount }

data Posted { day: Day, issues: Size, lowest: Int, closing: Int, is_held: Bool }

// An item's books for the day of its last count, and for each later day that has entries or
// begins or ends a run of days on hold.
pub type Tail { pub readonly counted: Day, days: List<Posted> }

// With no count, it's the day when the books open.
pub spec fn last_count_day(rows: [Row], today: Day) -> Int {
  rows.get(rows.find_last_where(row => row.has_count) else 0)?.day else today
}

pub fn Tail.of(rows: [Row], today: Day) -> Tail {
  claim result.counted == last_count_day(rows, today)

  if rows.is_empty() {
    return Tail {
      counted: today,
      days: [Posted { day: today, issues: 0, lowest: 0, closing: 0, is_held: false }],
    }
  }

  since = rows[(rows.find_last_where(row => row.has_count) else 0)..]
  kept = since.filter(row => {
    before = since.get(row.day - since[0].day - 1) else return true
    row.receipts + row.issues + row.spoilage > 0 or row.is_held_all_day != before.is_held_all_day
  })

  Tail {
    counted: since[0].day,
    days: kept.map(row => Posted {
      day: row.day,
      issues: row.issues,
      lowest: row.lowest,
      closing: row.closing,
      is_held: row.is_held_all_day,
    }),
  }
}

// One item's shelf during the replay. Its amounts are in billionths.
pub type Replayed {
  pub readonly counted: Day,
  rate: Rate,
  loss_rate: Rate,
  habit: Habit,

  pub readonly days: List<Presence> = [],  // one for each day since its count, if it was needed
  latest: Size = 0,                        // where the replay has got to in the item's tail
  missing: i128 = 0,                       // how much of what the books hold has gone
  left: i128 = 0,
  has_stock: Bool = false,
  shortfall: i128 = 0,  // the day's own demand that it couldn't meet
}

// Returns each item's stock, less what has gone unwritten while it stood in for others.
pub fn stocks(
  supplies: [Supply],
  is_needed: [Bool],
  tails: [Tail],
  shelves: [Replayed],
) -> List<Amount> {
  claim result.size == supplies.size
  claim every item in 0..supplies.size {
    result[item] == supplies[item].stock
      or (result[item] < supplies[item].stock and is_needed[item])
  }

  List.filled_by(supplies.size, item => {
    if not is_needed[item] { return supplies[item].stock }
    days = tails[item].days
    left = days[days.size - 1].closing - Int(shelves[item].missing / per_thousandth)
    min(supplies[item].stock, max(left, 0))
  })
}

// Only the items that are `is_needed` can have stood in, so only their days are kept.
pub fn run(
  supplies: [Supply],
  is_needed: [Bool],
  histories: [History],
  tails: [Tail],
  habits: [Habit],
  roster: Roster,
  today: Day,
) -> List<Replayed> {
  var shelves = List.filled_by(supplies.size, item => {
    habit = habits[item]
    Replayed {
      counted: tails[item].counted,
      rate: supplies[item].rate,
      loss_rate: min(histories[item].observed.lost, habit.own.applied_to(supplies[item].rate)),
      habit,
    }
  })

  first_day = shelves.map(it => it.counted).min() else today
  for day in first_day + 1..=today {
    people = roster.people_on(day)

    // Every item meets its own demand before it stands in for another.
    for item, edit shelf in shelves {
      if day > shelf.counted {
        shelf.serve(tails[item], day, people)
      } else {
        shelf.recall(histories[item], day, people)
      }
    }

    for item, supply in supplies { pass_on(edit shelves, item, supply.fallbacks, day) }
    for item, edit shelf in shelves {
      if is_needed[item] and day > shelf.counted {
        shelf.days.push(shelf.presence(tails[item], day))
      }
    }
  }

  shelves
}

// Up to its last count, an item's own books say whether it could be had.
fn Replayed.recall(edit self, history: History, day: Day, people: People) {
  presence = history.on(day) else return  // Its books haven't begun, so it has no stock or demand.
  @has_stock = presence.has_some
  @shortfall = if presence.has_some { 0 } else { @rate * people }
}

fn Replayed.serve(edit self, tail: Tail, day: Day, people: People) {
  if tail.days.get(@latest + 1)?.day == day { @latest += 1 }
  posted = tail.days[@latest]
  issued = if posted.day == day { i128(posted.issues) * per_thousandth } else { 0 }
  booked = i128(max(posted.closing, 0)) * per_thousandth
  usual_loss = if posted.is_held { 0 } else { @loss_rate * people }
  usable = if posted.is_held { 0 } else { max(booked - @missing, 0) }
  @missing = min(@missing + usual_loss, booked)
  @left = booked - @missing
  @has_stock = @left > 0 and not posted.is_held
  @shortfall = if @has_stock { 0 } else { max(@rate * people - issued - usable, 0) }
}

// As with an item's own losses, a delivery doesn't hide that the shelf was empty before it came.
fn Replayed.presence(self, tail: Tail, day: Day) -> Presence {
  posted = tail.days[@latest]
  (issues, lowest) = if posted.day == day {
    (posted.issues, posted.lowest)
  } else {
    (0, posted.closing)
  }

  if i128(lowest) * per_thousandth > @missing { return :stocked }
  if @has_stock or issues > 0 { :partial } else { :out }
}

// Passes an item's shortfall to those of its fallbacks that have stock.
fn pass_on(edit shelves: [Replayed], item: Size, fallbacks: [Fallback], day: Day) {
  var rest = shelves[item].shortfall
  item_habit = shelves[item].habit
  for fallback in fallbacks {
    if rest == 0 { return }
    edit shelf = shelves[fallback.item]
    if not shelf.has_stock { continue }
    if day <= shelf.counted { return }  // Its count has found whatever was taken.

    // What's written down is in the substitute's books already.
    unwritten = shelf.habit.in_place_of(item_habit)
    asked = unwritten.applied_to(rest * fallback.ratio.units / ratio_of_one)
    taken = min(asked, shelf.left)
    shelf.missing += taken
    shelf.left -= taken
    shelf.has_stock = shelf.left > 0
    if taken == asked { return }
    rest -= unwritten.whole_for(taken) * ratio_of_one / fallback.ratio.units
  }
}
