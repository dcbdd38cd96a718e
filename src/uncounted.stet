// While fresh milk is out, its drinkers take powder. If they don't write that down, nothing shows
// it until the powder is next counted. So this replays the days since each item's last count.
import ./calendar { Day }
import ./catalog { ratio_of_one }
import ./daily { Row }
import ./habit { Habit }
import ./history { History, Presence }
import ./projection { Fallback, Supply }
import ./rates { Rate, per_thousandth }
import ./roster { People, Roster }
import ./shelf { Amount }
import ./stand_ins

data Posted { day: Day, issues: Size, lowest: Int, closing: Int, is_held: Bool }

// An item's books for the day of its last count, and for each later day that has entries or
// begins or ends a run of days on hold.
pub type Tail { pub readonly counted: Day, days: List<Posted> }

// With no count, it's the day when the books open.
pub spec fn last_count_day(rows: [Row], today: Day) -> Int {
  rows.get(rows.find_last_where(row => row.has_count) else 0)?.day else today
}

pub fn Tail.of(rows: [Row], today: Day) -> Tail {
  claim result.counted == last_count_day(rows, today)

  if rows.is_empty() {
    return Tail {
      counted: today,
      days: [Posted { day: today, issues: 0, lowest: 0, closing: 0, is_held: false }],
    }
  }

  since = rows[(rows.find_last_where(row => row.has_count) else 0)..]
  kept = since.filter(row => {
    before = since.get(row.day - since[0].day - 1) else return true
    row.receipts + row.issues + row.spoilage > 0 or row.is_held_all_day != before.is_held_all_day
  })

  Tail {
    counted: since[0].day,
    days: kept.map(row => Posted {
      day: row.day,
      issues: row.issues,
      lowest: row.lowest,
      closing: row.closing,
      is_held: row.is_held_all_day,
    }),
  }
}

// Whether something that leads to an item was unavailable on a day after `counted`.
pub spec fn is_wanted(
  item: Int,
  counted: Int,
  fallbacks: [List<Fallback>],
  histories: [History],
) -> Bool {
  any other in 0..min(fallbacks.size, histories.size) {
    fallbacks[other].any(it => it.item == item)
      and any day: Int { day > counted and histories[other].was_unavailable(day) }
  }
}

// Takes standing in off the supplies' rates and stocks, and adds the days when it had emptied a
// shelf to the histories. `rows_of` returns the rows of an item's own books.
pub fn allow_for_standing_in(
  edit supplies: [Supply],
  edit histories: [History],
  fallbacks: [List<Fallback>],
  tails: [Tail],
  take habits: List<Habit>,
  roster: Roster,
  today: Day,
  rows_of: fn(Size) -> List<Row>,
) {
  require supplies.size == histories.size == fallbacks.size == tails.size
  claim every item in 0..supplies.size {
    (was, now) = ((old supplies)[item], supplies[item])
    now.fallbacks == was.fallbacks
      and now.stock <= was.stock
      and (now.rate == histories[item].observed.total() or stand_ins.is_fallback(fallbacks, item))
      and ((now.stock == was.stock and histories[item] == (old histories)[item])
        or is_wanted(item, tails[item].counted, fallbacks, histories))
  }

  // An item's empty days change its rate, and so the demand that it passes on, which may empty
  // another. No round takes back a day, so they come to an end.
  loop {
    invariant every item in 0..supplies.size {
      (was, now) = ((old supplies)[item], supplies[item])
      now.fallbacks == was.fallbacks
        and now.stock <= was.stock
        and ((now.stock == was.stock and histories[item] == (old histories)[item])
          or is_wanted(item, tails[item].counted, fallbacks, histories))
    }

    for item, own in stand_ins.own_uses(histories, fallbacks, roster, today, rows_of) {
      supplies[item].rate = own.rate
      habits[item].revise(histories[item].observed.issued, own.unshared, own.taken_over)
    }

    wanted = wanted_items(fallbacks, histories, tails)
    shelves = replay(supplies, wanted, histories, tails, habits, roster, today)
    for item, stock in stocks(supplies, wanted, tails, shelves) { supplies[item].stock = stock }
    if not revise(edit histories, wanted, shelves, today, rows_of) { return }
  }
}

// Returns whether each item may have stood in since its last count. The others' own books stand.
fn wanted_items(fallbacks: [List<Fallback>], histories: [History], tails: [Tail]) -> List<Bool> {
  claim result.size == tails.size
  claim every item in 0..tails.size {
    if result[item] { is_wanted(item, tails[item].counted, fallbacks, histories) }
  }

  var found = List.filled(tails.size, false)
  for other, list in fallbacks {
    if not histories[other].has_demand() { continue }
    day = histories[other].last_unavailable_day() else continue
    for fallback in list {
      if day > tails[fallback.item].counted { found[fallback.item] = true }
    }
  }

  found
}

// Adds the empty days that a replay found to the histories, and returns whether any were new.
fn revise(
  edit histories: [History],
  wanted: [Bool],
  shelves: [Replayed],
  today: Day,
  rows_of: fn(Size) -> List<Row>,
) -> Bool {
  require wanted.size == histories.size
  claim every item in 0..histories.size {
    (was, now) = ((old histories)[item], histories[item])
    (now == was or (result and wanted[item])) and every day: Int {
      if was.was_unavailable(day) { now.was_unavailable(day) }
    }
  }

  var has_news = false
  for item, edit history in histories {
    shelf = shelves[item]
    if not wanted[item] or history.knows(shelf.counted + 1, shelf.days) { continue }
    history.revise(shelf.counted + 1, shelf.days, rows_of(item), today)
    has_news = true
  }

  has_news
}

// One item's shelf during the replay. Its amounts are in billionths.
data Replayed {
  counted: Day,
  rate: Rate,
  loss_rate: Rate,
  habit: Habit,

  days: List<Presence> = [],  // one for each day since its count, if it's wanted
  latest: Size = 0,           // where the replay has got to in the item's tail
  missing: i128 = 0,          // how much of what the books hold has gone
  left: i128 = 0,
  has_stock: Bool = false,
  shortfall: i128 = 0,  // the day's own demand that it couldn't meet
}

// Returns each item's stock, less what has gone unwritten while it stood in for others.
fn stocks(supplies: [Supply], wanted: [Bool], tails: [Tail], shelves: [Replayed]) -> List<Amount> {
  claim result.size == supplies.size
  claim every item in 0..supplies.size {
    result[item] == supplies[item].stock or (result[item] < supplies[item].stock and wanted[item])
  }

  List.filled_by(supplies.size, item => {
    if not wanted[item] { return supplies[item].stock }
    days = tails[item].days
    left = days[days.size - 1].closing - Int(shelves[item].missing / per_thousandth)
    min(supplies[item].stock, max(left, 0))
  })
}

fn replay(
  supplies: [Supply],
  wanted: [Bool],
  histories: [History],
  tails: [Tail],
  habits: [Habit],
  roster: Roster,
  today: Day,
) -> List<Replayed> {
  var shelves = List.filled_by(supplies.size, item => {
    habit = habits[item]
    Replayed {
      counted: tails[item].counted,
      rate: supplies[item].rate,
      loss_rate: min(histories[item].observed.lost, habit.own.applied_to(supplies[item].rate)),
      habit,
    }
  })

  first_day = shelves.map(it => it.counted).min() else today
  for day in first_day + 1..=today {
    people = roster.people_on(day)

    // Every item meets its own demand before it stands in for another.
    for item, edit shelf in shelves {
      if day > shelf.counted {
        shelf.serve(tails[item], day, people)
      } else {
        shelf.recall(histories[item], day, people)
      }
    }

    for item, supply in supplies { pass_on(edit shelves, item, supply.fallbacks, day) }
    for item, edit shelf in shelves {
      if wanted[item] and day > shelf.counted { shelf.days.push(shelf.presence(tails[item], day)) }
    }
  }

  shelves
}

// Up to its last count, an item's own books say whether it could be had.
fn Replayed.recall(edit self, history: History, day: Day, people: People) {
  presence = history.on(day) else return  // Its books haven't begun, so it has no stock or demand.
  @has_stock = presence.has_some
  @shortfall = if presence.has_some { 0 } else { @rate * people }
}

fn Replayed.serve(edit self, tail: Tail, day: Day, people: People) {
  if tail.days.get(@latest + 1)?.day == day { @latest += 1 }
  posted = tail.days[@latest]
  issued = if posted.day == day { i128(posted.issues) * per_thousandth } else { 0 }
  booked = i128(max(posted.closing, 0)) * per_thousandth
  wanted = if posted.is_held { 0 } else { @loss_rate * people }
  usable = if posted.is_held { 0 } else { max(booked - @missing, 0) }
  @missing = min(@missing + wanted, booked)
  @left = booked - @missing
  @has_stock = @left > 0 and not posted.is_held
  @shortfall = if @has_stock { 0 } else { max(@rate * people - issued - usable, 0) }
}

// As with an item's own losses, a delivery doesn't hide that the shelf was empty before it came.
fn Replayed.presence(self, tail: Tail, day: Day) -> Presence {
  posted = tail.days[@latest]
  (issues, lowest) = if posted.day == day {
    (posted.issues, posted.lowest)
  } else {
    (0, posted.closing)
  }

  if i128(lowest) * per_thousandth > @missing { return :stocked }
  if @has_stock or issues > 0 { :partial } else { :out }
}

// Passes an item's shortfall to those of its fallbacks that have stock.
fn pass_on(edit shelves: [Replayed], item: Size, fallbacks: [Fallback], day: Day) {
  var rest = shelves[item].shortfall
  usual = shelves[item].habit
  for fallback in fallbacks {
    if rest == 0 { return }
    edit shelf = shelves[fallback.item]
    if not shelf.has_stock { continue }
    if day <= shelf.counted { return }  // Its count has found whatever was taken.

    // What's written down is in the substitute's books already.
    unwritten = shelf.habit.in_place_of(usual)
    wanted = unwritten.applied_to(rest * fallback.ratio.units / ratio_of_one)
    taken = min(wanted, shelf.left)
    shelf.missing += taken
    shelf.left -= taken
    shelf.has_stock = shelf.left > 0
    if taken == wanted { return }
    rest -= unwritten.whole_for(taken) * ratio_of_one / fallback.ratio.units
  }
}
