// While fresh milk is out, its drinkers take powder. If they don't write that down, nothing shows
// it until the powder is next counted. So this replays the days since each item's last count.
import ./calendar { Day }
import ./catalog { ratio_of_one }
import ./daily { Row }
import ./projection { Fallback, Supply }
import ./rates { Rate, per_thousandth }
import ./roster { People, Roster }
import ./stand_ins { History }

data Posted { day: Day, issues: Size, closing: Int }

// An item's books for the day of its last count, and for each later day that has entries.
pub type Tail { days: List<Posted> }

pub fn Tail.of(rows: [Row], today: Day) -> Tail {
  if rows.is_empty() {
    return Tail { days: [Posted { day: today, issues: 0, closing: 0 }] }
  }

  since = rows[(rows.find_last_where(row => row.has_count) else 0)..]
  kept =
    since.filter(row => row.day == since[0].day or row.receipts + row.issues + row.spoilage > 0)
  Tail { days: kept.map(row => Posted { day: row.day, issues: row.issues, closing: row.closing }) }
}

// One item's shelf during the replay. Its amounts are in billionths.
data Replayed {
  counted: Day,
  rate: Rate,
  loss_rate: Rate,
  unwritten: Int?,  // the share of its use that isn't written down, if it has any known use

  latest: Size = 0,   // where the replay has got to in the item's tail
  missing: i128 = 0,  // how much of what the books hold has gone
  left: i128 = 0,
  has_stock: Bool = false,
  shortfall: i128 = 0,  // the day's own demand that it couldn't meet
}

// Returns each item's stock, less what has gone unwritten while it stood in for others. The
// supplies have each item's own rate, and its stock as if nothing had passed to it.
pub fn stocks(
  supplies: [Supply],
  histories: [History],
  tails: [Tail],
  roster: Roster,
  today: Day,
) -> List<Size> {
  claim result.size == supplies.size
  claim every item in 0..supplies.size {
    result[item] == supplies[item].stock
      or (result[item] < supplies[item].stock and is_substitute(supplies, item))
  }

  shelves = replay(supplies, histories, tails, roster, today)
  var found = supplies.map(supply => supply.stock)
  for supply in supplies {
    for fallback in supply.fallbacks {
      days = tails[fallback.item].days
      left = days[days.size - 1].closing - Int(shelves[fallback.item].missing / per_thousandth)
      found[fallback.item] = min(found[fallback.item], max(left, 0))
    }
  }

  found
}

spec fn is_substitute(supplies: [Supply], item: Int) -> Bool {
  any supply in supplies { supply.fallbacks.any(it => it.item == item) }
}

fn replay(
  supplies: [Supply],
  histories: [History],
  tails: [Tail],
  roster: Roster,
  today: Day,
) -> List<Replayed> {
  var shelves = List.filled_by(supplies.size, item => {
    observed = histories[item].observed
    unwritten = rates.share(observed.lost, observed.total())
    Replayed {
      counted: tails[item].days[0].day,
      rate: supplies[item].rate,
      loss_rate: min(observed.lost, supplies[item].rate * unwritten / rates.all),
      unwritten: if observed.total() > 0 { unwritten } else { none },
    }
  })

  first_day = shelves.map(it => it.counted).min() else today
  for day in first_day + 1..=today {
    people = roster.people_on(day)

    // Every item meets its own demand before it stands in for another.
    for item, edit shelf in shelves {
      if day > shelf.counted {
        shelf.serve(tails[item], day, people)
      } else {
        shelf.recall(histories[item], day, people)
      }
    }

    for item, supply in supplies { pass_on(edit shelves, item, supply.fallbacks, day) }
  }

  shelves
}

// Up to its last count, an item's own books say whether it was out.
fn Replayed.recall(edit self, history: History, day: Day, people: People) {
  @has_stock = history.had_some(day)
  @shortfall = if history.was_out(day) { @rate * people } else { 0 }
}

fn Replayed.serve(edit self, tail: Tail, day: Day, people: People) {
  if tail.days.get(@latest + 1)?.day == day { @latest += 1 }
  posted = tail.days[@latest]
  issued = if posted.day == day { i128(posted.issues) * per_thousandth } else { 0 }
  held = i128(max(posted.closing, 0)) * per_thousandth
  wanted = @loss_rate * people
  left = max(held - @missing, 0)
  @missing = min(@missing + wanted, held)
  @left = held - @missing
  @has_stock = @left > 0
  @shortfall = if @has_stock { 0 } else { max(@rate * people - issued - left, 0) }
}

// Passes an item's shortfall to those of its fallbacks that have stock.
fn pass_on(edit shelves: [Replayed], item: Size, fallbacks: [Fallback], day: Day) {
  var rest = shelves[item].shortfall
  usual = shelves[item].unwritten else 0
  for fallback in fallbacks {
    if rest == 0 { return }
    edit shelf = shelves[fallback.item]
    if not shelf.has_stock { continue }
    if day <= shelf.counted { return }  // Its count has found whatever was taken.

    // What's written down is in the substitute's books already.
    unwritten = shelf.unwritten else usual
    wanted = rest * fallback.ratio.units / ratio_of_one * unwritten / rates.all
    taken = min(wanted, shelf.left)
    shelf.missing += taken
    shelf.left -= taken
    shelf.has_stock = shelf.left > 0
    if taken == wanted { return }
    rest -= taken * rates.all / unwritten * ratio_of_one / fallback.ratio.units
  }
}
