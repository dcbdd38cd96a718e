// While fresh milk was out, its drinkers took powder. The projection passes that demand to powder
// itself, so it has to come out of powder's own rate, or it would be counted twice.
import ./calendar { Day }
import ./catalog
import ./daily { Row }
import ./estimate { Estimate, is_fallback }
import ./history { Basis, History }
import ./projection { Fallback }
import ./rates { Rate }
import ./roster { Roster }
import ./share { Share }
import ./usage { Usage }

// The part of a substitute's basis for which it took all of `item`'s demand.
data Cover { item: Size, substitute: Fallback, basis: Basis = Basis {} }

// The demand that a substitute took over, averaged over each of its two bases.
data TakenOver {
  whole: Usage = Usage { issued: 0, lost: 0 },  // split as the items themselves were recorded
  measured: Rate = 0,
}

fn TakenOver.add(edit self, demand: Usage, cover: Cover, basis: Basis) {
  total = demand.total() * cover.substitute.ratio.units / catalog.ratio_of_one
  issued = demand.issued * cover.substitute.ratio.units / catalog.ratio_of_one
  if cover.basis.measured > 0 { @measured += total * cover.basis.measured / basis.measured }
  if cover.basis.whole > 0 {
    written = issued * cover.basis.whole / basis.whole
    @whole.issued += written
    @whole.lost += total * cover.basis.whole / basis.whole - written
  }
}

// An item's use on the days that no other's demand may have reached it.
data Unshared { usage: Usage, has_whole_day: Bool }

// `is_shared` has a flag for each of the rows.
fn Unshared.of(all_rows: [Row], is_shared: [Bool], today: Day) -> Unshared {
  rows = all_rows.filter(row => not is_shared[row.day - all_rows[0].day])
  others = all_rows.filter(row => is_shared[row.day - all_rows[0].day])
  Unshared {
    usage: usage.learn_apart(rows, others, today),
    has_whole_day: rows.any(row => usage.is_whole_day(row, today) and row.people > 0),
  }
}

pub data OwnUse {
  rate: Rate,         // without the demand that it took over from others
  unshared: Usage,    // on the days that no other's demand may have reached it
  taken_over: Usage,  // that demand, split as those others were recorded
}

// Tells each item's own use from its standing in. `own_rows` returns the rows of its own books.
pub fn own_uses(
  items: [Estimate],
  roster: Roster,
  today: Day,
  own_rows: fn(Size) -> List<Row>,
) -> List<OwnUse> {
  claim result.size == items.size
  claim every item in 0..items.size {
    observed = items[item].history.observed.total()
    result[item].rate == observed or (result[item].rate < observed and is_fallback(items, item))
  }

  // For each item and day, whether another item's demand may have reached it.
  var is_shared = items.map(it => List.filled(it.history.days.size, false))
  var covers = List<Cover>()
  for item in 0..items.size {
    invariant every cover in covers { is_fallback(items, cover.substitute.item) }

    covers.append(trace_demand(item, items, roster, today, edit is_shared))
  }

  // What was taken over is judged by unshared days alone. Otherwise, of two items that stand in for
  // each other, one's empty days would raise the other's rate, and so lower its own.
  unshared = List.filled_by(items.size, item => {
    history = items[item].history
    if not is_shared[item].has(true) {
      return Unshared { usage: history.observed, has_whole_day: history.has_whole_day() }
    }

    Unshared.of(history.marked(own_rows(item)), is_shared[item], today)
  })

  var taken_over = List.filled(items.size, TakenOver {})
  for cover in covers {
    invariant every item in 0..taken_over.size {
      taken_over[item] == TakenOver {} or is_fallback(items, item)
    }

    substitute = cover.substitute.item
    taken_over[substitute].add(unshared[cover.item].usage, cover, items[substitute].history.basis)
  }

  List.filled_by(items.size, item => OwnUse {
    rate: own_rate(items[item].history, taken_over[item], unshared[item]),
    unshared: unshared[item].usage,
    taken_over: taken_over[item].whole,
  })
}

// People may have gone without instead of switching, so the rate stays at least what it was on
// unshared days.
fn own_rate(history: History, taken: TakenOver, unshared: Unshared) -> Rate {
  claim result <= history.observed.total()
  claim if taken == TakenOver {} { result == history.observed.total() }

  observed = history.observed.total()
  written = written_standing_in(history, taken, unshared)
  unwritten = unwritten_standing_in(history, taken, written)
  max(observed - written - unwritten, min(unshared.usage.total(), observed))
}

// The part of the observed rate that's standing in which was written down. Unshared days show how
// far the issues rose. Without any, it's taken that people wrote down no more than they used to.
fn written_standing_in(history: History, taken: TakenOver, unshared: Unshared) -> Rate {
  rise = max(history.observed.issued - unshared.usage.issued, 0)
  min(rise, if unshared.has_whole_day { taken.whole.total() } else { taken.whole.issued })
}

// The part of the observed rate that's the rest of the standing in. Only days whose loss was
// measured can show any.
fn unwritten_standing_in(history: History, taken: TakenOver, written: Rate) -> Rate {
  demand = Share(written, taken.whole.total()).rest().applied_to(taken.measured)

  // It's found first in the losses, then in the losses that miscounts cancelled, and then in the
  // issues. Cancelled losses aren't in the rate, so they don't come off it.
  in_losses = min(demand, history.observed.lost)
  in_issues = max(demand - in_losses - history.cancelled, 0)
  in_losses + in_issues
}

// Follows an item's demand, on each day when it was unavailable, to the first fallback that had
// stock.
fn trace_demand(
  item: Size,
  items: [Estimate],
  roster: Roster,
  today: Day,
  edit is_shared: [List<Bool>],
) -> List<Cover> {
  claim every cover in result { items[item].fallbacks.has(cover.substitute) }

  history = items[item].history
  if not history.has_demand() { return [] }
  var covers = items[item].fallbacks.map(substitute => Cover { item, substitute })
  for offset, presence in history.days {
    if presence.is_available { continue }
    day = history.first_day + offset
    for edit cover in covers {
      other = items[cover.substitute.item].history
      offered = other.on(day) else continue
      is_shared[cover.substitute.item][day - other.first_day] = true
      if offered.is_available {
        if not presence.has_some and not other.may_have_been_out(day) {
          cover.basis.add(offered, roster.people_on(day), is_over: day < today)
        }

        break
      }
    }
  }

  covers.filter(cover => cover.basis != Basis {})
}
