// Runs the stores forward a day at a time, with substitutes taking over as items run out. Items are
// known here by their positions in a list.
import ./calendar { Day }
import ./catalog { Ratio, ratio_of_one }
import ./rates { Rate }
import ./roster { People }
import ./shelf { Amount, Shelf }

part projection_rules

pub data Fallback { item: Size, ratio: Ratio }

pub data Supply { stock: Amount, rate: Rate, fallbacks: List<Fallback>, use_by: Day? = none }

// `quantity` is in the substitute's unit, and `covers` is in that of the item it stands in for.
pub data Transfer { substitute: Size, first_day: Day, quantity: Amount = 0, covers: Amount = 0 }

pub data Outlook { shelf: Shelf, transfers: List<Transfer> = [], unmet_from: Day? = none }

// `people` has the population on each day, starting with `first_day`.
pub fn project(supplies: [Supply], first_day: Day, people: [People]) -> List<Outlook> {
  require supplies.all(it => (it.use_by else first_day) >= first_day)
  claim result.size == supplies.size
  claim every i in 0..supplies.size { follows(result[i].shelf, supplies[i], people.sum()) }

  // Demand goes only to an item's own fallbacks, best first and at their ratios. It's only unmet
  // once they're all empty.
  claim all_routed(result, supplies)
  claim loans_add_up(result)
  claim expires_on_time(result, first_day + people.size)

  // An item runs out when it first fails its own demand, or has stood in and turns demand away.
  claim is_dated_by(result, first_day + people.size - 1)
  claim every i in 0..supplies.size {
    dates_shortage(result, supplies, i, first_day, people)
      and dates_own_shortage(result[i].shelf, supplies[i], first_day, people)
  }

  var outlooks = supplies.map(supply => Outlook { shelf: Shelf(supply.stock, supply.use_by) })
  var person_days = 0
  for offset, present in people {
    // A shelf that's past its last day begins each day empty, so nothing can be taken from it.
    invariant expires_on_time(outlooks, first_day + offset)
    invariant outlooks.size == supplies.size and person_days == people[..offset].sum()
    invariant every i in 0..supplies.size { follows(outlooks[i].shelf, supplies[i], person_days) }
    invariant every i in 0..supplies.size {
      dates_shortage(outlooks, supplies, i, first_day, people)
    }

    invariant every i in 0..supplies.size {
      dates_own_shortage(outlooks[i].shelf, supplies[i], first_day, people)
    }

    person_days += present
    run_day(edit outlooks, supplies, first_day + offset, person_days)
    spec before = outlooks
    end_day(edit outlooks, first_day + offset)
    proof outlasts_expiry(before, outlooks, supplies, first_day + offset)
  }

  outlooks
}

// `person_days` is the running total, so that rounding doesn't build up from day to day.
fn run_day(edit outlooks: [Outlook], supplies: [Supply], day: Day, person_days: Int) {
  proved require all_routed(outlooks, supplies) and loans_add_up(outlooks)
  proved require every i in 0..supplies.size { began_as(outlooks[i].shelf, supplies[i]) }
  proved require is_dated_by(outlooks, day - 1) and expires_on_time(outlooks, day)
  claim only_falls(old outlooks, outlooks, day)
    and has_reasons(old outlooks, outlooks, supplies, day)
  claim every i in 0..supplies.size { serves((old outlooks)[i].shelf, outlooks[i].shelf, day) }
  claim all_routed(outlooks, supplies) and loans_add_up(outlooks) and is_dated_by(outlooks, day)
  claim every i in 0..supplies.size { follows(outlooks[i].shelf, supplies[i], person_days) }
  claim expires_on_time(outlooks, day)

  // Nothing is taken from a shelf after its last day.
  claim every i in 0..supplies.size {
    (was, now) = ((old outlooks)[i].shelf, outlooks[i].shelf)
    if was.is_expired_on(day) { now.used == was.used and now.lent == was.lent }
  }

  // Every item meets its own demand before it stands in for another.
  shortfalls = serve_all(edit outlooks, supplies, day, person_days)
  prove every i in 0..supplies.size { is_routed(outlooks[i], supplies[i].fallbacks, outlooks) } by {
    stays_routed(old outlooks, outlooks, i, day)
  }

  for item, shortfall in shortfalls {
    invariant loans_add_up(outlooks) and only_falls(old outlooks, outlooks, day)
    invariant expires_on_time(outlooks, day)
    invariant has_reasons(old outlooks, outlooks, supplies, day) and is_dated_by(outlooks, day)
    invariant every i in 0..supplies.size {
      serves((old outlooks)[i].shelf, outlooks[i].shelf, day)
    }

    invariant every i in 0..supplies.size { follows(outlooks[i].shelf, supplies[i], person_days) }
    invariant every i in 0..supplies.size {
      is_routed(outlooks[i], supplies[i].fallbacks, outlooks)
        and dates_unmet(outlooks[i], if i < item { 0 } else { shortfalls[i] })
    }

    spec before = outlooks
    pass_on(edit outlooks, item, shortfall, supplies[item].fallbacks, day)
    prove every i in 0..supplies.size {
      if i != item { is_routed(outlooks[i], supplies[i].fallbacks, outlooks) }
    } by {
      stays_routed(before, outlooks, i, day)
    }
  }
}

fn end_day(edit outlooks: [Outlook], day: Day) {
  proved require expires_on_time(outlooks, day) and loans_add_up(outlooks)
  claim expires_on_time(outlooks, day + 1) and loans_add_up(outlooks)
  claim only_expires(old outlooks, outlooks, day)

  for edit outlook in outlooks { outlook.shelf.end_day(day) }
}

// Meets each item's own demand as far as it can, and returns the shortfalls.
fn serve_all(
  edit outlooks: [Outlook],
  supplies: [Supply],
  day: Day,
  person_days: Int,
) -> List<Amount> {
  proved require outlooks.size == supplies.size and loans_add_up(outlooks)
  proved require every i in 0..supplies.size { began_as(outlooks[i].shelf, supplies[i]) }
  claim result.size == supplies.size
    and only_falls(old outlooks, outlooks, day)
    and loans_add_up(outlooks)
  claim every i in 0..supplies.size {
    (was, now) = ((old outlooks)[i], outlooks[i])
    follows(now.shelf, supplies[i], person_days)
      and serves(was.shelf, now.shelf, day)
      and (now.shelf.runs_out == was.shelf.runs_out or now.shelf.used < now.shelf.demand)
      and has_same_transfers(was, now)
      and now.shelf.expired == was.shelf.expired
      and now.shelf.unmet == was.shelf.unmet + result[i]
  }

  var shortfalls = List<Amount>()
  for item, supply in supplies {
    edit shelf = outlooks[item].shelf
    shortfalls.push(shelf.serve(day, rates.amount(supply.rate, person_days) - shelf.demand))
  }

  shortfalls
}

// Passes an item's shortfall to those of its fallbacks that have stock.
fn pass_on(
  edit outlooks: [Outlook],
  item: Size,
  shortfall: Amount,
  fallbacks: [Fallback],
  day: Day,
) {
  require item < outlooks.size
  proved require is_routed(outlooks[item], fallbacks, outlooks)
  proved require dates_unmet(outlooks[item], shortfall) and loans_add_up(outlooks)
  proved require is_dated_by(outlooks, day) and expires_on_time(outlooks, day)
  claim keeps_going_past((old outlooks)[item], outlooks[item], fallbacks)
  claim every i in 0..outlooks.size {
    if outlooks[i].shelf.runs_out != (old outlooks)[i].shelf.runs_out {
      outlooks[i].shelf.lent > 0 and goes_past(outlooks[item], fallbacks, i, day)
    }
  }

  claim is_routed(outlooks[item], fallbacks, outlooks)
  claim dates_unmet(outlooks[item], 0) and loans_add_up(outlooks) and is_dated_by(outlooks, day)
  claim only_passes_on(old outlooks, outlooks, item, day)

  var rest = shortfall
  for at, fallback in fallbacks {
    invariant only_passes_on(old outlooks, outlooks, item, day) and is_dated_by(outlooks, day)
    invariant dates_unmet(outlooks[item], rest) and loans_add_up(outlooks)
    invariant rest == 0 or every k in 0..at { is_gone_by(outlooks, fallbacks[k].item, day) }
    invariant every i in 0..outlooks.size {
      if outlooks[i].shelf.runs_out != (old outlooks)[i].shelf.runs_out {
        outlooks[i].shelf.lent > 0
          and rank(fallbacks, i) < at
          and (rest > 0 or goes_past(outlooks[item], fallbacks, i, day))
      }
    }

    invariant is_routed(outlooks[item], fallbacks, outlooks)

    if rest == 0 { break }
    left = outlooks[fallback.item].shelf.left
    if left > 0 {
      prove rank(fallbacks, fallback.item) == at
      drawn = draw(rest, fallback.ratio, left, outlooks[item].spare(fallback))
      outlooks[fallback.item].shelf.lend(drawn.quantity)
      outlooks[item].record(fallback.item, day, drawn)
      rest -= drawn.covers
      prove is_routed(outlooks[item], fallbacks, outlooks)
    }

    if rest > 0 { outlooks[fallback.item].shelf.turn_away(day) }
  }

  if rest > 0 and outlooks[item].unmet_from is none { outlooks[item].unmet_from = day }
}

data Draw { quantity: Amount, covers: Amount }

// What earlier days rounded up from this substitute and didn't use, in billionths of its unit.
fn Outlook.spare(self, fallback: Fallback) -> i128 {
  last = @transfers.last() else return 0
  if last.substitute != fallback.item { return 0 }
  last.quantity * ratio_of_one - last.covers * fallback.ratio.units
}

// Works out how much of a substitute's stock a shortfall takes. Rounding never flatters the stock,
// and `spare` is used first, so that it doesn't build up from day to day.
fn draw(shortfall: Amount, ratio: Ratio, stock: Amount, spare: i128) -> Draw {
  proved require shortfall > 0 and stock > 0 and 0 <= spare < ratio_of_one
  claim result.quantity <= stock and result.covers <= shortfall
  claim result.quantity > 0 or spare > 0
  claim result.covers == shortfall or result.quantity == stock
  claim result.covers * ratio.units <= result.quantity * ratio_of_one + spare
  claim result.covers == shortfall
    or (result.covers + 1) * ratio.units > result.quantity * ratio_of_one + spare
  claim (result.quantity - 1) * ratio_of_one + spare < shortfall * ratio.units

  wanted = (shortfall * ratio.units - spare + ratio_of_one - 1) / ratio_of_one
  if wanted <= stock { return Draw { quantity: wanted, covers: shortfall } }
  Draw { quantity: stock, covers: (stock * ratio_of_one + spare) / ratio.units }
}

fn Outlook.record(edit self, substitute: Size, day: Day, drawn: Draw) {
  claim every other: Int {
    taken_from(self, other)
      == taken_from(old self, other) + if other == substitute { drawn.quantity } else { 0 }
  }

  @shelf.cover(drawn.covers)

  // Stock only falls, so once an item has moved on from a substitute it never goes back.
  if @transfers.last()?.substitute != substitute {
    @transfers.push(Transfer { substitute, first_day: day })
  }

  edit transfer = @transfers[@transfers.size - 1]
  transfer.quantity += drawn.quantity
  transfer.covers += drawn.covers
}

// Returns the items whose demand made this one run out, or run out sooner.
pub fn causes(outlooks: [Outlook], item: Size) -> List<Size> {
  var found = List<Size>()
  if not outlooks[item].shelf.is_brought_on() { return found }
  for other, outlook in outlooks {
    if outlook.transfers.any(it => it.substitute == item) { found.push(other) }
  }

  found
}

// Returns the items that this one's demand made run out, or run out sooner.
pub fn effects(outlooks: [Outlook], item: Size) -> List<Size> {
  substitutes = outlooks[item].transfers.map(it => it.substitute)
  substitutes.filter(other => outlooks[other].shelf.is_brought_on())
}
