// Runs the stores forward a day at a time, with substitutes taking over as items run out. Items are
// known here by their positions in a list.
import ./calendar { Day }
import ./catalog { Ratio, ratio_of_one }
import ./rates { Rate }
import ./roster { People }
import ./shelf { Demand, Shelf }

pub data Fallback { item: Size, ratio: Ratio }

pub data Supply { stock: Size, rate: Rate, fallbacks: List<Fallback> }

// `quantity` is in the substitute's unit, and `covers` is in that of the item it stands in for.
pub data Transfer { substitute: Size, first_day: Day, quantity: Size = 0, covers: Demand = 0 }

pub data Outlook { shelf: Shelf, transfers: List<Transfer> = [], unmet_from: Day? = none }

// Whether a shelf began with the item's stock, and has been asked for all of its demand so far.
spec fn follows(shelf: Shelf, supply: Supply, person_days: Int) -> Bool {
  shelf.opening == supply.stock and shelf.demand == supply.rate * person_days / rates.per_thousandth
}

// `people` has the population on each day, starting with `first_day`.
pub fn project(supplies: [Supply], first_day: Day, people: [People]) -> List<Outlook> {
  claim result.size == supplies.size
  claim every i in 0..supplies.size { follows(result[i].shelf, supplies[i], people.sum()) }

  var outlooks = supplies.map(supply => Outlook { shelf: Shelf(supply.stock) }), person_days = 0
  for offset, present in people {
    invariant outlooks.size == supplies.size and person_days == people[..offset].sum()

    person_days += present
    run_day(edit outlooks, supplies, first_day + offset, person_days)
  }

  outlooks
}

// `person_days` is the running total, so that rounding doesn't build up from day to day.
fn run_day(edit outlooks: [Outlook], supplies: [Supply], day: Day, person_days: Int) {
  proved require outlooks.size == supplies.size
  proved require every i in 0..supplies.size { outlooks[i].shelf.opening == supplies[i].stock }
  claim every i in 0..supplies.size { follows(outlooks[i].shelf, supplies[i], person_days) }

  // Every item meets its own demand before it stands in for another.
  var shortfalls = List<Demand>()
  for item, supply in supplies {
    invariant every i in 0..item { follows(outlooks[i].shelf, supplies[i], person_days) }

    edit shelf = outlooks[item].shelf
    shortfalls.push(shelf.serve(day, rates.amount(supply.rate, person_days) - shelf.demand))
  }

  for item, shortfall in shortfalls {
    unmet = pass_on(edit outlooks, item, shortfall, supplies[item].fallbacks, day)
    if unmet > 0 and outlooks[item].unmet_from is none { outlooks[item].unmet_from = day }
  }
}

// Passes an item's shortfall to those of its fallbacks that have stock, and returns what's unmet.
fn pass_on(
  edit outlooks: [Outlook],
  item: Size,
  shortfall: Demand,
  fallbacks: [Fallback],
  day: Day,
) -> Demand {
  require item < outlooks.size

  claim every i in 0..outlooks.size {
    outlooks[i].shelf.opening == (old outlooks)[i].shelf.opening
      and outlooks[i].shelf.demand == (old outlooks)[i].shelf.demand
  }

  claim outlooks[item].shelf.unmet == (old outlooks)[item].shelf.unmet - shortfall + result

  // Nobody goes without while a substitute is on the shelf.
  claim if result > 0 {
    every fallback in fallbacks { outlooks[fallback.item].shelf.left == 0 }
  }

  var rest = shortfall
  for fallback in fallbacks {
    if rest == 0 { break }
    left = outlooks[fallback.item].shelf.left
    if left > 0 {
      drawn = draw(rest, fallback.ratio, left)
      outlooks[fallback.item].shelf.lend(drawn.quantity)
      outlooks[item].record(fallback.item, day, drawn)
      rest -= drawn.covers
    }

    if rest > 0 { outlooks[fallback.item].shelf.turn_away(day) }
  }

  rest
}

data Draw { quantity: Size, covers: Demand }

// Works out how much of a substitute's stock a shortfall takes. Rounding never flatters the stock.
fn draw(shortfall: Demand, ratio: Ratio, stock: Size) -> Draw {
  proved require shortfall > 0 and stock > 0
  claim 0 < result.quantity <= stock and result.covers <= shortfall
  claim result.covers == shortfall or result.quantity == stock
  claim result.covers * ratio.units <= result.quantity * ratio_of_one
  claim result.covers == shortfall
    or (result.covers + 1) * ratio.units > result.quantity * ratio_of_one
  claim (result.quantity - 1) * ratio_of_one < shortfall * ratio.units

  wanted = (shortfall * ratio.units + ratio_of_one - 1) / ratio_of_one
  if wanted <= stock { return Draw { quantity: Int(wanted), covers: shortfall } }
  Draw { quantity: stock, covers: i128(stock) * ratio_of_one / ratio.units }
}

fn Outlook.record(edit self, substitute: Size, day: Day, drawn: Draw) {
  @shelf.cover(drawn.covers)

  // Stock only falls, so once an item has moved on from a substitute it never goes back.
  if @transfers.last()?.substitute != substitute {
    @transfers.push(Transfer { substitute, first_day: day })
  }

  edit transfer = @transfers[@transfers.size - 1]
  transfer.quantity += drawn.quantity
  transfer.covers += drawn.covers
}

// Returns the items whose demand made this one run out, or run out sooner.
pub fn causes(outlooks: [Outlook], item: Size) -> List<Size> {
  var found = List<Size>()
  if not outlooks[item].shelf.is_brought_on() { return found }
  for other, outlook in outlooks {
    if outlook.transfers.any(it => it.substitute == item) { found.push(other) }
  }

  found
}

// Returns the items that this one's demand made run out, or run out sooner.
pub fn effects(outlooks: [Outlook], item: Size) -> List<Size> {
  substitutes = outlooks[item].transfers.map(it => it.substitute)
  substitutes.filter(other => outlooks[other].shelf.is_brought_on())
}
