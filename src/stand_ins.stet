// While fresh milk was out, its drinkers took powder. The projection passes that demand to powder
// itself, so it has to come out of powder's own rate, or it would be counted twice.
import ./calendar { Day }
import ./catalog
import ./daily { Row }
import ./projection { Fallback }
import ./rates { Rate }
import ./roster { Roster }
import ./usage

// On a day that's `out`, none of the item was used and none was left.
type Presence = stocked | short | out

// The little that's kept of each item's rows, which are too large to hold for all items at once.
pub type History {
  first_day: Day,
  days: List<Presence>,
  whole_person_days: Int,
  pub readonly rate: Rate,
}

pub fn History.of(rows: [Row], rate: Rate, today: Day) -> History {
  claim result.rate == rate

  History {
    first_day: rows.first()?.day else today,
    days: rows.map(row => presence(row)),
    whole_person_days: rows.sum(row => if usage.is_whole_day(row, today) {
      Int(row.people)
    } else {
      0
    }),
    rate,
  }
}

fn presence(row: Row) -> Presence {
  if not row.is_short { return :stocked }
  if row.issues + row.lost + row.likely_stock() > 0 { :short } else { :out }
}

// The person-days for which `substitute` took all of `item`'s demand.
data Cover { item: Size, substitute: Fallback, person_days: Int }

pub spec fn is_fallback(fallbacks: [List<Fallback>], item: Int) -> Bool {
  any list in fallbacks { list.any(it => it.item == item) }
}

// Returns each item's rate without the demand that it took over from others. `rows_of` returns the
// rows that an item's History was made from.
pub fn own_rates(
  histories: [History],
  fallbacks: [List<Fallback>],
  roster: Roster,
  today: Day,
  rows_of: fn(Size) -> List<Row>,
) -> List<Rate> {
  claim result.size == histories.size
  claim every item in 0..histories.size {
    result[item] == histories[item].rate
      or (result[item] < histories[item].rate and is_fallback(fallbacks, item))
  }

  // For each item and day, whether another item's demand may have reached it.
  var is_shared = histories.map(history => List.filled(history.days.size, false))
  var covers = List<Cover>()
  for item in 0..histories.size {
    invariant every cover in covers { is_fallback(fallbacks, cover.substitute.item) }

    covers.append(trace_demand(item, histories, fallbacks[item], roster, today, edit is_shared))
  }

  // What was taken over is judged by unshared days alone. Otherwise, of two items that stand in for
  // each other, one's empty days would raise the other's rate, and so lower its own.
  unshared_rates = List.filled_by(histories.size, item => {
    if not is_shared[item].has(true) { return histories[item].rate }
    unshared = rows_of(item).filter(row => not is_shared[item][row.day - histories[item].first_day])
    usage.learn(unshared, today).total()
  })

  var taken_over = List.filled(histories.size, Rate(0))
  for cover in covers {
    Fallback { item: substitute, ratio } = cover.substitute
    rate = unshared_rates[cover.item] * ratio.units / catalog.ratio_of_one
    taken_over[substitute] += rate * cover.person_days / histories[substitute].whole_person_days
  }

  List.filled_by(
    histories.size,
    item => own_rate(histories[item].rate, taken_over[item], unshared_rates[item]),
  )
}

// People may have gone without instead of switching, so the rate stays at least what it was on
// unshared days.
fn own_rate(observed: Rate, taken_over: Rate, unshared: Rate) -> Rate {
  min(observed, max(observed - taken_over, unshared))
}

// Follows an item's demand, on each day when it was short, to the first fallback that had stock.
fn trace_demand(
  item: Size,
  histories: [History],
  fallbacks: [Fallback],
  roster: Roster,
  today: Day,
  edit is_shared: [List<Bool>],
) -> List<Cover> {
  claim every cover in result { fallbacks.has(cover.substitute) }

  var covers = fallbacks.map(substitute => Cover { item, substitute, person_days: 0 })
  for offset, wanted in histories[item].days {
    if wanted is :stocked { continue }
    day = histories[item].first_day + offset
    for edit cover in covers {
      other = cover.substitute.item
      at = day - histories[other].first_day
      offered = histories[other].days.get(at) else continue
      is_shared[other][at] = true
      if offered is :stocked {
        if wanted is :out and day < today { cover.person_days += roster.people_on(day) }
        break
      }
    }
  }

  covers.filter(cover => cover.person_days > 0)
}
