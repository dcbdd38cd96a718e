// The stores from today until the next ship, which both the report and the order start from, and
// the parts that their replies have in common.
import json { Json, Number }
import time { Date }
import ./amounts { figure }
import ./calendar { Day, date_of }
import ./projection { Outlook, Transfer }
import ./rates
import ./roster { People }
import ./state { State }
import ./survey { Surveyed }

pub data Forecast { people: List<People>, items: List<Surveyed>, outlooks: List<Outlook> }

// The stores have to last from today through the day before the ship.
pub fn Forecast.of(state: State, today: Day, ship: Date) -> Forecast {
  claim result.outlooks.size == result.items.size

  // Each item goes from its likely stock, or from none if it's on hold, at its planned rate, or
  // else its learned one. None expires.
  claim every i in 0..result.items.size {
    (it, shelf) = (result.items[i], result.outlooks[i].shelf)
    rate = if it.item.planned_per_person_day is some(planned) {
      planned.units
    } else {
      it.estimate.rate
    }

    shelf.opening == (if it.is_held { 0 } else { it.estimate.stock })
      and shelf.demand == rate * result.people.sum() / rates.per_thousandth
      and shelf.expired == 0
  }

  // No demand is met from held stock, and none of it is left for the order.
  claim every i, it in result.items {
    if state.held_since(it.code) is not none {
      shelf = result.outlooks[i].shelf
      shelf.used == 0 and shelf.lent == 0 and shelf.left == 0
    }
  }

  roster = state.roster()
  people = roster.people_from(today, until: ship.day_number())
  items = survey.survey(state, roster, today)
  outlooks = projection.project(items.map(it => it.supply()), today, people)
  Forecast { people, items, outlooks }
}

pub fn no_known_use(items: [Surveyed]) -> List<Text> {
  items.filter(it => not it.has_known_use()).map(it => copy it.code)
}

pub data Passed is Json { item: Text, first_day: Date, quantity: Number, covers: Number }

pub fn passed(transfer: Transfer, items: [Surveyed]) -> Passed {
  Passed {
    item: items[transfer.substitute].code,
    first_day: date_of(transfer.first_day),
    quantity: figure(transfer.quantity),
    covers: figure(transfer.covers),
  }
}
