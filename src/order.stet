// The route for what the next ship should bring.
import error
import json { Json, Number }
import time { Date }
import server/http { Request, SignedIn }
import server/verbs { Verbs }
import ./amounts { figure, rate_figure, whole_figure }
import ./calendar { Day, date_of, horizon_days, is_within_horizon }
import ./doubts { Doubt }
import ./forecast { Forecast, Passed }
import ./ordering { Orderable, Ordered }
import ./shelf { Amount }
import ./ship { next_ship }
import ./state { database, State }
import ./survey { Surveyed }

pub fn add_routes(edit router: http.Router<Text>) {
  // This does all of the report's work first.
  router.with(http.Options { time_limit: 120s }, group => group.read("GET /order", show_order))
}

data Order is Json {
  ship: Date,
  until: Date,
  person_days: Int,
  no_known_use: List<Text>,
  items: List<Line>,
}

data Line {
  item: Text,
  name: Text,
  unit: Text,
  per_person_day: Number,
  doubts: List<Doubt>,
  held: Number,
  left_at_ship: Number,
  packs: Number,
  quantity: Number,
  demand: Number,
  used: Number,
  used_as_substitute: Number,
  expired: Number,
  left_at_end: Number,
  passes_to: List<Passed>,
  unmet: Number,
  unmet_from: Date?,
}

Line is Json { writes_null = true }

// `ship` tries another date than the saved one.
data Dates is http.Query { until: Date, ship: Date? = none }

fn show_order(_: SignedIn<Text>, request: Request, dates: Dates) -> Order {
  today = calendar.today()
  database.read(request, state => {
    ship = next_ship(state, today, dates.ship)
    if not is_within_horizon(dates.until, from: ship.day_number()) {
      fail error.bad_request("`until` must be 1 to {horizon_days} days after the ship.")
    }

    order(state, today, ship, dates.until)
  })
}

// The order has to last from the ship's day through the day before `until`.
fn order(state: State, today: Day, ship: Date, until: Date) -> Order {
  // A held item starts from nothing, so its demand and others' can only be met by what's ordered.
  claim every it in result.items {
    if state.held_since(it.item) is not none { it.left_at_ship == figure(0) }
  }

  Forecast { items, outlooks, .. } = Forecast.of(state, today, ship)
  first_day = ship.day_number()
  people = state.roster().people_from(first_day, until.day_number())
  at_ship = List.filled_by(items.size, i => orderable(items[i], outlooks[i].shelf.left, first_day))
  ordered = ordering.plan(at_ship, first_day, people)
  Order {
    ship,
    until,
    person_days: people.sum(count => Int(count)),
    no_known_use: forecast.no_known_use(items),
    items: List.filled_by(items.size, i => line(items[i], at_ship[i], ordered[i], items)),
  }
}

fn orderable(surveyed: Surveyed, left: Amount, ship: Day) -> Orderable {
  item = surveyed.item
  var supply = surveyed.supply()
  supply.stock = left
  if item.keeps_days is some(days) { supply.use_by = ship + days - 1 }
  Orderable { supply, pack: item.pack else 1, max_packs: item.max_packs }
}

fn line(surveyed: Surveyed, at_ship: Orderable, ordered: Ordered, items: [Surveyed]) -> Line {
  Line {
    item: surveyed.code,
    name: surveyed.item.name,
    unit: surveyed.item.unit,
    per_person_day: rate_figure(at_ship.supply.rate),
    doubts: surveyed.doubts(),
    held: figure(surveyed.held()),
    left_at_ship: figure(at_ship.supply.stock),
    packs: whole_figure(ordered.packs),
    quantity: figure(ordered.quantity),
    demand: figure(ordered.demand),
    used: figure(ordered.used),
    used_as_substitute: figure(ordered.lent),
    expired: figure(ordered.expired),
    left_at_end: figure(ordered.left),
    passes_to: ordered.transfers.map(it => forecast.passed(it, items)),
    unmet: figure(ordered.unmet),
    unmet_from: ordered.unmet_from.map(date_of),
  }
}
