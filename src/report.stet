// The routes for the ship's date, and for the report of what will run out before it comes.
import error
import json { Json, Number }
import time { Date }
import server/http { Request, Response, SignedIn }
import server/verbs { Verbs }
import ./access { Quartermaster }
import ./amounts { figure, rate_figure }
import ./calendar { Day, date_of }
import ./doubts { Doubt }
import ./projection { Outlook, Transfer }
import ./rates
import ./roster { People }
import ./state { database, State }
import ./survey { Surveyed }

pub const max_days_ahead = 1_096  // three years, so that two ships can be missed

pub fn add_routes(edit router: http.Router<Text>) {
  router.write("PUT /ship", set_ship)
  router.read("GET /ship", show_ship)

  // This reads every entry, and takes several seconds once the quotas are full.
  router.with(http.Options { time_limit: 120s }, group => group.read("GET /report", show_report))
}

data Ship is Json { date: Date }

pub fn is_ahead(ship: Date, today: Day) -> Bool {
  today < ship.day_number() <= today + max_days_ahead
}

fn check_ahead(ship: Date, today: Day) {
  if not is_ahead(ship, today) {
    fail error.bad_request("The ship's date must be 1 to {max_days_ahead} days from today.")
  }
}

fn set_ship(caller: Quartermaster, request: Request, ship: Ship) -> Response {
  database.write(request, caller, (state, tx) => {
    check_ahead(ship.date, calendar.day_of(tx.now))
    state.ship = ship.date
    http.json_of(200, ship)
  })
}

fn show_ship(_: SignedIn<Text>, request: Request) -> Ship {
  Ship { date: error.found(database.read(request, state => state.ship)) }
}

data Report is Json {
  today: Date,
  ship: Date,
  person_days: Int,
  shortages: List<Shortage>,  // the soonest first
  no_known_use: List<Text>,   // Nothing can be said of when these will run out.
  items: List<Line>,
}

data Shortage {
  item: Text,
  runs_out: Date,
  runs_out_alone: Date?,
  brought_on_by: List<Text>,
  passes_to: List<Passed>,
  brings_on: List<Text>,
  unmet: Number,
  unmet_from: Date?,
}

Shortage is Json { writes_null = true }

pub data Passed is Json { item: Text, first_day: Date, quantity: Number, covers: Number }

data Line {
  item: Text,
  name: Text,
  unit: Text,
  last_count: Moment?,
  book_stock: Number,
  likely_stock: Number,
  held: Number,
  per_person_day: Number,
  learned_per_person_day: Number,
  demand: Number,
  used_as_substitute: Number,
  left_at_ship: Number,
  doubts: List<Doubt>,
}

Line is Json { writes_null = true }

// `ship` tries another date than the saved one.
data WhatIf is http.Query { ship: Date? = none }

fn show_report(_: SignedIn<Text>, request: Request, what_if: WhatIf) -> Report {
  today = calendar.today()
  database.read(request, state => report(state, today, next_ship(state, today, what_if.ship)))
}

// Returns the date that was asked about, or else the saved one.
pub fn next_ship(state: State, today: Day, asked: Date?) -> Date {
  if asked is some(date) { check_ahead(date, today) }
  ship = asked else state.ship
  if ship is some(date) and is_ahead(date, today) { return date }
  fail error.conflict("Set the date of the next ship first.", code: "no_ship")
}

pub data Forecast { people: List<People>, items: List<Surveyed>, outlooks: List<Outlook> }

// The stores have to last from today through the day before the ship.
pub fn forecast(state: State, today: Day, ship: Date) -> Forecast {
  claim result.outlooks.size == result.items.size

  // Each item goes from its likely stock, or from none if it's on hold, at its planned rate, or
  // else its learned one. None expires.
  claim every i in 0..result.items.size {
    (it, shelf) = (result.items[i], result.outlooks[i].shelf)
    rate = if it.item.planned_per_person_day is some(planned) {
      planned.units
    } else {
      it.supply.rate
    }

    shelf.opening == (if it.is_held { 0 } else { it.supply.stock })
      and shelf.demand == rate * result.people.sum() / rates.per_thousandth
      and shelf.expired == 0
  }

  // No demand is met from held stock, and none of it is left for the order.
  claim every i, it in result.items {
    if state.held_since(it.code) is not none {
      shelf = result.outlooks[i].shelf
      shelf.used == 0 and shelf.lent == 0 and shelf.left == 0
    }
  }

  roster = state.roster()
  people = roster.people_from(today, until: ship.day_number())
  items = survey.survey(state, roster, today)
  outlooks = projection.project(items.map(it => it.planned()), today, people)
  Forecast { people, items, outlooks }
}

pub fn no_known_use(items: [Surveyed]) -> List<Text> {
  items.filter(it => not it.has_known_use()).map(it => copy it.code)
}

fn report(state: State, today: Day, ship: Date) -> Report {
  Forecast { people, items, outlooks } = forecast(state, today, ship)
  Report {
    today: date_of(today),
    ship,
    person_days: people.sum(count => Int(count)),
    shortages: shortages(items, outlooks),
    no_known_use: no_known_use(items),
    items: List.filled_by(items.size, position => line(items[position], outlooks[position])),
  }
}

spec fn Shortage.is_of(self, surveyed: Surveyed, outlook: Outlook) -> Bool {
  @item == surveyed.code
    and outlook.shelf.runs_out == @runs_out.day_number()
    and @unmet == figure(outlook.shelf.unmet)
}

fn shortages(items: [Surveyed], outlooks: [Outlook]) -> List<Shortage> {
  require items.size == outlooks.size

  // Every item that can't meet its demand is listed, and so is any other that runs out.
  claim every i, outlook in outlooks {
    if outlook.shelf.demand > outlook.shelf.used or outlook.shelf.runs_out is not none {
      any it in result { it.is_of(items[i], outlook) }
    }
  }

  claim result.size == outlooks.count(it => it.shelf.runs_out is not none)
  claim every i in 1..result.size { result[i - 1].runs_out <= result[i].runs_out }

  var found = List<Shortage>()
  for position, outlook in outlooks {
    if outlook.shelf.runs_out is some(day) { found.push(shortage(position, day, items, outlooks)) }
  }

  found.sorted_by(it => it.runs_out)
}

fn shortage(position: Size, runs_out: Day, items: [Surveyed], outlooks: [Outlook]) -> Shortage {
  outlook = outlooks[position]
  Shortage {
    item: items[position].code,
    runs_out: date_of(runs_out),
    runs_out_alone: outlook.shelf.runs_out_alone.map(date_of),
    brought_on_by: projection.causes(outlooks, position).map(other => copy items[other].code),
    passes_to: outlook.transfers.map(it => passed(it, items)),
    brings_on: projection.effects(outlooks, position).map(other => copy items[other].code),
    unmet: figure(outlook.shelf.unmet),
    unmet_from: outlook.unmet_from.map(date_of),
  }
}

pub fn passed(transfer: Transfer, items: [Surveyed]) -> Passed {
  Passed {
    item: items[transfer.substitute].code,
    first_day: date_of(transfer.first_day),
    quantity: figure(transfer.quantity),
    covers: figure(transfer.covers),
  }
}

fn line(surveyed: Surveyed, outlook: Outlook) -> Line {
  Line {
    item: surveyed.code,
    name: surveyed.item.name,
    unit: surveyed.item.unit,
    last_count: surveyed.last_count,
    book_stock: figure(surveyed.book_stock),
    likely_stock: figure(surveyed.supply.stock),
    held: figure(surveyed.held()),
    per_person_day: rate_figure(surveyed.planned().rate),
    learned_per_person_day: rate_figure(surveyed.supply.rate),
    demand: figure(outlook.shelf.demand),
    used_as_substitute: figure(outlook.shelf.lent),
    left_at_ship: figure(outlook.shelf.left),
    doubts: surveyed.doubts,
  }
}
