// The route for the report of what will run out before the next ship.
import json { Json, Number }
import time { Date }
import server/http { Request, SignedIn }
import server/verbs { Verbs }
import ./amounts { figure, rate_figure }
import ./calendar { Day, date_of }
import ./doubts { Doubt }
import ./forecast { Forecast, Passed }
import ./projection { Outlook }
import ./ship { next_ship }
import ./state { database, State }
import ./survey { Surveyed }

pub fn add_routes(edit router: http.Router<Text>) {
  // This reads every entry, and takes several seconds once the quotas are full.
  router.with(http.Options { time_limit: 120s }, group => group.read("GET /report", show_report))
}

data Report is Json {
  today: Date,
  ship: Date,
  person_days: Int,
  shortages: List<Shortage>,  // the soonest first
  no_known_use: List<Text>,   // Nothing can be said of when these will run out.
  items: List<Line>,
}

data Shortage {
  item: Text,
  runs_out: Date,
  runs_out_alone: Date?,
  brought_on_by: List<Text>,
  passes_to: List<Passed>,
  brings_on: List<Text>,
  unmet: Number,
  unmet_from: Date?,
}

Shortage is Json { writes_null = true }

data Line {
  item: Text,
  name: Text,
  unit: Text,
  last_count: Moment?,
  book_stock: Number,
  likely_stock: Number,
  held: Number,
  per_person_day: Number,
  learned_per_person_day: Number,
  demand: Number,
  used_as_substitute: Number,
  left_at_ship: Number,
  doubts: List<Doubt>,
}

Line is Json { writes_null = true }

// `ship` tries another date than the saved one.
data WhatIf is http.Query { ship: Date? = none }

fn show_report(_: SignedIn<Text>, request: Request, what_if: WhatIf) -> Report {
  today = calendar.today()
  database.read(request, state => report(state, today, next_ship(state, today, what_if.ship)))
}

fn report(state: State, today: Day, ship: Date) -> Report {
  Forecast { people, items, outlooks } = Forecast.of(state, today, ship)
  Report {
    today: date_of(today),
    ship,
    person_days: people.sum(count => Int(count)),
    shortages: shortages(items, outlooks),
    no_known_use: forecast.no_known_use(items),
    items: List.filled_by(items.size, position => line(items[position], outlooks[position])),
  }
}

spec fn Shortage.is_of(self, surveyed: Surveyed, outlook: Outlook) -> Bool {
  @item == surveyed.code
    and outlook.shelf.runs_out == @runs_out.day_number()
    and @unmet == figure(outlook.shelf.unmet)
}

fn shortages(items: [Surveyed], outlooks: [Outlook]) -> List<Shortage> {
  require items.size == outlooks.size

  // Every item that can't meet its demand is listed, and so is any other that runs out.
  claim every i, outlook in outlooks {
    if outlook.shelf.demand > outlook.shelf.used or outlook.shelf.runs_out is not none {
      any it in result { it.is_of(items[i], outlook) }
    }
  }

  claim result.size == outlooks.count(it => it.shelf.runs_out is not none)
  claim every i in 1..result.size { result[i - 1].runs_out <= result[i].runs_out }

  var found = List<Shortage>()
  for position, outlook in outlooks {
    if outlook.shelf.runs_out is some(day) { found.push(shortage(position, day, items, outlooks)) }
  }

  found.sorted_by(it => it.runs_out)
}

fn shortage(position: Size, runs_out: Day, items: [Surveyed], outlooks: [Outlook]) -> Shortage {
  outlook = outlooks[position]
  Shortage {
    item: items[position].code,
    runs_out: date_of(runs_out),
    runs_out_alone: outlook.shelf.runs_out_alone.map(date_of),
    brought_on_by: projection.causes(outlooks, position).map(other => copy items[other].code),
    passes_to: outlook.transfers.map(it => forecast.passed(it, items)),
    brings_on: projection.effects(outlooks, position).map(other => copy items[other].code),
    unmet: figure(outlook.shelf.unmet),
    unmet_from: outlook.unmet_from.map(date_of),
  }
}

fn line(surveyed: Surveyed, outlook: Outlook) -> Line {
  Line {
    item: surveyed.code,
    name: surveyed.item.name,
    unit: surveyed.item.unit,
    last_count: surveyed.books.last_count,
    book_stock: figure(surveyed.books.stock),
    likely_stock: figure(surveyed.estimate.stock),
    held: figure(surveyed.held()),
    per_person_day: rate_figure(surveyed.supply().rate),
    learned_per_person_day: rate_figure(surveyed.estimate.rate),
    demand: figure(outlook.shelf.demand),
    used_as_substitute: figure(outlook.shelf.lent),
    left_at_ship: figure(outlook.shelf.left),
    doubts: surveyed.doubts(),
  }
}
