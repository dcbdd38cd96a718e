// The routes that show an item's books.
import error
import json { Json, Number }
import time
import server/http { Request, SignedIn }
import server/verbs { Verbs }
import ./amounts { figure }
import ./calendar
import ./daily { Row }
import ./ledger { Event, Period }
import ./state { database }
import ./usage

pub fn add_routes(edit router: http.Router<Text>) {
  router.read("GET /items/:code/periods", list_periods)
  router.read("GET /items/:code/days", list_days)
}

data PeriodView is Json {
  start: Moment,
  end: Moment,
  opening: Number,
  receipts: Number,
  issues: Number,
  spoilage: Number,
  unexplained: Number,
  closing: Number,
}

fn period_view(period: Period, events: [Event]) -> PeriodView {
  PeriodView {
    start: events[period.start].at,
    end: events[period.end].at,
    opening: figure(period.opening),
    receipts: figure(period.receipts),
    issues: figure(period.issues),
    spoilage: figure(period.spoilage),
    unexplained: figure(period.unexplained),
    closing: figure(period.closing),
  }
}

data Periods is Json { periods: List<PeriodView> }

fn list_periods(_: SignedIn<Text>, request: Request, code: Str) -> Periods {
  database.read(request, state => {
    if not state.items.has(code) { fail error.not_found() }
    events = ledger.opened(state.events(code))
    Periods { periods: ledger.periods(events).map(period => period_view(period, events)) }
  })
}

data DayView is Json {
  date: time.Date,
  people: Int,
  receipts: Number,
  issues: Number,
  spoilage: Number,
  unexplained: Number,
  closing: Number,
  available: Bool,
}

fn day_view(row: Row) -> DayView {
  DayView {
    date: calendar.date_of(row.day),
    people: row.people,
    receipts: figure(row.receipts),
    issues: figure(row.issues),
    spoilage: figure(row.spoilage),
    unexplained: figure(row.lost - row.found),
    closing: figure(row.closing),
    available: not row.is_short,
  }
}

data Days is Json { days: List<DayView> }

fn list_days(_: SignedIn<Text>, request: Request, code: Str) -> Days {
  today = calendar.today()
  database.read(request, state => {
    if not state.items.has(code) { fail error.not_found() }
    Days { days: usage.likely_rows(state.events(code), state.roster(), today).map(day_view) }
  })
}
