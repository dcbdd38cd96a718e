// The routes that show an item's books.
import error
import json { Json }
import time
import server/http { Request, SignedIn }
import server/verbs { Verbs }
import ./amounts { Total }
import ./calendar { Day }
import ./daily { Row }
import ./ledger { Event, Period }
import ./roster { Roster }
import ./state { database, State }
import ./survey

pub fn add_routes(edit router: http.Router<Text>) {
  router.read("GET /items/:code/periods", list_periods)

  // A substitute's days can take as long as the report, if it's joined to every other item.
  router.with(
    http.Options { time_limit: 120s },
    group => group.read("GET /items/:code/days", list_days),
  )
}

data PeriodView is Json {
  start: Moment,
  end: Moment,
  opening: Total,
  receipts: Total,
  issues: Total,
  spoilage: Total,
  unexplained: Total,
  closing: Total,
}

spec fn PeriodView.balances(self) -> Bool {
  gone = @issues.units + @spoilage.units + @unexplained.units
  @opening.units + @receipts.units - gone == @closing.units
}

fn period_view(period: Period, events: [Event]) -> PeriodView {
  proved require ledger.balances(period)
  claim result.unexplained.units == period.unexplained and result.balances()

  PeriodView {
    start: events[period.start].at,
    end: events[period.end].at,
    opening: Total.units(period.opening),
    receipts: Total.units(period.receipts),
    issues: Total.units(period.issues),
    spoilage: Total.units(period.spoilage),
    unexplained: Total.units(period.unexplained),
    closing: Total.units(period.closing),
  }
}

data Periods is Json { periods: List<PeriodView> }

fn list_periods(_: SignedIn<Text>, request: Request, code: Str) -> Periods {
  database.read(request, state => {
    if not state.items.has(code) { fail error.not_found() }
    events = ledger.opened(state.events(code))
    Periods { periods: ledger.periods(events).map(period => period_view(period, events)) }
  })
}

data DayView is Json {
  date: time.Date,
  people: Int,
  receipts: Total,
  issues: Total,
  spoilage: Total,
  unexplained: Total,
  closing: Total,
  available: Bool,
}

fn day_view(row: Row) -> DayView {
  claim result.date.day_number() == row.day and result.unexplained.units == row.lost - row.found
  claim result.available == not row.is_unavailable

  DayView {
    date: calendar.date_of(row.day),
    people: row.people,
    receipts: Total.units(row.receipts),
    issues: Total.units(row.issues),
    spoilage: Total.units(row.spoilage),
    unexplained: Total.units(row.lost - row.found),
    closing: Total.units(row.closing),
    available: not row.is_unavailable,
  }
}

spec fn shown_by(days: [DayView], day: Int) -> Int {
  days.sum(it => if it.date.day_number() <= day { it.unexplained.units } else { 0 })
}

spec fn DayView.follows(self, before: DayView) -> Bool {
  gone = @issues.units + @spoilage.units + @unexplained.units
  @date.day_number() == before.date.day_number() + 1
    and @closing.units == before.closing.units + @receipts.units - gone
}

fn day_views(state: State, code: Str, roster: Roster, today: Day) -> List<DayView> {
  // Up to any date, the days show the whole difference of each period that's over, and no more than
  // the loss of the one that's under way. So no loss grows, shrinks or strays from its period.
  claim every day: Int {
    events = ledger.opened(state.events(code))
    periods = ledger.periods(events)
    extra = shown_by(result, day) - ledger.settled_by(periods, events, day)
    0 <= extra <= ledger.pending_on(periods, events, day)
  }

  claim every i in 1..result.size { result[i].follows(result[i - 1]) }

  rows = survey.surveyed_rows(state, code, roster, today)
  views = rows.map(day_view)
  prove every day: Int { shown_by(views, day) == daily.unexplained_by(rows, day) }
  views
}

data Days is Json { days: List<DayView> }

fn list_days(_: SignedIn<Text>, request: Request, code: Str) -> Days {
  today = calendar.today()
  database.read(request, state => {
    if not state.items.has(code) { fail error.not_found() }
    Days { days: day_views(state, code, state.roster(), today) }
  })
}
