// The routes for the date of the next ship.
import error
import json { Json }
import time { Date }
import server/http { Request, Response, SignedIn }
import server/verbs { Verbs }
import ./access { Quartermaster }
import ./calendar { Day, horizon_days, is_within_horizon }
import ./state { database, State }

pub fn add_routes(edit router: http.Router<Text>) {
  router.write("PUT /ship", save)
  router.read("GET /ship", show)
}

data Ship is Json { date: Date }

fn save(caller: Quartermaster, request: Request, ship: Ship) -> Response {
  database.write(request, caller, (state, tx) => {
    check_date(ship.date, calendar.day_of(tx.now))
    state.ship = ship.date
    http.json_of(200, ship)
  })
}

fn show(_: SignedIn<Text>, request: Request) -> Ship {
  Ship { date: error.found(database.read(request, state => state.ship)) }
}

// Returns the date that was asked about, or else the saved one.
pub fn next_ship(state: State, today: Day, asked: Date?) -> Date {
  if asked is some(date) { check_date(date, today) }
  ship = asked else state.ship
  if ship is some(date) and is_within_horizon(date, from: today) { return date }
  fail error.conflict("Set the date of the next ship first.", code: "no_ship")
}

fn check_date(ship: Date, today: Day) {
  if not is_within_horizon(ship, from: today) {
    fail error.bad_request("The ship's date must be 1 to {horizon_days} days from today.")
  }
}
