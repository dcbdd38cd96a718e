// The routes for arrivals and departures of people. Those with a future date are the plan.
import error
import json { Json }
import time
import server/http { Request, Response, SignedIn }
import server/verbs { Verbs }
import ./access
import ./calendar
import ./roster { Roster }
import ./state { database, Direction, Movement, MovementKey, Note, Party }

pub fn add_routes(edit router: http.Router<Text>) {
  router.write("POST /movements", post)
  router.read("GET /movements", list)
  router.write("DELETE /movements/:id", remove)
}

data MovementView is Json {
  id: Text,
  date: time.Date,
  kind: Direction,
  people: Int,
  note: Text,
  posted_by: Text,
  population: Int,  // on that date, after all of its movements
}

fn view(key: MovementKey, movement: Movement, roster: Roster) -> MovementView {
  (date, id) = key
  Movement { kind, people, note, posted_by } = movement
  population = roster.people_on(date.day_number())
  MovementView { id, date, kind, people, note, posted_by, population }
}

data NewMovement is Json { date: calendar.Date, kind: Direction, people: Party, note: Note = "" }

fn post(caller: SignedIn<Text>, request: Request, new: NewMovement) -> Response {
  database.write(request, caller, (state, tx) => {
    key: MovementKey = (new.date, tx.new_id())
    movement = Movement {
      kind: new.kind,
      people: new.people,
      note: new.note,
      posted_by: tx.user_id,
    }

    state.movements.insert(key, movement)
    roster = state.try_roster() else fail impossible_population()
    http.json_of(201, view(key, movement, roster))
  })
}

data Movements is Json { movements: List<MovementView> }

fn list(_: SignedIn<Text>, request: Request) -> Movements {
  database.read(request, state => {
    roster = state.roster()
    rows = state.movements.all().to_list()
    Movements { movements: rows.map(((key, movement)) => view(key, movement, roster)) }
  })
}

fn remove(caller: SignedIn<Text>, request: Request, id: Str) -> Response {
  database.write(request, caller, (state, tx) => {
    (key, movement) = error.found(state.movements.find(it => it.id, id))
    access.check_may_withdraw(tx, movement.posted_by)
    state.movements.remove(key)
    if state.try_roster() is none { fail impossible_population() }
    http.empty(204)
  })
}

fn impossible_population() -> error.Error {
  error.conflict(
    "That would leave a day with fewer than 0 or more than 10,000 people.",
    code: "impossible_population",
  )
}
