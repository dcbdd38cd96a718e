// The routes for the catalog of items, and for putting them on hold.
import error
import format { Flat }
import json { Json }
import server/http { Request, Response, SignedIn }
import server/verbs { Verbs }
import ./access { Quartermaster }
import ./calendar
import ./catalog { Code, Item }
import ./hold { Hold }
import ./state { database, State }

pub fn add_routes(edit router: http.Router<Text>) {
  // allow(mass-assignment): the quartermaster sets all of an item's fields.
  router.write("PUT /items/:code", save)
  router.read("GET /items", list)
  router.read("GET /items/:code", show)
  router.write("DELETE /items/:code", remove)
  router.write("POST /items/:code/hold", post_hold)
  router.write("POST /items/:code/release", post_release)
}

data ItemView is Json { code: Text, item: Flat<Item>, held_since: Moment? }

fn view(state: State, code: Str, item: Item) -> ItemView {
  ItemView { code, item: Flat(item), held_since: state.held_since(code) }
}

fn save(caller: Quartermaster, request: Request, code: Str, item: Item) -> Response {
  _ = error.check_field("code", Code.of(code), "must be 1 to 64 of a-z, 0-9, - and _")
  named = Set.of(item.substitutes.map(it => it.item))
  if named.has(code) or named.size < item.substitutes.size {
    fail error.bad_request("Each substitute must be another item, and be listed once.")
  }

  database.write(request, caller, (state, _) => {
    status: u16 = if state.items.has(code) { 200 } else { 201 }
    state.items.put(code, item)
    http.json_of(status, view(state, code, item))
  })
}

data Items is Json { items: List<ItemView> }

fn list(_: SignedIn<Text>, request: Request) -> Items {
  database.read(request, state => {
    Items { items: state.items.all().to_list().map(((code, item)) => view(state, code, item)) }
  })
}

fn show(_: SignedIn<Text>, request: Request, code: Str) -> ItemView {
  database.read(request, state => view(state, code, error.found(state.items.get(code))))
}

// `State.rules` refuses this if the item has entries, or is another's substitute.
fn remove(caller: Quartermaster, request: Request, code: Str) -> Response {
  database.write(request, caller, (state, _) => {
    if not state.items.has(code) { fail error.not_found() }
    state.items.remove(code)
    for key in state.holds.all().under(code).keys() { state.holds.remove(key) }
    http.empty(204)
  })
}

data When is Json { at: Moment? = none }

fn When.checked(self, now: Moment) -> Moment {
  at = @at else now
  if calendar.is_past(at, now) { return at }
  fail error.bad_request("The time must be in 2000 or later, and not in the future.")
}

fn post_hold(caller: Quartermaster, request: Request, code: Str, when: When) -> Response {
  database.write(request, caller, (state, tx) => {
    item = error.found(state.items.get(code))
    put_on_hold(edit state, code, when.checked(tx.now))
    http.json_of(200, view(state, code, item))
  })
}

fn post_release(caller: Quartermaster, request: Request, code: Str, when: When) -> Response {
  database.write(request, caller, (state, tx) => {
    item = error.found(state.items.get(code))
    release(edit state, code, when.checked(tx.now))
    http.json_of(200, view(state, code, item))
  })
}

fn put_on_hold(edit state: State, code: Str, at: Moment) {
  claim identical(state, State { ..old state, holds: state.holds })

  if state.latest_hold(code) is some(latest) {
    if latest.until is none { fail error.conflict(code: "already_held") }
    if not latest.is_over_by(at) { fail too_early() }
  }

  state.holds.insert((code, state.holds.count_under(code)), Hold { since: at })
}

fn release(edit state: State, code: Str, at: Moment) {
  claim identical(state, State { ..old state, holds: state.holds })

  since = state.held_since(code) else fail error.conflict(code: "not_held")
  if at < since { fail too_early() }
  state.holds.put((code, state.holds.count_under(code) - 1), Hold { since, until: at })
}

fn too_early() -> error.Error {
  error.conflict("That's before the item's latest hold or release.", code: "too_early")
}
