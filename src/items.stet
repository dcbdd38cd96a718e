// The routes for the catalog of items.
import error
import format { Flat }
import json { Json }
import server/http { Request, Response, SignedIn }
import server/verbs { Verbs }
import ./access { Quartermaster }
import ./catalog { Code, Item }
import ./state { database }

pub fn add_routes(edit router: http.Router<Text>) {
  // allow(mass-assignment): the quartermaster sets all of an item's fields.
  router.write("PUT /items/:code", save)
  router.read("GET /items", list)
  router.read("GET /items/:code", show)
  router.write("DELETE /items/:code", remove)
}

data ItemView is Json { code: Text, item: Flat<Item> }

fn view(code: Str, item: Item) -> ItemView { ItemView { code, item: Flat(item) } }

fn save(caller: Quartermaster, request: Request, code: Str, item: Item) -> Response {
  _ = error.check_field("code", Code.of(code), "must be 1 to 64 of a-z, 0-9, - and _")
  named = Set.of(item.substitutes.map(it => it.item))
  if named.has(code) or named.size < item.substitutes.size {
    fail error.bad_request("Each substitute must be another item, and be listed once.")
  }

  database.write(request, caller, (state, _) => {
    status: u16 = if state.items.has(code) { 200 } else { 201 }
    state.items.put(code, item)
    http.json_of(status, view(code, item))
  })
}

data Items is Json { items: List<ItemView> }

fn list(_: SignedIn<Text>, request: Request) -> Items {
  database.read(request, state => {
    Items { items: state.items.all().to_list().map(((code, item)) => view(code, item)) }
  })
}

fn show(_: SignedIn<Text>, request: Request, code: Str) -> ItemView {
  view(code, error.found(database.read(request, state => state.items.get(code))))
}

// `State.rules` refuses this if the item has entries, or is another's substitute.
fn remove(caller: Quartermaster, request: Request, code: Str) -> Response {
  database.write(request, caller, (state, _) => {
    if not state.items.has(code) { fail error.not_found() }
    state.items.remove(code)
    http.empty(204)
  })
}
