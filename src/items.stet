// The routes for the catalog of items.
import error
import json { Json }
import server/http { Request, Response }
import server/verbs { Verbs }
import ./access { Quartermaster }
import ./catalog { Code, Item, Label }
import ./state { database }

pub fn add_routes(edit router: http.Router<Text>) { router.write("PUT /items/:code", save) }

data ItemView is Json { code: Text, name: Text, unit: Text }

fn view(code: Str, item: Item) -> ItemView { ItemView { code, name: item.name, unit: item.unit } }

data NewItem is Json { name: Label, unit: Label }

fn save(caller: Quartermaster, request: Request, code: Str, new: NewItem) -> Response {
  _ = error.check_field("code", Code.of(code), "must be 1 to 64 of a-z, 0-9, - and _")
  database.write(request, caller, (state, _) => {
    status: u16 = if state.items.has(code) { 200 } else { 201 }
    item = Item { name: new.name, unit: new.unit }
    state.items.put(code, item)
    http.json_of(status, view(code, item))
  })
}
