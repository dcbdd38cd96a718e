// The routes for what staff post about an item: receipts, issues, spoilage and shelf counts.
import error
import json { Json }
import server/http { Request, Response, SignedIn }
import server/verbs { Verbs }
import ./access
import ./amounts { Quantity }
import ./calendar
import ./ledger { Kind }
import ./state { database, Entry, EntryKey, Note }

pub fn add_routes(edit router: http.Router<Text>) {
  router.write("POST /items/:code/entries", post)
  router.read("GET /items/:code/entries", list)
  router.write("POST /items/:code/entries/:id/void", void)
}

data EntryView is Json {
  id: Text,
  at: Moment,
  kind: Kind,
  quantity: Quantity,
  note: Text,
  posted_by: Text,
  voided_by: Text?,
}

fn view(key: EntryKey, entry: Entry) -> EntryView {
  Entry { kind, quantity, note, posted_by, voided_by } = entry
  EntryView { id: key.2, at: key.1, kind, quantity, note, posted_by, voided_by }
}

data NewEntry is Json { kind: Kind, quantity: Quantity, at: Moment? = none, note: Note = "" }

// An issue of more than the books hold is accepted, since it's the books that are wrong.
fn post(caller: SignedIn<Text>, request: Request, code: Str, new: NewEntry) -> Response {
  if new.quantity == 0 and new.kind is not :count {
    fail error.bad_request("Only a count may have a quantity of 0.")
  }

  database.write(request, caller, (state, tx) => {
    if not state.items.has(code) { fail error.not_found() }
    at: Moment = new.at else tx.now
    if not calendar.is_past(at, tx.now) {
      fail error.bad_request("An entry's time must be in 2000 or later, and not in the future.")
    }

    key: EntryKey = (code, at, tx.new_id())
    entry = Entry { kind: new.kind, quantity: new.quantity, note: new.note, posted_by: tx.user_id }
    state.entries.insert(key, entry)
    http.json_of(201, view(key, entry))
  })
}

type PageSize = Int where 1 <= it <= 1_000
data Wanted is http.Query { from: Text = "", limit: PageSize = 100 }

data EntryPage { entries: List<EntryView>, next: Text? }
EntryPage is Json { writes_null = true }

fn list(_: SignedIn<Text>, request: Request, code: Str, wanted: Wanted) -> EntryPage {
  database.read(request, state => {
    if not state.items.has(code) { fail error.not_found() }
    newest_first = state.entries.all().under(code).reversed()
    page = newest_first.page(wanted.from, wanted.limit, (key, entry) => some(view(key, entry)))
    EntryPage { entries: page.items, next: page.next }
  })
}

fn void(caller: SignedIn<Text>, request: Request, code: Str, id: Str) -> Response {
  database.write(request, caller, (state, tx) => {
    (key, _) = error.found(state.entries.find(it => it.id, id))
    if key.0 != code { fail error.not_found() }
    entry = error.found(state.entries.get(key))
    access.check_may_withdraw(tx, entry.posted_by)
    if entry.voided_by is not none { fail error.conflict(code: "already_voided") }

    voided = Entry { ..entry, voided_by: tx.user_id }
    state.entries.put(key, voided)
    http.json_of(200, view(key, voided))
  })
}
