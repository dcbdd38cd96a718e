// Helpers for the scenes, which run the real server on a simulated network, disk and clock. A scene
// starts just after 09:00 UTC, and its days are counted from today, which is day 0.
import json
import time
import server/scenarios { Reply, TestClient, as_user }
import ../main { with_server }

// Ten people arrived on day -400, and stay.
pub fn with_station(ship: Int = 50, scene: fn()) {
  with_server(() => {
    expect move_people(-400, "arrival", 10).status() == 201
    expect set_ship(ship).status() == 200
    scene()
  })
}

pub fn person(name: Str) -> TestClient {
  as_user(name).with_header("authorization", "Bearer [REDACTED]{name}")
}

pub fn quartermaster() -> TestClient { person("quinn") }

// Ann is one of the staff. She reads and posts whatever doesn't need the quartermaster.
pub fn ann() -> TestClient { person("ann") }

pub fn date(day: Int) -> Text {
  "{time.Date.from_day_number(time.date(Clock.now()).day_number() + day)}"
}

// The days as a `column` has them.
pub fn dates(days: [Int]) -> Text { days.map(day => json.quote(date(day))).join(" ") }

// Replaces each day in angle brackets with its date.
pub fn dated(text: Str) -> Text {
  text.split('<')
    .map(piece => {
      (day, rest) = piece.cut('>')
      after = rest else return copy piece
      date(day.to_int() else panic("a bad sample")) + after
    })
    .join("")
}

expect dated("from <-1> to <10>") == "from 2027-02-28 to 2027-03-11"

pub fn time_on(day: Int, hour: Int) -> Text { "{date(day)}T{hour.zero_pad(2)}:00:00.000Z" }

pub fn midnight(day: Int) -> Text { time_on(day, 0) }

pub fn noon(day: Int) -> Text { time_on(day, 12) }

pub fn move_people(day: Int, kind: Str, people: Int) -> Reply {
  movement = json.object().put("date", date(day)).put("kind", kind).put("people", people)
  ann().post("/movements", movement.finish())
}

pub fn set_ship(day: Int) -> Reply {
  quartermaster().put("/ship", json.object().put("date", date(day)).finish())
}

// These have no limits, so that a scene can send what the server should refuse.
pub type Quantity = Decimal(3)
pub type Ratio = Decimal(6)

// `settings` are members of a JSON object, such as `"pack":25`. Unless it's told otherwise, this
// names an item after its code, and measures milk in L and everything else in kg.
pub fn save_item(
  code: Str,
  substitutes: [(Str, Ratio)] = [],
  settings: Str = "",
  name: Str? = none,
  unit: Str? = none,
) -> Reply {
  usual_unit = if code == "milk" { "L" } else { "kg" }
  var body = `{"name":` + json.quote(name else code) + `,"unit":` + json.quote(unit else usual_unit)
  if not substitutes.is_empty() {
    listed = substitutes.map(((item, ratio)) => {
      json.object().put("item", item).put("ratio", ratio).finish()
    })

    body += `,"substitutes":[` + listed.join(",") + `]`
  }

  if not settings.is_empty() { body += "," + settings }
  quartermaster().put("/items/{code}", body + `}`)
}

// Posts an entry, and returns its id. With no `hour`, a count is at 23:00 and anything else at
// noon. Those are still to come today, so today's entries are at 08:00.
pub fn post(code: Str, day: Int, kind: Str, quantity: Quantity, hour: Int? = none) -> Text {
  usual_hour = if day == 0 { 8 } else if kind == "count" { 23 } else { 12 }
  at = time_on(day, hour else usual_hour)
  entry = json.object().put("kind", kind).put("quantity", quantity).put("at", at)
  reply = ann().post("/items/{code}/entries", entry.finish())
  expect reply.status() == 201
  reply.text_at("id")
}

// Each is a day and what was counted.
pub fn post_counts(code: Str, counts: [(Int, Quantity)]) {
  for (day, quantity) in counts { _ = post(code, day, "count", quantity) }
}

// Saves a plain item, and posts its counts.
pub fn add_counted(code: Str, counts: [(Int, Quantity)]) {
  expect save_item(code).status() == 201
  post_counts(code, counts)
}

// Posts the same issue on each day.
pub fn post_issues(code: Str, first_day: Int, last_day: Int, quantity: Quantity) {
  for day in first_day..=last_day { _ = post(code, day, "issue", quantity) }
}

pub fn void(code: Str, id: Str) {
  expect ann().post("/items/{code}/entries/{id}/void", "").status() == 200
}

pub type HoldAction = hold | release

// Holds or releases an item, now or `at` another time.
pub fn act(action: HoldAction, code: Str, at: Str? = none) -> Reply {
  body = if at is some(then) { json.object().put("at", then).finish() } else { `{}` }
  quartermaster().post("/items/{code}/{action.name}", body)
}

pub fn hold_between(code: Str, since: Str, until: Str) {
  expect act(:hold, code, since).status() == 200
  expect act(:release, code, until).status() == 200
}

pub const to_powder: List<(Str, Ratio)> = [("powder", 0.1)]

// How the dairy's use shows in its books. With `no_entries`, it has no use and no stock.
pub type Recorded = by_counts | by_issues | no_entries

// Milk's substitute is powder, at 0.1. The station uses 10 L of milk and 1 kg of powder a day, and
// has 100 L and 60 kg left.
pub fn add_dairy(recorded: Recorded) {
  _ = save_item("powder")
  _ = save_item("milk", to_powder)
  match recorded {
    :by_counts => {
      post_counts("milk", [(-10, 200), (0, 100)])
      post_counts("powder", [(-10, 70), (0, 60)])
    }
    :by_issues => {
      post_counts("milk", [(-11, 200)])
      post_counts("powder", [(-11, 70)])
      post_issues("milk", -10, -1, 10)
      post_issues("powder", -10, -1, 1)
    }
    :no_entries => {}
  }
}

// A refusal's status and code.
pub fn refusal(reply: Reply) -> (Int, Text) { (reply.status(), reply.text_at("error")) }

// One field of each row in one of a reply's lists, with spaces between.
pub fn column(reply: Reply, list: Str, field: Str) -> Text {
  List.filled_by(reply.int_at("{list}.size"), i => reply.json_at("{list}.{i}.{field}")).join(" ")
}

pub fn report() -> Reply { ann().get("/report") }

// One field of each of the report's items.
pub fn reported(field: Str) -> Text { column(report(), "items", field) }

// One field of each of the report's shortages.
pub fn shortages(field: Str) -> Text { column(report(), "shortages", field) }

pub fn order(until: Int = 120) -> Reply { ann().get("/order?until={date(until)}") }

// One field of each of the order's items.
pub fn ordered(field: Str, until: Int = 120) -> Text { column(order(until), "items", field) }
