// Helpers for the scenes, which run the real server on a simulated network, disk and clock. A scene
// starts just after 09:00 UTC, and its days are counted from today, which is day 0.
import json
import time
import server/scenarios { Reply, TestClient, as_user }
import ../main { with_server }

// Ten people arrived on day -400, and stay.
pub fn with_station(ship: Int = 50, scene: fn()) {
  with_server(() => {
    expect move_people(-400, "arrival", 10).status() == 201
    expect set_ship(ship).status() == 200
    scene()
  })
}

pub fn person(name: Str) -> TestClient {
  as_user(name).with_header("authorization", "Bearer [REDACTED]{name}")
}

pub fn quartermaster() -> TestClient { person("quinn") }

// Ann is one of the staff. She reads and posts whatever doesn't need the quartermaster.
pub fn ann() -> TestClient { person("ann") }

pub fn date(day: Int) -> Text {
  "{time.Date.from_day_number(time.date(Clock.now()).day_number() + day)}"
}

pub fn time_on(day: Int, hour: Int) -> Text { "{date(day)}T{hour.zero_pad(2)}:00:00.000Z" }

pub fn move_people(day: Int, kind: Str, people: Int) -> Reply {
  movement = json.object().put("date", date(day)).put("kind", kind).put("people", people)
  ann().post("/movements", movement.finish())
}

pub fn set_ship(day: Int) -> Reply {
  quartermaster().put("/ship", json.object().put("date", date(day)).finish())
}

// These have no limits, so that a scene can send what the server should refuse.
pub type Quantity = Decimal(3)
pub type Ratio = Decimal(6)

// `settings` are members of a JSON object, such as `"pack":25`. Unless it's told otherwise, this
// names an item after its code, and measures milk in L and everything else in kg.
pub fn save_item(
  code: Str,
  substitutes: [(Str, Ratio)] = [],
  settings: Str = "",
  name: Str? = none,
  unit: Str? = none,
) -> Reply {
  usual_unit = if code == "milk" { "L" } else { "kg" }
  var body = `{"name":` + json.quote(name else code) + `,"unit":` + json.quote(unit else usual_unit)
  if not substitutes.is_empty() {
    listed = substitutes.map(((item, ratio)) => {
      json.object().put("item", item).put("ratio", ratio).finish()
    })

    body += `,"substitutes":[` + listed.join(",") + `]`
  }

  if not settings.is_empty() { body += "," + settings }
  quartermaster().put("/items/{code}", body + `}`)
}

// Posts an entry, and returns its id. With no `hour`, a count is at 23:00 and anything else at
// noon. Those are still to come today, so today's entries are at 08:00.
pub fn post(code: Str, day: Int, kind: Str, quantity: Quantity, hour: Int? = none) -> Text {
  usual_hour = if day == 0 { 8 } else if kind == "count" { 23 } else { 12 }
  at = time_on(day, hour else usual_hour)
  entry = json.object().put("kind", kind).put("quantity", quantity).put("at", at)
  reply = ann().post("/items/{code}/entries", entry.finish())
  expect reply.status() == 201
  reply.text_at("id")
}

pub fn void(code: Str, id: Str) {
  expect ann().post("/items/{code}/entries/{id}/void", "").status() == 200
}

// One field of each row in one of a reply's lists, with spaces between.
pub fn column(reply: Reply, list: Str, field: Str) -> Text {
  List.filled_by(reply.int_at("{list}.size"), i => reply.json_at("{list}.{i}.{field}")).join(" ")
}
