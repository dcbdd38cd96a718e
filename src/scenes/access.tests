// Who may call what, tried on every route.
import server/access_test { Customer }
import server/request_search
import server/scenarios { anonymous }
import ../main { with_server }
import ./station {
  HoldAction, act, add_dairy, ann, move_people, post, quartermaster, save_item, set_ship,
}

with scenarios

test "the health check needs no token" {
  with_server(() => { expect anonymous().get("/healthz").status() == 200 })
}

// Everyone shares one station, so both of the access test's customers are the same crew.
fn set_up_crew(_name: Str) -> Customer {
  for day in [-400, 20] { _ = move_people(day, "arrival", 10) }
  _ = set_ship(40)
  add_dairy(:by_counts)
  _ = post("milk", -5, "issue", 72)
  _ = post("milk", -4, "spoilage", 8)
  slip = post("milk", -3, "issue", 1)
  _ = quartermaster().post("/items/milk/entries/{slip}/void", "")
  for code in ["coffee", "tea"] { _ = save_item(code) }
  _ = quartermaster().delete("/items/coffee")
  for action in HoldAction.all { _ = act(action, "tea") }
  Customer {
    people: [quartermaster(), ann()],
    refused: [
      (ann(), "PUT DELETE /items/:code"),
      (ann(), "PUT /ship"),
      (ann(), "POST /items/:code/hold"),
      (ann(), "POST /items/:code/release"),
    ],
  }
}

test "strangers are kept out, and staff can't do the quartermaster's work" {
  set_time_limit(5m)
  access_test.run(with_server, set_up_crew, [:shared("/*")])
}

test "no sequence of requests breaks a rule or gets a 500" (seed: request_search.Seed) {
  request_search.run(with_server, seed, set_up_crew)
}
