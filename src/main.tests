// These tests run the real server on a simulated network, disk and clock. Each starts on
// 2027-03-01, just after 09:00 UTC.
import json
import server/scenarios { Reply, TestClient, anonymous, as_user, kill, start }

with scenarios

fn with_server(scenario: fn()) {
  tokens = [
    "QUARTERMASTER_TOKENS=quinn:[REDACTED]quinn",
    "STAFF_TOKENS=ann:[REDACTED]ann,bo:[REDACTED]bo",
  ]

  scenarios.run(main, settings: tokens, scenario)
}

fn person(name: Str) -> TestClient {
  as_user(name).with_header("authorization", "Bearer [REDACTED]{name}")
}

fn quartermaster() -> TestClient { person("quinn") }

fn put_item(code: Str, unit: Str = "L") -> Reply {
  quartermaster().put("/items/{code}", json.object().put("name", code).put("unit", unit).finish())
}

test "only the quartermaster saves an item, and it survives a crash" {
  with_server(() => {
    body = `{"name":"Fresh milk","unit":"L"}`
    expect anonymous().put("/items/milk", body).status() == 401
    expect person("stranger").put("/items/milk", body).status() == 401
    expect person("ann").put("/items/milk", body).status() == 403
    expect put_item("Milk").status() == 400
    expect put_item("milk").status() == 201

    kill()
    start([])
    expect put_item("milk").status() == 200
  })
}
