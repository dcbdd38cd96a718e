// Posting, listing and voiding entries.
import tasks
import server/scenarios { Reply, power_loss, start, wait }
import ../main { with_server }
import ./station { ann, dated, person, post, quartermaster, save_item }

with scenarios

test "entries are listed newest first, whatever order they were posted in" {
  with_server(() => {
    _ = save_item("milk")
    expect ann().post("/items/milk/entries", `{"kind":"issue","quantity":1.25}`).status() == 201
    ids = ["count", "issue", "spoilage"].map(kind => post("milk", -28, kind, 3, hour: 12))

    page = ann().get("/items/milk/entries?limit=2")
    expect page.json_at("entries.0.quantity") == "1.250"
    expect page.text_at("entries.0.posted_by") == "ann"
    expect page.text_at("entries.1.id") == ids[2]
    rest = ann().get("/items/milk/entries?from={page.text_at("next")}")
    expect [rest.text_at("entries.0.id"), rest.text_at("entries.1.id")] == [ids[1], ids[0]]
    expect save_item("milk", unit: "mL").status() == 409
  })
}

test "a bad entry is refused" {
  with_server(() => {
    _ = save_item("milk")
    bodies = [
      `{"kind":"issue","quantity":0}`,
      `{"kind":"count","quantity":-1}`,
      `{"kind":"count","quantity":0.0001}`,
      `{"kind":"count","quantity":100000001}`,
      `{"kind":"gift","quantity":1}`,
      `{"kind":"count","quantity":1,"at":"<1>T00:00:00Z"}`,
      `{"kind":"count","quantity":1,"at":"1999-12-31T23:59:59Z"}`,
    ]

    for body in bodies {
      expect ann().post("/items/milk/entries", dated(body)).status() == 400
    }

    expect ann().post("/items/tea/entries", `{"kind":"count","quantity":0}`).status() == 404
  })
}

test "an entry is voided once, by its poster or the quartermaster" {
  with_server(() => {
    _ = save_item("milk")
    id = post("milk", -28, "issue", 3)
    path = "/items/milk/entries/{id}/void"
    expect person("bo").post(path, "").status() == 403
    expect ann().post("/items/tea/entries/{id}/void", "").status() == 404

    voiders = [ann(), quartermaster()]
    statuses = simulate(only: [], () => tasks.map_index(2, i => voiders[i].post(path, "").status()))
    expect statuses.has(200) and statuses.has(409)

    other = post("milk", -27, "issue", 3)
    expect quartermaster().post("/items/milk/entries/{other}/void", "").status() == 200
    expect person("bo").get("/items/milk/entries").text_at("entries.0.voided_by") == "quinn"
  })
}

fn take_milk(attempt: Int) -> Reply {
  ann()
    .with_header("idempotency-key", "key-{attempt}")
    .post("/items/milk/entries", `{"kind":"issue","quantity":1}`)
}

test "whatever fails, an acknowledged entry is kept and a retry doesn't post it twice" {
  with_server(() => {
    _ = save_item("milk")
    replies = simulate(() => tasks.map_index(3, i => take_milk(i)))
    saved = ann().get("/items/milk/entries")
    for reply in replies {
      if reply.end is :status(201) { expect saved.contains(reply.text_at("id")) }
    }

    expect tasks.map_index(3, i => take_milk(i)).all(reply => reply.status() == 201)
    expect ann().get("/items/milk/entries").int_at("entries.size") == 3
  })
}

test "a retry is known for a day, even if it overlaps the first try or follows a power loss" {
  with_server(() => {
    _ = save_item("milk")
    _ = simulate(only: [], () => tasks.map_index(3, _ => take_milk(0)))
    saved = ann().get("/items/milk/entries")
    expect saved.int_at("entries.size") == 1

    power_loss()
    start([])
    wait(23h)
    expect take_milk(0).text_at("id") == saved.text_at("entries.0.id")
    expect ann().get("/items/milk/entries").int_at("entries.size") == 1
  })
}
