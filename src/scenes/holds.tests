// Putting an item on hold, and what that does to the report, the order and its rate.
import tasks
import server/scenarios { anonymous, kill, power_loss, start, wait }
import ../main { with_server }
import ./station {
  HoldAction, act, add_counted, add_dairy, ann, column, date, dated, dates, hold_between, midnight,
  move_people, noon, ordered, post, post_issues, quartermaster, refusal, reported, save_item,
  set_ship, shortages, time_on, to_powder, with_station,
}

with scenarios

fn is_shown_held(code: Str) -> Bool { ann().get("/items/{code}").contains("held_since") }

test "only the quartermaster holds or releases an item, at a time that an entry could have" {
  action = each(HoldAction.all)
  with_server(() => {
    expect act(action, "tea").status() == 404
    _ = save_item("tea")
    expect ann().post("/items/tea/{action.name}", `{}`).status() == 403
    expect anonymous().post("/items/tea/{action.name}", `{}`).status() == 401
    for at in [noon(1), noon(0), "1999-12-31T23:59:59Z", "soon"] {
      expect act(action, "tea", at).status() == 400
    }

    expect not is_shown_held("tea")
  })
}

test "holds and releases take turns, in order of time" {
  with_server(() => {
    plain = save_item("tea").body
    _ = save_item("tea-2")
    expect act(:release, "tea").status() == 409
    held = act(:hold, "tea", noon(-3))
    expect held.status() == 200 and held.text_at("held_since") == noon(-3)
    expect ann().get("/items/tea").body == held.body
    expect ann().get("/items").json_at("items.0") == held.body and not is_shown_held("tea-2")

    expect act(:hold, "tea").status() == 409
    expect act(:release, "tea", noon(-4)).status() == 409
    released = act(:release, "tea", noon(-2))
    expect released.status() == 200 and released.body == plain
    expect act(:release, "tea").status() == 409
    expect act(:hold, "tea", noon(-3)).status() == 409

    // The same time as the latest isn't before it.
    hold_between("tea", noon(-2), noon(-2))
    expect act(:hold, "tea").text_at("held_since").starts_with("{date(0)}T09:")
  })
}

test "a hold or a release is refused for its item, then its time, and then its turn" {
  with_station(() => {
    expect act(:hold, "tea", midnight(2)).status() == 404
    _ = save_item("tea")
    expect refusal(act(:release, "tea")) == (409, "not_held")
    expect act(:hold, "tea", midnight(-3)).status() == 200
    expect act(:hold, "tea", midnight(2)).status() == 400
    expect refusal(act(:hold, "tea")) == (409, "already_held")
    expect refusal(act(:release, "tea", midnight(-4))) == (409, "too_early")
  })
}

test "a retried hold gets the first reply, and its key can't be used for a release" {
  with_station(() => {
    _ = save_item("tea")
    client = quartermaster().with_header("idempotency-key", "recall")
    replies = List.filled_by(2, _ => client.post("/items/tea/hold", `{}`))
    expect replies.all(it => it.status() == 200)
    expect replies[0].text_at("held_since") == replies[1].text_at("held_since")
    expect client.post("/items/tea/release", `{}`).status() == 409 and is_shown_held("tea")
  })
}

test "saving an item leaves its holds alone, and removing it removes them" {
  with_server(() => {
    for code in ["tea", "tea-2"] {
      _ = save_item(code)
      hold_between(code, noon(-5), noon(-4))
      _ = act(:hold, code, noon(-3))
    }

    expect save_item("tea", unit: "bags").text_at("held_since") == noon(-3)
    expect quartermaster().delete("/items/tea").status() == 204
    expect not save_item("tea").contains("held_since") and is_shown_held("tea-2")
    expect act(:hold, "tea", noon(-9)).status() == 200
  })
}

test "when an item is held or released twice at once, only one is saved" {
  with_server(() => {
    _ = save_item("tea")
    for action in HoldAction.all {
      statuses = simulate(only: [], () => tasks.map_index(2, _ => act(action, "tea").status()))
      expect statuses.has(200) and statuses.has(409)
    }
  })
}

test "whatever fails, an acknowledged hold or release is kept" {
  with_server(() => {
    for code in ["jam", "tea"] { _ = save_item(code) }
    _ = act(:hold, "tea")
    actions = [(HoldAction.hold, "jam"), (:release, "tea")]
    replies = simulate(() => tasks.map_index(2, i => act(actions[i].0, actions[i].1)))
    power_loss()
    start([])
    if replies[0].end is :status(200) { expect is_shown_held("jam") }
    if replies[1].end is :status(200) { expect not is_shown_held("tea") }
  })
}

test "nothing is held until it's put on hold" {
  with_station(() => {
    add_dairy(:by_issues)
    expect shortages("runs_out") == dates([10, 35]) and reported("held") == "0.000 0.000"
    expect not is_shown_held("milk") and not is_shown_held("powder")
  })
}

test "a held item runs out today and passes its demand on, though it's still on the shelf" {
  with_station(() => {
    add_dairy(:by_issues)
    _ = act(:hold, "milk")
    for field in ["book_stock", "likely_stock"] { expect reported(field) == "100.000 60.000" }
    expect reported("held") == "100.000 0.000" and reported("left_at_ship") == "0.000 0.000"
    expect shortages("runs_out") == dates([0, 30])
    expect shortages("runs_out_alone") == "{dates([0])} null"
    expect shortages("passes_to")
      == dated(`[{"item":"powder","first_day":"<0>","quantity":30.000,"covers":300.000}] []`)
    expect shortages("brought_on_by") == `[] ["milk"]`
    expect shortages("unmet") == "200.000 20.000" and shortages("unmet_from") == dates([30, 30])
  })
}

test "a held substitute stands in for nothing" {
  with_station(() => {
    add_dairy(:by_issues)
    _ = act(:hold, "powder")
    expect reported("held") == "0.000 60.000" and reported("used_as_substitute") == "0.000 0.000"
    expect shortages("item") == `"powder" "milk"` and shortages("runs_out") == dates([0, 10])
    expect shortages("passes_to") == "[] []" and shortages("brings_on") == "[] []"
    expect shortages("unmet") == "50.000 400.000" and shortages("unmet_from") == dates([0, 10])
  })
}

test "demand goes past a held substitute to the next in its chain" {
  with_station(() => {
    add_dairy(:by_issues)
    _ = act(:hold, "powder")
    add_counted("condensed", [(-1, 500)])
    _ = save_item("powder", [("condensed", 2.5)])
    passed = `[{"item":"condensed","first_day":"<0>","quantity":125.000,"covers":50.000}] `
      + `[{"item":"condensed","first_day":"<10>","quantity":100.000,"covers":400.000}]`
    expect shortages("passes_to") == dated(passed)
    expect reported("left_at_ship") == "275.000 0.000 0.000" and shortages("unmet") == "0.000 0.000"
  })
}

test "a held item runs out on the first day with any demand, and not at all without" {
  with_server(() => {
    _ = set_ship(50)
    _ = move_people(7, "arrival", 10)
    _ = save_item("jam", settings: `"planned_per_person_day":1`)
    _ = post("jam", -1, "count", 900)
    add_counted("salt", [(-1, 5)])
    _ = save_item("tea")
    for code in ["jam", "salt", "tea"] { _ = act(:hold, code, noon(-3)) }
    expect reported("held") == "900.000 5.000 0.000"
    expect reported("left_at_ship") == "0.000 0.000 0.000"
    expect shortages("runs_out") == dates([7]) and shortages("runs_out_alone") == dates([7])
  })
}

test "the order counts on no held stock, but does on what the ship brings" {
  with_station(ship: 5, () => {
    add_dairy(:by_issues)
    expect ordered("packs", until: 105) == "950 45" and ordered("held", until: 105) == "0.000 0.000"
    expect ordered("unmet", until: 105) == "0.000 0.000"

    _ = act(:hold, "milk")
    expect ordered("packs", until: 105) == "1000 50"
    expect ordered("held", until: 105) == "100.000 0.000"
    expect ordered("left_at_ship", until: 105) == "0.000 50.000"
    expect ordered("unmet", until: 105) == "0.000 0.000"

    _ = act(:release, "milk")
    _ = act(:hold, "powder")
    _ = save_item("milk", to_powder, `"keeps_days":30`)
    expect ordered("packs", until: 105) == "250 170"
    expect ordered("used_as_substitute", until: 105) == "0.000 70.000"
    expect ordered("unmet", until: 105) == "0.000 0.000"
  })
}

fn the_milks_books() -> List<Text> {
  ["entries", "periods"].map(path => copy ann().get("/items/milk/{path}").body)
}

test "a held item keeps its books and takes entries, and its stock counts again once released" {
  is_recounted = each(false, true)
  with_station(() => {
    add_dairy(:by_issues)
    if is_recounted { _ = post("milk", -1, "count", 100) }
    books = the_milks_books()
    since = act(:hold, "milk").text_at("held_since")
    expect save_item("milk", to_powder, name: "Fresh milk").text_at("name") == "Fresh milk"
    kill()
    start([])
    expect ann().get("/items/milk").text_at("held_since") == since
    expect the_milks_books() == books

    spoiled = ann().post("/items/milk/entries", `{"kind":"spoilage","quantity":40}`)
    expect spoiled.status() == 201 and reported("held") == "60.000 0.000"
    later = the_milks_books()
    _ = act(:release, "milk")
    expect reported("held") == "0.000 0.000" and not is_shown_held("milk")
    expect shortages("runs_out").starts_with(dates([6])) and the_milks_books() == later
  })
}

test "days on hold are unavailable, and lower no rate even after the release" {
  with_station(() => {
    add_counted("milk", [(-11, 200)])
    post_issues("milk", -10, -6, 10)
    _ = act(:hold, "milk", time_on(-6, 17))
    expect reported("per_person_day") == "1.000000000"

    _ = act(:release, "milk", noon(-2))
    _ = post("milk", -1, "issue", 10)
    kill()
    start([])
    expect reported("per_person_day") == "1.000000000"
    expect column(ann().get("/items/milk/days"), "days", "available")
      == "false true true true true false false false false false true true"
  })
}

test "an item that's only counted keeps its rate and its stock through a hold" {
  with_station(() => {
    add_counted("meat", [(-50, 300), (-40, 200)])
    _ = act(:hold, "meat", noon(-35))
    expect reported("held") == "150.000" and reported("per_person_day") == "1.000000000"

    _ = post("meat", 0, "count", 160)
    expect reported("held") == "160.000" and reported("per_person_day") == "1.000000000"
  })
}

test "a hold that begins now changes nobody's rate or likely stock" {
  with_station(() => {
    add_dairy(:by_counts)
    wait(each(0h, 72h))
    before = ["likely_stock", "per_person_day"].map(reported)
    _ = act(:hold, each("milk", "powder"))
    expect ["likely_stock", "per_person_day"].map(reported) == before
  })
}

test "use that's posted during a hold isn't learned on top of the usual loss" {
  (is_held, is_recounted, stock) =
    each((true, true, "390.000"), (true, false, "390.000"), (false, true, "395.000"))
  with_station(ship: 30, () => {
    add_counted("tea", [(-61, 1_000), (-31, 700)])
    if is_held { hold_between("tea", midnight(-30), midnight(0)) }
    post_issues("tea", -30, -1, 10)
    if is_recounted { _ = post("tea", -1, "count", 400) }

    expect reported("per_person_day") == "1.000000000"
    expect reported("likely_stock") == stock and shortages("item") == ""
    expect reported("doubts") == if is_held { `["used_on_hold"]` } else { "[]" }
  })
}
