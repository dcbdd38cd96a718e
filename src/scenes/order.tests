// What the next ship should bring.
import server/scenarios { anonymous, kill, start }
import ../main { with_server }
import ./station {
  add_dairy, ann, date, dated, dates, move_people, order, ordered, post_counts, refusal, report,
  save_item, set_ship, to_powder, with_station,
}

with scenarios

test "an order needs a token, a ship, and an end 1 to 1,096 days after it" {
  with_server(() => {
    path = "/order?until={date(120)}"
    expect ann().get(path).status() == 409 and ann().get(path).contains("no_ship")
    expect ann().get("{path}&ship={date(20)}").status() == 200
    expect ann().get("{path}&ship={date(0)}").status() == 400
    expect ann().get("/order?until={date(1_100)}&ship={date(1_097)}").status() == 400

    _ = set_ship(20)
    expect anonymous().get(path).status() == 401
    expect ann().get("{path}&ship={date(30)}").text_at("ship") == date(30)
    expect order(120).text_at("ship") == date(20) and order(120).text_at("until") == date(120)
    for day in [21, 1_116] { expect order(day).status() == 200 }
    for day in [19, 20, 1_117] { expect order(day).status() == 400 }
    for query in ["", "?until=", "?until=soon"] {
      expect ann().get("/order{query}").status() == 400
    }
  })
}

test "an order with no end is refused for that, before it's refused for having no ship" {
  with_server(() => {
    _ = move_people(-400, "arrival", 10)
    expect ann().get("/order").status() == 400
    expect refusal(order(100)) == (409, "no_ship")
  })
}

fn pack_the_dairy() {
  _ = save_item("milk", to_powder, `"pack":18,"keeps_days":30`)
  _ = save_item("powder", settings: `"pack":25`)
}

test "with nothing set, each item is ordered for its own demand" {
  with_station(ship: 20, () => {
    add_dairy(:by_counts)
    expect order().int_at("person_days") == 1_000
    expect ordered("left_at_ship") == "0.000 30.000" and ordered("packs") == "1000 70"
    expect ordered("passes_to") == "[] []" and ordered("left_at_end") == "0.000 0.000"
    expect ordered("unmet") == "0.000 0.000" and ordered("unmet_from") == "null null"
  })
}

test "milk is ordered for as long as it keeps, and powder for the rest" {
  with_station(ship: 20, () => {
    add_dairy(:by_counts)
    unpacked = report()
    pack_the_dairy()
    expect report().body == unpacked.body

    (items, reply) = (ann().get("/items"), order())
    milk = `{"item":"milk","name":"milk","unit":"L","per_person_day":1.000000000,"doubts":[],`
      + `"held":0.000,"left_at_ship":0.000,"packs":17,"quantity":306.000,"demand":1000.000,`
      + `"used":300.000,"used_as_substitute":0.000,"expired":6.000,"left_at_end":0.000,`
      + `"passes_to":[{"item":"powder","first_day":"<50>","quantity":70.000,"covers":700.000}],`
      + `"unmet":0.000,"unmet_from":null}`
    expect reply.json_at("items.0") == dated(milk)

    expect ordered("packs") == "17 6" and ordered("used") == "300.000 100.000"
    expect ordered("used_as_substitute") == "0.000 70.000"
    expect ordered("left_at_end") == "0.000 10.000"

    kill()
    start([])
    expect ann().get("/items").body == items.body and order().body == reply.body
  })
}

test "demand is unmet once the last substitute is used up at its limit" {
  with_station(ship: 20, () => {
    add_dairy(:by_counts)
    pack_the_dairy()
    _ = save_item("powder", settings: `"pack":25,"max_packs":4`)
    expect ordered("packs") == "17 4" and ordered("used") == "300.000 80.000"
    expect ordered("used_as_substitute") == "0.000 50.000" and ordered("unmet") == "200.000 20.000"
    expect ordered("unmet_from") == dates([100, 100])
  })
}

test "an item with no use of its own is ordered for the chain that leads to it" {
  with_station(ship: 20, () => {
    add_dairy(:by_counts)
    pack_the_dairy()
    _ = save_item("condensed", settings: `"pack":24`)
    _ = save_item("powder", [("condensed", 2.5)], `"pack":25,"max_packs":4`)
    expect ordered("packs") == "5 17 4" and ordered("used_as_substitute") == "100.000 0.000 50.000"
    expect ordered("left_at_end") == "20.000 0.000 0.000"
    expect ordered("unmet") == "0.000 0.000 0.000"

    reply = order()
    expect reply.json_at("no_known_use") == `["condensed"]`
    passed = dated(`{"item":"condensed","first_day":"<100>","quantity":50.000,"covers":`)
    expect reply.json_at("items.1.passes_to.1") == passed + `200.000}`
    expect reply.json_at("items.2.passes_to.0") == passed + `20.000}`
  })
}

test "old stock expires too, even at the end of the order's last day" {
  with_station(ship: 20, () => {
    _ = save_item("juice", settings: `"planned_per_person_day":2,"keeps_days":10`)
    post_counts("juice", [(-20, 1_000), (-10, 900)])
    expect ordered("left_at_ship") == "400.000" and ordered("packs") == "0"
    expect ordered("used") == "200.000" and ordered("expired") == "200.000"
    expect ordered("unmet") == "1800.000" and ordered("unmet_from") == dates([30])

    _ = save_item("juice", settings: `"planned_per_person_day":0,"keeps_days":100`)
    expect order().json_at("no_known_use") == "[]" and ordered("packs") == "0"
    expect ordered("expired") == "800.000" and ordered("left_at_end") == "0.000"

    _ = save_item("juice", settings: `"planned_per_person_day":0,"keeps_days":101`)
    expect ordered("expired") == "0.000" and ordered("left_at_end") == "800.000"
  })
}

test "two items that stand in for each other are each ordered only while they keep" {
  (limit, packs) = each(("null", "20 80 50"), ("0", "40 0 80"))
  with_station(ship: 20, () => {
    for code in ["oranges", "tinned"] { _ = save_item(code) }
    _ = save_item("apples", [("oranges", 1)], `"planned_per_person_day":0.1,"keeps_days":20`)
    settings = `"planned_per_person_day":0.1,"keeps_days":50,"max_packs":` + limit
    _ = save_item("oranges", [("apples", 1), ("tinned", 0.5)], settings)
    expect ordered("packs") == packs and ordered("unmet") == "0.000 0.000 0.000"
  })
}

test "an order may be far more than an entry can hold" {
  with_station(ship: 20, () => {
    _ = move_people(20, "arrival", 9_990)
    _ = save_item("drops", settings: `"pack":0.001`)
    _ = save_item("tanks", settings: `"pack":100000000,"max_packs":100000000`)
    settings = `"planned_per_person_day":1000000,"max_packs":0`
    _ = save_item("fuel", [("tanks", 1_000_000), ("drops", 1_000_000)], settings)
    expect ordered("packs", until: 1_116) == "10950000000000000000000 0 100000000"
    expect ordered("unmet", until: 1_116) == "0.000 0.000 0.000"
  })
}
