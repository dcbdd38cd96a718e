// The ship's date, and the report's shortages and lines.
import server/scenarios { kill, start, wait }
import ../main { with_server }
import ./station {
  Quantity, add_counted, add_dairy, ann, column, date, dated, dates, move_people, post, post_issues,
  report, reported, save_item, set_ship, shortages, time_on, with_station,
}

with scenarios

test "a report needs a ship that's still to come" {
  with_server(() => {
    expect report().status() == 409 and ann().get("/ship").status() == 404
    expect ann().put("/ship", dated(`{"date":"<2>"}`)).status() == 403
    for day in [0, 1_097] {
      expect set_ship(day).status() == 400 and ann().get("/report?ship={date(day)}").status() == 400
    }

    expect ann().get("/report?ship={date(1_096)}").status() == 200
    expect set_ship(2).status() == 200
    kill()
    start([])
    expect ann().get("/ship").text_at("date") == date(2) and report().status() == 200
    wait(48h)
    expect report().status() == 409
  })
}

// Some of the milk is issued and some spoils, there's tea with no entries, and ten more people
// arrive on day 20.
fn with_busy_dairy(scene: fn()) {
  with_station(ship: 40, () => {
    add_dairy(:by_counts)
    _ = post("milk", -5, "issue", 72)
    _ = post("milk", -4, "spoilage", 8)
    _ = save_item("tea", name: "Green tea")
    _ = move_people(20, "arrival", 10)
    scene()
  })
}

test "the report shows fresh milk running out, and the shortage of powder that it brings on" {
  with_busy_dairy(() => {
    reply = report()
    expect reply.int_at("person_days") == 600 and reply.int_at("shortages.size") == 2
    expect reply.json_at("items.0.per_person_day") == "1.000000000"
    expect reply.json_at("no_known_use") == `["tea"]`
    milk = `{"item":"milk","runs_out":"<10>","runs_out_alone":"<10>","brought_on_by":[],`
      + `"passes_to":[{"item":"powder","first_day":"<10>","quantity":24.000,"covers":240.000}],`
      + `"brings_on":["powder"],"unmet":260.000,"unmet_from":"<27>"}`
    expect reply.json_at("shortages.0") == dated(milk)

    powder = `{"item":"powder","runs_out":"<27>","runs_out_alone":null,"brought_on_by":["milk"],`
      + `"passes_to":[],"brings_on":[],"unmet":24.000,"unmet_from":"<28>"}`
    expect reply.json_at("shortages.1") == dated(powder)

    expect ann().get("/report?ship={date(10)}").int_at("shortages.size") == 0
  })
}

test "the report's lines show each item's own demand, and what it gives as a substitute" {
  with_busy_dairy(() => {
    expect reported("item") == `"milk" "powder" "tea"`
    expect reported("name") == `"milk" "powder" "Green tea"`
    expect reported("unit") == `"L" "kg" "kg"`
    expect reported("demand") == "600.000 60.000 0.000"
    expect reported("used_as_substitute") == "0.000 24.000 0.000"
    expect report().text_at("items.0.last_count") == time_on(0, 8)
    expect report().json_at("items.2.last_count") == "null"

    sooner = ann().get("/report?ship={date(13)}")
    expect column(sooner, "items", "used_as_substitute") == "0.000 3.000 0.000"
    expect column(sooner, "items", "left_at_ship") == "0.000 44.000 0.000"
  })
}

// Has 10 units of an item go missing each day, down to `stock` at its last count on day -18.
fn count_twice(code: Str, stock: Quantity) { add_counted(code, [(-28, stock + 100), (-18, stock)]) }

test "a shortage is dated from what's likely left, though the books would last until the ship" {
  with_station(ship: 20, () => {
    count_twice("milk", 300)
    expect reported("book_stock") == "300.000" and reported("likely_stock") == "120.000"
    expect shortages("runs_out") == dates([12]) and shortages("unmet") == "80.000"
  })
}

test "an empty item that's wanted runs out today, and a full one may have no known use" {
  with_station(ship: 20, () => {
    count_twice("milk", 0)
    _ = save_item("tea")
    _ = post("tea", -26, "receipt", 20)
    expect shortages("runs_out") == dates([0])
    expect report().json_at("no_known_use") == `["tea"]`
    expect report().json_at("items.1.last_count") == "null"
  })
}

test "shortages come soonest first, and those of one day by code" {
  with_station(ship: 20, () => {
    count_twice("tea", 250)
    count_twice("milk", 200)
    count_twice("flour", 300)
    count_twice("jam", 250)
    expect shortages("item") == `"milk" "jam" "tea" "flour"`
    expect shortages("runs_out") == dates([2, 7, 7, 12])
  })
}

test "demand tries an item's substitutes as listed, then theirs, and skips an empty one" {
  with_station(ship: 20, () => {
    count_twice("milk", 200)

    // One code begins with another, so that their entries lie side by side in the store.
    stocks: List<(Str, Quantity)> = [("milk-tins", 6), ("oat", 15), ("powder", 0), ("soy", 40)]
    for (code, stock) in stocks { add_counted(code, [(0, stock)]) }
    _ = save_item("powder", [("milk-tins", 3)])
    _ = save_item("milk", [("soy", 2), ("powder", 0.1), ("oat", 0.5)])
    reply = report()
    expect shortages("item") == `"milk" "soy" "oat" "milk-tins"`
    expect reply.json_at("shortages.0.brings_on") == `["soy","oat","milk-tins"]`
    expect column(reply, "shortages.0.passes_to", "quantity") == "40.000 15.000 6.000"
    expect column(reply, "shortages.0.passes_to", "covers") == "20.000 30.000 20.000"
    expect column(reply, "shortages.0.passes_to", "first_day") == dates([2, 4, 7])
    expect reply.text_at("shortages.0.unmet_from") == date(9)
  })
}

test "issues beyond the books are accepted, and the item has then run out" {
  with_station(() => {
    add_counted("rice", [(-11, 80)])
    post_issues("rice", -10, -1, 10)
    expect reported("per_person_day") == "1.000000000"
    expect reported("book_stock") == "-20.000" and reported("likely_stock") == "0.000"
    expect column(ann().get("/items/rice/days"), "days", "available")
      == "false true true true true true true true false false false false"
    expect shortages("runs_out") == dates([0]) and shortages("unmet") == "500.000"
  })
}

test "of two items that want the last of a substitute, the first by code gets it" {
  with_station(ship: 5, () => {
    add_counted("powder", [(-1, 25)])
    for code in ["milk", "cream"] {
      _ = save_item(code, [("powder", 1)], `"planned_per_person_day":1`)
    }

    reply = report()
    expect shortages("item") == `"cream" "milk" "powder"`
    expect column(reply, "shortages.0.passes_to", "quantity") == "15.000"
    expect column(reply, "shortages.1.passes_to", "quantity") == "10.000"
    expect shortages("unmet") == "35.000 40.000 0.000"
    expect reply.text_at("shortages.2.runs_out") == date(1)
    expect reply.json_at("shortages.2.brought_on_by") == `["cream","milk"]`
  })
}
