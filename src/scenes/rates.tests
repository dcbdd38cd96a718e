// The rate that an item's own entries give, and the planned rate that replaces it.
import server/scenarios
import ./station {
  add_counted, ann, column, date, move_people, order, ordered, post, post_counts, post_issues,
  report, reported, save_item, shortages, with_station,
}

with scenarios

test "counts that come out low and then right again aren't learned as use" {
  with_station(ship: 300, () => {
    add_counted("flour", [(-41, 1_000), (-31, 950), (-21, 960), (-11, 910), (-1, 920)])
    post_issues("flour", -40, -1, 2)
    periods = ann().get("/items/flour/periods")
    expect column(periods, "periods", "unexplained") == "30.000 -30.000 30.000 -30.000"
    expect reported("per_person_day") == "0.200000000"
    expect reported("likely_stock") == "920.000" and reported("left_at_ship") == "320.000"
    expect shortages("item") == "" and reported("doubts") == "[]"
  })
}

test "a surplus comes off losses if it's at most a tenth of the count" {
  with_station(() => {
    add_counted("tea", [(-20, 1_200), (-10, 900), (0, 1_000)])
    add_counted("tea-2", [(-20, 1_200), (-10, 899), (0, 1_000)])
    expect reported("per_person_day") == "1.000000000 1.505000000"
    expect reported("doubts") == `[] ["large_surplus"]`
  })
}

test "a surplus cancels no issue, and no loss if the shelf would have emptied" {
  with_station(() => {
    add_counted("juice", [(-100, 300), (-90, 200), (0, 210)])
    add_counted("oil", [(-11, 1_000), (-1, 1_000)])
    post_issues("oil", -10, -1, 2)
    expect reported("per_person_day") == "1.000000000 0.200000000" and reported("doubts") == "[] []"
  })
}

test "an item that keeps running out has the rate of its busiest day, however that's recorded" {
  written_days = each(0, 1)
  with_station(() => {
    _ = save_item("bread")
    for day in -10..0 {
      _ = post("bread", day, "receipt", 10, hour: 8)
      if day.floor_mod(2) == written_days { _ = post("bread", day, "issue", 10) }
      _ = post("bread", day, "count", 0)
    }

    expect reported("per_person_day") == "1.000000000"
  })
}

// Sugar's books put a whole sack down to one day, so it has a planned rate. Forty more people come.
fn plan_the_sugar() {
  _ = save_item("sugar", settings: `"planned_per_person_day":0.05,"pack":25`)
  for day in [-100, -75, -50, -25] { _ = post("sugar", day, "issue", 25) }
  _ = post("sugar", -1, "count", 300)
  _ = move_people(70, "arrival", 40)
}

test "a planned rate replaces the learned one in the report, until it's cleared" {
  with_station(ship: 20, () => {
    plan_the_sugar()
    expect shortages("item") == ""
    expect reported("per_person_day") == "0.050000000"
    expect reported("learned_per_person_day") == "2.500000000"
    expect reported("doubts") == `["no_whole_day","large_surplus"]`

    _ = save_item("sugar")
    expect report().text_at("shortages.0.runs_out") == date(12)
  })
}

test "a planned rate starts today, and is a known use even if it's 0" {
  with_station(ship: 20, () => {
    _ = save_item("juice", settings: `"planned_per_person_day":2,"keeps_days":10`)
    post_counts("juice", [(-20, 1_000), (-10, 900)])
    _ = save_item("salt", settings: `"planned_per_person_day":0`)
    _ = save_item("tea", settings: `"pack":2`)
    expect reported("likely_stock") == "800.000 0.000 0.000"
    expect reported("left_at_ship") == "400.000 0.000 0.000"
    expect report().json_at("no_known_use") == `["tea"]`
  })
}

test "the order goes by the planned rate and the planned population" {
  with_station(ship: 20, () => {
    plan_the_sugar()
    expect order(320).int_at("person_days") == 13_000
    fields = ["per_person_day", "left_at_ship", "demand", "packs", "left_at_end", "doubts"]
    expect fields.map(field => ordered(field, until: 320)).join(" ")
      == `0.050000000 290.000 650.000 15 15.000 ["no_whole_day","large_surplus"]`
  })
}
