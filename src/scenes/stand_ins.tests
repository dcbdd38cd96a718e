// What a substitute's past standing in does to its rate and its likely stock.
import server/scenarios { Reply }
import ./station {
  Quantity, act, add_counted, add_dairy, ann, column, date, dates, midnight, order, post,
  post_counts, post_issues, report, reported, save_item, shortages, to_powder, with_station,
}

with scenarios

test "powder that stood in for fresh milk isn't charged for it twice" {
  with_station(ship: 10, () => {
    add_dairy(:no_entries)
    post_counts("milk", [(-7, 30)])
    post_issues("milk", -6, -4, 10)
    post_counts("powder", [(-7, 109)])
    post_issues("powder", -6, -4, 1)
    post_issues("powder", -3, -1, 2)

    // It goes on as it has since the milk ran out, at 2 kg a day.
    expect powder_rate() == "0.100000000" and of_powder(report(), "left_at_ship") == "80.000"
  })
}

// One field of the powder's line, which comes last, in the report or in the order.
fn of_powder(reply: Reply, field: Str) -> Text {
  reply.json_at("items.{reply.int_at("items.size") - 1}.{field}")
}

fn powder_rate() -> Text { of_powder(report(), "per_person_day") }

// For the year after a ship on day 50.
fn powder_packs() -> Text { of_powder(order(415), "packs") }

test "the shortage that fresh milk brings on keeps its date while nobody counts the powder" {
  with_station(ship: 20, () => {
    add_dairy(:no_entries)
    post_counts("milk", [(-40, 200), (-30, 100)])
    post_counts("powder", [(-40, 70), (-30, 60)])

    // The milk lasted 10 days from its count, and the powder will last 35, of which 30 have gone.
    expect shortages("runs_out") == dates([0, 5]) and reported("likely_stock") == "0.000 10.000"
  })
}

test "a substitute that hasn't been needed has the likely stock of its own books" {
  with_station(() => {
    add_counted("powder", [(-20, 70), (-10, 60)])
    add_counted("milk", [(-20, 1_000), (-10, 900)])
    expect reported("likely_stock") == "800.000 50.000"
    _ = save_item("milk", to_powder)
    expect reported("likely_stock") == "800.000 50.000"
  })
}

// The milk is gone on the day of the powder's last count, and the powder is gone 6 days later.
fn empty_the_powder(counted: Int) {
  add_counted("powder", [(counted - 10, 60), (counted, 40)])
  post_issues("powder", counted - 9, counted, 1)
  _ = save_item("milk", [("powder", 1)])
  post_counts("milk", [(counted - 20, 200), (counted - 10, 100)])
}

test "a substitute that standing in has emptied keeps its rate" {
  // The longer that nothing is written down, the sooner it's taken to have run out.
  (counted, rate) = each((-6, "0.166666667"), (-40, "0.171428572"), (-70, "0.171428572"))
  with_station(() => {
    empty_the_powder(counted)
    expect reported("likely_stock") == "0.000 0.000"
    expect reported("per_person_day") == "1.000000000 {rate}"
  })
}

test "the days since standing in emptied a shelf are shown as unavailable" {
  with_station(() => {
    empty_the_powder(-40)
    days = ann().get("/items/powder/days")
    expect days.text_at("days.15.date") == date(-35)
    expect column(days, "days", "available") + " "
      == "false " + "true ".repeat(14) + "false ".repeat(36)
    expect days.json_at("days.50.closing") == "40.000"
  })
}

fn the_dairys_past() -> List<Text> {
  paths = ["milk/periods", "milk/days", "powder/periods", "powder/days"]
  fields = ["book_stock", "likely_stock", "learned_per_person_day", "doubts"]
  paths.map(path => copy ann().get("/items/{path}").body) + fields.map(reported)
}

test "no setting changes the past, even where one item has stood in for another" {
  rate = each("0", "7")
  with_station(() => {
    empty_the_powder(each(-3, -40))
    before = the_dairys_past()
    settings = `"pack":3,"max_packs":0,"keeps_days":1,"planned_per_person_day":` + rate
    expect save_item("powder", [], settings).status() == 200
    expect save_item("milk", [("powder", 1)], settings).status() == 200
    expect the_dairys_past() == before
  })
}

test "when half of the standing in is written down, the other half comes off likely stock" {
  is_held = each(true, false)
  with_station(ship: 20, () => {
    add_dairy(:no_entries)
    milk_left: Quantity = if is_held { 7_000 } else { 0 }
    post_counts("milk", [(-61, milk_left + 3_000), (-31, milk_left)])
    post_counts("powder", [(-61, 500), (-31, 470)])
    post_issues("milk", -60, -31, 50)
    post_issues("powder", -60, -31, 0.5)
    if is_held { _ = act(:hold, "milk", midnight(-30)) }
    post_issues("powder", -30, -1, 5.5)

    expect reported("per_person_day") == "10.000000000 0.100000000"
    expect of_powder(report(), "book_stock") == "305.000"
    expect of_powder(report(), "likely_stock") == "134.500"
    expect shortages("runs_out") == dates([0, 12]) and shortages("brought_on_by") == `[] ["milk"]`
  })
}

test "one small issue doesn't hide the rest of the standing in" {
  with_station(ship: 30, () => {
    add_dairy(:no_entries)
    post_counts("milk", [(-61, 3_000), (-46, 1_500), (-31, 0)])
    post_counts("powder", [(-31, 500)])
    expect reported("likely_stock") == "0.000 190.000" and shortages("runs_out") == dates([0, 19])

    _ = post("powder", -1, "issue", 1)
    expect reported("likely_stock") == "0.000 190.034" and shortages("runs_out") == dates([0, 18])
  })
}

test "counting an unused item at 0 leaves the rate of what it leads to" {
  (next, stock, later_issue, runs_out, packs) = each<(Str, Quantity, Quantity, List<Int>, Str)>(
    ("powder", 1_400, 10, [0, 40], "3650"),
    ("milk", 2_000, 20, [0], "3550"),
  )

  with_station(() => {
    add_dairy(:no_entries)
    post_counts("milk", [(-61, 3_000)])
    post_issues("milk", -60, -31, 100)
    post_counts("powder", [(-61, stock)])
    post_issues("powder", -60, -31, 10)
    post_issues("powder", -30, -1, later_issue)
    _ = save_item("cream", [(next, 1)])
    post_counts("cream", [(-61, 0)])

    expect powder_rate() == "1.000000000"
    expect shortages("runs_out") == dates(runs_out) and powder_packs() == packs
  })
}

// The milk's use was never written down, and the powder's books begin when it took over.
fn stand_in_from_the_start(issued: Quantity, counted: Quantity) {
  add_dairy(:no_entries)
  post_counts("milk", [(-61, 3_000), (-46, 1_500), (-31, 0)])
  post_counts("powder", [(-31, 1_000), (-1, counted)])
  post_issues("powder", -30, -1, issued)
}

test "a surplus leaves the rate of a substitute that has only been seen standing in" {
  (counted, packs, doubts) = each<(Quantity, Str, Str)>(
    (670, "245", "[]"),
    (670.001, "245", "[]"),
    (671, "244", "[]"),
    (740, "175", "[]"),
    (900, "15", `["large_surplus"]`),
  )

  with_station(() => {
    stand_in_from_the_start(issued: 11, counted)
    expect powder_rate() == "0.100000000" and shortages("item") == `"milk"`
    expect powder_packs() == packs and of_powder(report(), "doubts") == doubts
  })
}

test "a substitute whose issues are all put down to standing in has no known use" {
  with_station(() => {
    stand_in_from_the_start(issued: 1, counted: each<Quantity>(970, 971, 1_170))
    expect powder_rate() == "0.000000000" and report().json_at("no_known_use") == `["powder"]`

    _ = save_item("milk")
    expect powder_rate() == "0.100000000"
  })
}
