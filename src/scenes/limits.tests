// Examples of the limits that README.md gives, most with what it says to do about them. The first
// figure in each is today's answer, and not the right one.
import server/scenarios
import ./station {
  act, add_counted, add_dairy, dates, hold_between, midnight, move_people, noon, ordered, post,
  post_counts, post_issues, reported, save_item, shortages, to_powder, void, with_station,
}

with scenarios

test "a shelf that's still being issued from is taken for empty, until it's counted" {
  with_station(() => {
    add_counted("rice", [(-211, 3_500), (-183, 2_660)])
    for day in -210..=-7 by 7 { _ = post("rice", day, "issue", 70) }
    expect reported("per_person_day") == "3.640625000" and reported("doubts") == "[]"
    expect reported("likely_stock") == "0.000"

    _ = post("rice", -1, "count", 840)
    expect reported("per_person_day") == "1.266666667"
  })
}

test "a substitute's rate is too high if its counts span the start of its standing in" {
  with_station(() => {
    add_dairy(:no_entries)
    post_counts("milk", [(-61, 10_000), (-31, 7_000), (-1, 5_500)])
    post_counts("powder", [(-61, 500), (-31, 470), (-1, 290)])
    _ = act(:hold, "milk", midnight(-15))
    expect reported("per_person_day") == "10.000000000 0.266666667"
    expect reported("doubts") == `["used_on_hold"] []`

    _ = post("powder", -16, "count", 455)
    expect reported("per_person_day") == "10.000000000 0.100000000"
  })
}

test "standing in that ended long ago drains a substitute's likely stock, until it's counted" {
  with_station(() => {
    add_dairy(:no_entries)
    post_counts("milk", [(-151, 3_000)])
    post_issues("milk", -150, -121, 100)
    _ = post("milk", -90, "receipt", 20_000, hour: 0)
    post_issues("milk", -90, -1, 100)
    post_counts("powder", [(-151, 800), (-121, 770), (-91, 440)])
    expect reported("likely_stock") == "11000.000 0.000" and reported("doubts") == "[] []"

    _ = post("powder", -1, "count", 350)
    expect reported("likely_stock") == "11000.000 347.000"
  })
}

test "a count on the morning when people arrive lowers the rate, unlike one the night before" {
  with_station(() => {
    _ = move_people(-1, "arrival", 100)
    add_counted("rice", [(-32, 5_000)])
    morning = post("rice", -1, "count", 4_700, hour: 0)
    expect reported("per_person_day") == "0.731707318" and reported("doubts") == "[]"

    void("rice", morning)
    _ = post("rice", -2, "count", 4_700)
    expect reported("per_person_day") == "1.000000000"
  })
}

test "a planned rate for an item that was never in stock is counted again in its substitute's" {
  with_station(() => {
    add_dairy(:no_entries)
    _ = save_item("milk", to_powder, `"planned_per_person_day":10,"max_packs":0`)
    post_counts("milk", [(-31, 0)])
    post_counts("powder", [(-31, 1_000)])
    post_issues("powder", -30, -1, 11)
    expect ordered("packs", until: 415) == "0 7665" and reported("doubts") == "[] []"

    _ = save_item("powder", settings: `"planned_per_person_day":0.1`)
    expect ordered("packs", until: 415) == "0 3895"
  })
}

test "the report counts on stock that's older than it keeps, until that's posted as spoilage" {
  with_station(ship: 300, () => {
    _ = save_item("eggs", settings: `"keeps_days":30`)
    _ = post("eggs", -60, "receipt", 3_650)
    post_issues("eggs", -59, -1, 10)
    expect shortages("item") == "" and reported("doubts") == "[]"

    _ = post("eggs", 0, "spoilage", 3_060)
    expect shortages("runs_out") == dates([0])
  })
}

// The true ratio is 0.00000149, so 14.9 cases are needed.
test "a chain's ratio is rounded to six places, which can leave the order short" {
  with_station(() => {
    _ = save_item("cases")
    _ = save_item("powder", [("cases", 0.0149)], `"max_packs":0`)
    settings = `"max_packs":0,"planned_per_person_day":10000`
    _ = save_item("milk", [("powder", 0.0001)], settings, unit: "mL")
    expect ordered("packs", until: 150) == "10 0 0"
    expect ordered("unmet", until: 150) == "0.000 0.000 0.000"
  })
}

// The true rate is 1.0 throughout.
test "a loss on unavailable days doesn't take the place of the usual issues" {
  with_station(() => {
    add_counted("tea", [(-61, 600), (-46, 450), (-31, 300), (-1, 0)])
    post_issues("tea", -60, -31, 10)
    expect reported("per_person_day").to_float() is some(rate) and 1.5 <= rate <= 1.51
    expect reported("doubts") == "[]"

    post_issues("tea", -30, -1, 10)
    expect reported("per_person_day") == "1.000000000"
  })
}

test "a day that two holds share is charged as usual, though it's held from start to end" {
  with_station(() => {
    add_dairy(:no_entries)
    post_counts("milk", [(-41, 1_000), (-11, 700)])
    post_counts("powder", [(-41, 100), (-11, 70)])
    hold_between("milk", midnight(-10), noon(-5))
    _ = act(:hold, "milk", noon(-5))
    expect reported("likely_stock") == "690.000 49.000"  // One hold gives 700 and 48.
  })
}
