// The reasons that the report gives to doubt a rate.
import server/scenarios
import ./station {
  act, add_counted, hold_between, midnight, noon, ordered, post, post_issues, reported, save_item,
  void, with_station,
}

with scenarios

test "a large surplus is doubted until the wrong count is voided" {
  with_station(() => {
    add_counted("rice", [(-61, 1_000), (-1, 940)])
    post_issues("rice", -60, -1, 1)
    slip = post("rice", -31, "count", 470)
    expect reported("doubts") == `["large_surplus"]`
    void("rice", slip)
    expect reported("per_person_day") == "0.100000000" and reported("doubts") == "[]"
  })
}

test "a rate that no day of full stock has shown is doubted" {
  with_station(() => {
    add_counted("cocoa", [(-90, 300), (0, 0)])
    _ = save_item("salt")
    add_counted("sugar", [(-1, 300)])
    for day in [-100, -75, -50, -25] { _ = post("sugar", day, "issue", 25) }
    expect reported("doubts")
      == `["no_whole_day","loss_unmeasured"] [] ["no_whole_day","large_surplus"]`
  })
}

test "spoilage is doubted if it's more than a tenth of the issues" {
  with_station(() => {
    for code in ["apples", "pears"] {
      add_counted(code, [(-11, 600)])
      post_issues(code, -10, -1, 10)
    }

    _ = post("apples", -5, "spoilage", 10)
    _ = post("pears", -5, "spoilage", 10.001)
    expect reported("doubts") == `[] ["spoilage"]`
  })
}

const used_on_hold = `["used_on_hold"]`

test "a hold that's dated back over issues is doubted, unless it's undone" {
  (release, rate, doubts) =
    each<(Int, Str, Str)>((0, "1.750000000", used_on_hold), (-28, "1.000000000", "[]"))
  with_station(ship: 300, () => {
    add_counted("rice", [(-57, 1_000)])
    for day in -56..=-7 by 7 { _ = post("rice", day, "issue", 70) }
    hold_between("rice", midnight(-28), midnight(release))
    expect reported("per_person_day") == rate
    expect reported("doubts") == doubts and ordered("doubts", until: 665) == doubts
  })
}

test "a loss that's found after a hold is doubted, until it's posted as spoilage" {
  with_station(() => {
    add_counted("beef", [(-101, 1_000), (-41, 400)])
    _ = act(:hold, "beef", midnight(-40))
    expect reported("per_person_day") == "1.000000000" and reported("doubts") == "[]"

    _ = post("beef", -1, "count", 200)
    expect reported("per_person_day") == "1.311475410" and reported("doubts") == used_on_hold

    _ = post("beef", -2, "spoilage", 200)
    expect reported("per_person_day") == "1.000000000" and reported("doubts") == `["spoilage"]`
  })
}

test "an issue at a hold's own time is doubted until it's voided, and one at its release isn't" {
  with_station(() => {
    add_counted("oil", [(-21, 1_000)])
    post_issues("oil", -20, -11, 10)
    hold_between("oil", noon(-10), noon(-5))
    expect reported("doubts") == "[]"

    _ = post("oil", -5, "issue", 10, hour: 12)
    expect reported("doubts") == "[]"

    slip = post("oil", -10, "issue", 10, hour: 12)
    expect reported("doubts") == used_on_hold
    void("oil", slip)
    expect reported("doubts") == "[]"
  })
}

test "a hold casts doubt on an item's first count only if it came after the books opened" {
  (since, until, rate, stock, doubts) = each<(Int, Int, Str, Str, Str)>(
    (-15, -14, "1.000000000", "310.000", `["loss_unmeasured","used_on_hold"]`),
    (-30, -25, "0.900000000", "320.000", "[]"),
  )

  with_station(() => {
    _ = save_item("oil")
    _ = post("oil", -20, "receipt", 500)
    _ = post("oil", -10, "count", 410)
    hold_between("oil", midnight(since), midnight(until))
    expect reported("per_person_day") == rate and reported("likely_stock") == stock
    expect reported("doubts") == doubts
  })
}
