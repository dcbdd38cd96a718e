// These tests run the real server on a simulated network, disk and clock. Each starts on
// 2027-03-01, just after 09:00 UTC.
import json
import tasks
import time
import server/access_test { Customer }
import server/request_search
import server/scenarios { Reply, TestClient, anonymous, as_user, kill, power_loss, start, wait }

with scenarios

pub fn with_server(scenario: fn()) {
  tokens = [
    "QUARTERMASTER_TOKENS=quinn:[REDACTED]quinn",
    "STAFF_TOKENS=ann:[REDACTED]ann,bo:[REDACTED]bo",
  ]

  scenarios.run(main, settings: tokens, scenario)
}

fn person(name: Str) -> TestClient {
  as_user(name).with_header("authorization", "Bearer [REDACTED]{name}")
}

fn quartermaster() -> TestClient { person("quinn") }

fn put_item(code: Str, unit: Str = "L") -> Reply {
  quartermaster().put("/items/{code}", json.object().put("name", code).put("unit", unit).finish())
}

// Has Ann post an entry, and returns its id.
fn post(code: Str, date: Str, kind: Str, quantity: Int, hour: Int = 12) -> Text {
  at = "{date}T{hour.zero_pad(2)}:00:00Z"
  entry = json.object().put("kind", kind).put("quantity", quantity).put("at", at)
  person("ann").post("/items/{code}/entries", entry.finish()).text_at("id")
}

fn move_people(date: Str, kind: Str, people: Int) -> Reply {
  movement = json.object().put("date", date).put("kind", kind).put("people", people)
  person("ann").post("/movements", movement.finish())
}

// One field of each row in one of a reply's lists, with spaces between.
fn column(reply: Reply, list: Str, field: Str) -> Text {
  List.filled_by(reply.int_at("{list}.size"), i => reply.json_at("{list}.{i}.{field}")).join(" ")
}

fn put_with_substitutes(code: Str, substitutes: [(Str, Str)]) -> Reply {
  listed =
    substitutes.map(((item, ratio)) => `{"item":` + json.quote(item) + `,"ratio":` + ratio + `}`)
  quartermaster()
    .put("/items/{code}", `{"name":"Milk","unit":"L","substitutes":[` + listed.join(",") + `]}`)
}

fn put_with_substitute(code: Str, substitute: Str, ratio: Str) -> Reply {
  put_with_substitutes(code, [(substitute, ratio)])
}

fn set_ship(date: Str) -> Reply {
  quartermaster().put("/ship", json.object().put("date", date).finish())
}

// Ten people use 10 L of fresh milk and 1 kg of powder a day, and have 100 L and 60 kg left. Ten
// more arrive on March 21.
fn stock_the_dairy() {
  _ = put_item("powder", unit: "kg")
  _ = put_item("tea", unit: "kg")
  _ = put_with_substitute("milk", "powder", "0.1")
  _ = move_people("2027-01-01", "arrival", 10)
  _ = move_people("2027-03-21", "arrival", 10)
  _ = post("milk", "2027-02-19", "count", 200)
  _ = post("milk", "2027-02-24", "issue", 72)
  _ = post("milk", "2027-02-25", "spoilage", 8)
  _ = post("milk", "2027-03-01", "count", 100, hour: 8)
  _ = post("powder", "2027-02-19", "count", 70)
  _ = post("powder", "2027-03-01", "count", 60, hour: 8)
  _ = set_ship("2027-04-10")
}

test "powder that stood in for fresh milk isn't charged for it twice" {
  with_server(() => {
    _ = put_item("powder", unit: "kg")
    _ = put_with_substitute("milk", "powder", "0.1")
    _ = move_people("2027-01-01", "arrival", 10)
    _ = post("milk", "2027-02-22", "count", 30)
    _ = post("powder", "2027-02-22", "count", 109)
    for day in 23..=28 {
      if day <= 25 { _ = post("milk", "2027-02-{day}", "issue", 10) }
      _ = post("powder", "2027-02-{day}", "issue", if day <= 25 { 1 } else { 2 })
    }

    // It goes on as it has since the milk ran out, at 2 kg a day.
    report = person("ann").get("/report?ship=2027-03-11")
    expect report.json_at("items.1.per_person_day") == "0.100000000"
    expect report.json_at("items.1.left_at_ship") == "80.000"
  })
}

test "the shortage that fresh milk brings on keeps its date while nobody counts the powder" {
  with_server(() => {
    _ = put_item("powder", unit: "kg")
    _ = put_with_substitute("milk", "powder", "0.1")
    _ = move_people("2027-01-01", "arrival", 10)
    for (code, first, second) in [("milk", 200, 100), ("powder", 70, 60)] {
      _ = post(code, "2027-01-20", "count", first)
      _ = post(code, "2027-01-30", "count", second)
    }

    // The milk lasted 10 days from its count, and the powder will last 35, of which 30 have gone.
    report = person("ann").get("/report?ship=2027-03-21")
    expect column(report, "shortages", "runs_out") == `"2027-03-01" "2027-03-06"`
    expect column(report, "items", "likely_stock") == "0.000 10.000"
  })
}

// The rest count their days from today.
fn date(day: Int) -> Text {
  "{time.Date.from_day_number(time.date(Clock.now()).day_number() + day)}"
}

// Ten people arrived 400 days ago, and the ship comes in 300.
fn with_station(scenario: fn()) {
  with_server(() => {
    _ = move_people(date(-400), "arrival", 10)
    _ = set_ship(date(300))
    scenario()
  })
}

// Each is a day and what was counted, after any issue of that day.
fn post_counts(code: Str, counts: [(Int, Int)]) {
  for (day, quantity) in counts { _ = post(code, date(day), "count", quantity, hour: 8) }
}

fn post_issues(code: Str, first_day: Int, last_day: Int, quantity: Int) {
  for day in first_day..=last_day { _ = post(code, date(day), "issue", quantity, hour: 7) }
}

fn add_counted(code: Str, counts: [(Int, Int)]) {
  _ = put_item(code)
  post_counts(code, counts)
}

// One field of each of the report's items.
fn reported(field: Str) -> Text { column(person("ann").get("/report"), "items", field) }

// The milk is gone on the day of the powder's last count, and the powder is gone 6 days later.
fn empty_the_powder(counted: Int) {
  add_counted("powder", [(counted - 10, 60), (counted, 40)])
  post_issues("powder", counted - 9, counted, 1)
  _ = put_with_substitute("milk", "powder", "1")
  post_counts("milk", [(counted - 20, 200), (counted - 10, 100)])
}

test "a substitute that standing in has emptied keeps its rate" {
  // The longer that nothing is written down, the sooner it's taken to have run out.
  (counted, rate) = each((-6, "0.166666667"), (-40, "0.171428572"), (-70, "0.171428572"))
  with_station(() => {
    empty_the_powder(counted)
    expect reported("likely_stock") == "0.000 0.000"
    expect reported("per_person_day") == "1.000000000 {rate}"
  })
}

test "the days since standing in emptied a shelf are shown as unavailable" {
  with_station(() => {
    empty_the_powder(-40)
    days = person("ann").get("/items/powder/days")
    expect days.text_at("days.15.date") == date(-35)
    expect column(days, "days", "available") + " "
      == "false " + "true ".repeat(14) + "false ".repeat(36)
    expect days.json_at("days.50.closing") == "40.000"
  })
}

test "a substitute that hasn't been needed has the likely stock of its own books" {
  with_station(() => {
    add_counted("powder", [(-20, 70), (-10, 60)])
    add_counted("milk", [(-20, 1_000), (-10, 900)])
    expect reported("likely_stock") == "800.000 50.000"
    _ = put_with_substitute("milk", "powder", "0.1")
    expect reported("likely_stock") == "800.000 50.000"
  })
}

test "a large surplus is doubted until the wrong count is voided" {
  with_station(() => {
    add_counted("rice", [(-61, 1_000), (-1, 940)])
    post_issues("rice", -60, -1, 1)
    slip = post("rice", date(-31), "count", 470)
    expect reported("doubts") == `["large_surplus"]`
    _ = person("ann").post("/items/rice/entries/{slip}/void", "")
    expect reported("per_person_day") == "0.100000000" and reported("doubts") == "[]"
  })
}

test "a rate that no day of full stock has shown is doubted" {
  with_station(() => {
    add_counted("cocoa", [(-90, 300), (0, 0)])
    _ = put_item("salt")
    add_counted("sugar", [(-1, 300)])
    for day in [-100, -75, -50, -25] { post_issues("sugar", day, day, 25) }
    expect reported("doubts")
      == `["no_whole_day","loss_unmeasured"] [] ["no_whole_day","large_surplus"]`
  })
}

test "spoilage is doubted if it's more than a tenth of the issues" {
  with_station(() => {
    for (code, quantity) in [("apples", "10"), ("pears", "10.001")] {
      add_counted(code, [(-11, 600)])
      post_issues(code, -10, -1, 10)
      at = json.quote("{date(-5)}T12:00:00Z")
      spoiled = `{"kind":"spoilage","quantity":` + quantity + `,"at":` + at + `}`
      expect person("ann").post("/items/{code}/entries", spoiled).status() == 201
    }

    expect reported("doubts") == `[] ["spoilage"]`
  })
}

// `fields` are the JSON members that follow its name and unit.
fn put_with(code: Str, fields: Str) -> Reply {
  quartermaster()
    .put("/items/{code}", `{"name":` + json.quote(code) + `,"unit":"L",` + fields + `}`)
}

fn the_dairys_past() -> List<Text> {
  paths = ["milk/periods", "milk/days", "powder/periods", "powder/days"]
  fields = ["book_stock", "likely_stock", "learned_per_person_day", "doubts"]
  paths.map(path => copy person("ann").get("/items/{path}").body) + fields.map(reported)
}

test "no setting changes the past, even where one item has stood in for another" {
  rate = each("0", "7")
  with_station(() => {
    empty_the_powder(each(-3, -40))
    before = the_dairys_past()
    settings = `"pack":3,"max_packs":0,"keeps_days":1,"planned_per_person_day":` + rate
    expect put_with("powder", settings).status() == 200
    expect put_with("milk", settings + `,"substitutes":[{"item":"powder","ratio":1}]`).status()
      == 200
    expect the_dairys_past() == before
  })
}

fn order_until(day: Int = 120) -> Reply { person("ann").get("/order?until={date(day)}") }

// One field of each of the order's items.
fn ordered(field: Str, until: Int = 120) -> Text { column(order_until(until), "items", field) }

const to_powder = `"substitutes":[{"item":"powder","ratio":0.1}]`

// `action` is "hold" or "release".
fn act_now(action: Str, code: Str) -> Reply { quartermaster().post("/items/{code}/{action}", `{}`) }

fn act_at(action: Str, code: Str, at: Str) -> Reply {
  quartermaster().post("/items/{code}/{action}", json.object().put("at", at).finish())
}

fn noon(day: Int) -> Text { "{date(day)}T12:00:00.000Z" }

// One field of each of the report's shortages.
fn short(field: Str) -> Text { column(person("ann").get("/report"), "shortages", field) }

fn dates(days: [Int]) -> Text { days.map(day => json.quote(date(day))).join(" ") }

fn count_at_night(code: Str, counts: [(Int, Int)]) {
  for (day, quantity) in counts { _ = post(code, date(day), "count", quantity, hour: 23) }
}

fn post_exactly(code: Str, at: Str, kind: Str, quantity: Str) {
  entry = `{"kind":"` + kind + `","quantity":` + quantity + `,"at":"` + at + `"}`
  expect person("ann").post("/items/{code}/entries", entry).status() == 201
}

fn issue_at_noon(code: Str, first_day: Int, last_day: Int, quantity: Str) {
  for day in first_day..=last_day { post_exactly(code, noon(day), "issue", quantity) }
}

fn midnight(day: Int) -> Text { "{date(day)}T00:00:00Z" }

// Milk's substitute is powder, and neither has any entries.
fn with_bare_dairy(ship: Int, scenario: fn()) {
  with_station(() => {
    _ = set_ship(date(ship))
    _ = put_item("powder")
    _ = put_with("milk", to_powder)
    scenario()
  })
}

test "when half of the standing in is written down, the other half comes off likely stock" {
  is_held = each(true, false)
  with_bare_dairy(ship: 20, () => {
    count_at_night(
      "milk",
      if is_held { [(-61, 10_000), (-31, 7_000)] } else { [(-61, 3_000), (-31, 0)] },
    )
    count_at_night("powder", [(-61, 500), (-31, 470)])
    issue_at_noon("milk", -60, -31, "50")
    issue_at_noon("powder", -60, -31, "0.5")
    if is_held { _ = act_at("hold", "milk", midnight(-30)) }
    issue_at_noon("powder", -30, -1, "5.5")

    expect reported("per_person_day") == "10.000000000 0.100000000"
    expect reported("book_stock").ends_with(" 305.000")
    expect person("ann").get("/report").json_at("items.1.likely_stock") == "134.500"
    expect short("runs_out") == dates([0, 12]) and short("brought_on_by") == `[] ["milk"]`
  })
}

test "one small issue doesn't hide the rest of the standing in" {
  with_bare_dairy(ship: 30, () => {
    count_at_night("milk", [(-61, 3_000), (-46, 1_500), (-31, 0)])
    count_at_night("powder", [(-31, 500)])
    expect reported("likely_stock") == "0.000 190.000" and short("runs_out") == dates([0, 19])

    issue_at_noon("powder", -1, -1, "1")
    expect reported("likely_stock") == "0.000 190.034" and short("runs_out") == dates([0, 18])
  })
}

// One field of the powder's line, which comes last, in the report or in the order.
fn of_powder(reply: Reply, field: Str) -> Text {
  reply.json_at("items.{reply.int_at("items.size") - 1}.{field}")
}

fn powder_rate() -> Text { of_powder(person("ann").get("/report"), "per_person_day") }

// For the year after a ship on day 50.
fn powder_packs() -> Text { of_powder(order_until(415), "packs") }

test "counting an unused item at 0 leaves the rate of what it leads to" {
  (next, stock, later_issue, runs_out, packs) = each<(Str, Int, Str, List<Int>, Str)>(
    ("powder", 1_400, "10", [0, 40], "3650"),
    ("milk", 2_000, "20", [0], "3550"),
  )

  with_bare_dairy(ship: 50, () => {
    count_at_night("milk", [(-61, 3_000)])
    issue_at_noon("milk", -60, -31, "100")
    count_at_night("powder", [(-61, stock)])
    issue_at_noon("powder", -60, -31, "10")
    issue_at_noon("powder", -30, -1, later_issue)
    _ = put_with_substitute("cream", next, "1")
    count_at_night("cream", [(-61, 0)])

    expect powder_rate() == "1.000000000"
    expect short("runs_out") == dates(runs_out) and powder_packs() == packs
  })
}

// The milk's use was never written down, and the powder's books begin when it took over.
fn stand_in_from_the_start(issued: Str, counted: Str) {
  count_at_night("milk", [(-61, 3_000), (-46, 1_500), (-31, 0)])
  count_at_night("powder", [(-31, 1_000)])
  issue_at_noon("powder", -30, -1, issued)
  post_exactly("powder", "{date(-1)}T23:00:00Z", "count", counted)
}

test "a surplus leaves the rate of a substitute that has only been seen standing in" {
  (counted, packs, doubts) = each<(Str, Str, Str)>(
    ("670", "245", "[]"),
    ("670.001", "245", "[]"),
    ("671", "244", "[]"),
    ("740", "175", "[]"),
    ("900", "15", `["large_surplus"]`),
  )

  with_bare_dairy(ship: 50, () => {
    stand_in_from_the_start(issued: "11", counted)
    expect powder_rate() == "0.100000000" and short("item") == `"milk"`
    expect powder_packs() == packs and of_powder(person("ann").get("/report"), "doubts") == doubts
  })
}

test "a substitute whose issues are all put down to standing in has no known use" {
  with_bare_dairy(ship: 50, () => {
    stand_in_from_the_start(issued: "1", counted: each("970", "971", "1170"))
    expect powder_rate() == "0.000000000"
    expect person("ann").get("/report").json_at("no_known_use") == `["powder"]`

    _ = put_item("milk")
    expect powder_rate() == "0.100000000"
  })
}

fn hold_between(code: Str, since: Str, until: Str) {
  expect act_at("hold", code, since).status() == 200
  expect act_at("release", code, until).status() == 200
}

const used_on_hold = `["used_on_hold"]`

test "a hold that's dated back over issues is doubted, unless it's undone" {
  (release, rate, doubts) =
    each<(Int, Str, Str)>((0, "1.750000000", used_on_hold), (-28, "1.000000000", "[]"))
  with_station(() => {
    _ = put_item("rice")
    count_at_night("rice", [(-57, 1_000)])
    for day in -56..=-7 by 7 { issue_at_noon("rice", day, day, "70") }
    hold_between("rice", midnight(-28), midnight(release))
    expect reported("per_person_day") == rate
    expect reported("doubts") == doubts and ordered("doubts", until: 665) == doubts
  })
}

test "a loss that's found after a hold is doubted, until it's posted as spoilage" {
  with_station(() => {
    _ = put_item("beef")
    count_at_night("beef", [(-101, 1_000), (-41, 400)])
    _ = act_at("hold", "beef", midnight(-40))
    expect reported("per_person_day") == "1.000000000" and reported("doubts") == "[]"

    count_at_night("beef", [(-1, 200)])
    expect reported("per_person_day") == "1.311475410" and reported("doubts") == used_on_hold

    _ = post("beef", date(-2), "spoilage", 200)
    expect reported("per_person_day") == "1.000000000" and reported("doubts") == `["spoilage"]`
  })
}

test "an issue at a hold's own time is doubted until it's voided, and one at its release isn't" {
  with_station(() => {
    _ = put_item("oil")
    count_at_night("oil", [(-21, 1_000)])
    issue_at_noon("oil", -20, -11, "10")
    hold_between("oil", noon(-10), noon(-5))
    expect reported("doubts") == "[]"

    issue_at_noon("oil", -5, -5, "10")
    expect reported("doubts") == "[]"

    slip = post("oil", date(-10), "issue", 10)
    expect reported("doubts") == used_on_hold
    _ = person("ann").post("/items/oil/entries/{slip}/void", "")
    expect reported("doubts") == "[]"
  })
}

// Everyone shares one station, so both of the access test's customers are the same crew.
fn set_up_crew(_name: Str) -> Customer {
  stock_the_dairy()
  slip = post("milk", "2027-02-26", "issue", 1)
  _ = quartermaster().post("/items/milk/entries/{slip}/void", "")
  _ = put_item("coffee")
  _ = quartermaster().delete("/items/coffee")
  for action in ["hold", "release"] { _ = act_now(action, "tea") }
  Customer {
    people: [quartermaster(), person("ann")],
    refused: [
      (person("ann"), "PUT DELETE /items/:code"),
      (person("ann"), "PUT /ship"),
      (person("ann"), "POST /items/:code/hold"),
      (person("ann"), "POST /items/:code/release"),
    ],
  }
}

test "strangers are kept out, and staff can't do the quartermaster's work" {
  set_time_limit(5m)
  access_test.run(with_server, set_up_crew, [:shared("/*")])
}

test "no sequence of requests breaks a rule or gets a 500" (seed: request_search.Seed) {
  request_search.run(with_server, seed, set_up_crew)
}
