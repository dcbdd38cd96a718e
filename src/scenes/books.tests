// An item's periods and days.
import server/scenarios
import ../main { with_server }
import ./station { ann, column, date, move_people, post, save_item, time_on, void, with_station }

with scenarios

test "a period balances, and follows late and voided entries" {
  with_server(() => {
    _ = save_item("milk")
    _ = post("milk", -28, "count", 100)
    _ = post("milk", -18, "count", 70)
    _ = post("milk", -26, "receipt", 20)
    _ = post("milk", -25, "spoilage", 4)
    slip = post("milk", -24, "issue", 400)
    expect ann().get("/items/milk/periods").json_at("periods.0.unexplained") == "-354.000"

    void("milk", slip)
    _ = post("milk", -24, "issue", 40)
    periods = ann().get("/items/milk/periods")
    names = ["opening", "receipts", "issues", "spoilage", "unexplained", "closing"]
    figures = names.map(name => periods.json_at("periods.0.{name}"))
    expect figures.join(" ") == "100.000 20.000 40.000 4.000 6.000 70.000"
    expect periods.text_at("periods.0.end") == time_on(-18, 23)
    expect ann().get("/items/tea/periods").status() == 404
  })
}

test "a period that begins with a delivery opens with an empty shelf" {
  with_server(() => {
    _ = save_item("milk")
    _ = post("milk", -26, "receipt", 20)
    _ = post("milk", -18, "count", 15)
    periods = ann().get("/items/milk/periods")
    expect periods.text_at("periods.0.start") == time_on(-26, 12)
    expect column(periods, "periods", "opening") == "0.000"
    expect column(periods, "periods", "unexplained") == "5.000"
  })
}

test "an item's days show the spread loss" {
  with_station(() => {
    _ = save_item("milk")
    _ = post("milk", -4, "count", 100)
    _ = post("milk", -1, "count", 90)
    days = ann().get("/items/milk/days")
    expect column(days, "days", "unexplained") == "0.000 3.333 3.333 3.334 0.000"
    expect days.text_at("days.4.date") == date(0) and days.json_at("days.4.closing") == "90.000"
  })
}

test "an item's days show a surplus, and when the shelf was empty" {
  with_server(() => {
    _ = save_item("milk")
    _ = move_people(-4, "arrival", 10)
    _ = post("milk", -5, "count", 50)
    _ = post("milk", -4, "issue", 20)
    _ = post("milk", -3, "spoilage", 30)
    _ = post("milk", -2, "receipt", 40)
    _ = post("milk", -1, "count", 45)
    days = ann().get("/items/milk/days")
    expect column(days, "days", "people") == "0 10 10 10 10 10"
    expect column(days, "days", "receipts") == "0.000 0.000 0.000 40.000 0.000 0.000"
    expect column(days, "days", "issues") == "0.000 20.000 0.000 0.000 0.000 0.000"
    expect column(days, "days", "spoilage") == "0.000 0.000 30.000 0.000 0.000 0.000"
    expect column(days, "days", "unexplained") == "0.000 0.000 0.000 0.000 -5.000 0.000"
    expect column(days, "days", "closing") == "50.000 30.000 0.000 40.000 45.000 45.000"
    expect column(days, "days", "available") == "false true false false true true"
  })
}
