test "a day's totals are written exactly, up to the most that an item's entries can add up to" {
  most = 100_000 * 100_000_000_000
  written =
    json.encode(day_view(Row { day: 0, people: 0, issues: most, found: 50, closing: -most }))
  expect written.contains(`"issues":10000000000000.000,"spoilage":0.000,"unexplained":-0.050,`)
  expect written.contains(`"closing":-10000000000000.000,`)
}
