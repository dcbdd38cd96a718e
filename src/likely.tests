import ./samples { event, hold_of, roster_of, ten_people }

// The likely stock at a station of ten.
pub fn stock_of(events: [Event], today: Day) -> Int {
  likely_rows(events, ten_people(), today).last()?.likely_stock() else 0
}

test "a delivery doesn't hide that losses had emptied the shelf earlier that day" {
  counts = [event(0, :count, 1_000), event(5, :count, 500)]
  rows = likely_rows(counts + [event(9, :issue, 150), event(9, :receipt, 900)], ten_people(), 10)
  expect rows[6..].map(row => row.is_unavailable) == [false, false, false, true, false]
}

test "days with an empty shelf leave no rounding to be charged to the next delivery" {
  pause = each(0..8)
  emptied = [
    event(0, :count, 1),
    event(1, :count, 12),
    event(1, :issue, 6),
    event(2, :issue, 4),
    event(2, :count, 0),
  ]

  roster = roster_of([(0, 2), (2, 3), (5 + pause, -4)])
  rows = likely_rows(emptied + [event(3 + pause, :receipt, 3)], roster, 5 + pause)
  expect rows.last_items(3).map(row => row.likely_missing) == [1, 2, 3]
}

test "books that have gone below zero mean no stock" {
  expect stock_of([event(0, :count, 5), event(1, :issue, 9)], 2) == 0
  expect stock_of([], 2) == 0
}

test "held stock isn't supposed to go missing, but a day that's partly held is charged" {
  (hold, stock) = each(
    (hold_of(12 * 24, none), 1_900),
    (hold_of(12 * 24 + 1, none), 1_800),
    (hold_of(12 * 24, 98 * 24), 1_700),
    (hold_of(12 * 24, 97 * 24 + 23), 1_600),
  )

  rows = likely_rows([event(0, :count, 3_000), event(10, :count, 2_000)], ten_people(), 99, [hold])
  expect rows[99].likely_stock() == stock and usage.learn(rows, 99).total() == 10_000_000
}
