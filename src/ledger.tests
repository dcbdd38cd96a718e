import ./samples { event }

test "a period shows a loss or a surplus, and what follows the last count is in none" {
  events = [
    event(0, :count, 100),
    event(1, :receipt, 50),
    event(2, :issue, 30),
    event(2, :spoilage, 5),
    event(3, :count, 110),
    event(3, :count, 112),
    event(4, :issue, 7),
  ]

  expect periods(events).map(period => period.unexplained) == [5, -2]
}

test "an item that wasn't counted first opens with an empty shelf" {
  events = opened([event(0, :receipt, 50), event(3, :count, 45)])
  expect periods(events).map(period => (period.opening, period.unexplained)) == [(0, 5)]
  expect periods(opened([event(0, :count, 50)])).is_empty()
  expect periods(opened([])).is_empty()
}
