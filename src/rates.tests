fn whole(used: Size, people: People) -> Observation {
  Observation { used, people, is_complete: true }
}

fn short(used: Size, people: People) -> Observation {
  Observation { used, people, is_complete: false }
}

expect estimate([]) == 0
expect estimate([whole(10, 1), whole(0, 1), whole(50, 2)]) == 15 * per_thousandth
expect estimate([whole(10, 1), short(0, 1), short(9, 1)]) == 10 * per_thousandth
expect estimate([whole(10, 1), short(14, 1), short(30, 1)]) == 20 * per_thousandth
expect estimate([short(4, 2), short(6, 2)]) == 3 * per_thousandth
expect estimate([whole(10, 1), whole(99, 0)]) == 10 * per_thousandth
expect estimate([whole(10, 1), whole(20, 1)], returned: 6) == 12 * per_thousandth
expect estimate([whole(10, 1), short(9, 1)], returned: 3) == 8 * per_thousandth
expect estimate([whole(10, 1)], returned: 11) == 0
expect amount(estimate([whole(1_000, 3)]), 3 * 365) == 365_000
