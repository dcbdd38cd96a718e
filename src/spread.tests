fn roomy(people: [People]) -> List<Slot> {
  people.map(count => Slot { people: count, room: 1_000 })
}

expect shares(100, roomy([1, 3, 0, 1])) == [20, 60, 0, 20]
expect shares(10, roomy([1, 1, 1])) == [3, 3, 4]
expect shares(10, roomy([0, 0])) == [0, 10]

test "a loss that the shelf couldn't have held moves to later days" {
  slots = [15, 15, 15, 500, 500].map(room => Slot { people: 1, room })
  expect shares(55, slots) == [11, 4, 0, 20, 20]
}
