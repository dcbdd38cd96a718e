type Soon = Int where 0 <= it <= 5
type Few = Int where -3 <= it <= 6

test "a day's people are the sum of the changes up to it" (moves: List<(Soon, Few)>) {
  changes = moves.map(((day, people)) => Change { day, people })
  expected = List.filled_by(7, day => changes.sum(it => if it.day <= day { it.people } else { 0 }))
  match Roster.of(changes) {
    some(roster) => expect List.filled_by(7, day => Int(roster.people_on(day))) == expected
    none => expect expected.any(people => people < 0)
  }
}

expect Roster.of([Change { day: 0, people: 10_000 }]) is not none
expect Roster.of([Change { day: 0, people: 10_000 }, Change { day: 9, people: 1 }]) is none
