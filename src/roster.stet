// How many people are at the station on each day, past or planned.
import ./calendar { Day }

pub const max_people = 10_000

pub type People = Int where 0 <= it <= max_people

// Positive for arrivals, who are fed from that day, and negative for departures, who aren't.
pub data Change { day: Day, people: Int }

data Step { first_day: Day, people: People }

pub type Roster { steps: List<Step> }

// Returns none if some day would have fewer than no people, or more than `max_people`. Only each
// day's net change matters, so a crew can be relieved in either order.
pub fn Roster.of(changes: [Change]) -> Roster? {
  var steps = List<Step>(), people = 0
  in_order = changes.sorted_by(change => change.day)
  for same_day in in_order.chunks_by(change => change.day) {
    people += same_day.sum(change => change.people)
    steps.push(Step { first_day: same_day[0].day, people: try People.of(people) })
  }

  Roster { steps }
}

pub fn Roster.people_on(self, day: Int) -> People {
  begun = @steps.partition_point(step => step.first_day <= day)
  if begun == 0 { 0 } else { @steps[begun - 1].people }
}

// The population on each day from `first_day` through the one before `until`.
pub fn Roster.people_from(self, first_day: Day, until: Day) -> List<People> {
  List.filled_by(until - first_day, offset => @people_on(first_day + offset))
}
