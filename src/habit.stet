// How much of what's taken from a shelf goes unwritten. People write down a substitute that stands
// in as much as they write down its own use, or if it has none, as much as they did the item's.
import ./daily { Row }
import ./ledger { Event }
import ./rates { Rate }
import ./share { Share }
import ./usage { Usage }

// Only an item with a `counted` share has an `own` one, and only one without has a `borrowed` one.
pub type Habit {
  // The item's own books settle these, and standing in never changes them.
  booked: Usage,
  counted: Share?,  // the unwritten share of its use up to its last count, if there was any

  pub readonly own: Share = share.nothing,  // the unwritten share of its own use
  borrowed: Share = share.nothing,  // how far it takes after each item that it stands in for
}

// `booked` is what's learned from `rows`. Nothing goes unwritten until the habit is revised.
pub fn Habit.of(events: [Event], rows: [Row], booked: Usage) -> Habit {
  Habit { booked, counted: if booked.total() > 0 { counted_share(events, rows) } else { none } }
}

fn counted_share(events: [Event], rows: [Row]) -> Share? {
  last_count = try events.find_last_where(it => it.kind is :count)
  issued = events[..last_count].sum(it => if it.kind is :issue { it.quantity } else { 0 })
  lost = max(rows.sum(row => row.lost - usage.miscounted_on(row)), 0)
  if issued + lost > 0 { Share(lost, issued + lost) } else { none }
}

// The share that goes unwritten when it stands in for an item with that other habit.
pub fn Habit.in_place_of(self, other: Habit) -> Share {
  if @counted is none { @borrowed.times(other.own) } else { @own }
}

// Takes in what's now known of the item's standing in: the rate of all its issues, its use on
// unshared days, and the demand that it took over. If it has only been used since its last count,
// but some of that use was its own, nothing shows that any goes unwritten.
//
// A share never falls, or a day that's found empty would make the shelf seem to have lasted longer.
pub fn Habit.revise(edit self, issued: Rate, unshared: Usage, taken_over: Usage) {
  if @counted is some(counted) {
    @own = max(@own, own_share(@booked, counted, unshared))
  } else if unshared.total() == 0 {
    @borrowed = max(@borrowed, borrowed_share(issued, taken_over))
  }
}

// Standing in raises the issues at once, but the losses only at the next count, so the books as a
// whole may show too little unwritten. It can't be less than both the counts and unshared days
// show.
fn own_share(booked: Usage, counted: Share, unshared: Usage) -> Share {
  by_all_issues = Share(booked.lost, booked.total())
  by_unshared_issues = Share(booked.lost, booked.lost + unshared.issued)
  max(by_all_issues, min(counted, by_unshared_issues))
}

// A substitute's issues hold the demand that used to be written down, and then some of the demand
// that didn't. Returns the share of the latter that they can't hold.
fn borrowed_share(issued: Rate, taken_over: Usage) -> Share {
  if issued <= taken_over.issued { return share.everything }
  Share(max(taken_over.total() - issued, 0), taken_over.lost)
}
