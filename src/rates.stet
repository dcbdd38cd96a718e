// Use per person per day, estimated from days on which some demand may have gone unmet.
import ./roster { People }

// A rate counts billionths of a unit, and an amount counts thousandths.
pub const per_thousandth = 1_000_000

pub type Rate = i128 where it >= 0

// One day's use, less the billionths that are `explained` in another way. If it isn't complete,
// people wanted at least that much, and perhaps more.
pub data Observation { used: Size, people: People, is_complete: Bool, explained: i128 = 0 }

// How much more was used on a day than a rate accounts for. Using less is only evidence against the
// rate if the day is complete.
pub spec fn excess(day: Observation, rate: Int) -> Int {
  gap = day.used * per_thousandth - day.explained - rate * day.people
  if day.people > 0 and (day.is_complete or gap > 0) { gap } else { 0 }
}

pub spec fn accounts_for(rate: Int, days: [Observation], returned: Int) -> Bool {
  days.sum(day => excess(day, rate)) <= returned * per_thousandth
}

// Returns the lowest rate that accounts for the use, less what was `returned`. That's the average
// of the complete days, and of those others that are above that same average.
pub fn estimate(days: [Observation], returned: i128 = 0) -> Rate {
  require returned >= 0
  claim accounts_for(result, days, returned)
  claim every lower: i128 {
    if 0 <= lower < result { not accounts_for(lower, days, returned) }
  }

  // Each round can only drop days from the average, so a few rounds settle it.
  var rate: Rate = 0
  loop {
    // The new rate is the lowest that fits this round's days, so it never skips the answer.
    invariant every lower: i128 {
      if 0 <= lower < rate { not accounts_for(lower, days, returned) }
    }

    (taken, person_days) = evidence(days, rate)
    used = taken - returned * per_thousandth
    if used <= rate * person_days { return rate }
    rate = (used + person_days - 1) / person_days
  }
}

// Adds up the use, in billionths, and the people of the days that have a bearing on this rate.
fn evidence(days: [Observation], rate: Rate) -> (i128, i128) {
  claim result.1 > 0 or (result.0 == 0 and result.1 == 0)
  claim days.sum(day => excess(day, rate)) == result.0 - rate * result.1
  claim every other: i128 {
    days.sum(day => excess(day, other)) >= result.0 - other * result.1
  }

  var used: i128 = 0, person_days: i128 = 0
  for day in days {
    billionths = i128(day.used) * per_thousandth - day.explained
    if day.people > 0 and (day.is_complete or billionths > rate * day.people) {
      used += billionths
      person_days += day.people
    }
  }

  (used, person_days)
}

// Returns the thousandths that so many people use at this rate. It rounds down where `estimate`
// rounds up, so that three people who share a litre a day are projected to use just that.
pub fn amount(rate: Rate, person_days: Int) -> i128 { rate * person_days / per_thousandth }
