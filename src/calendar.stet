// The station's days, which are UTC days.
import time

// An earlier date is taken for a slip. It also bounds how many days a report has to look through.
pub const first_year = 2000

pub type Date = time.Date where it.year >= first_year, "must be in 2000 or later"

// Calculations count days from 1970-01-01.
pub type Day = time.DayNumber

pub fn day_of(moment: Moment) -> Day { time.date(moment).day_number() }

pub fn date_of(day: Day) -> time.Date { time.Date.from_day_number(day) }

pub fn start_of(day: Day) -> Moment { date_of(day).start_of_day() }

pub fn today() -> Day { day_of(Clock.now()) }

// Whether something may be posted as having happened at this time.
pub fn is_past(at: Moment, now: Moment) -> Bool { at <= now and time.date(at).year >= first_year }

// The most days that are projected at once. It's three years, so that two ships can be missed.
pub const horizon_days = 1_096

// Whether a projection that starts on the day `from` may run until this date.
pub fn is_within_horizon(end: time.Date, from: Day) -> Bool {
  from < end.day_number() <= from + horizon_days
}
