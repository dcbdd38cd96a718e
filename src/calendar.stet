// The station's days, which are UTC days.

// An earlier date is taken for a slip. It also bounds how many days a report has to look through.
pub const first_year = 2000
