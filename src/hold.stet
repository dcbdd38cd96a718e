// The times when an item's stock mustn't be used.

// It lasts up to its release, but not through it. An item's holds are in order, and don't overlap.
pub data Hold { since: Moment, until: Moment? = none } where (@until else @since) >= @since

// Whether it had been released by this time.
pub fn Hold.is_over_by(self, at: Moment) -> Bool { @until is some(end) and end <= at }
