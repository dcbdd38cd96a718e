// A fraction of a rate or of an amount.
import ./rates { Rate }

const million = 1_000_000

// It counts millionths, since the product of two rates could overflow.
pub type Share { millionths: Int }

pub Share is Ordered

pub const nothing = Share { millionths: 0 }
pub const everything = Share { millionths: million }

// It's rounded up.
pub fn Share.new(part: Rate, whole: Rate) -> Share {
  if part == 0 { return nothing }
  Share { millionths: Int((part * million + whole - 1) / whole) }
}

pub fn Share.rest(self) -> Share { Share { millionths: million - @millionths } }

pub fn Share.times(self, other: Share) -> Share {
  Share { millionths: @millionths * other.millionths / million }
}

// This share of an amount, rounded down.
pub fn Share.applied_to(self, whole: i128) -> i128 { whole * @millionths / million }

// The amount that `part` is this share of, rounded down.
pub fn Share.whole_for(self, part: i128) -> i128 { part * million / @millionths }

expect Share(1, 3).applied_to(3_000_000) == 1_000_002
  and Share(1, 3).rest().applied_to(3_000_000) == 1_999_998

expect Share(1, 2).times(Share(1, 4)).whole_for(5) == 40
expect Share(0, 0) == nothing and Share(7, 7) == everything
