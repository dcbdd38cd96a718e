// One item's projected stock and demand. Its totals are private, so that they always add up.
import ./calendar { Day }

// Thousandths of a unit. An order can be too large for an Int.
pub type Amount = i128 where it >= 0

pub type Shelf {
  pub readonly opening: Amount,
  pub readonly left: Amount,
  pub readonly use_by: Day?,  // the last day when it can be used
  pub readonly expired: Amount = 0,
  pub readonly used: Amount = 0,     // for its own demand
  pub readonly lent: Amount = 0,     // for other items' demand
  pub readonly demand: Amount = 0,   // its own
  pub readonly covered: Amount = 0,  // by substitutes
  pub readonly unmet: Amount = 0,
  pub readonly runs_out: Day? = none,        // the first day when more is wanted than is left
  pub readonly runs_out_alone: Day? = none,  // the same, if no demand had passed to it
}
  claim @opening == @used + @lent + @expired + @left
  claim if @expired > 0 { @use_by is not none and @left == 0 }
  claim @demand == @used + @covered + @unmet
  claim if @demand > @used { @runs_out is not none }
  claim if @runs_out is not none { @left == 0 }

pub fn Shelf.new(stock: Amount, use_by: Day?) -> Shelf {
  Shelf { opening: stock, left: stock, use_by }
}

// Meets a day's own demand, and returns the shortfall, which is unmet until it's covered.
pub fn Shelf.serve(edit self, day: Day, wanted: Amount) -> Amount {
  claim @demand == old @demand + wanted
  claim result == max(wanted - old @left, 0) and @unmet == old @unmet + result

  taken = min(wanted, @left)
  @demand += wanted
  @left -= taken
  @used += taken
  @unmet += wanted - taken
  if taken < wanted and @runs_out is none { @runs_out = day }
  if @demand > @opening and @runs_out_alone is none { @runs_out_alone = day }
  wanted - taken
}

// Gives stock to another item's demand.
pub fn Shelf.lend(edit self, quantity: Amount) {
  proved require @left > 0 and quantity <= @left

  @left -= quantity
  @lent += quantity
}

// Notes that another item wanted more than was left. That's only a shortage of this item if it has
// been standing in.
pub fn Shelf.turn_away(edit self, day: Day) {
  proved require @left == 0

  if @lent > 0 and @runs_out is none { @runs_out = day }
}

// Counts some of the shortfall as met by a substitute.
pub fn Shelf.cover(edit self, amount: Amount) {
  require amount <= @unmet

  @unmet -= amount
  @covered += amount
}

pub spec fn Shelf.is_expired_on(self, day: Int) -> Bool { @use_by is some(last) and last < day }

// Whether it's empty, because all of it was taken or because it had expired by this day.
pub spec fn Shelf.is_spent_by(self, day: Int) -> Bool {
  @left == 0 and (@expired == 0 or @is_expired_on(day))
}

// All that's left expires at the end of its last day.
pub fn Shelf.end_day(edit self, day: Day) {
  if @use_by == day {
    @expired += @left
    @left = 0
  }
}

// Whether standing in for other items made it run out, or run out sooner.
pub fn Shelf.is_brought_on(self) -> Bool { @runs_out != @runs_out_alone }
