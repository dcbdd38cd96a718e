// The terms that the projection's claims are made in. None of this runs.
part of projection

spec fn began_as(shelf: Shelf, supply: Supply) -> Bool {
  shelf.opening == supply.stock and shelf.use_by == supply.use_by
}

// Whether a shelf began with the item's stock, and has been asked for all of its demand so far.
spec fn follows(shelf: Shelf, supply: Supply, person_days: Int) -> Bool {
  began_as(shelf, supply) and shelf.demand == supply.rate * person_days / rates.per_thousandth
}

// Where a substitute comes in an item's fallbacks, or their size if it isn't one of them.
pub spec fn rank(fallbacks: [Fallback], substitute: Int) -> Int {
  fallbacks.find_where(it => it.item == substitute) else fallbacks.size
}

spec fn is_used_up(all: [Outlook], item: Int) -> Bool {
  shelf = all.get(item)?.shelf else return false
  shelf.left == 0 and shelf.expired == 0
}

// Whether, as this day begins, the shelves that are past their last day have expired, and no
// others.
spec fn expires_on_time(all: [Outlook], day: Int) -> Bool {
  every i in 0..all.size {
    shelf = all[i].shelf
    if shelf.is_expired_on(day) { shelf.left == 0 } else { shelf.expired == 0 }
  }
}

// Whether a shelf is empty and, if it stood in for anything, is said to have run out by this day.
spec fn is_gone_by(all: [Outlook], item: Int, day: Int) -> Bool {
  shelf = all.get(item)?.shelf else return false
  shelf.is_spent_by(day) and (shelf.lent == 0 or (shelf.runs_out is some(it) and it <= day))
}

// Whether a transfer is from one of the fallbacks, with no better one left, and at its ratio. Its
// whole quantity is rounded up to a thousandth, and what the last of a stock covers is rounded
// down.
spec fn is_fair(transfer: Transfer, fallbacks: [Fallback], all: [Outlook]) -> Bool {
  at = rank(fallbacks, transfer.substitute)
  ratio = fallbacks.get(at)?.ratio.units else return false
  rounding = transfer.quantity * ratio_of_one - transfer.covers * ratio
  dregs = if is_used_up(all, transfer.substitute) { ratio } else { 0 }
  transfer.quantity > 0
    and 0 <= rounding < ratio_of_one + dregs
    and every better in 0..at { is_gone_by(all, fallbacks[better].item, transfer.first_day) }
}

// Whether an item's demand is only covered by fair transfers, and only unmet with no fallback left.
spec fn is_routed(outlook: Outlook, fallbacks: [Fallback], all: [Outlook]) -> Bool {
  (every transfer in outlook.transfers {
    is_fair(transfer, fallbacks, all) and outlook.shelf.is_spent_by(transfer.first_day)
  })
    and outlook.shelf.covered == outlook.transfers.sum(it => it.covers)
    and if outlook.unmet_from is some(day) {
      outlook.shelf.is_spent_by(day) and every it in fallbacks { is_gone_by(all, it.item, day) }
    }
}

// Whether `unmet_from` is set just if demand is unmet, apart from some that's still to be passed
// on.
spec fn dates_unmet(outlook: Outlook, pending: Int) -> Bool {
  outlook.shelf.unmet >= pending
    and (outlook.unmet_from is none) == (outlook.shelf.unmet == pending)
}

spec fn all_routed(all: [Outlook], supplies: [Supply]) -> Bool {
  all.size == supplies.size and every i in 0..all.size {
    is_routed(all[i], supplies[i].fallbacks, all) and dates_unmet(all[i], 0)
  }
}

spec fn taken_from(outlook: Outlook, substitute: Int) -> Int {
  outlook.transfers.sum(it => if it.substitute == substitute { it.quantity } else { 0 })
}

// Whether what each shelf has lent is just what the transfers take from it.
spec fn loans_add_up(all: [Outlook]) -> Bool {
  every i in 0..all.size { all[i].shelf.lent == all.sum(it => taken_from(it, i)) }
}

// An item's own demand up to the end of a day.
spec fn demand_by(supply: Supply, first_day: Int, people: [People], day: Int) -> Int {
  days = min(max(day - first_day + 1, 0), people.size)
  supply.rate * people[..days].sum() / rates.per_thousandth
}

// Whether some of an item's demand had gone past one of its fallbacks by this day, to a worse one
// or to none.
spec fn goes_past(outlook: Outlook, fallbacks: [Fallback], substitute: Int, day: Int) -> Bool {
  at = rank(fallbacks, substitute)
  (at < fallbacks.size and outlook.unmet_from is some(it) and it <= day)
    or any transfer in outlook.transfers {
      at < rank(fallbacks, transfer.substitute) and transfer.first_day <= day
    }
}

spec fn turns_away(all: [Outlook], supplies: [Supply], item: Int, day: Int) -> Bool {
  (all.get(item)?.shelf.lent else 0) > 0 and any i in 0..min(all.size, supplies.size) {
    goes_past(all[i], supplies[i].fallbacks, item, day)
  }
}

// Whether `runs_out_alone` is the first day by which an item's own demand is more than its stock.
spec fn dates_own_shortage(shelf: Shelf, supply: Supply, first_day: Int, people: [People]) -> Bool {
  day = shelf.runs_out_alone else return shelf.demand <= supply.stock
  demand_by(supply, first_day, people, day - 1)
    <= supply.stock
    < demand_by(supply, first_day, people, day)
}

// Whether an item met all of its own demand before `runs_out` and none after it, and on that day
// fell short of its own demand or of another's.
spec fn dates_shortage(
  all: [Outlook],
  supplies: [Supply],
  item: Int,
  first_day: Int,
  people: [People],
) -> Bool {
  require 0 <= item < all.size and all.size == supplies.size

  shelf = all[item].shelf
  day = shelf.runs_out else return shelf.used == shelf.demand
  wanted = demand_by(supplies[item], first_day, people, day)
  first_day <= day
    and demand_by(supplies[item], first_day, people, day - 1) <= shelf.used <= wanted
    and (shelf.used < wanted or turns_away(all, supplies, item, day))
}

// The rest are for the steps of the proof, and compare the outlooks before and after a change.

// Whether stock only fell, and any shelf that ran out is dated `day`.
spec fn only_falls(was: [Outlook], now: [Outlook], day: Int) -> Bool {
  was.size == now.size and every i in 0..now.size {
    (a, b) = (was[i].shelf, now[i].shelf)
    b.left <= a.left
      and b.use_by == a.use_by
      and (a.left > 0 or (b.lent == a.lent and b.expired == a.expired))
      and (b.runs_out == a.runs_out
        or (a.runs_out is none and b.runs_out is some(it) and it == day))
  }
}

spec fn is_dated_by(all: [Outlook], day: Int) -> Bool {
  every it in all {
    (if it.shelf.runs_out is some(date) { date <= day })
      and every transfer in it.transfers { transfer.first_day <= day }
  }
}

spec fn has_same_transfers(a: Outlook, b: Outlook) -> Bool {
  a.transfers == b.transfers and a.unmet_from == b.unmet_from and a.shelf.covered == b.shelf.covered
}

// Whether no demand was added, and only one item's was passed on.
spec fn only_passes_on(was: [Outlook], now: [Outlook], item: Int, day: Int) -> Bool {
  only_falls(was, now, day) and every i in 0..now.size {
    (a, b) = (was[i], now[i])
    a.shelf.opening == b.shelf.opening
      and a.shelf.demand == b.shelf.demand
      and a.shelf.used == b.shelf.used
      and a.shelf.expired == b.shelf.expired
      and a.shelf.runs_out_alone == b.shelf.runs_out_alone
      and (i == item or (has_same_transfers(a, b) and a.shelf.unmet == b.shelf.unmet))
  }
}

// Whether nothing changed but for stock that expired.
spec fn only_expires(was: [Outlook], now: [Outlook], day: Int) -> Bool {
  only_falls(was, now, day) and every i in 0..now.size {
    (a, b) = (was[i].shelf, now[i].shelf)
    has_same_transfers(was[i], now[i])
      and (a.opening, a.demand, a.used, a.lent) == (b.opening, b.demand, b.used, b.lent)
      and (a.runs_out, a.runs_out_alone) == (b.runs_out, b.runs_out_alone)
  }
}

// Whether a shelf met what it could of a day's own demand.
spec fn serves(was: Shelf, now: Shelf, day: Day) -> Bool {
  is_first = was.runs_out_alone is none and now.demand > now.opening
  now.demand >= was.demand
    and now.used == was.used + min(now.demand - was.demand, was.left)
    and now.runs_out_alone == if is_first { some(day) } else { was.runs_out_alone }
}

spec fn keeps_going_past(was: Outlook, now: Outlook, fallbacks: [Fallback]) -> Bool {
  every other: Int {
    every day: Int {
      if goes_past(was, fallbacks, other, day) { goes_past(now, fallbacks, other, day) }
    }
  }
}

// Whether each shelf that has just run out had a reason to, and the older reasons still stand.
spec fn has_reasons(was: [Outlook], now: [Outlook], supplies: [Supply], day: Int) -> Bool {
  was.size == now.size and now.size == supplies.size and every i in 0..now.size {
    keeps_going_past(was[i], now[i], supplies[i].fallbacks)
      and (now[i].shelf.runs_out == was[i].shelf.runs_out
        or now[i].shelf.used < now[i].shelf.demand
        or turns_away(now, supplies, i, day))
  }
}

// A shelf never fills again, so a transfer that was fair stays so.
proof fn stays_routed(was: [Outlook], now: [Outlook], item: Int, today: Int) {
  require only_falls(was, now, today)
    and 0 <= item < now.size
    and has_same_transfers(was[item], now[item])
  claim every fallbacks: List<Fallback> {
    if is_routed(was[item], fallbacks, was) { is_routed(now[item], fallbacks, now) }
  }
}

// What's known of the transfers still holds once stock has expired.
proof fn outlasts_expiry(was: [Outlook], now: [Outlook], supplies: [Supply], today: Int) {
  require only_expires(was, now, today) and all_routed(was, supplies) and is_dated_by(was, today)
  claim all_routed(now, supplies) and is_dated_by(now, today)
  claim every i in 0..now.size {
    every day: Int {
      if turns_away(was, supplies, i, day) { turns_away(now, supplies, i, day) }
    }
  }

  prove every i in 0..now.size { is_routed(now[i], supplies[i].fallbacks, now) }
}
