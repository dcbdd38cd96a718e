// The terms that the projection's claims are made in. None of this runs.
part of projection

// Whether a shelf began with the item's stock, and has been asked for all of its demand so far.
spec fn follows(shelf: Shelf, supply: Supply, person_days: Int) -> Bool {
  shelf.opening == supply.stock and shelf.demand == supply.rate * person_days / rates.per_thousandth
}

// Where a substitute comes in an item's fallbacks, or their size if it isn't one of them.
spec fn rank(fallbacks: [Fallback], substitute: Int) -> Int {
  fallbacks.find_where(it => it.item == substitute) else fallbacks.size
}

spec fn is_empty(all: [Outlook], item: Int) -> Bool { all.get(item)?.shelf.left == 0 }

// Whether a transfer is from one of the fallbacks, with no better one left, and at its ratio. Each
// day's quantity is rounded up to a thousandth, and what the last of a stock covers is rounded
// down.
spec fn is_fair(transfer: Transfer, fallbacks: [Fallback], all: [Outlook], last_day: Int) -> Bool {
  at = rank(fallbacks, transfer.substitute)
  ratio = fallbacks.get(at)?.ratio.units else return false
  rounding = transfer.quantity * ratio_of_one - transfer.covers * ratio
  days = last_day - transfer.first_day + 1
  dregs = if is_empty(all, transfer.substitute) { ratio } else { 0 }
  transfer.quantity > 0
    and 0 <= rounding < days * ratio_of_one + dregs
    and every better in 0..at { is_empty(all, fallbacks[better].item) }
}

// Whether an item's demand is only covered by fair transfers, and only unmet with no fallback left.
spec fn is_routed(outlook: Outlook, fallbacks: [Fallback], all: [Outlook], last_day: Int) -> Bool {
  (every transfer in outlook.transfers { is_fair(transfer, fallbacks, all, last_day) })
    and outlook.shelf.covered == outlook.transfers.sum(it => it.covers)
    and (outlook.unmet_from is none or every it in fallbacks { is_empty(all, it.item) })
}

// Whether `unmet_from` is set just if demand is unmet, apart from some that's still to be passed
// on.
spec fn dates_unmet(outlook: Outlook, pending: Int) -> Bool {
  outlook.shelf.unmet >= pending
    and (outlook.unmet_from is none) == (outlook.shelf.unmet == pending)
}

spec fn all_routed(all: [Outlook], supplies: [Supply], last_day: Int) -> Bool {
  all.size == supplies.size and every i in 0..all.size {
    is_routed(all[i], supplies[i].fallbacks, all, last_day) and dates_unmet(all[i], 0)
  }
}

spec fn taken_from(outlook: Outlook, substitute: Int) -> Int {
  outlook.transfers.sum(it => if it.substitute == substitute { it.quantity } else { 0 })
}

// Whether what each shelf has lent is just what the transfers take from it.
spec fn loans_add_up(all: [Outlook]) -> Bool {
  every i in 0..all.size { all[i].shelf.lent == all.sum(it => taken_from(it, i)) }
}

// The rest are for the steps of the proof, and compare the outlooks before and after a change.

spec fn only_falls(was: [Outlook], now: [Outlook]) -> Bool {
  was.size == now.size and every i in 0..now.size { now[i].shelf.left <= was[i].shelf.left }
}

spec fn has_same_transfers(a: Outlook, b: Outlook) -> Bool {
  a.transfers == b.transfers and a.unmet_from == b.unmet_from and a.shelf.covered == b.shelf.covered
}

// Whether no demand was added, and only one item's was passed on.
spec fn only_passes_on(was: [Outlook], now: [Outlook], item: Int) -> Bool {
  only_falls(was, now) and every i in 0..now.size {
    (a, b) = (was[i], now[i])
    a.shelf.opening == b.shelf.opening
      and a.shelf.demand == b.shelf.demand
      and (i == item or (has_same_transfers(a, b) and a.shelf.unmet == b.shelf.unmet))
  }
}

// A shelf never fills again, so a transfer that was fair stays so.
proof fn stays_routed(was: [Outlook], now: [Outlook], item: Int) {
  require only_falls(was, now) and 0 <= item < now.size and has_same_transfers(was[item], now[item])
  claim every fallbacks: List<Fallback> {
    every day: Int {
      if is_routed(was[item], fallbacks, was, day) { is_routed(now[item], fallbacks, now, day) }
    }
  }
}
