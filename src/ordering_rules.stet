// The terms that the order's claims are made in. None of this runs.
part of ordering

spec fn Orderable.is_expired_on(self, day: Int) -> Bool {
  @supply.use_by is some(last) and last < day
}

// Whether the packs are within their limit, and one fewer wouldn't cover what's taken.
spec fn has_no_spare_pack(item: Orderable, ordered: Ordered) -> Bool {
  ordered.quantity == ordered.packs * item.pack.units
    and (if item.max_packs is some(limit) { ordered.packs <= limit })
    and if ordered.packs > 0 {
      item.supply.stock + ordered.quantity - item.pack.units < ordered.used + ordered.lent
    }
}

spec fn balances(item: Orderable, ordered: Ordered, until: Int) -> Bool {
  gone = ordered.used + ordered.lent + ordered.expired
  item.supply.stock + ordered.quantity == gone + ordered.left
    and if item.is_expired_on(until) { ordered.left == 0 } else { ordered.expired == 0 }
}

spec fn accounts_for_demand(item: Orderable, ordered: Ordered, person_days: Int) -> Bool {
  ordered.demand == item.supply.rate * person_days / rates.per_thousandth
    and ordered.demand == ordered.used + ordered.transfers.sum(it => it.covers) + ordered.unmet
    and (ordered.unmet_from is none) == (ordered.unmet == 0)
}

spec fn taken_from(ordered: Ordered, substitute: Int) -> Int {
  ordered.transfers.sum(it => if it.substitute == substitute { it.quantity } else { 0 })
}

// Whether an item has expired by this day, or is ordered to its limit and all of it is taken.
spec fn is_exhausted(items: [Orderable], order: [Ordered], position: Int, day: Int) -> Bool {
  item = items.get(position) else return false
  ordered = order.get(position) else return false
  item.is_expired_on(day)
    or (item.max_packs is some(limit)
      and ordered.packs == limit
      and ordered.used + ordered.lent == item.supply.stock + ordered.quantity)
}

// Whether a transfer is from a fallback, and only once the item and all better ones are exhausted.
spec fn is_called_for(transfer: Transfer, items: [Orderable], order: [Ordered], item: Int) -> Bool {
  require 0 <= item < items.size

  fallbacks = items[item].supply.fallbacks
  at = projection.rank(fallbacks, transfer.substitute)
  at < fallbacks.size
    and is_exhausted(items, order, item, transfer.first_day)
    and every better in 0..at {
      is_exhausted(items, order, fallbacks[better].item, transfer.first_day)
    }
}
