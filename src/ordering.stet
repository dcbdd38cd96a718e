// Works out how many packs of each item the ship should bring. As in the projection, items are
// known by their positions in a list.
import ./calendar { Day }
import ./catalog { MaxPacks, Pack }
import ./projection { Outlook, Supply, Transfer }
import ./rates
import ./roster { People }
import ./shelf { Amount }

part ordering_rules

// An item as it is when the ship comes, and how it can be bought.
pub data Orderable { supply: Supply, pack: Pack, max_packs: MaxPacks? }

// What to order of an item, and what then happens to it.
pub data Ordered {
  packs: Amount,
  quantity: Amount,
  demand: Amount,
  used: Amount,
  lent: Amount,
  expired: Amount,
  left: Amount,
  transfers: List<Transfer>,
  unmet: Amount,
  unmet_from: Day?,
}

// `people` has the population on each day, starting with the ship's.
pub fn plan(items: [Orderable], ship: Day, people: [People]) -> List<Ordered> {
  claim result.size == items.size
  claim every i in 0..items.size { has_no_spare_pack(items[i], result[i]) }
  claim every i in 0..items.size { balances(items[i], result[i], ship + people.size) }
  claim every i in 0..items.size { accounts_for_demand(items[i], result[i], people.sum()) }
  claim every i in 0..items.size { result[i].lent == result.sum(it => taken_from(it, i)) }

  // Demand is only unmet once the item and all of its fallbacks are exhausted.
  claim every i in 0..items.size {
    if result[i].unmet_from is some(day) {
      is_exhausted(items, result, i, day)
        and every it in items[i].supply.fallbacks { is_exhausted(items, result, it.item, day) }
    }
  }

  claim every i in 0..items.size {
    every transfer in result[i].transfers { is_called_for(transfer, items, result, i) }
  }

  // Leaving out the packs that nothing is taken from changes only what's left over. Projecting the
  // order again would also give up the rounded-up end of a shelf, and leave that demand unmet.
  outlooks = projection.project(items.map(it => it.fullest()), ship, people)
  List.filled_by(items.size, i => items[i].order_for(outlooks[i]))
}

// Its supply if the most packs allowed were delivered.
fn Orderable.fullest(self) -> Supply {
  limit = @max_packs else return Supply { ..@supply, stock: i128.max_value() }
  Supply { ..@supply, stock: @supply.stock + i128(limit) * @pack.units }
}

// Orders the fewest packs that cover what's taken from the fullest supply.
fn Orderable.order_for(self, fullest: Outlook) -> Ordered {
  shelf = fullest.shelf
  taken = shelf.used + shelf.lent
  if @max_packs is none and taken == shelf.opening {
    panic("the quotas keep all demand far below the largest i128")
  }

  packs = (max(taken - @supply.stock, 0) + @pack.units - 1) / @pack.units
  quantity = packs * @pack.units
  rest = @supply.stock + quantity - taken
  expired = if shelf.expired > 0 { rest } else { 0 }
  Ordered {
    packs,
    quantity,
    demand: shelf.demand,
    used: shelf.used,
    lent: shelf.lent,
    expired,
    left: rest - expired,
    transfers: fullest.transfers,
    unmet: shelf.unmet,
    unmet_from: fullest.unmet_from,
  }
}
