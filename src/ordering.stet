// Works out how many packs of each item the ship should bring. As in the projection, items are
// known by their positions in a list.
import ./calendar { Day }
import ./catalog { MaxPacks, Pack }
import ./projection { Outlook, Supply, Transfer }
import ./roster { People }
import ./shelf { Amount }

// An item as it is when the ship comes, and how it can be bought.
pub data Orderable { supply: Supply, pack: Pack, max_packs: MaxPacks? }

// What to order of an item, and what then happens to it.
pub data Ordered {
  packs: Amount,
  quantity: Amount,
  demand: Amount,
  used: Amount,
  lent: Amount,
  expired: Amount,
  left: Amount,
  transfers: List<Transfer>,
  unmet: Amount,
  unmet_from: Day?,
}

// `people` has the population on each day, starting with the ship's.
pub fn plan(items: [Orderable], ship: Day, people: [People]) -> List<Ordered> {
  // Leaving out the packs that nothing is taken from changes only what's left over. Projecting the
  // order again would also give up the rounded-up end of a shelf, and leave that demand unmet.
  outlooks = projection.project(items.map(it => it.fullest()), ship, people)
  List.filled_by(items.size, i => items[i].order_for(outlooks[i]))
}

// Its supply if the most packs allowed were delivered.
fn Orderable.fullest(self) -> Supply {
  limit = @max_packs else return Supply { ..@supply, stock: i128.max_value() }
  Supply { ..@supply, stock: @supply.stock + i128(limit) * @pack.units }
}

// Orders the fewest packs that cover what's taken from the fullest supply.
fn Orderable.order_for(self, fullest: Outlook) -> Ordered {
  shelf = fullest.shelf
  taken = shelf.used + shelf.lent
  if @max_packs is none and taken == shelf.opening {
    panic("the quotas keep all demand far below the largest i128")
  }

  packs = (max(taken - @supply.stock, 0) + @pack.units - 1) / @pack.units
  quantity = packs * @pack.units
  rest = @supply.stock + quantity - taken
  expired = if shelf.expired > 0 { rest } else { 0 }
  Ordered {
    packs,
    quantity,
    demand: shelf.demand,
    used: shelf.used,
    lent: shelf.lent,
    expired,
    left: rest - expired,
    transfers: fullest.transfers,
    unmet: shelf.unmet,
    unmet_from: fullest.unmet_from,
  }
}
