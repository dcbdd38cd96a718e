import ./catalog { Ratio }
import ./projection { Fallback }
import ./rates

// Amounts are in thousandths, and `use` is for each person and day.
fn orderable(stock: Amount, use: Int, pack: Int, fallbacks: [(Size, Ratio)] = []) -> Orderable {
  supply = Supply {
    stock,
    rate: i128(use) * rates.per_thousandth,
    fallbacks: fallbacks.map(((item, ratio)) => Fallback { item, ratio }),
  }

  Orderable { supply, pack: Pack.units(pack), max_packs: none }
}

fn Orderable.up_to(self, packs: MaxPacks) -> Orderable { Orderable { ..self, max_packs: packs } }

fn for_one_person(items: [Orderable], days: Size) -> List<Ordered> {
  plan(items, 0, List.filled(days, People(1)))
}

test "another pack is ordered only once a thousandth of it is needed" {
  (stock, packs, left) = each((101, 0, 1), (100, 0, 0), (99, 1, 24), (75, 1, 0), (74, 2, 24))
  ordered = for_one_person([orderable(stock, 10, 25)], 10)[0]
  expect ordered.packs == packs and ordered.left == left and ordered.unmet == 0
}

test "the rounded-up end of the last pack still covers demand" {
  // 0.04 L of soap a day takes 0.00002 of a drum, so each thousandth of a drum lasts 50 days.
  soap = orderable(0, 40, 1, [(1, 0.0005)]).up_to(0)
  order = for_one_person([soap, orderable(0, 0, 2)], 100)
  expect order[1].packs == 1 and order[1].lent == 2 and order[0].unmet == 0

  // One that's used up at its limit is empty, as it would be in the report.
  expect for_one_person([soap, orderable(0, 0, 2).up_to(1)], 100)[0].unmet_from == 51
}

test "the most that the quotas let a station learn can be ordered, at the largest ratio" {
  // Each of 20 items had its 100,000 entries issued to one person on one day.
  wanted = orderable(0, 10_000_000_000_000_000, 1, [(20, 1_000_000)]).up_to(0)
  order =
    plan(List.filled(20, wanted) + [orderable(0, 0, 1)], 0, List.filled(1_096, People(10_000)))
  expect order[20].packs == 2_192_000_000_000_000_000_000_000_000_000
  expect order.all(it => it.unmet == 0)
}

type Stock = Int where 0 <= it <= 60
type Small = Int where 1 <= it <= 12
type Few = Int where 0 <= it <= 4
type Position = Int where 0 <= it <= 3

// Each link is a fallback and its ratio, in quarters.
data Sample {
  stock: Stock,
  use: Few,
  pack: Small,
  max_packs: Few?,
  use_by: Few?,
  links: List<(Position, Small)>,
}

// Demand comes in multiples of `portion`.
fn items_of(samples: [Sample], portion: Int) -> List<Orderable> {
  List.filled_by(samples.size, i => {
    Sample { stock, use, pack, max_packs, use_by, links } = samples[i]
    others = links.filter(((to, _)) => to != i)
    fallbacks = others.map(((to, quarters)) => (Size(to), Ratio.units(quarters * 250_000)))
    var item = orderable(stock, use * portion, pack, fallbacks)
    item.supply.use_by = use_by.map(day => Day(day))
    item.max_packs = max_packs.map(packs => MaxPacks(packs))
    item
  })
}

fn delivered(items: [Orderable], packs: [Amount], people: [People]) -> List<Outlook> {
  supplies = List.filled_by(items.size, i => {
    Supply { ..items[i].supply, stock: items[i].supply.stock + packs[i] * items[i].pack.units }
  })

  projection.project(supplies, 0, people)
}

// A day's demand takes at least a thousandth of any substitute here, so no shelf's rounded-up end
// can cover it. The test above has that case.
test "the order tells what happens if just it comes, and some of every pack is taken" (
  samples: [Sample; 4],
  head_counts: [Few; 7],
) {
  (items, people) = (items_of(samples, portion: 4), head_counts.map(count => People(count)))
  order = plan(items, 0, people)
  packs = order.map(it => it.packs)
  for i, outlook in delivered(items, packs, people) {
    (it, shelf) = (order[i], outlook.shelf)
    expect [it.demand, it.used, it.lent, it.expired, it.left, it.unmet]
      == [shelf.demand, shelf.used, shelf.lent, shelf.expired, shelf.left, shelf.unmet]
    expect it.transfers == outlook.transfers and it.unmet_from == outlook.unmet_from

    if it.packs > 0 {
      var fewer = copy packs
      fewer[i] -= 1
      short = delivered(items, fewer, people)[i].shelf
      expect short.used + short.lent < it.used + it.lent
    }
  }
}

test "demand is only unmet once nothing that could meet it can be had" (
  samples: [Sample; 4],
  head_counts: [Few; 7],
) {
  items = items_of(samples, portion: 1)
  order = plan(items, 0, head_counts.map(count => People(count)))
  for i, ordered in order {
    expect (ordered.unmet > 0) == (ordered.unmet_from is not none)
    day = ordered.unmet_from else continue
    for other in items[i].supply.fallbacks.map(it => it.item) + [i] {
      (item, it) = (items[other], order[other])
      has_expired = item.supply.use_by is some(last) and last < day
      is_used_up = item.max_packs is some(limit) and it.packs == limit and it.left + it.expired == 0
      expect has_expired or is_used_up
    }
  }
}
