// `use` is in thousandths for each person and day.
fn supply(stock: Amount, use: Int, fallbacks: [(Size, Ratio)] = []) -> Supply {
  Supply {
    stock,
    rate: use * rates.per_thousandth,
    fallbacks: fallbacks.map(((item, ratio)) => Fallback { item, ratio }),
  }
}

fn for_one_person(supplies: [Supply], days: Size) -> List<Outlook> {
  project(supplies, 0, List.filled(days, People(1)))
}

test "demand follows the population, and just enough stock is no shortage" {
  people: List<People> = [1, 0, 3, 2]
  expect project([supply(60, 10)], 100, people)[0].shelf.runs_out is none
  short = project([supply(39, 10)], 100, people)[0]
  expect short.shelf.runs_out == 102 and short.unmet_from == 102 and short.shelf.unmet == 21
}

test "one shortage brings on the next" {
  fresh = supply(800, 80, [(1, 0.125), (2, 0.25)])
  outlooks = for_one_person([fresh, supply(200, 5, [(2, 2)]), supply(150, 0)], 30)
  expect outlooks.map(it => it.shelf.runs_out) == [10, 20, 25]
  expect outlooks.map(it => it.shelf.runs_out_alone) == [10, none, none]
  expect outlooks[0].transfers == [
    Transfer { substitute: 1, first_day: 10, quantity: 100, covers: 800 },
    Transfer { substitute: 2, first_day: 20, quantity: 100, covers: 400 },
  ]

  expect outlooks.map(it => it.shelf.unmet) == [400, 25, 0]
  expect List.filled_by(3, i => causes(outlooks, i)) == [[], [0], [0, 1]]
  expect List.filled_by(3, i => effects(outlooks, i)) == [[1, 2], [2], []]
}

test "an empty substitute takes no demand, and has no shortage unless it's wanted for itself" {
  outlooks = for_one_person([supply(0, 10, [(1, 1), (2, 1)]), supply(0, 0), supply(99, 0)], 5)
  expect outlooks[0].transfers.map(it => it.substitute) == [2]
  expect outlooks.map(it => it.shelf.runs_out) == [0, none, none]
}

test "a substitute meets its own demand first" {
  outlooks = for_one_person([supply(0, 10, [(1, 1)]), supply(14, 10)], 1)
  expect outlooks.map(it => it.shelf.unmet) == [6, 0]
}

test "an item lasts through its last day, and then passes its demand on and stands in for nothing" {
  oranges = Supply { ..supply(100, 10, [(2, 1)]), use_by: 2 }
  outlooks = for_one_person([supply(0, 1, [(1, 1)]), oranges, supply(99, 0)], 5)
  shelf = outlooks[1].shelf
  expect [shelf.used, shelf.lent, shelf.expired, shelf.left] == [30, 3, 67, 0]
  expect outlooks[1].transfers
    == [Transfer { substitute: 2, first_day: 3, quantity: 20, covers: 20 }]
  expect outlooks[0].unmet_from == 3
}

type Stock = Int where 0 <= it <= 200
type Use = Int where 0 <= it <= 12
type Quarters = Int where 1 <= it <= 12
type Few = Int where 0 <= it <= 4
data Sample { stock: Stock, use: Use, links: List<(Few, Quarters)> }

fn supplies_of(samples: [Sample]) -> List<Supply> {
  List.filled_by(samples.size, item => {
    links = samples[item].links.filter(((to, _)) => to != item and to < samples.size)
    ratios = links.map(((to, quarters)) => (Size(to), Ratio.units(quarters * 250_000)))
    supply(samples[item].stock, samples[item].use, ratios)
  })
}

test "the transfers account for all that's lent and covered" (
  samples: List<Sample>,
  people: List<Few>,
) {
  supplies = supplies_of(samples)
  outlooks = project(supplies, 0, people.map(count => People(count)))
  transfers = outlooks.flat_map(it => copy it.transfers)
  for item, outlook in outlooks {
    shelf = outlook.shelf
    expect shelf.lent == transfers.filter(it => it.substitute == item).sum(it => it.quantity)
    expect shelf.covered == outlook.transfers.sum(it => Int(it.covers))
    expect (outlook.unmet_from is not none) == (shelf.unmet > 0)
    expect shelf.is_brought_on() == not causes(outlooks, item).is_empty()
    for transfer in outlook.transfers {
      expect supplies[item].fallbacks.any(it => it.item == transfer.substitute)
      expect shelf.runs_out is some(day) and day <= transfer.first_day
      if outlooks[transfer.substitute].shelf.runs_out is some(last) {
        expect transfer.first_day <= last
      }
    }
  }
}

// What one item wanted from one shelf on one day, and what it got. An item asks its own shelf too.
data Visit { day: Int, item: Size, shelf: Size, got: Int, covers: Int, still_wants: Int }

// A plain version of the projection, which keeps every visit and works out no totals or dates.
fn plain_visits(supplies: [Supply], people: [People]) -> List<Visit> {
  var stocks = supplies.map(it => Int(it.stock)), visits = List<Visit>()
  for day, present in people {
    var wants = supplies.map(it => Int(it.rate / 1_000_000) * present)
    for item in 0..supplies.size {
      if supplies[item].use_by is some(last) and day > last { stocks[item] = 0 }
      got = min(wants[item], stocks[item])
      stocks[item] -= got
      wants[item] -= got
      visits.push(Visit { day, item, shelf: item, got, covers: got, still_wants: wants[item] })
    }

    for item, supply in supplies {
      for fallback in supply.fallbacks {
        if wants[item] == 0 { break }
        earlier = visits.filter(it => it.item == item and it.shelf == fallback.item)
        var got = 0, covers = 0
        while stocks[fallback.item] > 0 {
          worth = (earlier.sum(it => it.got) + got) * 1_000_000 / fallback.ratio.units
          covers = min(worth - earlier.sum(it => it.covers), wants[item])
          if covers == wants[item] or got == stocks[fallback.item] { break }
          got += 1
        }

        stocks[fallback.item] -= got
        wants[item] -= covers
        visits.push(Visit {
          day,
          item,
          shelf: fallback.item,
          got,
          covers,
          still_wants: wants[item],
        })
      }
    }
  }

  visits
}

fn plain_transfers(visits: [Visit], item: Size) -> List<Transfer> {
  loans = visits.filter(it => it.item == item and it.shelf != item and it.got + it.covers > 0)
  loans.chunks_by(it => it.shelf).map(run => Transfer {
    substitute: run[0].shelf,
    first_day: run[0].day,
    quantity: run.sum(it => it.got),
    covers: run.sum(it => it.covers),
  })
}

// An item's last visit of a day leaves it with that day's unmet demand.
fn plain_unmet(visits: [Visit], item: Size) -> List<Int> {
  own = visits.filter(it => it.item == item)
  own.chunks_by(it => it.day).map(day => day[day.size - 1].still_wants)
}

type Station = List<Sample> where it.size <= 5

test "the projection agrees with a plain version" (samples: Station, head_counts: List<Few>) {
  supplies = supplies_of(samples)
  people = head_counts.map(count => People(count))
  visits = plain_visits(supplies, people)
  outlooks = project(supplies, 0, people)
  for item, outlook in outlooks {
    expect outlook.transfers == plain_transfers(visits, item)
    unmet = plain_unmet(visits, item)
    expect outlook.shelf.unmet == unmet.sum()
    expect outlook.unmet_from.map(day => Int(day))
      == unmet.find_where(it => it > 0).map(day => Int(day))

    here = visits.filter(it => it.shelf == item)
    borrowers = here.filter(it => it.item != item and it.got > 0).map(it => it.item)
    runs_out = here.first_where(
      it => it.still_wants > 0 and (it.item == item or not borrowers.is_empty())
    )?.day
    expect outlook.shelf.runs_out.map(day => Int(day)) == runs_out

    alone = plain_unmet(plain_visits([Supply { ..supplies[item], fallbacks: [] }], people), 0)
    is_brought_on = runs_out != alone.find_where(it => it > 0).map(day => Int(day))
    for other in 0..supplies.size {
      is_cause = is_brought_on and borrowers.has(other)
      expect causes(outlooks, item).has(other) == is_cause
      expect effects(outlooks, other).has(item) == is_cause
    }
  }
}

test "the projection agrees with a plain version when items expire" (
  samples: Station,
  last_days: [Few?; 5],
  head_counts: List<Few>,
) {
  var supplies = supplies_of(samples)
  for item, edit it in supplies { it.use_by = last_days[item].map(day => Day(day)) }
  people = head_counts.map(count => People(count))
  visits = plain_visits(supplies, people)
  for item, outlook in project(supplies, 0, people) {
    expect outlook.transfers == plain_transfers(visits, item)
    expect outlook.shelf.unmet == plain_unmet(visits, item).sum()
    rest = supplies[item].stock - visits.filter(it => it.shelf == item).sum(it => it.got)
    has_expired = last_days[item] is some(last) and last < people.size
    expect outlook.shelf.expired == if has_expired { rest } else { 0 }
  }
}

test "a substitute that's stocked in large units isn't used up by rounding" {
  // 0.04 L of soap a day takes 0.00002 of a drum of concentrate, and 0.1 of a drum is left.
  drum = for_one_person([supply(0, 40, [(1, 0.0005)]), supply(100, 0)], 365)[1].shelf
  expect drum.lent == 8 and drum.runs_out is none
}

test "a shelf can hold and lend more than fits in an Int" {
  stock: Amount = 3_000_000_000_000_000_000_000
  wanted = supply(0, 1_000_000_000_000_000, [(1, 1_000_000)])
  shelf = for_one_person([wanted, supply(stock, 0)], 2)[1].shelf
  expect shelf.lent == stock / 3 * 2 and shelf.left == stock / 3
}
