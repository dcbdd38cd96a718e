// Gathers what the projection needs to know about every item from the stored data.
import ./calendar { Day }
import ./catalog { Item, Links }
import ./daily
import ./projection { Fallback, Supply }
import ./roster { Roster }
import ./stand_ins { History }
import ./state { State }
import ./usage

pub data Surveyed { code: Text, item: Item, book_stock: Int, last_count: Moment?, supply: Supply }

// The items are in order of code, and their fallbacks are positions in the same list.
pub fn survey(state: State, roster: Roster, today: Day) -> List<Surveyed> {
  items = state.items.all().to_list()
  fallbacks = numbered_fallbacks(state.links(), items.map(((code, _)) => copy code))
  var surveyed = List<Surveyed>(), histories = List<History>()
  for position, (code, item) in items {
    events = state.events(code)
    rows = daily.rows(events, roster, today)
    learned = usage.learn(rows, today)
    histories.push(History.of(rows, learned.total(), today))
    surveyed.push(Surveyed {
      code,
      item,
      book_stock: rows.last()?.closing else 0,
      last_count: events.last_where(event => event.kind is :count)?.at,
      supply: Supply {
        stock: usage.likely_stock(rows, learned),
        rate: learned.total(),
        fallbacks: fallbacks[position],
      },
    })
  }

  own_rates = stand_ins.own_rates(histories, fallbacks, roster, today, position => {
    daily.rows(state.events(items[position].0), roster, today)
  })

  for position, rate in own_rates { surveyed[position].supply.rate = rate }
  surveyed
}

fn numbered_fallbacks(links: Links, codes: [Text]) -> List<List<Fallback>> {
  var positions = Map<Text, Size>()
  for position, code in codes { positions[code] = position }
  codes.map(code => {
    found = catalog.fallbacks(links, code) else panic("the rules keep substitutes valid")
    found.map(it => {
      item = positions.get(it.item) else panic("a fallback is in the catalog")
      Fallback { item, ratio: it.ratio }
    })
  })
}
