// What the station stocks, and what stands in for what.
import json { Json }
import ./amounts { Quantity }

const code_characters = ascii_set("abcdefghijklmnopqrstuvwxyz0123456789-_")

// An item's name in paths and reports, such as "fresh-milk".
pub type Code = Text where 1 <= it.size <= 64 and it.bytes.all(byte => code_characters.has(byte))

pub type Label = Text where 1 <= it.size <= 200

// How many of the substitute's units replace one of the item's. Its `units` are millionths.
pub type Ratio = Decimal(6) where 0.000001 <= it <= 1_000_000

pub const ratio_of_one = 1_000_000

pub data Substitute is Json { item: Code, ratio: Ratio }

pub const max_fallbacks = 32

// The best comes first.
pub type Substitutes = List<Substitute> where it.size <= max_fallbacks

// Its `units` are billionths, as a learned rate's are.
pub type PlannedRate = Decimal(9) where 0 <= it <= 1_000_000

pub type Pack = Quantity where it > 0
pub type MaxPacks = Int where 0 <= it <= 100_000_000
pub type KeepsDays = Int where 1 <= it <= 1_096

// The quartermaster sets all of these fields, and everyone is shown them.
pub data Item is Json {
  name: Label,
  unit: Label,
  substitutes: Substitutes = [],
  planned_per_person_day: PlannedRate? = none,
  pack: Pack? = none,
  max_packs: MaxPacks? = none,
  keeps_days: KeepsDays? = none,
}

// Each item's own substitutes, by its code.
pub type Links = Map<Text, List<Substitute>>

// Returns all that an item's demand may pass to, in the order to try them: its own substitutes,
// then theirs, and so on. Each comes once, so two items can stand in for each other. Returns none
// if one is unknown, if there are too many, or if a chain's ratios multiply out of range.
pub fn fallbacks(links: Links, code: Str) -> List<Substitute>? {
  var found = copy try links.get(code), next = 0
  var seen = Set.of(found.map(it => it.item))
  seen.add(code)
  while next < found.size {
    via = found[next]
    for onward in try links.get(via.item) {
      if seen.has(onward.item) { continue }
      if found.size >= max_fallbacks { return none }
      seen.add(onward.item)
      found.push(Substitute { item: onward.item, ratio: try chained(via.ratio, onward.ratio) })
    }

    next += 1
  }

  found
}

// Returns an item, and all that are joined to it by substitutes in either direction. No others
// have a bearing on its stock or use.
pub fn family(links: Links, code: Str) -> Set<Text> {
  var neighbors = Map<Text, List<Text>>()
  for item, substitutes in links {
    for it in substitutes {
      neighbors.get_or_insert(item, []).push(it.item)
      neighbors.get_or_insert(it.item, []).push(item)
    }
  }

  var found = Set<Text>(), waiting: List<Text> = [code]
  while waiting.pop() is some(item) {
    if found.has(item) { continue }
    found.add(item)
    if neighbors.get(item) is some(others) { waiting.extend(others) }
  }

  found
}

fn chained(first: Ratio, second: Ratio) -> Ratio? { Ratio.of(try first.mul(second, :half_even)) }
