fn to(item: Code, ratio: Ratio) -> Substitute { Substitute { item, ratio } }

test "the nearest substitutes come first, ratios multiply, and a circle ends" {
  var links = Links()
  links["fresh"] = [to("powder", 0.125), to("soy", 1)]
  links["powder"] = [to("fresh", 8), to("soy", 9), to("tins", 3)]
  links["soy"] = []
  links["tins"] = []
  expect fallbacks(links, "fresh") == [to("powder", 0.125), to("soy", 1), to("tins", 0.375)]
}

// A chain from item "0", whose every link has the same ratio.
fn chain(length: Int, ratio: Ratio) -> Links {
  var links = Links()
  for i in 0..length { links["{i}"] = [to("{i + 1}", ratio)] }
  links["{length}"] = []
  links
}

expect fallbacks(chain(32, 1), "0")?.size == 32
expect fallbacks(chain(33, 1), "0") is none
expect fallbacks(chain(2, 1_000), "0") is not none
expect fallbacks(chain(2, 1_001), "0") is none
expect fallbacks(chain(2, 0.0001), "0") is none

test "a family has an item's substitutes, and what else they stand in for" {
  var links = chain(2, 1)
  links["soy"] = [to("2", 1)]
  links["tea"] = []
  expect family(links, "1") == Set.of(["0", "1", "2", "soy"])
  expect family(links, "tea") == Set.of(["tea"])
}

type Few = Int where 0 <= it <= 4
type Halves = Int where 1 <= it <= 6

// Five items, none of which lists itself or lists another twice.
fn links_of(drawn: [(Few, Few, Halves)]) -> Links {
  var links = Links()
  for item in 0..5 { links["{item}"] = [] }
  for (item, other, halves) in drawn {
    edit own = links["{item}"]
    if other != item and not own.any(it => it.item == "{other}") {
      own.push(to("{other}", Ratio.units(halves * 500_000)))
    }
  }

  links
}

test "each fallback is where the shortest and best chain to it leads" (
  drawn: List<(Few, Few, Halves)>,
) {
  links = links_of(drawn)
  var expected = List<Substitute>(), chain_ends: List<Substitute> = [to("0", 1)]
  for _ in 0..4 {
    chain_ends = chain_ends.flat_map(end => links[end.item].map(next => {
      to(next.item, Ratio.units(end.ratio.units * next.ratio.units / 1_000_000))
    }))

    for end in chain_ends {
      if end.item != "0" and not expected.any(it => it.item == end.item) { expected.push(end) }
    }
  }

  expect fallbacks(links, "0") == expected
}
