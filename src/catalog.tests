fn to(item: Code, ratio: Ratio) -> Substitute { Substitute { item, ratio } }

test "the nearest substitutes come first, ratios multiply, and a circle ends" {
  var links = Links()
  links["fresh"] = [to("powder", 0.125), to("soy", 1)]
  links["powder"] = [to("fresh", 8), to("soy", 9), to("tins", 3)]
  links["soy"] = []
  links["tins"] = []
  expect fallbacks(links, "fresh") == [to("powder", 0.125), to("soy", 1), to("tins", 0.375)]
}

// A chain from item "0", whose every link has the same ratio.
fn chain(length: Int, ratio: Ratio) -> Links {
  var links = Links()
  for i in 0..length { links["{i}"] = [to("{i + 1}", ratio)] }
  links["{length}"] = []
  links
}

expect fallbacks(chain(32, 1), "0")?.size == 32
expect fallbacks(chain(33, 1), "0") is none
expect fallbacks(chain(2, 1_000), "0") is not none
expect fallbacks(chain(2, 1_001), "0") is none
expect fallbacks(chain(2, 0.0001), "0") is none
