// Checks README.md's example of a search that's cut short before it finds the obvious reading.

import readings { Catalog, Field }

const smith_count = 100_000

fn expect_reading(catalog: Catalog, query: Str, effort: Size, finds_the_one: Bool) {
  answer = catalog.interpret(query, effort: effort)
  best = answer.readings[0]
  leaves_boston = best.leftovers.any(position => answer.tokens[position].text == "boston")
  is_the_one = catalog.matching(best.filter) == [smith_count - 1] and best.spans.size == 2
  is_expected = if finds_the_one { is_the_one } else { leaves_boston and not answer.is_exhaustive }
  if not is_expected {
    panic("\"{query}\" was read as {best.filter} at an effort of {effort}")
  }
}

fn main() {
  var catalog = Catalog.new([Field.single("name"), Field.single("city")])
  for n in 1..=smith_count {
    city = if n == smith_count { "Boston" } else { "Denver" }
    catalog.add([("name", "Smith {n}"), ("city", city)])
  }

  expect_reading(catalog, "smith boston", 300_000, finds_the_one: true)
  expect_reading(catalog, "find me a smith in boston", 300_000, finds_the_one: false)
  expect_reading(catalog, "find me a smith in boston", 1_000_000, finds_the_one: true)
}
