// Checks README.md's example of a word that's part of very many values.

import readings { Catalog, Field }

const smith_count = 100_000

fn expect_the_one(catalog: Catalog, query: Str) {
  answer = catalog.interpret(query)
  best = answer.readings[0]
  value_counts = best.filter.map(condition => condition.values.size)
  if value_counts != [smith_count, 1] or best.match_count != 1 or not answer.is_exhaustive {
    panic("\"{query}\" has {best.match_count} matches, for {value_counts} values")
  }

  if catalog.matching(best.filter) != [smith_count - 1] { panic("another Smith was found") }
}

fn main() {
  var catalog = Catalog.new([Field.single("name"), Field.single("city")])
  for n in 1..=smith_count {
    city = if n == smith_count { "Boston" } else { "Denver" }
    catalog.add([("name", "Smith {n}"), ("city", city)])
  }

  expect_the_one(catalog, "smith boston")
  expect_the_one(catalog, "find me a smith in boston")

  found = catalog.interpret("smith777").readings
    .map(each => { "{each.filter} {each.match_count} {each.cost}" })

  if found != ["[name=Smith 777] 1 1543"] { panic("smith777 was read as {found}") }
}
