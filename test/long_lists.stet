// Reads long lists and many exclusions at the usual effort, within limits of time and memory.

import random
import readings { Catalog, Field, Reading }
import tasks

fn best_within(cpu: Duration, catalog: Catalog, query: Str) -> Reading {
  limits = tasks.Limits { cpu: :total(cpu), memory: 500 << 20 }
  best = tasks.isolated(limits, f: () => catalog.interpret(query)).readings[0]
  if not best.leftovers.is_empty() { panic("a word wasn't read") }
  best
}

// Each word has two meanings, so there are over a trillion lists.
fn read_forty_words() {
  words = List.filled_by(40, n => "t{n + 1}")
  var catalog = Catalog.new([Field.single("name")])
  for name in words + words.map(word => "{word} x") { catalog.add([("name", name)]) }
  best = best_within(1s, catalog, words.join(" or "))
  if best.filter.size != 1 or best.filter[0].values != words or best.cost != 8037 {
    panic("the list was read as {best.filter}")
  }
}

fn read_many_makers() {
  var rng = random.new(1), catalog = Catalog.new([Field.single("maker")]), named_count = 0
  for _ in 0..200_000 {
    maker = rng.below(1000)
    catalog.add([("maker", "m{maker}")])
    if maker < 300 { named_count += 1 }
  }

  makers = List.filled_by(300, n => "m{n}")
  allowed = best_within(30s, catalog, makers.join(" or ")).match_count
  others = best_within(30s, catalog, "not " + makers.join(" not ")).match_count
  if allowed != named_count or others != 200_000 - named_count { panic("a count is wrong") }
}

fn main() {
  read_forty_words()
  read_many_makers()
}
