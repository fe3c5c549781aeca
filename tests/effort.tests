// Checks that `effort` limits what a search costs, however many fields the catalog has.

import random
import readings { Catalog, Field }
import sim
import tasks

// Returns a catalog in which every field has the same few values, as in a survey. They're numbers,
// from 1 on.
fn survey(
  edit rng: random.Rng,
  record_count: Size,
  field_count: Size,
  choice_count: Size,
) -> Catalog {
  names = List.filled_by(field_count, n => "question{n}")
  choices = List.filled_by(choice_count, n => "{n + 1}")
  var catalog = Catalog.new(names.map(name => Field.single(name)))
  for _ in 0..record_count {
    catalog.add(names.map(name => (name[..], choices[rng.below(choice_count)][..])))
  }

  catalog
}

test "six words that could each fill any of 60 fields are read in a few megabytes" {
  var rng = random.new(1)
  catalog = survey(edit rng, record_count: 200, field_count: 60, choice_count: 5)
  answer = tasks.isolated(
    limits: tasks.Limits { memory: 10 << 20 },
    () => catalog.interpret("2 3 4 1 5 2", effort: 3000),
  )

  expect answer.readings.size == 10
  expect answer.readings.all(found => found.match_count > 0 and found.leftovers.is_empty())
}

fn bytes_to_read(catalog: Catalog, query: Str, effort: Size) -> Int {
  sim.bytes_allocated(() => { _ = catalog.interpret(query, 2, effort) })
}

// Catalogs run from wide to tall, and queries from short to long. Memory that's freed again counts
// too, so this follows the work that's done as well as what's kept.
test "beyond the least search, each unit of effort asks for just a few kilobytes" (seed: u64) {
  var rng = random.new(seed)
  field_count = 4 << rng.below(5)
  choice_count = 2 + rng.below(4)
  catalog = survey(edit rng, (250 << rng.below(7)) / field_count, field_count, choice_count)
  query = List.filled_by(3 << rng.below(5), _ => "{1 + rng.below(choice_count)}").join(" ")
  effort = 250 << rng.below(4)

  least = bytes_to_read(catalog, query, 0)
  expect bytes_to_read(catalog, query, effort) <= 2 * least + 4000 * effort
}
