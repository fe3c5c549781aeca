// Checks that `effort` limits what a search costs, however many fields the catalog has.

import random
import readings { Catalog, Field }
import tasks

// Returns a catalog in which every field has the same few values, as in a survey. They're numbers,
// from 1 on.
fn survey(
  edit rng: random.Rng,
  record_count: Size,
  field_count: Size,
  choice_count: Size,
) -> Catalog {
  names = List.filled_by(field_count, n => "question{n}")
  choices = List.filled_by(choice_count, n => "{n + 1}")
  var catalog = Catalog.new(names.map(name => Field.single(name)))
  for _ in 0..record_count {
    catalog.add(names.map(name => (name[..], choices[rng.below(choice_count)][..])))
  }

  catalog
}

test "six words that could each fill any of 60 fields are read in a few megabytes" {
  var rng = random.new(1)
  catalog = survey(edit rng, record_count: 200, field_count: 60, choice_count: 5)
  answer = tasks.isolated(
    limits: tasks.Limits { memory: 10 << 20 },
    () => catalog.interpret("2 3 4 1 5 2", effort: 3000),
  )

  expect answer.readings.size == 10
  expect answer.readings.all(found => found.match_count > 0 and found.leftovers.is_empty())
}
