// Reads short queries with many meanings in large catalogs, at the usual effort and within limits.

import random
import readings { Catalog, Field }
import tasks

// Every field holds a number from 1 to 5, so each word of the query could fill any of them.
fn read_survey(record_count: Size, field_count: Size) {
  var rng = random.new(1)
  names = List.filled_by(field_count, n => "question{n}")
  choices = List.filled_by(5, n => "{n + 1}")
  var catalog = Catalog.new(names.map(name => Field.single(name)))
  for _ in 0..record_count {
    catalog.add(names.map(name => (name[..], choices[rng.below(5)][..])))
  }

  limits = tasks.Limits { cpu: :total(30s), memory: 150 << 20 }
  best = tasks.isolated(limits, f: () => catalog.interpret("2 3 4 1 5 2")).readings[0]
  if best.match_count == 0 or not best.leftovers.is_empty() { panic("a word wasn't read") }
}

fn main() {
  read_survey(record_count: 1000, field_count: 100)
  read_survey(record_count: 1_000_000, field_count: 10)
}
