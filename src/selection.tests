// The proof that the best readings are found assumes what this test checks.

import random

import ./index { ValueId }
import ./schema { Field }

fn any_term(edit rng: random.Rng, schema: Schema) -> Term {
  one = rng.below(schema.value_count())
  field = schema.field_of(one)
  values = List
    .filled_by(schema.value_count(), value => ValueId(value))
    .filter(value => value == one or (schema.field_of(value) == field and rng.below(3) > 0))
  Term { values: Frozen.of(values), is_excluded: rng.below(4) == 0, field }
}

test "rarity never falls when a condition is added or loses values" (seed: u64) {
  var rng = random.new(seed), index = Index.new()
  var schema = Schema.new([Field.single("a"), Field.single("b"), Field.multiple("c")])
  for _ in 0..1 << rng.below(8) {
    fields: List<Str> = ["a"] + ["b", "c", "c"].filter(_ => rng.below(4) > 0)
    texts = fields.map(_ => "{rng.below(1 + rng.below(6))}")
    _ = index.add(schema.learn(List.filled_by(fields.size, at => (fields[at], texts[at][..]))))
  }

  var selection = Frozen.of(Selection.blank()), steps = 0
  for _ in 0..12 {
    term = any_term(edit rng, schema)
    next = narrowed(selection, term, schema, index, needs_matches: false, edit steps) else continue
    expect next.rarity_cost(index) >= selection.rarity_cost(index)
    expect next.match_count(index) == index.matching(next.terms).size
    selection = next
  }
}
