// Why the search finishes the best drafts first.

part of search

spec fn is_valid(
  draft: Draft,
  schema: Schema,
  index: Index,
  clauses: [List<Frozen<Clause>>],
  least: [Int],
) -> Bool {
  draft.is_sound(schema, index) and draft.is_from(clauses) and draft.is_priced(index, least)
}

spec fn precede(earlier: [Draft], later: [Draft]) -> Bool {
  every a in earlier {
    every b in later { a.is_as_good(b) }
  }
}

// Whether no leftover or clause lowers the estimate for the rest by more than it costs.
spec fn are_least(least: [Int], clauses: [List<Frozen<Clause>>]) -> Bool {
  least.size == clauses.size + 1
    and least[clauses.size] == 0
    and every first, starting in clauses { is_least_at(least, first, starting) }
}

spec fn is_least_at(least: [Int], first: Int, starting: [Frozen<Clause>]) -> Bool {
  0 <= first < least.size - 1
    and least[first] <= 3000 + least[first + 1]
    and every clause in starting {
      first < clause.end < least.size and least[first] <= clause.price + least[clause.end]
    }
}

proof fn drafts_are_ordered(drafts: [Draft]) { claim is_strict_weak_order(drafts, is_cheaper) }

proof fn never_improves(
  draft: Draft,
  extended: Draft,
  schema: Schema,
  index: Index,
  clauses: [List<Frozen<Clause>>],
  least: [Int],
) {
  require are_placed(clauses, schema, index),
    are_least(least, clauses),
    rarity_never_falls(schema, index)
  require is_valid(draft, schema, index, clauses, least),
    is_valid(extended, schema, index, clauses, least)
  require draft.position < clauses.size, extended.follows(draft, clauses[draft.position], schema)
  claim draft.cost <= extended.cost
}
