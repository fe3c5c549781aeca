// Why the search finishes the best drafts first.

part of search

spec fn precede(earlier: [Draft], later: [Draft]) -> Bool {
  every a in earlier {
    every b in later { a.is_as_good(b) }
  }
}

// Whether no leftover or clause lowers the estimate for the rest by more than it costs.
spec fn are_least(least: [Int], clauses: [List<Frozen<Clause>>]) -> Bool {
  least.size == clauses.size + 1
    and least[clauses.size] == 0
    and every first, starting in clauses { is_least_at(least, first, starting) }
}

spec fn is_least_at(least: [Int], first: Int, starting: [Frozen<Clause>]) -> Bool {
  0 <= first < least.size - 1
    and least[first] <= 3000 + least[first + 1]
    and every clause in starting {
      first < clause.end < least.size and least[first] <= clause.price + least[clause.end]
    }
}

proof fn drafts_are_ordered(drafts: [Draft]) { claim is_strict_weak_order(drafts, is_cheaper) }

proof fn never_improves(task: Task, draft: Draft, extended: Draft) {
  require are_placed(task.clauses, task.schema, task.index),
    are_least(task.least_costs, task.clauses)
  require rarity_never_falls(task.schema, task.index), task.is_valid(draft), task.is_valid(extended)
  require draft.position < task.clauses.size, extended.follows(draft, task)
  claim draft.cost <= extended.cost

  if extended.clauses != draft.clauses {
    last = extended.clauses[extended.clauses.size - 1]
    ranking.adds_rarity(draft.selection.terms, last.term, task.schema, task.index)
  }
}
