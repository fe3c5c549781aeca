// Finds the best ways to divide a query among its clauses.
//
// This is an A* search from the first token to the last. A draft never improves as it's extended:
// it can only lose matches, and its cost already counts the least that the remaining tokens could
// add. So finished drafts leave the queue in their final order.
//
// A query can have exponentially many readings, so each token turns drafts away once it has used
// its share of the effort, and has let enough pass to fill the answer. Those with matches arrive
// first, and each can be finished by leaving the rest over. So if one of them is turned away, no
// reading without matches takes its place.

part proofs/search, proofs/rivals

import ./clauses { Clause, has_as_cheap }
import ./costs
import ./drafts { Draft, Task, reaches }
import ./effort { Budget, effort_for }
import ./index { Index, Term }
import ./ranking {
  are_in_order, cost_of, fit_cost_of, heeds_not_words, is_blocked, is_no_worse, is_possible,
  rarity_never_falls, terms_of,
}
import ./schema { Schema }

pub data Outcome { drafts: List<Draft>, is_exhaustive: Bool }

// The drafts that wait to be extended. Those with matches all go first, whatever they cost.
type Queue { with_matches: Heap<Draft> = Heap(), without_matches: Heap<Draft> = Heap() }
  claim every draft in @with_matches.items() { draft.match_count > 0 }
  claim every draft in @without_matches.items() { draft.match_count == 0 }
  claim is_heap(@with_matches.items(), is_cheaper) and is_heap(@without_matches.items(), is_cheaper)

// The search has one of these at each position, to turn drafts away. It has the terms of those that
// have passed. Blocked drafts can't go on in the same ways as the others, so they're kept apart.
type Gate { effort_left: Int, unblocked: Set<List<Term>> = Set(), blocked: Set<List<Term>> = Set() }

// Returns up to the budget's limit of readings, best first. Each is the best of those that have its
// filter. `clauses` has, for each token, the clauses that start there.
// The effort is shared out among the tokens.
pub fn best_drafts(
  schema: Schema,
  index: Index,
  clauses: [List<Frozen<Clause>>],
  not_words: [Bool],
  budget: Budget,
) -> Outcome {
  proved require budget.limit > 0,
    not_words.size == clauses.size,
    are_placed(clauses, schema, index)
  claim result.drafts.size <= budget.limit
  claim every draft in result.drafts {
    draft.position == clauses.size
      and draft.is_sound(not_words, schema, index)
      and draft.is_from(clauses)
  }

  claim every draft in result.drafts {
    draft.cost == cost_of(draft.clauses, clauses.size, schema, index)
  }

  claim matches_come_first(result.drafts)
  claim if rarity_never_falls(schema, index) { are_ranked(result.drafts) }
  claim result.drafts.all_distinct(draft => draft.selection.terms)

  claim if result.is_exhaustive and rarity_never_falls(schema, index) {
    every rival: List<Frozen<Clause>> {
      if not rival.is_empty() and is_rival(rival, clauses, not_words, schema) {
        leaves_no_room(result.drafts, budget.limit, rival, clauses.size, schema, index)
      }
    }
  }

  // Each term that can be required alone is a reading with matches, so enough of them leave no room
  // for one without.
  needs_matches = has_enough_terms(clauses, not_words, budget.limit)
  least_costs = least_remaining_costs(clauses)
  task = Task { schema, index, clauses, not_words, least_costs, needs_matches }
  is_unrecognized = clauses.all(starting => starting.is_empty())
  share = budget.shared_among(max(clauses.size, 1))
  var gates = List.filled(clauses.size + 1, Gate { effort_left: share.effort })
  var queue = Queue {}, finished = List<Draft>(), is_exhaustive = true
  queue.push_all([Draft.blank(task)])

  // For proofs, all the drafts that have entered the queue, and those that have left it and passed.
  spec var queued = queue.items()
  spec var closed = List<Draft>()
  while finished.size < budget.limit and queue.pop() is some(draft) {
    invariant every each in queue.items() { task.is_valid(each) }
    invariant if rarity_never_falls(schema, index) {
      are_ranked(finished) and precede(finished, queue.items())
    }

    invariant every done in finished { gates[clauses.size].unblocked.has(done.selection.terms) }
    invariant if needs_matches {
      every each in queue.items() + finished { each.match_count > 0 }
    }

    invariant are_valid(task, closed) and are_extended(task, closed, queued)
    invariant are_visited(closed, gates) and are_finished(closed, finished, clauses.size)
    invariant if rarity_never_falls(schema, index) { precede(closed, queue.items()) }
    invariant if is_exhaustive and rarity_never_falls(schema, index) {
      none_is_lost(queued, queue.items(), closed)
    }

    // Once a reading without matches is finished, no draft with matches is left.
    invariant every done in finished {
      if done.match_count == 0 {
        every each in queue.items() { each.match_count == 0 }
      }
    }

    // An earlier draft that got here with the same terms was at least as good.
    edit gate = gates[draft.position]
    edit passed = if draft.is_blocked { gate.blocked } else { gate.unblocked }
    if passed.has(draft.selection.terms) {
      proof first_is_cheapest(task, closed, draft)
      continue
    }

    // The draft that has no terms takes a place too, so one more than the limit may always pass.
    if passed.size > budget.limit and gate.effort_left <= 0 {
      is_exhaustive = false
      continue
    }

    passed.add(draft.selection.terms)
    spec closed += [draft]
    if draft.position == clauses.size {
      if is_unrecognized or not draft.selection.terms.is_empty() { finished.push(draft) }
      continue
    }

    var steps = 0
    extensions = draft.extensions(task, edit steps)
    gate.effort_left -= effort_for(steps)
    prove every each in extensions {
      if rarity_never_falls(schema, index) { draft.is_as_good(each) }
    } by {
      never_improves(task, draft, each)
    }

    proof stay_extended(task, closed[..closed.size - 1], draft, queued, extensions)
    spec queued += extensions
    queue.push_all(extensions)
  }

  prove every rival: List<Frozen<Clause>> {
    if is_exhaustive
        and rarity_never_falls(schema, index)
        and not rival.is_empty()
        and is_rival(rival, clauses, not_words, schema) {
      leaves_no_room(finished, budget.limit, rival, clauses.size, schema, index)
    }
  } by {
    rival_is_no_better(task, queued, queue.items(), closed, finished, budget.limit, rival)
  }

  Outcome { drafts: finished, is_exhaustive }
}

fn Queue.push_all(edit self, take added: List<Draft>) {
  claim every each in @items() { (old self).items().has(each) or (old added).has(each) }
  claim every each in (old self).items() + old added { @items().has(each) }

  for at, draft in take added {
    invariant every each in (old self).items() + (old added)[..at] { @items().has(each) }
    invariant is_heap(@with_matches.items(), is_cheaper)
      and is_heap(@without_matches.items(), is_cheaper)

    edit heap = if draft.match_count > 0 { @with_matches } else { @without_matches }
    proof drafts_are_ordered(heap.items() + [draft])
    heap.push(draft, is_cheaper)
  }
}

fn Queue.pop(edit self) -> Draft? {
  claim every each in @items() { (old self).items().has(each) }
  claim if result is some(draft) { (old self).items().has(draft) }
  claim if result is some(draft) and draft.match_count == 0 {
    every each in @items() { each.match_count == 0 }
  }

  claim every each in (old self).items() {
    result is some(draft) and draft.is_as_good(each) and (each == draft or @items().has(each))
  }

  proof drafts_are_ordered(@with_matches.items())
  proof drafts_are_ordered(@without_matches.items())
  @with_matches.pop(is_cheaper) else { @without_matches.pop(is_cheaper) }
}

// A tie goes to the draft that's nearer the end, so that the search finishes one before it starts
// on its equals, and then to the values learned first.
fn is_cheaper(a: Draft, b: Draft) -> Bool {
  if a.cost != b.cost { return a.cost < b.cost }
  if a.position != b.position { return a.position > b.position }
  a.selection.terms < b.selection.terms
}

// Returns whether this many different terms can be required alone.
fn has_enough_terms(clauses: [List<Frozen<Clause>>], not_words: [Bool], count: Size) -> Bool {
  claim if result { has_terms(clauses, not_words, count) }

  var terms = Set<Term>()
  for first, starting in clauses {
    invariant every term in terms { is_offered(term, clauses, not_words) }

    if first > 0 and not_words[first - 1] { continue }
    for clause in starting {
      invariant every term in terms { is_offered(term, clauses, not_words) }

      if not clause.term.is_excluded { terms.add(clause.term) }
      if terms.size >= count {
        proof enough_terms(clauses, not_words, terms.keys(), count)
        return true
      }
    }
  }

  false
}

// Returns the least that the tokens from each position on could cost, if no values clashed.
fn least_remaining_costs(clauses: [List<Frozen<Clause>>]) -> List<Int> {
  proved require every first, starting in clauses {
    every clause in starting { first < clause.end <= clauses.size }
  }

  claim are_least(result, clauses)

  var least = List.filled(clauses.size + 1, 0)
  for position in reverse 0..clauses.size {
    least[position] = costs.leftover_cost + least[position + 1]
    for at, clause in clauses[position] {
      invariant least[clauses.size] == 0 and is_least_at(least, position, clauses[position][..at])

      least[position] = min(least[position], clause.price + least[clause.end])
    }
  }

  least
}

// The claims above are written in these terms.

spec fn Queue.items(self) -> [Draft] { @with_matches.items() + @without_matches.items() }

pub spec fn matches_come_first(drafts: [Draft]) -> Bool {
  every later in 0..drafts.size {
    every earlier in 0..later {
      drafts[earlier].match_count > 0 or drafts[later].match_count == 0
    }
  }
}

pub spec fn are_ranked(drafts: [Draft]) -> Bool {
  every later in 0..drafts.size {
    every earlier in 0..later { drafts[earlier].is_as_good(drafts[later]) }
  }
}

// Whether each clause is listed under its first token, and has values that records hold.
pub spec fn are_placed(clauses: [List<Frozen<Clause>>], schema: Schema, index: Index) -> Bool {
  every first, starting in clauses {
    every clause in starting {
      clause.first == first
        and first < clause.end <= clauses.size
        and schema.is_known(clause.term)
        and every value in clause.term.values { index.is_held(value) }
    }
  }
}

// Whether it's a division of the query into these clauses, or others that cost more.
pub spec fn is_rival(
  rival: [Frozen<Clause>],
  clauses: [List<Frozen<Clause>>],
  not_words: [Bool],
  schema: Schema,
) -> Bool {
  are_in_order(rival, clauses.size)
    and heeds_not_words(rival, not_words)
    and is_possible(terms_of(rival, schema))
    and every clause in rival { has_as_cheap(clauses, clause) }
}

// Whether the drafts have a rival's filter at no greater cost, or are a full answer without it.
pub spec fn leaves_no_room(
  drafts: [Draft],
  limit: Int,
  rival: [Frozen<Clause>],
  token_count: Int,
  schema: Schema,
  index: Index,
) -> Bool {
  cost = cost_of(rival, token_count, schema, index)
  (any draft in drafts {
    draft.selection.terms == terms_of(rival, schema) and draft.cost <= cost
  })
    or (drafts.size == limit and every draft in drafts {
      is_no_worse(draft.match_count > 0, draft.cost, index.has_match(terms_of(rival, schema)), cost)
    })
}
