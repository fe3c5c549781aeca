// Why a search that turned no draft away has missed nothing better than what it finished.
//
// Follow a rival from its first token. Each closed draft was extended in every way, so the rival is
// matched step by step until it meets a draft that's still waiting. Nothing that's waiting is
// better than what's finished, and the rival only gets worse from there.

part of search

spec fn are_valid(task: Task, drafts: [Draft]) -> Bool {
  every draft in drafts { task.is_valid(draft) }
}

spec fn are_extended(task: Task, closed: [Draft], queued: [Draft]) -> Bool {
  reaches(queued, 0, false, [], 0) and every draft in closed { draft.is_extended(queued, task) }
}

spec fn are_visited(closed: [Draft], gates: [Gate]) -> Bool {
  every position, gate in gates {
    (every terms in gate.unblocked { has_passed(closed, position, false, terms) })
      and every terms in gate.blocked { has_passed(closed, position, true, terms) }
  }
}

spec fn has_passed(closed: [Draft], position: Int, blocked: Bool, terms: [Term]) -> Bool {
  any draft in closed {
    draft.position == position and draft.is_blocked == blocked and draft.selection.terms == terms
  }
}

spec fn are_finished(closed: [Draft], finished: [Draft], token_count: Int) -> Bool {
  every draft in closed {
    draft.position != token_count or draft.selection.terms.is_empty() or finished.has(draft)
  }
}

spec fn none_is_lost(queued: [Draft], waiting: [Draft], closed: [Draft]) -> Bool {
  every draft in queued {
    waiting.has(draft)
      or reaches(closed, draft.position, draft.is_blocked, draft.selection.terms, draft.fit_cost)
  }
}

// What's known between two rounds of a search that has turned no draft away.
spec fn is_thorough(task: Task, queued: [Draft], waiting: [Draft], closed: [Draft]) -> Bool {
  task.not_words.size == task.clauses.size
    and are_placed(task.clauses, task.schema, task.index)
    and are_least(task.least_costs, task.clauses)
    and rarity_never_falls(task.schema, task.index)
    and are_valid(task, waiting)
    and are_valid(task, closed)
    and are_extended(task, closed, queued)
    and none_is_lost(queued, waiting, closed)
}

// Whether a draft is as good as one would be that had divided the tokens before `position` this
// way.
spec fn is_as_good_as_rival(
  task: Task,
  draft: Draft,
  rival: [Frozen<Clause>],
  position: Int,
) -> Bool {
  0 <= position < task.least_costs.size
    and is_no_worse(
      draft.match_count > 0,
      draft.cost,
      task.index.has_match(terms_of(rival, task.schema)),
      cost_of(rival, position, task.schema, task.index) + task.least_costs[position],
    )
}

// Whether a draft has got as far as a division of the tokens before `position`, for no more.
spec fn is_reached(task: Task, drafts: [Draft], rival: [Frozen<Clause>], position: Int) -> Bool {
  blocked = is_blocked(rival, position, task.not_words)
  reaches(drafts, position, blocked, terms_of(rival, task.schema), fit_cost_of(rival, position))
}

spec fn is_offered(term: Term, clauses: [List<Frozen<Clause>>], not_words: [Bool]) -> Bool {
  not term.is_excluded and any first, starting in clauses {
    not is_blocked([], first, not_words) and any clause in starting { clause.term == term }
  }
}

spec fn are_enough(
  terms: [Term],
  clauses: [List<Frozen<Clause>>],
  not_words: [Bool],
  count: Int,
) -> Bool {
  terms.size >= count
    and terms.all_distinct(term => term)
    and every term in terms { is_offered(term, clauses, not_words) }
}

spec fn has_terms(clauses: [List<Frozen<Clause>>], not_words: [Bool], count: Int) -> Bool {
  any terms: List<Term> { are_enough(terms, clauses, not_words, count) }
}

proof fn enough_terms(
  clauses: [List<Frozen<Clause>>],
  not_words: [Bool],
  terms: List<Term>,
  count: Int,
) {
  require terms.size <= Size.max_items(), are_enough(terms, clauses, not_words, count)
  claim has_terms(clauses, not_words, count)
}

proof fn counts_show_matches(task: Task, drafts: [Draft]) {
  require are_valid(task, drafts)
  claim every draft in drafts {
    (draft.match_count > 0) == task.index.has_match(draft.selection.terms)
  }
}

// Drafts that can go on in the same ways, and have the same terms, differ only in their fit. So the
// first one's is best.
proof fn first_is_cheapest(task: Task, closed: [Draft], draft: Draft) {
  require are_valid(task, closed), are_valid(task, [draft])
  require has_passed(closed, draft.position, draft.is_blocked, draft.selection.terms)
  claim if every each in closed { each.is_as_good(draft) } {
    reaches(closed, draft.position, draft.is_blocked, draft.selection.terms, draft.fit_cost)
  }
}

proof fn stay_extended(task: Task, closed: [Draft], draft: Draft, queued: [Draft], added: [Draft]) {
  require are_extended(task, closed, queued), draft.position < task.clauses.size
  require draft.is_extended(added, task)
  claim are_extended(task, closed + [draft], queued + added)
}

// A division that's better than every waiting draft has been matched by a closed one.
proof fn rival_is_matched(
  task: Task,
  queued: [Draft],
  waiting: [Draft],
  closed: [Draft],
  rival: [Frozen<Clause>],
  position: Int,
) {
  decreases position
  require is_thorough(task, queued, waiting, closed), 0 <= position <= task.clauses.size
  require rival.size <= Size.max_items(),
    is_rival(rival, task.clauses, task.not_words, task.schema),
    are_in_order(rival, position)
  require not task.needs_matches or task.index.has_match(terms_of(rival, task.schema))
  require every draft in waiting { not is_as_good_as_rival(task, draft, rival, position) }
  claim is_reached(task, closed, rival, position)

  if rival.last() is some(last) and last.end == position {
    shorter = rival[..rival.size - 1]
    shorter_is_better(task, rival, waiting)
    rival_is_matched(task, queued, waiting, closed, shorter, last.first)
  } else if position > 0 {
    rival_is_matched(task, queued, waiting, closed, rival, position - 1)
  }

  prove is_reached(task, queued, rival, position)
  counts_show_matches(task, waiting)
}

proof fn shorter_is_better(task: Task, rival: [Frozen<Clause>], waiting: [Draft]) {
  require are_placed(task.clauses, task.schema, task.index),
    are_least(task.least_costs, task.clauses),
    rarity_never_falls(task.schema, task.index)
  require 0 < rival.size <= Size.max_items(),
    is_rival(rival, task.clauses, task.not_words, task.schema)

  spec shorter = rival[..rival.size - 1]
  spec last = rival[rival.size - 1]
  claim is_rival(shorter, task.clauses, task.not_words, task.schema)
    and are_in_order(shorter, last.first)
  claim if task.index.has_match(terms_of(rival, task.schema)) {
    task.index.has_match(terms_of(shorter, task.schema))
  }

  claim every draft in waiting {
    if is_as_good_as_rival(task, draft, shorter, last.first) {
      is_as_good_as_rival(task, draft, rival, last.end)
    }
  }

  earlier = terms_of(shorter, task.schema)
  ranking.only_narrows(earlier, last.term, task.schema)
  ranking.terms_are_known(shorter, task.schema)

  // The last clause costs at least what it takes off the estimate for the rest.
  prove task.least_costs[last.first] <= last.price + task.least_costs[last.end]
}

proof fn rival_is_no_better(
  task: Task,
  queued: [Draft],
  waiting: [Draft],
  closed: [Draft],
  finished: [Draft],
  limit: Int,
  rival: [Frozen<Clause>],
) {
  require is_thorough(task, queued, waiting, closed),
    are_finished(closed, finished, task.clauses.size)
  require precede(finished, waiting),
    finished.size <= limit,
    finished.size == limit or waiting.is_empty()
  require if task.needs_matches {
    has_terms(task.clauses, task.not_words, limit)
      and every draft in finished { draft.match_count > 0 }
  }

  require 0 < rival.size <= Size.max_items(),
    is_rival(rival, task.clauses, task.not_words, task.schema)
  claim leaves_no_room(finished, limit, rival, task.clauses.size, task.schema, task.index)

  if task.needs_matches and not task.index.has_match(terms_of(rival, task.schema)) {
    prove every terms: List<Term> {
      if waiting.is_empty() and are_enough(terms, task.clauses, task.not_words, limit) {
        finished.size >= limit
      }
    } by {
      single_terms_fill_it(task, queued, closed, finished, terms, limit)
    }
  } else if not waiting.any(draft => is_as_good_as_rival(task, draft, rival, task.clauses.size)) {
    rival_is_matched(task, queued, waiting, closed, rival, task.clauses.size)
  }
}

// Once the queue is empty, each mentioned term alone has been finished.
proof fn single_terms_fill_it(
  task: Task,
  queued: [Draft],
  closed: [Draft],
  finished: [Draft],
  terms: [Term],
  limit: Int,
) {
  require is_thorough(task, queued, [], closed), are_finished(closed, finished, task.clauses.size)
  require are_enough(terms, task.clauses, task.not_words, limit)
  claim finished.size >= limit

  filters = finished.map(draft => draft.selection.terms)
  prove every starting in task.clauses {
    every clause in starting {
      if not clause.term.is_excluded and not is_blocked([], clause.first, task.not_words) {
        filters.has([clause.term])
      }
    }
  } by {
    prove task.index.has_match([clause.term])
    rival_is_matched(task, queued, [], closed, [clause], task.clauses.size)
  }

  pigeonhole(terms, term => [term].list(), filters)
}
