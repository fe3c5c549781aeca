// Why a search that turned no draft away has missed nothing better than what it finished.
//
// Follow a rival from its first token. Each closed draft was extended in every way, so the rival is
// matched step by step until it meets a draft that's still waiting. Nothing that's waiting is
// better than what's finished, and the rival only gets worse from there.

part of search

// What stays the same throughout a search.
spec data Task {
  schema: Schema,
  index: Index,
  clauses: List<List<Frozen<Clause>>>,
  not_words: List<Bool>,
  least: List<Int>,
  needs_matches: Bool,
}

spec fn Task.are_valid(self, drafts: [Draft]) -> Bool {
  every draft in drafts { @is_valid(draft) }
}

spec fn Task.are_extended(self, closed: [Draft], queued: [Draft]) -> Bool {
  reaches(queued, 0, false, [], 0) and every draft in closed {
    draft.position >= @clauses.size
      or draft.is_extended(
        queued,
        @clauses[draft.position],
        @not_words,
        @schema,
        @index,
        @needs_matches,
      )
  }
}

spec fn are_visited(closed: [Draft], visited: [Set<List<Term>>]) -> Bool {
  every stop, passed in visited {
    every terms in passed {
      any draft in closed { draft.stop() == stop and draft.selection.terms == terms }
    }
  }
}

spec fn are_finished(closed: [Draft], finished: [Draft], token_count: Int) -> Bool {
  every draft in closed {
    draft.position != token_count or draft.selection.terms.is_empty() or finished.has(draft)
  }
}

spec fn none_is_lost(queued: [Draft], waiting: [Draft], closed: [Draft]) -> Bool {
  every draft in queued {
    waiting.has(draft)
      or reaches(closed, draft.position, draft.is_blocked, draft.selection.terms, draft.fit_cost)
  }
}

// What's known between two rounds of a search that has turned no draft away.
spec fn Task.is_thorough(self, queued: [Draft], waiting: [Draft], closed: [Draft]) -> Bool {
  @not_words.size == @clauses.size
    and are_placed(@clauses, @schema, @index)
    and are_least(@least, @clauses)
    and rarity_never_falls(@schema, @index)
    and @are_valid(waiting)
    and @are_valid(closed)
    and @are_extended(closed, queued)
    and none_is_lost(queued, waiting, closed)
}

// Whether a draft is as good as one would be that had divided the tokens before `position` this
// way.
spec fn Task.is_as_good(self, draft: Draft, rival: [Frozen<Clause>], position: Int) -> Bool {
  0 <= position < @least.size
    and is_no_worse(
      draft.match_count > 0,
      draft.cost,
      @index.has_match(terms_of(rival, @schema)),
      cost_of(rival, position, @schema, @index) + @least[position],
    )
}

// Whether a draft has got as far as a division of the tokens before `position`, for no more.
spec fn Task.is_reached(self, drafts: [Draft], rival: [Frozen<Clause>], position: Int) -> Bool {
  blocked = is_blocked(rival, position, @not_words)
  reaches(drafts, position, blocked, terms_of(rival, @schema), fit_cost_of(rival, position))
}

spec fn is_offered(term: Term, clauses: [List<Frozen<Clause>>], not_words: [Bool]) -> Bool {
  not term.is_excluded and any first, starting in clauses {
    not is_blocked([], first, not_words) and any clause in starting { clause.term == term }
  }
}

spec fn are_enough(
  terms: [Term],
  clauses: [List<Frozen<Clause>>],
  not_words: [Bool],
  count: Int,
) -> Bool {
  terms.size >= count
    and terms.all_distinct(term => term)
    and every term in terms { is_offered(term, clauses, not_words) }
}

spec fn has_terms(clauses: [List<Frozen<Clause>>], not_words: [Bool], count: Int) -> Bool {
  any terms: List<Term> { are_enough(terms, clauses, not_words, count) }
}

proof fn enough_terms(
  clauses: [List<Frozen<Clause>>],
  not_words: [Bool],
  terms: List<Term>,
  count: Int,
) {
  require terms.size <= Size.max_items(), are_enough(terms, clauses, not_words, count)
  claim has_terms(clauses, not_words, count)
}

proof fn counts_show_matches(task: Task, drafts: [Draft]) {
  require task.are_valid(drafts)
  claim every draft in drafts {
    (draft.match_count > 0) == task.index.has_match(draft.selection.terms)
  }
}

// Drafts with the same stop and terms differ only in their fit, so the first one's is best.
proof fn first_is_cheapest(task: Task, closed: [Draft], draft: Draft) {
  require task.are_valid(closed), task.are_valid([draft])
  require any each in closed {
    each.stop() == draft.stop() and each.selection.terms == draft.selection.terms
  }

  claim if every each in closed { each.is_as_good(draft) } {
    reaches(closed, draft.position, draft.is_blocked, draft.selection.terms, draft.fit_cost)
  }
}

proof fn stay_extended(task: Task, closed: [Draft], draft: Draft, queued: [Draft], added: [Draft]) {
  require task.are_extended(closed, queued), draft.position < task.clauses.size
  require draft.is_extended(
    added,
    task.clauses[draft.position],
    task.not_words,
    task.schema,
    task.index,
    task.needs_matches,
  )
  claim task.are_extended(closed + [draft], queued + added)
}

// A division that's better than every waiting draft has been matched by a closed one.
proof fn rival_is_matched(
  task: Task,
  queued: [Draft],
  waiting: [Draft],
  closed: [Draft],
  rival: [Frozen<Clause>],
  position: Int,
) {
  decreases position
  require task.is_thorough(queued, waiting, closed), 0 <= position <= task.clauses.size
  require rival.size <= Size.max_items(),
    is_rival(rival, task.clauses, task.not_words, task.schema),
    are_in_order(rival, position)
  require not task.needs_matches or task.index.has_match(terms_of(rival, task.schema))
  require every draft in waiting { not task.is_as_good(draft, rival, position) }
  claim task.is_reached(closed, rival, position)

  if rival.last() is some(last) and last.end == position {
    shorter = rival[..rival.size - 1]
    shorter_is_better(task, rival, waiting)
    rival_is_matched(task, queued, waiting, closed, shorter, last.first)
  } else if position > 0 {
    rival_is_matched(task, queued, waiting, closed, rival, position - 1)
  }

  prove task.is_reached(queued, rival, position)
  counts_show_matches(task, waiting)
}

proof fn shorter_is_better(task: Task, rival: [Frozen<Clause>], waiting: [Draft]) {
  require are_placed(task.clauses, task.schema, task.index),
    are_least(task.least, task.clauses),
    rarity_never_falls(task.schema, task.index)
  require 0 < rival.size <= Size.max_items(),
    is_rival(rival, task.clauses, task.not_words, task.schema)

  spec shorter = rival[..rival.size - 1]
  spec last = rival[rival.size - 1]
  claim is_rival(shorter, task.clauses, task.not_words, task.schema)
    and are_in_order(shorter, last.first)
  claim if task.index.has_match(terms_of(rival, task.schema)) {
    task.index.has_match(terms_of(shorter, task.schema))
  }

  claim every draft in waiting {
    if task.is_as_good(draft, shorter, last.first) { task.is_as_good(draft, rival, last.end) }
  }

  earlier = terms_of(shorter, task.schema)
  ranking.only_narrows(earlier, last.term, task.schema)
  ranking.terms_are_known(shorter, task.schema)

  // The last clause costs at least what it takes off the estimate for the rest.
  prove task.least[last.first] <= last.price + task.least[last.end]
}

proof fn rival_is_no_better(
  task: Task,
  queued: [Draft],
  waiting: [Draft],
  closed: [Draft],
  finished: [Draft],
  limit: Int,
  rival: [Frozen<Clause>],
) {
  require task.is_thorough(queued, waiting, closed),
    are_finished(closed, finished, task.clauses.size)
  require precede(finished, waiting),
    finished.size <= limit,
    finished.size == limit or waiting.is_empty()
  require if task.needs_matches {
    has_terms(task.clauses, task.not_words, limit)
      and every draft in finished { draft.match_count > 0 }
  }

  require 0 < rival.size <= Size.max_items(),
    is_rival(rival, task.clauses, task.not_words, task.schema)
  claim leaves_no_room(finished, limit, rival, task.clauses.size, task.schema, task.index)

  if task.needs_matches and not task.index.has_match(terms_of(rival, task.schema)) {
    prove every terms: List<Term> {
      if waiting.is_empty() and are_enough(terms, task.clauses, task.not_words, limit) {
        finished.size >= limit
      }
    } by {
      single_terms_fill_it(task, queued, closed, finished, terms, limit)
    }
  } else if not waiting.any(draft => task.is_as_good(draft, rival, task.clauses.size)) {
    rival_is_matched(task, queued, waiting, closed, rival, task.clauses.size)
  }
}

// Once the queue is empty, each mentioned term alone has been finished.
proof fn single_terms_fill_it(
  task: Task,
  queued: [Draft],
  closed: [Draft],
  finished: [Draft],
  terms: [Term],
  limit: Int,
) {
  require task.is_thorough(queued, [], closed), are_finished(closed, finished, task.clauses.size)
  require are_enough(terms, task.clauses, task.not_words, limit)
  claim finished.size >= limit

  filters = finished.map(draft => draft.selection.terms)
  prove every starting in task.clauses {
    every clause in starting {
      if not clause.term.is_excluded and not is_blocked([], clause.first, task.not_words) {
        filters.has([clause.term])
      }
    }
  } by {
    prove task.index.has_match([clause.term])
    rival_is_matched(task, queued, [], closed, [clause], task.clauses.size)
  }

  pigeonhole(terms, term => [term].list(), filters)
}
