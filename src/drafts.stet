// A reading in the making, and the ways in which it can go on.

import ./clauses { Clause }
import ./costs
import ./effort { steps_to_copy }
import ./index { Index, Term, meets_all }
import ./ranking {
  are_in_order, fit_cost_of, heeds_not_words, is_blocked, is_no_worse, is_possible, rarity_of,
  terms_of, with_term,
}
import ./schema { Schema }
import ./selection { Selection, narrowed }

// What stays the same throughout a search.
pub data Task {
  schema: read Schema,
  index: read Index,
  clauses: [List<Frozen<Clause>>],  // These are listed by their first token.
  not_words: [Bool],
  least_costs: List<Int>,  // The least that the tokens from each position on could cost.
  needs_matches: Bool,     // Whether enough readings have matches to leave no room for any other.
}

// A reading of the tokens before `position`. Those that no clause covers are left over.
pub data Draft {
  position: Size,

  // Whether its last word is a not word that's left over or is a span by itself, so that no span
  // may come next.
  is_blocked: Bool,

  clauses: List<Frozen<Clause>>,
  selection: Frozen<Selection>,
  match_count: Size,
  fit_cost: Int,  // What the clauses and leftovers so far have cost.
  rarity_cost: Int,
  cost: Int,  // Those two, and the least that the remaining tokens could cost.
}

pub fn Draft.blank(task: Task) -> Draft {
  claim result.is_counted(task.index) and result.is_priced(task)

  Draft {
    position: 0,
    is_blocked: false,
    clauses: [],
    selection: Frozen.of(Selection.blank()),
    match_count: task.index.rows.size,
    fit_cost: 0,
    rarity_cost: 0,
    cost: task.least_costs[0],
  }
}

// Returns the drafts that leave the next token over, or use one of the clauses that start there.
// The work of finding them is added to `steps`.
pub fn Draft.extensions(self, task: Task, edit steps: Int) -> List<Draft> {
  proved require task.is_valid(self), @position < task.clauses.size
  proved require every clause in task.clauses[@position] {
    @position == clause.first < clause.end and task.schema.is_known(clause.term)
  }

  claim every each in result { task.is_valid(each) }
  claim every each in result {
    every clause in each.clauses { @clauses.has(clause) or task.clauses[@position].has(clause) }
  }

  claim every each in result { @match_count > 0 or each.match_count == 0 }
  claim every each in result {
    not task.needs_matches or @match_count == 0 or each.match_count > 0
  }

  claim every each in result { each.follows(self, task) }
  claim @is_extended(result, task)

  starting = task.clauses[@position]
  var extensions: List<Draft> = [@with_leftover(task)]
  steps += steps_to_copy(@clauses.size) + starting.size * (1 + @selection.terms.size)
  steps += @selection.terms.sum(term => term.values.size)
  for at, clause in starting {
    invariant @is_left_over(extensions, task.not_words)
    invariant every tried in starting[..at] { @is_extended_by(tried, extensions, task) }

    if @is_blocked and not clause.term.is_excluded { continue }
    selection = narrowed(
      @selection,
      clause.term,
      task.schema,
      task.index,
      task.needs_matches,
      edit steps,
    ) else continue
    steps += steps_to_copy(@clauses.size)
    proof ranking.only_narrows(@selection.terms, clause.term, task.schema)
    extensions.push(@with_clause(clause, selection, task))
  }

  extensions
}

fn Draft.with_leftover(self, task: Task) -> Draft {
  position = @position + 1
  fit_cost = @fit_cost + costs.leftover_cost
  Draft {
    ..self,
    position,
    is_blocked: task.not_words[@position] and position < task.not_words.size,
    fit_cost,
    cost: fit_cost + @rarity_cost + task.least_costs[position],
  }
}

fn Draft.with_clause(
  self,
  clause: Frozen<Clause>,
  take selection: Frozen<Selection>,
  task: Task,
) -> Draft {
  proved require selection.is_counted(task.index)

  fit_cost = @fit_cost + clause.price
  rarity_cost = selection.rarity_cost(task.index)
  Draft {
    position: clause.end,
    is_blocked: clause.ends_with_not and clause.end < task.not_words.size,
    clauses: @clauses + [clause],
    match_count: selection.match_count(task.index),
    selection,
    fit_cost,
    rarity_cost,
    cost: fit_cost + rarity_cost + task.least_costs[clause.end],
  }
}

// The claims above are written in these terms.

pub spec fn Task.is_valid(self, draft: Draft) -> Bool {
  draft.is_sound(@not_words, @schema, @index) and draft.is_from(@clauses) and draft.is_priced(self)
}

// Whether its clauses share no token and heed the not words, and its filter is the one that they
// make.
pub spec fn Draft.is_sound(self, not_words: [Bool], schema: Schema, index: Index) -> Bool {
  are_in_order(@clauses, @position)
    and heeds_not_words(@clauses, not_words)
    and @is_blocked == is_blocked(@clauses, @position, not_words)
    and @selection.terms == terms_of(@clauses, schema)
    and schema.are_known(@selection.terms)
    and @is_counted(index)
}

// Whether it only uses clauses that were found in the query.
pub spec fn Draft.is_from(self, found: [List<Frozen<Clause>>]) -> Bool {
  every clause in @clauses {
    clause.first < found.size and found[clause.first].has(clause)
  }
}

pub spec fn Draft.is_counted(self, index: Index) -> Bool {
  @selection.is_counted(index)
    and @match_count == index.rows.count(row => meets_all(row, @selection.terms))
}

pub spec fn Draft.is_priced(self, task: Task) -> Bool {
  @fit_cost == fit_cost_of(@clauses, @position)
    and @rarity_cost == rarity_of(@selection.terms, task.index)
    and @position < task.least_costs.size
    and @cost == @fit_cost + @rarity_cost + task.least_costs[@position]
}

// Whether it's an earlier draft with one more leftover, or one of the clauses that start there.
pub spec fn Draft.follows(self, earlier: Draft, task: Task) -> Bool {
  starting = task.clauses.get(earlier.position) else return false
  (@position == earlier.position + 1 and @clauses == earlier.clauses) or any clause in starting {
    @position == clause.end
      and @clauses == earlier.clauses + [clause]
      and @selection.terms == with_term(earlier.selection.terms, clause.term, task.schema)
  }
}

// Whether `drafts` has each wanted way of going on from this one, or another that's as good. A
// finished draft has none.
pub spec fn Draft.is_extended(self, drafts: [Draft], task: Task) -> Bool {
  starting = task.clauses.get(@position) else return true
  @is_left_over(drafts, task.not_words)
    and every clause in starting { @is_extended_by(clause, drafts, task) }
}

spec fn Draft.is_extended_by(self, clause: Frozen<Clause>, drafts: [Draft], task: Task) -> Bool {
  terms = with_term(@selection.terms, clause.term, task.schema)
  blocked = is_blocked([clause], clause.end, task.not_words)
  (@is_blocked and not clause.term.is_excluded)
    or not is_wanted(terms, task.index, task.needs_matches)
    or reaches(drafts, clause.end, blocked, terms, @fit_cost + clause.price)
}

spec fn Draft.is_left_over(self, drafts: [Draft], not_words: [Bool]) -> Bool {
  blocked = is_blocked([], @position + 1, not_words)
  reaches(drafts, @position + 1, blocked, @selection.terms, @fit_cost + 3000)
}

pub spec fn is_wanted(terms: [Term], index: Index, needs_matches: Bool) -> Bool {
  is_possible(terms) and (index.has_match(terms) or not needs_matches)
}

// Whether one of the drafts got to this position with these terms, and has cost no more.
pub spec fn reaches(
  drafts: [Draft],
  position: Int,
  blocked: Bool,
  terms: [Term],
  fit_cost: Int,
) -> Bool {
  any draft in drafts {
    draft.position == position
      and draft.is_blocked == blocked
      and draft.selection.terms == terms
      and draft.fit_cost <= fit_cost
  }
}

pub spec fn Draft.is_as_good(self, other: Draft) -> Bool {
  is_no_worse(@match_count > 0, @cost, other.match_count > 0, other.cost)
}
