// A reading in the making, and the ways in which it can go on.

import ./clauses { Clause }
import ./costs
import ./effort { steps_to_copy }
import ./index { Index, Term, meets_all }
import ./ranking {
  are_in_order, fit_cost_of, heeds_not_words, is_blocked, is_no_worse, is_possible, rarity_of,
  terms_of, with_term,
}
import ./schema { Schema }
import ./selection { Selection, narrowed }

// A reading of the tokens before `position`. Those that no clause covers are left over.
pub data Draft {
  position: Size,

  // Whether its last word is a not word that's left over or is a span by itself, so that no span
  // may come next.
  is_blocked: Bool,

  clauses: List<Frozen<Clause>>,
  selection: Frozen<Selection>,
  match_count: Size,
  fit_cost: Int,  // What the clauses and leftovers so far have cost.
  rarity_cost: Int,
  cost: Int,  // Those two, and the least that the remaining tokens could cost.
}

// `least_costs` has the least that the tokens from each position on could cost.
pub fn Draft.blank(index: Index, least_costs: [Int]) -> Draft {
  claim result.is_counted(index) and result.is_priced(index, least_costs)

  Draft {
    position: 0,
    is_blocked: false,
    clauses: [],
    selection: Frozen.of(Selection.blank()),
    match_count: index.rows.size,
    fit_cost: 0,
    rarity_cost: 0,
    cost: least_costs[0],
  }
}

// Returns the drafts that leave the next token over, or use one of the clauses that start there.
// The work of finding them is added to `steps`.
pub fn Draft.extensions(
  self,
  starting: [Frozen<Clause>],
  not_words: [Bool],
  schema: Schema,
  index: Index,
  least_costs: [Int],
  needs_matches: Bool,
  edit steps: Int,
) -> List<Draft> {
  proved require @is_sound(not_words, schema, index), @is_priced(index, least_costs)
  proved require every clause in starting {
    @position == clause.first < clause.end and schema.is_known(clause.term)
  }

  claim every each in result {
    each.is_sound(not_words, schema, index) and each.is_priced(index, least_costs)
  }

  claim every each in result {
    every clause in each.clauses { @clauses.has(clause) or starting.has(clause) }
  }

  claim every each in result { @match_count > 0 or each.match_count == 0 }
  claim every each in result {
    not needs_matches or @match_count == 0 or each.match_count > 0
  }

  claim every each in result { each.follows(self, starting, schema) }
  claim @is_extended(result, starting, not_words, schema, index, needs_matches)

  var extensions: List<Draft> = [@with_leftover(not_words, least_costs)]
  steps += steps_to_copy(@clauses.size) + starting.size * (1 + @selection.terms.size)
  steps += @selection.terms.sum(term => term.values.size)
  for at, clause in starting {
    invariant @is_left_over(extensions, not_words)
    invariant every tried in starting[..at] {
      terms = with_term(@selection.terms, tried.term, schema)
      if (tried.term.is_excluded or not @is_blocked) and is_wanted(terms, index, needs_matches) {
        blocked = is_blocked([tried], tried.end, not_words)
        reaches(extensions, tried.end, blocked, terms, @fit_cost + tried.price)
      }
    }

    if @is_blocked and not clause.term.is_excluded { continue }
    selection =
      narrowed(@selection, clause.term, schema, index, needs_matches, edit steps) else continue
    steps += steps_to_copy(@clauses.size)
    proof ranking.only_narrows(@selection.terms, clause.term, schema)
    extensions.push(@with_clause(clause, selection, not_words, index, least_costs))
  }

  extensions
}

// Drafts at one stop can go on in the same ways. Each position has two.
pub fn Draft.stop(self) -> Int { 2 * @position + Int(@is_blocked) }

fn Draft.with_leftover(self, not_words: [Bool], least_costs: [Int]) -> Draft {
  position = @position + 1
  fit_cost = @fit_cost + costs.leftover_cost
  Draft {
    ..self,
    position,
    is_blocked: not_words[@position] and position < not_words.size,
    fit_cost,
    cost: fit_cost + @rarity_cost + least_costs[position],
  }
}

fn Draft.with_clause(
  self,
  clause: Frozen<Clause>,
  take selection: Frozen<Selection>,
  not_words: [Bool],
  index: Index,
  least_costs: [Int],
) -> Draft {
  proved require selection.is_counted(index)

  fit_cost = @fit_cost + clause.price
  rarity_cost = selection.rarity_cost(index)
  Draft {
    position: clause.end,
    is_blocked: clause.ends_with_not and clause.end < not_words.size,
    clauses: @clauses + [clause],
    match_count: selection.match_count(index),
    selection,
    fit_cost,
    rarity_cost,
    cost: fit_cost + rarity_cost + least_costs[clause.end],
  }
}

// The claims above are written in these terms.

// Whether its clauses share no token and heed the not words, and its filter is the one that they
// make.
pub spec fn Draft.is_sound(self, not_words: [Bool], schema: Schema, index: Index) -> Bool {
  are_in_order(@clauses, @position)
    and heeds_not_words(@clauses, not_words)
    and @is_blocked == is_blocked(@clauses, @position, not_words)
    and @selection.terms == terms_of(@clauses, schema)
    and schema.are_known(@selection.terms)
    and @is_counted(index)
}

// Whether it only uses clauses that were found in the query.
pub spec fn Draft.is_from(self, found: [List<Frozen<Clause>>]) -> Bool {
  every clause in @clauses {
    clause.first < found.size and found[clause.first].has(clause)
  }
}

pub spec fn Draft.is_counted(self, index: Index) -> Bool {
  @selection.is_counted(index)
    and @match_count == index.rows.count(row => meets_all(row, @selection.terms))
}

pub spec fn Draft.is_priced(self, index: Index, least_costs: [Int]) -> Bool {
  @fit_cost == fit_cost_of(@clauses, @position)
    and @rarity_cost == rarity_of(@selection.terms, index)
    and @position < least_costs.size
    and @cost == @fit_cost + @rarity_cost + least_costs[@position]
}

// Whether it's an earlier draft with one more leftover, or one of these clauses.
pub spec fn Draft.follows(
  self,
  earlier: Draft,
  starting: [Frozen<Clause>],
  schema: Schema,
) -> Bool {
  (@position == earlier.position + 1 and @clauses == earlier.clauses) or any clause in starting {
    @position == clause.end
      and @clauses == earlier.clauses + [clause]
      and @selection.terms == with_term(earlier.selection.terms, clause.term, schema)
  }
}

// Whether `drafts` has each wanted way of going on from this one, or another that's as good.
pub spec fn Draft.is_extended(
  self,
  drafts: [Draft],
  starting: [Frozen<Clause>],
  not_words: [Bool],
  schema: Schema,
  index: Index,
  needs_matches: Bool,
) -> Bool {
  @is_left_over(drafts, not_words) and every clause in starting {
    terms = with_term(@selection.terms, clause.term, schema)
    if (clause.term.is_excluded or not @is_blocked) and is_wanted(terms, index, needs_matches) {
      blocked = is_blocked([clause], clause.end, not_words)
      reaches(drafts, clause.end, blocked, terms, @fit_cost + clause.price)
    }
  }
}

spec fn Draft.is_left_over(self, drafts: [Draft], not_words: [Bool]) -> Bool {
  blocked = is_blocked([], @position + 1, not_words)
  reaches(drafts, @position + 1, blocked, @selection.terms, @fit_cost + 3000)
}

pub spec fn is_wanted(terms: [Term], index: Index, needs_matches: Bool) -> Bool {
  is_possible(terms) and (index.has_match(terms) or not needs_matches)
}

// Whether one of the drafts got to this position with these terms, and has cost no more.
pub spec fn reaches(
  drafts: [Draft],
  position: Int,
  blocked: Bool,
  terms: [Term],
  fit_cost: Int,
) -> Bool {
  any draft in drafts {
    draft.position == position
      and draft.is_blocked == blocked
      and draft.selection.terms == terms
      and draft.fit_cost <= fit_cost
  }
}

pub spec fn Draft.is_as_good(self, other: Draft) -> Bool {
  is_no_worse(@match_count > 0, @cost, other.match_count > 0, other.cost)
}
