// Says what filter a division of a query makes and what it costs, as README.md does. A division is
// a list of clauses that share no token. These terms are only for claims. They test sizes because a
// proof's lists can be longer than any that a program can hold.

part proofs/ranking

import ./clauses { Clause }
import ./costs
import ./index { Index, Term, ValueId, holds_any, meets_all, meets_required }
import ./meanings { Meaning }
import ./schema { Schema }

pub spec fn cost_of(
  division: [Frozen<Clause>],
  token_count: Int,
  schema: Schema,
  index: Index,
) -> Int {
  fit_cost_of(division, token_count) + rarity_of(terms_of(division, schema), index)
}

// What the clauses and the leftovers cost.
pub spec fn fit_cost_of(division: [Frozen<Clause>], token_count: Int) -> Int {
  leftover_count = token_count - division.sum(clause => clause.end - clause.first)
  division.sum(clause => clause.price) + 3000 * leftover_count
}

pub spec fn price_of(meaning: Meaning) -> Int {
  100
    + 1000 * meaning.edits
    + 1000 * meaning.loose_words
    + 500 * Int(meaning.is_partial)
    + 500 * Int(meaning.is_respaced)
}

// The prover can't follow logarithms, so this is whatever the code works out for the true counts.
pub spec fn rarity_of(terms: [Term], index: Index) -> Int {
  opaque

  if terms.size > Size.max_items() { return 0 }
  frequencies = terms.map(term => Size(index.rows.count(row => holds_any(row, term.values))))
  required_count = index.rows.count(row => meets_required(row, terms))
  costs.filter_rarity(terms, frequencies, required_count, index.rows.size)
}

// The search's order rests on this, which is only tested, in costs.tests and selection.tests.
pub spec fn rarity_never_falls(schema: Schema, index: Index) -> Bool {
  opaque

  every terms: List<Term> {
    every added: Term {
      longer = with_term(terms, added, schema)
      if schema.are_known(terms)
          and schema.is_known(added)
          and is_possible(longer)
          and longer.size <= Size.max_items() {
        rarity_of(terms, index) <= rarity_of(longer, index)
      }
    }
  }
}

// Those with matches come first, and then the lower cost wins.
pub spec fn is_no_worse(
  has_matches: Bool,
  cost: Int,
  other_has_matches: Bool,
  other_cost: Int,
) -> Bool {
  if has_matches == other_has_matches { cost <= other_cost } else { has_matches }
}

pub spec fn are_in_order(division: [Frozen<Clause>], token_count: Int) -> Bool {
  every later, clause in division {
    clause.first < clause.end <= token_count
      and every earlier in 0..later { division[earlier].end <= clause.first }
  }
}

// Whether no span comes right after a not word that's left over, or that's a span by itself.
pub spec fn heeds_not_words(division: [Frozen<Clause>], not_words: [Bool]) -> Bool {
  every at, clause in division {
    clause.term.is_excluded or not is_blocked(division[..at], clause.first, not_words)
  }
}

// Whether the token at `position` follows a not word that a division of those before it leaves
// over, or makes a span of by itself.
pub spec fn is_blocked(division: [Frozen<Clause>], position: Int, not_words: [Bool]) -> Bool {
  if not (0 < position < not_words.size) { return false }
  if division.last() is some(last) and last.end == position {
    last.ends_with_not
  } else {
    not_words[position - 1]
  }
}

// The filter that a division makes.
pub spec fn terms_of(division: [Frozen<Clause>], schema: Schema) -> [Term] {
  claim result.size <= division.size

  last = division.last() else return []
  with_term(terms_of(division[..division.size - 1], schema), last.term, schema)
}

// If the added term is part of an earlier one, that keeps just the values that they share.
pub spec fn with_term(terms: [Term], added: Term, schema: Schema) -> [Term] {
  opaque

  claim result.size <= terms.size + 1

  at = terms.find_where(term => schema.is_part_of(added, term)) else return inserted(terms, added)
  values = terms[at].values.value.filter(value => added.values.has(value))
  if values.size >= terms[at].values.size { return terms }
  inserted(terms.without(at), Term { ..added, values: Frozen.of(values) })
}

pub spec fn inserted(terms: [Term], term: Term) -> [Term] {
  claim result.size == terms.size + 1
  claim every each: Term { result.has(each) == (each == term or terms.has(each)) }

  at = terms.find_where(each => term < each) else terms.size
  terms[..at] + [term] + terms[at..]
}

// This says what that comes to. Each clause is part of just one term, which has just the values
// that its clauses all share.
pub spec fn is_filter_of(terms: [Term], division: [Frozen<Clause>], schema: Schema) -> Bool {
  are_apart(terms, schema)
    and (every clause in division {
      any term in terms { schema.is_part_of(clause.term, term) }
    })
    and every term in terms { is_shared_by(term, division, schema) }
}

pub spec fn are_apart(terms: [Term], schema: Schema) -> Bool {
  every later in 0..terms.size {
    every earlier in 0..later { not schema.is_part_of(terms[earlier], terms[later]) }
  }
}

pub spec fn is_shared_by(term: Term, division: [Frozen<Clause>], schema: Schema) -> Bool {
  (any clause in division { schema.is_part_of(clause.term, term) }) and every value: ValueId {
    term.values.has(value) == every clause in division {
      not schema.is_part_of(clause.term, term) or clause.term.values.has(value)
    }
  }
}

// Whether each term has a value left.
pub spec fn is_possible(terms: [Term]) -> Bool {
  every term in terms { not term.values.is_empty() }
}
