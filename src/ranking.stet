// Says what a division of a query costs, as README.md does. A division is a list of mentions that
// share no token. These terms are only for claims. They test sizes because a proof's lists can be
// longer than any that a program can hold.

import ./costs
import ./index { Index, ValueId, holds_all }
import ./phrases { Mention }

pub spec fn cost_of(division: [Mention], token_count: Int, index: Index) -> Int {
  fit_of(division, token_count) + rarity_of(values_of(division), index)
}

// What the spans and the leftovers cost.
pub spec fn fit_of(division: [Mention], token_count: Int) -> Int {
  leftover_count = token_count - division.sum(mention => mention.end - mention.first)
  division.sum(mention => price_of(mention)) + 3000 * leftover_count
}

pub spec fn price_of(mention: Mention) -> Int {
  100 + 1000 * mention.edits + 1000 * mention.loose_words + 500 * Int(mention.is_partial)
}

// The prover can't follow logarithms, so this is whatever the code works out for the true count.
pub spec fn rarity_of(values: [ValueId], index: Index) -> Int {
  opaque

  if values.size > Size.max_items() { return 0 }
  costs.filter_rarity(values, index.rows.count(row => holds_all(row, values)), index)
}

// The search's order rests on this, which is only tested, in costs.tests.
pub spec fn rarity_never_falls(index: Index) -> Bool {
  opaque

  every division: List<Mention> {
    if not division.is_empty() and division.all(mention => index.is_held(mention.value)) {
      rarity_of(values_of(division[..division.size - 1]), index)
        <= rarity_of(values_of(division), index)
    }
  }
}

// Those with matches come first, and then the lower cost wins.
pub spec fn is_no_worse(
  has_matches: Bool,
  cost: Int,
  other_has_matches: Bool,
  other_cost: Int,
) -> Bool {
  if has_matches == other_has_matches { cost <= other_cost } else { has_matches }
}

// The values that a division requires, each once and in ascending order.
pub spec fn values_of(division: [Mention]) -> [ValueId] {
  claim every value: ValueId {
    result.has(value) == division.any(mention => mention.value == value)
  }

  last = division.last() else return []
  with_value(values_of(division[..division.size - 1]), last.value)
}

pub spec fn with_value(values: [ValueId], value: ValueId) -> [ValueId] {
  claim every each: ValueId { result.has(each) == (each == value or values.has(each)) }

  if values.has(value) { return values }
  if values.size < Size.max_items() { (values + [value]).sorted() } else { values + [value] }
}

pub proof fn last_mention_adds_rarity(division: [Mention], index: Index) {
  require 0 < division.size <= Size.max_items()
  require every mention in division { index.is_held(mention.value) }
  claim if rarity_never_falls(index) {
    rarity_of(values_of(division[..division.size - 1]), index)
      <= rarity_of(values_of(division), index)
  }
}
