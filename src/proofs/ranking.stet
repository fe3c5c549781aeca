// What adding a term does to a filter.

part of ranking

// The values that two terms share.
pub spec fn shared(earlier: Term, added: Term) -> Term {
  Term { ..added, values: Frozen.of(earlier.values.value.filter(value => added.values.has(value))) }
}

// A term is inserted, or changes nothing, or else takes the place of one that has more values.
pub proof fn with_term_cases(terms: [Term], added: Term, schema: Schema) {
  claim if terms.find_where(term => schema.is_part_of(added, term)) is some(at) {
    if every value in terms[at].values { added.values.has(value) } {
      with_term(terms, added, schema) == terms
    } else {
      schema.merges(added)
        and with_term(terms, added, schema) == inserted(terms.without(at), shared(terms[at], added))
    }
  } else {
    with_term(terms, added, schema) == inserted(terms, added)
  }
}

pub proof fn only_narrows(terms: [Term], added: Term, schema: Schema) {
  spec longer = with_term(terms, added, schema)
  claim if is_possible(longer) { is_possible(terms) }
  claim every row: List<ValueId> {
    if meets_all(row, longer) { meets_all(row, terms) }
  }

  with_term_cases(terms, added, schema)
  prove every term in terms {
    longer.has(term) or any each in longer {
      not each.is_excluded
        and not term.is_excluded
        and every value in each.values { term.values.has(value) }
    }
  }
}

pub proof fn stays_known(terms: [Term], added: Term, schema: Schema) {
  require schema.are_known(terms), schema.is_known(added)
  claim if is_possible(with_term(terms, added, schema)) {
    schema.are_known(with_term(terms, added, schema))
  }

  with_term_cases(terms, added, schema)
}

pub proof fn terms_are_known(division: [Frozen<Clause>], schema: Schema) {
  require every clause in division { schema.is_known(clause.term) }
  require is_possible(terms_of(division, schema))
  claim schema.are_known(terms_of(division, schema))

  if division.last() is some(last) {
    shorter = division[..division.size - 1]
    only_narrows(terms_of(shorter, schema), last.term, schema)
    terms_are_known(shorter, schema)
    stays_known(terms_of(shorter, schema), last.term, schema)
  }
}

pub proof fn terms_are_its_filter(division: [Frozen<Clause>], schema: Schema) {
  claim is_filter_of(terms_of(division, schema), division, schema)

  if division.last() is some(last) {
    shorter = division[..division.size - 1]
    terms_are_its_filter(shorter, schema)
    stays_its_filter(terms_of(shorter, schema), shorter, last, schema)
  }
}

proof fn stays_its_filter(
  terms: [Term],
  division: [Frozen<Clause>],
  last: Frozen<Clause>,
  schema: Schema,
) {
  require is_filter_of(terms, division, schema)
  claim is_filter_of(with_term(terms, last.term, schema), division + [last], schema)

  with_term_cases(terms, last.term, schema)
  longer = division + [last]
  prove every term in terms {
    if not schema.is_part_of(last.term, term) { is_shared_by(term, longer, schema) }
  }

  if terms.find_where(term => schema.is_part_of(last.term, term)) is some(at) {
    others = terms.without(at)
    prove every term in others { terms.has(term) and not schema.is_part_of(last.term, term) }
    prove every term in terms { term == terms[at] or others.has(term) }
    if every value in terms[at].values { last.term.values.has(value) } {} else {
      term = shared(terms[at], last.term)
      prove is_shared_by(term, longer, schema)
      stay_apart(others, term, schema)
    }
  }
}

proof fn stay_apart(terms: [Term], added: Term, schema: Schema) {
  require are_apart(terms, schema), every term in terms { not schema.is_part_of(added, term) }
  claim are_apart(inserted(terms, added), schema)
}

pub proof fn adds_rarity(terms: [Term], added: Term, schema: Schema, index: Index) {
  spec longer = with_term(terms, added, schema)

  require rarity_never_falls(schema, index), schema.are_known(terms), schema.is_known(added)
  require is_possible(longer), terms.size <= Size.max_items(), longer.size <= Size.max_items()

  claim rarity_of(terms, index) <= rarity_of(longer, index)
}
