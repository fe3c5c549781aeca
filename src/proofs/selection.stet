// Why a selection's lists follow its terms.

part of selection

proof fn intersection_is_shared(values: [ValueId], earlier: Term, added: Term) {
  require is_ascending(earlier.values), is_intersection(values, earlier.values, added.values)
  claim values == shared(earlier, added).values.value
  claim (values.size == earlier.values.size)
    == every value in earlier.values { added.values.has(value) }

  same_members_ascending(values, shared(earlier, added).values)
}

// A term that was replaced makes no difference, since the one that narrows it asks for more.
proof fn one_more_to_meet(terms: [Term], added: Term, longer: [Term], index: Index) {
  require longer.has(added), every term in longer { term == added or terms.has(term) }
  require every term in terms { longer.has(term) or narrows(added, term) }
  claim every row in index.rows {
    meets_all(row, longer)
      == (meets_all(row, terms) and holds_any(row, added.values) != added.is_excluded)
  }

  claim every row in index.rows {
    meets_required(row, longer)
      == (meets_required(row, terms) and (added.is_excluded or holds_any(row, added.values)))
  }
}
