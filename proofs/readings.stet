// Lemmas that carry facts about the index's rows over to the caller's records, and facts about
// drafts over to readings.

part of readings

proof fn values_are_held(catalog: Catalog, terms: [Term], filter: [Condition]) {
  require catalog.schema.encodes_filter(terms, filter)
  claim catalog.has_values(filter)
}

// The rows that meet a filter's terms are those of the records that match it.
proof fn rows_agree(catalog: Catalog, terms: [Term], filter: [Condition]) {
  require catalog.schema.encodes_filter(terms, filter)
  claim every at, row in catalog.index.rows {
    meets_all(row, terms) == is_match(catalog.records[at], filter)
  } by {
    schema.row_agrees(catalog.schema, row, catalog.records[at], terms, filter)
  }

  claim catalog.index.rows.count(row => meets_all(row, terms)) == catalog.count_matches(filter) by {
    counts_agree(catalog.index.rows, terms, catalog.records, filter)
  }
}

proof fn counts_agree(
  rows: [List<ValueId>],
  terms: [Term],
  records: [List<(Text, Text)>],
  filter: [Condition],
) {
  require rows.size == records.size
  require every at, row in rows { meets_all(row, terms) == is_match(records[at], filter) }
  claim rows.count(row => meets_all(row, terms))
    == records.count(record => is_match(record, filter))

  if rows.size > 0 {
    counts_agree(rows[..rows.size - 1], terms, records[..rows.size - 1], filter)
  }
}

proof fn readings_leave_no_room(
  catalog: Catalog,
  best: [Draft],
  readings: [Reading],
  limit: Int,
  rival: [Frozen<Clause>],
  token_count: Int,
) {
  require search.leaves_no_room(best, limit, rival, token_count, catalog.schema, catalog.index),
    readings.size == best.size
  require every at, draft in best {
    readings[at].cost == draft.cost
      and readings[at].match_count == draft.match_count
      and catalog.schema.encodes_filter(draft.selection.terms, readings[at].filter)
  }

  claim catalog.leaves_no_room(readings, limit, rival, token_count)
}
