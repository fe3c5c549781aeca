// Lemmas that carry facts about the index's rows over to the caller's records, and facts about
// drafts over to readings.

part of readings

proof fn values_are_held(catalog: Catalog, values: [ValueId], filter: [Condition]) {
  require catalog.schema.encodes_filter(values, filter)
  claim catalog.has_values(filter)

  prove every value in values { catalog.index.is_held(value) }
}

// The rows that hold a filter's values are those of the records that match it.
proof fn rows_agree(catalog: Catalog, values: [ValueId], filter: [Condition]) {
  require catalog.schema.encodes_filter(values, filter)
  claim every at, row in catalog.index.rows {
    holds_all(row, values) == is_match(catalog.records[at], filter)
  } by {
    schema.row_agrees(catalog.schema, row, catalog.records[at], values, filter)
  }

  claim catalog.index.rows.count(row => holds_all(row, values))
      == catalog.count_matches(filter) by {
    counts_agree(catalog.index.rows, values, catalog.records, filter)
  }
}

proof fn counts_agree(
  rows: [List<ValueId>],
  values: [ValueId],
  records: [List<(Text, Text)>],
  filter: [Condition],
) {
  require rows.size == records.size
  require every at, row in rows { holds_all(row, values) == is_match(records[at], filter) }
  claim rows.count(row => holds_all(row, values))
    == records.count(record => is_match(record, filter))

  if rows.size > 0 {
    counts_agree(rows[..rows.size - 1], values, records[..rows.size - 1], filter)
  }
}

proof fn search_sees_rival(
  catalog: Catalog,
  words: [Word],
  mentions: [List<Mention>],
  rival: [Mention],
) {
  require catalog.is_way_to_read(rival, words), mentions.size == words.size
  require every first, starting in mentions {
    every mention in starting {
      mention.first == first and catalog.phrases.is_spelled(mention, words)
    }
  }

  require every mention: Mention {
    if catalog.phrases.is_spelled(mention, words) {
      phrases.has_as_close(mentions[mention.first], mention)
    }
  }

  claim search.is_rival(rival, mentions, catalog.schema)
}

proof fn readings_leave_no_room(
  catalog: Catalog,
  best: [Draft],
  readings: [Reading],
  limit: Int,
  rival: [Mention],
  token_count: Int,
) {
  require search.leaves_no_room(best, limit, rival, token_count, catalog.index),
    readings.size == best.size
  require every at, draft in best {
    readings[at].cost == draft.cost
      and readings[at].match_count == draft.match_count
      and catalog.schema.encodes_filter(draft.selection.values, readings[at].filter)
  }

  claim catalog.leaves_no_room(readings, limit, rival, token_count)
}
