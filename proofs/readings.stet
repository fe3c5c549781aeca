// Lemmas that carry facts about the index's rows over to the caller's records, and facts about
// drafts over to readings.

part of readings

// All that `interpret` claims of one reading, and how it follows its draft.
spec fn Catalog.is_account_of(
  self,
  found: Reading,
  draft: Draft,
  typed: [Token],
  words: [Word],
) -> Bool {
  found.cost == draft.cost
    and found.match_count == draft.match_count == @count_matches(found.filter)
    and @schema.encodes_filter(draft.selection.terms, found.filter)
    and @is_by_the_rules(found, words)
    and reading.requires_nothing_after_not(found, words)
    and found.uses_each_token_once(typed.size)
    and found.filter_follows_spans()
    and @schema.allows(found.filter)
    and @has_values(found.filter)
    and every span in found.spans { span.covers(typed) and spells_its_values(span, words) }
}

proof fn values_are_held(catalog: Catalog, terms: [Term], filter: [Condition]) {
  require catalog.schema.are_known(terms), catalog.schema.names_filter(terms, filter)
  claim catalog.has_values(filter)

  prove every term in terms {
    every value in term.values { catalog.index.is_held(value) }
  }
}

proof fn query_is_sound(catalog: Catalog, words: [Word], query: Query) {
  require query.meanings.size == query.or_words.size == query.not_words.size == words.size
  require every first, starting in query.meanings {
    lists_meanings(starting, first, words, catalog.phrases, catalog.schema)
  }

  claim query.is_sound()
  claim every meaning: Meaning {
    if meaning.is_meant(words, catalog.phrases, catalog.schema) {
      meaning.first < meaning.end <= words.size and is_ascending(meaning.values)
    }
  }
}

proof fn clause_is_placed(catalog: Catalog, clause: Clause, words: [Word]) {
  require words.size <= Size.max_items(), catalog.is_clause(clause, words)
  claim clause.is_laid_out() and clause.first < clause.end <= words.size
  claim catalog.schema.is_known(clause.term)

  prove every meaning in clause.meanings {
    meaning.first < meaning.end <= words.size
      and not meaning.values.is_empty()
      and every value in meaning.values { catalog.schema.is_of(value, meaning.field) }
  } by {
    meanings.is_placed(meaning, words, catalog.phrases, catalog.schema)
  }

  clauses.is_laid_out(clause, find_or_words(words), find_not_words(words))
  prove clause.term.values.has(clause.meanings[0].values[0])
}

proof fn clauses_are_placed(catalog: Catalog, words: [Word], found: [List<Frozen<Clause>>]) {
  require found.size == words.size <= Size.max_items()
  require every first, starting in found {
    every clause in starting { clause.first == first and catalog.is_clause(clause, words) }
  }

  claim search.are_placed(found, catalog.schema, catalog.index)

  prove every starting in found {
    every clause in starting {
      clause.first < clause.end <= words.size and catalog.schema.is_known(clause.term)
    }
  } by {
    clause_is_placed(catalog, clause, words)
  }
}

proof fn span_is_spelled(catalog: Catalog, span: Span, meaning: Meaning, words: [Word]) {
  require meaning.is_meant(words, catalog.phrases, catalog.schema)
  require reading.describes(span, meaning, catalog.schema)
  claim spells_its_values(span, words)

  size = span.end_token - span.first_token

  prove every at, value in meaning.values {
    every mention: Mention {
      if catalog.phrases.is_spelled(mention, words)
          and meaning.fits_like(mention, catalog.schema)
          and mention.value == value {
        reading.is_spelled(span, words, words_of(span.values[at]), mention.has_third)
          and mention.is_partial == (size < words_of(span.values[at]).size)
      }
    }
  }

  if span.is_partial {
    prove any at, _ in meaning.values { size < words_of(span.values[at]).size }
  }
}

// The rows that meet a filter's terms are those of the records that match it.
proof fn rows_agree(catalog: Catalog, terms: [Term], filter: [Condition]) {
  require catalog.schema.encodes_filter(terms, filter)
  claim every at, row in catalog.index.rows {
    meets_all(row, terms) == is_match(catalog.records[at], filter)
  } by {
    schema.row_agrees(catalog.schema, row, catalog.records[at], terms, filter)
  }

  claim catalog.index.rows.count(row => meets_all(row, terms)) == catalog.count_matches(filter) by {
    counts_agree(catalog.index.rows, terms, catalog.records, filter)
  }
}

proof fn counts_agree(
  rows: [List<ValueId>],
  terms: [Term],
  records: [List<(Text, Text)>],
  filter: [Condition],
) {
  require rows.size == records.size
  require every at, row in rows { meets_all(row, terms) == is_match(records[at], filter) }
  claim rows.count(row => meets_all(row, terms))
    == records.count(record => is_match(record, filter))

  if rows.size > 0 {
    counts_agree(rows[..rows.size - 1], terms, records[..rows.size - 1], filter)
  }
}

proof fn readings_leave_no_room(
  catalog: Catalog,
  best: [Draft],
  readings: [Reading],
  limit: Int,
  rival: [Frozen<Clause>],
  token_count: Int,
) {
  require search.leaves_no_room(best, limit, rival, token_count, catalog.schema, catalog.index),
    readings.size == best.size
  require every at, draft in best {
    readings[at].cost == draft.cost
      and readings[at].match_count == draft.match_count
      and catalog.schema.encodes_filter(draft.selection.terms, readings[at].filter)
  }

  claim catalog.leaves_no_room(readings, limit, rival, token_count)
}
