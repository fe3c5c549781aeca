// What follows for a reading from the division that it tells.

part of reading

spec fn uses_of(token: Int, positions: [Size]) -> Int {
  positions.count(position => position == token)
}

spec fn spans_at(token: Int, spans: [Span]) -> Int {
  spans.count(span => span.first_token <= token < span.end_token)
}

spec fn meanings_at(token: Int, meanings: [Frozen<Meaning>]) -> Int {
  meanings.count(meaning => meaning.first <= token < meaning.end)
}

pub proof fn filter_is_allowed(found: Reading, division: [Frozen<Clause>], schema: Schema) {
  require tells(found, division, schema)
  claim schema.allows(found.filter)

  ranking.terms_are_its_filter(division, schema)
}

pub proof fn filter_follows(found: Reading, division: [Frozen<Clause>], schema: Schema) {
  require tells(found, division, schema), schema.are_known(terms_of(division, schema))
  require every clause in division { clauses.unites(clause.term, clause.meanings) }
  claim every condition in found.filter {
    not condition.values.is_empty() and every value in condition.values {
      any span in found.spans { span.condition.value == condition and span.values.has(value) }
    }
  }

  ranking.terms_are_its_filter(division, schema)
  terms = terms_of(division, schema)

  prove every term in terms {
    every value in term.values {
      any span in found.spans {
        schema.is_named(term, span.condition) and span.values.has(schema.text_of(value))
      }
    }
  } by {
    prove every clause in division {
      if schema.is_part_of(clause.term, term) {
        any span in found.spans {
          schema.is_named(term, span.condition) and span.values.has(schema.text_of(value))
        }
      }
    } by {
      prove any meaning in clause.meanings { meaning.values.has(value) }
    }
  }
}

// If a span that starts a required clause follows a not word, the clause before it ends there, with
// a longer span. Any other span follows a longer one or an "or".
pub proof fn not_words_are_heeded(
  found: Reading,
  division: [Frozen<Clause>],
  words: [Word],
  or_words: [Bool],
  not_words: [Bool],
  schema: Schema,
) {
  require tells(found, division, schema), ranking.heeds_not_words(division, not_words)
  require are_in_order(division, words.size)
  require every clause in division {
    clause.is_well_formed(or_words, not_words) and clause.is_laid_out()
  }

  require not_words.size == words.size and or_words.size == words.size
  require every at in 0..words.size {
    not_words[at] == is_not_word(words, at) and not (not_words[at] and or_words[at])
  }

  claim requires_nothing_after_not(found, words)

  prove every clause in division {
    every meaning in clause.meanings {
      any span in found.spans {
        span.first_token == meaning.first and span.end_token == meaning.end
      }
    }
  }

  prove every place, clause in division {
    every at, meaning in clause.meanings {
      if meaning.first > 0 and not_words[meaning.first - 1] and not clause.term.is_excluded {
        any span in found.spans {
          span.first_token + 1 < span.end_token and span.end_token == meaning.first
        }
      }
    }
  } by {
    if at > 0 {
      prove clause.meanings[at - 1].end == meaning.first
    } else {
      earlier = division[place - 1].meanings
      prove earlier[earlier.size - 1].end == meaning.first
    }
  }
}
