// What a caller is told about a query, in names and not numbers.

part proofs/reading

import ./clauses { Clause }
import ./drafts { Draft }
import ./index { Term }
import ./meanings { Meaning }
import ./ranking { are_in_order, terms_of }
import ./schema { Condition, Schema }
import ./spelling { is_not_word, respaces, spells }
import ./tokens { Token }
import ./words { Word }

// A run of the query's tokens, and the values that it was read as.
pub data Span {
  values: List<Text>,

  // The one in the filter that it's part of. A long list's spans share theirs, as it may be large.
  condition: Frozen<Condition>,

  first_token: Size,
  end_token: Size,    // The position just past its last token.
  start: Size,        // The offset in the query of its first byte.
  end: Size,          // The offset just past its last byte.
  edits: Size,        // How many slips of spelling were corrected.
  loose_words: Size,  // How many of its words have accents or signs that don't fit its values'.
  is_partial: Bool,   // Whether it has only some of the words of one of its values.
  is_respaced: Bool,  // Whether it's all of its value, with the spaces in other places.
}

// One way to understand a query.
pub data Reading {
  filter: List<Condition>,  // A record has to meet them all. None is listed twice.
  match_count: Size,
  spans: List<Span>,      // These are in the query's order. Several may be part of one condition.
  operators: List<Size>,  // The positions of the tokens that join or exclude.
  leftovers: List<Size>,  // The positions of the tokens that aren't used.
  cost: Int,              // Lower is better. It's only comparable among the readings of one query.
}

pub fn describe(draft: Draft, tokens: [Token], schema: Schema) -> Reading {
  proved require are_in_order(draft.clauses, tokens.size), schema.are_known(draft.selection.terms)
  proved require draft.selection.terms == terms_of(draft.clauses, schema)
  proved require every clause in draft.clauses { clause.is_laid_out() }
  claim result.uses_each_token_once(tokens.size) and tells(result, draft.clauses, schema)
  claim result.match_count == draft.match_count and result.cost == draft.cost
  claim every span in result.spans {
    span.covers(tokens) and result.filter.has(span.condition.value)
  }

  terms = draft.selection.terms
  conditions = terms.map(term => Frozen.of(schema.condition(term)))
  var order = List<Size>(), spans = List<Span>()
  var operators = List<Size>(), leftovers = List<Size>(), done: Size = 0
  for count, clause in draft.clauses {
    invariant done == if count == 0 { 0 } else { draft.clauses[count - 1].end }

    invariant every position in leftovers {
      position < done and not is_inside(position, draft.clauses)
    }

    invariant every at in order { at < terms.size }
    invariant every span in spans {
      span.covers(tokens) and any at in order { span.condition == conditions[at] }
    }

    invariant every told in draft.clauses[..count] { is_told(told, spans, terms, schema) }
    invariant every told in draft.clauses[..count] {
      any at in order { schema.is_part_of(told.term, terms[at]) }
    }

    at = terms.find_where(term => schema.is_part_of(clause.term, term))
      else panic("every clause is part of a term")
    order.push_unique(at)
    push_range(edit leftovers, done, clause.first)
    push_operators(edit operators, clause)
    added = spans_of(clause, conditions[at], tokens, schema)
    spans.append(added)
    done = clause.end
  }

  push_range(edit leftovers, done, tokens.size)
  filter = order.map(at => copy conditions[at].value)
  proof ranking.terms_are_its_filter(draft.clauses, schema)
  prove schema.names_filter(terms, filter)
  Reading { filter, match_count: draft.match_count, spans, operators, leftovers, cost: draft.cost }
}

// Adds the positions in a clause that are in none of its spans.
fn push_operators(edit positions: List<Size>, clause: Clause) {
  proved require clause.is_laid_out()
  claim every position in positions {
    clause.first <= position < clause.end or (old positions).has(position)
  }

  claim every token: Int {
    uses_of(token, positions) + meanings_at(token, clause.meanings)
      == uses_of(token, old positions) + Int(clause.first <= token < clause.end)
  }

  var done = clause.first
  for at, meaning in clause.meanings {
    invariant done == if at == 0 { clause.first } else { clause.meanings[at - 1].end }
    invariant every token: Int {
      uses_of(token, positions) + meanings_at(token, clause.meanings[..at])
        == uses_of(token, old positions) + Int(clause.first <= token < done)
    }

    push_range(edit positions, done, meaning.first)
    done = meaning.end
  }
}

fn spans_of(
  clause: Clause,
  condition: Frozen<Condition>,
  tokens: [Token],
  schema: Schema,
) -> List<Span> {
  proved require clause.is_laid_out()
  claim result.size == clause.meanings.size and every at, span in result {
    describes(span, clause.meanings[at], schema)
      and span.condition == condition
      and span.covers(tokens)
  }

  claim every token: Int {
    spans_at(token, result) == meanings_at(token, clause.meanings)
  }

  var spans = List<Span>()
  for count, meaning in clause.meanings {
    invariant spans.size == count and every at, span in spans {
      describes(span, clause.meanings[at], schema)
        and span.condition == condition
        and span.covers(tokens)
    }

    spans.push(span_of(meaning, condition, tokens, schema))
  }

  spans
}

fn span_of(
  meaning: Meaning,
  condition: Frozen<Condition>,
  tokens: [Token],
  schema: Schema,
) -> Span {
  Span {
    values: schema.texts_of(meaning.values),
    condition,
    first_token: meaning.first,
    end_token: meaning.end,
    start: tokens[meaning.first].start,
    end: tokens[meaning.end - 1].end,
    edits: meaning.edits,
    loose_words: meaning.loose_words,
    is_partial: meaning.is_partial,
    is_respaced: meaning.is_respaced,
  }
}

fn push_range(edit positions: List<Size>, start: Size, end: Size) {
  claim every position in positions { start <= position < end or (old positions).has(position) }
  claim every token: Int {
    positions.count(position => position == token)
      == (old positions).count(position => position == token) + Int(start <= token < end)
  }

  for next in start..end { positions.push(next) }
}

// The package's claims are written in these terms.

pub spec fn Reading.uses_each_token_once(self, token_count: Int) -> Bool {
  (every span in @spans { span.first_token < span.end_token <= token_count })
    and (every position in @operators { position < token_count })
    and (every position in @leftovers { position < token_count })
    and every token in 0..token_count {
      @leftovers.count(position => position == token)
          + @operators.count(position => position == token)
          + @spans.count(span => span.first_token <= token < span.end_token)
        == 1
    }
}

pub spec fn Reading.filter_follows_spans(self) -> Bool {
  (every span in @spans { @filter.has(span.condition.value) }) and every condition in @filter {
    not condition.values.is_empty() and every value in condition.values {
      any span in @spans { span.condition.value == condition and span.values.has(value) }
    }
  }
}

// Whether the word after each not word is only ever excluded, unless the not word is in a span with
// another word.
pub spec fn requires_nothing_after_not(found: Reading, words: [Word]) -> Bool {
  every at in 0..words.size {
    if is_not_word(words, at) and not found.spans.any(span => {
      span.first_token <= at < span.end_token and span.end_token - span.first_token > 1
    }) {
      every span in found.spans {
        if span.first_token <= at + 1 < span.end_token { span.condition.is_excluded }
      }
    }
  }
}

// Whether a span's bytes run from the start of its first token to the end of its last.
pub spec fn Span.covers(self, tokens: [Token]) -> Bool {
  @first_token < @end_token <= tokens.size
    and @start == tokens[@first_token].start
    and @end == tokens[@end_token - 1].end
}

// Whether a reading's spans, operators, leftovers and filter are just those of a division.
pub spec fn tells(found: Reading, division: [Frozen<Clause>], schema: Schema) -> Bool {
  terms = terms_of(division, schema)
  schema.names_filter(terms, found.filter)
    and (every span in found.spans { is_from(span, division, terms, schema) })
    and (every clause in division { is_told(clause, found.spans, terms, schema) })
    and (every position in found.operators { is_inside(position, division) })
    and every position in found.leftovers { not is_inside(position, division) }
}

pub spec fn is_from(span: Span, division: [Frozen<Clause>], terms: [Term], schema: Schema) -> Bool {
  any clause in division {
    belongs(span, clause, terms, schema)
      and any meaning in clause.meanings { describes(span, meaning, schema) }
  }
}

spec fn is_told(clause: Clause, spans: [Span], terms: [Term], schema: Schema) -> Bool {
  every meaning in clause.meanings {
    any span in spans {
      belongs(span, clause, terms, schema) and describes(span, meaning, schema)
    }
  }
}

// Whether a span's condition is the one that a clause is part of.
spec fn belongs(span: Span, clause: Clause, terms: [Term], schema: Schema) -> Bool {
  any term in terms {
    schema.is_part_of(clause.term, term) and schema.is_named(term, span.condition)
  }
}

spec fn is_inside(position: Int, division: [Frozen<Clause>]) -> Bool {
  any clause in division { clause.first <= position < clause.end }
}

pub spec fn describes(span: Span, meaning: Meaning, schema: Schema) -> Bool {
  schema.are_named(meaning.values, span.values)
    and span.first_token == meaning.first
    and span.end_token == meaning.end
    and span.edits == meaning.edits
    and span.loose_words == meaning.loose_words
    and span.is_partial == meaning.is_partial
    and span.is_respaced == meaning.is_respaced
}

// Whether a span's part of the typed words spells the words of a value, as the span says it does.
pub spec fn is_spelled(span: Span, typed: [Word], meant: [Word], has_third: Bool) -> Bool {
  span.first_token < span.end_token <= typed.size
    and spells(
      typed[span.first_token..span.end_token],
      meant,
      span.edits,
      span.loose_words,
      has_third,
    )
}

// Whether it's all of those words, divided differently, with the loose words that the span says.
pub spec fn is_respaced(span: Span, typed: [Word], meant: [Word]) -> Bool {
  span.first_token < span.end_token <= typed.size
    and respaces(typed[span.first_token..span.end_token], meant, span.loose_words)
}
