// Reads plain search words as the field values of your own records.

pub module

part proofs/readings

import ./src/ascending_lists { is_ascending }
import ./src/clauses { Clause, Query, chart_of }
import ./src/drafts { Draft }
import ./src/effort { Budget }
import ./src/index { Index, Term, ValueId, meets_all, size_is_count }
import ./src/meanings { Meaning, lists_meanings, meanings_of }
import ./src/operators { find_not_words, find_or_words }
import ./src/phrases { Mention, Phrases }
import ./src/ranking {
  are_in_order, cost_of, heeds_not_words, is_filter_of, is_no_worse, is_possible,
  rarity_never_falls, terms_of,
}
import ./src/reading
import ./src/schema { Schema, has_value, is_match }
import ./src/search
import ./src/tokens { tokenize }
import ./src/words { Word, words_of }

pub type Cardinality = schema.Cardinality
pub type Condition = schema.Condition
pub type Error = schema.Error
pub type Field = schema.Field
pub type Reading = reading.Reading
pub type Span = reading.Span
pub type Token = tokens.Token

pub type Limit = Size where it >= 1

pub data Interpretation {
  tokens: List<Token>,
  readings: List<Reading>,  // The best comes first. There's always at least one.

  // This is false if the search ran out of effort, so that a better reading may be missing. The
  // counts are exact either way.
  is_exhaustive: Bool,
}

// What has been learned from some records. They're numbered from 0, in the order they were added.
pub type Catalog {
  schema: Schema,
  index: Index,
  phrases: Phrases,

  // The records just as the caller gave them. Only proofs keep these, so they take no memory.
  records: ProofOnly<List<List<(Text, Text)>>> = proof_only([]),
}
  // The index holds just those records' values, and no other value is known.
  claim @records.size == @index.rows.size
  claim every at, record in @records { @schema.encodes(@index.rows[at], record) }
  claim every value in 0..@schema.value_count() { @index.is_held(value) }

  // Each value is found by its own words.
  claim @phrases.values.size == @schema.value_count()
  claim every value, words in @phrases.values { words == words_of(@schema.text_of(value)) }

// Returns a catalog with no records. It fails if two fields have the same name.
pub fn Catalog.new(fields: [Field]) -> Catalog fails Error {
  claim succeeds == fields.all_distinct(field => field.name)
  claim if succeeds { result.schema.fields == fields and result.records.is_empty() }

  Catalog { schema: Schema.new(fields), index: Index.new(), phrases: Phrases.new() }
}

// Learns a record from its (field, value) pairs, and returns its number. A record may leave out any
// field, and repeat a multi-valued one. A record that's refused changes nothing.
pub fn Catalog.add(edit self, record: [(Str, Str)]) -> ignorable Size fails Error {
  claim @schema.fields == old @schema.fields
  claim succeeds == (old @schema).accepts(record)
  claim if succeeds {
    result == (old @records).size and @records == old @records + [record]
  }

  claim if fails { identical(self, old self) }

  first_new = @schema.value_count()
  values = @schema.learn(record)
  for value in first_new..@schema.value_count() {
    invariant @phrases.values.size == value
    invariant every done, words in @phrases.values { words == words_of(@schema.text_of(done)) }

    @phrases.learn(value, words_of(@schema.text_of(value)))
  }

  @records = proof_only(@records + [record])
  @index.add(values)
}

// Returns the best readings of a query, each with a different filter. Those with matches come
// first. If no word is recognized, the only reading has an empty filter and leaves every token
// over.
//
// `effort` is about how many unfinished readings the search may extend. One that has many ways to
// go on, or many records to look at, counts as several. It limits how many lists are tried too.
// However small it is, each token lets at least one more than `max_readings` pass, so that the
// answer can be filled.
pub fn Catalog.interpret(
  self,
  query: Str,
  max_readings: Limit = 10,
  effort: Size = 300_000,
) -> Interpretation {
  // Each token is in exactly one span, or else is listed once as an operator or as left over.
  claim every found in result.readings { found.uses_each_token_once(result.tokens.size) }

  // The word after a not word never requires anything, unless the not word is in a span with
  // another word.
  claim every found in result.readings {
    reading.requires_nothing_after_not(found, words_of(query))
  }

  // A filter has just what its spans stand for.
  claim every found in result.readings { found.filter_follows_spans() }

  // Only a multi-valued field has two required conditions.
  claim every found in result.readings { @schema.allows(found.filter) }

  // A filter only asks for values that some record has.
  claim every found in result.readings { @has_values(found.filter) }

  // Each span points to words of the query that really spell its values.
  claim result.tokens == tokenize(query)
  claim every found in result.readings {
    every span in found.spans {
      span.covers(result.tokens) and spells_its_values(span, words_of(query))
    }
  }

  // Each count is what a scan of the caller's records would give.
  claim every found in result.readings { found.match_count == @count_matches(found.filter) }

  // Each reading is made of lone spans, lists and exclusions as the rules allow, and has the filter
  // and the cost that those make.
  claim every found in result.readings { @is_by_the_rules(found, words_of(query)) }

  // No reading without matches comes before one that has some.
  claim every later in 0..result.readings.size {
    every earlier in 0..later {
      result.readings[earlier].match_count > 0 or result.readings[later].match_count == 0
    }
  }

  // Otherwise the lower cost comes first.
  claim if rarity_never_falls(@schema, @index) {
    every later, b in result.readings {
      every a in result.readings[..later] {
        is_no_worse(a.match_count > 0, a.cost, b.match_count > 0, b.cost)
      }
    }
  }

  // No better reading is left out, unless the answer says that the search was cut short.
  claim if result.is_exhaustive and rarity_never_falls(@schema, @index) {
    every rival: List<Frozen<Clause>> {
      if not rival.is_empty() and @is_way_to_read(rival, words_of(query)) {
        @leaves_no_room(result.readings, max_readings, rival, result.tokens.size)
      }
    }
  }

  typed = tokenize(query)
  words = words_of(query)
  budget = Budget { limit: max_readings, effort }
  parsed = Query {
    meanings: meanings_of(words, @phrases, @schema),
    or_words: find_or_words(words),
    not_words: find_not_words(words),
  }

  proof query_is_sound(self, words, parsed)
  chart = chart_of(parsed, @index, budget)
  proof clauses_are_placed(self, words, chart.clauses)
  outcome = search.best_drafts(@schema, @index, chart.clauses, parsed.not_words, budget)
  is_exhaustive = chart.is_complete and outcome.is_exhaustive

  var readings = List<Reading>()
  for count, draft in outcome.drafts {
    invariant readings.size == count
      and every at, found in readings { @is_account_of(found, outcome.drafts[at], typed, words) }

    readings.push(@describe(draft, typed, words))
  }

  prove every rival: List<Frozen<Clause>> {
    if is_exhaustive
        and rarity_never_falls(@schema, @index)
        and not rival.is_empty()
        and @is_way_to_read(rival, words) {
      @leaves_no_room(readings, max_readings, rival, words.size)
    }
  } by {
    prove search.is_rival(rival, chart.clauses, parsed.not_words, @schema)
    readings_leave_no_room(self, outcome.drafts, readings, max_readings, rival, words.size)
  }

  Interpretation { tokens: typed, readings, is_exhaustive }
}

pub fn Catalog.record_count(self) -> Size {
  claim result == @records.size

  @index.rows.size
}

// Returns the numbers of the records that meet every condition, in ascending order. It fails if a
// condition names a field that the catalog doesn't have, but a value may be one that no record
// holds.
pub fn Catalog.matching(self, filter: [Condition]) -> List<Size> fails Error {
  claim succeeds == every condition in filter { @schema.has_field(condition.field) }
  claim if succeeds {
    is_ascending(result) and every number in result { number < @records.size }
  }

  claim if succeeds {
    every number, record in @records { result.has(number) == is_match(record, filter) }
  }

  // So it lists as many records as a reading with this filter counts.
  claim if succeeds { result.size == @count_matches(filter) }

  terms = @schema.terms_of(filter)
  numbers = @index.matching(terms)
  proof rows_agree(self, terms, filter)
  proof size_is_count(@index, numbers, row => meets_all(row, terms))
  numbers
}

fn Catalog.describe(self, draft: Draft, typed: [Token], words: [Word]) -> Reading {
  proved require every clause in draft.clauses { @is_clause(clause, words) }
  proved require draft.is_sound(find_not_words(words), @schema, @index),
    draft.position == typed.size,
    words.size == typed.size
  proved require draft.cost == cost_of(draft.clauses, typed.size, @schema, @index)
  claim @is_account_of(result, draft, typed, words)

  prove every clause in draft.clauses { clause.is_laid_out() } by {
    clause_is_placed(self, clause, words)
  }

  found = reading.describe(draft, typed, @schema)
  proof schema.names_are_encoded(@schema, draft.selection.terms, found.filter)
  proof reading.filter_is_allowed(found, draft.clauses, @schema)
  proof reading.filter_follows(found, draft.clauses, @schema)
  proof reading.not_words_are_heeded(
    found,
    draft.clauses,
    words,
    find_or_words(words),
    find_not_words(words),
    @schema,
  )
  proof ranking.terms_are_its_filter(draft.clauses, @schema)
  prove every clause in draft.clauses {
    every meaning in clause.meanings {
      every span in found.spans {
        if reading.describes(span, meaning, @schema) { spells_its_values(span, words) }
      }
    }
  } by {
    span_is_spelled(self, span, meaning, words)
  }

  proof rows_agree(self, draft.selection.terms, found.filter)
  proof values_are_held(self, draft.selection.terms, found.filter)
  found
}

// The claims above are written in these terms.

spec fn Catalog.count_matches(self, filter: [Condition]) -> Int {
  @records.count(record => is_match(record, filter))
}

spec fn Catalog.has_values(self, filter: [Condition]) -> Bool {
  every condition in filter {
    every value in condition.values {
      any record in @records { has_value(record, condition.field, value) }
    }
  }
}

// Whether a span's words spell each of its values, and cover a third of one of them. It has to be
// partial just if one has more words, and otherwise has only one. A respaced span has all of one
// value's letters, with no edits.
spec fn spells_its_values(span: Span, words: [Word]) -> Bool {
  if span.is_respaced {
    return span.values.size == 1
      and reading.is_respaced(span, words, words_of(span.values[0]))
      and span.edits == 0
      and not span.is_partial
  }

  size = span.end_token - span.first_token
  (every value in span.values {
    reading.is_spelled(span, words, words_of(value), has_third: true)
      or reading.is_spelled(span, words, words_of(value), has_third: false)
  })
    and (any value in span.values {
      reading.is_spelled(span, words, words_of(value), has_third: true)
    })
    and span.is_partial == (any value in span.values { size < words_of(value).size })
    and (span.is_partial or span.values.size == 1)
}

spec fn Catalog.is_by_the_rules(self, found: Reading, words: [Word]) -> Bool {
  opaque

  any division: List<Frozen<Clause>> {
    @is_way_to_read(division, words)
      and reading.tells(found, division, @schema)
      and is_filter_of(terms_of(division, @schema), division, @schema)
      and found.cost == cost_of(division, words.size, @schema, @index)
  }
}

// Whether a rival's clauses fit the query, share no word, heed its not words and don't clash.
spec fn Catalog.is_way_to_read(self, rival: [Frozen<Clause>], words: [Word]) -> Bool {
  are_in_order(rival, words.size)
    and heeds_not_words(rival, find_not_words(words))
    and is_possible(terms_of(rival, @schema))
    and every clause in rival { @is_clause(clause, words) }
}

spec fn Catalog.is_clause(self, clause: Clause, words: [Word]) -> Bool {
  clause.is_well_formed(find_or_words(words), find_not_words(words))
    and every meaning in clause.meanings { meaning.is_meant(words, @phrases, @schema) }
}

// Whether a rival's filter is in the answer at no greater cost, or else the answer is full of
// readings that are at least as good.
spec fn Catalog.leaves_no_room(
  self,
  readings: [Reading],
  max_readings: Int,
  rival: [Frozen<Clause>],
  token_count: Int,
) -> Bool {
  terms = terms_of(rival, @schema)
  cost = cost_of(rival, token_count, @schema, @index)
  (any found in readings {
    @schema.encodes_filter(terms, found.filter) and found.cost <= cost
  })
    or (readings.size == max_readings and every found in readings {
      is_no_worse(found.match_count > 0, found.cost, @index.has_match(terms), cost)
    })
}
