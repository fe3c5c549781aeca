// What a caller is told about a query, in names and not numbers.

import ./index { ValueId }
import ./phrases { Mention }
import ./schema { Condition, Schema }
import ./drafts { Draft, are_in_order }
import ./spelling { spells }
import ./tokens { Token }
import ./words { Word }

// A run of the query's tokens, and the values that it was read as.
pub data Span {
  values: List<Text>,
  condition: Condition,  // The one in the filter that it's part of.
  first_token: Size,
  end_token: Size,    // The position just past its last token.
  start: Size,        // The offset in the query of its first byte.
  end: Size,          // The offset just past its last byte.
  edits: Size,        // How many slips of spelling were corrected.
  loose_words: Size,  // How many of its words have accents or signs that don't fit the value's.
  is_partial: Bool,   // Whether it has only some of the value's words.
}

// One way to understand a query.
pub data Reading {
  filter: List<Condition>,  // A record has to meet them all. None is listed twice.
  match_count: Size,
  spans: List<Span>,      // These are in the query's order. Several may stand for one condition.
  leftovers: List<Size>,  // The positions of the tokens that are in no span.
  cost: Int,              // Lower is better. It's only comparable among the readings of one query.
}

pub fn describe(draft: Draft, tokens: [Token], schema: Schema) -> Reading {
  proved require draft.is_divided(), draft.position == tokens.size
  proved require schema.are_compatible(draft.selection.values)

  claim result.uses_each_token_once(tokens.size)
  claim result.filter_follows_spans()
  claim schema.allows(result.filter)
  claim result.match_count == draft.match_count
  claim result.cost == draft.cost and are_spans_of(result.spans, draft.mentions, schema)
  claim every span in result.spans { span.covers(tokens) }
  claim schema.encodes_filter(draft.selection.values, result.filter)

  Reading {
    filter: schema.filter(mentioned_values(draft.mentions)),
    match_count: draft.match_count,
    spans: draft.mentions.map(mention => span_of(mention, tokens, schema)),
    leftovers: uncovered(draft.mentions, tokens.size),
    cost: draft.cost,
  }
}

// Returns each value once, in the order in which they're first mentioned.
fn mentioned_values(mentions: [Mention]) -> List<ValueId> {
  claim every mention in mentions { result.has(mention.value) }
  claim every value in result {
    any mention in mentions { mention.value == value }
  }

  var values = List<ValueId>()
  for mention in mentions { values.push_unique(mention.value) }
  values
}

fn span_of(mention: Mention, tokens: [Token], schema: Schema) -> Span {
  Span {
    values: [schema.text_of(mention.value)],
    condition: schema.condition(mention.value),
    first_token: mention.first,
    end_token: mention.end,
    start: tokens[mention.first].start,
    end: tokens[mention.end - 1].end,
    edits: mention.edits,
    loose_words: mention.loose_words,
    is_partial: mention.is_partial,
  }
}

// Returns the positions that fall outside some mentions, which are in order and don't overlap.
fn uncovered(mentions: [Mention], token_count: Size) -> List<Size> {
  proved require are_in_order(mentions, token_count)
  claim every position in result { position < token_count }
  claim every token in 0..token_count {
    result.count(position => position == token)
        + mentions.count(mention => mention.first <= token < mention.end)
      == 1
  }

  var positions = List<Size>(), done: Size = 0
  for at, mention in mentions {
    invariant done == if at == 0 { 0 } else { mentions[at - 1].end }

    push_range(edit positions, done, mention.first)
    done = mention.end
  }

  push_range(edit positions, done, token_count)
  positions
}

fn push_range(edit positions: List<Size>, start: Size, end: Size) {
  claim every position in positions { position < end or (old positions).has(position) }
  claim every token: Int {
    positions.count(position => position == token)
      == (old positions).count(position => position == token) + Int(start <= token < end)
  }

  for next in start..end { positions.push(next) }
}

// The package's claims are written in these terms.

pub spec fn Reading.uses_each_token_once(self, token_count: Int) -> Bool {
  (every span in @spans { span.first_token < span.end_token <= token_count })
    and (every position in @leftovers { position < token_count })
    and every token in 0..token_count {
      @leftovers.count(position => position == token)
          + @spans.count(span => span.first_token <= token < span.end_token)
        == 1
    }
}

pub spec fn Reading.filter_follows_spans(self) -> Bool {
  (every span in @spans { @filter.has(span.condition) }) and every condition in @filter {
    any span in @spans { span.condition == condition }
  }
}

// Whether a span's bytes run from the start of its first token to the end of its last.
pub spec fn Span.covers(self, tokens: [Token]) -> Bool {
  @first_token < @end_token <= tokens.size
    and @start == tokens[@first_token].start
    and @end == tokens[@end_token - 1].end
}

pub spec fn are_spans_of(spans: [Span], division: [Mention], schema: Schema) -> Bool {
  spans.size == division.size and every at, span in spans { describes(span, division[at], schema) }
}

spec fn describes(span: Span, mention: Mention, schema: Schema) -> Bool {
  schema.is_named(mention.value, span.condition)
    and span.first_token == mention.first
    and span.end_token == mention.end
    and span.edits == mention.edits
    and span.loose_words == mention.loose_words
    and span.is_partial == mention.is_partial
}

// Whether a span's part of the typed words spells the words of its value, as the span says it does.
pub spec fn is_spelled(span: Span, typed: [Word], meant: [Word]) -> Bool {
  span.first_token < span.end_token <= typed.size
    and spells(typed[span.first_token..span.end_token], meant, span.edits, span.loose_words)
    and span.is_partial == (span.end_token - span.first_token < meant.size)
}
