// What a caller is told about a query, in names and not numbers.

import ./phrases { Mention }
import ./schema { Condition, Schema }
import ./search { Draft }
import ./tokens { Token }

// A run of the query's tokens, and the value that it was read as.
pub data Span {
  condition: Condition,
  first_token: Size,
  end_token: Size,   // The position just past its last token.
  start: Size,       // The offset in the query of its first byte.
  end: Size,         // The offset just past its last byte.
  edits: Size,       // How many slips of spelling were corrected.
  is_partial: Bool,  // Whether it has only some of the value's words.
}

// One way to understand a query.
pub data Reading {
  filter: List<Condition>,  // A record has to meet them all. None is listed twice.
  match_count: Size,
  spans: List<Span>,      // These are in the query's order. Several may stand for one condition.
  leftovers: List<Size>,  // The positions of the tokens that are in no span.
  cost: Int,              // Lower is better. It's only comparable among the readings of one query.
}

pub fn describe(draft: Draft, tokens: [Token], schema: Schema) -> Reading {
  var values = List<Size>()
  for mention in draft.mentions { values.push_unique(mention.value) }
  Reading {
    filter: values.map(value => schema.condition(value)),
    match_count: draft.match_count,
    spans: draft.mentions.map(mention => span_of(mention, tokens, schema)),
    leftovers: uncovered(draft.mentions, tokens.size),
    cost: draft.cost,
  }
}

fn span_of(mention: Mention, tokens: [Token], schema: Schema) -> Span {
  Span {
    condition: schema.condition(mention.value),
    first_token: mention.first,
    end_token: mention.end,
    start: tokens[mention.first].start,
    end: tokens[mention.end - 1].end,
    edits: mention.edits,
    is_partial: mention.is_partial,
  }
}

// Returns the positions that fall outside some mentions, which are in order and don't overlap.
fn uncovered(mentions: [Mention], token_count: Size) -> List<Size> {
  var positions = List<Size>(), done: Size = 0
  for mention in mentions {
    for position in done..mention.first { positions.push(position) }
    done = mention.end
  }

  for position in done..token_count { positions.push(position) }
  positions
}
