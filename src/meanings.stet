// Turns a query's mentions into what its spans may stand for.

import ./index { FieldId, ValueId, ascending, is_ascending }
import ./phrases { Mention, Phrases }
import ./schema { Schema }
import ./words { Word }

// A span, in numbers. The tokens from `first` up to but not including `end` stand for these values,
// which are in ascending order.
pub data Meaning {
  first: Size,
  end: Size,
  field: FieldId,
  values: Frozen<List<ValueId>>,
  edits: Size,
  loose_words: Size,
  is_partial: Bool,
}

// What the mentions of one partial span have in common.
data Fit { first: Size, end: Size, field: FieldId, edits: Size, loose_words: Size }

// Returns, for each of a query's words, the meanings that start there.
pub fn meanings_of(words: [Word], phrases: Phrases, schema: Schema) -> List<List<Meaning>> {
  claim result.size == words.size
  claim every first, starting in result {
    every meaning: Meaning {
      starting.has(meaning) == (meaning.first == first and meaning.is_meant(words, phrases, schema))
    }
  }

  query = phrases.look_up(words)
  List.filled_by(words.size, first => gather(phrases.mentions_at(query, first), schema))
}

// Returns a meaning for each value that's mentioned whole, and one for each set of values that fit
// alike, if one of them is mentioned in part.
fn gather(mentions: [Mention], schema: Schema) -> List<Meaning> {
  var meanings = List<Meaning>()
  for mention in mentions {
    if not mention.is_partial {
      meanings.push(fit_of(mention, schema).meaning([mention.value], is_partial: false))
    }
  }

  for fit, alike in mentions.group_by(mention => fit_of(mention, schema)) {
    if alike.any(mention => mention.is_partial) and alike.any(mention => mention.has_third) {
      meanings.push(fit.meaning(ascending(alike.map(mention => mention.value)), is_partial: true))
    }
  }

  meanings
}

fn fit_of(mention: Mention, schema: Schema) -> Fit {
  Fit {
    first: mention.first,
    end: mention.end,
    field: schema.field_of(mention.value),
    edits: mention.edits,
    loose_words: mention.loose_words,
  }
}

fn Fit.meaning(self, take values: List<ValueId>, is_partial: Bool) -> Meaning {
  Meaning {
    first: @first,
    end: @end,
    field: @field,
    values: Frozen.of(values),
    edits: @edits,
    loose_words: @loose_words,
    is_partial,
  }
}

// The claims above are written in these terms.

// Whether it's a span that the typed words allow.
pub spec fn Meaning.is_meant(self, words: [Word], phrases: Phrases, schema: Schema) -> Bool {
  opaque

  if not @is_partial {
    return any mention: Mention {
      phrases.is_closest(mention, words)
        and @fits_like(mention, schema)
        and not mention.is_partial
        and @values.value == [mention.value]
    }
  }

  is_ascending(@values)
    and (every value: ValueId {
      @values.has(value) == any mention: Mention {
        phrases.is_closest(mention, words)
          and @fits_like(mention, schema)
          and mention.value == value
      }
    })
    and (any mention: Mention {
      phrases.is_closest(mention, words) and @fits_like(mention, schema) and mention.is_partial
    })
    and any mention: Mention {
      phrases.is_closest(mention, words) and @fits_like(mention, schema) and mention.has_third
    }
}

pub spec fn Meaning.fits_like(self, mention: Mention, schema: Schema) -> Bool {
  mention.first == @first
    and mention.end == @end
    and schema.is_of(mention.value, @field)
    and mention.edits == @edits
    and mention.loose_words == @loose_words
}
