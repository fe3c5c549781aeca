// Turns a query's mentions into what its spans may stand for.

import ./index { FieldId, ValueId }
import ./phrases { Mention, Phrases }
import ./schema { Schema }
import ./words { Word }

// A span, in numbers. The tokens from `first` up to but not including `end` stand for these values,
// which are in ascending order.
pub data Meaning {
  first: Size,
  end: Size,
  field: FieldId,
  values: Frozen<List<ValueId>>,
  edits: Size,
  loose_words: Size,
  is_partial: Bool,
}

// Returns, for each of a query's words, the meanings that start there.
pub fn meanings_of(words: [Word], phrases: Phrases, schema: Schema) -> List<List<Meaning>> {
  claim result.size == words.size
  claim every first, starting in result {
    every meaning: Meaning {
      starting.has(meaning) == (meaning.first == first and meaning.is_meant(words, phrases, schema))
    }
  }

  phrases.mentions(words).map(starting => starting.map(mention => meaning_of(mention, schema)))
}

fn meaning_of(mention: Mention, schema: Schema) -> Meaning {
  Meaning {
    first: mention.first,
    end: mention.end,
    field: schema.field_of(mention.value),
    values: Frozen.of([mention.value]),
    edits: mention.edits,
    loose_words: mention.loose_words,
    is_partial: mention.is_partial,
  }
}

// The claims above are written in these terms.

pub spec fn Meaning.is_meant(self, words: [Word], phrases: Phrases, schema: Schema) -> Bool {
  any mention: Mention {
    phrases.is_spelled(mention, words) and self == meaning_of(mention, schema)
  }
}
