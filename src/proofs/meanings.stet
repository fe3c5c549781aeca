// Why the meanings that are gathered from a list of mentions are just those that the words allow.

part of meanings

// This is `is_meant` for a span that isn't respaced, given the closest mentions.
spec fn Meaning.is_among(self, mentions: [Mention], schema: Schema) -> Bool {
  if @is_respaced { return false }
  if not @is_partial {
    return any mention in mentions {
      @fits_like(mention, schema) and not mention.is_partial and @values.value == [mention.value]
    }
  }

  is_ascending(@values)
    and (every value: ValueId {
      @values.has(value)
        == any mention in mentions { @fits_like(mention, schema) and mention.value == value }
    })
    and (any mention in mentions { @fits_like(mention, schema) and mention.is_partial })
    and any mention in mentions { @fits_like(mention, schema) and mention.has_third }
}

spec fn Meaning.fit(self) -> Fit {
  Fit { first: @first, end: @end, field: @field, edits: @edits, loose_words: @loose_words }
}

spec fn Fit.has_just(self, alike: [Mention], mentions: [Mention], schema: Schema) -> Bool {
  every mention: Mention {
    alike.has(mention)
      == (mentions.has(mention)
        and (mention.first, mention.end) == (@first, @end)
        and (mention.edits, mention.loose_words) == (@edits, @loose_words)
        and schema.is_of(mention.value, @field))
  }
}

proof fn is_the_only_one(added: Meaning, alike: [Mention], mentions: [Mention], schema: Schema) {
  require added.fit().has_just(alike, mentions, schema),
    added.is_partial,
    not added.is_respaced,
    is_ascending(added.values)
  require alike.any(mention => mention.is_partial), alike.any(mention => mention.has_third)
  require every mention in alike { added.values.has(mention.value) }
  require every value in added.values { alike.any(mention => mention.value == value) }
  claim added.is_among(mentions, schema)
  claim every other: Meaning {
    if other.is_partial and other.is_among(mentions, schema) and other.fit() == added.fit() {
      other == added
    }
  } by {
    same_members_ascending(other.values, added.values)
  }
}

spec fn lists_closest(mentions: [Mention], first: Int, words: [Word], phrases: Phrases) -> Bool {
  every mention: Mention {
    mentions.has(mention) == (mention.first == first and phrases.is_closest(mention, words))
  }
}

proof fn just_the_closest(mentions: [Mention], first: Int, words: [Word], phrases: Phrases) {
  require are_unbeaten(mentions)
  require every mention in mentions {
    mention.first == first and phrases.is_spelled(mention, words)
  }

  require every mention: Mention {
    if mention.first == first and phrases.is_spelled(mention, words) {
      is_outdone(mention, mentions)
    }
  }

  claim lists_closest(mentions, first, words, phrases)
}

proof fn gathers_what_is_meant(
  meaning: Meaning,
  mentions: [Mention],
  first: Int,
  words: [Word],
  phrases: Phrases,
  schema: Schema,
) {
  require lists_closest(mentions, first, words, phrases)
  claim meaning.is_among(mentions, schema)
    == (not meaning.is_respaced
      and meaning.first == first
      and meaning.is_meant(words, phrases, schema))
}

// What the rest of the search needs to know of a meaning.
pub proof fn is_placed(meaning: Meaning, words: [Word], phrases: Phrases, schema: Schema) {
  require meaning.is_meant(words, phrases, schema)
  claim meaning.first < meaning.end <= words.size
  claim not meaning.values.is_empty() and is_ascending(meaning.values)
  claim every value in meaning.values { schema.is_of(value, meaning.field) }

  // A partial span has the value of each mention that fits it, and there's at least one.
  prove every mention: Mention {
    if meaning.is_partial
        and phrases.is_closest(mention, words)
        and meaning.fits_like(mention, schema) {
      meaning.values.has(mention.value)
    }
  }
}
