// Turns a query's mentions into what its spans may stand for.

part proofs/meanings

import ./ascending_lists { ascending, is_ascending, same_members_ascending }
import ./index { FieldId, ValueId }
import ./phrases { Mention, Phrases, are_unbeaten, is_outdone }
import ./respacing { Respacing, is_respaced, respacings_at }
import ./schema { Schema }
import ./words { Word }

// A span, in numbers. The tokens from `first` up to but not including `end` stand for these values,
// which are in ascending order.
pub data Meaning {
  first: Size,
  end: Size,
  field: FieldId,
  values: Frozen<List<ValueId>>,
  edits: Size,
  loose_words: Size,
  is_partial: Bool,
  is_respaced: Bool,
}

// What the mentions of one partial span have in common.
data Fit { first: Size, end: Size, field: FieldId, edits: Size, loose_words: Size }

// Returns, for each of a query's words, the meanings that start there.
pub fn meanings_of(words: [Word], phrases: Phrases, schema: Schema) -> List<List<Meaning>> {
  proved require phrases.values.size == schema.value_count()
  claim result.size == words.size
  claim every first, starting in result { lists_meanings(starting, first, words, phrases, schema) }

  query = phrases.look_up(words)
  var meanings = List<List<Meaning>>()
  for first in 0..words.size {
    invariant meanings.size == first and every done, starting in meanings {
      lists_meanings(starting, done, words, phrases, schema)
    }

    mentions = phrases.mentions_at(query, first)
    proof just_the_closest(mentions, first, words, phrases)
    respacings = respacings_at(phrases, words, first)
    starting = gather(mentions, schema) + respaced(respacings, schema)
    prove every meaning: Meaning {
      starting.has(meaning) == (meaning.first == first and meaning.is_meant(words, phrases, schema))
    } by {
      gathers_what_is_meant(meaning, mentions, first, words, phrases, schema)
    }

    meanings.push(starting)
  }

  meanings
}

fn gather(mentions: [Mention], schema: Schema) -> List<Meaning> {
  proved require every mention in mentions { mention.value < schema.value_count() }
  claim every meaning: Meaning { result.has(meaning) == meaning.is_among(mentions, schema) }

  wholes(mentions, schema) + partials(mentions, schema)
}

fn wholes(mentions: [Mention], schema: Schema) -> List<Meaning> {
  claim every meaning: Meaning {
    result.has(meaning) == (not meaning.is_partial and meaning.is_among(mentions, schema))
  }

  var meanings = List<Meaning>()
  for mention in mentions {
    if not mention.is_partial {
      meanings.push(fit_of(mention, schema).meaning([mention.value], is_partial: false))
    }
  }

  meanings
}

// Returns a meaning for each set of values that fit alike, if one is mentioned in part and one has
// a third of its letters covered.
fn partials(mentions: [Mention], schema: Schema) -> List<Meaning> {
  proved require every mention in mentions { mention.value < schema.value_count() }
  claim every meaning: Meaning {
    result.has(meaning) == (meaning.is_partial and meaning.is_among(mentions, schema))
  }

  var meanings = List<Meaning>()
  groups = mentions.group_by(mention => fit_of(mention, schema))
  for fit, alike in groups {
    invariant every meaning: Meaning {
      meanings.has(meaning)
        == (meaning.is_partial
          and meaning.is_among(mentions, schema)
          and not _rest.has(meaning.fit()))
    }

    prove fit.has_just(alike, mentions, schema)

    if alike.any(mention => mention.is_partial) and alike.any(mention => mention.has_third) {
      added = fit.meaning(ascending(alike.map(mention => mention.value)), is_partial: true)
      prove every mention in alike { added.values.has(mention.value) }
      proof is_the_only_one(added, alike, mentions, schema)
      meanings.push(added)
    }
  }

  meanings
}

fn fit_of(mention: Mention, schema: Schema) -> Fit {
  Fit {
    first: mention.first,
    end: mention.end,
    field: schema.field_of(mention.value),
    edits: mention.edits,
    loose_words: mention.loose_words,
  }
}

fn Fit.meaning(self, take values: List<ValueId>, is_partial: Bool) -> Meaning {
  Meaning {
    first: @first,
    end: @end,
    field: @field,
    values: Frozen.of(values),
    edits: @edits,
    loose_words: @loose_words,
    is_partial,
    is_respaced: false,
  }
}

fn respaced(respacings: [Respacing], schema: Schema) -> List<Meaning> {
  proved require every respacing in respacings { respacing.value < schema.value_count() }
  claim every meaning: Meaning {
    result.has(meaning)
      == (meaning.is_respaced and any each in respacings { meaning.stands_for(each, schema) })
  }

  respacings.map(respacing => Meaning {
    first: respacing.first,
    end: respacing.end,
    field: schema.field_of(respacing.value),
    values: Frozen.of([respacing.value]),
    edits: 0,
    loose_words: respacing.loose_words,
    is_partial: false,
    is_respaced: true,
  })
}

// The claims above are written in these terms.

pub spec fn lists_meanings(
  starting: [Meaning],
  first: Int,
  words: [Word],
  phrases: Phrases,
  schema: Schema,
) -> Bool {
  every meaning: Meaning {
    starting.has(meaning) == (meaning.first == first and meaning.is_meant(words, phrases, schema))
  }
}

// Whether it's a span that the typed words allow.
pub spec fn Meaning.is_meant(self, words: [Word], phrases: Phrases, schema: Schema) -> Bool {
  opaque

  if @is_respaced {
    return any respacing: Respacing {
      is_respaced(phrases, respacing, words) and @stands_for(respacing, schema)
    }
  }

  if not @is_partial {
    return any mention: Mention {
      phrases.is_closest(mention, words)
        and @fits_like(mention, schema)
        and not mention.is_partial
        and @values.value == [mention.value]
    }
  }

  is_ascending(@values)
    and (every value: ValueId {
      @values.has(value) == any mention: Mention {
        phrases.is_closest(mention, words)
          and @fits_like(mention, schema)
          and mention.value == value
      }
    })
    and (any mention: Mention {
      phrases.is_closest(mention, words) and @fits_like(mention, schema) and mention.is_partial
    })
    and any mention: Mention {
      phrases.is_closest(mention, words) and @fits_like(mention, schema) and mention.has_third
    }
}

pub spec fn Meaning.stands_for(self, respacing: Respacing, schema: Schema) -> Bool {
  respacing.first == @first
    and respacing.end == @end
    and @values.value == [respacing.value]
    and schema.is_of(respacing.value, @field)
    and @edits == 0
    and respacing.loose_words == @loose_words
    and not @is_partial
}

pub spec fn Meaning.fits_like(self, mention: Mention, schema: Schema) -> Bool {
  mention.first == @first
    and mention.end == @end
    and schema.is_of(mention.value, @field)
    and mention.edits == @edits
    and mention.loose_words == @loose_words
}
