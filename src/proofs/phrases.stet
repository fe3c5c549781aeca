// Why the mentions that are found by words' numbers are just those that the words spell.

part of phrases

spec fn are_numbered(words: [KnownWord], folded: [Word], known: [Text]) -> Bool {
  are_kept_as(folded, words)
    and every at, word in words { word.id < known.size and known[word.id] == folded[at].text }
}

spec fn Phrase.has_words(self, folded: [Word], known: [Text]) -> Bool {
  are_numbered(@words, folded, known) and @letter_count == @words.sum(word => word.letter_count)
}

spec fn lists_occurrences(occurrences: [List<Occurrence>], value: Int, words: [KnownWord]) -> Bool {
  every position, word in words {
    word.id < occurrences.size
      and any each in occurrences[word.id] { each.value == value and each.position == position }
  }
}

// These four are `is_spelled`, `spells_from`, `run_slips` and `loose_total`, in terms of numbers.

pub spec fn Phrases.offers(self, mention: Mention, query: [TypedWord]) -> Bool {
  mention.value < @phrases.size and any position in 0..@phrases[mention.value].words.size {
    @phrases[mention.value].offers(mention, position, query)
  }
}

spec fn Phrase.offers(self, mention: Mention, position: Int, query: [TypedWord]) -> Bool {
  size = mention.end - mention.first
  0 <= position < position + size <= @words.size
    and mention.end <= query.size
    and query[mention.first].spellings.has(@words[position].id)
    and @run_edits(position, query, mention.first, size) == mention.edits
    and @run_looseness(position, query, mention.first, size) == mention.loose_words
    and mention.has_third
      == (3 * @words[position..position + size].sum(word => word.letter_count) >= @letter_count)
    and mention.is_partial == (size < @words.size)
}

spec fn Phrase.run_edits(self, position: Int, query: [TypedWord], first: Int, size: Int) -> Int? {
  if size <= 0 { return 0 }
  earlier = try @run_edits(position, query, first, size - 1)
  word = try @words.get(position + size - 1)
  typed = try query.get(first + size - 1)
  earlier + (try typed.spellings.get(word.id))
}

spec fn Phrase.run_looseness(
  self,
  position: Int,
  query: [TypedWord],
  first: Int,
  size: Int,
) -> Int {
  if size <= 0 { return 0 }
  word = @words.get(position + size - 1) else return 0
  typed = query.get(first + size - 1) else return 0
  @run_looseness(position, query, first, size - 1) + Int(is_loose(typed.marks, word.marks()))
}

// Whether `mentions` has all that start at this word of the phrase and this token, or better ones.
spec fn Phrase.is_listed(
  self,
  mentions: [Mention],
  value: Int,
  position: Int,
  query: [TypedWord],
  first: Int,
) -> Bool {
  every mention: Mention {
    if mention.value == value and mention.first == first and @offers(mention, position, query) {
      is_outdone(mention, mentions)
    }
  }
}

proof fn broken_run_stays_broken(
  phrase: Phrase,
  position: Int,
  query: [TypedWord],
  first: Int,
  shorter: Int,
  size: Int,
) {
  decreases size - shorter
  require shorter <= size
  claim if phrase.run_edits(position, query, first, shorter) is none {
    phrase.run_edits(position, query, first, size) is none
  }

  if shorter < size {
    broken_run_stays_broken(phrase, position, query, first, shorter, size - 1)
  }
}

spec fn is_looked_up(query: [TypedWord], words: [Word], known: [Text]) -> Bool {
  query.size == words.size and every at, word in words {
    lists_near(query[at].spellings, word.text, known) and query[at].marks == word.marks
  }
}

proof fn offers_what_is_spelled(
  phrases: Phrases,
  query: [TypedWord],
  words: [Word],
  mention: Mention,
) {
  require is_looked_up(query, words, phrases.vocabulary.words)
  claim phrases.offers(mention, query) == phrases.is_spelled(mention, words)

  if mention.value < phrases.values.size and mention.first < mention.end <= words.size {
    phrase = phrases.phrases[mention.value]
    meant = phrases.values[mention.value]
    size = mention.end - mention.first
    prove every start in 0..meant.size - size + 1 {
      phrase.offers(mention, start, query)
        == (mention.is_partial == (size < meant.size)
          and spells_from(
            words[mention.first..mention.end],
            meant,
            start,
            mention.edits,
            mention.loose_words,
            mention.has_third,
          ))
    } by {
      runs_agree(phrases, mention.value, start, query, words, mention.first, size)
      broken_run_stays_broken(phrase, start, query, mention.first, 1, size)
      letters_agree(phrase.words, meant, phrases.vocabulary.words)
    }
  }
}

proof fn runs_agree(
  phrases: Phrases,
  value: ValueId,
  start: Int,
  query: [TypedWord],
  words: [Word],
  first: Int,
  size: Int,
) {
  require is_looked_up(query, words, phrases.vocabulary.words), value < phrases.values.size
  require 0 <= first <= first + size <= words.size
  claim phrases.phrases[value].run_edits(start, query, first, size)
    == run_slips(words[first..first + size], phrases.values[value], start)
  claim phrases.phrases[value].run_looseness(start, query, first, size)
    == loose_total(words[first..first + size], phrases.values[value], start)

  if size > 0 {
    runs_agree(phrases, value, start, query, words, first, size - 1)
  }
}

proof fn letters_agree(words: [KnownWord], folded: [Word], known: [Text]) {
  require are_numbered(words, folded, known)
  claim words.sum(word => word.letter_count) == letter_total(folded)

  if words.size > 0 {
    letters_agree(words[..words.size - 1], folded[..words.size - 1], known)
  }
}

// The order in which `closest` sorts.
spec fn comes_before(a: Mention, b: Mention) -> Bool {
  if a.value != b.value { return a.value < b.value }
  if a.end != b.end { return a.end < b.end }
  saved = (b.edits + b.loose_words) - (a.edits + a.loose_words)
  if saved != 0 { return saved > 0 }
  if a.edits != b.edits { a.edits < b.edits } else { a.has_third or not b.has_third }
}
