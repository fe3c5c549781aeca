// Learns the words of each value, and finds where a query mentions one.

part proofs/phrases

import ./index { ValueId }
import ./joined_values { JoinedValues }
import ./spelling {
  is_loose, letter_total, letters, loose_total, run_slips, run_together, spells, spells_from,
}
import ./vocabulary { Edits, Vocabulary, WordId, lists_near }
import ./words { Mark, Word, marks_fit }

// The query's tokens from `first` up to but not including `end` could stand for this value.
pub data Mention {
  first: Size,
  end: Size,
  value: ValueId,
  edits: Size,
  loose_words: Size,
  is_partial: Bool,
  has_third: Bool,  // Whether those tokens cover a third of the value's letters.
}

// Few words have marks, so they're boxed to keep a large catalog small.
pub type KnownWord { id: WordId, pub readonly letter_count: Size, boxed_marks: Box<List<Mark>>? }

type Phrase { words: List<KnownWord>, letter_count: Size }

// The position of a word in one value's phrase.
type Occurrence { value: ValueId, position: Size }

// The words that one token could be, and the accents and signs that it was typed with.
pub type TypedWord { spellings: Map<WordId, Edits>, marks: List<Mark> }

pub type Phrases {
  vocabulary: Vocabulary = Vocabulary.new(),
  phrases: List<Phrase> = [],                // These are listed by value.
  occurrences: List<List<Occurrence>> = [],  // These are listed by word.
  pub readonly joined: JoinedValues = JoinedValues.new(),

  // For proofs, each value's folded words.
  pub readonly values: ProofOnly<List<List<Word>>> = proof_only([]),
}
  claim @values.size == @phrases.size
  claim every value, phrase in @phrases { phrase.has_words(@values[value], @vocabulary.words) }
  claim every value, phrase in @phrases { lists_occurrences(@occurrences, value, phrase.words) }
  claim @joined.texts.size == @values.size
  claim every value, text in @joined.texts { text == run_together(@values[value]) }

pub fn Phrases.new() -> Phrases {
  claim result.values.is_empty()

  Phrases {}
}

// Learns a new value's folded words. A value that has none can't be mentioned.
pub fn Phrases.learn(edit self, value: ValueId, folded: [Word]) {
  proved require value == @values.size
  claim @values == old @values + [folded]

  words = learn_words(edit @vocabulary, folded)
  for position, word in words {
    invariant lists_occurrences(@occurrences, value, words[..position])

    @occurrences.grow_to(word.id + 1, [])
    @occurrences[word.id].push(Occurrence { value, position })
  }

  @joined.learn(value, folded)
  @phrases.push(Phrase { letter_count: words.sum(word => word.letter_count), words })
  @values = proof_only(@values + [folded])
}

fn learn_words(edit vocabulary: Vocabulary, folded: [Word]) -> List<KnownWord> {
  claim are_numbered(result, folded, vocabulary.words)
  claim (old vocabulary.words).is_prefix_of(vocabulary.words)

  var words = List<KnownWord>()
  for word in folded {
    words.push(KnownWord {
      id: vocabulary.learn(word.text),
      letter_count: word.text.char_count(),
      boxed_marks: if word.marks.is_empty() { none } else { Box.of(word.marks) },
    })
  }

  words
}

pub fn KnownWord.marks(self) -> [Mark] {
  if @boxed_marks is some(marks) { marks } else { [] }
}

pub fn Phrases.known_words(self, value: ValueId) -> [KnownWord] {
  proved require value < @values.size
  claim are_kept_as(@values[value], result)

  @phrases[value].words
}

// Finds what each of a query's folded words could be.
pub fn Phrases.look_up(self, words: [Word]) -> List<TypedWord> {
  claim result.size == words.size
  claim every mention: Mention { @offers(mention, result) == @is_spelled(mention, words) }

  query = words.map(word => TypedWord { spellings: @vocabulary.near(word.text), marks: word.marks })
  prove every mention: Mention { @offers(mention, query) == @is_spelled(mention, words) } by {
    offers_what_is_spelled(self, query, words, mention)
  }

  query
}

// Returns the mentions that start at a token.
pub fn Phrases.mentions_at(self, query: [TypedWord], first: Size) -> List<Mention> {
  claim every mention in result { mention.first == first and @offers(mention, query) }
  claim every mention: Mention {
    if mention.first == first and @offers(mention, query) { is_outdone(mention, result) }
  }

  claim are_unbeaten(result)

  var mentions = List<Mention>(), latest = List<Size>()
  words = query[first].spellings.keys()
  for at, word in words {
    invariant every value, phrase in @phrases {
      every position, each in phrase.words {
        if words[..at].has(each.id) { phrase.is_listed(mentions, value, position, query, first) }
      }
    }

    for occurrence in @occurrences[word] {
      // The proof finds this by itself, but slowly.
      invariant every mention in mentions { mention.first == first and @offers(mention, query) }

      @phrases[occurrence.value].push_mentions(edit mentions, edit latest, occurrence, query, first)
    }
  }

  closest(mentions)
}

// The same tokens may fit several places in one value, and only the closest fit matters.
fn closest(take mentions: List<Mention>) -> List<Mention> {
  claim every mention in result { (old mentions).has(mention) }
  claim every mention in old mentions { is_outdone(mention, result) }

  claim are_unbeaten(result)

  mentions.sort_by(each => (each.value, each.end, each.faults(), each.edits, not each.has_third))
  var kept = List<Mention>()
  prove every later, b in mentions {
    every a in mentions[..later] { comes_before(a, b) }
  }

  for at, mention in mentions {
    invariant every each in kept { mentions[..at].has(each) }
    invariant every later, b in kept {
      every a in kept[..later] {
        comes_before(a, b)
          and (a.value != b.value or a.end != b.end or (b.has_third and not a.has_third))
      }
    }

    if kept.last() is some(last) and last.outdoes(mention) { continue }
    kept.push(mention)
  }

  kept
}

// Of two places in a value, the cheaper wins, or else the one with fewer edits. But one that covers
// a third only loses to another that does, or the value might not be found at all.
fn Mention.outdoes(self, other: Mention) -> Bool {
  claim result == is_as_close(self, other)

  @value == other.value
    and @end == other.end
    and (@faults(), @edits) <= (other.faults(), other.edits)
    and (@has_third or not other.has_third)
}

// An edit and a loose word cost the same.
fn Mention.faults(self) -> Int { @edits + @loose_words }

// Adds each mention that lines up the words from an occurrence on with the tokens from `first` on.
// `latest` has the index of the last one that was added of each length. A value that repeats its
// words has very many places, and most of them can be skipped because that one outdoes them.
fn Phrase.push_mentions(
  self,
  edit mentions: List<Mention>,
  edit latest: List<Size>,
  occurrence: Occurrence,
  query: [TypedWord],
  first: Size,
) {
  claim every mention in mentions {
    (old mentions).has(mention)
      or (mention.first == first
        and mention.value == occurrence.value
        and @offers(mention, occurrence.position, query))
  }

  claim every mention in old mentions { mentions.has(mention) }
  claim @is_listed(mentions, occurrence.value, occurrence.position, query, first)

  Occurrence { value, position } = occurrence
  var end = first, edits: Size = 0, loose_words: Size = 0, letter_count: Size = 0
  for done, word in @words[position..] {
    invariant end == first + done and @run_edits(position, query, first, done) == edits
    invariant @run_looseness(position, query, first, done) == loose_words
    invariant done == 0 or (end <= query.size and query[first].spellings.has(@words[position].id))

    invariant letter_count == @words[position..position + done].sum(each => each.letter_count)
    invariant every mention: Mention {
      if mention.value == value
          and mention.first == first
          and mention.end <= end
          and @offers(mention, position, query) {
        is_outdone(mention, mentions)
      }
    }

    // If this word doesn't fit, nor does any longer run, so returning loses nothing.
    prove every size in done + 1..@words.size + 1 {
      if @run_edits(position, query, first, done + 1) is none {
        @run_edits(position, query, first, size) is none
      }
    }

    typed = query.get(end) else return
    needed = typed.spellings.get(word.id) else return
    end += 1
    edits += needed
    if not marks_fit(typed.marks, word.marks()) { loose_words += 1 }
    letter_count += word.letter_count
    found = Mention {
      first,
      end,
      value,
      edits,
      loose_words,
      is_partial: end - first < @words.size,
      has_third: is_enough(letter_count, @letter_count),
    }

    if done == latest.size {
      latest.push(mentions.size)
    } else if mentions[latest[done]].outdoes(found) {
      continue
    }

    latest[done] = mentions.size
    mentions.push(found)
  }
}

// A span needs a third of the letters of one of its values. So "miller" can mean Herman Miller, but
// "the" can't mean The Chair Company alone.
fn is_enough(part_letters: Size, whole_letters: Size) -> Bool { 3 * part_letters >= whole_letters }

// The claims above are written in these terms.

// Whether the typed words that a mention points to really spell its value.
pub spec fn Phrases.is_spelled(self, mention: Mention, words: [Word]) -> Bool {
  mention.first < mention.end <= words.size
    and @values.get(mention.value) is some(meant)
    and spells(
      words[mention.first..mention.end],
      meant,
      mention.edits,
      mention.loose_words,
      mention.has_third,
    )
    and mention.is_partial == (mention.end - mention.first < meant.size)
}

// Whether known words have the letter counts and the marks of some folded ones.
pub spec fn are_kept_as(folded: [Word], words: [KnownWord]) -> Bool {
  words.size == folded.size and every at, word in words {
    word.letter_count == letters(folded[at].text).size and word.marks() == folded[at].marks
  }
}

// Whether a mention's words spell its value, and no other place in that value fits them better.
pub spec fn Phrases.is_closest(self, mention: Mention, words: [Word]) -> Bool {
  @is_spelled(mention, words) and every other: Mention {
    if other.first == mention.first and @is_spelled(other, words) and is_as_close(other, mention) {
      is_as_close(mention, other)
    }
  }
}

// Whether two mentions of one value end together, and the second is no better in any way.
pub spec fn is_as_close(a: Mention, b: Mention) -> Bool {
  saved = (b.edits + b.loose_words) - (a.edits + a.loose_words)
  a.value == b.value
    and a.end == b.end
    and (saved > 0 or (saved == 0 and a.edits <= b.edits))
    and (a.has_third or not b.has_third)
}

pub spec fn is_outdone(mention: Mention, mentions: [Mention]) -> Bool {
  any each in mentions { is_as_close(each, mention) }
}

pub spec fn are_unbeaten(mentions: [Mention]) -> Bool {
  every a in mentions {
    every b in mentions {
      if is_as_close(a, b) { is_as_close(b, a) }
    }
  }
}
