// Learns the words of each value, and finds where a query mentions one.

part proofs/phrases

import ./index { ValueId }
import ./spelling { is_loose, letter_total, letters, loose_total, run_slips, spells, spells_from }
import ./vocabulary { Edits, Vocabulary, WordId, lists_near }
import ./words { Mark, Word }

// The query's tokens from `first` up to but not including `end` could stand for this value.
pub data Mention {
  first: Size,
  end: Size,
  value: ValueId,
  edits: Size,
  loose_words: Size,
  is_partial: Bool,
}

// Few words have marks, so they're boxed to keep a large catalog small.
type KnownWord { id: WordId, letter_count: Size, boxed_marks: Box<List<Mark>>? }

type Phrase { value: ValueId, words: List<KnownWord>, letter_count: Size }

// The position of a word in one of the phrases.
type Occurrence { phrase: Size, position: Size }

// The words that one token could be, and the accents and signs that it was typed with.
type TypedWord { spellings: Map<WordId, Edits>, marks: List<Mark> }

pub type Phrases {
  vocabulary: Vocabulary = Vocabulary.new(),
  phrases: List<Phrase> = [],
  occurrences: List<List<Occurrence>> = [],  // These are listed by word.

  // For proofs, each value's folded words.
  pub readonly values: ProofOnly<List<List<Word>>> = proof_only([]),
}
  claim @values.size == @phrases.size
  claim every value, phrase in @phrases {
    phrase.value == value and phrase.has_words(@values[value], @vocabulary.words)
  }
  claim every at, phrase in @phrases { lists_occurrences(@occurrences, at, phrase.words) }

pub fn Phrases.new() -> Phrases {
  claim result.values.is_empty()

  Phrases {}
}

// Learns a new value's folded words. A value that has none can't be mentioned.
pub fn Phrases.learn(edit self, value: ValueId, folded: [Word]) {
  proved require value == @values.size
  claim @values == old @values + [folded]

  words = learn_words(edit @vocabulary, folded)
  for position, word in words {
    invariant lists_occurrences(@occurrences, @phrases.size, words[..position])

    @occurrences.grow_to(word.id + 1, [])
    @occurrences[word.id].push(Occurrence { phrase: @phrases.size, position })
  }

  @phrases.push(Phrase { value, letter_count: words.sum(word => word.letter_count), words })
  @values = proof_only(@values + [folded])
}

fn learn_words(edit vocabulary: Vocabulary, folded: [Word]) -> List<KnownWord> {
  claim are_numbered(result, folded, vocabulary.words)
  claim (old vocabulary.words).is_prefix_of(vocabulary.words)

  var words = List<KnownWord>()
  for word in folded {
    words.push(KnownWord {
      id: vocabulary.learn(word.text),
      letter_count: word.text.char_count(),
      boxed_marks: if word.marks.is_empty() { none } else { Box.of(word.marks) },
    })
  }

  words
}

fn KnownWord.marks(self) -> [Mark] {
  if @boxed_marks is some(marks) { marks } else { [] }
}

// Returns, for each of a query's folded words, the mentions that start there, sorted by value.
pub fn Phrases.mentions(self, words: [Word]) -> List<List<Mention>> {
  claim result.size == words.size
  claim every first, starting in result {
    every mention in starting { mention.first == first and first < mention.end <= words.size }
  }

  claim every starting in result { is_sorted_by_value(starting) }
  claim every starting in result {
    every mention in starting { @is_spelled(mention, words) }
  }

  claim every mention: Mention {
    if @is_spelled(mention, words) { has_as_close(result[mention.first], mention) }
  }

  query = words.map(word => TypedWord { spellings: @vocabulary.near(word.text), marks: word.marks })
  prove every mention: Mention { @offers(mention, query) == @is_spelled(mention, words) } by {
    offers_what_is_spelled(self, query, words, mention)
  }

  List.filled_by(words.size, first => @mentions_at(query, first))
}

fn Phrases.mentions_at(self, query: [TypedWord], first: Size) -> List<Mention> {
  claim every mention in result { mention.first == first and first < mention.end <= query.size }

  claim is_sorted_by_value(result)
  claim every mention in result { @offers(mention, query) }
  claim every mention: Mention {
    if mention.first == first and @offers(mention, query) { has_as_close(result, mention) }
  }

  var mentions = List<Mention>()
  words = query[first].spellings.keys()
  for at, word in words {
    invariant every phrase in @phrases {
      every position, each in phrase.words {
        if words[..at].has(each.id) { phrase.is_listed(mentions, position, query, first) }
      }
    }

    for occurrence in @occurrences[word] {
      @phrases[occurrence.phrase].push_mentions(edit mentions, occurrence.position, query, first)
    }
  }

  keep_closest(edit mentions)
  mentions
}

// The same tokens may fit several places in one value, and only the closest fit matters. That's the
// cheapest, or else the one with the fewest edits.
fn keep_closest(edit mentions: List<Mention>) {
  claim is_sorted_by_value(mentions)
  claim every mention in mentions { (old mentions).has(mention) }
  claim every mention in old mentions { has_as_close(mentions, mention) }

  mentions.sort_by(mention => (mention.value, mention.end, mention.faults(), mention.edits))
  proof first_of_each_is_closest(mentions)
  mentions.dedup_by(mention => (mention.value, mention.end))
  mentions.shrink_to_fit()
}

// An edit and a loose word cost the same.
fn Mention.faults(self) -> Int { @edits + @loose_words }

// Adds each mention that lines up the words from `position` on with the tokens from `first` on.
fn Phrase.push_mentions(
  self,
  edit mentions: List<Mention>,
  position: Size,
  query: [TypedWord],
  first: Size,
) {
  claim every mention in mentions {
    (old mentions).has(mention) or (mention.first == first and @offers(mention, position, query))
  }

  claim every mention in old mentions { mentions.has(mention) }
  claim @is_listed(mentions, position, query, first)

  var end = first, edits: Size = 0, loose_words: Size = 0, letter_count: Size = 0
  for done, word in @words[position..] {
    invariant end == first + done and @run_edits(position, query, first, done) == edits
    invariant @run_looseness(position, query, first, done) == loose_words
    invariant done == 0 or (end <= query.size and query[first].spellings.has(@words[position].id))

    invariant letter_count == @words[position..position + done].sum(each => each.letter_count)
    invariant every mention: Mention {
      if mention.first == first and mention.end <= end and @offers(mention, position, query) {
        mentions.has(mention)
      }
    }

    // If this word doesn't fit, nor does any longer run, so returning loses nothing.
    prove every size in done + 1..@words.size + 1 {
      if @run_edits(position, query, first, done + 1) is none {
        @run_edits(position, query, first, size) is none
      }
    }

    typed = query.get(end) else return
    needed = typed.spellings.get(word.id) else return
    end += 1
    edits += needed
    if not marks_fit(typed.marks, word.marks()) { loose_words += 1 }
    letter_count += word.letter_count
    if is_enough(letter_count, @letter_count) {
      mentions.push(Mention {
        first,
        end,
        value: @value,
        edits,
        loose_words,
        is_partial: end - first < @words.size,
      })
    }
  }
}

// Any accent or sign may be left out, except the minus that makes BBB- another rating than BBB.
fn marks_fit(typed: [Mark], meant: [Mark]) -> Bool {
  claim result == not is_loose(typed, meant)

  typed.all(mark => meant.has(mark)) and typed.has(:minus) == meant.has(:minus)
}

// Part of a value can stand for it if it has a third of its letters. So "miller" can mean Herman
// Miller, but "the" can't mean The Chair Company.
fn is_enough(part_letters: Size, whole_letters: Size) -> Bool { 3 * part_letters >= whole_letters }

// The claims above are written in these terms.

// Whether the typed words that a mention points to really spell its value.
pub spec fn Phrases.is_spelled(self, mention: Mention, words: [Word]) -> Bool {
  mention.first < mention.end <= words.size
    and @values.get(mention.value) is some(meant)
    and spells(words[mention.first..mention.end], meant, mention.edits, mention.loose_words)
    and mention.is_partial == (mention.end - mention.first < meant.size)
}

// Whether one of the mentions ends where this one does, has its value and fits it as closely.
pub spec fn has_as_close(mentions: [Mention], mention: Mention) -> Bool {
  any each in mentions {
    each.value == mention.value
      and each.end == mention.end
      and each.edits + each.loose_words <= mention.edits + mention.loose_words
  }
}

pub spec fn is_sorted_by_value(mentions: [Mention]) -> Bool {
  every later in 0..mentions.size {
    every earlier in 0..later { mentions[earlier].value <= mentions[later].value }
  }
}
