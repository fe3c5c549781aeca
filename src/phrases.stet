// Learns the words of each value, and finds where a query mentions one.

import ./index { ValueId }
import ./vocabulary { Edits, Vocabulary, WordId }

// The query's tokens from `first` up to but not including `end` could stand for this value.
pub data Mention { first: Size, end: Size, value: ValueId, edits: Size, is_partial: Bool }

type Word { id: WordId, letter_count: Size }

type Phrase { value: ValueId, words: List<Word>, letter_count: Size }

// The position of a word in one of the phrases.
type Occurrence { phrase: Size, position: Size }

// The words that one token could be.
type Spellings = Map<WordId, Edits>

pub type Phrases {
  vocabulary: Vocabulary = Vocabulary.new(),
  phrases: List<Phrase> = [],
  occurrences: List<List<Occurrence>> = [],  // These are listed by word.
}

pub fn Phrases.new() -> Phrases { Phrases {} }

// Learns a new value's folded words. A value that has none can't be mentioned.
pub fn Phrases.learn(edit self, value: ValueId, folded: [Text]) {
  words = folded.map(word => Word { id: @vocabulary.learn(word), letter_count: word.char_count() })
  for position, word in words {
    @occurrences.grow_to(word.id + 1, [])
    @occurrences[word.id].push(Occurrence { phrase: @phrases.size, position })
  }

  @phrases.push(Phrase { value, letter_count: words.sum(word => word.letter_count), words })
}

// Returns, for each of a query's folded words, the mentions that start there, sorted by value.
pub fn Phrases.mentions(self, words: [Text]) -> List<List<Mention>> {
  claim result.size == words.size
  claim every first, starting in result {
    every mention in starting { mention.first == first and first < mention.end <= words.size }
  }

  query = words.map(word => @vocabulary.near(word))
  List.filled_by(words.size, first => @mentions_at(query, first))
}

fn Phrases.mentions_at(self, query: [Spellings], first: Size) -> List<Mention> {
  claim every mention in result { mention.first == first and first < mention.end <= query.size }

  var mentions = List<Mention>()
  for word, _ in query[first] {
    for occurrence in @occurrences[word] {
      @phrases[occurrence.phrase].push_mentions(edit mentions, occurrence.position, query, first)
    }
  }

  // The same tokens may fit several places in one value, and only the closest fit matters.
  mentions.sort_by(mention => (mention.value, mention.end, mention.edits))
  mentions.dedup_by(mention => (mention.value, mention.end))
  mentions.shrink_to_fit()
  mentions
}

// Adds each mention that lines up the words from `position` on with the tokens from `first` on.
fn Phrase.push_mentions(
  self,
  edit mentions: List<Mention>,
  position: Size,
  query: [Spellings],
  first: Size,
) {
  claim every mention in mentions {
    (old mentions).has(mention) or (mention.first == first and first < mention.end <= query.size)
  }

  var end = first, edits: Size = 0, letter_count: Size = 0
  for word in @words[position..] {
    spellings = query.get(end) else return
    needed = spellings.get(word.id) else return
    end += 1
    edits += needed
    letter_count += word.letter_count
    if is_enough(letter_count, @letter_count) {
      mentions.push(Mention {
        first,
        end,
        value: @value,
        edits,
        is_partial: end - first < @words.size,
      })
    }
  }
}

// Part of a value can stand for it if it has a third of its letters. So "miller" can mean Herman
// Miller, but "the" can't mean The Chair Company.
fn is_enough(part_letters: Size, whole_letters: Size) -> Bool { 3 * part_letters >= whole_letters }
