// Learns the words of each value, and finds where a query mentions one.

import ./index { ValueId }
import ./vocabulary { Edits, Vocabulary, WordId }

// The query's tokens from `first` up to but not including `end` could stand for this value.
pub data Mention { first: Size, end: Size, value: ValueId, edits: Size }

type Phrase { value: ValueId, words: List<WordId> }

// The words that one token could be.
type Spellings = Map<WordId, Edits>

pub type Phrases {
  vocabulary: Vocabulary = Vocabulary.new(),
  starting_with: List<List<Phrase>> = [],  // The phrases, by their first word.
}

pub fn Phrases.new() -> Phrases { Phrases {} }

// Learns a new value's folded words. A value that has none can't be mentioned.
pub fn Phrases.learn(edit self, value: ValueId, words: [Text]) {
  ids = words.map(word => @vocabulary.learn(word))
  for id in ids { @starting_with.grow_to(id + 1, []) }
  if ids.first() is some(first) { @starting_with[first].push(Phrase { value, words: ids }) }
}

// Returns, for each of a query's folded words, the mentions that start there.
pub fn Phrases.mentions(self, words: [Text]) -> List<List<Mention>> {
  query = words.map(word => @vocabulary.near(word))
  List.filled_by(words.size, first => @mentions_at(query, first))
}

fn Phrases.mentions_at(self, query: [Spellings], first: Size) -> List<Mention> {
  var mentions = List<Mention>()
  for word, _ in query[first] {
    for phrase in @starting_with[word] {
      (size, edits) = common_run(query[first..], phrase.words)
      if size == phrase.words.size {
        mentions.push(Mention { first, end: first + size, value: phrase.value, edits })
      }
    }
  }

  mentions
}

// Returns how many words at the start of each agree, and how many edits that takes.
fn common_run(query: [Spellings], words: [WordId]) -> (Size, Size) {
  var size: Size = 0, edits: Size = 0
  while size < query.size and size < words.size and query[size].get(words[size]) is some(needed) {
    size += 1
    edits += needed
  }

  (size, edits)
}
