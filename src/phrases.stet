// Learns the words of each value, and finds where a query mentions one.

import ./index { ValueId }

// The query's tokens from `first` up to but not including `end` could stand for this value.
pub data Mention { first: Size, end: Size, value: ValueId }

type WordId = Size

type Phrase { value: ValueId, words: List<WordId> }

pub type Phrases {
  word_ids: Map<Text, WordId> = Map(),
  starting_with: List<List<Phrase>> = [],  // The phrases, by their first word.
}

pub fn Phrases.new() -> Phrases { Phrases {} }

// Learns a new value's folded words. A value that has none can't be mentioned.
pub fn Phrases.learn(edit self, value: ValueId, words: [Text]) {
  var ids = List<WordId>()
  for word in words { ids.push(@word_ids.get_or_insert(word, @word_ids.size)) }
  @starting_with.grow_to(@word_ids.size, [])
  if ids.first() is some(first) { @starting_with[first].push(Phrase { value, words: ids }) }
}

// Returns, for each of a query's folded words, the mentions that start there.
pub fn Phrases.mentions(self, words: [Text]) -> List<List<Mention>> {
  ids = words.map(word => @word_ids.get(word))
  List.filled_by(words.size, first => @mentions_at(ids, first))
}

fn Phrases.mentions_at(self, query: [WordId?], first: Size) -> List<Mention> {
  word = query[first] else return []
  var mentions = List<Mention>()
  for phrase in @starting_with[word] {
    var size = 0
    while size < phrase.words.size
        and first + size < query.size
        and query[first + size] == phrase.words[size] {
      size += 1
    }

    if size == phrase.words.size {
      mentions.push(Mention { first, end: first + size, value: phrase.value })
    }
  }

  mentions
}
