// Finds values by their words, run together.

import ./index { ValueId }
import ./spelling { run_together }
import ./words { Word }

// A text's stem is this many of its first bytes. Few values share so many by chance.
const stem_size = 32

pub type JoinedValues {
  ids: Map<List<u8>, List<ValueId>> = Map(),

  // The size of the longest text that has each stem. With this, one very long value doesn't make
  // every word of a query look that far ahead.
  longest: Map<List<u8>, Size> = Map(),

  // For proofs, each value's text.
  pub readonly texts: ProofOnly<List<List<u8>>> = proof_only([]),
}
  claim every text, values in @ids {
    every value in values { value < @texts.size and @texts[value] == text }
  }
  claim every value, text in @texts {
    @ids.get(text) is some(values) and any each in values { each == value }
  }
  claim every text in @texts {
    text.size <= stem_size or (@longest.get(text[..stem_size]) is some(size) and text.size <= size)
  }

pub fn JoinedValues.new() -> JoinedValues {
  claim result.texts.is_empty()

  JoinedValues {}
}

pub fn JoinedValues.learn(edit self, value: ValueId, words: [Word]) {
  proved require value == @texts.size
  claim @texts == old @texts + [run_together(words)]

  text = words.flat_map(word => copy word.text.bytes)
  @ids.get_or_insert(text, []).push(value)
  if text.size > stem_size {
    edit size = @longest.get_or_insert(text[..stem_size].list(), 0)
    size = max(size, text.size)
  }

  @texts = proof_only(@texts + [text])
}

pub fn JoinedValues.find(self, text: [u8]) -> [ValueId] {
  claim every value: ValueId {
    result.has(value) == (value < @texts.size and @texts[value] == text)
  }

  if @ids.get(text) is some(values) { values } else { [] }
}

// Returns false only if no value's text starts with this one.
pub fn JoinedValues.may_start_with(self, text: [u8]) -> Bool {
  claim result or every each in @texts { not text.is_prefix_of(each) }

  text.size <= stem_size or (@longest.get(text[..stem_size]) is some(size) and text.size <= size)
}
