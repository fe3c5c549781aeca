// Compares words with their spaces left out.

import unicode

import ./index { ValueId }
import ./roman_numerals { is_roman }
import ./spelling {
  all_letters, borders_numeral, divides_numbers_alike, is_in_numbers, keeps_numerals_apart,
  run_together, word_starts,
}
import ./words { Word }

// A text's stem is this many of its first bytes. Few values share so many by chance.
const stem_size = 32

// Finds values by their words, run together.
pub type JoinedValues {
  ids: Map<List<u8>, List<ValueId>> = Map(),

  // The size of the longest text that has each stem. With this, one very long value doesn't make
  // every word of a query look that far ahead.
  longest: Map<List<u8>, Size> = Map(),

  // For proofs, each value's text.
  pub readonly texts: ProofOnly<List<List<u8>>> = proof_only([]),
}
  claim every text, values in @ids {
    every value in values { value < @texts.size and @texts[value] == text }
  }
  claim every value, text in @texts {
    @ids.get(text) is some(values) and any each in values { each == value }
  }
  claim every text in @texts {
    text.size <= stem_size or (@longest.get(text[..stem_size]) is some(size) and text.size <= size)
  }

pub fn JoinedValues.new() -> JoinedValues {
  claim result.texts.is_empty()

  JoinedValues {}
}

pub fn JoinedValues.learn(edit self, value: ValueId, words: [Word]) {
  proved require value == @texts.size
  claim @texts == old @texts + [run_together(words)]

  text = words.flat_map(word => copy word.text.bytes)
  @ids.get_or_insert(text, []).push(value)
  if text.size > stem_size {
    edit size = @longest.get_or_insert(text[..stem_size].list(), 0)
    size = max(size, text.size)
  }

  @texts = proof_only(@texts + [text])
}

pub fn JoinedValues.find(self, text: [u8]) -> [ValueId] {
  claim every value: ValueId {
    result.has(value) == (value < @texts.size and @texts[value] == text)
  }

  if @ids.get(text) is some(values) { values } else { [] }
}

// Returns false only if no value's text starts with this one.
pub fn JoinedValues.may_start_with(self, text: [u8]) -> Bool {
  claim result or every each in @texts { not text.is_prefix_of(each) }

  text.size <= stem_size or (@longest.get(text[..stem_size]) is some(size) and text.size <= size)
}

// Returns, for each letter of a word, whether it's the first. A run of these says where some words
// are divided.
pub fn starts_of_word(letter_count: Size) -> List<Bool> {
  claim result == range_list(0, letter_count).map(at => at == 0)

  List.filled_by(letter_count, at => at == 0)
}

// Returns whether some typed words are divided differently from a value that has the same letters.
// No space may come or go between two digits, since "1 2" isn't 12, and 11/2 isn't "1 1/2". Nor is
// "I II" III.
pub fn is_respacing(typed: [Word], meant_starts: [Bool]) -> Bool {
  claim result
    == (word_starts(typed) != meant_starts and divides_numbers_alike(typed, meant_starts))

  typed_starts = typed.flat_map(word => starts_of_word(word.text.char_count()))
  if typed_starts == meant_starts { return false }
  joined = typed.flat_map(word => word.text.char_list())
  for at in 1..joined.size {
    is_in_number = is_numeric(joined[at - 1]) and is_numeric(joined[at])
    if is_in_number and typed_starts[at] != meant_starts[at] { return false }
  }

  has_numerals_spaces(joined, typed_starts, meant_starts)
    and has_numerals_spaces(joined, meant_starts, typed_starts)
}

// Returns whether `other` has each space of `starts` without which a Roman numeral would run into
// an I, a V or an X.
fn has_numerals_spaces(joined: [Char], starts: [Bool], other: [Bool]) -> Bool {
  require starts.size == joined.size
  claim result == keeps_numerals_apart(joined, starts, other)

  for at in 1..joined.size {
    if starts[at] and not other[at] and is_beside_numeral(joined, starts, at) { return false }
  }

  true
}

// Looks at the word on each side of the space before a letter, with the one letter across from it.
fn is_beside_numeral(joined: [Char], starts: [Bool], at: Size) -> Bool {
  proved require 0 < at < joined.size, starts.size == joined.size
  claim result == borders_numeral(joined, starts, at)

  start = starts[..at].find_last_where(is_start => is_start) else panic("a word starts the text")
  rest = starts[at + 1..]
  end = at + 1 + (rest.find_where(is_start => is_start) else rest.size)
  is_roman(joined[start..at + 1]) or is_roman(joined[at - 1..end])
}

// A folded word only has this punctuation as part of a number. An enclosing mark makes a digit into
// a keycap.
fn is_numeric(char: Char) -> Bool {
  claim result == is_in_numbers(char)

  char is '.' | ',' | '/' | '-'
    or unicode.category(char) is :decimal_number | :letter_number | :other_number | :enclosing_mark
}
