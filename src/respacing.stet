// Finds where a query has all of a value's words, with the spaces in other places.

import unicode

import ./index { ValueId }
import ./phrases { KnownWord, Phrases, are_kept_as }
import ./roman_numerals { is_roman }
import ./spelling {
  all_marks, borders_numeral, divides_numbers_alike, is_in_numbers, keeps_numerals_apart, letters,
  respaces, run_together, word_starts,
}
import ./words { Word, marks_fit }

// The query's tokens from `first` up to but not including `end` are all of this value's words, with
// the spaces in other places.
pub data Respacing { first: Size, end: Size, value: ValueId, loose_words: Size }

// Returns the respacings that start at one of a query's words.
pub fn respacings_at(phrases: Phrases, words: [Word], first: Size) -> List<Respacing> {
  proved require first < words.size
  claim every each: Respacing {
    result.has(each) == (each.first == first and is_respaced(phrases, each, words))
  }

  // Folding leaves nothing of a few words, such as a lone Arabic tatweel. They can't start or end a
  // respacing, or each pair of them would make another.
  if words[first].text.is_empty() { return [] }
  var respacings = List<Respacing>(), text = List<u8>()
  for last in first..words.size {
    // All that end before this word have been found.
    invariant every each: Respacing {
      respacings.has(each)
        == (each.first == first and each.end <= last and is_respaced(phrases, each, words))
    }

    if words[last].text.is_empty() { continue }
    text.extend(words[last].text)
    if not phrases.joined.may_start_with(text) { break }
    respacings.append(respacings_of(phrases, words, first, last + 1, text))
  }

  respacings
}

// Returns the respacings of just the words from `first` up to `end`, which run together as `text`.
fn respacings_of(
  phrases: Phrases,
  words: [Word],
  first: Size,
  end: Size,
  text: [u8],
) -> List<Respacing> {
  proved require first < end <= words.size, text == run_together(words[first..end])
  proved require not words[first].text.is_empty(), not words[end - 1].text.is_empty()
  claim every each: Respacing {
    result.has(each)
      == (each.first == first and each.end == end and is_respaced(phrases, each, words))
  }

  values = phrases.joined.find(text)
  var respacings = List<Respacing>()
  for at, value in values {
    invariant every each: Respacing {
      respacings.has(each)
        == (each.first == first
          and each.end == end
          and values[..at].has(each.value)
          and is_respaced(phrases, each, words))
    }

    loose_words = looseness(phrases, value, words[first..end]) else continue
    respacings.push(Respacing { first, end, value, loose_words })
  }

  respacings
}

// Given words that have just a value's letters, returns none unless they respace it. For accents
// and signs, they count as one word, and so do the value's.
fn looseness(phrases: Phrases, value: ValueId, typed: [Word]) -> Size? {
  proved require value < phrases.values.size, not typed.is_empty()
  proved require not typed[0].text.is_empty(), not typed[typed.size - 1].text.is_empty()
  proved require run_together(typed) == run_together(phrases.values[value])
  claim every count: Size {
    (result == count) == respaces(typed, phrases.values[value], count)
  }

  meant = phrases.known_words(value)
  proof known_words_agree(meant, phrases.values[value])
  if not is_respacing(typed, meant.flat_map(word => starts_of_word(word.letter_count))) {
    return none
  }

  typed_marks = typed.flat_map(word => copy word.marks)
  if marks_fit(typed_marks, meant.flat_map(word => copy word.marks())) { 0 } else { 1 }
}

// Returns, for each letter of a word, whether it's the first. A run of these says where some words
// are divided.
fn starts_of_word(letter_count: Size) -> List<Bool> {
  claim result == range_list(0, letter_count).map(at => at == 0)

  List.filled_by(letter_count, at => at == 0)
}

// Returns whether some typed words are divided differently from a value that has the same letters.
// No space may come or go between two digits, since "1 2" isn't 12, and 11/2 isn't "1 1/2". Nor is
// "I II" III.
fn is_respacing(typed: [Word], meant_starts: [Bool]) -> Bool {
  claim result
    == (word_starts(typed) != meant_starts and divides_numbers_alike(typed, meant_starts))

  typed_starts = typed.flat_map(word => starts_of_word(word.text.char_count()))
  if typed_starts == meant_starts { return false }
  joined = typed.flat_map(word => word.text.char_list())
  for at in 1..joined.size {
    is_in_number = is_numeric(joined[at - 1]) and is_numeric(joined[at])
    if is_in_number and typed_starts[at] != meant_starts[at] { return false }
  }

  has_numerals_spaces(joined, typed_starts, meant_starts)
    and has_numerals_spaces(joined, meant_starts, typed_starts)
}

// Returns whether `other` has each space of `starts` without which a Roman numeral would run into
// an I, a V or an X.
fn has_numerals_spaces(joined: [Char], starts: [Bool], other: [Bool]) -> Bool {
  require starts.size == joined.size
  claim result == keeps_numerals_apart(joined, starts, other)

  for at in 1..joined.size {
    if starts[at] and not other[at] and is_beside_numeral(joined, starts, at) { return false }
  }

  true
}

// Looks at the word on each side of the space before a letter, with the one letter across from it.
fn is_beside_numeral(joined: [Char], starts: [Bool], at: Size) -> Bool {
  proved require 0 < at < joined.size, starts.size == joined.size
  claim result == borders_numeral(joined, starts, at)

  start = starts[..at].find_last_where(is_start => is_start) else panic("a word starts the text")
  rest = starts[at + 1..]
  end = at + 1 + (rest.find_where(is_start => is_start) else rest.size)
  is_roman(joined[start..at + 1]) or is_roman(joined[at - 1..end])
}

// A folded word only has this punctuation as part of a number. An enclosing mark makes a digit into
// a keycap.
fn is_numeric(char: Char) -> Bool {
  claim result == is_in_numbers(char)

  char is '.' | ',' | '/' | '-'
    or unicode.category(char) is :decimal_number | :letter_number | :other_number | :enclosing_mark
}

// The claims above are written in these terms.

// Whether a respacing's words are all of its value's words, divided differently.
pub spec fn is_respaced(phrases: Phrases, respacing: Respacing, words: [Word]) -> Bool {
  respacing.first < respacing.end <= words.size
    and phrases.values.get(respacing.value) is some(meant)
    and respaces(words[respacing.first..respacing.end], meant, respacing.loose_words)
}

// What a phrase keeps of its words is enough to judge a respacing.
proof fn known_words_agree(words: [KnownWord], folded: [Word]) {
  require are_kept_as(folded, words)
  claim words.flat_map(word => range_list(0, word.letter_count).map(at => at == 0))
    == word_starts(folded)
  claim words.flat_map(word => word.marks()) == all_marks(folded)
}
