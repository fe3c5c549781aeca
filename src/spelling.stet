// Says what it means for typed words to spell a value. These terms are only for claims, and share
// nothing with the code that they judge.

import unicode

import ./words { Mark, Word }

// Whether some typed words spell a run of the words `meant`, with this many edits and loose words.
// `has_third` says whether that run has at least a third of their letters.
pub spec fn spells(
  typed: [Word],
  meant: [Word],
  edits: Int,
  loose_words: Int,
  has_third: Bool,
) -> Bool {
  opaque

  any start in 0..meant.size {
    spells_from(typed, meant, start, edits, loose_words, has_third)
  }
}

pub spec fn spells_from(
  typed: [Word],
  meant: [Word],
  start: Int,
  edits: Int,
  loose_words: Int,
  has_third: Bool,
) -> Bool {
  0 <= start < start + typed.size <= meant.size
    and run_slips(typed, meant, start) == edits
    and loose_total(typed, meant, start) == loose_words
    and has_third == (3 * letter_total(meant[start..start + typed.size]) >= letter_total(meant))
}

// The edits that turn the typed words into those from `start` on, or none if one isn't near enough.
pub spec fn run_slips(typed: [Word], meant: [Word], start: Int) -> Int? {
  last = typed.last() else return 0
  earlier = try run_slips(typed[..typed.size - 1], meant, start)
  word = try meant.get(start + typed.size - 1)
  if is_near(last.text, word.text) { earlier + slips(last.text, word.text) } else { none }
}

// How many of the typed words are loose, if they stand for those from `start` on.
pub spec fn loose_total(typed: [Word], meant: [Word], start: Int) -> Int {
  last = typed.last() else return 0
  word = meant.get(start + typed.size - 1) else return 0
  loose_total(typed[..typed.size - 1], meant, start) + Int(is_loose(last.marks, word.marks))
}

// Whether an accent or a sign was typed that the value's word lacks, or only that word has a minus.
pub spec fn is_loose(typed: [Mark], meant: [Mark]) -> Bool {
  (any mark in typed { not meant.has(mark) }) or (meant.has(:minus) and not typed.has(:minus))
}

// Whether some typed words are all of the words `meant`, divided differently, with this many loose
// words. Wherever a number's characters are side by side, they have to be divided alike, and so do
// a Roman numeral's.
pub spec fn respaces(typed: [Word], meant: [Word], loose_words: Int) -> Bool {
  opaque

  not typed.is_empty()
    and not typed[0].text.is_empty()
    and not typed[typed.size - 1].text.is_empty()
    and run_together(typed) == run_together(meant)
    and word_starts(typed) != word_starts(meant)
    and divides_numbers_alike(typed, word_starts(meant))
    and loose_words == Int(is_loose(all_marks(typed), all_marks(meant)))
}

pub spec fn run_together(words: [Word]) -> [u8] { words.flat_map(word => word.text.bytes) }

pub spec fn all_letters(words: [Word]) -> [Char] { words.flat_map(word => letters(word.text)) }

pub spec fn all_marks(words: [Word]) -> [Mark] { words.flat_map(word => word.marks) }

// For each letter of some words, whether a word starts there.
pub spec fn word_starts(words: [Word]) -> [Bool] {
  words.flat_map(word => range_list(0, letters(word.text).size).map(at => at == 0))
}

pub spec fn divides_numbers_alike(words: [Word], other: [Bool]) -> Bool {
  keeps_numerals_apart(all_letters(words), word_starts(words), other)
    and keeps_numerals_apart(all_letters(words), other, word_starts(words))
    and every at in 1..all_letters(words).size {
      if is_in_numbers(all_letters(words)[at - 1]) and is_in_numbers(all_letters(words)[at]) {
        word_starts(words).get(at) == other.get(at)
      }
    }
}

pub spec fn is_in_numbers(letter: Char) -> Bool {
  unicode.category(letter) is :decimal_number | :letter_number | :other_number | :enclosing_mark
    or letter is '-' | '.' | ',' | '/'
}

// Whether `other` has each space of `starts` that has a Roman numeral on one side, and an I, a V or
// an X on the other.
pub spec fn keeps_numerals_apart(joined: [Char], starts: [Bool], other: [Bool]) -> Bool {
  every at in 1..joined.size {
    if starts.get(at) == true and borders_numeral(joined, starts, at) { other.get(at) == true }
  }
}

// Whether I, V and X are all that's found from a word's start to the letter at `at`, or from the
// letter before that to a word's end.
pub spec fn borders_numeral(joined: [Char], starts: [Bool], at: Int) -> Bool {
  (any start in 0..at {
    starts.get(start) == true and are_roman(joined, start, at + 1)
  })
    or any end in at + 1..joined.size + 1 {
      starts.get(end) != false and are_roman(joined, at - 1, end)
    }
}

pub spec fn are_roman(chars: [Char], start: Int, end: Int) -> Bool {
  0 <= start < end <= chars.size and every at in start..end { chars[at] is 'i' | 'v' | 'x' }
}

pub spec fn letter_total(words: [Word]) -> Int { words.sum(word => letters(word.text).size) }

// Whether a typed word is the one that was meant, give or take a small slip.
pub spec fn is_near(typed: Str, meant: Str) -> Bool {
  typed == meant
    or (is_ordinary_word(typed)
      and is_ordinary_word(meant)
      and not is_spelled_as_not_word(typed)
      and slips(typed, meant) <= min(letters(typed).size / 4, 2))
}

pub spec fn is_spelled_as_not_word(word: Str) -> Bool {
  word == "not" or word == "non" or word == "without" or word == "except" or word == "no"
}

// Whether the word at this position is a not word. "No" isn't one if a digit starts the next word.
pub spec fn is_not_word(words: [Word], at: Int) -> Bool {
  opaque

  word = words.get(at) else return false
  is_before_digit = words.get(at + 1) is some(next)
    and letters(next.text).first() is some(letter)
    and unicode.is_digit(letter)
  is_spelled_as_not_word(word.text) and not (word.text == "no" and is_before_digit)
}

// Whether a word has no digit, and isn't a Roman numeral.
pub spec fn is_ordinary_word(word: Str) -> Bool {
  has_no_digit(word) and not are_roman(letters(word), 0, letters(word).size)
}

pub spec fn has_no_digit(word: Str) -> Bool {
  every letter in letters(word) { not unicode.is_digit(letter) }
}

pub spec fn slips(typed: Str, meant: Str) -> Int { distance(letters(typed), letters(meant)) }

// The fewest edits that turn one word into another. An edit adds, drops or replaces a letter, or
// swaps two neighbors, and no letter is edited twice.
pub spec fn distance(a: [Char], b: [Char]) -> Int {
  decreases a.size + b.size
  claim result >= 0

  if a.is_empty() or b.is_empty() { return a.size + b.size }
  i = a.size - 1
  j = b.size - 1
  replaced = distance(a[..i], b[..j]) + Int(a[i] != b[j])
  fewest = min(replaced, min(distance(a[..i], b), distance(a, b[..j])) + 1)
  if i > 0 and j > 0 and a[i] == b[j - 1] and a[i - 1] == b[j] {
    min(fewest, distance(a[..i - 1], b[..j - 1]) + 1)
  } else {
    fewest
  }
}

// A proof's texts can be longer than any that a program can hold.
pub spec fn letters(word: Str) -> [Char] {
  if word.size <= Size.max_items() { word.chars.remaining() } else { [] }
}
