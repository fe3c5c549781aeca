// Finds the words of a query that can join values or exclude them.

import unicode

import ./spelling { is_not_word, is_spelled_as_not_word }
import ./words { Word }

// Returns whether a folded word is a not word, if nothing follows it.
pub fn means_not(word: Str) -> Bool {
  claim result == is_spelled_as_not_word(word)

  word is "not" | "non" | "without" | "except" | "no"
}

// Returns, for each of a query's words, whether it can exclude what follows it.
pub fn find_not_words(words: [Word]) -> List<Bool> {
  claim result.size == words.size
  claim every at, is_not in result { is_not == is_not_word(words, at) }

  List.filled_by(words.size, at => means_not(words[at].text) and not means_number(words, at))
}

// As in No. 5.
fn means_number(words: [Word], at: Size) -> Bool {
  words[at].text == "no"
    and words.get(at + 1) is some(next)
    and next.text.char_list().first() is some(letter)
    and unicode.is_digit(letter)
}

// Returns, for each of a query's words, whether it can join two spans.
pub fn find_or_words(words: [Word]) -> List<Bool> {
  claim result.size == words.size
  claim every at, is_or in result { is_or == (words[at].text == "or") }

  words.map(word => word.text == "or")
}
