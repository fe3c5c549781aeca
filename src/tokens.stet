// Divides text into words. Queries and field values both go through here, so that they agree.

import text_search
import unicode

const zero_width_space: Char = '\u{200b}'

// One word of a text.
pub data Token {
  text: Text,   // The word as it was typed.
  start: Size,  // The offset of its first byte.
  end: Size,    // The offset just past its last byte.
}

// What a character does to the word around it.
type Role = letter | digit | mark | ideograph | silent | punctuation | suffix | separator

// Returns the words of a text, in order.
pub fn tokenize(text: Str) -> List<Token> {
  claim every token in result {
    token.start < token.end <= text.size and token.text == text[token.start..token.end]
  }

  claim every at in 1..result.size { result[at - 1].end <= result[at].start }

  var tokens = List<Token>(), start: Size = 0
  while first_char(text[start..]) is some(first) {
    if role_of(first) is :letter | :digit | :ideograph {
      end = word_end(text, start + first.utf8_size(), role_of(first))
      tokens.push(Token { text: text[start..end], start, end })
      start = end
    } else {
      start += first.utf8_size()
    }
  }

  tokens
}

// Returns the form in which words are compared, which has no case, accents or apostrophes.
fn fold(word: Str) -> Text {
  var spoken = ""
  for char in word.chars {
    if role_of(char) is not :silent { spoken.push_char(char) }
  }

  text_search.fold(unicode.fold_full(unicode.nfkc(spoken)))
}

// Returns the folded words of a text.
pub fn words_of(text: Str) -> List<Text> { fold_each(tokenize(text)) }

pub fn fold_each(tokens: [Token]) -> List<Text> { tokens.map(token => fold(token.text)) }

// Returns where a word ends, given where its first character does.
fn word_end(text: Str, first_end: Size, first_role: Role) -> Size {
  var end = first_end, previous = first_role
  while first_char(text[end..]) is some(char) {
    role = role_of(char)
    if not continues_word(previous, role, first_role_of(text[end + char.utf8_size()..])) { break }
    if role is not :mark { previous = role }
    end += char.utf8_size()
  }

  // The signs in "C++" and "F#" belong to the word, but the one in "red+chair" divides two.
  (signs, rest) = unicode.split_prefix_where(text[end..], char => role_of(char) is :suffix)
  if first_role_of(rest) is :letter | :digit | :ideograph { end } else { end + signs.size }
}

// Chinese has no spaces, so each ideograph is a word, and the catalog's phrases join them up.
table continues_word(previous: Role, current: Role, next: Role) -> Bool {
  _          | :mark             | _       => true
  :ideograph | _                 | _       => false
  _          | :letter or :digit | _       => true
  :letter    | :silent           | :letter => true  // Levi's
  :digit     | :punctuation      | :digit  => true  // 1.5 or 3/4
  _          | _                 | _       => false
}

fn role_of(char: Char) -> Role {
  match char {
    '\'' | '’' | 'ʼ' => :silent
    '.' | ',' | '/' => :punctuation
    '+' | '#' => :suffix
    _ if unicode.is_default_ignorable(char) and char != zero_width_space => :silent
    _ if unicode.script(char) is :han => :ideograph
    _ if unicode.is_letter(char) => :letter
    else => match unicode.category(char) {
      :decimal_number | :letter_number | :other_number => :digit
      :nonspacing_mark | :spacing_mark | :enclosing_mark => :mark
      else => :separator
    }
  }
}

fn first_role_of(text: Str) -> Role { first_char(text).map(role_of) else :separator }

fn first_char(text: Str) -> Char? {
  for char in text.chars { return char }
  none
}
