// Turns tokens into the form in which a query's words are compared with a value's.

import text_search
import unicode

import ./glyphs {
  Role, fraction_slash, is_double_quote, is_raised_digit, is_single_quote, next_glyph, next_role,
  role_of,
}
import ./tokens { Token, tokenize }

// Its capital is a plain I, so it can't count as accented without making case matter.
const dotless_i: Char = '\u{131}'

// Something that a word's folded text leaves out: an accent on one of its letters, or a sign.
pub type Mark = accent(Accent) | currency(Char) | percent | degree | foot | inch | minus

// A letter such as ø, which can't be taken apart, is its own accent.
pub data Accent { letter: Char, accent: Char }

pub data Word {
  text: Text,  // This is folded, so it has no case, accents or apostrophes.
  marks: List<Mark>,
}

// How a character writes part of a number. A whole one, such as ½ or ⑫, is a number by itself.
type Numeral = ordinary | raised | lowered | whole | other

pub fn words_of(text: Str) -> List<Word> { words_at(text, tokenize(text)) }

// Returns a word for each of a text's tokens.
pub fn words_at(text: Str, found: [Token]) -> List<Word> {
  List.filled_by(found.size, at => {
    gap_start = if at == 0 { 0 } else { found[at - 1].end }
    gap = text[gap_start..found[at].start]
    word_of(gap, with_minus(gap, found[at].text, follows_word: at > 0), text[found[at].end..])
  })
}

// A currency sign keeps the minus in -$10 out of the token, though it's part of the number. So this
// returns the token that there would be without that sign.
fn with_minus(gap: Str, token: Str, follows_word: Bool) -> Text {
  has_currency = gap.chars.any(char => currency_of(char) is not none)
  if not has_currency or not gap.chars.any(char => role_of(char) is :minus) { return token }
  var text = if follows_word { "x" } else { "" }
  for char in gap.chars {
    if currency_of(char) is none { text.push_char(char) }
  }

  last = tokenize(text + token).last() else panic("the token is still there")
  last.text
}

// `gap` is the text since the last token, and `rest` is all that follows this one.
fn word_of(gap: Str, token: Str, rest: Str) -> Word {
  caseless = unicode.fold_full(plain_form(token))
  text = text_search.fold(caseless)
  var marks = if text == caseless { List<Mark>() } else { accents_of(caseless) }
  if currency_before(gap) is some(sign) { marks.push(sign) }
  if sign_after(token, rest) is some(sign) { marks.push(sign) }
  Word { text, marks }
}

// Returns a token without its apostrophes and invisible characters, and the rest in one form each.
fn plain_form(token: Str) -> Text {
  var spoken = "", previous = Numeral.other

  // ⅟ isn't a whole number, since the digits after it are its own.
  for char in token.replace("⅟", "¹/").chars {
    role = role_of(char)
    if role is :invisible | :apostrophe { continue }
    if role is not :combining {
      numeral = numeral_of(char)
      spoken.add(break_between(previous, numeral))
      previous = numeral
    }

    spoken.push_char(char)
  }

  unicode.nfkc(spoken).replace("{fraction_slash}", "/")
}

// All numerals become ordinary digits, so this keeps 10² from becoming 102. No token has these
// characters of its own.
table break_between(previous: Numeral, next: Numeral) -> Str {
  :other    | _         => ""
  _         | :other    => ""
  :ordinary | :ordinary => ""
  :raised   | :raised   => ""
  :lowered  | :lowered  => ""
  _         | :raised   => "^"
  _         | :lowered  => "_"
  _         | :ordinary => " "
  _         | :whole    => "|"
}

fn numeral_of(char: Char) -> Numeral {
  match char {
    '⁺' | '⁻' => :raised
    _ if is_raised_digit(char) => :raised
    '₀'..='₋' => :lowered
    else => match unicode.category(char) {
      :decimal_number => :ordinary
      :other_number => :whole
      else => :other
    }
  }
}

// An accent is whatever folding takes from a letter, so the breve of the Russian й isn't one.
fn accents_of(caseless: Str) -> List<Mark> {
  var accents = Set<Mark>(), letter: Char = ' '
  for char in caseless.chars {
    parts = if is_changed_by_folding(char) { unicode.nfd("{char}") } else { "{char}" }
    for part in parts.chars {
      if role_of(part) is not :combining { letter = part }
      if role_of(letter) is :letter and part != dotless_i and is_changed_by_folding(part) {
        accents.add(:accent(Accent { letter, accent: part }))
      }
    }
  }

  accents.keys()
}

fn is_changed_by_folding(char: Char) -> Bool { text_search.fold("{char}") != "{char}" }

fn currency_before(gap: Str) -> Mark? {
  currency_of(try last_char(gap, role => role is not :invisible))
}

fn sign_after(token: Str, rest: Str) -> Mark? {
  glyph = try next_glyph(rest, 0)
  last = role_of(try last_char(token, role => role is not :invisible | :combining))
  if glyph.role is :minus {
    is_hyphen = next_role(rest, glyph.end) is :letter | :digit | :ideograph
    return if last is :letter | :ideograph and not is_hyphen { :minus } else { none }
  }

  sign = try sign_of(glyph.char)
  if sign is :foot | :inch and last is not :digit { return none }
  is_doubled = next_glyph(rest, glyph.end) is some(second) and sign_of(second.char) == sign
  if sign is :foot and is_doubled { :inch } else { sign }
}

fn sign_of(char: Char) -> Mark? {
  match char {
    '%' | '\u{ff05}' => :percent
    '°' => :degree
    _ if is_single_quote(char) => :foot
    _ if is_double_quote(char) => :inch
    else => currency_of(char)
  }
}

fn currency_of(char: Char) -> Mark? {
  if unicode.category(char) is not :currency_symbol { return none }

  // A full-width sign has a plain form, but ₨ would become two letters.
  [plain] = unicode.nfkc("{char}").char_list() else return :currency(char)
  :currency(plain)
}

fn last_char(text: Str, is_wanted: fn(Role) -> Bool) -> Char? {
  var chars = text.chars
  while chars.next_back() is some(char) {
    if is_wanted(role_of(char)) { return char }
  }

  none
}
