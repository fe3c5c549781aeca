// Turns tokens into the form in which a query's words are compared with a value's.

import text_search
import unicode

import ./glyphs {
  Glyph, fraction_slash, glyphs_of, ignoring, is_double_quote, is_raised_digit, is_single_quote,
  last_role, role_at,
}
import ./spelling { is_loose }
import ./tokens { find_words, tokenize, word_start }

// Its capital is a plain I, so it can't count as accented without making case matter.
const dotless_i: Char = '\u{131}'

// Something that a word's folded text leaves out: an accent on one of its letters, or a sign.
pub type Mark = accent(Accent) | currency(Char) | percent | degree | foot | inch | minus

// A letter such as ø, which can't be taken apart, is its own accent.
pub data Accent { letter: Char, accent: Char }

pub data Word {
  text: Text,  // This is folded, so it has no case, accents or apostrophes.
  marks: List<Mark>,
}

// How a character writes part of a number. A whole one, such as ½ or ⑫, is a number by itself.
type DigitForm = ordinary | raised | lowered | whole | other

// Any accent or sign may be left out, except the minus that makes BBB- another rating than BBB.
pub fn marks_fit(typed: [Mark], meant: [Mark]) -> Bool {
  claim result == not is_loose(typed, meant)

  typed.all(mark => meant.has(mark)) and typed.has(:minus) == meant.has(:minus)
}

// Returns a word for each of a text's tokens.
pub fn words_of(text: Str) -> List<Word> {
  claim if tokenize(text) returns found_tokens { result.size == found_tokens.size }

  glyphs = glyphs_of(text)
  found = find_words(glyphs)
  List.filled_by(found.size, at => {
    gap = glyphs[if at == 0 { 0 } else { found[at - 1].end }..found[at].first]
    token = glyphs[found[at].first..found[at].end]
    rest = glyphs[found[at].end..]
    if may_hide_minus(gap) {
      word_of(gap, with_minus(gap, token, follows_word: at > 0), rest)
    } else {
      word_of(gap, token, rest)
    }
  })
}

// A currency sign keeps the minus in -$10 out of the token, though it's part of the number.
fn may_hide_minus(gap: [Glyph]) -> Bool {
  gap.any(glyph => glyph.role is :minus) and gap.any(glyph => is_currency(glyph.char))
}

// Returns a token from where it would start if the gap before it had no currency signs.
fn with_minus(gap: [Glyph], token: [Glyph], follows_word: Bool) -> List<Glyph> {
  kept = ignoring(gap + token, is_currency)
  start = word_start(kept, follows_word) else panic("the token is still there")
  kept[start..]
}

// `gap` is what has come since the last token, and `rest` is all that follows this one.
fn word_of(gap: [Glyph], token: [Glyph], rest: [Glyph]) -> Word {
  caseless = unicode.fold_full(plain_form(token))
  text = text_search.fold(caseless)
  var marks = if text == caseless { List<Mark>() } else { accents_of(caseless) }
  if sign_before(gap) is some(sign) { marks.push(sign) }
  if sign_after(token, rest) is some(sign) { marks.push(sign) }
  Word { text, marks }
}

// Returns a token without its apostrophes, and with the rest in one form each.
fn plain_form(token: [Glyph]) -> Text {
  var spoken = "", previous = DigitForm.other
  for glyph in token {
    if glyph.role is :apostrophe { continue }
    if glyph.role is not :combining {
      form = digit_form_of(glyph.char)
      spoken.add(break_between(previous, form))

      // ⅟ is a raised 1 and a slash, so the digits after it are its own.
      previous = if glyph.char == '⅟' { :other } else { form }
    }

    spoken.push_char(glyph.char)
  }

  unicode.nfkc(spoken).replace("{fraction_slash}", "/")
}

// Digits of every form become ordinary ones, so this keeps 10² from becoming 102. No token has
// these characters of its own.
table break_between(previous: DigitForm, next: DigitForm) -> Str {
  :other    | _         => ""
  _         | :other    => ""
  :ordinary | :ordinary => ""
  :raised   | :raised   => ""
  :lowered  | :lowered  => ""
  _         | :raised   => "^"
  _         | :lowered  => "_"
  _         | :ordinary => " "
  _         | :whole    => "|"
}

fn digit_form_of(char: Char) -> DigitForm {
  match char {
    '⁺' | '⁻' | '⅟' => :raised
    _ if is_raised_digit(char) => :raised
    '₀'..='₋' => :lowered
    else => match unicode.category(char) {
      :decimal_number => :ordinary
      :other_number => :whole
      else => :other
    }
  }
}

// An accent is whatever folding takes from a letter, so the breve of the Russian й isn't one.
fn accents_of(caseless: Str) -> List<Mark> {
  var parts = ""
  for char in caseless.chars {
    parts.add(if is_changed_by_folding(char) { unicode.nfd("{char}") } else { "{char}" })
  }

  var accents = Set<Mark>(), base: Glyph? = none
  for part in glyphs_of(parts) {
    if part.role is not :combining { base = part }
    letter = base else continue
    if letter.role is :letter and part.char != dotless_i and is_changed_by_folding(part.char) {
      accents.add(:accent(Accent { letter: letter.char, accent: part.char }))
    }
  }

  accents.keys()
}

fn is_changed_by_folding(char: Char) -> Bool { text_search.fold("{char}") != "{char}" }

fn sign_before(gap: [Glyph]) -> Mark? { currency_of(try gap.last()?.char) }

fn sign_after(token: [Glyph], rest: [Glyph]) -> Mark? {
  next = try rest.first()
  if next.role is :minus {
    is_hyphen = role_at(rest, 1).is_alphanumeric()
    return if last_role(token) is :letter | :ideograph and not is_hyphen { :minus } else { none }
  }

  sign = try sign_of(next.char)
  if sign is :foot | :inch and last_role(token) is not :digit { return none }
  is_doubled = rest.get(1) is some(second) and sign_of(second.char) == sign
  if sign is :foot and is_doubled { :inch } else { sign }
}

fn sign_of(char: Char) -> Mark? {
  match char {
    '%' | '\u{ff05}' => :percent
    '°' => :degree
    _ if is_single_quote(char) => :foot
    _ if is_double_quote(char) => :inch
    else => currency_of(char)
  }
}

fn currency_of(char: Char) -> Mark? {
  if not is_currency(char) { return none }

  // A full-width sign has a plain form, but ₨ would become two letters.
  [plain] = unicode.nfkc("{char}").char_list() else return :currency(char)
  :currency(plain)
}

fn is_currency(char: Char) -> Bool { unicode.category(char) is :currency_symbol }
