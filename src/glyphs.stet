// Says what each character of a text does to the words around it. The forms from U+FF00 on are
// full-width.

import unicode

// This is what Unicode puts in the long form of ½.
pub const fraction_slash: Char = '\u{2044}'

const zero_width_space: Char = '\u{200b}'

pub type Role =
  | letter
  | digit
  | ideograph
  | combining  // An accent or the like, which belongs to the character before it.
  | apostrophe
  | minus
  | point
  | joiner  // It's part of a word only between two digits, as in 1,000, 3/4 and 10⁺².
  | plus
  | hash
  | space
  | invisible
  | other  // All other punctuation and symbols. They're never part of a word.

// A character that can be seen, and the offsets of its bytes.
pub data Glyph { char: Char, role: Role, start: Size, end: Size }

// Returns the first glyph from this offset on. The minus in m⁻² counts as one of its number's
// digits.
pub fn next_glyph(text: Str, from: Size) -> Glyph? {
  claim if result is some(glyph) { from <= glyph.start < glyph.end }

  var start = from
  for char in text[from..].chars {
    glyph = Glyph { char, role: role_of(char), start, end: start + char.utf8_size() }
    if char == '⁻' and starts_raised(text[glyph.end..]) { return Glyph { ..glyph, role: :digit } }
    if glyph.role is not :invisible { return glyph }
    start = glyph.end
  }

  none
}

fn starts_raised(text: Str) -> Bool {
  text.chars.first_where(char => role_of(char) is not :invisible) is some(first)
    and is_raised_digit(first)
}

pub fn next_role(text: Str, from: Size) -> Role { next_glyph(text, from)?.role else :other }

pub fn role_of(char: Char) -> Role {
  match char {
    '-' | '\u{2010}' | '\u{2011}' | '\u{2013}' | '\u{2212}' | '\u{ff0d}' => :minus
    '.' | '\u{ff0e}' => :point
    '+' | '\u{ff0b}' => :plus
    '#' | '\u{ff03}' => :hash

    // The full-width comma isn't one, since it divides a Chinese list with no space after it.
    ',' | '⁺' | '⁻' | '₊' | '₋' => :joiner
    _ if is_slash(char) => :joiner
    '`' | '\u{b4}' | '\u{ff40}' => :apostrophe  // These are accents that are typed alone.
    '\u{2bb}' | '\u{2bc}' => :apostrophe        // These are letters, as in Hawaiian.
    _ if is_single_quote(char) => :apostrophe
    _ if char.is_space() or char == zero_width_space => :space
    _ if unicode.is_default_ignorable(char) => :invisible
    _ if unicode.script(char) is :han => :ideograph
    _ if unicode.is_letter(char) => :letter
    else => match unicode.category(char) {
      :decimal_number | :letter_number | :other_number => :digit
      :nonspacing_mark | :spacing_mark | :enclosing_mark => :combining
      else => :other
    }
  }
}

// Returns whether a minus or a point right after this character can start a number.
pub fn introduces_number(char: Char) -> Bool {
  match char {
    ',' | '\u{ff0c}' | '、' | '\u{60c}' => true  // The last is Arabic, as is the last semicolon.
    ';' | '\u{ff1b}' | '\u{61b}' | ':' | '\u{ff1a}' => true
    '=' | '<' | '>' | '\u{ff1c}'..='\u{ff1e}' | '^' | '\u{ff3e}' => true
    else => is_slash(char) or unicode.category(char) is :open_punctuation
  }
}

fn is_slash(char: Char) -> Bool { char is '/' | '\u{ff0f}' or char == fraction_slash }

pub fn is_raised_digit(char: Char) -> Bool { char is '⁰' | '¹' | '²' | '³' | '⁴'..='⁹' }

// A quote may be straight, curly, a prime or full-width.
pub fn is_single_quote(char: Char) -> Bool {
  char is '\'' | '\u{2018}' | '\u{2019}' | '\u{2032}' | '\u{ff07}'
}

pub fn is_double_quote(char: Char) -> Bool {
  char is '"' | '\u{201c}' | '\u{201d}' | '\u{2033}' | '\u{ff02}'
}
