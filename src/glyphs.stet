// Says what each character of a text does to the words around it. The forms from U+FF00 on are
// full-width.

import unicode

// This is what Unicode puts in the long form of ½.
pub const fraction_slash: Char = '\u{2044}'

const zero_width_space: Char = '\u{200b}'

pub type Role =
  | letter
  | digit
  | ideograph
  | combining  // An accent or the like, which belongs to the character before it.
  | apostrophe
  | minus
  | point
  | joiner  // It's part of a word only between two digits, as in 1,000, 3/4 and 10⁺².
  | plus
  | hash
  | space
  | other  // All other punctuation and symbols. They're never part of a word.

// A character that can be seen, and the offset of its first byte.
pub data Glyph { char: Char, role: Role, start: Size }

pub fn Glyph.end(self) -> Size { @start + @char.utf8_size() }

// Returns a text's glyphs, in order. Invisible characters are left out, so they part nothing.
pub fn glyphs_of(text: Str) -> List<Glyph> {
  claim every glyph in result { glyph.end() <= text.size }
  claim every later, glyph in result {
    every earlier in result[..later] { earlier.end() <= glyph.start }
  }

  var glyphs = List<Glyph>(), start: Size = 0
  glyphs.reserve(text.char_count())
  for char in text.chars {
    if not is_invisible(char) { glyphs.push(Glyph { char, role: :other, start }) }
    start += char.utf8_size()
  }

  assign_roles(edit glyphs)
  glyphs
}

// Returns the glyphs that a text would have if some of its characters were invisible too.
pub fn ignoring(take glyphs: List<Glyph>, is_ignored: fn(Char) -> Bool) -> List<Glyph> {
  glyphs.retain(glyph => not is_ignored(glyph.char))
  assign_roles(edit glyphs)
  glyphs
}

// The end of a text divides words as any other punctuation does.
pub fn role_at(glyphs: [Glyph], at: Size) -> Role { glyphs.get(at)?.role else :other }

// Returns the role of a word's last glyph, not counting any accents on it.
pub fn last_role(word: [Glyph]) -> Role {
  word.last_where(glyph => glyph.role is not :combining)?.role else :other
}

pub fn Role.is_alphanumeric(self) -> Bool { self is :letter | :digit | :ideograph }

// A role can depend on the next glyph, so roles are assigned once all the glyphs are known.
fn assign_roles(edit glyphs: [Glyph]) {
  for at in 0..glyphs.size {
    glyphs[at].role = role_of(glyphs[at].char, glyphs.get(at + 1)?.char)
  }
}

fn role_of(char: Char, next: Char?) -> Role {
  match char {
    '-' | '\u{2010}' | '\u{2011}' | '\u{2013}' | '\u{2212}' | '\u{ff0d}' => :minus
    '.' | '\u{ff0e}' => :point
    '+' | '\u{ff0b}' => :plus
    '#' | '\u{ff03}' => :hash

    // The minus in m⁻² is as much a part of the number as its digits are.
    '⁻' if next is some(digit) and is_raised_digit(digit) => :digit

    // The full-width comma isn't a joiner, since it divides a Chinese list with no space after it.
    ',' | '⁺' | '⁻' | '₊' | '₋' => :joiner
    _ if is_slash(char) => :joiner
    '`' | '\u{b4}' | '\u{ff40}' => :apostrophe  // These are accents that are typed alone.
    '\u{2bb}' | '\u{2bc}' => :apostrophe        // These are letters, as in Hawaiian.
    _ if is_single_quote(char) => :apostrophe
    _ if char.is_space() or char == zero_width_space => :space
    _ if unicode.script(char) is :han => :ideograph
    _ if unicode.is_letter(char) => :letter
    else => match unicode.category(char) {
      :decimal_number | :letter_number | :other_number => :digit
      :nonspacing_mark | :spacing_mark | :enclosing_mark => :combining
      else => :other
    }
  }
}

fn is_invisible(char: Char) -> Bool {
  unicode.is_default_ignorable(char) and char != zero_width_space
}

// Returns whether a minus or a point right after this character can start a number.
pub fn introduces_number(char: Char) -> Bool {
  match char {
    ',' | '\u{ff0c}' | '、' | '\u{60c}' => true  // The last is Arabic, as is the last semicolon.
    ';' | '\u{ff1b}' | '\u{61b}' | ':' | '\u{ff1a}' => true
    '=' | '<' | '>' | '\u{ff1c}'..='\u{ff1e}' | '^' | '\u{ff3e}' => true
    else => is_slash(char) or unicode.category(char) is :open_punctuation
  }
}

fn is_slash(char: Char) -> Bool { char is '/' | '\u{ff0f}' or char == fraction_slash }

pub fn is_raised_digit(char: Char) -> Bool { char is '⁰' | '¹' | '²' | '³' | '⁴'..='⁹' }

// A quote may be straight, curly, a prime or full-width.
pub fn is_single_quote(char: Char) -> Bool {
  char is '\'' | '\u{2018}' | '\u{2019}' | '\u{2032}' | '\u{ff07}'
}

pub fn is_double_quote(char: Char) -> Bool {
  char is '"' | '\u{201c}' | '\u{201d}' | '\u{2033}' | '\u{ff02}'
}
