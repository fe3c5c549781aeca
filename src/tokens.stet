// Divides text into words. Queries and field values both go through here, so that they agree.

import ./glyphs { Glyph, glyphs_of, introduces_number, last_role, role_at }

// One word of a text.
pub data Token {
  text: Text,   // The word as it was typed.
  start: Size,  // The offset of its first byte.
  end: Size,    // The offset just past its last byte.
}

// A word is a text's glyphs from `first` up to but not including `end`.
pub data Extent { first: Size, end: Size }

// Returns the words of a text, in order.
pub fn tokenize(text: Str) -> List<Token> {
  claim every token in result {
    token.start < token.end <= text.size and token.text == text[token.start..token.end]
  }

  claim every at in 1..result.size { result[at - 1].end <= result[at].start }

  glyphs = glyphs_of(text)
  find_words(glyphs).map(word => {
    (start, end) = (glyphs[word.first].start, glyphs[word.end - 1].end())
    Token { text: text[start..end], start, end }
  })
}

// Each word is a stem, and then any pluses and #s that are its own.
pub fn find_words(glyphs: [Glyph]) -> List<Extent> {
  claim every word in result { word.first < word.end <= glyphs.size }
  claim every at in 1..result.size { result[at - 1].end <= result[at].first }

  var words = List<Extent>(), end: Size = 0
  while word_start(glyphs[end..], follows_word: end > 0) is some(gap_size) {
    first = end + gap_size
    end = first + 1
    while continues_stem(glyphs[first..end], glyphs[end..]) { end += 1 }
    end += suffix_size(glyphs[first..end], glyphs[end..])
    words.push(Extent { first, end })
  }

  words
}

// Returns where the first word among some glyphs starts. They come right after another word, or
// else start their text.
pub fn word_start(glyphs: [Glyph], follows_word: Bool) -> Size? {
  for at, glyph in glyphs {
    if glyph.role.is_alphanumeric() { return at }
    if leads_number(glyphs[at..]) and may_lead_after(glyphs[..at], follows_word) { return at }
  }

  none
}

// Returns whether some glyphs start with the minus or the point of a number such as -2, .5 or -.5.
fn leads_number(glyphs: [Glyph]) -> Bool {
  match (role_at(glyphs, 0), role_at(glyphs, 1), role_at(glyphs, 2)) {
    (:minus | :point, :digit, _) => true
    (:minus, :point, :digit) => true
    else => false
  }
}

// Returns whether a minus or a point that comes after this gap is its number's. It is right after a
// colon or the like, as in "size:-2". Otherwise it needs a space since the last word, dash or
// point, so the dash in "10%-20%" and the dots in "...5" only divide words.
fn may_lead_after(gap: [Glyph], follows_word: Bool) -> Bool {
  if gap.last() is some(last) and introduces_number(last.char) { return true }
  nearest =
    gap.last_where(glyph => glyph.role is :space | :minus | :point) else return not follows_word
  nearest.role is :space
}

// Returns whether the first glyph of `rest` is part of the stem before it. Chinese has no spaces,
// so each ideograph is a word, and the catalog's phrases join them up.
fn continues_stem(stem: [Glyph], rest: [Glyph]) -> Bool {
  if role_at(rest, 0) is :combining { return true }
  match (last_role(stem), role_at(rest, 0), role_at(rest, 1)) {
    (:ideograph, _, _) => false
    (_, :letter | :digit, _) => true
    (:letter, :apostrophe, :letter) => true                     // Levi's
    (:digit, :apostrophe, :letter) => is_last_s(rest[1..])      // 70's
    (:digit, :point | :joiner, :digit) => true                  // 1.5 or 3/4
    (:minus, :point, :digit) => true                            // -.5
    (:letter, :minus | :plus, :digit) => is_number_and_e(stem)  // 1e-5
    else => false
  }
}

// Returns whether some glyphs start with an s that ends its stem, as it doesn't in "sofa" or "s's".
fn is_last_s(glyphs: [Glyph]) -> Bool {
  match (role_at(glyphs, 1), role_at(glyphs, 2)) {
    (:letter | :digit | :combining, _) | (:apostrophe, :letter) => false
    else => glyphs[0].char is 's' | 'S' | '\u{ff53}' | '\u{ff33}'
  }
}

fn is_number_and_e(stem: [Glyph]) -> Bool {
  last = stem.size - 1
  last > 0
    and stem[last].char is 'e' | 'E' | '\u{ff45}' | '\u{ff25}'
    and stem[..last].all(glyph => glyph.role is :digit | :minus | :point | :joiner)
}

// Returns how many of the pluses and #s right after a stem are its own. They all are if no other
// word touches them, as in "A+" and "F##". Otherwise those in "C++11" and "C#10" are, but those in
// "red+chair" and "item#5" only divide two words.
fn suffix_size(stem: [Glyph], rest: [Glyph]) -> Size {
  sign_count = rest.find_where(glyph => glyph.role is not :plus | :hash) else rest.size
  if not role_at(rest, sign_count).is_alphanumeric() { return sign_count }
  plus_count = rest.find_where(glyph => glyph.role is not :plus) else rest.size
  if plus_count >= 2 { return plus_count }
  is_one_letter = stem[0].role is :letter and stem[1..].all(glyph => glyph.role is :combining)
  if is_one_letter and rest[0].role is :hash { 1 } else { 0 }
}
