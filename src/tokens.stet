// Divides text into words. Queries and field values both go through here, so that they agree.

import ./glyphs { Glyph, Role, introduces_number, next_glyph, next_role, role_of }

// One word of a text.
pub data Token {
  text: Text,   // The word as it was typed.
  start: Size,  // The offset of its first byte.
  end: Size,    // The offset just past its last byte.
}

// Returns the words of a text, in order.
pub fn tokenize(text: Str) -> List<Token> {
  claim every token in result {
    token.start < token.end <= text.size and token.text == text[token.start..token.end]
  }

  claim every at in 1..result.size { result[at - 1].end <= result[at].start }

  var tokens = List<Token>(), done: Size = 0

  // The dash in "10%-20%" and the dots in "...5" aren't part of the number that follows them, but
  // the minus in "size:-2" is.
  var may_lead = true, is_introduced = false
  while next_glyph(text, done) is some(first) {
    if first.role is :letter | :digit | :ideograph
        or ((may_lead or is_introduced) and leads_number(text, first)) {
      done = word_end(text, first)
      tokens.push(Token { text: text[first.start..done], start: first.start, end: done })
      may_lead = false
      is_introduced = false
    } else {
      done = first.end
      if first.role is :minus | :point { may_lead = false }
      if first.role is :space { may_lead = true }
      is_introduced = introduces_number(first.char)
    }
  }

  tokens
}

// Returns whether a glyph is the sign or the point that starts a number such as -2, .5 or -.5.
fn leads_number(text: Str, glyph: Glyph) -> Bool {
  second = next_glyph(text, glyph.end) else return false
  match (glyph.role, second.role) {
    (:minus | :point, :digit) => true
    (:minus, :point) => next_role(text, second.end) is :digit
    else => false
  }
}

// Returns where the word that starts with this glyph ends.
fn word_end(text: Str, first: Glyph) -> Size {
  claim result >= first.end

  var end = first.end, previous = first.role
  while next_glyph(text, end) is some(glyph) {
    next = next_role(text, glyph.end)
    is_joined = continues_word(previous, glyph.role, next)
      or (previous is :digit and glyph.role is :apostrophe and is_last_s(text, glyph.end))
      or (next is :digit
        and glyph.role is :minus | :plus
        and starts_exponent(text[first.start..end]))
    if not is_joined { break }
    if glyph.role is not :combining { previous = glyph.role }
    end = glyph.end
  }

  end_with_signs(text, first, end)
}

// Returns where a word ends with any pluses and #s that are its own. Those in "A+", "C++11" and
// "C#10" are, but those in "red+chair" and "item#5" divide two words.
fn end_with_signs(text: Str, first: Glyph, end: Size) -> Size {
  claim result >= end

  var signs = List<Glyph>(), signs_end = end
  while next_glyph(text, signs_end) is some(sign) and sign.role is :plus | :hash {
    invariant signs_end >= end and every each in signs { each.end >= end }

    signs.push(sign)
    signs_end = sign.end
  }

  if signs.is_empty() or next_role(text, signs_end) is not :letter | :digit | :ideograph {
    return signs_end
  }

  plus_count = signs.find_where(sign => sign.role is not :plus) else signs.size
  if plus_count >= 2 { return signs[plus_count - 1].end }
  is_one_letter = first.role is :letter
    and text[first.end..end].chars.all(char => role_of(char) is :combining | :invisible)
  if plus_count == 0 and is_one_letter { signs[0].end } else { end }
}

// Returns whether a word is just a number and an e, as before the sign in 1e-5.
fn starts_exponent(word: Str) -> Bool {
  var chars = word.chars.filter(char => role_of(char) is not :invisible)
  chars.pop() is some('e' | 'E' | '\u{ff45}' | '\u{ff25}')
    and not chars.is_empty()
    and chars.all(char => role_of(char) is :digit | :minus | :point | :joiner)
}

// Returns whether an s comes next and ends its word, as after the apostrophe in 70's.
fn is_last_s(text: Str, from: Size) -> Bool {
  letter = next_glyph(text, from) else return false
  if letter.char is not 's' | 'S' | '\u{ff53}' | '\u{ff33}' { return false }
  after = next_glyph(text, letter.end) else return true
  not continues_word(:letter, after.role, next_role(text, after.end))
}

// Chinese has no spaces, so each ideograph is a word, and the catalog's phrases join them up.
table continues_word(previous: Role, current: Role, next: Role) -> Bool {
  _          | :combining        | _       => true
  :ideograph | _                 | _       => false
  _          | :letter or :digit | _       => true
  :letter    | :apostrophe       | :letter => true  // Levi's
  :digit     | :point or :joiner | :digit  => true  // 1.5 or 3/4
  :minus     | :point            | :digit  => true  // -.5
  _          | _                 | _       => false
}
