import random

import ../tests/helpers { texts_of }
import ./words { words_of }

expect texts_of("") == []
expect texts_of(" -- ?! ") == []
expect texts_of("Orange-County,  CHAIR.") == ["orange", "county", "chair"]
expect texts_of("Café Cafe\u{301} Straße ＴＶ") == ["cafe", "cafe", "strasse", "tv"]
expect texts_of("Levi's Levi’s 'kids' arm\u{ad}chair") == ["levis", "levis", "kids", "armchair"]
expect texts_of("1.5 3/4 oak/ash 2. 5") == ["1.5", "3/4", "oak", "ash", "2", "5"]
expect texts_of("1,000 1,234,567.89, 1,,2 1.,2") == ["1,000", "1,234,567.89", "1", "2", "1", "2"]
expect texts_of("-2 .5 -.5 (\u{2212}3) $.99 +.5") == ["-2", ".5", "-.5", "-3", ".99", ".5"]

expect texts_of("10-12 10%-20% No.5 - 6 ...7 --8 -.")
  == ["10", "12", "10", "20", "no", "5", "6", "7", "8"]

expect texts_of("C++, F# red+chair #1") == ["c++", "f#", "red", "chair", "1"]
expect texts_of("red\u{200b}chair\u{a0}oak") == ["red", "chair", "oak"]
expect texts_of("红色ikea椅子") == ["红", "色", "ikea", "椅", "子"]
expect texts_of("लाल कुर्सी") == ["लाल", "कुर्सी"]
expect texts_of("เก้าอี้สีแดง あかいいす").size == 2
expect texts_of("oʼclock it''s café's cafe\u{301}'s") == ["oclock", "it", "s", "cafes", "cafes"]
expect texts_of("1\u{ff0c}2") == ["1", "2"]
expect texts_of("m² Ⅳ c+红") == ["m2", "iv", "c", "红"]

test "every punctuation mark divides words, but for the few exceptions" {
  for byte in `!"#$%&'()*+,-./:;<=>?@[\]^_{|}~`.bytes {
    mark = "{Char(byte)}"
    is_in_number = mark is "." | "," | "/"
    expect texts_of("1{mark}2").join(" ") == if is_in_number { "1{mark}2" } else { "1 2" }
    word = if mark == "#" { "a#" } else { "a" }
    expect texts_of("a{mark}b").join(" ") == if mark == "'" { "ab" } else { "{word} b" }
    expect texts_of("a{mark} b").join(" ") == if mark is "+" | "#" { "a{mark} b" } else { "a b" }
    number = if mark is "-" | "." { "{mark}2" } else { "2" }
    expect texts_of("{mark}a{mark}1{mark}b {mark}2") == [word, "1", "b", number]
  }
}

test "a token's offsets count bytes" {
  expect tokenize("¡Café Noir!")
    == [Token { text: "Café", start: 2, end: 7 }, Token { text: "Noir", start: 8, end: 12 }]
}

test "tokens are pieces of the text, in order, and no letter falls between them" (text: Text) {
  var done = 0, between = ""
  for token in tokenize(text) {
    expect done <= token.start < token.end
    expect text[token.start..token.end] == token.text
    between.add(text[done..token.start])
    done = token.end
  }

  between.add(text[done..])
  expect not between.bytes.any(byte => byte.is_letter() or byte.is_digit())
}

// The claims about spelling use `words_of` too, so only tests would notice if it lost something.
test "no word is too long, and no text has too many" {
  words = List.filled_by(2000, n => "word{n}") + ["ab".repeat(5000) + "c"]
  expect texts_of(words.join(" ").upper_ascii()) == words
}

// A character's plain form, and then the other ways to type it.
table Key    | forms: Str {
  letter     | "cC\u{ff43}"
  accent     | "\u{301}\u{341}"
  digit      | "1\u{ff11}"
  ideograph  | "红"
  apostrophe | "'\u{2019}\u{2018}\u{2bc}\u{2bb}\u{2032}\u{b4}`\u{ff07}\u{ff40}"
  point      | ".\u{ff0e}"
  comma      | ","
  slash      | "/\u{ff0f}\u{2044}"
  plus       | "+\u{ff0b}"
  hash       | "#\u{ff03}"
  hyphen     | "-\u{2010}\u{2011}\u{2013}\u{2212}\u{ff0d}"
  colon      | ":\u{ff1a}"
  semicolon  | ";\u{ff1b}"
  bracket    | "(\u{ff08}"
  relation   | "=\u{ff1d}"
  space      | " \t\n\u{a0}\u{3000}\u{200b}"
}

const invisibles = "\u{ad}\u{34f}\u{200c}\u{200d}\u{200e}\u{2060}\u{fe0f}\u{feff}"

fn any_char(edit rng: random.Rng, text: Str) -> Char {
  chars = text.char_list()
  chars[rng.below(chars.size)]
}

test "a text has the same words however it's typed, and whatever is hidden in it" (seed: u64) {
  var rng = random.new(seed), plain = "", typed = ""
  for _ in 0..200 {
    key = if rng.below(3) == 0 { Key.all[rng.below(3)] } else { Key.all[rng.below(Key.all.size)] }
    plain.push_char(key.forms.char_list()[0])
    typed.push_char(any_char(edit rng, key.forms))
    while rng.below(4) == 0 { typed.push_char(any_char(edit rng, invisibles)) }
  }

  expect texts_of(typed) == texts_of(plain)
}

// Returns a few characters of any kind, each typed in any way.
fn any_text(edit rng: random.Rng) -> Text {
  var text = ""
  for _ in 0..rng.below(4) {
    text.push_char(any_char(edit rng, Key.all[rng.below(Key.all.size)].forms))
  }

  text
}

test "an apostrophe before a word's last s changes no word, and no sign" (seed: u64) {
  var rng = random.new(seed)
  for _ in 0..20 {
    stem = "{any_text(edit rng)}{any_char(edit rng, "cé07\u{ff11}²½")}"
    apostrophe = any_char(edit rng, Key.apostrophe.forms)
    hidden = if rng.below(4) == 0 { "{any_char(edit rng, invisibles)}" } else { "" }
    s = any_char(edit rng, "sS\u{ff53}\u{ff33}")
    rest = if rng.below(4) == 0 {
      ""
    } else {
      "{any_char(edit rng, " .,-/)红")}{any_text(edit rng)}"
    }

    expect words_of("{stem}{apostrophe}{hidden}{s}{rest}") == words_of("{stem}{s}{rest}")
  }
}

test "any other apostrophe after a digit divides words" {
  rest = each("2\"", "c", "sofa", "s2", "s's", "ś", "s\u{301}", "s\u{ad}c", "'s", " s")
  expect texts_of("6'{rest}") == ["6"] + texts_of(rest)
}

// The plain ones, their full-width forms, and those of other scripts.
const dividers = ",;:/([\{=<>^，；：\u{ff0f}（［\u{ff5b}＝＜＞＾\u{2044}、\u{60c}\u{61b}「【⟨"

fn any_of(edit rng: random.Rng, texts: [Str]) -> Text { texts[rng.below(texts.size)] }

test "a number is the same word after any divider as it is alone, whatever came before" (
  seed: u64,
) {
  var rng = random.new(seed)
  for divider in dividers.chars {
    before = any_text(edit rng) + any_of(edit rng, ["", "size", "5", "2.5mm", "10%", "--", "..."])
    hidden = if rng.below(4) == 0 { "{any_char(edit rng, invisibles)}" } else { "" }
    minus = any_char(edit rng, Key.hyphen.forms)
    point = any_char(edit rng, Key.point.forms)
    start = any_of(edit rng, ["{minus}", "{point}", "{minus}{point}", "{minus}$", "€{minus}"])
    number = start + any_of(edit rng, ["2", "25mm", "1,000"])
    expect texts_of("{before}{divider}{hidden}{number}") == texts_of(before) + texts_of(number)
  }
}

test "after any other punctuation that touches a word, a minus or a point only divides" {
  lead = each("-", ".")
  for mark in `!"$%&')*-.?@\]_|}~`.chars { expect texts_of("10{mark}{lead}20") == ["10", "20"] }
}

test "a number with an exponent is one word, which has both of its signs" (seed: u64) {
  var rng = random.new(seed)
  for _ in 0..20 {
    number =
      any_of(edit rng, ["", "-"]) + any_of(edit rng, ["1", "25", "2.5", ".5", "1,000", "\u{ff11}"])
    e = any_char(edit rng, "eE\u{ff45}\u{ff25}")
    sign = if rng.below(2) == 0 { Key.plus } else { Key.hyphen }
    power = any_of(edit rng, ["5", "05", "12", "3mol"])
    var typed = any_of(edit rng, ["", " ", "(", "="])
    for char in "{number}{e}{any_char(edit rng, sign.forms)}{power}".chars {
      typed.push_char(char)
      if rng.below(8) == 0 { typed.push_char(any_char(edit rng, invisibles)) }
    }

    expect texts_of(typed) == ["{texts_of(number)[0]}e{sign.forms[..1]}{power}"]
  }
}

test "a sign after any other word, or before anything but a digit, isn't an exponent's" {
  sign = each("-", "+")
  for word in ["e", "size", "x1e", "1ee", "1x", "1é", "1e\u{301}", "1e5", "1x2e", "1e-5e"] {
    expect texts_of("{word}{sign}5") == texts_of(word) + ["5"]
  }

  expect texts_of("1e{sign}x 1e#5") == ["1e", "x", "1e", "5"]
}

test "a raised number keeps its minus, whatever comes before it" (seed: u64) {
  var rng = random.new(seed)
  for digit in "⁰¹²³⁴⁵⁶⁷⁸⁹".chars {
    before = any_text(edit rng) + any_of(edit rng, ["", "", "m", "10", "m²", "(m)", "5%"])
    hidden = if rng.below(4) == 0 { "{any_char(edit rng, invisibles)}" } else { "" }
    negative = texts_of("{before}⁻{hidden}{digit}")
    positive = texts_of("{before}{digit}")
    expect negative.size == positive.size
    expect negative[negative.size - 1].ends_with("-{texts_of("{digit}")[0]}")
  }
}

test "a raised minus only starts a number before a raised digit" {
  expect texts_of("Cl⁻ m⁻2 ⁻x") == ["cl", "m", "2", "x"]
}

test "pluses, or a # after one letter, are a word's with or without a space after them" (
  seed: u64,
) {
  var rng = random.new(seed)
  for _ in 0..20 {
    (stem, signs) = if rng.below(2) == 0 {
      (any_of(edit rng, ["c", "F", "é", "e\u{301}", "я", "\u{ff43}\u{ad}"]), [Key.hash].list())
    } else {
      (any_of(edit rng, ["c", "Notepad", "5", "1e", "红"]), List.filled(2 + rng.below(3), Key.plus))
    }

    var word = stem
    for sign in signs {
      word.push_char(any_char(edit rng, sign.forms))
      if rng.below(4) == 0 { word.push_char(any_char(edit rng, invisibles)) }
    }

    other_sign = if signs[0] == :hash { "+" } else { "#" }
    rest = any_of(edit rng, ["", "", other_sign])
      + any_of(edit rng, ["11", "x", "c#", "红"])
      + any_text(edit rng)
    expect texts_of(word + rest) == texts_of(word) + texts_of(rest)
  }
}

test "any other + or # between two words only divides them" {
  for word in ["c+", "s21+", "item#", "item##", "5#", "c5#", "红#", "c+#", "item#++"] {
    expect texts_of("{word}5") == [word.trim_chars(ascii_set("+#")), "5"]
  }
}

test "a word keeps all of its signs if no other word touches them" {
  expect texts_of("F## A+++ c#+ c++#") == ["f##", "a+++", "c#+", "c++#"]
}
