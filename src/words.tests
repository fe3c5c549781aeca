import ../tests/helpers { texts_of }

fn marks_of(text: Str) -> List<List<Mark>> { words_of(text).map(word => copy word.marks) }

fn accent(letter: Char, accent: Char) -> Mark { :accent(Accent { letter, accent }) }

const acute: Char = '\u{301}'
const dollar = Mark.currency('$')

test "a currency sign belongs to each word that it touches" {
  expect marks_of("$10 10$ \u{ff04}ten $ 10 $") == [[dollar], [dollar], [dollar], []]
  expect marks_of("US$10") == [[dollar], [dollar]]
  expect marks_of("€$10£¥") == [[dollar, :currency('£')]]
  expect marks_of("$-2 $.99 C++$") == [[dollar], [dollar], [dollar]]
  expect marks_of("\u{ffe5}5 ₨5") == [[:currency('¥')], [:currency('₨')]]
}

test "a percent or degree sign belongs to the word before it" {
  expect marks_of("10% ten\u{ff05} %10 10 %") == [[:percent], [:percent], [], []]
  expect marks_of("20°C $5%% 5°'") == [[:degree], [], [dollar, :percent], [:degree]]
}

test "feet and inches follow a digit" {
  foot = each("'", "‘", "’", "′", "\u{ff07}")
  inch = each("\"", "“", "”", "\u{2033}", "\u{ff02}", "''", "’′")
  expect marks_of("6{foot}2{inch} ½{inch} 6{foot}\"") == [[:foot], [:inch], [:inch], [:foot]]
  expect marks_of("kids{foot} {inch}oak{inch} {foot}6 6 {inch}") == [[], [], [], []]
}

test "a minus follows a letter, and joins nothing to it" {
  minus = each("-", "\u{2013}", "\u{2212}", "\u{ff0d}")
  for text in ["A{minus}", "(A{minus})", "A{minus} ", "A{minus}{minus}", "红{minus}"] {
    expect marks_of(text) == [[:minus]]
  }

  expect marks_of("e\u{301}{minus}") == [[accent('e', acute), :minus]]
  for text in ["A{minus}B", "A{minus}1", "A{minus}红", "A1{minus} A", "A+{minus} A {minus}"] {
    expect marks_of(text) == [[], []]
  }

  expect marks_of("{minus}2") == [[]]
}

test "an invisible character doesn't part a word from its sign" {
  expect marks_of("$\u{200e}1 6\u{2060}'\u{2060}' A\u{ad}- A-\u{ad}B")
    == [[dollar], [:inch], [:minus], [], []]
}

test "a word has each accent that folding takes from it" {
  expect marks_of("Résumé") == [[accent('e', acute)]]
  expect marks_of("Việt") == [[accent('e', '\u{323}'), accent('e', '\u{302}')]]
  expect marks_of("Søren Łódź")[0] == [accent('ø', 'ø')]
  expect marks_of("Straße ＴＶ Levi´s ılık чай が कुर्सी").all(marks => marks.is_empty())
}

test "no letter's accents depend on its case or its encoding" {
  for code in 0..0x2000 {
    char = Char.of(u32(code)) else continue
    if not unicode.is_letter(char) { continue }
    for other in [unicode.upper("{char}"), unicode.lower("{char}"), unicode.nfd("{char}")] {
      expect marks_of(other) == marks_of("{char}")
    }
  }
}

const numerals: List<Text> = ["1", "2", "¹", "²", "⁻²", "⁺²", "₁", "₂", "₋₂", "①", "②"]

test "numbers that are written differently are each one word, and never the same one" {
  var numbers = Map<Text, Text>()
  for first in ["1", "2", "12", "21"] {
    for second in numerals + [""] {
      for third in numerals + [""] {
        number = first + second + third
        expect texts_of(number).size == 1
        expect numbers.get_or_insert(texts_of(number)[0], number) == number
      }
    }
  }
}

test "no numeral of any script runs into the ordinary digit beside it" {
  for code in 0..0x20000 {
    char = Char.of(u32(code)) else continue
    if unicode.category(char) is not :other_number { continue }
    plain = unicode.nfkc("{char}")
    if plain == "{char}" { continue }
    expect texts_of("7{char}") != texts_of("7{plain}")
    expect (texts_of("{char}7") == texts_of("{plain}7")) == (char == '⅟')
  }
}

test "a raised or lowered number that follows no other is a plain one" {
  expect texts_of("m² CO₂ C₁₂H₂₂O₁₁ x²³ ²³⁵U ¹/₂ ⑫")
    == ["m2", "co2", "c12h22o11", "x23", "235u", "1/2", "12"]
  expect texts_of("10²m² \u{ff11}0\u{2060}² 10\u{301}²") == texts_of("10²m2 10² 10²")
}

test "each fraction is the same word however it's written, unless it joins another number" {
  for code in 0..0x20000 {
    char = Char.of(u32(code)) else continue
    if unicode.category(char) is not :other_number { continue }
    (top, rest) = unicode.nfkc("{char}").cut_text("\u{2044}")
    bottom = rest else continue

    // One character is only the top of a fraction, and its slash.
    ending = if bottom.is_empty() { "8" } else { "" }
    fraction = "{char}{ending}"
    for slash in ["/", "\u{ff0f}", "\u{2044}"] {
      long = "{top}{slash}{bottom}{ending}"
      for setting in ["_", "-_", "x_", "_mm", "1 _\"", "1-_", "$_", "_,3"] {
        expect words_of(setting.replace("_", fraction)) == words_of(setting.replace("_", long))
      }

      expect texts_of("1{fraction}").size == 1
      expect texts_of("1{fraction}") != texts_of("1{long}")
      expect texts_of("1{fraction}") != texts_of("1 {long}")
    }
  }
}

test "a currency sign doesn't change a number, on either side of its minus" {
  before = each("", "owes ", "(", "5-", "a", "5 - ", "-")
  minus = each("", "-", "\u{2212}")
  digits = each("10", ".50", "1,000", "½")
  currency = each("$", "€", "\u{ffe5}")

  // With no minus, it's only the currency sign that divides the number from a word before it.
  if before == "a" and minus.is_empty() { return }
  expected = texts_of("{before}{minus}{digits}")
  expect texts_of("{before}{minus}{currency}{digits}") == expected
  expect texts_of("{before}{currency}{minus}{digits}") == expected
}
