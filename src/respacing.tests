import ../tests/helpers { phrases_of }
import ./words { words_of }

// Describes each respacing, as the query's words and the value. A loose one ends with a ?.
fn respaced(values: [Str], query: Str) -> List<Text> {
  phrases = phrases_of(values)
  words = words_of(query)
  var lines = List<Text>()
  for first in 0..words.size {
    for respacing in respacings_at(phrases, words, first) {
      typed = words[respacing.first..respacing.end].map(word => word.text[..])
      lines.push("{typed.join(" ")}: {values[respacing.value]}{"?".repeat(respacing.loose_words)}")
    }
  }

  lines
}

test "words respace each value that has just their letters, divided differently" {
  values: List<Str> = ["Sofabed", "Sofa Bed", "So Fabed", "Sofa Beds", "Sofa", ""]
  expect respaced(values, "a sofa bed") == ["sofa bed: Sofabed", "sofa bed: So Fabed"]
  expect respaced(values, "so fa bed s") == [
    "so fa: Sofa",
    "so fa bed: Sofabed",
    "so fa bed: Sofa Bed",
    "so fa bed: So Fabed",
    "so fa bed s: Sofa Beds",
  ]
  expect respaced([], "sofa bed") == []
}

test "a value of any length is respaced, beside longer and shorter ones that start alike" {
  size = each(2..70)
  values = [size, size + 9, size - 1].map(count => "a".repeat(count))
  query = "{values[2]} a aaaaaaaaa"
  expect respaced(values.map(value => value[..]), query).first_items(2)
    == ["{values[2]} a: {values[0]}", "{query}: {values[1]}"]
}

test "a word with nothing to compare doesn't start or end a respacing, or name a blank value" {
  // A tatweel counts as an accent, since folding takes it away.
  expect respaced(["Sofa"], "\u{640} so \u{640} fa \u{640}") == ["so  fa: Sofa?"]
  expect respaced(["Sofa", ""], "\u{640} sofa \u{640}") == []
}

test "a respacing's words count as one for accents and signs" {
  expect respaced(["Café Noir"], "cafenoir ca fénoir cafe no ír")
    == ["cafenoir: Café Noir", "ca fenoir: Café Noir", "cafe no ir: Café Noir?"]
  expect respaced(["Bookshelf"], "$bóok shélf%") == ["book shelf: Bookshelf?"]
  expect respaced(["AA-", "AA"], "a a") == ["a a: AA-?", "a a: AA"]
  expect respaced(["AA-", "AA"], "a- a") == ["a a: AA-", "a a: AA?"]
}

test "a space may come or go beside a number" {
  (a, b) = each(("2x4", "2 x 4"), ("1.5mm", "1.5 mm"), ("mk1 2", "mk 1 2"), ("m²", "m 2"))
  expect respaced([a], b).size == 1 and respaced([b], a).size == 1
}

test "a space never joins two numbers or splits one" {
  (a, b) = each(
    ("12", "1 2"),
    ("1012", "10-12"),
    ("11/2", "1 1/2"),
    ("11/2", "1 ½"),
    ("1.5", "1 .5"),
    ("1.5", "⒈ 5"),
    ("1/8", "⅟ 8"),
    ("1,5", "\u{1f102} 5"),
    ("²⁻³", "2 -3"),
    ("½3", "1/2 3"),
    ("102", "10 ²"),
    ("62", "6'2\""),
    ("1 23", "12 3"),
    ("iPhone 15", "iphone1 5"),
    ("١٢", "١ ٢"),
    ("፲፪", "፲ ፪"),
    ("12", "1 \u{640} 2"),
    ("1\u{20e3}2\u{20e3}", "1\u{20e3} 2\u{20e3}"),
  )
  expect respaced([a], b) == [] and respaced([b], a) == []
}
