// Queries whose spaces aren't where the catalog's are.

import random
import readings { Catalog, Field }

import ./helpers { catalog_of, summaries }
import ./plain_spelling { numbers_in }

fn shop() -> Catalog {
  var catalog = Catalog.new([Field.single("kind"), Field.single("maker")])
  for (kind, maker) in [
    ("Bookshelf", "IKEA"),
    ("Nightstand", "IKEA"),
    ("TV Stand", "CB2"),
    ("Sofa Bed", "La-Z-Boy"),
    ("Sofa", "La-Z-Boy"),
    ("Bar Stool", "Café Noir"),
    ("Armchair", "Herman Miller"),
    ("Office Chair", "Herman Miller"),
    ("Nightstand", "CB2"),
  ] {
    catalog.add([("kind", kind), ("maker", maker)])
  }

  catalog
}

// Lists whether each span of the best reading is respaced.
fn respaced(catalog: Catalog, query: Str) -> List<Bool> {
  catalog.interpret(query).readings[0].spans.map(span => span.is_respaced)
}

test "two words find a value that has one" {
  query = each("book shelf", "book-shelf")
  expect summaries(shop(), query) == ["[kind=Bookshelf] 1 1360"]
  spans = shop().interpret(query).readings[0].spans
  expect spans.map(span => (span.first_token, span.end_token, span.start, span.end))
    == [(0, 2, 0, 10)]
  expect spans[0].is_respaced and not spans[0].is_partial and spans[0].edits == 0
}

test "words that are divided as the value's are aren't respaced" {
  expect summaries(shop(), "bookshelf") == ["[kind=Bookshelf] 1 860"]
  expect respaced(shop(), "bookshelf") == [false]
  expect respaced(shop(), "sofa bed la z boy") == [false, false]
}

test "a respaced span is offered beside the others" {
  expect summaries(shop(), "night stand") == ["[kind=Nightstand] 2 1120", "[kind=TV Stand] 1 4360"]
}

test "it costs the same however many spaces differ" {
  expect summaries(shop(), each("lazboy", "laz boy", "l azb o y")) == ["[maker=La-Z-Boy] 2 1120"]
  expect summaries(shop(), "hermanmiller arm chair")[0]
    == "[maker=Herman Miller, kind=Armchair] 1 1988"
  expect respaced(shop(), "hermanmiller arm chair") == [true, true]
}

test "a respaced span can be in a list, be excluded or be merged" {
  query = "book shelf or night stand not cb 2"
  expect summaries(shop(), query)[0] == "[kind=Bookshelf|Nightstand, maker!=CB2] 2 2900"
  best = shop().interpret(query).readings[0]
  expect best.operators == [2, 5] and best.leftovers == []
  expect summaries(shop(), "chair officechair")[0] == "[kind=Office Chair] 1 1960"
}

test "a respaced span has at most one loose word" {
  (query, summary, loose_words) = each(
    ("cafenoir", "[maker=Café Noir] 1 1360", 0),
    ("cafénoir", "[maker=Café Noir] 1 1360", 0),
    ("bóok shélf", "[kind=Bookshelf] 1 2360", 1),
  )
  expect summaries(shop(), query) == [summary]
  expect shop().interpret(query).readings[0].spans[0].loose_words == loose_words
}

test "nothing else is corrected in a respaced span" {
  expect summaries(shop(), "barstools") == ["[] 9 3000"]
  expect summaries(shop(), "book shelve") == ["[] 9 6000"]
}

test "respacing never makes a word that joins or excludes" {
  expect summaries(shop(), "with out ikea") == ["[maker=IKEA] 2 6620"]
  expect shop().interpret("with out ikea").readings[0].leftovers == [0, 1]
  expect shop().interpret("ikea o r cb2").readings.all(found => found.operators == [])
  expect shop().interpret("notikea").readings[0].filter == []
}

test "words with digits are respaced, but part of a value isn't" {
  catalog = catalog_of(["iPhone 15", "iPhone 15 Pro", "iPhone X", "RTX4090"])
  expect summaries(catalog, "rtx 4090") == ["[v=RTX4090] 1 1267"]
  expect summaries(catalog, "iphone15") == ["[v=iPhone 15] 1 1267"]
  expect summaries(catalog, "iphone15 pro")[0] == "[v=iPhone 15 Pro] 1 1267"
  expect summaries(catalog, "iphonex")
    == ["[v=iPhone X] 1 1267", "[v=iPhone 15|iPhone 15 Pro|iPhone X] 3 1738"]
  expect summaries(catalog, "15pro") == ["[] 4 3000"]
  expect summaries(catalog, "rtx 40 90") == ["[] 4 9000"]
}

test "or and the not words can be in a respaced span" {
  var catalog = Catalog.new([Field.single("kind"), Field.multiple("finish")])
  for finish in ["Nonstick", "Enamel"] { catalog.add([("kind", "Pan"), ("finish", finish)]) }
  expect summaries(catalog, "non stick pan")[0] == "[finish=Nonstick, kind=Pan] 1 1200"
  expect summaries(catalog, "pan not non-stick")[0] == "[kind=Pan, finish!=Nonstick] 1 1300"
  expect summaries(catalog_of(["Doormat"]), "do or mat") == ["[v=Doormat] 1 600"]
}

// Returns some pieces with or without a space after each.
fn any_spacing(edit rng: random.Rng, pieces: [Str]) -> Text {
  pieces.map(piece => piece + if rng.below(2) == 0 { " " } else { "" }).join("")
}

test "wherever the spaces fall, a span's numbers are its value's" (seed: u64) {
  var rng = random.new(seed)
  choices: List<Str> = ["1", "2", "10", "1/2", "2.5", ".5", "-2", "1,000", "x", "mm"]
  pieces = List.filled_by(2 + rng.below(4), _ => choices[rng.below(choices.size)])
  values = List.filled_by(8, _ => any_spacing(edit rng, pieces))
  catalog = catalog_of(values.map(value => value[..]))
  answer = catalog.interpret(any_spacing(edit rng, pieces), 100)
  for span in answer.readings.flat_map(found => copy found.spans) {
    if span.is_partial { continue }
    typed = answer.tokens[span.first_token..span.end_token]
    expect typed.flat_map(token => numbers_in(token.text))
      == catalog.interpret(span.values[0]).tokens.flat_map(token => numbers_in(token.text))
  }
}

test "a respaced value that fits what was typed comes before a loose one, however rare it is" {
  var catalog = catalog_of(["Rosé Wine"])
  for _ in 0..1000 { catalog.add([("v", "Rose Wine")]) }
  expect catalog.interpret("roséwine").readings.map(found => "{found.filter}")
    == ["[v=Rosé Wine]", "[v=Rose Wine]"]
}
