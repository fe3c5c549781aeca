// Queries about a word's accents, signs, apostrophes, pluses and #s. A minus or a point that's part
// of a number is tested in numbers.tests.

import readings { Catalog, Field, Token }

import ./helpers { catalog_of, faults, filter_of, nine_and_one, outlines, prices, summaries }

test "an accent counts if it's typed, and is free to leave out" {
  catalog = nine_and_one("Rose", "Rosé")
  expect prices(catalog, each("ROSÉ", "rose\u{301}")) == [("Rosé", 869), ("Rose", 1135)]
  expect prices(catalog, "rose") == [("Rose", 135), ("Rosé", 869)]
  expect prices(nine_and_one("Cake", "Cafe"), "café") == [("Cafe", 1869), ("Cake", 2135)]
}

test "a currency or percent sign counts if it's typed, and is free to leave out" {
  catalog = nine_and_one("$10", "10%")
  expect prices(catalog, "10%") == [("10%", 869), ("$10", 1135)]
  expect prices(catalog, "10") == [("$10", 135), ("10%", 869)]
  expect prices(catalog, "10$") == [("$10", 135), ("10%", 1869)]
  expect prices(catalog, "€10") == [("$10", 1135), ("10%", 1869)]
  expect catalog.interpret("10%").tokens == [Token { text: "10", start: 0, end: 2 }]
}

test "inches aren't feet" {
  expect prices(nine_and_one("6'", "6\""), each("6”", "6''")) == [("6\"", 869), ("6'", 1135)]
}

test "a minus after a letter counts, whether it's typed or left out" {
  catalog = nine_and_one("BBB", "BBB-")
  expect prices(catalog, "BBB-") == [("BBB-", 869), ("BBB", 1135)]
  expect prices(catalog, "bbb-rated") == [("BBB", 3135), ("BBB-", 4869)]
  expect outlines(catalog, "bbb-rated") == ["v=BBB, ?rated: 9", "v=BBB-, ?rated: 1"]
  expect prices(nine_and_one("BBB-", "BBB"), "bbb") == [("BBB", 869), ("BBB-", 1135)]
}

test "a span counts each loose word once, apart from its edits" {
  expect faults(nine_and_one("BBB", "BBB-"), "BBB-") == [(0, 0), (0, 1)]
  expect faults(nine_and_one("Rose", "Rosé"), "rose") == [(0, 0), (0, 0)]
  expect faults(nine_and_one("Cake", "Cafe"), "café") == [(0, 1), (1, 1)]
  expect faults(nine_and_one("Creme Brulee", "Tart"), "$crème- brûlée%") == [(0, 2)]
}

test "an accent fits the same letter anywhere in the word, even beside another accent" {
  expect faults(nine_and_one("Resumé", "Resúme"), "résumé") == [(0, 0), (0, 1)]
  expect faults(nine_and_one("Việt", "Vièt"), "viêt") == [(0, 0), (0, 1)]
}

test "words that fit a value twice take the cheaper place, or else the one with fewer edits" {
  expect faults(nine_and_one("Rose Rosé", "Tart"), "rosé") == [(0, 0)]
  expect faults(nine_and_one("Rosés Rose", "Tart"), "rosé") == [(0, 1)]
  expect faults(nine_and_one("Creme Brulee Crème Brûlées", "Tart"), "crème brûlée") == [(1, 0)]
}

test "a sign that divides a value makes it respaced, so a common loose one can come first" {
  catalog = catalog_of(["US10", "US$10"])
  expect summaries(catalog, "us10$") == ["[v=US$10] 1 1100", "[v=US10] 1 1600"]
  expect catalog.interpret("us10$").readings.map(found => found.spans[0].is_respaced)
    == [true, false]
  expect faults(catalog, "us10$") == [(0, 0), (0, 1)]
  expect summaries(nine_and_one("US10", "US$10"), "us10$")
    == ["[v=US10] 9 1135", "[v=US$10] 1 1369"]
}

test "a value is found however its characters were typed" {
  catalog = catalog_of(["Levi's", "S", "C", "C++", "5", "1.5", "X100", "Ka\u{2bb}ū"])
  (query, name) = each(
    ("Levi\u{b4}s", "Levi's"),
    ("Levi\u{2018}s", "Levi's"),
    ("\u{ff23}\u{ff0b}\u{ff0b}", "C++"),
    ("\u{ff11}\u{ff0e}\u{ff15}", "1.5"),
    ("1\u{2060}.5", "1.5"),
    ("X\u{ad}100", "X100"),
    ("kau", "Ka\u{2bb}ū"),
  )
  expect outlines(catalog, query) == ["v={name}: 1"]
}

test "an era is found with an apostrophe too, and its s isn't a size" {
  var catalog = Catalog.new([Field.single("era"), Field.single("size"), Field.single("kind")])
  for _ in 0..9 {
    catalog.add([("era", "80s"), ("size", "S"), ("kind", "Dress")])
  }

  catalog.add([("era", "70s"), ("size", "M"), ("kind", "Dress")])

  answer = catalog.interpret("70's dress")
  best = answer.readings[0]
  expect answer.tokens.map(token => token.text) == ["70's", "dress"]
  expect best.filter == filter_of([("era", "70s"), ("kind", "Dress")])
  expect (best.match_count, best.cost) == (1, 969)
  expect best.spans.map(span => (span.edits, span.loose_words)) == [(0, 0), (0, 0)]
  expect answer.readings.all(found => found.filter.all(condition => condition.field != "size"))
}

test "C++ and C# keep their signs with no space before a version" {
  catalog = catalog_of(["C11", "C++ 11", "C++ 14", "C# 10"])
  expect summaries(catalog, "c++11") == ["[v=C++ 11] 1 767", "[v=C++ 11|C++ 14] 2 3933"]
  expect catalog.interpret("c++11").tokens.map(token => token.text) == ["c++", "11"]
  expect summaries(catalog, "c#10") == ["[v=C# 10] 1 767"]
}

fn parts() -> Catalog { catalog_of(["C++11", "8GB", "Item 5"]) }

test "a value keeps its pluses too" {
  expect summaries(parts(), "c++ 11") == ["[v=C++11] 1 713"]
  expect not parts().interpret("c++ 11").readings[0].spans[0].is_respaced
}

test "one plus, or a # after a longer word, only divides words" {
  expect summaries(parts(), "8gb+256gb") == ["[v=8GB] 1 3713"]
  expect summaries(parts(), "item#5") == ["[v=Item 5] 1 713"]
}

test "a word keeps its second # unless another word touches it" {
  catalog = catalog_of(["F#", "F##", "F#m"])
  expect summaries(catalog, "F##") == ["[v=F##] 1 713"]
  expect catalog.interpret("F##m").tokens.map(token => token.text) == ["F#", "m"]
  expect summaries(catalog, "F##m")[0] == "[v=F#m] 1 713"
}

test "a plus counts as a letter when its word is corrected" {
  catalog = catalog_of(["A++", "A+"])
  expect summaries(catalog, "A+++") == ["[v=A++] 1 1600"]
  expect faults(catalog, "A+++") == [(1, 0)]
}
