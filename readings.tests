// The catalog's calls, and how plain words are read and ranked. Queries about numbers, accents and
// signs, lists and not words, and respacing each have a file in tests/.

import ./tests/helpers { filter_of, outlines }

fn shop() -> Catalog {
  var catalog = Catalog.new([
    Field.single("kind"),
    Field.single("color"),
    Field.single("maker"),
    Field.single("place"),
    Field.multiple("material"),
  ])

  for (kind, color, maker, place, materials) in [
    ("Chair", "Orange", "County", "Boston", "Oak Leather"),
    ("Chair", "Black", "Herman Miller", "Orange County", "Steel Leather"),
    ("Chair", "Red", "Herman Miller", "Orange County", "Oak"),
    ("Table", "Purple", "Orange County", "Boston", "Oak Steel"),
    ("Bookshelf", "Black", "County", "São Paulo", "Oak"),
  ] {
    var record: List<(Str, Str)> = [
      ("kind", kind),
      ("color", color),
      ("maker", maker),
      ("place", place),
    ]
    for material in materials.words() { record.push(("material", material)) }
    catalog.add(record)
  }

  catalog
}

test "a filter finds the records that meet all of its conditions" {
  catalog = shop()
  expect catalog.matching([]) == [0, 1, 2, 3, 4]
  expect catalog.matching(filter_of([("kind", "Chair"), ("material", "Oak")])) == [0, 2]
  expect catalog.matching(filter_of([("material", "Steel"), ("material", "Oak")])) == [3]
  expect catalog.matching(filter_of([("maker", "Orange County")])) == [3]
  expect catalog.matching(filter_of([("kind", "Chair"), ("color", "Teal")])) == []
  expect catalog.matching(filter_of([("color", "Teal"), ("size", "L")])) fails :unknown_field(
    "size"
  )
}

test "values are the same whatever their case, but accents and punctuation tell them apart" {
  var catalog = Catalog.new([Field.single("name")])
  for name in ["Rosé", " ROSE\u{301} ", "Rose", "Rosé!"] { catalog.add([("name", name)]) }
  expect catalog.matching(filter_of([("name", "rosé")])) == [0, 1]
}

test "a field can't be declared twice" {
  expect Catalog.new([Field.single("a"), Field.multiple("a")]) fails :duplicate_field("a")
}

test "a record that doesn't fit the fields is refused, and takes no number" {
  var catalog = shop()
  expect catalog.add([("kind", "Lamp"), ("size", "L")]) fails :unknown_field("size")
  expect catalog.add([("color", "Teal"), ("color", "Red")]) fails :several_values("color")
  expect catalog.add([("color", "Teal"), ("color", "teal")]) == 5
  expect catalog.add([]) == 6
  expect catalog.record_count() == 7
  expect catalog.matching(filter_of([("color", "Teal")])) == [5]
}

test "an error names the field at fault" {
  var catalog = shop(), messages = List<Text>()
  _ = Catalog.new([Field.single("a"), Field.single("a")]) catch e { messages.push("{e}") }
  _ = catalog.add([("size", "L")]) catch e { messages.push("{e}") }
  _ = catalog.add([("color", "Red"), ("color", "Blue")]) catch e { messages.push("{e}") }
  expect messages == [
    `the field "a" is declared twice`,
    `the catalog has no field called "size"`,
    `a record has two values for the single-valued field "color"`,
  ]
}

test "field names are compared exactly" {
  other = each("Café", "café ", "cafe", "cafe\u{301}", "caf", "")
  var catalog = Catalog.new([Field.single("café")])
  expect catalog.add([(other, "Noir")]) fails :unknown_field(_)
  expect catalog.matching(filter_of([(other, "Noir")])) fails :unknown_field(_)

  var both = Catalog.new([Field.single("café"), Field.single(other)])
  both.add([("café", "Noir"), (other, "Latte")])
  expect both.matching(filter_of([(other, "Latte")])) == [0]
  expect both.matching(filter_of([(other, "Noir")])) == []
  expect outlines(both, "noir latte", 1) == ["café=Noir, {other}=Latte: 1"]
}

test "every value of a wide record counts, and every condition of a long filter" {
  // Record n lacks just tag n, and the last record has them all.
  tags = List.filled_by(100, n => "tag{n}")
  pairs = tags.map(tag => ("tag", tag[..]))
  var catalog = Catalog.new([Field.multiple("tag")])
  for tag in tags { catalog.add(pairs.filter(pair => pair.1 != tag)) }
  catalog.add(pairs)

  best = catalog.interpret(tags.join(" "), 1).readings[0]
  expect best.filter == filter_of(pairs)
  expect best.match_count == 1
  expect catalog.matching(best.filter) == [100]
  expect catalog.matching(best.filter[1..99]) == [0, 99, 100]
  expect catalog.add(pairs + [("size", "L")]) fails :unknown_field("size")
}

test "a value with no words is stored, but no query names it" {
  var catalog = Catalog.new([Field.single("name")])
  for name in ["", " ", "--"] { catalog.add([("name", name)]) }
  expect catalog.matching(filter_of([("name", "")])) == [0, 1]
  expect catalog.matching(filter_of([("name", "--")])) == [2]
  expect catalog.add([("name", ""), ("name", "Oak")]) fails :several_values("name")
  expect outlines(catalog, "--") == [": 3"]
}

test "orange county chair may mean a place, a color or a maker" {
  found = outlines(shop(), "orange county chair", 100)
  expect found[0] == "place=Orange County, kind=Chair: 2"
  expect found[1] == "color=Orange, maker=County, kind=Chair: 1"
  expect found.first_where(line => line.ends_with(": 0")) == "maker=Orange County, kind=Chair: 0"
}

test "the other words decide which field a phrase belongs to" {
  expect outlines(shop(), "orange county table", 1) == ["maker=Orange County, kind=Table: 1"]
  expect outlines(shop(), "orange county", 2)
    == ["place=Orange County: 2", "maker=Orange County: 1"]
}

test "a reading points back at the query" {
  answer = shop().interpret("très cheap SAO-paulo oak!")
  best = answer.readings[0]
  expect best.filter == filter_of([("place", "São Paulo"), ("material", "Oak")])
  expect best.spans.map(span => span.condition.value) == best.filter
  expect best.spans.map(span => (span.first_token, span.end_token)) == [(2, 4), (4, 5)]
  expect best.spans.map(span => (span.start, span.end)) == [(12, 21), (22, 25)]
  expect best.leftovers == [0, 1]
}

test "only a multi-valued field takes two values" {
  expect outlines(shop(), "red black") == ["color=Black, ?red: 2", "color=Red, ?black: 1"]
  expect outlines(shop(), "steel oak", 1) == ["material=Steel, material=Oak: 1"]
}

test "a value that's typed twice is required once" {
  expect outlines(shop(), "red red") == ["color=Red: 1"]
  expect shop().interpret("red red").readings[0].spans.size == 2
}

test "a filter spells values as their first records did, in the order of the query" {
  var catalog = Catalog.new([Field.multiple("material")])
  catalog.add([("material", " oAK"), ("material", "Steel")])
  catalog.add([("material", "STEEL"), ("material", "Oak")])
  expect outlines(catalog, "oak steel", 1) == ["material= oAK, material=Steel: 2"]
  expect outlines(catalog, "steel oak steel", 1) == ["material=Steel, material= oAK: 2"]
}

test "a reading without matches follows those that leave a word over" {
  expect outlines(shop(), "purple chair")
    == ["kind=Chair, ?purple: 3", "color=Purple, ?chair: 1", "color=Purple, kind=Chair: 0"]
}

test "of the values that tie for a word, the one that was added first comes first" {
  fields =
    each(["color", "maker", "place"], ["place", "color", "maker"], ["place", "maker", "color"])
  var catalog = Catalog.new([Field.single("color"), Field.single("maker"), Field.single("place")])
  for field in fields { catalog.add([(field, "Orange")]) }
  expected = fields.map(field => "{field}=Orange: 1")
  for limit in 1..=3 {
    expect outlines(catalog, "orange", limit) == expected[..limit]
  }
}

test "the search finishes one reading before it starts on those that tie with it" {
  // Each word is in both fields, so over a million readings tie.
  words = List.filled_by(20, n => "word{n}")
  var catalog = Catalog.new([Field.multiple("a"), Field.multiple("b")])
  catalog.add(words.reversed().flat_map(word => [("a", word[..]), ("b", word[..])]))

  answer = catalog.interpret(words.join(" "), 4, effort: 0)
  expect answer.is_exhaustive
  expect answer.readings.map(found => found.filter.map(condition => condition.field).join(""))
    == ["aa", "ab", "ba", "bb"].map(ending => "a".repeat(18) + ending)
}

test "a query with no known word has one reading, which filters nothing" {
  expect outlines(shop(), "something nice") == ["?something, ?nice: 5"]
  expect outlines(shop(), "") == [": 5"]
  expect outlines(Catalog.new([]), "chair") == ["?chair: 0"]
}

test "a record counts as soon as it's added, and one that's refused never does" {
  var catalog = shop()
  expect catalog.add([("kind", "Lamp"), ("kind", "Rug")]) fails :several_values("kind")
  expect outlines(catalog, "lamp") == ["?lamp: 5"]
  catalog.add([("kind", "LAMP")])
  expect outlines(catalog, "lamp") == ["kind=LAMP: 1"]
}

test "small misspellings are corrected, and counted" {
  best = shop().interpret("hermn miler chiar").readings[0]
  expect best.filter == filter_of([("maker", "Herman Miller"), ("kind", "Chair")])
  expect best.spans.map(span => span.edits) == [2, 1]
}

test "a rare value that's spelled right outranks a common one that isn't" {
  var catalog = Catalog.new([Field.single("kind")])
  for _ in 0..1000 { catalog.add([("kind", "Table")]) }
  catalog.add([("kind", "Cable")])
  expect outlines(catalog, "cable") == ["kind=Cable: 1", "kind=Table: 1000"]
}

test "a correction that has matches outranks the exact words that have none" {
  var catalog = shop()
  catalog.add([("kind", "Cable")])
  found = outlines(catalog, "purple cable")
  expect found[0] == "color=Purple, kind=Table: 1"
  expect found.last() == "color=Purple, kind=Cable: 0"
}

test "part of a name can stand for all of it" {
  best = shop().interpret("miller chair").readings[0]
  expect best.filter == filter_of([("maker", "Herman Miller"), ("kind", "Chair")])
  expect best.spans.map(span => span.is_partial) == [true, false]
}

test "the one record that matches is found among a thousand whose values share a word" {
  var catalog = Catalog.new([Field.single("name"), Field.single("city")])
  for n in 0..1000 {
    catalog.add([("name", "Smith {n}"), ("city", if n == 777 { "Boston" } else { "Denver" })])
  }

  smiths = List.filled_by(1000, n => "Smith {n}").join("|")
  expect outlines(catalog, "smith boston", 1) == ["name={smiths}, city=Boston: 1"]
  expect catalog.matching(catalog.interpret("smith boston").readings[0].filter) == [777]
}

test "a query with too many readings to try is still answered, and says that it was cut short" {
  // Each word could fill any field, and there are more words than fields.
  names = List.filled_by(12, n => "field{n}")
  words = List.filled_by(20, n => "word{n}")
  var catalog = Catalog.new(names.map(name => Field.single(name)))
  for shift in 0..20 {
    catalog.add(List.filled_by(12, n => (names[n][..], words[(n + shift) % 20][..])))
  }

  answer = catalog.interpret(words.join(" "), effort: 2000)
  expect not answer.is_exhaustive
  expect answer.readings.map(found => found.match_count) == List.filled(10, 1)
  expect answer.readings[0].filter.size == 12
  expect shop().interpret("orange county chair").is_exhaustive
}

test "any value that has a word is found by typing it" (values: [Text]) {
  // A generated value may repeat its words thousands of times, which takes cubic time.
  set_time_limit(10m)

  var catalog = Catalog.new([Field.single("name")])
  for value in values { catalog.add([("name", value)]) }
  for record, value in values {
    if words_of(value).is_empty() { continue }
    expect catalog.interpret(value, values.size).readings.any(found => {
      found.leftovers.is_empty() and catalog.matching(found.filter).has(record)
    })
  }
}
