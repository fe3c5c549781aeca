// Conditions that allow several values or rule them out, and the queries that lead to them.

import readings { Catalog, Condition, Field }
import tasks

import ./helpers { catalog_of, summaries }

fn furniture() -> Catalog {
  var catalog =
    Catalog.new([Field.single("kind"), Field.single("color"), Field.multiple("material")])
  for (kind, color, materials) in [
    ("Office Chair", "Red", "Leather"),
    ("Office Chair", "Black", "Steel"),
    ("Dining Chair", "Black", "Oak"),
    ("Dining Chair", "White", "Oak,Leather"),
    ("Sofa", "Red", "Leather"),
    ("Sofa", "Black", "Faux Leather"),
    ("Sofa", "White", ""),
    ("Sofa", "Red", "Velvet"),
    ("Sofa Bed", "Black", "Velvet"),
    ("Platform Bed", "White", "Oak"),
  ] {
    var record: List<(Str, Str)> = [("kind", kind), ("color", color)]
    for material in materials.split(',') {
      if not material.is_empty() { record.push(("material", material)) }
    }

    catalog.add(record)
  }

  catalog
}

fn any_of(field: Str, take values: List<Text>) -> Condition { Condition { field, values } }

fn none_of(field: Str, take values: List<Text>) -> Condition {
  Condition { field, values, is_excluded: true }
}

expect "{any_of("color", ["Red", "Black"])}" == "color=Red|Black"
expect "{none_of("color", ["Red", "Black"])}" == "color!=Red|Black"

test "a record meets a required condition by holding any of its values" {
  catalog = furniture()
  expect catalog.matching([any_of("material", ["Leather", "oak", "Oak"])]) == [0, 2, 3, 4, 9]
  expect catalog.matching([any_of("color", ["Mauve", "Red"]), any_of("kind", ["Sofa"])]) == [4, 7]
  expect catalog.matching([any_of("color", [])]) == []
}

test "a record meets an excluded condition by holding none of its values, or lacking the field" {
  catalog = furniture()
  expect catalog.matching([none_of("color", ["Red", "Mauve"])]) == [1, 2, 3, 5, 6, 8, 9]
  expect catalog.matching([none_of("material", ["Leather", "Velvet"])]) == [1, 2, 5, 6, 9]
  expect catalog.matching([none_of("material", ["Oak"]), any_of("color", ["White"])]) == [6]
  expect catalog.matching([none_of("color", [])]).size == 10
}

test "a condition needs a known field, even if it has no values" {
  expect furniture().matching([each(any_of("size", []), none_of("size", []))]) fails :unknown_field(
    _
  )
}

fn filters(catalog: Catalog, query: Str) -> List<Text> {
  catalog.interpret(query).readings.map(found => "{found.filter}")
}

test "a partial span stands for every value that its words spell" {
  catalog = furniture()
  expect summaries(catalog, "chair") == ["[kind=Office Chair|Dining Chair] 4 906"]
  expect summaries(catalog, "bed") == ["[kind=Sofa Bed|Platform Bed] 2 1137"]
  expect summaries(catalog, "sofa") == ["[kind=Sofa] 4 406", "[kind=Sofa|Sofa Bed] 5 831"]
}

test "one value needs a third of its letters covered, and it may be the whole one" {
  expect filters(catalog_of(["Platform Bed"]), "bed") == ["[]"]
  expect filters(catalog_of(["Platform Bed", "Bed", "Bed"]), "bed")
    == ["[v=Bed]", "[v=Platform Bed|Bed]"]
}

test "a partial span's values all have the same edits and loose words" {
  expect filters(catalog_of(["Cable Box", "Table Top", "Cable Table"]), "table")
    == ["[v=Table Top|Cable Table]", "[v=Cable Box]"]
  expect filters(catalog_of(["Rose Oil", "Rosé Wine"]), "rosé") == ["[v=Rosé Wine]", "[v=Rose Oil]"]
}

test "a value is still found if only its costlier place has a third of its letters" {
  expect summaries(catalog_of(["Chair Cover Chairs"]), "chair") == ["[v=Chair Cover Chairs] 1 1600"]
}

test "a single-valued field keeps the values that its spans share" {
  catalog = furniture()
  expect summaries(catalog, "chair office")[0] == "[kind=Office Chair] 2 1737"
  best = catalog.interpret("chair office").readings[0]
  expect best.spans.map(span => span.values.join("|"))
    == ["Office Chair|Dining Chair", "Office Chair"]
  expect best.spans.all(span => span.condition.value == best.filter[0])
  expect catalog.interpret("chair bed").readings.map(found => found.leftovers.size) == [1, 1]
}

test "a not word excludes the span after it" {
  catalog = furniture()
  expect summaries(catalog, "sofa not leather")[..2] == [
    "[kind=Sofa, material!=Leather] 3 1008",
    "[kind=Sofa, material!=Leather|Faux Leather] 2 1412",
  ]
  readings = catalog.interpret("sofa not leather").readings
  expect catalog.matching(readings[0].filter) == [5, 6, 7]
  expect readings[0].operators == [1] and readings[0].leftovers == []
  expect readings.size == 8
  expect readings.all(
    found => found.filter.all(each => each.field != "material" or each.is_excluded)
  )
}

test "a not word's case, accents and signs don't matter" {
  word = each("NOT", "non", "Without", "except", "no", "nó", "non-", "$not")
  expect summaries(furniture(), "{word} red") == ["[color!=Red] 7 602"]
}

test "a not word is never corrected, nor is another word to one" {
  expect filters(catalog_of(["Excerpt", "Red"]), "except red") == ["[v!=Red]"]
  expect filters(catalog_of(["Excerpt", "Red"]), "withot red") == ["[v=Red]"]
  expect filters(catalog_of(["Without Arms"]), "withot arms")[0] == "[v=Without Arms]"
}

test "exclusions never merge or clash" {
  catalog = furniture()
  expect summaries(catalog, "chair not office")[0]
    == "[kind=Office Chair|Dining Chair, kind!=Office Chair] 2 2143"
  expect summaries(catalog, "red not red")
    == ["[color!=Red] 7 3602", "[color=Red] 3 6502", "[color=Red, color!=Red] 0 1104"]
  expect filters(catalog, "not red not black")[0] == "[color!=Red, color!=Black]"
  expect summaries(catalog, "not red not red") == ["[color!=Red] 7 802"]
}

test "a not word can't reach past another word" {
  expect summaries(furniture(), "not in red") == ["[color=Red] 3 6502"]
  expect summaries(furniture(), "not not red") == ["[color!=Red] 7 3602"]
}

test "no span comes right after one that's just a not word" {
  var catalog = Catalog.new([Field.single("answer"), Field.single("color")])
  catalog.add([("answer", "No"), ("color", "Red")])
  expect filters(catalog, "no red") == ["[answer=No]", "[color!=Red]"]
  expect filters(catalog, "no the red")[0] == "[answer=No, color=Red]"
}

fn sale() -> Catalog {
  var catalog = Catalog.new(["kind", "material", "sale"].map(name => Field.single(name)))
  for material in ["Leather", "Velvet"] {
    catalog.add([("kind", "Sofa"), ("material", material), ("sale", "No")])
  }

  for answer in ["No", "Yes"] {
    for _ in 0..4 {
      catalog.add([("kind", "Table"), ("material", "Oak"), ("sale", answer)])
    }
  }

  catalog
}

test "no doesn't require what it rules out, even if it's a value too" {
  expect summaries(sale(), "sofa no leather")[..2]
    == ["[kind=Sofa, material!=Leather] 1 1606", "[kind=Sofa, sale=No] 2 3751"]
  expect sale().interpret("sofa no leather").readings[1].leftovers == [2]
  expect filters(sale(), "sofa no leather")[2..]
    == ["[material!=Leather]", "[sale=No]", "[kind=Sofa]"]
  expect summaries(sale(), "leather sofa no")[0] == "[material=Leather, kind=Sofa, sale=No] 1 1099"
}

test "a span may follow a longer one that ends with a not word" {
  var catalog = Catalog.new([Field.single("title"), Field.single("format")])
  catalog.add([("title", "Dr. No"), ("format", "DVD")])
  catalog.add([("title", "Goldfinger"), ("format", "Blu-ray")])
  expect summaries(catalog, "dr no dvd")[0] == "[title=Dr. No, format=DVD] 1 737"
}

test "a span that's just a not word may be in a list or be excluded, but no span follows it" {
  expect filters(sale(), "no or yes")[0] == "[sale=No|Yes]"
  expect filters(sale(), "sofa no not leather")[0] == "[kind=Sofa, sale=No, material!=Leather]"
  query = each("yes or no leather", "not no leather", "not yes or no leather")
  expect filters(sale(), query).all(filter => not filter.contains("material=Leather"))
  expect filters(catalog_of(["No", "Red", "Oak"]), "no red or oak")[0] == "[v!=Red|Oak]"
  expect not filters(catalog_of(["No", "Red", "Oak"]), "no red or oak").has("[v=No|Red|Oak]")
}

test "an exclusion that leaves no matches is still offered before an empty filter" {
  var catalog = Catalog.new([Field.single("kind"), Field.single("color")])
  for _ in 0..2 { catalog.add([("kind", "Sofa"), ("color", "Red")]) }
  expect summaries(catalog, "not red") == ["[color!=Red] 0 200"]
  expect summaries(catalog, "sofa not red")
    == ["[kind=Sofa] 2 6100", "[kind=Sofa, color!=Red] 0 300", "[color!=Red] 0 3200"]
  expect filters(catalog, "not") == ["[]"]
}

fn pencils() -> Catalog {
  var catalog = Catalog.new(["kind", "size", "state"].map(name => Field.single(name)))
  catalog.add([("kind", "Pencil"), ("size", "2"), ("state", "OR")])
  catalog.add([("kind", "Pencil"), ("size", "3"), ("state", "WA")])
  catalog
}

test "no isn't a not word before a digit" {
  expect summaries(pencils(), "no. 2 pencil")[0] == "[size=2, kind=Pencil] 1 3700"
  expect pencils().interpret("no. 2 pencil").readings[0].leftovers == [0]
  expect summaries(pencils(), "pencil not 2")[0] == "[kind=Pencil, size!=2] 1 800"
  expect filters(catalog_of(["-5", "$5"]), "no -5") == ["[v!=-5]"]
  expect filters(catalog_of(["-5", "$5"]), "no $5") == ["[v=$5]"]
}

test "spans of one field that are joined by or are one condition" {
  catalog = furniture()
  expect summaries(catalog, "black or red sofa")[0] == "[color=Red|Black, kind=Sofa] 3 804"
  best = catalog.interpret("black or red sofa").readings[0]
  expect best.spans.map(span => span.values.join("|")) == ["Black", "Red", "Sofa"]
  expect best.spans.map(span => "{span.condition}")
    == ["color=Red|Black", "color=Red|Black", "kind=Sofa"]
  expect best.operators == [1] and best.leftovers == []
  expect summaries(catalog, "black {each("OR", "ór", "or-")} red sofa")[0]
    == "[color=Red|Black, kind=Sofa] 3 804"
}

test "a list only needs an or before its last span" {
  catalog = furniture()
  expect summaries(catalog, "oak, steel or velvet")[0] == "[material=Steel|Oak|Velvet] 6 571"
  expect not filters(catalog, "oak or steel velvet").has("[material=Steel|Oak|Velvet]")
}

test "or never joins two fields" {
  expect furniture().interpret("red or oak").readings.all(found => found.leftovers.has(1))
}

test "a not word excludes a whole list" {
  expect summaries(furniture(), "chair without red or white")[0]
    == "[kind=Office Chair|Dining Chair, color!=Red|White] 2 1477"
}

test "two lists of a single-valued field keep the values that they share" {
  expect filters(furniture(), "red or black sofa black or white")[0] == "[color=Black, kind=Sofa]"
}

test "or can be a value too" {
  expect summaries(pencils(), "or or wa")[0] == "[state=OR|WA] 2 300"
}

test "a list of forty spans with two meanings each is read with little work" {
  values = List.filled_by(40, n => "t{n + 1}")
  catalog = catalog_of((values + values.map(value => "{value} x")).map(value => value[..]))
  limits = tasks.Limits { memory: 20 << 20 }
  expect tasks.isolated(limits, f: () => summaries(catalog, values.join(" or ")))[0]
    == "[v={values.join("|")}] 40 8037"

  // Here the last span has all the values that the others could add, so few of the lists differ.
  answer = tasks.isolated(limits, f: () => catalog.interpret("{values.join(" ")} or x"))
  expect answer.readings[0].match_count == 80 and answer.readings[0].leftovers == []
}

test "a partial span with many values is kept just if one of them leaves matches" {
  var catalog = Catalog.new([Field.single("name"), Field.single("city")])
  for n in 0..100 { catalog.add([("name", "Smith {n}"), ("city", "City{n}")]) }
  catalog.add([("name", "Jones"), ("city", "Boston")])
  expect catalog.matching(catalog.interpret("city77 smith", 1).readings[0].filter) == [77]
  expect catalog.interpret("boston smith", 1).readings[0].leftovers == [0]
  expect catalog.interpret("boston not smith", 1).readings[0].leftovers == []
}

test "a list of several partial spans isn't cut short" {
  query = "not faux or leather or oak sofa, bed or chair or dining, red white or black"
  expect furniture().interpret(query, each(1, 10)).is_exhaustive
}
