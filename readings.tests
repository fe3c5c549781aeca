fn shop() -> Catalog {
  var catalog = Catalog.new([
    Field.single("kind"),
    Field.single("color"),
    Field.single("maker"),
    Field.single("place"),
    Field.multiple("material"),
  ])

  for (kind, color, maker, place, materials) in [
    ("Chair", "Orange", "County", "Boston", "Oak Leather"),
    ("Chair", "Black", "Herman Miller", "Orange County", "Steel Leather"),
    ("Chair", "Red", "Herman Miller", "Orange County", "Oak"),
    ("Table", "Purple", "Orange County", "Boston", "Oak Steel"),
    ("Bookshelf", "Black", "County", "São Paulo", "Oak"),
  ] {
    var record: List<(Str, Str)> = [
      ("kind", kind),
      ("color", color),
      ("maker", maker),
      ("place", place),
    ]
    for material in materials.words() { record.push(("material", material)) }
    catalog.add(record)
  }

  catalog
}

fn filter_of(pairs: [(Str, Str)]) -> List<Condition> {
  pairs.map(((field, value)) => Condition { field, value })
}

test "a filter finds the records that meet all of its conditions" {
  catalog = shop()
  expect catalog.matching([]) == [0, 1, 2, 3, 4]
  expect catalog.matching(filter_of([("kind", "Chair"), ("material", "Oak")])) == [0, 2]
  expect catalog.matching(filter_of([("material", "Steel"), ("material", "Oak")])) == [3]
  expect catalog.matching(filter_of([("maker", "Orange County")])) == [3]
  expect catalog.matching(filter_of([("kind", "Chair"), ("color", "Teal")])) == []
  expect catalog.matching(filter_of([("color", "Teal"), ("size", "L")])) fails :unknown_field(
    "size"
  )
}

test "values are the same whatever their case, but accents and punctuation tell them apart" {
  var catalog = Catalog.new([Field.single("name")])
  for name in ["Rosé", " ROSE\u{301} ", "Rose", "Rosé!"] { catalog.add([("name", name)]) }
  expect catalog.matching(filter_of([("name", "rosé")])) == [0, 1]
}

test "a field can't be declared twice" {
  expect Catalog.new([Field.single("a"), Field.multiple("a")]) fails :duplicate_field("a")
}

test "a record that doesn't fit the fields is refused, and takes no number" {
  var catalog = shop()
  expect catalog.add([("kind", "Lamp"), ("size", "L")]) fails :unknown_field("size")
  expect catalog.add([("color", "Teal"), ("color", "Red")]) fails :several_values("color")
  expect catalog.add([("color", "Teal"), ("color", "teal")]) == 5
  expect catalog.add([]) == 6
  expect catalog.record_count() == 7
  expect catalog.matching(filter_of([("color", "Teal")])) == [5]
}
