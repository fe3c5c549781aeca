// Conditions that allow several values or rule them out, and the queries that lead to them.

import readings { Catalog, Condition, Field }

fn furniture() -> Catalog {
  var catalog =
    Catalog.new([Field.single("kind"), Field.single("color"), Field.multiple("material")])
  for (kind, color, materials) in [
    ("Office Chair", "Red", "Leather"),
    ("Office Chair", "Black", "Steel"),
    ("Dining Chair", "Black", "Oak"),
    ("Dining Chair", "White", "Oak,Leather"),
    ("Sofa", "Red", "Leather"),
    ("Sofa", "Black", "Faux Leather"),
    ("Sofa", "White", ""),
    ("Sofa", "Red", "Velvet"),
    ("Sofa Bed", "Black", "Velvet"),
    ("Platform Bed", "White", "Oak"),
  ] {
    var record: List<(Str, Str)> = [("kind", kind), ("color", color)]
    for material in materials.split(',') {
      if not material.is_empty() { record.push(("material", material)) }
    }

    catalog.add(record)
  }

  catalog
}

fn any_of(field: Str, take values: List<Text>) -> Condition { Condition { field, values } }

fn none_of(field: Str, take values: List<Text>) -> Condition {
  Condition { field, values, is_excluded: true }
}

expect "{any_of("color", ["Red", "Black"])}" == "color=Red|Black"
expect "{none_of("color", ["Red", "Black"])}" == "color!=Red|Black"

test "a record meets a required condition by holding any of its values" {
  catalog = furniture()
  expect catalog.matching([any_of("material", ["Leather", "oak", "Oak"])]) == [0, 2, 3, 4, 9]
  expect catalog.matching([any_of("color", ["Mauve", "Red"]), any_of("kind", ["Sofa"])]) == [4, 7]
  expect catalog.matching([any_of("color", [])]) == []
}

test "a record meets an excluded condition by holding none of its values, or lacking the field" {
  catalog = furniture()
  expect catalog.matching([none_of("color", ["Red", "Mauve"])]) == [1, 2, 3, 5, 6, 8, 9]
  expect catalog.matching([none_of("material", ["Leather", "Velvet"])]) == [1, 2, 5, 6, 9]
  expect catalog.matching([none_of("material", ["Oak"]), any_of("color", ["White"])]) == [6]
  expect catalog.matching([none_of("color", [])]).size == 10
}

test "a condition needs a known field, even if it has no values" {
  expect furniture().matching([each(any_of("size", []), none_of("size", []))]) fails :unknown_field(
    _
  )
}
