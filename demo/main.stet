// Reads a few queries against a small furniture shop. Pass words to read those instead.

import readings { Catalog, Field, Span }

data Product { kind: Text, color: Text, maker: Text, place: Text, materials: List<Text> }

const products: List<Product> = [
  product("Chair", "Orange", "County", "Boston", ["Oak", "Leather"]),
  product("Chair", "Black", "Herman Miller", "Orange County", ["Steel", "Leather"]),
  product("Chair", "Red", "Herman Miller", "Orange County", ["Oak"]),
  product("Dining Table", "Purple", "Orange County Works", "Boston", ["Oak", "Steel"]),
]

fn product(kind: Str, color: Str, maker: Str, place: Str, take materials: List<Text>) -> Product {
  Product { kind, color, maker, place, materials }
}

fn shop_catalog() -> Catalog {
  singles = ["kind", "color", "maker", "place"].map(name => Field.single(name))
  var catalog = Catalog.new(singles + [Field.multiple("material")])
  for item in products {
    var record: List<(Str, Str)> = [
      ("kind", item.kind),
      ("color", item.color),
      ("maker", item.maker),
      ("place", item.place),
    ]
    for material in item.materials { record.push(("material", material)) }
    catalog.add(record)
  }

  catalog
}

fn print_readings(catalog: Catalog, query: Str) {
  answer = catalog.interpret(query, max_readings: 3)
  Console.print(query)
  for rank, reading in answer.readings {
    used = reading.spans.map(span => explain(span, query))
    unused = reading.leftovers.map(position => "\"{answer.tokens[position].text}\" left over")
    count = reading.match_count.with_noun("match", "matches")
    Console.print("  {rank + 1}. {(used + unused).join(", ")} ({count})")
  }

  if not answer.is_exhaustive { Console.print("  There may be better readings.") }
}

fn explain(span: Span, query: Str) -> Text {
  "\"{query[span.start..span.end]}\" as {span.condition}"
}

fn main() {
  catalog = shop_catalog()
  words = Env.args().map(word => "{word}")
  queries: List<Text> = if words.is_empty() {
    ["orange county chair", "cheap miler lether", "purple chair"]
  } else {
    [words.join(" ")]
  }

  for query in queries { print_readings(catalog, query) }
}
