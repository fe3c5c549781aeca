// Respaces a very long value, and checks that it doesn't slow down a long query of other words.

import readings { Catalog, Field, Reading }
import tasks

const word_count = 20_000

fn best_of(catalog: Catalog, query: Str) -> Reading {
  limits = tasks.Limits { cpu: :total(5s), memory: 500 << 20 }
  tasks.isolated(limits, f: () => catalog.interpret(query)).readings[0]
}

fn main() {
  var catalog = Catalog.new([Field.single("text")])
  catalog.add([("text", List.filled_by(word_count, n => "w{n}").join(" "))])

  others = best_of(catalog, List.filled_by(word_count, n => "x{n}").join(" "))
  if not others.spans.is_empty() { panic("an unknown word was read") }

  respaced = best_of(catalog, List.filled_by(word_count, n => "w {n}").join(" "))
  if respaced.spans.map(span => span.is_respaced) != [true] or respaced.cost != 600 {
    panic("the value wasn't respaced")
  }
}
