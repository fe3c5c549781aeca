// Respaces a very long value, and checks that it doesn't slow down a long query of other words.

import readings { Catalog, Field, Reading }
import tasks

const word_count = 20_000

fn best_of(catalog: Catalog, query: Str) -> Reading {
  limits = tasks.Limits { cpu: :total(5s), memory: 500 << 20 }
  tasks.isolated(limits, f: () => catalog.interpret(query)).readings[0]
}

fn main() {
  var catalog = Catalog.new([Field.single("text")])
  catalog.add([("text", List.filled_by(word_count, n => "w{n}").join(" "))])

  others = best_of(catalog, List.filled_by(word_count, n => "x{n}").join(" "))
  if not others.spans.is_empty() { panic("an unknown word was read") }

  // Nothing is left of a tatweel when it's compared, so any run of them has a blank's letters.
  catalog.add([("text", "")])
  blanks = best_of(catalog, "\u{640} ".repeat(word_count))
  if not blanks.spans.is_empty() { panic("a blank value was named") }

  respaced = best_of(catalog, List.filled_by(word_count, n => "w {n}").join(" "))
  if respaced.spans.map(span => span.is_respaced) != [true] or respaced.cost != 1100 {
    panic("the value wasn't respaced")
  }
}
