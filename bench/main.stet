// Times queries against a million made-up products, each of which has a title of its own.

import random { Rng }
import readings { Catalog, Field }

const record_count = 1_000_000

// Each attribute's field, and how many words it draws from.
const attributes: List<(Text, Size)> = [
  ("kind", 40),
  ("color", 16),
  ("maker", 3000),
  ("place", 400),
  ("material", 12),
  ("material", 12),
]

fn made_up_word(edit rng: Rng) -> Text {
  var word = ""
  for _ in 0..2 + rng.below(3) {
    word.push("bcdfghklmnprstvz"[rng.below(16)])
    word.push("aeiou"[rng.below(5)])
  }

  word
}

// Returns a word for each attribute. Early words are the most common.
fn made_up_product(edit rng: Rng, choices: [List<Text>]) -> List<Text> {
  choices.map(words => words[rng.below(1 + rng.below(words.size))])
}

fn made_up_catalog(edit rng: Rng, choices: [List<Text>]) -> Catalog {
  singles = ["title", "kind", "color", "maker", "place"].map(name => Field.single(name))
  var catalog = Catalog.new(singles + [Field.multiple("material")])
  for number in 0..record_count {
    words = made_up_product(edit rng, choices)
    title = "{words[2]} {words[0]} {number}"
    pairs = List.filled_by(words.size, at => (attributes[at].0[..], words[at][..]))
    catalog.add(pairs + [("title", title[..])])
  }

  catalog
}

fn time(catalog: Catalog, label: Str, queries: [Text]) {
  var times = List<Duration>(), cut_short = 0
  for query in queries {
    start = Clock.monotonic()
    if not catalog.interpret(query).is_exhaustive { cut_short += 1 }
    times.push(Clock.monotonic() - start)
  }

  times.sort()
  spread = "median {times[times.size / 2]}, worst {times[times.size - 1]}"
  Console.print("{label}: {spread}, {cut_short} of {times.size} cut short")
}

fn main() {
  var rng = random.new(1)
  choices = attributes.map(((_, size)) => List.filled_by(size, _ => made_up_word(edit rng)))
  start = Clock.monotonic()
  catalog = made_up_catalog(edit rng, choices)
  Console.print("learning {record_count} records: {Clock.monotonic() - start}")

  products = List.filled_by(100, _ => made_up_product(edit rng, choices))
  time(catalog, "1 word", products.map(words => words[0]))
  time(catalog, "3 words", products.map(words => words[..3].join(" ")))
  time(catalog, "3 words in no title", products.map(words => words[3..].join(" ")))
  time(catalog, "6 words", products.map(words => words.join(" ")))
  time(catalog, "6 misspelled words", products.map(words => words.join("x ") + "x"))
  time(catalog, "30 words", [products[..5].map(words => words.join(" ")).join(" ")])
  time(catalog, "600 words", [products.map(words => words.join(" ")).join(" ")])
}
