import ../tests/helpers { phrases_of }
import ./words { words_of }

// Describes each mention that covers a third of its value, as the query's words and that value.
fn found(values: [Str], query: Str) -> List<Text> {
  phrases = phrases_of(values)
  words = words_of(query)
  var lines = List<Text>()
  for first in 0..words.size {
    for mention in phrases.mentions_at(phrases.look_up(words), first) {
      if not mention.has_third { continue }
      typed = words[mention.first..mention.end].map(word => word.text[..])
      lines.push("{typed.join(" ")}: {values[mention.value]}")
    }
  }

  lines.sorted()
}

expect found([], "chair") == []
expect found(["Chair", "--", ""], "a chair -- now") == ["chair: Chair"]
expect found(["Red"], "red red") == ["red: Red", "red: Red"]

test "mentions may overlap" {
  expect found(["Orange", "Orange County", "County"], "orange county") == [
    "county: County",
    "county: Orange County",
    "orange county: Orange County",
    "orange: Orange",
    "orange: Orange County",
  ]
}

test "part of a value mentions it if it has a third of its letters" {
  expect found(["Herman Miller"], "miler") == ["miler: Herman Miller"]
  expect found(["The Chair Company"], "the") == []
  expect found(["ab cdef", "ab cdefg"], "ab") == ["ab: ab cdef"]
}

test "tokens that fit a value twice mention it once, with the fewest edits" {
  phrases = phrases_of(["cable table"])
  expect phrases.mentions_at(phrases.look_up(words_of("table")), 0).map(mention => mention.edits)
    == [0]
}
