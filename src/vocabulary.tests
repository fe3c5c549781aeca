import ../tests/plain_spelling { plain_edits }

fn edits(typed: Str, meant: Str) -> Edits? {
  var vocabulary = Vocabulary.new()
  id = vocabulary.learn(meant)
  vocabulary.near(typed).get(id)
}

expect edits("chair", "chair") == 0
expect edits(each("char", "chairs", "chait", "hcair", "chiar"), "chair") == 1
expect edits("chiars", "chair") is none
expect edits("bokshlef", "bookshelf") == 2
expect edits("bed", "red") is none
expect edits("стол", "стул") == 1
expect edits("дом", "том") is none  // These have three letters, though they have six bytes.
expect edits("x1000", "x1000") == 0
expect edits("x1001", "x1000") is none
expect edits("pixel", "pixel9") is none

// Returns every word of `a` and `b` with 1 to `longest` letters.
fn all_words(longest: Int) -> List<Text> {
  List.filled_by(
    (2 << longest) - 2,
    n => (n + 2).to_radix(2, 1)[1..].replace("0", "a").replace("1", "b"),
  )
}

test "it finds the same words as comparing with each one does" {
  var vocabulary = Vocabulary.new(), known = List<Text>()
  words = all_words(8)
  for at in 0..words.size by 7 {
    expect vocabulary.learn(words[at]) == known.size
    known.push(words[at])
  }

  for typed in words {
    found = vocabulary.near(typed)
    for id, meant in known {
      expect found.get(id).map(n => Int(n)) == plain_edits(typed, meant)
    }
  }
}
