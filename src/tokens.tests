expect words_of("") == []
expect words_of(" -- ?! ") == []
expect words_of("Orange-County,  CHAIR.") == ["orange", "county", "chair"]
expect words_of("Café Cafe\u{301} Straße ＴＶ") == ["cafe", "cafe", "strasse", "tv"]
expect words_of("Levi's Levi’s 'kids' arm\u{ad}chair") == ["levis", "levis", "kids", "armchair"]
expect words_of("1.5 3/4 oak/ash 2. 5") == ["1.5", "3/4", "oak", "ash", "2", "5"]
expect words_of("C++, F# red+chair #1") == ["c++", "f#", "red", "chair", "1"]
expect words_of("red\u{200b}chair\u{a0}oak") == ["red", "chair", "oak"]
expect words_of("红色ikea椅子") == ["红", "色", "ikea", "椅", "子"]
expect words_of("लाल कुर्सी") == ["लाल", "कुर्सी"]

test "a token's offsets count bytes" {
  expect tokenize("¡Café Noir!")
    == [Token { text: "Café", start: 2, end: 7 }, Token { text: "Noir", start: 8, end: 12 }]
}

test "tokens are pieces of the text, in order, and no letter falls between them" (text: Text) {
  var done = 0, between = ""
  for token in tokenize(text) {
    expect done <= token.start < token.end
    expect text[token.start..token.end] == token.text
    between.add(text[done..token.start])
    done = token.end
  }

  between.add(text[done..])
  expect not between.bytes.any(byte => byte.is_letter() or byte.is_digit())
}
