// The rules for misspellings and loose words, worked out the textbook way. They only handle ASCII
// and a few accents and signs, and a sign has to be where it counts as one.

import unicode

const signs = "$€%°'\"-"
const roman_letters = ascii_set("ivx")
const accented = "áéèó"

pub fn without_signs(text: Str) -> Str { unicode.trim_where(text, char => has_char(signs, char)) }

pub fn bare(word: Str) -> Text {
  without_signs(word).replace("á", "a").replace("é", "e").replace("è", "e").replace("ó", "o")
}

pub fn is_loose(typed: Str, meant: Str) -> Bool {
  (signs + accented).chars.any(char => has_char(typed, char) and not has_char(meant, char))
    or (meant.contains("-") and not typed.contains("-"))
}

pub fn numbers_in(text: Str) -> List<Text> {
  runs = text.bytes.split_where(byte => byte.is_letter() or byte == ' ')
  runs.filter(run => not run.is_empty()).map(run => run.utf8_lossy())
}

pub fn is_roman(word: Str) -> Bool { word.trim_chars(roman_letters).is_empty() }

fn has_char(text: Str, char: Char) -> Bool { text.char_list().has(char) }

// Returns how many edits turn `typed` into `meant`, or none if that isn't a small misspelling.
pub fn plain_edits(typed: Str, meant: Str) -> Int? {
  has_number =
    (typed + meant).bytes.any(byte => byte.is_digit()) or is_roman(typed) or is_roman(meant)
  allowed = if has_number or typed is "without" | "except" or typed.size < 4 {
    0
  } else if typed.size < 8 {
    1
  } else {
    2
  }

  edits = distance(typed, meant)
  if edits <= allowed { edits } else { none }
}

fn distance(a: [u8], b: [u8]) -> Int {
  var cells = List.filled_by(a.size + 1, i => List.filled_by(b.size + 1, j => i + j))
  for i in 1..=a.size {
    for j in 1..=b.size {
      replaced = cells[i - 1][j - 1] + Int(a[i - 1] != b[j - 1])
      cells[i][j] = min(replaced, min(cells[i - 1][j], cells[i][j - 1]) + 1)
      if i > 1 and j > 1 and a[i - 1] == b[j - 2] and a[i - 2] == b[j - 1] {
        cells[i][j] = min(cells[i][j], cells[i - 2][j - 2] + 1)
      }
    }
  }

  cells[a.size][b.size]
}
