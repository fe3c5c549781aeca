// The rule for misspellings, worked out the textbook way. It only handles ASCII.

// Returns how many edits turn `typed` into `meant`, or none if that isn't a small misspelling.
pub fn plain_edits(typed: Str, meant: Str) -> Int? {
  has_digit = (typed + meant).bytes.any(byte => byte.is_digit())
  allowed = if has_digit or typed.size < 4 { 0 } else if typed.size < 8 { 1 } else { 2 }
  edits = distance(typed, meant)
  if edits <= allowed { edits } else { none }
}

fn distance(a: [u8], b: [u8]) -> Int {
  var cells = List.filled_by(a.size + 1, i => List.filled_by(b.size + 1, j => i + j))
  for i in 1..=a.size {
    for j in 1..=b.size {
      replaced = cells[i - 1][j - 1] + Int(a[i - 1] != b[j - 1])
      cells[i][j] = min(replaced, min(cells[i - 1][j], cells[i][j - 1]) + 1)
      if i > 1 and j > 1 and a[i - 1] == b[j - 2] and a[i - 2] == b[j - 1] {
        cells[i][j] = min(cells[i][j], cells[i - 2][j - 2] + 1)
      }
    }
  }

  cells[a.size][b.size]
}
