// Tells Roman numerals from other words.

import ./spelling { are_roman }

// Returns whether some folded letters are all I, V and X. The other numerals' letters make too many
// ordinary words, such as "mix" and "civil".
pub fn is_roman(letters: [Char]) -> Bool {
  claim result == are_roman(letters, 0, letters.size)

  not letters.is_empty() and letters.all(letter => letter is 'i' | 'v' | 'x')
}
