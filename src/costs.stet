// What makes one reading worse than another. A reading's cost is the sum of these.

import ./index { Term }
import ./meanings { Meaning }

// The most that rarity can add to a reading that has matches.
const rarity_scale = 1000

// This makes one long phrase cheaper than several short ones.
const span_cost = 100

// This is for a span that has only some of its value's words.
const partial_cost = 500

// This is for a span whose spaces aren't where its value's are, however many differ.
const respaced_cost = 500

// This is for a word that joins or excludes.
pub const operator_cost = 100

// A rare value that was typed correctly is thus preferred to a common one that needs an edit.
const edit_cost = rarity_scale

// Likewise, a rare value that has the accents and signs that were typed is preferred to a common
// one that doesn't.
const loose_cost = rarity_scale

// This is above what most words cost in a span, so that a reading uses the words that it can. With
// its value's rarity, a word can cost more if it needs two edits, or needs one and is loose.
pub const leftover_cost = 3000

// How much of a filter's likelihood is judged from its values' separate frequencies. The rest comes
// from how often they occur together.
const independent_weight = 0.1

pub fn meaning_cost(meaning: Meaning) -> Int {
  span_cost
    + edit_cost * meaning.edits
    + loose_cost * meaning.loose_words
    + partial_cost * Int(meaning.is_partial)
    + respaced_cost * Int(meaning.is_respaced)
}

// Each frequency is the number of records that hold any of a term's values, and `required_count` is
// the number that meet all of the required terms. An excluded term costs what it would if it were
// required and alone, since a rare value is as unlikely to be ruled out as to be asked for.
pub fn filter_rarity(
  terms: [Term],
  frequencies: [Size],
  required_count: Size,
  record_count: Size,
) -> Int {
  var required = List<Size>(), excluded_cost = 0
  for at, frequency in frequencies {
    if terms[at].is_excluded {
      excluded_cost += rarity_cost([frequency], frequency, record_count)
    } else {
      required.push(frequency)
    }
  }

  rarity_cost(required, required_count, record_count) + excluded_cost
}

// Returns how surprising it would be for someone to want these conditions together. Each
// frequency is the number of records that meet one, and `match_count` is the number that meet all.
//
// The search relies on this never falling when a condition is added to a filter, or loses a value.
fn rarity_cost(frequencies: [Size], match_count: Size, record_count: Size) -> Int {
  if frequencies.is_empty() { return 0 }
  total = F64(record_count)

  // A product of many small shares would round to 0, so their logarithms are added.
  var log_independent = independent_weight.ln()
  for frequency in frequencies { log_independent += (F64(frequency) / total).ln() }
  together = (1.0 - independent_weight) * F64(match_count) / total
  log_likelihood = if match_count == 0 {
    log_independent
  } else {
    (together + log_independent.exp()).ln()
  }

  // Half a record is the unit, so that the costs keep their balance in a catalog of any size.
  surprise = log_likelihood / (0.5 / total).ln()
  (surprise * F64(rarity_scale)).round().to_int() else panic("every value is held by some record")
}
