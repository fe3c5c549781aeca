// Finds the stretches of a query that could each be read as one condition.

import ./costs
import ./index { Term }
import ./meanings { Meaning }

// The tokens from `first` up to but not including `end` are read as this term. If it's excluded,
// the first of them is a not word.
pub data Clause {
  first: Size,
  end: Size,
  term: Term,
  meanings: List<Frozen<Meaning>>,
  price: Int,  // What its tokens cost.
}

// Returns, for each token, the clauses that start there.
pub fn clauses_of(meanings: [List<Meaning>], not_words: [Bool]) -> List<List<Frozen<Clause>>> {
  var clauses = meanings.map(starting => starting.map(meaning => lone(meaning)))
  for next in 1..clauses.size {
    if not_words[next - 1] {
      exclusions = clauses[next].map(clause => excluded(clause))
      clauses[next - 1].append(exclusions)
    }
  }

  clauses
}

fn lone(meaning: Meaning) -> Frozen<Clause> {
  Frozen.of(Clause {
    first: meaning.first,
    end: meaning.end,
    term: Term { values: meaning.values, is_excluded: false, field: meaning.field },
    meanings: [Frozen.of(meaning)],
    price: costs.meaning_cost(meaning),
  })
}

// Returns the clause that a not word makes of the one after it.
fn excluded(clause: Clause) -> Frozen<Clause> {
  Frozen.of(Clause {
    ..clause,
    first: clause.first - 1,
    term: Term { ..clause.term, is_excluded: true },
    price: clause.price + costs.operator_cost,
  })
}
