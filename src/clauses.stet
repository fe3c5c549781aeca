// Finds the stretches of a query that could each be read as one condition.

import ./costs
import ./index { Term }
import ./meanings { Meaning }

// The tokens from `first` up to but not including `end` are read as this term.
pub data Clause {
  first: Size,
  end: Size,
  term: Term,
  meanings: List<Frozen<Meaning>>,
  price: Int,  // What its tokens cost.
}

// Returns, for each token, the clauses that start there.
pub fn clauses_of(meanings: [List<Meaning>]) -> List<List<Frozen<Clause>>> {
  meanings.map(starting => starting.map(meaning => lone(meaning)))
}

fn lone(meaning: Meaning) -> Frozen<Clause> {
  Frozen.of(Clause {
    first: meaning.first,
    end: meaning.end,
    term: Term { values: meaning.values, is_excluded: false, field: meaning.field },
    meanings: [Frozen.of(meaning)],
    price: costs.meaning_cost(meaning),
  })
}
