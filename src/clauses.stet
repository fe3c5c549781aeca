// Finds the stretches of a query that could each be read as one condition: a lone span or a list,
// with or without a not word before it.
//
// Lists are built from their ends, since what follows a list's first span is a clause too. There
// can be exponentially many, so a span is only joined to as many of those tails as its share of the
// effort allows, and to enough different ones to fill the answer.

import ./costs
import ./effort { effort_for, steps_to_copy }
import ./index { Index, Term, ValueId, is_ascending, union }
import ./meanings { Meaning }
import ./ranking { price_of }

// The tokens from `first` up to but not including `end` are read as this term. Those that are in
// none of its spans join or exclude them.
pub data Clause {
  first: Size,
  end: Size,
  term: Term,
  meanings: List<Frozen<Meaning>>,
  price: Int,  // What its tokens cost.
}

pub data Chart {
  clauses: List<List<Frozen<Clause>>>,  // These are listed by their first token.
  is_complete: Bool,                    // This is false if there were too many lists to keep.
}

// Returns a query's clauses. Of the lists that have the same tokens and values, it keeps the
// cheapest. `limit` is how many readings are wanted.
pub fn chart_of(
  meanings: [List<Meaning>],
  or_words: [Bool],
  not_words: [Bool],
  index: Index,
  limit: Size,
  effort: Size,
) -> Chart {
  lones = meanings.map(starting => starting.map(meaning => lone(meaning)))
  var lists = List.filled(lones.size, List<Frozen<Clause>>()), is_complete = true
  for first in reverse 0..lones.size {
    var cheapest = Map<(Size, Term), Frozen<Clause>>()
    for head in lones[first] {
      var tails = tails_after(head, lones, lists, or_words)

      // The search may try each list on one more draft than the limit, however little effort is
      // left.
      share = effort / lones.size / lones[first].size / (limit + 1)
      if not keep_affordable(edit tails, head, index, limit, share) { is_complete = false }
      for tail in tails { keep_cheaper(edit cheapest, joined(head, tail)) }
    }

    lists[first] = cheapest.values()
  }

  clauses = List.filled_by(lones.size, first => {
    required = lones[first] + lists[first]
    if not not_words[first] or first + 1 == lones.size { return required }
    required + (lones[first + 1] + lists[first + 1]).map(clause => excluded(clause))
  })

  Chart { clauses, is_complete }
}

fn lone(meaning: Meaning) -> Frozen<Clause> {
  Frozen.of(Clause {
    first: meaning.first,
    end: meaning.end,
    term: Term { values: meaning.values, is_excluded: false, field: meaning.field },
    meanings: [Frozen.of(meaning)],
    price: costs.meaning_cost(meaning),
  })
}

// Returns the clauses that could follow a span in a list. Only a list's last span needs an "or".
fn tails_after(
  head: Clause,
  lones: [List<Frozen<Clause>>],
  lists: [List<Frozen<Clause>>],
  or_words: [Bool],
) -> List<Frozen<Clause>> {
  if head.end + 1 >= lones.size { return [] }
  var tails = copy lists[head.end]
  if or_words[head.end] { tails += lones[head.end + 1] + lists[head.end + 1] }
  tails.retain(tail => tail.term.field == head.term.field)
  tails
}

// Keeps the most promising tails, and returns whether that's all of them.
fn keep_affordable(
  edit tails: List<Frozen<Clause>>,
  head: Clause,
  index: Index,
  limit: Size,
  effort: Size,
) -> Bool {
  if tails.size <= limit + 1 { return true }
  tails.sort_by(tail => tail.price - costs.leftover_cost * tail.end)
  head_steps = head.steps_to_try(index)
  var count: Size = 0, spent = 0
  while count < tails.size and (count <= limit or spent < effort) {
    spent += effort_for(head_steps + tails[count].steps_to_try(index))
    count += 1
  }

  if count == tails.size { return true }
  varied = shortest_of_each(tails, limit)
  tails.truncate(count)
  tails.append(varied)
  false
}

fn Clause.steps_to_try(self, index: Index) -> Int {
  steps_to_copy(@meanings.size) + @term.values.size + index.holding_total(@term.values)
}

// Returns the shortest tail with each term, which leaves the most words for other clauses. It stops
// once there are more than `limit`, since each alone is a reading with matches.
fn shortest_of_each(tails: [Frozen<Clause>], limit: Size) -> List<Frozen<Clause>> {
  var terms = Set<Term>(), shortest = List<Frozen<Clause>>()
  for tail in tails.sorted_by(each => each.end) {
    if terms.size > limit { break }
    if terms.add(tail.term) { shortest.push(tail) }
  }

  shortest
}

fn joined(head: Clause, tail: Clause) -> Frozen<Clause> {
  values = union(head.term.values, tail.term.values)
  Frozen.of(Clause {
    first: head.first,
    end: tail.end,
    term: Term { ..head.term, values: Frozen.of(values) },
    meanings: head.meanings + tail.meanings,
    price: head.price + costs.operator_cost * (tail.first - head.end) + tail.price,
  })
}

fn keep_cheaper(edit cheapest: Map<(Size, Term), Frozen<Clause>>, list: Frozen<Clause>) {
  edit kept = cheapest.get_or_insert((list.end, list.term), list)
  if list.price < kept.price { kept = list }
}

// Returns the clause that a not word makes of the one after it.
fn excluded(clause: Clause) -> Frozen<Clause> {
  Frozen.of(Clause {
    ..clause,
    first: clause.first - 1,
    term: Term { ..clause.term, is_excluded: true },
    price: clause.price + costs.operator_cost,
  })
}

// The claims are written in these terms.

// Whether it's a lone span or a list, after a not word if it's excluded, with the term and the
// price that those make.
pub spec fn Clause.is_well_formed(self, or_words: [Bool], not_words: [Bool]) -> Bool {
  are_listed(@meanings, or_words)
    and @first + Int(@term.is_excluded) == @meanings[0].first
    and @end == @meanings[@meanings.size - 1].end
    and (not @term.is_excluded or not_words.get(@first) == true)
    and unites(@term, @meanings)
    and @price == price_of_list(@meanings) + 100 * Int(@term.is_excluded)
}

// Whether some spans are one alone, or have "or" before the last, and "or" or no word between the
// others.
pub spec fn are_listed(meanings: [Frozen<Meaning>], or_words: [Bool]) -> Bool {
  not meanings.is_empty() and every at in 1..meanings.size {
    end = meanings[at - 1].end
    (meanings[at].first == end + 1 and or_words.get(end) == true)
      or (meanings[at].first == end and at < meanings.size - 1)
  }
}

// Whether some spans are all of a term's field, and it has just their values.
pub spec fn unites(term: Term, meanings: [Frozen<Meaning>]) -> Bool {
  is_ascending(term.values)
    and (every meaning in meanings { meaning.field == term.field })
    and every value: ValueId {
      term.values.has(value) == any meaning in meanings { meaning.values.has(value) }
    }
}

// What some spans cost, with the words between them.
pub spec fn price_of_list(meanings: [Frozen<Meaning>]) -> Int {
  if meanings.is_empty() { return 0 }
  size = meanings[meanings.size - 1].end - meanings[0].first
  or_count = size - meanings.sum(meaning => meaning.end - meaning.first)
  meanings.sum(meaning => price_of(meaning)) + 100 * or_count
}
