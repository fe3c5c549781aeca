// Finds the stretches of a query that could each be read as one condition: a lone span or a list,
// with or without a not word before it.
//
// Lists are built from their ends, since what follows a list's first span is a clause too. There
// can be exponentially many, so a span is only joined to as many of those tails as its share of the
// effort allows, and to enough different ones to fill the answer.

part proofs/clauses

import ./ascending_lists { is_ascending, same_members_ascending, union }
import ./costs
import ./effort { Budget, effort_for, steps_to_copy }
import ./index { Index, Term, ValueId }
import ./meanings { Meaning }
import ./ranking { price_of }

// What each of a query's tokens could be.
pub data Query {
  meanings: List<List<Meaning>>,  // These are listed by their first token.
  or_words: List<Bool>,
  not_words: List<Bool>,
}

// The tokens from `first` up to but not including `end` are read as this term. Those that are in
// none of its spans join or exclude them.
pub data Clause {
  first: Size,
  end: Size,
  term: Term,
  meanings: List<Frozen<Meaning>>,
  price: Int,           // What its tokens cost.
  ends_with_not: Bool,  // Whether its last span's only word is a not word, so no span may follow.
}

// Lists with the same start, end, term and `ends_with_not` fit in the same readings.
data ListKey { end: Size, term: Term, ends_with_not: Bool }

pub data Chart {
  clauses: List<List<Frozen<Clause>>>,  // These are listed by their first token.
  is_complete: Bool,                    // This is false if there were too many lists to keep.
}

// A chart in the making. It has the clauses that require something, listed by their first token.
type Builder {
  query: read Query,
  lones: List<List<Frozen<Clause>>>,
  lists: List<List<Frozen<Clause>>>,
}

// Returns a query's clauses. Of the lists that start together and have the same `ListKey`, it keeps
// the cheapest. It drops others too if the effort runs out, and then isn't complete.
pub fn chart_of(query: Query, index: Index, budget: Budget) -> Chart {
  proved require query.is_sound()
  claim result.clauses.size == query.meanings.size
  claim every first, starting in result.clauses {
    every clause in starting { clause.first == first and clause.is_from(query) }
  }

  claim if result.is_complete {
    every rival: Clause {
      if rival.is_from(query) { has_as_cheap(result.clauses, rival) }
    }
  }

  token_count = query.meanings.size
  lones = query.meanings.map(starting => starting.map(meaning => lone(meaning, query.not_words)))
  prove query.are_lones(lones)
  var builder = Builder { query, lones, lists: List.filled(token_count, List<Frozen<Clause>>()) }
  var is_complete = true
  for first in reverse 0..token_count {
    invariant query.are_lists(builder.lists)
    invariant if is_complete { query.has_lists(builder.lists, first) }

    // The search may try each list on one more draft than the limit, however little effort is left.
    share = budget.shared_among(token_count).shared_among(budget.limit + 1)
    found = builder.lists_from(builder.lones[first], index, share, edit is_complete)
    prove every list in found { query.is_required(list, first) and list.meanings.size > 1 } by {
      is_a_list(builder, first, list)
    }

    prove every run: List<Frozen<Meaning>> {
      if is_complete and query.is_run(run) and run.size > 1 and run[0].first == first {
        query.has_run(found, run)
      }
    } by {
      run_is_joined(builder, found, run)
    }

    builder.lists[first] = found
  }

  var clauses = List<List<Frozen<Clause>>>()
  for first in 0..token_count {
    invariant clauses.size == first
    invariant every done, starting in clauses { builder.are_charted(starting, done) }

    var starting = builder.required_at(first)
    if query.not_words[first] and first + 1 < token_count {
      starting += builder.required_at(first + 1).map(clause => excluded(clause))
    }

    prove builder.are_charted(starting, first)
    clauses.push(starting)
  }

  prove every rival: Clause {
    if is_complete and rival.is_from(query) { has_as_cheap(clauses, rival) }
  } by {
    rival_is_charted(builder, clauses, rival)
  }

  Chart { clauses, is_complete }
}

fn Builder.required_at(self, first: Size) -> List<Frozen<Clause>> { @lones[first] + @lists[first] }

// Returns the lists that start with these spans, and clears `is_complete` if it drops any.
fn Builder.lists_from(
  self,
  heads: [Frozen<Clause>],
  index: Index,
  budget: Budget,
  edit is_complete: Bool,
) -> List<Frozen<Clause>> {
  proved require @lists.size == @lones.size and @query.or_words.size == @lones.size
  proved require every head in heads {
    is_ascending(head.term.values) and every tail: Frozen<Clause> {
      if @can_follow(head, tail) { is_ascending(tail.term.values) }
    }
  }

  claim every list in result { @is_made_from(list, heads) }
  claim if is_complete { old is_complete and @are_joined(result, heads) }

  var cheapest = Map<ListKey, Frozen<Clause>>()
  for at, head in heads {
    invariant every _, list in cheapest { @is_made_from(list, heads) }
    invariant if is_complete {
      old is_complete and every done in heads[..at] {
        every tail: Frozen<Clause> {
          if @can_follow(done, tail) { keeps_join(cheapest, done, tail) }
        }
      }
    }

    var tails = @tails_after(head)
    if not keep_affordable(edit tails, head, index, budget.shared_among(heads.size)) {
      is_complete = false
    }

    join_each(edit cheapest, head, tails)
  }

  cheapest.values()
}

fn lone(meaning: Meaning, not_words: [Bool]) -> Frozen<Clause> {
  claim is_lone(result, meaning, not_words)

  Frozen.of(Clause {
    first: meaning.first,
    end: meaning.end,
    term: Term { values: meaning.values, is_excluded: false, field: meaning.field },
    meanings: [Frozen.of(meaning)],
    price: costs.meaning_cost(meaning),
    ends_with_not: meaning.end == meaning.first + 1 and not_words[meaning.first],
  })
}

// Returns the clauses that could follow a span in a list. Only a list's last span needs an "or".
fn Builder.tails_after(self, head: Clause) -> List<Frozen<Clause>> {
  proved require @lists.size == @lones.size and @query.or_words.size == @lones.size
  claim every tail: Frozen<Clause> { result.has(tail) == @can_follow(head, tail) }

  if head.end >= @lones.size { return [] }
  var tails = if head.ends_with_not { List<Frozen<Clause>>() } else { copy @lists[head.end] }
  if @query.or_words[head.end] and head.end + 1 < @lones.size {
    tails += @required_at(head.end + 1)
  }

  tails.retain(tail => tail.term.field == head.term.field)
  tails
}

// Keeps the most promising tails, and returns whether that's all of them.
fn keep_affordable(
  edit tails: List<Frozen<Clause>>,
  head: Clause,
  index: Index,
  budget: Budget,
) -> Bool {
  claim every tail in tails { (old tails).has(tail) }
  claim if result {
    every tail in old tails { tails.has(tail) }
  }

  if tails.size <= budget.limit + 1 { return true }
  tails.sort_by(tail => tail.price - costs.leftover_cost * tail.end)
  head_steps = head.steps_to_try(index)
  var count: Size = 0, spent = 0
  while count < tails.size and (count <= budget.limit or spent < budget.effort) {
    spent += effort_for(head_steps + tails[count].steps_to_try(index))
    count += 1
  }

  if count == tails.size { return true }
  varied = shortest_of_each(tails, budget.limit)
  tails.truncate(count)
  tails.append(varied)
  false
}

fn Clause.steps_to_try(self, index: Index) -> Int {
  steps_to_copy(@meanings.size) + @term.values.size + index.holding_total(@term.values)
}

// Returns the shortest tail with each term, which leaves the most words for other clauses. It stops
// once there are more than `limit`, since each alone is a reading with matches.
fn shortest_of_each(tails: [Frozen<Clause>], limit: Size) -> List<Frozen<Clause>> {
  claim every tail in result { tails.has(tail) }

  var terms = Set<Term>(), shortest = List<Frozen<Clause>>()
  for tail in tails.sorted_by(each => (each.end, each.ends_with_not)) {
    if terms.size > limit { break }
    if terms.add(tail.term) { shortest.push(tail) }
  }

  shortest
}

// Adds the list that a span makes with each tail, unless it has a cheaper twin.
fn join_each(edit cheapest: Map<ListKey, Frozen<Clause>>, head: Clause, tails: [Frozen<Clause>]) {
  proved require is_ascending(head.term.values), are_keyed(cheapest)
  proved require every tail in tails { is_ascending(tail.term.values) }
  claim are_keyed(cheapest) and only_gets_cheaper(old cheapest, cheapest)
  claim every key, list in cheapest {
    (old cheapest).get(key) == list or any tail in tails { is_join(list, head, tail) }
  }

  claim every tail in tails { keeps_join(cheapest, head, tail) }

  for tail in tails {
    list = joined(head, tail)
    key = ListKey { end: list.end, term: list.term, ends_with_not: list.ends_with_not }
    if cheapest.get(key) is some(twin) and twin.price <= list.price { continue }
    cheapest[key] = list
  }
}

fn joined(head: Clause, tail: Clause) -> Frozen<Clause> {
  proved require is_ascending(head.term.values), is_ascending(tail.term.values)
  claim is_join(result, head, tail)

  Frozen.of(Clause {
    first: head.first,
    end: tail.end,
    term: Term { ..head.term, values: Frozen.of(union(head.term.values, tail.term.values)) },
    meanings: head.meanings + tail.meanings,
    price: head.price + costs.operator_cost * (tail.first - head.end) + tail.price,
    ends_with_not: tail.ends_with_not,
  })
}

// Returns the clause that a not word makes of the one after it.
fn excluded(clause: Clause) -> Frozen<Clause> {
  claim is_exclusion(result, clause)

  Frozen.of(Clause {
    ..clause,
    first: clause.first - 1,
    term: Term { ..clause.term, is_excluded: true },
    price: clause.price + costs.operator_cost,
  })
}

// The claims are written in these terms.

// Whether each meaning is listed under its first token, and has its values in order.
pub spec fn Query.is_sound(self) -> Bool {
  @or_words.size == @meanings.size
    and @not_words.size == @meanings.size
    and every first, starting in @meanings {
      every meaning in starting {
        meaning.first == first
          and first < meaning.end <= @meanings.size
          and is_ascending(meaning.values)
      }
    }
}

pub spec fn Clause.is_from(self, query: Query) -> Bool {
  @is_well_formed(query.or_words, query.not_words) and are_from(@meanings, query.meanings)
}

pub spec fn are_from(run: [Frozen<Meaning>], meanings: [List<Meaning>]) -> Bool {
  every meaning in run {
    meaning.first < meanings.size and meanings[meaning.first].has(meaning.value)
  }
}

// Whether one of the clauses can take a rival's place.
pub spec fn has_as_cheap(clauses: [List<Frozen<Clause>>], rival: Clause) -> Bool {
  rival.first < clauses.size and any each in clauses[rival.first] {
    each.term == rival.term
      and each.end == rival.end
      and each.ends_with_not == rival.ends_with_not
      and each.price <= rival.price
  }
}

// Whether it's a lone span or a list, after a not word if it's excluded, with the term and the
// price that those make.
pub spec fn Clause.is_well_formed(self, or_words: [Bool], not_words: [Bool]) -> Bool {
  are_listed(@meanings, or_words, not_words)
    and @first + Int(@term.is_excluded) == @meanings[0].first
    and @end == @meanings[@meanings.size - 1].end
    and @ends_with_not == is_just_not(@meanings[@meanings.size - 1], not_words)
    and (not @term.is_excluded or not_words.get(@first) == true)
    and unites(@term, @meanings)
    and @price == price_of_list(@meanings) + 100 * Int(@term.is_excluded)
}

// Whether some spans are one alone, or have "or" before the last, and "or" or no word between the
// others. One that's just a not word needs the "or" after it.
pub spec fn are_listed(meanings: [Frozen<Meaning>], or_words: [Bool], not_words: [Bool]) -> Bool {
  not meanings.is_empty() and every at in 1..meanings.size {
    end = meanings[at - 1].end
    (meanings[at].first == end + 1 and or_words.get(end) == true)
      or (meanings[at].first == end
        and at < meanings.size - 1
        and not is_just_not(meanings[at - 1], not_words))
  }
}

// Whether a span's only word is a not word.
pub spec fn is_just_not(meaning: Meaning, not_words: [Bool]) -> Bool {
  meaning.end - meaning.first == 1 and not_words.get(meaning.first) == true
}

// Whether some spans are all of a term's field, and it has just their values.
pub spec fn unites(term: Term, meanings: [Frozen<Meaning>]) -> Bool {
  is_ascending(term.values)
    and (every meaning in meanings { meaning.field == term.field })
    and every value: ValueId {
      term.values.has(value) == any meaning in meanings { meaning.values.has(value) }
    }
}

// What some spans cost, with the words between them.
pub spec fn price_of_list(meanings: [Frozen<Meaning>]) -> Int {
  if meanings.is_empty() { return 0 }
  size = meanings[meanings.size - 1].end - meanings[0].first
  or_count = size - meanings.sum(meaning => meaning.end - meaning.first)
  meanings.sum(meaning => price_of(meaning)) + 100 * or_count
}
