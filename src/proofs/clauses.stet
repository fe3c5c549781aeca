// Why a chart has only well-formed clauses, and has them all if it dropped none.
//
// A run is the spans of a lone span or a list. What follows a list's first span is a run too, and
// starts later, so it has been found by the time that span is looked at.

part of clauses

spec fn Query.is_run(self, run: [Frozen<Meaning>]) -> Bool {
  are_listed(run, @or_words, @not_words)
    and are_from(run, @meanings)
    and every meaning in run { meaning.field == run[0].field }
}

spec fn Query.is_required(self, clause: Clause, first: Int) -> Bool {
  clause.first == first and not clause.term.is_excluded and clause.is_from(self)
}

spec fn Query.are_lones(self, lones: [List<Frozen<Clause>>]) -> Bool {
  lones.size == @meanings.size and every first, starting in lones {
    (every clause in starting { @is_required(clause, first) and clause.meanings.size == 1 })
      and every meaning in @meanings[first] {
        any clause in starting { is_lone(clause, meaning, @not_words) }
      }
  }
}

spec fn Query.are_lists(self, lists: [List<Frozen<Clause>>]) -> Bool {
  lists.size == @meanings.size and every first, starting in lists {
    every clause in starting { @is_required(clause, first) and clause.meanings.size > 1 }
  }
}

spec fn Builder.is_sound(self) -> Bool {
  @query.is_sound() and @query.are_lones(@lones) and @query.are_lists(@lists)
}

// Whether no list is missing from this position on.
spec fn Query.has_lists(self, lists: [List<Frozen<Clause>>], start: Int) -> Bool {
  every run: List<Frozen<Meaning>> {
    if @is_run(run) and run.size > 1 and start <= run[0].first < lists.size {
      @has_run(lists[run[0].first], run)
    }
  }
}

spec fn Query.has_run(self, clauses: [Frozen<Clause>], run: [Frozen<Meaning>]) -> Bool {
  any clause in clauses { @stands_for(clause, run) }
}

spec fn Query.stands_for(self, clause: Clause, run: [Frozen<Meaning>]) -> Bool {
  not run.is_empty()
    and clause.end == run[run.size - 1].end
    and clause.ends_with_not == is_just_not(run[run.size - 1], @not_words)
    and unites(clause.term, run)
    and clause.price <= price_of_list(run)
}

spec fn Builder.are_charted(self, starting: [Frozen<Clause>], first: Int) -> Bool {
  0 <= first < @lones.size
    and @lones.size == @lists.size == @query.not_words.size
    and (every clause in starting { clause.first == first and clause.is_from(@query) })
    and (every clause in @lones[first] + @lists[first] { starting.has(clause) })
    and (not @query.not_words[first]
      or first + 1 == @lones.size
      or every clause in @lones[first + 1] + @lists[first + 1] {
        any each in starting { is_exclusion(each, clause) }
      })
}

spec fn is_lone(clause: Clause, meaning: Meaning, not_words: [Bool]) -> Bool {
  clause.first == meaning.first
    and clause.end == meaning.end
    and clause.term == Term { values: meaning.values, is_excluded: false, field: meaning.field }
    and clause.meanings.size == 1
    and clause.meanings[0].value == meaning
    and clause.price == price_of(meaning)
    and clause.ends_with_not == is_just_not(meaning, not_words)
}

spec fn is_exclusion(exclusion: Clause, clause: Clause) -> Bool {
  exclusion.first + 1 == clause.first
    and exclusion.end == clause.end
    and exclusion.term == Term { ..clause.term, is_excluded: true }
    and exclusion.meanings == clause.meanings
    and exclusion.price == clause.price + 100
    and exclusion.ends_with_not == clause.ends_with_not
}

spec fn Builder.can_follow(self, head: Clause, tail: Frozen<Clause>) -> Bool {
  next = head.end + 1
  tail.term.field == head.term.field
    and head.end < @lones.size
    and @lones.size == @lists.size == @query.or_words.size
    and ((not head.ends_with_not and @lists[head.end].has(tail))
      or (@query.or_words[head.end]
        and next < @lones.size
        and (@lones[next].has(tail) or @lists[next].has(tail))))
}

spec fn is_join(list: Clause, head: Clause, tail: Clause) -> Bool {
  covers_join(list, head, tail)
    and list.first == head.first
    and list.meanings == head.meanings + tail.meanings
    and list.price == head.price + 100 * (tail.first - head.end) + tail.price
}

// Whether a list is as good as the one that a span makes with a tail.
spec fn covers_join(list: Clause, head: Clause, tail: Clause) -> Bool {
  list.end == tail.end
    and list.ends_with_not == tail.ends_with_not
    and is_union(list.term, head.term, tail.term)
    and list.price <= head.price + 100 * (tail.first - head.end) + tail.price
}

spec fn is_union(both: Term, a: Term, b: Term) -> Bool {
  opaque

  both.field == a.field
    and both.is_excluded == a.is_excluded
    and is_ascending(both.values)
    and every value: ValueId {
      both.values.has(value) == (a.values.has(value) or b.values.has(value))
    }
}

spec fn are_keyed(cheapest: Map<ListKey, Frozen<Clause>>) -> Bool {
  every key, list in cheapest {
    key.end == list.end and key.term == list.term and key.ends_with_not == list.ends_with_not
  }
}

spec fn only_gets_cheaper(
  before: Map<ListKey, Frozen<Clause>>,
  after: Map<ListKey, Frozen<Clause>>,
) -> Bool {
  every key, list in before { after.get(key) is some(kept) and kept.price <= list.price }
}

spec fn keeps_join(cheapest: Map<ListKey, Frozen<Clause>>, head: Clause, tail: Clause) -> Bool {
  any _, list in cheapest { covers_join(list, head, tail) }
}

spec fn Builder.is_made_from(self, list: Clause, heads: [Frozen<Clause>]) -> Bool {
  any head in heads {
    any tail: Frozen<Clause> { @can_follow(head, tail) and is_join(list, head, tail) }
  }
}

spec fn Builder.are_joined(self, found: [Frozen<Clause>], heads: [Frozen<Clause>]) -> Bool {
  every head in heads {
    every tail: Frozen<Clause> {
      if @can_follow(head, tail) {
        any list in found { covers_join(list, head, tail) }
      }
    }
  }
}

proof fn values_add_up(both: Term, head: Term, tail: Term, run: [Frozen<Meaning>]) {
  require run.size > 1, is_union(both, head, tail), head.field == tail.field
  require unites(head, run[..1]), unites(tail, run[1..])
  claim unites(both, run) and both.is_excluded == head.is_excluded
}

proof fn is_a_list(builder: Builder, first: Int, list: Clause) {
  require builder.is_sound(), 0 <= first < builder.lones.size
  require builder.is_made_from(list, builder.lones[first])
  claim builder.query.is_required(list, first) and list.meanings.size > 1

  prove every head in builder.lones[first] {
    every tail: Frozen<Clause> {
      if builder.can_follow(head, tail) and is_join(list, head, tail) {
        builder.query.is_required(list, first) and list.meanings.size > 1
      }
    }
  } by {
    join_is_a_list(builder.query, head, tail, list)
  }
}

proof fn join_is_a_list(query: Query, head: Clause, tail: Clause, list: Clause) {
  require query.is_required(head, head.first), query.is_required(tail, tail.first)
  require head.meanings.size == 1, tail.term.field == head.term.field, is_join(list, head, tail)
  require (tail.first == head.end and tail.meanings.size > 1 and not head.ends_with_not)
    or (tail.first == head.end + 1 and query.or_words.get(head.end) == true)
  claim query.is_required(list, head.first) and list.meanings.size > 1
}

proof fn run_is_found(builder: Builder, start: Int, run: List<Frozen<Meaning>>) {
  require builder.is_sound()
  require builder.query.has_lists(builder.lists, start),
    builder.query.is_run(run),
    start <= run[0].first
  require run.size <= Size.max_items()
  claim run[0].first < builder.lones.size
  claim if run.size == 1 {
    builder.query.has_run(builder.lones[run[0].first], run)
  } else {
    builder.query.has_run(builder.lists[run[0].first], run)
  }
}

proof fn run_is_joined(builder: Builder, found: [Frozen<Clause>], run: List<Frozen<Meaning>>) {
  require builder.is_sound()
  require builder.query.is_run(run),
    1 < run.size <= Size.max_items(),
    builder.query.has_lists(builder.lists, run[0].first + 1)
  require builder.are_joined(found, builder.lones[run[0].first])
  claim builder.query.has_run(found, run)

  rest = run[1..]
  next = run[1].first

  // The rest of a list is a run that starts later.
  prove builder.query.is_run(rest) and run[0].first < run[0].end <= next
  run_is_found(builder, run[0].first + 1, rest)
  tails = if rest.size == 1 { builder.lones[next] } else { builder.lists[next] }
  prove every head in builder.lones[run[0].first] {
    every tail in tails {
      if is_lone(head, run[0], builder.query.not_words) and builder.query.stands_for(tail, rest) {
        builder.query.has_run(found, run)
      }
    }
  } by {
    prove tail.first == next and builder.can_follow(head, tail)
    prove every list in found {
      if covers_join(list, head, tail) { builder.query.stands_for(list, run) }
    } by {
      values_add_up(list.term, head.term, tail.term, run)
    }
  }
}

proof fn rival_is_charted(builder: Builder, clauses: [List<Frozen<Clause>>], rival: Clause) {
  require builder.is_sound(), builder.query.has_lists(builder.lists, 0)
  require clauses.size == builder.lones.size
  require every first, starting in clauses { builder.are_charted(starting, first) }
  require rival.is_from(builder.query)
  claim has_as_cheap(clauses, rival)

  run_is_found(builder, 0, rival.meanings)
  first = rival.meanings[0].first
  prove every clause in builder.lones[first] + builder.lists[first] {
    if builder.query.stands_for(clause, rival.meanings) { has_as_cheap(clauses, rival) }
  } by {
    same_members_ascending(clause.term.values, rival.term.values)
  }
}

// Whether a clause's spans are in order, from its start or just after, to its end.
pub spec fn Clause.is_laid_out(self) -> Bool {
  not @meanings.is_empty()
    and @end == @meanings[@meanings.size - 1].end
    and (every meaning in @meanings { @first <= meaning.first < meaning.end <= @end })
    and every at in 1..@meanings.size { @meanings[at - 1].end <= @meanings[at].first }
}

pub proof fn is_laid_out(clause: Clause, or_words: [Bool], not_words: [Bool]) {
  require clause.is_well_formed(or_words, not_words)
  require every meaning in clause.meanings { meaning.first < meaning.end }
  claim clause.is_laid_out() and clause.first < clause.end

  stays_inside(clause.meanings)
}

proof fn stays_inside(run: [Frozen<Meaning>]) {
  require every meaning in run { meaning.first < meaning.end }
  require every at in 1..run.size { run[at - 1].end <= run[at].first }
  claim every meaning in run {
    run[0].first <= meaning.first and meaning.end <= run[run.size - 1].end
  }

  if run.size > 1 { stays_inside(run[..run.size - 1]) }
}
