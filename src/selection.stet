// A filter in the making, and the records that meet it.

part proofs/selection

import ./ascending_lists {
  intersection, is_ascending, is_intersection, same_members_ascending, union,
}
import ./costs
import ./index {
  Index, RecordId, Term, ValueId, holds_any, meets_all, meets_required, size_is_count,
}
import ./ranking { inserted, is_possible, rarity_of, shared, with_term }
import ./schema { Schema }

// About what it takes to look for each of a record's values in a long list.
const steps_per_row = 32

pub data Selection {
  terms: List<Term>,        // These are sorted, so that each filter has one form.
  frequencies: List<Size>,  // For each term, how many records hold any of its values.

  // The records that meet the required terms. With none that's every record, so they aren't listed.
  candidates: Frozen<List<RecordId>>?,

  // Those of them that hold an excluded value. An exclusion may leave nearly every record, so these
  // are listed in place of the matches.
  ruled_out: List<RecordId>,
}

pub fn Selection.blank() -> Selection {
  Selection { terms: [], frequencies: [], candidates: none, ruled_out: [] }
}

pub fn Selection.match_count(self, index: Index) -> Size {
  proved require @is_counted(index)
  claim result == index.rows.count(row => meets_all(row, @terms))

  proof size_is_count(
    index,
    @ruled_out,
    row => meets_required(row, @terms) and not meets_all(row, @terms),
  )
  @candidate_count(index) - @ruled_out.size
}

pub fn Selection.rarity_cost(self, index: Index) -> Int {
  proved require @is_counted(index)
  claim result == rarity_of(@terms, index)

  costs.filter_rarity(@terms, @frequencies, @candidate_count(index), index.rows.size)
}

fn Selection.candidate_count(self, index: Index) -> Size {
  proved require @is_counted(index)
  claim result == index.rows.count(row => meets_required(row, @terms))

  records = @candidates else return index.rows.size
  proof size_is_count(index, records, row => meets_required(row, @terms))
  records.size
}

// Returns a selection with one more term. That's none if a single-valued field would have no value
// left, or if it needs matches and has none. The work is added to `steps`.
pub fn narrowed(
  selection: Frozen<Selection>,
  added: Term,
  schema: Schema,
  index: Index,
  needs_matches: Bool,
  edit steps: Int,
) -> Frozen<Selection>? {
  proved require selection.is_counted(index)
  proved require schema.are_known(selection.terms), schema.is_known(added)

  spec terms = with_term(selection.terms, added, schema)
  claim if result is some(next) { next.terms == terms and next.is_counted(index) }
  claim if result is some(next) { schema.are_known(next.terms) }
  claim if is_possible(terms) and (index.has_match(terms) or not needs_matches) {
    result is not none
  }

  proof ranking.with_term_cases(selection.terms, added, schema)
  proof ranking.stays_known(selection.terms, added, schema)
  replaced = selection.terms.find_where(term => schema.is_part_of(added, term))
  var term = added
  if replaced is some(at) {
    earlier = selection.terms[at]
    steps += min(earlier.values.size, added.values.size)
    values = intersection(earlier.values, added.values)
    proof intersection_is_shared(values, earlier, added)
    if values.is_empty() { return none }
    if values.size == earlier.values.size { return selection }
    term.values = Frozen.of(values)
  }

  prove terms.has(term) and is_possible(terms)
  proof ranking.only_narrows(selection.terms, added, schema)
  if needs_matches and selection.plainly_fails(term, index, edit steps) { return none }
  next = index.with_holders(term.values, holders => {
    if term.values.size > 1 { steps += term.values.size + holders.size }
    steps += min(selection.candidate_count(index), holders.size) + selection.ruled_out.size
    selection.with_term(term, holders, replaced, index)
  })

  if needs_matches and next.match_count(index) == 0 { none } else { Frozen.of(next) }
}

// `holders` are the records that hold any of the term's values. It may replace one that has more.
fn Selection.with_term(
  self,
  term: Term,
  holders: [RecordId],
  replaced: Size?,
  index: Index,
) -> Selection {
  proved require @is_counted(index), index.lists_holders(holders, term.values)
  proved require if replaced is some(at) { at < @terms.size and narrows(term, @terms[at]) }
  claim result.is_counted(index)
  claim result.terms
    == inserted(if replaced is some(at) { @terms.without(at) } else { @terms }, term)

  var terms = copy @terms, frequencies = copy @frequencies
  if replaced is some(at) {
    _ = terms.remove(at)
    _ = frequencies.remove(at)
  }

  prove are_frequencies(frequencies, terms, index)
  prove every each in terms { @terms.has(each) }
  prove every each in @terms { terms.has(each) or narrows(term, each) }
  spec others = terms
  place = terms.find_where(each => term < each) else terms.size
  terms.insert(place, term)
  frequencies.insert(place, holders.size)
  prove terms == inserted(others, term)
  proof size_is_count(index, holders, row => holds_any(row, term.values))
  prove are_frequencies(frequencies, terms, index)
  proof one_more_to_meet(@terms, term, terms, index)

  among = if @candidates is some(records) { intersection(records, holders) } else { copy holders }
  prove index.lists(among, row => meets_required(row, @terms) and holds_any(row, term.values))
  if term.is_excluded {
    Selection { terms, frequencies, candidates: @candidates, ruled_out: union(among, @ruled_out) }
  } else {
    ruled_out = intersection(@ruled_out, holders)
    Selection { terms, frequencies, candidates: Frozen.of(among), ruled_out }
  }
}

// A word may be part of thousands of titles, and then it's quicker to start from a few candidates.
fn Selection.plainly_fails(self, term: Term, index: Index, edit steps: Int) -> Bool {
  proved require @is_counted(index), is_ascending(term.values)
  claim if result {
    not term.is_excluded and every row in index.rows {
      not (meets_required(row, @terms) and holds_any(row, term.values))
    }
  }

  records = @candidates else return false
  if term.is_excluded or records.size * steps_per_row > term.values.size { return false }
  steps += records.size * steps_per_row
  not index.any_holds(records, term.values)
}

// The claims above are written in these terms.

pub spec fn Selection.is_counted(self, index: Index) -> Bool {
  are_frequencies(@frequencies, @terms, index)
    and index.lists(@ruled_out, row => meets_required(row, @terms) and not meets_all(row, @terms))
    and if @candidates is some(records) {
      index.lists(records, row => meets_required(row, @terms))
    } else {
      every term in @terms { term.is_excluded }
    }
}

spec fn are_frequencies(frequencies: [Size], terms: [Term], index: Index) -> Bool {
  frequencies.size == terms.size and every at, term in terms {
    frequencies[at] == index.rows.count(row => holds_any(row, term.values))
  }
}

spec fn narrows(term: Term, earlier: Term) -> Bool {
  not term.is_excluded
    and not earlier.is_excluded
    and every value in term.values { earlier.values.has(value) }
}
