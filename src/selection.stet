// A filter in the making, and the records that meet it.

import ./costs
import ./index { Index, RecordId, Term, holds_any, intersection, meets_all, size_is_count }
import ./ranking { is_possible, rarity_of, with_term }
import ./schema { Schema }

pub data Selection {
  terms: List<Term>,        // These are sorted, so that each filter has one form.
  frequencies: List<Size>,  // For each term, how many records hold any of its values.

  // The records that meet the terms. If there are none, that's every record, and they aren't
  // listed.
  records: Frozen<List<RecordId>>?,
}

pub fn Selection.blank() -> Selection { Selection { terms: [], frequencies: [], records: none } }

pub fn Selection.match_count(self, index: Index) -> Size {
  proved require @is_counted(index)
  claim result == index.rows.count(row => meets_all(row, @terms))

  if @records is some(records) { records.size } else { index.rows.size }
}

pub fn Selection.rarity_cost(self, index: Index) -> Int {
  proved require @is_counted(index)
  claim result == rarity_of(@terms, index)

  costs.filter_rarity(@frequencies, @match_count(index), index.rows.size)
}

// Returns a selection with one more term. That's none if a single-valued field would have no value
// left, or if it needs matches and has none. The work is added to `steps`.
pub fn narrowed(
  selection: Frozen<Selection>,
  added: Term,
  schema: Schema,
  index: Index,
  needs_matches: Bool,
  edit steps: Int,
) -> Frozen<Selection>? {
  proved require selection.is_counted(index)
  proved require schema.are_known(selection.terms), schema.is_known(added)

  spec terms = with_term(selection.terms, added, schema)
  claim if result is some(next) { next.terms == terms and next.is_counted(index) }
  claim if result is some(next) { schema.are_known(next.terms) }
  claim if is_possible(terms) and (index.has_match(terms) or not needs_matches) {
    result is not none
  }

  replaced = selection.terms.find_where(term => schema.is_part_of(added, term))
  var term = added
  if replaced is some(at) {
    earlier = selection.terms[at]
    steps += min(earlier.values.size, added.values.size)
    values = intersection(earlier.values, added.values)
    if values.is_empty() { return none }
    if values.size == earlier.values.size { return selection }
    term.values = Frozen.of(values)
  }

  (frequency, records) =
    index.with_holders(term.values, holders => { (holders.size, selection.records_among(holders)) })

  steps += min(selection.match_count(index), frequency)
  if needs_matches and records.is_empty() { return none }
  var next = Selection { ..selection.value, records: Frozen.of(records) }
  if replaced is some(at) { next.remove(at) }
  next.insert(term, frequency)
  Frozen.of(next)
}

fn Selection.records_among(self, holders: [RecordId]) -> List<RecordId> {
  if @records is some(records) { intersection(records, holders) } else { holders }
}

fn Selection.remove(edit self, at: Size) {
  _ = @terms.remove(at)
  _ = @frequencies.remove(at)
}

fn Selection.insert(edit self, take term: Term, frequency: Size) {
  at = @terms.find_where(each => term < each) else @terms.size
  @terms.insert(at, term)
  @frequencies.insert(at, frequency)
}

// The claims above are written in these terms.

pub spec fn Selection.is_counted(self, index: Index) -> Bool {
  @frequencies.size == @terms.size
    and (every at, term in @terms {
      @frequencies[at] == index.rows.count(row => holds_any(row, term.values))
    })
    and if @records is some(records) {
      index.lists_matches(records, @terms)
    } else {
      @terms.is_empty()
    }
}
