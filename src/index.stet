// Knows which records hold each value, and finds those that meet some conditions.

import ./ascending_lists { ascending, difference, has_number, intersection, is_ascending }

// If one record in this many is wanted, marking them is quicker than sorting them.
const dense_share = 16

// Values and records are both numbered from 0, in the order in which they were added.
pub type ValueId = Size
pub type RecordId = Size

// A position in the list of fields.
pub type FieldId = Size

// A condition, in numbers. Its values may be many, so they're shared.
pub data Term { values: Frozen<List<ValueId>>, is_excluded: Bool, field: FieldId }

pub Term is Ordered

pub type Index {
  pub readonly rows: List<List<ValueId>> = [],  // For each record, its values.
  holders: List<List<RecordId>> = [],           // For each value, its records in ascending order.
}
  // The holders say just what the rows do.
  claim every records in @holders { is_ascending(records) }
  claim every value, records in @holders {
    every record in records { record < @rows.size and @rows[record].has(value) }
  }
  claim every record, row in @rows {
    every value in row { value < @holders.size and @holders[value].has(record) }
  }

pub fn Index.new() -> Index {
  claim result.rows.is_empty()

  Index {}
}

// Adds a record that holds these values. One that's listed twice counts once.
pub fn Index.add(edit self, values: [ValueId]) -> RecordId {
  claim result == old @rows.size and @rows == old @rows + [values]

  record = @rows.size
  for at, value in values {
    invariant every held, records in @holders {
      every each in records {
        if each == record { values.has(held) } else { each < record and @rows[each].has(held) }
      }
    }

    invariant every held in values[..at] { held < @holders.size and @holders[held].has(record) }

    @holders.grow_to(value + 1, [])
    if @holders[value].last() != record { @holders[value].push(record) }
  }

  @rows.push(values)
  record
}

// Returns the records that hold a value, in ascending order.
pub fn Index.holding(self, value: ValueId) -> [RecordId] {
  claim @lists_holders(result, [value])

  if value < @holders.size { @holders[value] } else { [] }
}

// Returns the records that hold any of these values, in ascending order.
pub fn Index.holding_any(self, values: [ValueId]) -> List<RecordId> {
  claim @lists_holders(result, values)

  var records = List<RecordId>()
  for at, value in values {
    invariant every record in records { record < @rows.size and holds_any(@rows[record], values) }
    invariant every record, row in @rows {
      if holds_any(row, values[..at]) { records.has(record) }
    }

    records.extend(@holding(value))
  }

  if records.size * dense_share < @rows.size { return ascending(records) }

  var is_held = List.filled(@rows.size, false)
  for at, record in records {
    invariant every each, is_marked in is_held { is_marked == records[..at].has(each) }

    is_held[record] = true
  }

  records.clear()
  for record, is_marked in is_held {
    invariant is_ascending(records) and every each in records { each < record and is_held[each] }
    invariant every each in 0..record { not is_held[each] or records.has(each) }

    if is_marked { records.push(record) }
  }

  records
}

// Calls `f` with those records. A single value's are already listed, so they aren't copied.
pub inline fn Index.with_holders<R: Owned>(self, values: [ValueId], f: fn([RecordId]) -> R) -> R {
  if values.size == 1 { f(@holding(values[0])) } else { f(@holding_any(values)) }
}

// Returns how many records hold each of these values, added up.
pub fn Index.holding_total(self, values: [ValueId]) -> Int {
  values.sum(value => @holding(value).size)
}

// Returns whether one of some records holds any of these values.
pub fn Index.any_holds(self, records: [RecordId], values: [ValueId]) -> Bool {
  proved require is_ascending(values), every record in records { record < @rows.size }
  claim result == any record in records { holds_any(@rows[record], values) }

  records.any(record => @rows[record].any(value => has_number(values, value)))
}

// Returns the records that meet all of these terms, in ascending order.
pub fn Index.matching(self, terms: [Term]) -> List<RecordId> {
  claim @lists_matches(result, terms)

  rarest_first = terms.sorted_by(term => (term.is_excluded, @holding_total(term.values)))
  is_any_required = rarest_first.first() is some(rarest) and not rarest.is_excluded
  var records = if is_any_required {
    @holding_any(rarest_first[0].values)
  } else {
    List.filled_by(@rows.size, record => RecordId(record))
  }

  for at in Int(is_any_required)..rarest_first.size {
    invariant @lists_matches(records, rarest_first[..at])

    term = rarest_first[at]
    records = @with_holders(term.values, holders => {
      if term.is_excluded { difference(records, holders) } else { intersection(records, holders) }
    })
  }

  records
}

// The claims above are written in these terms.

pub spec fn holds_any(row: [ValueId], values: [ValueId]) -> Bool {
  any value in values { row.has(value) }
}

pub spec fn meets_all(row: [ValueId], terms: [Term]) -> Bool {
  every term in terms { holds_any(row, term.values) != term.is_excluded }
}

pub spec fn meets_required(row: [ValueId], terms: [Term]) -> Bool {
  every term in terms { term.is_excluded or holds_any(row, term.values) }
}

pub spec fn Index.is_held(self, value: ValueId) -> Bool {
  any row in @rows { row.has(value) }
}

pub spec fn Index.has_match(self, terms: [Term]) -> Bool {
  any row in @rows { meets_all(row, terms) }
}

// Whether these are just the records whose rows are wanted, each listed once and in order.
pub spec fn Index.lists(self, records: [RecordId], is_wanted: fn(List<ValueId>) -> Bool) -> Bool {
  is_ascending(records)
    and (every record in records { record < @rows.size and is_wanted(@rows[record]) })
    and every record, row in @rows {
      if is_wanted(row) { records.has(record) }
    }
}

pub spec fn Index.lists_holders(self, records: [RecordId], values: [ValueId]) -> Bool {
  @lists(records, row => holds_any(row, values))
}

pub spec fn Index.lists_matches(self, records: [RecordId], terms: [Term]) -> Bool {
  @lists(records, row => meets_all(row, terms))
}

// Such a list's size is what a scan of every record would count.
pub proof fn size_is_count(
  index: Index,
  records: [RecordId],
  is_wanted: fn(List<ValueId>) -> Bool,
) {
  require index.lists(records, is_wanted)
  claim records.size == index.rows.count(is_wanted)

  count_listed_rows(index.rows, records, is_wanted)
}

proof fn count_listed_rows(
  rows: [List<ValueId>],
  records: [RecordId],
  is_wanted: fn(List<ValueId>) -> Bool,
) {
  require is_ascending(records)
  require every record in records { record < rows.size and is_wanted(rows[record]) }
  require every record, row in rows {
    if is_wanted(row) { records.has(record) }
  }

  claim records.size == rows.count(is_wanted)

  if rows.size > 0 {
    last = rows.size - 1
    if is_wanted(rows[last]) {
      count_listed_rows(rows[..last], records[..records.size - 1], is_wanted)
    } else {
      count_listed_rows(rows[..last], records, is_wanted)
    }
  }
}
