// Knows which records hold each value, and finds those that hold several at once.

// Values and records are both numbered from 0, in the order in which they were added.
pub type ValueId = Size
pub type RecordId = Size

pub type Index {
  pub readonly rows: List<List<ValueId>> = [],  // For each record, its values.
  holders: List<List<RecordId>> = [],           // For each value, its records in ascending order.
}
  // The holders say just what the rows do.
  claim every records in @holders { is_ascending(records) }
  claim every value, records in @holders {
    every record in records { record < @rows.size and @rows[record].has(value) }
  }
  claim every record, row in @rows {
    every value in row { value < @holders.size and @holders[value].has(record) }
  }

pub fn Index.new() -> Index {
  claim result.rows.is_empty()

  Index {}
}

// Adds a record that holds these values. One that's listed twice counts once.
pub fn Index.add(edit self, values: [ValueId]) -> RecordId {
  claim result == old @rows.size and @rows == old @rows + [values]

  record = @rows.size
  for at, value in values {
    invariant every held, records in @holders {
      every each in records {
        if each == record { values.has(held) } else { each < record and @rows[each].has(held) }
      }
    }

    invariant every held in values[..at] { held < @holders.size and @holders[held].has(record) }

    @holders.grow_to(value + 1, [])
    if @holders[value].last() != record { @holders[value].push(record) }
  }

  @rows.push(values)
  record
}

// Returns the records that hold a value, in ascending order.
pub fn Index.holding(self, value: ValueId) -> [RecordId] {
  claim @lists_holders(result, [value])

  if value < @holders.size { @holders[value] } else { [] }
}

// Returns the records that hold all of these values, in ascending order.
pub fn Index.holding_all(self, values: [ValueId]) -> List<RecordId> {
  claim @lists_holders(result, values)

  rarest_first = values.sorted_by(value => @holding(value).size)
  rarest = rarest_first.first() else return List.filled_by(@rows.size, record => record)
  var records = copy @holding(rarest)
  for at in 1..rarest_first.size {
    invariant @lists_holders(records, rarest_first[..at])

    records = intersection(records, @holding(rarest_first[at]))
  }

  records
}

// Returns the records that are in both of two ascending lists.
pub fn intersection(left: [RecordId], right: [RecordId]) -> List<RecordId> {
  proved require is_ascending(left), is_ascending(right)
  claim is_intersection(result, left, right)

  if left.size <= right.size { find_each(left, right) } else { find_each(right, left) }
}

fn find_each(few: [RecordId], many: [RecordId]) -> List<RecordId> {
  proved require is_ascending(few), is_ascending(many)
  claim is_intersection(result, few, many)

  var found = List<RecordId>(), at: Size = 0
  for done, record in few {
    invariant every skipped in 0..at { done > 0 and many[skipped] < few[done - 1] }

    at = skip_below(many, at, record)
    if at < many.size and many[at] == record { found.push(record) }
  }

  found
}

// Returns the first position from `start` on whose record isn't below `target`. The stride doubles
// and then halves, so that the time depends on the logarithm of the distance.
fn skip_below(records: [RecordId], start: Size, target: RecordId) -> Size {
  proved require is_ascending(records), start <= records.size
  claim start <= result <= records.size
  claim every skipped in start..result { records[skipped] < target }
  claim result == records.size or records[result] >= target

  var at = start, stride = 1
  while stride <= records.size - at and records[at + stride - 1] < target {
    at += stride
    stride *= 2
  }

  while stride > 1 {
    // The answer is less than a stride ahead.
    invariant stride > records.size - at or records[at + stride - 1] >= target

    stride -= stride / 2
    if stride <= records.size - at and records[at + stride - 1] < target { at += stride }
  }

  at
}

// The claims above are written in these terms.

pub spec fn is_ascending(records: [RecordId]) -> Bool {
  every later in 0..records.size {
    every earlier in 0..later { records[earlier] < records[later] }
  }
}

pub spec fn is_intersection(both: [RecordId], left: [RecordId], right: [RecordId]) -> Bool {
  is_ascending(both)
    and (every record in both { left.has(record) and right.has(record) })
    and every record in left {
      if right.has(record) { both.has(record) }
    }
}

pub spec fn holds_all(row: [ValueId], values: [ValueId]) -> Bool {
  every value in values { row.has(value) }
}

pub spec fn Index.is_held(self, value: ValueId) -> Bool {
  any row in @rows { row.has(value) }
}

pub spec fn Index.has_match(self, values: [ValueId]) -> Bool {
  any row in @rows { holds_all(row, values) }
}

// Whether these are just the records that hold all of the values, each listed once and in order.
pub spec fn Index.lists_holders(self, records: [RecordId], values: [ValueId]) -> Bool {
  is_ascending(records)
    and (every record in records { record < @rows.size and holds_all(@rows[record], values) })
    and every record, row in @rows {
      if holds_all(row, values) { records.has(record) }
    }
}

// Such a list's size is what a scan of every record would count.
pub proof fn size_is_count(index: Index, records: [RecordId], values: [ValueId]) {
  require index.lists_holders(records, values)
  claim records.size == index.rows.count(row => holds_all(row, values))

  count_listed_rows(index.rows, records, values)
}

proof fn count_listed_rows(rows: [List<ValueId>], records: [RecordId], values: [ValueId]) {
  require is_ascending(records)
  require every record in records { record < rows.size and holds_all(rows[record], values) }
  require every record, row in rows {
    if holds_all(row, values) { records.has(record) }
  }

  claim records.size == rows.count(row => holds_all(row, values))

  if rows.size > 0 {
    last = rows.size - 1
    if holds_all(rows[last], values) {
      count_listed_rows(rows[..last], records[..records.size - 1], values)
    } else {
      count_listed_rows(rows[..last], records, values)
    }
  }
}
