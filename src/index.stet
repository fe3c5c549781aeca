// Knows which records hold each value, and finds those that hold several at once.

// Values and records are both numbered from 0, in the order in which they were added.
pub type ValueId = Size
pub type RecordId = Size

pub type Index {
  pub readonly rows: List<List<ValueId>> = [],  // For each record, its values.
  holders: List<List<RecordId>> = [],           // For each value, its records in ascending order.
}

pub fn Index.new() -> Index { Index {} }

// Adds a record that holds these values. One that's listed twice counts once.
pub fn Index.add(edit self, values: [ValueId]) -> RecordId {
  record = @rows.size
  for value in values {
    @holders.grow_to(value + 1, [])
    if @holders[value].last() != record { @holders[value].push(record) }
  }

  @rows.push(values)
  record
}

// Returns the records that hold a value, in ascending order.
pub fn Index.holding(self, value: ValueId) -> [RecordId] {
  if value < @holders.size { @holders[value] } else { [] }
}

// Returns the records that hold all of these values, in ascending order.
pub fn Index.holding_all(self, values: [ValueId]) -> List<RecordId> {
  rarest_first = values.sorted_by(value => @holding(value).size)
  rarest = rarest_first.first() else return List.filled_by(@rows.size, record => record)
  var records = copy @holding(rarest)
  for value in rarest_first[1..] { records = intersection(records, @holding(value)) }
  records
}

// Returns the records that are in both of two ascending lists.
pub fn intersection(left: [RecordId], right: [RecordId]) -> List<RecordId> {
  if left.size <= right.size { find_each(left, right) } else { find_each(right, left) }
}

fn find_each(few: [RecordId], many: [RecordId]) -> List<RecordId> {
  var found = List<RecordId>(), at: Size = 0
  for record in few {
    at = skip_below(many, at, record)
    if at < many.size and many[at] == record { found.push(record) }
  }

  found
}

// Returns the first position from `start` on whose record isn't below `target`. The stride doubles
// and then halves, so that the time depends on the logarithm of the distance.
fn skip_below(records: [RecordId], start: Size, target: RecordId) -> Size {
  var at = start, stride = 1
  while stride <= records.size - at and records[at + stride - 1] < target {
    at += stride
    stride *= 2
  }

  while stride > 1 {
    stride /= 2
    if stride <= records.size - at and records[at + stride - 1] < target { at += stride }
  }

  at
}
