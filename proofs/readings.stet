// Lemmas that carry facts about the index's rows over to the caller's records.

part of readings

proof fn values_are_held(catalog: Catalog, values: [ValueId], filter: [Condition]) {
  require catalog.schema.encodes_filter(values, filter)
  claim catalog.has_values(filter)

  prove every value in values { catalog.index.is_held(value) }
  prove every condition in filter {
    every at, row in catalog.index.rows {
      every value in row {
        if catalog.schema.stands_for(value, condition.field, condition.value) {
          has_value(catalog.records[at], condition)
        }
      }
    }
  }
}

// The rows that hold a filter's values are those of the records that match it.
proof fn rows_agree(catalog: Catalog, values: [ValueId], filter: [Condition]) {
  require catalog.schema.encodes_filter(values, filter)
  claim every at, row in catalog.index.rows {
    holds_all(row, values) == is_match(catalog.records[at], filter)
  } by {
    schema.row_agrees(catalog.schema, row, catalog.records[at], values, filter)
  }

  claim catalog.index.rows.count(row => holds_all(row, values))
      == catalog.count_matches(filter) by {
    counts_agree(catalog.index.rows, values, catalog.records, filter)
  }
}

proof fn counts_agree(
  rows: [List<ValueId>],
  values: [ValueId],
  records: [List<(Text, Text)>],
  filter: [Condition],
) {
  require rows.size == records.size
  require every at, row in rows { holds_all(row, values) == is_match(records[at], filter) }
  claim rows.count(row => holds_all(row, values))
    == records.count(record => is_match(record, filter))

  if rows.size > 0 {
    counts_agree(rows[..rows.size - 1], values, records[..rows.size - 1], filter)
  }
}
