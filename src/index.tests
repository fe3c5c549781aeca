type FewValues = Size where it < 4

test "it finds what a scan of every record does" (
  rows: [List<FewValues>],
  wanted: [(List<FewValues>, Bool)],
) {
  var index = Index.new(), expected = List<RecordId>()
  for record, row in rows {
    expect index.add(row.map(value => ValueId(value))) == record
    if wanted.all(((values, is_excluded)) => values.any(value => row.has(value)) != is_excluded) {
      expected.push(record)
    }
  }

  terms = wanted.map(((values, is_excluded)) => {
    Term { values: Frozen.of(values.map(value => ValueId(value))), is_excluded, field: 0 }
  })

  expect index.matching(terms) == expected
}
