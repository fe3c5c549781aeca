// Reads plain search words as the field values of your own records.

pub module

import ./src/index { Index, ValueId }
import ./src/schema { Schema }

pub type Cardinality = schema.Cardinality
pub type Condition = schema.Condition
pub type Error = schema.Error
pub type Field = schema.Field

// What has been learned from some records. They're numbered from 0, in the order they were added.
pub type Catalog { schema: Schema, index: Index }

// Returns a catalog with no records. It fails if two fields have the same name.
pub fn Catalog.new(fields: [Field]) -> Catalog fails Error {
  Catalog { schema: Schema.new(fields), index: Index.new() }
}

// Learns a record from its (field, value) pairs, and returns its number. A record may leave out any
// field, and repeat a multi-valued one. A record that's refused changes nothing.
pub fn Catalog.add(edit self, record: [(Str, Str)]) -> ignorable Size fails Error {
  @index.add(@schema.learn(record))
}

pub fn Catalog.record_count(self) -> Size { @index.record_count }

// Returns the numbers of the records that meet every condition, in ascending order. It fails if a
// condition names a field that the catalog doesn't have.
pub fn Catalog.matching(self, filter: [Condition]) -> List<Size> fails Error {
  values = filter.filter_map(condition => @schema.find(condition))
  if values.size < filter.size { [] } else { @index.holding_all(values) }
}
