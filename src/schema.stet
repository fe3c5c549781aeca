// The fields of a catalog, and a number for each value that they've held.

import unicode

import ./ascending_lists { is_ascending }
import ./index { FieldId, Term, ValueId, meets_all }

// Whether a record may hold just one value of a field, or any number.
pub type Cardinality = single | multiple

pub data Field { name: Text, cardinality: Cardinality }

// Declares a field that holds at most one value in each record, such as a maker.
pub fn Field.single(name: Str) -> Field { Field { name, cardinality: :single } }

// Declares a field that may hold several values in one record, such as its materials.
pub fn Field.multiple(name: Str) -> Field { Field { name, cardinality: :multiple } }

// A record meets a required condition by holding any of its values in its field. It meets an
// excluded one by holding none of them, even if it lacks the field.
pub data Condition { field: Text, values: List<Text>, is_excluded: Bool = false }

pub Condition is Shown {
  fn text(self) -> Text {
    "{@field}{if @is_excluded { "!=" } else { "=" }}{@values.join("|")}"
  }
}

// Each case holds the name of the field.
pub type Error = duplicate_field(Text) | unknown_field(Text) | several_values(Text)

pub Error is Shown {
  fn text(self) -> Text {
    match self {
      :duplicate_field(name) => "the field \"{name}\" is declared twice"
      :unknown_field(name) => "the catalog has no field called \"{name}\""
      :several_values(name) => "a record has two values for the single-valued field \"{name}\""
    }
  }
}

// Two values are the same exactly when their keys are equal.
type ValueKey { field: FieldId, name_key: Text }

// The text is that of the first record to hold the value.
type Value { field: FieldId, text: Text }

pub type Schema {
  pub readonly fields: List<Field>,
  values: List<Value>,
  ids: Map<ValueKey, ValueId>,
}
  claim every later in 0..@fields.size {
    every earlier in 0..later { @fields[earlier].name != @fields[later].name }
  }
  claim every value in @values { value.field < @fields.size }
  claim every key, id in @ids {
    id < @values.size
      and key.field == @values[id].field
      and key.name_key == unicode.name_key(@values[id].text)
  }

  // No value has two numbers, which would split its records between them.
  claim every id, value in @values {
    @ids.get(ValueKey { field: value.field, name_key: unicode.name_key(value.text) }) == id
  }

pub fn Schema.new(fields: [Field]) -> Schema {
  claim succeeds == fields.all_distinct(field => field.name)

  for at, field in fields {
    if fields[..at].any(earlier => earlier.name == field.name) {
      fail Error.duplicate_field(field.name)
    }
  }

  Schema { fields, values: [], ids: Map() }
}

// Returns the number of each of a record's values, and gives a number to any that's new.
pub fn Schema.learn(edit self, record: [(Str, Str)]) -> List<ValueId> {
  claim succeeds == (old self).accepts(record)
  claim if succeeds { @encodes(result, record) } else { identical(self, old self) }
  claim @extends(old self)
  claim if succeeds {
    every id in (old self).value_count()..@value_count() { result.has(id) }
  }

  keys = record.map(((field, text)) => @key_of(field, text))
  @check_cardinality(keys)

  var ids = List<ValueId>()
  prove every at, key in keys { key.name_key == unicode.name_key(record[at].1) }
  for at, key in keys {
    invariant every known, id in @ids {
      id < @values.size
        and known.field == @values[id].field
        and known.name_key == unicode.name_key(@values[id].text)
    }

    invariant ids.size == at and every done in 0..at { @ids.get(keys[done]) == ids[done] }
    invariant (old @values).is_prefix_of(@values)

    id = @ids.get_or_insert(key, @values.size)
    if id == @values.size { @values.push(Value { field: key.field, text: record[at].1 }) }
    ids.push(id)
  }

  ids
}

// Returns a filter in numbers. It leaves out the values that no record has held.
pub fn Schema.terms_of(self, filter: [Condition]) -> List<Term> {
  claim succeeds == every condition in filter { @has_field(condition.field) }
  claim if succeeds { @encodes_filter(result, filter) }

  filter.map(condition => @term_of(condition))
}

fn Schema.term_of(self, condition: Condition) -> Term {
  claim succeeds == @has_field(condition.field)
  claim if succeeds { @encodes_condition(result, condition) }

  field = @field_named(condition.field)
  values = condition.values.filter_map(text => @find(field, text))
  Term { values: Frozen.of(values), is_excluded: condition.is_excluded, field }
}

// Returns the number of a value, or none if no record has held it.
fn Schema.find(self, field: FieldId, text: Str) -> ValueId? {
  proved require field < @fields.size
  claim every id: ValueId { @stands_for(id, @fields[field].name, text) == (result == id) }

  @ids.get(ValueKey { field, name_key: unicode.name_key(text) })
}

pub fn Schema.value_count(self) -> Size { @values.size }

pub fn Schema.text_of(self, value: ValueId) -> Str { @values[value].text }

pub fn Schema.field_of(self, value: ValueId) -> FieldId {
  claim every field: FieldId { @is_of(value, field) == (field == result) }

  @values[value].field
}

pub fn Schema.texts_of(self, values: [ValueId]) -> List<Text> {
  claim @are_named(values, result)

  values.map(value => copy @values[value].text)
}

pub fn Schema.condition(self, term: Term) -> Condition {
  claim @is_named(term, result)

  Condition {
    field: @fields[term.field].name,
    values: @texts_of(term.values),
    is_excluded: term.is_excluded,
  }
}

// Returns whether a clause that's read as `part` belongs to this term of a filter. All that's
// required of a single-valued field becomes one term, and any other is just listed once.
pub fn Schema.is_part_of(self, part: Term, term: Term) -> Bool {
  claim result
    == (part.field == term.field
      and part.is_excluded == term.is_excluded
      and (part.values == term.values
        or (not part.is_excluded
          and @fields.get(part.field) is some(field)
          and field.cardinality is :single)))

  part.field == term.field
    and part.is_excluded == term.is_excluded
    and (@merges(part) or part.values == term.values)
}

pub fn Schema.merges(self, term: Term) -> Bool {
  not term.is_excluded and @fields.get(term.field)?.cardinality == Cardinality.single
}

fn Schema.key_of(self, field_name: Str, text: Str) -> ValueKey {
  claim succeeds == @has_field(field_name)
  claim if succeeds {
    result.field < @fields.size
      and @fields[result.field].name == field_name
      and result.name_key == unicode.name_key(text)
  }

  ValueKey { field: @field_named(field_name), name_key: unicode.name_key(text) }
}

fn Schema.field_named(self, name: Str) -> FieldId {
  claim succeeds == @has_field(name)
  claim if succeeds { result < @fields.size and @fields[result].name == name }

  @fields.find_where(each => each.name == name) else fail Error.unknown_field(name)
}

fn Schema.check_cardinality(self, keys: [ValueKey]) {
  proved require every key in keys { key.field < @fields.size }
  claim succeeds == every a in keys {
    every b in keys {
      a.field != b.field or a.name_key == b.name_key or @fields[a.field].cardinality is :multiple
    }
  }

  for key in keys {
    field = @fields[key.field]
    if field.cardinality is :single
        and keys.any(other => other.field == key.field and other != key) {
      fail Error.several_values(field.name)
    }
  }
}

// The claims are written in these terms.

// Whether a record, as the caller gave it, meets every condition of a filter.
pub spec fn is_match(record: [(Str, Str)], filter: [Condition]) -> Bool {
  every condition in filter { has_any(record, condition) != condition.is_excluded }
}

spec fn has_any(record: [(Str, Str)], condition: Condition) -> Bool {
  any value in condition.values { has_value(record, condition.field, value) }
}

pub spec fn has_value(record: [(Str, Str)], field_name: Str, value: Str) -> Bool {
  any pair in record { pair.0 == field_name and is_same_value(pair.1, value) }
}

pub spec fn is_same_value(a: Str, b: Str) -> Bool { name_key_of(a) == name_key_of(b) }

// A proof's texts can be longer than any that a program can hold.
spec fn name_key_of(text: Str) -> [u8] {
  if text.size <= Size.max_items() { unicode.name_key(text) } else { text }
}

pub spec fn Schema.has_field(self, name: Str) -> Bool {
  any field in @fields { field.name == name }
}

// Whether a record's fields are all declared, and only multi-valued ones have two values.
pub spec fn Schema.accepts(self, record: [(Str, Str)]) -> Bool {
  every a in record {
    @has_field(a.0) and every b in record {
      if a.0 == b.0 and not is_same_value(a.1, b.1) {
        every field in @fields { field.name != a.0 or field.cardinality is :multiple }
      }
    }
  }
}

// Whether a row has the number of each of a record's values, and no others.
pub spec fn Schema.encodes(self, row: [ValueId], record: [(Str, Str)]) -> Bool {
  row.size == record.size and every at, pair in record { @stands_for(row[at], pair.0, pair.1) }
}

// Whether these terms are a filter's conditions, in any order.
pub spec fn Schema.encodes_filter(self, terms: [Term], filter: [Condition]) -> Bool {
  (every term in terms {
    any condition in filter { @encodes_condition(term, condition) }
  })
    and every condition in filter {
      any term in terms { @encodes_condition(term, condition) }
    }
}

// Whether a term has the number of each of a condition's values that's known, and no others.
pub spec fn Schema.encodes_condition(self, term: Term, condition: Condition) -> Bool {
  term.is_excluded == condition.is_excluded and every id: ValueId {
    term.values.has(id) == any text in condition.values { @stands_for(id, condition.field, text) }
  }
}

pub spec fn Schema.stands_for(self, id: ValueId, field_name: Str, text: Str) -> Bool {
  @values.get(id) is some(value)
    and is_same_value(value.text, text)
    and @fields.get(value.field) is some(field)
    and field.name == field_name
}

// Whether each of an earlier schema's numbers still means what it did.
pub spec fn Schema.extends(self, earlier: Schema) -> Bool {
  @fields == earlier.fields and earlier.values.is_prefix_of(@values)
}

pub spec fn Schema.is_of(self, id: ValueId, field: FieldId) -> Bool {
  id < @values.size and @values[id].field == field
}

// Whether a term has some values of its field, in ascending order.
pub spec fn Schema.is_known(self, term: Term) -> Bool {
  not term.values.is_empty()
    and is_ascending(term.values)
    and every value in term.values { @is_of(value, term.field) }
}

pub spec fn Schema.are_known(self, terms: [Term]) -> Bool {
  every term in terms { @is_known(term) }
}

// Whether a filter only requires two conditions of a field if it was declared as multi-valued.
pub spec fn Schema.allows(self, filter: [Condition]) -> Bool {
  every a in filter {
    every b in filter {
      if a.field == b.field and a != b and not a.is_excluded and not b.is_excluded {
        every field in @fields { field.name != a.field or field.cardinality is :multiple }
      }
    }
  }
}

// Whether a filter is just these terms, in any order, spelled as in the first records to hold them.
pub spec fn Schema.names_filter(self, terms: [Term], filter: [Condition]) -> Bool {
  (every term in terms {
    any condition in filter { @is_named(term, condition) }
  })
    and every condition in filter {
      any term in terms { @is_named(term, condition) }
    }
}

pub spec fn Schema.is_named(self, term: Term, condition: Condition) -> Bool {
  @fields.get(term.field) is some(field)
    and field.name == condition.field
    and @are_named(term.values, condition.values)
    and term.is_excluded == condition.is_excluded
}

pub spec fn Schema.are_named(self, values: [ValueId], texts: [Text]) -> Bool {
  values.size == texts.size
    and every at, id in values { id < @values.size and @values[id].text == texts[at] }
}

pub proof fn names_are_encoded(schema: Schema, terms: [Term], filter: [Condition]) {
  require schema.are_known(terms), schema.names_filter(terms, filter)
  claim schema.encodes_filter(terms, filter)

  prove every term in terms {
    every condition in filter {
      if schema.is_named(term, condition) { schema.encodes_condition(term, condition) }
    }
  } by {
    name_is_encoded(schema, term, condition)
  }
}

proof fn name_is_encoded(schema: Schema, term: Term, condition: Condition) {
  require schema.is_known(term), schema.is_named(term, condition)
  claim schema.encodes_condition(term, condition)
}

// A row meets a filter's terms just when its record matches that filter.
pub proof fn row_agrees(
  schema: Schema,
  row: [ValueId],
  record: [(Str, Str)],
  terms: [Term],
  filter: [Condition],
) {
  require schema.encodes(row, record), schema.encodes_filter(terms, filter)
  claim meets_all(row, terms) == is_match(record, filter)
}
