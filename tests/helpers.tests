// What the tests of several files share.

import readings { Catalog, Condition, Field }

import ../src/phrases { Phrases }
import ../src/words { words_of }

// Returns a catalog that has one single-valued field, v, and a record for each of these values.
pub fn catalog_of(values: [Str]) -> Catalog {
  var catalog = Catalog.new([Field.single("v")])
  for value in values { catalog.add([("v", value)]) }
  catalog
}

// Returns such a catalog of ten records, nine of which hold the common value.
pub fn nine_and_one(common: Str, rare: Str) -> Catalog {
  catalog_of(List.filled(9, common) + [rare])
}

// Describes each reading by its filter, its count and its cost.
pub fn summaries(catalog: Catalog, query: Str) -> List<Text> {
  catalog.interpret(query).readings.map(found => "{found.filter} {found.match_count} {found.cost}")
}

// Describes each reading by its conditions, its leftover words and its count, as in
// "kind=Chair, ?cheap: 3".
pub fn outlines(catalog: Catalog, query: Str, max_readings: Size = 10) -> List<Text> {
  answer = catalog.interpret(query, max_readings)
  answer.readings.map(found => {
    conditions = found.filter.map(condition => "{condition}")
    unused = found.leftovers.map(position => "?{answer.tokens[position].text}")
    "{(conditions + unused).join(", ")}: {found.match_count}"
  })
}

// Lists the value and the cost of each reading, in a catalog that has one single-valued field.
pub fn prices(catalog: Catalog, query: Str) -> List<(Text, Int)> {
  catalog.interpret(query).readings.map(found => (found.filter[0].values.join("|"), found.cost))
}

// Lists the edits and the loose words of each reading's first span.
pub fn faults(catalog: Catalog, query: Str) -> List<(Size, Size)> {
  catalog.interpret(query).readings.map(found => (found.spans[0].edits, found.spans[0].loose_words))
}

// Lists the words that one of the readings leaves over.
pub fn leftovers(catalog: Catalog, query: Str, rank: Size) -> List<Text> {
  answer = catalog.interpret(query)
  answer.readings[rank].leftovers.map(position => copy answer.tokens[position].text)
}

// Returns a filter that requires each of these (field, value) pairs.
pub fn filter_of(pairs: [(Str, Str)]) -> List<Condition> {
  pairs.map(((field, value)) => Condition { field, values: [value] })
}

// Returns a text's words, in the form in which they're compared.
pub fn texts_of(text: Str) -> List<Text> { words_of(text).map(word => copy word.text) }

pub fn phrases_of(values: [Str]) -> Phrases {
  var phrases = Phrases.new()
  for id, value in values { phrases.learn(id, words_of(value)) }
  phrases
}
