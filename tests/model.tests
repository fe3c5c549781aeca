// Compares the package with a model that tries every division of a query and scans every record.

import random
import readings { Catalog, Condition, Field, Interpretation, Reading, Span }

import ./plain_spelling { bare, is_loose, is_roman, numbers_in, plain_edits, without_signs }

// There are few words, so that phrases overlap. Some are an edit apart, and one is too short to
// stand for a longer value.
type Word = oak | pine | pink | table | cable | of
type FieldName = color | maker | tags
type Cell { field: FieldName, first: Word, second: Word?, is_upper: Bool }
type Query = List<Word> where it.size <= 4
type Table = List<List<Cell>> where it.size <= 6 and it.all(cells => cells.size <= 4)

// A field's name, and a value in lower case.
type Pair = (Text, Text)

// A condition, with its values in lower case and sorted.
data Need { field: Text, values: List<Text>, is_excluded: Bool }

Need is Ordered

// What some words could be read as, in one span.
data Sense { need: Need, edits: Int, loose_words: Int, is_partial: Bool, is_respaced: Bool }

// One place where some words fit a value.
data Place { pair: Pair, edits: Int, loose_words: Int, is_partial: Bool, has_third: Bool }

// A lone span or a list. `ends_with_not` says whether its last span's only word is a not word.
data Phrase { end: Int, need: Need, cost: Int, ends_with_not: Bool }

type World {
  catalog: Catalog,
  records: List<List<Pair>>,
  words: List<Text>,
  senses: Map<(Int, Int), List<Sense>>,
}

fn World.new(rows: [List<Pair>], words: [Text]) -> World {
  var catalog = Catalog.new([Field.single("color"), Field.single("maker"), Field.multiple("tags")])
  var records = List<List<Pair>>()
  for given in rows {
    record = given.map(pair => (copy pair.0, pair.1.lower_ascii()))
    is_added = {
      catalog.add(given.map(pair => (pair.0[..], pair.1[..])))
      true
    } catch _ {
      false
    }

    expect is_added == is_possible(record)
    if is_added { records.push(record) }
  }

  var world = World { catalog, records, words, senses: Map() }
  for start in 0..words.size {
    for end in start + 1..=words.size { world.senses[(start, end)] = world.find_senses(start, end) }
  }

  world
}

fn small_world(rows: [List<Cell>], query: [Word]) -> World {
  World.new(rows.map(cells => cells.map(cell => cell.pair())), query.map(word => "{word}"))
}

fn Cell.pair(self) -> Pair {
  text = if @second is some(second) { "{@first} {second}" } else { "{@first}" }
  ("{@field}", if @is_upper { text.upper_ascii() } else { text })
}

fn is_possible(pairs: [Pair]) -> Bool {
  pairs.all(a => a.0 == "tags" or pairs.all(b => a.0 != b.0 or a == b))
}

fn Need.of(field: Str, values: [Text], is_excluded: Bool = false) -> Need {
  lower = values.map(value => value.lower_ascii())
  Need { field, values: Set.of(lower).keys().sorted(), is_excluded }
}

fn need_of(condition: Condition) -> Need {
  Need.of(condition.field, condition.values, condition.is_excluded)
}

fn needs_of(found: Reading) -> List<Need> { found.filter.map(need_of).sorted() }

fn World.known(self) -> List<Pair> { Set.of(@records.flat_map(record => record)).keys() }

fn World.count(self, needs: [Need]) -> Int {
  @records.count(record => needs.all(need => {
    record.any(pair => pair.0 == need.field and need.values.has(pair.1)) != need.is_excluded
  }))
}

// Returns the cheapest place where these words fit a value, and the cheapest that has a third of
// it.
fn best_places(typed: [Text], pair: Pair) -> List<Place> {
  words = pair.1.words().list()
  var places = List<Place>()
  for start in 0..words.size - typed.size + 1 {
    run = words[start..start + typed.size]
    pairs = List.filled_by(run.size, at => (typed[at][..], run[at]))
    edits = pairs.filter_map(each => plain_edits(bare(each.0), bare(each.1)))
    if edits.size < run.size { continue }
    places.push(Place {
      pair,
      edits: edits.sum(),
      loose_words: pairs.count(each => is_loose(each.0, each.1)),
      is_partial: run.size < words.size,
      has_third: 3 * letter_count(run) >= letter_count(words),
    })
  }

  places.sort_by(place => (place.edits + place.loose_words, place.edits))
  places.first_items(1) + places.filter(place => place.has_third).first_items(1)
}

fn letter_count(words: [Str]) -> Int { words.sum(word => bare(word).size) }

// Returns each way to read these words as one span.
fn World.find_senses(self, start: Size, end: Size) -> List<Sense> {
  places = @known().flat_map(pair => best_places(@words[start..end], pair))
  var senses = Set<Sense>()
  for place in places.filter(each => each.has_third) {
    alike = places.filter(each => {
      (each.pair.0[..], each.edits, each.loose_words)
        == (place.pair.0[..], place.edits, place.loose_words)
    })

    whole = Sense {
      need: Need.of(place.pair.0, [place.pair.1]),
      edits: place.edits,
      loose_words: place.loose_words,
      is_partial: false,
      is_respaced: false,
    }

    if not place.is_partial { senses.add(whole) }
    if alike.any(each => each.is_partial) {
      need = Need.of(place.pair.0, alike.map(each => copy each.pair.1))
      senses.add(Sense { ..whole, need, is_partial: true })
    }
  }

  senses.keys() + @known().filter_map(pair => respaced_sense(@words[start..end], pair))
}

fn respaced_sense(typed: [Text], pair: Pair) -> Sense? {
  meant = pair.1.words().map(word => "{word}")
  (ours, theirs) = (typed.map(word => bare(word)), meant.map(word => bare(word)))
  if ours == theirs or ours.join("") != theirs.join("") { return none }

  // A typed number is never read as another.
  if numbers_in(ours.join(" ")) != numbers_in(theirs.join(" ")) { return none }
  if loses_numeral(ours, theirs) or loses_numeral(theirs, ours) { return none }
  Sense {
    need: Need.of(pair.0, [pair.1]),
    edits: 0,
    loose_words: Int(is_loose(typed.join(""), meant.join(""))),
    is_partial: false,
    is_respaced: true,
  }
}

// Returns whether the other words lack a space that has a Roman numeral on one side, and an I, a V
// or an X on the other.
fn loses_numeral(words: [Text], others: [Text]) -> Bool {
  other_starts = List.filled_by(others.size, at => others[..at].join(""))
  for at in 1..words.size {
    (left, right) = (words[at - 1][..], words[at][..])
    is_needed = (is_roman(left) and is_roman(right.first_bytes(1)))
      or (is_roman(right) and is_roman(left.last_bytes(1)))
    if is_needed and not other_starts.has(words[..at].join("")) { return true }
  }

  false
}

fn Sense.cost(self) -> Int {
  100 + 1000 * (@edits + @loose_words) + 500 * Int(@is_partial) + 500 * Int(@is_respaced)
}

fn World.is_or(self, at: Int) -> Bool { @words.get(at) is some(word) and bare(word) == "or" }

fn World.is_not_word(self, at: Int) -> Bool {
  word = bare(@words.get(at) else return false)
  is_before_digit = @words.get(at + 1) is some(next) and bare(next)[0].is_digit()
  word is "not" | "non" | "without" | "except" or (word == "no" and not is_before_digit)
}

fn World.rarity(self, needs: [Need]) -> Int {
  excluded = needs.filter(need => need.is_excluded)
  @required_rarity(needs.filter(need => not need.is_excluded))
    + excluded.sum(need => @required_rarity([Need { ..need, is_excluded: false }]))
}

fn World.required_rarity(self, needs: [Need]) -> Int {
  if needs.is_empty() { return 0 }
  total = F64(@records.size)
  var apart = 1.0
  for need in needs { apart *= F64(@count([need])) / total }
  likelihood = 0.9 * F64(@count(needs)) / total + 0.1 * apart
  (-1000.0 * likelihood.ln() / (2.0 * total).ln()).round().to_int() else panic("it isn't finite")
}

// Returns the condition that one of these needs becomes.
fn merged(need: Need, needs: [Need]) -> Need {
  if need.field == "tags" or need.is_excluded { return need }
  others = needs.filter(other => other.field == need.field and not other.is_excluded)
  Need { ..need, values: need.values.filter(value => others.all(other => other.values.has(value))) }
}

// Returns the filter that these needs make, or none if a single-valued field is left with no value.
fn filter_of(needs: [Need]) -> List<Need>? {
  conditions = Set.of(needs.map(need => merged(need, needs))).keys().sorted()
  if conditions.any(need => need.values.is_empty()) { none } else { conditions }
}

// Returns the least cost of every filter that the query could be read as.
fn World.best_costs(self) -> Map<List<Need>, Int> {
  var best = @divisions()
  if best.size > 1 { best.retain((needs, _) => not needs.is_empty()) }
  Map.of_pairs(best.map((needs, cost) => (copy needs, cost + @rarity(needs))))
}

// Returns each filter that some division of the words makes, with the least that the words of such
// a division cost.
fn World.divisions(self) -> Map<List<Need>, Int> {
  // These are kept apart by whether the last word is a not word that's left over, or a span by
  // itself.
  var up_to = List.filled(@words.size + 1, List.filled(2, Map<List<Need>, Int>()))
  keep_least(edit up_to[0][0], [], 0)
  for start in 0..@words.size {
    phrases = @phrases(start)
      + if @is_not_word(start) {
        @phrases(start + 1).map(phrase => {
          Phrase {
            ..phrase,
            need: Need { ..phrase.need, is_excluded: true },
            cost: phrase.cost + 100,
          }
        })
      } else {
        []
      }

    for is_after_not, before in copy up_to[start] {
      for needs, cost in before {
        keep_least(edit up_to[start + 1][Int(@is_not_word(start))], needs, cost + 3000)
        for phrase in phrases {
          if is_after_not == 1 and not phrase.need.is_excluded { continue }
          edit after = up_to[phrase.end][Int(phrase.ends_with_not)]
          keep_least(edit after, needs + [phrase.need], cost + phrase.cost)
        }
      }
    }
  }

  var all = copy up_to[@words.size][0]
  for needs, cost in up_to[@words.size][1] { keep_least(edit all, needs, cost) }
  all
}

// Returns each lone span and each list that starts here.
fn World.phrases(self, start: Size) -> List<Phrase> {
  var phrases = @lone_spans(start), unfinished = Set.of(phrases)
  while not unfinished.is_empty() {
    var longer = Set<Phrase>()
    for head in unfinished {
      for or_count in Int(head.ends_with_not)..=Int(@is_or(head.end)) {
        for next in @lone_spans(head.end + or_count) {
          if next.need.field != head.need.field { continue }
          need = Need.of(head.need.field, head.need.values + next.need.values)
          list = Phrase { ..next, need, cost: head.cost + 100 * or_count + next.cost }
          longer.add(list)
          if or_count == 1 { phrases.push_unique(list) }
        }
      }
    }

    unfinished = longer
  }

  phrases
}

fn World.lone_spans(self, start: Size) -> List<Phrase> {
  var spans = List<Phrase>()
  for end in start + 1..=@words.size {
    ends_with_not = end == start + 1 and @is_not_word(start)
    for sense in @senses[(start, end)] {
      spans.push(Phrase { end, need: sense.need, cost: sense.cost(), ends_with_not })
    }
  }

  spans
}

fn keep_least(edit costs: Map<List<Need>, Int>, needs: [Need], cost: Int) {
  edit least = costs.get_or_insert(filter_of(needs) else return, cost)
  least = min(least, cost)
}

// Checks all that has to hold of an answer, whichever readings it has.
fn World.expect_sound(self, answer: Interpretation) {
  expect answer.tokens.map(token => token.text[..]) == @words.map(word => without_signs(word))
  expect Set.of(answer.readings.map(needs_of)).size == answer.readings.size
  expect answer.readings.map(found => (found.match_count == 0, found.cost)).is_sorted()
  known = @known()
  for found in answer.readings {
    expect found.match_count == @count(needs_of(found))
    expect found.match_count == @catalog.matching(found.filter).size
    for at in 0..@words.size {
      uses = found.spans.count(span => span.first_token <= at < span.end_token)
      expect uses + (found.operators + found.leftovers).count(position => position == at) == 1
    }

    var cost = 3000 * found.leftovers.size + 100 * found.operators.size + @rarity(needs_of(found))
    for span in found.spans {
      need = Need.of(span.condition.field, span.values)
      sense = Sense {
        need,
        edits: span.edits,
        loose_words: span.loose_words,
        is_partial: span.is_partial,
        is_respaced: span.is_respaced,
      }

      expect @senses[(span.first_token, span.end_token)].has(sense)
      typed = @words[span.first_token..span.end_token]
      expect @words.join(" ")[span.start..span.end] == without_signs(typed.join(" "))
      cost += sense.cost()

      // Values are listed once each, in the order in which they were added.
      for values in [span.values, span.condition.values] {
        pairs = values.map(value => (copy need.field, value.lower_ascii()))
        expect pairs == known.filter(pair => pairs.has(pair))
      }
    }

    expect found.cost == cost
    expect @span_needs(found).any(needs => {
      filter_of(needs) == needs_of(found)
        and found.spans.map(span => need_of(span.condition))
          == needs.map(each => merged(each, needs))
    })

    expect found.filter == Set.of(found.spans.map(span => span.condition.value)).keys()
  }
}

// Returns what each of a reading's spans is part of, going by the words around it. With no word
// between them, two spans may or may not be in one list, so this returns each possibility.
fn World.span_needs(self, found: Reading) -> List<List<Need>> {
  for at in found.operators {
    expect found.spans.any(span => span.first_token == at + 1)
    expect @is_not_word(at) or (@is_or(at) and found.spans.any(span => span.end_token == at))
  }

  short_spans = found.spans.filter(span => span.end_token == span.first_token + 1)
  alone = found.leftovers + short_spans.map(span => span.first_token)
  for span in found.spans {
    expect not alone.any(at => at + 1 == span.first_token and @is_not_word(at))
  }

  @groupings(found.spans, found.operators)
}

fn World.groupings(self, spans: [Span], operators: [Size]) -> List<List<Need>> {
  if spans.is_empty() { return [[]] }
  is_excluded = operators.any(at => at + 1 == spans[0].first_token)
  var groupings = List<List<Need>>(), may_end = true
  for size in 1..=spans.size {
    last = spans[size - 1]
    is_joined = @is_or(last.end_token) and operators.has(last.end_token)
    if may_end and not is_joined {
      values = spans[..size].flat_map(span => copy span.values)
      needs = List.filled(size, Need.of(last.condition.field, values, is_excluded))
      for rest in @groupings(spans[size..], operators) { groupings.push(needs + rest) }
    }

    next = spans.get(size) else break
    if next.condition.field != last.condition.field { break }
    if next.first_token != last.end_token + Int(is_joined) { break }
    may_end = is_joined
  }

  groupings
}

// Checks that no better reading was left out.
fn World.expect_best(self, answer: Interpretation, best: Map<List<Need>, Int>, max_readings: Size) {
  ranks = best.map((needs, cost) => (@count(needs) == 0, cost)).sorted()
  expect answer.readings.map(found => (found.match_count == 0, found.cost))
    == ranks.first_items(max_readings)
  for found in answer.readings { expect best.get(needs_of(found)) == found.cost }
}

fn World.expect_agreement(self) {
  best = @best_costs()
  for max_readings in [1, 2, 4, 10, 100_000] {
    answer = @catalog.interpret(@words.join(" "), max_readings)
    @expect_sound(answer)
    @expect_best(answer, best, max_readings)
    expect answer.is_exhaustive

    // A hurried search may miss the best readings, but it says so, and still finds as many with
    // matches.
    hurried = @catalog.interpret(@words.join(" "), max_readings, effort: 0)
    @expect_sound(hurried)
    if hurried.is_exhaustive { @expect_best(hurried, best, max_readings) }
    expect hurried.readings.map(found => found.match_count > 0)
      == answer.readings.map(found => found.match_count > 0)
  }
}

test "the readings are the model's" (rows: Table, query: Query) {
  small_world(rows, query).expect_agreement()
}

// Generated tables are often nearly empty, so these always have rivals for every word.
fn crowded_world(seed: u64) -> World {
  var rng = random.new(seed)
  rows = List.filled_by(6, _ => [FieldName.color, :maker, :tags, :tags].map(field => Cell {
    field,
    first: any_word(edit rng),
    second: if rng.below(3) == 0 { any_word(edit rng) } else { none },
    is_upper: rng.below(4) == 0,
  }))

  small_world(rows, List.filled_by(3, _ => any_word(edit rng)))
}

fn any_word(edit rng: random.Rng) -> Word { Word.all[rng.below(Word.all.size)] }

test "the readings of a crowded catalog are the model's" {
  crowded_world(u64(each(0..40))).expect_agreement()
}

// A larger world has more records, longer values and longer queries. Its words have lengths on both
// sides of each limit on edits, and come in pairs that are one or two edits apart.
const long_words = """
  of ash oak pine pink table cable walnut walrus leather feather armchair armchairs
  mahogany monogamy bookshelf bookshelves sideboard slideboards x1000 x1001 1,000
  """

fn any_of(edit rng: random.Rng, texts: [Text]) -> Text { texts[rng.below(texts.size)] }

fn large_world(seed: u64) -> World {
  var rng = random.new(seed)
  words: List<Text> = long_words.words().map(word => "{word}")
  values = List.filled_by(12, _ => {
    word_count = 1 + rng.below(1 + rng.below(7))
    List.filled_by(word_count, _ => any_of(edit rng, words)).join(" ")
  })

  rows = List.filled_by(10 + rng.below(50), _ => {
    var row: List<Pair> = [
      ("color", any_of(edit rng, values[..4])),
      ("maker", any_of(edit rng, values[3..7])),
    ]
    for _ in 0..rng.below(5) { row.push(("tags", any_of(edit rng, values[6..]))) }
    row
  })

  // The query is made of whole values and their ends, with some slips.
  var query = List<Text>()
  while query.size < 8 {
    phrase = any_of(edit rng, values)
    meant = phrase.words().list()
    start = if rng.below(3) == 0 { rng.below(meant.size) } else { 0 }
    for word in meant[start..] { query.push(misspelled(edit rng, word)) }
  }

  World.new(rows, query)
}

// Makes up to one more edit than a word of this length is allowed.
fn misspelled(edit rng: random.Rng, word: Str) -> Text {
  if word.contains(",") or rng.below(2) == 0 { return word }
  var letters = copy word.bytes
  for _ in 0..=rng.below(1 + word.size / 4) {
    at = rng.below(letters.size - 1)
    match rng.below(4) {
      0 => letters.insert(at, 'e')
      1 => { _ = letters.remove(at) }
      2 => letters[at] = 'a'
      else => letters.swap(at, at + 1)
    }
  }

  letters.utf8_lossy()
}

test "the readings of long, misspelled queries in larger catalogs are the model's" {
  large_world(u64(each(0..40))).expect_agreement()
}

// Its queries are thick with operators, and some of its values have those words too.
fn operator_world(seed: u64) -> World {
  var rng = random.new(seed)
  plain: List<Text> = ["oak", "pine", "pink", "ash", "2", "expect"]
  operators: List<Text> =
    "or or or or or or or ór not not no nó non- without except withot".words().map(word => "{word}")
  values = List.filled_by(2 + rng.below(6), _ => {
    List
      .filled_by(
        1 + rng.below(2),
        _ => any_of(edit rng, if rng.below(6) == 0 { operators } else { plain }),
      )
      .join(" ")
  })

  fields = [FieldName.color, :maker, :tags, :tags]
  rows = List.filled_by(1 + rng.below(8), _ => {
    fields.filter(_ => rng.below(4) > 0).map(field => ("{field}", any_of(edit rng, values)))
  })

  known = values.flat_map(value => value.words().map(word => "{word}"))
  query = List.filled_by(2 + rng.below(6), _ => {
    any_of(edit rng, match rng.below(8) {
      0 => plain
      1..=3 => operators
      else => known
    })
  })

  World.new(rows, query)
}

test "the readings of queries with operators are the model's" (seed: u64) {
  operator_world(seed).expect_agreement()
}

// Its queries are long lists of a few values that overlap, so a hurried search has to drop some.
fn list_world(seed: u64) -> World {
  var rng = random.new(seed)
  words: List<Text> = ["oak", "ash", any_of(edit rng, ["elm", "no"])]
  fields = if rng.below(2) == 0 { [FieldName.color].list() } else { [FieldName.tags, :tags].list() }
  rows = List.filled_by(1 + rng.below(5), _ => fields.map(field => {
    ("{field}", List.filled_by(1 + rng.below(2), _ => any_of(edit rng, words)).join(" "))
  }))

  var query = List<Text>()
  while query.size < 8 {
    if rng.below(8) == 0 { query.push("not") }
    query.push(any_of(edit rng, words))
    if rng.below(4) > 0 { query.push("or") }
  }

  World.new(rows, query)
}

test "the readings of long lists are the model's" (seed: u64) {
  list_world(seed).expect_agreement()
}

// Its values and its queries are the same few runs of pieces, with spaces in different places.
fn respaced_world(seed: u64, choices: Str) -> World {
  var rng = random.new(seed)
  pieces: List<Text> = choices.words().map(word => "{word}")
  runs = List.filled_by(3, _ => List.filled_by(1 + rng.below(3), _ => any_of(edit rng, pieces)))
  rows = List.filled_by(1 + rng.below(6), _ => {
    FieldName.all.map(field => ("{field}", any_spacing(edit rng, runs)))
  })

  var query = List<Text>()
  while query.size < 5 {
    if rng.below(2) == 0 { query.push(any_of(edit rng, ["or", "or", "not"])) }
    query += any_spacing(edit rng, runs).words().map(word => "{word}")
  }

  World.new(rows, query)
}

// Returns one of the runs, with or without a space between each two pieces. Some words have a sign.
fn any_spacing(edit rng: random.Rng, runs: [List<Text>]) -> Text {
  run = runs[rng.below(runs.size)]
  var text = ""
  for at, piece in run {
    text.add(piece)
    if at < run.size - 1 and rng.below(2) == 0 { continue }
    if rng.below(8) == 0 {
      text.add(if piece[0].is_digit() { "%" } else { "-" })
    }

    text.add(" ")
  }

  text.trim()
}

test "the readings of respaced words are the model's" (seed: u64) {
  respaced_world(seed, "oak oak table cafe café a s 1 2 12 or no t").expect_agreement()
}

test "the readings of Roman numerals, and of words that are nearly ones, are the model's" (
  seed: u64,
) {
  respaced_world(seed, "i i ii v x vii viii xiii viia a mini van 2").expect_agreement()
}

// Returns one of a few words, often with an accent or a sign. Two of them are an edit apart.
fn marked_word(edit rng: random.Rng) -> Text {
  word = any_of(edit rng, ["cafe", "cake", "creme", "10"])
  endings: List<Text> = if word == "10" { ["%", "°", "'", "\"", "$"] } else { ["-", "-", "%"] }
  accented = word
    .replace("e", any_of(edit rng, ["e", "e", "é", "è"]))
    .replace("a", any_of(edit rng, ["a", "a", "á"]))
  before = if rng.below(5) == 0 { any_of(edit rng, ["$", "€"]) } else { "" }
  after = if rng.below(3) == 0 { any_of(edit rng, endings) } else { "" }
  before + accented + after
}

fn marked_phrase(edit rng: random.Rng) -> Text {
  List.filled_by(1 + rng.below(1 + rng.below(5)), _ => marked_word(edit rng)).join(" ")
}

test "the readings of words with accents and signs are the model's" (seed: u64) {
  var rng = random.new(seed)
  values = List.filled_by(8, _ => marked_phrase(edit rng))
  rows = List.filled_by(8, _ => FieldName.all.map(field => ("{field}", any_of(edit rng, values))))
  World.new(rows, List.filled_by(3, _ => marked_word(edit rng))).expect_agreement()
}

test "a value that fits what was typed comes before a loose one, however rare it is" (seed: u64) {
  var rng = random.new(seed), catalog = Catalog.new([Field.single("name")])
  typed = marked_word(edit rng)
  for _ in 0..30 {
    value = marked_word(edit rng)
    if bare(value) != bare(typed) { continue }
    for _ in 0..1 << rng.below(8) { catalog.add([("name", value)]) }
  }

  catalog.add([("name", typed)])
  readings = catalog.interpret(typed, 100).readings
  are_loose = readings.map(found => is_loose(typed, found.filter[0].values[0]))
  expect are_loose.is_sorted() and not are_loose[0]

  // The same goes for a value in a list or an exclusion. The last record gives them all a match.
  for name in ["other", "spare"] { catalog.add([("name", name)]) }
  for start in ["not", "other or", "not other or"] {
    whole =
      catalog.interpret("{start} {typed}", 100).readings.filter(found => found.leftovers == [])
    values = whole.map(found => copy found.spans[found.spans.size - 1].values[0])
    expect values.map(value => is_loose(typed, value)) == are_loose
  }
}
