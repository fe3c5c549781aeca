# readings

This Stet package reads plain search words as the field values of your own records. Someone who types "orange county chair" may mean a color, a maker or a place. You get those rival readings, best first, each as a filter with its exact match count and the words that it came from.

Start with the [example](#example), and read the [limits](#limits) before you rely on it. The later sections say [what's proved](#whats-proved) and [what's only tested](#whats-only-tested).

## Example

In your own Stet project, run `stet add PATH_TO_THIS_FOLDER shop/readings`. Save this program as src/main.stet, and run it with `stet run src/main.stet`. It declares three fields, adds two records and reads one query.

```stet
import shop/readings { Catalog, Field }

fn main() {
  var catalog = Catalog.new([Field.single("kind"), Field.single("place"), Field.multiple("color")])
  catalog.add([("kind", "Chair"), ("place", "Orange County"), ("color", "Black")])
  catalog.add([("kind", "Chair"), ("place", "Boston"), ("color", "Orange"), ("color", "White")])

  answer = catalog.interpret("cheap orange chiar", max_readings: 2)
  for reading in answer.readings {
    leftovers = reading.leftovers.map(position => answer.tokens[position].text)
    Console.print("{reading.filter} matches {reading.match_count}, and leaves {leftovers.join(" ")}")
    Console.print("  records {catalog.matching(reading.filter)}")
  }

  if not answer.is_exhaustive { Console.print("There may be better readings.") }
}
```

It prints the two best readings:

```text
[color=Orange, kind=Chair] matches 1, and leaves cheap
  records [1]
[place=Orange County, kind=Chair] matches 1, and leaves cheap
  records [0]
```

To try your own words on a small shop, build the demo in this folder: `stet build demo/main.stet -o tmp/demo && tmp/demo oak tabel`.

## Calls

| Call | What it does |
|-|-|
| `Catalog.new(fields)` | Starts a catalog. It fails if two fields have one name. |
| `add(record)` | Learns a record's (field, value) pairs, and returns its number, from 0. It fails for an unknown field, or two values in a single-valued one. Records can't be changed or removed, so build a new catalog for that. |
| `interpret(query, max_readings = 10, effort = 300_000)` | Returns the query's `tokens`, and its best `readings`. There's always at least one, and no two have the same filter. If no word is known, the only reading has an empty filter, which matches every record. |
| `matching(filter)` | Returns the numbers of the records that meet all of a filter's conditions. It fails for an unknown field. No record holds an unknown value. |
| `record_count()` | Returns how many records there are. |

Field names are compared exactly. Two values are the same if they differ only in case, in spaces at their ends or in how an accent is encoded, so Rose and Rosé are two values. If you run a filter in a store of your own, compare values that way to get the same count.

### Filters

A filter is a list of conditions. A condition has a `field` and some `values`, and is required unless it `is_excluded`. A record meets a required one by holding any of its values, and an excluded one by holding none, even if it lacks the field. They print as `color=Red|Black` and `color!=Red|Black`. You can write your own, as in `Condition { field: "color", values: ["Red"], is_excluded: true }`.

### Readings and spans

A reading has a `filter`, a `match_count`, a `cost`, its `spans`, its `operators` (the words that join or exclude) and its `leftovers`. The last two are positions in `tokens`. The filter lists each condition once, where its first span comes in the query. A condition lists each value once, in the order in which they were first added, and spells it as the first record to hold it did.

A span is a run of the query's words that's read as one or more values. It has its own `values`, the `condition` that it's part of, its tokens (`first_token..end_token`), its bytes in the query (`start..end`), its `edits`, its count of `loose_words`, `is_partial` and `is_respaced`. Spans share their condition, so it's a `Frozen<Condition>`. Read its fields as usual, and write `span.condition.value` for the whole `Condition`.

## How a query is read

The query is divided into words, which are compared with your values' words without case, accents or apostrophes. A reading puts each word in a span, uses it to join or exclude spans, or leaves it over. The spans make the reading's filter. Most queries need only the next three sections.

### Whole and partial spans

A *whole* span has all of a value's words, and stands for that value. A *partial* span stands for every value of one field that its words spell, wholly or as a run of the value's words, with the same numbers of [edits](#misspellings) and [loose words](#accents-and-signs). At least one of them has to be spelled only in part, and at least one has to have a third of its letters covered. So "chair" can mean `kind=Office Chair|Dining Chair`, and "miller" Herman Miller.

All that a reading requires of a single-valued field becomes one condition, with just the values that its lists and lone spans all share. If they share none, there's no such reading.

### Misspellings

A typed word of 4 to 7 letters may be one edit off, and a longer one two. An edit adds, drops or replaces a letter, or swaps two neighbors, and no letter is edited twice.

A word with digits or a *Roman numeral* is never corrected, and nothing is corrected to one, so "rocky viii" isn't corrected to Rocky VII. Here a Roman numeral is any word that's made only of I, V and X, in either case.

### Which reading comes first

Readings with matches come first, and then the lower cost wins:

| For | Cost |
|-|-|
| Each span | 100 |
| A partial span, however many values it has | 500 more |
| A respaced span, however many spaces differ | 500 more |
| Each edit | 1,000 |
| Each loose word | 1,000 |
| Each word that joins or excludes | 100 |
| Each leftover word | 3,000 |
| The rarity of the required conditions | -1,000 ln(p) / ln(2 × records), which is at most 1,000 if a record meets them |
| Each excluded condition | The rarity that it would have if it were required and alone |

Here p is 0.9 times the share of records that meet all the required conditions, plus 0.1 times the product of each one's own share.

### Lists

Consecutive spans of one field can form a *list*, with "or" before the last, and "or" or no word between the others, as in "oak, steel or velvet". A list is one condition, with all of its spans' values.

### Not words

A *not word* excludes the span or the list right after it. The not words are not, non, without, except and no, but "no" isn't one if a digit starts the next word, as in No. 5. Exclusions never merge or clash, though they may leave no matches.

"Or" and the not words are never corrected, and their case, accents and signs don't matter. Each can also be in a span, since OR may be Oregon, or be left over. But no span may come right after a not word that's left over, or that's a span's only word. So "sofa no leather" never requires Leather, even if a field has the value No, while "dr no dvd" can require both Dr. No and DVD.

### Spaces in other places

A *respaced* span has words that, run together, are all of one value's words run together, but are divided differently. So "book shelf" finds Bookshelf, "lazboy" La-Z-Boy and "iphone15" iPhone 15. It stands for that one value, has no edits and isn't partial, and it's offered beside any other span of those words.

Respacing never joins two numbers or splits one, since that would read one number as another. Nor does it add or drop a space that has a Roman numeral on one side and an I, V or X right on the other. Any other space next to a letter may come or go, so "rtx 4090" finds RTX4090, and "iphonex" iPhone X.

### Accents and signs

A typed word in a span is *loose* if it has an accented letter or a sign that the value's word lacks, or if only the value's word has a minus. So "Rosé" is loose for Rose, "10%" for $10 and "BBB" for BBB-. Leaving out an accent or any other sign is free. For this, a respaced span's words count as one, and so do its value's, so it has at most one loose word. A word's signs are these, in their plain or full-width forms, and they aren't part of its token or its span's bytes:
- a currency sign that touches it, on either side
- a % or ° right after it
- a foot or inch mark (straight, curly or prime) right after its last character, if that's a digit. Two foot marks make an inch mark.
- a minus right after its last character, if that's a letter and no letter or digit comes next

### Numbers

A number keeps its minus or its point after a space, and right after a comma, semicolon, colon, slash, opening bracket, =, <, > or ^. So "-2.50/-1.25" has two negative numbers, but 10-12 has none.

An exponent keeps its sign too, so 1e-5, 1E+05 and m⁻² are each one word. That goes for a plus or a minus that has just a number and an e before it, and a digit right after it. It also goes for a raised minus right before a raised digit.

### Pluses and #s

Two or more pluses after a word are part of it even with no space after them, and so is a # after a word of one letter. So "c++11" finds C++ 11, and "c#10" C# 10. Any other + or # between two words only divides them, since people type "8gb+256gb" and "item#5".

## Limits

Records can't be changed or removed once they're added. The other limits are grouped below.

### Values that aren't found

- **Nothing else is corrected in a respaced span, and part of a value is never respaced.** So "barstools" doesn't find Bar Stool, nor "armchiar" Arm Chair, nor "15pro" iPhone 15 Pro.
- **A number has to be divided as its value's is.** "rtx 40 90" doesn't find RTX4090, nor "555 1234" 5551234, nor "11/2" 1 1/2. Likewise, "phase I/II" isn't respaced to Phase III.
- **Numbers are compared as they're written.** "22" doesn't find .22, nor ".5" 0.5, nor "1000" 1,000, nor "1e5" 1e+5.

### Where "or" and the not words fall short

- **"Or" never joins two fields,** so "red or oak" leaves it over, and may then require both.
- **A not word can't reach past another word,** so "not in red" excludes nothing, and is read as `color=Red` with two words left over. "without any leather" requires Leather.
- **A not word only excludes one span or list.** "not leather, oak" and "not leather nor oak" can require Oak.
- **Someone who means the value No can't put another value right after it,** and has to write "leather sofa no".
- **Respacing never makes one of these words,** so "with out" excludes nothing, though "non stick" finds Nonstick.

### Where one number is read as another

In each of these cases, and in those of the next section, the wrong value can come first, often as an exact match.

- **A minus is lost if anything but a currency symbol parts it from its digits.** "-CA$10.00" finds CA$10.00, and "-€ 2" finds 2. A figure dash or an em dash isn't a minus at all.
- **A minus or a point is lost if no space parts it from the word before,** unless it's right after one of the characters listed under [Numbers](#numbers). "size-2", "x≥-2" and `size:"-2"` find 2, "price:$.99" finds $99, and "-.25/+.50" has 50.
- **An exponent's sign is lost in any form but those under [Numbers](#numbers).** "1 e-5" finds 1e5, "2x1e-5" 2x1e5, "m-2" m² and "x₋₂" x₂. A space next to a letter may come or go, so "1e 5" finds 1e5 too.
- **A number is divided at anything but a point, a comma or a slash,** and each piece can be read alone or in a list. So "٢٫٥" (2.5, with the Arabic decimal point) is read as 2 and 5, and can't be told from ٢٬٥. The same goes for "1'500", "2·5", "10 000" and "三十". "1 1/2" can find 1/2, and "555 1234" 555-9999, with the other piece left over.
- **A number in letters is an ordinary word, unless it's made only of I, V and X.** So other Roman numerals and numbers that are spelled out can be corrected and respaced. "xliii" finds XLII, "eight" Eighty and "phaseI/IIa" Phase IIIa.

### Where another value is read wrongly

- **A symbol that isn't listed under [Accents and signs](#accents-and-signs) is ignored.** ">5" finds <5, "40℃" 40℉, "10㎏" 10㎎ and "B♯" B♭. No query can name $$.
- **One plus between two words is ignored,** and so is a second #, as in "F##m". So "s21+5g" is read as S21 and 5G, and not as S21+, and it finds S21 5G.
- **Case is ignored,** so 10 mW and 10 MW are one value.
- **A correction or a respacing can change the meaning.** "unsalted" finds Salted, "A+++" A++, "not ebook" Notebook and "A-, B-" AB-.
- **A sign can't always be told from punctuation.** The closing quote in `"size 10"` is taken for an inch mark, and the dash in `chair- oak` for a minus, so 10 and chair can be loose there.
- **A sign doesn't always pick the right value.** `6x9'` can first give a common 6x9 and not a rare 6'x9', and `"size 10"` in quotes first gives `Size 10"`.

### Searches that are cut short

A long query can have too many readings to try, and so can a long list whose spans each have several meanings. The search then keeps the most promising, as many as `effort` allows, and sets `is_exhaustive` to false. All that's proved below still holds, but the best reading may be missing, even if it's the obvious one. More words make that happen sooner, since they share the effort. A word that's part of very many values is still just one span. With 100,000 Smiths, of whom one is in Boston, "find me a smith in boston" gives all the Smiths and Boston, with one match.

### Time and memory

bench/main.stet learns a million products with different titles in about 5 s, and peaks at 1,190 MB. Three words that are in no title then take 3 ms, and about 20 ms if some are. A query of up to six words takes up to 0.15 s if one of them is in tens of thousands of titles, and its conditions can have that many values. So leave out titles and descriptions unless people should filter by them. 600 words take about 2 s.

`effort` doesn't limit all of the work. So that the answer can be filled, the search always takes `max_readings` + 1 readings past each word. On each of them it tries every span that starts there, and up to twice that many lists for each span. Its time and memory grow with those values and the records that hold them, and with the square of the query's length. These are some of the worst cases:
- With a million records that each have 20 yes-or-no fields, "yes yes no" takes 3 s and 900 MB at any effort up to the default.
- With a million records, a list of 300 makers takes 3 s. A list of 40 words that are each in 25,000 titles takes 20 s and 2 GB.
- If a value and a query both repeat the same words hundreds of times, the time grows with the cube of their length, and 2,000 words take about 10 s. So it does if they only repeat the same letters, but then 2,000 words of one letter take 0.1 s.

So a server should limit both a query's size and `max_readings`, and can call `interpret` inside `tasks.isolated` for a hard limit.

## What's proved

These hold for every catalog, record, filter and query, whenever the call returns. "Your records" are the pairs just as you gave them to `add`. Field names are compared exactly, and values without regard to case, spaces at their ends or how an accent is encoded.

The proofs start from the words that are found in a query or a value. Finding those words, and their accents and signs, is only tested. So it isn't proved that a number is read as the one that was typed.

Of records:
- `Catalog.new`, `add` and `matching` fail in just the cases listed under Calls. A record that `add` refuses leaves the catalog as it was, and any other gets the next number.
- `matching` lists just those of your records that meet every condition, once each and in order.

Of the readings that `interpret` returns:
- Every token is in exactly one span, or else is listed once as an operator or as left over.
- The spans and operators form lone spans, lists and exclusions by the rules above, and the filter has just the conditions that those make.
- The word right after a not word is never in a span that requires anything, unless the not word is in a span with another word.
- No filter has two different required conditions on a single-valued field, a condition with no values, or a value that none of your records has.
- Each match count is the number of your records that meet the filter, which is as many as `matching` lists.
- No reading without matches comes before one that has some.
- A span's bytes are those of its tokens, and its words spell each of its values by the rules above, with the `edits`, `loose_words`, `is_partial` and `is_respaced` that it reports.
- A partial span leaves out no value that it should have.
- A respaced span has just its value's letters and digits, in order. It never adds or drops a space that has a digit on each side, or a number's point, comma, slash or minus in place of either digit, or one that has a Roman numeral on one side and an I, V or X right on the other.
- A reading's cost is the sum in the table above. The formula for rarity, and adding it up for the exclusions, is only tested.

Two more are proved on one assumption, that a filter's rarity never falls when a condition is added, or when a required one loses values. That cost is worked out with logarithms, so the assumption is only tested.
- Among the readings with matches, and among those without, the lower cost comes first.
- If `is_exhaustive` is true, no better reading is left out. Take any way to read the query that has a span. Either its filter is in the answer at no greater cost, or the answer has `max_readings` readings that are all at least as good.

## What's only tested

- Dividing text into words, ignoring their case and apostrophes, and finding their accents and signs. It's only proved that tokens are pieces of the query, in order.
- That a number is never read as another, outside the limits above. So "10²" doesn't find 102, nor "1e-5" 1e5, nor "size:-2" 2.
- That ½ and 1/2 are the same word.
- The formula for rarity, that it never falls, and that with a match it's too small to outweigh a loose word.
- That ordinary queries aren't cut short, and that `effort` limits a search's memory. Its time is mostly measured by hand.
- That there's at least one reading and at most `max_readings`, that no two have the same filter, and that a filter is only empty if no word is known.
- That a reading without matches is only returned if every filter with matches was too, even in a search that's cut short.
- The order of readings that tie, and that a filter lists each condition once, in the query's order, with its values in the order in which they were added, and spelled as in the first record to hold them.

tests/model.tests compares whole answers with a model that tries every division of a query. Its catalogs have up to about 60 records, with values of several words, and its longer queries have eight words or more, some of them misspelled. Shorter ones have accents and signs, are full of lists and not words, or have their spaces in other places, some among Roman numerals. Indexes and arithmetic that the compiler can't prove safe are checked at run time.

## Working on the package

Run `stet test --scripts` for the tests, and `stet prove` for the claims. NOTES.md has the rules that must always hold, and the finer ones that this page leaves out.

readings.stet has the calls and their claims. A query goes through these files in src/, in order:

| Step | Files |
|-|-|
| Dividing text into words | glyphs, tokens, words |
| Finding what each run of words could stand for | vocabulary, phrases, respacing, joined_values, meanings |
| Making lists and exclusions | operators, clauses |
| Searching for the best readings | search, drafts, selection, costs, effort |
| Describing them to the caller | reading |

The records are kept by schema and index. spelling.stet and ranking.stet state the rules for the claims, and the lemmas are in proofs/ and src/proofs/. Those two files, tests/model.tests and tests/plain_spelling.tests repeat the code's rules on purpose, so keep them apart from the code that they check.

A module's own tests are beside it. Tests of whole queries are filed by their rule, and share tests/helpers.tests:

| Rule | File |
|-|-|
| The calls, plain words, misspellings and ranking | readings.tests |
| Partial spans, lists and not words | tests/conditions.tests |
| Spaces in other places | tests/respacing.tests |
| Accents, signs, apostrophes, pluses and #s | tests/accents_and_signs.tests |
| Numbers and Roman numerals | tests/numbers.tests |
| Time and memory | tests/effort.tests, and the scripts in test/ |
