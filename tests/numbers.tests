// Queries about a number's minus or point, exponents, raised digits, fractions and Roman numerals.
// That respacing never joins or splits digits is tested in respacing.tests.

import random
import readings { Catalog, Field, Token }

import ./helpers {
  catalog_of, faults, filter_of, leftovers, nine_and_one, outlines, prices, summaries,
}

test "a minus sign or a leading point makes another number" {
  var catalog = Catalog.new([Field.single("power"), Field.single("width")])
  for power in ["+2.50", "+2.50", "-2.50"] { catalog.add([("power", power)]) }
  for width in ["5mm", "5mm", ".5mm"] { catalog.add([("width", width)]) }
  expect outlines(catalog, "-2.50") == ["power=-2.50: 1"]
  expect outlines(catalog, "2.50") == ["power=+2.50: 2"]
  expect outlines(catalog, ".5mm") == ["width=.5mm: 1"]
}

// Each choice gives another number, and none can be written in two ways.
fn any_number(edit rng: random.Rng) -> Text {
  sign = ["", "-"][rng.below(2)]
  digits = ["2", "5", "25", "2,500", "2.5", "5.2", ".2", ".5", ".25", "2/3", "3/2"][rng.below(11)]
  "{sign}{digits}"
}

test "a number that's typed is read as that number, and as no other" (seed: u64) {
  var rng = random.new(seed), catalog = Catalog.new([Field.single("size")])
  unit = ["", "mm", "°", "%"][rng.below(4)]
  sizes = List.filled_by(20, _ => any_number(edit rng) + unit)
  for size in sizes { catalog.add([("size", size)]) }

  typed = any_number(edit rng) + unit
  query = [typed, "size {typed}", "({typed})", "size: \"{typed}\"."][rng.below(4)]
  found = catalog.interpret(query).readings.flat_map(each => each.filter)
  expect found == if sizes.has(typed) { filter_of([("size", typed)]) } else { [] }
}

test "a minus before a currency sign makes another number" {
  catalog = nine_and_one("$10", "-$10")
  expect outlines(catalog, "-$10") == ["v=-$10: 1"]
  expect outlines(catalog, "$10") == ["v=$10: 9"]
  expect catalog.interpret("-$10").tokens == [Token { text: "10", start: 2, end: 4 }]
}

test "a lens keeps the minus after its slash" {
  catalog = catalog_of(["-2.50/+1.25", "-2.50/+1.25", "-2.50/-1.25"])
  query = each("-2.50/-1.25", "-2.50 -1.25")
  expect summaries(catalog, query)
    == ["[v=-2.50/-1.25] 1 713", "[v=-2.50/+1.25|-2.50/-1.25] 3 3600"]
  expect leftovers(catalog, query, 1) == ["-1.25"]
}

test "a width keeps the point after a comma" {
  found = summaries(catalog_of([".5mm", ".7mm", "7mm", ".9mm"]), ".5mm,.7mm or .9mm")
  expect found[0] == "[v=.5mm|.7mm|.9mm] 3 538"
  expect not found.any(line => line.contains("=7mm") or line.contains("|7mm"))
}

test "a minus after a comma, a bracket or a colon is its number's" {
  catalog = catalog_of(["-1", "-2", "2", "-3"])
  expect summaries(catalog, "-1,-2 or -3")[0] == "[v=-1|-2|-3] 3 538"
  expect summaries(catalog, "not(-2)") == ["[v!=-2] 3 867"]
  expect summaries(catalog, "size:-2") == ["[v=-2] 1 3767"]
}

test "a quote parts a minus from the colon before it, unless there's a space too" {
  catalog = catalog_of(["-2", "2"])
  expect summaries(catalog, `size: "-2"`) == ["[v=-2] 1 4600"]
  expect faults(catalog, `size: "-2"`) == [(0, 1)]
  expect leftovers(catalog, `size: "-2"`, 0) == ["size"]
  expect summaries(catalog, `size:"-2"`) == ["[v=2] 1 4600"]
}

test "the dash of a range and the point of an abbreviation aren't a number's" {
  catalog = catalog_of(["-1", "-2", "2", "-3"])
  expect summaries(catalog, each("1-2", "1%-2", "No.2")) == ["[v=2] 1 3767"]
}

test "numbers are compared as they're written" {
  catalog = catalog_of([".22", "0.5", "1,000", "1e+5"])
  expect summaries(catalog, each("22", ".5", "1000", "1e5")) == ["[] 4 3000"]
}

test "a negative exponent isn't a positive one" {
  (positive, negative) = each(("1e5", "1e-5"), ("1E+05", "1E-05"), ("m²", "m⁻²"))
  catalog = nine_and_one(positive, negative)
  expect summaries(catalog, negative) == ["[v={negative}] 1 869"]
  expect summaries(catalog, positive) == ["[v={positive}] 9 135"]
  expect catalog.interpret(negative).tokens.map(token => token.text[..]) == [negative]
}

fn odd_numbers() -> Catalog { catalog_of(["102", "m2", "1/2", "¾", "11/2"]) }

test "a raised digit is a plain one after a letter, but not after a digit" {
  var catalog = odd_numbers()
  expect prices(catalog, "m²") == [("m2", 799)]
  expect outlines(catalog, "10²") == ["?10²: 5"]
  catalog.add([("v", "10²")])
  expect outlines(catalog, "10²") == ["v=10²: 1"]
  expect outlines(catalog, "102") == ["v=102: 1"]
}

test "a fraction is found in either form, and a mixed number isn't a fraction" {
  var catalog = odd_numbers()
  expect prices(catalog, "½") == [("1/2", 799)]
  expect prices(catalog, "3/4") == [("¾", 799)]
  expect outlines(catalog, "1½") == ["?1½: 5"]
  for name in ["1 1/2", "1½"] { catalog.add([("v", name)]) }
  expect outlines(catalog, "1½") == ["v=1½: 1"]
  expect outlines(catalog, "11/2") == ["v=11/2: 1"]
}

test "a fraction can stand for part of a mixed number" {
  catalog = catalog_of(["1 1/2", "3/4"])
  query = each("1/2", "½")
  expect summaries(catalog, query) == ["[v=1 1/2] 1 1100"]
  expect catalog.interpret(query).readings[0].spans[0].is_partial
}

test "two Roman numerals aren't respaced into a third, nor one into two" {
  catalog = nine_and_one("Phase III", "Phase I/II")
  both = "[v=Phase III|Phase I/II] 10"
  expect summaries(catalog, "phase I/II") == ["[v=Phase I/II] 1 869", "{both} 6600"]
  expect summaries(catalog, "phase III") == ["[v=Phase III] 9 135", "{both} 3600"]
  expect summaries(catalog, "phaseIII") == ["[v=Phase III] 9 635"]
}

fn sequels() -> Catalog {
  catalog_of(["Phase IIIa", "Rocky VII", "Minivan", "iPhone X"])
}

test "a Roman numeral isn't joined to the one that starts the next word" {
  expect summaries(sequels(), "phase I/IIa") == ["[v=Phase IIIa] 1 7267"]
  expect leftovers(sequels(), "phase I/IIa", 0) == ["I", "IIa"]
}

test "a Roman numeral isn't corrected" {
  expect summaries(sequels(), "rocky viii") == ["[v=Rocky VII] 1 4267"]
  expect leftovers(sequels(), "rocky viii", 0) == ["viii"]
}

test "a Roman numeral is still one as a single character, or with an accent" {
  catalog = catalog_of(["Rocky VII", "Rocky VIII"])
  (numeral, cost, loose_words) = each(("Ⅷ", 600, 0), ("víii", 1600, 1))
  query = "rocky {numeral}"
  expect summaries(catalog, query) == ["[v=Rocky VIII] 1 {cost}", "[v=Rocky VII|Rocky VIII] 2 3600"]
  expect faults(catalog, query)[0] == (0, loose_words)
  expect leftovers(catalog, query, 1) == [numeral]
}

test "any other space next to an I, a V or an X may come or go" {
  expect summaries(sequels(), "mini van") == ["[v=Minivan] 1 1267"]
  expect summaries(sequels(), "iphonex") == ["[v=iPhone X] 1 1267"]
}
