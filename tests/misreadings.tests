// Numbers and names that are easily read as others.

import readings { Catalog }

import ./helpers { catalog_of, nine_and_one, summaries }

// Lists the words that one of the readings leaves over.
fn leftovers(catalog: Catalog, query: Str, rank: Size) -> List<Text> {
  answer = catalog.interpret(query)
  answer.readings[rank].leftovers.map(position => copy answer.tokens[position].text)
}

test "a lens keeps the minus after its slash" {
  catalog = catalog_of(["-2.50/+1.25", "-2.50/+1.25", "-2.50/-1.25"])
  query = each("-2.50/-1.25", "-2.50 -1.25")
  expect summaries(catalog, query)
    == ["[v=-2.50/-1.25] 1 713", "[v=-2.50/+1.25|-2.50/-1.25] 3 3600"]
  expect leftovers(catalog, query, 1) == ["-1.25"]
}

test "a width keeps the point after a comma" {
  found = summaries(catalog_of([".5mm", ".7mm", "7mm", ".9mm"]), ".5mm,.7mm or .9mm")
  expect found[0] == "[v=.5mm|.7mm|.9mm] 3 538"
  expect not found.any(line => line.contains("=7mm") or line.contains("|7mm"))
}

test "a minus after a comma, a bracket or a colon is its number's" {
  catalog = catalog_of(["-1", "-2", "2", "-3"])
  expect summaries(catalog, "-1,-2 or -3")[0] == "[v=-1|-2|-3] 3 538"
  expect summaries(catalog, "not(-2)") == ["[v!=-2] 3 867"]
  expect summaries(catalog, "size:-2") == ["[v=-2] 1 3767"]
}

test "the dash of a range and the point of an abbreviation aren't a number's" {
  catalog = catalog_of(["-1", "-2", "2", "-3"])
  expect summaries(catalog, each("1-2", "1%-2", "No.2")) == ["[v=2] 1 3767"]
}

test "two Roman numerals aren't respaced into a third, nor one into two" {
  catalog = nine_and_one("Phase III", "Phase I/II")
  both = "[v=Phase III|Phase I/II] 10"
  expect summaries(catalog, "phase I/II") == ["[v=Phase I/II] 1 869", "{both} 6600"]
  expect summaries(catalog, "phase III") == ["[v=Phase III] 9 135", "{both} 3600"]
  expect summaries(catalog, "phaseIII") == ["[v=Phase III] 9 635"]
}

fn sequels() -> Catalog {
  catalog_of(["Phase IIIa", "Rocky VII", "Minivan", "iPhone X"])
}

test "a Roman numeral isn't joined to the one that starts the next word" {
  expect summaries(sequels(), "phase I/IIa") == ["[v=Phase IIIa] 1 7267"]
  expect leftovers(sequels(), "phase I/IIa", 0) == ["I", "IIa"]
}

test "a Roman numeral isn't corrected" {
  expect summaries(sequels(), "rocky viii") == ["[v=Rocky VII] 1 4267"]
  expect leftovers(sequels(), "rocky viii", 0) == ["viii"]
}

test "any other space next to an I, a V or an X may come or go" {
  expect summaries(sequels(), "mini van") == ["[v=Minivan] 1 1267"]
  expect summaries(sequels(), "iphonex") == ["[v=iPhone X] 1 1267"]
}

test "a negative exponent isn't a positive one" {
  (positive, negative) = each(("1e5", "1e-5"), ("1E+05", "1E-05"), ("m²", "m⁻²"))
  catalog = nine_and_one(positive, negative)
  expect summaries(catalog, negative) == ["[v={negative}] 1 869"]
  expect summaries(catalog, positive) == ["[v={positive}] 9 135"]
  expect catalog.interpret(negative).tokens.map(token => token.text[..]) == [negative]
}

test "C++ and C# keep their signs with no space before a version" {
  catalog = catalog_of(["C11", "C++ 11", "C++ 14", "C# 10"])
  expect summaries(catalog, "c++11") == ["[v=C++ 11] 1 767", "[v=C++ 11|C++ 14] 2 3933"]
  expect catalog.interpret("c++11").tokens.map(token => token.text) == ["c++", "11"]
  expect summaries(catalog, "c#10") == ["[v=C# 10] 1 767"]
}

fn parts() -> Catalog { catalog_of(["C++11", "8GB", "Item 5"]) }

test "a value keeps its pluses too" {
  expect summaries(parts(), "c++ 11") == ["[v=C++11] 1 713"]
  expect not parts().interpret("c++ 11").readings[0].spans[0].is_respaced
}

test "one plus, or a # after a longer word, only divides words" {
  expect summaries(parts(), "8gb+256gb") == ["[v=8GB] 1 3713"]
  expect summaries(parts(), "item#5") == ["[v=Item 5] 1 713"]
}
