# Notes

## Open questions
- **How do readings that use different tokens compare?** SPEC.md only orders those that use the same ones. Here every reading with matches outranks every reading without. If no chair is purple, "purple chair" is first read as chairs or as purple things, with the other word left over, and only then as purple chairs, with a count of 0.
- **Are there values that aren't required?** SPEC.md speaks of "required values", and of no other kind. Here a filter requires all of its values, and "or" and "not" are words like any other.
- **When are two values the same?** Here, when they differ only in case, in spaces at their ends or in how an accent is encoded. A caller who runs a filter in a store of their own has to compare that way to get the same count.
- **Should what was typed decide between values that differ only in accents or symbols?** Here it doesn't, and the more common one comes first. So "Rosé" may first be read as Rose, "10%" as $10 and "A-" as A. A small cost for such a difference would put the exact one first.
- **Should a search have a hard limit?** Here it always does enough to fill the answer, whatever the effort, and README.md says what that can cost. A hard limit would have to refuse some queries, or return fewer readings.
- **May a search that's cut short miss the obvious reading?** Here it may, since it goes from left to right. If "smith" is part of more names than the effort covers, about 150,000 by default, "smith boston" can leave "boston" over, while "boston smith" finds the one Smith there. Starting from the rarest word would avoid that, but it's another search, with other proofs.

## Rules that must always hold
1. Every word that I typed is used exactly once in a reading, or is listed as left over.
2. No reading asks for two values of a field that can only hold one.
3. A reading's count is exactly the number of my records that match its filter.
4. A reading that finds something always comes before one that uses the same words and finds nothing.
5. A reading only asks for values that are in my records, and that the words it points to really spell, give or take a small slip.
6. No better reading is left out, unless I'm told that the search was cut short.

## Other rules that a user would notice
- A filter spells a value as the first record to hold it did, and lists its conditions in the order of the query.
- Field names are compared exactly.
- A value that's typed twice is one condition with two spans.
- Readings that tie always come in the same order for the same records, added in the same order. Of the values that tie for one word, the one that was added first comes first.
- Punctuation divides words, except inside a number (1.5, 3/4 or 1,000), an apostrophe between letters (Levi's), and a + or # that ends a word (C++).
- A minus sign or a point that starts a number is part of it (-2, .5), unless it follows a word, a dash or a point with no space between (10-12, No.5). Numbers are compared as they're written, so "22" doesn't find .22, nor ".5" 0.5, nor "1000" 1,000.
- A curly quote, a prime, an okina or an accent that's typed alone (´ or `) counts as an apostrophe. A full-width character counts as its plain form, but a full-width comma always divides words.
- Invisible characters are ignored, except that a zero-width space is a space.
- An apostrophe after a digit divides words, so "70's" doesn't find 70s.
- A + or # that ends a word counts as a letter when it's corrected, so "A+++" finds A++ with one edit.
- Each Chinese character is a word. Other scripts that have no spaces aren't divided.
- A missing or an extra space isn't a misspelling, so "armchair" doesn't find Arm Chair.
- A value with no words, such as a blank, is stored like any other, but no query can name it.
