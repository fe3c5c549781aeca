# Notes

## Rules that must always hold
1. Every word that I typed is used exactly once in a reading: it's in a span, or is listed as joining or excluding, or is listed as left over.
2. No reading requires two conditions of a field that can only hold one value. Its one condition has just the values that the field's lists and lone spans all share, and there's at least one.
3. A reading's count is exactly the number of my records that match its filter.
4. Every reading that finds something comes before every reading that finds nothing, whichever words they use.
5. A reading only requires or excludes values that are in my records, and that the words it points to really spell, give or take a small slip or where the spaces fall.
6. No better reading is left out, unless I'm told that the search was cut short.
7. Of two readings that have matches, and differ only in one value's accents or signs, the one with fewer loose words comes first. That doesn't cover a sign that also divides a value into words, as in US$10.
8. A number that I type is never read as a different one, outside the limits that README.md gives.
9. The word right after my not word never requires anything, unless the not word is in a span with another word.

## Other rules that a user would notice
- Two values are the same when they differ only in case, in spaces at their ends or in how an accent is encoded. So Rose and Rosé are two values. A caller who runs a filter in a store of their own has to compare that way to get the same count.
- If some words fit one value in two places, the cheaper place wins, so "crème brûlée" is read in "Creme Brulee Crème Brûlées" with one edit, and not with two loose words. If they cost the same, the fewer edits win. A place that has a third of the value's letters only loses to another that has.
- A value only joins the partial span of its cheaper place, unless a costlier one alone has a third of its letters. So "table" has one span for Cable Table, with no edits, and the span that corrects it to "cable" stands for Cable Box without Cable Table.
- "Or" and the not words aren't corrected inside a span either, so "except" doesn't find Excerpt, and "withot" excludes nothing. But "withot arms" still finds the value Without Arms.
- Their accents and signs do matter inside a span, for rule 7. So "nó" excludes as "no" does, but it's loose for the value No.
- A word is a Roman numeral if it is one without its accents and apostrophes. So "ví" is one, and so is Unicode's Ⅷ.
- A digit doesn't start -5 or .5, so "no -5" can exclude -5. It does start $5 and ½.
- An accent only has to be on the same letter somewhere in the value's word, so "résumé" isn't loose for Resumé.
- Each word is a number of its own. So "1/2" or "½" can stand for part of the value 1 1/2, and the span then says `is_partial`.
- A condition that I write with no values is met by no record if it's required, and by every record if it's excluded.
- A search has no hard limit, and always fills the answer.
- A search that's cut short may miss the obvious reading.
- A filter spells a value as the first record to hold it did, and lists each condition where its first span comes in the query.
- Field names are compared exactly.
- A condition that's typed twice is listed once, with all of its spans, and its rarity counts once.
- Readings that tie always come in the same order for the same records, added in the same order. For a query of one word, of the values that tie, the one that was added first comes first. A longer query has no such promise.
- Punctuation divides words, except inside a number (1.5, 3/4 or 1,000), an apostrophe between letters (Levi's) or before a last s (70's), and a + or # that ends a word (C++).
- Two or more pluses right after a word, or a # right after a word of one letter, end that word and are part of it, whatever word follows (c++11, c#10). Any other + or # between two words divides them (8gb+256gb, item#5). A Chinese character isn't a letter here. A word keeps all its pluses and #s if no other word touches them (F##).
- A minus sign or a point that starts a number is part of it (-2, .5), unless it follows a word, a dash or a point with no space between (10-12, No.5). But right after a comma, semicolon, colon, slash, opening bracket, =, <, > or ^, it starts a number as it would after a space (size:-2). It has to come right after that character, so `size:"-2"` is read as 2. Those include the Chinese and Arabic commas, the Arabic semicolon, and all that Unicode calls opening punctuation.
- After a word that's just a number and an e, a plus or a minus with a digit right after it carries on the word (1e-5, 1E+05). A raised minus right before a raised digit is always part of that number, so m⁻² is one word, as m² is.
- Numbers are compared as they're written, so "22" doesn't find .22, nor ".5" 0.5, nor "1000" 1,000, nor "1e5" 1e+5. A currency sign doesn't part a number from its minus, so "-$10" doesn't find $10, though its token is just 10.
- A raised, lowered or circled digit counts as an ordinary one ("m²" finds m2), unless that would run two numbers together. So "10²" finds only 10², and the same goes for 10⁻², 10₂ and ①②.
- A fraction that's one character is the same word as its form with a slash, unless a digit touches it. So "½" finds 1/2, but 1½ is one word, which is neither 11/2 nor 1 1/2. Unicode's fraction slash counts as a slash.
- A curly quote, a prime, an okina or an accent that's typed alone (´ or `) counts as an apostrophe. A full-width character counts as its plain form, but a full-width comma always divides words.
- An accent is whatever comparing words takes from a letter. So ø, ł and æ count as accented, and й and the dotless ı don't. One of a letter's two accents may be left out, so "viêt" isn't loose for Việt.
- A hyphen or an en dash counts as a minus. An okina or an accent that's typed alone isn't a foot mark.
- Invisible characters are ignored, except that a zero-width space is a space.
- An apostrophe between a digit and an s that ends the word joins them, so "70's" finds 70s. Any other apostrophe after a digit divides words, so 6'2" is two.
- A + or # that ends a word counts as a letter when it's corrected, so "A+++" may be corrected to A++ with one edit.
- Each Chinese character is a word. Other scripts that have no spaces aren't divided.
- Respacing never joins or splits numbers. So "1 2" doesn't find 12, "1 .5" doesn't find 1.5, and "555 1234" doesn't find 5551234. A space between a letter and a digit may always come or go.
- A sign that divides a value into words makes one reading respaced and another not. So "us10$" is loose for US10 and respaced for US$10, and the loose one comes first if it's much more common.
- A missing or an extra space isn't a misspelling. "armchair" finds Arm Chair as a respaced span, with no edits, and "armchiar" doesn't find it.
- A word with nothing left to compare, such as an Arabic tatweel that's typed alone, can't start or end a respaced span, and doesn't count when words' divisions are compared.
- A value with no words, such as a blank, is stored like any other, but no query can name it.
