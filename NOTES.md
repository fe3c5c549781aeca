# Notes

## Rules that must always hold
1. Every word that I typed is used exactly once in a reading: it's in a span, or is listed as joining or excluding, or is listed as left over.
2. No reading requires two conditions of a field that can only hold one value. Its one condition has just the values that the field's lists and lone spans all share, and there's at least one.
3. A reading's count is exactly the number of my records that match its filter.
4. Every reading that finds something comes before every reading that finds nothing, whichever words they use.
5. A reading only requires or excludes values that are in my records, and that the words it points to really spell, give or take a small slip or where the spaces fall.
6. No better reading is left out, unless I'm told that the search was cut short.
7. Of two readings that have matches, and differ only in one value's accents or signs, the one with fewer loose words comes first. That doesn't cover a sign that also divides a value into words, as in US$10.
8. A number that I type is never read as a different one, outside the limits that README.md gives.
9. The word right after my not word never requires anything, unless the not word is in a span with another word.

## Other rules that a user would notice
These are the ones that neither SPEC.md nor README.md gives.

### Dividing text into words
- Punctuation divides words, except inside a number (1.5, 3/4 or 1,000), and for the apostrophes, minuses, points, pluses and #s that these notes or README.md keep in a word.
- An apostrophe joins two letters (Levi's), or a digit and an s that ends the word, so "70's" finds 70s. Any other apostrophe after a digit divides words, so 6'2" is two.
- A curly quote, a prime, an okina or an accent that's typed alone (´ or `) counts as an apostrophe, but the last two aren't foot marks. A hyphen or an en dash counts as a minus, and Unicode's fraction slash as a slash. A full-width character counts as its plain form, but a full-width comma always divides words.
- A word keeps all its pluses and #s if no other word touches them, so "F##" isn't F#. They count as letters when it's corrected, so "A+++" is one edit from A++.
- Invisible characters are ignored, except that a zero-width space is a space.
- Each Chinese character is a word. It isn't a letter, so a # between it and the next word only divides them. Other scripts that have no spaces aren't divided.
- A value with no words, such as a blank, is stored like any other, but no query can name it.

### Numbers
- A minus or a point that follows a word, a dash or a point with no space between (10-12, No.5) only starts a number if it comes right after a colon, a comma or the like. Not even a quote, a plus or a currency sign may come between them. Those characters include the Chinese and Arabic commas, the Arabic semicolon, and all that Unicode calls opening punctuation.
- "-$10" doesn't find $10, though its token is just 10.
- A raised, lowered or circled digit counts as an ordinary one ("m²" finds m2), unless that would run two numbers together. So "10²" finds only 10², and the same goes for 10⁻², 10₂ and ①②.
- A fraction that's one character is the same word as its form with a slash, unless a digit touches it. So 1½ is one word, which is neither 11/2 nor 1 1/2. But 1 1/2 is two words, so "1/2" or "½" can be a partial span of it.
- A word is a Roman numeral if it is one without its accents and apostrophes. So "ví" is one, and so is Unicode's Ⅷ.

### Accents and signs
- An accent is whatever comparing words takes from a letter. So ø, ł and æ count as accented, and й and the dotless ı don't.
- A typed accent only has to be on the same letter somewhere in the value's word, and one of a letter's two accents may be left out. So "résumé" isn't loose for Resumé, nor "viêt" for Việt.
- A sign that divides a value into words makes one reading respaced and another not. So "us10$" is loose for US10 and respaced for US$10, and the loose one comes first if it's much more common.

### Spans
- If some words fit one value in two places, the cheaper place wins, or else the one with fewer edits. So "crème brûlée" is read in "Creme Brulee Crème Brûlées" with one edit, and not with two loose words. The value only joins that place's partial span, so when "table" is corrected to "cable", it stands for Cable Box without Cable Table. But a place that has a third of the value's letters only loses to another that has.
- A word with nothing left to compare, such as an Arabic tatweel that's typed alone, can't start or end a respaced span, and doesn't count when words' divisions are compared.

### "Or" and the not words
- They aren't corrected inside a span either, so "except" doesn't find Excerpt. "withot" excludes nothing, but "withot arms" still finds the value Without Arms.
- Their accents and signs do matter inside a span, for rule 7. So "nó" excludes as "no" does, but it's loose for the value No.
- A digit doesn't start -5 or .5, so "no -5" can exclude -5. It does start $5 and ½.

### Filters and their order
- A condition that I write with no values is met by no record if it's required, and by every record if it's excluded.
- A condition that's typed twice has all of its spans, and its rarity counts once.
- Readings that tie always come in the same order for the same records, added in the same order. For a query of one word, of the values that tie, the one that was added first comes first. A longer query has no such promise.
