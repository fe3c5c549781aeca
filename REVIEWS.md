# Reviews

## 2027-01-08, of fb796f3

I called the package from a program that isn't committed. These found nothing wrong:
- 8,000 random queries with lists, not words and respacing, at three efforts. Each answer was full, in order and free of repeats, even when cut short. The 7,753 with no respaced span got the same answers as before the ticket.
- 20,000 values in several scripts, typed with random spacing, and 50,000 odd texts typed as they were stored. Each that has a word was found. None of 139,000 Unicode characters caused a panic.
- Empty catalogs and queries, the largest `max_readings` and `effort`, a query of 100,000 words, a word of a megabyte, 2,000 fields, 4,096 spacings of one value, and 100,000 descriptions. The slowest was 300 words against the descriptions, at 13 s.

### Bugs

All three break rule 8 of NOTES.md, "A number that I type is never read as a different number". Each catalog has one single-valued field, and a reading is given with its match count and its cost. No wrong reading here has an edit, a loose word or a leftover.

**1. Respacing joins two Roman numerals into a third, or splits one.**
- Input: nine records of Phase III and one of Phase I/II, and the query "phase I/II".
- Right answer: Phase I/II (1, 869) first, as before the ticket, and no span that reads I and II as III. README.md says that respacing "never joins two numbers or splits one", and NOTES.md that rule 8 outranks the ticket.
- It gave: **Phase III (9, 635)** first, ahead of the value that was typed exactly.
- Likewise, "level I-II" first gives Level III. With one record each of I, II, III and IV, "I, II" first gives III (1, 1,267). "phase III" finds Phase I/II, and Unicode's numerals "Ⅰ Ⅱ" find Ⅲ.

**2. A negative exponent is read as a positive one.**
- Input: nine records of 1e5 and one of 1e-5, and the query "1e-5".
- Right answer: just 1e-5 (1, 869), as before the ticket, since 0.00001 isn't 100,000.
- It gave: **1e5 (9, 635)** first, as a respaced span. "1e5" also finds 1e-5, and "m⁻²" finds m².
- It happens with no respacing too, as it did before the ticket. With nine 1E+05 and one 1E-05, "1E-05" first gives 1E+05 (9, 135), as an exact match. "10^-2" is an exact match for 10^2.

**3. A number loses its minus or its point after a comma, slash, colon or bracket that touches the word before.** This is older than the ticket.
- Input: one record each of -1, -2, 2 and -3, and the query "-1,-2 or -3".
- Right answer: -1|-2|-3. NOTES.md makes an exception for a sign that "follows a word, a dash or a point with no space between (10-12, No.5)", but this minus follows a comma, and can't be a hyphen.
- It gave: **-1|2|-3 (3, 538)**.
- Likewise, ".5mm,.7mm or .9mm" first gives .5mm|7mm|.9mm, "not(-2)" excludes 2, and the number in "size:-2" is read as 2. With two lenses of -2.50/+1.25 and one of -2.50/-1.25, "-2.50/-1.25" first gives -2.50/+1.25 (2, 326), as an exact match.

### For the owner to decide

These follow the written rules, or are gaps that README.md or NOTES.md names, but could hurt a user. I saw each one.
- **A shopper can get what they ruled out.** "without any leather" and "not in leather" require Leather. "not leather nor oak" and "not leather, oak" exclude Leather and require Oak.
- **Respacing reaches across commas, slashes and signs.** With the blood types A-, B- and AB-, "A-, B-" first gives AB-, with no loose word.
- **Roman numerals are corrected like other words.** "final fantasy viii" finds Final Fantasy VII with one edit, as "A+++" finds A++. Does rule 8 allow that?
- **Part of a typed number can be read alone,** with the rest left over. "1 1/2" finds 1/2, and "10 000" with a thin space finds 10. "-€ 2" finds 2, and so does -2 with a figure dash or an em dash, with nothing left over.
- **Some values aren't found however their spaces fall.** "555 1234" misses 5551234, and offers 555-9999 in its place. "5559999" misses 555-9999, and "1 ½" misses 1½.
- **A loose value can beat one that has the typed sign** (NOTES.md's second question). With 99 rugs of 6x9 and one of 6'x9', `6x9'` first gives 6x9.
- **A closing quote can pick the value.** With nine of Size 10 and one of `Size 10"`, `"size 10"` first gives the rare one.
- **"red or oak" requires both,** so it finds fewer records than either word does.
- **One query can hold a server for seconds.** 2,000 words of "a", against a value of the same, took 11 s, much as README.md says.

## 2027-01-09, of 1dd3d5e

The code is the same as at the last review, so its three bugs still stand. I looked elsewhere, with callers that aren't committed. These found nothing wrong:
- 30,000 random queries on 1,500 small catalogs, each at three efforts. The costs of 460,000 readings agree with README.md's formula for rarity, worked out separately. No answer had a reading without matches while it left out one with some, even among the 2,149 that were cut short. Two queries had ties out of order, which led to bug 3.
- Each of 1,791 Unicode numerals, typed against all the others. Only Ⅷ found another number, by the correction that the last review lists.
- 500,000 titles that share common words, 300,000 Chinese titles, a million Korean words, 100 fields of digits, a record with 200,000 tags, and 10,000 readings of one query. The slowest query took 3 s. The benchmark's time and memory are about as README.md says, though its 3 ms is for three words that are in no title. With some that are, it's 16 ms.
- README.md's example from another project, 200 tasks on one catalog, and a time limit by `tasks.isolated`, which stopped a runaway query on time.

### Bugs

A reading is given with its match count and its cost. No wrong reading here has an edit, a loose word or a leftover.

**1. An amount loses its minus if its currency sign has letters, as in CA$, US$, HK$ or R$.**
- Input: one single-valued field, with nine records of CA$10.00 and one of -CA$10.00, and the query "-CA$10.00". That's a usual way to print a negative amount.
- Right answer: -CA$10.00 (1, 869), and no reading of CA$10.00. Rule 8 says that a number is never read as another, and NOTES.md that "a currency sign doesn't part a number from its minus". With a plain $, that's the answer that it gives.
- It gave: **CA$10.00 (9, 135)** first, as an exact match.
- Likewise, with the counts swapped, "CA$10.00" first gives -CA$10.00. Unlike the last review's third bug, this minus follows no word or punctuation.

**2. A number with the Arabic decimal point (٫, U+066B) is read as two numbers.**
- Input: one single-valued field, with one record each of ٢, ٣, ٥ and ٢٫٥ (2, 3, 5 and 2.5), and the query "٢٫٥ or ٣".
- Right answer: ٣|٢٫٥, with 2 matches, and no reading of ٢ or ٥. That's rule 8 again, and NOTES.md says that punctuation doesn't divide words inside a number. This character has no other use. The package does read Arabic digits, and "٢.٥" with a plain point finds 2.5.
- It gave: **٢|٣|٥ (3, 538)** first, which leaves out the record that was asked for.
- Likewise, with nine records of 2-5 and one of 2.5, "٢٫٥" gives only 2-5. The Arabic thousands separator (٬, U+066C) divides a number too, so "١٫٥٠٠" (1.5) is an exact match for ١٬٥٠٠ (1,500).

**3. Values that tie for a word don't always come in the order in which they were added.** This one is small.
- Input: color, maker and kind are single-valued. Add 100 records of (color Orange, kind Chair), then 100 of (maker Orange, kind Chair), one of (maker Orange, kind Table), and 799 of just (kind Chair). The query is "orange chair".
- Right answer: [color=Orange, kind=Chair] (100, 503), and then [maker=Orange, kind=Chair] (100, 503). NOTES.md says, "Of the values that tie for one word, the one that was added first comes first", and "chair orange" does give that order. If that rule is only meant for a query of one word, it should say so.
- It gave: **the maker first**, with those same counts and costs.

### For the owner to decide

These follow the written rules, but could hurt a user. I saw each one.
- **In a catalog with a yes-or-no field, "no" can require what it was meant to rule out.** Take a Leather sofa and a Velvet one, both with sale=No, and eight Oak tables, four of them with sale=No and four with Yes. "sofa no leather" first gives **[kind=Sofa, sale=No, material=Leather] (1, 1,099)**, and only then [kind=Sofa, material!=Leather] (1, 1,606). Rule 9 allows it, since "no" is in a span. But the cost table favors it when the ruled-out value goes with the rest of the query, which is just when a shopper would rule it out. I'd settle this one first.
- **A correction or a respacing can reverse the meaning.** "unsalted" finds Salted with two edits, as "unleaded" finds Leaded. With nine of Notebook and one of Ebook, "not ebook" first gives Notebook.
- **A symbol that isn't one of README.md's signs is ignored, so the opposite value is an exact match.** With nine of the other value and one of the typed one, ">5" first gives <5, "40℃" gives 40℉, "10㎏" gives 10㎎ and "B♯" gives B♭. No query can name a price band such as $$.
- **A plus is lost if a space is left out after it.** "galaxy s21+5g" is an exact match for Galaxy S21 5G, and no reading is of Galaxy S21+ 5G alone. The ticket keeps the tokens as they are, but this is a value that isn't found however its spaces fall.
- **Other numbers that are divided can become a list, with nothing left over.** The Swiss "1'500 or 2000" first gives 1|500|2000, "2·5 or 3" gives 2|5|3, and "三十 or 五" (30 or 5) gives 三|十|五 (3, 10 or 5).
- **Numbers that are spelled out are corrected.** "eight" finds Eighty and "million" finds billion, with one edit each. Does rule 8 allow that?
- **Units that differ only in case are one value.** With nine of 10 mW and one of 10 MW, "10 MW" gives 10 mW, with 10 matches.
