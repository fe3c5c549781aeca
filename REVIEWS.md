# Reviews

## 2027-01-08, of fb796f3

I called the package from a program that isn't committed. These found nothing wrong:
- 8,000 random queries with lists, not words and respacing, at three efforts. Each answer was full, in order and free of repeats, even when cut short. The 7,753 with no respaced span got the same answers as before the ticket.
- 20,000 values in several scripts, typed with random spacing, and 50,000 odd texts typed as they were stored. Each that has a word was found. None of 139,000 Unicode characters caused a panic.
- Empty catalogs and queries, the largest `max_readings` and `effort`, a query of 100,000 words, a word of a megabyte, 2,000 fields, 4,096 spacings of one value, and 100,000 descriptions. The slowest was 300 words against the descriptions, at 13 s.

### Bugs

All three break rule 8 of NOTES.md, "A number that I type is never read as a different number". Each catalog has one single-valued field, and a reading is given with its match count and its cost. No wrong reading here has an edit, a loose word or a leftover.

**1. Respacing joins two Roman numerals into a third, or splits one.**
- Input: nine records of Phase III and one of Phase I/II, and the query "phase I/II".
- Right answer: Phase I/II (1, 869) first, as before the ticket, and no span that reads I and II as III. README.md says that respacing "never joins two numbers or splits one", and NOTES.md that rule 8 outranks the ticket.
- It gave: **Phase III (9, 635)** first, ahead of the value that was typed exactly.
- Likewise, "level I-II" first gives Level III. With one record each of I, II, III and IV, "I, II" first gives III (1, 1,267). "phase III" finds Phase I/II, and Unicode's numerals "Ⅰ Ⅱ" find Ⅲ.

**2. A negative exponent is read as a positive one.**
- Input: nine records of 1e5 and one of 1e-5, and the query "1e-5".
- Right answer: just 1e-5 (1, 869), as before the ticket, since 0.00001 isn't 100,000.
- It gave: **1e5 (9, 635)** first, as a respaced span. "1e5" also finds 1e-5, and "m⁻²" finds m².
- It happens with no respacing too, as it did before the ticket. With nine 1E+05 and one 1E-05, "1E-05" first gives 1E+05 (9, 135), as an exact match. "10^-2" is an exact match for 10^2.

**3. A number loses its minus or its point after a comma, slash, colon or bracket that touches the word before.** This is older than the ticket.
- Input: one record each of -1, -2, 2 and -3, and the query "-1,-2 or -3".
- Right answer: -1|-2|-3. NOTES.md makes an exception for a sign that "follows a word, a dash or a point with no space between (10-12, No.5)", but this minus follows a comma, and can't be a hyphen.
- It gave: **-1|2|-3 (3, 538)**.
- Likewise, ".5mm,.7mm or .9mm" first gives .5mm|7mm|.9mm, "not(-2)" excludes 2, and the number in "size:-2" is read as 2. With two lenses of -2.50/+1.25 and one of -2.50/-1.25, "-2.50/-1.25" first gives -2.50/+1.25 (2, 326), as an exact match.

### For the owner to decide

These follow the written rules, or are gaps that README.md or NOTES.md names, but could hurt a user. I saw each one.
- **A shopper can get what they ruled out.** "without any leather" and "not in leather" require Leather. "not leather nor oak" and "not leather, oak" exclude Leather and require Oak.
- **Respacing reaches across commas, slashes and signs.** With the blood types A-, B- and AB-, "A-, B-" first gives AB-, with no loose word.
- **Roman numerals are corrected like other words.** "final fantasy viii" finds Final Fantasy VII with one edit, as "A+++" finds A++. Does rule 8 allow that?
- **Part of a typed number can be read alone,** with the rest left over. "1 1/2" finds 1/2, and "10 000" with a thin space finds 10. "-€ 2" finds 2, and so does -2 with a figure dash or an em dash, with nothing left over.
- **Some values aren't found however their spaces fall.** "555 1234" misses 5551234, and offers 555-9999 in its place. "5559999" misses 555-9999, and "1 ½" misses 1½.
- **A loose value can beat one that has the typed sign** (NOTES.md's second question). With 99 rugs of 6x9 and one of 6'x9', `6x9'` first gives 6x9.
- **A closing quote can pick the value.** With nine of Size 10 and one of `Size 10"`, `"size 10"` first gives the rare one.
- **"red or oak" requires both,** so it finds fewer records than either word does.
- **One query can hold a server for seconds.** 2,000 words of "a", against a value of the same, took 11 s, much as README.md says.
