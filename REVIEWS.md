# Reviews

## 2027-01-06, at 587b344
No bug found.

### What was tried
Everything was called from a separate project that added the package.
- About 41,000 records on generated forms, against a separate model in exact fractions. They mixed
  every kind of field with limits, stand-ins, rejected fields, nested conditions and giving way, and
  had ties and the largest numbers and dates. Validity and the invalid fields always agreed. No
  sampled correction overturned a pass or a failure, and no sampled change to a field that a failure
  didn't name mended it. Reordering the rules and the `gives_way` pairs changed nothing.
- Odd entries: signs, exponents, other scripts' digits, invisible characters, leap days and seconds,
  offsets at the ends of the calendar, and entries of 4 MB.
- The sentences for every kind of limit, including extreme ones, the refusals of giving way, and
  README.md's four examples.
- Time and memory for up to 40,000 fields, and nesting. A depth of 100,000 works, and 1,000,000 runs
  out of stack, as README.md warns.

### For the owner to decide
None of these is counted as a bug, since each is documented, or needs a very large form.

1. **A rule that gives way isn't quite "checked as usual"** (NOTES.md's open question). Take the
   ticket's case 5, with password "apple" and again "apply". With token rejected, "same" is undecided,
   so the mismatch isn't shown until the next try. With token blank, "same" fails and names token too,
   so a form that marks the named fields marks one that's rightly blank. SPEC.md supports both.
2. **Those extra names can take quadratic time and memory.** Give n integer fields a rule each, that
   it's at least 2, let those give way to `all_or_none` of the n, and enter 1 in every field. Each of
   the n failures names all n fields. For 1,000 fields a check takes 82 ms and 40 MB, and for 4,000 it
   takes 1.1 s and 620 MB. With no giving way, 4,000 take 3 ms.
3. **A misspelled key in a record turns off its comparisons.** With "start precedes end", the record
   start 2027-03-12, `End` 2027-03-05 is valid, since `End` is ignored and end is blank. Only NOTES.md
   says that an undeclared field is ignored. Requiring end would catch it.
4. **An invisible character meets `required`.** A name of just U+200B or U+FEFF is valid.
5. **A decimal takes an exponent.** As `:decimal(2)`, the slip `12e3` is trusted as 12,000, though an
   integer field refuses it. Neither README.md nor NOTES.md mentions this form.
6. **A sum that's nested on the right takes quadratic time to build.** Repeating
   `sum = field(name).plus(sum)` takes 1.5 ms for 1,000 fields and 6.9 s for 40,000, or 31 s with
   `minus`. `sum = sum.plus(field(name))` takes about 4 ms for 40,000.

Two more gaps are still there, and the owner has already chosen to keep them. A blank confirmation
passes "password = again", and a shift from 22:00 to 06:00 passes "at most an hour".
