# Reviews

## 2027-01-06, at 587b344
No bug found.

### What was tried
Everything was called from a separate project that added the package.
- About 41,000 records on generated forms, against a separate model in exact fractions. They mixed
  every kind of field with limits, stand-ins, rejected fields, nested conditions and giving way, and
  had ties and the largest numbers and dates. Validity and the invalid fields always agreed. No
  sampled correction overturned a pass or a failure, and no sampled change to a field that a failure
  didn't name mended it. Reordering the rules and the `gives_way` pairs changed nothing.
- Odd entries: signs, exponents, other scripts' digits, invisible characters, leap days and seconds,
  offsets at the ends of the calendar, and entries of 4 MB.
- The sentences for every kind of limit, including extreme ones, the refusals of giving way, and
  README.md's four examples.
- Time and memory for up to 40,000 fields, and nesting. A depth of 100,000 works, and 1,000,000 runs
  out of stack, as README.md warns.

### For the owner to decide
None of these is counted as a bug, since each is documented, or needs a very large form.

1. **A rule that gives way isn't quite "checked as usual"** (NOTES.md's open question). Take the
   ticket's case 5, with password "apple" and again "apply". With token rejected, "same" is undecided,
   so the mismatch isn't shown until the next try. With token blank, "same" fails and names token too,
   so a form that marks the named fields marks one that's rightly blank. SPEC.md supports both.
2. **Those extra names can take quadratic time and memory.** Give n integer fields a rule each, that
   it's at least 2, let those give way to `all_or_none` of the n, and enter 1 in every field. Each of
   the n failures names all n fields. For 1,000 fields a check takes 82 ms and 40 MB, and for 4,000 it
   takes 1.1 s and 620 MB. With no giving way, 4,000 take 3 ms.
3. **A misspelled key in a record turns off its comparisons.** With "start precedes end", the record
   start 2027-03-12, `End` 2027-03-05 is valid, since `End` is ignored and end is blank. Only NOTES.md
   says that an undeclared field is ignored. Requiring end would catch it.
4. **An invisible character meets `required`.** A name of just U+200B or U+FEFF is valid.
5. **A decimal takes an exponent.** As `:decimal(2)`, the slip `12e3` is trusted as 12,000, though an
   integer field refuses it. Neither README.md nor NOTES.md mentions this form.
6. **A sum that's nested on the right takes quadratic time to build.** Repeating
   `sum = field(name).plus(sum)` takes 1.5 ms for 1,000 fields and 6.9 s for 40,000, or 31 s with
   `minus`. `sum = sum.plus(field(name))` takes about 4 ms for 40,000.

Two more gaps are still there, and the owner has already chosen to keep them. A blank confirmation
passes "password = again", and a shift from 22:00 to 06:00 passes "at most an hour".

## 2027-01-06, at 0e74815
A second review, which looked where the first didn't. One bug: a caller that used to build no longer
does. No wrong verdict was found.

### Bug: a program that keeps its rule set in a constant no longer builds
Input, in a project that has added the package:

```stet
import forms/fieldrules { Rule, RuleSet }

fn booking_rules() -> RuleSet {
  RuleSet.new(
    [("start", :date), ("end", :date)],
    [("order", Rule.precedes("start", "end"))],
  ) catch e {
    panic("{e}")
  }
}

const rules: RuleSet = booking_rules()

fn main() {
  report = rules.check(Map.of_pairs([("start", "2027-03-12"), ("end", "2027-03-05")]))
  if report.verdicts["order"] is :failed(fields) { Console.print("see {fields.join(", ")}") }
}
```

- **The right answer:** it builds, and prints `see start, end`. It did at 5338039, just before the
  ticket on limits (aa84fbf), which says "Existing declarations and calls work as they're written".
  Neither README.md nor NOTES.md says that this use was given up.
- **What happens:** `stet check` and `stet build` stop at the `const` line, with
  `const-owns: A constant can't hold a Frozen`. The caller wrote no Frozen, and uses no limits or
  reasons. The same program builds at 72d7318, and fails at the next commit, 5ac547f.

### What was tried
Everything was called from separate projects that added the package.
- Callers written for earlier versions, built against those and this one.
- 300,000 numbers, dates and times, built from known values and mostly then mistyped, against a
  separate parser in Python. They included decimals of 0 to 18 places. All agreed on whether the entry
  fits and on its exact value, and a limit's sentence always gave a value that the field takes.
  The JavaScript build gave the same answers.
- `amount` and `Limit.amount` with 0, 4 and 18 places, which aren't proved, out to the ends of an Int.
- Empty groups, `:at_least` with extreme counts, empty names, and two stand-ins for one field.
- One rule set shared by several cores: 500,000 reports matched those from one core. Five million
  checks in a row took 12 s, and memory didn't grow.
- Deep rules in tasks. Natively, a depth of 50,000 works. In JavaScript, 2,000 works and 5,000 runs
  out of stack, so README.md's tested depth of 10,000 doesn't carry over.
- `stet prove deps` in a caller's project, which passes.

### For the owner to decide
None of these is counted as a bug, since each follows from what's documented or was asked for, or
needs a very large form.

1. **One trailing space gets round a rule on free text.** If payer is `:text`, then `"firm "` with no
   vat_id passes `Rule.required("vat_id").when(equals("payer", "firm"))`. A choice drops its spaces
   and free text doesn't, so even the same entry in both can differ: with `"ann "` in a choice
   requester and a text approver, "requester isn't approver" passes, and the record is valid.
2. **Text that looks the same can differ.** The option "Zürich" refuses "Zürich" written with u and
   U+0308, and the sentence is `city must be one of "Zürich".` In free text, such a spelling silently
   turns off a rule that depends on `equals`.
3. **A blank field turns off a `:not_equal` condition.** Require vat_id when
   `compare(field("country"), :not_equal, text("US"))`, and a record with neither is valid. With
   `:negated(equals("country", "US"))`, which reads the same, it fails.
4. **Spaces get round both limits on length.** A million spaces are valid with a most of 8, since
   they're blank, so a caller that stores a valid record can't rely on that length. "a" and seven
   spaces meet a least of 8.
5. **A moment can't be entered without seconds.** `2027-03-05T09:00+01:00` is invalid, though `09:00`
   is a good time of day. A browser's date and time input usually sends no seconds and never an offset,
   so the caller has to add both.
6. **Each check searches a choice's options.** With 40,000 postal codes, 100,000 records take 5.7 s,
   against 67 ms for a text field and the caller's own Set. README.md names that search only for
   `RuleSet.new`.
7. **A pattern on a whole report has to be edited.** `Report { invalid, verdicts } = rules.check(…)`
   built before there were reasons, and now needs `..`. The compiler says so.
