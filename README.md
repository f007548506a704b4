# fieldrules

fieldrules is a Stet package that checks the rules between the fields of a form or another record.
You can declare that one date comes before another, that exactly one of a group is filled, or that a
field is required under some condition. An invalid entry is treated as unknown, and each rule is
marked passed, failed or undecided. So a mistyped start date gets one complaint, and not five more
about durations and deadlines.

Add the package to your project with `stet add PATH/TO/THIS/FOLDER forms/fieldrules`. Then put this
in src/main.stet, and run it with `stet run src/main.stet`:

```stet
import forms/fieldrules { Rule, RuleSet, equals, field, number }

fn main() {
  rules = RuleSet.new(
    [("start", :date), ("end", :date), ("payer", :choice(["guest", "firm"])), ("vat_id", :text)],
    [
      ("order", Rule.precedes("start", "end")),
      ("length", Rule.compare(field("end").minus(field("start")), :at_most, number(30))),
      ("vat", Rule.required("vat_id").when(equals("payer", "firm"))),
    ],
  )

  report =
    rules.check(Map.of_pairs([("start", "2027-02-30"), ("end", "2027-03-05"), ("payer", "firm")]))
  for name, reason in report.reasons { Console.print(reason.sentence(name)) }
  for rule, verdict in report.verdicts {
    if verdict is :failed(fields) { Console.print("{rule} failed: see {fields.join(", ")}") }
  }

  if report.is_valid() { Console.print("booked") }
}
```

It prints:

```text
start must be a real date, written as YYYY-MM-DD.
vat failed: see payer, vat_id
```

There's no February 30, so start is invalid. The rules "order" and "length" are undecided until it's
corrected, and make no complaint. The rule "vat" doesn't use start, so it still fails.

Accept a record only if `report.is_valid()`, since one with no failed rule may still have invalid
entries. Build a rule set once, and check many records with it. You can keep it in a `const`. For a
longer example, run `stet run demo/main.stet` in this folder.

## Fields
A record is a `Map<Text, Text>` of what was entered, and each declared field has one of these kinds:

| Kind | Accepts | Its constants |
|-|-|-|
| `:text` | Anything | `text("x")` |
| `:choice(options)` | One of the options | `text("x")` |
| `:integer` | `-12` | `number(12)` |
| `:decimal(places)` | `12.50`, with at most that many places and no exponent | `amount(d)` for a Decimal, or `number(12)` |
| `:date` | `2027-03-05` | `date(d)` |
| `:time_of_day` | `09:30`, `09:30:15` | `time_of_day(t)` |
| `:moment` | `2027-03-05T09:30:00+01:00` | `moment(m)` |

A field is *blank* if it's missing or has only spaces and invisible characters. It's *invalid* if its
text doesn't fit its kind or is outside the limits that you gave it, and otherwise it's *filled*. To
make a field invalid because of a check of your own, reject it:
`rules.check(record, rejected: ["email"])`.

A record's undeclared key is ignored, so a misspelled one leaves its field blank. If the record has
`End` for `end`, no comparison with end can fail, and only a rule that requires end will notice.

## Rules
Each rule has a name, and is built with one of these functions:

| Rule | It fails if |
|-|-|
| `Rule.precedes(a, b)` | Both are filled, and a isn't strictly before b |
| `Rule.compare(left, relation, right)` | Each of its fields is filled, or is blank and has a stand-in, and the relation doesn't hold |
| `Rule.required(a)`, `Rule.forbidden(a)` | The field is blank, or filled |
| `Rule.exactly_one(group)`, `at_least_one`, `at_most_one`, `all_or_none` | The wrong number of the fields are filled |
| `Rule.excluding(condition)` | The condition is true |
| `rule.when(condition)` | The condition is true, and the rule fails |

- A **relation** is `:less`, `:at_most`, `:equal`, `:not_equal`, `:at_least` or `:greater`.
- Each **side** is `field(name)`, `field_or(name, stand_in)` or a constant, or several joined by
  `.plus(…)` and `.minus(…)`. Durations are days for dates, and seconds for times, so one comparison
  can't mix dates with times. Text can only be equal or not.
- A **condition** is `filled(a)`, `blank(a)`, `equals(a, "text")`, `compare(left, relation, right)`,
  `all_of([…])`, `any_of([…])`, `:at_least(n, […])` or `:negated(condition)`.

`RuleSet.new` fails with a `DeclarationError` for a name that's used twice, a field that isn't
declared, sides that can't be compared, text that a field can't hold, a stand-in that doesn't fit its
field, or a rule that would fail with every field unknown.

## Verdicts
`report.verdicts` gives each rule one of three verdicts, under the rule's name:
- `:passed` means that the rule is kept, however the invalid fields are corrected.
- `:failed(fields)` names fields that are enough to break the rule. It may name more than the fewest
  that would do, such as all three filled fields of an `exactly_one`.
- `:undecided(fields)` names the invalid fields that the rule waits for.

An invalid field counts as neither filled nor blank, since clearing it is one way to correct it. So a
good email and a mistyped phone leave `exactly_one` of the two undecided.

Each condition is judged on its own, without trying corrections. So a rule that tests one invalid
field twice, as `any_of([filled("a"), blank("a")])` does, may be undecided even though every
correction would give the same verdict.

## Reasons
`report.invalid` lists the invalid fields, and `report.reasons` gives each the first of these that
applies. The last three come from limits, which are explained under "Limits".

| Reason | Means | Its `sentence(name)`, for example |
|-|-|-|
| `:rejected` | You rejected it | email wasn't accepted. |
| `:wrong_kind(kind)` | It doesn't fit its kind | payer must be one of "guest", "firm". |
| `:needs_today` | A limit needs today, and you gave none | start can't be checked without today's date. |
| `:below(limit)` | It's below its least | password must be at least 8 characters long. |
| `:above(limit)` | It's above its most | discount must be at most 50. |

The limit is the one that you declared, but one that counts from today becomes the `:date(d)` that it
came to, if that's in the years 0 to 9999. A sentence never repeats the entry, and the name that you
give it can be the field's label on the form.

## Blank fields and stand-ins
A blank field doesn't count as zero. Unless it has a stand-in, it makes `Rule.compare` pass whatever
the other fields hold, so add `Rule.required` for one that matters. A password and its confirmation
need `Rule.all_or_none` as well as a comparison, or a blank confirmation would pass. As a condition,
such a comparison is false, and so its negation is true.

For an optional field, write `field_or(name, stand_in)`. The *stand-in* is one constant that's used
there when the field is blank. This order form has its total checked with or without shipping and a
discount:

```stet
import forms/fieldrules { Rule, RuleSet, field, field_or, number }

fn main() {
  due = field("price").plus(field_or("shipping", number(0))).minus(field_or("discount", number(0)))
  rules = RuleSet.new(
    [
      ("price", :decimal(2)),
      ("shipping", :decimal(2)),
      ("discount", :decimal(2)),
      ("total", :decimal(2)),
    ],
    [
      ("sum", Rule.compare(due, :equal, field("total"))),
      ("price", Rule.required("price")),
      ("total", Rule.required("total")),
    ],
  )

  report = rules.check(Map.of_pairs([("price", "100.00"), ("total", "1.00")]))
  if report.verdicts["sum"] is :failed(fields) { Console.print("see {fields.join(", ")}") }
}
```

This prints `see price, shipping, discount, total`. A failure that rests on a stand-in names the
blank field, since filling it might mend the record.

- A stand-in works for every kind of field, in a rule's comparison or a condition's.
- It's compared as its field's entry would be, and not as a constant.
- It belongs to that one use of the field. Everywhere else the field is still blank, so `required`
  fails for it and a group doesn't count it. Another use can have a different stand-in, or none.
- It's never used for a field that's invalid or rejected, even a blank one that's rejected.
- `RuleSet.new` accepts it just when it would accept comparing the field with that constant for
  equality. So a number can't stand in for a date, and a choice's stand-in must be an option. A field
  or a sum is refused too.

## Comparing text
When an entry is matched to an option, a choice is compared with anything, or free text is compared
with a constant, the spaces around both are ignored, and spellings that Unicode calls canonically
equivalent are equal. So `"firm "` equals `"firm"`, and "ü" equals "u" followed by U+0308. Case still
matters, as do spaces inside the text, and a full-width letter differs from a plain one.

**Two free-text fields are compared exactly,** as a password and its confirmation need. So a
trailing space or another spelling gets round a rule that two such fields must differ. Make one of
them a choice if that matters.

## Giving way
Swapping the dates of a booking breaks three rules, though both dates are valid, and only one of the
complaints helps. Let the other two rules *give way* to that one:

```stet
import forms/fieldrules { Rule, RuleSet, field, number }

fn main() {
  stay = field("end").minus(field("start"))
  rules = RuleSet.new(
    [("start", :date), ("end", :date), ("nights", :integer)],
    [
      ("order", Rule.precedes("start", "end")),
      ("stay", Rule.compare(stay, :at_least, number(2))),
      ("count", Rule.compare(stay, :equal, field("nights"))),
    ],
    gives_way: [("stay", "order"), ("count", "order")],
  )

  report =
    rules.check(Map.of_pairs([("start", "2027-03-12"), ("end", "2027-03-05"), ("nights", "7")]))
  for rule, verdict in report.verdicts {
    if verdict is :failed(fields) { Console.print("{rule} failed: see {fields.join(", ")}") }
  }
}
```

This prints only `order failed: see start, end`. A rule that gives way gets this verdict:

| The other rule | If this one would fail on its own | If it wouldn't |
|-|-|-|
| Fails | It passes | It passes |
| Passes | It fails, and also names the fields that make the other pass | As usual |
| Is undecided | It's undecided, and waits for the same fields as the other | As usual |

So a failure still survives every correction, and the fields that it names are still enough to decide
it. Any kind of rule can give way, or be given way to, and several can give way to the same one.

`RuleSet.new` refuses a name that isn't that of a declared rule, and a rule that gives way to itself,
more than once, or to one that itself gives way. The error has the name of the rule that was to give
way. A rule that would be refused on its own is still refused.

## Limits
A start of 2072 for 2027 reads as a date, so it would be trusted, and would fail every rule that uses
it. Give the field a *least*, a *most* or both, and it gets one complaint:

```stet
import forms/fieldrules { Limits, Rule, RuleSet, field, number }
import time

fn main() {
  rules = RuleSet.new(
    [("start", :date), ("end", :date), ("deposit_due", :date), ("email", :text)],
    [
      ("order", Rule.precedes("start", "end")),
      ("deposit", Rule.compare(field("start").minus(field("deposit_due")), :at_most, number(90))),
      ("email", Rule.required("email")),
    ],
    limits: [("start", Limits { least: :days_from_today(0), most: :days_from_today(730) })],
  )

  booking = Map<Text, Text>.of_pairs([
    ("start", "2072-03-05"),
    ("end", "2027-03-12"),
    ("deposit_due", "2027-01-20"),
    ("email", "ann@example.com"),
  ])

  report = rules.check(booking, today: time.Date { year: 2027, month: 1, day: 6 })
  for name, reason in report.reasons { Console.print(reason.sentence(name)) }
  for rule, verdict in report.verdicts {
    if verdict is :failed(fields) { Console.print("{rule} failed: see {fields.join(", ")}") }
  }
}
```

This prints only `start must be no later than 2029-01-05.` The rules "order" and "deposit" are
undecided, and wait for start.

| Kind | Its limits |
|-|-|
| `:text` | `:length(8)`, in Unicode code points, counting the spaces around the entry |
| `:choice(options)` | None |
| `:integer`, `:decimal(places)` | `:number(50)`, `Limit.amount(d)` for a Decimal, or `:decimal(units, places)` |
| `:date` | `:date(d)`, or `:days_from_today(n)`, where a negative n is before today |
| `:time_of_day` | `:time_of_day(t)` |
| `:moment` | `:moment(m)` |

- A limit includes its own value, and is compared exactly with the value that's read.
- A blank field breaks no limit. So a blank entry may be of any length, whatever the field's most,
  and a valid record can hold a million spaces in a field whose most is 8.
- An entry outside its limits is unknown in every rule, like any other that's invalid, and its
  stand-in isn't used.
- The package never reads a clock, so give `today` with each check. If a limit needs it and there's
  none, the field is invalid unless it's blank.
- Limits are for entries. A number, date or time that's a stand-in, or a constant in a rule, may lie
  outside them. But a field can't hold text of a length that it can't have, so testing for that
  text, or using it as a stand-in, is refused.

`RuleSet.new` refuses limits that are given twice for one field or for a field that isn't declared, a
limit that the table doesn't list for the field's kind, a negative length, and a most length of 0. It
also refuses a least above the most, unless just one of them counts from today. The error has the
field's name.

## Fine points of entries
The invisible characters are those that Unicode calls default ignorable, such as U+200B and U+FEFF.
Beside anything visible they still count: they add to a length, make text differ, and make a number,
a date or a time invalid.

A number is never rounded. It's invalid if it doesn't fit in an Int, or in a Decimal with the declared
places, so `:decimal(18)` stops at about 9.22. A time of day is read to the millisecond and a moment
to the microsecond, so two that differ by less can count as equal. In a moment, a leap second is read
as the next second. As a time of day, `23:59:60` is invalid.

Times of day don't wrap at midnight, so 23:00 doesn't precede 01:00, and a shift from 22:00 to 06:00
has a negative length. A night shift needs moments.

## What's proved
These hold for any accepted rule set, with or without stand-ins, limits and giving way, and for any
record. Where two checks are compared, both are given the same today.

**One bad entry causes no cascade of complaints.** These include SPEC.md's promises
(laws/verdicts.stet, laws/declarations.stet).
- No rule fails on account of an unknown value alone. A failure names at least one field, and no
  invalid one.
- The fields that a failure names are enough to decide it. The rule still fails in any record where
  those fields, blank ones included, are unchanged and not rejected.
- A failed rule still fails, and a passed one still passes, however the invalid fields are corrected
  or cleared.
- Reordering the rules changes no verdict, and if one order is accepted, so is every other.
- An undecided rule names at least one field, and only invalid ones.
- Neither a verdict nor `report.invalid` names a field twice.

**You can trust `is_valid`** (laws/validity.stet, laws/giving_way.stet).
- It's true just when nothing is rejected, no entry is invalid and every declared rule passes. So a
  record that breaks a rule is never valid, and a good one is never turned away.
- A valid record has every filled field within its limits.
- Giving way never changes whether a record is valid, which fields are invalid, or their reasons.

**A rule means what this page says** (meaning/builders.stet, meaning/verdicts.stet,
laws/giving_way.stet).
- Unless it gives way, a rule with no invalid field fails just when the table under "Rules" says, and
  otherwise passes. That holds however it's nested. Sums are exact, and texts are equal just when
  "Comparing text" says.
- An invalid field counts as neither filled nor blank. A rule that uses one is undecided unless its
  other fields settle it, with each condition judged on its own.
- `field_or` comes to its stand-in when the field is blank and isn't rejected, and is otherwise the
  same as `field`. So with the rule `price - discount (0 if blank) = total` on decimals with two
  places, a valid record that has a price and a total has the right total, to the cent.
- A rule that gives way gets the verdict in the table under "Giving way". So it and the rule that it
  gives way to are never both reported as failed. A rule that gives way to none keeps its verdict,
  and the fields that it names.

**A field is invalid only for a true reason** (laws/invalid_fields.stet, meaning/reading.stet).
- A number, a date or a time has exactly the value that Stet's own parser reads, down to a moment's
  microseconds. Unless it's blank, it fits its kind just when that parser takes it and, if it's a
  number, it has only digits, signs and points. A choice fits just when it's equivalent to an option,
  ignoring spaces around either.
- An integer or a decimal is only known if it has nothing but digits, signs and points, apart from
  the spaces around it. So it never has a letter in it.
- An option that's entered just as it was declared is never invalid, unless you reject it.
- Given today, an entry that fits its kind and isn't rejected is invalid just when it's outside its
  limits. With no today, it's also invalid if a limit needs one. A blank field breaks no limit.
- An entry outside its limits gives every rule the verdict that it would get if you had rejected that
  field, and the verdict names the same fields.
- Every invalid field has exactly one reason, and no other field has any. It's the first that's true
  of the entry, and it has the field's own kind or limit, or the date that the limit came to.

**You can tell when stray spaces and other spellings matter** (laws/spelling.stet).
- While an entry stays within its limits, other spaces around it change no verdict, and nor does an
  equivalent spelling of filled text or a filled choice. The exception is a rule that compares it as
  free text with a free-text field, or gives way to one that does.
- An entry of only spaces and invisible characters gives the same invalid fields, reasons and
  verdicts as leaving the field out.

**A mistake in a declaration is refused at the start** (meaning/declarations.stet, fieldrules.stet).
- `RuleSet.new` accepts every declaration that has none of the mistakes listed above, and no other.
  So days are never mixed with seconds, and text is never added or ordered.
- `RuleSet.new` and `check` end, and don't panic unless they run out of stack or memory.

## What's only tested
- Which text counts as a number, a date or a time is up to Stet's parsers, and is only tested here,
  by examples.
- Which characters are spaces, invisible or equivalent is up to Stet's `unicode`. That an equivalent
  spelling doesn't change whether an entry is blank, or how a number, a date or a time is read, isn't
  proved.
- `RuleSet.new` is proved to find the mistakes in the rule that it's handed. That functions such as
  `Rule.compare` hand it every field and stand-in that you wrote is only tested. So is which kinds a
  constant goes with, as `date(d)` does with `:date`.
- `amount` and `Limit.amount` are proved for a Decimal with two places. For other Decimals, only the
  conversion that they rely on is proved.
- A reason's sentence is only tested. It's made from the name and the reason alone, so it never sees
  the entry.
- Which mistake and name a `DeclarationError` reports, its message, and the order of a report's
  verdicts and fields are only tested.
- That a rule set works in a constant is only tested.
- That the order of the pairs in `gives_way` changes no verdict is only tested.

Separately from the proofs, generated rules are tested against a two-valued model
(tests/model.tests), generated sums of numbers, dates and times against plain arithmetic
(tests/sums.tests), and generated limits against plain counting (tests/limits_model.tests).

## Costs
Nothing is proved about speed. It's tested that the work grows in proportion to a rule's size, however
its conditions are nested, and that a rule isn't evaluated again for each one that gives way to it
(tests/growth.tests). Four things cost more:
- Each failed rule that gives way also lists the fields that make the other pass. So 1,000 failures
  that give way to a rule on 1,000 fields can list a million names.
- `field(name).plus(sum)` takes time in proportion to the sum. Build a long one with
  `sum.plus(field(name))`.
- A mistyped choice copies its options into its reason.
- Text is scanned again for each comparison that it's in, so give free text a most length if it may
  be huge.

The stack limits how deeply conditions can be nested. A depth of 10,000 is tested, but that's for the
native build, and JavaScript runs out of stack sooner.

## Working on the package
Run `stet prove --thorough`, and then `stet test --thorough --scripts`. NOTES.md has the rules that
must always hold, and the small ones that this page leaves out.

- fieldrules.stet has `RuleSet` and `Report`, and parts/ has the rest of the code that runs. Most of
  those files have their own tests beside them.
- meaning/ has the definitions that the code is proved against. One whose name ends in `_spec`
  restates a function of the code, and the two must never be merged.
- laws/ has the promises, and the lemmas that they rest on. proofs/ is where `stet prove` saves its
  long searches.
- tests/ has the tests that use the package as a caller would, and the helpers that tests share.
- test/ has a script that builds a separate program. It stands apart from tests/ because Stet only
  runs scripts from a folder with that name.
