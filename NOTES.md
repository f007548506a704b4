# Notes

## Open questions
None.

## What must always hold
Where one of these compares two checks, both are given the same today.

1. A rule never fails on account of an unknown value alone, and a failed rule still fails however
   the unknown fields are corrected.
2. Every failure names fields that are enough to decide it: the rule still fails in any record where
   those fields, blank ones included, are unchanged and not rejected. If the rule gives way, they
   include the fields that make the other rule pass.
3. Reordering the rules changes no verdict.
4. A rule is undecided only while one of its fields is invalid, and it says which. The fields of a
   rule that it gives way to count as its own, as those of a condition do.
5. A record that breaks a rule is never reported as valid, and giving way never changes whether a
   record is valid.
6. A rule and one that gives way to it are never both reported as failed. A rule that would fail
   waits while the one that it gives way to is undecided.
7. A stand-in is used only for a blank field, and never for an invalid or rejected one.
8. Given today, a limit makes an entry invalid just when it's outside it, so a valid record has
   every filled field within its limits. An entry outside them gives every rule the verdict that it
   would get if the caller had rejected that field.
9. Every invalid field has exactly one reason, and no other field has any. The reason is true of the
   entry, and its sentence never repeats the entry.
10. An entry with a letter in it is never a known integer or decimal.
11. An entry of only spaces and invisible characters gives the same report as leaving the field out.
12. While an entry stays within its limits, spaces around it or an equivalent spelling change no
    verdict, except through a comparison of two free-text fields.
13. The package never reads a clock.

## Other rules
### Entries and reasons
- A field that the caller rejects is invalid, with that reason, even if it's blank or isn't declared.
- A time's finer digits are dropped before it's compared with a limit, so 18:00:00.0009 is within a
  most of 18:00.
- A number that's too large for its kind doesn't fit its kind, even if it's above its most too.
- A sentence gives a moment in UTC, whatever offset the entry has.
- An option of only spaces and invisible characters is accepted, but entering it leaves the field
  blank, and no sentence lists it.
- Two options can be equivalent. Either spelling then matches both, and a sentence lists both, as
  they were declared.

### Verdicts
- A field that's listed twice in a group counts once.
- Two text constants are compared exactly.
- If a blank field with no stand-in decides a comparison, a failure names that field, and not the
  comparison's blank fields that have stand-ins.
- A failed rule that gives way names its own fields first, and then the other rule's.

### Declarations
- A difference of times of day can be used beside moments, and the reverse, since both are seconds.
- A stand-in needn't be a value that could be entered. An integer field can be compared with 1.5, so
  1.5 can stand in for it.
- Text that a field is tested for, or that stands in for it, is refused if it has only spaces and
  invisible characters. For a choice it can't have spaces around it, so a rule tests for the option
  `" firm"` as `"firm"`. For free text it has to be within the field's lengths as it's written, even
  if other spaces or another spelling would bring it within them.
- Limits that no entry could meet are accepted unless the least is above the most, as with an
  integer from 1.2 to 1.8. Such a field can only be blank.
- A rule that's declared to give way twice is refused even if it's to the same rule both times.
- A mistake in limits is reported before one in a rule, and that before one in giving way, where a
  chain is reported last. A stand-in that doesn't fit is reported, as `:unfit_stand_in(field)`, only
  if its comparison has no other mistake.
