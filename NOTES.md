# Notes

## Open questions
None.

## What must always hold
Where one of these compares two checks, both are given the same today.

1. A rule never fails on account of an unknown value alone.
2. A rule reported as failed still fails however the unknown fields are corrected.
3. Every failure names the fields that were enough to decide it.
4. Reordering the rules changes no verdict.
5. A rule is undecided only while one of its fields is invalid, and it says which. The fields of a
   rule that it gives way to count as its own, as those of a condition do.
6. A record that breaks a rule is never reported as valid.
7. A stand-in is used only for a blank field, and never for an invalid or rejected one.
8. A failed rule still fails in any record where the fields that it names are unchanged and not
   rejected, blank ones included.
9. Given today, a limit makes an entry invalid just when it's outside it. A valid record has every
   filled field within its limits.
10. An entry outside its limits gives every rule the verdict that it would get if the caller had
    rejected that field.
11. Every invalid field has exactly one reason, and it's true of that entry. No other field has one.
12. A reason's sentence never repeats the entry.
13. The package never reads a clock.
14. A rule and one that gives way to it are never both reported as failed.
15. Giving way never changes whether a record is valid.
16. An entry with a letter in it is never a known integer or decimal.
17. An entry of only spaces and invisible characters gives the same report as leaving the field out.
18. While an entry stays within its limits, spaces around it or an equivalent spelling change no
    verdict, except through a comparison of two free-text fields.
19. A rule that would fail waits while the one that it gives way to is undecided.
20. When a rule that gives way fails, it also names the fields that make the other pass.

## Other rules
- An invalid entry is neither present nor absent, since clearing it is a correction. So "exactly one
  of email and phone", with a good email and a mistyped phone, is undecided and not failed.
- A blank field with no stand-in passes a comparison, and makes one that's a condition false,
  whatever the other fields hold.
- A time of day is read to the millisecond and a moment to the microsecond. Finer digits are
  dropped, and a moment's leap second is read as the next second. A time of day can't have one.
- A decimal is limited by its places: it has to fit in a Stet Decimal that has that many.
- Times of day don't wrap at midnight, so 23:00 doesn't precede 01:00.
- A stand-in needn't be a value that could be entered. An integer field can be compared with 1.5, so
  1.5 can stand in for it.
- If a blank field with no stand-in decides a comparison, a failure names that field, and not the
  comparison's blank fields that have stand-ins.
- A stand-in that doesn't fit is refused as `:unfit_stand_in(field)`. If its comparison has another
  mistake too, that one is reported instead.
- Two text constants are compared exactly.
- A free-text field's constant or stand-in has to be within the field's lengths as it's written, even
  if other spaces or another spelling would bring it within them.
- Spaces around an option are ignored, so a rule tests for the option `" firm"` as `"firm"`. A
  choice's constant or stand-in is refused if it has spaces around it.
- An option of only spaces and invisible characters is accepted, but entering it leaves the field
  blank, and no sentence lists it. Testing a field for such text, or making it a stand-in, is
  refused.
- Two options can be equivalent. Either spelling then matches both, and a sentence lists both.
- One comparison can't mix dates with times, since it would take days for seconds. A difference
  of times of day can be used beside moments, and the reverse, since both are seconds.
- A field that's listed twice in a group counts once.
- A field of the record that isn't declared is ignored. If the caller rejects it, it's still reported
  as invalid, and has that reason.
- A field that the caller rejects is unknown even if it's blank.
- A limit is compared with the value that's read. So 18:00:00.0009 is within a most of 18:00, since
  its last digit is dropped.
- A mistake in a field's limits is reported before any mistake in a rule.
- Limits that no entry could meet are accepted unless the least is above the most, as with an
  integer from 1.2 to 1.8. Such a field can only be blank.
- A number that's too large for its kind doesn't fit its kind, even if it's above its most too.
- A sentence gives a moment in UTC, whatever offset the entry has.
- A failed rule that gives way names its own fields first, and then the other rule's.
- A rule that's undecided on its own waits for just its own fields, even if the rule that it gives
  way to is undecided too.
- A mistake in giving way is reported after any mistake in a rule, and a chain is reported last.
- A rule that's declared to give way twice is refused even if it's to the same rule both times.
