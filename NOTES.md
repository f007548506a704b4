# Notes

## Open questions
- **Does an invalid entry count as present?** SPEC.md doesn't say. Here that's unknown too, because
  clearing a field is one way to correct it. So "exactly one of email and phone", with a good email
  and a mistyped phone, is undecided and not failed.
- **Does a blank field fail a comparison?** Here it doesn't, since a missing date would otherwise
  cause the same cascade as a mistyped one. A separate rule says that the field is required.

## What must always hold
1. A rule never fails on account of an unknown value alone.
2. A rule reported as failed still fails however the unknown fields are corrected.
3. Every failure names the fields that were enough to decide it.
4. Reordering the rules changes no verdict.
5. A rule is undecided only while one of its fields is invalid, and it says which.
6. A record that breaks a rule is never reported as valid.

## Other rules
- Spaces around an entry are ignored, except in free text. Text and choices are compared exactly,
  including their case.
- Spaces around an option are ignored too, so a rule tests for the option `" firm"` as `"firm"`.
- A number is invalid if it doesn't fit in an Int, counted in units of its last place. It's never
  rounded.
- A time of day is read to the millisecond and a moment to the microsecond. Finer digits are dropped.
- Times of day don't wrap at midnight, so 23:00 doesn't precede 01:00.
- One comparison can't mix dates with times, since it would take days for seconds. A difference
  of times of day can be used beside moments, and the reverse, since both are seconds.
- A field that's listed twice in a group counts once.
- A field of the record that isn't declared is ignored. If the caller rejects it, it's still reported
  as invalid.
- A field that the caller rejects is unknown even if it's blank.
