# Notes

## Open questions
- **Does an invalid entry count as present?** SPEC.md doesn't say. Here that's unknown too, because
  clearing a field is one way to correct it. So "exactly one of email and phone", with a good email
  and a mistyped phone, is undecided and not failed.
- **Does a blank field fail a comparison?** Here it doesn't, since a missing date would otherwise
  cause the same cascade as a mistyped one. A separate rule says that the field is required.
  But one blank turns off a whole sum: `total = price - discount` passes with any total if the
  discount is left out. A term could instead be given a value to use when it's blank.
- **Should times be compared more finely than Stet holds them?** Here a time of day is read to the
  millisecond and a moment to the microsecond, as a caller's own parser would read them. Finer digits
  are dropped, and a leap second is read as the next second. So two different times can tie, and a
  rule then passes or fails wrongly with no warning. The digits could instead be kept, or refused.
- **Should a decimal be limited by its places?** Here it has to fit in a Stet Decimal with the
  declared places, so that a caller can read any entry that's valid. So `:decimal(12)` stops at about
  9.2 million, and `:decimal(18)` at 9.22. Accepting more would take a parser of our own.
- **Should times of day wrap at midnight?** Here they don't, so 23:00 doesn't precede 01:00. A shift
  from 22:00 to 06:00 has a negative length, and passes "at most an hour" unless a `precedes` rule
  stands beside that one.

## What must always hold
1. A rule never fails on account of an unknown value alone.
2. A rule reported as failed still fails however the unknown fields are corrected.
3. Every failure names the fields that were enough to decide it.
4. Reordering the rules changes no verdict.
5. A rule is undecided only while one of its fields is invalid, and it says which.
6. A record that breaks a rule is never reported as valid.

## Other rules
- Spaces around an entry are ignored, except in free text. Text and choices are compared exactly,
  including their case.
- Spaces around an option are ignored too, so a rule tests for the option `" firm"` as `"firm"`.
- A character that's invisible but isn't a space, such as U+200B, fills a field.
- One comparison can't mix dates with times, since it would take days for seconds. A difference
  of times of day can be used beside moments, and the reverse, since both are seconds.
- A field that's listed twice in a group counts once.
- A field of the record that isn't declared is ignored. If the caller rejects it, it's still reported
  as invalid.
- A field that the caller rejects is unknown even if it's blank.
