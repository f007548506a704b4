# Notes

## Open questions
- **Does an invalid entry count as present?** SPEC.md doesn't say. Here that's unknown too, because
  clearing a field is one way to correct it. So "exactly one of email and phone", with a good email
  and a mistyped phone, is undecided and not failed.
- **Does a blank field fail a comparison?** Here it doesn't, since a missing date would otherwise
  cause the same cascade as a mistyped one. A separate rule says that the field is required.

## What must always hold
1. A rule never fails on account of an unknown value alone.
2. A rule reported as failed still fails however the unknown fields are corrected.
3. Every failure names the fields that were enough to decide it.
4. Reordering the rules changes no verdict.
5. A rule is undecided only while one of its fields is invalid, and it says which.
6. A record that breaks a rule is never reported as valid.
