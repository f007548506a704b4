// The package's promises about verdicts, SPEC.md's among them, stated on what `check` returns for
// any rule set and any record. Where one compares two checks, both are given the same today.

part of fieldrules

// The fields that a failure names are enough: the rule fails whatever the other fields hold.
// Elsewhere `other` is the rule that's given way to, but this one is a label that callers may use.
pub proof fn named_fields_are_enough(
  rules: RuleSet,
  rule: Text,
  record: Map<Text, Text>,
  rejected: [Text],
  today: time.Date?,
  other: Map<Text, Text>,
  other_rejected: [Text],
) {
  require rules.check(record, rejected, today).verdicts.get(rule) is some(:failed(fields))
    and every name in fields {
      other.get(name) == record.get(name) and not other_rejected.has(name)
    }

  claim rules.check(other, other_rejected, today).verdicts.get(rule) is some(:failed(_))

  if read_record(rules.form, record, rejected, today) returns Reading { entries, .. }
      and read_record(rules.form, other, other_rejected, today) returns Reading {
        entries: other_entries,
        ..,
      } {
    known_grounds_are_enough(rules.rules[rule].violation, entries, other_entries)
    if rules.gives_way.get(rule) is some(other_rule) {
      known_grounds_are_enough(rules.rules[other_rule].violation, entries, other_entries)
    }
  }
}

// However the invalid fields are corrected, a failed rule still fails and a passed one still
// passes.
pub proof fn verdicts_survive_correction(
  rules: RuleSet,
  rule: Text,
  record: Map<Text, Text>,
  rejected: [Text],
  today: time.Date?,
  corrected: Map<Text, Text>,
  still_rejected: [Text],
) {
  require every name: Text {
    rules.check(record, rejected, today).invalid.has(name)
      or (corrected.get(name) == record.get(name) and not still_rejected.has(name))
  }

  spec earlier = rules.check(record, rejected, today).verdicts.get(rule)
  spec later = rules.check(corrected, still_rejected, today).verdicts.get(rule)

  claim if earlier is some(:failed(_)) { later is some(:failed(_)) }
  claim if earlier is some(:passed) { later is some(:passed) }

  if earlier is some(:failed(_) | :passed)
      and read_record(rules.form, record, rejected, today) returns Reading { entries, .. }
      and read_record(rules.form, corrected, still_rejected, today) returns Reading {
        entries: corrected_entries,
        ..,
      } {
    known_grounds_are_enough(rules.rules[rule].violation, entries, corrected_entries)
    if rules.gives_way.get(rule) is some(other) {
      known_grounds_are_enough(rules.rules[other].violation, entries, corrected_entries)
    }
  }
}

// A failure names at least one field, and none that's invalid. An undecided rule names at least one
// too, and only invalid ones.
pub proof fn only_known_fields_are_blamed(
  rules: RuleSet,
  rule: Text,
  record: Map<Text, Text>,
  rejected: [Text],
  today: time.Date?,
) {
  spec report = rules.check(record, rejected, today)

  claim if report.verdicts.get(rule) is some(:failed(fields)) {
    fields.size > 0 and every name in fields { not report.invalid.has(name) }
  }

  claim if report.verdicts.get(rule) is some(:undecided(fields)) {
    fields.size > 0 and every name in fields { report.invalid.has(name) }
  }

  if report.verdicts.get(rule) is some(:failed(fields) | :undecided(fields))
      and read_record(rules.form, record, rejected, today) returns Reading { entries, .. } {
    spec violation = rules.rules[rule].violation

    // That of the rule that it gives way to, or else its own again.
    spec other_violation = rules.rules[rules.gives_way.get(rule) else rule].violation
    prove every name in fields {
      (entry_of(entries, name) is :unknown) == (report.verdicts.get(rule) is some(:undecided(_)))
    } by {
      grounds_match_truth(violation, entries, name)
      grounds_match_truth(other_violation, entries, name)
    }

    unknown_has_a_ground(other_violation, entries)
    unknown_has_a_ground(violation, entries)
    failure_has_a_ground(rules.rules[rule], entries)
  }
}

// A report lists an invalid field once, and a verdict names a field once, however many times its
// rule tests that field.
pub proof fn no_field_is_named_twice(
  rules: RuleSet,
  rule: Text,
  record: Map<Text, Text>,
  rejected: [Text],
  today: time.Date?,
) {
  spec report = rules.check(record, rejected, today)

  claim report.invalid.all_distinct(name => name)
  claim if report.verdicts.get(rule) is some(:failed(fields) | :undecided(fields)) {
    fields.all_distinct(name => name)
  }
}

// Reordering the rules changes no verdict, and none of the fields that a verdict names.
pub proof fn order_changes_nothing(
  fields: [(Text, Kind)],
  rules: [(Text, Rule)],
  limits: [(Text, Limits)],
  gives_way: [(Text, Text)],
  reordered: [(Text, Rule)],
  record: Map<Text, Text>,
  rejected: [Text],
  today: time.Date?,
  rule: Text,
) {
  require is_permutation(rules, reordered)

  claim if RuleSet.new(fields, rules, limits, gives_way) returns first
      and RuleSet.new(fields, reordered, limits, gives_way) returns second {
    first.check(record, rejected, today).verdicts.get(rule)
      == second.check(record, rejected, today).verdicts.get(rule)
  }

  if RuleSet.new(fields, rules, limits, gives_way) returns first
      and RuleSet.new(fields, reordered, limits, gives_way) returns second {
    // Both hold the same rule under this name, and its verdict depends on no other but the one that
    // it gives way to.
    prove identical(first.rules.get(rule), second.rules.get(rule))
    prove first.gives_way.get(rule) == second.gives_way.get(rule)
    if first.gives_way.get(rule) is some(other) {
      prove identical(first.rules.get(other), second.rules.get(other))
    }
  }
}
