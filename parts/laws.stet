// The package's promises, stated on what `check` returns for any rule set and any record.

part of fieldrules

// The fields that a failure names are enough: the rule fails whatever the other fields hold.
pub proof fn named_fields_are_enough(
  rules: RuleSet,
  rule: Text,
  record: Map<Text, Text>,
  rejected: [Text],
  other: Map<Text, Text>,
  other_rejected: [Text],
) {
  require rules.check(record, rejected).verdicts.get(rule) is some(:failed(fields))
    and every name in fields {
      other.get(name) == record.get(name) and not other_rejected.has(name)
    }

  claim rules.check(other, other_rejected).verdicts.get(rule) is some(:failed(_))

  if read_entries(rules.kinds, record, rejected) returns entries
      and read_entries(rules.kinds, other, other_rejected) returns other_entries {
    spec violation = rules.rules[rule].violation
    prove every name: Text {
      if is_ground(violation, entries, name) {
        entry_of(other_entries, name) == entry_of(entries, name)
      }
    } by {
      grounds_match_truth(violation, entries, name)
    }

    grounds_are_enough(violation, entries, other_entries)
  }
}

// However the invalid fields are corrected, a failed rule still fails and a passed one still
// passes.
pub proof fn verdicts_survive_correction(
  rules: RuleSet,
  rule: Text,
  record: Map<Text, Text>,
  rejected: [Text],
  corrected: Map<Text, Text>,
  still_rejected: [Text],
) {
  require every name: Text {
    rules.check(record, rejected).invalid.has(name)
      or (corrected.get(name) == record.get(name) and not still_rejected.has(name))
  }

  spec earlier = rules.check(record, rejected).verdicts.get(rule)
  spec later = rules.check(corrected, still_rejected).verdicts.get(rule)

  claim if earlier is some(:failed(_)) { later is some(:failed(_)) }
  claim if earlier is some(:passed) { later is some(:passed) }

  if earlier is some(:failed(_) | :passed)
      and read_entries(rules.kinds, record, rejected) returns entries
      and read_entries(rules.kinds, corrected, still_rejected) returns corrected_entries {
    spec violation = rules.rules[rule].violation
    prove every name: Text {
      if is_ground(violation, entries, name) {
        entry_of(corrected_entries, name) == entry_of(entries, name)
      }
    } by {
      grounds_match_truth(violation, entries, name)
    }

    grounds_are_enough(violation, entries, corrected_entries)
  }
}

// A failure names at least one field, and none that's invalid. An undecided rule names at least one
// too, and only invalid ones.
pub proof fn only_known_fields_are_blamed(
  rules: RuleSet,
  rule: Text,
  record: Map<Text, Text>,
  rejected: [Text],
) {
  spec report = rules.check(record, rejected)

  claim if report.verdicts.get(rule) is some(:failed(fields)) {
    fields.size > 0 and every name in fields { not report.invalid.has(name) }
  }

  claim if report.verdicts.get(rule) is some(:undecided(fields)) {
    fields.size > 0 and every name in fields { report.invalid.has(name) }
  }

  if report.verdicts.get(rule) is some(:failed(fields) | :undecided(fields))
      and read_entries(rules.kinds, record, rejected) returns entries {
    spec violation = rules.rules[rule].violation
    prove every name in fields {
      (entry_of(entries, name) is :unknown) == (truth_of(violation, entries) is :unknown)
    } by {
      grounds_match_truth(violation, entries, name)
    }

    unknown_has_a_ground(violation, entries)
    failure_has_a_ground(rules.rules[rule], entries)
  }
}

// A report lists an invalid field once, and a verdict names a field once, however many times its
// rule tests that field.
pub proof fn no_field_is_named_twice(
  rules: RuleSet,
  rule: Text,
  record: Map<Text, Text>,
  rejected: [Text],
) {
  spec report = rules.check(record, rejected)

  claim report.invalid.all_distinct(name => name)
  claim if report.verdicts.get(rule) is some(:failed(fields) | :undecided(fields)) {
    fields.all_distinct(name => name)
  }
}

// If one order of the rules is accepted, so is every other.
pub proof fn any_order_is_accepted(
  fields: [(Text, Kind)],
  rules: [(Text, Rule)],
  reordered: [(Text, Rule)],
) {
  require is_permutation(rules, reordered)

  claim (RuleSet.new(fields, rules) succeeds) == (RuleSet.new(fields, reordered) succeeds)

  permutation_distinct(rules, reordered, named => named.0)
}

// Reordering the rules changes no verdict, and none of the fields that a verdict names.
pub proof fn order_changes_nothing(
  fields: [(Text, Kind)],
  rules: [(Text, Rule)],
  reordered: [(Text, Rule)],
  record: Map<Text, Text>,
  rejected: [Text],
  rule: Text,
) {
  require is_permutation(rules, reordered)

  claim if RuleSet.new(fields, rules) returns first
      and RuleSet.new(fields, reordered) returns second {
    first.check(record, rejected).verdicts.get(rule)
      == second.check(record, rejected).verdicts.get(rule)
  }

  if RuleSet.new(fields, rules) returns first and RuleSet.new(fields, reordered) returns second {
    prove identical(first.rules.get(rule), second.rules.get(rule))
  }
}

type Cents = Decimal(2)

// `amount` is generic, so its claim is only proved for the types that it's given. This gives it
// one.
fn amount_in_cents(value: Cents) -> Term {
  claim every entries: Entries {
    quantity_of(result, entries) is :number(n) and n * 100 == value.units * one
  }

  amount(value)
}
