// The package's promises about giving way, stated on what's declared and what `check` returns.

part of fieldrules

// A rule passes when the one that it gives way to fails, so the two never both fail.
pub proof fn a_rule_gives_way_to_a_failure(
  fields: [(Text, Kind)],
  rules: [(Text, Rule)],
  limits: [(Text, Limits)],
  gives_way: [(Text, Text)],
  record: Map<Text, Text>,
  rejected: [Text],
  today: time.Date?,
  rule: Text,
  other: Text,
) {
  require gives_way.has((rule, other))

  claim if RuleSet.new(fields, rules, limits, gives_way) returns accepted {
    verdicts = accepted.check(record, rejected, today).verdicts
    if verdicts.get(other) is some(:failed(_)) { verdicts.get(rule) is some(:passed) }
  }
}

// Giving way never changes whether a record is valid, which fields are invalid, or why.
pub proof fn giving_way_never_changes_validity(
  fields: [(Text, Kind)],
  rules: [(Text, Rule)],
  limits: [(Text, Limits)],
  gives_way: [(Text, Text)],
  record: Map<Text, Text>,
  rejected: [Text],
  today: time.Date?,
) {
  claim if RuleSet.new(fields, rules, limits, gives_way) returns accepted
      and RuleSet.new(fields, rules, limits, []) returns plain {
    report = accepted.check(record, rejected, today)
    usual = plain.check(record, rejected, today)
    report.is_valid() == usual.is_valid()
      and report.invalid == usual.invalid
      and identical(report.reasons, usual.reasons)
  }

  valid_means_every_rule_is_kept(fields, rules, limits, gives_way, record, rejected, today)
  valid_means_every_rule_is_kept(fields, rules, limits, [], record, rejected, today)
}

// A rule that gives way to none keeps its verdict, and the fields that it names. One that gives way
// keeps as much of its verdict as it can.
pub proof fn other_verdicts_are_kept(
  fields: [(Text, Kind)],
  rules: [(Text, Rule)],
  limits: [(Text, Limits)],
  gives_way: [(Text, Text)],
  record: Map<Text, Text>,
  rejected: [Text],
  today: time.Date?,
  rule: Text,
  other: Text,
) {
  claim if (every (giving, _) in gives_way { giving != rule })
      and RuleSet.new(fields, rules, limits, gives_way) returns accepted
      and RuleSet.new(fields, rules, limits, []) returns plain {
    accepted.check(record, rejected, today).verdicts.get(rule)
      == plain.check(record, rejected, today).verdicts.get(rule)
  }

  claim if gives_way.has((rule, other))
      and RuleSet.new(fields, rules, limits, gives_way) returns accepted
      and RuleSet.new(fields, rules, limits, []) returns plain {
    verdicts = accepted.check(record, rejected, today).verdicts
    usual = plain.check(record, rejected, today).verdicts.get(rule)
    match (usual, verdicts.get(other)) {
      (_, some(:failed(_))) => verdicts.get(rule) is some(:passed)
      (some(:failed(_)), some(:undecided(_))) =>
        verdicts.get(rule) is some(verdict) and are_alike(verdict, verdicts[other])
      (some(:failed(own)), _) => verdicts.get(rule) is some(:failed(named))
        and every name in own { named.has(name) }
      else => verdicts.get(rule) == usual
    }
  }

  if RuleSet.new(fields, rules, limits, gives_way) returns accepted
      and RuleSet.new(fields, rules, limits, []) returns plain {
    prove identical(accepted.rules.get(rule), plain.rules.get(rule))
    prove plain.gives_way.get(rule) is none

    // Chains are refused, so the other rule gets the verdict that it would on its own.
    if gives_way.has((rule, other)) {
      prove accepted.gives_way.get(rule) == other and accepted.gives_way.get(other) is none
    }
  }
}
