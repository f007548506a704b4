// The rules that a user can declare, and how one gets its verdict.

part of fieldrules

// Every rule is held as the condition that breaks it, so it fails if that's true, and passes if
// that's false.
pub type Rule { violation: Condition }

pub type Verdict =
  | passed
  // These fields, as they stand, break the rule whatever the others hold.
  | failed(fields: List<Text>)
  // The rule waits for one or more of these invalid fields to be corrected.
  | undecided(fields: List<Text>)

// Whether a rule is broken, and the fields that make it so. Unlike a verdict, it has those even if
// the rule passes, since a rule that gives way to it then names them.
type Finding { is_broken: Truth, grounds: List<Text> }

// The condition must not be true.
pub fn Rule.excluding(take condition: Condition) -> Rule {
  claim identical(result.violation, condition)

  Rule { violation: condition }
}

// The relation must hold, unless one of its fields is blank and has no stand-in. To insist on a
// field, use `required`.
pub fn Rule.compare(take left: Term, relation: Relation, right: Term) -> Rule {
  claim every entries: Entries {
    outcome = outcome_of(quantity_of(left, entries), relation, quantity_of(right, entries))
    tests_for(truth_of(result.violation, entries), :is_broken, outcome)
  }

  Rule.excluding(compare(left, complement(relation), right))
}

// The first must be strictly before the second, unless one is blank.
pub fn Rule.precedes(first: Str, second: Str) -> Rule {
  claim every entries: Entries {
    outcome = outcome_of(quantity_in(entries, first), :less, quantity_in(entries, second))
    tests_for(truth_of(result.violation, entries), :is_broken, outcome)
  }

  Rule.compare(field(first), :less, field(second))
}

pub fn Rule.required(name: Str) -> Rule {
  claim every entries: Entries {
    is_decided_by(
      truth_of(result.violation, entries),
      is_true: is_blank(name, entries),
      is_false: is_filled(name, entries),
    )
  }

  Rule.excluding(blank(name))
}

pub fn Rule.forbidden(name: Str) -> Rule {
  claim every entries: Entries {
    is_decided_by(
      truth_of(result.violation, entries),
      is_true: is_filled(name, entries),
      is_false: is_blank(name, entries),
    )
  }

  Rule.excluding(filled(name))
}

pub fn Rule.at_least_one(group: [Text]) -> Rule {
  claim every entries: Entries {
    is_decided_by(
      truth_of(result.violation, entries),
      is_true: are_all_blank(group, entries),
      is_false: has_filled(group, entries),
    )
  }

  Rule.excluding(:negated(filled_count(1, group)))
}

pub fn Rule.at_most_one(group: [Text]) -> Rule {
  claim every entries: Entries {
    is_decided_by(
      truth_of(result.violation, entries),
      is_true: has_two_filled(group, entries),
      is_false: are_all_but_one_blank(group, entries),
    )
  }

  Rule.excluding(filled_count(2, group))
}

pub fn Rule.exactly_one(group: [Text]) -> Rule {
  claim every entries: Entries {
    is_decided_by(
      truth_of(result.violation, entries),
      is_true: are_all_blank(group, entries) or has_two_filled(group, entries),
      is_false: has_filled(group, entries) and are_all_but_one_blank(group, entries),
    )
  }

  Rule.excluding(any_of([:negated(filled_count(1, group)), filled_count(2, group)]))
}

pub fn Rule.all_or_none(group: [Text]) -> Rule {
  claim every entries: Entries {
    is_decided_by(
      truth_of(result.violation, entries),
      is_true: has_filled(group, entries) and has_blank(group, entries),
      is_false: are_all_filled(group, entries) or are_all_blank(group, entries),
    )
  }

  Rule.excluding(all_of([any_of(group.map(filled)), any_of(group.map(blank))]))
}

// Applies the rule only if the condition is true. Otherwise it passes.
pub fn Rule.when(take self, take condition: Condition) -> Rule {
  claim every entries: Entries {
    is_decided_by(
      truth_of(result.violation, entries),
      is_true: truth_of(condition, entries) is :yes and truth_of(@violation, entries) is :yes,
      is_false: truth_of(condition, entries) is :no or truth_of(@violation, entries) is :no,
    )
  }

  Rule.excluding(all_of([condition, @violation]))
}

// A field that's listed twice counts once, or it would conflict with itself.
fn filled_count(needed: Int, group: [Text]) -> Condition {
  claim every entries: Entries {
    counts_the_group(truth_of(result, entries), needed, group, entries)
  }

  names = without_repeats(group)
  condition: Condition = :at_least(needed, names.map(filled))
  prove every entries: Entries {
    counts_the_group(truth_of(condition, entries), needed, group, entries)
  } by {
    counting_a_group(condition, needed, names, group, entries)
  }

  condition
}

// This doesn't go through `finding`, so that a rule that passes is spared the search for its
// fields.
fn Rule.verdict(self, entries: Entries) -> Verdict {
  proved require can_evaluate(@violation, entries)

  claim never panics except ["deep recursion"]
  claim terminates
  claim is_verdict_of(result, self, entries)

  evaluation = @violation.evaluate(entries)
  match evaluation.truth {
    :no => :passed
    :yes => :failed(@violation.grounds(evaluation, entries))
    :unknown => :undecided(@violation.grounds(evaluation, entries))
  }
}

fn Rule.finding(self, entries: Entries) -> Finding {
  proved require can_evaluate(@violation, entries)

  claim never panics except ["deep recursion"]
  claim terminates
  claim result.is_broken == truth_of(@violation, entries)
  claim are_grounds(result.grounds, @violation, entries)

  evaluation = @violation.evaluate(entries)
  Finding { is_broken: evaluation.truth, grounds: @violation.grounds(evaluation, entries) }
}

fn without_repeats(names: [Text]) -> List<Text> {
  claim result.all_distinct(name => name)
  claim every name: Text { result.has(name) == names.has(name) }

  Set.of(names).keys()
}
