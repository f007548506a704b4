// The lemmas that the laws rest on.

part of fieldrules

// A condition that's true or false stays so in any record that agrees on its grounds.
proof fn grounds_are_enough(condition: Condition, entries: Entries, other: Entries) {
  require truth_of(condition, entries) is not :unknown
  require every name: Text {
    if is_ground(condition, entries, name) { entry_of(other, name) == entry_of(entries, name) }
  }

  claim truth_of(condition, other) == truth_of(condition, entries)

  match condition {
    :filled(name) => { prove is_ground(condition, entries, name) }
    :comparison(comparison) => {
      prove every summand in comparison.summands {
        if summand.operand is :field(name) { uses_field(comparison, name) }
      }
    }
    :negated(inner) => grounds_are_enough(inner, entries, other)
    :at_least(_, conditions) => {
      spec truth = truth_of(condition, entries)
      prove every each in conditions {
        if truth_of(each, entries) == truth { truth_of(each, other) == truth }
      } by {
        if truth_of(each, entries) == truth { grounds_are_enough(each, entries, other) }
      }
    }
  }
}

// The grounds of a decided condition are all known, and those of an undecided one are all unknown.
proof fn grounds_match_truth(condition: Condition, entries: Entries, name: Text) {
  claim if is_ground(condition, entries, name) {
    (entry_of(entries, name) is :unknown) == (truth_of(condition, entries) is :unknown)
  }

  match condition {
    :filled(_) | :comparison(_) => {}
    :negated(inner) => grounds_match_truth(inner, entries, name)
    :at_least(_, conditions) => {
      prove every each in conditions {
        if is_ground(each, entries, name) {
          (entry_of(entries, name) is :unknown) == (truth_of(each, entries) is :unknown)
        }
      } by {
        grounds_match_truth(each, entries, name)
      }
    }
  }
}

proof fn unknown_has_a_ground(condition: Condition, entries: Entries) {
  claim if truth_of(condition, entries) is :unknown {
    any name: Text { is_ground(condition, entries, name) }
  }

  match condition {
    :filled(name) => { prove is_ground(condition, entries, name) }
    :comparison(_) => {}
    :negated(inner) => unknown_has_a_ground(inner, entries)
    :at_least(_, conditions) => {
      prove every each in conditions {
        if truth_of(each, entries) is :unknown {
          any name: Text { is_ground(each, entries, name) }
        }
      } by {
        unknown_has_a_ground(each, entries)
      }
    }
  }
}

// A failure with no grounds would be a failure in every record.
proof fn failure_has_a_ground(rule: Rule, entries: Entries) {
  require not always_fails(rule)

  claim if truth_of(rule.violation, entries) is :yes {
    any name: Text { is_ground(rule.violation, entries, name) }
  }

  if truth_of(rule.violation, entries) is :yes
      and not any name: Text { is_ground(rule.violation, entries, name) } {
    prove every other: Entries { truth_of(rule.violation, other) is :yes } by {
      grounds_are_enough(rule.violation, entries, other)
    }
  }
}
