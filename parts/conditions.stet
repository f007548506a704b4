// Statements about a record, which are true, false or unknown as in Kleene's logic.

part of fieldrules

pub type Condition =
  | filled(Text)
  | comparison(Comparison)
  | negated(Condition)
  // At least this many of the conditions are true.
  | at_least(Int, List<Condition>)

type Truth = yes | no | unknown

pub fn filled(name: Str) -> Condition {
  claim every entries: Entries {
    is_decided_by(
      truth_of(result, entries),
      is_true: is_filled(name, entries),
      is_false: is_blank(name, entries),
    )
  }

  :filled(name)
}

pub fn blank(name: Str) -> Condition {
  claim every entries: Entries {
    is_decided_by(
      truth_of(result, entries),
      is_true: is_blank(name, entries),
      is_false: is_filled(name, entries),
    )
  }

  :negated(:filled(name))
}

// True if all of its fields are filled and the relation holds. A blank field makes it false.
pub fn compare(take left: Term, relation: Relation, right: Term) -> Condition {
  claim every entries: Entries {
    outcome = outcome_of(quantity_of(left, entries), relation, quantity_of(right, entries))
    tests_for(truth_of(result, entries), :holds, outcome)
  }

  :comparison(Comparison { summands: left.minus(right).summands, relation })
}

// True if the field, which holds text or a choice, has this value.
pub fn equals(name: Str, value: Str) -> Condition {
  claim every entries: Entries {
    outcome = outcome_of(quantity_in(entry_of(entries, name)), :equal, :text(value))
    tests_for(truth_of(result, entries), :holds, outcome)
  }

  compare(field(name), :equal, text(value))
}

pub fn all_of(take conditions: List<Condition>) -> Condition {
  claim every entries: Entries {
    is_decided_by(
      truth_of(result, entries),
      is_true: every each in conditions { truth_of(each, entries) is :yes },
      is_false: any each in conditions { truth_of(each, entries) is :no },
    )
  }

  :at_least(conditions.size, conditions)
}

pub fn any_of(take conditions: List<Condition>) -> Condition {
  claim every entries: Entries {
    is_decided_by(
      truth_of(result, entries),
      is_true: any each in conditions { truth_of(each, entries) is :yes },
      is_false: every each in conditions { truth_of(each, entries) is :no },
    )
  }

  :at_least(1, conditions)
}

table opposite(truth: Truth) -> Truth {
  :yes     => :no
  :no      => :yes
  :unknown => :unknown
}

fn Condition.truth(self, entries: Entries) -> Truth {
  proved require can_evaluate(self, entries)

  claim never panics except ["deep recursion"]
  claim terminates
  claim result == truth_of(self, entries)

  match self {
    :filled(name) => match entry_of(entries, name) {
      :known(_) => :yes
      :blank => :no
      // An invalid entry might be corrected by clearing it, so it can't count as filled.
      :unknown => :unknown
    }
    :comparison(comparison) => comparison.truth(entries)
    :negated(inner) => opposite(inner.truth(entries))
    :at_least(needed, conditions) => {
      var certain = 0, possible = 0
      for condition in conditions {
        truth = condition.truth(entries)
        if truth is :yes { certain += 1 }
        if truth is not :no { possible += 1 }
      }

      if certain >= needed { :yes } else if possible < needed { :no } else { :unknown }
    }
  }
}

// Returns the fields that give the condition its truth, perhaps with repeats. If it's true or
// false, they're enough to decide it. If it's unknown, they're the unknown fields that it waits
// for.
fn Condition.grounds(self, entries: Entries) -> List<Text> {
  proved require can_evaluate(self, entries)

  claim never panics except ["deep recursion"]
  claim terminates
  claim every name: Text { result.has(name) == is_ground(self, entries, name) }

  match self {
    :filled(name) => [name]
    :comparison(comparison) => comparison.grounds(entries)
    :negated(inner) => inner.grounds(entries)
    :at_least(_, conditions) => {
      truth = @truth(entries)
      conditions.flat_map(condition => {
        if condition.truth(entries) == truth { condition.grounds(entries) } else { [] }
      })
    }
  }
}
