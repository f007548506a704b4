// Statements about a record, which are true, false or unknown as in Kleene's logic.

part of fieldrules

pub type Condition =
  | filled(Text)
  | comparison(Comparison)
  | negated(Condition)
  // At least this many of the conditions are true.
  | at_least(Int, List<Condition>)

type Truth = yes | no | unknown

// A condition's truth, and the evaluation of each condition that's directly inside it. Those are
// kept so that the grounds can be found without evaluating anything again.
type Evaluation { truth: Truth, parts: List<Evaluation> = [] }

pub fn filled(name: Str) -> Condition {
  claim every entries: Entries {
    is_decided_by(
      truth_of(result, entries),
      is_true: is_filled(name, entries),
      is_false: is_blank(name, entries),
    )
  }

  :filled(name)
}

pub fn blank(name: Str) -> Condition {
  claim every entries: Entries {
    is_decided_by(
      truth_of(result, entries),
      is_true: is_blank(name, entries),
      is_false: is_filled(name, entries),
    )
  }

  :negated(:filled(name))
}

// True if the relation holds. A blank field with no stand-in makes it false.
pub fn compare(take left: Term, relation: Relation, right: Term) -> Condition {
  claim every entries: Entries {
    outcome = outcome_of(quantity_of(left, entries), relation, quantity_of(right, entries))
    tests_for(truth_of(result, entries), :holds, outcome)
  }

  :comparison(Comparison { summands: left.minus(right).summands, relation })
}

// True if the field, which holds text or a choice, has this value.
pub fn equals(name: Str, value: Str) -> Condition {
  claim every entries: Entries {
    outcome = outcome_of(quantity_in(entries, name), :equal, :text(value, :constant))
    tests_for(truth_of(result, entries), :holds, outcome)
  }

  compare(field(name), :equal, text(value))
}

pub fn all_of(take conditions: List<Condition>) -> Condition {
  claim every entries: Entries {
    is_decided_by(
      truth_of(result, entries),
      is_true: every each in conditions { truth_of(each, entries) is :yes },
      is_false: any each in conditions { truth_of(each, entries) is :no },
    )
  }

  :at_least(conditions.size, conditions)
}

pub fn any_of(take conditions: List<Condition>) -> Condition {
  claim every entries: Entries {
    is_decided_by(
      truth_of(result, entries),
      is_true: any each in conditions { truth_of(each, entries) is :yes },
      is_false: every each in conditions { truth_of(each, entries) is :no },
    )
  }

  :at_least(1, conditions)
}

table opposite(truth: Truth) -> Truth {
  :yes     => :no
  :no      => :yes
  :unknown => :unknown
}

fn Condition.evaluate(self, entries: Entries) -> Evaluation {
  proved require can_evaluate(self, entries)

  claim never panics except ["deep recursion"]
  claim terminates
  claim is_evaluation_of(result, self, entries)

  match self {
    :filled(name) => Evaluation {
      truth: match entry_of(entries, name) {
        :known(_) => :yes
        :blank => :no
        // An invalid entry might be corrected by clearing it, so it can't count as filled.
        :unknown => :unknown
      },
    }
    :comparison(comparison) => Evaluation { truth: comparison.truth(entries) }
    :negated(inner) => {
      part = inner.evaluate(entries)
      Evaluation { truth: opposite(part.truth), parts: [part] }
    }
    :at_least(needed, conditions) => {
      parts = conditions.map(condition => condition.evaluate(entries))
      certain = parts.count(part => part.truth is :yes)
      possible = parts.count(part => part.truth is not :no)
      truth: Truth = if certain >= needed {
        :yes
      } else if possible < needed {
        :no
      } else {
        :unknown
      }

      Evaluation { truth, parts }
    }
  }
}

// Returns the fields that give the condition its truth. If it's true or false, they're enough to
// decide it. If it's unknown, they're the unknown fields that it waits for.
fn Condition.grounds(self, evaluation: Evaluation, entries: Entries) -> List<Text> {
  proved require is_evaluation_of(evaluation, self, entries)

  claim are_grounds(result, self, entries)

  var grounds = Set<Text>()
  @add_grounds(evaluation, entries, edit grounds)
  grounds.keys()
}

fn Condition.add_grounds(self, evaluation: Evaluation, entries: Entries, edit grounds: Set<Text>) {
  proved require is_evaluation_of(evaluation, self, entries)

  claim never panics except ["deep recursion"]
  claim terminates
  claim every name: Text {
    grounds.has(name) == ((old grounds).has(name) or is_ground(self, entries, name))
  }

  match self {
    :filled(name) => grounds.add(name)
    :comparison(comparison) => grounds.extend(comparison.grounds(entries))
    :negated(inner) => inner.add_grounds(evaluation.parts[0], entries, edit grounds)
    :at_least(_, conditions) => {
      for at, condition in conditions {
        part = evaluation.parts[at]
        if part.truth == evaluation.truth { condition.add_grounds(part, entries, edit grounds) }
      }
    }
  }
}
