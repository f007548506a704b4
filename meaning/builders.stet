// What a user means by a term, a comparison or a group. Each builder is proved against these
// definitions, in terms of its arguments alone, so the claims add up for a rule of any shape.

part of fieldrules

// What one side of a comparison comes to. A number is in parts of `one`. A sum that has text in it
// is meaningless, and `RuleSet.new` refuses it.
spec type Quantity = blank | unknown | text(Text, Source) | number(Int) | meaningless

spec fn quantity_of(term: Term, entries: Entries) -> Quantity {
  if has_operand(term.summands, entries, :blank) { return :blank }
  if has_operand(term.summands, entries, :unknown) { return :unknown }
  if are_numbers(term.summands, entries) { return :number(total_of(term.summands, entries)) }
  if term.summands is [only] and only.operand.entry(entries) is :known(:text(value)) {
    return :text(value, only.operand.source(entries))
  }

  :meaningless
}

// Whether the term is one constant, and not a field or a sum.
spec fn is_constant(term: Term) -> Bool {
  term.summands is [only] and only.operand is :constant(_, _) and not only.is_subtracted
}

spec fn are_numbers(summands: [Summand], entries: Entries) -> Bool {
  every summand in summands { summand.operand.entry(entries) is :known(:number(_)) }
}

spec fn quantity_in(entries: Entries, name: Str) -> Quantity {
  match entry_of(entries, name) {
    :blank => :blank
    :unknown => :unknown
    :known(:text(value)) => :text(value, source_of(entries, name))
    :known(:number(value)) => :number(exact(value))
  }
}

spec fn with_source(quantity: Quantity, source: Source) -> Quantity {
  if quantity is :text(value, _) { :text(value, source) } else { quantity }
}

spec fn added(left: Quantity, right: Quantity) -> Quantity {
  match (left, right) {
    (:blank, _) | (_, :blank) => :blank
    (:unknown, _) | (_, :unknown) => :unknown
    (:number(x), :number(y)) => :number(x + y)
    else => :meaningless
  }
}

spec fn subtracted(left: Quantity, right: Quantity) -> Quantity {
  added(left, if right is :number(y) { :number(-y) } else { right })
}

// How a comparison comes out. `RuleSet.new` refuses one whose sides are incomparable.
spec type Outcome = holds | is_broken | has_blank | has_unknown | incomparable

spec fn outcome_of(left: Quantity, relation: Relation, right: Quantity) -> Outcome {
  match (left, right) {
    (:blank, _) | (_, :blank) => :has_blank
    (:unknown, _) | (_, :unknown) => :has_unknown
    (:number(x), :number(y)) => if are_related(x, relation, y) { :holds } else { :is_broken }
    (:text(x, from_x), :text(y, from_y)) if relation is :equal | :not_equal => {
      are_equal = are_equal_by_source_spec(x, from_x, y, from_y)
      if are_equal == (relation is :equal) { :holds } else { :is_broken }
    }
    else => :incomparable
  }
}

// Whether the truth is that of the statement that the outcome is the expected one.
spec fn tests_for(truth: Truth, expected: Outcome, outcome: Outcome) -> Bool {
  match outcome {
    :holds | :is_broken | :has_blank => truth == if outcome == expected { :yes } else { :no }
    :has_unknown => truth is :unknown
    :incomparable => true
  }
}

spec fn are_related(x: Int, relation: Relation, y: Int) -> Bool {
  match relation {
    :less => x < y
    :at_most => x <= y
    :equal => x == y
    :not_equal => x != y
    :at_least => x >= y
    :greater => x > y
  }
}

// Whether a condition is true just when `is_true`, false just when `is_false`, and otherwise
// unknown.
spec fn is_decided_by(truth: Truth, is_true: Bool, is_false: Bool) -> Bool {
  (truth is :yes) == is_true and (truth is :no) == is_false
}

spec fn is_filled(name: Str, entries: Entries) -> Bool { entry_of(entries, name) is :known(_) }

spec fn is_blank(name: Str, entries: Entries) -> Bool { entry_of(entries, name) is :blank }

spec fn has_filled(group: [Text], entries: Entries) -> Bool {
  any name in group { is_filled(name, entries) }
}

spec fn has_blank(group: [Text], entries: Entries) -> Bool {
  any name in group { is_blank(name, entries) }
}

spec fn are_all_filled(group: [Text], entries: Entries) -> Bool {
  every name in group { is_filled(name, entries) }
}

spec fn are_all_blank(group: [Text], entries: Entries) -> Bool {
  every name in group { is_blank(name, entries) }
}

spec fn has_two_filled(group: [Text], entries: Entries) -> Bool {
  any first in group {
    any second in group {
      first != second and is_filled(first, entries) and is_filled(second, entries)
    }
  }
}

spec fn are_all_but_one_blank(group: [Text], entries: Entries) -> Bool {
  every first in group {
    every second in group {
      first == second or is_blank(first, entries) or is_blank(second, entries)
    }
  }
}

// Whether the truth is that of "at least one, or two, of the group's fields are filled".
spec fn counts_the_group(truth: Truth, needed: Int, group: [Text], entries: Entries) -> Bool {
  match needed {
    1 => is_decided_by(truth, has_filled(group, entries), are_all_blank(group, entries))
    2 => is_decided_by(truth, has_two_filled(group, entries), are_all_but_one_blank(group, entries))
    else => true
  }
}
