// Which declarations make sense. The search for mistakes is proved against these definitions.

part of fieldrules

// Whether the map has the kind of each declared field, and nothing else.
spec fn are_kinds_of(kinds: Map<Text, Kind>, fields: [(Text, Kind)]) -> Bool {
  (every (name, kind) in fields { kinds.get(name) == kind }) and every name, _ in kinds {
    any (declared, _) in fields { declared == name }
  }
}

spec fn is_acceptable(rule: Rule, kinds: Map<Text, Kind>) -> Bool {
  is_well_formed(rule.violation, kinds) and not always_fails(rule)
}

spec fn is_well_formed(condition: Condition, kinds: Map<Text, Kind>) -> Bool {
  match condition {
    :filled(name) => kinds.has(name)
    :comparison(comparison) =>
      is_comparable(comparison, kinds) and has_fit_stand_ins(comparison, kinds)
    :negated(inner) => is_well_formed(inner, kinds)
    :at_least(_, conditions) => every each in conditions { is_well_formed(each, kinds) }
  }
}

spec fn is_comparable(comparison: Comparison, kinds: Map<Text, Kind>) -> Bool {
  summands = comparison.summands
  if any summand in summands { scale_of(summand.operand, kinds) is none } { return false }
  if has_scale(summands, kinds, :text) { return is_test_of_text(comparison, kinds) }

  counts_days = has_scale(summands, kinds, :date)
  counts_seconds = has_scale(summands, kinds, :time_of_day) or has_scale(summands, kinds, :moment)
  not (counts_days and counts_seconds)
    and balance_of(summands, kinds, :date) == 0
    and balance_of(summands, kinds, :time_of_day) == 0
    and balance_of(summands, kinds, :moment) == 0
}

// Whether it tests one text for being, or not being, another that it could be.
spec fn is_test_of_text(comparison: Comparison, kinds: Map<Text, Kind>) -> Bool {
  comparison.relation is :equal | :not_equal
    and comparison.summands is [left, right]
    and left.is_subtracted != right.is_subtracted
    and scale_of(left.operand, kinds) is some(:text)
    and scale_of(right.operand, kinds) is some(:text)
    and can_hold(left.operand, right.operand, kinds)
    and can_hold(right.operand, left.operand, kinds)
}

// If the first is a field and the second is a text, whether entering that text gives that value.
spec fn can_hold(first: Operand, second: Operand, kinds: Map<Text, Kind>) -> Bool {
  if first is :field(name, _)
      and second is :constant(:text(value), _)
      and kinds.get(name) is some(kind) {
    return kind.read(value) == :known(:text(value))
  }

  true
}

spec fn has_fit_stand_ins(comparison: Comparison, kinds: Map<Text, Kind>) -> Bool {
  every summand in comparison.summands {
    if summand.operand is :field(name, stand_in) { is_fit_stand_in(stand_in, name, kinds) }
  }
}

// A stand-in has to measure what its field does, and if it's text, the field must be able to hold
// it.
spec fn is_fit_stand_in(stand_in: StandIn, name: Text, kinds: Map<Text, Kind>) -> Bool {
  :constant(value, scale) = stand_in else return stand_in is :absent
  scale_of(:field(name, :absent), kinds) == scale
    and can_hold(:field(name, :absent), :constant(value, scale), kinds)
}

// This is none for a field that isn't declared.
spec fn scale_of(operand: Operand, kinds: Map<Text, Kind>) -> Scale? {
  match operand {
    :constant(_, scale) => scale
    :field(name, _) => match try kinds.get(name) {
      :text | :choice(_) => :text
      :integer | :decimal(_) => :number
      :date => :date
      :time_of_day => :time_of_day
      :moment => :moment
    }
  }
}

spec fn has_scale(summands: [Summand], kinds: Map<Text, Kind>, scale: Scale) -> Bool {
  any summand in summands { scale_of(summand.operand, kinds) == scale }
}

// How many more values of this scale are added than subtracted.
spec fn balance_of(summands: [Summand], kinds: Map<Text, Kind>, scale: Scale) -> Int {
  summands.sum(summand => weight_of(summand, kinds, scale))
}

spec fn weight_of(summand: Summand, kinds: Map<Text, Kind>, scale: Scale) -> Int {
  if scale_of(summand.operand, kinds) != scale { 0 } else if summand.is_subtracted { -1 } else { 1 }
}

spec fn fits_its_scale(operand: Operand) -> Bool {
  match operand {
    :constant(value, scale) | :field(_, :constant(value, scale)) =>
      (value is :text(_)) == (scale is :text)
    :field(_, _) => true
  }
}

// Whether each field that's known holds text or a number, as its kind says.
spec fn fit_their_kinds(entries: Entries, kinds: Map<Text, Kind>) -> Bool {
  every name, kind in kinds {
    if entry_of(entries, name) is :known(value) {
      (value is :text(_)) == (kind is :text | :choice(_))
    }
  }
}

// Whether evaluating the condition would never have to add up text.
spec fn can_evaluate(condition: Condition, entries: Entries) -> Bool {
  match condition {
    :filled(_) => true
    :comparison(comparison) => can_compute(comparison, entries)
    :negated(inner) => can_evaluate(inner, entries)
    :at_least(_, conditions) => every each in conditions { can_evaluate(each, entries) }
  }
}

spec fn can_compute(comparison: Comparison, entries: Entries) -> Bool {
  has_operand(comparison.summands, entries, :blank)
    or has_operand(comparison.summands, entries, :unknown)
    or are_numbers(comparison.summands, entries)
    or (comparison.summands is [left, right]
      and left.operand.entry(entries) is :known(:text(_))
      and right.operand.entry(entries) is :known(:text(_)))
}
