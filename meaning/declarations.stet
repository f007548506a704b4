// Which declarations make sense. The search for mistakes is proved against these definitions.

part of fieldrules

// Whether the map has the kind of each declared field, and nothing else.
spec fn is_form_of(form: Form, fields: [(Text, Kind)]) -> Bool {
  (every (name, kind) in fields { form.get(name)?.kind == kind }) and every name, _ in form {
    any (declared, _) in fields { declared == name }
  }
}

// Whether each field has the limits that it was given, or none if it was given none.
spec fn has_limits(form: Form, limits: [(Text, Limits)]) -> Bool {
  (every (name, given) in limits { form.get(name)?.limits == given })
    and every name, declared in form {
      declared.limits == Limits {} or limits.has((name, declared.limits))
    }
}

spec fn are_fit_limits(limits: Limits, kind: Kind) -> Bool {
  (if limits.least is some(least) { is_fit_limit(least, kind, shortest: 0) })
    and (if limits.most is some(most) { is_fit_limit(most, kind, shortest: 1) })
    and (if limits.least is some(least) and limits.most is some(most) {
      not are_reversed(least, most)
    })
}

spec fn is_fit_limit(limit: Limit, kind: Kind, shortest: Int) -> Bool {
  match kind {
    :text => limit is :length(count) and count >= shortest
    :choice(_) => false
    :integer | :decimal(_) => limit is :number(_) | :decimal(_, _)
    :date => limit is :date(_) | :days_from_today(_)
    :time_of_day => limit is :time_of_day(_)
    :moment => limit is :moment(_)
  }
}

// Whether the least is above the most, where neither counts from today or both do.
spec fn are_reversed(least: Limit, most: Limit) -> Bool {
  if least is :days_from_today(first) and most is :days_from_today(last) { return first > last }
  bound_of(least, none) is some(low) and bound_of(most, none) is some(high) and low > high
}

// Whether the map has each of the declared rules, and nothing else.
spec fn has_rules(named_rules: Map<Text, Rule>, rules: [(Text, Rule)]) -> Bool {
  (every (name, rule) in rules { identical(named_rules.get(name), some(rule)) })
    and every name, _ in named_rules {
      any (declared, _) in rules { declared == name }
    }
}

// Whether each pair names two declared rules, no rule gives way twice, and none that's given way to
// gives way. So none gives way to itself.
spec fn can_give_way(pairs: [(Text, Text)], rules: [(Text, Rule)]) -> Bool {
  pairs.all_distinct(pair => pair.0) and every (name, other) in pairs {
    (any (declared, _) in rules { declared == name })
      and (any (declared, _) in rules { declared == other })
      and every (giving, _) in pairs { giving != other }
  }
}

// Whether the map has each of the pairs, and nothing else.
spec fn has_pairs(gives_way: GivingWay, pairs: [(Text, Text)]) -> Bool {
  (every (name, other) in pairs { gives_way.get(name) == other })
    and every name, other in gives_way { pairs.has((name, other)) }
}

spec fn is_acceptable(rule: Rule, form: Form) -> Bool {
  is_well_formed(rule.violation, form) and not always_fails(rule)
}

spec fn is_well_formed(condition: Condition, form: Form) -> Bool {
  match condition {
    :filled(name) => form.has(name)
    :comparison(comparison) =>
      is_comparable(comparison, form) and has_fit_stand_ins(comparison, form)
    :negated(inner) => is_well_formed(inner, form)
    :at_least(_, conditions) => every each in conditions { is_well_formed(each, form) }
  }
}

spec fn is_comparable(comparison: Comparison, form: Form) -> Bool {
  summands = comparison.summands
  if any summand in summands { scale_of(summand.operand, form) is none } { return false }
  if has_scale(summands, form, :text) { return is_test_of_text(comparison, form) }

  counts_days = has_scale(summands, form, :date)
  counts_seconds = has_scale(summands, form, :time_of_day) or has_scale(summands, form, :moment)
  not (counts_days and counts_seconds)
    and balance_of(summands, form, :date) == 0
    and balance_of(summands, form, :time_of_day) == 0
    and balance_of(summands, form, :moment) == 0
}

// Whether it tests one text for being, or not being, another that it could be.
spec fn is_test_of_text(comparison: Comparison, form: Form) -> Bool {
  comparison.relation is :equal | :not_equal
    and comparison.summands is [left, right]
    and left.is_subtracted != right.is_subtracted
    and scale_of(left.operand, form) is some(:text)
    and scale_of(right.operand, form) is some(:text)
    and can_hold(left.operand, right.operand, form)
    and can_hold(right.operand, left.operand, form)
}

// If the first is a field and the second is a text, whether entering that text is valid and gives
// that value.
spec fn can_hold(first: Operand, second: Operand, form: Form) -> Bool {
  if first is :field(name, _)
      and second is :constant(:text(value), _)
      and form.get(name) is some(declared) {
    return declared.kind.read_spec(value) == :known(:text(value))
      and is_within(:text(value), declared.limits, none)
  }

  true
}

spec fn has_fit_stand_ins(comparison: Comparison, form: Form) -> Bool {
  every summand in comparison.summands {
    if summand.operand is :field(name, stand_in) { is_fit_stand_in(stand_in, name, form) }
  }
}

// A stand-in has to measure what its field does, and if it's text, the field must be able to hold
// it.
spec fn is_fit_stand_in(stand_in: StandIn, name: Text, form: Form) -> Bool {
  :constant(value, scale) = stand_in else return stand_in is :absent
  scale_of(:field(name, :absent), form) == scale
    and can_hold(:field(name, :absent), :constant(value, scale), form)
}

// This is none for a field that isn't declared.
spec fn scale_of(operand: Operand, form: Form) -> Scale? {
  match operand {
    :constant(_, scale) => scale
    :field(name, _) => match (try form.get(name)).kind {
      :text | :choice(_) => :text
      :integer | :decimal(_) => :number
      :date => :date
      :time_of_day => :time_of_day
      :moment => :moment
    }
  }
}

spec fn has_scale(summands: [Summand], form: Form, scale: Scale) -> Bool {
  any summand in summands { scale_of(summand.operand, form) == scale }
}

// How many more values of this scale are added than subtracted.
spec fn balance_of(summands: [Summand], form: Form, scale: Scale) -> Int {
  summands.sum(summand => weight_of(summand, form, scale))
}

spec fn weight_of(summand: Summand, form: Form, scale: Scale) -> Int {
  if scale_of(summand.operand, form) != scale { 0 } else if summand.is_subtracted { -1 } else { 1 }
}

spec fn fits_its_scale(operand: Operand) -> Bool {
  match operand {
    :constant(value, scale) | :field(_, :constant(value, scale)) =>
      (value is :text(_)) == (scale is :text)
    :field(_, _) => true
  }
}

// Whether evaluating the condition would never have to add up text.
spec fn can_evaluate(condition: Condition, entries: Entries) -> Bool {
  match condition {
    :filled(_) => true
    :comparison(comparison) => can_compute(comparison, entries)
    :negated(inner) => can_evaluate(inner, entries)
    :at_least(_, conditions) => every each in conditions { can_evaluate(each, entries) }
  }
}

spec fn can_compute(comparison: Comparison, entries: Entries) -> Bool {
  has_operand(comparison.summands, entries, :blank)
    or has_operand(comparison.summands, entries, :unknown)
    or are_numbers(comparison.summands, entries)
    or (comparison.summands is [left, right]
      and left.operand.entry(entries) is :known(:text(_))
      and right.operand.entry(entries) is :known(:text(_)))
}
