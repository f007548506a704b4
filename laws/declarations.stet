// The package's promises about what can be declared, and what its builders mean.

part of fieldrules

// If one order of the rules is accepted, so is every other.
pub proof fn any_order_is_accepted(
  fields: [(Text, Kind)],
  rules: [(Text, Rule)],
  limits: [(Text, Limits)],
  gives_way: [(Text, Text)],
  reordered: [(Text, Rule)],
) {
  require is_permutation(rules, reordered)

  claim (RuleSet.new(fields, rules, limits, gives_way) succeeds)
    == (RuleSet.new(fields, reordered, limits, gives_way) succeeds)

  // Each rule is judged alone. All that they share is that no two may have the same name.
  permutation_distinct(rules, reordered, named => named.0)
}

// A stand-in is accepted just when it's one constant, and the field could be compared with it for
// equality. The rule that has it here compares the field with itself, so nothing else is at fault.
pub proof fn a_stand_in_is_accepted_as_an_equality_is(form: Form, name: Text, stand_in: Term) {
  spec with_stand_in = Rule.compare(field_or(name, stand_in), :equal, field(name))
  spec equality = Rule.compare(field(name), :equal, stand_in)

  claim is_acceptable(with_stand_in, form)
    == (is_constant(stand_in) and is_acceptable(equality, form))

  spec entries: Entries = Map()
  prove truth_of(with_stand_in.violation, entries) is :no
  prove not always_fails(with_stand_in)
  if with_stand_in.violation is :comparison(comparison) {
    prove comparison.summands is [left, right]
      and left.operand == :field(name, stand_in.as_stand_in())
      and right.operand == :field(name, :absent)
      and not left.is_subtracted
      and right.is_subtracted
      and comparison.relation is :not_equal
    prove is_comparable(comparison, form) == form.has(name)
    prove has_fit_stand_ins(comparison, form) == is_fit_stand_in(stand_in.as_stand_in(), name, form)
  }

  if is_constant(stand_in) and equality.violation is :comparison(comparison) {
    prove comparison.summands is [left, right]
      and left.operand == :field(name, :absent)
      and right.operand == stand_in.summands[0].operand
      and not left.is_subtracted
      and right.is_subtracted
      and comparison.relation is :not_equal
    prove truth_of(equality.violation, entries) is :no
    prove not always_fails(equality)
    prove has_fit_stand_ins(comparison, form)
    prove is_comparable(comparison, form) == is_fit_stand_in(stand_in.as_stand_in(), name, form)
  }
}

// The builders' claims say nothing of sides that are incomparable. No accepted comparison has
// those.
pub proof fn accepted_sides_are_comparable(
  left: Term,
  relation: Relation,
  right: Term,
  form: Form,
  record: Map<Text, Text>,
  rejected: [Text],
  today: time.Date?,
) {
  require is_well_formed(compare(left, relation, right), form)
    or is_well_formed(Rule.compare(left, relation, right).violation, form)

  spec entries = read_record(form, record, rejected, today).entries

  claim outcome_of(quantity_of(left, entries), relation, quantity_of(right, entries))
    is not :incomparable

  spec difference = left.minus(right)
  spec tested = if is_well_formed(compare(left, relation, right), form) {
    relation
  } else {
    complement(relation)
  }

  spec comparison = Comparison { summands: difference.summands, relation: tested }
  prove is_comparable(comparison, form)
  well_formed_can_be_evaluated(:comparison(comparison), form, entries)
  prove quantity_of(difference, entries)
    == subtracted(quantity_of(left, entries), quantity_of(right, entries))
  if quantity_of(difference, entries) is :meaningless {
    // There's text in it, and the only such comparison that's accepted has one text on each side.
    prove difference.summands.size == 2 and left.summands.size == 1 and right.summands.size == 1
    prove difference.summands[0].operand == left.summands[0].operand
      and difference.summands[1].operand == right.summands[0].operand

    // So both sides come to text, which can be compared for equality.
    prove quantity_of(left, entries) is :text(_, _) and quantity_of(right, entries) is :text(_, _)
  }
}

type Cents = Decimal(2)

// `amount` is generic, so its claim is only proved for the types that it's given. This gives it
// one.
fn amount_in_cents(value: Cents) -> Term {
  claim every entries: Entries {
    quantity_of(result, entries) is :number(n) and n * 100 == value.units * one
  }

  amount(value)
}

// `Limit.amount` is generic, so its claim is only proved for the types that it's given. This gives
// it one.
fn limit_in_cents(value: Cents) -> Limit {
  claim bound_of(result, none) is some(bound) and bound * 100 == value.units * one

  Limit.amount(value)
}
