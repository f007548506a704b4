// The package's promises, stated on what `check` returns for any rule set and any record. Where
// one compares two checks, both are given the same today.

part of fieldrules

// The fields that a failure names are enough: the rule fails whatever the other fields hold.
pub proof fn named_fields_are_enough(
  rules: RuleSet,
  rule: Text,
  record: Map<Text, Text>,
  rejected: [Text],
  today: time.Date?,
  other: Map<Text, Text>,
  other_rejected: [Text],
) {
  require rules.check(record, rejected, today).verdicts.get(rule) is some(:failed(fields))
    and every name in fields {
      other.get(name) == record.get(name) and not other_rejected.has(name)
    }

  claim rules.check(other, other_rejected, today).verdicts.get(rule) is some(:failed(_))

  if read_record(rules.form, record, rejected, today) returns Reading { entries, .. }
      and read_record(rules.form, other, other_rejected, today) returns Reading {
        entries: other_entries,
        ..,
      } {
    known_grounds_are_enough(rules.rules[rule].violation, entries, other_entries)
    if rules.gives_way.get(rule) is some(first) {
      known_grounds_are_enough(rules.rules[first].violation, entries, other_entries)
    }
  }
}

// However the invalid fields are corrected, a failed rule still fails and a passed one still
// passes.
pub proof fn verdicts_survive_correction(
  rules: RuleSet,
  rule: Text,
  record: Map<Text, Text>,
  rejected: [Text],
  today: time.Date?,
  corrected: Map<Text, Text>,
  still_rejected: [Text],
) {
  require every name: Text {
    rules.check(record, rejected, today).invalid.has(name)
      or (corrected.get(name) == record.get(name) and not still_rejected.has(name))
  }

  spec earlier = rules.check(record, rejected, today).verdicts.get(rule)
  spec later = rules.check(corrected, still_rejected, today).verdicts.get(rule)

  claim if earlier is some(:failed(_)) { later is some(:failed(_)) }
  claim if earlier is some(:passed) { later is some(:passed) }

  if earlier is some(:failed(_) | :passed)
      and read_record(rules.form, record, rejected, today) returns Reading { entries, .. }
      and read_record(rules.form, corrected, still_rejected, today) returns Reading {
        entries: corrected_entries,
        ..,
      } {
    known_grounds_are_enough(rules.rules[rule].violation, entries, corrected_entries)
    if rules.gives_way.get(rule) is some(other) {
      known_grounds_are_enough(rules.rules[other].violation, entries, corrected_entries)
    }
  }
}

// A failure names at least one field, and none that's invalid. An undecided rule names at least one
// too, and only invalid ones.
pub proof fn only_known_fields_are_blamed(
  rules: RuleSet,
  rule: Text,
  record: Map<Text, Text>,
  rejected: [Text],
  today: time.Date?,
) {
  spec report = rules.check(record, rejected, today)

  claim if report.verdicts.get(rule) is some(:failed(fields)) {
    fields.size > 0 and every name in fields { not report.invalid.has(name) }
  }

  claim if report.verdicts.get(rule) is some(:undecided(fields)) {
    fields.size > 0 and every name in fields { report.invalid.has(name) }
  }

  if report.verdicts.get(rule) is some(:failed(fields) | :undecided(fields))
      and read_record(rules.form, record, rejected, today) returns Reading { entries, .. } {
    spec violation = rules.rules[rule].violation

    // That of the rule that it gives way to, or else its own again.
    spec other = rules.rules[rules.gives_way.get(rule) else rule].violation
    prove every name in fields {
      (entry_of(entries, name) is :unknown) == (report.verdicts.get(rule) is some(:undecided(_)))
    } by {
      grounds_match_truth(violation, entries, name)
      grounds_match_truth(other, entries, name)
    }

    unknown_has_a_ground(other, entries)
    unknown_has_a_ground(violation, entries)
    failure_has_a_ground(rules.rules[rule], entries)
  }
}

// A report lists an invalid field once, and a verdict names a field once, however many times its
// rule tests that field.
pub proof fn no_field_is_named_twice(
  rules: RuleSet,
  rule: Text,
  record: Map<Text, Text>,
  rejected: [Text],
  today: time.Date?,
) {
  spec report = rules.check(record, rejected, today)

  claim report.invalid.all_distinct(name => name)
  claim if report.verdicts.get(rule) is some(:failed(fields) | :undecided(fields)) {
    fields.all_distinct(name => name)
  }
}

// A record is valid just when every entry is valid and it keeps every rule that was declared. So
// one that breaks a rule is never reported as valid, and a good one is never turned away.
pub proof fn valid_means_every_rule_is_kept(
  fields: [(Text, Kind)],
  rules: [(Text, Rule)],
  limits: [(Text, Limits)],
  gives_way: [(Text, Text)],
  record: Map<Text, Text>,
  rejected: [Text],
  today: time.Date?,
) {
  claim if RuleSet.new(fields, rules, limits, gives_way) returns accepted {
    entries = read_record(accepted.form, record, rejected, today).entries
    accepted.check(record, rejected, today).is_valid()
      == (rejected.size == 0
        and are_valid_entries(fields, limits, record, today)
        and every (_, rule) in rules { truth_of(rule.violation, entries) is :no })
  }

  if RuleSet.new(fields, rules, limits, gives_way) returns accepted {
    spec entries = read_record(accepted.form, record, rejected, today).entries
    spec report = accepted.check(record, rejected, today)
    if rejected.first() is some(name) { prove report.invalid.has(name) }
    if report.invalid.first() is some(name) { prove entry_of(entries, name) is :unknown }
    prove (report.invalid.size == 0)
      == (rejected.size == 0 and are_valid_entries(fields, limits, record, today))
    prove (every _, verdict in report.verdicts { verdict is :passed })
      == every _, rule in accepted.rules { truth_of(rule.violation, entries) is :no }
    prove (every _, rule in accepted.rules { truth_of(rule.violation, entries) is :no })
      == every (_, rule) in rules { truth_of(rule.violation, entries) is :no }
  }
}

// A user who enters one of a field's options, just as it was declared, is never told that it's
// invalid, unless the caller rejected it.
pub proof fn every_option_can_be_chosen(
  fields: [(Text, Kind)],
  rules: [(Text, Rule)],
  limits: [(Text, Limits)],
  gives_way: [(Text, Text)],
  record: Map<Text, Text>,
  rejected: [Text],
  today: time.Date?,
  name: Text,
  options: List<Text>,
) {
  require fields.has((name, :choice(options))), not rejected.has(name)
  require record.get(name) is some(entered) and options.has(entered)

  claim if RuleSet.new(fields, rules, limits, gives_way) returns accepted {
    not accepted.check(record, rejected, today).invalid.has(name)
  }

  if RuleSet.new(fields, rules, limits, gives_way) returns accepted {
    spec declared = accepted.form[name]
    prove are_fit_limits(declared.limits, :choice(options))

    // No limit suits a choice, so it has none.
    prove declared.limits == Limits {}
  }
}

// This follows one rule all the way from the text that was entered, in the calendar's own terms:
// whatever else is declared, a record isn't valid if it ends before it starts, or on the same day.
pub proof fn a_valid_record_has_its_dates_in_order(
  fields: [(Text, Kind)],
  rules: [(Text, Rule)],
  limits: [(Text, Limits)],
  gives_way: [(Text, Text)],
  record: Map<Text, Text>,
  rejected: [Text],
  today: time.Date?,
  start: Text,
  end: Text,
) {
  require fields.has((start, :date)), fields.has((end, :date))
  require any (_, rule) in rules { identical(rule, Rule.precedes(start, end)) }

  claim if RuleSet.new(fields, rules, limits, gives_way) returns accepted
      and accepted.check(record, rejected, today).is_valid()
      and time.Date.parse(unicode.trim(record.get(start) else "")) is some(first)
      and time.Date.parse(unicode.trim(record.get(end) else "")) is some(last) {
    first.day_number() < last.day_number()
  }

  valid_means_every_rule_is_kept(fields, rules, limits, gives_way, record, rejected, today)
  if RuleSet.new(fields, rules, limits, gives_way) returns accepted
      and accepted.check(record, rejected, today).is_valid()
      and time.Date.parse(unicode.trim(record.get(start) else "")) is some(first)
      and time.Date.parse(unicode.trim(record.get(end) else "")) is some(last) {
    spec entries = read_record(accepted.form, record, rejected, today).entries
    prove accepted.form.get(start)?.kind == :date and accepted.form.get(end)?.kind == :date
    a_date_is_visible(unicode.trim(record.get(start) else ""))
    a_date_is_visible(unicode.trim(record.get(end) else ""))
    prove entry_of(entries, start) == Kind.date.read_spec(record.get(start) else "")
    prove entry_of(entries, end) == Kind.date.read_spec(record.get(end) else "")
    prove entry_of(entries, start) is :known(:number(value))
      and exact(value) == first.day_number() * one
    prove entry_of(entries, end) is :known(:number(value))
      and exact(value) == last.day_number() * one
    prove truth_of(Rule.precedes(start, end).violation, entries) is :no
  }
}

// The same for a stand-in, in cents: leaving the discount out never gets a wrong total accepted.
pub proof fn a_valid_order_has_the_right_total(
  fields: [(Text, Kind)],
  rules: [(Text, Rule)],
  limits: [(Text, Limits)],
  gives_way: [(Text, Text)],
  record: Map<Text, Text>,
  rejected: [Text],
  today: time.Date?,
  price: Text,
  discount: Text,
  total: Text,
) {
  require fields.has((price, :decimal(2))), fields.has((discount, :decimal(2)))
  require fields.has((total, :decimal(2)))

  claim if field(price).minus(field_or(discount, number(0))) returns net
      and Rule.compare(net, :equal, field(total)) returns sum
      and any (_, rule) in rules { identical(rule, sum) }
      and RuleSet.new(fields, rules, limits, gives_way) returns accepted
      and accepted.check(record, rejected, today).is_valid()
      and cents_in(record, price) is some(charged)
      and cents_in(record, total) is some(due) {
    due == charged - (cents_in(record, discount) else 0)
  }

  valid_means_every_rule_is_kept(fields, rules, limits, gives_way, record, rejected, today)
  if field(price).minus(field_or(discount, number(0))) returns net
      and Rule.compare(net, :equal, field(total)) returns sum
      and any (_, rule) in rules { identical(rule, sum) }
      and RuleSet.new(fields, rules, limits, gives_way) returns accepted
      and accepted.check(record, rejected, today).is_valid()
      and cents_in(record, price) is some(charged)
      and cents_in(record, total) is some(due) {
    spec entries = read_record(accepted.form, record, rejected, today).entries
    prove accepted.form.get(discount)?.kind == :decimal(2)
    prove entry_of(entries, price) == Kind.decimal(2).read_spec(record.get(price) else "")
    prove entry_of(entries, discount) == Kind.decimal(2).read_spec(record.get(discount) else "")
    prove entry_of(entries, total) == Kind.decimal(2).read_spec(record.get(total) else "")
    prove is_reading(entry_of(entries, price), charged, 2)
    prove is_reading(entry_of(entries, total), due, 2)
    prove quantity_of(field_or(discount, number(0)), entries) is :number(n)
      and n * 100 == (cents_in(record, discount) else 0) * one

    // The record is valid, so it keeps the rule, and its two sides come to the same amount.
    prove truth_of(sum.violation, entries) is :no
    prove quantity_of(field(total), entries) is :number(n) and n * 100 == due * one
    prove quantity_of(net, entries) is :number(n)
      and n * 100 == (charged - (cents_in(record, discount) else 0)) * one
    prove quantity_of(net, entries) == quantity_of(field(total), entries)
  }
}

spec fn cents_in(record: Map<Text, Text>, name: Text) -> Int? {
  entered = unicode.trim(record.get(name) else "")
  if looks_empty(entered) { none } else { decimal.read_entered(entered, 2) }
}

// A stand-in is accepted just when it's one constant, and the field could be compared with it for
// equality. The rule that has it here compares the field with itself, so nothing else is at fault.
pub proof fn a_stand_in_is_accepted_as_an_equality_is(form: Form, name: Text, stand_in: Term) {
  spec with_stand_in = Rule.compare(field_or(name, stand_in), :equal, field(name))
  spec equality = Rule.compare(field(name), :equal, stand_in)

  claim is_acceptable(with_stand_in, form)
    == (is_constant(stand_in) and is_acceptable(equality, form))

  spec entries: Entries = Map()
  prove truth_of(with_stand_in.violation, entries) is :no
  prove not always_fails(with_stand_in)
  if with_stand_in.violation is :comparison(comparison) {
    prove comparison.summands is [left, right]
      and left.operand == :field(name, stand_in.as_stand_in())
      and right.operand == :field(name, :absent)
      and not left.is_subtracted
      and right.is_subtracted
      and comparison.relation is :not_equal
    prove is_comparable(comparison, form) == form.has(name)
    prove has_fit_stand_ins(comparison, form) == is_fit_stand_in(stand_in.as_stand_in(), name, form)
  }

  if is_constant(stand_in) and equality.violation is :comparison(comparison) {
    prove comparison.summands is [left, right]
      and left.operand == :field(name, :absent)
      and right.operand == stand_in.summands[0].operand
      and not left.is_subtracted
      and right.is_subtracted
      and comparison.relation is :not_equal
    prove truth_of(equality.violation, entries) is :no
    prove not always_fails(equality)
    prove has_fit_stand_ins(comparison, form)
    prove is_comparable(comparison, form) == is_fit_stand_in(stand_in.as_stand_in(), name, form)
  }
}

// If one order of the rules is accepted, so is every other.
pub proof fn any_order_is_accepted(
  fields: [(Text, Kind)],
  rules: [(Text, Rule)],
  limits: [(Text, Limits)],
  gives_way: [(Text, Text)],
  reordered: [(Text, Rule)],
) {
  require is_permutation(rules, reordered)

  claim (RuleSet.new(fields, rules, limits, gives_way) succeeds)
    == (RuleSet.new(fields, reordered, limits, gives_way) succeeds)

  // Each rule is judged alone. All that they share is that no two may have the same name.
  permutation_distinct(rules, reordered, named => named.0)
}

// Reordering the rules changes no verdict, and none of the fields that a verdict names.
pub proof fn order_changes_nothing(
  fields: [(Text, Kind)],
  rules: [(Text, Rule)],
  limits: [(Text, Limits)],
  gives_way: [(Text, Text)],
  reordered: [(Text, Rule)],
  record: Map<Text, Text>,
  rejected: [Text],
  today: time.Date?,
  rule: Text,
) {
  require is_permutation(rules, reordered)

  claim if RuleSet.new(fields, rules, limits, gives_way) returns first
      and RuleSet.new(fields, reordered, limits, gives_way) returns second {
    first.check(record, rejected, today).verdicts.get(rule)
      == second.check(record, rejected, today).verdicts.get(rule)
  }

  if RuleSet.new(fields, rules, limits, gives_way) returns first
      and RuleSet.new(fields, reordered, limits, gives_way) returns second {
    // Both hold the same rule under this name, and its verdict depends on no other but the one that
    // it gives way to.
    prove identical(first.rules.get(rule), second.rules.get(rule))
    prove first.gives_way.get(rule) == second.gives_way.get(rule)
    if first.gives_way.get(rule) is some(other) {
      prove identical(first.rules.get(other), second.rules.get(other))
    }
  }
}

// The builders' claims say nothing of sides that are incomparable. No accepted comparison has
// those.
pub proof fn accepted_sides_are_comparable(
  left: Term,
  relation: Relation,
  right: Term,
  form: Form,
  record: Map<Text, Text>,
  rejected: [Text],
  today: time.Date?,
) {
  require is_well_formed(compare(left, relation, right), form)
    or is_well_formed(Rule.compare(left, relation, right).violation, form)

  spec entries = read_record(form, record, rejected, today).entries

  claim outcome_of(quantity_of(left, entries), relation, quantity_of(right, entries))
    is not :incomparable

  spec difference = left.minus(right)
  spec tested = if is_well_formed(compare(left, relation, right), form) {
    relation
  } else {
    complement(relation)
  }

  spec comparison = Comparison { summands: difference.summands, relation: tested }
  prove is_comparable(comparison, form)
  well_formed_can_be_evaluated(:comparison(comparison), form, entries)
  prove quantity_of(difference, entries)
    == subtracted(quantity_of(left, entries), quantity_of(right, entries))
  if quantity_of(difference, entries) is :meaningless {
    // There's text in it, and the only such comparison that's accepted has one text on each side.
    prove difference.summands.size == 2 and left.summands.size == 1 and right.summands.size == 1
    prove difference.summands[0].operand == left.summands[0].operand
      and difference.summands[1].operand == right.summands[0].operand

    // So both sides come to text, which can be compared for equality.
    prove quantity_of(left, entries) is :text(_, _) and quantity_of(right, entries) is :text(_, _)
  }
}

type Cents = Decimal(2)

// `amount` is generic, so its claim is only proved for the types that it's given. This gives it
// one.
fn amount_in_cents(value: Cents) -> Term {
  claim every entries: Entries {
    quantity_of(result, entries) is :number(n) and n * 100 == value.units * one
  }

  amount(value)
}
