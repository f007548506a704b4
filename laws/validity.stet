// The package's promises about which records are valid.

part of fieldrules

// A record is valid just when every entry is valid and it keeps every rule that was declared. So
// one that breaks a rule is never reported as valid, and a good one is never turned away.
pub proof fn valid_means_every_rule_is_kept(
  fields: [(Text, Kind)],
  rules: [(Text, Rule)],
  limits: [(Text, Limits)],
  gives_way: [(Text, Text)],
  record: Map<Text, Text>,
  rejected: [Text],
  today: time.Date?,
) {
  claim if RuleSet.new(fields, rules, limits, gives_way) returns accepted {
    entries = read_record(accepted.form, record, rejected, today).entries
    accepted.check(record, rejected, today).is_valid()
      == (rejected.size == 0
        and are_valid_entries(fields, limits, record, today)
        and every (_, rule) in rules { truth_of(rule.violation, entries) is :no })
  }

  if RuleSet.new(fields, rules, limits, gives_way) returns accepted {
    spec entries = read_record(accepted.form, record, rejected, today).entries
    spec report = accepted.check(record, rejected, today)
    if rejected.first() is some(name) { prove report.invalid.has(name) }
    if report.invalid.first() is some(name) { prove entry_of(entries, name) is :unknown }
    prove (report.invalid.size == 0)
      == (rejected.size == 0 and are_valid_entries(fields, limits, record, today))
    prove (every _, verdict in report.verdicts { verdict is :passed })
      == every _, rule in accepted.rules { truth_of(rule.violation, entries) is :no }
    prove (every _, rule in accepted.rules { truth_of(rule.violation, entries) is :no })
      == every (_, rule) in rules { truth_of(rule.violation, entries) is :no }
  }
}

// This follows one rule all the way from the text that was entered, in the calendar's own terms:
// whatever else is declared, a record isn't valid if it ends before it starts, or on the same day.
pub proof fn a_valid_record_has_its_dates_in_order(
  fields: [(Text, Kind)],
  rules: [(Text, Rule)],
  limits: [(Text, Limits)],
  gives_way: [(Text, Text)],
  record: Map<Text, Text>,
  rejected: [Text],
  today: time.Date?,
  start: Text,
  end: Text,
) {
  require fields.has((start, :date)), fields.has((end, :date))
  require any (_, rule) in rules { identical(rule, Rule.precedes(start, end)) }

  claim if RuleSet.new(fields, rules, limits, gives_way) returns accepted
      and accepted.check(record, rejected, today).is_valid()
      and time.Date.parse(unicode.trim(record.get(start) else "")) is some(first)
      and time.Date.parse(unicode.trim(record.get(end) else "")) is some(last) {
    first.day_number() < last.day_number()
  }

  valid_means_every_rule_is_kept(fields, rules, limits, gives_way, record, rejected, today)
  if RuleSet.new(fields, rules, limits, gives_way) returns accepted
      and accepted.check(record, rejected, today).is_valid()
      and time.Date.parse(unicode.trim(record.get(start) else "")) is some(first)
      and time.Date.parse(unicode.trim(record.get(end) else "")) is some(last) {
    spec entries = read_record(accepted.form, record, rejected, today).entries
    prove accepted.form.get(start)?.kind == :date and accepted.form.get(end)?.kind == :date
    a_date_is_visible(unicode.trim(record.get(start) else ""))
    a_date_is_visible(unicode.trim(record.get(end) else ""))
    prove entry_of(entries, start) == Kind.date.read_spec(record.get(start) else "")
    prove entry_of(entries, end) == Kind.date.read_spec(record.get(end) else "")
    prove entry_of(entries, start) is :known(:number(value))
      and exact(value) == first.day_number() * one
    prove entry_of(entries, end) is :known(:number(value))
      and exact(value) == last.day_number() * one
    prove truth_of(Rule.precedes(start, end).violation, entries) is :no
  }
}

// The same for a stand-in, in cents: leaving the discount out never gets a wrong total accepted.
pub proof fn a_valid_order_has_the_right_total(
  fields: [(Text, Kind)],
  rules: [(Text, Rule)],
  limits: [(Text, Limits)],
  gives_way: [(Text, Text)],
  record: Map<Text, Text>,
  rejected: [Text],
  today: time.Date?,
  price: Text,
  discount: Text,
  total: Text,
) {
  require fields.has((price, :decimal(2))), fields.has((discount, :decimal(2)))
  require fields.has((total, :decimal(2)))

  claim if field(price).minus(field_or(discount, number(0))) returns net
      and Rule.compare(net, :equal, field(total)) returns sum
      and any (_, rule) in rules { identical(rule, sum) }
      and RuleSet.new(fields, rules, limits, gives_way) returns accepted
      and accepted.check(record, rejected, today).is_valid()
      and cents_in(record, price) is some(charged)
      and cents_in(record, total) is some(due) {
    due == charged - (cents_in(record, discount) else 0)
  }

  valid_means_every_rule_is_kept(fields, rules, limits, gives_way, record, rejected, today)
  if field(price).minus(field_or(discount, number(0))) returns net
      and Rule.compare(net, :equal, field(total)) returns sum
      and any (_, rule) in rules { identical(rule, sum) }
      and RuleSet.new(fields, rules, limits, gives_way) returns accepted
      and accepted.check(record, rejected, today).is_valid()
      and cents_in(record, price) is some(charged)
      and cents_in(record, total) is some(due) {
    spec entries = read_record(accepted.form, record, rejected, today).entries
    prove accepted.form.get(discount)?.kind == :decimal(2)
    prove entry_of(entries, price) == Kind.decimal(2).read_spec(record.get(price) else "")
    prove entry_of(entries, discount) == Kind.decimal(2).read_spec(record.get(discount) else "")
    prove entry_of(entries, total) == Kind.decimal(2).read_spec(record.get(total) else "")
    prove is_reading(entry_of(entries, price), charged, 2)
    prove is_reading(entry_of(entries, total), due, 2)
    prove quantity_of(field_or(discount, number(0)), entries) is :number(n)
      and n * 100 == (cents_in(record, discount) else 0) * one

    // The record is valid, so it keeps the rule, and its two sides come to the same amount.
    prove truth_of(sum.violation, entries) is :no
    prove quantity_of(field(total), entries) is :number(n) and n * 100 == due * one
    prove quantity_of(net, entries) is :number(n)
      and n * 100 == (charged - (cents_in(record, discount) else 0)) * one
    prove quantity_of(net, entries) == quantity_of(field(total), entries)
  }
}

spec fn cents_in(record: Map<Text, Text>, name: Text) -> Int? {
  entered = unicode.trim(record.get(name) else "")
  if looks_empty(entered) { none } else { decimal.read_entered(entered, 2) }
}

// The same for a limit: a password that's too short or too long never gets into a valid record.
pub proof fn a_valid_record_has_text_of_the_right_length(
  fields: [(Text, Kind)],
  rules: [(Text, Rule)],
  limits: [(Text, Limits)],
  gives_way: [(Text, Text)],
  record: Map<Text, Text>,
  rejected: [Text],
  today: time.Date?,
  name: Text,
  shortest: Int,
  longest: Int,
) {
  require fields.has((name, :text))
  require limits.has((name, Limits { least: :length(shortest), most: :length(longest) }))

  claim if RuleSet.new(fields, rules, limits, gives_way) returns accepted
      and accepted.check(record, rejected, today).is_valid()
      and record.get(name) is some(entered)
      and not looks_empty(unicode.trim(entered)) {
    shortest <= entered.char_count() <= longest
  }
}
