// The package's promises about which fields are invalid and why, stated on what `check` returns.

part of fieldrules

// Given today, an entry that fits its kind and isn't rejected is invalid just when it's outside its
// limits. With no today, it's also invalid if a limit needs one. A blank field breaks no limit.
pub proof fn limits_refuse_just_what_is_outside(
  fields: [(Text, Kind)],
  rules: [(Text, Rule)],
  limits: [(Text, Limits)],
  gives_way: [(Text, Text)],
  record: Map<Text, Text>,
  rejected: [Text],
  today: time.Date?,
  name: Text,
  kind: Kind,
  given: Limits,
) {
  require fields.has((name, kind)), not rejected.has(name)
  require limits.has((name, given))
    or (given == Limits {} and every (limited, _) in limits { limited != name })

  claim if today is not none { not lacks_today(given, today) }
  claim if RuleSet.new(fields, rules, limits, gives_way) returns accepted {
    accepted.check(record, rejected, today).invalid.has(name)
      == match kind.read_spec(record.get(name) else "") {
        :blank => false
        :unknown => true
        :known(value) => lacks_today(given, today)
          or is_below(value, given, today)
          or is_above(value, given, today)
      }
  }

  if RuleSet.new(fields, rules, limits, gives_way) returns accepted {
    prove accepted.form.get(name) is some(declared)
      and declared.kind == kind
      and declared.limits == given
  }
}

// Rejecting a field that's already invalid, as one outside its limits is, changes no verdict and
// none of the fields that a verdict names.
pub proof fn an_invalid_entry_is_as_if_rejected(
  rules: RuleSet,
  rule: Text,
  record: Map<Text, Text>,
  rejected: [Text],
  also_rejected: [Text],
  today: time.Date?,
  name: Text,
) {
  require rules.check(record, rejected, today).invalid.has(name)
  require every each: Text {
    also_rejected.has(each) == (rejected.has(each) or each == name)
  }

  claim if rules.check(record, rejected, today).verdicts.get(rule) is some(first) {
    rules.check(record, also_rejected, today).verdicts.get(rule) is some(second)
      and are_alike(first, second)
  }

  if rules.rules.has(rule)
      and read_record(rules.form, record, rejected, today) returns Reading { entries, .. }
      and read_record(rules.form, record, also_rejected, today) returns Reading {
        entries: other_entries,
        ..,
      } {
    // The field was unknown already, so the rules see the same entries in both checks.
    prove every each: Text { entry_of(other_entries, each) == entry_of(entries, each) }
    only_entries_matter(rules.rules[rule].violation, rules.form, entries, other_entries)
    if rules.gives_way.get(rule) is some(other) {
      only_entries_matter(rules.rules[other].violation, rules.form, entries, other_entries)
    }
  }
}

// Just the invalid fields have reasons, and each is the first that's true of what was entered.
pub proof fn every_invalid_field_has_a_true_reason(
  fields: [(Text, Kind)],
  rules: [(Text, Rule)],
  limits: [(Text, Limits)],
  gives_way: [(Text, Text)],
  record: Map<Text, Text>,
  rejected: [Text],
  today: time.Date?,
  name: Text,
) {
  claim if RuleSet.new(fields, rules, limits, gives_way) returns accepted {
    report = accepted.check(record, rejected, today)
    report.reasons.has(name) == report.invalid.has(name)
      and is_form_of(accepted.form, fields)
      and has_limits(accepted.form, limits)
      and are_true_reasons(report.reasons, accepted.form, record, rejected, today)
  }
}

// This follows a limit all the way from the text that was entered, in the calendar's own terms: a
// date is refused just when it's too few or too many days from today.
pub proof fn a_date_is_refused_just_outside_its_days(
  fields: [(Text, Kind)],
  rules: [(Text, Rule)],
  limits: [(Text, Limits)],
  gives_way: [(Text, Text)],
  record: Map<Text, Text>,
  today: time.Date,
  name: Text,
  soonest: Int,
  latest: Int,
) {
  require fields.has((name, :date))
  require limits.has(
    (name, Limits { least: :days_from_today(soonest), most: :days_from_today(latest) })
  )

  claim if RuleSet.new(fields, rules, limits, gives_way) returns accepted
      and time.Date.parse(unicode.trim(record.get(name) else "")) is some(day) {
    accepted.check(record, [], today).invalid.has(name)
      == not (soonest <= day.day_number() - today.day_number() <= latest)
  }

  limits_refuse_just_what_is_outside(
    fields,
    rules,
    limits,
    gives_way,
    record,
    [],
    today,
    name,
    :date,
    Limits { least: :days_from_today(soonest), most: :days_from_today(latest) },
  )
}

// A user who enters one of a field's options, just as it was declared, is never told that it's
// invalid, unless the caller rejected it.
pub proof fn every_option_can_be_chosen(
  fields: [(Text, Kind)],
  rules: [(Text, Rule)],
  limits: [(Text, Limits)],
  gives_way: [(Text, Text)],
  record: Map<Text, Text>,
  rejected: [Text],
  today: time.Date?,
  name: Text,
  options: List<Text>,
) {
  require fields.has((name, :choice(options))), not rejected.has(name)
  require record.get(name) is some(entered) and options.has(entered)

  claim if RuleSet.new(fields, rules, limits, gives_way) returns accepted {
    not accepted.check(record, rejected, today).invalid.has(name)
  }

  if RuleSet.new(fields, rules, limits, gives_way) returns accepted {
    spec declared = accepted.form[name]
    prove are_fit_limits(declared.limits, :choice(options))

    // No limit suits a choice, so it has none.
    prove declared.limits == Limits {}
  }
}
