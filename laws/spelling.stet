// The package's promises about how an entry is written, stated on what `check` returns.

part of fieldrules

// While an entry stays within its limits, other spaces around it or an equivalent spelling change
// no verdict, except through a comparison of two free-text fields.
pub proof fn rewriting_an_entry_changes_no_verdict(
  rules: RuleSet,
  rule: Text,
  record: Map<Text, Text>,
  rewritten: Map<Text, Text>,
  rejected: [Text],
  today: time.Date?,
  name: Text,
) {
  require rules.rules.has(rule), rules.form.has(name)
  require every each: Text { each == name or rewritten.get(each) == record.get(each) }
  require is_rewriting(
    record.get(name) else "",
    rewritten.get(name) else "",
    rules.form[name],
    today,
  )

  spec violation = rules.rules[rule].violation

  // That of the rule that it gives way to, or else its own again.
  spec other_violation = rules.rules[rules.gives_way.get(rule) else rule].violation

  require not compares_exactly(violation, rules.form, name)
  require not compares_exactly(other_violation, rules.form, name)

  claim rules.check(record, rejected, today).verdicts.get(rule) is some(before)
    and rules.check(rewritten, rejected, today).verdicts.get(rule) is some(after)
    and are_alike(before, after)

  if read_record(rules.form, record, rejected, today) returns Reading { entries, .. }
      and read_record(rules.form, rewritten, rejected, today) returns Reading {
        entries: other_entries,
        ..,
      } {
    a_rewriting_is_read_alike(
      record.get(name) else "",
      rewritten.get(name) else "",
      rules.form[name],
      today,
    )

    only_entries_matter(violation, rules.form, entries, other_entries)
    only_entries_matter(other_violation, rules.form, entries, other_entries)
  }
}

// An entry of only spaces and invisible characters gives the same report as leaving the field out.
pub proof fn an_invisible_entry_is_as_if_left_out(
  rules: RuleSet,
  rule: Text,
  record: Map<Text, Text>,
  without: Map<Text, Text>,
  rejected: [Text],
  today: time.Date?,
  name: Text,
) {
  require record.get(name) is some(entered)
    and unicode.trim(entered).chars.all(c => c.is_space() or unicode.is_default_ignorable(c))
  require not without.has(name)
  require every each: Text { each == name or without.get(each) == record.get(each) }

  spec report = rules.check(record, rejected, today)
  spec expected = rules.check(without, rejected, today)

  claim every each: Text { report.invalid.has(each) == expected.invalid.has(each) }
  claim every each, reason in report.reasons { expected.reasons.get(each) == reason }
  claim if report.verdicts.get(rule) is some(first) {
    expected.verdicts.get(rule) is some(second) and are_alike(first, second)
  }

  if read_record(rules.form, record, rejected, today) returns Reading { entries, .. }
      and read_record(rules.form, without, rejected, today) returns Reading {
        entries: other_entries,
        ..,
      } {
    prove looks_empty(unicode.trim(record.get(name) else "")) and looks_empty(unicode.trim(""))
    prove every each: Text { agree_on(each, entries, other_entries) }
    if rules.rules.has(rule) {
      only_entries_matter(rules.rules[rule].violation, rules.form, entries, other_entries)
    }

    if rules.gives_way.get(rule) is some(other) {
      only_entries_matter(rules.rules[other].violation, rules.form, entries, other_entries)
    }
  }
}
