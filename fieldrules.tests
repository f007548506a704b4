fn signup() -> RuleSet {
  RuleSet.new(
    [("email", :text), ("phone", :integer), ("born", :date)],
    [("one contact", Rule.exactly_one(["email", "phone"])), ("birthday", Rule.required("born"))],
  )
}

test "a record that keeps every rule is valid" {
  report = signup().check(Map.of_pairs([("phone", "5550100"), ("born", "1990-04-01")]))
  expect report.is_valid() and report.invalid == []
  expect report.verdicts.keys() == ["one contact", "birthday"]
}

test "an invalid entry leaves its own rules undecided, and the others still fail" {
  report = signup().check(Map.of_pairs([("email", "a@b.example"), ("phone", "call me")]))
  expect not report.is_valid() and report.invalid == ["phone"]
  expect report.verdicts["one contact"] == :undecided(["phone"])
  expect report.verdicts["birthday"] == :failed(["born"])
}

test "a field that the caller rejected is unknown" {
  record = Map<Text, Text>.of_pairs([("email", "a@"), ("phone", "1"), ("born", "1990-04-01")])
  expect signup().check(record).verdicts["one contact"] == :failed(["email", "phone"])
  report = signup().check(record, rejected: ["email"])
  expect report.invalid == ["email"] and report.verdicts["one contact"] == :undecided(["email"])
}

test "a field that isn't declared is ignored, unless the caller rejected it" {
  record = Map<Text, Text>.of_pairs([("phone", "1"), ("born", "1990-04-01"), ("token", "?")])
  expect signup().check(record).is_valid()
  report = signup().check(record, rejected: ["token", "token"])
  expect not report.is_valid() and report.invalid == ["token"]
}

test "with no fields and no rules, any record is valid" (record: Map<Text, Text>) {
  expect RuleSet.new([], []).check(record).is_valid()
}

test "one failed rule makes a record invalid, wherever it comes" {
  no_contact = signup().check(Map.of_pairs([("born", "1990-04-01")]))
  no_birthday = signup().check(Map.of_pairs([("phone", "1")]))
  expect not no_contact.is_valid() and no_contact.invalid == []
  expect not no_birthday.is_valid() and no_birthday.invalid == []
}

test "a field that the caller rejected is unknown even if it's blank" {
  report = signup().check(Map.of_pairs([("phone", "1")]), rejected: ["born"])
  expect report.invalid == ["born"] and report.verdicts["birthday"] == :undecided(["born"])
}
