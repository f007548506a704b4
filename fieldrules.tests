import tasks

fn signup() -> RuleSet {
  RuleSet.new(
    [("email", :text), ("phone", :integer), ("born", :date)],
    [("one contact", Rule.exactly_one(["email", "phone"])), ("birthday", Rule.required("born"))],
  )
}

test "a record that keeps every rule is valid" {
  report = signup().check(Map.of_pairs([("phone", "5550100"), ("born", "1990-04-01")]))
  expect report.is_valid() and report.invalid == []
  expect report.verdicts.keys() == ["one contact", "birthday"]
}

test "an invalid entry leaves its own rules undecided, and the others still fail" {
  report = signup().check(Map.of_pairs([("email", "a@b.example"), ("phone", "call me")]))
  expect not report.is_valid() and report.invalid == ["phone"]
  expect report.verdicts["one contact"] == :undecided(["phone"])
  expect report.verdicts["birthday"] == :failed(["born"])
}

test "a field that the caller rejected is unknown" {
  record = Map<Text, Text>.of_pairs([("email", "a@"), ("phone", "1"), ("born", "1990-04-01")])
  expect signup().check(record).verdicts["one contact"] == :failed(["email", "phone"])
  report = signup().check(record, rejected: ["email"])
  expect report.invalid == ["email"] and report.verdicts["one contact"] == :undecided(["email"])
}

test "a field that isn't declared is ignored, unless the caller rejected it" {
  record = Map<Text, Text>.of_pairs([("phone", "1"), ("born", "1990-04-01"), ("token", "?")])
  expect signup().check(record).is_valid()
  report = signup().check(record, rejected: ["token", "token"])
  expect not report.is_valid() and report.invalid == ["token"]
}

test "a misspelled key leaves its field blank" {
  rules = RuleSet.new(
    [("start", :date), ("end", :date)],
    [("order", Rule.precedes("start", "end")), ("end", Rule.required("end"))],
  )

  report = rules.check(Map.of_pairs([("start", "2027-03-12"), ("End", "2027-03-05")]))
  expect report.invalid == [] and report.verdicts.values() == [:passed, :failed(["end"])]
}

test "with no fields and no rules, any record is valid" (record: Map<Text, Text>) {
  expect RuleSet.new([], []).check(record).is_valid()
}

test "one failed rule makes a record invalid, wherever it comes" {
  no_contact = signup().check(Map.of_pairs([("born", "1990-04-01")]))
  no_birthday = signup().check(Map.of_pairs([("phone", "1")]))
  expect not no_contact.is_valid() and no_contact.invalid == []
  expect not no_birthday.is_valid() and no_birthday.invalid == []
}

test "a field that the caller rejected is unknown even if it's blank" {
  report = signup().check(Map.of_pairs([("phone", "1")]), rejected: ["born"])
  expect report.invalid == ["born"] and report.verdicts["birthday"] == :undecided(["born"])
}

test "verdicts come in the order that the rules were declared" (ranks: [u8; 5]) {
  names = List.filled_by(5, at => at).sorted_by(at => ranks[at]).map(at => "rule {at}")
  rules = RuleSet.new([("a", :text)], names.map(name => (name, Rule.required("a"))))
  expect rules.check(Map()).verdicts.keys() == names
}

test "a rule can be nested 1,000 deep" {
  var rule = Rule.required("b")
  for _ in 0..1000 { rule = rule.when(filled("a")) }
  rules = RuleSet.new([("a", :integer), ("b", :text)], [("deep", rule)])
  expect rules.check(Map.of_pairs([("a", "1")])).verdicts["deep"] == :failed(["a", "b"])
  expect rules.check(Map.of_pairs([("a", "?")])).verdicts["deep"] == :undecided(["a"])
  expect rules.check(Map()).is_valid()
}

test "one fault among 10,000 fields is found, and only that field is blamed" {
  names = List.filled_by(10_000, at => "field {at}")
  rules = RuleSet.new(
    names.map(name => (name, Kind.integer)),
    [("any", Rule.at_least_one(names)), ("together", Rule.all_or_none(names))]
      + names.map(name => (name, Rule.required(name))),
  )

  var record = Map.of(names, name => (name, Text("1")))
  expect rules.check(record).is_valid()
  record["field 9999"] = "1o"
  report = rules.check(record)
  expect report.invalid == ["field 9999"]
    and report.verdicts["together"] == :undecided(["field 9999"])
  expect report.verdicts.count((_, verdict) => verdict is not :passed) == 2
}

test "an option can be chosen even if it was declared with spaces around it" {
  fields: [(Text, Kind)] = [("payer", :choice(["guest", " firm"])), ("vat_id", :text)]
  record = Map<Text, Text>.of_pairs([("payer", each(" firm", "firm"))])
  expect RuleSet.new(fields, []).check(record).is_valid()

  rules = RuleSet.new(fields, [("vat", Rule.required("vat_id").when(equals("payer", "firm")))])
  expect rules.check(record).verdicts["vat"] == :failed(["payer", "vat_id"])
}

test "a rule that's joined one condition at a time is quick to check" {
  names = List.filled_by(10_000, at => "field {at}")
  var any_filled = any_of([])
  for name in names { any_filled = any_of([any_filled, filled(name)]) }
  rule = Rule.excluding(:negated(any_filled))
  rules = RuleSet.new(names.map(name => (name, Kind.text)), [("rule", rule)])
  report = tasks.isolated(limits: tasks.Limits { cpu: :total(500ms) }, () => rules.check(Map()))
  expect report.verdicts["rule"] == :failed(names)
}
