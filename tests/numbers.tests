// Which entries are read as numbers.

import fieldrules { Report, Rule, RuleSet, field }

fn report_on(price: Text) -> Report {
  RuleSet.new(
    [("price", :decimal(2)), ("total", :decimal(2))],
    [("rule", Rule.compare(field("price"), :at_most, field("total")))],
  ).check(Map.of_pairs([("price", price), ("total", "12.30")]))
}

test "an entry with an exponent doesn't fit a decimal" {
  report = report_on(each("12e3", "1E2", "1e-2", "1.5e1", "0e0"))
  expect report.reasons.get("price") is some(:wrong_kind(:decimal(2)))
  expect report.verdicts["rule"] == :undecided(["price"])
}

test "nor does it fit one with no places" {
  rules = RuleSet.new([("count", :decimal(0))], [])
  expect rules.check(Map.of_pairs([("count", "1e2")])).invalid == ["count"]
}

test "a decimal can have a sign, leading zeros or a bare point" {
  expect report_on(each("12.3", ".5", "5.", "+5", "-0", "007")).is_valid()
}
