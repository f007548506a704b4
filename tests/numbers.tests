// Which entries are read as numbers.

import decimal
import fieldrules { Kind, Report, Rule, RuleSet, field }
import unicode
import ./helpers { TestForm }

fn price_report(price: Text) -> Report {
  form = TestForm { fields: [("price", :decimal(2)), ("total", :decimal(2))] }
  rule = Rule.compare(field("price"), :at_most, field("total"))
  form.report_on(rule, [("price", price), ("total", "12.30")])
}

test "an entry with an exponent doesn't fit a decimal" {
  report = price_report(each("12e3", "1E2", "1e-2", "1.5e1", "0e0"))
  expect report.reasons.get("price") is some(:wrong_kind(:decimal(2)))
  expect report.verdicts["rule"] == :undecided(["price"])
}

test "nor does it fit one with no places" {
  rules = RuleSet.new([("count", :decimal(0))], [])
  expect rules.check(Map.of_pairs([("count", "1e2")])).invalid == ["count"]
}

test "a decimal can have a sign, leading zeros or a bare point" {
  expect price_report(each("12.3", ".5", "5.", "+5", "-0", "007")).is_valid()
}

test "any number is valid, until a letter is put anywhere in it" (
  units: i32,
  places: decimal.Places,
  drawn: Char,
) {
  kind: Kind = each(:integer, :decimal(places))
  rules = RuleSet.new([("it", kind)], [])
  written = decimal.text(units, if kind is :integer { 0 } else { places })
  expect rules.check(Map.of_pairs([("it", written)])).is_valid()

  for letter in (List.filled_by(128, code => Char(u8(code))) + [drawn]).filter(unicode.is_letter) {
    for at in 0..=written.size {
      slip = "{written[..at]}{letter}{written[at..]}"
      expect rules.check(Map.of_pairs([("it", slip)])).invalid == ["it"]
    }
  }
}
