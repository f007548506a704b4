// Worked examples of a constant that stands in for a blank field.

import fieldrules { Rule, RuleSet, amount, compare, date, field, field_or, number, text }
import time
import ./helpers { TestForm, Usd }

const form = TestForm {
  fields: [
    ("price", :decimal(2)),
    ("shipping", :decimal(2)),
    ("discount", :decimal(2)),
    ("total", :decimal(2)),
    ("approver", :text),
    ("start", :date),
    ("end", :date),
    ("currency", :choice(["EUR", "USD"])),
    ("account", :choice(["EUR", "USD"])),
  ],
}

fn sum() -> Rule {
  due = field("price").plus(field_or("shipping", number(0))).minus(field_or("discount", number(0)))
  Rule.compare(due, :equal, field("total"))
}

test "a total is checked though shipping and discount are blank" {
  expect form.verdict_on(sum(), [("price", "100.00"), ("total", "1.00")])
    == :failed(["price", "shipping", "discount", "total"])
  report = form.report_on(sum(), [("price", "100.00"), ("total", "100.00")])
  expect report.verdicts["rule"] == :passed and report.is_valid()
}

test "a field of spaces gets its stand-in, and a filled one doesn't" {
  order: List<(Text, Text)> = [("price", "100.00"), ("shipping", "4.95"), ("total", "104.95")]
  expect form.verdict_on(sum(), order + [("discount", "  ")]) == :passed
  expect form.verdict_on(sum(), order + [("discount", "10.00")])
    == :failed(["price", "shipping", "discount", "total"])
}

test "a field that's invalid, or blank and rejected, doesn't get its stand-in" {
  order: List<(Text, Text)> = [("price", "100.00"), ("total", "100.00")]
  report = each(
    form.report_on(sum(), order + [("shipping", "4,95")]),
    form.report_on(sum(), order, ["shipping"]),
  )
  expect report.invalid == ["shipping"] and report.verdicts["rule"] == :undecided(["shipping"])
}

test "a blank field with no stand-in still passes the comparison" {
  expect form.verdict_on(sum(), [("total", "1.00")]) == :passed
  report = form.report_on(sum(), [("total", "1.00"), ("shipping", "4,95")])
  expect report.verdicts["rule"] == :passed and not report.is_valid()
}

test "a field with a stand-in is still blank to other rules" {
  rules = RuleSet.new(form.fields, [
    ("sum", sum()),
    ("discount", Rule.required("discount")),
    ("extras", Rule.at_least_one(["shipping", "discount"])),
  ])

  verdicts = rules.check(Map.of_pairs([("price", "100.00"), ("total", "100.00")])).verdicts
  expect verdicts["sum"] == :passed and verdicts["discount"] == :failed(["discount"])
  expect verdicts["extras"] == :failed(["shipping", "discount"])
}

test "a stand-in is used in a condition" {
  net = field("price").minus(field_or("discount", number(0)))
  rule = Rule.required("approver").when(compare(net, :greater, number(500)))
  expect form.verdict_on(rule, [("price", "600.00")]) == :failed(["price", "discount", "approver"])
  expect form.verdict_on(rule, [("price", "600.00"), ("discount", "100.00")]) == :passed
}

test "a condition that a blank made false doesn't name the fields that had stand-ins" {
  net = field("price").minus(field_or("discount", number(0)))
  rule = Rule.excluding(:negated(compare(net, :greater, number(500))))
  expect form.verdict_on(rule, []) == :failed(["price"])
}

test "each use of a field has its own stand-in, or none" {
  low = field_or("price", number(1))
  expect form.verdict_on(Rule.compare(low, :less, field_or("price", number(2))), []) == :passed
  expect form.verdict_on(Rule.compare(low, :equal, field_or("price", number(2))), [])
    == :failed(["price"])
  expect form.verdict_on(Rule.compare(low, :less, field("price")), []) == :passed
}

test "a stand-in needn't be a value that could be entered" {
  guests = field_or("guests", amount(Usd.units(150)))
  rules = RuleSet.new(
    [("guests", :integer)],
    [
      ("over one", Rule.compare(guests, :greater, number(1))),
      ("two", Rule.compare(guests, :at_least, number(2))),
    ],
  )

  expect rules.check(Map()).verdicts.values() == [:passed, :failed(["guests"])]
  report = rules.check(Map.of_pairs([("guests", "1.5")]))
  expect report.invalid == ["guests"]
  expect report.verdicts.values() == [:undecided(["guests"]), :undecided(["guests"])]
}

test "a date stands in for a date, and a number can't" {
  end = field_or("end", date(time.Date { year: 2027, month: 12, day: 31 }))
  rule = Rule.compare(end.minus(field("start")), :at_most, number(30))
  expect form.verdict_on(rule, [("start", "2027-12-01")]) == :passed
  expect form.verdict_on(rule, [("start", "2027-11-30")]) == :failed(["end", "start"])

  length = field_or("end", number(0)).minus(field("start"))
  expect form.mistake_in(Rule.compare(length, :at_most, number(30))) == :unfit_stand_in("end")
}

test "an option stands in for a choice, and other text can't" {
  currency = field_or("currency", text("EUR"))
  rule = Rule.compare(currency, :equal, field("account"))
  expect form.verdict_on(rule, [("account", "EUR")]) == :passed
  expect form.verdict_on(rule, [("account", "USD")]) == :failed(["currency", "account"])

  expect form.mistake_in(Rule.compare(field_or("currency", text("GBP")), :equal, field("account")))
    == :unfit_stand_in("currency")
  expect form.mistake_in(Rule.compare(currency, :equal, text("GBP")))
    == :impossible_value("currency", "GBP")
}

test "a field or a sum can't be a stand-in" {
  stand_in = each(
    field("price"),
    field_or("price", number(0)),
    number(1).plus(number(2)),
    number(1).minus(field("price")),
  )

  expect form.mistake_in(Rule.compare(field("price"), :equal, field_or("total", stand_in)))
    == :unfit_stand_in("total")
}
