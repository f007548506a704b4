// Worked examples of text that can be written in more than one way.

import fieldrules { DeclarationError, Kind, Limits, Report, Rule, equals, field, field_or, text }
import ./helpers { TestForm }

const form = TestForm {
  fields: [
    ("payer", :text),
    ("vat_id", :text),
    ("requester", :choice(["ann", "bob"])),
    ("approver", :text),
    ("password", :text),
    ("again", :text),
  ],
}

fn with_longest_payer(length: Int) -> TestForm {
  TestForm { ..form, limits: [("payer", Limits { most: :length(length) })] }
}

fn vat_rule(payer: Str) -> Rule { Rule.required("vat_id").when(equals("payer", payer)) }

test "spaces around free text or a constant don't get round a rule" {
  rule = vat_rule(each("firm", " firm"))
  expect form.verdict_on(rule, [("payer", each("firm ", " firm", "firm"))])
    == :failed(["payer", "vat_id"])
}

test "case, a space inside and an invisible character all count" {
  expect form.verdict_on(vat_rule("firm"), [("payer", each("Firm", "fi rm", "firm\u{200b}"))])
    == :passed
}

test "a space can still take free text above its most" {
  report = with_longest_payer(4).report_on(vat_rule("firm"), [("payer", "firm ")])
  expect report.reasons["payer"] == :above(:length(4))
  expect report.verdicts["rule"] == :undecided(["payer"])
}

test "spaces don't make free text differ from a choice" {
  rule = Rule.compare(field("requester"), :not_equal, field("approver"))
  expect form.verdict_on(rule, [("requester", each("ann ", "ann")), ("approver", "ann ")])
    == :failed(["requester", "approver"])
  expect form.verdict_on(rule, [("requester", "ann"), ("approver", "bob ")]) == :passed
}

test "two free-text fields are compared exactly" {
  rule = Rule.compare(field("password"), :equal, field("again"))
  (password, again): (Text, Text) = each(("apple ", "apple"), ("caf\u{e9}", "cafe\u{301}"))
  expect form.verdict_on(rule, [("password", password), ("again", again)])
    == :failed(["password", "again"])
  expect form.verdict_on(rule, [("password", password), ("again", password)]) == :passed
}

test "a stand-in is compared as its field's entry would be" {
  differ = Rule.compare(field("requester"), :not_equal, field_or("approver", text("ann ")))
  expect form.verdict_on(differ, [("requester", "ann")]) == :failed(["requester", "approver"])
  same = Rule.compare(field("password"), :equal, field_or("again", text("apple")))
  expect form.verdict_on(same, [("password", "apple ")]) == :failed(["password", "again"])
}

test "a choice's constant or stand-in can't have spaces around it" {
  expect form.mistake_in(Rule.excluding(equals("requester", "ann ")))
    == :impossible_value("requester", "ann ")
  expect form.mistake_in(
    Rule.compare(field_or("requester", text("ann ")), :equal, field("approver"))
  ) == :unfit_stand_in("requester")
}

test "two constants are compared exactly" {
  expect form.mistake_in(
    Rule.compare(text("caf\u{e9}"), :equal, text(each("caf\u{e9} ", "cafe\u{301}")))
  ) == :always_fails
}

const zurich: List<Text> = ["Z\u{fc}rich", "Zu\u{308}rich"]

fn canton_report(city: Kind, constant: Str, entered: Text) -> Report {
  rule = Rule.required("canton").when(equals("city", constant))
  TestForm { fields: [("city", city), ("canton", :text)] }.report_on(rule, [("city", entered)])
}

test "either spelling will do in an option, a constant and an entry" {
  city: Kind = each(:choice([each(zurich), "Bern"]), :text)
  report = canton_report(city, each(zurich), each(zurich))
  expect report.invalid == [] and report.verdicts["rule"] == :failed(["city", "canton"])
}

test "two options can be equivalent, and a sentence lists both as they were declared" {
  report = canton_report(:choice(zurich), zurich[0], each(zurich))
  expect report.verdicts["rule"] == :failed(["city", "canton"])
  expect canton_report(:choice(zurich), zurich[0], "Bern").reasons["city"].sentence("city")
    == "city must be one of \"Z\u{fc}rich\", \"Zu\u{308}rich\"."
}

test "a choice still minds accents, case and full-width letters" {
  entered: Text = each("Zurich", "z\u{fc}rich", "\u{ff22}ern")
  city: Kind = :choice([each(zurich), "Bern"])
  expect canton_report(city, "Bern", entered).reasons["city"] is :wrong_kind(kind)
    and kind.value == city
}

test "a length counts the code points as they're written" {
  limited = with_longest_payer(6)
  expect limited.report_on(vat_rule("firm"), [("payer", zurich[0])]).is_valid()
  expect limited.report_on(vat_rule("firm"), [("payer", zurich[1])]).invalid == ["payer"]
  expect limited.report_on(vat_rule(each(zurich[1], "firm   ")), []) fails DeclarationError {
    name: "rule",
    mistake: :impossible_value("payer", _),
  }
}
