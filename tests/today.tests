// Worked examples of limits that count from today.

import fieldrules { DeclarationError, Limit, Limits, Reason, Rule, RuleSet, field, number }
import time
import ./helpers { day }

const today = time.Date { year: 2027, month: 1, day: 6 }

fn booking() -> RuleSet {
  RuleSet.new(
    [("start", :date), ("end", :date), ("deposit_due", :date), ("email", :text)],
    [
      ("order", Rule.precedes("start", "end")),
      ("deposit", Rule.compare(field("start").minus(field("deposit_due")), :at_most, number(90))),
      ("email", Rule.required("email")),
    ],
    limits: [("start", Limits { least: :days_from_today(0), most: :days_from_today(730) })],
  )
}

fn start_limited_to(limits: Limits) -> RuleSet {
  RuleSet.new([("start", :date)], [], limits: [("start", limits)])
}

fn reason_for_start(rules: RuleSet, start: Text, given: time.Date? = today) -> Reason? {
  rules.check(Map.of_pairs([("start", start)]), today: given).reasons.get("start")
}

test "a start of 2072 for 2027 gets one complaint" {
  var record = Map<Text, Text>.of_pairs([
    ("start", "2072-03-05"),
    ("end", "2027-03-12"),
    ("deposit_due", "2027-01-20"),
  ])
  report = booking().check(record, today: today)
  expect report.invalid == ["start"]
    and report.reasons.values() == [:above(:date(day("2029-01-05")))]
  expect report.reasons["start"].sentence("start") == "start must be no later than 2029-01-05."
  expect report.verdicts.values()
    == [:undecided(["start"]), :undecided(["start"]), :failed(["email"])]

  record["start"] = "2027-03-05"
  record["email"] = "ann@example.com"
  corrected = booking().check(record, today: today)
  expect corrected.is_valid() and corrected.reasons.is_empty()
}

test "one rule set serves for any day" {
  rules = booking()
  expect reason_for_start(rules, each("2027-01-06", "2029-01-05")) is none
  expect reason_for_start(rules, "2027-01-05") == :below(:date(day("2027-01-06")))
  expect reason_for_start(rules, "2029-01-06") == :above(:date(day("2029-01-05")))

  tomorrow = time.Date { year: 2027, month: 1, day: 7 }
  expect reason_for_start(rules, "2027-01-06", tomorrow) == :below(:date(day("2027-01-07")))
  expect reason_for_start(rules, "2029-01-06", tomorrow) is none
}

test "being rejected, and then not fitting, come before any limit" {
  given: time.Date? = each(some(today), none)
  expect reason_for_start(booking(), "2027-02-30", given) is some(:wrong_kind(:date))
  report = booking().check(Map.of_pairs([("start", "2072-03-05")]), ["start"], given)
  expect report.invalid == ["start"] and report.reasons.values() == [:rejected]
}

test "with no today, a field that needs it is invalid unless it's blank" {
  report = booking().check(Map.of_pairs([("start", "2027-03-05")]))
  expect report.invalid == ["start"] and report.reasons["start"] == :needs_today
  expect booking().check(Map.of_pairs([("email", "ann@example.com")])).is_valid()
}

test "a least can't be above the most if both count from today" {
  expect start_limited_to(Limits {
    least: :days_from_today(1),
    most: :days_from_today(0),
  }) fails DeclarationError { name: "start", mistake: :least_above_most }

  yesterday = start_limited_to(Limits { least: :days_from_today(-1), most: :days_from_today(-1) })
  expect reason_for_start(yesterday, "2027-01-05") is none
}

test "a date and a count from today may cross, and then the least is the reason" {
  rules = start_limited_to(Limits { least: :date(day("2027-06-01")), most: :days_from_today(30) })
  expect reason_for_start(rules, "2027-03-01") == :below(:date(day("2027-06-01")))
  expect reason_for_start(rules, "2027-03-01", none) == :needs_today

  reversed =
    start_limited_to(Limits { least: :days_from_today(30), most: :date(day("1960-01-01")) })
  expect reason_for_start(reversed, "2027-01-06") == :below(:date(day("2027-02-05")))
}

test "a limit may be beyond either end of the calendar" {
  latest = Limit.days_from_today(Int.max_value())
  earliest = Limit.days_from_today(Int.min_value())
  widest = start_limited_to(Limits { least: earliest, most: latest })
  expect reason_for_start(widest, each("0000-01-01", "9999-12-31")) is none

  expect reason_for_start(start_limited_to(Limits { least: latest }), "9999-12-31")
    == :below(latest)
  expect reason_for_start(start_limited_to(Limits { most: earliest }), "0000-01-01")
    == :above(earliest)
}
