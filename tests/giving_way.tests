// Worked examples of a rule that gives way to another.

import fieldrules {
  DeclarationError, Kind, Limits, Mistake, Report, Rule, RuleSet, Verdict, field, number,
}
import time

const fields: [(Text, Kind)] = [
  ("start", :date),
  ("end", :date),
  ("nights", :integer),
  ("email", :text),
]

fn booking_rules() -> List<(Text, Rule)> {
  stay = field("end").minus(field("start"))
  [
    ("order", Rule.precedes("start", "end")),
    ("stay", Rule.compare(stay, :at_least, number(2))),
    ("count", Rule.compare(stay, :equal, field("nights"))),
    ("email", Rule.required("email")),
  ]
}

fn refusal_of(gives_way: [(Text, Text)]) -> (Text, Mistake)? {
  _ = RuleSet.new(fields, booking_rules(), gives_way: gives_way) catch e {
    return (e.name, e.mistake)
  }

  none
}

test "several rules can give way, to the same rule or to different ones" {
  expect refusal_of([("stay", "order"), ("count", each("order", "email"))]) is none
}

test "both names have to be those of declared rules" {
  expect refusal_of([("stay", "ordre")]) == ("stay", :no_such_rule("ordre"))
  expect refusal_of([("stay", "start")]) == ("stay", :no_such_rule("start"))
  expect refusal_of([("saty", "order")]) == ("saty", :undeclared_rule)
}

test "a rule can't give way to itself" {
  expect refusal_of([("count", "order"), ("stay", "stay")]) == ("stay", :gives_way_to_itself)
}

test "a rule can't give way twice, even to the same rule" {
  expect refusal_of([("stay", "order"), ("stay", each("email", "order"))])
    == ("stay", :gives_way_twice)
}

test "a rule can't give way to one that gives way, whichever is declared first" {
  refusal: (Text, Mistake) = ("stay", :gives_way_in_chain("count"))
  expect refusal_of([("stay", "count"), ("count", "order")]) == refusal
  expect refusal_of([("count", "order"), ("stay", "count")]) == refusal
  expect refusal_of([("stay", "count"), ("count", "stay")]) == refusal
}

test "a chain is reported after any other mistake in giving way" {
  rules = ["a", "b", "c", "d"].map(name => (Text(name), Rule.required("email")))
  chain: List<(Text, Text)> = [("a", "b"), ("b", "c")]
  expect RuleSet.new(fields, rules, gives_way: chain + [("d", "d")]) fails DeclarationError {
    name: "d",
    mistake: :gives_way_to_itself,
  }

  expect RuleSet.new(fields, rules, gives_way: chain) fails DeclarationError {
    name: "a",
    mistake: :gives_way_in_chain("b"),
  }
}

test "a rule that's refused on its own is refused though it gives way" {
  rules = booking_rules() + [("none", Rule.exactly_one([]))]
  expect RuleSet.new(fields, rules, gives_way: [
    ("none", each("order", "ordre")),
  ]) fails DeclarationError { name: "none", mistake: :always_fails }
}

const to_order: [(Text, Text)] = [("stay", "order"), ("count", "order")]
const email = "ann@example.com"

// Takes the start, the end, the nights and the email.
fn booking_report(entered: [Str; 4], gives_way: [(Text, Text)] = to_order) -> Report {
  record = Map.of_pairs(List.filled_by(4, at => (fields[at].0, Text(entered[at]))))
  RuleSet.new(fields, booking_rules(), gives_way: gives_way).check(record)
}

test "a swapped booking gets one complaint" {
  report = booking_report(["2027-03-12", "2027-03-05", "7", email])
  expect report.verdicts.keys() == ["order", "stay", "count", "email"]
  expect report.verdicts.values() == [:failed(["start", "end"]), :passed, :passed, :passed]
  expect not report.is_valid() and report.invalid == []
}

test "a rule that doesn't give way still fails" {
  swapped = ["2027-03-12", "2027-03-05", "7", ""]
  expect booking_report(swapped).verdicts.values()
    == [:failed(["start", "end"]), :passed, :passed, :failed(["email"])]
  expect booking_report(swapped, gives_way: []).verdicts
      .count((_, verdict) => verdict is :failed(_))
    == 4
}

test "a rule is checked as usual when the one that it gives way to passes" {
  expect booking_report(["2027-03-05", "2027-03-06", "7", email]).verdicts.values()
    == [:passed, :failed(["end", "start"]), :failed(["end", "start", "nights"]), :passed]
  expect booking_report(["2027-03-05", "2027-03-12", "7", email]).is_valid()
}

test "an undecided rule gives way too, and its field stays invalid" {
  swapped = booking_report(["2027-03-12", "2027-03-05", "seven", email])
  expect swapped.invalid == ["nights"] and swapped.reasons["nights"] is :wrong_kind(_)
  expect swapped.verdicts.values() == [:failed(["start", "end"]), :passed, :passed, :passed]
  expect booking_report(["2027-03-05", "2027-03-12", "seven", email]).verdicts.values()
    == [:passed, :passed, :undecided(["nights"]), :passed]
}

test "no rule fails for a mistyped start, or for blank dates" {
  report = booking_report(["2027-02-30", "2027-03-12", "7", email])
  waits: Verdict = :undecided(["start"])
  expect report.invalid == ["start"] and report.reasons["start"] is :wrong_kind(_)
  expect report.verdicts.values() == [waits, waits, waits, :passed]
  expect booking_report(["", "", "", email]).is_valid()
}

// The email is blank, and its rule gives way to one on a start that has a limit.
fn without_email(start: Text, today: time.Date?) -> Report {
  RuleSet.new(
    fields,
    [("order", Rule.precedes("start", "end")), ("email", Rule.required("email"))],
    limits: [("start", Limits { most: :days_from_today(730) })],
    gives_way: [("email", "order")],
  ).check(Map.of_pairs([("start", start), ("end", "2027-03-12")]), today: today)
}

test "a rule waits for a field of the other rule until that's known to be within its limits" {
  today = time.Date { year: 2027, month: 1, day: 6 }
  waits: Verdict = :undecided(["start"])
  expect without_email("2072-03-05", today).verdicts.values() == [waits, waits]
  expect without_email("2027-03-05", none).verdicts.values() == [waits, waits]
  expect without_email("2027-03-05", today).verdicts["email"] == :failed(["email", "start", "end"])

  report = without_email("\u{200b}", none)
  expect report.invalid == [] and report.verdicts["email"] == :failed(["email", "start"])
}

// The two passwords differ, and "same" is declared before the rule that it gives way to.
fn sign_in_verdicts(token: Str, rejected: [Text] = []) -> Map<Text, Verdict> {
  rules = RuleSet.new(
    [("password", :text), ("again", :text), ("token", :text)],
    [
      ("same", Rule.compare(field("password"), :equal, field("again"))),
      ("one", Rule.exactly_one(["password", "token"])),
    ],
    gives_way: [("same", "one")],
  )

  record = Map<Text, Text>.of_pairs([("password", "apple"), ("again", "apply"), ("token", token)])
  rules.check(record, rejected).verdicts
}

test "a comparison can give way to a rule on a group" {
  verdicts = sign_in_verdicts("t1")
  expect verdicts["one"] == :failed(["password", "token"]) and verdicts["same"] == :passed
}

test "a failure also names the fields that keep the other rule from failing" {
  verdicts = sign_in_verdicts("")
  expect verdicts["one"] == :passed and verdicts["same"] == :failed(["password", "again", "token"])
}

test "a rule doesn't fail while a correction could make it give way" {
  verdicts = sign_in_verdicts("t?", rejected: ["token"])
  expect verdicts["one"] == :undecided(["token"]) and verdicts["same"] == :undecided(["token"])
}

test "a rule that's undecided on its own waits for just its own fields" {
  expect sign_in_verdicts("t?", rejected: ["token", "again"])["same"] == :undecided(["again"])
}
