// Worked examples of a rule that gives way to another.

import fieldrules { DeclarationError, Kind, Mistake, Rule, RuleSet, field, number }

const fields: [(Text, Kind)] = [
  ("start", :date),
  ("end", :date),
  ("nights", :integer),
  ("email", :text),
]

fn booking_rules() -> List<(Text, Rule)> {
  stay = field("end").minus(field("start"))
  [
    ("order", Rule.precedes("start", "end")),
    ("stay", Rule.compare(stay, :at_least, number(2))),
    ("count", Rule.compare(stay, :equal, field("nights"))),
    ("email", Rule.required("email")),
  ]
}

fn refusal_of(gives_way: [(Text, Text)]) -> (Text, Mistake)? {
  _ = RuleSet.new(fields, booking_rules(), gives_way: gives_way) catch e {
    return (e.name, e.mistake)
  }

  none
}

test "several rules can give way, to the same rule or to different ones" {
  expect refusal_of([("stay", "order"), ("count", each("order", "email"))]) is none
}

test "both names have to be those of declared rules" {
  expect refusal_of([("stay", "ordre")]) == ("stay", :no_such_rule("ordre"))
  expect refusal_of([("stay", "start")]) == ("stay", :no_such_rule("start"))
  expect refusal_of([("saty", "order")]) == ("saty", :undeclared_rule)
}

test "a rule can't give way to itself" {
  expect refusal_of([("count", "order"), ("stay", "stay")]) == ("stay", :gives_way_to_itself)
}

test "a rule can't give way twice, even to the same rule" {
  expect refusal_of([("stay", "order"), ("stay", each("email", "order"))])
    == ("stay", :gives_way_twice)
}

test "a rule can't give way to one that gives way, whichever is declared first" {
  refusal: (Text, Mistake) = ("stay", :gives_way_in_chain("count"))
  expect refusal_of([("stay", "count"), ("count", "order")]) == refusal
  expect refusal_of([("count", "order"), ("stay", "count")]) == refusal
  expect refusal_of([("stay", "count"), ("count", "stay")]) == refusal
}

test "a rule that's refused on its own is refused though it gives way" {
  rules = booking_rules() + [("none", Rule.exactly_one([]))]
  expect RuleSet.new(fields, rules, gives_way: [
    ("none", each("order", "ordre")),
  ]) fails DeclarationError { name: "none", mistake: :always_fails }
}
