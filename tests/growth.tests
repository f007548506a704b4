// Nests rules deeply, in generated shapes, and limits the work that they take. A test counts CPU
// time in steps, so the limit is the same on any machine.

import fieldrules {
  Condition, Kind, Rule, RuleSet, all_of, any_of, blank, compare, equals, field, filled, number,
}
import tasks

// A way to put a condition inside another, beside tests of one more field.
type Layer = negated | first_of_all | last_of_all | first_of_any | last_of_any | two_of_three

table Input | text: Str {
  blank     | ""
  valid     | "1"
  typo      | "1o"
}

fn Layer.around(self, take inner: Condition, name: Str) -> Condition {
  match self {
    :negated => :negated(inner)
    :first_of_all => all_of([inner, filled(name)])
    :last_of_all => all_of([blank(name), inner])
    :first_of_any => any_of([inner, filled(name)])
    :last_of_any => any_of([blank(name), inner])
    :two_of_three => :at_least(2, [filled(name), inner, compare(field(name), :less, number(1))])
  }
}

const depth = 5000

// That's ample if the work is in proportion to the depth, and far too little for its square.
const limits = tasks.Limits { cpu: :total(100ms) }

test "a rule of any shape takes work in proportion to its size" (
  layers: [Layer; 2],
  inputs: [Input; 2],
) {
  names = List.filled_by(depth, at => "field {at}")
  var record = Map<Text, Text>()
  for at, name in names { record[name] = inputs[at % 2].text }

  report = tasks.isolated(limits: limits, () => {
    var nested = filled(names[0]), guarded = Rule.forbidden(names[0])
    for at, name in names {
      nested = layers[at % 2].around(nested, name)
      guarded = guarded.when(filled(name))
    }

    // One of the first two doesn't pass, and so its fields have to be found.
    RuleSet.new(names.map(name => (name, Kind.integer)), [
      ("false", Rule.excluding(nested)),
      ("true", Rule.excluding(:negated(nested))),
      ("guarded", guarded),
    ]).check(record)
  })

  expect (report.verdicts["true"] is :passed) == (report.verdicts["false"] is :failed(_))
  expect not report.is_valid()
}

test "a large rule isn't evaluated again for each rule that gives way to it" {
  names = List.filled_by(depth, at => "field {at}")
  report = tasks.isolated(limits: limits, () => {
    RuleSet.new(
      names.map(name => (name, Kind.integer)),
      names.map(name => (name, Rule.required(name))) + [("any", Rule.at_least_one(names))],
      gives_way: names.map(name => (name, Text("any"))),
    ).check(Map.of_pairs([("field 0", "1")]))
  })

  expect names[1..].all(name => report.verdicts[name] == :failed([name, "field 0"]))
}

test "a huge entry isn't normalized for each constant that it's compared with" {
  tests = List.filled_by(100, at => equals("city", "city {at}"))
  rules = RuleSet.new([("city", :text)], [("rule", Rule.excluding(any_of(tests)))])
  record = Map<Text, Text>.of_pairs([("city", "a" + "\u{301}\u{323}".repeat(10_000))])
  expect tasks.isolated(limits: limits, () => rules.check(record)).is_valid()
}
