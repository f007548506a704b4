// Declares comparisons between fields of any kinds. Most are mistakes, and the rest have to work.

import ./helpers { TestForm, Usd }
import fieldrules {
  Kind, Mistake, Relation, Rule, RuleSet, Term, amount, compare, date, field, field_or, moment,
  number, text, time_of_day,
}
import time

type Operand = first_field | second_field | some_number | some_text
type Side = single(Operand) | sum(Operand, Operand) | difference(Operand, Operand)

fn Operand.term(self, first: Term) -> Term {
  match self {
    :first_field => first
    :second_field => field("second")
    :some_number => number(1)
    :some_text => text("7")
  }
}

fn Side.term(self, first: Term = field("first")) -> Term {
  match self {
    :single(x) => x.term(first)
    :sum(x, y) => x.term(first).plus(y.term(first))
    :difference(x, y) => x.term(first).minus(y.term(first))
  }
}

const kinds: [Kind] = [:text, :choice(["7"]), :integer, :decimal(18), :date, :time_of_day, :moment]
const inputs = ["", "7", "-9223372036854775808", "9999-12-31", "23:59", "0000-01-01T00:00:00Z"]

test "a comparison that was accepted gets a verdict on any record" (
  left: Side,
  relation: Relation,
  right: Side,
) {
  rule = Rule.compare(left.term(), relation, right.term())
  for first_kind in kinds {
    for second_kind in kinds {
      rules = RuleSet.new(
        [("first", first_kind), ("second", second_kind)],
        [("rule", rule)],
      ) catch e {
        expect e.mistake is :incomparable | :impossible_value(_, _) | :always_fails
        continue
      }

      for first in inputs {
        for second in inputs {
          report = rules.check(Map.of_pairs([("first", first), ("second", second)]))
          expect report.verdicts["rule"] is not :undecided(_) or report.invalid.size > 0
        }
      }
    }
  }
}

test "any text can be read as any kind" (kind: Kind, input: Text) {
  rules = RuleSet.new([("entry", kind)], [("rule", Rule.required("entry"))])
  report = rules.check(Map.of_pairs([("entry", input)]))
  expect (report.verdicts["rule"] is :undecided(_)) == (report.invalid == ["entry"])
}

// Returns the kinds of field that can be compared with the constant.
fn kinds_comparable_with(constant: Term) -> List<Kind> {
  kinds.filter(kind => {
    _ = RuleSet.new(
      [("entry", kind)],
      [("rule", Rule.compare(field("entry"), :equal, constant))],
    ) catch e {
      expect e.mistake == :incomparable
      return false
    }

    true
  })
}

test "each constant can be compared with its own kinds of field, and no others" {
  expect kinds_comparable_with(text("7")) == [:text, :choice(["7"])]
  expect kinds_comparable_with(each(number(7), amount(Usd.units(7)))) == [:integer, :decimal(18)]
  expect kinds_comparable_with(date(time.Date { year: 2027, month: 3, day: 5 })) == [:date]
  expect kinds_comparable_with(time_of_day(time.TimeOfDay {
    hour: 9,
    minute: 30,
    second: 0,
    ms: 0,
  })) == [:time_of_day]

  expect kinds_comparable_with(moment(Moment.epoch())) == [:moment]
}

// There's a constant of each sort, and some text that a field can't hold.
fn constants() -> List<Term> {
  [
    text("7"),
    text("8"),
    text(" 7"),
    text(" "),
    number(7),
    amount(Usd.units(7)),
    date(time.Date { year: 2027, month: 3, day: 5 }),
    time_of_day(time.TimeOfDay { hour: 9, minute: 30, second: 0, ms: 0 }),
    moment(Moment.epoch()),
  ]
}

test "a stand-in is accepted just when its field could be compared with it for equality" {
  form = TestForm { fields: [("entry", each(kinds))] }
  constant = each(constants())
  plain = field("entry")
  with_stand_in = field_or("entry", constant)
  rule = each(
    Rule.compare(with_stand_in, :equal, plain),
    Rule.required("entry").when(:negated(compare(plain, :not_equal, with_stand_in))),
  )

  can_compare = form.mistake_in(Rule.compare(plain, :equal, constant)) is none
  expect form.mistake_in(rule) == if can_compare { none } else { :unfit_stand_in("entry") }
}

test "a field of any kind is read as its stand-in when it's blank, and only then" {
  form = TestForm { fields: [("entry", each(kinds))] }
  constant = each(constants())
  plain = form.rule_set(Rule.compare(field("entry"), :not_equal, constant)) catch _ { return }
  rules = form.rule_set(Rule.compare(field_or("entry", constant), :not_equal, constant))
  for input in inputs {
    record = Map<Text, Text>.of_pairs([("entry", input)])
    expect rules.check(record, rejected: ["entry"]).verdicts["rule"] == :undecided(["entry"])
    if input == "" {
      expect rules.check(record).verdicts["rule"] == :failed(["entry"])
    } else {
      expect rules.check(record) == plain.check(record)
    }
  }
}

test "a stand-in excuses no mistake, and an unfit one is never overlooked" (
  left: Side,
  relation: Relation,
  right: Side,
) {
  plain = Rule.compare(left.term(), relation, right.term())
  without_first = TestForm { fields: [("second", :text)] }
  uses_first = without_first.mistake_in(plain) == :no_such_field("first")
  for constant in constants() {
    first = field_or("first", constant)
    rule = Rule.compare(left.term(first), relation, right.term(first))
    expect without_first.mistake_in(rule) == without_first.mistake_in(plain)

    for kind in kinds {
      form = TestForm { fields: [("first", kind), ("second", kind)] }
      is_unfit =
        uses_first and form.mistake_in(Rule.compare(field("first"), :equal, constant)) is not none
      added: Mistake? = if is_unfit { :unfit_stand_in("first") } else { none }
      expect form.mistake_in(rule) == (form.mistake_in(plain) else added)
    }
  }
}
