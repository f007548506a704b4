// Declares comparisons between fields of any kinds. Most are mistakes, and the rest have to work.

import fieldrules {
  Kind, Relation, Rule, RuleSet, Term, amount, date, field, moment, number, text, time_of_day,
}
import time

type Operand = first_field | second_field | some_number | some_text
type Side = single(Operand) | sum(Operand, Operand) | difference(Operand, Operand)

fn Operand.term(self) -> Term {
  match self {
    :first_field => field("first")
    :second_field => field("second")
    :some_number => number(1)
    :some_text => text("7")
  }
}

fn Side.term(self) -> Term {
  match self {
    :single(x) => x.term()
    :sum(x, y) => x.term().plus(y.term())
    :difference(x, y) => x.term().minus(y.term())
  }
}

const kinds: [Kind] = [:text, :choice(["7"]), :integer, :decimal(18), :date, :time_of_day, :moment]
const inputs = ["", "7", "-9223372036854775808", "9999-12-31", "23:59", "0000-01-01T00:00:00Z"]

test "a comparison that was accepted gets a verdict on any record" (
  left: Side,
  relation: Relation,
  right: Side,
) {
  rule = Rule.compare(left.term(), relation, right.term())
  for first_kind in kinds {
    for second_kind in kinds {
      rules = RuleSet.new(
        [("first", first_kind), ("second", second_kind)],
        [("rule", rule)],
      ) catch e {
        expect e.mistake is :incomparable | :impossible_value(_, _) | :always_fails
        continue
      }

      for first in inputs {
        for second in inputs {
          report = rules.check(Map.of_pairs([("first", first), ("second", second)]))
          expect report.verdicts["rule"] is not :undecided(_) or report.invalid.size > 0
        }
      }
    }
  }
}

test "any text can be read as any kind" (kind: Kind, input: Text) {
  rules = RuleSet.new([("entry", kind)], [("rule", Rule.required("entry"))])
  report = rules.check(Map.of_pairs([("entry", input)]))
  expect (report.verdicts["rule"] is :undecided(_)) == (report.invalid == ["entry"])
}

type Usd = Decimal(2)

// Returns the kinds of field that can be compared with the constant.
fn kinds_comparable_with(constant: Term) -> List<Kind> {
  kinds.filter(kind => {
    _ = RuleSet.new(
      [("entry", kind)],
      [("rule", Rule.compare(field("entry"), :equal, constant))],
    ) catch e {
      expect e.mistake == :incomparable
      return false
    }

    true
  })
}

test "each constant can be compared with its own kinds of field, and no others" {
  expect kinds_comparable_with(text("7")) == [:text, :choice(["7"])]
  expect kinds_comparable_with(each(number(7), amount(Usd.units(7)))) == [:integer, :decimal(18)]
  expect kinds_comparable_with(date(time.Date { year: 2027, month: 3, day: 5 })) == [:date]
  expect kinds_comparable_with(time_of_day(time.TimeOfDay {
    hour: 9,
    minute: 30,
    second: 0,
    ms: 0,
  })) == [:time_of_day]

  expect kinds_comparable_with(moment(Moment.epoch())) == [:moment]
}
