// Compares the reasons for generated limits and entries with a plain model, which counts in steps
// of each kind's smallest unit.

import decimal
import fieldrules { Kind, Limit, Limits, Reason, RuleSet }
import time

// The range is small so that ties are common.
type Steps = Int where 1 <= it <= 5

type Sort = text | integer | decimal | date | time_of_day | moment

fn Sort.kind(self) -> Kind {
  match self {
    :text => :text
    :integer => :integer
    :decimal => :decimal(18)
    :date => :date
    :time_of_day => :time_of_day
    :moment => :moment
  }
}

// Numbers, dates and moments run from below zero to above it.
fn Sort.limit(self, steps: Steps) -> Limit {
  match self {
    :text => :length(steps)
    :integer => :decimal((steps - 3) * 10, 1)
    :decimal => :decimal(steps - 3, 18)
    :date => :date(date_at(steps))
    :time_of_day => :time_of_day(time.TimeOfDay.from_ms_since_midnight(997 + steps))
    :moment => :moment(Moment.epoch() + 1us * (steps - 3))
  }
}

fn Sort.written(self, steps: Steps) -> Text {
  match self {
    :text => " ".repeat(steps - 1) + "é"
    :integer => "{steps - 3}"
    :decimal => decimal.text(steps - 3, 18)
    :date => "{date_at(steps)}"
    :time_of_day => "{time.TimeOfDay.from_ms_since_midnight(997 + steps)}"
    :moment => "{Moment.epoch() + 1us * (steps - 3)}"
  }
}

fn date_at(steps: Steps) -> time.Date { time.Date.from_day_number(steps - 3) }

test "limits are refused, or give a reason, as the model does" (
  least: Steps?,
  most: Steps?,
  counts_from_today: (Bool, Bool),
  today: Steps,
) {
  sort = each(Sort.all)
  least_moves = sort is :date and counts_from_today.0 and least is not none
  most_moves = sort is :date and counts_from_today.1 and most is not none
  limits = Limits {
    least: least.map(at => if least_moves {
      Limit.days_from_today(at - today)
    } else {
      sort.limit(at)
    }),
    most: most.map(at => if most_moves {
      Limit.days_from_today(at - today)
    } else {
      sort.limit(at)
    }),
  }

  is_reversed =
    least is some(low) and most is some(high) and low > high and least_moves == most_moves
  rules = RuleSet.new([("it", sort.kind())], [], limits: [("it", limits)]) catch e {
    expect is_reversed and e.mistake == :least_above_most
    return
  }

  expect not is_reversed
  for steps in 1..=5 {
    record = Map<Text, Text>.of_pairs([("it", sort.written(steps))])
    expected: Reason? = if least is some(low) and steps < low {
      :below(sort.limit(low))
    } else if most is some(high) and steps > high {
      :above(sort.limit(high))
    } else {
      none
    }

    report = rules.check(record, today: date_at(today))
    expect report.reasons.get("it") == expected and report.is_valid() == (expected is none)
    expect rules.check(record).reasons.get("it")
      == if least_moves or most_moves { :needs_today } else { expected }
    expect rules.check(record, ["it"], date_at(today)).reasons.get("it") == :rejected
  }

  expect rules.check(Map()).is_valid()
}

test "with any limits, each invalid field has a reason that can be printed" (
  limits: Limits,
  today: time.Date?,
  input: Text,
) {
  for sort in Sort.all {
    for given in [limits, Limits { least: limits.least }, Limits { most: limits.most }] {
      rules = RuleSet.new([("it", sort.kind())], [], limits: [("it", given)]) catch _ { continue }
      for entered in [input, sort.written(3)] {
        report = rules.check(Map.of_pairs([("it", entered)]), today: today)
        expect report.reasons.keys() == report.invalid
        expect report.reasons.all((name, reason) => reason.sentence(name).starts_with("it "))
      }
    }
  }
}
