// Keeps a rule set that uses every feature in a constant. This file stops compiling if any part of
// a RuleSet is something that a constant can't hold.

import ./helpers { Usd }
import fieldrules {
  Kind, Limit, Limits, Reason, Rule, RuleSet, equals, field, field_or, number, text,
}
import time

fn booking_rules() -> RuleSet {
  RuleSet.new(
    [
      ("start", :date),
      ("end", :date),
      ("payer", :choice(["guest", "firm"])),
      ("city", :choice(["Zu\u{308}rich"])),
      ("vat_id", :text),
      ("guests", :integer),
      ("price", :decimal(2)),
      ("arrival", :time_of_day),
      ("booked", :moment),
    ],
    [
      ("order", Rule.precedes("start", "end")),
      ("stay", Rule.compare(field("end").minus(field("start")), :at_least, number(2))),
      ("vat", Rule.required("vat_id").when(equals("payer", "firm"))),
      ("id", Rule.compare(field_or("payer", text("guest")), :not_equal, field("vat_id"))),
      ("price", Rule.compare(field("price"), :greater, field_or("guests", number(1)))),
      ("times", Rule.all_or_none(["arrival", "booked"])),
    ],
    limits: [
      ("start", Limits { least: :date(time.Date { year: 2027, month: 1, day: 1 }) }),
      ("end", Limits { most: :days_from_today(730) }),
      ("vat_id", Limits { most: :length(8) }),
      ("guests", Limits { least: :number(1) }),
      ("price", Limits { most: Limit.amount(Usd.units(500)) }),
      ("arrival", Limits { most: :time_of_day(time.TimeOfDay.from_ms_since_midnight(1000)) }),
      ("booked", Limits { least: :moment(Moment.epoch()) }),
    ],
    gives_way: [("stay", "order")],
  ) catch e {
    panic("{e}")
  }
}

const rules: RuleSet = booking_rules()

test "a rule set in a constant has its choices, limits and giving way" {
  report = rules.check(
    Map.of_pairs([("start", "2027-03-12"), ("end", "2027-03-05"), ("payer", "frim")]),
    today: time.Date { year: 2027, month: 1, day: 6 },
  )

  expect report.verdicts["order"] == :failed(["start", "end"])
    and report.verdicts["stay"] == :passed
  expect report.reasons["payer"].sentence("payer") == `payer must be one of "guest", "firm".`
}

const names = ["start", "end", "payer", "city", "vat_id", "guests", "price", "arrival", "booked"]

const inputs = [
  "",
  "2026-12-31",
  "2027-03-05",
  "2027-03-06",
  "firm ",
  "Z\u{fc}rich",
  "0",
  "7",
  "09:30",
  "2027-01-06T09:00:00Z",
]

test "it gives the same reports as one that's built as the program runs" (
  picks: [u8; names.size],
  today: time.Date?,
) {
  var record = Map<Text, Text>()
  for at, name in names { record[name] = inputs[picks[at] % inputs.size] }
  expect rules.check(record, today: today) == booking_rules().check(record, today: today)
}

test "a reason holds its kind in a Frozen, which callers may rely on" {
  reason = rules.check(Map.of_pairs([("start", "soon")])).reasons["start"]
  expect reason == Reason.wrong_kind(Frozen.of(Kind.date))
  expect reason is :wrong_kind(kind) and kind.value == :date
}
