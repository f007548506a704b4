import ../tests/helpers { clock, day, instant }

fn sentence_on_entering(kind: Kind, input: Text) -> Text {
  report = RuleSet.new([("it", kind)], []).check(Map.of_pairs([("it", input)]))
  report.reasons["it"].sentence("it")
}

test "a choice's sentence lists the options as they can be entered" {
  expect sentence_on_entering(:choice(["guest", " firm", ""]), "frim")
    == `it must be one of "guest", "firm".`
  expect sentence_on_entering(:choice(each([], [" "])), "frim") == "it must be left blank."
}

test "a number's sentence gives its places, and is true of one that overflows" {
  expect sentence_on_entering(:integer, each("1.5", "9223372036854775808"))
    == "it must be a whole number, and not too large."
  expect sentence_on_entering(:decimal(1), "1.25")
    == "it must be a number with at most 1 decimal place, and not too large."
  expect sentence_on_entering(:decimal(18), "10")
    == "it must be a number with at most 18 decimal places, and not too large."
}

test "the sentence for a date or a time gives its form" {
  expect sentence_on_entering(:date, "2027-02-30")
    == "it must be a real date, written as YYYY-MM-DD."
  expect sentence_on_entering(:time_of_day, "9am")
    == "it must be a time on the 24-hour clock, written as HH:MM or HH:MM:SS."
  expect sentence_on_entering(:moment, "2027-01-06T09:00:00")
    == "it must be a date and time with its offset from UTC, written as YYYY-MM-DDTHH:MM:SS+HH:MM."
}

fn sentence_for(reason: Reason) -> Text { reason.sentence("it") }

test sentence_for {
  :below(:decimal(1, 2))               => "it must be at least 0.01."
  :above(:length(1))                   => "it must be at most 1 character long."
  :needs_today                         => "it can't be checked without today's date."
  :above(:days_from_today(-1))         => "it must be no later than 1 day before today."
  :above(:number(50))                  => "it must be at most 50."
  :below(:date(day("2027-06-01")))     => "it must be no earlier than 2027-06-01."
  :above(:time_of_day(clock("18:00"))) => "it must be no later than 18:00:00."
  :above(:moment(instant("2027-01-06T10:00:00+01:00"))) => "it must be no later than 2027-01-06T09:00:00Z."
  :below(:moment(instant("2027-01-06T09:00:00.000001Z"))) => "it must be no earlier than 2027-01-06T09:00:00.000001Z."
}

test "a limit beyond the calendar is given in days" {
  expect Reason.below(:days_from_today(Int.max_value())).sentence("start")
    == "start must be no earlier than 9,223,372,036,854,775,807 days after today."
  expect Reason.above(:days_from_today(Int.min_value())).sentence("start")
    == "start must be no later than 9,223,372,036,854,775,808 days before today."
}

test "a rejected field has only that reason, whatever it holds" (kind: Kind, input: Text) {
  report = RuleSet.new([("it", kind)], []).check(Map.of_pairs([("it", input)]), rejected: ["it"])
  expect report.reasons.keys() == ["it"] and report.reasons["it"] == :rejected
  expect report.reasons["it"].sentence("Your email") == "Your email wasn't accepted."
}

test "the invalid fields have reasons, in the same order, and no others do" {
  rules = RuleSet.new([("a", :text), ("b", :date), ("c", :integer), ("d", :date)], [])
  report = rules.check(Map.of_pairs([("c", "1"), ("b", "soon")]), rejected: ["token", "a", "a"])
  expect report.invalid == ["a", "b", "token"] and report.reasons.keys() == report.invalid
  expect report.reasons.values() is [:rejected, :wrong_kind(:date), :rejected]
}
