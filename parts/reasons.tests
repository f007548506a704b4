fn sentence_for(kind: Kind, input: Text) -> Text {
  report = RuleSet.new([("it", kind)], []).check(Map.of_pairs([("it", input)]))
  report.reasons["it"].sentence("it")
}

test "a choice's sentence lists the options as they can be entered" {
  expect sentence_for(:choice(["guest", " firm", ""]), "frim")
    == `it must be one of "guest", "firm".`
  expect sentence_for(:choice(each([], [" "])), "frim") == "it must be left blank."
}

test "a number's sentence gives its places, and is true of one that overflows" {
  expect sentence_for(:integer, each("1.5", "9223372036854775808"))
    == "it must be a whole number, and not too large."
  expect sentence_for(:decimal(1), "1.25")
    == "it must be a number with at most 1 decimal place, and not too large."
  expect sentence_for(:decimal(18), "10")
    == "it must be a number with at most 18 decimal places, and not too large."
}

test "the sentence for a date or a time gives its form" {
  expect sentence_for(:date, "2027-02-30") == "it must be a real date, written as YYYY-MM-DD."
  expect sentence_for(:time_of_day, "9am")
    == "it must be a time on the 24-hour clock, written as HH:MM or HH:MM:SS."
  expect sentence_for(:moment, "2027-01-06T09:00:00")
    == "it must be a date and time with its offset from UTC, written as YYYY-MM-DDTHH:MM:SS+HH:MM."
}

test "a rejected field has only that reason, whatever it holds" (kind: Kind, input: Text) {
  report = RuleSet.new([("it", kind)], []).check(Map.of_pairs([("it", input)]), rejected: ["it"])
  expect report.reasons.keys() == ["it"] and report.reasons["it"] == :rejected
  expect report.reasons["it"].sentence("Your email") == "Your email wasn't accepted."
}

test "the invalid fields have reasons, in the same order, and no others do" {
  rules = RuleSet.new([("a", :text), ("b", :date), ("c", :integer), ("d", :date)], [])
  report = rules.check(Map.of_pairs([("c", "1"), ("b", "soon")]), rejected: ["token", "a", "a"])
  expect report.invalid == ["a", "b", "token"] and report.reasons.keys() == report.invalid
  expect report.reasons.values() is [:rejected, :wrong_kind(:date), :rejected]
}
