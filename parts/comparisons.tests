import time
import ../tests/helpers { TestForm, Usd }

// Checks one rule on the fields a, b and c, which are all of one kind.
fn abc_verdict(kind: Kind, rule: Rule, inputs: [Str]) -> Verdict {
  names: List<Text> = ["a", "b", "c"]
  form = TestForm { fields: names.map(name => (name, kind)) }
  form.verdict_on(rule, List.filled_by(inputs.size, at => (names[at], Text(inputs[at]))))
}

test "one date precedes another" {
  rule = Rule.precedes("a", "b")
  expect abc_verdict(:date, rule, ["2026-12-31", "2027-01-01"]) == :passed
  expect abc_verdict(:date, rule, ["2027-01-01", "2027-01-01"]) == :failed(["a", "b"])
  expect abc_verdict(:date, rule, ["9999-12-31", "0000-01-01"]) == :failed(["a", "b"])
  expect abc_verdict(:date, rule, ["2027-02-30", "2027-01-01"]) == :undecided(["a"])
}

test "a blank field passes a comparison, even beside an invalid one" {
  expect abc_verdict(:date, Rule.precedes("a", "b"), [each("2027-01-01", "soon", ""), ""])
    == :passed
}

test "a comparison with a blank field doesn't trigger a conditional rule" {
  is_minor = compare(field("a"), :less, number(18))
  expect abc_verdict(:integer, Rule.required("b").when(is_minor), ["17"]) == :failed(["a", "b"])
  expect abc_verdict(:integer, Rule.required("b").when(is_minor), [each("18", "")]) == :passed
  expect abc_verdict(:integer, Rule.required("b").when(:negated(is_minor)), [""])
    == :failed(["a", "b"])
}

test "a blank field isn't unequal to a text, but it does negate being equal to it" {
  is_abroad = compare(field("country"), :not_equal, text("US"))
  rules = RuleSet.new(
    [("country", :text), ("vat_id", :text)],
    [
      ("unequal", Rule.required("vat_id").when(is_abroad)),
      ("negated", Rule.required("vat_id").when(:negated(equals("country", "US")))),
    ],
  )

  failed: Verdict = :failed(["country", "vat_id"])
  expect rules.check(Map()).verdicts.values() == [:passed, failed]
  expect rules.check(Map.of_pairs([("country", "\u{200b}")])).verdicts.values() == [:passed, failed]
  expect rules.check(Map.of_pairs([("country", " US")])).verdicts.values() == [:passed, :passed]
  expect rules.check(Map.of_pairs([("country", "DE")])).verdicts.values() == [failed, failed]
}

test "each relation agrees with the language's own" (a: Int, b: Int, relation: Relation) {
  second = each(a, b)
  holds = match relation {
    :less => a < second
    :at_most => a <= second
    :equal => a == second
    :not_equal => a != second
    :at_least => a >= second
    :greater => a > second
  }

  verdict =
    abc_verdict(:integer, Rule.compare(field("a"), relation, field("b")), ["{a}", "{second}"])
  expect verdict == if holds { :passed } else { :failed(["a", "b"]) }
}

test "a duration counts days, through a leap day" {
  rule = Rule.compare(field("b").minus(field("a")), :at_most, number(2))
  expect abc_verdict(:date, rule, ["2027-02-28", "2027-03-02"]) == :passed
  expect abc_verdict(:date, rule, ["2028-02-28", "2028-03-02"]) == :failed(["b", "a"])
}

test "a deadline is a date that the caller gives" {
  rule = Rule.compare(field("a"), :at_most, date(time.Date { year: 2027, month: 6, day: 30 }))
  expect abc_verdict(:date, rule, ["2027-06-30"]) == :passed
  expect abc_verdict(:date, rule, ["2027-07-01"]) == :failed(["a"])
}

test "decimals add up exactly" {
  rule = Rule.compare(field("a").plus(field("b")), :equal, field("c"))
  expect abc_verdict(:decimal(2), rule, ["0.1", "0.2", "0.3"]) == :passed
  expect abc_verdict(:decimal(2), rule, ["0.75", "0.25", "1"]) == :passed
  expect abc_verdict(:decimal(2), rule, ["1.25", "-0.5", "0.75"]) == :passed
  expect abc_verdict(:decimal(2), rule, ["0.1", "0.2", "0.31"]) == :failed(["a", "b", "c"])
}

test "numbers with different places are compared by value" {
  rule = Rule.compare(field("a"), :greater, amount(Usd.units(150)))
  expect abc_verdict(:decimal(4), rule, ["1.5001"]) == :passed
  expect abc_verdict(:decimal(4), rule, ["1.5"]) == :failed(["a"])
  expect abc_verdict(:integer, rule, ["2"]) == :passed
}

test "a sum can be larger than an Int" {
  rule = Rule.compare(field("a").plus(field("b")), :greater, field("c"))
  expect abc_verdict(:integer, rule, ["{Int.max_value()}"; 3]) == :passed
  expect abc_verdict(:integer, rule, ["{Int.min_value()}"; 3]) == :failed(["a", "b", "c"])
}

test "free text is compared exactly with free text" {
  same = Rule.compare(field("a"), :equal, field("b"))
  expect abc_verdict(:text, same, ["sesame", "sesame"]) == :passed
  expect abc_verdict(:text, same, ["sesame", each("Sesame", "sesame ")]) == :failed(["a", "b"])
  different = Rule.compare(field("a"), :not_equal, field("b"))
  expect abc_verdict(:text, different, ["sesame", "sesame"]) == :failed(["a", "b"])
  expect abc_verdict(:text, different, ["sesame", "barley"]) == :passed
}

test "a blank confirmation of a password is only caught by all_or_none" {
  expect abc_verdict(:text, Rule.compare(field("a"), :equal, field("b")), ["sesame", ""]) == :passed
  expect abc_verdict(:text, Rule.all_or_none(["a", "b"]), ["sesame", ""]) == :failed(["a", "b"])
}

test "times of day are compared, and a duration counts seconds" {
  half_hour = Rule.compare(field("a").plus(number(30 * 60)), :at_most, field("b"))
  expect abc_verdict(:time_of_day, half_hour, ["09:45", "10:15"]) == :passed
  expect abc_verdict(:time_of_day, half_hour, ["09:45", "10:14:59.999"]) == :failed(["a", "b"])
  noon = time.TimeOfDay { hour: 12, minute: 0, second: 0, ms: 0 }
  morning = Rule.compare(field("a"), :less, time_of_day(noon))
  expect abc_verdict(:time_of_day, morning, ["11:59"]) == :passed
  expect abc_verdict(:time_of_day, morning, ["12:00"]) == :failed(["a"])
}

test "moments are compared across time zones, and before 1970" {
  rule = Rule.precedes("a", "b")
  expect abc_verdict(:moment, rule, ["2027-01-06T10:00:00+02:00", "2027-01-06T09:00:00Z"])
    == :passed
  early = Rule.compare(field("a"), :less, moment(Moment.epoch()))
  expect abc_verdict(:moment, early, ["1969-12-31T23:59:59.5Z"]) == :passed
  expect abc_verdict(:moment, early, ["1970-01-01T00:00:00Z"]) == :failed(["a"])
}

test "one microsecond tells two moments apart" {
  earlier = "9999-12-31T23:59:59.999998Z"
  later = "9999-12-31T23:59:59.999999Z"
  expect abc_verdict(:moment, Rule.precedes("a", "b"), [earlier, later]) == :passed
  deadline = time.parse(earlier) else panic("it's a valid moment")
  rule = Rule.compare(field("a"), :at_most, moment(deadline))
  expect abc_verdict(:moment, rule, [earlier]) == :passed
  expect abc_verdict(:moment, rule, [later]) == :failed(["a"])
}

test "times of day don't wrap at midnight" {
  expect abc_verdict(:time_of_day, Rule.precedes("a", "b"), ["23:00", "01:00"])
    == :failed(["a", "b"])
}

test "a night shift has its real length only as moments" {
  one_hour = Rule.compare(field("b").minus(field("a")), :at_most, number(3600))
  expect abc_verdict(:time_of_day, one_hour, ["22:00", "06:00"]) == :passed
  expect abc_verdict(:moment, one_hour, ["2027-01-06T22:00:00Z", "2027-01-07T06:00:00Z"])
    == :failed(["b", "a"])
}

test "a difference of moments is compared with one of times of day, to the microsecond" {
  hours = field("closes").minus(field("opens"))
  rules = RuleSet.new(
    [("opens", :time_of_day), ("closes", :time_of_day), ("start", :moment), ("end", :moment)],
    [("rule", Rule.compare(field("end").minus(field("start")), :at_most, hours))],
  )

  var record = Map<Text, Text>.of_pairs([
    ("opens", "09:00"),
    ("closes", "17:00"),
    ("start", "2027-01-06T09:00:00+01:00"),
    ("end", "2027-01-06T16:00:00Z"),
  ])

  expect rules.check(record).verdicts["rule"] == :passed
  record["end"] = "2027-01-06T16:00:00.000001Z"
  expect rules.check(record).verdicts["rule"] == :failed(["end", "start", "closes", "opens"])
}

test "subtracting a difference adds its second part back" {
  rule = Rule.compare(field("a").minus(field("b").minus(field("c"))), :equal, number(7))
  expect abc_verdict(:integer, rule, ["10", "4", "1"]) == :passed
  expect abc_verdict(:integer, rule, ["12", "4", "1"]) == :failed(["a", "b", "c"])
}

test "a difference can be on the right" {
  rule = Rule.compare(field("a"), :at_most, field("b").minus(number(7)))
  expect abc_verdict(:date, rule, ["2027-03-01", "2027-03-08"]) == :passed
  expect abc_verdict(:date, rule, ["2027-03-02", "2027-03-08"]) == :failed(["a", "b"])
}
