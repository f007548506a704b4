// Worked examples of a field's limits.

import ./helpers { TestForm, Usd, clock, day, instant }
import fieldrules {
  DeclarationError, Kind, Limit, Limits, Mistake, Reason, Rule, RuleSet, equals, field, field_or,
  number, text,
}

type Tenths = Decimal(1)

fn reason_for(kind: Kind, limits: Limits, input: Text) -> Reason? {
  rules = RuleSet.new([("it", kind)], [], limits: [("it", limits)])
  rules.check(Map.of_pairs([("it", input)])).reasons.get("it")
}

fn mistake_in_limits(kind: Kind, limits: Limits) -> Mistake? {
  _ = RuleSet.new([("other", :text), ("it", kind)], [], limits: [("it", limits)]) catch e {
    expect e.name == "it"
    return e.mistake
  }

  none
}

fn order_form() -> RuleSet {
  net = field("price").minus(field_or("discount", number(0)))
  RuleSet.new(
    [("price", :decimal(2)), ("discount", :decimal(2)), ("total", :decimal(2))],
    [("sum", Rule.compare(net, :equal, field("total")))],
    limits: [("discount", Limits { least: Limit.amount(Usd.units(1)), most: :number(50) })],
  )
}

test "a blank field breaks no limit, and its stand-in may lie outside them" {
  expect order_form().check(Map.of_pairs([("price", "100.00"), ("total", "100.00")])).is_valid()
}

test "an entry outside its limits is unknown, and its stand-in isn't used" {
  (discount, reason) =
    each(("50.01", Reason.above(:number(50))), ("0.00", Reason.below(:decimal(1, 2))))
  report = order_form()
    .check(Map.of_pairs([("price", "100.00"), ("discount", discount), ("total", "100.00")]))
  expect report.invalid == ["discount"] and report.reasons["discount"] == reason
  expect report.verdicts["sum"] == :undecided(["discount"])
}

test "a limit includes its own value" {
  (discount, total) = each(("50.00", "50.00"), ("0.01", "99.99"))
  expect order_form()
    .check(Map.of_pairs([("price", "100.00"), ("discount", discount), ("total", total)]))
    .is_valid()
  expect reason_for(:integer, Limits { least: :number(5), most: :number(5) }, "5") is none
}

test "a constant in a rule may lie outside the limits" {
  rules = RuleSet.new(
    [("age", :integer)],
    [("rule", Rule.compare(field("age"), :equal, number(200)))],
    limits: [("age", Limits { most: :number(130) })],
  )

  expect rules.check(Map.of_pairs([("age", "30")])).verdicts["rule"] == :failed(["age"])
}

test "a time of day is limited to the millisecond" {
  hours = Limits { least: :time_of_day(clock("08:00")), most: :time_of_day(clock("18:00")) }
  expect reason_for(:time_of_day, hours, each("08:00", "18:00", "18:00:00.0009")) is none
  expect reason_for(:time_of_day, hours, "18:00:00.001") == :above(:time_of_day(clock("18:00")))
  expect reason_for(:time_of_day, hours, "07:59:59.999") == :below(:time_of_day(clock("08:00")))
}

test "a moment is limited whatever its offset" {
  most: Limit = :moment(instant("2027-01-06T09:00:00Z"))
  expect reason_for(:moment, Limits { most }, "2027-01-06T10:00:00+01:00") is none
  late = each("2027-01-06T10:00:01+01:00", "2027-01-06T09:00:00.000001Z")
  expect reason_for(:moment, Limits { most }, late) == :above(most)
}

test "a limit isn't rounded to its field's places" {
  least = Limit.amount(Tenths.units(15))
  expect reason_for(:integer, Limits { least }, "2") is none
  expect reason_for(:integer, Limits { least }, "1") == :below(least)
  expect reason_for(:integer, Limits { least: :decimal(12, 1), most: :decimal(18, 1) }, "2")
    == :above(:decimal(18, 1))
}

test "a number that overflows doesn't fit its kind, whatever its limits" {
  expect reason_for(:integer, Limits { most: :number(5) }, "9223372036854775808")
    is some(:wrong_kind(:integer))
}

test "a limit has to suit its field's kind, and none suits a choice" {
  (limit, suited): (Limit, List<Kind>) = each(
    (:number(30), [:integer, :decimal(2)]),
    (:decimal(15, 1), [:integer, :decimal(2)]),
    (:date(day("2027-01-06")), [:date]),
    (:days_from_today(0), [:date]),
    (:time_of_day(clock("08:00")), [:time_of_day]),
    (:moment(instant("2027-01-06T09:00:00Z")), [:moment]),
    (:length(2), [:text]),
  )

  kind: Kind = each(:text, :choice(["30"]), :integer, :decimal(2), :date, :time_of_day, :moment)
  limits =
    each(Limits { least: limit }, Limits { most: limit }, Limits { least: limit, most: limit })
  expect mistake_in_limits(kind, limits) == if suited.has(kind) { none } else { :unfit_limit }
}

test "a least can't be above the most" {
  expect mistake_in_limits(:integer, Limits {
    least: :number(5),
    most: each(:number(4), :decimal(499, 2)),
  }) == :least_above_most

  expect mistake_in_limits(:integer, Limits {
    least: :number(5),
    most: each(:number(5), :decimal(500, 2)),
  }) is none

  expect mistake_in_limits(:time_of_day, Limits {
    least: :time_of_day(clock("22:00")),
    most: :time_of_day(clock("06:00")),
  }) == :least_above_most
}

test "limits are given once, to a field that's declared" {
  fields: [(Text, Kind)] = [("age", :integer)]
  least = Limits { least: :number(0) }
  expect RuleSet.new(fields, [("rule", Rule.required("name"))], limits: [
    ("aeg", least),
  ]) fails DeclarationError { name: "aeg", mistake: :undeclared_field }
  expect RuleSet.new(fields, [], limits: [
    ("age", least),
    ("age", Limits { most: :number(130) }),
  ]) fails DeclarationError { name: "age", mistake: :duplicate_limits }
}

fn sign_in() -> RuleSet {
  RuleSet.new(
    [("password", :text), ("token", :text)],
    [("one", Rule.exactly_one(["password", "token"]))],
    limits: [("password", Limits { least: :length(8), most: :length(64) })],
  )
}

test "a length is in code points, and a short password isn't repeated" {
  report = sign_in().check(Map.of_pairs([("password", "naïveté"), ("token", each("", "abc"))]))
  expect report.invalid == ["password"] and report.reasons["password"] == :below(:length(8))
  expect report.reasons["password"].sentence("password")
    == "password must be at least 8 characters long."
  expect report.verdicts["one"] == :undecided(["password"])

  expect sign_in().check(Map.of_pairs([("password", "😀".repeat(64))])).is_valid()

  // That's 33 letters, but each has a combining accent.
  expect sign_in().check(Map.of_pairs([("password", "e\u{301}".repeat(33))])).reasons["password"]
    == :above(:length(64))
}

test "a length counts the spaces around an entry" {
  expect sign_in().check(Map.of_pairs([("password", each("naïveté ", " naïveté"))])).is_valid()
}

test "text of only spaces is blank, whatever its length" {
  report = sign_in().check(Map.of_pairs([("password", " ".repeat(each(3, 65)))]))
  expect report.invalid == [] and report.verdicts["one"] == :failed(["password", "token"])
}

test "a length can't be negative, and a most can't be 0" {
  limits = each(
    Limits { least: :length(-1) },
    Limits { most: :length(-1) },
    Limits { least: :length(0), most: :length(0) },
  )

  expect mistake_in_limits(:text, limits) == :impossible_length
  expect mistake_in_limits(:text, Limits { least: :length(0), most: :length(1) }) is none
  expect mistake_in_limits(:text, Limits { least: :length(3), most: :length(2) })
    == :least_above_most
}

test "text of a length that a field can't have isn't tested for, and can't stand in" {
  form = TestForm {
    fields: [("country", :text), ("other", :text)],
    limits: [("country", Limits { least: :length(2), most: :length(2) })],
  }

  (value, fits): (Text, Bool) =
    each(("USA", false), ("U", false), ("US", true), ("ÅÄ", true), ("U ", true))
  tested = each(
    Rule.excluding(equals("country", value)),
    Rule.compare(text(value), :not_equal, field("country")),
  )
  expect form.mistake_in(tested) == if fits { none } else { :impossible_value("country", value) }

  stand_in = Rule.compare(field_or("country", text(value)), :equal, field("other"))
  expect form.mistake_in(stand_in) == if fits { none } else { :unfit_stand_in("country") }
  expect form.mistake_in(Rule.excluding(equals("other", value))) is none
}
