import ../tests/helpers { TestForm }

const form = TestForm {
  fields: [
    ("note", :text),
    ("size", :choice(["small", "large"])),
    ("start", :date),
    ("opens", :time_of_day),
    ("sent", :moment),
  ],
}

test "names can't be used twice" {
  expect RuleSet.new([("a", :text), ("a", :date)], []) fails DeclarationError {
    name: "a",
    mistake: :duplicate_field,
  }

  expect RuleSet.new(form.fields, [
    ("r", Rule.required("note")),
    ("r", Rule.required("start")),
  ]) fails DeclarationError { name: "r", mistake: :duplicate_rule }
}

test "a misspelled field is found wherever it is" {
  expect form.mistake_in(Rule.required("strat")) == :no_such_field("strat")
  expect form.mistake_in(Rule.exactly_one(["note", "strat"])) == :no_such_field("strat")
  expect form.mistake_in(Rule.required("note").when(blank("strat"))) == :no_such_field("strat")
}

test "a rule that fails without looking at a field is refused" {
  expect form.mistake_in(Rule.exactly_one([])) == :always_fails
  expect form.mistake_in(Rule.excluding(:at_least(0, [filled("note")]))) == :always_fails
  expect form.mistake_in(Rule.at_most_one([])) is none
  expect form.mistake_in(Rule.exactly_one(["note"])) is none
}

test "the message names the rule and the field" {
  error = DeclarationError { name: "order", mistake: :no_such_field("strat") }
  expect "{error}" == "rule 'order' uses the field 'strat', which isn't declared"
}

test "the sides of a comparison have to measure the same thing" {
  start = field("start")
  expect form.mistake_in(Rule.precedes("start", "strat")) == :no_such_field("strat")
  expect form.mistake_in(Rule.compare(start, :less, number(3))) == :incomparable
  expect form.mistake_in(Rule.compare(start.plus(start), :less, start)) == :incomparable
  expect form.mistake_in(Rule.compare(start, :equal, field("note"))) == :incomparable
  expect form.mistake_in(Rule.compare(start.plus(number(3)), :less, start)) is none
  expect form.mistake_in(Rule.compare(number(2), :less, number(1))) == :always_fails
}

test "text can only be tested for equality" {
  note = field("note")
  expect form.mistake_in(Rule.precedes("note", "size")) == :incomparable
  expect form.mistake_in(Rule.compare(note.plus(number(1)), :equal, note)) == :incomparable
  expect form.mistake_in(Rule.compare(note.minus(note), :equal, number(0))) == :incomparable
  expect form.mistake_in(Rule.compare(note, :not_equal, field("size"))) is none
}

test "a field isn't tested for text that it can't hold" {
  expect form.mistake_in(Rule.excluding(equals("size", "large"))) is none
  expect form.mistake_in(Rule.excluding(equals("size", "lrage")))
    == :impossible_value("size", "lrage")
  expect form.mistake_in(Rule.compare(text(""), :equal, field("note")))
    == :impossible_value("note", "")
}

test "dates, times of day and moments aren't mixed" {
  expect form.mistake_in(Rule.precedes("start", each("opens", "sent"))) == :incomparable
  expect form.mistake_in(Rule.precedes("opens", "sent")) == :incomparable
  days = field("start").minus(field("start"))
  expect form.mistake_in(Rule.compare(field("sent").plus(days), :less, field("sent")))
    == :incomparable
}

test "a difference of dates isn't mixed with times, though both cancel out" {
  days = field("start").minus(field("start"))
  clock = field(each("opens", "sent"))
  expect form.mistake_in(Rule.compare(clock.plus(days), :less, clock)) == :incomparable
  expect form.mistake_in(Rule.compare(days, :at_most, clock.minus(clock))) == :incomparable
}

test "differences of times of day and of moments are both seconds, so they can be compared" {
  opens = field("opens")
  sent = field("sent")
  expect form.mistake_in(Rule.compare(opens.minus(opens), :at_most, sent.minus(sent))) is none
}

test "an error names the rule that has the mistake, and not one beside it" {
  good = Rule.required("note")
  expect RuleSet.new(form.fields, [
    ("before", good),
    ("bad", Rule.precedes("note", "start")),
    ("after", good),
  ]) fails DeclarationError { name: "bad", mistake: :incomparable }
}

fn message_for(mistake: Mistake) -> Text {
  error = DeclarationError { name: "x", mistake }
  "{error}"
}

test message_for {
  :duplicate_field                   => "two fields are named 'x'"
  :duplicate_rule                    => "two rules are named 'x'"
  :incomparable                      => "rule 'x' compares things that can't be compared"
  :impossible_value("size", "lrage") => "rule 'x' tests 'size' for 'lrage', which it can't hold"
  :always_fails                      => "rule 'x' fails whatever the record holds"
  :unfit_stand_in("end")             => "rule 'x' gives 'end' a stand-in that isn't a constant it can be compared with"
  :undeclared_field                  => "the field 'x' has limits, but isn't declared"
  :duplicate_limits                  => "the field 'x' is given limits twice"
  :unfit_limit                       => "the field 'x' has a limit that doesn't suit its kind"
  :impossible_length                 => "the field 'x' has a negative length, or a most length of 0"
  :least_above_most                  => "the field 'x' has a least that's above its most"
  :undeclared_rule                   => "rule 'x' gives way, but isn't declared"
  :no_such_rule("ordre")             => "rule 'x' gives way to 'ordre', which isn't declared"
  :gives_way_to_itself               => "rule 'x' gives way to itself"
  :gives_way_twice                   => "rule 'x' is declared to give way more than once"
  :gives_way_in_chain("count")       => "rule 'x' gives way to 'count', which itself gives way"
}
