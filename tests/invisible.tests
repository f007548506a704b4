// Text that has only spaces and invisible characters.

import fieldrules { DeclarationError, Limits, Rule, equals, field, field_or, number, text }
import ./helpers { TestForm }

const form = TestForm {
  fields: [
    ("name", :text),
    ("email", :text),
    ("phone", :text),
    ("payer", :choice(["guest", "\u{200b}"])),
    ("guests", :integer),
    ("price", :decimal(2)),
    ("start", :date),
    ("arrival", :time_of_day),
    ("booked", :moment),
  ],
  limits: [("name", Limits { least: :length(2) })],
}

test "a name that can't be seen is blank, and breaks no limit" {
  report = form.report_on(Rule.required("name"), [
    ("name", each("\u{200b}", "\u{feff}", " \u{2060}\u{ad} ")),
  ])
  expect report.invalid == [] and report.verdicts["rule"] == :failed(["name"])
}

test "a group doesn't count an invisible entry" {
  rule = Rule.exactly_one(["email", "phone"])
  expect form.report_on(rule, [("email", "a@b.example"), ("phone", "\u{200b}")]).is_valid()
}

test "an invisible entry gets its stand-in, unless it's rejected" {
  rule = Rule.compare(field_or("guests", number(1)), :at_least, number(2))
  expect form.report_on(rule, [("guests", "\u{200b}")]).verdicts["rule"] == :failed(["guests"])
  expect form.report_on(rule, [("guests", "\u{200b}")], ["guests"]).verdicts["rule"]
    == :undecided(["guests"])
}

test "beside anything visible, an invisible character counts" {
  rule = Rule.required("name")
  expect form.report_on(rule, [("name", "A\u{200b}")]).is_valid()
  expect form.report_on(rule, [("start", "\u{feff}2027-03-05")]).invalid == ["start"]
  expect form.report_on(rule, [("payer", "guest\u{200b}")]).invalid == ["payer"]
}

test "invisible text isn't tested for and can't stand in, even if it's an option" {
  name: Text = each("email", "payer")
  expect form.rule_set(Rule.excluding(equals(name, "\u{200b}"))) fails DeclarationError {
    name: "rule",
    mistake: :impossible_value(_, "\u{200b}"),
  }

  expect form.rule_set(
    Rule.compare(field_or(name, text("\u{200b}")), :equal, field("phone"))
  ) fails DeclarationError { name: "rule", mistake: :unfit_stand_in(_) }
}

test "a sentence doesn't list an invisible option" {
  report = form.report_on(Rule.required("payer"), [("payer", "frim")])
  expect report.reasons["payer"].sentence("payer") == `payer must be one of "guest".`
}

// The first and last code point of each run of White_Space or Default_Ignorable_Code_Point.
const unseen: [(u32, u32)] = [
  (0x9, 0xd),
  (0x20, 0x20),
  (0x85, 0x85),
  (0xa0, 0xa0),
  (0xad, 0xad),
  (0x34f, 0x34f),
  (0x61c, 0x61c),
  (0x115f, 0x1160),
  (0x1680, 0x1680),
  (0x17b4, 0x17b5),
  (0x180b, 0x180f),
  (0x2000, 0x200f),
  (0x2028, 0x202f),
  (0x205f, 0x206f),
  (0x3000, 0x3000),
  (0x3164, 0x3164),
  (0xfe00, 0xfe0f),
  (0xfeff, 0xfeff),
  (0xffa0, 0xffa0),
  (0xfff0, 0xfff8),
  (0x1bca0, 0x1bca3),
  (0x1d173, 0x1d17a),
  (0xe0000, 0xe0fff),
]

fn char_at(code: u32) -> Char { Char.of(code) else panic("no run is near the surrogates") }

fn unseen_text(picks: [(u8, u32)]) -> Text {
  var written = Text("")
  for (run, offset) in picks {
    (first, last) = unseen[run % unseen.size]
    written.push_char(char_at(first + offset % (last - first + 1)))
  }

  written
}

test "any mix of spaces and invisible characters gives the report of a missing field" (
  picks: List<(u8, u32)>,
) {
  for (name, _) in form.fields {
    rule = Rule.required(name)
    expect form.report_on(rule, [(name, unseen_text(picks))]) == form.report_on(rule, [])
    expect form.report_on(rule, [(name, unseen_text(picks))], [name])
      == form.report_on(rule, [], [name])
  }
}

test "one other character among them is never blank" (picks: List<(u8, u32)>) {
  rules = form.rule_set(Rule.required("email"))
  around = unseen_text(picks)
  for code in unseen.flat_map(((first, last)) => [first - 1, last + 1]) {
    expect rules.check(Map.of_pairs([("email", "{around}{char_at(code)}{around}")])).is_valid()
  }
}
