// Checks a hotel booking twice: first with a mistyped start date, and then with that corrected.

import fieldrules { Report, Rule, RuleSet, equals, field, number }

fn booking_rules() -> RuleSet {
  stay = field("end").minus(field("start"))
  RuleSet.new(
    [
      ("start", :date),
      ("end", :date),
      ("pay_by", :date),
      ("nights", :integer),
      ("email", :text),
      ("phone", :text),
      ("customer", :choice(["private", "business"])),
      ("vat_id", :text),
    ],
    [
      ("the stay starts before it ends", Rule.precedes("start", "end")),
      ("a stay is at most 30 nights", Rule.compare(stay, :at_most, number(30))),
      ("the nights match the dates", Rule.compare(stay, :equal, field("nights"))),
      (
        "payment is due a week ahead",
        Rule.compare(field("pay_by").plus(number(7)), :at_most, field("start")),
      ),
      ("there is one way to reach you", Rule.exactly_one(["email", "phone"])),
      ("a business gives its VAT id", Rule.required("vat_id").when(equals("customer", "business"))),
    ],
  )
}

fn print_report(report: Report) {
  for name in report.invalid { Console.print("  invalid    {name}") }
  for rule, verdict in report.verdicts {
    Console.print(match verdict {
      :passed => "  passed     {rule}"
      :failed(fields) => "  FAILED     {rule} (see {fields.join(", ")})"
      :undecided(fields) => "  undecided  {rule} (waits for {fields.join(", ")})"
    })
  }
}

fn main() {
  rules = booking_rules()
  var booking = Map<Text, Text>.of_pairs([
    ("end", "2027-03-05"),
    ("pay_by", "2027-02-25"),
    ("nights", "5"),
    ("email", "ann@example.com"),
    ("customer", "business"),
  ])

  for start in ["2027-02-30", "2027-02-28"] {
    booking["start"] = start
    Console.print("With start = {start}:")
    print_report(rules.check(booking))
  }
}
