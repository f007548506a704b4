#!/bin/sh
# Builds a caller that keeps its rule set in a constant, and runs it.
# Stet only runs scripts from test/. The tests that are written in Stet are in tests/.
set -eu

mkdir -p tmp
cat > tmp/constant.stet <<'PROGRAM'
import fieldrules { Rule, RuleSet }

fn booking_rules() -> RuleSet {
  RuleSet.new(
    [("start", :date), ("end", :date)],
    [("order", Rule.precedes("start", "end"))],
  ) catch e {
    panic("{e}")
  }
}

const rules: RuleSet = booking_rules()

fn main() {
  report = rules.check(Map.of_pairs([("start", "2027-03-12"), ("end", "2027-03-05")]))
  if report.verdicts["order"] is :failed(fields) { Console.print("see {fields.join(", ")}") }
}
PROGRAM

printed=$(stet run tmp/constant.stet)
echo "$printed"
test "$printed" = "see start, end"
