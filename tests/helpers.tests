// The helpers that several files of tests share.

import fieldrules { Kind, Limits, Mistake, Report, Rule, RuleSet, Verdict }
import time

pub type Usd = Decimal(2)

// Some fields and their limits, to try one rule at a time on. The rule is named "rule".
pub data TestForm { fields: List<(Text, Kind)>, limits: List<(Text, Limits)> = [] }

pub fn TestForm.rule_set(self, rule: Rule) -> RuleSet {
  RuleSet.new(@fields, [("rule", rule)], @limits)
}

// Returns none if the rule is accepted.
pub fn TestForm.mistake_in(self, rule: Rule) -> Mistake? {
  _ = @rule_set(rule) catch e { return e.mistake }
  none
}

pub fn TestForm.report_on(
  self,
  rule: Rule,
  entered: [(Text, Text)],
  rejected: [Text] = [],
) -> Report {
  @rule_set(rule).check(Map.of_pairs(entered), rejected)
}

pub fn TestForm.verdict_on(self, rule: Rule, entered: [(Text, Text)]) -> Verdict {
  @report_on(rule, entered).verdicts["rule"]
}

pub fn day(written: Str) -> time.Date { time.Date.parse(written) else panic("not a date") }

pub fn clock(written: Str) -> time.TimeOfDay {
  time.TimeOfDay.parse(written) else panic("not a time of day")
}

pub fn instant(written: Str) -> Moment { time.parse(written) else panic("not a moment") }
