// The pattern has a character for each of the fields a, b, c and so on: x is a valid entry, ? an
// invalid one and - a blank.
fn judge(rule: Rule, pattern: Str) -> Verdict {
  var entries = Entries()
  for at, mark in pattern.bytes {
    if mark == '-' { continue }
    entries["abcd"[at..at + 1]] = Slot {
      entry: if mark == 'x' { :known(:text("x")) } else { :unknown },
    }
  }

  rule.verdict(entries)
}

test "a field is required or forbidden" {
  expect judge(Rule.required("a"), "x") == :passed
  expect judge(Rule.required("a"), "-") == :failed(["a"])
  expect judge(Rule.required("a"), "?") == :undecided(["a"])
  expect judge(Rule.forbidden("a"), "x") == :failed(["a"])
  expect judge(Rule.forbidden("a"), "-") == :passed
  expect judge(Rule.forbidden("a"), "?") == :undecided(["a"])
}

test "exactly one of a group" {
  rule = Rule.exactly_one(["a", "b", "c"])
  expect judge(rule, "-x-") == :passed
  expect judge(rule, "---") == :failed(["a", "b", "c"])
  expect judge(rule, "x-x") == :failed(["a", "c"])
  expect judge(rule, "x?x") == :failed(["a", "c"])
  expect judge(rule, each("x?-", "-?-")) == :undecided(["b"])
}

test "at least one of a group" {
  rule = Rule.at_least_one(["a", "b"])
  expect judge(rule, each("x?", "xx", "-x")) == :passed
  expect judge(rule, "--") == :failed(["a", "b"])
  expect judge(rule, "-?") == :undecided(["b"])
}

test "at most one of a group" {
  rule = Rule.at_most_one(["a", "b", "c"])
  expect judge(rule, each("---", "-?-", "--x")) == :passed
  expect judge(rule, "xxx") == :failed(["a", "b", "c"])
  expect judge(rule, "??-") == :undecided(["a", "b"])
}

test "all or none of a group" {
  rule = Rule.all_or_none(["a", "b", "c"])
  expect judge(rule, each("---", "xxx")) == :passed
  expect judge(rule, "-?x") == :failed(["c", "a"])
  expect judge(rule, each("x?x", "-?-")) == :undecided(["b"])
}

test "a field that's listed twice doesn't conflict with itself" {
  expect judge(Rule.exactly_one(["a", "b", "a"]), "x-") == :passed
}

test "a conditional rule fails only if its condition is known to be true" {
  rule = Rule.required("b").when(filled("a"))
  expect judge(rule, each("--", "-?", "xx", "?x")) == :passed
  expect judge(rule, "x-") == :failed(["a", "b"])
  expect judge(rule, "?-") == :undecided(["a"])
  expect judge(rule, "x?") == :undecided(["b"])
}

test "a verdict names a field once, though the rule tests it twice" {
  rule = Rule.forbidden("a").when(filled("a"))
  expect judge(rule, "x") == :failed(["a"])
  expect judge(rule, "?") == :undecided(["a"])
  expect judge(Rule.all_or_none(["a", "b"]), "??") == :undecided(["a", "b"])
}
