// Checks rules between a record's fields with three-valued logic, so that one bad entry doesn't
// cause a cascade of complaints.

pub module

// The code that runs.
part parts/text, parts/entries, parts/reading, parts/limits, parts/reasons
part parts/comparisons, parts/conditions, parts/rules, parts/giving_way, parts/mistakes

// The definitions that the code is proved against.
part meaning/text, meaning/reading, meaning/limits
part meaning/builders, meaning/verdicts, meaning/declarations

// The promises that are proved, and the lemmas that they rest on.
part laws/verdicts, laws/validity, laws/invalid_fields, laws/spelling, laws/giving_way
part laws/declarations, laws/lemmas

import time

// A record's fields and the rules between them. Build it once, and check many records with it.
// It can be kept in a constant, so nothing in it may be a Frozen.
pub type RuleSet { form: Form, rules: Map<Text, Rule>, gives_way: GivingWay }
  claim every _, rule in @rules { is_acceptable(rule, @form) }
  claim every _, declared in @form { are_fit_limits(declared.limits, declared.kind) }
  claim every name, other in @gives_way {
    @rules.has(name) and @rules.has(other) and not @gives_way.has(other)
  }

pub data Report {
  // The fields that were treated as unknown. Each needs one complaint of its own.
  invalid: List<Text>,
  // Each rule's verdict by its name, in the order that the rules were declared.
  verdicts: Map<Text, Verdict>,
  // Why each of the invalid fields is invalid, in the same order.
  reasons: Map<Text, Reason> = Map(),
}

// Takes the name and kind of each field, and the name of each rule with the rule itself. `limits`
// has the name of each field that has limits, with its limits. `gives_way` has the name of each
// rule that gives way, and then the name of the rule whose failure makes it pass.
pub fn RuleSet.new(
  fields: [(Text, Kind)],
  rules: [(Text, Rule)],
  limits: [(Text, Limits)] = [],
  gives_way: [(Text, Text)] = [],
) -> RuleSet fails DeclarationError {
  claim never panics except ["deep recursion"]
  claim terminates
  claim succeeds
    == (form_of(fields, limits) returns declared
      and rules.all_distinct(named => named.0)
      and every (_, rule) in rules { is_acceptable(rule, declared) }
      and can_give_way(gives_way, rules))

  claim if succeeds { identical(result.form, form_of(fields, limits)) }
  claim if succeeds {
    is_form_of(result.form, fields) and has_limits(result.form, limits)
  }

  claim if succeeds { has_rules(result.rules, rules) }
  claim if succeeds { has_pairs(result.gives_way, gives_way) }

  form = form_of(fields, limits)
  named_rules = rules_of(rules, form)
  giving_way = giving_way_of(gives_way, named_rules)
  RuleSet { form, rules: named_rules, gives_way: giving_way }
}

// Gives every rule a verdict. The record has the text that was entered in each field, and a field
// that it leaves out is blank. `rejected` names the fields that the caller's own checks have found
// invalid, such as a malformed email address, so that those are unknown too. `today` is only needed
// by limits that count from it.
pub fn RuleSet.check(
  self,
  record: Map<Text, Text>,
  rejected: [Text] = [],
  today: time.Date? = none,
) -> Report {
  spec read = read_record(@form, record, rejected, today).entries

  claim never panics except ["deep recursion"]
  claim terminates
  claim every name: Text {
    result.invalid.has(name) == (entry_of(read, name) is :unknown)
  }

  claim result.invalid.all_distinct(name => name)
  claim result.reasons.keys() == result.invalid
  claim are_true_reasons(result.reasons, @form, record, rejected, today)
  claim every name: Text { result.verdicts.has(name) == @rules.has(name) }
  claim every name, rule in @rules {
    result.verdicts.get(name) is some(verdict) and match @gives_way.get(name) {
      none => is_verdict_of(verdict, rule, read)
      some(other) => is_verdict_giving_way(verdict, rule, @rules[other], read)
    }
  }

  // The laws compare two calls, so they need to know exactly what each verdict is computed from.
  claim read_record(@form, record, rejected, today) returns _
  claim identical(result.reasons, read_record(@form, record, rejected, today).reasons)
  claim every name, rule in @rules {
    rule.verdict(read) returns _ and match @gives_way.get(name) {
      none => result.verdicts.get(name) == rule.verdict(read)
      some(other) => @rules[other].finding(read) returns _
        and rule.verdict(read).giving_way_to(@rules[other].finding(read)) returns _
        and result.verdicts.get(name)
          == rule.verdict(read).giving_way_to(@rules[other].finding(read))
    }
  }

  Reading { entries, reasons } = take read_record(@form, record, rejected, today)
  var verdicts = Map<Text, Verdict>()
  for name, rule in @rules {
    invariant every each: Text {
      if @rules.get(each) is some(done) and not _rest.has(each) {
        done.verdict(entries) returns _ and verdicts.get(each) == done.verdict(entries)
      } else {
        not verdicts.has(each)
      }
    }

    invariant every each, verdict in verdicts { is_verdict_of(verdict, @rules[each], entries) }

    proof well_formed_can_be_evaluated(rule.violation, @form, entries)
    verdicts[name] = rule.verdict(entries)
  }

  @give_way(edit verdicts, entries)
  Report { invalid: reasons.keys(), verdicts, reasons }
}

// Returns true if no entry is invalid and every rule passed.
pub fn Report.is_valid(self) -> Bool {
  claim result == (@invalid.size == 0 and every _, verdict in @verdicts { verdict is :passed })

  @invalid.is_empty() and @verdicts.all((_, verdict) => verdict is :passed)
}
