// Checks rules between a record's fields with three-valued logic, so that one bad entry doesn't
// cause a cascade of complaints.

pub module

part parts/text, parts/entries, parts/reading, parts/limits, parts/reasons
part parts/comparisons, parts/conditions, parts/rules, parts/mistakes
part parts/meaning, parts/within, parts/intent, parts/well_formed, parts/lemmas
part parts/laws, parts/limit_laws, parts/giving_way_laws, parts/text_laws

import time

// A record's fields and the rules between them. Build it once, and check many records with it.
// It can be kept in a constant, so nothing in it may be a Frozen.
pub type RuleSet { form: Form, rules: Map<Text, Rule>, gives_way: GivingWay }
  claim every _, rule in @rules { is_acceptable(rule, @form) }
  claim every _, declared in @form { are_fit_limits(declared.limits, declared.kind) }
  claim every name, other in @gives_way {
    @rules.has(name) and @rules.has(other) and not @gives_way.has(other)
  }

// For the name of each rule that gives way, the name of the rule that it gives way to.
type GivingWay = Map<Text, Text>

pub data Report {
  // The fields that were treated as unknown. Each needs one complaint of its own.
  invalid: List<Text>,
  // Each rule's verdict by its name, in the order that the rules were declared.
  verdicts: Map<Text, Verdict>,
  // Why each of the invalid fields is invalid, in the same order.
  reasons: Map<Text, Reason> = Map(),
}

// What the rules see of a record, and why each unknown entry is unknown.
type Reading { entries: Entries, reasons: Map<Text, Reason> }

// Takes the name and kind of each field, and the name of each rule with the rule itself. `limits`
// has the name of each field that has limits, with its limits. `gives_way` has the name of each
// rule that gives way, and then the name of the rule whose failure makes it pass.
pub fn RuleSet.new(
  fields: [(Text, Kind)],
  rules: [(Text, Rule)],
  limits: [(Text, Limits)] = [],
  gives_way: [(Text, Text)] = [],
) -> RuleSet fails DeclarationError {
  claim never panics except ["deep recursion"]
  claim terminates
  claim succeeds
    == (form_of(fields, limits) returns declared
      and rules.all_distinct(named => named.0)
      and every (_, rule) in rules { is_acceptable(rule, declared) }
      and can_give_way(gives_way, rules))

  claim if succeeds { identical(result.form, form_of(fields, limits)) }
  claim if succeeds {
    is_form_of(result.form, fields) and has_limits(result.form, limits)
  }

  claim if succeeds {
    every (name, rule) in rules { identical(result.rules.get(name), some(rule)) }
  }

  claim if succeeds {
    every name, _ in result.rules {
      any (declared, _) in rules { declared == name }
    }
  }

  claim if succeeds { has_pairs(result.gives_way, gives_way) }

  form = form_of(fields, limits)
  nothing_known: Entries = Map.of(form.keys(), name => (name, Slot { entry: :unknown }))
  var named_rules = Map<Text, Rule>()
  for at, (name, rule) in rules {
    invariant every each: Text {
      named_rules.has(each) == any (earlier, _) in rules[..at] { earlier == each }
    }

    if named_rules.has(name) { fail DeclarationError { name, mistake: :duplicate_rule } }
    if rule.mistake(form, nothing_known) is some(mistake) {
      fail DeclarationError { name, mistake }
    }

    named_rules[name] = rule
  }

  giving_way = giving_way_of(gives_way, named_rules)
  RuleSet { form, rules: named_rules, gives_way: giving_way }
}

// Gives every rule a verdict. The record has the text that was entered in each field, and a field
// that it leaves out is blank. `rejected` names the fields that the caller's own checks have found
// invalid, such as a malformed email address, so that those are unknown too. `today` is only needed
// by limits that count from it.
pub fn RuleSet.check(
  self,
  record: Map<Text, Text>,
  rejected: [Text] = [],
  today: time.Date? = none,
) -> Report {
  spec read = read_record(@form, record, rejected, today).entries

  claim never panics except ["deep recursion"]
  claim terminates
  claim every name: Text {
    result.invalid.has(name) == (entry_of(read, name) is :unknown)
  }

  claim result.invalid.all_distinct(name => name)
  claim result.reasons.keys() == result.invalid
  claim are_true_reasons(result.reasons, @form, record, rejected, today)
  claim every name: Text { result.verdicts.has(name) == @rules.has(name) }
  claim every name, rule in @rules {
    result.verdicts.get(name) is some(verdict) and match @gives_way.get(name) {
      none => is_verdict_of(verdict, rule, read)
      some(other) => is_verdict_giving_way(verdict, rule, @rules[other], read)
    }
  }

  // The laws compare two calls, so they need to know exactly what each verdict is computed from.
  claim read_record(@form, record, rejected, today) returns _
  claim identical(result.reasons, read_record(@form, record, rejected, today).reasons)
  claim every name, rule in @rules {
    rule.verdict(read) returns _ and match @gives_way.get(name) {
      none => result.verdicts.get(name) == rule.verdict(read)
      some(other) => @rules[other].finding(read) returns _
        and rule.verdict(read).giving_way_to(@rules[other].finding(read)) returns _
        and result.verdicts.get(name)
          == rule.verdict(read).giving_way_to(@rules[other].finding(read))
    }
  }

  Reading { entries, reasons } = take read_record(@form, record, rejected, today)
  var verdicts = Map<Text, Verdict>()
  for name, rule in @rules {
    invariant every each: Text {
      if @rules.get(each) is some(done) and not _rest.has(each) {
        done.verdict(entries) returns _ and verdicts.get(each) == done.verdict(entries)
      } else {
        not verdicts.has(each)
      }
    }

    invariant every each, verdict in verdicts { is_verdict_of(verdict, @rules[each], entries) }

    proof well_formed_can_be_evaluated(rule.violation, @form, entries)
    verdicts[name] = rule.verdict(entries)
  }

  @give_way(edit verdicts, entries)
  Report { invalid: reasons.keys(), verdicts, reasons }
}

// Takes the verdict that each rule gets on its own, and changes those of the rules that give way.
fn RuleSet.give_way(self, edit verdicts: Map<Text, Verdict>, entries: Entries) {
  proved require fit_their_kinds(entries, @form)
  proved require every name, rule in @rules {
    verdicts.get(name) is some(verdict) and is_verdict_of(verdict, rule, entries)
  }

  spec usual = old verdicts

  claim never panics except ["deep recursion"]
  claim terminates
  claim every name: Text {
    @gives_way.has(name) or verdicts.get(name) == usual.get(name)
  }

  claim every name, other in @gives_way {
    @rules[other].finding(entries) returns _
      and usual[name].giving_way_to(@rules[other].finding(entries)) returns _
      and verdicts.get(name) == usual[name].giving_way_to(@rules[other].finding(entries))
  }

  claim every name, other in @gives_way {
    verdicts.get(name) is some(verdict)
      and is_verdict_giving_way(verdict, @rules[name], @rules[other], entries)
  }

  // However many rules give way to one, its finding is worked out once.
  var findings = Map<Text, Finding>()
  for name, other in @gives_way {
    invariant every each, finding in findings {
      @rules.has(each)
        and @rules[each].finding(entries) returns _
        and finding == @rules[each].finding(entries)
    }

    invariant every each: Text {
      if @gives_way.get(each) is some(first) and not _rest.has(each) {
        findings.has(first)
          and usual[each].giving_way_to(findings[first]) returns _
          and verdicts.get(each) == usual[each].giving_way_to(findings[first])
      } else {
        verdicts.get(each) == usual.get(each)
      }
    }

    proof well_formed_can_be_evaluated(@rules[other].violation, @form, entries)
    if not findings.has(other) { findings[other] = @rules[other].finding(entries) }
    verdicts[name] = verdicts[name].giving_way_to(findings[other])
  }
}

// Returns true if no entry is invalid and every rule passed.
pub fn Report.is_valid(self) -> Bool {
  claim result == (@invalid.size == 0 and every _, verdict in @verdicts { verdict is :passed })

  @invalid.is_empty() and @verdicts.all((_, verdict) => verdict is :passed)
}

fn form_of(fields: [(Text, Kind)], limits: [(Text, Limits)]) -> Form {
  claim succeeds
    == (fields.all_distinct(named => named.0)
      and limits.all_distinct(named => named.0)
      and every (name, given) in limits {
        any (declared, kind) in fields { declared == name and are_fit_limits(given, kind) }
      })

  claim if succeeds { is_form_of(result, fields) and has_limits(result, limits) }

  var form = form_without_limits(fields), limited = Set<Text>()
  for at, (name, given) in limits {
    invariant is_form_of(form, fields) and has_limits(form, limits[..at])
    invariant every each: Text {
      limited.has(each) == any (earlier, _) in limits[..at] { earlier == each }
    }

    edit declared = form.get(name) else fail DeclarationError { name, mistake: :undeclared_field }
    if limited.has(name) { fail DeclarationError { name, mistake: :duplicate_limits } }
    if given.mistake(declared.kind) is some(mistake) { fail DeclarationError { name, mistake } }
    declared.limits = given
    limited.add(name)
  }

  form
}

fn form_without_limits(fields: [(Text, Kind)]) -> Form {
  claim succeeds == fields.all_distinct(named => named.0)
  claim if succeeds { is_form_of(result, fields) and has_limits(result, []) }

  var form = Form()
  for at, (name, kind) in fields {
    invariant every each: Text {
      form.has(each) == any (earlier, _) in fields[..at] { earlier == each }
    }

    if form.has(name) { fail DeclarationError { name, mistake: :duplicate_field } }
    form[name] = Field.new(kind)
  }

  form
}

fn giving_way_of(pairs: [(Text, Text)], rules: Map<Text, Rule>) -> GivingWay {
  claim succeeds
    == (pairs.all_distinct(pair => pair.0) and every (name, other) in pairs {
      rules.has(name) and rules.has(other) and every (giving, _) in pairs { giving != other }
    })

  claim if succeeds { has_pairs(result, pairs) }

  var gives_way = GivingWay()
  for (name, other) in pairs {
    if not rules.has(name) { fail DeclarationError { name, mistake: :undeclared_rule } }
    if not rules.has(other) {
      fail DeclarationError { name, mistake: :no_such_rule(other) }
    }

    if name == other {
      fail DeclarationError { name, mistake: :gives_way_to_itself }
    }

    if gives_way.has(name) { fail DeclarationError { name, mistake: :gives_way_twice } }
    gives_way[name] = other
  }

  for (name, other) in pairs {
    if gives_way.has(other) {
      fail DeclarationError { name, mistake: :gives_way_in_chain(other) }
    }
  }

  gives_way
}

fn read_record(
  form: Form,
  record: Map<Text, Text>,
  rejected: [Text],
  today: time.Date?,
) -> Reading {
  claim fit_their_kinds(result.entries, form)
  claim every name: Text { source_of(result.entries, name) == source_in(form, name) }
  claim every name: Text {
    entry_of(result.entries, name) == entry_in(form, record, rejected, today, name)
  }

  claim every name: Text {
    result.reasons.has(name) == (entry_of(result.entries, name) is :unknown)
  }

  claim are_true_reasons(result.reasons, form, record, rejected, today)

  rejected_names = Set.of(rejected)
  var entries = Entries(), reasons = Map<Text, Reason>()
  for name, declared in form {
    invariant every each: Text {
      entry_of(entries, each)
        == if form.has(each) and not _rest.has(each) {
          entry_in(form, record, rejected, today, each)
        } else {
          :blank
        }
    }

    invariant every each: Text { reasons.has(each) == (entry_of(entries, each) is :unknown) }
    invariant every each: Text {
      _rest.has(each) or source_of(entries, each) == source_in(form, each)
    }

    entry = declared.read(record.get(name) else "")
    reason: Reason? = if rejected_names.has(name) {
      :rejected
    } else {
      declared.fault(entry, today)
    }

    entries[name] = Slot {
      entry: if reason is none { entry } else { :unknown },
      source: if declared.kind is :text { :free_text } else { :other_field },
    }

    if take reason is some(found) { reasons[name] = found }
  }

  // The caller may also reject a field that isn't declared.
  for at, name in rejected {
    invariant every each: Text {
      entry_of(entries, each)
        == if form.has(each) or rejected[..at].has(each) {
          entry_in(form, record, rejected, today, each)
        } else {
          :blank
        }
    }

    invariant every each: Text { reasons.has(each) == (entry_of(entries, each) is :unknown) }
    invariant every each: Text { source_of(entries, each) == source_in(form, each) }

    if form.has(name) { continue }
    entries[name] = Slot { entry: :unknown }
    reasons[name] = :rejected
  }

  Reading { entries, reasons }
}
