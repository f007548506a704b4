// What a condition and a verdict mean, in exact arithmetic. The code is proved against these
// definitions, which are never compiled.

part of fieldrules

spec fn truth_of(condition: Condition, entries: Entries) -> Truth {
  match condition {
    :filled(name) => match entry_of(entries, name) {
      :known(_) => :yes
      :blank => :no
      :unknown => :unknown
    }
    :comparison(comparison) => {
      if has_operand(comparison.summands, entries, :blank) { return :no }
      if has_operand(comparison.summands, entries, :unknown) { return :unknown }
      if is_satisfied(comparison, entries) { :yes } else { :no }
    }
    :negated(inner) => match truth_of(inner, entries) {
      :yes => :no
      :no => :yes
      :unknown => :unknown
    }
    :at_least(needed, conditions) => {
      if conditions.count(each => truth_of(each, entries) is :yes) >= needed { return :yes }
      if conditions.count(each => truth_of(each, entries) is not :no) < needed { return :no }
      :unknown
    }
  }
}

// Whether it has the truth of the condition, and of every one inside it.
spec fn is_evaluation_of(evaluation: Evaluation, condition: Condition, entries: Entries) -> Bool {
  evaluation.truth == truth_of(condition, entries) and match condition {
    :filled(_) | :comparison(_) => true
    :negated(inner) => evaluation.parts is [part] and is_evaluation_of(part, inner, entries)
    :at_least(_, conditions) => evaluation.parts.size == conditions.size
      and every at, each in conditions { is_evaluation_of(evaluation.parts[at], each, entries) }
  }
}

spec fn has_operand(summands: [Summand], entries: Entries, entry: Entry) -> Bool {
  any summand in summands { summand.operand.entry(entries) == entry }
}

spec fn is_satisfied(comparison: Comparison, entries: Entries) -> Bool {
  if comparison.summands is [left, right]
      and left.operand.entry(entries) is :known(:text(left_text))
      and right.operand.entry(entries) is :known(:text(right_text)) {
    are_equal = are_equal_by_source_spec(
      left_text,
      left.operand.source(entries),
      right_text,
      right.operand.source(entries),
    )
    return if comparison.relation is :equal { are_equal } else { not are_equal }
  }

  total = total_of(comparison.summands, entries)
  match comparison.relation {
    :less => total < 0
    :at_most => total <= 0
    :equal => total == 0
    :not_equal => total != 0
    :at_least => total >= 0
    :greater => total > 0
  }
}

// The total is in parts of `one`.
spec fn total_of(summands: [Summand], entries: Entries) -> Int {
  summands.sum(summand => signed_value(summand, entries))
}

spec fn signed_value(summand: Summand, entries: Entries) -> Int {
  :known(:number(value)) = summand.operand.entry(entries) else return 0
  if summand.is_subtracted { -exact(value) } else { exact(value) }
}

// A number's value, in parts of `one`.
spec fn exact(value: Number) -> Int { value.whole * one + value.fraction }

// Whether a field is one of those that give the condition its truth.
spec fn is_ground(condition: Condition, entries: Entries, name: Text) -> Bool {
  match condition {
    :filled(tested) => name == tested
    :comparison(comparison) => {
      if not uses_field(comparison, name) { return false }
      if has_operand(comparison.summands, entries, :blank) {
        return reads_field_as(comparison, name, :blank, entries)
      }

      if has_operand(comparison.summands, entries, :unknown) {
        return entry_of(entries, name) is :unknown
      }

      true
    }
    :negated(inner) => is_ground(inner, entries, name)
    :at_least(_, conditions) => any each in conditions {
      truth_of(each, entries) == truth_of(condition, entries) and is_ground(each, entries, name)
    }
  }
}

spec fn uses_field(comparison: Comparison, name: Text) -> Bool {
  any summand in comparison.summands { summand.operand is :field(used, _) and used == name }
}

// Whether some use of the field comes to this entry, once its stand-in has been applied.
spec fn reads_field_as(comparison: Comparison, name: Text, entry: Entry, entries: Entries) -> Bool {
  any summand in comparison.summands {
    summand.operand is :field(used, _) and used == name and summand.operand.entry(entries) == entry
  }
}

spec fn is_verdict_of(verdict: Verdict, rule: Rule, entries: Entries) -> Bool {
  truth = truth_of(rule.violation, entries)
  match verdict {
    :passed => truth is :no
    :failed(fields) => truth is :yes and are_grounds(fields, rule.violation, entries)
    :undecided(fields) => truth is :unknown and are_grounds(fields, rule.violation, entries)
  }
}

// The same, for a rule that gives way to another.
spec fn is_verdict_giving_way(verdict: Verdict, rule: Rule, other: Rule, entries: Entries) -> Bool {
  if truth_of(other.violation, entries) is :yes { return verdict is :passed }
  if truth_of(rule.violation, entries) is not :yes { return is_verdict_of(verdict, rule, entries) }
  if truth_of(other.violation, entries) is :unknown {
    return is_verdict_of(verdict, other, entries)
  }

  verdict is :failed(fields) and fields.all_distinct(name => name) and every name: Text {
    fields.has(name)
      == (is_ground(rule.violation, entries, name) or is_ground(other.violation, entries, name))
  }
}

// Whether the list has each of the condition's grounds once, and nothing else.
spec fn are_grounds(fields: [Text], condition: Condition, entries: Entries) -> Bool {
  fields.all_distinct(name => name)
    and every name: Text { fields.has(name) == is_ground(condition, entries, name) }
}

// Whether two verdicts are the same, but for the order of their fields.
spec fn are_alike(first: Verdict, second: Verdict) -> Bool {
  match (first, second) {
    (:passed, :passed) => true
    (:failed(these), :failed(those)) | (:undecided(these), :undecided(those)) => every name: Text {
      these.has(name) == those.has(name)
    }
    else => false
  }
}

spec fn always_fails(rule: Rule) -> Bool {
  every entries: Entries { truth_of(rule.violation, entries) is :yes }
}
