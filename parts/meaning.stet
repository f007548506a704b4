// What a condition means, in exact arithmetic. The code is proved against these definitions, which
// are never compiled.

part of fieldrules

spec fn truth_of(condition: Condition, entries: Entries) -> Truth {
  match condition {
    :filled(name) => match entry_of(entries, name) {
      :known(_) => :yes
      :blank => :no
      :unknown => :unknown
    }
    :comparison(comparison) => {
      if has_operand(comparison.summands, entries, :blank) { return :no }
      if has_operand(comparison.summands, entries, :unknown) { return :unknown }
      if is_satisfied(comparison, entries) { :yes } else { :no }
    }
    :negated(inner) => match truth_of(inner, entries) {
      :yes => :no
      :no => :yes
      :unknown => :unknown
    }
    :at_least(needed, conditions) => {
      if conditions.count(each => truth_of(each, entries) is :yes) >= needed { return :yes }
      if conditions.count(each => truth_of(each, entries) is not :no) < needed { return :no }
      :unknown
    }
  }
}

// Whether it has the truth of the condition, and of every one inside it.
spec fn is_evaluation_of(evaluation: Evaluation, condition: Condition, entries: Entries) -> Bool {
  evaluation.truth == truth_of(condition, entries) and match condition {
    :filled(_) | :comparison(_) => true
    :negated(inner) => evaluation.parts is [part] and is_evaluation_of(part, inner, entries)
    :at_least(_, conditions) => evaluation.parts.size == conditions.size
      and every at, each in conditions { is_evaluation_of(evaluation.parts[at], each, entries) }
  }
}

spec fn has_operand(summands: [Summand], entries: Entries, entry: Entry) -> Bool {
  any summand in summands { summand.operand.entry(entries) == entry }
}

spec fn is_satisfied(comparison: Comparison, entries: Entries) -> Bool {
  if comparison.summands is [left, right]
      and left.operand.entry(entries) is :known(:text(left_text))
      and right.operand.entry(entries) is :known(:text(right_text)) {
    are_equal = are_equal_by_source_spec(
      left_text,
      left.operand.source(entries),
      right_text,
      right.operand.source(entries),
    )
    return if comparison.relation is :equal { are_equal } else { not are_equal }
  }

  total = total_of(comparison.summands, entries)
  match comparison.relation {
    :less => total < 0
    :at_most => total <= 0
    :equal => total == 0
    :not_equal => total != 0
    :at_least => total >= 0
    :greater => total > 0
  }
}

// How it's written doesn't matter when a choice is compared with anything, or free text with a
// constant.
spec fn are_equal_by_source_spec(x: Str, from_x: Source, y: Str, from_y: Source) -> Bool {
  match (from_x, from_y) {
    (:other_field, _) | (_, :other_field) | (:free_text, :constant) | (:constant, :free_text) =>
      are_equivalent_once_trimmed_spec(x, y)
    else => x == y
  }
}

// Whether they differ only in the spaces around them, and in spellings that are canonically
// equivalent.
spec fn are_equivalent_once_trimmed_spec(x: Str, y: Str) -> Bool {
  unicode.nfc_spec(unicode.trim(x)) == unicode.nfc_spec(unicode.trim(y))
}

// The total is in parts of `one`.
spec fn total_of(summands: [Summand], entries: Entries) -> Int {
  summands.sum(summand => signed_value(summand, entries))
}

spec fn signed_value(summand: Summand, entries: Entries) -> Int {
  :known(:number(value)) = summand.operand.entry(entries) else return 0
  if summand.is_subtracted { -exact(value) } else { exact(value) }
}

// A number's value, in parts of `one`.
spec fn exact(value: Number) -> Int { value.whole * one + value.fraction }

// What an entry comes to in a field of this kind. `Field.read` is the code that runs.
spec fn Kind.read_spec(self, input: Str) -> Entry {
  claim (result is :blank) == looks_empty(unicode.trim(input))

  // An entry with a letter in it is never a known number.
  claim if self is :integer | :decimal(_) and result is :known(_) {
    is_plain_number(unicode.trim(input))
  }

  entered = unicode.trim(input)
  if looks_empty(entered) { return :blank }

  // A known entry has exactly the value that the standard library reads, and an unknown one is one
  // that it can't read, or a decimal with an exponent.
  match self {
    :text => :known(:text(input))
    :choice(options) => if any option in options {
      are_equivalent_once_trimmed_spec(option, input)
    } {
      :known(:text(entered))
    } else {
      :unknown
    }
    :integer => entry_from_units(entered.to_int(), 0)
    :decimal(_) if not is_plain_number(entered) => :unknown
    :decimal(places) => entry_from_units(decimal.read_entered(entered, places), places)
    :date => entry_from_units(time.Date.parse(entered).map(day => Int(day.day_number())), 0)
    :time_of_day =>
      entry_from_units(time.TimeOfDay.parse(entered).map(at => at.ms_since_midnight()), 3)
    :moment => entry_from_units(time.parse(entered).map(at => at.micros()), 6)
  }
}

spec fn entry_from_units(units: Int?, places: decimal.Places) -> Entry {
  claim is_reading(result, units, places)

  if units is some(count) { :known(:number(Number.from_units(count, places))) } else { :unknown }
}

// Whether the entry holds this many units of the last decimal place, or is unknown if there's no
// such count.
spec fn is_reading(entry: Entry, units: Int?, places: decimal.Places) -> Bool {
  count = units else return entry is :unknown
  entry is :known(:number(value)) and exact(value) == count * 10.power(18 - places)
}

spec fn is_plain_number(entered: Str) -> Bool {
  every byte in entered.bytes { byte is '0'..='9' | '+' | '-' | '.' }
}

// Whether a field is one of those that give the condition its truth.
spec fn is_ground(condition: Condition, entries: Entries, name: Text) -> Bool {
  match condition {
    :filled(tested) => name == tested
    :comparison(comparison) => {
      if not uses_field(comparison, name) { return false }
      if has_operand(comparison.summands, entries, :blank) {
        return reads_field_as(comparison, name, :blank, entries)
      }

      if has_operand(comparison.summands, entries, :unknown) {
        return entry_of(entries, name) is :unknown
      }

      true
    }
    :negated(inner) => is_ground(inner, entries, name)
    :at_least(_, conditions) => any each in conditions {
      truth_of(each, entries) == truth_of(condition, entries) and is_ground(each, entries, name)
    }
  }
}

spec fn uses_field(comparison: Comparison, name: Text) -> Bool {
  any summand in comparison.summands { summand.operand is :field(used, _) and used == name }
}

// Whether some use of the field comes to this entry, once its stand-in has been applied.
spec fn reads_field_as(comparison: Comparison, name: Text, entry: Entry, entries: Entries) -> Bool {
  any summand in comparison.summands {
    summand.operand is :field(used, _) and used == name and summand.operand.entry(entries) == entry
  }
}

spec fn is_verdict_of(verdict: Verdict, rule: Rule, entries: Entries) -> Bool {
  truth = truth_of(rule.violation, entries)
  match verdict {
    :passed => truth is :no
    :failed(fields) => truth is :yes and are_grounds(fields, rule.violation, entries)
    :undecided(fields) => truth is :unknown and are_grounds(fields, rule.violation, entries)
  }
}

// The same, for a rule that gives way to another.
spec fn is_verdict_giving_way(verdict: Verdict, rule: Rule, other: Rule, entries: Entries) -> Bool {
  if truth_of(other.violation, entries) is :yes { return verdict is :passed }
  if truth_of(rule.violation, entries) is not :yes { return is_verdict_of(verdict, rule, entries) }
  if truth_of(other.violation, entries) is :unknown {
    return is_verdict_of(verdict, other, entries)
  }

  verdict is :failed(fields) and fields.all_distinct(name => name) and every name: Text {
    fields.has(name)
      == (is_ground(rule.violation, entries, name) or is_ground(other.violation, entries, name))
  }
}

// Whether the list has each of the condition's grounds once, and nothing else.
spec fn are_grounds(fields: [Text], condition: Condition, entries: Entries) -> Bool {
  fields.all_distinct(name => name)
    and every name: Text { fields.has(name) == is_ground(condition, entries, name) }
}

spec fn always_fails(rule: Rule) -> Bool {
  every entries: Entries { truth_of(rule.violation, entries) is :yes }
}
