// The lemmas that the laws rest on.

part of fieldrules

import unicode/forms

spec fn agree_on(name: Text, entries: Entries, other_entries: Entries) -> Bool {
  entry_of(other_entries, name) == entry_of(entries, name)
    and source_of(other_entries, name) == source_of(entries, name)
}

// A condition that's true or false stays so in any record that agrees on its grounds.
proof fn grounds_are_enough(condition: Condition, entries: Entries, other_entries: Entries) {
  require truth_of(condition, entries) is not :unknown
  require every name: Text {
    if is_ground(condition, entries, name) { agree_on(name, entries, other_entries) }
  }

  claim truth_of(condition, other_entries) == truth_of(condition, entries)

  match condition {
    :filled(name) => { prove is_ground(condition, entries, name) }
    :comparison(comparison) => {
      prove every summand in comparison.summands {
        if summand.operand is :field(name, _) { uses_field(comparison, name) }
      }
    }
    :negated(inner) => grounds_are_enough(inner, entries, other_entries)
    :at_least(_, conditions) => {
      spec truth = truth_of(condition, entries)
      prove every each in conditions {
        if truth_of(each, entries) == truth { truth_of(each, other_entries) == truth }
      } by {
        if truth_of(each, entries) == truth { grounds_are_enough(each, entries, other_entries) }
      }
    }
  }
}

// Those grounds are all known, so the other record need only agree on the known ones.
proof fn known_grounds_are_enough(condition: Condition, entries: Entries, other_entries: Entries) {
  require every name: Text {
    if is_ground(condition, entries, name) and entry_of(entries, name) is not :unknown {
      agree_on(name, entries, other_entries)
    }
  }

  claim truth_of(condition, entries) is :unknown
    or truth_of(condition, other_entries) == truth_of(condition, entries)

  if truth_of(condition, entries) is not :unknown {
    prove every name: Text {
      if is_ground(condition, entries, name) { agree_on(name, entries, other_entries) }
    } by {
      grounds_match_truth(condition, entries, name)
    }

    grounds_are_enough(condition, entries, other_entries)
  }
}

// A condition has the same truth and grounds in two records whose entries agree, or differ only in
// how they're written where that's ignored.
proof fn only_entries_matter(
  condition: Condition,
  form: Form,
  entries: Entries,
  other_entries: Entries,
) {
  require every name: Text {
    source_of(entries, name) == source_in(form, name)
      and source_of(other_entries, name) == source_in(form, name)
  }

  require every name: Text {
    entry_of(other_entries, name) == entry_of(entries, name)
      or (are_alike_entries(entry_of(entries, name), entry_of(other_entries, name))
        and not compares_exactly(condition, form, name))
  }

  claim truth_of(condition, other_entries) == truth_of(condition, entries)
  claim every ground: Text {
    is_ground(condition, other_entries, ground) == is_ground(condition, entries, ground)
  }

  match condition {
    :filled(_) => {}
    :comparison(comparison) => {
      prove every summand in comparison.summands {
        are_alike_entries(summand.operand.entry(entries), summand.operand.entry(other_entries))
      }

      prove total_of(comparison.summands, other_entries) == total_of(comparison.summands, entries)
      prove has_operand(comparison.summands, other_entries, :blank)
        == has_operand(comparison.summands, entries, :blank)
      prove has_operand(comparison.summands, other_entries, :unknown)
        == has_operand(comparison.summands, entries, :unknown)
      prove is_satisfied(comparison, other_entries) == is_satisfied(comparison, entries)
    }
    :negated(inner) => only_entries_matter(inner, form, entries, other_entries)
    :at_least(_, conditions) => {
      prove every each in conditions {
        truth_of(each, other_entries) == truth_of(each, entries) and every ground: Text {
          is_ground(each, other_entries, ground) == is_ground(each, entries, ground)
        }
      } by {
        only_entries_matter(each, form, entries, other_entries)
      }
    }
  }
}

proof fn a_rewriting_is_read_alike(x: Str, y: Str, declared: Field, today: time.Date?) {
  require is_rewriting(x, y, declared, today)

  claim are_alike_entries(
    after_limits(declared.kind.read_spec(x), declared.limits, today),
    after_limits(declared.kind.read_spec(y), declared.limits, today),
  )
}

// The grounds of a decided condition are all known, and those of an undecided one are all unknown.
proof fn grounds_match_truth(condition: Condition, entries: Entries, name: Text) {
  claim if is_ground(condition, entries, name) {
    (entry_of(entries, name) is :unknown) == (truth_of(condition, entries) is :unknown)
  }

  match condition {
    :filled(_) | :comparison(_) => {}
    :negated(inner) => grounds_match_truth(inner, entries, name)
    :at_least(_, conditions) => {
      prove every each in conditions {
        if is_ground(each, entries, name) {
          (entry_of(entries, name) is :unknown) == (truth_of(each, entries) is :unknown)
        }
      } by {
        grounds_match_truth(each, entries, name)
      }
    }
  }
}

proof fn unknown_has_a_ground(condition: Condition, entries: Entries) {
  claim if truth_of(condition, entries) is :unknown {
    any name: Text { is_ground(condition, entries, name) }
  }

  match condition {
    :filled(name) => { prove is_ground(condition, entries, name) }
    :comparison(_) => {}
    :negated(inner) => unknown_has_a_ground(inner, entries)
    :at_least(_, conditions) => {
      prove every each in conditions {
        if truth_of(each, entries) is :unknown {
          any name: Text { is_ground(each, entries, name) }
        }
      } by {
        unknown_has_a_ground(each, entries)
      }
    }
  }
}

// A failure with no grounds would be a failure in every record.
proof fn failure_has_a_ground(rule: Rule, entries: Entries) {
  require not always_fails(rule)

  claim if truth_of(rule.violation, entries) is :yes {
    any name: Text { is_ground(rule.violation, entries, name) }
  }

  if truth_of(rule.violation, entries) is :yes
      and not any name: Text { is_ground(rule.violation, entries, name) } {
    prove every other_entries: Entries { truth_of(rule.violation, other_entries) is :yes } by {
      grounds_are_enough(rule.violation, entries, other_entries)
    }
  }
}

// In a list with no repeats, a count of two means two different names.
proof fn counting_to_two(names: [Text], is_counted: fn(Text) -> Bool) {
  require names.all_distinct(name => name)

  claim (names.count(is_counted) >= 2) == any first in names {
    any second in names { first != second and is_counted(first) and is_counted(second) }
  }

  if names.size > 0 { counting_to_two(names[..names.size - 1], is_counted) }
}

// Counting each of a group's names once tells whether one, or two, of its fields are filled.
proof fn counting_a_group(
  condition: Condition,
  needed: Int,
  names: [Text],
  group: [Text],
  entries: Entries,
) {
  require names.all_distinct(name => name), every name: Text { names.has(name) == group.has(name) }
  require condition is :at_least(least, conditions)
    and least == needed
    and conditions.size == names.size
    and every at, name in names { conditions[at] is :filled(tested) and tested == name }

  claim counts_the_group(truth_of(condition, entries), needed, group, entries)

  spec certain = names.count(name => is_filled(name, entries))
  spec possible = names.count(name => not is_blank(name, entries))
  if condition is :at_least(_, conditions) {
    prove conditions.count(each => truth_of(each, entries) is :yes) == certain
    prove conditions.count(each => truth_of(each, entries) is not :no) == possible
  }

  prove (certain >= 1) == has_filled(group, entries)
  prove (possible < 1) == are_all_blank(group, entries)
  prove (certain >= 2) == has_two_filled(group, entries) by {
    counting_to_two(names, name => is_filled(name, entries))
  }

  prove (possible < 2) == are_all_but_one_blank(group, entries) by {
    counting_to_two(names, name => not is_blank(name, entries))
  }
}

proof fn well_formed_can_be_evaluated(condition: Condition, form: Form, entries: Entries) {
  require is_well_formed(condition, form), fit_their_kinds(entries, form)

  claim can_evaluate(condition, entries)

  match condition {
    :filled(_) => {}
    :comparison(comparison) => {
      // An operand holds text just when its scale is text, and text is never accepted in a sum.
      prove every summand in comparison.summands {
        if summand.operand.entry(entries) is :known(value) {
          (value is :text(_)) == (scale_of(summand.operand, form) is some(:text))
        }
      }
    }
    :negated(inner) => well_formed_can_be_evaluated(inner, form, entries)
    :at_least(_, conditions) => {
      prove every each in conditions { can_evaluate(each, entries) } by {
        well_formed_can_be_evaluated(each, form, entries)
      }
    }
  }
}

proof fn grounds_are_declared(condition: Condition, form: Form, entries: Entries, name: Text) {
  claim if is_well_formed(condition, form) and is_ground(condition, entries, name) {
    form.has(name)
  }

  match condition {
    :filled(_) | :comparison(_) => {}
    :negated(inner) => grounds_are_declared(inner, form, entries, name)
    :at_least(_, conditions) => {
      prove every each in conditions {
        if is_well_formed(each, form) and is_ground(each, entries, name) { form.has(name) }
      } by {
        grounds_are_declared(each, form, entries, name)
      }
    }
  }
}

// A rule that fails with every field unknown has no grounds, and so it fails in every record.
proof fn failing_with_nothing_known(rule: Rule, form: Form, nothing_known: Entries) {
  require is_well_formed(rule.violation, form)
  require every name, _ in form { entry_of(nothing_known, name) is :unknown }

  claim always_fails(rule) == (truth_of(rule.violation, nothing_known) is :yes)

  if truth_of(rule.violation, nothing_known) is :yes {
    prove every name: Text { not is_ground(rule.violation, nothing_known, name) } by {
      grounds_are_declared(rule.violation, form, nothing_known, name)
      grounds_match_truth(rule.violation, nothing_known, name)
    }

    prove every other_entries: Entries { truth_of(rule.violation, other_entries) is :yes } by {
      grounds_are_enough(rule.violation, nothing_known, other_entries)
    }
  }
}

// Equivalent texts have the same decomposition, which is no shorter than one, and not far longer
// than the other.
proof fn equivalents_are_near_in_length(x: Str, y: Str) {
  claim if unicode.nfc_spec(x) == unicode.nfc_spec(y) {
    x.char_count() <= max_decomposition * y.char_count()
  }

  forms.form_matches_spec(:nfc, x)
  forms.form_matches_spec(:nfc, y)
  forms.same_form_iff_equivalent(:nfc, x, y)
  size_of_decomposition(utf8_chars(x))
  size_of_decomposition(utf8_chars(y))
}

proof fn size_of_decomposition(chars: [Int]) {
  claim forms.normalize_spec(:nfd, chars).size >= chars.size
  claim forms.normalize_spec(:nfd, chars).size <= max_decomposition * chars.size
}

proof fn a_date_is_visible(entered: Str) {
  claim if time.Date.parse(entered) is not none { not looks_empty(entered) }
}
