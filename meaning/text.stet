// When two texts are equal, and when two entries differ only in how they're written.

part of fieldrules

// How it's written doesn't matter when a choice is compared with anything, or free text with a
// constant.
spec fn are_equal_by_source_spec(x: Str, from_x: Source, y: Str, from_y: Source) -> Bool {
  match (from_x, from_y) {
    (:other_field, _) | (_, :other_field) | (:free_text, :constant) | (:constant, :free_text) =>
      are_equivalent_once_trimmed_spec(x, y)
    else => x == y
  }
}

// Whether they differ only in the spaces around them, and in spellings that are canonically
// equivalent.
spec fn are_equivalent_once_trimmed_spec(x: Str, y: Str) -> Bool {
  unicode.nfc_spec(unicode.trim(x)) == unicode.nfc_spec(unicode.trim(y))
}

// Whether they're two ways to write one entry, and neither is outside the field's limits.
spec fn is_rewriting(x: Str, y: Str, declared: Field, today: time.Date?) -> Bool {
  is_respelled = declared.kind is :text | :choice(_)
    and are_equivalent_once_trimmed_spec(x, y)
    and not looks_empty(unicode.trim(x))
    and not looks_empty(unicode.trim(y))
  (unicode.trim(x) == unicode.trim(y) or is_respelled)
    and (if declared.kind.read_spec(x) is :known(value) {
      is_within(value, declared.limits, today)
    })
    and (if declared.kind.read_spec(y) is :known(value) {
      is_within(value, declared.limits, today)
    })
}

spec fn are_alike_entries(first: Entry, second: Entry) -> Bool {
  first == second
    or (first is :known(:text(x))
      and second is :known(:text(y))
      and are_equivalent_once_trimmed_spec(x, y))
}

// Whether the field is free text, and the condition compares it with a free-text field.
spec fn compares_exactly(condition: Condition, form: Form, name: Text) -> Bool {
  match condition {
    :filled(_) => false
    :comparison(comparison) => uses_field(comparison, name)
      and every summand in comparison.summands {
        summand.operand is :field(used, _) and source_in(form, used) is :free_text
      }
    :negated(inner) => compares_exactly(inner, form, name)
    :at_least(_, conditions) => any each in conditions { compares_exactly(each, form, name) }
  }
}
