// When a text is blank, and when two are the same.

part of fieldrules

import unicode

// Where a value comes from, which decides how text is compared. A stand-in has its field's source.
type Source =
  | free_text
  // Any field that isn't free text. Of those, only a choice can hold text.
  | other_field
  | constant

// Whether it has only spaces and invisible characters. `Str.is_blank` knows just a few of those.
fn looks_empty(written: Str) -> Bool {
  written.chars.all(c => c.is_space() or unicode.is_default_ignorable(c))
}

// Compares exactly or ignores spaces and spelling, according to where the two come from.
fn are_equal_by_source(left: Str, left_source: Source, right: Str, right_source: Source) -> Bool {
  claim result == are_equal_by_source_spec(left, left_source, right, right_source)

  match (left_source, right_source) {
    // A password mustn't match a confirmation that differs from it.
    (:free_text, :free_text) | (:constant, :constant) => left == right
    else => are_equivalent_once_trimmed(left, right)
  }
}

// No character decomposes into more than this many. The bound is loose, so that it can be proved.
const max_decomposition = 32

fn are_equivalent_once_trimmed(left: Str, right: Str) -> Bool {
  claim result == are_equivalent_once_trimmed_spec(left, right)

  x = unicode.trim(left)
  y = unicode.trim(right)
  if x.bytes.is_ascii() and y.bytes.is_ascii() { return x == y }

  // The lengths save normalizing a huge entry for each short text that it's compared with.
  proof equivalents_are_near_in_length(x, y)
  proof equivalents_are_near_in_length(y, x)
  (a, b) = (x.char_count(), y.char_count())
  max(a, b) <= max_decomposition * min(a, b) and unicode.nfc(x) == unicode.nfc(y)
}
