// When a text is blank, and when two are the same.

part of fieldrules

import unicode

// Where a text comes from. A stand-in has its field's source.
type Source = free_text | choice | constant

// Whether it has only spaces and invisible characters. `Str.is_blank` knows just a few of those.
fn looks_empty(written: Str) -> Bool {
  written.chars.all(c => c.is_space() or unicode.is_default_ignorable(c))
}

fn are_same_text(left: Str, left_source: Source, right: Str, right_source: Source) -> Bool {
  claim result == are_equal_texts(left, left_source, right, right_source)

  match (left_source, right_source) {
    // A password mustn't match a confirmation that differs from it.
    (:free_text, :free_text) | (:constant, :constant) => left == right
    else => are_equivalent(unicode.trim(left), unicode.trim(right))
  }
}

// No character decomposes into more than this many. The bound is loose, so that it can be proved.
const max_decomposition = 32

fn are_equivalent(left: Str, right: Str) -> Bool {
  claim result == (unicode.nfc_spec(left) == unicode.nfc_spec(right))

  if left.bytes.is_ascii() and right.bytes.is_ascii() { return left == right }

  // The lengths save normalizing a huge entry for each short text that it's compared with.
  proof equivalents_are_near_in_length(left, right)
  proof equivalents_are_near_in_length(right, left)
  (a, b) = (left.char_count(), right.char_count())
  max(a, b) <= max_decomposition * min(a, b) and unicode.nfc(left) == unicode.nfc(right)
}
