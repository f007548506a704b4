// Why a field is invalid, for a program and for the person who fills in the form.

part of fieldrules

import decimal
import time
import unicode

// An invalid field gets the first of these that applies. None holds the entry, which may be a
// password.
pub type Reason =
  // The caller rejected it.
  | rejected
  // It doesn't fit this kind, which is its field's.
  | wrong_kind(Frozen<Kind>)
  // One of its limits counts from today, and the caller gave none.
  | needs_today
  // It's below its least or above its most, which is this limit. One that counts from today is
  // given as the date that it came to, unless that's beyond the calendar.
  | below(Limit)
  | above(Limit)

// Returns a complaint in plain English. The name is the field's, or its label on the form.
pub fn Reason.sentence(self, name: Str) -> Text {
  match self {
    :rejected => "{name} wasn't accepted."
    :wrong_kind(kind) => "{name} must be {kind.wanted()}."
    :needs_today => "{name} can't be checked without today's date."
    :below(limit) => "{name} must be {limit.wanted("at least", "no earlier than")}."
    :above(limit) => "{name} must be {limit.wanted("at most", "no later than")}."
  }
}

fn Kind.wanted(self) -> Text {
  match self {
    :text => "text"
    :choice(options) => {
      // An option that looks empty is entered by leaving the field blank.
      listed = options.filter(option => not looks_empty(option))
      if listed.is_empty() { return "left blank" }
      "one of {listed.map(option => "\"{unicode.trim(option)}\"").join(", ")}"
    }
    // A number that overflows doesn't fit either, and the sentence has to be true of it too.
    :integer => "a whole number, and not too large"
    :decimal(places) =>
      "a number with at most {places.with_noun("decimal place")}, and not too large"
    :date => "a real date, written as YYYY-MM-DD"
    :time_of_day => "a time on the 24-hour clock, written as HH:MM or HH:MM:SS"
    :moment => "a date and time with its offset from UTC, written as YYYY-MM-DDTHH:MM:SS+HH:MM"
  }
}

// Puts the limit after the words that suit it.
fn Limit.wanted(self, for_size: Str, for_time: Str) -> Text {
  match self {
    :number(whole) => "{for_size} {whole}"
    :length(count) => "{for_size} {count.with_noun("character")} long"
    :decimal(units, places) => "{for_size} {decimal.text(units, places)}"
    :date(day) => "{for_time} {day}"
    :days_from_today(days) => {
      // The sign is dropped from the text, since the least Int can't be negated.
      count = days.with_commas().trim_prefix("-")
      unit = if days is -1 | 1 { "day" } else { "days" }
      "{for_time} {count} {unit} {if days < 0 { "before" } else { "after" }} today"
    }
    :time_of_day(at) => "{for_time} {at}"
    :moment(at) => "{for_time} {"{at}".without_trailing_zeros()}"
  }
}
