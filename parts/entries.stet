// Reads what was entered in a field as blank, unknown or a known value.

part of fieldrules

import decimal
import time
import unicode

// What a field holds. An entry that doesn't fit its field's kind is invalid.
pub type Kind =
  | text
  | choice(List<Text>)
  | integer
  | decimal(places: decimal.Places)
  | date
  | time_of_day
  | moment

type Entry = blank | unknown | known(Value)

// A record's entries, by the names of their fields.
type Entries = Map<Text, Slot>

// Even a blank field has to say whether it's free text, for its stand-ins to be compared that way.
type Slot { entry: Entry, is_free_text: Bool = false }

// A date is held as a number of days and a time as a number of seconds, so that they can be added
// and compared like any other number.
type Value = text(Text) | number(Number)

// An exact number. The fraction has the number's sign, and counts parts of `one`.
type Number { whole: Int, fraction: Fraction = 0 }

const max_places = 18
const one = 1_000_000_000_000_000_000

type Fraction = Int where -one < it < one

fn Number.from_units(units: Int, places: decimal.Places) -> Number {
  claim exact(result) == units * 10.power(max_places - places)

  scale = 10.pow(places)
  Number { whole: units / scale, fraction: units % scale * 10.pow(max_places - places) }
}

fn Number.from_date(day: time.Date) -> Number {
  claim exact(result) == day.day_number() * one

  Number { whole: day.day_number() }
}

fn Number.from_time_of_day(value: time.TimeOfDay) -> Number {
  claim exact(result) * 1000 == value.ms_since_midnight() * one

  Number.from_units(value.ms_since_midnight(), 3)
}

fn Number.from_moment(value: Moment) -> Number {
  claim exact(result) * 1_000_000 == value.micros() * one

  Number.from_units(value.micros(), 6)
}

// What an entry comes to in a field of this kind.
spec fn Kind.read(self, input: Str) -> Entry {
  spec entered = unicode.trim(input)

  claim (result is :blank) == looks_empty(entered)

  // An entry with a letter in it is never a known number.
  claim if self is :integer | :decimal(_) and result is :known(_) { is_plain_number(entered) }

  // A known entry has exactly the value that the standard library reads, and an unknown one is one
  // that it can't read, or a decimal with an exponent.
  claim result is :blank or match self {
    :text => result is :known(:text(kept)) and kept == input
    :choice(options) => if any option in options { read_alike(option, input) } {
      result is :known(:text(chosen)) and chosen == entered
    } else {
      result is :unknown
    }
    :integer => is_reading(result, entered.to_int(), 0)
    :decimal(_) if not is_plain_number(entered) => result is :unknown
    :decimal(places) => is_reading(result, decimal.read_entered(entered, places), places)
    :date => is_reading(result, time.Date.parse(entered).map(day => Int(day.day_number())), 0)
    :time_of_day =>
      is_reading(result, time.TimeOfDay.parse(entered).map(at => at.ms_since_midnight()), 3)
    :moment => is_reading(result, time.parse(entered).map(at => at.micros()), 6)
  }

  if looks_empty(unicode.trim(input)) { return :blank }
  if self is :choice(options) and not any option in options { read_alike(option, input) } {
    return :unknown
  }

  if self is :text { return :known(:text(input)) }
  if @parse(unicode.trim(input)) is some(value) { :known(value) } else { :unknown }
}

fn Field.read(self, input: Str) -> Entry {
  claim never panics
  claim terminates
  claim result == @kind.read(input)

  trimmed = unicode.trim(input)
  if looks_empty(trimmed) { return :blank }
  if @kind is :choice(_) and not @option_keys.has(key_of(input)) { return :unknown }

  // Free text keeps its spaces, or a password would match a confirmation that differs from it.
  value = @kind.parse(if @kind is :text { input } else { trimmed }) else return :unknown
  :known(value)
}

// For a choice, the input has to be one of its options.
fn Kind.parse(self, input: Str) -> Value? {
  match self {
    :text => :text(input)
    :choice(_) => :text(input)
    :integer => :number(Number { whole: try input.to_int() })
    :decimal(places) => {
      // The parser would take an exponent, and so read the slip 12e3 as 12,000.
      if input.bytes.any(byte => byte is not '0'..='9' | '+' | '-' | '.') { return none }
      :number(Number.from_units(try decimal.read_entered(input, places), places))
    }
    :date => :number(Number.from_date(try time.Date.parse(input)))
    :time_of_day => :number(Number.from_time_of_day(try time.TimeOfDay.parse(input)))
    :moment => :number(Number.from_moment(try time.parse(input)))
  }
}

fn entry_of(entries: Entries, name: Str) -> Entry {
  claim result == if entries.has(name) { entries[name].entry } else { :blank }

  entries.get(name)?.entry else :blank
}

// Takes the name of a field that holds text.
fn source_of(entries: Entries, name: Str) -> Source {
  if entries.get(name) is some(slot) and slot.is_free_text { :free_text } else { :choice }
}
