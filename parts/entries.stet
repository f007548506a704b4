// What the rules see of a record: for each field, a blank, an unknown or a known value.

part of fieldrules

import decimal
import time

type Entry = blank | unknown | known(Value)

// A record's entries, by the names of their fields.
type Entries = Map<Text, Slot>

// Even a blank field has a source, so that its stand-ins are compared as its entries would be.
type Slot { entry: Entry, source: Source = :other_field }

// A date is held as a number of days and a time as a number of seconds, so that they can be added
// and compared like any other number.
type Value = text(Text) | number(Number)

// An exact number. The fraction has the number's sign, and counts parts of `one`.
type Number { whole: Int, fraction: Fraction = 0 }

const max_places = 18
const one = 1_000_000_000_000_000_000

type Fraction = Int where -one < it < one

fn Number.from_units(units: Int, places: decimal.Places) -> Number {
  claim exact(result) == units * 10.power(max_places - places)

  scale = 10.pow(places)
  Number { whole: units / scale, fraction: units % scale * 10.pow(max_places - places) }
}

fn Number.from_date(day: time.Date) -> Number {
  claim exact(result) == day.day_number() * one

  Number { whole: day.day_number() }
}

fn Number.from_time_of_day(value: time.TimeOfDay) -> Number {
  claim exact(result) * 1000 == value.ms_since_midnight() * one

  Number.from_units(value.ms_since_midnight(), 3)
}

fn Number.from_moment(value: Moment) -> Number {
  claim exact(result) * 1_000_000 == value.micros() * one

  Number.from_units(value.micros(), 6)
}

fn entry_of(entries: Entries, name: Str) -> Entry {
  claim result == if entries.has(name) { entries[name].entry } else { :blank }

  entries.get(name)?.entry else :blank
}

fn source_of(entries: Entries, name: Str) -> Source { entries.get(name)?.source else :other_field }
