// The least and the most that may be entered in a field.

part of fieldrules

import decimal
import time

// Each limit includes its own value. An entry that's outside them is invalid.
pub data Limits { least: Limit? = none, most: Limit? = none }

pub type Limit =
  | number(Int)
  // This many units of the last decimal place. `Limit.amount` makes one from a Decimal.
  | decimal(units: Int, places: decimal.Places)
  | date(time.Date)
  | time_of_day(time.TimeOfDay)
  | moment(Moment)
  // For free text, this many Unicode code points, counting the spaces around the entry.
  | length(Int)

pub fn Limit.amount<D: Decimal>(value: D) -> Limit { :decimal(value.units, D.places) }

// Returns the reason that a value isn't within the limits, or none if it is.
fn Limits.breach(self, value: Value) -> Reason? {
  if @least is some(least) and value.measure() < least.measure() { return :below(least) }
  if @most is some(most) and value.measure() > most.measure() { return :above(most) }
  none
}

// Limits and values are measured in parts of `one`, so that any two compare exactly.
fn Limit.measure(self) -> i128 {
  match self {
    :number(whole) | :length(whole) => Number { whole }.measure()
    :decimal(units, places) => Number.from_units(units, places).measure()
    :date(day) => Number.from_date(day).measure()
    :time_of_day(at) => Number.from_time_of_day(at).measure()
    :moment(at) => Number.from_moment(at).measure()
  }
}

fn Value.measure(self) -> i128 {
  match self {
    :text(entered) => Number { whole: entered.char_count() }.measure()
    :number(value) => value.measure()
  }
}

fn Number.measure(self) -> i128 { i128(@whole) * one + @fraction }
