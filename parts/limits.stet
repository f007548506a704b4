// The least and the most that may be entered in a field.

part of fieldrules

import decimal
import time

// Each limit includes its own value. An entry that's outside them is invalid.
pub data Limits { least: Limit? = none, most: Limit? = none }

pub type Limit =
  | number(Int)
  // This many units of the last decimal place. `Limit.amount` makes one from a Decimal.
  | decimal(units: Int, places: decimal.Places)
  | date(time.Date)
  // For a date, this many days after today, or before it if it's negative.
  | days_from_today(Int)
  | time_of_day(time.TimeOfDay)
  | moment(Moment)
  // For free text, this many Unicode code points, counting the spaces around the entry.
  | length(Int)

pub fn Limit.amount<D: Decimal>(value: D) -> Limit {
  claim bound_of(result, none) is some(bound) and bound == value.units * 10.power(18 - D.places)

  :decimal(value.units, D.places)
}

// Returns the reason that a value isn't within the limits, or none if it is.
fn Limits.breach(self, value: Value, today: time.Date?) -> Reason? {
  if today is none and (@least is some(:days_from_today(_)) or @most is some(:days_from_today(_))) {
    return :needs_today
  }

  if @least is some(least) and value.measure() < least.measure(today) {
    return :below(least.as_of(today))
  }

  if @most is some(most) and value.measure() > most.measure(today) {
    return :above(most.as_of(today))
  }

  none
}

// A limit that counts from today becomes the date that it comes to, if the calendar has one.
fn Limit.as_of(self, today: time.Date?) -> Limit {
  claim is_given_as(self, result, today)

  if self is :days_from_today(days)
      and today is some(start)
      and start.plus_days(days) is some(day) {
    :date(day)
  } else {
    self
  }
}

// Limits and values are measured in parts of `one`, so that any two compare exactly, even if the
// limit is beyond the calendar.
fn Limit.measure(self, today: time.Date?) -> i128 {
  proved require today is not none or self is not :days_from_today(_)

  claim bound_of(self, today) is some(bound) and result == bound

  match self {
    :number(whole) | :length(whole) => Number { whole }.measure()
    :decimal(units, places) => Number.from_units(units, places).measure()
    :date(day) => Number.from_date(day).measure()
    :days_from_today(days) => {
      start = today else panic("the caller has made sure of today")
      Number.from_date(start).measure() + Number { whole: days }.measure()
    }
    :time_of_day(at) => Number.from_time_of_day(at).measure()
    :moment(at) => Number.from_moment(at).measure()
  }
}

fn Value.measure(self) -> i128 {
  match self {
    :text(entered) => Number { whole: entered.char_count() }.measure()
    :number(value) => value.measure()
  }
}

fn Number.measure(self) -> i128 { i128(@whole) * one + @fraction }
