// What it means for an entry to be within its limits, and for a reason to be true of it. The code
// is proved against these definitions, which are in exact arithmetic.

part of fieldrules

// What a limit comes to, in parts of `one`. It's none if it needs today and there's none.
spec fn bound_of(limit: Limit, today: time.Date?) -> Int? {
  match limit {
    :number(n) | :length(n) => n * one
    :decimal(units, places) => units * 10.power(18 - places)
    :date(day) => day.day_number() * one
    :days_from_today(days) => ((try today).day_number() + days) * one
    :time_of_day(at) => at.ms_since_midnight() * (one / 1000)
    :moment(at) => at.micros() * (one / 1_000_000)
  }
}

// What's compared with a limit, in parts of `one`.
spec fn extent_of(value: Value) -> Int {
  match value {
    :text(entered) => entered.char_count() * one
    :number(n) => exact(n)
  }
}

spec fn lacks_today(limits: Limits, today: time.Date?) -> Bool {
  (limits.least is some(least) and bound_of(least, today) is none)
    or (limits.most is some(most) and bound_of(most, today) is none)
}

spec fn is_below(value: Value, limits: Limits, today: time.Date?) -> Bool {
  limits.least is some(least) and bound_of(least, today) is some(bound) and extent_of(value) < bound
}

spec fn is_above(value: Value, limits: Limits, today: time.Date?) -> Bool {
  limits.most is some(most) and bound_of(most, today) is some(bound) and extent_of(value) > bound
}

spec fn is_within(value: Value, limits: Limits, today: time.Date?) -> Bool {
  not lacks_today(limits, today)
    and not is_below(value, limits, today)
    and not is_above(value, limits, today)
}

// Whether the reason is true of an entry that isn't rejected, and no earlier reason is.
spec fn is_reason_for(reason: Reason, entry: Entry, declared: Field, today: time.Date?) -> Bool {
  limits = declared.limits
  match reason {
    :rejected => false
    :wrong_kind(kind) => entry is :unknown and kind.value == declared.kind
    :needs_today => entry is :known(_) and lacks_today(limits, today)
    :below(given) => entry is :known(value)
      and not lacks_today(limits, today)
      and is_below(value, limits, today)
      and limits.least is some(least)
      and is_given_as(least, given, today)
    :above(given) => entry is :known(value)
      and not lacks_today(limits, today)
      and not is_below(value, limits, today)
      and is_above(value, limits, today)
      and limits.most is some(most)
      and is_given_as(most, given, today)
  }
}

// A reason gives a limit as it was declared, or as its date if it counts from today and has one.
spec fn is_given_as(limit: Limit, given: Limit, today: time.Date?) -> Bool {
  if limit is :days_from_today(days)
      and today is some(start)
      and time.DayNumber.of(start.day_number() + days) is not none {
    return given is :date(day) and day.day_number() == start.day_number() + days
  }

  given == limit
}

// Whether each reason is the first that's true of its field.
spec fn are_true_reasons(
  reasons: Map<Text, Reason>,
  form: Form,
  record: Map<Text, Text>,
  rejected: [Text],
  today: time.Date?,
) -> Bool {
  every name, reason in reasons {
    if rejected.has(name) {
      reason is :rejected
    } else {
      form.get(name) is some(declared)
        and is_reason_for(
          reason,
          declared.kind.read_spec(record.get(name) else ""),
          declared,
          today,
        )
    }
  }
}
