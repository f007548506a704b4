// What an entry reads as: first as its field's kind, and then within its limits and its record.

part of fieldrules

// What an entry comes to in a field of this kind. `Field.read` is the code that runs.
spec fn Kind.read_spec(self, input: Str) -> Entry {
  claim (result is :blank) == looks_empty(unicode.trim(input))

  // An entry with a letter in it is never a known number.
  claim if self is :integer | :decimal(_) and result is :known(_) {
    is_plain_number(unicode.trim(input))
  }

  entered = unicode.trim(input)
  if looks_empty(entered) { return :blank }

  // A known entry has exactly the value that the standard library reads, and an unknown one is one
  // that it can't read, or a decimal with an exponent.
  match self {
    :text => :known(:text(input))
    :choice(options) => if is_an_option(input, options) { :known(:text(entered)) } else { :unknown }
    :integer => entry_from_units(entered.to_int(), 0)
    :decimal(_) if not is_plain_number(entered) => :unknown
    :decimal(places) => entry_from_units(decimal.read_entered(entered, places), places)
    :date => entry_from_units(time.Date.parse(entered).map(day => Int(day.day_number())), 0)
    :time_of_day =>
      entry_from_units(time.TimeOfDay.parse(entered).map(at => at.ms_since_midnight()), 3)
    :moment => entry_from_units(time.parse(entered).map(at => at.micros()), 6)
  }
}

spec fn is_an_option(input: Str, options: [Text]) -> Bool {
  any option in options { are_equivalent_once_trimmed_spec(option, input) }
}

spec fn entry_from_units(units: Int?, places: decimal.Places) -> Entry {
  claim is_reading(result, units, places)

  if units is some(count) { :known(:number(Number.from_units(count, places))) } else { :unknown }
}

// Whether the entry holds this many units of the last decimal place, or is unknown if there's no
// such count.
spec fn is_reading(entry: Entry, units: Int?, places: decimal.Places) -> Bool {
  count = units else return entry is :unknown
  entry is :known(:number(value)) and exact(value) == count * 10.power(18 - places)
}

spec fn is_plain_number(entered: Str) -> Bool {
  every byte in entered.bytes { byte is '0'..='9' | '+' | '-' | '.' }
}

// What the rules see of an entry, once it's been read as its kind.
spec fn after_limits(entry: Entry, limits: Limits, today: time.Date?) -> Entry {
  if entry is :known(value) and not is_within(value, limits, today) { :unknown } else { entry }
}

// What the rules see of a record's field.
spec fn entry_in(
  form: Form,
  record: Map<Text, Text>,
  rejected: [Text],
  today: time.Date?,
  name: Text,
) -> Entry {
  if rejected.has(name) { return :unknown }
  declared = form.get(name) else return :blank
  after_limits(declared.kind.read_spec(record.get(name) else ""), declared.limits, today)
}

// How a field's text is compared, whatever the record holds.
spec fn source_in(form: Form, name: Text) -> Source {
  if form.get(name) is some(declared) and declared.kind is :text {
    :free_text
  } else {
    :other_field
  }
}

// Whether each field that's known holds text or a number, as its kind says.
spec fn fit_their_kinds(entries: Entries, form: Form) -> Bool {
  every name, declared in form {
    if entry_of(entries, name) is :known(value) {
      (value is :text(_)) == (declared.kind is :text | :choice(_))
    }
  }
}

// Whether every entry fits its field's kind, and is blank or within the field's limits.
spec fn are_valid_entries(
  fields: [(Text, Kind)],
  limits: [(Text, Limits)],
  record: Map<Text, Text>,
  today: time.Date?,
) -> Bool {
  every (name, kind) in fields {
    match kind.read_spec(record.get(name) else "") {
      :blank => true
      :unknown => false
      :known(value) => every (limited, given) in limits {
        if limited == name { is_within(value, given, today) }
      }
    }
  }
}
