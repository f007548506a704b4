// The declared fields, and how what's entered in them is read as blank, unknown or a known value.

part of fieldrules

import decimal
import time
import unicode

// What a field holds. An entry that doesn't fit its field's kind is invalid.
pub type Kind =
  | text
  | choice(List<Text>)
  | integer
  | decimal(places: decimal.Places)
  | date
  | time_of_day
  | moment

// The declared fields, by their names.
type Form = Map<Text, Field>

// A choice keeps each option trimmed and normalized, so that a check only has to look up the entry.
type Field { kind: Kind, option_keys: Set<Text>, limits: Limits = Limits {} }
  claim if @kind is :choice(options) {
    every key: Text {
      @option_keys.has(key)
        == any option in options { unicode.nfc_spec(unicode.trim(option)) == key.bytes }
    }
  }

fn Field.new(kind: Kind) -> Field {
  claim result.kind == kind and result.limits == Limits {}

  Field {
    kind,
    option_keys: if kind is :choice(options) {
      Set.of(options.map(option => unicode.nfc(unicode.trim(option))))
    } else {
      Set()
    },
  }
}

// The one place that says what fits each kind. Limits are left to `fault`.
fn Field.read(self, input: Str) -> Entry {
  claim never panics
  claim terminates
  claim result == @kind.read_spec(input)

  trimmed = unicode.trim(input)
  if looks_empty(trimmed) { return :blank }

  :known(match @kind {
    // Free text keeps its spaces, or a password would match a confirmation that differs from it.
    :text => :text(input)
    :choice(_) => {
      if not @option_keys.has(unicode.nfc(trimmed)) { return :unknown }
      :text(trimmed)
    }
    :integer => :number(Number { whole: trimmed.to_int() else return :unknown })
    :decimal(places) => {
      // The parser would take an exponent, and so read the slip 12e3 as 12,000.
      if trimmed.bytes.any(byte => byte is not '0'..='9' | '+' | '-' | '.') { return :unknown }
      :number(Number.from_units(decimal.read_entered(trimmed, places) else return :unknown, places))
    }
    :date => :number(Number.from_date(time.Date.parse(trimmed) else return :unknown))
    :time_of_day =>
      :number(Number.from_time_of_day(time.TimeOfDay.parse(trimmed) else return :unknown))
    :moment => :number(Number.from_moment(time.parse(trimmed) else return :unknown))
  })
}

// Takes the entry as the field's kind reads it, and returns none if it's blank or valid.
fn Field.fault(self, entry: Entry, today: time.Date?) -> Reason? {
  claim (result is not none) == (after_limits(entry, @limits, today) is :unknown)
  claim if result is some(reason) { is_reason_for(reason, entry, self, today) }

  match entry {
    :blank => none
    :unknown => :wrong_kind(Frozen.of(@kind))
    :known(value) => @limits.breach(value, today)
  }
}

// Whether entering the text is valid, and gives that same text.
fn Field.can_hold(self, value: Text) -> Bool {
  entry = @read(value)
  entry == :known(:text(value)) and @fault(entry, today: none) is none
}

// What the rules see of a record, and why each unknown entry is unknown.
type Reading { entries: Entries, reasons: Map<Text, Reason> }

fn read_record(
  form: Form,
  record: Map<Text, Text>,
  rejected: [Text],
  today: time.Date?,
) -> Reading {
  claim fit_their_kinds(result.entries, form)
  claim every name: Text { source_of(result.entries, name) == source_in(form, name) }
  claim every name: Text {
    entry_of(result.entries, name) == entry_in(form, record, rejected, today, name)
  }

  claim every name: Text {
    result.reasons.has(name) == (entry_of(result.entries, name) is :unknown)
  }

  claim are_true_reasons(result.reasons, form, record, rejected, today)

  rejected_names = Set.of(rejected)
  var entries = Entries(), reasons = Map<Text, Reason>()
  for name, declared in form {
    invariant every each: Text {
      entry_of(entries, each)
        == if form.has(each) and not _rest.has(each) {
          entry_in(form, record, rejected, today, each)
        } else {
          :blank
        }
    }

    invariant every each: Text { reasons.has(each) == (entry_of(entries, each) is :unknown) }
    invariant every each: Text {
      _rest.has(each) or source_of(entries, each) == source_in(form, each)
    }

    entry = declared.read(record.get(name) else "")
    reason: Reason? = if rejected_names.has(name) {
      :rejected
    } else {
      declared.fault(entry, today)
    }

    entries[name] = Slot {
      entry: if reason is none { entry } else { :unknown },
      source: if declared.kind is :text { :free_text } else { :other_field },
    }

    if take reason is some(found) { reasons[name] = found }
  }

  // The caller may also reject a field that isn't declared.
  for at, name in rejected {
    invariant every each: Text {
      entry_of(entries, each)
        == if form.has(each) or rejected[..at].has(each) {
          entry_in(form, record, rejected, today, each)
        } else {
          :blank
        }
    }

    invariant every each: Text { reasons.has(each) == (entry_of(entries, each) is :unknown) }
    invariant every each: Text { source_of(entries, each) == source_in(form, each) }

    if form.has(name) { continue }
    entries[name] = Slot { entry: :unknown }
    reasons[name] = :rejected
  }

  Reading { entries, reasons }
}
