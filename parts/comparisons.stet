// Sums of fields and constants, and comparisons between them.

part of fieldrules

import time

// One side of a comparison: a field, a constant, or several that are added and subtracted.
pub type Term { summands: List<Summand> }
  claim @summands.size > 0

type Summand { operand: Operand, is_subtracted: Bool = false }
  claim fits_its_scale(@operand)

type Operand = field(Text, StandIn) | constant(Value, Scale)

// What one use of a field is read as when the field is blank. A field or a sum that's given as a
// stand-in is held as `not_constant`, for `RuleSet.new` to refuse.
type StandIn = absent | constant(Value, Scale) | not_constant

// What a value measures, which determines what it can be compared with.
type Scale = text | number | date | time_of_day | moment

pub type Relation = less | at_most | equal | not_equal | at_least | greater

// The summands are the left side minus the right, and their total has this relation to zero. Text
// can't be added, so a comparison of text has exactly two.
pub type Comparison { summands: List<Summand>, relation: Relation }

pub fn field(name: Str) -> Term {
  claim every entries: Entries { quantity_of(result, entries) == quantity_in(entries, name) }

  Term.single(:field(name, :absent))
}

// The field, or the stand-in if the field is blank. The stand-in has to be one constant, and is
// never used for a field that's invalid or rejected. Any other use of the field still finds it
// blank.
pub fn field_or(name: Str, stand_in: Term) -> Term {
  claim every entries: Entries {
    quantity_of(result, entries)
      == if is_blank(name, entries) and is_constant(stand_in) {
        with_source(quantity_of(stand_in, entries), source_of(entries, name))
      } else {
        quantity_in(entries, name)
      }
  }

  Term.single(:field(name, stand_in.as_stand_in()))
}

pub fn text(value: Str) -> Term {
  claim every entries: Entries {
    quantity_of(result, entries) is :text(held, :constant) and held == value
  }

  Term.single(:constant(:text(value), :text))
}

// Beside a date, this is a number of days, and beside a time it's a number of seconds.
pub fn number(value: Int) -> Term {
  claim every entries: Entries {
    quantity_of(result, entries) is :number(n) and n == value * one
  }

  Term.single(:constant(:number(Number { whole: value }), :number))
}

pub fn amount<D: Decimal>(value: D) -> Term {
  claim every entries: Entries {
    quantity_of(result, entries) is :number(n)
      and n == value.units * 10.power(max_places - D.places)
  }

  Term.single(:constant(:number(Number.from_units(value.units, D.places)), :number))
}

pub fn date(value: time.Date) -> Term {
  claim every entries: Entries {
    quantity_of(result, entries) is :number(n) and n == value.day_number() * one
  }

  Term.single(:constant(:number(Number.from_date(value)), :date))
}

pub fn time_of_day(value: time.TimeOfDay) -> Term {
  claim every entries: Entries {
    quantity_of(result, entries) is :number(n) and n * 1000 == value.ms_since_midnight() * one
  }

  Term.single(:constant(:number(Number.from_time_of_day(value)), :time_of_day))
}

pub fn moment(value: Moment) -> Term {
  claim every entries: Entries {
    quantity_of(result, entries) is :number(n) and n * 1_000_000 == value.micros() * one
  }

  Term.single(:constant(:number(Number.from_moment(value)), :moment))
}

pub fn Term.plus(take self, take other: Term) -> Term {
  claim result.summands == @summands + other.summands
  claim every entries: Entries {
    quantity_of(result, entries) == added(quantity_of(self, entries), quantity_of(other, entries))
  }

  Term { summands: @summands + other.summands }
}

pub fn Term.minus(take self, other: Term) -> Term {
  claim result.summands.size == @summands.size + other.summands.size
  claim every entries: Entries {
    quantity_of(result, entries)
      == subtracted(quantity_of(self, entries), quantity_of(other, entries))
  }

  @plus(Term {
    summands: other.summands.map(each => Summand { ..each, is_subtracted: not each.is_subtracted }),
  })
}

fn Term.single(take operand: Operand) -> Term {
  proved require fits_its_scale(operand)

  Term { summands: [Summand { operand }] }
}

fn Term.as_stand_in(self) -> StandIn {
  if @summands is [only] and not only.is_subtracted and only.operand is :constant(value, scale) {
    :constant(value, scale)
  } else {
    :not_constant
  }
}

fn Relation.holds(self, sign: Int) -> Bool {
  match self {
    :less => sign < 0
    :at_most => sign <= 0
    :equal => sign == 0
    :not_equal => sign != 0
    :at_least => sign >= 0
    :greater => sign > 0
  }
}

table complement(relation: Relation) -> Relation {
  :less      => :at_least
  :at_most   => :greater
  :equal     => :not_equal
  :not_equal => :equal
  :at_least  => :less
  :greater   => :at_most
}

fn Operand.entry(self, entries: Entries) -> Entry {
  claim if self is :field(name, stand_in) {
    result
      == if is_blank(name, entries) and stand_in is :constant(value, _) {
        :known(value)
      } else {
        entry_of(entries, name)
      }
  }

  claim if self is :constant(value, _) { result == :known(value) }

  match self {
    :field(name, stand_in) => {
      entry = entry_of(entries, name)
      if entry is :blank and stand_in is :constant(value, _) { :known(value) } else { entry }
    }
    :constant(value, _) => :known(value)
  }
}

fn Operand.source(self, entries: Entries) -> Source {
  match self {
    :field(name, _) => source_of(entries, name)
    :constant(_, _) => :constant
  }
}

// A blank field with no stand-in makes a comparison false whatever the others hold, so it outranks
// an unknown one.
fn Comparison.truth(self, entries: Entries) -> Truth {
  proved require can_compute(self, entries)

  claim result == truth_of(:comparison(self), entries)

  operands = @summands.map(summand => summand.operand.entry(entries))
  if operands.has(:blank) { return :no }
  if operands.has(:unknown) { return :unknown }

  holds = if operands is [:known(:text(left)), :known(:text(right))] {
    left_source = @summands[0].operand.source(entries)
    right_source = @summands[1].operand.source(entries)
    are_equal_by_source(left, left_source, right, right_source) == (@relation is :equal)
  } else {
    @relation.holds(@sign_of_total(entries))
  }

  if holds { :yes } else { :no }
}

fn Comparison.grounds(self, entries: Entries) -> List<Text> {
  claim every name: Text {
    result.has(name) == is_ground(:comparison(self), entries, name)
  }

  blanks = @fields_read_as(:blank, entries)
  if not blanks.is_empty() { return blanks }

  unknowns = @fields_read_as(:unknown, entries)
  if not unknowns.is_empty() { unknowns } else { @field_names() }
}

// This goes by each use of a field, since one may have a stand-in where another has none.
fn Comparison.fields_read_as(self, entry: Entry, entries: Entries) -> List<Text> {
  claim every name: Text {
    result.has(name) == reads_field_as(self, name, entry, entries)
  }

  @summands.flat_map(summand => {
    operand = summand.operand
    if operand is :field(name, _) and operand.entry(entries) == entry { [name] } else { [] }
  })
}

fn Comparison.field_names(self) -> List<Text> {
  claim every name: Text { result.has(name) == uses_field(self, name) }

  @summands.flat_map(summand => if summand.operand is :field(name, _) { [name] } else { [] })
}

// The whole parts and the fractions are added apart, so that no list is long enough to overflow.
fn Comparison.sign_of_total(self, entries: Entries) -> Int {
  proved require are_numbers(@summands, entries)

  spec total = total_of(@summands, entries)

  claim never panics
  claim (result < 0) == (total < 0) and (result > 0) == (total > 0)

  var wholes: i128 = 0, fractions: i128 = 0
  for at, summand in @summands {
    invariant wholes * one + fractions == total_of(@summands[..at], entries)

    :known(:number(value)) =
      summand.operand.entry(entries) else panic("RuleSet.new refuses text in a sum")
    if summand.is_subtracted {
      wholes -= value.whole
      fractions -= value.fraction
    } else {
      wholes += value.whole
      fractions += value.fraction
    }
  }

  wholes += fractions / one
  deciding = if wholes != 0 { wholes } else { fractions % one }
  if deciding < 0 { -1 } else if deciding > 0 { 1 } else { 0 }
}
