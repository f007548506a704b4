// Compares generated sums, nested to any depth, with plain arithmetic. Each comparison mixes an
// integer and a decimal with dates, times of day or moments, as fields, constants and stand-ins.

import fieldrules {
  Kind, Relation, Rule, RuleSet, Term, Verdict, amount, date, field, field_or, moment, number,
  time_of_day,
}
import time

type Axis = date | time_of_day | moment
type Name = start | end | count | rate
type Millionths = Decimal(6)

// A number of days or seconds.
type Span =
  | count
  | rate
  | count_or(i8)
  | rate_or(i8)
  | whole(i8)
  | tiny(i8)
  | between(Point, Point)
  | sum(Span, Span)
  | difference(Span, Span)

// A date or a time.
type Point =
  | start
  | end
  | start_or_fixed
  | end_or_fixed
  | fixed
  | later(Point, Span)
  | earlier(Point, Span)

type Sides = spans(Span, Span) | points(Point, Point)

// What's entered in a field, and its value in millionths, which was worked out by hand.
type Sample = blank | typo | valid(Str, Int)

const million = 1_000_000

// The valid samples are one step apart, at the finest step that their kind reads.
fn Axis.samples(self) -> [Sample; 4] {
  match self {
    :date => [:blank, :typo, :valid("1969-12-31", -million), :valid("1970-01-01", 0)]
    :time_of_day => [:blank, :typo, :valid("00:00:00.999", 999_000), :valid("00:00:01", million)]
    :moment => [
      :blank,
      :typo,
      :valid("1969-12-31T23:59:59.999999Z", -1),
      :valid("1970-01-01T02:00:00+02:00", 0),
    ]
  }
}

const counts: [Sample] = [:blank, :typo, :valid("0", 0), :valid("-1", -million)]
const rates: [Sample] = [:blank, :typo, :valid("0.000001", 1), :valid("-0.999", -999_000)]

fn Axis.kind(self) -> Kind {
  match self {
    :date => :date
    :time_of_day => :time_of_day
    :moment => :moment
  }
}

// Returns a constant on this axis, and its value in millionths.
fn Axis.fixed(self) -> (Term, Int) {
  match self {
    :date => (date(time.Date { year: 1970, month: 1, day: 2 }), million)
    :time_of_day =>
      (time_of_day(time.TimeOfDay { hour: 0, minute: 0, second: 1, ms: 1 }), 1_001_000)
    :moment => (moment(Moment.epoch() + 1us), 1)
  }
}

// A field, and the value that stands in for it in this place, if there is one.
type Use { name: Name, stand_in: Int? = none }

// A side as the package takes it, and as the model does: a constant, plus a multiple of each use.
type Side { term: Term, constant: Int = 0, multiples: Map<Use, Int> = Map() }

fn Side.of(name: Name) -> Side {
  Side { term: field(name.name), multiples: Map.of_pairs([(Use { name }, 1)]) }
}

fn Side.standing_in_for(self, name: Name) -> Side {
  used = Use { name, stand_in: @constant }
  Side { term: field_or(name.name, @term), multiples: Map.of_pairs([(used, 1)]) }
}

fn Side.joined(self, sign: Int, other: Side) -> Side {
  var multiples = copy @multiples
  for used, multiple in other.multiples { multiples.get_or_insert(used, 0) += sign * multiple }
  term = if sign > 0 { @term.plus(other.term) } else { @term.minus(other.term) }
  Side { term, constant: @constant + sign * other.constant, multiples }
}

fn Span.side(self, axis: Axis) -> Side {
  match self {
    :count => Side.of(:count)
    :rate => Side.of(:rate)
    :count_or(n) => Span.whole(n).side(axis).standing_in_for(:count)
    :rate_or(n) => Span.tiny(n).side(axis).standing_in_for(:rate)
    :whole(n) => Side { term: number(n), constant: Int(n) * million }
    :tiny(n) => Side { term: amount(Millionths.units(n)), constant: n }
    :between(from, to) => to.side(axis).joined(-1, from.side(axis))
    :sum(x, y) => x.side(axis).joined(1, y.side(axis))
    :difference(x, y) => x.side(axis).joined(-1, y.side(axis))
  }
}

fn Point.side(self, axis: Axis) -> Side {
  match self {
    :start => Side.of(:start)
    :end => Side.of(:end)
    :start_or_fixed => Point.fixed.side(axis).standing_in_for(:start)
    :end_or_fixed => Point.fixed.side(axis).standing_in_for(:end)
    :fixed => Side { term: axis.fixed().0, constant: axis.fixed().1 }
    :later(point, span) => point.side(axis).joined(1, span.side(axis))
    :earlier(point, span) => point.side(axis).joined(-1, span.side(axis))
  }
}

fn Side.value(self, samples: [Sample; 4]) -> Int {
  var total = @constant
  for used, multiple in @multiples {
    sample = samples[Int(used.name)]
    if sample is :valid(_, value) { total += multiple * value }
    if sample is :blank and used.stand_in is some(value) { total += multiple * value }
  }

  total
}

table is_met(relation: Relation, sign: Int) -> Bool {
  :less or :at_most or :not_equal     | -1 => true
  :at_most or :equal or :at_least     | 0  => true
  :not_equal or :at_least or :greater | 1  => true
  _                                   | _  => false
}

fn expected_verdict(left: Side, relation: Relation, right: Side, samples: [Sample; 4]) -> Verdict {
  places = left.multiples.keys() + right.multiples.keys()
  if places.any(place => samples[Int(place.name)] is :blank and place.stand_in is none) {
    return :passed
  }

  used = Name.all.filter(name => places.any(place => place.name == name))
  mistyped = used.filter(name => samples[Int(name)] is :typo)
  if mistyped.size > 0 { return :undecided(sorted_names(mistyped)) }
  if is_met(relation, (left.value(samples) - right.value(samples)).sign()) { return :passed }
  :failed(sorted_names(used))
}

fn sorted_names(names: [Name]) -> List<Text> { names.map(name => Text(name.name)).sorted() }

fn with_sorted_fields(verdict: Verdict) -> Verdict {
  match verdict {
    :passed => :passed
    :failed(fields) => :failed(fields.sorted())
    :undecided(fields) => :undecided(fields.sorted())
  }
}

fn every_record(axis: Axis) -> List<[Sample; 4]> {
  var records = List<[Sample; 4]>()
  for start in axis.samples() {
    for end in axis.samples() {
      for count in counts {
        for rate in rates { records.push([start, end, count, rate]) }
      }
    }
  }

  records
}

fn Sample.input(self) -> Text {
  match self {
    :blank => ""
    :typo => "soon"
    :valid(input, _) => input
  }
}

test "a comparison of any sums gets the verdict that plain arithmetic gives" (
  axis: Axis,
  sides: Sides,
  relation: Relation,
) {
  (left, right) = match sides {
    :spans(x, y) => (x.side(axis), y.side(axis))
    :points(x, y) => (x.side(axis), y.side(axis))
  }

  rules = RuleSet.new(
    [("start", axis.kind()), ("end", axis.kind()), ("count", :integer), ("rate", :decimal(6))],
    [("rule", Rule.compare(left.term, relation, right.term))],
  ) catch e {
    // The sides measure the same thing, so all that can be refused is a false one of constants.
    expect e.mistake == :always_fails
    expect expected_verdict(left, relation, right, [:typo; 4]) == :failed([])
    return
  }

  for samples in every_record(axis) {
    record = Map.of(Name.all, name => (Text(name.name), samples[Int(name)].input()))
    expect with_sorted_fields(rules.check(record).verdicts["rule"])
      == expected_verdict(left, relation, right, samples)
  }
}
