// Compares generated rules with a plain two-valued model, on every record of three small fields.

import fieldrules {
  Condition, Kind, Limits, Relation, Rule, RuleSet, Term, all_of, any_of, compare, field, field_or,
  filled, number,
}

type Name = a | b | c

// Each field's number, or none if it's blank.
type Values = [Int?; 3]

type Small = Int where 0 <= it <= 2

// One use of a field in a comparison.
type Use { of: Name, stand_in: Small? }

type Circumstance =
  | is_filled(Name)
  | is_related(Use, Relation, Use)
  | is_one(Use)
  | is_not(Circumstance)
  | both(Circumstance, Circumstance)
  | either(Circumstance, Circumstance)

type Demand =
  | required(Name)
  | forbidden(Name)
  | precedes(Name, Name)
  | gap(Use, Use, Relation, Use)
  | at_least_one(Name, List<Name>)
  | at_most_one(List<Name>)
  | exactly_one(Name, List<Name>)
  | all_or_none(List<Name>)
  | excluding(Circumstance)
  | when(Demand, Circumstance)

fn Use.term(self) -> Term {
  if @stand_in is some(n) { field_or(@of.name, number(n)) } else { field(@of.name) }
}

fn Circumstance.condition(self) -> Condition {
  match self {
    :is_filled(x) => filled(x.name)
    :is_related(x, relation, y) => compare(x.term(), relation, y.term())
    :is_one(x) => compare(number(1), :equal, x.term())
    :is_not(inner) => :negated(inner.condition())
    :both(p, q) => all_of([p.condition(), q.condition()])
    :either(p, q) => any_of([p.condition(), q.condition()])
  }
}

fn Demand.rule(self) -> Rule {
  match self {
    :required(x) => Rule.required(x.name)
    :forbidden(x) => Rule.forbidden(x.name)
    :precedes(x, y) => Rule.precedes(x.name, y.name)
    :gap(x, y, relation, z) => Rule.compare(x.term().minus(y.term()), relation, z.term())
    :at_least_one(first, rest) => Rule.at_least_one((rest + [first]).map(x => x.name))
    :at_most_one(group) => Rule.at_most_one(group.map(x => x.name))
    :exactly_one(first, rest) => Rule.exactly_one((rest + [first]).map(x => x.name))
    :all_or_none(group) => Rule.all_or_none(group.map(x => x.name))
    :excluding(circumstance) => Rule.excluding(circumstance.condition())
    :when(inner, circumstance) => inner.rule().when(circumstance.condition())
  }
}

fn are_related(x: Int, relation: Relation, y: Int) -> Bool {
  match relation {
    :less => x < y
    :at_most => x <= y
    :equal => x == y
    :not_equal => x != y
    :at_least => x >= y
    :greater => x > y
  }
}

fn Use.value(self, values: Values) -> Int? { values[Int(@of)] else @stand_in.map(n => Int(n)) }

fn Circumstance.holds(self, values: Values) -> Bool {
  match self {
    :is_filled(x) => values[Int(x)] is not none
    :is_related(x, relation, y) => {
      x.value(values) is some(m) and y.value(values) is some(n) and are_related(m, relation, n)
    }
    :is_one(x) => x.value(values) == 1
    :is_not(inner) => not inner.holds(values)
    :both(p, q) => p.holds(values) and q.holds(values)
    :either(p, q) => p.holds(values) or q.holds(values)
  }
}

fn count_filled(group: [Name], values: Values) -> Int {
  Name.all.count(x => group.has(x) and values[Int(x)] is not none)
}

fn Demand.is_met(self, values: Values) -> Bool {
  match self {
    :required(x) => values[Int(x)] is not none
    :forbidden(x) => values[Int(x)] is none
    :precedes(x, y) => (values[Int(x)] else return true) < (values[Int(y)] else return true)
    :gap(x, y, relation, z) => {
      (some(m), some(n), some(gap)) =
        (x.value(values), y.value(values), z.value(values)) else return true
      are_related(m - n, relation, gap)
    }
    :at_least_one(first, rest) => count_filled(rest + [first], values) >= 1
    :at_most_one(group) => count_filled(group, values) <= 1
    :exactly_one(first, rest) => count_filled(rest + [first], values) == 1
    :all_or_none(group) =>
      count_filled(group, values) == 0 or group.all(x => values[Int(x)] is not none)
    :excluding(circumstance) => not circumstance.holds(values)
    :when(inner, circumstance) => not circumstance.holds(values) or inner.is_met(values)
  }
}

fn Circumstance.names(self) -> List<Name> {
  match self {
    :is_filled(x) => [x]
    :is_one(x) => [x.of]
    :is_related(x, _, y) => [x.of, y.of]
    :is_not(inner) => inner.names()
    :both(p, q) | :either(p, q) => p.names() + q.names()
  }
}

fn Demand.names(self) -> List<Name> {
  match self {
    :required(x) | :forbidden(x) => [x]
    :precedes(x, y) => [x, y]
    :gap(x, y, _, z) => [x.of, y.of, z.of]
    :at_least_one(first, rest) | :exactly_one(first, rest) => rest + [first]
    :at_most_one(group) | :all_or_none(group) => group
    :excluding(circumstance) => circumstance.names()
    :when(inner, circumstance) => inner.names() + circumstance.names()
  }
}

const valid_inputs = ["", "0", "1", "2"]
const typo = "1o"

// Returns every way to fill the three fields from these inputs.
fn every_record(inputs: [Str]) -> List<[Str; 3]> {
  inputs.flat_map(a => inputs.flat_map(b => inputs.map(c => [a, b, c])))
}

fn rule_set_of(
  demands: [(Text, Demand)],
  limits: [(Text, Limits)] = [],
  gives_way: [(Text, Text)] = [],
) -> RuleSet {
  RuleSet.new(
    Name.all.map(x => (x.name, :integer)),
    demands.map(((name, demand)) => (name[..], demand.rule())),
    limits,
    gives_way,
  )
}

fn record_of(inputs: [Str; 3]) -> Map<Text, Text> {
  Map.of(Name.all, x => (Text(x.name), Text(inputs[Int(x)])))
}

// Returns the model's answer for each valid record that has the same inputs in the kept fields.
fn answers(demand: Demand, inputs: [Str; 3], kept: [Name]) -> Set<Bool> {
  var found = Set<Bool>()
  for other in every_record(valid_inputs) {
    if kept.all(x => other[Int(x)] == inputs[Int(x)]) {
      found.add(demand.is_met([other[0].to_int(), other[1].to_int(), other[2].to_int()]))
    }
  }

  found
}

test "a verdict holds for every correction, and its fields account for it" (demand: Demand) {
  rules = rule_set_of([("rule", demand)])
  for inputs in every_record(valid_inputs + [typo]) {
    report = rules.check(record_of(inputs))
    known = Name.all.filter(x => inputs[Int(x)] != typo)
    expect report.invalid == Name.all.filter(x => not known.has(x)).map(x => Text(x.name))
    expect report.is_valid() == (known.size == 3 and answers(demand, inputs, known).has(true))

    match report.verdicts["rule"] {
      :passed => expect answers(demand, inputs, known) == Set.of([true])
      :failed(fields) => {
        named = known.filter(x => fields.has(x.name))
        expect named.size == fields.size > 0
        expect answers(demand, inputs, named) == Set.of([false])
      }
      :undecided(fields) => {
        expect fields.size > 0 and fields.all(name => report.invalid.has(name))
        expect Set.of(fields).size == fields.size
      }
    }
  }
}

test "a rule on a group is undecided only if corrections could go either way" (
  first: Name,
  rest: List<Name>,
) {
  demand: Demand = each(:at_least_one(first, rest), :at_most_one(rest), :exactly_one(first, rest))
  rules = rule_set_of([("rule", demand)])
  for inputs in every_record(["", "1", typo]) {
    known = Name.all.filter(x => inputs[Int(x)] != typo)
    is_undecided = rules.check(record_of(inputs)).verdicts["rule"] is :undecided(_)
    expect is_undecided == (answers(demand, inputs, known).size == 2)
  }
}

test "reordering the rules changes no verdict" (demands: [Demand; 4], ranks: [u8; 4]) {
  named = List.filled_by(4, at => ("rule {at}", demands[at]))
  shuffled = List.filled_by(4, at => at).sorted_by(at => ranks[at]).map(at => named[at])
  rules = rule_set_of(named)
  reordered = rule_set_of(shuffled)
  for inputs in every_record(["", "1", "2", typo]) {
    expect rules.check(record_of(inputs)) == reordered.check(record_of(inputs))
  }
}

test "an entry outside its limits gets the verdicts that a rejected one does with no limits" (
  demand: Demand,
  ranges: [(Small, Small); 3],
) {
  least = Name.all.map(x => min(ranges[Int(x)].0, ranges[Int(x)].1))
  most = Name.all.map(x => max(ranges[Int(x)].0, ranges[Int(x)].1))
  limits = Name.all.map(
    x => (Text(x.name), Limits { least: :number(least[Int(x)]), most: :number(most[Int(x)]) })
  )
  limited = rule_set_of([("rule", demand)], limits)
  plain = rule_set_of([("rule", demand)])
  for inputs in every_record(valid_inputs + [typo]) {
    outside = Name.all.filter(
      x => inputs[Int(x)].to_int() is some(n) and not (least[Int(x)] <= n <= most[Int(x)])
    )
    report = limited.check(record_of(inputs))
    expected = plain.check(record_of(inputs), rejected: outside.map(x => Text(x.name)))
    expect report.invalid == expected.invalid and report.verdicts == expected.verdicts
    expect report.reasons.keys() == report.invalid
  }
}

test "a rule that gives way fails just when it's broken and the other is kept, however it's corrected" (
  demand: Demand,
  other: Demand,
) {
  named: List<(Text, Demand)> = [("rule", demand), ("other", other)]
  rules = rule_set_of(named, gives_way: [("rule", "other")])
  corrections = every_record(valid_inputs).map(inputs => {
    values: Values = [inputs[0].to_int(), inputs[1].to_int(), inputs[2].to_int()]
    (inputs, other.is_met(values) and not demand.is_met(values))
  })

  for inputs in every_record(valid_inputs + [typo]) {
    report = rules.check(record_of(inputs))
    verdict = report.verdicts["rule"]
    var kept = Name.all.filter(x => inputs[Int(x)] != typo)
    match verdict {
      :passed => {}
      :failed(fields) => {
        kept.retain(x => fields.has(x.name))
        expect kept.size == fields.size > 0
      }
      :undecided(fields) => {
        expect fields.size > 0 and fields.all(name => report.invalid.has(name))
        continue
      }
    }

    for (corrected, should_fail) in corrections {
      if kept.all(x => corrected[Int(x)] == inputs[Int(x)]) {
        expect should_fail == (verdict is :failed(_))
      }
    }
  }
}

test "giving way changes no more of a report than it has to, in any order" (demands: [Demand; 5]) {
  named = List.filled_by(5, at => ("{at}", demands[at]))
  pairs: List<(Text, Text)> = [("0", "1"), ("4", "3"), ("2", "1")]
  gives_way = Map.of_pairs(pairs)
  rules = rule_set_of(named, gives_way: pairs)
  reversed = rule_set_of(named.reversed(), gives_way: pairs.reversed())
  plain = rule_set_of(named)
  for inputs in every_record(["", "1", "2", typo]) {
    report = rules.check(record_of(inputs))
    usual = plain.check(record_of(inputs))
    expect report == reversed.check(record_of(inputs))
    expect report.is_valid() == usual.is_valid()
    expect report.invalid == usual.invalid and report.reasons == usual.reasons
    for name, verdict in report.verdicts {
      match (usual.verdicts[name], gives_way.get(name).map(other => usual.verdicts[other])) {
        (_, some(:failed(_))) => expect verdict == :passed
        (:failed(_), some(:undecided(fields))) => expect verdict == :undecided(fields)
        (:failed(own), some(:passed)) =>
          expect verdict is :failed(fields) and fields.first_items(own.size) == own
        else => expect verdict == usual.verdicts[name]
      }
    }
  }
}

test "a rule is refused just when it names a field that isn't declared" (demand: Demand) {
  missing = each(Name.all)
  fields = Name.all.filter(x => x != missing).map(x => (Text(x.name), Kind.integer))
  _ = RuleSet.new(fields, [("rule", demand.rule())]) catch e {
    expect demand.names().has(missing) and e.mistake == :no_such_field(missing.name)
    return
  }

  expect not demand.names().has(missing)
}
