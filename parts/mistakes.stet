// Finds the mistakes in a declaration, so that they stop the programmer and never reach a verdict.

part of fieldrules

// The name is that of the field or the rule that has the mistake.
pub data DeclarationError { name: Text, mistake: Mistake }

pub type Mistake =
  | duplicate_field
  | duplicate_rule
  // A misspelled field would otherwise always be blank.
  | no_such_field(Text)
  // The sides measure different things, as a date and a number do, or text is ordered or added.
  | incomparable
  // The field can never hold the text that it's compared with, such as a misspelled option.
  | impossible_value(field: Text, value: Text)
  // The rule fails without looking at any field, as `exactly_one([])` does.
  | always_fails
  // The field's stand-in is a field or a sum, or a constant that the field can't be compared with.
  | unfit_stand_in(field: Text)
  // The next five are mistakes in limits, so the error has the field's name.
  | undeclared_field
  | duplicate_limits
  // The limit doesn't suit the field's kind. No limit suits a choice.
  | unfit_limit
  // A length is negative, or the most is 0.
  | impossible_length
  | least_above_most
  // The rest are mistakes in giving way, so the error names the rule that was to give way.
  | undeclared_rule
  // The rule that it gives way to isn't declared.
  | no_such_rule(other: Text)
  | gives_way_to_itself
  | gives_way_twice
  // The rule that it gives way to gives way too.
  | gives_way_in_chain(other: Text)

pub DeclarationError is Shown {
  fn text(self) -> Text {
    match @mistake {
      :duplicate_field => "two fields are named '{@name}'"
      :duplicate_rule => "two rules are named '{@name}'"
      :no_such_field(missing) => "rule '{@name}' uses the field '{missing}', which isn't declared"
      :incomparable => "rule '{@name}' compares things that can't be compared"
      :impossible_value(name, value) =>
        "rule '{@name}' tests '{name}' for '{value}', which it can't hold"
      :always_fails => "rule '{@name}' fails whatever the record holds"
      :unfit_stand_in(name) =>
        "rule '{@name}' gives '{name}' a stand-in that isn't a constant it can be compared with"
      :undeclared_field => "the field '{@name}' has limits, but isn't declared"
      :duplicate_limits => "the field '{@name}' is given limits twice"
      :unfit_limit => "the field '{@name}' has a limit that doesn't suit its kind"
      :impossible_length => "the field '{@name}' has a negative length, or a most length of 0"
      :least_above_most => "the field '{@name}' has a least that's above its most"
      :undeclared_rule => "rule '{@name}' gives way, but isn't declared"
      :no_such_rule(other) => "rule '{@name}' gives way to '{other}', which isn't declared"
      :gives_way_to_itself => "rule '{@name}' gives way to itself"
      :gives_way_twice => "rule '{@name}' is declared to give way more than once"
      :gives_way_in_chain(other) => "rule '{@name}' gives way to '{other}', which itself gives way"
    }
  }
}

// This and the next three each build a part of a RuleSet, or fail with the first mistake in it.
fn form_of(fields: [(Text, Kind)], limits: [(Text, Limits)]) -> Form {
  claim succeeds
    == (fields.all_distinct(named => named.0)
      and limits.all_distinct(named => named.0)
      and every (name, given) in limits {
        any (declared, kind) in fields { declared == name and are_fit_limits(given, kind) }
      })

  claim if succeeds { is_form_of(result, fields) and has_limits(result, limits) }

  var form = form_without_limits(fields), limited = Set<Text>()
  for at, (name, given) in limits {
    invariant is_form_of(form, fields) and has_limits(form, limits[..at])
    invariant every each: Text {
      limited.has(each) == any (earlier, _) in limits[..at] { earlier == each }
    }

    edit declared = form.get(name) else fail DeclarationError { name, mistake: :undeclared_field }
    if limited.has(name) { fail DeclarationError { name, mistake: :duplicate_limits } }
    if given.mistake(declared.kind) is some(mistake) { fail DeclarationError { name, mistake } }
    declared.limits = given
    limited.add(name)
  }

  form
}

fn form_without_limits(fields: [(Text, Kind)]) -> Form {
  claim succeeds == fields.all_distinct(named => named.0)
  claim if succeeds { is_form_of(result, fields) and has_limits(result, []) }

  var form = Form()
  for at, (name, kind) in fields {
    invariant every each: Text {
      form.has(each) == any (earlier, _) in fields[..at] { earlier == each }
    }

    if form.has(name) { fail DeclarationError { name, mistake: :duplicate_field } }
    form[name] = Field.new(kind)
  }

  form
}

fn rules_of(rules: [(Text, Rule)], form: Form) -> Map<Text, Rule> {
  claim succeeds
    == (rules.all_distinct(named => named.0)
      and every (_, rule) in rules { is_acceptable(rule, form) })

  claim if succeeds { has_rules(result, rules) }

  nothing_known: Entries = Map.of(form.keys(), name => (name, Slot { entry: :unknown }))
  var named_rules = Map<Text, Rule>()
  for at, (name, rule) in rules {
    invariant every each: Text {
      named_rules.has(each) == any (earlier, _) in rules[..at] { earlier == each }
    }

    if named_rules.has(name) { fail DeclarationError { name, mistake: :duplicate_rule } }
    if rule.mistake(form, nothing_known) is some(mistake) {
      fail DeclarationError { name, mistake }
    }

    named_rules[name] = rule
  }

  named_rules
}

fn giving_way_of(pairs: [(Text, Text)], rules: Map<Text, Rule>) -> GivingWay {
  claim succeeds
    == (pairs.all_distinct(pair => pair.0) and every (name, other) in pairs {
      rules.has(name) and rules.has(other) and every (giving, _) in pairs { giving != other }
    })

  claim if succeeds { has_pairs(result, pairs) }

  var gives_way = GivingWay()
  for (name, other) in pairs {
    if not rules.has(name) { fail DeclarationError { name, mistake: :undeclared_rule } }
    if not rules.has(other) {
      fail DeclarationError { name, mistake: :no_such_rule(other) }
    }

    if name == other {
      fail DeclarationError { name, mistake: :gives_way_to_itself }
    }

    if gives_way.has(name) { fail DeclarationError { name, mistake: :gives_way_twice } }
    gives_way[name] = other
  }

  for (name, other) in pairs {
    if gives_way.has(other) {
      fail DeclarationError { name, mistake: :gives_way_in_chain(other) }
    }
  }

  gives_way
}

// `nothing_known` has an unknown entry for each field.
fn Rule.mistake(self, form: Form, nothing_known: Entries) -> Mistake? {
  proved require every name, _ in form { entry_of(nothing_known, name) is :unknown }

  claim (result is none) == is_acceptable(self, form)

  if @violation.mistake(form) is some(mistake) { return mistake }
  proof well_formed_can_be_evaluated(@violation, form, nothing_known)
  proof failing_with_nothing_known(self, form, nothing_known)
  if @violation.evaluate(nothing_known).truth is :yes { :always_fails } else { none }
}

fn Condition.mistake(self, form: Form) -> Mistake? {
  claim never panics except ["deep recursion"]
  claim terminates
  claim (result is none) == is_well_formed(self, form)

  match self {
    :filled(name) => if form.has(name) { none } else { :no_such_field(name) }
    :comparison(comparison) => comparison.mistake(form) else comparison.stand_in_mistake(form)
    :negated(inner) => inner.mistake(form)
    :at_least(_, conditions) => {
      for condition in conditions {
        if condition.mistake(form) is some(mistake) { return mistake }
      }

      none
    }
  }
}

// This ignores stand-ins, so that having one excuses no mistake.
fn Comparison.mistake(self, form: Form) -> Mistake? {
  claim (result is none) == is_comparable(self, form)

  // For each scale, how many more of its values are added than subtracted.
  var balances = Map<Scale, Int>()
  for at, summand in @summands {
    invariant every earlier in @summands[..at] { scale_of(earlier.operand, form) is not none }
    invariant every each: Scale {
      balances.has(each) == has_scale(@summands[..at], form, each)
        and (balances.get(each) else 0) == balance_of(@summands[..at], form, each)
    }

    scale = match summand.operand {
      :field(name, _) => (form.get(name) else return :no_such_field(name)).kind.scale()
      :constant(_, scale) => scale
    }

    balances.get_or_insert(scale, 0) += if summand.is_subtracted { -1 } else { 1 }
  }

  // Days would be taken for seconds if dates and times were mixed.
  if balances.has(:date) and (balances.has(:time_of_day) or balances.has(:moment)) {
    return :incomparable
  }

  // Dates and times have to cancel out, as in `end - start <= 30` or `start + 30 >= end`.
  if balances.any((scale, balance) => scale is not :number and balance != 0) {
    return :incomparable
  }

  if not balances.has(:text) { return none }

  [left, right] = @summands else return :incomparable
  if @relation is not :equal | :not_equal { return :incomparable }

  match (left.operand, right.operand) {
    (:field(name, _), :constant(:text(value), _))
        | (:constant(:text(value), _), :field(name, _)) => {
      if form[name].can_hold(value) { none } else { :impossible_value(name, value) }
    }
    else => none
  }
}

fn Comparison.stand_in_mistake(self, form: Form) -> Mistake? {
  claim (result is none) == has_fit_stand_ins(self, form)

  for summand in @summands {
    if summand.operand is :field(name, stand_in) and not stand_in.fits(name, form) {
      return :unfit_stand_in(name)
    }
  }

  none
}

// A constant can stand in for a field just when the two could be compared for equality.
fn StandIn.fits(self, name: Str, form: Form) -> Bool {
  proved require fits_its_scale(:field(name, self))

  claim result == is_fit_stand_in(self, name, form)

  match self {
    :absent => true
    :not_constant => false
    :constant(value, scale) => {
      difference = field(name).minus(Term.single(:constant(value, scale)))
      Comparison { summands: difference.summands, relation: :equal }.mistake(form) is none
    }
  }
}

fn Limits.mistake(self, kind: Kind) -> Mistake? {
  claim (result is none) == are_fit_limits(self, kind)

  if [@least, @most].any(given => given is some(limit) and not limit.suits(kind)) {
    return :unfit_limit
  }

  if @least is some(:length(count)) and count < 0 { return :impossible_length }
  if @most is some(:length(count)) and count <= 0 { return :impossible_length }
  if @least is some(least) and @most is some(most) and least.is_always_above(most) {
    return :least_above_most
  }

  none
}

fn Limit.is_always_above(self, other: Limit) -> Bool {
  match (self, other) {
    (:days_from_today(days), :days_from_today(other_days)) => days > other_days
    // Which of these is later depends on the day.
    (:days_from_today(_), _) | (_, :days_from_today(_)) => false
    else => @measure(today: none) > other.measure(today: none)
  }
}

fn Limit.suits(self, kind: Kind) -> Bool {
  match self {
    :number(_) | :decimal(_, _) => kind is :integer | :decimal(_)
    :date(_) | :days_from_today(_) => kind is :date
    :time_of_day(_) => kind is :time_of_day
    :moment(_) => kind is :moment
    :length(_) => kind is :text
  }
}

fn Kind.scale(self) -> Scale {
  match self {
    :text | :choice(_) => :text
    :integer | :decimal(_) => :number
    :date => :date
    :time_of_day => :time_of_day
    :moment => :moment
  }
}
