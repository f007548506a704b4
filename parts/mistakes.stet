// Finds the mistakes in a declaration, so that they stop the programmer and never reach a verdict.

part of fieldrules

// The name is that of the field or the rule that has the mistake.
pub data DeclarationError { name: Text, mistake: Mistake }

pub type Mistake =
  | duplicate_field
  | duplicate_rule
  // A misspelled field would otherwise always be blank.
  | no_such_field(Text)
  // The rule fails without looking at any field, as `exactly_one([])` does.
  | always_fails

pub DeclarationError is Shown {
  fn text(self) -> Text {
    match @mistake {
      :duplicate_field => "two fields are named '{@name}'"
      :duplicate_rule => "two rules are named '{@name}'"
      :no_such_field(missing) => "rule '{@name}' uses the field '{missing}', which isn't declared"
      :always_fails => "rule '{@name}' fails whatever the record holds"
    }
  }
}

// `nothing_known` has an unknown entry for each field.
fn Rule.mistake(self, kinds: Map<Text, Kind>, nothing_known: Entries) -> Mistake? {
  if @violation.mistake(kinds) is some(mistake) { return mistake }
  if @violation.truth(nothing_known) is :yes { :always_fails } else { none }
}

fn Condition.mistake(self, kinds: Map<Text, Kind>) -> Mistake? {
  match self {
    :filled(name) => if kinds.has(name) { none } else { :no_such_field(name) }
    :negated(inner) => inner.mistake(kinds)
    :at_least(_, conditions) => {
      for condition in conditions {
        if condition.mistake(kinds) is some(mistake) { return mistake }
      }

      none
    }
  }
}
