// Writes a few words in generated ways, and compares them from every source that text can have. The
// model knows which word each side is, so it never trims anything.

import fieldrules { Kind, Rule, RuleSet, Term, compare, field, field_or, text }

// No two of these are the same word.
table Word       | spelling: Str {
  plain          | "firm"
  capital        | "Firm"
  split          | "fi rm"
  with_invisible | "firm\u{200b}"
}

table Gap  | spaces: Str {
  nothing  | ""
  space    | " "
  line_end | "\t\r\n"
  wide     | "\u{a0}\u{2000}\u{3000}"
}

type Writing { before: Gap, after: Gap }

fn Writing.of(self, word: Word) -> Text { "{@before.spaces}{word.spelling}{@after.spaces}" }

type Source = free_text | free_text_stand_in | choice | choice_stand_in | constant

fn Source.is_free_text(self) -> Bool { self is :free_text | :free_text_stand_in }

// One side of a comparison. `options` is how its options are written, if it's a choice.
type Side { word: Word, writing: Writing, options: Writing }

fn Side.written(self) -> Text { @writing.of(@word) }

fn Side.kind(self, source: Source) -> Kind {
  if source.is_free_text() { :text } else { :choice(Word.all.map(word => @options.of(word))) }
}

fn Side.entered(self, source: Source) -> Text {
  if source is :free_text | :choice { @written() } else { "" }
}

fn Side.term(self, source: Source, name: Str, other: Source) -> Term {
  // A choice's constant or stand-in is refused if it has spaces around it.
  bare = Writing { ..@writing, before: :nothing, after: :nothing }.of(@word)
  match source {
    :free_text | :choice => field(name)
    :free_text_stand_in => field_or(name, text(@written()))
    :choice_stand_in => field_or(name, text(bare))
    :constant => text(if other.is_free_text() { @written() } else { bare })
  }
}

test "a word equals only itself, however it's written, except between two free-text fields" (
  left: Side,
  drawn: Side,
  is_same_word: Bool,
) {
  right = if is_same_word { Side { ..drawn, word: left.word } } else { drawn }
  for a in Source.all {
    for b in Source.all {
      if a is :constant and b is :constant { continue }
      sides = (left.term(a, "a", b), right.term(b, "b", a))
      report = RuleSet.new(
        [("a", left.kind(a)), ("b", right.kind(b))],
        [
          ("same", Rule.compare(sides.0, :equal, sides.1)),
          ("differ", Rule.excluding(compare(sides.0, :equal, sides.1))),
        ],
      ).check(Map.of_pairs([("a", left.entered(a)), ("b", right.entered(b))]))

      are_equal = if a.is_free_text() and b.is_free_text() {
        left.written() == right.written()
      } else {
        left.word == right.word
      }

      expect report.invalid == []
      expect (report.verdicts["same"] is :passed) == are_equal
      expect (report.verdicts["differ"] is :failed(_)) == are_equal
    }
  }
}
