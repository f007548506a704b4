// Writes a few words in generated ways, and compares them from every source that text can have. The
// model knows which word each side is, so it never trims or normalizes anything.

import fieldrules { Kind, Rule, RuleSet, Term, compare, field, field_or, text }

// A word's spellings are canonically equivalent, and those of different words aren't.
type Word =
  | plain
  | capital
  | split
  | with_invisible
  | with_ligature
  | accented
  | two_marks
  | angstrom
  | kelvin
  | hangul

fn Word.spellings(self) -> List<Text> {
  match self {
    :plain => ["firm"]
    :capital => ["Firm"]
    :split => ["fi rm"]
    :with_invisible => ["firm\u{200b}"]
    :with_ligature => ["\u{fb01}rm"]
    :accented => ["f\u{ed}rm", "fi\u{301}rm", "fi\u{341}rm"]
    :two_marks => ["\u{1ec7}", "e\u{323}\u{302}", "e\u{302}\u{323}", "\u{ea}\u{323}"]
    :angstrom => ["\u{c5}", "\u{212b}", "A\u{30a}"]
    :kelvin => ["K", "\u{212a}"]
    :hangul => ["\u{d55c}", "\u{d558}\u{11ab}", "\u{1112}\u{1161}\u{11ab}"]
  }
}

table Gap  | spaces: Str {
  nothing  | ""
  space    | " "
  line_end | "\t\r\n"
  wide     | "\u{a0}\u{2000}\u{3000}"
}

type Writing { before: Gap, spelling: u8, after: Gap }

fn Writing.of(self, word: Word) -> Text {
  spellings = word.spellings()
  "{@before.spaces}{spellings[@spelling % spellings.size]}{@after.spaces}"
}

type Source = free_text | free_text_stand_in | choice | choice_stand_in | constant

fn Source.is_free_text(self) -> Bool { self is :free_text | :free_text_stand_in }

// One side of a comparison. `options` is how its options are written, if it's a choice.
type Side { word: Word, writing: Writing, options: Writing }

fn Side.written(self) -> Text { @writing.of(@word) }

fn Side.kind(self, source: Source) -> Kind {
  if source.is_free_text() { :text } else { :choice(Word.all.map(word => @options.of(word))) }
}

fn Side.entered(self, source: Source) -> Text {
  if source is :free_text | :choice { @written() } else { "" }
}

fn Side.term(self, source: Source, name: Str, other: Source) -> Term {
  // A choice's constant or stand-in is refused if it has spaces around it.
  bare = Writing { ..@writing, before: :nothing, after: :nothing }.of(@word)
  match source {
    :free_text | :choice => field(name)
    :free_text_stand_in => field_or(name, text(@written()))
    :choice_stand_in => field_or(name, text(bare))
    :constant => text(if other.is_free_text() { @written() } else { bare })
  }
}

test "a word equals only itself, however it's written, except between two free-text fields" (
  left: Side,
  drawn: Side,
  is_same_word: Bool,
) {
  right = if is_same_word { Side { ..drawn, word: left.word } } else { drawn }
  for a in Source.all {
    for b in Source.all {
      if a is :constant and b is :constant { continue }
      sides = (left.term(a, "a", b), right.term(b, "b", a))
      report = RuleSet.new(
        [("a", left.kind(a)), ("b", right.kind(b))],
        [
          ("same", Rule.compare(sides.0, :equal, sides.1)),
          ("differ", Rule.excluding(compare(sides.0, :equal, sides.1))),
        ],
      ).check(Map.of_pairs([("a", left.entered(a)), ("b", right.entered(b))]))

      are_equal = if a.is_free_text() and b.is_free_text() {
        left.written() == right.written()
      } else {
        left.word == right.word
      }

      expect report.invalid == []
      expect (report.verdicts["same"] is :passed) == are_equal
      expect (report.verdicts["differ"] is :failed(_)) == are_equal
    }
  }
}
