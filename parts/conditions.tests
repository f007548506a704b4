const yes = filled("given")
const no = filled("left_out")
const maybe = filled("mistyped")

fn sample() -> Entries {
  Map.of_pairs([
    ("given", Slot { entry: :known(:text("x")) }),
    ("mistyped", Slot { entry: :unknown }),
  ])
}

fn truth_and_grounds(condition: Condition) -> (Truth, List<Text>) {
  finding = Rule.excluding(condition).finding(sample())
  (finding.is_broken, finding.grounds)
}

test "an invalid entry is neither filled nor blank" {
  expect truth_and_grounds(filled("mistyped")) == (:unknown, ["mistyped"])
  expect truth_and_grounds(blank("mistyped")) == (:unknown, ["mistyped"])
  expect truth_and_grounds(blank("left_out")) == (:yes, ["left_out"])
  expect truth_and_grounds(blank("given")) == (:no, ["given"])
}

test "one false condition decides all_of" {
  expect truth_and_grounds(all_of([yes, maybe, no])) == (:no, ["left_out"])
  expect truth_and_grounds(all_of([yes, maybe])) == (:unknown, ["mistyped"])
  expect truth_and_grounds(all_of([yes, :negated(no)])) == (:yes, ["given", "left_out"])
  expect truth_and_grounds(all_of([])) == (:yes, [])
}

test "one true condition decides any_of" {
  expect truth_and_grounds(any_of([no, maybe, yes])) == (:yes, ["given"])
  expect truth_and_grounds(any_of([no, maybe])) == (:unknown, ["mistyped"])
  expect truth_and_grounds(any_of([no, :negated(yes)])) == (:no, ["left_out", "given"])
  expect truth_and_grounds(any_of([])) == (:no, [])
}

test "a count is unknown only if the unknown conditions could tip it" {
  expect truth_and_grounds(:at_least(1, [yes, maybe, no])).0 == :yes
  expect truth_and_grounds(:at_least(2, [yes, maybe, no])).0 == :unknown
  expect truth_and_grounds(:at_least(3, [yes, maybe, no])).0 == :no
}
