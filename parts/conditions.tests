const yes = filled("given")
const no = filled("left_out")
const maybe = filled("mistyped")

fn sample() -> Entries {
  Map.of_pairs([
    ("given", Slot { entry: :known(:text("x")) }),
    ("mistyped", Slot { entry: :unknown }),
  ])
}

fn finding(condition: Condition) -> (Truth, List<Text>) {
  evaluation = condition.evaluate(sample())
  var grounds = Set<Text>()
  condition.add_grounds(evaluation, sample(), edit grounds)
  (evaluation.truth, grounds.keys())
}

test "an invalid entry is neither filled nor blank" {
  expect finding(filled("mistyped")) == (:unknown, ["mistyped"])
  expect finding(blank("mistyped")) == (:unknown, ["mistyped"])
  expect finding(blank("left_out")) == (:yes, ["left_out"])
  expect finding(blank("given")) == (:no, ["given"])
}

test "one false condition decides all_of" {
  expect finding(all_of([yes, maybe, no])) == (:no, ["left_out"])
  expect finding(all_of([yes, maybe])) == (:unknown, ["mistyped"])
  expect finding(all_of([yes, :negated(no)])) == (:yes, ["given", "left_out"])
  expect finding(all_of([])) == (:yes, [])
}

test "one true condition decides any_of" {
  expect finding(any_of([no, maybe, yes])) == (:yes, ["given"])
  expect finding(any_of([no, maybe])) == (:unknown, ["mistyped"])
  expect finding(any_of([no, :negated(yes)])) == (:no, ["left_out", "given"])
  expect finding(any_of([])) == (:no, [])
}

test "a count is unknown only if the unknown conditions could tip it" {
  expect finding(:at_least(1, [yes, maybe, no])).0 == :yes
  expect finding(:at_least(2, [yes, maybe, no])).0 == :unknown
  expect finding(:at_least(3, [yes, maybe, no])).0 == :no
}
