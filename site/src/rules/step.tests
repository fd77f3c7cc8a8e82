// A merge by one column that keeps the highest in another.
pub fn highest(matched: Text, decider: Text) -> Step {
  :merge_duplicates([matched], :best(:highest, decider))
}

fn matching(comparison: Comparison, value: Str) -> List<Text> {
  cells: List<Cell> = [
    :filled("4", 4.0), :filled("5.0", 5.0), :filled("10", 10.0), :filled("many", none), :blank,
    :mixed,
  ]
  condition = Condition { column: "cups", comparison, value }
  cells.filter(cell => condition.matches(cell, :point)).map(cell => cell.label())
}

test "numbers are compared by value, and words by spelling" {
  expect matching(:above, "5") == ["10"]
  expect matching(:below, " 5 ") == ["4"]
  expect matching(:equal, "5") == ["5.0"]
  expect matching(:unequal, "5") == ["4", "10", "many"]
  expect matching(:equal, "many") == ["many"]
}

test "a condition that's half written matches nothing" {
  expect matching(:above, "lots").is_empty()
  expect matching(:unequal, " ").is_empty()
}

expect Step.remove_blanks(["tea", "score"]).title() == "Remove blanks in tea or score"
expect Step.merge_duplicates([], :first).title() == "Merge duplicates of whole rows"
expect Step.group(["tea", "cup"]).title() == "Group by tea and cup"

test "long ids that differ in their last digit aren't the same" {
  condition = Condition { column: "id", comparison: :equal, value: "12345678901234567890" }
  cells: List<Cell> =
    ["12345678901234567890", "12345678901234567891"].map(id => :filled(id, read_number(id)))
  expect cells.map(cell => condition.matches(cell, :point)) == [true, false]
}

test "a word has to match in case, and spaces around the value don't count" {
  expect matching(:equal, " many ") == ["many"]
  expect matching(:unequal, " many ") == ["4", "5.0", "10"]
  condition = Condition { column: "cups", comparison: :equal, value: "many" }
  expect not condition.matches(:filled("Many", none), :point)
    and matching(:equal, "Many").is_empty()
}

test "a merge's title says which copy it keeps, and it uses that column once" {
  by_id = highest("id", "updated")
  expect by_id.title() == "Merge duplicates by id, keeping the highest updated"
  expect by_id.columns() == ["id", "updated"]

  lowest = Keep.best(:lowest, "id")
  expect Step.merge_duplicates([], lowest).title()
    == "Merge duplicates of whole rows, keeping the lowest id"
  expect Step.merge_duplicates(["id"], lowest).columns() == ["id"]
}

test "every kind of step is saved as it always has been, and is read back" {
  (step, saved) = each<(Step, Text)>(
    (:remove_blanks(["a", "b"]), `{"remove_blanks":["a","b"]}`),
    (
      :remove_matching(Condition { column: "a", comparison: :below, value: "7" }),
      `{"remove_matching":{"column":"a","comparison":"below","value":"7"}}`,
    ),
    (:merge_duplicates(["a"], :first), `{"merge_duplicates":["a"]}`),
    (
      :merge_duplicates(["a"], :best(:lowest, "b")),
      `{"merge_keeping":[["a"],{"extreme":"lowest","column":"b"}]}`,
    ),
    (:group([]), `{"group":[]}`),
    (:average("a"), `{"average":"a"}`),
  )

  expect json.encode(step) == saved and json.try_decode<Step>(saved) == step
}
