import ./tasting { above_six, average, blanks, by_tea, duplicates, tell }

fn values(pairs: [FigurePair]) -> List<(Text, F64?, F64?)> {
  pairs.map(pair => (pair.label, pair.before?.value, pair.after?.value))
}

test "merging before blanks are removed changes one row, and one figure" {
  before = tell([blanks, duplicates, by_tea, average])
  after = tell([duplicates, blanks, by_tea, average])
  expect shifts(outcomes(before), outcomes(after))
    == [Shift { from: "Counted", to: "Removed by “Remove blanks in score”", rows: [3] }]
  pairs = pair_figures(before, after)
  expect values(pairs) == [("black", 6.0, 6.0), ("green", 5.0, 6.5)]
  expect pairs.map(pair => pair.has_changed()) == [false, true]
}

test "some swaps change nothing" {
  (before, after) = (tell([blanks, by_tea, average]), tell([by_tea, blanks, average]))
  expect changed_rows(outcomes(before), outcomes(after)).is_empty()
  expect not pair_figures(before, after).any(pair => pair.has_changed())
}

test "a bar that has gone is still listed" {
  before = tell([duplicates, by_tea, above_six, average])
  after = tell([duplicates, by_tea, average, above_six])
  expect values(pair_figures(before, after)) == [("black", 3.0, 6.0), ("green", 5.0, none)]
}
