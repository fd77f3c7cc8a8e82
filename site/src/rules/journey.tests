import ./tasting { average, blanks, by_tea, duplicates, tell }

fn told(story: Story, row: Size) -> List<Text> {
  journey_of(story, row).map(leg => leg.words(story, row))
}

test "a duplicate is followed inside the dot that took it in" {
  expect told(tell([blanks, duplicates, by_tea, average]), 4) == [
    "It stays.",
    "It is merged into Row 1.",
    "It's inside Row 1, which goes to green.",
    "It's inside Row 1, which is counted in Average score for green.",
  ]
}

test "a journey ends at the step that removes the row" {
  expect told(tell([duplicates, blanks, by_tea, average]), 3)
    == ["It is merged into Row 2.", "It's inside Row 2, which is removed."]
}

test "every outcome names a dot or a step" {
  expect outcomes(tell([blanks, duplicates, by_tea, average]))[..5].map(it => it.words) == [
    "Counted in Average score for green",
    "Removed by “Remove blanks in score”",
    "Counted in Average score for black",
    "Counted in Average score for green",
    "Merged into Row 1, in Average score for green",
  ]
  expect outcomes(tell([duplicates, by_tea]))[2..4].map(it => it.words)
    == ["Visible, in black", "Merged into Row 2"]
}

test "an average holds its duplicates too" {
  story = tell([blanks, duplicates, by_tea, average])
  expect story.dots[8].name == "Average score for green"
  expect rows_in_average(story, 8, 4) == [0, 3, 4, 6]
}

test "an average is found again in another order of the steps, if it's there at all" {
  green = tell([blanks, by_tea, average]).identity_of(8)
  expect tell([by_tea, blanks, average]).dot_with(green) == 8
  expect tell([blanks, average, by_tea]).dot_with(green) is none
  expect tell([by_tea, average, average]).dot_with(green) == 8
}
