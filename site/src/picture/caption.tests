import ../rules/sheet { Sheet }
import ../rules/step { Step }
import ../rules/tasting { above_six, average, blanks, by_tea, duplicates, tell }

// The caption at some point in the last step.
fn last_caption(steps: [Step], percent: Int = 100) -> Text {
  film = Film(tell(steps), 900.0, 400.0)
  playhead = Playhead { clip: steps.size - 1, progress: percent * whole / 100 }
  shot_at(film, playhead).caption.text
}

test "each step says what it has done" {
  expect last_caption([blanks], percent: 0) == "7 rows, with a dot for each."
  expect last_caption([blanks], percent: 10) == "0 of 1 row removed, which leaves 7 dots."
  expect last_caption([blanks]) == "1 of 1 row removed, which leaves 6 dots."
  expect last_caption([duplicates], percent: 60)
    == "1 of 2 duplicates merged into a first copy, which leaves 6 dots."
  expect last_caption([blanks, by_tea], percent: 55) == "2 of 6 dots sorted into 2 groups."
  expect last_caption([by_tea, average])
    == "1 of 1 row removed, for having no number in score. 6 of 6 values merged into 2 averages."
}

test "a merge that goes by a column speaks of a kept copy" {
  step = Step.merge_duplicates(["name"], :best(:lowest, "score"))
  expect last_caption([step], percent: 60)
    == "1 of 2 duplicates merged into a kept copy, which leaves 6 dots."
}

test "a dot that holds several rows is counted both ways" {
  expect last_caption([duplicates, blanks])
    == "1 of 1 dot removed, holding 2 rows, which leaves 4 dots."
  expect last_caption([duplicates, by_tea, average, above_six])
    == "1 of 1 dot removed, holding 3 rows, which leaves 1 dot."
}

test "a step with nothing to do says so" {
  expect last_caption([blanks, blanks]) == "There's nothing to remove, which leaves 6 dots."
  expect last_caption([:merge_duplicates([], :first)])
    == "There are no duplicates, which leaves 7 dots."
  expect last_caption([:average("tea")]).ends_with("There's nothing to average.")
}

expect headline(tell([by_tea, average])) == "How 7 rows became 2 bars"
expect headline(tell([duplicates])) == "How 7 rows became 5 dots"

test "each count has its own place in the sentence" {
  exits = Exits { dots: Share { done: 2, total: 3 }, rows: Share { done: 4, total: 5000 } }
  one_each = Exits { dots: Share { done: 2, total: 3 }, rows: Share { done: 2, total: 3 } }
  share = Share { done: 1006, total: 1007 }
  expect sentence(:removing(exits, 8))
    == "2 of 3 dots removed, holding 4 rows, which leaves 8 dots."
  expect sentence(:removing(one_each, 8)) == "2 of 3 rows removed, which leaves 8 dots."
  expect sentence(:merging(share, 8, :first))
    == "1,006 of 1,007 duplicates merged into a first copy, which leaves 8 dots."
  expect sentence(:grouping(share, 8)) == "1,006 of 1,007 dots sorted into 8 groups."
  expect sentence(:averaging(exits, share, 8, "v"))
    == "2 of 3 dots removed, holding 4 rows, for having no number in v. 1,006 of 1,007 values merged into 8 averages."
}

test "a step that has yet to move anything doesn't say that it has nothing to do" {
  waiting = Share { done: 0, total: 2 }
  expect sentence(:merging(waiting, 8, :first))
    == "0 of 2 duplicates merged into a first copy, which leaves 8 dots."
  expect sentence(:averaging(Exits { dots: waiting, rows: waiting }, waiting, 1, "v"))
    == "0 of 2 rows removed, for having no number in v. 0 of 2 values merged into 1 average."
}

test "every digit of a large figure is true" {
  film =
    Film(Story(Sheet.read("gdp\n1234567890123\n1234567890125"), [:average("gdp")]), 900.0, 400.0)
  expect in_words(film).ends_with("1,234,567,890,124, from 2 values")
}
