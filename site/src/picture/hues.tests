import ../rules/tasting { average, by_tea, tasting, tell }

test "a row and its average have the color of their group" {
  hues = Hues(Sheet.read(tasting), tell([by_tea, average]))
  expect hues.of_dot == [2, 2, 1, 2, 1, 1, 2, 1, 2]
  expect hues.legend == [(1, "black"), (2, "green")]
}

test "with no grouping, there's one color" {
  expect Hues(Sheet.read(tasting), tell([average])).of_dot.all(hue => hue == 0)
}
