import ./sheet { Sheet }

test "NA is a blank among numbers, and a word among words" {
  rows = Sheet.read("region,sales\nNA,NA\nEU,4\nNone,null").rows
  expect rows.map(cells => cells.map(cell => cell.label()).join("|"))
    == ["NA|(blank)", "EU|4", "None|(blank)"]
}
