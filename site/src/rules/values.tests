import test_tabs
import ../testing/driving { open_table }
import ../testing/reading { figures, outcomes }
import ./sheet { Sheet }

test "NA is a blank among numbers, and a word among words" {
  rows = Sheet.read("region,sales\nNA,NA\nEU,4\nNone,null").rows
  expect rows.map(cells => cells.map(cell => cell.label()).join("|"))
    == ["NA|(blank)", "EU|4", "None|(blank)"]
}

test "<NA> is a blank among numbers, while NA is still a region" with test_tabs {
  tab = open_table("id,region,pay\nA,NA,50\nB,EU,90\nC,,70\nD,EU,<NA>", [
    :remove_blanks(["region", "pay"]),
    :group(["region"]),
    :average("pay"),
  ])
  expect outcomes(tab)[2..] == List.filled(2, "Removed by “Remove blanks in region or pay”")
  expect figures(tab) == ["EU", "1", "90", "NA", "1", "50"]
}

test "NA is a blank only if more than half of its column's values are numbers" with test_tabs {
  (table, removed) = each<(Text, List<Text>)>(
    ("v\n1\nx\nNA", []),
    ("v\n1\n2\nx\nNA", ["Removed by “Remove blanks in v”"]),
  )
  tab = open_table(table, [:remove_blanks(["v"])])
  expect outcomes(tab) == List.filled(3, Text("Visible, in all rows")) + removed
}
