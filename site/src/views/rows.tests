import test_tabs { BrowserTab, css, role, wait }
import ../reading { figures, open_tea }

with test_tabs

fn column(tab: BrowserTab, place: Int) -> List<Text> {
  tab.texts(css(".rows tbody tr > :nth-child({place})"))
}

test "every row says where it is, and how it ends" {
  tab = open_tea()
  tab.click("Merge duplicates by taster")
  expect column(tab, 5)[..7] == [
    "Visible",
    "Removed by “Remove blanks in score”",
    "Visible",
    "Visible",
    "Visible",
    "Visible",
    "Merged into Row 1",
  ]
  expect column(tab, 6)[5..8] == [
    "Counted in Average score for Black",
    "Merged into Row 1, in Average score for Green",
    "Removed by “Remove blanks in score”",
  ]
}

test "after a swap, the rows that changed are listed with both outcomes" {
  tab = open_tea()
  expect figures(tab) == ["Black", "3", "6", "Green", "3", "5", "Oolong", "2", "7.5"]
  tab.click("Swap Merge duplicates by taster with Group by tea")
  expect tab.is_visible("1 row and 1 figure changed")
  expect figures(tab)
    == ["Black", "6", "6.25", "+0.25", "Green", "5", "5", "same", "Oolong", "7.5", "7.5", "same"]
  expect tab.texts(css(".rows tbody tr > *")) == [
    "7",
    "Ann",
    "Black",
    "7",
    "Visible",
    "Counted in Average score for Black",
    "Merged into Row 1, in Average score for Green",
  ]
  tab.click("List all rows")
  expect column(tab, 1).size == 12
}

test "a row that's followed from the table is still followed after a swap" {
  tab = open_tea()
  tab.click("Follow Row 5")
  expect tab.texts(css(".legs span")).last() == "It is counted in Average score for Green."
  tab.click("Swap Remove blanks in score with Merge duplicates by taster")
  tab.click(role(:tab, "Follow a row"))
  expect tab.texts(css(".legs span"))
    == ["It is merged into Row 2.", "It's inside Row 2, which is removed."]
  expect tab.is_visible("Before the swap: Counted in Average score for Green")
}

test "the search finds a row by any of its cells" {
  tab = open_tea()
  tab.type(css(".rows input[type=search]"), "dee")
  wait(1s)
  expect column(tab, 1) == ["4", "11"]
}

test "the download has every row, with its outcome" {
  tab = open_tea()
  tab.click("Swap Remove blanks in score with Merge duplicates by taster")
  tab.click("Download all rows")
  lines = tab.downloads()[0].text().lines().map(line => "{line}")
  expect lines.size == 13 and lines[0].ends_with("Row,taster,tea,score,In the end,Before the swap")
  expect lines[5]
    == "5,Bo,Green,2,Removed by “Remove blanks in score”,Counted in Average score for Green"
}
