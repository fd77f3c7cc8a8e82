import test_tabs { BrowserTab, css, role, wait }
import ../rules/step { highest }
import ../testing/driving { open_table, open_tea }
import ../testing/reading {
  figures, list_headings, list_lines, listed_rows, listed_under, outcomes,
}

with test_tabs

test "the list has each row's number and cells, and then where it is and how it ends" {
  tab = open_tea()
  headings: List<Text> = ["Row", "taster", "tea", "score", "At the playhead", "In the end"]
  expect list_headings(tab) == headings
  tab.click("Swap Merge duplicates by taster with Group by tea")
  expect list_headings(tab) == headings + ["Before the swap"]
}

test "every row says where it is, and how it ends" {
  tab = open_tea()
  tab.click("Merge duplicates by taster")
  expect listed_under(tab, "At the playhead")[..7] == [
    "Visible",
    "Removed by “Remove blanks in score”",
    "Visible",
    "Visible",
    "Visible",
    "Visible",
    "Merged into Row 1",
  ]
  expect outcomes(tab)[5..8] == [
    "Counted in Average score for Black",
    "Merged into Row 1, in Average score for Green",
    "Removed by “Remove blanks in score”",
  ]
}

test "after a swap, the rows that changed are listed with both outcomes" {
  tab = open_tea()
  expect figures(tab) == ["Black", "3", "6", "Green", "3", "5", "Oolong", "2", "7.5"]
  tab.click("Swap Merge duplicates by taster with Group by tea")
  expect tab.is_visible("1 row and 1 figure changed")
  expect figures(tab)
    == ["Black", "6", "6.25", "+0.25", "Green", "5", "5", "same", "Oolong", "7.5", "7.5", "same"]
  expect list_lines(tab) == [
    [
      "7",
      "Ann",
      "Black",
      "7",
      "Visible",
      "Counted in Average score for Black",
      "Merged into Row 1, in Average score for Green",
    ],
  ]
  tab.click("List all rows")
  expect listed_rows(tab).size == 12
}

test "a row that's followed from the table is still followed after a swap" {
  tab = open_tea()
  tab.click("Follow Row 5")
  expect tab.texts(css(".legs span")).last() == "It is counted in Average score for Green."
  tab.click("Swap Remove blanks in score with Merge duplicates by taster")
  tab.click(role(:tab, "Follow a row"))
  expect tab.texts(css(".legs span"))
    == ["It is merged into Row 2.", "It's inside Row 2, which is removed."]
  expect tab.is_visible("Before the swap: Counted in Average score for Green")
}

test "the search finds a row by any of its cells" {
  tab = open_tea()
  tab.type(css(".rows input[type=search]"), "dee")
  wait(1s)
  expect listed_rows(tab) == ["4", "11"]
}

test "the download has every row, with its outcome" {
  tab = open_tea()
  tab.click("Swap Remove blanks in score with Merge duplicates by taster")
  tab.click("Download all rows")
  lines = tab.downloads()[0].text().lines().map(line => "{line}")
  expect lines.size == 13 and lines[0].ends_with("Row,taster,tea,score,In the end,Before the swap")
  expect lines[5]
    == "5,Bo,Green,2,Removed by “Remove blanks in score”,Counted in Average score for Green"
}

fn open_merged_thrice() -> BrowserTab {
  open_table("id,updated,pay\nA,2026-01-05,50\nA,2026-01-05,50\nA,2026-06-01,70\nA,2026-11-20,40", [
    :merge_duplicates([], :first),
    highest("id", "updated"),
    highest("id", "pay"),
    :average("pay"),
  ])
}

test "after several merges, the list, a swap and the download go by the copy that's kept last" {
  tab = open_merged_thrice()
  counted = "Counted in Average pay for all rows"
  in_third = "Merged into Row 3, in Average pay for all rows"
  in_fourth = "Merged into Row 4, in Average pay for all rows"
  expect outcomes(tab) == [in_fourth, in_fourth, in_fourth, counted]

  tab.click(css(".swap:nth-of-type(2)"))
  expect tab.is_visible("4 rows and 1 figure changed")
  expect figures(tab) == ["all rows", "40", "70", "+30"]
  expect outcomes(tab) == [in_third, in_third, counted, in_third]
  expect listed_under(tab, "Before the swap") == [in_fourth, in_fourth, in_fourth, counted]
  tab.click("Download all rows")
  expect tab.downloads()[0].text().lines()[2] == "2,A,2026-01-05,50,\"{in_third}\",\"{in_fourth}\""

  tab.click("Follow Row 2")
  expect tab.texts(css(".legs span")) == [
    "It is merged into Row 1.",
    "It's inside Row 1, which is merged into Row 3.",
    "It's inside Row 3, which stays.",
    "It's inside Row 3, which is counted in Average pay for all rows.",
  ]
}

test "a swap doesn't list a row that only takes another way to the same kept copy" {
  tab = open_merged_thrice()
  tab.click(css(".swap:nth-of-type(1)"))
  expect tab.is_visible("Nothing changed")
}

test "the kept copy can be an average" {
  tab = open_table("p,team,v\na,T,10\na,T,10\nz,T,40", [
    :merge_duplicates([], :first),
    :group(["p"]),
    :average("v"),
    :group(["team"]),
    highest("team", "v"),
  ])
  merged = "Merged into Average v for z"
  expect figures(tab) == ["z", "1", "40"]
  expect outcomes(tab) == [merged, merged, "Counted in Average v for z"]
}
