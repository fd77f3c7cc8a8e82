import test_tabs { BrowserTab, css, role }
import ../testing/driving { add_clip, add_column, go_to_end, open_example, open_tea, paste_table }
import ../testing/reading { figures, listed_rows, on_stage, painted }

with test_tabs

test "the result says how many dots each clip leaves, and can be copied" {
  tab = open_tea()
  expect tab.texts(css(".funnel strong")) == ["10 dots", "8 dots", "8 dots", "3 dots"]
  tab.click("Copy the story as text")
  expect tab.copied() == """
    How 12 rows became 3 bars
    1. Remove blanks in score: 2 of 2 rows removed, which leaves 10 dots.
    2. Merge duplicates by taster: 2 of 2 duplicates merged into a first copy, which leaves 8 dots.
    3. Group by tea: 8 of 8 dots sorted into 3 groups.
    4. Average score: 8 of 8 values merged into 3 averages.
    Average score for Black: 6, from 3 values
    Average score for Green: 5, from 3 values
    Average score for Oolong: 7.5, from 2 values
    """
}

test "a figure lights and lists the rows that are in it" {
  tab = open_tea()
  tab.click("Light the rows in Average score for Green")
  expect listed_rows(tab) == ["1", "5", "7", "9"]
  expect on_stage(tab) - painted(tab, "dim") == 4
}

test "with no average there are no figures, and the page says how to get some" {
  tab = open_tea()
  tab.click("Average score")
  tab.click("Delete this clip")
  tab.click(role(:tab, "Result"))
  go_to_end(tab)
  expect figures(tab).is_empty() and on_stage(tab) == 8
  expect tab.has_text(css(".result"), "No bars are left at the end.")
}

test "bars whose groups read alike each light their own rows" {
  tab = open_tea()
  paste_table(tab, "g,v\n(blank),1\n,3\n(blank),5\n,9")
  tab.click(css(".figures tbody tr:first-child button"))
  expect listed_rows(tab) == ["1", "3"]
  tab.click(css(".figures tbody tr:last-child button"))
  expect listed_rows(tab) == ["2", "4"]
}

// The schools example, with its last clip replaced by one that leaves each school's first class.
fn open_merged_classes() -> BrowserTab {
  tab = open_example("Averages of averages")
  go_to_end(tab)
  tab.click(role(:tab, "Clip"))
  tab.click("Delete this clip")
  add_clip(tab, "Merge duplicates")
  add_column(tab, "school")
  tab.press("escape")
  tab
}

test "a bar that has taken in other bars as duplicates lights their rows too" {
  tab = open_merged_classes()
  tab.click(role(:tab, "Result"))
  tab.click("Light the rows in Average mark for East · 1")
  expect tab.texts(css(".lit-note span")) == ["Lit: 124 rows in Average mark for East · 1"]
}
