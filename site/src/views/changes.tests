import test_tabs { BrowserTab, css, open_tab, role }
import ../testing/driving { add_clip, add_column, go_to_end, open_table, open_tea, paste_table }
import ../testing/reading { bars, figures, list_lines, listed_under, on_stage, painted }

with test_tabs

const first_swap = "Swap Remove blanks in minutes with Merge duplicates by person"

test "a swap that makes no difference says so, and dims nothing" {
  tab = open_tab("/")
  tab.click("Swap Merge duplicates by person with Group by travel")
  expect tab.is_visible("Nothing changed")
  expect tab.is_visible("“Group by travel” now comes before “Merge duplicates by person”.")
  expect painted(tab, "dim") == 0
}

test "the rows that a swap changes are the ones that stay lit" {
  tab = open_tab("/")
  tab.click(first_swap)
  changed = tab.texts(css(".shifts strong")).sum(text => text.cut(' ').0.to_int() else 0)
  expect tab.is_visible("{changed} rows and 6 figures changed")
  expect on_stage(tab) - painted(tab, "dim") == changed
  tab.click("Light all")
  expect painted(tab, "dim") == 0
}

test "each bar says what it was before the swap" {
  tab = open_tab("/")
  go_to_end(tab)
  before = bars(tab)
  tab.click(first_swap)
  expect bars(tab) != before
  expect tab.texts(css(".bar .was")) == before.map(figure => "was {figure}")
  tab.click("Stop comparing")
  expect tab.count(css(".bar .was")) == 0
}

test "a comparison outlasts retiming, and ends when a clip is deleted" {
  tab = open_tab("/")
  tab.click(first_swap)
  verdict = tab.texts(css(".changes h3"))
  tab.click(role(:tab, "Clip"))
  tab.type("Length", "9000")
  tab.click(role(:tab, "Result"))
  expect tab.texts(css(".changes h3")) == verdict

  tab.click(role(:tab, "Clip"))
  tab.click("Delete this clip")
  tab.click("Undo")
  tab.click(role(:tab, "Result"))
  expect tab.count(css(".changes")) == 0 and painted(tab, "dim") == 0
}

test "each kind of change says what it was and what it is, and lights just its own rows" {
  tab = open_tab("/")
  tab.click(first_swap)
  expect tab.texts(css(".shifts button > span")) == [
    "Counted → Removed by “Remove blanks in minutes”",
    "Removed by “Remove rows where minutes is above 120” → Removed by “Remove blanks in minutes”",
  ]

  // The second kind are the late answers of 999, which are now lost with their blank first copies.
  tab.click(css(".shifts li:last-child button"))
  expect listed_under(tab, "minutes") == List.filled(6, "999")
  expect on_stage(tab) - painted(tab, "dim") == 6
}

test "rows that move to another bar of the same name are listed" {
  tab = open_tea()
  paste_table(tab, "smokes,drinks,v\nyes,yes,1\nyes,no,3\nno,no,8")
  tab.click("Group by smokes")
  add_clip(tab, "Group")
  tab.press_in("Columns to use", "backspace")
  add_column(tab, "drinks")
  tab.click("Swap Group by smokes with Group by drinks")
  expect tab.is_visible("3 rows and 4 figures changed")
  expect list_lines(tab)[0][5..]
    == ["Counted in Average v for yes", "Counted in Average v for yes (v, by drinks)"]
}

test "a figure that's only rounded differently is listed as the same" {
  tab = open_tea()
  paste_table(tab, "id,v\n1,3\n2,3\n3,4\n4,\n5,\n6,\n4,10\n5,0\n6,0")
  tab.click("Merge duplicates of whole rows")
  add_column(tab, "id")
  tab.click("Group by id")
  tab.click("Delete this clip")
  tab.click("Swap Remove blanks in v with Merge duplicates by id")
  expect tab.is_visible("3 rows and 0 figures changed")
  expect figures(tab) == ["all rows", "3.333", "3.333", "same"]
}

const first_two = "Swap Remove blanks in pay with Merge duplicates by id"

// The swap loses each department's first pay, so its figure goes from the mean of two to `kept`.
fn swap_pay(depts: [Text], lost: Str, kept: Str) -> BrowserTab {
  lines: List<Text> = List.filled_by(depts.size, at => {
    "{at * 2 + 1},{depts[at]},\n{at * 2 + 1},{depts[at]},{lost}\n{at * 2 + 2},{depts[at]},{kept}"
  })

  tab = open_table("id,dept,pay\n{lines.join("\n")}", [
    :remove_blanks(["pay"]),
    :merge_duplicates(["id"], :first),
    :group(["dept"]),
    :average("pay"),
  ])
  tab.click(first_two)
  tab
}

fn expect_whole_table_in_view(tab: BrowserTab) {
  for width in [1440, 390] {
    tab.resize(width, 900)
    panel = tab.bounding_box(css(".side-panel"))
    cells = tab.bounding_boxes(css(".figures :is(th, td)"))
    expect cells.size >= 6
    expect cells.all(box => box.x >= panel.x and box.x + box.width <= panel.x + panel.width)
    for part in ["html", ".figures", ".figures tbody tr:first-child > :last-child"] {
      expect not tab.overflows_horizontally(css(part))
    }
  }
}

test "a long name doesn't push the Change column out of view" {
  set_time_limit(120s)
  tab = swap_pay(["Finance and Accounting"], "90000", "80000")
  expect figures(tab) == ["Finance and Accounting", "85,000", "80,000", "−5,000"]
  expect_whole_table_in_view(tab)
}

test "figures of seven digits and their decimals are wholly in view, whatever the names" {
  set_time_limit(120s)
  depts: List<Text> = ["Finance and Accounting", "HR", "M".repeat(60)]
  more: List<Text> = List.filled_by(30, number => "Office {number}")
  (lost, kept) =
    each(("9999999", "8888888"), ("-29999997", "9999999"), ("-8888888.44", "-8888888.42"))
  tab = swap_pay(depts + more, lost, kept)
  expect_whole_table_in_view(tab)
  tab.click("Stop comparing")
  expect_whole_table_in_view(tab)
}

test "a small change to a large figure can be read, in the table and on the stage" {
  tab = open_table("id,v\n1,\n1,1000.6\n2,1000.2", [
    :remove_blanks(["v"]),
    :merge_duplicates(["id"], :first),
    :average("v"),
  ])
  go_to_end(tab)
  tab.click("Swap Remove blanks in v with Merge duplicates by id")
  expect figures(tab) == ["all rows", "1,000.4", "1,000.2", "−0.2"]
  expect bars(tab) == ["1,000.2"] and tab.texts(css(".bar .was")) == ["was 1,000.4"]
  tab.click("Stop comparing")
  expect bars(tab) == ["1,000"]
}

test "lines that would have the same name say which columns they come from" {
  tab = open_table("smokes,drinks,v\nyes,yes,1\nyes,no,3\nno,no,8", [
    :group(["smokes"]),
    :group(["drinks"]),
    :average("v"),
  ])
  tab.click("Swap Group by smokes with Group by drinks")
  expect figures(tab).chunks(4).map(line => line.join(" | ")) == [
    "smokes: no | – | 8 | new",
    "smokes: yes | – | 2 | new",
    "drinks: no | 5.5 | – | gone",
    "drinks: yes | 1 | – | gone",
  ]
}

const three_ids = "id,g,h,v\n1,A,x,10\n2,B,x,20\n3,C,y,40"

test "a swap that only moves the bars into other groups says so" {
  tab = open_table(three_ids, [:group(["id"]), :average("v"), :group(["g"]), :group(["h"])])
  tab.click("Swap Group by g with Group by h")
  expect tab.texts(css(".changes h3")) == ["Only the grouping of the bars changed"]
  expect tab.count(css(".shifts li")) == 0
  expect figures(tab) == ["1", "10", "10", "same", "2", "20", "20", "same", "3", "40", "40", "same"]
}

test "bars that are grouped by the same columns in another order haven't moved" {
  tab = open_table(three_ids, [
    :group(["id"]),
    :average("v"),
    :group(["g", "h"]),
    :group(["h", "g"]),
  ])
  tab.click("Swap Group by g and h with Group by h and g")
  expect tab.texts(css(".changes h3")) == ["Nothing changed"]
}

test "a long column name, in the words around the table, doesn't widen it" {
  set_time_limit(120s)
  pay = "monthly_pay_".repeat(6)
  tab = open_table("id,{pay}\n1,\n1,90000\n2,80000", [
    :remove_blanks([pay]),
    :merge_duplicates(["id"], :first),
    :average(pay),
  ])
  tab.click(css(".swap:first-of-type"))
  expect figures(tab) == ["all rows", "85,000", "80,000", "−5,000"]
  expect_whole_table_in_view(tab)
}
