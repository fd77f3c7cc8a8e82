import test_tabs { BrowserTab, css, role }
import ../rules/step { Condition, Step, highest }
import ../testing/driving {
  choose_from_examples, choose_mark, edit_current, final_bars, go_to_end, kept_in_menu, mark_shown,
  open_shop, open_story, open_table, open_tea, paste_table, start_pasting,
}
import ../testing/reading { bars, clips, counts, figures, lengths, listed_under, outcomes, title }
import ../testing/stories { rates_table, sales_table, shop_table, story_file }

with test_tabs

test "a pasted table gets clips that suit it" {
  tab = open_tea()
  paste_table(tab, sales_table)
  expect clips(tab) == ["Remove blanks", "Merge duplicates", "Group", "Average"]
  expect figures(tab) == ["A", "2", "15", "B", "2", "-2.5"]
  go_to_end(tab)
  expect bars(tab) == ["15", "-2.5"] and counts(tab) == [0, 5, 1, 6]
}

test "bars can separate the cells, and euros, pounds and percentages are numbers" {
  tab = open_tea()
  paste_table(tab, "g|v\na|€10\na|£20\nb|35%\nb|NA")
  expect clips(tab) == ["Remove blanks", "Merge duplicates", "Group", "Average"]
  expect tab.texts(css(".clip span")) == ["in v", "of whole rows", "by g", "v"]
  expect outcomes(tab)[3] == "Removed by “Remove blanks in v”"
  expect figures(tab) == ["a", "2", "15", "b", "1", "35"] and final_bars(tab) == ["15", "35"]
}

test "a table that can't be read is explained, and kept until it's mended" {
  tab = open_tea()
  start_pasting(tab)
  expect tab.is_disabled("Use this table")
  tab.type("Table", "a,b\n1,2\n3,4,5")
  expect tab.is_visible("Line 3 has more cells than there are column names.")
  expect tab.is_disabled("Use this table")
  tab.press("escape")
  expect counts(tab) == [12, 0, 0, 12]
  start_pasting(tab)
  expect tab.value("Table") == "a,b\n1,2\n3,4,5"
}

test "a table can be pasted anywhere on the page, or dropped as a file" {
  tab = open_tea()
  tab.paste(role(:button, "Play"), sales_table)
  expect tab.is_visible("6 rows, under shop, sales")
  tab.add_file("a.csv", "text/csv", "x,y\n1,2".bytes)
  tab.drop_files("Table", ["a.csv"])
  expect tab.is_visible("1 row, under x, y")
}

// `tab.paste` only fires the event. After the real keys, the browser puts the text in as well, so
// this copies it with those, from the dialog's own box.
fn copy_with_keys(tab: BrowserTab, text: Str) {
  start_pasting(tab)
  tab.type("Table", text)
  tab.press_in("Table", "ctrl+a")
  tab.press("ctrl+c")
  tab.type("Table", "an earlier draft")
  tab.click("Cancel")
}

test "Ctrl+V on the page opens the dialog with the text once, in place of any earlier draft" {
  set_time_limit(120s)
  tab = open_tea()
  for (ending, is_on_button) in [("\n", false), ("", true)] {
    text = "dept\tpay\nSales\t50\nSales\t70\nLegal\t90{ending}"
    copy_with_keys(tab, text)
    if is_on_button { tab.focus("Play") } else { tab.click(css("h1")) }
    tab.press("ctrl+v")
    expect tab.value("Table") == text and tab.is_visible("3 rows, under dept, pay")
    tab.click("Cancel")
  }

  // In the box, the keys do what they do in any other.
  copy_with_keys(tab, "\n7")
  start_pasting(tab)
  tab.press_in("Table", "ctrl+end")
  tab.press("ctrl+v")
  expect tab.value("Table") == "an earlier draft\n7"
}

test "adding a column to the current table keeps its clips" {
  tab = open_tea()
  paste_table(tab, "shop,sales\nA,1\nA,2\nB,4")
  tab.click("Swap Group by shop with Average sales")
  mine = tab.texts(css(".clip .face"))
  paste_table(tab, "shop,sales,note\nA,1,late\nA,2,\nB,4,")
  expect tab.texts(css(".clip .face")) == mine
}

const updates = "id,updated,pay\nA,2026-01-05,50\nA,2026-11-20,90"

type Visit = example | other_story | alike_story

test "pasting while an example or a story is open keeps one's own clips, unless the open ones fit" {
  latest = highest("id", "updated")
  tab = open_table(updates, [latest, :average("pay")])
  tab.click("Merge duplicates by id, keeping the highest updated")
  tab.type("Length", "8000")

  visit = each(Visit.example, Visit.other_story, Visit.alike_story)
  match visit {
    :example => choose_from_examples(tab, "Tea tasting")
    :other_story => open_story(tab, story_file(shop_table, [:average("sales")], [:keep, :keep]))
    :alike_story => open_story(tab, story_file(updates, [:average("pay")], [:keep, :keep, :keep]))
  }

  tab.reload()
  paste_table(tab, updates)
  if visit == :alike_story {
    expect clips(tab) == ["Average"] and final_bars(tab) == ["70"]
  } else {
    expect clips(tab) == ["Merge duplicates", "Average"] and final_bars(tab) == ["90"]
    expect lengths(tab) == ["8.0 s", "5.0 s"]
  }
}

test "a table that's edited from a story is one's own, with the same rows and figures" {
  tab = open_shop()
  open_story(tab, story_file(rates_table, [:average("v")], [:leave_out, :leave_out, :keep]))
  edit_current(tab)
  tab.click("Use this table")
  expect title(tab) == "Your table" and kept_in_menu(tab) == ["Your table", "Shared story"]
  expect final_bars(tab) == ["1.875"] and counts(tab) == [0, 2, 2, 4]
}

test "editing a story says which columns no decimal mark would read as they were sent" {
  tab = open_shop()
  open_story(tab, story_file("a;b;c\n1.5;2,5;1,250", [], [:keep, :leave_out, :keep]))
  edit_current(tab)
  expect tab.is_visible(
    "No one decimal mark reads every column as it was sent, so check the numbers in c."
  )
}

test "Undo brings back the table before, with nothing picked out from the other" {
  tab = open_tea()
  paste_table(tab, sales_table)
  tab.click("Swap Group by shop with Average sales")
  tab.click(role(:tab, "Follow a row"))
  tab.type("Row number", "2")
  tab.click("Follow")
  tab.click("Undo")
  expect tab.count(css(".trace")) == 1 and tab.count(css(".changes")) == 1
  tab.click("Undo")
  expect tab.texts(css("h1")) == ["How 12 rows became 3 bars"]
  expect tab.count(css(".trace")) == 0 and tab.count(css(".changes")) == 0
}

test "the dialog says which columns it reads with decimal commas" {
  tab = open_tea()
  start_pasting(tab)
  tab.paste("Table", "name\thours\tpay\nAnn\t3,5\t1.250")
  expect tab.is_visible(
    "1 row, under name, hours, pay. Commas are read as decimal marks in hours, pay."
  )
}

const mistyped = "dept\tpay\nA\t1,200\nA\t1,400\nB\t2,000\nB\t12,34\nB\t3,000"

test "with Point, one mistyped number is removed, and doesn't turn the others into decimals" {
  tab = open_table(mistyped, [:group(["dept"]), :average("pay")])
  expect final_bars(tab) == ["1.3", "5.78"]
  choose_mark(tab, "Point")
  expect final_bars(tab) == ["1,300", "2,500"] and counts(tab) == [0, 4, 1, 5]
  expect listed_under(tab, "At the playhead")[3] == "Removed by “Average pay”"
}

test "an exponent isn't taken for the digits after a thousands mark" {
  (table, theirs, its_own) = each<(Text, Text, Text)>(
    ("v\n1.5e3\n\"2,5\"\n\"3,5\"", "Comma", "Point"),
    ("v\n\"1,5e3\"\n2.5\n3.5", "Point", "Comma"),
  )

  tab = open_table(table, [:average("v")])
  for mark in ["Guess", theirs] {
    choose_mark(tab, mark)
    expect final_bars(tab) == ["3"]
    expect outcomes(tab)[0] == "Removed by “Average v”"
  }

  choose_mark(tab, its_own)
  expect final_bars(tab) == ["1,500"]
}

fn removed_rows(tab: BrowserTab) -> List<Int> {
  go_to_end(tab)
  places = listed_under(tab, "At the playhead")
  [1, 2, 3, 4, 5].filter(row => places[row - 1].starts_with("Removed by “Remove rows"))
}

test "the mark stays with its table through an example, a reload, a change and Undo" {
  above = Step.remove_matching(Condition { column: "pay", comparison: :above, value: "2,500" })
  tab = open_table(mistyped, [above, :group(["dept"]), :average("pay")])
  choose_mark(tab, "Point")
  expect removed_rows(tab) == [5] and final_bars(tab) == ["1,300", "2,000"]
  tab.reload()
  expect final_bars(tab) == ["1,300", "2,000"]

  choose_from_examples(tab, "Tea tasting")
  expect mark_shown(tab) == "guess"
  tab.reload()
  choose_from_examples(tab, "Your table")
  expect removed_rows(tab) == [5] and final_bars(tab) == ["1,300", "2,000"]
  expect mark_shown(tab) == "point"

  choose_mark(tab, "Comma")
  expect clips(tab) == ["Remove rows", "Group", "Average"]
  expect removed_rows(tab) == [4, 5] and final_bars(tab) == ["1.3", "2"]
  tab.click("Undo")
  expect final_bars(tab) == ["1,300", "2,000"] and mark_shown(tab) == "point"
  tab.click("Redo")
  expect final_bars(tab) == ["1.3", "2"] and mark_shown(tab) == "comma"
}

test "undoing a change of mark leaves nothing picked out, as for any other table" {
  tab = open_table(mistyped, [:group(["dept"]), :average("pay")])
  choose_mark(tab, "Point")
  tab.click("Swap Group by dept with Average pay")
  tab.click("Undo")
  expect tab.count(css(".changes")) == 1
  tab.click("Undo")
  expect tab.count(css(".changes")) == 0
}

test "the dialog keeps a mark with its text, and is at Guess for the next table" {
  tab = open_tea()
  start_pasting(tab)
  expect tab.value("Decimal mark") == "guess"
  tab.type("Decimal mark", "Comma")
  tab.paste("Table", mistyped)
  tab.press("escape")
  start_pasting(tab)
  expect tab.value("Decimal mark") == "comma" and tab.value("Table") == mistyped
  tab.click("Use this table")
  start_pasting(tab)
  expect tab.value("Decimal mark") == "guess"
  tab.click("Cancel")

  expect mark_shown(tab) == "comma"
  tab.paste(role(:button, "Play"), sales_table)
  expect tab.value("Decimal mark") == "guess"
}

fn summary_with(tab: BrowserTab, table: Str, mark: Str) -> List<Text> {
  tab.paste("Table", table)
  tab.type("Decimal mark", mark)
  lines = tab.texts(css(".paste [role=status] span"))
  tab.type("Table", "")
  lines
}

test "the summary follows the mark, and quotes the cell that a guess of commas rests on" {
  tab = open_tea()
  start_pasting(tab)
  with_commas = "5 rows, under dept, pay. Commas are read as decimal marks in pay."
  expect summary_with(tab, mistyped, "Guess")
    == [with_commas, "In pay, “12,34” in row 4 is a number only with a decimal comma."]
  expect summary_with(tab, mistyped, "Point") == ["5 rows, under dept, pay"]
  expect summary_with(tab, mistyped, "Comma") == [with_commas]
  expect summary_with(tab, "g;v\nA;1.250\nA;2.500", "Guess")
    == ["2 rows, under g, v. Commas are read as decimal marks in v."]
}

test "each column of numbers has its own first such cell quoted, and a column of words has none" {
  tab = open_tea()
  start_pasting(tab)
  table = "note;a;b;c\n1,5;1,250;;7\n\nx;n/a;2,5;8\ny;3,25;4,5;9"
  expect summary_with(tab, table, "Guess") == [
    "3 rows, under note, a, b, c. Commas are read as decimal marks in a, b, c.",
    "In a, “3,25” in row 3 is a number only with a decimal comma.",
    "In b, “2,5” in row 2 is a number only with a decimal comma.",
  ]
}
