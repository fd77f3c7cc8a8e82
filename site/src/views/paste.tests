import test_tabs { BrowserTab, css, open_tab, role }
import ../rules/step { Condition, Step }
import ../testing/driving {
  choose_from_examples, choose_mark, final_bars, go_to_end, mark_shown, open_saved, open_table,
  open_tea, paste_table, start_pasting,
}
import ../testing/reading { bars, clips, counts, figures, listed_under, outcomes }

with test_tabs

const sales = "shop\tsales\nA\t10\nB\t-4\nA\t\nA\t20\nB\t-4\nB\t-1\n"

test "a pasted table gets clips that suit it" {
  tab = open_tea()
  paste_table(tab, sales)
  expect clips(tab) == ["Remove blanks", "Merge duplicates", "Group", "Average"]
  expect figures(tab) == ["A", "2", "15", "B", "2", "-2.5"]
  go_to_end(tab)
  expect bars(tab) == ["15", "-2.5"] and counts(tab) == [0, 5, 1, 6]
}

test "bars can separate the cells, and euros, pounds and percentages are numbers" {
  tab = open_tea()
  paste_table(tab, "g|v\na|€10\na|£20\nb|35%\nb|NA")
  expect clips(tab) == ["Remove blanks", "Merge duplicates", "Group", "Average"]
  expect tab.texts(css(".clip span")) == ["in v", "of whole rows", "by g", "v"]
  expect outcomes(tab)[3] == "Removed by “Remove blanks in v”"
  expect figures(tab) == ["a", "2", "15", "b", "1", "35"] and final_bars(tab) == ["15", "35"]
}

test "NA is a blank only if more than half of its column's values are numbers" {
  (table, removed) = each<(Text, List<Text>)>(
    ("v\n1\nx\nNA", []),
    ("v\n1\n2\nx\nNA", ["Removed by “Remove blanks in v”"]),
  )
  tab = open_table(table, [:remove_blanks(["v"])])
  expect outcomes(tab) == List.filled(3, Text("Visible, in all rows")) + removed
}

test "a table that can't be read is explained, and kept until it's mended" {
  tab = open_tea()
  start_pasting(tab)
  expect tab.is_disabled("Use this table")
  tab.type("Table", "a,b\n1,2\n3,4,5")
  expect tab.is_visible("Line 3 has more cells than there are column names.")
  expect tab.is_disabled("Use this table")
  tab.press("escape")
  expect counts(tab) == [12, 0, 0, 12]
  start_pasting(tab)
  expect tab.value("Table") == "a,b\n1,2\n3,4,5"
}

test "a table can be pasted anywhere on the page, or dropped as a file" {
  tab = open_tea()
  tab.paste(role(:button, "Play"), sales)
  expect tab.is_visible("6 rows, under shop, sales")
  tab.add_file("a.csv", "text/csv", "x,y\n1,2".bytes)
  tab.drop_files("Table", ["a.csv"])
  expect tab.is_visible("1 row, under x, y")
}

// `tab.paste` only fires the event. After the real keys, the browser puts the text in as well, so
// this copies it with those, from the dialog's own box.
fn copy_with_keys(tab: BrowserTab, text: Str) {
  start_pasting(tab)
  tab.type("Table", text)
  tab.press_in("Table", "ctrl+a")
  tab.press("ctrl+c")
  tab.type("Table", "an earlier draft")
  tab.click("Cancel")
}

test "Ctrl+V on the page opens the dialog with the text once, in place of any earlier draft" {
  set_time_limit(120s)
  tab = open_tea()
  for (ending, is_on_button) in [("\n", false), ("", true)] {
    text = "dept\tpay\nSales\t50\nSales\t70\nLegal\t90{ending}"
    copy_with_keys(tab, text)
    if is_on_button { tab.focus("Play") } else { tab.click(css("h1")) }
    tab.press("ctrl+v")
    expect tab.value("Table") == text and tab.is_visible("3 rows, under dept, pay")
    tab.click("Cancel")
  }

  // In the box, the keys do what they do in any other.
  copy_with_keys(tab, "\n7")
  start_pasting(tab)
  tab.press_in("Table", "ctrl+end")
  tab.press("ctrl+v")
  expect tab.value("Table") == "an earlier draft\n7"
}

test "the table and its clips outlast a reload" {
  tab = open_tea()
  paste_table(tab, sales)
  tab.click("Swap Group by shop with Average sales")
  tab.reload()
  expect clips(tab)[2..] == ["Average", "Group"] and figures(tab) == ["all rows", "4", "6.25"]
}

test "saved text that's damaged gives way to the first example" {
  tab = open_tea()
  damaged = (tab.stored(:local, "project") else "").replace("score", "price")
  tab.store(:local, "project", damaged)
  tab.store(:session, "project", damaged)
  tab.reload()
  expect tab.texts(css("h1")) == ["How 2,000 rows became 6 bars"]
}

test "Undo brings back the table before, with nothing picked out from the other" {
  tab = open_tea()
  paste_table(tab, sales)
  tab.click("Swap Group by shop with Average sales")
  tab.click(role(:tab, "Follow a row"))
  tab.type("Row number", "2")
  tab.click("Follow")
  tab.click("Undo")
  expect tab.count(css(".trace")) == 1 and tab.count(css(".changes")) == 1
  tab.click("Undo")
  expect tab.texts(css("h1")) == ["How 12 rows became 3 bars"]
  expect tab.count(css(".trace")) == 0 and tab.count(css(".changes")) == 0
}

test "two tabs don't change each other's work" {
  first = open_tea()
  second = open_tab("/")
  paste_table(second, sales)
  first.click("Swap Group by tea with Average score")
  expect counts(first)[3] == 12 and counts(second)[3] == 6
}

test "the dialog says which columns it reads with decimal commas" {
  tab = open_tea()
  start_pasting(tab)
  tab.paste("Table", "name\thours\tpay\nAnn\t3,5\t1.250")
  expect tab.is_visible(
    "1 row, under name, hours, pay. Commas are read as decimal marks in hours, pay."
  )
}

const mistyped = "dept\tpay\nA\t1,200\nA\t1,400\nB\t2,000\nB\t12,34\nB\t3,000"

test "with Point, one mistyped number is removed, and doesn't turn the others into decimals" {
  tab = open_table(mistyped, [:group(["dept"]), :average("pay")])
  expect final_bars(tab) == ["1.3", "5.78"]
  choose_mark(tab, "Point")
  expect final_bars(tab) == ["1,300", "2,500"] and counts(tab) == [0, 4, 1, 5]
  expect listed_under(tab, "At the playhead")[3] == "Removed by “Average pay”"
}

test "an exponent isn't taken for the digits after a thousands mark" {
  (table, theirs, its_own) = each<(Text, Text, Text)>(
    ("v\n1.5e3\n\"2,5\"\n\"3,5\"", "Comma", "Point"),
    ("v\n\"1,5e3\"\n2.5\n3.5", "Point", "Comma"),
  )

  tab = open_table(table, [:average("v")])
  for mark in ["Guess", theirs] {
    choose_mark(tab, mark)
    expect final_bars(tab) == ["3"]
    expect outcomes(tab)[0] == "Removed by “Average v”"
  }

  choose_mark(tab, its_own)
  expect final_bars(tab) == ["1,500"]
}

fn removed_rows(tab: BrowserTab) -> List<Int> {
  go_to_end(tab)
  places = listed_under(tab, "At the playhead")
  [1, 2, 3, 4, 5].filter(row => places[row - 1].starts_with("Removed by “Remove rows"))
}

test "the mark stays with its table through an example, a reload, a change and Undo" {
  above = Step.remove_matching(Condition { column: "pay", comparison: :above, value: "2,500" })
  tab = open_table(mistyped, [above, :group(["dept"]), :average("pay")])
  choose_mark(tab, "Point")
  expect removed_rows(tab) == [5] and final_bars(tab) == ["1,300", "2,000"]
  tab.reload()
  expect final_bars(tab) == ["1,300", "2,000"]

  choose_from_examples(tab, "Tea tasting")
  expect mark_shown(tab) == "guess"
  tab.reload()
  choose_from_examples(tab, "Your table")
  expect removed_rows(tab) == [5] and final_bars(tab) == ["1,300", "2,000"]
  expect mark_shown(tab) == "point"

  choose_mark(tab, "Comma")
  expect clips(tab) == ["Remove rows", "Group", "Average"]
  expect removed_rows(tab) == [4, 5] and final_bars(tab) == ["1.3", "2"]
  tab.click("Undo")
  expect final_bars(tab) == ["1,300", "2,000"] and mark_shown(tab) == "point"
  tab.click("Redo")
  expect final_bars(tab) == ["1.3", "2"] and mark_shown(tab) == "comma"
}

test "undoing a change of mark leaves nothing picked out, as for any other table" {
  tab = open_table(mistyped, [:group(["dept"]), :average("pay")])
  choose_mark(tab, "Point")
  tab.click("Swap Group by dept with Average pay")
  tab.click("Undo")
  expect tab.count(css(".changes")) == 1
  tab.click("Undo")
  expect tab.count(css(".changes")) == 0
}

test "the dialog keeps a mark with its text, and is at Guess for the next table" {
  tab = open_tea()
  start_pasting(tab)
  expect tab.value("Decimal mark") == "guess"
  tab.type("Decimal mark", "Comma")
  tab.paste("Table", mistyped)
  tab.press("escape")
  start_pasting(tab)
  expect tab.value("Decimal mark") == "comma" and tab.value("Table") == mistyped
  tab.click("Use this table")
  start_pasting(tab)
  expect tab.value("Decimal mark") == "guess"
  tab.click("Cancel")

  expect mark_shown(tab) == "comma"
  tab.paste(role(:button, "Play"), sales)
  expect tab.value("Decimal mark") == "guess"
}

const old_table = `"g;v\nA;1.250\nA;2.500"`
const old_clips = `{"clips":[{"id":0,"step":{"average":"v"},"length":5000}]}`

test "work that was saved with no mark opens as Guess, and can be given one" {
  tab = open_saved(`{"source":{"pasted":` + old_table + `},"timeline":` + old_clips + `}`)
  expect final_bars(tab) == ["1,875"] and mark_shown(tab) == "guess"
  choose_mark(tab, "Point")
  expect final_bars(tab) == ["1.875"]
  choose_mark(tab, "Comma")
  expect final_bars(tab) == ["1,875"]
}

test "a table that was set aside with no mark comes back as Guess" {
  aside = `{"text":` + old_table + `,"timeline":` + old_clips + `}`
  tab = open_saved(`{"source":{"sample":"tea"},"timeline":{"clips":[]},"set_aside":` + aside + `}`)
  choose_from_examples(tab, "Your table")
  expect final_bars(tab) == ["1,875"] and mark_shown(tab) == "guess"
}

fn summary_with(tab: BrowserTab, table: Str, mark: Str) -> List<Text> {
  tab.paste("Table", table)
  tab.type("Decimal mark", mark)
  lines = tab.texts(css(".paste [role=status] span"))
  tab.type("Table", "")
  lines
}

test "the summary follows the mark, and quotes the cell that a guess of commas rests on" {
  tab = open_tea()
  start_pasting(tab)
  with_commas = "5 rows, under dept, pay. Commas are read as decimal marks in pay."
  expect summary_with(tab, mistyped, "Guess")
    == [with_commas, "In pay, “12,34” in row 4 is a number only with a decimal comma."]
  expect summary_with(tab, mistyped, "Point") == ["5 rows, under dept, pay"]
  expect summary_with(tab, mistyped, "Comma") == [with_commas]
  expect summary_with(tab, "g;v\nA;1.250\nA;2.500", "Guess")
    == ["2 rows, under g, v. Commas are read as decimal marks in v."]
}

test "each column of numbers has its own first such cell quoted, and a column of words has none" {
  tab = open_tea()
  start_pasting(tab)
  table = "note;a;b;c\n1,5;1,250;;7\n\nx;n/a;2,5;8\ny;3,25;4,5;9"
  expect summary_with(tab, table, "Guess") == [
    "3 rows, under note, a, b, c. Commas are read as decimal marks in a, b, c.",
    "In a, “3,25” in row 3 is a number only with a decimal comma.",
    "In b, “2,5” in row 2 is a number only with a decimal comma.",
  ]
}
