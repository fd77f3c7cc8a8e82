import test_tabs { BrowserTab, css, open_tab, role }
import ../reading { bars, clips, counts, figures, go_to_end, open_table, open_tea, paste_table }

with test_tabs

const sales = "shop\tsales\nA\t10\nB\t-4\nA\t\nA\t20\nB\t-4\nB\t-1\n"

test "a pasted table gets clips that suit it" {
  tab = open_tea()
  paste_table(tab, sales)
  expect clips(tab) == ["Remove blanks", "Merge duplicates", "Group", "Average"]
  expect figures(tab) == ["A", "2", "15", "B", "2", "-2.5"]
  go_to_end(tab)
  expect bars(tab) == ["15", "-2.5"] and counts(tab) == [0, 5, 1, 6]
}

test "a table that can't be read is explained, and kept until it's mended" {
  tab = open_tea()
  tab.click(role(:button, "Paste a table"))
  expect tab.is_disabled("Use this table")
  tab.type("Table", "a,b\n1,2\n3,4,5")
  expect tab.is_visible("Line 3 has more cells than there are column names.")
  expect tab.is_disabled("Use this table")
  tab.press("escape")
  expect counts(tab) == [12, 0, 0, 12]
  tab.click(role(:button, "Paste a table"))
  expect tab.value("Table") == "a,b\n1,2\n3,4,5"
}

test "a table can be pasted anywhere on the page, or dropped as a file" {
  tab = open_tea()
  tab.paste(role(:button, "Play"), sales)
  expect tab.is_visible("6 rows, under shop, sales")
  tab.add_file("a.csv", "text/csv", "x,y\n1,2".bytes)
  tab.drop_files("Table", ["a.csv"])
  expect tab.is_visible("1 row, under x, y")
}

test "the table and its clips outlast a reload" {
  tab = open_tea()
  paste_table(tab, sales)
  tab.click("Swap Group by shop with Average sales")
  tab.reload()
  expect clips(tab)[2..] == ["Average", "Group"] and figures(tab) == ["all rows", "4", "6.25"]
}

test "saved text that's damaged gives way to the first example" {
  tab = open_tea()
  damaged = (tab.stored(:local, "project") else "").replace("score", "price")
  tab.store(:local, "project", damaged)
  tab.store(:session, "project", damaged)
  tab.reload()
  expect tab.texts(css("h1")) == ["How 2,000 rows became 6 bars"]
}

test "Undo brings back the table before, with nothing picked out from the other" {
  tab = open_tea()
  paste_table(tab, sales)
  tab.click("Swap Group by shop with Average sales")
  tab.click(role(:tab, "Follow a row"))
  tab.type("Row number", "2")
  tab.click("Follow")
  tab.click("Undo")
  expect tab.count(css(".trace")) == 1 and tab.count(css(".changes")) == 1
  tab.click("Undo")
  expect tab.texts(css("h1")) == ["How 12 rows became 3 bars"]
  expect tab.count(css(".trace")) == 0 and tab.count(css(".changes")) == 0
}

test "two tabs don't change each other's work" {
  first = open_tea()
  second = open_tab("/")
  paste_table(second, sales)
  first.click("Swap Group by tea with Average score")
  expect counts(first)[3] == 12 and counts(second)[3] == 6
}

test "the dialog says which columns it reads with decimal commas" {
  tab = open_tea()
  tab.click(role(:button, "Paste a table"))
  tab.paste("Table", "name\thours\tpay\nAnn\t3,5\t1.250")
  expect tab.is_visible(
    "1 row, under name, hours, pay. Commas are read as decimal marks in hours, pay."
  )
}

const mistyped = "dept\tpay\nA\t1,200\nA\t1,400\nB\t2,000\nB\t12,34\nB\t3,000"

fn edit_current(tab: BrowserTab) {
  tab.click(role(:button, "Paste a table"))
  tab.click("Edit the current table")
}

fn use_with(tab: BrowserTab, mark: Str) {
  edit_current(tab)
  tab.type("Decimal mark", mark)
  tab.click("Use this table")
}

fn final_bars(tab: BrowserTab) -> List<Text> {
  go_to_end(tab)
  bars(tab)
}

fn outcomes(tab: BrowserTab) -> List<Text> { tab.texts(css(".rows tbody tr > :nth-child(4)")) }

test "with Point, one mistyped number is removed, and doesn't turn the others into decimals" {
  tab = open_table(mistyped, [:group(["dept"]), :average("pay")])
  expect final_bars(tab) == ["1.3", "5.78"]
  use_with(tab, "Point")
  expect final_bars(tab) == ["1,300", "2,500"] and counts(tab) == [0, 4, 1, 5]
  expect outcomes(tab)[3] == "Removed by “Average pay”"
}
