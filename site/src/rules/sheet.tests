fn labels(text: Str) -> List<Text> {
  Sheet.read(text).rows.map(cells => cells.map(cell => cell.label()).join("|"))
}

fn numbers(text: Str) -> List<F64?> { Sheet.read(text).rows.map(cells => cells[1].number()) }

test "commas, tabs and semicolons all separate cells" {
  mark = each(",", "\t", ";")
  text =
    "\u{feff}tea{mark}score\r\nSencha{mark} 8\r\n\r\n\"Earl{mark} Grey\"{mark}\r\nAssam\r\n\r\n"
  expect Sheet.read(text).columns == ["tea", "score"]
  expect labels(text) == ["Sencha|8", "Earl{mark} Grey|(blank)", "Assam|(blank)"]
}

test "a row of nothing but blanks is still a row" {
  expect labels("a\tb\n1\t2\n\t\n") == ["1|2", "(blank)|(blank)"]
  expect labels("a\n1\n\n3\n\n") == ["1", "(blank)", "3"]
}

test "NA is a blank among numbers, and a word among words" {
  expect labels("region,sales\nNA,NA\nEU,4\nNone,null") == ["NA|(blank)", "EU|4", "None|(blank)"]
}

test "a column has one decimal mark" {
  expect numbers("a\tb\nx\t1,250\ny\t3") == [1250.0, 3.0]
  expect numbers("a\tb\nx\t1,250\ny\t3,5") == [1.25, 3.5]
  expect numbers("a;b\nx;1,250\ny;3") == [1.25, 3.0]
  expect numbers("a;b\nx;1.250\ny;3.5") == [1.25, 3.5]
}

test "every column gets a name of its own" {
  expect Sheet.read("a,,a,a 2\n1,2,3,4").columns == ["a", "column 2", "a 2", "a 2 2"]
}

test "a table that can't be read whole is refused, so that no row goes missing" {
  expect Sheet.read("") fails Unreadable.no_rows
  expect Sheet.read("a,b\n") fails Unreadable.no_rows
  expect Sheet.read("a,b\n1,2\n\n1,2,3\n4,5") fails Unreadable.long_line(4)
  expect Sheet.read("a,b\n1,\"2\n3,4") fails Unreadable.bad_line(2, "a quote isn't closed")
  expect Sheet.read("a\n" + "1\n".repeat(5001)) fails Unreadable.too_many_rows(5001)
  expect Sheet.read("a,".repeat(60) + "a\n1,2") fails Unreadable.too_many_columns(61)
  expect Sheet.read("a".repeat(2_000_001)) fails Unreadable.too_large
  expect Sheet.read("a\n" + "1\n".repeat(5000)).rows.size == 5000
}

test "any text is either refused or read into rows of one width" (text: Text) {
  sheet = Sheet.read(text) catch _ { return }
  expect sheet.rows.all(cells => cells.size == sheet.columns.size)
}

test "a blank beside a quoted cell keeps its column" {
  expect labels("a\tb\tc\n1\t\t\"x\"\n\"y\"\t\t2") == ["1|(blank)|x", "y|(blank)|2"]
}

test "a quote at the start of a spreadsheet's cell doesn't swallow the rows below it" {
  expect labels("size\tn\nbig\t1\n\"\t2\n\"\t3") == ["big|1", "\"|2", "\"|3"]
  expect labels("a\tb\n\"\t\"\n1\t2") == ["\"|\"", "1|2"]
  expect labels("part\tn\n\"long one\t1\nbolt\t7\nnail 5\"\t2")
    == ["\"long one|1", "bolt|7", "nail 5\"|2"]
}

test "a spreadsheet's cell of several lines is still one cell" {
  expect labels("a\tb\n\"one\ntwo\"\t1\n2\t\"x\ty\nz\"") == ["one\ntwo|1", "2|x\ty\nz"]
}

test "tabs on every line separate the cells, whatever else is in them" {
  expect labels("a\tb\tc\nx\t\"\ta,b\na,b\t\t") == ["x|\"|a,b", "a,b|(blank)|(blank)"]
  expect labels("last, first, title\tscore\nLee, Ann, Dr\t5") == ["Lee, Ann, Dr|5"]
}

test "a blank that's written out at the end of a single column is a row" {
  expect labels("a\n1\n\"\"\n\"\"\n") == ["1", "(blank)", "(blank)"]
}

const awkward_cells: List<Text> = [
  "", "x", "7", "a,b", "a;b", "5\"", "\"", "\"open", "\"big\" one", "two\nlines",
]

// Each pick is a cell. The last row is filled up with blanks.
fn rows_of(picks: [u8], width: Int) -> List<List<Text>> {
  List.filled_by(min(picks.size / width + 1, max_rows), row => List.filled_by(width, column => {
    awkward_cells[Int(picks.get(row * width + column) else 0) % awkward_cells.size]
  }))
}

fn in_quotes(cell: Text) -> Text { "\"{cell.replace("\"", "\"\"")}\"" }

fn read_back(rows: [List<Text>], mark: Str) -> List<List<Text>> {
  names: List<Text> = List.filled_by(rows[0].size, column => "c{column}")
  text = "{names.join(mark)}\n{rows.map(cells => cells.join(mark)).join("\n")}\n"
  Sheet.read(text).rows
    .map(cells => cells.map(cell => if cell is :filled(it, _) { it } else { "" }))
}

test "a table whose cells are all in quotes is read back row for row" (picks: List<u8>) {
  width = each(1, 2, 3)
  rows = rows_of(picks, width)
  expect read_back(rows.map(cells => cells.map(in_quotes)), each(",", "\t", ";")) == rows
}

test "cells that are copied with tabs and no quoting are read back row for row" (picks: List<u8>) {
  rows = rows_of(picks, each(2, 3)).map(cells => cells.map(cell => cell.replace("\n", " ")))
  expect read_back(rows, "\t") == rows
}

test "a column that could have either decimal mark has the one that the rest of the table has" {
  expect numbers("hours\tpay\n3,5\t1.250\n4,25\t980") == [1250.0, 980.0]
  expect numbers("hours\tkilos\n3,5\t1,250\n4,25\t2,125") == [1.25, 2.125]
  expect numbers("hours;kilos\n3.5;1.250\n4.25;2.125") == [1.25, 2.125]
}

// A number of thousandths, as a spreadsheet shows it with three decimals or with none.
fn shown(thousandths: Int, is_whole: Bool, notation: Notation, signs: (Str, Str)) -> Text {
  size = thousandths.abs()
  whole = (size / 1000).with_commas().replace(",", "{Char(notation.thousands_mark)}")
  fraction: Text = if is_whole {
    ""
  } else {
    "{Char(notation.decimal_mark)}{(size % 1000).zero_pad(3)}"
  }

  "{if thousandths < 0 { signs.1 } else { signs.0 }}{whole}{fraction}"
}

test "a table that shows its decimal mark anywhere has every number read as it was meant" (
  first: i32,
  rest: List<i32>,
  is_whole: Bool,
  notation: Notation,
) {
  (mark, signs) = (each("\t", ";"), each(("", "-"), ("+", "-"), ("$", "-$"), ("$", "$-")))
  meant = ([first] + rest.first_items(20)).map(it => Int(it) * if is_whole { 1000 } else { 1 })
  lines =
    meant.map(it => "2{Char(notation.decimal_mark)}5{mark}{shown(it, is_whole, notation, signs)}")
  expect numbers("a{mark}b\n{lines.join("\n")}") == meant.map(it => some(F64(it) / 1000.0))
}

// Each spelling, with what it means with a decimal point and with a decimal comma.
const meanings: List<(Text, F64?, F64?)> = [
  ("7", 7.0, 7.0), ("1,200", 1200.0, 1.2), ("1.250", 1.25, 1250.0), ("12,34", none, 12.34),
  ("2.5", 2.5, none), ("$1,000.5", 1000.5, none), ("-1.000,5", none, -1000.5), ("Bus", none, none),
]

test "with a chosen mark, what a cell means doesn't depend on any other cell" (
  first: (u8, u8),
  rest: List<(u8, u8)>,
) {
  rows = ([first] + rest.first_items(20)).map(
    ((a, b)) => [a, b].map(pick => meanings[Int(pick) % meanings.size])
  )
  between = each("\t", ";")
  text = "a{between}b\n{rows.map(cells => cells.map(it => it.0).join(between)).join("\n")}"
  mark = each(DecimalMark.point, DecimalMark.comma)
  expect Sheet.read(text, mark: mark).rows.map(cells => cells.map(cell => cell.number()))
    == rows.map(cells => cells.map(it => if mark == :point { it.1 } else { it.2 }))
}

test "a guess goes by which mark makes more numbers, however few, and then by the separator" {
  expect numbers("a\tb\nx\t88,400\ny\t52,00\nz\t91,000") == [88.4, 52.0, 91.0]
  expect numbers("a\tb\nx\t1,5\ny\t2.5") == [none, 2.5]
  expect numbers("a;b\nx;1,5\ny;2.5") == [1.5, none]
}
