import ./sheet { Sheet }
import ./unreadable { max_rows }

fn labels(text: Str) -> List<Text> {
  Sheet.read(text).rows.map(cells => cells.map(cell => cell.label()).join("|"))
}

test "commas, tabs and semicolons all separate cells" {
  mark = each(",", "\t", ";")
  text =
    "\u{feff}tea{mark}score\r\nSencha{mark} 8\r\n\r\n\"Earl{mark} Grey\"{mark}\r\nAssam\r\n\r\n"
  expect Sheet.read(text).names() == ["tea", "score"]
  expect labels(text) == ["Sencha|8", "Earl{mark} Grey|(blank)", "Assam|(blank)"]
}

test "a row of nothing but blanks is still a row" {
  expect labels("a\tb\n1\t2\n\t\n") == ["1|2", "(blank)|(blank)"]
  expect labels("a\n1\n\n3\n\n") == ["1", "(blank)", "3"]
}

test "a blank beside a quoted cell keeps its column" {
  expect labels("a\tb\tc\n1\t\t\"x\"\n\"y\"\t\t2") == ["1|(blank)|x", "y|(blank)|2"]
}

test "a quote at the start of a spreadsheet's cell doesn't swallow the rows below it" {
  expect labels("size\tn\nbig\t1\n\"\t2\n\"\t3") == ["big|1", "\"|2", "\"|3"]
  expect labels("a\tb\n\"\t\"\n1\t2") == ["\"|\"", "1|2"]
  expect labels("part\tn\n\"long one\t1\nbolt\t7\nnail 5\"\t2")
    == ["\"long one|1", "bolt|7", "nail 5\"|2"]
}

test "a spreadsheet's cell of several lines is still one cell" {
  expect labels("a\tb\n\"one\ntwo\"\t1\n2\t\"x\ty\nz\"") == ["one\ntwo|1", "2|x\ty\nz"]
}

test "tabs on every line separate the cells, whatever else is in them" {
  expect labels("a\tb\tc\nx\t\"\ta,b\na,b\t\t") == ["x|\"|a,b", "a,b|(blank)|(blank)"]
  expect labels("last, first, title\tscore\nLee, Ann, Dr\t5") == ["Lee, Ann, Dr|5"]
}

test "a blank that's written out at the end of a single column is a row" {
  expect labels("a\n1\n\"\"\n\"\"\n") == ["1", "(blank)", "(blank)"]
}

const awkward_cells: List<Text> = [
  "", "x", "7", "a,b", "a;b", "5\"", "\"", "\"open", "\"big\" one", "two\nlines",
]

// Each pick is a cell. The last row is filled up with blanks.
fn rows_of(picks: [u8], width: Int) -> List<List<Text>> {
  List.filled_by(min(picks.size / width + 1, max_rows), row => List.filled_by(width, column => {
    awkward_cells[Int(picks.get(row * width + column) else 0) % awkward_cells.size]
  }))
}

fn in_quotes(cell: Text) -> Text { "\"{cell.replace("\"", "\"\"")}\"" }

fn read_back(rows: [List<Text>], mark: Str) -> List<List<Text>> {
  names: List<Text> = List.filled_by(rows[0].size, column => "c{column}")
  text = "{names.join(mark)}\n{rows.map(cells => cells.join(mark)).join("\n")}\n"
  Sheet.read(text).rows
    .map(cells => cells.map(cell => if cell is :filled(it, _) { it } else { "" }))
}

test "a table whose cells are all in quotes is read back row for row" (picks: List<u8>) {
  width = each(1, 2, 3)
  rows = rows_of(picks, width)
  expect read_back(rows.map(cells => cells.map(in_quotes)), each(",", "\t", ";")) == rows
}

test "cells that are copied with tabs and no quoting are read back row for row" (picks: List<u8>) {
  rows = rows_of(picks, each(2, 3)).map(cells => cells.map(cell => cell.replace("\n", " ")))
  expect read_back(rows, "\t") == rows
}
