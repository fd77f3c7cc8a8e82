test "every column gets a name of its own" {
  expect Sheet.read("a,,a,a 2\n1,2,3,4").names() == ["a", "column 2", "a 2", "a 2 2"]
}

test "a table that can't be read whole is refused, so that no row goes missing" {
  expect Sheet.read("") fails Unreadable.no_rows
  expect Sheet.read("a,b\n") fails Unreadable.no_rows
  expect Sheet.read("a,b\n1,2\n\n1,2,3\n4,5") fails Unreadable.long_line(4)
  expect Sheet.read("a,b\n1,\"2\n3,4") fails Unreadable.bad_line(2, "a quote isn't closed")
  expect Sheet.read("a\n" + "1\n".repeat(5001)) fails Unreadable.too_many_rows(5001)
  expect Sheet.read("a,".repeat(60) + "a\n1,2") fails Unreadable.too_many_columns(61)
  expect Sheet.read("a".repeat(2_000_001)) fails Unreadable.too_large
  expect Sheet.read("a\n" + "1\n".repeat(5000)).rows.size == 5000
}

test "any text is either refused or read into rows of one width" (text: Text) {
  sheet = Sheet.read(text) catch _ { return }
  expect sheet.rows.all(cells => cells.size == sheet.columns.size)
}
