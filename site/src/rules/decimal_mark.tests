import ./sheet { Sheet }

fn numbers(text: Str) -> List<F64?> { Sheet.read(text).rows.map(cells => cells[1].number()) }

test "a column has one decimal mark" {
  expect numbers("a\tb\nx\t1,250\ny\t3") == [1250.0, 3.0]
  expect numbers("a\tb\nx\t1,250\ny\t3,5") == [1.25, 3.5]
  expect numbers("a;b\nx;1,250\ny;3") == [1.25, 3.0]
  expect numbers("a;b\nx;1.250\ny;3.5") == [1.25, 3.5]
}

test "a column that could have either decimal mark has the one that the rest of the table has" {
  expect numbers("hours\tpay\n3,5\t1.250\n4,25\t980") == [1250.0, 980.0]
  expect numbers("hours\tkilos\n3,5\t1,250\n4,25\t2,125") == [1.25, 2.125]
  expect numbers("hours;kilos\n3.5;1.250\n4.25;2.125") == [1.25, 2.125]
}

// A number of thousandths, as a spreadsheet shows it with three decimals or with none.
fn shown(thousandths: Int, is_whole: Bool, notation: Notation, signs: (Str, Str)) -> Text {
  size = thousandths.abs()
  whole = (size / 1000).with_commas().replace(",", "{Char(notation.thousands_mark)}")
  fraction: Text = if is_whole {
    ""
  } else {
    "{Char(notation.decimal_mark)}{(size % 1000).zero_pad(3)}"
  }

  "{if thousandths < 0 { signs.1 } else { signs.0 }}{whole}{fraction}"
}

test "a table that shows its decimal mark anywhere has every number read as it was meant" (
  first: i32,
  rest: List<i32>,
  is_whole: Bool,
  notation: Notation,
) {
  (mark, signs) = (each("\t", ";"), each(("", "-"), ("+", "-"), ("$", "-$"), ("$", "$-")))
  meant = ([first] + rest.first_items(20)).map(it => Int(it) * if is_whole { 1000 } else { 1 })
  lines =
    meant.map(it => "2{Char(notation.decimal_mark)}5{mark}{shown(it, is_whole, notation, signs)}")
  expect numbers("a{mark}b\n{lines.join("\n")}") == meant.map(it => some(F64(it) / 1000.0))
}

// Each spelling, with what it means with a decimal point and with a decimal comma.
const meanings: List<(Text, F64?, F64?)> = [
  ("7", 7.0, 7.0), ("1,200", 1200.0, 1.2), ("1.250", 1.25, 1250.0), ("12,34", none, 12.34),
  ("2.5", 2.5, none), ("$1,000.5", 1000.5, none), ("-1.000,5", none, -1000.5), ("Bus", none, none),
]

test "with a chosen mark, what a cell means doesn't depend on any other cell" (
  first: (u8, u8),
  rest: List<(u8, u8)>,
) {
  rows = ([first] + rest.first_items(20)).map(
    ((a, b)) => [a, b].map(pick => meanings[Int(pick) % meanings.size])
  )
  between = each("\t", ";")
  text = "a{between}b\n{rows.map(cells => cells.map(it => it.0).join(between)).join("\n")}"
  mark = each(DecimalMark.point, DecimalMark.comma)
  expect Sheet.read(text, mark: mark).rows.map(cells => cells.map(cell => cell.number()))
    == rows.map(cells => cells.map(it => if mark == :point { it.1 } else { it.2 }))
}

test "a guess goes by which mark makes more numbers, however few, and then by the separator" {
  expect numbers("a\tb\nx\t88,400\ny\t52,00\nz\t91,000") == [88.4, 52.0, 91.0]
  expect numbers("a\tb\nx\t1,5\ny\t2.5") == [none, 2.5]
  expect numbers("a;b\nx;1,5\ny;2.5") == [1.5, none]
}
