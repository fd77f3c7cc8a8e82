// The table that someone has pasted, and how it's read from their text.
import csv
import json { Json }
import unicode
import ./cell { Cell, Notation, read_number }
import ./names { distinct_names }

pub const max_rows = 5000
pub const max_columns = 60
pub const max_bytes = 2_000_000

// These mean "no value" among numbers, and when copies compete. Anywhere else, NA may well be North
// America.
const missing_values: List<Text> = ["na", "<na>", "n/a", "#n/a", "nan", "nat", "null", "none", "-"]

// How someone has asked for a table's numbers to be read.
pub table DecimalMark | label: Str | notation: Notation? {
  guess               | "Guess"    | none
  point               | "Point"    | Notation.point
  comma               | "Comma"    | Notation.comma
}

pub DecimalMark is Json

pub type Sheet {
  pub readonly columns: List<Text>,
  // The columns whose numbers have decimal commas.
  pub readonly comma_columns: List<Text>,
  pub readonly rows: List<List<Cell>>,
}

pub type Unreadable =
  | no_rows
  | too_large
  | too_many_rows(count: Int)
  | too_many_columns(count: Int)
  | long_line(line: Int)
  | bad_line(line: Int, reason: Text)

pub fn Unreadable.message(self) -> Text {
  match self {
    :no_rows => "A table needs a line of column names, and at least one row under it."
    :too_large =>
      "That's more than {max_bytes / 1_000_000} MB. Leave out the columns you don't need."
    :too_many_rows(count) =>
      "That's {count.with_commas()} rows, and the stage has room for {max_rows.with_commas()}."
    :too_many_columns(count) => "That's {count} columns, and the most is {max_columns}."
    :long_line(line) => "Line {line} has more cells than there are column names."
    :bad_line(line, reason) => "Line {line} can't be read: {reason}."
  }
}

// Reads cells that are separated by commas, tabs, semicolons or bars, under a line of names.
pub fn Sheet.read(text: Str, mark: DecimalMark = :guess) -> Sheet fails Unreadable {
  claim if succeeds { not result.rows.is_empty() and result.keeps_to(mark) }

  if text.size > max_bytes { fail Unreadable.too_large }
  is_copied = is_from_spreadsheet(text)
  separator: csv.Separator = if is_copied { '\t' } else { csv.guess_separator(text) }
  lines = (if is_copied {
    read_copied_lines(text)
  } else {
    read_lines(text, separator)
  }) catch csv.ParseError(error) {
    fail Unreadable.bad_line(error.line, "{error.kind.message()}")
  }

  if lines.size < 2 { fail Unreadable.no_rows }
  (names, body) = (lines[0], lines[1..])
  if body.size > max_rows { fail Unreadable.too_many_rows(body.size) }
  if names.size > max_columns { fail Unreadable.too_many_columns(names.size) }

  texts: List<List<Text>> = List.filled_by(names.size, column => {
    body.map(line => unicode.trim(line.get(column) else ""))
  })

  notations = if mark.notation is some(chosen) {
    List.filled(names.size, chosen)
  } else {
    guessed_notations(texts, separator)
  }

  columns = List.filled_by(names.size, column => read_column(texts[column], notations[column]))
  rows = List.filled_by(body.size, row => columns.map(cells => cells[row]))
  named = column_names(names)
  comma_columns = named.filter(name => notations[position_among(named, name)] == :comma)
  Sheet { columns: named, comma_columns, rows }
}

// A column whose blanks and decimal mark are settled, so that it reads the same in any table.
pub data Spelled { name: Text, has_decimal_commas: Bool, cells: List<Text> }
pub Spelled is Json

pub fn Spelled.cell(self, row: Size) -> Cell {
  text = @cells[row]
  if text.is_empty() { return :blank }
  :filled(text, read_number(text, if @has_decimal_commas { :comma } else { :point }))
}

// The columns have to be equally long. Nothing about them is guessed.
pub fn Sheet.of(columns: [Spelled]) -> Sheet fails Unreadable {
  claim if succeeds { not result.rows.is_empty() }

  row_count = columns.first()?.cells.size else 0
  if row_count == 0 { fail Unreadable.no_rows }
  if row_count > max_rows { fail Unreadable.too_many_rows(row_count) }
  if columns.size > max_columns { fail Unreadable.too_many_columns(columns.size) }
  bytes = columns.sum(column => column.name.size + column.cells.sum(text => text.size))
  if bytes > max_bytes { fail Unreadable.too_large }

  Sheet {
    columns: columns.map(column => column.name),
    comma_columns: columns.filter(column => column.has_decimal_commas).map(column => column.name),
    rows: List.filled_by(row_count, row => columns.map(column => column.cell(row))),
  }
}

// A mark that was chosen is the one for every cell, and for a condition on any column.
pub spec fn Sheet.keeps_to(self, mark: DecimalMark) -> Bool {
  notation = mark.notation else return true
  (every name in @columns { @comma_columns.has(name) == (notation == :comma) })
    and every cells in @rows {
      every cell in cells { is_read_in(cell, notation) }
    }
}

spec fn is_read_in(cell: Cell, notation: Notation) -> Bool {
  cell is not :filled(text, number) or identical(number, read_number(text, notation))
}

// Cells that are copied from a spreadsheet have as many tabs on each line as on the first.
fn is_from_spreadsheet(text: Str) -> Bool {
  lines = text.lines().filter(line => not line.is_empty())
  tabs = lines.map(line => line.bytes.count(byte => byte == '\t'))
  tabs.first() is some(first) and first > 0 and tabs.all(count => count == first)
}

// A spreadsheet may copy a quote as it is, so one that would run on into other cells is only text.
fn read_copied_lines(text: Str) -> List<List<Text>> {
  quoted = read_lines(text, '\t') catch _ { return read_lines(text, '\t', quotes: :off) }
  has_run_on = quoted.size < text.lines().count(line => not line.is_empty())
    or quoted.any(cells => cells.any(cell => cell.has('\t')))
  if has_run_on { read_lines(text, '\t', quotes: :off) } else { quoted }
}

fn read_lines(
  text: Str,
  separator: csv.Separator,
  quotes: csv.QuoteMode = :allow_bare,
) -> List<List<Text>> {
  lenient = csv.Leniency { quotes, trim_around_quotes: quotes != :off }
  repaired = csv.repair(without_margins(text), separator, lenient)
  var reader = csv.reader_with_blank_lines(repaired, separator)
  var lines = List<List<Text>>()
  while reader.next() {
    width = lines.first()?.size else 0

    // An empty line is a row only in a table of one column, where it's how a blank is written.
    if is_empty_line(reader.row) and width != 1 { continue }
    if width > 0
        and reader.row.size > width
        and reader.row[width..].any(cell => not cell.is_blank()) {
      fail Unreadable.long_line(reader.line)
    }

    lines.push(reader.row)
  }

  lines
}

// The empty lines at the end go before it's parsed, since afterward they'd look like a quoted
// blank.
fn without_margins(text: Str) -> Str {
  last = text.bytes.find_last_where(byte => byte is not ' ' | '\r' | '\n') else return ""
  text[..last + 1].strip_prefix("\u{feff}") else text[..last + 1]
}

fn is_empty_line(cells: [Text]) -> Bool { cells.size == 1 and cells[0].is_blank() }

fn read_column(texts: [Text], notation: Notation) -> List<Cell> {
  is_numeric = are_mostly_numbers(texts, notation)
  texts.map(text => {
    if text.is_empty() or (is_numeric and means_missing(text)) { return :blank }
    :filled(text, read_number(text, notation))
  })
}

pub fn means_missing(text: Str) -> Bool { missing_values.has(text.lower_ascii()) }

fn are_mostly_numbers(texts: [Text], notation: Notation) -> Bool {
  values = texts.count(text => not text.is_empty() and not means_missing(text))
  count_numbers(texts, notation) * 2 > values
}

// A whole column is read in one notation, so 1,250 can't mean two things in it. If it could be in
// either, it goes with the table's other numbers.
fn guessed_notations(columns: [List<Text>], separator: csv.Separator) -> List<Notation> {
  own = columns.map(texts => better_notation(texts))
  var shown = List<Notation>()
  for column, found in own {
    notation = found else continue
    if not shown.has(notation) and are_mostly_numbers(columns[column], notation) {
      shown.push(notation)
    }
  }

  likelier: Notation = match shown {
    [only] => only
    // Spreadsheets write semicolons in the countries that have a decimal comma.
    else => if separator == ';' { :comma } else { :point }
  }

  own.map(found => found else likelier)
}

// The one in which more of the texts are numbers, if there is one.
fn better_notation(texts: [Text]) -> Notation? {
  (points, commas) = (count_numbers(texts, :point), count_numbers(texts, :comma))
  if points == commas { return none }
  if points > commas { Notation.point } else { Notation.comma }
}

fn count_numbers(texts: [Text], notation: Notation) -> Int {
  texts.count(text => read_number(text, notation) is not none)
}

// Steps refer to columns by name, so every column needs one of its own.
fn column_names(written: [Text]) -> List<Text> {
  distinct_names(List.filled_by(written.size, index => {
    name: Text = unicode.trim(written[index])
    if name.is_empty() { "column {index + 1}" } else { name }
  }))
}

pub fn Sheet.position_of(self, column: Str) -> Size { position_among(@columns, column) }

pub fn position_among(columns: [Text], column: Str) -> Size {
  columns.find(column) else panic("a step only names the columns of its own table")
}

// Whether most of what's filled in is numbers.
pub fn Sheet.is_numeric(self, column: Size) -> Bool {
  numbers = @rows.count(cells => cells[column].number() is not none)
  numbers * 2 > @rows.count(cells => cells[column] is :filled(_, _))
}

// The first row whose cell in this column is a number with a decimal comma, and not with a point.
pub fn Sheet.first_needing_comma(self, column: Size) -> Size? {
  @rows.find_where(
    cells => cells[column] is :filled(text, _)
      and read_number(text, :comma) is not none
      and read_number(text, :point) is none
  )
}
