// Splits pasted text into lines of cells, without looking at what the cells mean.
import csv
import ./unreadable { Unreadable }

pub data Split { separator: csv.Separator, lines: List<List<Text>> }

// The cells may be separated by commas, tabs, semicolons or bars.
pub fn split(text: Str) -> Split fails Unreadable {
  is_copied = is_from_spreadsheet(text)
  separator: csv.Separator = if is_copied { '\t' } else { csv.guess_separator(text) }
  lines = (if is_copied {
    read_copied_lines(text)
  } else {
    read_lines(text, separator)
  }) catch csv.ParseError(error) {
    fail Unreadable.bad_line(error.line, "{error.kind.message()}")
  }

  Split { separator, lines }
}

// Cells that are copied from a spreadsheet have as many tabs on each line as on the first.
fn is_from_spreadsheet(text: Str) -> Bool {
  lines = text.lines().filter(line => not line.is_empty())
  tabs = lines.map(line => line.bytes.count(byte => byte == '\t'))
  tabs.first() is some(first) and first > 0 and tabs.all(count => count == first)
}

// A spreadsheet may copy a quote as it is, so one that would run on into other cells is only text.
fn read_copied_lines(text: Str) -> List<List<Text>> {
  quoted = read_lines(text, '\t') catch _ { return read_lines(text, '\t', quotes: :off) }
  has_run_on = quoted.size < text.lines().count(line => not line.is_empty())
    or quoted.any(cells => cells.any(cell => cell.has('\t')))
  if has_run_on { read_lines(text, '\t', quotes: :off) } else { quoted }
}

fn read_lines(
  text: Str,
  separator: csv.Separator,
  quotes: csv.QuoteMode = :allow_bare,
) -> List<List<Text>> {
  lenient = csv.Leniency { quotes, trim_around_quotes: quotes != :off }
  repaired = csv.repair(without_margins(text), separator, lenient)
  var reader = csv.reader_with_blank_lines(repaired, separator)
  var lines = List<List<Text>>()
  while reader.next() {
    width = lines.first()?.size else 0

    // An empty line is a row only in a table of one column, where it's how a blank is written.
    if is_empty_line(reader.row) and width != 1 { continue }
    if width > 0
        and reader.row.size > width
        and reader.row[width..].any(cell => not cell.is_blank()) {
      fail Unreadable.long_line(reader.line)
    }

    lines.push(reader.row)
  }

  lines
}

// The empty lines at the end go before it's parsed, since afterward they'd look like a quoted
// blank.
fn without_margins(text: Str) -> Str {
  last = text.bytes.find_last_where(byte => byte is not ' ' | '\r' | '\n') else return ""
  text[..last + 1].strip_prefix("\u{feff}") else text[..last + 1]
}

fn is_empty_line(cells: [Text]) -> Bool { cells.size == 1 and cells[0].is_blank() }
