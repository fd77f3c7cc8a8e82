// The table that the clips work on, which is read from pasted text or from a parcel's columns.
import unicode
import ./cell { Cell, Notation, read_number }
import ./column { Column, position_among }
import ./decimal_mark { DecimalMark }
import ./names { distinct_names }
import ./spelled { Spelled }
import ./splitting { Split, split }
import ./unreadable { Unreadable, check_bytes, check_shape }
import ./values { is_most, read_cells }

pub type Sheet { pub readonly columns: List<Column>, pub readonly rows: List<List<Cell>> }

// The first line names the columns.
pub fn Sheet.read(text: Str, mark: DecimalMark = :guess) -> Sheet fails Unreadable {
  claim if succeeds { not result.rows.is_empty() and result.keeps_to(mark) }

  check_bytes(text.size)
  Split { separator, lines } = split(text)
  if lines.is_empty() { fail Unreadable.no_rows }
  (names, body) = (lines[0], lines[1..])
  check_shape(body.size, names.size)

  texts: List<List<Text>> = List.filled_by(names.size, column => {
    body.map(line => unicode.trim(line.get(column) else ""))
  })

  notations = mark.notations_for(texts, separator)
  cells = List.filled_by(names.size, at => read_cells(texts[at], notations[at]))
  named = column_names(names)
  Sheet {
    columns: List.filled_by(names.size, at => Column { name: named[at], notation: notations[at] }),
    rows: List.filled_by(body.size, row => cells.map(column => column[row])),
  }
}

// The columns have to be equally long. Nothing about them is guessed.
pub fn Sheet.of(columns: [Spelled]) -> Sheet fails Unreadable {
  claim if succeeds { not result.rows.is_empty() }

  row_count = columns.first()?.cells.size else 0
  check_shape(row_count, columns.size)
  check_bytes(columns.sum(column => column.name.size + column.cells.sum(text => text.size)))

  Sheet {
    columns: columns.map(column => Column { name: column.name, notation: column.notation }),
    rows: List.filled_by(row_count, row => columns.map(column => column.cell(row))),
  }
}

// A mark that was chosen is the one for every cell, and for a condition on any column.
pub spec fn Sheet.keeps_to(self, mark: DecimalMark) -> Bool {
  notation = mark.notation else return true
  (every column in @columns { column.notation == notation }) and every cells in @rows {
    every cell in cells { is_read_in(cell, notation) }
  }
}

spec fn is_read_in(cell: Cell, notation: Notation) -> Bool {
  cell is not :filled(text, number) or identical(number, read_number(text, notation))
}

// Steps refer to columns by name, so every column needs one of its own.
fn column_names(written: [Text]) -> List<Text> {
  distinct_names(List.filled_by(written.size, index => {
    name: Text = unicode.trim(written[index])
    if name.is_empty() { "column {index + 1}" } else { name }
  }))
}

pub fn Sheet.names(self) -> List<Text> { @columns.map(column => column.name) }

pub fn Sheet.position_of(self, name: Str) -> Size { position_among(@columns, name) }

pub fn Sheet.notation_of(self, name: Str) -> Notation { @columns[@position_of(name)].notation }

// Whether most of what's filled in is numbers.
pub fn Sheet.is_numeric(self, column: Size) -> Bool {
  numbers = @rows.count(cells => cells[column].number() is not none)
  is_most(numbers, @rows.count(cells => cells[column] is :filled(_, _)))
}

// The first row whose cell in this column is a number with a decimal comma, and not with a point.
pub fn Sheet.first_needing_comma(self, column: Size) -> Size? {
  @rows.find_where(
    cells => cells[column] is :filled(text, _)
      and read_number(text, :comma) is not none
      and read_number(text, :point) is none
  )
}
