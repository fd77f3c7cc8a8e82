// What a table knows about a column, apart from its cells.
import ./cell { Notation }

// The column's numbers are read in this notation, and so is a condition on it.
pub data Column { name: Text, notation: Notation }

pub fn position_among(columns: [Column], name: Str) -> Size {
  columns.find_where(column => column.name == name)
    else panic("a step only names the columns of its own table")
}
