// A column as it's sent in a parcel.
import json { Json }
import ./cell { Cell, Notation, read_number }

// A column whose blanks and decimal mark are settled, so that it reads the same in any table.
pub data Spelled { name: Text, notation: Notation, cells: List<Text> }
pub Spelled is Json { notation as "has_decimal_commas" }

pub fn Spelled.cell(self, row: Size) -> Cell {
  text = @cells[row]
  if text.is_empty() { return :blank }
  :filled(text, read_number(text, @notation))
}
