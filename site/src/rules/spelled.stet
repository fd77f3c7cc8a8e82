// A column as it's sent in a parcel.
import json { Json }
import ./cell { Cell, read_number }

// A column whose blanks and decimal mark are settled, so that it reads the same in any table.
pub data Spelled { name: Text, has_decimal_commas: Bool, cells: List<Text> }
pub Spelled is Json

pub fn Spelled.cell(self, row: Size) -> Cell {
  text = @cells[row]
  if text.is_empty() { return :blank }
  :filled(text, read_number(text, if @has_decimal_commas { :comma } else { :point }))
}
