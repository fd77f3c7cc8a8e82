// Chooses the notation in which each column's numbers are read.
import csv
import json { Json }
import ./cell { Notation }
import ./values { are_mostly_numbers, count_numbers }

// How someone has asked for a table's numbers to be read.
pub table DecimalMark | label: Str | notation: Notation? {
  guess               | "Guess"    | none
  point               | "Point"    | Notation.point
  comma               | "Comma"    | Notation.comma
}

pub DecimalMark is Json

pub fn DecimalMark.notations_for(
  self,
  columns: [List<Text>],
  separator: csv.Separator,
) -> List<Notation> {
  chosen = @notation else return guessed_notations(columns, separator)
  List.filled(columns.size, chosen)
}

// A whole column is read in one notation, so 1,250 can't mean two things in it. If it could be in
// either, it goes with the table's other numbers.
fn guessed_notations(columns: [List<Text>], separator: csv.Separator) -> List<Notation> {
  own = columns.map(texts => better_notation(texts))
  var shown = List<Notation>()
  for column, found in own {
    notation = found else continue
    if not shown.has(notation) and are_mostly_numbers(columns[column], notation) {
      shown.push(notation)
    }
  }

  likelier: Notation = match shown {
    [only] => only
    // Spreadsheets write semicolons in the countries that have a decimal comma.
    else => if separator == ';' { :comma } else { :point }
  }

  own.map(found => found else likelier)
}

// The one in which more of the texts are numbers, if there is one.
fn better_notation(texts: [Text]) -> Notation? {
  (points, commas) = (count_numbers(texts, :point), count_numbers(texts, :comma))
  if points == commas { return none }
  if points > commas { Notation.point } else { Notation.comma }
}
