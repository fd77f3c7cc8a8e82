// A received table as text, for someone who wants to edit it and make it their own.
import ./decimal_mark { DecimalMark }
import ./sheet { Sheet }

// `misread` names the columns that won't be read as they were.
pub data Draft { text: Text, mark: DecimalMark, misread: List<Text> = [] }

// A guess may have rested on a column that wasn't sent, or on the separator.
const ways: List<(Text, DecimalMark)> = [(",", :guess), (";", :guess), (",", :point), (";", :comma)]

// Text has one decimal mark for the whole table, so this looks for one that suits every column.
pub fn Draft.of(sheet: Sheet) -> Draft {
  var drafts = List<Draft>()
  for (separator, mark) in ways {
    text = written(sheet, separator)

    // Text that can't be read, as when it's too long, is explained by the dialog that shows it.
    reread = Sheet.read(text, mark: mark) catch _ { return Draft { text, mark } }
    draft = Draft {
      text,
      mark,
      misread: sheet.names().filter(it => not is_alike(it, sheet, reread)),
    }

    if draft.misread.is_empty() { return draft }
    drafts.push(draft)
  }

  drafts.min_by(draft => draft.misread.size) else panic("there are several ways")
}

// Even among whole numbers the mark matters, since a condition is read with it.
fn is_alike(column: Str, sheet: Sheet, other: Sheet) -> Bool {
  (at, some(other_at)) = (sheet.position_of(column), other.names().find(column)) else return false
  cells = sheet.rows.map(row => row[at])
  cells == other.rows.map(row => row[other_at])
    and (sheet.columns[at].notation == other.columns[other_at].notation
      or cells.all(cell => cell.number() is none))
}

fn written(sheet: Sheet, separator: Str) -> Text {
  lines = [sheet.names()] + sheet.rows.map(cells => cells.map(cell => cell.spelling()))
  lines
    .map(cells => {
      // An empty line at the end wouldn't be a row.
      if cells == [""] { `""` } else { cells.map(quoted).join(separator) }
    })
    .join("\n")
}

// The separator will be guessed, so a cell is quoted if it has anything that could be one.
fn quoted(cell: Text) -> Text {
  if not cell.bytes.any(byte => byte is ',' | ';' | '|' | '"' | '\t' | '\r' | '\n') { return cell }
  "\"{cell.replace("\"", "\"\"")}\""
}
