// Makes the story that's sent, with its private columns disguised or left out.
import unicode
import ./cell { Cell }
import ./grouping { rank }
import ./parcel { Parcel }
import ./privacy { Privacy }
import ./sheet { Sheet, Spelled }
import ./timeline { Timeline }

pub const usual_title = "Shared story"

// Group sorts words as text, so codes of one length come in the order of their numbers.
fn code(number: Int, count: Size) -> Text { "#{number.zero_pad("{count}".size)}" }

// The order matters, since it decides which of two averages a later merge keeps.
fn disguised(cells: [Cell]) -> List<Text> {
  var ranks = Map<Text, (Int, u64, Text)>()
  for cell in cells {
    if cell is :filled(text, _) and not ranks.has(text) { ranks[text] = rank(cell) }
  }

  spellings = ranks.keys().sorted_by(text => ranks[text])
  var codes = Map<Text, Text>()
  for index, text in spellings { codes[text] = code(index + 1, spellings.size) }
  cells.map(cell => if cell is :filled(text, _) { codes[text] } else { "" })
}

fn sent_column(sheet: Sheet, position: Size, privacy: Privacy) -> Spelled? {
  name = sheet.columns[position]
  cells = sheet.rows.map(row => row[position])
  match privacy {
    :keep => Spelled {
      name,
      has_decimal_commas: sheet.comma_columns.has(name),
      cells: cells.map(cell => cell.spelling()),
    }
    :disguise => Spelled { name, has_decimal_commas: false, cells: disguised(cells) }
    :leave_out => none
  }
}

// There's a choice for each of the table's columns.
pub fn sent_columns(sheet: Sheet, choices: [Privacy]) -> List<Spelled> {
  require choices.size == sheet.columns.size

  var columns = List<Spelled>()
  for position, privacy in choices {
    if sent_column(sheet, position, privacy) is some(column) { columns.push(column) }
  }

  columns
}

pub data Cover { title: Text = "", note: Text = "" }

pub fn Cover.trimmed(self) -> Cover {
  title = unicode.trim(@title)
  Cover { title: if title.is_empty() { usual_title } else { title }, note: unicode.trim(@note) }
}

// `received` is the story that the table came in, if it's being sent on.
pub fn pack(
  sheet: Sheet,
  timeline: Timeline,
  choices: [Privacy],
  cover: Cover,
  received: Parcel? = none,
) -> Parcel {
  require choices.size == sheet.columns.size

  Cover { title, note } = cover.trimmed()
  columns = sent_columns(sheet, choices)
  Parcel {
    title,
    note,
    timeline,
    disguised: columns.map(column => column.name).filter(name => {
      choices[sheet.position_of(name)] == :disguise or received?.disguised.has(name) == true
    }),
    left_out: choices.count(privacy => privacy == :leave_out) + (received?.left_out else 0),
    columns,
  }
}
