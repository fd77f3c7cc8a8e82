// Makes the story that's sent, with its private columns disguised or left out.
import unicode
import ./cell { Cell }
import ./column { Column }
import ./order { Rank, rank }
import ./parcel { Parcel }
import ./privacy { Privacy }
import ./sheet { Sheet }
import ./spelled { Spelled }
import ./timeline { Timeline }

pub const usual_title = "Shared story"

// Group sorts words as text, so codes of one length come in the order of their numbers.
fn code(number: Size, count: Size) -> Text {
  claim number_in(result) == number

  "#{number.zero_pad("{count}".size)}"
}

spec fn number_in(text: Str) -> Int? { (try text.strip_prefix("#")).to_int() }

// Each blank stays a blank, and each spelling gives way to a # and a number that's its own.
spec fn are_codes_for(sent: [Text], cells: [Cell]) -> Bool {
  sent.size == cells.size and every row, cell in cells {
    match cell {
      :filled(text, _) => number_in(sent[row]) is not none and every other, namesake in cells {
        namesake is not :filled(spelling, _) or (sent[other] == sent[row]) == (spelling == text)
      }
      else => sent[row] == ""
    }
  }
}

// The order matters, since it decides which of two averages a later merge keeps.
fn disguised(cells: [Cell]) -> List<Text> {
  claim are_codes_for(result, cells)

  var ranks = Map<Text, Rank>()
  for cell in cells {
    if cell is :filled(text, _) and not ranks.has(text) { ranks[text] = rank(cell) }
  }

  spellings = ranks.keys().sorted_by(text => ranks[text])
  var codes = Map<Text, Text>()
  for index, text in spellings {
    invariant every spelling, given in codes {
      number_in(given) is some(number)
        and 1 <= number <= index
        and spellings[number - 1] == spelling
    }

    codes[text] = code(index + 1, spellings.size)
  }

  cells.map(cell => if cell is :filled(text, _) { codes[text] } else { "" })
}

spec fn is_sent_as(column: Spelled, sheet: Sheet, position: Size, privacy: Privacy) -> Bool {
  cells = sheet.rows.map(row => row.get(position) else :blank)
  own = sheet.columns.get(position) else return false
  own.name == column.name and match privacy {
    :keep => column.notation == own.notation
      and column.cells.size == cells.size
      and every row, cell in cells {
        if cell is :filled(text, _) { column.cells[row] == text } else { column.cells[row] == "" }
      }
    :disguise => are_codes_for(column.cells, cells)
    :leave_out => false
  }
}

// The columns that are kept or disguised are all there, as that, and nothing else is.
spec fn are_sent_as(columns: [Spelled], sheet: Sheet, choices: [Privacy]) -> Bool {
  columns.size == choices.count(privacy => privacy != :leave_out)
    and (every column in columns {
      any position, privacy in choices { is_sent_as(column, sheet, position, privacy) }
    })
    and every position, privacy in choices {
      privacy == :leave_out
        or any column in columns { is_sent_as(column, sheet, position, privacy) }
    }
}

fn sent_column(sheet: Sheet, position: Size, privacy: Privacy) -> Spelled? {
  claim (result is none) == (privacy == :leave_out)
  claim if result is some(column) { is_sent_as(column, sheet, position, privacy) }

  Column { name, notation } = sheet.columns[position]
  cells = sheet.rows.map(row => row[position])
  match privacy {
    :keep => Spelled { name, notation, cells: cells.map(cell => cell.spelling()) }
    :disguise => Spelled { name, notation: :point, cells: disguised(cells) }
    :leave_out => none
  }
}

// There's a choice for each of the table's columns.
pub fn sent_columns(sheet: Sheet, choices: [Privacy]) -> List<Spelled> {
  require choices.size == sheet.columns.size
  claim are_sent_as(result, sheet, choices)

  var columns = List<Spelled>()
  for position, privacy in choices {
    if sent_column(sheet, position, privacy) is some(column) { columns.push(column) }
  }

  columns
}

pub data Cover { title: Text = "", note: Text = "" }

pub fn Cover.trimmed(self) -> Cover {
  title = unicode.trim(@title)
  Cover { title: if title.is_empty() { usual_title } else { title }, note: unicode.trim(@note) }
}

// `received` is the story that the table came in, if it's being sent on.
pub fn pack(
  sheet: Sheet,
  timeline: Timeline,
  choices: [Privacy],
  cover: Cover,
  received: Parcel? = none,
) -> Parcel {
  require choices.size == sheet.columns.size
  claim are_sent_as(result.columns, sheet, choices) and result.timeline == timeline
  claim result.note == unicode.trim(cover.note)
  claim result.title == unicode.trim(cover.title) or result.title == "Shared story"

  // No list of names has one that was left out.
  claim every name in result.disguised + result.columns.map(column => column.name) {
    any position, privacy in choices {
      sheet.columns[position].name == name and privacy != :leave_out
    }
  }

  Cover { title, note } = cover.trimmed()
  columns = sent_columns(sheet, choices)
  Parcel {
    title,
    note,
    timeline,
    disguised: columns.map(column => column.name).filter(name => {
      choices[sheet.position_of(name)] == :disguise or received?.disguised.has(name) == true
    }),
    left_out: choices.count(privacy => privacy == :leave_out) + (received?.left_out else 0),
    columns,
  }
}
