// Guesses which columns a new clip should start with.
import ./sheet { Sheet }
import ./step { Condition, Kind, Step }

const most_groups = 12

pub fn suggested_step(sheet: Sheet, kind: Kind) -> Step {
  measure = measure_of(sheet) else sheet.columns[0].name
  match kind {
    :blanks => :remove_blanks([measure])
    :matching => :remove_matching(Condition { column: measure, comparison: :above, value: "" })
    :duplicates => :merge_duplicates([], :first)
    :group => :group(if category_of(sheet) is some(column) { [column] } else { [] })
    :average => :average(measure)
  }
}

// The clips that a table starts with when it's pasted.
pub fn opening_steps(sheet: Sheet) -> List<Step> {
  var kinds: List<Kind> = [:blanks, :duplicates]
  if category_of(sheet) is not none { kinds.push(:group) }
  if measure_of(sheet) is not none { kinds.push(:average) }
  kinds.map(kind => suggested_step(sheet, kind))
}

// Copies are alike in the columns that they match in, so those can't tell them apart.
pub fn suggested_decider(sheet: Sheet, matched: [Text]) -> Text {
  sheet.names().first_where(name => not matched.has(name)) else sheet.columns[0].name
}

// Ids and years tend to come first, so this is the last column of numbers.
fn measure_of(sheet: Sheet) -> Text? {
  for position, column in reverse sheet.columns {
    if sheet.is_numeric(position) { return column.name }
  }

  none
}

// The first column that has just a few values, and preferably one of words.
fn category_of(sheet: Sheet) -> Text? {
  measure = measure_of(sheet)
  candidates = sheet.names().filter(name => {
    position = sheet.position_of(name)
    values = Set.of(sheet.rows.map(cells => cells[position].key())).size
    name != measure and 2 <= values <= most_groups and values < sheet.rows.size
  })

  candidates.min_by(name => sheet.is_numeric(sheet.position_of(name)))
}

test "a pasted table starts with clips that suit it" {
  sales = Sheet.read("id,year,shop,sales\n1,2025,A,5\n2,2026,A,7\n3,2026,B,9")
  expect opening_steps(sales) == [
    :remove_blanks(["sales"]),
    :merge_duplicates([], :first),
    :group(["shop"]),
    :average("sales"),
  ]
  expect opening_steps(Sheet.read("name\nAnn\nBo"))
    == [:remove_blanks(["name"]), :merge_duplicates([], :first)]
}
