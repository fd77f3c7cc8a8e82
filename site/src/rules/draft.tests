import ./packing { sent_columns }
import ./privacy { Privacy }

fn sent(text: Str, choices: [Privacy], mark: DecimalMark = :guess) -> Sheet {
  Sheet.of(sent_columns(Sheet.read(text, mark: mark), choices))
}

test "a column keeps its mark and its last blank without the column that it was guessed from" {
  sheet = sent("rate;v\n2,5;1,250\n3,5;", [:leave_out, :keep])
  expect Draft.of(sheet) == Draft { text: "v\n\"1,250\"\n\"\"", mark: :comma }
}

test "columns that have different marks are read as they were, where a guess can do that" {
  sheet = sent("a;b;c\n1.5;2,5;1,250".replace(";", each(";", "\t")), [:keep, :keep, :keep])
  draft = Draft.of(sheet)
  expect draft.misread.is_empty() and Sheet.read(draft.text, mark: draft.mark) == sheet
}

test "a column that no mark would read as it was is named" {
  sheet = sent("a;b;c\n1.5;2,5;1,250", [:keep, :leave_out, :keep])
  expect Draft.of(sheet).misread == ["c"]
}

const awkward_cells: List<Text> = [
  "", "x", "NA", "7", "1,250", "2,5", "2.5", "a;b", "a|b", "a\tb", "5\"", "\"", "two\nlines",
]

test "a table that has one mark is always read back cell for cell" (first: u8, rest: List<u8>) {
  (width, mark) = (each(1, 2, 3), each(DecimalMark.point, DecimalMark.comma))
  picks = [first] + rest.first_items(40)
  lines = List.filled_by(
    picks.size,
    row => List
      .filled_by(width, column => {
        cell = awkward_cells[Int(picks[(row + column * 7) % picks.size]) % awkward_cells.size]
        "\"{cell.replace("\"", "\"\"")}\""
      })
      .join(","),
  )

  names = [`"a, b"`, "c", "d"].first_items(width).join(",")
  sheet = sent("{names}\n{lines.join("\n")}", List.filled(width, Privacy.keep), mark: mark)
  draft = Draft.of(sheet)
  reread = Sheet.read(draft.text, mark: draft.mark)
  expect reread.names() == sheet.names() and reread.rows == sheet.rows and draft.misread.is_empty()
}
