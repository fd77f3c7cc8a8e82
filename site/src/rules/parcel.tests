import ./step { Step, highest }

fn column(name: Str, cells: [Text]) -> Spelled {
  Spelled { name, notation: :point, cells: cells.list() }
}

fn small() -> Parcel {
  Parcel {
    title: "Pay",
    note: "Één\n“two”",
    timeline: Timeline([:group(["who"]), :average("pay")]),
    disguised: ["who"],
    left_out: 1,
    columns: [column("who", ["#1", ""]), column("pay", ["1,250", "NA"])],
  }
}

// Why the parcel can't be written, which is also why a file that's made by hand can't be opened.
fn refusal(parcel: Parcel) -> Refusal? {
  _ = parcel.file() catch problem {
    expect Parcel.read(json.encode(StoryFile { rows_as_moving_dots: parcel })) fails problem
    return problem
  }

  none
}

test "a file is read back as it was written" (title: Text, note: Text, cell: Text) {
  parcel = Parcel {
    ..small(),
    title: "T{title.first_bytes(79)}",
    note: note.first_bytes(500),
    columns: [column("who", [cell]), column("pay", ["1"])],
  }

  expect Parcel.read(parcel.file()) == parcel
}

test "each column is read with its own mark, and only an empty cell is a blank" {
  columns = [Spelled { ..column("who", ["1,250", ""]), notation: :comma }, small().columns[1]]
  sheet = Parcel { ..small(), columns }.sheet()
  expect sheet.columns.map(it => (it.name, it.notation)) == [("who", :comma), ("pay", :point)]
  expect sheet.rows
    == [[:filled("1,250", 1.25), :filled("1,250", 1250.0)], [:blank, :filled("NA", none)]]
}

test "a file that isn't a story is refused" {
  text = each("", "a,b\n1,2", "\{}", "[1]", `{"source":{"sample":"tea"},"timeline":{"clips":[]}}`)
  expect Parcel.read(text) fails Refusal.not_a_story
}

test "a file is refused wherever it's cut, even inside a character" {
  file = small().file().into_bytes()
  for size in signature.size + 1..file.size {
    expect Parcel.read(file[..size]) fails Refusal.cut_short
  }
}

test "the title and the note are measured in characters" {
  expect refusal(Parcel { ..small(), title: "é".repeat(80), note: "😀".repeat(500) }) is none
  expect refusal(Parcel { ..small(), title: "a".repeat(81) }) == Refusal.long_title(81)
  expect refusal(Parcel { ..small(), note: "a".repeat(501) }) == Refusal.long_note(501)
}

fn of_size(rows: Int, columns: Int, cell: Str = "") -> Parcel {
  Parcel {
    ..small(),
    timeline: Timeline([]),
    disguised: [],
    left_out: 0,
    columns: List.filled_by(columns, at => column("c{at}", List.filled(rows, Text(cell)))),
  }
}

test "a story's table has the limits of a pasted one" {
  expect [of_size(5000, 1), of_size(1, 60), of_size(1, 1, "\u{1}".repeat(1_999_998))].all(
    parcel => refusal(parcel) is none
  )
  expect refusal(of_size(5001, 1)) == Refusal.table(:too_many_rows(5001))
  expect refusal(of_size(1, 61)) == Refusal.table(:too_many_columns(61))
  expect refusal(of_size(1, 1, "a".repeat(1_999_999))) == Refusal.table(:too_large)
  expect refusal(of_size(0, 1)) == Refusal.table(:no_rows)
  expect refusal(of_size(1, 0)) == Refusal.no_columns
}

test "clips that don't fit the table are refused" {
  step = each(Step.average("phone"), Step.group(["who", "phone"]), Step.group(["who", "who"]))
  expect refusal(Parcel { ..small(), timeline: Timeline([step]) }) == Refusal.misfit_clips
}

test "a merge may go by any of the table's columns, even one that it matches in, and by no other" {
  refusals = ["who", "pay", "phone"].map(name => {
    step = highest("who", name)
    refusal(Parcel { ..small(), timeline: Timeline([step]) })
  })

  expect refusals == [none, none, Refusal.misfit_clips]
}

test "a file that has been changed by hand is refused if the page couldn't show it" {
  clips = List.filled_by(9, at => "\{\"id\":{at + 2},\"step\":\{\"group\":[]},\"length\":2000},")
  (was, now) = each<(Text, Text)>(
    (`"length":5000`, `"length":1999`),
    (`"length":5000`, `"length":15001`),
    (`"clips":[`, `"clips":[` + clips.join("")),
    (`"id":1`, `"id":0`),
    (`"average"`, `"median"`),
    (`"title":"Pay"`, `"title":" "`),
    (`"left_out":1`, `"left_out":-1`),
    (`"left_out":1`, `"left_out":59`),
    (`"disguised":["who"]`, `"disguised":["phone"]`),
    (`"name":"pay"`, `"name":"who"`),
    (`,"NA"]`, `]`),
  )

  expect Parcel.read(small().file().replace(was, now)) fails Refusal.damaged(_)
}
