import ./model { Choice, Column, Record, story_of }
import ./sheet { Sheet }
import ./step { Step }
import ./tasting { above_six, average, blanks, by_tea, duplicates, tell }

fn values(pairs: [FigurePair]) -> List<(Text, F64?, F64?)> {
  pairs.map(pair => (pair.label, pair.before?.value, pair.after?.value))
}

test "merging before blanks are removed changes one row, and one figure" {
  before = tell([blanks, duplicates, by_tea, average])
  after = tell([duplicates, blanks, by_tea, average])
  expect shifts(outcomes(before), outcomes(after))
    == [Shift { from: "Counted", to: "Removed by “Remove blanks in score”", rows: [3] }]
  pairs = pair_figures(before, after)
  expect values(pairs) == [("black", 6.0, 6.0), ("green", 5.0, 6.5)]
  expect pairs.map(pair => pair.has_changed()) == [false, true]
}

test "some swaps change nothing" {
  (before, after) = (tell([blanks, by_tea, average]), tell([by_tea, blanks, average]))
  expect changed_rows(outcomes(before), outcomes(after)).is_empty()
  expect not pair_figures(before, after).any(pair => pair.has_changed())
}

test "a bar that has gone is still listed" {
  before = tell([duplicates, by_tea, above_six, average])
  after = tell([duplicates, by_tea, average, above_six])
  expect values(pair_figures(before, after)) == [("black", 3.0, 6.0), ("green", 5.0, none)]
}

// What happens when the clip at `first` is swapped with the next.
fn swapping(table: Str, steps: [Step], first: Size) -> Difference {
  var swapped = steps.list()
  swapped.swap(first, first + 1)
  Difference.between(Story(Sheet.read(table), steps), Story(Sheet.read(table), swapped))
}

const habits = "smokes,drinks,v\nyes,yes,1\nyes,no,3\nno,no,8"

test "a row has changed if it's in another bar, even one that has the same name" {
  difference = swapping(habits, [:group(["smokes"]), :group(["drinks"]), :average("v")], 0)
  expect values(difference.figures) == [
    ("smokes: no", none, 8.0), ("smokes: yes", none, 2.0), ("drinks: no", 5.5, none),
    ("drinks: yes", 1.0, none),
  ]
  expect difference.figures.all(pair => pair.has_changed())
  expect difference.rows == [0, 1, 2]
  expect difference.before.map(it => it.words) == [
    "Counted in Average v for yes (v, by drinks)",
    "Counted in Average v for no",
    "Counted in Average v for no (v, by drinks)",
  ]
}

test "a row has changed if it's in another group, even one that has the same name" {
  difference = swapping(habits, [:group(["smokes"]), :group(["drinks"])], 0)
  expect difference.rows == [0, 1, 2]
  expect difference.before[0].words == "Visible, in yes (by drinks)"
}

test "a row has changed if another step removes it, even one that has the same title" {
  steps: List<Step> = [:remove_blanks(["a", "b"]), :remove_blanks(["a or b"])]
  expect swapping("a,b,a or b\n,,\n1,1,1", steps, 0).rows == [0]
}

test "swapping two clips that are alike changes no row" {
  expect swapping("a,b\n,1\n1,1", [:remove_blanks(["a"]), :remove_blanks(["a"])], 0).rows.is_empty()
}

test "any swap puts each changed row under one heading, and lists the rows of each bar that's new" (
  first: Record,
  rest: List<Record>,
  earlier: List<Choice>,
  one: Choice,
  other: Choice,
  later: List<Choice>,
) {
  (start, end) = (earlier.first_items(2).list(), later.first_items(2).list())
  before = story_of([first] + rest, start + [one, other] + end)
  after = story_of([first] + rest, start + [other, one] + end)
  difference = Difference.between(before, after)
  expect difference.shifts.flat_map(shift => shift.rows).sorted() == difference.rows

  now = outcomes(after)
  for shift in difference.shifts {
    expect shift.rows.all(row => difference.before[row].heading() == shift.from)
    expect shift.rows.all(row => now[row].heading() == shift.to)
  }

  for row in 0..after.row_count {
    // Someone who reads the list can see what changed, and nothing that's left off it reads
    // differently.
    expect difference.rows.has(row) == (difference.before[row].words != now[row].words)
    host = after.ending().ledger.host_of(row) else continue
    is_new =
      difference.figures.any(pair => pair.before is none and pair.after == after.dots[host].figure)
    if is_new { expect difference.rows.has(row) }
  }
}

test "every kind of change is listed, with the commonest first" {
  table = "a,b,c\n,,1\n1,1,1\n1,2,1\n1,,1\n1,,2\n2,,1\n2,1,1\n2,2,1\n2,3,1\n2,3,1"
  difference = swapping(table, [:remove_blanks(["b"]), :merge_duplicates(["a"], :first)], 0)
  expect difference.shifts.map(it => (it.from, it.to, it.rows)) == [
    ("Merged as a duplicate", "Removed by “Remove blanks in b”", [7, 8, 9]),
    ("Removed by “Remove blanks in b”", "Merged as a duplicate", [3, 4]),
    ("Visible", "Removed by “Remove blanks in b”", [6]),
  ]
}

fn changed_figures(table: Str, steps: [Step], first: Size) -> Int {
  swapping(table, steps, first).figures.count(pair => pair.has_changed())
}

test "a figure that's only rounded differently hasn't changed" {
  // Either way it's 12/9, from three groups of three.
  grid = "a,b,v\nx,p,1\nx,q,1\nx,r,0\ny,p,1\ny,q,2\ny,r,2\nz,p,2\nz,q,1\nz,r,2"
  steps: List<Step> = [:group(["a"]), :group(["b"]), :average("v"), :group([]), :average("v")]
  expect changed_figures(grid, steps, 0) == 0

  // It's 10/3, with or without the last three rows.
  late = "id,ok,v\n1,y,3\n2,y,3\n3,y,4\n4,,0\n5,,0\n6,,0\n4,y,10\n5,y,0\n6,y,0"
  expect changed_figures(
    late,
    [:remove_blanks(["ok"]), :merge_duplicates(["id"], :first), :average("v")],
    0,
  ) == 0
}

data Mark { a: Int, b: Int, v: Int }

// The mean of three groups' means, times 180, which is whole while no group has over six rows.
fn exact_mean(marks: [Mark], group_of: fn(Mark) -> Int) -> Int {
  [0, 1, 2].sum(group => {
    members = marks.filter(mark => group_of(mark) == group)
    members.sum(mark => mark.v) * 60 / members.size
  })
}

test "a figure is marked as changed just if its exact value has changed" (
  values: List<i16>,
  extra: List<(u8, u8, i16)>,
) {
  // With no extra rows, it makes no difference which way the grid is averaged.
  grid = List.filled_by(9, at => Mark { a: at / 3, b: at % 3, v: Int(values.get(at) else 0) })
  marks = grid + extra.first_items(each(0, 3))
    .map(((a, b, v)) => Mark { a: Int(a) % 3, b: Int(b) % 3, v: Int(v) })
  table = "a,b,v\n{marks.map(it => "{it.a},{it.b},{it.v}").join("\n")}"
  steps: List<Step> = [:group(["a"]), :group(["b"]), :average("v"), :group([]), :average("v")]
  has_changed = exact_mean(marks, it => it.a) != exact_mean(marks, it => it.b)
  expect changed_figures(table, steps, 0) == Int(has_changed)
}

test "groups by the same columns are the same, in whichever order those were chosen" {
  steps: List<Step> = [:group(["smokes", "drinks"]), :group(["drinks", "smokes"]), :average("v")]
  difference = swapping(habits, steps, 0)
  expect difference.rows.is_empty()
  expect values(difference.figures)
    == [("no · no", 8.0, 8.0), ("yes · no", 3.0, 3.0), ("yes · yes", 1.0, 1.0)]
}

test "a line says its column just if a bar of the other grouping has the same name" (
  first: Record,
  rest: List<Record>,
  one: Column,
  other: Column,
) {
  before = story_of([first] + rest, [:group(one), :group(other), :average])
  after = story_of([first] + rest, [:group(other), :group(one), :average])
  pairs = Difference.between(before, after).figures
  names = pairs.filter_map(pair => pair.after?.label else pair.before?.label)
  for line, pair in pairs {
    name = names[line]
    column = if pair.after is none { other } else { one }
    expect pair.label
      == if names.count(it => it == name) > 1 { "{column.name}: {name}" } else { name }
  }
}

fn labels(table: Str, steps: [Step], first: Size) -> List<Text> {
  swapping(table, steps, first).figures.map(pair => pair.label)
}

test "a line's columns are those that made its bar, in the order of its name's parts" {
  table = "a,b,c,v\nx,y,x,1\nz,y,w,2"
  expect labels(table, [:group(["c", "b"]), :group(["a", "b"]), :average("v"), :group(["a"])], 0)
    == ["c · b: x · y", "w · y", "a · b: x · y", "z · y"]
  expect labels("g,v\nall rows,1", [:group(["g"]), :average("v")], 0) == ["all rows", "g: all rows"]
}

test "lines that differ in the column that was averaged say which it was" {
  expect labels("g,a,b\nx,1,2", [:group(["g"]), :average("a"), :average("b")], 1)
    == ["Average a for x", "Average b for x"]
}

// Each dot that's on show at the end, with the key of its group.
fn last_picture(story: Story) -> Set<(Identity, GroupKey)> {
  Set.of(
    story.ending().groups
      .flat_map(group => group.dots.map(dot => (story.identity_of(dot), group.key)))
  )
}

test "a swap that lists no row or figure says that bars moved just if the last picture differs" (
  first: Record,
  rest: List<Record>,
  column: Column,
  one: Choice,
  other: Choice,
) {
  before = story_of([first] + rest, [:group(column), :average, one, other])
  after = story_of([first] + rest, [:group(column), :average, other, one])
  difference = Difference.between(before, after)
  if not difference.rows.is_empty() or difference.figures.any(pair => pair.has_changed()) { return }
  expect difference.has_regrouped_bars == (last_picture(before) != last_picture(after))
}
