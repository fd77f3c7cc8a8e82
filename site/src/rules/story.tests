import ./step { Comparison, Condition }
import ./tasting { above_six, average, blanks, by_tea, duplicates, tell }

fn figures(steps: [Step]) -> List<Text> {
  story = tell(steps)
  story.figures_at(story.ending())
    .map(((_, it)) => "{it.label} {it.value.to_fixed(2)} of {it.count}")
}

test "the usual order keeps Bo's second answer" {
  expect figures([blanks, duplicates, by_tea, average]) == ["black 6.00 of 2", "green 5.00 of 3"]
}

test "merging first loses Bo altogether" {
  steps = [duplicates, blanks, by_tea, average]
  expect figures(steps) == ["black 6.00 of 2", "green 6.50 of 2"]
  fates = tell(steps).ending().ledger.fates
  expect fates[1] == :removed(1) and fates[3] == :removed(1)
}

test "after grouping, duplicates are only merged within a group" {
  expect figures([blanks, by_tea, duplicates, average]) == ["black 6.00 of 3", "green 5.00 of 3"]
}

test "an average removes the rows that have no number" {
  expect figures([average]) == ["all rows 5.50 of 6"]
  expect tell([average]).ending().ledger.fates[1] == :removed(0)
  expect figures([:average("tea")]).is_empty()
}

test "a condition drops rows before the average, and whole bars after it" {
  expect figures([above_six, by_tea, average]) == ["black 4.50 of 2", "green 3.50 of 2"]
  expect figures([duplicates, by_tea, average, above_six]) == ["black 6.00 of 2"]
}

test "averages can be averaged" {
  steps = [blanks, duplicates, by_tea, average, Step.group([]), average]
  expect figures(steps) == ["all rows 5.50 of 2"]
  expect tell(steps).dots[7..].map(dot => dot.name)
    == ["Average score for black", "Average score for green", "Average of averages for all rows"]
}

test "an average whose rows disagree is neither blank nor a duplicate" {
  steps = [by_tea, average, Step.group([]), Step.remove_blanks([]), duplicates]
  expect figures(steps).size == 2
}

test "whole rows are duplicates even if they have blanks" {
  story = Story(Sheet.read("a,b\n1,\n1,\n01,"), [:merge_duplicates([], :first)])
  expect story.ending().ledger.fates == [:visible, :merged(0), :visible]
}

test "no two dots have the same name, however often they're averaged" {
  names = tell([by_tea, average, average, average]).dots.map(dot => dot.name)
  expect Set.of(names).size == names.size
}

fn average_names(table: Str, steps: [Step]) -> List<Text> {
  story = Story(Sheet.read(table), steps)
  story.dots[story.row_count..].map(dot => dot.name)
}

test "averages that would read alike are told apart" {
  expect average_names("g,v\n(blank),1\n,3\n(blank),5\n,9", [:group(["g"]), :average("v")])
    == ["Average v for “(blank)”", "Average v for (blank)"]
  expect average_names("g,h,v\na · b,c,1\na,b · c,3", [:group(["g", "h"]), :average("v")])
    == ["Average v for a · b · c", "Average v for a · b · c 2"]
  expect average_names("of averages\n1", [:average("of averages"), :average("of averages")])
    == ["Average of averages for all rows", "Average of averages for all rows 2"]
}

test "averages are duplicates only if they agree in every digit" {
  table = "g,v\na,0.31\nb,0.32\nc,0.3\nc,0.32"
  story = Story(Sheet.read(table), [
    :group(["g"]),
    :average("v"),
    :group([]),
    :merge_duplicates(["v"], :first),
  ])
  expect story.ending().ledger.fates[4..] == [:visible, :visible, :merged(4)]
}

fn left_by(table: Str, comparison: Comparison, value: Str) -> List<Size> {
  condition = Condition { column: "v", comparison, value }
  Story(Sheet.read(table), [:remove_matching(condition)]).ending().ledger.visible_dots()
}

test "a condition's number is read as its column's are" {
  table = "g;v\na;1,250\nb;2,5\nc;1.000"
  expect left_by(table, :unequal, "1,250") == [0]
  expect left_by(table, :above, "1.000") == [0, 1, 2]
  expect left_by(table, :above, "2,4") == [0] and left_by(table, :above, "2.4") == [0]
}

test "a no-break space after a condition's value counts for no more than one after a cell" {
  expect left_by("v\nBus\u{a0}\nCar", :unequal, "Bus\u{a0}") == [0]
}

const spellings: List<Text> = [
  "7", "-7", "1,250", "1.250", "2,5", "2.5", "1.000,5", "1,000.5", "$3", "35%", "Bus", " Bus\u{a0}",
  "\u{2003}8", "12345678901234567890", "12345678901234567891",
]

test "whatever a column holds, a cell is its own text, and is neither above nor below it" (
  first: u8,
  rest: List<u8>,
) {
  texts = ([first] + rest.first_items(6)).map(pick => spellings[Int(pick) % spellings.size])
  mark = each("\t", ";")
  table = "g{mark}v\n{texts.map(text => "a{mark}{text}").join("\n")}"
  numbers = Sheet.read(table).rows.map(cells => cells[1].number())
  for row, text in texts {
    expect not left_by(table, :equal, text).has(row) and left_by(table, :unequal, text).has(row)

    limit = numbers[row] else continue
    for other, number in numbers {
      expect left_by(table, :above, text).has(other) == not (number is some(it) and it > limit)
      expect left_by(table, :below, text).has(other) == not (number is some(it) and it < limit)
    }
  }
}
