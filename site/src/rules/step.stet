// What a clip does to the rows, apart from how long it takes.
import json { Json }
import unicode
import ./cell { Cell, Notation, read_number }
import ./keeping { Extreme, Keep }

part saved_step

pub table Comparison | words: Str {
  above              | "is above"
  below              | "is below"
  equal              | "is"
  unequal            | "isn't"
}

pub data Condition { column: Text, comparison: Comparison, value: Text }

// An empty list of columns means any column for blanks, the whole row for duplicates, and one group
// of everything for a grouping.
pub type Step =
  | remove_blanks(columns: List<Text>)
  | remove_matching(condition: Condition)
  | merge_duplicates(columns: List<Text>, keep: Keep)
  | group(columns: List<Text>)
  | average(column: Text)

pub table Kind | verb: Str          | summary: Str {
  blanks       | "Remove blanks"    | "Drops rows that lack a value"
  matching     | "Remove rows"      | "Drops outliers, or one kind of row"
  duplicates   | "Merge duplicates" | "Folds repeats into one copy"
  group        | "Group"            | "Sorts the dots into heaps"
  average      | "Average"          | "Turns each heap into a bar"
}

pub fn Step.kind(self) -> Kind {
  match self {
    :remove_blanks(_) => :blanks
    :remove_matching(_) => :matching
    :merge_duplicates(_, _) => :duplicates
    :group(_) => :group
    :average(_) => :average
  }
}

pub fn Step.columns(self) -> List<Text> {
  match self {
    :merge_duplicates(columns, :best(_, column)) if not columns.has(column) => columns + [column]
    :remove_blanks(columns) | :merge_duplicates(columns, _) | :group(columns) => columns
    :remove_matching(condition) => [condition.column]
    :average(column) => [column]
  }
}

// What follows the verb in the step's title.
pub fn Step.detail(self) -> Text {
  match self {
    :remove_blanks([]) => "in any column"
    :remove_blanks(columns) => "in {columns.join(" or ")}"
    :remove_matching(condition) => "where {condition.words()}"
    :merge_duplicates([], keep) => "of whole rows{keeping_words(keep)}"
    :merge_duplicates(columns, keep) => "by {columns.join(" and ")}{keeping_words(keep)}"
    :group([]) => "all together"
    :group(columns) => "by {columns.join(" and ")}"
    :average(column) => column
  }
}

fn keeping_words(keep: Keep) -> Text {
  match keep {
    :first => ""
    :best(extreme, column) => ", keeping the {extreme.name} {column}"
  }
}

pub fn Step.title(self) -> Text { "{@kind().verb} {@detail()}" }

pub fn Condition.words(self) -> Text {
  "{@column} {@comparison.words} {if @wanted().is_empty() { "…" } else { @wanted() }}"
}

// The value is trimmed as a cell is.
fn Condition.wanted(self) -> Text { unicode.trim(@value) }

// The value is read as its column is. Bars are written with a decimal point, so that will do too.
pub fn Condition.number(self, notation: Notation) -> F64? {
  read_number(@wanted(), notation) else read_number(@wanted())
}

// Whether there's enough in the value to compare with. Until there is, nothing matches.
pub fn Condition.is_complete(self, notation: Notation) -> Bool {
  match @comparison {
    :above | :below => @number(notation) is not none
    :equal | :unequal => not @wanted().is_empty()
  }
}

pub fn Condition.matches(self, cell: Cell, notation: Notation) -> Bool {
  // A row is never dropped for a value that it doesn't have.
  claim if result { cell is :filled(_, _) }

  // Type a cell as the value, and that cell is equal to it, and neither above nor below it.
  claim if cell is :filled(spelling, figure)
      and spelling == @wanted()
      and not spelling.is_empty()
      and identical(figure, read_number(spelling, notation)) {
    result == (@comparison == :equal)
  }

  :filled(text, number) = cell else return false
  if not @is_complete(notation) { return false }
  if number is some(left) and @number(notation) is some(right) {
    // A long id has more digits than a number keeps, so it has to be spelled the same too.
    is_same = left == right and (left.abs() < 1e15 or text == @wanted())
    return match @comparison {
      :above => left > right
      :below => left < right
      :equal => is_same
      :unequal => not is_same
    }
  }

  match @comparison {
    :above | :below => false
    :equal => text == @wanted()
    :unequal => text != @wanted()
  }
}
