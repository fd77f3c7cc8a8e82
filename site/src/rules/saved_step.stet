// How a step is written in saved work and in a story's file. People have both, so this can't
// change.
part of step

// A merge was saved as just its columns before it had a choice of copy, and at First it still is.
type SavedStep =
  | remove_blanks(columns: List<Text>)
  | remove_matching(condition: Condition)
  | merge_duplicates(columns: List<Text>)
  | merge_keeping(columns: List<Text>, keep: SavedKeep)
  | group(columns: List<Text>)
  | average(column: Text)

data SavedKeep { extreme: Extreme, column: Text }

pub Comparison is Json
pub Condition is Json
pub SavedKeep is Json
pub SavedStep is Json

pub Step is StandIn {
  is_lossless = true

  fn stand_in(self) -> SavedStep {
    match self {
      :remove_blanks(columns) => :remove_blanks(columns)
      :remove_matching(condition) => :remove_matching(condition)
      :merge_duplicates(columns, :first) => :merge_duplicates(columns)
      :merge_duplicates(columns, :best(extreme, column)) =>
        :merge_keeping(columns, SavedKeep { extreme, column })
      :group(columns) => :group(columns)
      :average(column) => :average(column)
    }
  }

  fn from_stand_in(take saved: SavedStep) -> Step? {
    match take saved {
      :remove_blanks(columns) => :remove_blanks(columns)
      :remove_matching(condition) => :remove_matching(condition)
      :merge_duplicates(columns) => :merge_duplicates(columns, :first)
      :merge_keeping(columns, keep) => :merge_duplicates(columns, :best(keep.extreme, keep.column))
      :group(columns) => :group(columns)
      :average(column) => :average(column)
    }
  }
}
