import ./keeping { Keep }
import ./tasting { above_six, average, blanks, by_tea, duplicates }

fn starts(steps: [Step]) -> List<Privacy> {
  ["name", "phone", "tea", "score"].map(column => privacy_of(steps, column, none))
}

test "a column starts as private as the clips allow, unless it's grouped" {
  expect starts([blanks, duplicates, by_tea, average]) == [:disguise, :leave_out, :keep, :keep]
  expect starts([blanks]) == [:leave_out, :leave_out, :leave_out, :disguise]
  expect starts([above_six]) == [:leave_out, :leave_out, :leave_out, :keep]
  expect starts([]) == [:leave_out, :leave_out, :leave_out, :leave_out]
}

test "a clip that looks at any column or at whole rows uses them all, and one group uses none" {
  step = each(Step.remove_blanks([]), Step.merge_duplicates([], :first))
  expect starts([step, average]) == [:disguise, :disguise, :disguise, :keep]
  expect starts([:group([])]) == starts([])
}

// Codes are words, so 5 would no longer tie with 5.0, nor a number beat a word.
test "the column that decides which copy is kept can only be kept" {
  keep = Keep.best(:lowest, "score")
  expect starts([:merge_duplicates(["name"], keep)]) == [:disguise, :leave_out, :leave_out, :keep]
  expect starts([:merge_duplicates(["score"], keep)]) == [:leave_out, :leave_out, :leave_out, :keep]
  expect starts([:merge_duplicates([], keep)]) == [:disguise, :disguise, :disguise, :keep]
}

test "each choice is ruled out by the first clip that can't do with it" {
  steps = [blanks, duplicates, by_tea, average]
  expect Privacy.all.map(it => obstacle(steps, "score", it)) == [none, average, blanks]
  expect Privacy.all.map(it => obstacle(steps, "tea", it)) == [none, none, by_tea]
}

test "a choice stands for as long as it's allowed" {
  expect privacy_of([by_tea], "tea", Privacy.disguise) == :disguise
  expect privacy_of([duplicates], "name", Privacy.keep) == :keep
  expect privacy_of([duplicates], "name", Privacy.leave_out) == :disguise
  expect privacy_of([average], "score", Privacy.disguise) == :keep
}
