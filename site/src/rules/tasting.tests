// A table that's small enough to work out by hand, and the steps that the tests try on it.
import ./sheet { Sheet }
import ./step { Condition, Step }
import ./story { Story }

// Bo's first answer has no score, Ann answered twice, and two people gave no name.
pub const tasting = """
  name,tea,score
  Ann,green,8
  Bo,green,
  Cy,black,3
  Bo,green,2
  Ann,black,6
  ,black,9
  ,green,5
  """

pub const blanks = Step.remove_blanks(["score"])
pub const duplicates = Step.merge_duplicates(["name"], :first)
pub const by_tea = Step.group(["tea"])
pub const average = Step.average("score")

pub const above_six =
  Step.remove_matching(Condition { column: "score", comparison: :above, value: "6" })

pub fn tell(steps: [Step]) -> Story { Story(Sheet.read(tasting), steps) }
