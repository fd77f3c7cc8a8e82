import ./sheet { Sheet }
import ./story { Story }

test "two thousand records become six bars" {
  story = Story(Sheet.read(Sample.commutes.text()), Sample.commutes.steps())
  expect story.row_count == 2000
  expect story.figures_at(story.ending()).size == 6
}

fn best_school(steps: [Step]) -> Text? {
  story = Story(Sheet.read(Sample.schools.text()), steps)
  story.figures_at(story.ending()).max_by(((_, it)) => it.value.ordered_bits())?.1.label
}

test "the best school depends on whether classes or pupils are averaged" {
  var steps = Sample.schools.steps()
  expect best_school(steps) == "East"
  steps.swap(1, 2)
  expect best_school(steps) == "West"
}
