// A dot keeps one color from start to finish, which is that of the group it's bound for.
import ../rules/grouping { groups_by }
import ../rules/sheet { Sheet }
import ../rules/story { Story }

// The style sheet has this many colors, numbered from 1. Hue 0 is for a dot that has no group.
const hue_count = 8

pub data Hues { of_dot: List<Int>, column: Text = "", legend: List<(Int, Text)> = [] }

pub fn Hues.new(sheet: Sheet, story: Story) -> Hues {
  // The choice doesn't depend on the order of the steps, so a swap never repaints the dots.
  grouped = story.steps.filter_map(step => if step is :group([first, ..]) {
    sheet.position_of(first)
  } else {
    none
  })

  position = grouped.min() else return Hues { of_dot: List.filled(story.dots.size, 0) }

  column = sheet.columns[position].name
  filled = story.stages[0].ledger.visible_dots().filter(row => sheet.rows[row][position] != :blank)
  picked = sheet.rows.map(cells => [cells[position]].list())
  groups = groups_by([column], filled, picked, picked)
  var hue_of_key = Map<Text, Int>(), legend = List<(Int, Text)>()
  for index, group in groups {
    hue = index % hue_count + 1
    hue_of_key[sheet.rows[group.dots[0]][position].key()] = hue

    // A legend would mislead once the colors repeat.
    if groups.size <= hue_count { legend.push((hue, group.label)) }
  }

  Hues {
    of_dot: story.dots.map(dot => hue_of_key.get(dot.cells[position].key()) else 0),
    column,
    legend,
  }
}
