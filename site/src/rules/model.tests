// Compares stories with a slow, plain model, which has no ledger and just carries lists of rows.
import ./journey { outcomes }
import ./keeping { Extreme }
import ./sheet { Sheet }
import ./step { Condition, Step }
import ./story { Story }

// There are few values, so that rows often match. A 0 is written as a blank.
pub type Value = Int where 0 <= it <= 3
pub data Record { a: Value, b: Value, score: Value }
pub type Column = a | b | score

pub type Choice =
  | blanks(Column)
  | above(Column, Value)
  | duplicates(Column)
  | keeping(Column, Extreme, Column)
  | group(Column)
  | ungroup
  | average

fn Choice.step(self) -> Step {
  match self {
    :blanks(column) => :remove_blanks([column.name])
    :above(column, limit) =>
      :remove_matching(Condition { column: column.name, comparison: :above, value: "{limit}" })
    :duplicates(column) => :merge_duplicates([column.name], :first)
    :keeping(column, extreme, by) => :merge_duplicates([column.name], :best(extreme, by.name))
    :group(column) => :group([column.name])
    :ungroup => :group([])
    :average => :average("score")
  }
}

// In the model a blank is 0 and a mixed cell is -1.
data Item { dot: Size, cells: List<F64>, rows: List<Int>, group: F64 = 0.0 }

data Model {
  items: List<Item>,
  dots_made: Size,
  removed_by: Map<Int, Int> = Map(),
  kept_copy: Map<Int, Size> = Map(),
}

fn Model.drop(edit self, step: Int, is_unwanted: fn(Item) -> Bool) {
  for item in @items.filter(is_unwanted) {
    for row in item.rows { @removed_by[row] = step }
  }

  @items.retain(item => not is_unwanted(item))
}

fn Model.merge(edit self, at: Int) {
  var kept = List<Item>()
  for item in @items {
    same = kept.find_where(other => other.group == item.group and other.cells[at] == item.cells[at])
    if same is some(index) and item.cells[at] > 0.0 {
      kept[index].rows.extend(item.rows)
      for row in item.rows { @kept_copy[row] = kept[index].dot }
    } else {
      kept.push(item)
    }
  }

  @items = kept
}

fn Model.merge_keeping(edit self, at: Int, extreme: Extreme, by: Int) {
  var kept = List<Item>()
  for item in @items {
    copies = @items.filter(
      other => other.rows == item.rows
        or (other.group == item.group
          and other.cells[at] == item.cells[at]
          and item.cells[at] > 0.0)
    )
    values = copies.map(it => it.cells[by]).filter(value => value > 0.0)
    wanted = if extreme == :highest { values.max() } else { values.min() }
    winner = copies.first_where(it => it.cells[by] == wanted) else copies[0]
    if winner.rows == item.rows {
      kept.push(Item { ..item, rows: copies.flat_map(it => it.rows) })
    } else {
      for row in item.rows { @kept_copy[row] = winner.dot }
    }
  }

  @items = kept
}

fn Model.average(edit self) {
  var groups = List<F64>()
  for item in @items {
    if not groups.has(item.group) { groups.push(item.group) }
  }

  // Groups are in order of value, and then come the mixed and the blank.
  groups.sort_with((x, y) => place_of(x) < place_of(y))
  averages = List.filled_by(groups.size, index => {
    group = groups[index]
    members = @items.filter(item => item.group == group)
    mean = (members.sum(item => item.cells[2]) / F64(members.size)).round_to(11)
    cells: List<F64> = [agreed(members, 0), agreed(members, 1), mean]
    Item { dot: @dots_made + index, cells, rows: members.flat_map(item => item.rows), group }
  })

  @dots_made += averages.size
  @items = averages
}

fn place_of(group: F64) -> F64 {
  if group > 0.0 { group } else { 100.0 + group }
}

fn agreed(items: [Item], at: Int) -> F64 {
  if items.all(item => item.cells[at] == items[0].cells[at]) { items[0].cells[at] } else { -1.0 }
}

fn run_model(records: [Record], choices: [Choice]) -> Model {
  var model = Model { items: [], dots_made: records.size }
  for row, it in records {
    model.items.push(Item { dot: row, cells: [F64(it.a), F64(it.b), F64(it.score)], rows: [row] })
  }

  for step, choice in choices {
    match choice {
      :blanks(column) => model.drop(step, item => item.cells[Int(column)] == 0.0)
      :above(column, limit) => model.drop(step, item => item.cells[Int(column)] > F64(limit))
      :duplicates(column) => model.merge(Int(column))
      :keeping(column, extreme, by) => model.merge_keeping(Int(column), extreme, Int(by))
      :group(column) => for edit item in model.items { item.group = item.cells[Int(column)] }
      :ungroup => for edit item in model.items { item.group = 0.0 }
      :average => {
        model.drop(step, item => item.cells[2] == 0.0)
        model.average()
      }
    }
  }

  model
}

fn written(value: Value) -> Text {
  if value == 0 { "" } else { "{value}" }
}

pub fn story_of(records: [Record], choices: [Choice]) -> Story {
  lines = records.map(it => "{written(it.a)},{written(it.b)},{written(it.score)}\n")
  Story(Sheet.read("a,b,score\n{lines.join("")}"), choices.map(choice => choice.step()))
}

test "every row ends where the model puts it" (
  first: Record,
  rest: List<Record>,
  choices: List<Choice>,
) {
  records = [first] + rest
  model = run_model(records, choices)
  story = story_of(records, choices)
  ledger = story.ending().ledger
  for row, step in model.removed_by { expect ledger.fates[row] == :removed(step) }

  dots = ledger.visible_dots()
  expect dots.size == model.items.size
  for index, item in model.items {
    expect item.rows.all(row => ledger.host_of(row) == dots[index])
    expect (story.dots[dots[index]].cells[2].number() else 0.0).is_near(item.cells[2], 1e-9)
  }
}

test "each row's outcome names the copy that the model kept for it last" (
  first: Record,
  rest: List<Record>,
  choices: List<Choice>,
) {
  model = run_model([first] + rest, choices)
  story = story_of([first] + rest, choices)
  for row, outcome in outcomes(story) {
    if model.removed_by.has(row) { continue }
    named = if outcome.end is :duplicate(kept, _) { story.dot_with(kept) } else { none }
    expect named == model.kept_copy.get(row)
    if named is some(dot) {
      expect outcome.words.cut(',').0 == "Merged into {story.dots[dot].name}"
    }
  }
}

test "the copy to keep never changes how many dots a merge leaves" (
  first: Record,
  rest: List<Record>,
  earlier: List<Choice>,
  setting: (Column, Extreme, Column),
) {
  (column, extreme, by) = setting
  left = [Choice.duplicates(column), Choice.keeping(column, extreme, by)].map(last => {
    story_of([first] + rest, earlier.first_items(3) + [last])
      .ending().groups
      .map(it => it.dots.size)
  })

  expect left[0] == left[1]
}
