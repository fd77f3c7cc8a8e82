import random
import ./comparison { Difference }
import ./decimal_mark { DecimalMark }
import ./keeping { Extreme }
import ./privacy { privacy_of }
import ./step { Comparison, Condition, Step }
import ./story { Story }

pub fn codes(cells: Str) -> List<Text> {
  sent_columns(Sheet.read("a;b\n{cells.replace(" ", ";\n")};"), [:disguise, :leave_out])[0].cells
}

test "a column's codes are equally long, and its blanks don't count" {
  expect codes("1 2 3 4 5 6 7 8 9 ").first() == "#1"
  expect codes("12 11 10 9 8 7 6 5 4 3 2 1")
    == ["#12", "#11", "#10", "#09", "#08", "#07", "#06", "#05", "#04", "#03", "#02", "#01"]
}

test "a story with no title has the usual one" {
  expect Cover { title: " ", note: " a\n b\n" }.trimmed()
    == Cover { title: "Shared story", note: "a\n b" }
}

test "a story that's sent on still says what was hidden the first time" {
  sheet = Sheet.read("a,b,c,d,e\n1,2,3,4,5")
  first = pack(sheet, Timeline([]), [:disguise, :disguise, :keep, :keep, :leave_out], Cover {})
  choices: List<Privacy> = [:keep, :leave_out, :disguise, :keep]
  second = pack(first.sheet(), first.timeline, choices, Cover {}, received: first)
  expect second.disguised == ["a", "c"] and second.left_out == 2
  expect not second.file().contains(`"b"`)
}

// These sort differently as text and as numbers, and some depend on the rest of the table.
const spellings: List<Text> = [
  "", "NA", "2", "10", "007", "7", "1,250", "2,5", "2.5", "b", "B", "a", "#1", "(blank)", "-3",
  "b 2", "NaT", "<NA>", "1.5e3", "é", "É (EU)",
]

type Name = p | q | r | v

type Pick =
  | blanks(Name?)
  | matching(Name, Comparison, u8)
  | duplicates(Name?)
  | keeping(Name?, Extreme, Name)
  | group(Name?)
  | group_twice
  | average

fn spelling(pick: u8) -> Text { spellings[Int(pick) % spellings.size] }

fn names(column: Name?) -> List<Text> {
  if column is some(it) { [it.name] } else { [] }
}

fn Pick.step(self) -> Step {
  match self {
    :blanks(column) => :remove_blanks(names(column))
    :matching(column, comparison, value) =>
      :remove_matching(Condition { column: column.name, comparison, value: spelling(value) })
    :duplicates(column) => :merge_duplicates(names(column), :first)
    :keeping(column, extreme, by) => :merge_duplicates(names(column), :best(extreme, by.name))
    :group(column) => :group(names(column))
    :group_twice => :group(["q", "p"])
    :average => :average("v")
  }
}

fn orders_of(steps: [Step]) -> List<List<Step>> {
  if steps.is_empty() { return [[]] }
  var orders = List<List<Step>>()
  for at, first in steps {
    for rest in orders_of(steps[..at].list() + steps[at + 1..]) { orders.push([first] + rest) }
  }

  orders
}

// All that a story shows, apart from its names.
fn expect_alike(mine: Story, theirs: Story) {
  for index, stage in mine.stages {
    expect theirs.stages[index].ledger == stage.ledger
    expect theirs.stages[index].groups.map(it => it.dots) == stage.groups.map(it => it.dots)
  }

  expect theirs.dots.map(dot => dot.figure.map(it => (it.value, it.count)))
    == mine.dots.map(dot => dot.figure.map(it => (it.value, it.count)))
}

test "in every order of its clips, a story that's opened ends as the sender's does" (
  seed: u32,
  picks: (Pick, Pick, Pick),
  wanted: (Privacy?, Privacy?, Privacy?),
  mark: DecimalMark,
) {
  var rng = random.new(Int(seed))
  lines = List.filled_by(1 + rng.below(24), _ => {
    List
      .filled_by(4, column => spellings[rng.below(if column == 1 { 4 } else { spellings.size })])
      .join(";")
  })

  sheet = Sheet.read("p;q;r;v\n{lines.join("\n")}", mark: mark)
  steps = [picks.0, picks.1, picks.2, Pick.average].map(pick => pick.step())
  wishes = [wanted.0, wanted.1, wanted.2, none]
  choices = List.filled_by(4, at => privacy_of(steps, sheet.columns[at].name, wishes[at]))
  opened = Parcel.read(pack(sheet, Timeline(steps), choices, Cover {}).file())
  expect opened.timeline.steps() == steps

  received = opened.sheet()
  (my_first, their_first) = (Story(sheet, steps), Story(received, steps))
  for order in orders_of(steps) {
    (mine, theirs) = (Story(sheet, order), Story(received, order))
    expect_alike(mine, theirs)
    expect Difference.between(their_first, theirs).rows == Difference.between(my_first, mine).rows
  }
}

test "which of two averages a merge keeps doesn't depend on a disguise, with many codes" {
  lines = List.filled_by(12, row => "{(row + 1) * 5 % 13 + 1},T,{row}")
  sheet = Sheet.read("p,team,v\n{lines.join("\n")}")
  steps: List<Step> = [
    :group(["p"]),
    :average("v"),
    :group(["team"]),
    :merge_duplicates(["team"], :first),
  ]
  received = pack(sheet, Timeline(steps), [:disguise, :disguise, :keep], Cover {}).sheet()
  for order in orders_of(steps) { expect_alike(Story(sheet, order), Story(received, order)) }
}

test "the file is the same whatever is in a left-out column, or however a disguised one is spelled" (
  first: (u8, u8, u8),
  rest: List<(u8, u8, u8)>,
) {
  rows = [first] + rest.first_items(30)
  plain = rows.map(((who, _, pay)) => "a{who.zero_pad(3)};;{pay}")
  secret = rows.map(((who, phone, pay)) => "KX{who.zero_pad(3)}Z;{spelling(phone)};{pay}")
  files = [("x", plain), ("phone", secret)].map(((name, lines)) => {
    sheet = Sheet.read("who;{name};pay\n{lines.join("\n")}", mark: :comma)
    pack(sheet, Timeline([:average("pay")]), [:disguise, :leave_out, :keep], Cover {}).file()
  })

  expect files[0] == files[1]
}
