// The tables that come with the page. They're made up, and are the same every time.
import json { Json }
import random
import ./step { Condition, Step }

pub table Sample | title: Str {
  commutes       | "Commute survey"
  tea            | "Tea tasting"
  schools        | "Averages of averages"
}

pub Sample is Json

pub fn Sample.text(self) -> Text {
  match self {
    :commutes => commute_survey()
    :tea => tea_tasting
    :schools => school_marks()
  }
}

pub fn Sample.steps(self) -> List<Step> {
  match self {
    :commutes => [
      :remove_blanks(["minutes"]),
      :merge_duplicates(["person"], :first),
      :group(["travel"]),
      :remove_matching(Condition { column: "minutes", comparison: :above, value: "120" }),
      :average("minutes"),
    ]
    :tea => [
      :remove_blanks(["score"]),
      :merge_duplicates(["taster"], :first),
      :group(["tea"]),
      :average("score"),
    ]
    :schools => [
      :group(["school", "class"]),
      :average("mark"),
      :group(["school"]),
      :average("mark"),
    ]
  }
}

const tea_tasting = """
  taster,tea,score
  Ann,Green,8
  Bo,Green,
  Cy,Black,3
  Dee,Oolong,9
  Bo,Green,2
  Eli,Black,6
  Ann,Black,7
  Fay,Oolong,
  Gus,Green,5
  Hal,Black,9
  Dee,Oolong,9
  Ivy,Oolong,6
  """

table Travel | label: Str | share: F64 | minutes: F64 {
  bike       | "Bike"     | 15.0       | 21.0
  bus        | "Bus"      | 21.0       | 37.0
  car        | "Car"      | 24.0       | 29.0
  ferry      | "Ferry"    | 9.0        | 54.0
  train      | "Train"    | 18.0       | 45.0
  walk       | "Walk"     | 13.0       | 15.0
}

const districts: List<Text> = ["Harbor", "Hill", "Old Town", "Riverside"]

// Some people leave the minutes blank and send the form again, and those tend to be the ones with
// long journeys. That's why it matters whether blanks or duplicates go first.
fn commute_survey() -> Text {
  var rng = random.new(7)
  var lines = List<Text>(), repeats = List<Text>()
  while lines.size + repeats.size < 2000 {
    travel = Travel.all[rng.weighted(Travel.all.map(it => it.share)) else 0]
    luck = rng.float() + rng.float() + rng.float()
    minutes = (travel.minutes * (0.25 + luck / 2.0)).to_int_clamped()
    start = "P{(lines.size + 1).zero_pad(4)},{districts[rng.below(districts.size)]},{travel.label}"
    is_blank = rng.chance(if luck > 1.8 { 0.3 } else { 0.06 })
    answer = if rng.chance(0.02) { 999 } else { minutes }
    lines.push(if is_blank { "{start}," } else { "{start},{answer}" })
    if rng.chance(if is_blank { 0.7 } else { 0.1 }) { repeats.push("{start},{answer}") }
  }

  for line in repeats { insert_after_original(edit lines, line, edit rng) }
  "person,district,travel,minutes\n{lines[..2000].join("\n")}"
}

fn insert_after_original(edit lines: List<Text>, line: Text, edit rng: random.Rng) {
  (person, _) = line.cut(',')
  original =
    lines.find_where(other => other.starts_with(person)) else panic("a repeat has an original")
  lines.insert(min(original + 1 + rng.below(260), lines.size), line)
}

// Each class has its school, its name, its size and its usual mark.
const classes: List<(Text, Text, Int, Int)> = [
  ("East", "1", 90, 58), ("East", "2", 24, 72), ("East", "3", 10, 88),
  ("North", "1", 40, 66), ("North", "2", 42, 68), ("North", "3", 38, 70),
  ("West", "1", 12, 48), ("West", "2", 28, 64), ("West", "3", 76, 79),
]

// East's small classes do well, so it comes first by class and last by pupil.
fn school_marks() -> Text {
  var rng = random.new(3)
  var lines = List<Text>()
  for (school, class, size, mark) in classes {
    for _ in 0..size {
      lines.push("{school},{class},{mark + rng.between(-6, 6) + rng.between(-6, 6)}")
    }
  }

  rng.shuffle(edit lines)
  "school,class,mark\n{lines.join("\n")}"
}
