// A table and its clips: everything that someone has made, and that Undo goes back through.
import json { Json }
import ./samples { Sample }
import ./sheet { Sheet, Unreadable }
import ./suggestions { opening_steps }
import ./timeline { Timeline }

pub type Source = sample(Sample) | pasted(text: Text)
pub Source is Json

pub fn Source.text(self) -> Text {
  match self {
    :sample(sample) => sample.text()
    :pasted(text) => text
  }
}

pub fn Source.title(self) -> Text {
  if self is :sample(sample) { sample.title } else { "Your table" }
}

pub data Project { source: Source, timeline: Timeline }
pub Project is Json

pub fn Project.of(sample: Sample) -> Project {
  Project { source: :sample(sample), timeline: Timeline(sample.steps()) }
}

// The table that was pasted last, with its clips.
pub fn Project.own_work(self) -> Project? {
  if @source is :pasted(_) { self } else { none }
}

pub fn Project.with_sample(self, sample: Sample) -> Project {
  claim result.source == :sample(sample) and result.timeline.steps() == sample.steps()

  // Trying an example loses nothing.
  claim result.own_work() == @own_work()

  Project.of(sample)
}

fn can_run_on(timeline: Timeline, sheet: Sheet) -> Bool {
  timeline.steps().all(step => step.columns().all(name => sheet.columns.has(name)))
}

// A table with the same columns as this one keeps its clips, as when last month's is replaced.
pub fn Project.with_table(self, text: Str) -> Project fails Unreadable {
  claim if succeeds { result.source == :pasted(text) }

  // Clips are only given up if they can't be used, or the new table has nothing to do with the old.
  claim if succeeds and Sheet.read(text) returns next and Sheet.read(@source.text()) returns last {
    result.timeline == @timeline
      or not can_run_on(@timeline, next)
      or every name in next.columns { not last.columns.has(name) }
  }

  sheet = Sheet.read(text)
  is_alike = Sheet.read(@source.text()).columns == sheet.columns
  Project {
    source: :pasted(text),
    timeline: if is_alike { @timeline } else { Timeline(opening_steps(sheet)) },
  }
}

// Saved text may have been changed by hand, so it's only opened if its clips fit its table.
pub fn read_saved(text: Str) -> Project? {
  project = try json.try_decode<Project>(text)
  sheet = Sheet.read(project.source.text()) catch _ { return none }
  if can_run_on(project.timeline, sheet) { project } else { none }
}

test "a new table keeps the clips only if it has the same columns" {
  tea = Project.of(:tea)
  expect tea.with_table("taster,tea,score\nAnn,Green,1").timeline == tea.timeline
  expect tea.with_table("shop,sales\nA,1").timeline.steps().last() == :average("sales")
}

test "a saved project whose clips don't fit its table isn't opened" {
  tea = Project.of(:tea)
  expect read_saved(json.encode(tea)) == tea
  expect read_saved(json.encode(Project { ..tea, source: :sample(:schools) })) is none
  expect read_saved(json.encode(Project { ..tea, source: :pasted("") })) is none
}
