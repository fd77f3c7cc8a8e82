// A table and its clips: everything that someone has made, and that Undo goes back through.
import json { Json }
import ./samples { Sample }
import ./sheet { DecimalMark, Sheet, Unreadable }
import ./suggestions { opening_steps }
import ./timeline { Timeline }

pub type Source = sample(Sample) | pasted(text: Text)
pub Source is Json

pub fn Source.text(self) -> Text {
  match self {
    :sample(sample) => sample.text()
    :pasted(text) => text
  }
}

pub fn Source.title(self) -> Text {
  if self is :sample(sample) { sample.title } else { "Your table" }
}

// A pasted table and its clips, which are kept while an example is open.
pub data SetAside { text: Text, mark: DecimalMark = :guess, timeline: Timeline }
pub SetAside is Json

pub data Project {
  source: Source,
  mark: DecimalMark = :guess,
  timeline: Timeline,
  set_aside: SetAside? = none,
}

pub Project is Json

pub fn Project.of(sample: Sample) -> Project {
  Project {
    source: :sample(sample),
    mark: :guess,
    timeline: Timeline(sample.steps()),
    set_aside: none,
  }
}

// The table that was pasted last, with its clips.
pub fn Project.own_work(self) -> Project? {
  if @source is :pasted(_) { return self }
  aside = try @set_aside
  Project {
    source: :pasted(aside.text),
    mark: aside.mark,
    timeline: aside.timeline,
    set_aside: none,
  }
}

pub fn Project.with_sample(self, sample: Sample) -> Project {
  claim result.source == :sample(sample) and result.timeline.steps() == sample.steps()
  claim result.mark == :guess

  // Trying an example loses nothing.
  claim result.own_work()?.source == @own_work()?.source
  claim result.own_work()?.mark == @own_work()?.mark
  claim result.own_work()?.timeline == @own_work()?.timeline

  set_aside = if @source is :pasted(text) {
    some(SetAside { text, mark: @mark, timeline: @timeline })
  } else {
    @set_aside
  }

  Project { ..Project.of(sample), set_aside }
}

// The clips are kept when last month's table is replaced, or a column is added or left out.
pub fn Project.with_table(self, text: Str, mark: DecimalMark) -> Project fails Unreadable {
  claim if succeeds { result.source == :pasted(text) and result.mark == mark }

  // Clips are only given up if they can't be used, or the new table has nothing to do with the old.
  claim if succeeds
      and Sheet.read(text, mark: mark) returns next
      and Sheet.read(@source.text(), mark: @mark) returns last {
    result.timeline == @timeline
      or not @timeline.can_run_on(next.columns)
      or every name in next.columns { not last.columns.has(name) }
  }

  sheet = Sheet.read(text, mark: mark)
  columns = Sheet.read(@source.text(), mark: @mark).columns
  is_alike = @timeline.can_run_on(sheet.columns) and sheet.columns.any(name => columns.has(name))
  Project {
    source: :pasted(text),
    mark,
    timeline: if is_alike { @timeline } else { Timeline(opening_steps(sheet)) },
    set_aside: none,
  }
}

// Saved text may have been changed by hand, so it's only opened if its clips fit its tables.
pub fn read_saved(text: Str) -> Project? {
  project = try json.try_decode<Project>(text)
  if not project.can_open() { return none }
  if project.set_aside is not none and project.own_work()?.can_open() == false { return none }
  project
}

fn Project.can_open(self) -> Bool {
  sheet = Sheet.read(@source.text(), mark: @mark) catch _ { return false }
  @timeline.can_run_on(sheet.columns)
}

test "a new table keeps the clips only if it has their columns" {
  tea = Project.of(:tea)
  expect tea.with_table("taster,tea,score\nAnn,Green,1", :guess).timeline == tea.timeline
  expect tea.with_table("score,cup,tea,taster\n1,2,Green,Ann", :guess).timeline == tea.timeline
  expect tea.with_table("taster,tea,price\nAnn,Green,1", :guess).timeline.steps().last()
    == :average("price")
  expect tea.with_table("shop,sales\nA,1", :guess).timeline.steps().last() == :average("sales")
}

test "a saved project whose clips don't fit its table isn't opened" {
  tea = Project.of(:tea)
  expect read_saved(json.encode(tea)) == tea
  expect read_saved(json.encode(Project { ..tea, source: :sample(:schools) })) is none
  expect read_saved(json.encode(Project { ..tea, source: :pasted("") })) is none

  set_aside = SetAside { text: "a\n1", timeline: tea.timeline }
  expect read_saved(json.encode(Project { ..tea, set_aside })) is none
}
