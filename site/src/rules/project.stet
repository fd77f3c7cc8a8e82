// A table and its clips: everything that someone has made, and that Undo goes back through.
import json { Json }
import ./parcel { Parcel }
import ./samples { Sample }
import ./sheet { DecimalMark, Sheet, Unreadable }
import ./suggestions { opening_steps }
import ./timeline { Timeline }

pub type Source = sample(Sample) | pasted(text: Text) | received(Parcel)
pub Source is Json

// A received table brings its own decimal marks.
pub fn Source.sheet(self, mark: DecimalMark) -> Sheet fails Unreadable {
  match self {
    :sample(sample) => Sheet.read(sample.text(), mark: mark)
    :pasted(text) => Sheet.read(text, mark: mark)
    :received(parcel) => Sheet.of(parcel.columns)
  }
}

pub fn Source.title(self) -> Text {
  match self {
    :sample(sample) => sample.title
    :pasted(_) => "Your table"
    :received(parcel) => parcel.title
  }
}

// A pasted table and its clips, which are kept while an example or a story is open.
pub data SetAside { text: Text, mark: DecimalMark = :guess, timeline: Timeline }
pub SetAside is Json

// A story as it was sent, and its clips as they are now.
pub data KeptStory { parcel: Parcel, timeline: Timeline }
pub KeptStory is Json

pub data Project {
  source: Source,
  mark: DecimalMark = :guess,
  timeline: Timeline,
  set_aside: SetAside? = none,
  story_aside: KeptStory? = none,
}

pub Project is Json

pub fn Project.of(sample: Sample) -> Project {
  Project {
    source: :sample(sample),
    mark: :guess,
    timeline: Timeline(sample.steps()),
    set_aside: none,
    story_aside: none,
  }
}

pub fn Project.own_table(self) -> SetAside? {
  if @source is :pasted(text) {
    SetAside { text, mark: @mark, timeline: @timeline }
  } else {
    @set_aside
  }
}

pub fn Project.kept_story(self) -> KeptStory? {
  if @source is :received(parcel) {
    KeptStory { parcel, timeline: @timeline }
  } else {
    @story_aside
  }
}

// The table that was pasted last, with its clips.
pub fn Project.own_work(self) -> Project? {
  claim if result is some(own) {
    own.source is :pasted(_) and own.kept_story() == @kept_story()
  }

  claim result?.own_table() == @own_table()

  if @source is :pasted(_) { return self }
  aside = try @set_aside
  Project {
    source: :pasted(aside.text),
    mark: aside.mark,
    timeline: aside.timeline,
    set_aside: none,
    story_aside: @kept_story(),
  }
}

pub fn Project.with_sample(self, sample: Sample) -> Project {
  claim result.source == :sample(sample) and result.timeline.steps() == sample.steps()
  claim result.mark == :guess

  // Trying an example loses nothing.
  claim result.own_work()?.source == @own_work()?.source
  claim result.own_work()?.mark == @own_work()?.mark
  claim result.own_work()?.timeline == @own_work()?.timeline
  claim result.kept_story() == @kept_story()

  Project { ..Project.of(sample), set_aside: @own_table(), story_aside: @kept_story() }
}

pub fn Project.with_story(self, story: KeptStory) -> Project {
  claim result.source == :received(story.parcel) and result.timeline == story.timeline

  // Opening a story never costs anyone their own table or clips.
  claim result.own_work()?.source == @own_work()?.source
  claim result.own_work()?.mark == @own_work()?.mark
  claim result.own_work()?.timeline == @own_work()?.timeline

  Project {
    source: :received(story.parcel),
    mark: :guess,
    timeline: story.timeline,
    set_aside: @own_table(),
    story_aside: none,
  }
}

pub fn Project.without_story(self) -> Project {
  claim result.kept_story() is none and result.own_table() == @own_table()

  other = if @source is :received(_) { @own_work() else Project.of(:commutes) } else { self }
  Project { ..other, story_aside: none }
}

// Whether a received story's figures may no longer be its sender's. Lengths can't change those.
pub fn Project.has_changed_since_sent(self) -> Bool {
  claim result
    == (@source is :received(parcel)
      and (@timeline.clips.size != parcel.timeline.clips.size
        or any index, clip in @timeline.clips { clip.step != parcel.timeline.clips[index].step }))

  @source is :received(parcel) and @timeline.steps() != parcel.timeline.steps()
}

// The clips are kept when last month's table is replaced, or a column is added or left out.
pub fn Project.with_table(self, text: Str, mark: DecimalMark) -> Project fails Unreadable {
  claim if succeeds { result.source == :pasted(text) and result.mark == mark }
  claim if succeeds { result.kept_story() == @kept_story() }

  // Whatever is open, someone's own clips only give way to others that fit, or if they don't.
  claim if succeeds and Sheet.read(text, mark: mark) returns next {
    if fit(@timeline, @source, @mark, next) {
      result.timeline == @timeline
    } else if @own_table() is some(own) and fit(own.timeline, :pasted(own.text), own.mark, next) {
      result.timeline == own.timeline
    } else {
      result.timeline.steps() == opening_steps(next)
    }
  }

  sheet = Sheet.read(text, mark: mark)
  timeline = if @has_clips_for(sheet) {
    @timeline
  } else if @own_work() is some(own) and own.has_clips_for(sheet) {
    own.timeline
  } else {
    Timeline(opening_steps(sheet))
  }

  Project { source: :pasted(text), mark, timeline, set_aside: none, story_aside: @kept_story() }
}

fn Project.has_clips_for(self, sheet: Sheet) -> Bool fails Unreadable {
  @timeline.can_run_on(sheet.columns)
    and @source.sheet(@mark).columns.any(name => sheet.columns.has(name))
}

// The clips can be used on the new table, and that has something to do with the one they're from.
spec fn fit(clips: Timeline, source: Source, mark: DecimalMark, next: Sheet) -> Bool {
  source.sheet(mark) returns last
    and clips.can_run_on(next.columns)
    and any name in next.columns { last.columns.has(name) }
}

// What a new tab opens, once this tab has gone from `before` to this project. `latest` may have a
// table or a story from another tab, and neither is given up for a change to the other.
pub fn Project.shared_over(self, before: Project, latest: Project) -> Project {
  claim result.source == @source and result.mark == @mark and result.timeline == @timeline
  claim if @source is :received(_)
      and @own_table() == before.own_table()
      and latest.own_table() is not none {
    result.own_table() == latest.own_table()
  }

  claim if @source is not :received(_)
      and @kept_story() == before.kept_story()
      and latest.kept_story() is not none {
    result.kept_story() == latest.kept_story()
  }

  var shared = copy self
  if @source is not :received(_)
      and @kept_story() == before.kept_story()
      and latest.kept_story() is some(story) {
    shared.story_aside = story
  }

  if (@source is :received(_) or (@source is :sample(_) and before.source is :received(_)))
      and @own_table() == before.own_table()
      and latest.own_table() is some(own) {
    shared.set_aside = own
  }

  shared
}

// Saved text may have been changed by hand, so it's only opened if its clips fit its tables.
pub fn read_saved(text: Str) -> Project? {
  project = try json.try_decode<Project>(text)
  if not project.can_open() { return none }
  if project.set_aside is not none and project.own_work()?.can_open() == false { return none }
  if project.story_aside is some(story) and not project.with_story(story).can_open() { return none }
  project
}

fn Project.can_open(self) -> Bool {
  sheet = (if @source is :received(parcel) {
    parcel.sheet()
  } else {
    @source.sheet(@mark)
  }) catch _ {
    return false
  }

  @timeline.can_run_on(sheet.columns)
}
