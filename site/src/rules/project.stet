// Everything that someone has made, and that Undo goes back through.
import json { Json }
import ./decimal_mark { DecimalMark }
import ./parcel { Parcel, Refusal }
import ./samples { Sample }
import ./sheet { Sheet }
import ./suggestions { opening_steps }
import ./timeline { Timeline }
import ./unreadable { Unreadable }

part saved_project

pub type Source = sample(Sample) | pasted(text: Text) | received(Parcel)

// A parcel brings its own decimal marks. It's checked as its file was, since it may have been saved
// and changed by hand since then.
pub fn Source.sheet(self, mark: DecimalMark) -> Sheet fails Unreadable | Refusal {
  match self {
    :sample(sample) => Sheet.read(sample.text(), mark: mark)
    :pasted(text) => Sheet.read(text, mark: mark)
    :received(parcel) => parcel.sheet()
  }
}

pub fn Source.title(self) -> Text {
  match self {
    :sample(sample) => sample.title
    :pasted(_) => "Your table"
    :received(parcel) => parcel.title
  }
}

// A table, and its clips as they are now. A parcel also has its clips as they were sent.
pub data Work { source: Source, mark: DecimalMark = :guess, timeline: Timeline }

pub fn Work.of_sample(sample: Sample) -> Work {
  claim result.source == :sample(sample) and result.timeline.steps() == sample.steps()
  claim result.mark == :guess

  Work { source: :sample(sample), timeline: Timeline(sample.steps()) }
}

pub fn Work.of_parcel(take parcel: Parcel) -> Work {
  claim result.source == :received(parcel) and result.timeline == parcel.timeline

  Work { timeline: parcel.timeline, source: :received(parcel) }
}

pub fn Work.is_own(self) -> Bool { @source is :pasted(_) }

pub fn Work.is_received(self) -> Bool { @source is :received(_) }

// Whether a parcel's figures may no longer be its sender's. Lengths can't change those.
pub fn Work.has_changed_since_sent(self) -> Bool {
  claim result
    == (@source is :received(parcel)
      and (@timeline.clips.size != parcel.timeline.clips.size
        or any index, clip in @timeline.clips { clip.step != parcel.timeline.clips[index].step }))

  @source is :received(parcel) and @timeline.steps() != parcel.timeline.steps()
}

// One pasted table and one parcel are kept, and each is set aside while other work is open.
pub type Project { pub current: Work, own_aside: Work?, received_aside: Work? }
  claim if @own_aside is some(own) { own.source is :pasted(_) }
  claim if @received_aside is some(received) { received.source is :received(_) }

Project is Equal

pub fn Project.new(take current: Work) -> Project {
  Project { current, own_aside: none, received_aside: none }
}

// The table that was pasted last, with its clips.
pub fn Project.own_work(self) -> Work? {
  claim if result is some(own) { own.source is :pasted(_) }
  claim if @current.source is :pasted(_) { result == @current }

  if @current.is_own() { @current } else { @own_aside }
}

// The parcel that was opened last, with its clips.
pub fn Project.received_work(self) -> Work? {
  claim if result is some(received) { received.source is :received(_) }
  claim if @current.source is :received(_) { result == @current }

  if @current.is_received() { @current } else { @received_aside }
}

pub fn Project.opening(self, work: Work) -> Project {
  claim result.current == work

  // Only another pasted table replaces someone's own, and only another parcel replaces a parcel.
  claim result.own_work() == if work.source is :pasted(_) { some(work) } else { @own_work() }
  claim result.received_work()
    == if work.source is :received(_) { some(work) } else { @received_work() }

  Project {
    current: work,
    own_aside: if work.is_own() { none } else { @own_work() },
    received_aside: if work.is_received() { none } else { @received_work() },
  }
}

pub fn Project.without_received(self) -> Project {
  claim result.received_work() is none and result.own_work() == @own_work()

  if @current.is_received() { return Project(@own_work() else Work.of_sample(:commutes)) }
  Project { ..self, received_aside: none }
}

// The clips are kept when last month's table is replaced, or a column is added or left out.
pub fn Project.with_table(self, text: Str, mark: DecimalMark) -> Project {
  claim if succeeds {
    result.current.source == :pasted(text) and result.current.mark == mark
  }

  claim if succeeds { result.received_work() == @received_work() }

  // The new table gets the open clips if they fit it, or else those of one's own table if they do.
  // It only gets the starting clips if neither set fits.
  claim if succeeds and Sheet.read(text, mark: mark) returns next {
    if fit(@current, next) {
      result.current.timeline == @current.timeline
    } else if @own_work() is some(own) and fit(own, next) {
      result.current.timeline == own.timeline
    } else {
      result.current.timeline.steps() == opening_steps(next)
    }
  }

  sheet = Sheet.read(text, mark: mark)
  timeline = if @current.has_clips_for(sheet) {
    @current.timeline
  } else if @own_work() is some(own) and own.has_clips_for(sheet) {
    own.timeline
  } else {
    Timeline(opening_steps(sheet))
  }

  @opening(Work { source: :pasted(text), mark, timeline })
}

fn Work.has_clips_for(self, next: Sheet) -> Bool {
  names = next.names()
  @timeline.can_run_on(names) and @source.sheet(@mark).names().any(name => names.has(name))
}

// The clips can be used on the new table, and that has something to do with the one they're from.
spec fn fit(work: Work, next: Sheet) -> Bool {
  work.source.sheet(work.mark) returns last
    and work.timeline.can_run_on(next.names())
    and any name in next.names() { last.names().has(name) }
}

// What a new tab opens, once this tab has gone from `before` to this project. `latest` may have a
// table or a parcel from another tab, and neither is given up for a change to the other.
pub fn Project.shared_over(self, before: Project, latest: Project) -> Project {
  claim result.current == @current
  claim if @current.source is not :pasted(_)
      and (@current.source is :received(_) or before.current.source is :received(_))
      and @own_work() == before.own_work()
      and latest.own_work() is not none {
    result.own_work() == latest.own_work()
  }

  claim if @current.source is not :received(_)
      and @received_work() == before.received_work()
      and latest.received_work() is not none {
    result.received_work() == latest.received_work()
  }

  var shared = copy self
  if not @current.is_received()
      and @received_work() == before.received_work()
      and latest.received_work() is some(received) {
    shared.received_aside = received
  }

  // Leaving a parcel counts as well as opening or changing one. This tab never takes in the other's
  // table, so going on to an example would otherwise erase what opening the parcel had spared.
  involves_parcel = @current.is_received() or before.current.is_received()
  if involves_parcel
      and not @current.is_own()
      and @own_work() == before.own_work()
      and latest.own_work() is some(own) {
    shared.own_aside = own
  }

  shared
}
