// The project that's open, its history, and what's worked out from it.
import storage
import extra/undo
import ../rules/journey
import ../rules/project { Project, Work, read_saved }
import ../rules/story { Story }
import ../rules/timeline { Length, Timeline }

fn first_visit() -> Project { Project(Work.of_sample(:commutes)) }

// Each tab has its own project, which a reload brings back. A new tab starts from whichever was
// changed last.
live own = storage.slot("project", first_visit(), from_text: read_saved, area: :session)
live latest = storage.slot("project", first_visit(), from_text: read_saved)

pub var project = @own.found else @latest.value

// Another tab may replace the latest project before this one has changed anything.
task save_on_opening {
  if @own.found is none { @own.set(@project) }
}

// A drag or a burst of typing takes `project` ahead of this, and becomes one step of the history
// when it settles.
var settled = @project
var history = undo.History<Project>.new(max_steps: 100)

pub live source = @project.current.source
pub live mark = @project.current.mark
pub live timeline = @project.current.timeline
pub live received = if @source is :received(parcel) { some(parcel) } else { none }

pub live has_changed_since_sent = @project.current.has_changed_since_sent()

pub live is_received_unsaved = @project.received_work() is not none
  and @own.found is some(saved)
  and saved.received_work() is none

// The sheet follows the table alone, so that it isn't read again when a clip changes.
pub live sheet = @source.sheet(@mark) catch _ { panic("a table is read before it's opened") }

// The story follows the steps alone, so a clip's length can't reach it.
live steps = @timeline.steps()
pub live story = Story(@sheet, @steps)
pub live outcomes = journey.outcomes(@story)

pub live can_undo = @history.can_undo() or @project != @settled
pub live can_redo = @history.can_redo() and @project == @settled

pub fn adjust(change: fn(edit Timeline)) {
  change(edit @project.current.timeline)
  save()
}

// This doesn't go through `adjust`, so that the edge and the slider can claim never to use that.
// Any new way to change `project` belongs in their claims too.
pub fn retime(id: Int, length: Length) { @project.current.timeline.retime(id, length) }

pub fn settle() {
  if @project == @settled { return }
  @history.record(@settled)
  keep()
}

fn keep() {
  save()
  @settled = @project
}

fn save() {
  if @own.found == @project { return }
  shared = @project.shared_over(@settled, @latest.value)
  @own.set(@project)
  @latest.set(shared)

  // Where there isn't room for both, someone's own table comes before a parcel.
  if @own.has_failed and @project.received_work() is not none {
    @own.set(@project.without_received())
  }

  if @latest.has_failed and shared.received_work() is not none {
    @latest.set(shared.without_received())
  }
}

pub fn open(other: Project) {
  settle()
  @project = other
  settle()
}

// Makes a change that's one step of the history.
pub fn commit(change: fn(edit Timeline)) {
  settle()
  adjust(change)
  settle()
}

pub fn go_back() {
  settle()
  if @history.undo(edit @project) { keep() }
}

pub fn go_forward() {
  settle()
  if @history.redo(edit @project) { keep() }
}
