// The project that's open, its history, and what's worked out from it.
import extra/undo
import ../rules/project { Project }
import ../rules/sheet { Sheet }
import ../rules/story { Story }
import ../rules/timeline { Timeline }

var project = Project.of(:commutes)

// A drag or a burst of typing takes `project` ahead of this, and becomes one step of the history
// when it settles.
var settled = @project
var history = undo.History<Project>.new(max_steps: 100)

pub live source = @project.source
pub live timeline = @project.timeline
pub live sheet = Sheet.read(@source.text()) catch _ { panic("a table is read before it's opened") }

// The story follows the steps alone, so a clip's length can't reach it.
live steps = @timeline.steps()
pub live story = Story(@sheet, @steps)

pub live can_undo = @history.can_undo() or @project != @settled
pub live can_redo = @history.can_redo() and @project == @settled

pub fn adjust(change: fn(edit Timeline)) { change(edit @project.timeline) }

pub fn settle() {
  if @project == @settled { return }
  @history.record(@settled)
  @settled = @project
}

// Makes a change that's one step of the history.
pub fn commit(change: fn(edit Timeline)) {
  settle()
  adjust(change)
  settle()
}

pub fn go_back() {
  settle()
  @history.undo(edit @project)
  @settled = @project
}

pub fn go_forward() {
  settle()
  @history.redo(edit @project)
  @settled = @project
}
