// The project that's open, and what's worked out from it.
import ../rules/project { Project }
import ../rules/sheet { Sheet }
import ../rules/story { Story }

var project = Project.of(:commutes)

pub live source = @project.source
pub live timeline = @project.timeline
pub live sheet = Sheet.read(@source.text()) catch _ { panic("a table is read before it's opened") }

// The story follows the steps alone, so a clip's length can't reach it.
live steps = @timeline.steps()
pub live story = Story(@sheet, @steps)
