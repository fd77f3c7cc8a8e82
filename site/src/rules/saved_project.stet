// How a project is written in the browser's storage, and how it's checked when it's read back.
part of project

// Browsers already have work in this shape. The defaults are for what was saved before a field was.
data SavedProject {
  source: Source,
  mark: DecimalMark = :guess,
  timeline: Timeline,
  set_aside: SavedTable? = none,
  story_aside: SavedParcel? = none,
}

data SavedTable { text: Text, mark: DecimalMark = :guess, timeline: Timeline }
data SavedParcel { parcel: Parcel, timeline: Timeline }

pub Source is Json
pub SavedTable is Json
pub SavedParcel is Json
pub SavedProject is Json

pub Project is StandIn {
  fn stand_in(self) -> SavedProject {
    SavedProject {
      source: @current.source,
      mark: @current.mark,
      timeline: @current.timeline,
      set_aside: @own_aside.map(own => {
        :pasted(text) = own.source else panic("one's own table is a pasted one")
        SavedTable { text, mark: own.mark, timeline: own.timeline }
      }),
      story_aside: @received_aside.map(received => {
        :received(parcel) = received.source else panic("received work has a parcel")
        SavedParcel { parcel, timeline: received.timeline }
      }),
    }
  }

  fn from_stand_in(take saved: SavedProject) -> Project? {
    SavedProject { source, mark, timeline, set_aside, story_aside } = take saved
    var project = Project(Work { source, mark, timeline })

    // Only one pasted table is kept, so a second can never be opened, and needn't be readable.
    if set_aside is some(own) and not project.current.is_own() {
      project.own_aside = Work { source: :pasted(own.text), mark: own.mark, timeline: own.timeline }
    }

    if story_aside is some(received) {
      project.received_aside = Work {
        source: :received(received.parcel),
        timeline: received.timeline,
      }
    }

    project
  }
}

// Saved text may have been changed by hand, so it's only opened if its clips fit its tables.
pub fn read_saved(text: Str) -> Project? {
  project = try json.try_decode<Project>(text)
  if not project.current.can_open() { return none }
  if project.own_aside?.can_open() == false { return none }
  if project.received_aside?.can_open() == false { return none }
  project
}

fn Work.can_open(self) -> Bool {
  sheet = @source.sheet(@mark) catch _ { return false }
  @timeline.can_run_on(sheet.names())
}
