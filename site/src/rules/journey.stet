// What happens to one row, step by step, and how it ends up.
import ./ledger { Ledger }
import ./story { Story }

pub type Event = passed | grouped(label: Text) | merged(into: Size) | averaged(into: Size) | removed

// `carrier` is the dot that the row was in as the step began, which may be its own.
pub data Leg { step: Size, carrier: Size, event: Event }

// There's a leg for each step, up to the one that removes the row.
pub fn journey_of(story: Story, row: Size) -> List<Leg> {
  var legs = List<Leg>()
  for step, change in story.changes {
    carrier = change.before.host_of(row) else break
    event: Event = match (change.moves[carrier], story.steps[step]) {
      (:leave, _) => :removed
      (:join(into), :average(_)) => :averaged(into)
      (:join(into), _) => :merged(into)
      (:stay, :group(_)) => :grouped(story.stages[step + 1].group_of(carrier).label)
      (:stay, _) => :passed
    }

    legs.push(Leg { step, carrier, event })
  }

  legs
}

pub fn Leg.words(self, story: Story, row: Size) -> Text {
  what: Text = match @event {
    :passed => "stays"
    :grouped(label) => "goes to {label}"
    :merged(into) => "is merged into {story.dots[into].name}"
    :averaged(into) => "is counted in {story.dots[into].name}"
    :removed => "is removed"
  }

  if @carrier == row {
    "It {what}."
  } else {
    "It's inside {story.dots[@carrier].name}, which {what}."
  }
}

// This names things, and doesn't number them, so it can be compared between two orders of steps.
pub type Outcome =
  | shown(group: Text)
  | counted(average: Text)
  // Its own values aren't used. It ends in `host`, which is `original` or has taken that in.
  | duplicate(original: Text, host: Text)
  | removed(step: Text)

pub fn outcomes(story: Story) -> List<Outcome> {
  claim result.size == story.row_count

  List.filled_by(story.row_count, row => outcome_of(story, row))
}

fn outcome_of(story: Story, row: Size) -> Outcome {
  match story.ending().ledger.fates[row] {
    :visible => :shown(story.ending().group_of(row).label)
    :removed(step) => :removed(story.steps[step].title())
    :merged(host) => {
      for leg in journey_of(story, row) {
        if leg.event is :merged(original) {
          return :duplicate(story.dots[original].name, story.dots[host].name)
        }
      }

      :counted(story.dots[host].name)
    }
  }
}

pub fn Outcome.words(self) -> Text {
  match self {
    :shown(group) => "Visible, in {group}"
    :counted(average) => "Counted in {average}"
    :duplicate(original, host) if original == host => "Merged into {original}"
    :duplicate(original, host) => "Merged into {original}, in {host}"
    :removed(step) => "Removed by “{step}”"
  }
}

// The same without the name of the dot, so that rows can be gathered under it.
pub fn Outcome.heading(self) -> Text {
  match self {
    :shown(_) => "Visible"
    :counted(_) => "Counted"
    :duplicate(_, _) => "Merged as a duplicate"
    :removed(_) => @words()
  }
}

// Where a row is in one ledger, in words.
pub fn whereabouts(story: Story, ledger: Ledger, row: Size) -> Text {
  match ledger.fates[row] {
    :visible => "Visible"
    :merged(host) => "Merged into {story.dots[host].name}"
    :removed(step) => Outcome.removed(story.steps[step].title()).words()
  }
}

// The rows that go into an average, as the step that makes it ends.
pub fn rows_in_average(story: Story, average: Size) -> List<Size> {
  first = story.stages.first_where(stage => average < stage.ledger.fates.size) else return []
  story.stages[0].ledger.visible_dots().filter(row => first.ledger.fates[row] == :merged(average))
}
