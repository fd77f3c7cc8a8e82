// What happens to one row, step by step, and how it ends up.
import ./dot { Identity }
import ./grouping { GroupKey }
import ./ledger { Ledger }
import ./step { Step }
import ./story { Story }

pub type Event = passed | grouped(label: Text) | merged(into: Size) | averaged(into: Size) | removed

// `carrier` is the dot that the row was in as the step began, which may be its own.
pub data Leg { step: Size, carrier: Size, event: Event }

// There's a leg for each step, up to the one that removes the row.
pub fn journey_of(story: Story, row: Size) -> List<Leg> {
  var legs = List<Leg>()
  for step, change in story.changes {
    carrier = change.before.host_of(row) else break
    event: Event = match (change.moves[carrier], story.steps[step]) {
      (:leave, _) => :removed
      (:join(into), :average(_)) => :averaged(into)
      (:join(into), _) => :merged(into)
      (:stay, :group(_)) => :grouped(story.stages[step + 1].group_of(carrier).label)
      (:stay, _) => :passed
    }

    legs.push(Leg { step, carrier, event })
  }

  legs
}

pub fn Leg.words(self, story: Story, row: Size) -> Text {
  what: Text = match @event {
    :passed => "stays"
    :grouped(label) => "goes to {label}"
    :merged(into) => "is merged into {story.dots[into].name}"
    :averaged(into) => "is counted in {story.dots[into].name}"
    :removed => "is removed"
  }

  if @carrier == row {
    "It {what}."
  } else {
    "It's inside {story.dots[@carrier].name}, which {what}."
  }
}

// Where a row ends, in terms that can be compared between two orders of the steps.
pub type End =
  | shown(group: GroupKey)
  | counted(average: Identity)
  // Its own values aren't used. It ends in `host`, which is `kept` or has taken that in.
  | duplicate(kept: Identity, host: Identity)
  | removed(step: Step)

// Two ends may be different and still read alike, so the words are never compared.
pub data Outcome { end: End, words: Text }

pub fn outcomes(story: Story) -> List<Outcome> {
  claim result.size == story.row_count
  claim every row, outcome in result { ends_in(story, row, outcome.end) }

  List.filled_by(story.row_count, row => outcome_of(story, row))
}

// The end is where the story's last ledger has the row.
pub spec fn ends_in(story: Story, row: Size, end: End) -> Bool {
  stage = story.ending()
  row < story.row_count and match stage.ledger.fates[row] {
    :visible => end is :shown(key)
      and any group in stage.groups { group.key == key and group.dots.has(row) }
    :removed(step) => end == :removed(story.steps[step])
    :merged(host) => end == match kept_copy_of(story, row) {
      some(kept) => End.duplicate(story.identity_of(kept), story.identity_of(host))
      none => End.counted(story.identity_of(host))
    }
  }
}

fn outcome_of(story: Story, row: Size) -> Outcome {
  require row < story.row_count
  claim ends_in(story, row, result.end)

  match story.ending().ledger.fates[row] {
    :visible => {
      group = story.ending().group_of(row)
      Outcome { end: :shown(group.key), words: "Visible, in {group.label}" }
    }
    :removed(step) => Outcome {
      end: :removed(story.steps[step]),
      words: removed_by(story.steps[step]),
    }
    :merged(host) => {
      name = story.dots[host].name
      kept = kept_copy_of(story, row)
        else return Outcome { end: :counted(story.identity_of(host)), words: "Counted in {name}" }

      merged = "Merged into {story.dots[kept].name}"
      Outcome {
        end: :duplicate(story.identity_of(kept), story.identity_of(host)),
        words: if kept == host { merged } else { "{merged}, in {name}" },
      }
    }
  }
}

// The last dot that took the row in as a duplicate. Any earlier one was merged away with it.
pub fn kept_copy_of(story: Story, row: Size) -> Size? {
  require row < story.row_count
  claim match result {
    none => every step in 0..story.steps.size { merged_into(story, step, row) is none }
    some(kept) => kept < story.dots.size and any step in 0..story.steps.size {
      merged_into(story, step, row) == kept
        and every later in step + 1..story.steps.size { merged_into(story, later, row) is none }
    }
  }

  for step, change in reverse story.changes {
    if story.steps[step].kind() == :duplicates
        and change.before.host_of(row) is some(carrier)
        and change.moves[carrier] is :join(kept) {
      return kept
    }
  }

  none
}

spec fn merged_into(story: Story, step: Int, row: Size) -> Size? {
  require 0 <= step < story.steps.size and row < story.row_count

  change = story.changes[step]
  if story.steps[step] is :merge_duplicates(_, _)
      and change.moves[change.before.carrier_of(row)] is :join(kept) {
    kept
  } else {
    none
  }
}

fn removed_by(step: Step) -> Text { "Removed by “{step.title()}”" }

// The words without the name of the dot, so that rows can be gathered under them.
pub fn Outcome.heading(self) -> Text {
  match @end {
    :shown(_) => "Visible"
    :counted(_) => "Counted"
    :duplicate(_, _) => "Merged as a duplicate"
    :removed(_) => @words
  }
}

// The same outcome, saying which group or bar is meant if it would read like a different one.
pub fn Outcome.told_from(self, other: Outcome) -> Outcome {
  claim result.end == @end

  if @words != other.words or @end == other.end { return self }
  which = match @end {
    :shown(group) => Step.group(group.columns).detail()
    :counted(:average(group, column, _)) | :duplicate(_, :average(group, column, _)) =>
      "{column}, {Step.group(group.columns).detail()}"
    else => return self
  }

  Outcome { ..self, words: "{@words} ({which})" }
}

// Where a row is in one ledger, in words.
pub fn whereabouts(story: Story, ledger: Ledger, row: Size) -> Text {
  match ledger.fates[row] {
    :visible => "Visible"
    :merged(host) => "Merged into {story.dots[host].name}"
    :removed(step) => removed_by(story.steps[step])
  }
}

// The rows that are in an average after so many steps. It may have taken in other averages by then,
// as duplicates.
pub fn rows_in_average(story: Story, average: Size, steps_done: Size) -> List<Size> {
  // While it's on show, they're just the rows that the picture has in it.
  claim if story.stages.get(steps_done) is some(stage) and stage.ledger.shows(average) {
    every row: Size {
      result.has(row) == (row < story.row_count and stage.ledger.fates[row] == :merged(average))
    }
  }

  // Until it has been made, they're the rows that will go into it.
  claim every step in 0..story.steps.size {
    (before, after) = (story.stages[step].ledger, story.stages[step + 1].ledger)
    if steps_done <= step + 1 and before.fates.size <= average < after.fates.size {
      every row: Size {
        result.has(row) == (row < story.row_count and after.fates[row] == :merged(average))
      }
    }
  }

  first = story.stages.first_where(stage => average < stage.ledger.fates.size) else return []
  ledger = if story.stages.get(steps_done) is some(stage) and stage.ledger.shows(average) {
    stage.ledger
  } else {
    first.ledger
  }

  story.stages[0].ledger.visible_dots().filter(row => ledger.fates[row] == :merged(average))
}
