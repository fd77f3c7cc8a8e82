// The words over the picture. Every count of what has happened so far is taken from the frame.
import ../rules/ledger { Move }
import ../rules/story { Story }
import ../rules/timeline { Playhead, whole }
import ./film { Film }
import ./frame { Frame }
import ./scale { figure_text }
import ./wording { counted }

pub data Caption { title: Text, text: Text }

// What the whole story comes to.
pub fn headline(story: Story) -> Text {
  bars = story.figures_at(story.ending()).size
  dots = story.ending().ledger.visible_dots().size
  ending = if bars > 0 { counted(bars, "bar") } else { counted(dots, "dot") }
  "How {counted(story.row_count, "row")} became {ending}"
}

pub fn caption_of(film: Film, frame: Frame, playhead: Playhead) -> Caption {
  if not film.has_begun(playhead) {
    return Caption {
      title: "The table as it came",
      text: "{counted(frame.dots.size, "row")}, with a dot for each.",
    }
  }

  step = film.story.steps[playhead.clip]
  text = match step {
    :remove_blanks(_) | :remove_matching(_) => about_removing(film, frame, playhead.clip)
    :merge_duplicates(_) => about_merging(film, frame, playhead.clip)
    :group(_) => about_grouping(film, frame, playhead)
    :average(column) => about_averaging(film, frame, playhead.clip, column)
  }

  Caption { title: step.title(), text }
}

// How many dots make a kind of move in a step, and how many of those the frame no longer shows.
data Share { done: Int, total: Int }

fn share_that(film: Film, frame: Frame, step: Size, does: fn(Move) -> Bool) -> Share {
  var share = Share { done: 0, total: 0 }
  for dot, move in film.story.changes[step].moves {
    if not does(move) { continue }
    share.total += 1
    if frame.ledger.fates[dot] != :visible { share.done += 1 }
  }

  share
}

fn Share.words(self, noun: Str) -> Text { "{@done.with_commas()} of {counted(@total, noun)}" }

fn about_removing(film: Film, frame: Frame, step: Size) -> Text {
  left = counted(frame.dots.size, "dot")
  removed =
    about_exits(film, frame, step) else return "There's nothing to remove, which leaves {left}."
  "{removed}, which leaves {left}."
}

// A dot takes with it the rows that were merged into it, and then both numbers are given.
fn about_exits(film: Film, frame: Frame, step: Size) -> Text? {
  exits = share_that(film, frame, step, move => move == :leave)
  if exits.total == 0 { return none }
  story = film.story
  rows = frame.dropped_by(step)
  all_rows =
    story.stages[step + 1].ledger.tally().removed - story.stages[step].ledger.tally().removed
  if all_rows == exits.total {
    return "{Share { ..exits, done: rows }.words("row")} removed"
  }

  "{exits.words("dot")} removed, holding {counted(rows, "row")}"
}

fn about_merging(film: Film, frame: Frame, step: Size) -> Text {
  left = counted(frame.dots.size, "dot")
  mergers = share_that(film, frame, step, move => move is :join(_))
  if mergers.total == 0 { return "There are no duplicates, which leaves {left}." }
  "{mergers.words("duplicate")} merged into a first copy, which leaves {left}."
}

fn about_grouping(film: Film, frame: Frame, playhead: Playhead) -> Text {
  arrivals = Share {
    done: frame.dots.count(dot => film.has_landed(dot, playhead)),
    total: frame.dots.size,
  }

  groups = film.story.stages[playhead.clip + 1].groups.size
  "{arrivals.words("dot")} sorted into {counted(groups, "group")}."
}

fn about_averaging(film: Film, frame: Frame, step: Size, column: Str) -> Text {
  var sentences = List<Text>()
  if about_exits(film, frame, step) is some(removed) {
    sentences.push("{removed}, for having no number in {column}.")
  }

  values = share_that(film, frame, step, move => move is :join(_))
  first_average = film.story.stages[step].ledger.fates.size
  averages = frame.dots.count(dot => dot >= first_average)
  sentences.push(
    if values.total == 0 {
      "There's nothing to average."
    } else {
      "{values.words("value")} merged into {counted(averages, "average")}."
    }
  )

  sentences.join(" ")
}

// The caption that each clip ends on.
pub fn closing_captions(film: Film) -> List<Caption> {
  List.filled_by(film.story.steps.size, clip => {
    playhead = Playhead { clip, progress: whole }
    caption_of(film, film.frame_at(playhead), playhead)
  })
}

// The whole story as plain text, to send to whoever asked.
pub fn in_words(film: Film) -> Text {
  var lines = [headline(film.story)].list()
  for index, caption in closing_captions(film) {
    lines.push("{index + 1}. {caption.title}: {caption.text}")
  }

  for (dot, figure) in film.story.figures_at(film.story.ending()) {
    lines.push(
      "{film.story.dots[dot].name}: {figure_text(figure.value)}, from {counted(figure.count, "value")}"
    )
  }

  lines.join("\n")
}
