// The words over the picture.
import ../rules/story { Story }
import ../rules/timeline { Playhead, whole }
import ./counts { Counts, Exits, Share, counts_of }
import ./film { Film }
import ./frame { Frame }
import ./scale { figure_text }
import ./wording { counted }

pub data Caption { title: Text, text: Text }

// A frame, with the caption that's counted from it.
pub data Shot { frame: Frame, caption: Caption }

// What the whole story comes to.
pub fn headline(story: Story) -> Text {
  bars = story.figures_at(story.ending()).size
  dots = story.ending().ledger.visible_dots().size
  ending = if bars > 0 { counted(bars, "bar") } else { counted(dots, "dot") }
  "How {counted(story.row_count, "row")} became {ending}"
}

pub fn shot_at(film: Film, playhead: Playhead) -> Shot {
  claim result.frame.ledger == film.frame_at(playhead).ledger
  claim result.caption.text == sentence(counts_of(film, result.frame, playhead))

  frame = film.frame_at(playhead)
  title: Text = if film.has_begun(playhead) {
    film.story.steps[playhead.clip].title()
  } else {
    "The table as it came"
  }

  Shot { caption: Caption { title, text: sentence(counts_of(film, frame, playhead)) }, frame }
}

fn sentence(counts: Counts) -> Text {
  match counts {
    :opening(rows) => "{counted(rows, "row")}, with a dot for each."
    :removing(exits, left) if exits.dots.total == 0 => "There's nothing to remove, {leaving(left)}"
    :removing(exits, left) => "{about_exits(exits)}, {leaving(left)}"
    :merging(duplicates, left, _) if duplicates.total == 0 =>
      "There are no duplicates, {leaving(left)}"
    :merging(duplicates, left, keep) => {
      which = if keep == :first { "first" } else { "kept" }
      "{out_of(duplicates, "duplicate")} merged into a {which} copy, {leaving(left)}"
    }
    :grouping(arrivals, groups) =>
      "{out_of(arrivals, "dot")} sorted into {counted(groups, "group")}."
    :averaging(exits, values, averages, _) if exits.dots.total == 0 =>
      about_values(values, averages)
    :averaging(exits, values, averages, column) =>
      "{about_exits(exits)}, for having no number in {column}. {about_values(values, averages)}"
  }
}

fn out_of(share: Share, noun: Str) -> Text {
  "{share.done.with_commas()} of {counted(share.total, noun)}"
}

fn leaving(dots: Int) -> Text { "which leaves {counted(dots, "dot")}." }

// Where each dot that leaves is one row, it's enough to count the rows.
fn about_exits(exits: Exits) -> Text {
  if exits.rows.total == exits.dots.total { return "{out_of(exits.rows, "row")} removed" }
  "{out_of(exits.dots, "dot")} removed, holding {counted(exits.rows.done, "row")}"
}

fn about_values(values: Share, averages: Int) -> Text {
  if values.total == 0 { return "There's nothing to average." }
  "{out_of(values, "value")} merged into {counted(averages, "average")}."
}

// The caption that each clip ends on.
pub fn closing_captions(film: Film) -> List<Caption> {
  List.filled_by(
    film.story.steps.size,
    clip => shot_at(film, Playhead { clip, progress: whole }).caption,
  )
}

// The whole story as plain text, to send to whoever asked.
pub fn in_words(film: Film) -> Text {
  var lines = [headline(film.story)].list()
  for index, caption in closing_captions(film) {
    lines.push("{index + 1}. {caption.title}: {caption.text}")
  }

  for (dot, figure) in film.story.figures_at(film.story.ending()) {
    lines.push(
      "{film.story.dots[dot].name}: {figure_text(figure.value)}, from {counted(figure.count, "value")}"
    )
  }

  lines.join("\n")
}
