import ../rules/model { Choice, Record, story_of }
import ../rules/timeline { Progress }

fn dots_on(strokes: [Stroke], layers: [Layer]) -> Int {
  strokes.filter(it => layers.has(it.brush.layer)).sum(it => it.path.split('M').list().size - 1)
}

test "every dot of the frame is painted, and so is every removed row" (
  first: Record,
  rest: List<Record>,
  choices: List<Choice>,
  clip: u8,
  progress: Progress,
) {
  film = Film(story_of([first] + rest, choices), 900.0, 400.0)
  playhead = Playhead { clip: Int(clip) % max(choices.size, 1), progress }
  frame = film.frame_at(playhead)
  hues = List.filled(film.story.dots.size, 0)
  glide = Glide {}
  strokes = paint(film, frame, playhead, Look { hues, glide })

  expect dots_on(strokes, [:solid, :waiting, :dash]) == frame.dots.size
  expect dots_on(strokes, [:dropped]) == frame.tally.removed
}
